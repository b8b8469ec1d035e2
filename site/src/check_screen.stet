// Where someone who has lifted the lid says what they saw.
import locale
import router
import widgets/toasts
import ../../share/corners { Corner, Food, Level }
import ../../share/cups
import ../../share/signs { no_signs, Signs }
import ../../src/board { CornerStatus, ShownFeeding }
import ../../src/checking
import ../../src/lid_check { Finding }
import ./bin_picture { BinFrame, FeedingFacts }
import ./drawings { Soil }
import ./layout { Shell }
import ./trouble { SignChoices }

view CheckScreen() at "/check" in Shell {
  live status = await Server.board.status()
  var findings: [Finding?; 4] = [none, none, none, none]
  var signs: Signs = no_signs

  fn save() {
    // The refusal will ask about this corner.
    unanswered = @status.corners.first_where(listed => {
      @findings[Int(listed.corner)] is some(finding)
        and needs_answer(listed, finding.level)
        and finding.food is none
    })

    if unanswered is some(listed) { Window.scroll_into_view(answers_id(listed.corner)) }
    await Server.checking.report(@findings, @signs)
    toasts.show("Thanks for checking on them.", kind: :success)
    router.push("/")
  }

  <title>"Lid check"</title>
  <main class="flow">
    <form class="lid-check" on.submit={await save()}>
      <hgroup>
        <h1>"What's under the lid?"</h1>
        <p>"Part the bedding in each corner. Leave out any that you didn't look at."</p>
      </hgroup>
      // Below the bin, these would be hidden behind the button that saves.
      <SignChoices signs={edit @signs}/>
      <BinFrame>
        for listed in @status.corners {
          // allow(old-index): each corner always has the same position.
          <CornerChoices status={listed} finding={edit @findings[Int(listed.corner)]}/>
        }
      </BinFrame>
      <footer><button class="primary">"Save what I saw"</button></footer>
    </form>
  </main>
}

fn needs_answer(status: CornerStatus, seen: Level) -> Bool {
  seen.has_food() and not status.level.has_food() and status.feeding is not none
}

// Food that was reported gone may really have been dug out.
fn may_take_out(status: CornerStatus) -> Bool {
  status.feeding is not none and status.level is not :taken_out
}

fn answers_id(corner: Corner) -> HtmlName { "which-food-{corner.name}" }

view CornerChoices(status: CornerStatus, edit finding: Finding?) {
  live latest = status.feeding?.sighting
  live feeding_number = status.feeding?.number else 0
  live has_closed = @finding is some(chosen) and chosen.closings != status.closings
  live is_contradicted = @finding is some(chosen)
    and @latest is some(report)
    and report.seen_at != chosen.last_report_at
    and report.level != chosen.level
  live has_none_to_take = @finding?.level == :taken_out and not may_take_out(status)
  live is_out_of_date = @has_closed or @is_contradicted or @has_none_to_take
  live chosen_level: Level? = if @is_out_of_date { none } else { @finding?.level }

  // Pressing the chosen one again leaves the corner out.
  fn choose(level: Level) {
    // An answer that's out of date may have been about another feeding.
    food: Food? = if @is_out_of_date { none } else { @finding?.food }
    choice = Finding {
      level,
      closings: status.closings,
      last_report_at: @latest?.seen_at,
      feeding_number: @feeding_number,
      food,
    }

    @finding = if @chosen_level == level { none } else { choice }
  }

  fn answer(food: Food) {
    if @finding is some(chosen) { @finding = Finding { ..chosen, food } }
  }

  <article class="corner" data-corner={status.corner.name}>
    <h2>{status.corner.title}</h2>
    <FeedingFacts last_feeding={status.feeding}/>
    if status.availability is :held_by(name) {
      <p class="caution">"{name} is about to feed here."</p>
    }
    if @is_out_of_date {
      <p class="caution" role="status">
        if @finding?.feeding_number != @feeding_number {
          "There's new food here since you chose. Look again."
        } else if @has_closed {
          "Someone has reported the earlier food here since you chose. Look again."
        } else if @is_contradicted {
          "Someone has seen something else here since you chose. Look again."
        } else {
          "Someone else has already said that this was taken out."
        }
      </p>
      <button
        type="button"
        class="small"
        aria-label="Leave it out: {status.corner.label}"
        on.click={@finding = none}
      >
        "Leave it out"
      </button>
    }
    <div class="choices" role="group" aria-label={status.corner.title}>
      for level in Level.all if level is not :taken_out or may_take_out(status) {
        <button
          type="button"
          aria-label="{status.corner.title}: {level.title}"
          aria-pressed={@chosen_level == level}
          on.click={choose(level)}
        >
          <Soil level={level}/>
          {level.title}
        </button>
      }
    </div>
    if @chosen_level is some(level)
        and needs_answer(status, level)
        and status.feeding is some(earlier) {
      <WhichFood
        corner={status.corner}
        earlier={earlier}
        chosen={@finding?.food}
        on.answer={answer(value)}
      />
    }
  </article>
}

view WhichFood(corner: Corner, earlier: ShownFeeding, chosen: Food?, on.answer: Food) {
  task show_answers { Window.scroll_into_view(answers_id(corner)) }

  <div class="which-food" role="group" aria-label="{corner.title}: which food?">
    <p class="caution">"Is this the earlier food, or new food?"</p>
    <p>
      "Earlier: {cups.describe(earlier.amount, earlier.scraps)}"
      if earlier.was_found { ", found" } else { ", buried" }
      " by {earlier.feeder} on {locale.moment_date(earlier.buried_at)}."
    </p>
    <div class="choices" id={answers_id(corner)}>
      for food in Food.all {
        <button
          type="button"
          aria-label="{corner.title}: {food.title}"
          aria-pressed={chosen == food}
          on.click={on.answer(food)}
        >
          {food.title}
        </button>
      }
    </div>
  </div>
}
