// Where someone who has lifted the lid says what they saw.
import locale
import router
import widgets/toasts
import ../../share/corners { Corner, Food, Level }
import ../../share/cups
import ../../share/signs { no_signs, Signs }
import ../../src/board { CornerStatus, ShownFeeding }
import ../../src/checking
import ../../src/lid_check { Finding }
import ./bin_picture { BinFrame, FeedingFacts }
import ./drawings { Soil }
import ./layout { Shell }
import ./trouble { SignChoices }

view CheckScreen() at "/check" in Shell {
  live status = await Server.board.status()
  var findings: [Finding?; 4] = [none, none, none, none]
  var signs: Signs = no_signs

  fn save() {
    // The refusal will ask about this corner.
    unanswered = @status.corners.first_where(listed => {
      @findings[Int(listed.corner)] is some(finding)
        and needs_answer(listed, finding.level)
        and finding.food is none
    })

    if unanswered is some(listed) { Window.scroll_into_view(answers_id(listed.corner)) }
    await Server.checking.report(@findings, @signs)
    toasts.show("Thanks for checking on them.", kind: :success)
    router.push("/")
  }

  <title>"Lid check"</title>
  <main class="flow">
    <form class="lid-check" on.submit={await save()}>
      <hgroup>
        <h1>"What's under the lid?"</h1>
        <p>"Part the bedding in each corner. Leave out any that you didn't look at."</p>
      </hgroup>
      // Below the bin, these would be hidden behind the button that saves.
      <SignChoices signs={edit @signs}/>
      <BinFrame>
        for listed in @status.corners {
          // allow(old-index): each corner always has the same position.
          <CornerChoices status={listed} finding={edit @findings[Int(listed.corner)]}/>
        }
      </BinFrame>
      <footer><button class="primary">"Save what I saw"</button></footer>
    </form>
  </main>
}

fn needs_answer(status: CornerStatus, seen: Level) -> Bool {
  seen.has_food() and not status.level.has_food() and status.feeding is not none
}

// Food that was reported gone may really have been dug out.
fn may_take_out(status: CornerStatus) -> Bool {
  status.feeding is not none and status.level is not :taken_out
}

fn answers_id(corner: Corner) -> HtmlName { "which-food-{corner.name}" }

fn feeding_number(status: CornerStatus) -> Int { status.feeding?.number else 0 }

// What to tell someone whose choice the server would now refuse. It's none while the choice stands.
fn why_out_of_date(finding: Finding?, status: CornerStatus) -> Text? {
  chosen = try finding
  if chosen.closings != status.closings {
    if chosen.feeding_number != feeding_number(status) {
      return "There's new food here since you chose. Look again."
    }

    return "Someone has reported the earlier food here since you chose. Look again."
  }

  if status.feeding?.sighting is some(latest)
      and latest.seen_at != chosen.last_report_at
      and latest.level != chosen.level {
    return "Someone has seen something else here since you chose. Look again."
  }

  if chosen.level is :taken_out and not may_take_out(status) {
    return "Someone else has already said that this was taken out."
  }

  none
}

view CornerChoices(status: CornerStatus, edit finding: Finding?) {
  live caution = why_out_of_date(@finding, status)
  live current: Finding? = if @caution is none { @finding } else { none }

  // Pressing the chosen one again leaves the corner out.
  fn choose(level: Level) {
    choice = Finding {
      level,
      closings: status.closings,
      last_report_at: status.feeding?.sighting?.seen_at,
      feeding_number: feeding_number(status),
      food: @current?.food,  // An answer that's out of date may have been about another feeding.
    }

    @finding = if @current?.level == level { none } else { choice }
  }

  fn answer(food: Food) {
    if @finding is some(chosen) { @finding = Finding { ..chosen, food } }
  }

  <article class="corner" data-corner={status.corner.name}>
    <h2>{status.corner.title}</h2>
    <FeedingFacts last_feeding={status.feeding}/>
    if status.availability is :held_by(name) {
      <p class="caution">"{name} is about to feed here."</p>
    }
    if @caution is some(reason) {
      <p class="caution" role="status">{reason}</p>
      <button
        type="button"
        class="small"
        aria-label="Leave it out: {status.corner.label}"
        on.click={@finding = none}
      >
        "Leave it out"
      </button>
    }
    <div class="choices" role="group" aria-label={status.corner.title}>
      for level in Level.all if level is not :taken_out or may_take_out(status) {
        <button
          type="button"
          aria-label="{status.corner.title}: {level.title}"
          aria-pressed={@current?.level == level}
          on.click={choose(level)}
        >
          <Soil level={level}/>
          {level.title}
        </button>
      }
    </div>
    if @current?.level is some(level)
        and needs_answer(status, level)
        and status.feeding is some(earlier) {
      <WhichFood
        corner={status.corner}
        earlier={earlier}
        chosen={@finding?.food}
        on.answer={answer(value)}
      />
    }
  </article>
}

view WhichFood(corner: Corner, earlier: ShownFeeding, chosen: Food?, on.answer: Food) {
  task show_answers { Window.scroll_into_view(answers_id(corner)) }

  <div class="which-food" role="group" aria-label="{corner.title}: which food?">
    <p class="caution">"Is this the earlier food, or new food?"</p>
    <p>
      "Earlier: {cups.describe(earlier.amount, earlier.scraps)}"
      if earlier.was_found { ", found" } else { ", buried" }
      " by {earlier.feeder} on {locale.moment_date(earlier.buried_at)}."
    </p>
    <div class="choices" id={answers_id(corner)}>
      for food in Food.all {
        <button
          type="button"
          aria-label="{corner.title}: {food.title}"
          aria-pressed={chosen == food}
          on.click={on.answer(food)}
        >
          {food.title}
        </button>
      }
    </div>
  </div>
}
