import tasks
import test_tabs { browser_only, BrowserTab, css }
import server/scenarios { becomes_true, kill, start, TestClient, wait }
import ../share/corners { Corner, Food, Level }
import ./board
import ./feeding
import ./helpers {
  advice, chart_numbers, diary_lines, drawn_level, feeds, figures, headline, history_rows,
  is_in_view, moved_in, notices, seen_pause, sees, signed_in, tags, tile, troubles,
}
import ./history
import ./keeping
import ./main { play }
import ./diary

with scenarios

test "a full bin stays closed for weeks, until a lid check finds food gone" with test_tabs {
  play(() => {
    (ann, bo) = (moved_in("Ann"), moved_in("Bo"))
    for corner in [Corner.front_left, :back_right, :front_right, :back_left] {
      feeds(ann, corner)
      wait(24h)
    }

    wait(24h * 20)
    tab = bo.open_tab("/")
    expect headline(tab) == "No, they're still eating"
    tab.click("Lift the lid and check")
    tab.click("Back left: Gone")
    tab.click("Front right: Gone")
    tab.click("Front left: Partly eaten")
    tab.click("Save what I saw")
    expect tab.address() == "/"
    expect tags(tab) == ["Open", "Has food", "Feed next", "Partly eaten"]
    expect Corner.all.map(corner => drawn_level(tab, corner))
      == ["gone", "untouched", "gone", "partly_eaten"]
    expect tile(tab, :front_left)
      == ["2 cups", "Fed by Ann, 24 days ago", "Bo saw it partly eaten, now"]
    expect tile(tab, :back_left) == ["Fed by Ann, 21 days ago", "Bo saw it gone, now"]
  })
}

test "a corner that's fed while someone is choosing isn't reopened" with test_tabs {
  play(() => {
    (ann, tab) = (moved_in("Ann"), moved_in("Bo").open_tab("/check"))
    tab.click("Back left: Gone")
    feeds(ann, :back_left)
    expect becomes_true(5s, () => tab.has_text(css("main"), "new food here since you chose"))
    expect tab.attribute("Back left: Gone", "aria-pressed") == "false"
    wait(1s)
    tab.click("Save what I saw")
    expect tab.has_text(css("main"), "The back left corner has new food since you looked.")
    tab.click("Back left: Untouched")
    tab.click("Save what I saw")
    expect tags(tab)[0] == "Untouched"
  })
}

test "a gone that's saved late doesn't reopen a corner where food has been seen since"
    with test_tabs {
  play(() => {
    (ann, bo) = (moved_in("Ann"), moved_in("Bo"))
    feeds(ann, :back_left)
    tab = ann.open_tab("/check")
    tab.click("Back left: Gone")
    sees(bo, :back_left, :untouched)
    wait(5s)
    tab.click("Save what I saw")
    expect bo.send(Server.board.status()).corners[0].availability is :closed
  })
}

test "food that's reported late doesn't come back once it has been seen gone" with test_tabs {
  play(() => {
    (ann, bo) = (moved_in("Ann"), moved_in("Bo"))
    feeds(ann, :back_left)
    tab = ann.open_tab("/check")
    tab.click("Back left: Partly eaten")
    tab.hide()
    sees(bo, :back_left, :gone)
    wait(each(5m, 2h))
    tab.show()
    wait(5s)
    tab.click("Save what I saw")
    expect bo.send(Server.history.feedings()).map(row => row.level) == [some(:gone)]
  })
}

test "a choice is only taken back if a newer report disagrees with it" with test_tabs {
  (chosen, newer) = (Level.all[each(0..3)], Level.all[each(0..4)])
  play(() => {
    (ann, bo) = (moved_in("Ann"), moved_in("Bo"))
    feeds(ann, :back_left)
    sees(ann, :back_left, :untouched)
    (tab, choice) = (ann.open_tab("/check"), "Back left: {chosen.title}")
    tab.click(choice)
    sees(bo, :back_left, newer)
    wait(5s)
    expect tab.attribute(choice, "aria-pressed") == "{chosen == newer}"
    expect tab.has_text(css("main"), "seen something else here") == (chosen != newer)
    tab.click("Save what I saw")
    if chosen != newer {
      expect tab.has_text(css("main"), "has been reported {newer.label} since you looked.")
      tab.click(choice)
      if chosen.has_food() and not newer.has_food() { tab.click("Back left: Earlier food") }
      tab.click("Save what I saw")
    }

    saved = if chosen is :gone and newer is :taken_out { newer } else { chosen }
    expect tab.address() == "/" and drawn_level(tab, :back_left) == saved.name
  })
}

test "a choice that's out of date can be left out, and the others saved" with test_tabs {
  play(() => {
    (ann, bo) = (moved_in("Ann"), moved_in("Bo"))
    feeds(ann, :back_left)
    feeds(ann, :back_right)
    tab = ann.open_tab("/check")
    tab.click("Back left: Gone")
    tab.click("Back right: Gone")
    sees(bo, :back_left, :partly_eaten)
    wait(5s)
    tab.click("Leave it out: back left")
    tab.click("Save what I saw")
    expect tags(tab)[..2] == ["Partly eaten", "Open"]
  })
}

test "of two who disagree at once, one is saved and the other is told" {
  other = each(Level.partly_eaten, Level.taken_out)
  play(() => {
    simulate(only: [], () => {
      (house, levels) = (["Ann", "Bo"].map(moved_in), [Level.gone, other])
      feeds(house[0], :back_left)
      replies = tasks.map_index(2, i => {
        finding = Finding { level: levels[i], closings: 1 }
        house[i].post_call(Server.checking.report([finding, none, none, none]))
      })

      expect replies.count(reply => reply.status() == 200) == 1
      saved = house[0].send(Server.board.status()).corners[0].level
      expect saved == levels[if replies[0].status() == 200 { 0 } else { 1 }]
    })
  })
}

test "a report that arrives after the next feeding saves nothing, in any corner" {
  play(() => {
    (ann, bo) = (moved_in("Ann"), moved_in("Bo"))
    feeds(ann, :back_left)
    feeds(ann, :back_right)
    gone = Finding { level: :gone, closings: 1 }
    sees(ann, :back_right, :gone)
    feeds(ann, :back_right)
    expect bo.send(Server.checking.report([gone, gone, none, none])) fails e and e.kind is :invalid
    corners = bo.send(Server.board.status()).corners
    expect corners[0].availability is :closed and corners[1].availability is :closed
  })
}

test "a gone that races a new feeding never reopens it" {
  play(() => {
    simulate(only: [], () => {
      (ann, bo) = (moved_in("Ann"), moved_in("Bo"))
      gone = Server.checking.report([Finding { level: :gone, closings: 0 }, none, none, none])
      _ = tasks.map_index(2, i => match i {
        0 => ann.post_call(Server.feeding.record(:back_left, 2, ""))
        else => bo.post_call(gone)
      })

      expect bo.send(Server.board.status()).corners[0].availability is :closed
    })
  })
}

test "food that nobody recorded closes its corner" with test_tabs {
  play(() => {
    bo = moved_in("Bo")
    sees(bo, :back_left, :partly_eaten)
    tab = bo.open_tab("/")
    expect tags(tab) == ["Partly eaten", "Feed next", "Open", "Open"]
    expect tile(tab, :back_left) == ["Some food", "Found by Bo, now", "Bo saw it partly eaten, now"]
  })
}

test "a choice can be taken back, and an empty check is refused" with test_tabs {
  play(() => {
    tab = moved_in("Bo").open_tab("/check")
    tab.click("Back left: Untouched")
    wait(1s)
    tab.click("Back left: Untouched")
    tab.click("Save what I saw")
    expect tab.is_visible("Say what you saw in at least one corner, or tick a sign of trouble.")
  })
}

test "food that's seen hours after a gone isn't taken for new food unasked" {
  play(() => {
    ann = moved_in("Ann")
    feeds(ann, :back_left, 20)
    wait(48h)
    sees(ann, :back_left, :gone)
    wait(2h)
    expect sees(ann, :back_left, :untouched) fails e and e.kind is :invalid
    expect ann.send(Server.history.feedings()).map(row => row.was_found) == [false]
  })
}

test "food that's seen minutes after a gone isn't taken for the earlier feeding unasked" {
  play(() => {
    ann = moved_in("Ann")
    feeds(ann, :back_left, 8)
    wait(24h * 12)
    sees(ann, :back_left, :gone)
    wait(20m)
    expect sees(ann, :back_left, :untouched) fails e and e.kind is :invalid
    expect ann.send(Server.history.feedings()).map(row => row.days_taken) == [some(12)]
  })
}

fn pressed(tab: BrowserTab) -> List<Text> { tab.texts(css(".choices [aria-pressed=true]")) }

test "the earlier food comes back as its own feeding, and isn't finished" with test_tabs {
  play(() => {
    feeds(moved_in("Ann"), :back_left, 20, "melon")
    wait(48h)
    bo = moved_in("Bo")
    sees(bo, :back_left, :gone)
    wait(2h)
    tab = bo.open_tab("/check")
    tab.click("Back left: Untouched")
    expect tab.texts(css(".which-food p")) == [
      "Is this the earlier food, or new food?",
      "Earlier: 10 cups of melon, buried by Ann on Mar 1, 2027.",
    ]
    expect pressed(tab) == ["Untouched"]
    tab.click("Back left: Earlier food")
    tab.click("Save what I saw")
    expect headline(tab) == "Not really, they're well fed"
    expect advice(tab).ends_with("bury just ½ cup in the back right corner.")
    tab.click("History")
    expect history_rows(tab) == ["Mar 1, 2027 Back left Ann melon 10 cups Untouched"]
    expect chart_numbers(tab, "buried") == ["10"]
    expect chart_numbers(tab, "finished") == []
  })
}

// Ann's 20 cups in the back left are reported gone a day later, and she claims that corner.
fn claimed_after_gone() -> TestClient {
  ann = moved_in("Ann")
  feeds(ann, :back_left, 40)
  wait(24h)
  sees(ann, :back_left, :gone)
  ann.send(Server.feeding.claim_corner(:back_left))
  ann
}

test "the earlier food can be reported in a claimed corner, which ends the claim" with test_tabs {
  play(() => {
    (ann, bo) = (claimed_after_gone(), moved_in("Bo"))
    (holder, tab) = (ann.open_tab("/"), bo.open_tab("/check"))
    expect holder.is_visible("I buried 20 cups")
    tab.click("Back left: Untouched")
    tab.click("Back left: Earlier food")
    tab.click("Save what I saw")
    expect diary_lines(tab) == [
      "Bo checked the bin: back left untouched (the earlier food)",
      "Ann checked the bin: back left gone",
      "Ann buried 20 cups in the back left",
    ]
    expect tile(tab, :back_left) == ["20 cups", "Fed by Ann, 1 day ago", "Bo saw it untouched, now"]
    expect figures(tab)[0] == "1 cup"

    expect becomes_true(5s, () => holder.count(css("form")) == 0)
    expect advice(holder).ends_with("bury just ½ cup in the back right corner.")
    expect feeds(ann, :back_left) fails e and e.message.contains("has food in it")
  })
}

const lost_back_left = "The earlier food is still in the back left corner, so your claim has ended. Don't bury anything there."

fn warnings(tab: BrowserTab) -> List<Text> { tab.texts(css(".lost-claim")) }

fn is_warned(person: TestClient) -> Bool {
  person.send(Server.board.status()).lost_corner == :back_left
}

test "only its holder is told why the claim ended, for the rest of its 30 minutes" with test_tabs {
  play(() => {
    (ann, bo) = (claimed_after_gone(), moved_in("Bo"))
    tab = ann.open_tab("/")
    wait(10m)
    sees(bo, :back_left, :untouched, :earlier)
    expect becomes_true(5s, () => warnings(tab) == [lost_back_left])
    for other in [bo, signed_in("keeper")] { expect warnings(other.open_tab("/")) == [] }

    wait(19m)
    tab.reload()
    expect warnings(tab) == [lost_back_left]
    wait(1m)
    expect not is_warned(ann) and becomes_true(40s, () => warnings(tab) == [])
  })
}

test "that warning outlasts a late never mind, a restart, a pause and others' claims"
    with test_tabs {
  play(() => {
    (ann, bo) = (claimed_after_gone(), moved_in("Bo"))
    sees(bo, :back_left, :untouched, :earlier)
    ann.send(Server.feeding.release_corner(:back_left))
    expect ann.send(Server.feeding.claim_corner(:back_left)) fails _
    bo.send(Server.feeding.claim_corner(:back_right))
    sees(bo, :back_left, :partly_eaten)
    signed_in("keeper").send(Server.keeping.call_pause("Too wet"))
    kill()
    start([])
    expect warnings(ann.open_tab("/")) == [lost_back_left]
  })
}

test "that warning goes for good once its holder claims another corner" with test_tabs {
  play(() => {
    ann = claimed_after_gone()
    sees(moved_in("Bo"), :back_left, :untouched, :earlier)
    tab = ann.open_tab("/")
    tab.click("Claim the back right corner")
    expect warnings(tab) == []
    tab.click("Never mind")
    expect warnings(tab) == []
  })
}

test "that warning is only given while the same food is there, to each who lost a claim to it" {
  play(() => {
    (ann, bo, cy) = (claimed_after_gone(), moved_in("Bo"), moved_in("Cy"))
    sees(bo, :back_left, :untouched, :earlier)
    sees(bo, :back_left, each(:gone, :taken_out))
    expect not is_warned(ann)
    cy.send(Server.feeding.claim_corner(:back_left))
    sees(bo, :back_left, :untouched, :earlier)
    expect [ann, bo, cy].map(is_warned) == [true, false, true]

    sees(bo, :back_left, :gone)
    if each(true, false) { feeds(bo, :back_left) } else { sees(bo, :back_left, :untouched, :new) }
    expect not [ann, bo, cy].any(is_warned)
  })
}

test "in a claimed corner, new food is refused, and so is the earlier food once it's fed"
    with test_tabs {
  play(() => {
    (ann, bo) = (claimed_after_gone(), moved_in("Bo"))
    tab = bo.open_tab("/check")
    tab.click("Back left: Untouched")
    tab.click("Save what I saw")
    expect tab.has_text(css(".form-error"), "Say whether the back left corner has the earlier food")
    tab.click("Back left: New food")
    tab.click("Save what I saw")
    expect tab.is_visible("Someone is feeding the back left corner, so leave that one out.")
    expect ann.send(Server.board.status()).verdict is :yours(_)

    tab.click("Back left: Earlier food")
    feeds(ann, :back_left, 4)
    wait(5s)
    tab.click("Save what I saw")
    expect tab.has_text(css(".form-error"), "The back left corner has new food since you looked.")
    expect tile(tab, :back_left)[..2] == ["2 cups", "Fed by Ann, now"]
  })
}

test "of a holder's feeding and a report of the earlier food at once, just one is saved" {
  play(() => {
    simulate(only: [], () => {
      (ann, bo) = (claimed_after_gone(), moved_in("Bo"))
      last_report_at = bo.send(Server.board.status()).corners[0].meal?.sighting?.seen_at
      earlier = Finding { level: :untouched, closings: 1, last_report_at, food: :earlier }
      replies = tasks.map_index(2, i => match i {
        0 => ann.post_call(Server.feeding.record(:back_left, 4, ""))
        else => bo.post_call(Server.checking.report([earlier, none, none, none]))
      })

      expect replies.count(reply => reply.status() == 200) == 1
      expect bo.send(Server.board.status()).corners[0].meal?.amount
        == if replies[0].status() == 200 { 4 } else { 40 }
    })
  })
}

test "new food is a feeding of its own, and the earlier one stays finished" with test_tabs {
  play(() => {
    (keeper, ann) = (signed_in("keeper"), moved_in("Ann"))
    feeds(ann, :back_left, 8)
    wait(24h * 12)
    sees(ann, :back_left, :gone)
    keeper.send(Server.keeping.call_pause("Too wet"))
    wait(20m)
    tab = ann.open_tab("/check")
    tab.click("Back left: Untouched")
    tab.click("Back left: New food")
    tab.click("Save what I saw")
    expect tags(tab) == ["Untouched", "Paused", "Paused", "Paused"]
    expect keeper.send(Server.keeping.overview()).corners.map(it => it.watch.is_lingering)
      == [false]
    tab.click("History")
    expect history_rows(tab) == [
      "Mar 13, 2027 Back left Found by Ann Unknown Untouched",
      "Mar 1, 2027 Back left Ann 4 cups Gone in 12 days",
    ]

    keeper.send(Server.keeping.lift_pause(seen_pause(keeper)))
    tab.click("Board")
    expect figures(tab) == ["2 cups", "1 cup", "1 cup"]
    expect advice(tab) == "Bury about 1 cup in the back right corner."
  })
}

test "without an answer nothing is saved, and a corner that was never fed needs none"
    with test_tabs {
  play(() => {
    ann = moved_in("Ann")
    feeds(ann, :back_left)
    sees(ann, :back_left, :gone)
    feeds(ann, :back_right)
    (before, entries) = (ann.send(Server.board.status()), ann.send(Server.diary.latest()))
    refusal = "Say whether the back left corner has the earlier food or new food."

    tab = ann.open_tab("/check")
    tab.click("Back left: Partly eaten")
    tab.click("Back right: Gone")
    tab.click("Save what I saw")
    expect tab.is_visible(refusal)
    last_report_at = before.corners[0].meal?.sighting?.seen_at
    unanswered = Finding { level: :partly_eaten, closings: 1, last_report_at }
    gone = Finding { level: :gone, closings: 1 }
    expect ann.send(Server.checking.report([unanswered, gone, none, none])) fails e
      and e.message == refusal
    expect ann.send(Server.board.status()) == before and ann.send(Server.diary.latest()) == entries

    tab.reload()
    tab.click("Front left: Untouched")
    expect tab.count(css(".which-food")) == 0
    tab.click("Save what I saw")
    expect tags(tab) == ["Open", "Has food", "Feed next", "Untouched"]
  })
}

test "only food in an open corner that has had a feeding is asked about" with test_tabs {
  level = Level.all[each(0..3)]
  play(() => {
    ann = moved_in("Ann")
    sees(ann, :back_left, :untouched)
    sees(ann, :back_left, :gone)
    feeds(ann, :back_right)
    tab = ann.open_tab("/check")
    for corner in Corner.all { tab.click("{corner.title}: {level.title}") }
    expect tab.texts(css(".which-food p:not(.caution)"))
      == if level is :gone { [] } else { ["Earlier: Some food, found by Ann on Mar 1, 2027."] }
  })
}

test "an answer outlasts a change of level, but not another feeding" with test_tabs {
  play(() => {
    (ann, bo) = (moved_in("Ann"), moved_in("Bo"))
    feeds(ann, :back_left, 4)
    sees(ann, :back_left, :gone)
    tab = ann.open_tab("/check")
    tab.click("Back left: Untouched")
    tab.click("Back left: Earlier food")
    tab.click("Back left: Partly eaten")
    expect pressed(tab) == ["Partly eaten", "Earlier food"]

    feeds(bo, :back_left, 6)
    sees(bo, :back_left, :gone)
    wait(5s)
    tab.click("Save what I saw")
    expect tab.has_text(css("main"), "The back left corner has new food since you looked.")
    tab.click("Back left: Partly eaten")
    expect pressed(tab) == ["Partly eaten"]
    expect tab.has_text(css(".which-food"), "3 cups, buried by Bo")
  })
}

test "the second to report the earlier food is asked to look again, and isn't told that it's new"
    with test_tabs {
  play(() => {
    (ann, bo) = (moved_in("Ann"), moved_in("Bo"))
    feeds(ann, :back_left, 8)
    wait(48h)
    sees(ann, :back_left, :gone)
    (first, second) = (ann.open_tab("/check"), bo.open_tab("/check"))
    for tab in [first, second] {
      tab.click("Back left: Untouched")
      tab.click("Back left: Earlier food")
    }

    first.click("Save what I saw")
    wait(5s)
    second.click("Save what I saw")
    expect not second.has_text(css("body"), "new food")
    expect second.texts(css(".caution, .form-error")) == [
      "Someone has reported the earlier food here since you chose. Look again.",
      "Food has been reported in the back left corner since you looked. Check it again.",
    ]
    expect tile(second, :back_left)[..2] == ["4 cups", "Fed by Ann, 2 days ago"]
    expect bo.send(Server.history.feedings()).size == 1
  })
}

// Something that happens in a corner, or is refused there.
type Happening = feeding | report(Level, Food)
type Happenings = List<Happening> where it.size <= 4

fn try_each(person: TestClient, happenings: [Happening]) {
  for happening in happenings {
    _ = match happening {
      :feeding => feeds(person, :back_left)
      :report(level, food) => sees(person, :back_left, level, food)
    } catch e {
      expect e.kind is :invalid
    }
  }
}

test "a late lid check hears of new food just when the history has gained a feeding" (
  before: Happenings,
  meanwhile: Happenings,
) with test_tabs {
  set_time_limit(120s)
  play(() => {
    ann = moved_in("Ann")
    feeds(ann, :back_left)
    try_each(ann, before)
    tab = ann.open_tab("/check")
    tab.click("Back left: Gone")
    feedings = ann.send(Server.history.feedings()).size
    try_each(ann, meanwhile)
    has_gained = ann.send(Server.history.feedings()).size > feedings
    wait(5s)
    expect tab.has_text(css("main"), "new food here") == has_gained
    tab.click("Save what I saw")
    expect tab.has_text(css("main"), "new food since you looked") == has_gained
  })
}

test "of two who answer differently at once, just one is saved" {
  play(() => {
    simulate(only: [], () => {
      house = ["Ann", "Bo"].map(moved_in)
      feeds(house[0], :back_left)
      sees(house[0], :back_left, :gone)
      last_report_at = house[0].send(Server.board.status()).corners[0].meal?.sighting?.seen_at
      replies = tasks.map_index(2, i => {
        finding = Finding { level: :untouched, closings: 1, last_report_at, food: Food.all[i] }
        house[i].post_call(Server.checking.report([finding, none, none, none]))
      })

      expect replies.count(reply => reply.status() == 200) == 1
      expect house[0].send(Server.history.feedings()).map(row => row.was_found)
        == if replies[0].status() == 200 { [false] } else { [false, true] }
    })
  })
}

test "food that's taken out reopens its corner, isn't eaten, and can come back" with test_tabs {
  play(() => {
    ann = moved_in("Ann")
    feeds(ann, :back_left, 20)
    wait(24h * 7)
    feeds(ann, :back_right, 6)
    wait(24h * 5)
    tab = ann.open_tab("/check")
    expect Corner.all.map(corner => tab.is_visible("{corner.title}: Taken out"))
      == [true, true, false, false]
    tab.click("Back left: Taken out")
    tab.click("Back right: Gone")
    tab.click("Save what I saw")
    expect diary_lines(tab)[0] == "Ann checked the bin: back left taken out, back right gone"
    expect signed_in("keeper").send(Server.keeping.overview()).corners.is_empty()

    for _ in 0..2 {
      tab.visit("/")
      expect tags(tab) == ["Open", "Open", "Feed next", "Open"]
      expect tile(tab, :back_left) == ["Fed by Ann, 12 days ago", "Taken out by Ann, now"]
      expect figures(tab) == ["3 cups", "0 cups", "3 cups"]
      expect advice(tab) == "Bury about 3 cups in the front right corner."
      tab.click("History")
      expect history_rows(tab)[1] == "Mar 1, 2027 Back left Ann 10 cups Taken out after 12 days"
      expect chart_numbers(tab, "buried") == ["10", "3"]
      expect chart_numbers(tab, "finished") == ["3"]
      sees(ann, :back_left, :gone)
    }

    tab.click("Lid check")
    expect not tab.is_visible("Back left: Taken out")
    tab.click("Back left: Untouched")
    tab.click("Back left: Earlier food")
    tab.click("Save what I saw")
    expect figures(tab) == ["3 cups", "10 cups", "0 cups"]
    expect advice(tab).ends_with("bury just ½ cup in the front right corner.")
    expect signed_in("keeper").open_tab("/").has_text(css(".alert"), "Lingering: back left.")
  })
}

test "a gone is refused after a taken out, until its reporter has looked again" with test_tabs {
  play(() => {
    (ann, bo) = (moved_in("Ann"), moved_in("Bo"))
    feeds(ann, :back_left)
    tab = bo.open_tab("/check")
    tab.click("Back left: Gone")
    sees(ann, :back_left, :taken_out)
    tab.click("Save what I saw")
    expect tab.has_text(css("main"), "has been reported taken out since you looked.")
    wait(5s)
    tab.click("Back left: Gone")
    tab.click("Save what I saw")
    tab.click("History")
    expect tab.texts(css("tbody .badge")) == ["Taken out within a day"]
  })
}

test "a taken out is refused if its corner has reopened since, and can be left out" with test_tabs {
  (newer, caution) = each(
    (Level.gone, "Someone has seen something else here"),
    (Level.taken_out, "Someone else has already said that this was taken out."),
  )
  play(() => {
    (ann, bo) = (moved_in("Ann"), moved_in("Bo"))
    feeds(ann, :back_left)
    feeds(ann, :back_right)
    tab = bo.open_tab("/check")
    tab.click("Back left: Taken out")
    tab.click("Back right: Gone")
    sees(ann, :back_left, newer)
    wait(5s)
    tab.click("Save what I saw")
    expect tab.address() == "/check" and tab.has_text(css(".caution"), caution)
    tab.click("Leave it out: back left")
    tab.click("Save what I saw")
    expect [Corner.back_left, :back_right].map(corner => drawn_level(tab, corner))
      == [newer.name, "gone"]
  })
}

test "food that was reported gone can be said to have been taken out" with test_tabs {
  play(() => {
    (keeper, ann) = (signed_in("keeper"), moved_in("Ann"))
    feeds(ann, :back_left, 40)
    wait(24h * 3)
    sees(ann, :back_left, :gone)
    tab = keeper.open_tab("/")
    expect advice(tab) == "Bury about 20 cups in the back right corner."
    ann.send(Server.feeding.claim_corner(:back_left))
    tab.click("Lid check")
    tab.click("Back left: Taken out")
    tab.click("Save what I saw")
    expect diary_lines(tab) == [
      "Keeper checked the bin: back left taken out",
      "Ann checked the bin: back left gone",
      "Ann buried 20 cups in the back left",
    ]

    for _ in 0..2 {
      tab.visit("/")
      expect tags(tab) == ["Claimed by Ann", "Feed next", "Open", "Open"]
      expect tile(tab, :back_left) == ["Fed by Ann, 3 days ago", "Taken out by Keeper, now"]
      expect advice(tab) == "Bury about 1 cup in the back right corner."
      tab.click("History")
      expect tab.texts(css("tbody .badge")) == ["Taken out after 3 days"]
      expect chart_numbers(tab, "buried") == ["20"]
      expect chart_numbers(tab, "finished") == []
      sees(ann, :back_left, :gone)
    }

    expect sees(ann, :back_left, :taken_out) fails e and e.message.contains("no food to take out")
  })
}

test "a taken out that missed a gone saves nothing, until it's chosen again" with test_tabs {
  play(() => {
    (keeper, ann) = (signed_in("keeper"), moved_in("Ann"))
    feeds(ann, :back_left)
    feeds(ann, :back_right)
    if each(true, false) { sees(ann, :back_left, :untouched) }
    tab = keeper.open_tab("/check")
    tab.click("Back left: Taken out")
    tab.click("Back right: Gone")
    sees(ann, :back_left, :gone)
    (before, entries) = (ann.send(Server.board.status()), ann.send(Server.diary.latest()))
    wait(5s)
    tab.click("Save what I saw")
    expect tab.has_text(css(".form-error"), "has been reported gone since you looked.")
    expect ann.send(Server.board.status()) == before and ann.send(Server.diary.latest()) == entries

    expect not tab.is_visible("Front left: Taken out")
    expect sees(keeper, :front_left, :taken_out) fails e and e.message.contains("no food to take")
    tab.click("Back left: Taken out")
    tab.click("Save what I saw")
    expect [Corner.back_left, :back_right].map(corner => drawn_level(tab, corner))
      == ["taken_out", "gone"]
  })
}

test "a corner that's put right days after a gone has still been open since the gone" {
  play(() => {
    ann = moved_in("Ann")
    feeds(ann, :back_left, 40)
    wait(24h * 2)
    sees(ann, :back_left, :gone)
    wait(24h * 3 + 1h)
    sees(ann, :back_left, :taken_out)
    expect feeds(ann, :back_left, days_ago: 4) fails e and e.message.contains("still closed")
    feeds(ann, :back_left, days_ago: 3)
    expect ann.send(Server.history.feedings()).map(row => (row.level, row.days_taken))
      == [(some(:taken_out), some(2)), (none, none)]
    expect ann.send(Server.board.status()).appetite.finished == 0
  })
}

test "signs alone make a check, and outlast time, other checks and a restart" with test_tabs {
  play(() => {
    ann = moved_in("Ann")
    tab = ann.open_tab("/check")
    tab.click("Flies")
    tab.click("Too wet")
    tab.click("Save what I saw")
    expect diary_lines(tab) == ["Ann checked the bin: too wet, flies"]
    tab.close()

    wait(24h * 30)
    sees(signed_in("Ann"), :back_left, :gone)
    kill()
    start([])
    for (name, address) in [("Ann", "/"), ("keeper", "/keeper")] {
      expect troubles(signed_in(name).open_tab(address)) == [
        "Too wet: Reported by Ann, Mar 1, 2027, 9:00 AM",
        "Flies: Reported by Ann, Mar 1, 2027, 9:00 AM",
      ]
    }
  })
}

test "a sign that's reported again is shown once, under its latest report" with test_tabs {
  play(() => {
    notices(moved_in("Ann"), :smell)
    wait(2h)
    tab = moved_in("Bo").open_tab("/check")
    expect not tab.is_checked("A bad smell")
    tab.click("A bad smell")
    tab.click("Back left: Untouched")
    tab.click("Save what I saw")
    expect troubles(tab) == ["A bad smell: Reported by Bo, Mar 1, 2027, 11:00 AM"]
    expect diary_lines(tab) == [
      "Bo checked the bin: back left untouched (new food), a bad smell",
      "Ann checked the bin: a bad smell",
    ]
  })
}

test "a check that's refused saves none of its corners or its signs" {
  play(() => {
    ann = moved_in("Ann")
    feeds(ann, :back_left)
    (before, entries) = (ann.send(Server.board.status()), ann.send(Server.diary.latest()))
    taken = Finding { level: :taken_out, closings: 1 }
    findings: Findings = [taken, Finding { ..taken, closings: 0 }, none, none]
    expect ann.send(Server.checking.report(findings, [false, false, true])) fails e
      and e.message == "The back right corner has no food to take out, so leave that one out."
    expect ann.send(Server.board.status()) == before and ann.send(Server.diary.latest()) == entries
  })
}

test "a reload drops a sign that hasn't been saved" with test_tabs {
  play(() => {
    tab = moved_in("Ann").open_tab("/check")
    tab.click("Flies")
    wait(5s)
    tab.reload()
    expect not tab.is_checked("Flies")
  })
}

test "on a phone, the button that saves and its refusal stay in view" with test_tabs {
  browser_only()
  set_time_limit(2m)
  (width, height) = each((360, 640), (844, 390))
  play(() => {
    ann = moved_in("Ann")
    feeds(ann, :back_left, 39, "w".repeat(80))
    sees(ann, :back_left, :gone)
    tab = ann.open_tab("/check")
    tab.resize(width, height)
    bottom = if width < height { tab.bounding_box(css(".shell nav")).y } else { F64(height) }
    expect is_in_view(tab, "Save what I saw", bottom)
    tab.click("Back left: Untouched")
    tab.click("Save what I saw")
    expect not tab.overflows_horizontally(css("html"))
    for distance in [-5000.0, 200.0, 5000.0] {
      tab.scroll_by(css("html"), 0.0, distance)
      expect is_in_view(tab, "Save what I saw", bottom)
      expect is_in_view(tab, css(".form-error"), tab.bounding_box("Save what I saw").y)
    }
  })
}

test "on a phone, the earlier and new food buttons come into view when they're asked for"
    with test_tabs {
  browser_only()
  set_time_limit(2m)
  (width, height) = each((360, 640), (844, 390))
  corner = each(Corner.back_left, Corner.front_right)
  play(() => {
    ann = moved_in("Ann")
    feeds(ann, corner, 39, "w".repeat(80))
    sees(ann, corner, :gone)
    tab = ann.open_tab("/check")
    tab.resize(width, height)
    tab.click("{corner.title}: Untouched")
    answers = Food.all.map(food => "{corner.title}: {food.title}")
    expect answers.all(answer => is_in_view(tab, answer, tab.bounding_box("Save what I saw").y))

    // The refusal asks again.
    tab.scroll_by(css("html"), 0.0, -5000.0)
    tab.click("Save what I saw")
    expect answers.all(answer => is_in_view(tab, answer, tab.bounding_box(css(".form-error")).y))
  })
}
