// Lid checks that report food in an open corner, which is either the earlier food or new food.
import tasks
import test_tabs { BrowserTab, css }
import server/scenarios { becomes_true, kill, start, TestClient, wait }
import ../share/corners { Corner, Food, Level }
import ./board
import ./checking
import ./diary
import ./feeding
import ./helpers {
  advice, chart_numbers, diary_lines, feeds, figures, headline, history_rows, moved_in, seen_pause,
  sees, signed_in, tags, tile,
}
import ./history
import ./keeping
import ./lid_check { Finding }
import ./main { play }

with scenarios

// ## Asking which food it is

fn pressed(tab: BrowserTab) -> List<Text> { tab.texts(css(".choices [aria-pressed=true]")) }

test "food that's seen hours after a gone isn't taken for new food unasked" {
  play(() => {
    ann = moved_in("Ann")
    feeds(ann, :back_left, 20)
    wait(48h)
    sees(ann, :back_left, :gone)
    wait(2h)
    expect sees(ann, :back_left, :untouched) fails e and e.kind is :invalid
    expect ann.send(Server.history.feedings()).map(row => row.was_found) == [false]
  })
}

test "food that's seen minutes after a gone isn't taken for the earlier feeding unasked" {
  play(() => {
    ann = moved_in("Ann")
    feeds(ann, :back_left, 8)
    wait(24h * 12)
    sees(ann, :back_left, :gone)
    wait(20m)
    expect sees(ann, :back_left, :untouched) fails e and e.kind is :invalid
    expect ann.send(Server.history.feedings()).map(row => row.days_taken) == [some(12)]
  })
}

test "without an answer nothing is saved, and a corner that was never fed needs none"
    with test_tabs {
  play(() => {
    ann = moved_in("Ann")
    feeds(ann, :back_left)
    sees(ann, :back_left, :gone)
    feeds(ann, :back_right)
    (before, entries) = (ann.send(Server.board.status()), ann.send(Server.diary.latest()))
    refusal = "Say whether the back left corner has the earlier food or new food."

    tab = ann.open_tab("/check")
    tab.click("Back left: Partly eaten")
    tab.click("Back right: Gone")
    tab.click("Save what I saw")
    expect tab.is_visible(refusal)
    last_report_at = before.corners[0].feeding?.sighting?.seen_at
    unanswered = Finding { level: :partly_eaten, closings: 1, last_report_at }
    gone = Finding { level: :gone, closings: 1 }
    expect ann.send(Server.checking.report([unanswered, gone, none, none])) fails e
      and e.message == refusal
    expect ann.send(Server.board.status()) == before and ann.send(Server.diary.latest()) == entries

    tab.reload()
    tab.click("Front left: Untouched")
    expect tab.count(css(".which-food")) == 0
    tab.click("Save what I saw")
    expect tags(tab) == ["Open", "Has food", "Feed next", "Untouched"]
  })
}

test "only food in an open corner that has had a feeding is asked about" with test_tabs {
  level = Level.all[each(0..3)]
  play(() => {
    ann = moved_in("Ann")
    sees(ann, :back_left, :untouched)
    sees(ann, :back_left, :gone)
    feeds(ann, :back_right)
    tab = ann.open_tab("/check")
    for corner in Corner.all { tab.click("{corner.title}: {level.title}") }
    expect tab.texts(css(".which-food p:not(.caution)"))
      == if level is :gone { [] } else { ["Earlier: Some food, found by Ann on Mar 1, 2027."] }
  })
}

test "an answer outlasts a change of level, but not another feeding" with test_tabs {
  play(() => {
    (ann, bo) = (moved_in("Ann"), moved_in("Bo"))
    feeds(ann, :back_left, 4)
    sees(ann, :back_left, :gone)
    tab = ann.open_tab("/check")
    tab.click("Back left: Untouched")
    tab.click("Back left: Earlier food")
    tab.click("Back left: Partly eaten")
    expect pressed(tab) == ["Partly eaten", "Earlier food"]

    feeds(bo, :back_left, 6)
    sees(bo, :back_left, :gone)
    wait(5s)
    tab.click("Save what I saw")
    expect tab.has_text(css("main"), "The back left corner has new food since you looked.")
    tab.click("Back left: Partly eaten")
    expect pressed(tab) == ["Partly eaten"]
    expect tab.has_text(css(".which-food"), "3 cups, buried by Bo")
  })
}

// ## What each answer does

test "the earlier food comes back as its own feeding, and isn't finished" with test_tabs {
  play(() => {
    feeds(moved_in("Ann"), :back_left, 20, "melon")
    wait(48h)
    bo = moved_in("Bo")
    sees(bo, :back_left, :gone)
    wait(2h)
    tab = bo.open_tab("/check")
    tab.click("Back left: Untouched")
    expect tab.texts(css(".which-food p")) == [
      "Is this the earlier food, or new food?",
      "Earlier: 10 cups of melon, buried by Ann on Mar 1, 2027.",
    ]
    expect pressed(tab) == ["Untouched"]
    tab.click("Back left: Earlier food")
    tab.click("Save what I saw")
    expect headline(tab) == "Not really, they're well fed"
    expect advice(tab).ends_with("bury just ½ cup in the back right corner.")
    tab.click("History")
    expect history_rows(tab) == ["Mar 1, 2027 Back left Ann melon 10 cups Untouched"]
    expect chart_numbers(tab, "buried") == ["10"]
    expect chart_numbers(tab, "finished") == []
  })
}

test "new food is a feeding of its own, and the earlier one stays finished" with test_tabs {
  play(() => {
    (keeper, ann) = (signed_in("keeper"), moved_in("Ann"))
    feeds(ann, :back_left, 8)
    wait(24h * 12)
    sees(ann, :back_left, :gone)
    keeper.send(Server.keeping.call_pause("Too wet"))
    wait(20m)
    tab = ann.open_tab("/check")
    tab.click("Back left: Untouched")
    tab.click("Back left: New food")
    tab.click("Save what I saw")
    expect tags(tab) == ["Untouched", "Paused", "Paused", "Paused"]
    expect keeper.send(Server.keeping.overview()).corners.map(it => it.watch.is_lingering)
      == [false]
    tab.click("History")
    expect history_rows(tab) == [
      "Mar 13, 2027 Back left Found by Ann Unknown Untouched",
      "Mar 1, 2027 Back left Ann 4 cups Gone in 12 days",
    ]

    keeper.send(Server.keeping.lift_pause(seen_pause(keeper)))
    tab.click("Board")
    expect figures(tab) == ["2 cups", "1 cup", "1 cup"]
    expect advice(tab) == "Bury about 1 cup in the back right corner."
  })
}

test "the second to report the earlier food is asked to look again, and isn't told that it's new"
    with test_tabs {
  play(() => {
    (ann, bo) = (moved_in("Ann"), moved_in("Bo"))
    feeds(ann, :back_left, 8)
    wait(48h)
    sees(ann, :back_left, :gone)
    (first, second) = (ann.open_tab("/check"), bo.open_tab("/check"))
    for tab in [first, second] {
      tab.click("Back left: Untouched")
      tab.click("Back left: Earlier food")
    }

    first.click("Save what I saw")
    wait(5s)
    second.click("Save what I saw")
    expect not second.has_text(css("body"), "new food")
    expect second.texts(css(".caution, .form-error")) == [
      "Someone has reported the earlier food here since you chose. Look again.",
      "Food has been reported in the back left corner since you looked. Check it again.",
    ]
    expect tile(second, :back_left)[..2] == ["4 cups", "Fed by Ann, 2 days ago"]
    expect bo.send(Server.history.feedings()).size == 1
  })
}

test "of two who answer differently at once, just one is saved" {
  play(() => {
    simulate(only: [], () => {
      house = ["Ann", "Bo"].map(moved_in)
      feeds(house[0], :back_left)
      sees(house[0], :back_left, :gone)
      last_report_at = house[0].send(Server.board.status()).corners[0].feeding?.sighting?.seen_at
      replies = tasks.map_index(2, i => {
        finding = Finding { level: :untouched, closings: 1, last_report_at, food: Food.all[i] }
        house[i].post_call(Server.checking.report([finding, none, none, none]))
      })

      expect replies.count(reply => reply.status() == 200) == 1
      expect house[0].send(Server.history.feedings()).map(row => row.was_found)
        == if replies[0].status() == 200 { [false] } else { [false, true] }
    })
  })
}

// ## In a claimed corner

// Ann's food in the back left is reported gone after that long, and she claims that corner.
fn claimed_after_gone(half_cups: Int = 40, delay: Duration = 24h) -> TestClient {
  ann = moved_in("Ann")
  feeds(ann, :back_left, half_cups)
  wait(delay)
  sees(ann, :back_left, :gone)
  ann.send(Server.feeding.claim_corner(:back_left))
  ann
}

const overruled_in_back_left = "The earlier food is still in the back left corner, so your claim has ended. Don't bury anything there."

fn overruled_alerts(tab: BrowserTab) -> List<Text> { tab.texts(css(".overruled")) }

fn is_overruled(person: TestClient) -> Bool {
  person.send(Server.board.status()).overruled_corner == :back_left
}

test "the earlier food can be reported in a claimed corner, which overrules the claim"
    with test_tabs {
  play(() => {
    (ann, bo) = (claimed_after_gone(), moved_in("Bo"))
    (holder, tab) = (ann.open_tab("/"), bo.open_tab("/check"))
    expect holder.is_visible("I buried 20 cups")
    tab.click("Back left: Untouched")
    tab.click("Back left: Earlier food")
    tab.click("Save what I saw")
    expect diary_lines(tab) == [
      "Bo checked the bin: back left untouched (the earlier food)",
      "Ann checked the bin: back left gone",
      "Ann buried 20 cups in the back left",
    ]
    expect tile(tab, :back_left) == ["20 cups", "Fed by Ann, 1 day ago", "Bo saw it untouched, now"]
    expect figures(tab)[0] == "1 cup"

    expect becomes_true(5s, () => holder.count(css("form")) == 0)
    expect advice(holder).ends_with("bury just ½ cup in the back right corner.")
    expect feeds(ann, :back_left) fails e and e.message.contains("has food in it")
  })
}

test "only its holder is told of an overruled claim, for the rest of its 30 minutes"
    with test_tabs {
  play(() => {
    (ann, bo) = (claimed_after_gone(), moved_in("Bo"))
    tab = ann.open_tab("/")
    wait(10m)
    sees(bo, :back_left, :untouched, :earlier)
    expect becomes_true(5s, () => overruled_alerts(tab) == [overruled_in_back_left])
    for other in [bo, signed_in("keeper")] { expect overruled_alerts(other.open_tab("/")) == [] }

    wait(19m)
    tab.reload()
    expect overruled_alerts(tab) == [overruled_in_back_left]
    wait(1m)
    expect not is_overruled(ann) and becomes_true(40s, () => overruled_alerts(tab) == [])
  })
}

test "a holder who reports the earlier food themselves is told too" with test_tabs {
  play(() => {
    ann = claimed_after_gone(8, 48h)
    wait(5m)
    tab = ann.open_tab("/check")
    tab.click("Back left: Partly eaten")
    tab.click("Back left: Earlier food")
    tab.click("Save what I saw")
    expect overruled_alerts(tab) == [overruled_in_back_left]
    expect figures(tab)[..2] == ["1 cup", "2 cups"]
    expect advice(tab).ends_with("bury just ½ cup in the back right corner.")
  })
}

test "nobody is told of a claim that lapsed and was then overruled" with test_tabs {
  play(() => {
    (ann, bo) = (claimed_after_gone(8, 48h), moved_in("Bo"))
    wait(31m)
    tab = ann.open_tab("/")
    expect headline(tab) == "Did you feed the back left corner?"
    sees(bo, :back_left, :untouched, :earlier)
    expect becomes_true(5s, () => headline(tab) == "Not really, they're well fed")
    expect overruled_alerts(tab) == [] and tab.count(css("form")) == 0
    expect advice(tab).ends_with("bury just ½ cup in the back right corner.")
    for board in [tab, bo.open_tab("/")] { expect not board.has_text(css("main"), "lapsed") }
  })
}

test "an overruled claim outlasts a late never mind, a restart, a pause and others' claims"
    with test_tabs {
  play(() => {
    (ann, bo) = (claimed_after_gone(), moved_in("Bo"))
    sees(bo, :back_left, :untouched, :earlier)
    ann.send(Server.feeding.release_corner(:back_left))
    expect ann.send(Server.feeding.claim_corner(:back_left)) fails _
    bo.send(Server.feeding.claim_corner(:back_right))
    sees(bo, :back_left, :partly_eaten)
    signed_in("keeper").send(Server.keeping.call_pause("Too wet"))
    kill()
    start([])
    expect overruled_alerts(ann.open_tab("/")) == [overruled_in_back_left]
  })
}

test "an overruled claim goes for good once its holder claims another corner" with test_tabs {
  play(() => {
    ann = claimed_after_gone()
    sees(moved_in("Bo"), :back_left, :untouched, :earlier)
    tab = ann.open_tab("/")
    tab.click("Claim the back right corner")
    expect overruled_alerts(tab) == []
    tab.click("Never mind")
    expect overruled_alerts(tab) == []
  })
}

test "each holder is told of their overruled claim, but only while the same food is there" {
  play(() => {
    (ann, bo, cy) = (claimed_after_gone(), moved_in("Bo"), moved_in("Cy"))
    sees(bo, :back_left, :untouched, :earlier)
    sees(bo, :back_left, each(:gone, :taken_out))
    expect not is_overruled(ann)
    cy.send(Server.feeding.claim_corner(:back_left))
    sees(bo, :back_left, :untouched, :earlier)
    expect [ann, bo, cy].map(is_overruled) == [true, false, true]

    sees(bo, :back_left, :gone)
    if each(true, false) { feeds(bo, :back_left) } else { sees(bo, :back_left, :untouched, :new) }
    expect not [ann, bo, cy].any(is_overruled)
  })
}

test "in a claimed corner, new food is refused, and so is the earlier food once it's fed"
    with test_tabs {
  play(() => {
    (ann, bo) = (claimed_after_gone(), moved_in("Bo"))
    tab = bo.open_tab("/check")
    tab.click("Back left: Untouched")
    tab.click("Save what I saw")
    expect tab.has_text(css(".form-error"), "Say whether the back left corner has the earlier food")
    tab.click("Back left: New food")
    tab.click("Save what I saw")
    expect tab.is_visible("Someone is feeding the back left corner, so leave that one out.")
    expect ann.send(Server.board.status()).verdict is :yours(_)

    tab.click("Back left: Earlier food")
    feeds(ann, :back_left, 4)
    wait(5s)
    tab.click("Save what I saw")
    expect tab.has_text(css(".form-error"), "The back left corner has new food since you looked.")
    expect tile(tab, :back_left)[..2] == ["2 cups", "Fed by Ann, now"]
  })
}

test "of a holder's feeding and a report of the earlier food at once, just one is saved" {
  play(() => {
    simulate(only: [], () => {
      (ann, bo) = (claimed_after_gone(), moved_in("Bo"))
      last_report_at = bo.send(Server.board.status()).corners[0].feeding?.sighting?.seen_at
      earlier = Finding { level: :untouched, closings: 1, last_report_at, food: :earlier }
      replies = tasks.map_index(2, i => match i {
        0 => ann.post_call(Server.feeding.record(:back_left, 4, ""))
        else => bo.post_call(Server.checking.report([earlier, none, none, none]))
      })

      expect replies.count(reply => reply.status() == 200) == 1
      expect bo.send(Server.board.status()).corners[0].feeding?.amount
        == if replies[0].status() == 200 { 4 } else { 40 }
    })
  })
}
