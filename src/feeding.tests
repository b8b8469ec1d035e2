import tasks
import test_tabs { browser_only, BrowserTab, css }
import server/scenarios { becomes_true, kill, start, TestClient, wait }
import ./board
import ./helpers {
  advice, diary_lines, feeds, headline, history_rows, is_in_view, moved_in, pauses_for, sees,
  sets_range, signed_in, tags, tile,
}
import ./main { play }
import ./diary
import ./history
import ./keeping
import ./account

with scenarios

test "a claim shows on everyone's board, until it's let go" with test_tabs {
  play(() => {
    (ann, bo) = (moved_in("Ann").open_tab("/"), moved_in("Bo").open_tab("/"))
    ann.click("Claim the back left corner")
    expect headline(ann) == "The back left corner is yours"
    expect ann.has_text(css(".verdict"), "until 9:30")
    expect becomes_true(5s, () => tags(bo) == ["Claimed by Ann", "Feed next", "Open", "Open"])

    expect bo.has_text(css(".verdict"), "Someone else is about to feed them too")
    expect ann.count(css(".alert")) == 0

    ann.click("Claim front left instead")
    expect tags(ann) == ["Open", "Open", "Open", "Yours"] and ann.is_focused(css(".verdict"))
    ann.click("Never mind")
    expect becomes_true(5s, () => tags(bo) == ["Feed next", "Open", "Open", "Open"])
  })
}

test "a forgotten claim lapses on a board that has been left open" with test_tabs {
  play(() => {
    (ann, bo) = (moved_in("Ann").open_tab("/"), moved_in("Bo").open_tab("/"))
    ann.click("Claim the back left corner")
    wait(31m)
    expect becomes_true(40s, () => tags(bo) == ["Feed next", "Open", "Open", "Open"])
    expect becomes_true(40s, () => headline(ann) == "Did you feed the back left corner?")
  })
}

const anns_lapse =
  "Ann's claim on this corner has lapsed. Look before you bury, in case they fed it."

test "the others are told whose claim lapsed, until its holder says never mind" with test_tabs {
  play(() => {
    (ann, bo) = (moved_in("Ann").open_tab("/"), moved_in("Bo").open_tab("/"))
    ann.click("Claim the back left corner")
    wait(29m)
    expect not bo.has_text(css("main"), "lapsed")
    wait(2m)
    expect advice(bo) == "Bury about 1 cup in the back left corner."
    expect bo.texts(css(".verdict .alert")) == [anns_lapse]
    expect tile(bo, :back_left) == ["Never fed", anns_lapse]
      and tile(ann, :back_left) == ["Never fed"]

    ann.click("Never mind")
    expect becomes_true(5s, () => not bo.has_text(css("main"), "lapsed"))
  })
}

test "a lapsed claim is only told of on its own corner, even to a namesake" with test_tabs {
  play(() => {
    (ann, bo) = (moved_in("Ann"), moved_in("Bo"))
    _ = bo.send(Server.account.rename(Edit.of("Bo", "Ann")))
    ann.send(Server.feeding.claim_corner(:front_left))
    wait(31m)
    tab = bo.open_tab("/")
    expect tab.texts(css(".caution")) == [anns_lapse] and tile(tab, :front_left)[1] == anns_lapse
    expect tab.count(css(".verdict .alert")) == 0
  })
}

test "someone whose claim has lapsed can claim the corner that's next" with test_tabs {
  play(() => {
    ann = moved_in("Ann")
    ann.send(Server.feeding.claim_corner(each(:front_left, :back_left)))
    wait(24h * 7)
    tab = ann.open_tab("/")
    expect tags(tab) == ["Feed next", "Open", "Open", "Open"]
    tab.click(css("[data-corner=back_left] button"))
    expect headline(tab) == "The back left corner is yours"
  })
}

type Move = ann_claims(Corner) | bo_claims(Corner) | bo_feeds(Corner) | seen_gone(Corner) | lapse
type Moves = List<Move> where it.size <= 10

test "the board has one button for each corner that someone could claim, and for no other" (
  moves: Moves,
) with test_tabs {
  set_time_limit(120s)
  play(() => {
    (ann, bo) = (moved_in("Ann"), moved_in("Bo"))
    for move in moves {
      match move {
        :ann_claims(corner) => _ = ann.post_call(Server.feeding.claim_corner(corner))
        :bo_claims(corner) => _ = bo.post_call(Server.feeding.claim_corner(corner))
        :bo_feeds(corner) => _ = bo.post_call(Server.feeding.record(corner, 2, ""))
        :seen_gone(corner) => sees(bo, corner, :gone)
        :lapse => wait(31m)
      }
    }

    tab = ann.open_tab("/")
    shown_tags = tags(tab)
    buttons = Corner.all.map(corner => {
      labels: List<Text> = ["Claim the {corner.label} corner", "Claim {corner.label} instead"]
      labels.count(label => tab.is_visible(label))
    })

    for i, corner in Corner.all {
      is_accepted = ann.post_call(Server.feeding.claim_corner(corner)).status() == 200
      expect buttons[i] == if is_accepted and shown_tags[i] != "Yours" { 1 } else { 0 }
    }
  })
}

test "of two who both see a corner as free, the second is told, and offered the next"
    with test_tabs {
  play(() => {
    (ann, bo) = (moved_in("Ann").open_tab("/"), moved_in("Bo").open_tab("/"))
    bo.set_network(:late_request(2s))
    bo.click("Claim the back left corner")
    ann.click("Claim the back left corner")
    refusal = "Someone else has just claimed the back left corner."
    expect becomes_true(5s, () => bo.has_text(css("body"), refusal))
    expect becomes_true(10s, () => bo.is_visible("Claim the back right corner"))
    expect headline(ann) == "The back left corner is yours"
  })
}

test "four people race for one corner, and exactly one gets it" {
  play(() => {
    simulate(only: [], () => {
      house = ["Ann", "Bo", "Cy", "Di"].map(moved_in)
      claiming = Server.feeding.claim_corner(:back_left)
      replies = tasks.map_index(house.size, i => house[i].post_call(claiming))
      expect replies.count(reply => reply.status() == 200) == 1
      expect house.count(person => person.send(Server.board.status()).verdict is :yours(_)) == 1
    })
  })
}

test "nobody can let go of someone else's claim" {
  play(() => {
    (ann, bo) = (moved_in("Ann"), moved_in("Bo"))
    ann.send(Server.feeding.claim_corner(:back_left))
    bo.send(Server.feeding.release_corner(:back_left))
    expect ann.send(Server.board.status()).verdict is :yours(_)
  })
}

test "the board says when every open corner is claimed" with test_tabs {
  play(() => {
    for i, name in ["Ann", "Bo", "Cy", "Di"] {
      moved_in(name).send(Server.feeding.claim_corner(Corner.all[i]))
    }

    expect headline(moved_in("Ed").open_tab("/")) == "Someone's on it"
  })
}

test "a housemate claims a corner, buries scraps there, and closes it" with test_tabs {
  play(() => {
    tab = moved_in("Ann").open_tab("/")
    tab.click("Claim the back left corner")
    for _ in 0..4 { tab.click("Half a cup more") }
    tab.click("Half a cup less")
    tab.type("What was it? (optional)", "apple cores")
    tab.click("I buried 2½ cups")
    expect tags(tab) == ["Has food", "Feed next", "Open", "Open"]
    expect tab.has_text(css(".toast"), "The back left corner is closed until its food is gone.")
    expect tile(tab, :back_left) == ["2½ cups of apple cores", "Fed by Ann, now"]
  })
}

test "the amount goes down to half a cup, and no further" with test_tabs {
  play(() => {
    tab = moved_in("Ann").open_tab("/")
    tab.click("Claim the back left corner")
    tab.click("Half a cup less")
    expect tab.is_enabled("I buried ½ cup") and tab.is_disabled("Half a cup less")
  })
}

test "any amount from half a cup to 20 can be picked directly, and then stepped" with test_tabs {
  (picked, step, buried) = each(
    ("4 cups", "", "4 cups"),
    ("½ cup", "Half a cup more", "1 cup"),
    ("20 cups", "Half a cup less", "19½ cups"),
  )
  play(() => {
    tab = moved_in("Ann").open_tab("/")
    tab.click("Claim the back left corner")
    expect tab.count(css(".stepper option")) == 40 and tab.value("Cups buried") == "2"
    tab.type("Cups buried", picked)
    if step != "" { tab.click(step) }
    expect tab.texts(css(".stepper option:checked")) == [buried]
    tab.click("I buried {buried}")
    expect tile(tab, :back_left)[0] == buried
  })
}

test "a reload puts the amount back to the one that's suggested" with test_tabs {
  play(() => {
    tab = moved_in("Ann").open_tab("/")
    tab.click("Claim the back left corner")
    tab.type("Cups buried", "4 cups")
    wait(5s)
    tab.reload()
    expect tab.is_visible("I buried 1 cup") and tab.value("Cups buried") == "2"
  })
}

test "an open form only drops its suggestion once that would go past the most" with test_tabs {
  (bos_amount, picked, expected) =
    each((8, "", "6 cups"), (9, "", "1½ cups"), (9, "7 cups", "7 cups"))
  play(() => {
    sets_range(signed_in("keeper"), 12, 20)
    tab = moved_in("Ann").open_tab("/")
    tab.click("Claim the back left corner")
    if picked != "" { tab.type("Cups buried", picked) }
    feeds(moved_in("Bo"), :back_right, bos_amount)
    wait(5s)
    expect tab.texts(css(".stepper option:checked")) == [expected]
    expect tab.has_text(css(".verdict"), "The suggestion is down from 6 cups to 1½ cups")
      == (bos_amount == 9)
    tab.click("I buried {expected}")
    expect tile(tab, :back_left)[0] == expected
  })
}

test "a lapsed claim can still be recorded, unless someone else has taken the corner" {
  play(() => {
    (ann, bo) = (moved_in("Ann"), moved_in("Bo"))
    ann.send(Server.feeding.claim_corner(:back_left))
    expect bo.send(Server.feeding.record(:back_left, 2, "")) fails e
      and e.message.contains("claimed")
    wait(31m)
    if each(true, false) {
      bo.send(Server.feeding.claim_corner(:back_left))
      expect ann.send(Server.feeding.record(:back_left, 2, "")) fails e
        and e.message.contains("claimed")
    } else {
      ann.send(Server.feeding.record(:back_left, 2, ""))
      expect bo.send(Server.feeding.claim_corner(:back_left)) fails e
        and e.message == "The back left corner has food in it. Choose another."
    }
  })
}

test "four people race to feed one corner, and it's fed once" {
  play(() => {
    simulate(only: [], () => {
      house = ["Ann", "Bo", "Cy", "Di"].map(moved_in)
      feeding = Server.feeding.record(:back_left, 2, "")
      replies = tasks.map_index(house.size, i => house[i].post_call(feeding))
      expect replies.count(reply => reply.status() == 200) == 1
    })
  })
}

test "a feeding is recorded once and with no complaint, whatever the network does" with test_tabs {
  play(() => {
    ann = moved_in("Ann")
    tab = ann.open_tab("/")
    tab.click("Claim the back left corner")
    tab.set_network(each(:lost_request(1), :lost_reply(1), :repeat(5s)))
    tab.click("I buried 1 cup")
    wait(45s)
    expect ann.send(Server.board.status()).corners[0].meal?.number == 1
    expect not tab.has_text(css("body"), "has food in it")
  })
}

test "the server refuses an amount that the form doesn't offer" {
  play(() => {
    body = "\{\"corner\":\"back_left\",\"amount\":{each(-2, 0, 41)},\"scraps\":\"\"}"
    expect moved_in("Ann")
      .post("/_calls/feeding/record", body)
      .contains("Choose from ½ to 20 cups.")
  })
}

test "feedings and claims outlast a restart" with test_tabs {
  play(() => {
    (ann, bo) = (moved_in("Ann"), moved_in("Bo"))
    ann.send(Server.feeding.record(:back_left, 2, ""))
    ann.send(Server.feeding.claim_corner(:back_right))
    kill()
    start([])
    expect tags(bo.open_tab("/")) == ["Has food", "Claimed by Ann", "Feed next", "Open"]
  })
}

test "a feeding is saved once, even if the server crashes or its disk fails" {
  play(() => {
    ann = moved_in("Ann")
    same_call = ann.with_header("idempotency-key", "first-feeding")
    _ = simulate(() => same_call.post_call(Server.feeding.record(:back_left, 3, "")))
    same_call.send(Server.feeding.record(:back_left, 3, ""))
    meal = ann.send(Server.board.status()).corners[0].meal else panic("it was fed")
    expect meal.number == 1 and meal.amount == 3
  })
}

// Ann holds the back left, and nothing else has ever been saved.
fn expect_only_claim(ann: TestClient) {
  shown = ann.send(Server.board.status()).corners[0]
  expect shown.availability == :held_by_you and shown.meal is none
  expect ann.send(Server.history.feedings()).is_empty()
  expect ann.send(Server.diary.latest()).is_empty()
}

test "the server refuses a time that the form doesn't offer, and saves nothing" {
  play(() => {
    ann = moved_in("Ann")
    ann.send(Server.feeding.claim_corner(:back_left))
    body = `{"corner":"back_left","amount":4,"scraps":"","days_ago":`
    for days_ago in ["8", "1.5", "-1", `"tomorrow"`] {
      reply = ann.post("/_calls/feeding/record", "{body}{days_ago}}")
      expect reply.status() == 400 and reply.contains("days_ago")
      expect_only_claim(ann)
    }

    expect ann.post("/_calls/feeding/record", "{body}7}").status() == 200
  })
}

test "a page from before the form asked when still records a feeding as just now" with test_tabs {
  play(() => {
    ann = moved_in("Ann")
    body = `{"corner":"back_left","amount":4,"scraps":""}`
    expect ann.post("/_calls/feeding/record", body).status() == 200
    expect tile(ann.open_tab("/"), :back_left) == ["2 cups", "Fed by Ann, now"]
  })
}

test "a feeding can't be dated while its corner still had food" {
  play(() => {
    ann = moved_in("Ann")
    feeds(ann, :back_left)
    wait(24h * 2)
    sees(ann, :back_left, each(:gone, :taken_out))
    wait(24h * 2 + 1h)
    for days_ago in 3..=7 {
      expect feeds(ann, :back_left, days_ago: days_ago) fails e
        and e.message.contains("was still closed {days_ago} days ago")
    }

    expect ann.send(Server.diary.latest()).size == 2
    feeds(ann, :back_left, days_ago: 2)
  })
}

test "a feeding can be dated before, between or after pauses, but not in one" {
  days_ago = each(0..8)
  play(() => {
    ann = moved_in("Ann")
    pauses_for(24h * 2)  // from 6½ days before the feeding is recorded, to 4½
    wait(24h * 2)
    pauses_for(24h)  // from 2½ to 1½
    wait(36h)
    if days_ago is 2 | 5 | 6 {
      expect feeds(ann, :back_left, days_ago: days_ago) fails e
        and e.message.contains("Feeding was paused {days_ago} days ago.")
      expect ann.send(Server.history.feedings()).is_empty()
      expect ann.send(Server.diary.latest()).size == 4
    } else {
      feeds(ann, :back_left, days_ago: days_ago)
      expect ann.send(Server.board.status()).corners[0].meal?.age_days == days_ago
    }
  })
}

test "an earlier date doesn't get a feeding past a pause, a claim or food that's there now" {
  play(() => {
    (ann, bo) = (moved_in("Ann"), moved_in("Bo"))
    bo.send(Server.feeding.claim_corner(:back_left))
    feeds(bo, :back_right)
    expect feeds(ann, :back_left, days_ago: 3) fails e and e.message.contains("claimed")
    expect feeds(ann, :back_right, days_ago: 3) fails e and e.message.contains("has food")
    signed_in("keeper").send(Server.keeping.call_pause("Too wet"))
    expect feeds(ann, :front_left, days_ago: 3) fails e and e.message.contains("paused feeding")
  })
}

const when = "When did you bury it?"

fn chosen_time(tab: BrowserTab) -> Text { tab.texts(css("form label option:checked")).join(" ") }

test "a housemate records scraps from four days ago, and every screen goes by that" with test_tabs {
  play(() => {
    tab = moved_in("Ann").open_tab("/")
    tab.click("Claim the back left corner")
    expect chosen_time(tab) == "Just now"
    expect tab.texts(css("form label option")).join(", ")
      == "Just now, 1 day ago, 2 days ago, 3 days ago, 4 days ago, 5 days ago, 6 days ago, 7 days ago"
    tab.type("Cups buried", "3 cups")
    tab.type(when, "4 days ago")
    tab.click("I buried 3 cups")
    expect tags(tab) == ["Has food", "Feed next", "Open", "Open"]
    expect tile(tab, :back_left) == ["3 cups", "Fed by Ann, 4 days ago"]
    expect diary_lines(tab) == ["Ann buried 3 cups in the back left, 4 days earlier"]
    expect tab.texts(css(".diary small")) == ["Mar 1, 2027, 9:00 AM · now"]
    tab.click("Claim the back right corner")
    expect chosen_time(tab) == "Just now"
    tab.click("Lid check")
    expect tile(tab, :back_left) == ["3 cups", "Fed by Ann, 4 days ago"]
    tab.click("History")
    expect history_rows(tab) == ["Feb 25, 2027 Back left Ann 3 cups Not checked yet"]
    tab.close()

    for (delay, badges) in [
      (0s, "Unchecked"),
      (24h * 6 - 1m, "Unchecked"),
      (1m, "Lingering Unchecked"),
    ] {
      wait(delay)
      round = signed_in("keeper").open_tab("/keeper")
      expect round.texts(css(".watched .badge")).join(" ") == badges
      round.close()
    }
  })
}

type Restart = never_mind | other_corner | reload | record | record_and_go_back

test "every new form starts at just now" with test_tabs {
  restart = Restart.all[each(0..5)]
  play(() => {
    ann = moved_in("Ann")
    tab = ann.open_tab("/")
    tab.click("Claim the back left corner")
    tab.type(when, "3 days ago")
    tab.type("What was it? (optional)", "kale")
    wait(5s)
    match restart {
      :never_mind => {
        tab.click("Never mind")
        tab.click("Claim the back left corner")
      }
      :other_corner => tab.click("Claim front left instead")
      :reload => tab.reload()
      :record => {
        tab.click("I buried 1 cup")
        tab.click("Claim the back right corner")
      }
      :record_and_go_back => {
        tab.click("History")
        feeds(ann, :back_left)
        ann.send(Server.feeding.claim_corner(:back_right))
        tab.back()
      }
    }

    wait(5s)
    expect chosen_time(tab) == "Just now"
  })
}

test "a claim that's made elsewhere, days later, has none of an earlier claim's choices"
    with test_tabs {
  set_time_limit(120s)
  is_on_history = each(false, true)
  play(() => {
    ann = moved_in("Ann")
    tab = ann.open_tab("/")
    tab.click("Claim the back left corner")
    tab.type("Cups buried", "3 cups")
    tab.type(when, "4 days ago")
    if is_on_history { tab.click("History") }
    tab.hide()
    feeds(ann, :back_left, 6, days_ago: 4)
    wait(24h)
    sees(ann, :back_left, :gone)
    wait(24h * 5)
    ann.send(Server.feeding.claim_corner(:back_left))
    tab.show()
    if is_on_history { tab.back() }
    wait(5s)
    expect tab.is_visible("I buried 2 cups") and chosen_time(tab) == "Just now"

    tab.type("Cups buried", "5 cups")
    tab.type(when, "1 day ago")
    wait(31m)
    expect headline(tab) == "Did you feed the back left corner?"
    expect tab.is_visible("I buried 5 cups") and chosen_time(tab) == "1 day ago"
  })
}

type Ending = let_go | fed | paused | overruled | lapsed | moved_on
type Absence = in_view | hidden | offline | back | link | reloaded | closed

// Ends Ann's claim on the back left, and leaves that corner free.
fn end_claim(ann: TestClient, ending: Ending) {
  match ending {
    :let_go => ann.send(Server.feeding.release_corner(:back_left))
    :fed => feeds(ann, :back_left)
    :paused => pauses_for(1s)
    :overruled => sees(ann, :back_left, :untouched, :earlier)
    :lapsed => wait(31m)
    :moved_on => ann.send(Server.feeding.claim_corner(:front_left))
  }

  sees(ann, :back_left, :gone)
}

test "a new claim's form starts afresh, however the last claim ended and wherever the tab was"
    with test_tabs {
  set_time_limit(120s)
  (ending, absence) = (Ending.all[each(0..6)], Absence.all[each(0..7)])
  play(() => {
    ann = moved_in("Ann")
    feeds(ann, :back_left, 2)
    sees(ann, :back_left, :gone)
    var tab = ann.open_tab("/")
    tab.click("Claim back left instead")
    tab.type("Cups buried", "3 cups")
    tab.type(when, "4 days ago")
    tab.type("What was it? (optional)", "kale")
    wait(5s)
    match absence {
      :in_view => {}
      :hidden | :reloaded => tab.hide()
      :offline => tab.set_network(:offline)
      :back | :link => tab.click("History")
      :closed => tab.close()
    }

    end_claim(ann, ending)
    sets_range(signed_in("keeper"), 14)
    ann.send(Server.feeding.claim_corner(:back_left))
    match absence {
      :in_view => {}
      :hidden => tab.show()
      :reloaded => tab.reload()
      :offline => tab.set_network(:ok)
      :back => tab.back()
      :link => tab.click("Board")
      :closed => tab = ann.open_tab("/")
    }

    wait(40s)
    expect tab.is_visible("I buried 7 cups") and chosen_time(tab) == "Just now"
    expect tab.value("What was it? (optional)") == ""
  })
}

test "a refused date is explained, and the form keeps what was entered" with test_tabs {
  (chosen, refusal) = each(
    ("4 days ago", "The back left corner was still closed 4 days ago. Choose a later time."),
    (
      "2 days ago",
      "Feeding was paused 2 days ago. Choose another time, or report the food in a lid check.",
    ),
  )
  play(() => {
    ann = moved_in("Ann")
    feeds(ann, :back_left)
    sees(ann, :back_left, :gone)
    wait(12h)
    pauses_for(24h)
    wait(36h)
    tab = ann.open_tab("/")
    tab.click("Claim back left instead")
    tab.type("Cups buried", "3 cups")
    tab.type(when, chosen)
    tab.type("What was it? (optional)", "kale")
    tab.click("I buried 3 cups")
    expect tab.texts(css(".verdict .field-error")) == [refusal]
    expect chosen_time(tab) == chosen and tags(tab)[0] == "Yours"

    tab.type(when, "1 day ago")
    tab.click("I buried 3 cups")
    expect tile(tab, :back_left) == ["3 cups of kale", "Fed by Ann, 1 day ago"]
  })
}

test "the days are counted from when it's saved, and not from when the form appeared"
    with test_tabs {
  play(() => {
    ann = moved_in("Ann")
    tab = ann.open_tab("/")
    tab.click("Claim the back left corner")
    tab.type(when, "2 days ago")
    wait(2h)
    tab.set_network(each(:ok, :lost_reply(1)))
    tab.click("I buried 1 cup")
    wait(45s)
    [entry] = ann.send(Server.diary.latest()) else panic("there's one entry")
    expect ann.send(Server.history.feedings()).map(row => row.buried_at) == [entry.time - 48h]
  })
}

test "on a phone, the feeding form's button and its refusal are in view" with test_tabs {
  browser_only()
  set_time_limit(2m)
  height = each(640, 740)
  play(() => {
    pauses_for(25h)
    wait(1h)
    tab = moved_in("Ann").open_tab("/")
    tab.resize(360, height)
    tab.click("Claim the back left corner")
    bottom = tab.bounding_box(css(".shell nav")).y
    expect is_in_view(tab, "I buried 1 cup", bottom)
    tab.type(when, "1 day ago")
    tab.click("I buried 1 cup")
    expect is_in_view(tab, css(".field-error"), bottom)
    expect not tab.overflows_horizontally(css("html"))
  })
}
