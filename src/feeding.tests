// Recording a feeding. Claims are in claiming.tests, and the form is in feeding_form.tests.
import tasks
import test_tabs { css }
import server/scenarios { kill, start, TestClient, wait }
import ./board
import ./diary
import ./helpers { feeds, moved_in, pauses_for, sees, signed_in, tags, tile }
import ./history
import ./keeping
import ./main { play }

with scenarios

// ## What's recorded

test "a housemate claims a corner, buries scraps there, and closes it" with test_tabs {
  play(() => {
    tab = moved_in("Ann").open_tab("/")
    tab.click("Claim the back left corner")
    for _ in 0..4 { tab.click("Half a cup more") }
    tab.click("Half a cup less")
    tab.type("What was it? (optional)", "apple cores")
    tab.click("I buried 2½ cups")
    expect tags(tab) == ["Has food", "Feed next", "Open", "Open"]
    expect tab.has_text(css(".toast"), "The back left corner is closed until its food is gone.")
    expect tile(tab, :back_left) == ["2½ cups of apple cores", "Fed by Ann, now"]
  })
}

test "the server refuses an amount that the form doesn't offer" {
  play(() => {
    body = "\{\"corner\":\"back_left\",\"amount\":{each(-2, 0, 41)},\"scraps\":\"\"}"
    expect moved_in("Ann")
      .post("/_calls/feeding/record", body)
      .contains("Choose from ½ to 20 cups.")
  })
}

// ## A feeding's date

// Ann holds the back left, and nothing else has ever been saved.
fn expect_only_claim(ann: TestClient) {
  shown = ann.send(Server.board.status()).corners[0]
  expect shown.availability == :held_by_you and shown.feeding is none
  expect ann.send(Server.history.feedings()).is_empty()
  expect ann.send(Server.diary.latest()).is_empty()
}

test "the server refuses a time that the form doesn't offer, and saves nothing" {
  play(() => {
    ann = moved_in("Ann")
    ann.send(Server.feeding.claim_corner(:back_left))
    body = `{"corner":"back_left","amount":4,"scraps":"","days_ago":`
    for days_ago in ["8", "1.5", "-1", `"tomorrow"`] {
      reply = ann.post("/_calls/feeding/record", "{body}{days_ago}}")
      expect reply.status() == 400 and reply.contains("days_ago")
      expect_only_claim(ann)
    }

    expect ann.post("/_calls/feeding/record", "{body}7}").status() == 200
  })
}

test "a page from before the form asked when still records a feeding as just now" with test_tabs {
  play(() => {
    ann = moved_in("Ann")
    body = `{"corner":"back_left","amount":4,"scraps":""}`
    expect ann.post("/_calls/feeding/record", body).status() == 200
    expect tile(ann.open_tab("/"), :back_left) == ["2 cups", "Fed by Ann, now"]
  })
}

test "a feeding can't be dated while its corner still had food" {
  play(() => {
    ann = moved_in("Ann")
    feeds(ann, :back_left)
    wait(24h * 2)
    sees(ann, :back_left, each(:gone, :taken_out))
    wait(24h * 2 + 1h)
    for days_ago in 3..=7 {
      expect feeds(ann, :back_left, days_ago: days_ago) fails e
        and e.message.contains("was still closed {days_ago} days ago")
    }

    expect ann.send(Server.diary.latest()).size == 2
    feeds(ann, :back_left, days_ago: 2)
  })
}

test "a feeding can be dated before, between or after pauses, but not in one" {
  days_ago = each(0..8)
  play(() => {
    ann = moved_in("Ann")
    pauses_for(24h * 2)  // from 6½ days before the feeding is recorded, to 4½
    wait(24h * 2)
    pauses_for(24h)  // from 2½ to 1½
    wait(36h)
    if days_ago is 2 | 5 | 6 {
      expect feeds(ann, :back_left, days_ago: days_ago) fails e
        and e.message.contains("Feeding was paused {days_ago} days ago.")
      expect ann.send(Server.history.feedings()).is_empty()
      expect ann.send(Server.diary.latest()).size == 4
    } else {
      feeds(ann, :back_left, days_ago: days_ago)
      expect ann.send(Server.board.status()).corners[0].feeding?.age_days == days_ago
    }
  })
}

test "an earlier date doesn't get a feeding past a pause, a claim or food that's there now" {
  play(() => {
    (ann, bo) = (moved_in("Ann"), moved_in("Bo"))
    bo.send(Server.feeding.claim_corner(:back_left))
    feeds(bo, :back_right)
    expect feeds(ann, :back_left, days_ago: 3) fails e and e.message.contains("claimed")
    expect feeds(ann, :back_right, days_ago: 3) fails e and e.message.contains("has food")
    signed_in("keeper").send(Server.keeping.call_pause("Too wet"))
    expect feeds(ann, :front_left, days_ago: 3) fails e and e.message.contains("paused feeding")
  })
}

// ## Races, lost replies and crashes

test "four people race to feed one corner, and it's fed once" {
  play(() => {
    simulate(only: [], () => {
      house = ["Ann", "Bo", "Cy", "Di"].map(moved_in)
      feeding = Server.feeding.record(:back_left, 2, "")
      replies = tasks.map_index(house.size, i => house[i].post_call(feeding))
      expect replies.count(reply => reply.status() == 200) == 1
    })
  })
}

test "a feeding is recorded once and with no complaint, whatever the network does" with test_tabs {
  play(() => {
    ann = moved_in("Ann")
    tab = ann.open_tab("/")
    tab.click("Claim the back left corner")
    tab.set_network(each(:lost_request(1), :lost_reply(1), :repeat(5s)))
    tab.click("I buried 1 cup")
    wait(45s)
    expect ann.send(Server.board.status()).corners[0].feeding?.number == 1
    expect not tab.has_text(css("body"), "has food in it")
  })
}

test "feedings and claims outlast a restart" with test_tabs {
  play(() => {
    (ann, bo) = (moved_in("Ann"), moved_in("Bo"))
    ann.send(Server.feeding.record(:back_left, 2, ""))
    ann.send(Server.feeding.claim_corner(:back_right))
    kill()
    start([])
    expect tags(bo.open_tab("/")) == ["Has food", "Claimed by Ann", "Feed next", "Open"]
  })
}

test "a feeding is saved once, even if the server crashes or its disk fails" {
  play(() => {
    ann = moved_in("Ann")
    same_call = ann.with_header("idempotency-key", "first-feeding")
    _ = simulate(() => same_call.post_call(Server.feeding.record(:back_left, 3, "")))
    same_call.send(Server.feeding.record(:back_left, 3, ""))
    feeding = ann.send(Server.board.status()).corners[0].feeding else panic("it was fed")
    expect feeding.number == 1 and feeding.amount == 3
  })
}
