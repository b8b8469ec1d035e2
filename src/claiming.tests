// Claiming a corner. A claim that the earlier food overrules is in which_food.tests.
import calls { Edit }
import tasks
import test_tabs { css }
import server/scenarios { becomes_true, wait }
import ../share/corners { Corner }
import ./account
import ./board
import ./feeding
import ./helpers { advice, headline, moved_in, sees, tags, tile }
import ./main { play }

with scenarios

// ## Claiming and letting go

test "a claim shows on everyone's board, until it's let go" with test_tabs {
  play(() => {
    (ann, bo) = (moved_in("Ann").open_tab("/"), moved_in("Bo").open_tab("/"))
    ann.click("Claim the back left corner")
    expect headline(ann) == "The back left corner is yours"
    expect ann.has_text(css(".verdict"), "until 9:30")
    expect becomes_true(5s, () => tags(bo) == ["Claimed by Ann", "Feed next", "Open", "Open"])

    expect bo.has_text(css(".verdict"), "Someone else is about to feed them too")
    expect ann.count(css(".alert")) == 0

    ann.click("Claim front left instead")
    expect tags(ann) == ["Open", "Open", "Open", "Yours"] and ann.is_focused(css(".verdict"))
    ann.click("Never mind")
    expect becomes_true(5s, () => tags(bo) == ["Feed next", "Open", "Open", "Open"])
  })
}

test "nobody can let go of someone else's claim" {
  play(() => {
    (ann, bo) = (moved_in("Ann"), moved_in("Bo"))
    ann.send(Server.feeding.claim_corner(:back_left))
    bo.send(Server.feeding.release_corner(:back_left))
    expect ann.send(Server.board.status()).verdict is :yours(_)
  })
}

test "the board says when every open corner is claimed" with test_tabs {
  play(() => {
    for i, name in ["Ann", "Bo", "Cy", "Di"] {
      moved_in(name).send(Server.feeding.claim_corner(Corner.all[i]))
    }

    expect headline(moved_in("Ed").open_tab("/")) == "Someone's on it"
  })
}

type Move = ann_claims(Corner) | bo_claims(Corner) | bo_feeds(Corner) | seen_gone(Corner) | lapse
type Moves = List<Move> where it.size <= 10

test "the board has one button for each corner that someone could claim, and for no other" (
  moves: Moves,
) with test_tabs {
  set_time_limit(120s)
  play(() => {
    (ann, bo) = (moved_in("Ann"), moved_in("Bo"))
    for move in moves {
      match move {
        :ann_claims(corner) => _ = ann.post_call(Server.feeding.claim_corner(corner))
        :bo_claims(corner) => _ = bo.post_call(Server.feeding.claim_corner(corner))
        :bo_feeds(corner) => _ = bo.post_call(Server.feeding.record(corner, 2, ""))
        :seen_gone(corner) => sees(bo, corner, :gone)
        :lapse => wait(31m)
      }
    }

    tab = ann.open_tab("/")
    shown_tags = tags(tab)
    buttons = Corner.all.map(corner => {
      labels: List<Text> = ["Claim the {corner.label} corner", "Claim {corner.label} instead"]
      labels.count(label => tab.is_visible(label))
    })

    for i, corner in Corner.all {
      is_accepted = ann.post_call(Server.feeding.claim_corner(corner)).status() == 200
      expect buttons[i] == if is_accepted and shown_tags[i] != "Yours" { 1 } else { 0 }
    }
  })
}

// ## A claim that lapses

const anns_lapse =
  "Ann's claim on this corner has lapsed. Look before you bury, in case they fed it."

test "a forgotten claim lapses on a board that has been left open" with test_tabs {
  play(() => {
    (ann, bo) = (moved_in("Ann").open_tab("/"), moved_in("Bo").open_tab("/"))
    ann.click("Claim the back left corner")
    wait(31m)
    expect becomes_true(40s, () => tags(bo) == ["Feed next", "Open", "Open", "Open"])
    expect becomes_true(40s, () => headline(ann) == "Did you feed the back left corner?")
  })
}

test "the others are told whose claim lapsed, until its holder says never mind" with test_tabs {
  play(() => {
    (ann, bo) = (moved_in("Ann").open_tab("/"), moved_in("Bo").open_tab("/"))
    ann.click("Claim the back left corner")
    wait(29m)
    expect not bo.has_text(css("main"), "lapsed")
    wait(2m)
    expect advice(bo) == "Bury about 1 cup in the back left corner."
    expect bo.texts(css(".verdict .alert")) == [anns_lapse]
    expect tile(bo, :back_left) == ["Never fed", anns_lapse]
      and tile(ann, :back_left) == ["Never fed"]

    ann.click("Never mind")
    expect becomes_true(5s, () => not bo.has_text(css("main"), "lapsed"))
  })
}

test "a lapsed claim is only told of on its own corner, even to a namesake" with test_tabs {
  play(() => {
    (ann, bo) = (moved_in("Ann"), moved_in("Bo"))
    _ = bo.send(Server.account.rename(Edit.of("Bo", "Ann")))
    ann.send(Server.feeding.claim_corner(:front_left))
    wait(31m)
    tab = bo.open_tab("/")
    expect tab.texts(css(".caution")) == [anns_lapse] and tile(tab, :front_left)[1] == anns_lapse
    expect tab.count(css(".verdict .alert")) == 0
  })
}

test "someone whose claim has lapsed can claim the corner that's next" with test_tabs {
  play(() => {
    ann = moved_in("Ann")
    ann.send(Server.feeding.claim_corner(each(:front_left, :back_left)))
    wait(24h * 7)
    tab = ann.open_tab("/")
    expect tags(tab) == ["Feed next", "Open", "Open", "Open"]
    tab.click(css("[data-corner=back_left] button"))
    expect headline(tab) == "The back left corner is yours"
  })
}

test "a lapsed claim can still be recorded, unless someone else has taken the corner" {
  play(() => {
    (ann, bo) = (moved_in("Ann"), moved_in("Bo"))
    ann.send(Server.feeding.claim_corner(:back_left))
    expect bo.send(Server.feeding.record(:back_left, 2, "")) fails e
      and e.message.contains("claimed")
    wait(31m)
    if each(true, false) {
      bo.send(Server.feeding.claim_corner(:back_left))
      expect ann.send(Server.feeding.record(:back_left, 2, "")) fails e
        and e.message.contains("claimed")
    } else {
      ann.send(Server.feeding.record(:back_left, 2, ""))
      expect bo.send(Server.feeding.claim_corner(:back_left)) fails e
        and e.message == "The back left corner has food in it. Choose another."
    }
  })
}

// ## People who claim at once

test "of two who both see a corner as free, the second is told, and offered the next"
    with test_tabs {
  play(() => {
    (ann, bo) = (moved_in("Ann").open_tab("/"), moved_in("Bo").open_tab("/"))
    bo.set_network(:late_request(2s))
    bo.click("Claim the back left corner")
    ann.click("Claim the back left corner")
    refusal = "Someone else has just claimed the back left corner."
    expect becomes_true(5s, () => bo.has_text(css("body"), refusal))
    expect becomes_true(10s, () => bo.is_visible("Claim the back right corner"))
    expect headline(ann) == "The back left corner is yours"
  })
}

test "four people race for one corner, and exactly one gets it" {
  play(() => {
    simulate(only: [], () => {
      house = ["Ann", "Bo", "Cy", "Di"].map(moved_in)
      claiming = Server.feeding.claim_corner(:back_left)
      replies = tasks.map_index(house.size, i => house[i].post_call(claiming))
      expect replies.count(reply => reply.status() == 200) == 1
      expect house.count(person => person.send(Server.board.status()).verdict is :yours(_)) == 1
    })
  })
}
