import tasks
import test_tabs { css }
import server/scenarios { becomes_true, wait }
import ./board { headline, tags }
import ./main { play }
import ./people { moved_in }

with scenarios

test "a claim shows on everyone's board, until it's let go" with test_tabs {
  play(() => {
    (ann, bo) = (moved_in("Ann").open_tab("/"), moved_in("Bo").open_tab("/"))
    ann.click("Claim the back left corner")
    expect headline(ann) == "The back left corner is yours"
    expect ann.has_text(css(".verdict"), "until 9:30")
    expect becomes_true(5s, () => tags(bo) == ["Claimed by Ann", "Feed next", "Open", "Open"])

    ann.click("Claim front left instead")
    expect tags(ann) == ["Feed next", "Open", "Open", "Yours"]
    ann.click("Never mind")
    expect becomes_true(5s, () => tags(bo) == ["Feed next", "Open", "Open", "Open"])
  })
}

test "a forgotten claim lapses on a board that has been left open" with test_tabs {
  play(() => {
    (ann, bo) = (moved_in("Ann").open_tab("/"), moved_in("Bo").open_tab("/"))
    ann.click("Claim the back left corner")
    wait(31m)
    expect becomes_true(40s, () => tags(bo) == ["Feed next", "Open", "Open", "Open"])
    expect becomes_true(40s, () => headline(ann) == "Did you feed the back left corner?")
  })
}

test "of two who both see a corner as free, the second is told, and offered the next"
    with test_tabs {
  play(() => {
    (ann, bo) = (moved_in("Ann").open_tab("/"), moved_in("Bo").open_tab("/"))
    bo.set_network(:late_request(2s))
    bo.click("Claim the back left corner")
    ann.click("Claim the back left corner")
    refusal = "Someone else has just claimed the back left corner."
    expect becomes_true(5s, () => bo.has_text(css("body"), refusal))
    expect becomes_true(10s, () => bo.is_visible("Claim the back right corner"))
    expect headline(ann) == "The back left corner is yours"
  })
}

test "four people race for one corner, and exactly one gets it" {
  play(() => {
    simulate(only: [], () => {
      house = ["Ann", "Bo", "Cy", "Di"].map(moved_in)
      claiming = Server.feeding.claim_corner(:back_left)
      replies = tasks.map_index(house.size, i => house[i].post_call(claiming))
      expect replies.count(reply => reply.status() == 200) == 1
      expect house.count(person => person.send(Server.board.status()).verdict is :yours(_)) == 1
    })
  })
}

test "nobody can let go of someone else's claim" {
  play(() => {
    (ann, bo) = (moved_in("Ann"), moved_in("Bo"))
    ann.send(Server.feeding.claim_corner(:back_left))
    bo.send(Server.feeding.release_corner(:back_left))
    expect ann.send(Server.board.status()).verdict is :yours(_)
  })
}

test "the board says when every open corner is claimed" with test_tabs {
  play(() => {
    for i, name in ["Ann", "Bo", "Cy", "Di"] {
      moved_in(name).send(Server.feeding.claim_corner(Corner.all[i]))
    }

    expect headline(moved_in("Ed").open_tab("/")) == "Someone's on it"
  })
}
