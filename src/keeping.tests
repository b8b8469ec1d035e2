import tasks
import test_tabs { css }
import server/scenarios { becomes_true, kill, start, TestClient, wait }
import ./account { joined, signed_in }
import ./board { headline, tags, tile }
import ./checking { feeds, sees }
import ./main { play }
import ./people { invited, moved_in }
import ./feeding

with scenarios

pub fn seen_pause(keeper: TestClient) -> Seen<ShownPause> {
  Seen.of(keeper.send(Server.keeping.overview()).pause else panic("there's no pause"))
}

test "a pause stops the house and ends its claims, until the keeper lifts it" with test_tabs {
  play(() => {
    (keeper, ann) = (signed_in("keeper").open_tab("/"), moved_in("Ann").open_tab("/"))
    ann.click("Claim front left instead")
    keeper.click("Keeper")
    keeper.type("Tell the house why", "Fruit flies")
    keeper.click("Pause feeding")
    expect becomes_true(5s, () => headline(ann) == "No, feeding is paused")
    expect ann.texts(css(".pause-reason p")) == ["“Fruit flies”", "Keeper, now"]
    expect tags(ann) == ["Paused", "Paused", "Paused", "Paused"]
    expect ann.count(css("main button")) == 0

    keeper.click("Board")
    keeper.click("Lift the pause")
    expect becomes_true(5s, () => tags(ann) == ["Feed next", "Open", "Open", "Open"])
  })
}

test "a pause outlasts time, a restart and an empty bin, and binds the keeper too" {
  play(() => {
    (keeper, ann) = (signed_in("keeper"), moved_in("Ann"))
    feeds(ann, :back_left)
    keeper.send(Server.keeping.call_pause("Too wet"))
    wait(24h * 20)
    kill()
    start([])
    sees(ann, :back_left, :gone)
    for person in [keeper, ann] {
      expect feeds(person, :back_left) fails e and e.message.contains("paused feeding")
      expect person.send(Server.feeding.claim_corner(:back_right)) fails e
        and e.message.contains("paused feeding")
    }
  })
}

test "a pause outlasts everything else that a keeper does" {
  play(() => {
    (keeper, (kim, kim_id)) = (signed_in("keeper"), invited("Kim", :keeper))
    feeds(kim, :back_left)
    kim.send(Server.keeping.call_pause("Too wet"))
    loosening = Edit.of(ShownLimits(Limits {}), ShownLimits(Limits { lingering_days: 60 }))
    _ = keeper.send(Server.keeping.set_limits(loosening))
    _ = keeper.send(Server.feeding.correct_amount(:back_left, 1, Edit.of(4, 5)))
    sees(keeper, :back_left, :gone)
    keeper.send(Server.feeding.release_corner(:back_left))
    keeper.send(Server.people.set_role(kim_id, :housemate))
    keeper.send(Server.people.set_disabled(kim_id, true))
    expect moved_in("Ann").send(Server.board.status()).verdict is :paused(pause)
      and pause.keeper == "Kim"
  })
}

test "a housemate can't do the keeper's jobs, or open their screen" with test_tabs {
  play(() => {
    (keeper, ann, refusal) =
      (signed_in("keeper"), moved_in("Ann"), "That's only for the bin's keeper.")
    expect ann.send(Server.keeping.call_pause("Mine")) fails e and e.message == refusal
    keeper.send(Server.keeping.call_pause("Too wet"))
    expect ann.send(Server.keeping.lift_pause(seen_pause(keeper))) fails e and e.message == refusal
    loosening = Edit.of(ShownLimits(Limits {}), ShownLimits(Limits { lingering_days: 60 }))
    expect ann.send(Server.keeping.set_limits(loosening)) fails e and e.message == refusal
    expect headline(ann.open_tab("/keeper")) == refusal
  })
}

test "a keeper who has been demoted can't lift even their own pause" {
  play(() => {
    (kim, kim_id) = invited("Kim", :keeper)
    kim.send(Server.keeping.call_pause("Too wet"))
    seen = seen_pause(kim)
    signed_in("keeper").send(Server.people.set_role(kim_id, :housemate))
    expect kim.send(Server.keeping.lift_pause(seen)) fails e and e.kind is :forbidden
  })
}

test "one keeper doesn't replace or lift another's pause without having seen it" {
  play(() => {
    (first, (second, _)) = (signed_in("keeper"), invited("Kim", :keeper))
    first.send(Server.keeping.call_pause("Too wet"))
    expect second.send(Server.keeping.call_pause("Mites")) fails e and e.message.contains("already")
    earlier = seen_pause(first)
    second.send(Server.keeping.lift_pause(earlier))
    second.send(Server.keeping.call_pause("Mites"))
    expect first.send(Server.keeping.lift_pause(earlier)) fails e and e.code == "changed_elsewhere"
  })
}

test "a claim that races a pause never outlasts it" {
  play(() => {
    simulate(only: [], () => {
      (keeper, ann) = (signed_in("keeper"), moved_in("Ann"))
      _ = tasks.map_index(2, i => match i {
        0 => ann.post_call(Server.feeding.claim_corner(:back_left))
        else => keeper.post_call(Server.keeping.call_pause("Too wet"))
      })

      keeper.send(Server.keeping.lift_pause(seen_pause(keeper)))
      expect ann.send(Server.board.status()).verdict == :feed(:back_left)
    })
  })
}

test "the keeper sees which corners are lingering or unchecked" with test_tabs {
  play(() => {
    (keeper, ann) = (signed_in("keeper"), moved_in("Ann"))
    feeds(ann, :front_left, 5, "melon")
    feeds(ann, :back_left)
    wait(24h * 7)
    feeds(ann, :back_right, 2)
    wait(1h)
    feeds(ann, :front_right, 3)
    wait(47h)
    sees(ann, :front_left, :partly_eaten)
    sees(ann, :back_left, :gone)
    wait(24h + 1m)

    tab = keeper.open_tab("/")
    expect tab.has_text(css(".alert"), "Lingering: front left. Unchecked: back right.")
    tab.click("Do your round")
    expect tab.texts(css(".watched .row"))
      == ["Front left Lingering", "Back right Unchecked", "Front right"]
    expect tab.texts(css(".watched p")) == [
      "2½ cups of melon, buried by Ann 10 days ago.",
      "Ann saw it partly eaten 1 day ago.",
      "1 cup, buried by Ann 3 days ago.",
      "Nobody has looked at it since.",
      "1½ cups, buried by Ann 2 days ago.",
      "Nobody has looked at it since.",
    ]
    expect ann.open_tab("/").count(css(".alert")) == 0

    tab.type("Lingering: days since it was fed", "11")
    tab.type("Unchecked: days since anyone looked", "0")
    tab.click("Save")
    expect tab.is_visible("Choose from 1 to 60 days.")
    tab.type("Unchecked: days since anyone looked", "1")
    tab.click("Save")
    expect tab.texts(css(".watched .badge")) == ["Unchecked", "Unchecked", "Unchecked"]
  })
}

test "the keeper's banner says which corners are lingering, and which unchecked" with test_tabs {
  play(() => {
    (keeper, ann) = (signed_in("keeper"), moved_in("Ann"))
    feeds(ann, :back_left)
    wait(24h * 4)
    expect banner(keeper) == ["Unchecked: back left. Do your round"]
    for corner in [Corner.back_right, :front_right] {
      feeds(ann, corner)
      wait(24h * 4)
    }

    expect banner(keeper)
      == ["Lingering: back left. Unchecked: back left, back right, and front right. Do your round"]
    sees(ann, :back_left, :untouched)
    sees(ann, :back_right, :untouched)
    expect banner(keeper) == ["Lingering: back left. Unchecked: front right. Do your round"]
    tab = keeper.open_tab("/")
    expect [Corner.back_left, :back_right, :front_right].map(corner => tile(tab, corner)[1])
      == ["Fed by Ann, 12 days ago", "Fed by Ann, 8 days ago", "Fed by Ann, 4 days ago"]

    sees(ann, :front_right, :untouched)
    expect banner(keeper) == ["Lingering: back left. Do your round"]
  })
}

fn banner(keeper: TestClient) -> List<Text> {
  tab = keeper.open_tab("/")
  alerts = tab.texts(css(".keeper-alerts .alert"))
  tab.close()
  alerts
}

test "with an empty bin, the keeper is only told who is waiting" with test_tabs {
  play(() => {
    _ = (joined("Cy"), moved_in("Ann"))
    tab = signed_in("keeper").open_tab("/")
    expect tab.texts(css(".alert")) == ["1 person is waiting to be let in. See who"]
    tab.click("See who")
    tab.click("Disable Cy@example.com")
    tab.click("Board")
    expect tab.count(css(".alert")) == 0
    tab.click("Keeper")
    expect tab.is_visible("There's no food in the bin, so there's nothing to watch.")
  })
}
