import tasks
import test_tabs { css }
import server/scenarios { becomes_true, kill, start, TestClient, wait }
import ./board
import ./checking
import ./diary
import ./feeding
import ./helpers {
  advice, clearing, diary_lines, feeds, headline, invited, joined, moved_in, notices, range_edit,
  seen_pause, sees, sets_range, signed_in, tags, tile, troubles,
}
import ./main { play }
import ./people

with scenarios

// ## Pauses

test "a pause stops the house and ends its claims, until the keeper lifts it" with test_tabs {
  play(() => {
    (keeper, ann) = (signed_in("keeper").open_tab("/"), moved_in("Ann").open_tab("/"))
    ann.click("Claim front left instead")
    keeper.click("Keeper")
    keeper.type("Tell the house why", "Fruit flies")
    keeper.click("Pause feeding")
    expect becomes_true(5s, () => headline(ann) == "No, feeding is paused")
    expect ann.texts(css(".pause-reason p")) == ["“Fruit flies”", "Keeper, now"]
    expect tags(ann) == ["Paused", "Paused", "Paused", "Paused"]
    expect ann.count(css("main button")) == 0

    keeper.click("Board")
    keeper.click("Lift the pause")
    expect becomes_true(5s, () => tags(ann) == ["Feed next", "Open", "Open", "Open"])
  })
}

test "a pause outlasts time, a restart and an empty bin, and binds the keeper too" {
  play(() => {
    (keeper, ann) = (signed_in("keeper"), moved_in("Ann"))
    feeds(ann, :back_left)
    keeper.send(Server.keeping.call_pause("Too wet"))
    wait(24h * 20)
    kill()
    start([])
    sees(ann, :back_left, :gone)
    for person in [keeper, ann] {
      expect feeds(person, :back_left) fails e and e.message.contains("paused feeding")
      expect person.send(Server.feeding.claim_corner(:back_right)) fails e
        and e.message.contains("paused feeding")
    }
  })
}

test "a pause outlasts everything else that a keeper does" {
  play(() => {
    (keeper, (kim, kim_id)) = (signed_in("keeper"), invited("Kim", :keeper))
    feeds(kim, :back_left)
    kim.send(Server.keeping.call_pause("Too wet"))
    loosening = Edit.of(ShownLimits(Limits {}), ShownLimits(Limits { lingering_days: 60 }))
    _ = keeper.send(Server.keeping.set_limits(loosening))
    _ = keeper.send(Server.feeding.correct_amount(:back_left, 1, Edit.of(4, 5)))
    sees(keeper, :back_left, :gone)
    keeper.send(Server.feeding.release_corner(:back_left))
    keeper.send(Server.people.set_role(kim_id, :housemate))
    keeper.send(Server.people.set_disabled(kim_id, true))
    expect moved_in("Ann").send(Server.board.status()).verdict is :paused(pause)
      and pause.keeper == "Kim"
  })
}

test "a housemate can't do the keeper's jobs, or open their screen" with test_tabs {
  play(() => {
    (keeper, ann, refusal) =
      (signed_in("keeper"), moved_in("Ann"), "That's only for the bin's keeper.")
    expect ann.send(Server.keeping.call_pause("Mine")) fails e and e.message == refusal
    keeper.send(Server.keeping.call_pause("Too wet"))
    expect ann.send(Server.keeping.lift_pause(seen_pause(keeper))) fails e and e.message == refusal
    loosening = Edit.of(ShownLimits(Limits {}), ShownLimits(Limits { lingering_days: 60 }))
    expect ann.send(Server.keeping.set_limits(loosening)) fails e and e.message == refusal
    expect headline(ann.open_tab("/keeper")) == refusal
  })
}

test "a keeper who has been demoted can't lift even their own pause" {
  play(() => {
    (kim, kim_id) = invited("Kim", :keeper)
    kim.send(Server.keeping.call_pause("Too wet"))
    seen = seen_pause(kim)
    signed_in("keeper").send(Server.people.set_role(kim_id, :housemate))
    expect kim.send(Server.keeping.lift_pause(seen)) fails e and e.kind is :forbidden
  })
}

test "one keeper doesn't replace or lift another's pause without having seen it" {
  play(() => {
    (first, (second, _)) = (signed_in("keeper"), invited("Kim", :keeper))
    first.send(Server.keeping.call_pause("Too wet"))
    expect second.send(Server.keeping.call_pause("Mites")) fails e and e.message.contains("already")
    earlier = seen_pause(first)
    second.send(Server.keeping.lift_pause(earlier))
    second.send(Server.keeping.call_pause("Mites"))
    expect first.send(Server.keeping.lift_pause(earlier)) fails e and e.code == "changed_elsewhere"
  })
}

test "a claim that races a pause never outlasts it" {
  play(() => {
    simulate(only: [], () => {
      (keeper, ann) = (signed_in("keeper"), moved_in("Ann"))
      _ = tasks.map_index(2, i => match i {
        0 => ann.post_call(Server.feeding.claim_corner(:back_left))
        else => keeper.post_call(Server.keeping.call_pause("Too wet"))
      })

      keeper.send(Server.keeping.lift_pause(seen_pause(keeper)))
      expect ann.send(Server.board.status()).verdict == :feed(:back_left)
    })
  })
}

// ## The keeper's round and banner

test "the keeper sees which corners are lingering or unchecked" with test_tabs {
  play(() => {
    (keeper, ann) = (signed_in("keeper"), moved_in("Ann"))
    feeds(ann, :front_left, 5, "melon")
    feeds(ann, :back_left)
    wait(24h * 7)
    feeds(ann, :back_right, 2)
    wait(1h)
    feeds(ann, :front_right, 3)
    wait(47h)
    sees(ann, :front_left, :partly_eaten)
    sees(ann, :back_left, :gone)
    wait(24h + 1m)

    tab = keeper.open_tab("/")
    expect tab.has_text(css(".alert"), "Lingering: front left. Unchecked: back right.")
    tab.click("Do your round")
    expect tab.texts(css(".watched .row"))
      == ["Front left Lingering", "Back right Unchecked", "Front right"]
    expect tab.texts(css(".watched p")) == [
      "2½ cups of melon, buried by Ann 10 days ago.",
      "Ann saw it partly eaten 1 day ago.",
      "1 cup, buried by Ann 3 days ago.",
      "Nobody has looked at it since.",
      "1½ cups, buried by Ann 2 days ago.",
      "Nobody has looked at it since.",
    ]
    expect ann.open_tab("/").count(css(".alert")) == 0

    tab.type("Lingering: days since it was fed", "11")
    tab.type("Unchecked: days since anyone looked", "0")
    tab.click("Save the day limits")
    expect tab.is_visible("Choose from 1 to 60 days.")
    tab.type("Unchecked: days since anyone looked", "1")
    tab.click("Save the day limits")
    expect tab.texts(css(".watched .badge")) == ["Unchecked", "Unchecked", "Unchecked"]
  })
}

test "the keeper's banner says which corners are lingering, and which unchecked" with test_tabs {
  play(() => {
    (keeper, ann) = (signed_in("keeper"), moved_in("Ann"))
    feeds(ann, :back_left)
    wait(24h * 4)
    expect banner(keeper) == ["Unchecked: back left. Do your round"]
    for corner in [Corner.back_right, :front_right] {
      feeds(ann, corner)
      wait(24h * 4)
    }

    expect banner(keeper)
      == ["Lingering: back left. Unchecked: back left, back right, and front right. Do your round"]
    sees(ann, :back_left, :untouched)
    sees(ann, :back_right, :untouched)
    expect banner(keeper) == ["Lingering: back left. Unchecked: front right. Do your round"]
    tab = keeper.open_tab("/")
    expect [Corner.back_left, :back_right, :front_right].map(corner => tile(tab, corner)[1])
      == ["Fed by Ann, 12 days ago", "Fed by Ann, 8 days ago", "Fed by Ann, 4 days ago"]

    sees(ann, :front_right, :untouched)
    expect banner(keeper) == ["Lingering: back left. Do your round"]
  })
}

fn banner(keeper: TestClient) -> List<Text> {
  tab = keeper.open_tab("/")
  alerts = tab.texts(css(".keeper-alerts .alert"))
  tab.close()
  alerts
}

test "with an empty bin, the keeper is only told who is waiting" with test_tabs {
  play(() => {
    _ = (joined("Cy"), moved_in("Ann"))
    tab = signed_in("keeper").open_tab("/")
    expect tab.texts(css(".alert")) == ["1 person is waiting to be let in. See who"]
    tab.click("See who")
    tab.click("Disable Cy@example.com")
    tab.click("Board")
    expect tab.count(css(".alert")) == 0
    tab.click("Keeper")
    expect tab.is_visible("There's no food in the bin, so there's nothing to watch.")
  })
}

// ## The range

test "the keeper sets the range, and the diary tells of each change" with test_tabs {
  play(() => {
    tab = signed_in("keeper").open_tab("/keeper")
    expect tab.texts(css("option:checked")) == ["1 cup", "No most"]
    tab.type("The least", "8 cups")
    tab.type("The most", "6 cups")
    tab.click("Save the range")
    expect tab.is_visible("The most can't be below the least.")
    for (least, most) in [("6 cups", "6 cups"), ("6 cups", "6 cups"), ("40 cups", "No most")] {
      wait(1s)
      tab.type("The least", least)
      tab.type("The most", most)
      tab.click("Save the range")
    }

    expect diary_lines(moved_in("Ann").open_tab("/diary")) == [
      "Keeper set a week's food to a least of 40 cups and no most",
      "Keeper set a week's food to a least of 6 cups and a most of 6 cups",
    ]
  })
}

const lingering = "Lingering: days since it was fed"

test "a most or a limit that wasn't saved is gone after a reload, or Back" with test_tabs {
  play(() => {
    ann = moved_in("Ann")
    feeds(ann, :back_left, 20)
    wait(24h * 4)
    sees(ann, :back_left, :gone)
    tab = signed_in("keeper").open_tab("/keeper")
    tab.type("The most", "4 cups")
    tab.type(lingering, "5")
    tab.click("Save the day limits")
    expect tab.has_text(css(".toast"), "The day limits have been saved.")
    wait(5s)
    tab.reload()
    expect tab.texts(css("option:checked")) == ["1 cup", "No most"] and tab.value(lingering) == "5"
    expect advice(ann.open_tab("/")) == "Bury about 10 cups in the back right corner."

    tab.type(lingering, "7")
    wait(5s)
    tab.reload()
    expect tab.value(lingering) == "5"
    tab.type(lingering, "7")
    tab.click("Board")
    tab.back()
    expect tab.value(lingering) == "5"
  })
}

test "a housemate's range is refused, and so is one that's backward or out of bounds" {
  play(() => {
    (keeper, ann) = (signed_in("keeper"), moved_in("Ann"))
    sets_range(keeper, 12, 20)
    expect ann.send(Server.keeping.set_range(range_edit(keeper, Range {}))) fails e
      and e.kind is :forbidden
    for (least, most, refusal) in [
      (16, 12, "below the least."),
      (1, 20, "Choose from 1 to 40 cups."),
      (12, 81, "Choose from 1 to 40 cups."),
    ] {
      was = `{"range":{"least":12,"most":20},"changes":1}`
      now = "\{\"range\":\{\"least\":{least},\"most\":{most}},\"changes\":1}"
      body = "\{\"change\":\{\"was\":{was},\"now\":{now}}}"
      expect keeper.post("/_calls/keeping/set_range", body).contains(refusal)
    }

    expect ann.send(Server.diary.latest()).map(entry => entry.event)
      == [:set_range(Range { least: 12, most: 20 })]
  })
}

test "a range is refused if another keeper has changed it meanwhile, even back again" {
  play(() => {
    (first, (second, _)) = (signed_in("keeper"), invited("Kim", :keeper))
    late = range_edit(first, Range { least: 12 })
    sets_range(second, 2, 20)
    if each(false, true) { sets_range(second, 2) }
    expect first.send(Server.keeping.set_range(late)) fails e and e.code == "changed_elsewhere"
  })
}

test "a keeper's form shows another's range before it saves over it" with test_tabs {
  play(() => {
    (tab, (kim, _)) = (signed_in("keeper").open_tab("/keeper"), invited("Kim", :keeper))
    tab.type("The least", "6 cups")
    sets_range(kim, 2, 20)
    wait(5s)
    tab.click("Save the range")
    expect kim.send(Server.keeping.overview()).range.range == Range { most: 20 }
    wait(1s)
    tab.click("Save the range")
    expect kim.send(Server.keeping.overview()).range.range == Range { least: 12, most: 20 }
    expect tab.has_text(css(".toast"), "The range has been saved.")
  })
}

test "of two keepers who set the range at once, just one is saved" {
  play(() => {
    simulate(only: [], () => {
      keepers = [signed_in("keeper"), invited("Kim", :keeper).0]
      ranges = [Range { least: 12 }, Range { most: 20 }]
      edits = ranges.map(range => range_edit(keepers[0], range))
      replies = tasks.map_index(2, i => keepers[i].post_call(Server.keeping.set_range(edits[i])))
      expect replies.count(reply => reply.status() == 200) == 1
      expect keepers[0].send(Server.keeping.overview()).range.range
        == ranges[if replies[0].status() == 200 { 0 } else { 1 }]
    })
  })
}

// ## Clearing a sign

test "only a keeper clears a sign, once, and the diary says so" with test_tabs {
  address = each("/", "/keeper")
  play(() => {
    (keeper, ann) = (signed_in("keeper"), moved_in("Ann"))
    notices(ann, :wet)
    notices(ann, :flies)
    clear_flies = clearing(keeper, :flies)
    expect ann.send(clear_flies) fails e and e.kind is :forbidden
    expect ann.open_tab("/").count(css(".trouble button")) == 0

    tab = keeper.open_tab(address)
    tab.click("Clear: flies")
    expect troubles(tab) == ["Too wet: Reported by Ann, Mar 1, 2027, 9:00 AM"]
    expect keeper.send(clear_flies) fails e and e.message == "That sign isn't open any more."
    tab.visit("/diary")
    expect diary_lines(tab)[..2]
      == ["Keeper cleared a sign of trouble: flies", "Ann checked the bin: flies"]
  })
}

test "a sign that's reported again isn't cleared unseen, and clearing it lifts no pause"
    with test_tabs {
  is_on_its_way = each(true, false)
  play(() => {
    (keeper, bo) = (signed_in("keeper"), moved_in("Bo"))
    notices(moved_in("Ann"), :smell)
    tab = keeper.open_tab("/keeper")
    if is_on_its_way {
      tab.set_network(:late_request(2s))
      tab.click("Clear: a bad smell")
      notices(bo, :smell)
      tab.set_network(:ok)
      expect becomes_true(5s, () => tab.has_text(css("body"), "reported again since you looked"))
    } else {
      notices(bo, :smell)
      wait(5s)
      tab.click("Clear: a bad smell")
    }

    wait(5s)
    expect troubles(tab) == ["A bad smell: Reported by Bo, Mar 1, 2027, 9:00 AM"]
    keeper.send(Server.keeping.call_pause("It smells"))
    tab.click("Clear: a bad smell")
    expect troubles(tab) == [] and headline(bo.open_tab("/")) == "No, feeding is paused"
  })
}

test "a late clearing doesn't clear a sign that has been cleared and has come back" {
  play(() => {
    (keeper, ann) = (signed_in("keeper"), moved_in("Ann"))
    notices(ann, :flies)
    late = clearing(keeper, :flies)
    invited("Kim", :keeper).0.send(late)
    notices(ann, :flies)
    expect keeper.send(late) fails e and e.code == "changed_elsewhere"
  })
}

test "a report that races a clearing is never lost" {
  play(() => {
    simulate(only: [], () => {
      (keeper, ann, bo) = (signed_in("keeper"), moved_in("Ann"), moved_in("Bo"))
      notices(ann, :smell)
      clear = clearing(keeper, :smell)
      _ = tasks.map_index(2, i => match i {
        0 => keeper.post_call(clear)
        else => bo.post_call(Server.checking.report([none, none, none, none], [true, false, false]))
      })

      expect ann.send(Server.board.status()).troubles.map(it => it.reporter) == ["Bo"]
    })
  })
}
