import calls { Edit }
import test_tabs { browser_only, css }
import server/scenarios { wait }
import ./checking
import ./feeding
import ./helpers {
  advice, clearing, feeds, figures, headline, history_rows, moved_in, notices, reasons, seen_pause,
  sees, sets_range, signed_in, tags, tile, troubles,
}
import ./keeping
import ./main { play }

test "a new bin is hungry, and starts at the back left" with scenarios, test_tabs {
  play(() => {
    tab = moved_in("Ann").open_tab("/")
    expect headline(tab) == "Yes, they're hungry!"
    expect tab.texts(css(".corner h2")) == ["Back left", "Back right", "Front right", "Front left"]
    expect tags(tab) == ["Feed next", "Open", "Open", "Open"]
    expect tab.attribute(css(".mascot"), "data-mood") == "hungry"
    expect advice(tab) == "Bury about 1 cup in the back left corner."
  })
}

test "the amount follows what was finished, even in corners that have been fed again"
    with scenarios, test_tabs {
  play(() => {
    ann = moved_in("Ann")
    feeds(ann, :back_left, 9)
    wait(24h * 5)
    sees(ann, :back_left, :gone)
    feeds(ann, :back_left, 11)
    wait(24h * 9)
    sees(ann, :back_left, :gone)
    feeds(ann, :back_right, 6)
    sees(ann, :back_right, :partly_eaten)

    // 10 cups in 14 days is 5 a week, and half of the 3 in the back right are left.
    tab = ann.open_tab("/")
    expect figures(tab) == ["5 cups", "1½ cups", "3½ cups"]
    expect tab.has_text(css(".appetite"), "They finished 10 cups in the last 14 days.")
    expect advice(tab) == "Bury about 3½ cups in the front right corner."

    tab.click("Claim the front right corner")
    tab.click("I buried 3½ cups")
    expect headline(tab) == "Not really, they're well fed"
    expect tab.attribute(css(".mascot"), "data-mood") == "content"
    expect advice(tab).ends_with("bury just ½ cup in the front left corner.")
    expect figures(tab) == ["5 cups", "5 cups", "0 cups"]
  })
}

test "a filed feeding counts for three weeks from when it was seen gone" with scenarios {
  play(() => {
    ann = moved_in("Ann")
    feeds(ann, :back_left, 30)
    wait(24h * 2)
    sees(ann, :back_left, :gone)
    feeds(ann, :back_left, 3)
    wait(24h * 21 - 1m)
    expect ann.send(Server.board.status()).appetite == Appetite {
      finished: 30,
      days: 21,
      average: 10,
      in_range: 10,
      per_week: 10,
      uneaten: 3,
      room: 7,
      suggested: 7,
    }

    wait(2m)
    expect ann.send(Server.board.status()).appetite == Appetite {
      finished: 0,
      days: 7,
      average: 0,
      in_range: 2,
      per_week: 2,
      uneaten: 3,
      room: 0,
      suggested: 1,
    }
  })
}

test "a gone that was a mistake doesn't count as finished" with scenarios {
  play(() => {
    ann = moved_in("Ann")
    feeds(ann, :back_left, 8)
    sees(ann, :back_left, :gone)
    expect ann.send(Server.board.status()).appetite.finished == 8
    sees(ann, :back_left, :untouched, :earlier)
    corrected = ann.send(Server.board.status()).appetite
    expect corrected.finished == 0 and corrected.uneaten == 8
  })
}

test "food of unknown size is left out of the average, until it's given an amount"
    with scenarios, test_tabs {
  play(() => {
    ann = moved_in("Ann")
    sees(ann, :front_left, :untouched)
    wait(24h * 16)
    feeds(ann, :back_left, 14)
    wait(24h * 5)
    sees(ann, :back_left, :gone)
    sees(ann, :front_left, :gone)
    tab = ann.open_tab("/")
    expect figures(tab)[0] == "7 cups"

    _ = ann.send(Server.feeding.correct_amount(:front_left, 1, Edit.of(none, 4)))
    tab.reload()
    expect figures(tab)[0] == "3 cups"
  })
}

test "a week's food is raised to the keeper's least, and the board says so"
    with scenarios, test_tabs {
  play(() => {
    tab = moved_in("Ann").open_tab("/")
    expect tab.has_text(css(".appetite"), "seen gone lately, so start small.")
    sets_range(signed_in("keeper"), 12, 20)
    wait(5s)
    expect figures(tab) == ["6 cups", "0 cups", "6 cups"]
    expect advice(tab) == "Bury about 6 cups in the back left corner."
    expect reasons(tab)
      == ["Their average of 0 cups a week is raised to the keeper's least, 6 cups."]
    expect not tab.has_text(css(".appetite"), "start small")
  })
}

test "what was buried in the last seven days limits the room, even once it's gone"
    with scenarios, test_tabs {
  play(() => {
    ann = moved_in("Ann")
    sets_range(signed_in("keeper"), 12, 20)
    feeds(ann, :back_left, 16)
    wait(24h * 3)
    sees(ann, :back_left, :gone)
    tab = ann.open_tab("/")
    expect figures(tab) == ["8 cups", "0 cups", "2 cups"]
    expect advice(tab) == "Bury about 2 cups in the back right corner."
    expect reasons(tab) == [
      "The house has buried 8 cups in the last seven days, and the keeper's most is 10 cups. That leaves room for 2 cups.",
    ]

    tab.close()
    feeds(ann, :back_right, 4)
    wait(24h)
    sees(ann, :back_right, :gone)
    wait(24h * 3 - 1m)
    later = ann.open_tab("/")
    expect figures(later) == ["10 cups", "0 cups", "0 cups"]
    expect advice(later)
      == "The last seven days have used up the keeper's most. If it can't wait, bury just ½ cup in the front right corner."
    expect reasons(later) == [
      "The house has buried 10 cups in the last seven days, and the keeper's most is 10 cups. That leaves no room.",
    ]

    wait(2m)
    expect advice(later) == "Bury about 8 cups in the front right corner."
  })
}

test "a week's food is lowered to the keeper's most, and the board says so"
    with scenarios, test_tabs {
  play(() => {
    ann = moved_in("Ann")
    feeds(ann, :back_left, 40)
    wait(24h * 8)
    sees(ann, :back_left, :gone)
    tab = ann.open_tab("/")
    expect advice(tab) == "Bury about 17½ cups in the back right corner." and reasons(tab) == []

    sets_range(signed_in("keeper"), 2, 20)
    wait(5s)
    expect advice(tab) == "Bury about 10 cups in the back right corner."
    sees(ann, :front_left, :untouched)
    wait(5s)
    expect advice(tab) == "Bury about 9 cups in the back right corner."
    expect reasons(tab)
      == ["Their average of 17½ cups a week is lowered to the keeper's most, 10 cups."]

    notices(ann, :smell)
    wait(5s)
    expect figures(tab) == ["5 cups", "1 cup", "4 cups"]
    expect advice(tab) == "Bury about 4 cups in the back right corner."
    expect reasons(tab) == [
      "Their average of 17½ cups a week is lowered to the keeper's most, 10 cups.",
      "While there's trouble, a week's food is halved, from 10 cups to 5 cups.",
    ]
  })
}

test "trouble halves a week's food once, even below the least, until every sign is cleared"
    with scenarios, test_tabs {
  play(() => {
    (keeper, ann) = (signed_in("keeper"), moved_in("Ann"))
    sets_range(keeper, 13)
    ann.send(Server.checking.report([none, none, none, none], [false, true, true]))
    tab = ann.open_tab("/")
    expect headline(tab) == "Go easy, there's trouble" and figures(tab)[0] == "3 cups"
    expect tab.attribute(css(".mascot"), "data-mood") == "content"
    expect advice(tab) == "Bury about 3 cups in the back left corner."
    tab.click("Claim the back left corner")
    expect headline(tab) == "The back left corner is yours" and tab.is_visible("I buried 3 cups")

    keeper.send(clearing(keeper, :flies))
    keeper.send(Server.keeping.call_pause("Too wet"))
    keeper.send(Server.keeping.lift_pause(seen_pause(keeper)))
    wait(5s)
    expect figures(tab)[0] == "3 cups" and troubles(tab).size == 1
    keeper.send(clearing(keeper, :wet))
    wait(5s)
    expect headline(tab) == "Yes, they're hungry!" and figures(tab)[0] == "6½ cups"
  })
}

test "with trouble, feedings go on, and the board says to go easy in place of well fed"
    with scenarios, test_tabs {
  play(() => {
    ann = moved_in("Ann")
    notices(ann, :wet)
    tab = ann.open_tab("/")
    expect figures(tab) == ["½ cup", "0 cups", "½ cup"]
    feeds(ann, :back_left)
    wait(5s)
    expect headline(tab) == "Go easy, there's trouble"
    expect advice(tab).starts_with("They have a week's food already.")
    for corner in Corner.all[1..] { feeds(ann, corner) }
    wait(5s)
    expect headline(tab) == "No, they're still eating" and troubles(tab).size == 1
  })
}

test "any amount may be recorded, even past the most" with scenarios, test_tabs {
  play(() => {
    ann = moved_in("Ann")
    sets_range(signed_in("keeper"), 2, 2)
    feeds(ann, :back_left, 40)
    tab = ann.open_tab("/")
    expect figures(tab) == ["1 cup", "20 cups", "0 cups"]
    expect advice(tab).starts_with("They have a week's food already. If it can't wait")
  })
}

test "from two days on, a corner's ages are in whole days, on a screen that's left open too"
    with scenarios, test_tabs {
  address = each("/", "/check")
  play(() => {
    ann = moved_in("Ann")
    feeds(ann, :back_left)
    wait(24h * 8)
    sees(ann, :back_left, :untouched)
    wait(48h - 1m)
    tab = ann.open_tab(address)
    expect tile(tab, :back_left)[1..]
      == ["Fed by Ann, 9 days ago", "Ann saw it untouched, 1 day ago"]
    wait(70s)
    expect tile(tab, :back_left)[1..]
      == ["Fed by Ann, 10 days ago", "Ann saw it untouched, 2 days ago"]
  })
}

test "the keeper's round and a corner's turn go by when its food was buried"
    with scenarios, test_tabs {
  play(() => {
    ann = moved_in("Ann")
    for corner in Corner.all {
      feeds(ann, corner, days_ago: if corner is :back_right { 3 } else { 0 })
    }

    round = signed_in("keeper").open_tab("/keeper")
    expect round.texts(css(".watched h2"))
      == ["Back right", "Back left", "Front right", "Front left"]
    expect round.texts(css(".watched p"))[0] == "2 cups, buried by Ann 3 days ago."
    round.close()

    wait(24h * 2)
    tab = ann.open_tab("/check")
    for corner in Corner.all { tab.click("{corner.title}: Gone") }
    tab.click("Save what I saw")
    expect tags(tab) == ["Open", "Feed next", "Open", "Open"]
  })
}

test "the average and the last seven days go by when food was buried" with scenarios, test_tabs {
  play(() => {
    ann = moved_in("Ann")
    sets_range(signed_in("keeper"), 12, 20)
    feeds(ann, :back_left, 16, days_ago: 6)
    sees(ann, :back_left, :gone)
    tab = ann.open_tab("/history")
    expect history_rows(tab) == ["Feb 23, 2027 Back left Ann 8 cups Gone in 6 days"]
    tab.click("Board")
    expect figures(tab)[0] == "8 cups"
    expect advice(tab) == "Bury about 2 cups in the back right corner."
    tab.close()

    wait(24h)
    expect advice(ann.open_tab("/")) == "Bury about 8 cups in the back right corner."
  })
}

// A corner that's drawn in the wrong place would send someone's scraps to the wrong one.
test "each corner is drawn where it is, and every screen fits a phone" with scenarios, test_tabs {
  browser_only()
  set_time_limit(2m)
  play(() => {
    keeper = signed_in("keeper")
    feeds(keeper, :back_left, 39, "w".repeat(80))
    notices(keeper, :smell)
    tab = keeper.open_tab("/")
    tab.resize(360, 740)
    for address in ["/", "/check"] {
      tab.visit(address)
      [back_left, back_right, front_right, front_left] =
        tab.bounding_boxes(css(".corner")) else panic("there are four")
      expect back_left.x < back_right.x and front_left.x < front_right.x
      expect back_left.y < front_left.y and back_right.y < front_right.y
    }

    tab.visit("/")
    expect not tab.overflows_horizontally(css(".trouble small"))
    for address in ["/", "/check", "/history", "/diary", "/keeper", "/people", "/account"] {
      tab.visit(address)
      expect not tab.overflows_horizontally(css("html"))
    }
  })
}
