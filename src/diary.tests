import test_tabs { css }
import server/scenarios { wait }
import ./checking
import ./helpers { diary_lines, feeds, moved_in, seen_pause, sees, signed_in }
import ./keeping
import ./lid_check { Finding }
import ./main { play }

with scenarios

test "the diary says who did what, newest first, and leaves out what was refused" with test_tabs {
  play(() => {
    (keeper, ann, bo) = (signed_in("keeper"), moved_in("Ann"), moved_in("Bo"))
    tab = bo.open_tab("/diary")
    expect tab.is_visible("Feedings, lid checks and pauses will be listed here.")

    feeds(ann, :back_right, 3, "tea leaves")
    expect feeds(bo, :back_right) fails _
    (gone, eaten) =
      (Finding { level: :gone, closings: 0 }, Finding { level: :partly_eaten, closings: 1 })
    bo.send(Server.checking.report([none, eaten, none, gone]))
    wait(2h + 1m)
    keeper.send(Server.keeping.call_pause("Too wet"))
    keeper.send(Server.keeping.lift_pause(seen_pause(keeper)))
    tab.reload()
    expect diary_lines(tab) == [
      "Keeper lifted the pause",
      "Keeper paused feeding: “Too wet”",
      "Bo checked the bin: back right partly eaten, front left gone",
      "Ann buried 1½ cups of tea leaves in the back right",
    ]
    (later, earlier) = ("Mar 1, 2027, 11:01 AM · now", "Mar 1, 2027, 9:00 AM · 2 hours ago")
    for address in ["/diary", "/"] {
      tab.visit(address)
      expect tab.texts(css(".diary small")) == [later, later, earlier, earlier]
    }
  })
}

test "the board has the last five entries, and the diary's pages have them all" with test_tabs {
  play(() => {
    keeper = signed_in("keeper")
    for number in 1..=16 {
      keeper.send(Server.keeping.call_pause("{number}"))
      keeper.send(Server.keeping.lift_pause(seen_pause(keeper)))
    }

    tab = keeper.open_tab("/")
    expect tab.count(css(".diary li")) == 5
    expect diary_lines(tab)[1] == "Keeper paused feeding: “16”"
    tab.click("The whole diary")
    expect tab.count(css(".diary li")) == 30
    tab.click("Older")
    expect diary_lines(tab) == ["Keeper lifted the pause", "Keeper paused feeding: “1”"]
  })
}

test "the diary says which food was seen in an open corner" with test_tabs {
  play(() => {
    ann = moved_in("Ann")
    feeds(ann, :back_left)
    sees(ann, :back_left, :gone)
    sees(ann, :back_left, :untouched, :earlier)
    sees(ann, :back_left, :gone, :new)
    sees(ann, :back_left, :partly_eaten, :new)
    sees(ann, :back_left, :partly_eaten, :earlier)
    sees(ann, :front_left, :untouched, each(none, some(:earlier)))
    expect diary_lines(ann.open_tab("/")) == [
      "Ann checked the bin: front left untouched (new food)",
      "Ann checked the bin: back left partly eaten",
      "Ann checked the bin: back left partly eaten (new food)",
      "Ann checked the bin: back left gone",
      "Ann checked the bin: back left untouched (the earlier food)",
    ]
  })
}

test "an earlier feeding has one entry, dated when it was recorded" with test_tabs {
  (days_ago, ending) = each((0, ""), (1, ", 1 day earlier"), (7, ", 7 days earlier"))
  play(() => {
    ann = moved_in("Ann")
    feeds(ann, :back_left)
    feeds(ann, :back_right, 3, "kale", days_ago)
    tab = ann.open_tab("/diary")
    expect diary_lines(tab) == [
      "Ann buried 1½ cups of kale in the back right{ending}",
      "Ann buried 2 cups in the back left",
    ]
    expect tab.texts(css(".diary small"))[0] == "Mar 1, 2027, 9:00 AM · now"
  })
}
