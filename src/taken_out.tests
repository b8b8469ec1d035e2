// Lid checks that say that food was taken out.
import test_tabs { css }
import server/scenarios { wait }
import ../share/corners { Corner, Level }
import ./board
import ./diary
import ./feeding
import ./helpers {
  advice, chart_numbers, diary_lines, drawn_level, feeds, figures, history_rows, moved_in, sees,
  signed_in, tags, tile,
}
import ./history
import ./keeping
import ./main { play }

with scenarios

// ## Where there's food

test "food that's taken out reopens its corner, isn't eaten, and can come back" with test_tabs {
  play(() => {
    ann = moved_in("Ann")
    feeds(ann, :back_left, 20)
    wait(24h * 7)
    feeds(ann, :back_right, 6)
    wait(24h * 5)
    tab = ann.open_tab("/check")
    expect Corner.all.map(corner => tab.is_visible("{corner.title}: Taken out"))
      == [true, true, false, false]
    tab.click("Back left: Taken out")
    tab.click("Back right: Gone")
    tab.click("Save what I saw")
    expect diary_lines(tab)[0] == "Ann checked the bin: back left taken out, back right gone"
    expect signed_in("keeper").send(Server.keeping.overview()).corners.is_empty()

    for _ in 0..2 {
      tab.visit("/")
      expect tags(tab) == ["Open", "Open", "Feed next", "Open"]
      expect tile(tab, :back_left) == ["Fed by Ann, 12 days ago", "Taken out by Ann, now"]
      expect figures(tab) == ["3 cups", "0 cups", "3 cups"]
      expect advice(tab) == "Bury about 3 cups in the front right corner."
      tab.click("History")
      expect history_rows(tab)[1] == "Mar 1, 2027 Back left Ann 10 cups Taken out after 12 days"
      expect chart_numbers(tab, "buried") == ["10", "3"]
      expect chart_numbers(tab, "finished") == ["3"]
      sees(ann, :back_left, :gone)
    }

    tab.click("Lid check")
    expect not tab.is_visible("Back left: Taken out")
    tab.click("Back left: Untouched")
    tab.click("Back left: Earlier food")
    tab.click("Save what I saw")
    expect figures(tab) == ["3 cups", "10 cups", "0 cups"]
    expect advice(tab).ends_with("bury just ½ cup in the front right corner.")
    expect signed_in("keeper").open_tab("/").has_text(css(".alert"), "Lingering: back left.")
  })
}

test "a gone is refused after a taken out, until its reporter has looked again" with test_tabs {
  play(() => {
    (ann, bo) = (moved_in("Ann"), moved_in("Bo"))
    feeds(ann, :back_left)
    tab = bo.open_tab("/check")
    tab.click("Back left: Gone")
    sees(ann, :back_left, :taken_out)
    tab.click("Save what I saw")
    expect tab.has_text(css("main"), "has been reported taken out since you looked.")
    wait(5s)
    tab.click("Back left: Gone")
    tab.click("Save what I saw")
    tab.click("History")
    expect tab.texts(css("tbody .badge")) == ["Taken out within a day"]
  })
}

test "a taken out is refused if its corner has reopened since, and can be left out" with test_tabs {
  (newer, caution) = each(
    (Level.gone, "Someone has seen something else here"),
    (Level.taken_out, "Someone else has already said that this was taken out."),
  )
  play(() => {
    (ann, bo) = (moved_in("Ann"), moved_in("Bo"))
    feeds(ann, :back_left)
    feeds(ann, :back_right)
    tab = bo.open_tab("/check")
    tab.click("Back left: Taken out")
    tab.click("Back right: Gone")
    sees(ann, :back_left, newer)
    wait(5s)
    tab.click("Save what I saw")
    expect tab.address() == "/check" and tab.has_text(css(".caution"), caution)
    tab.click("Leave it out: back left")
    tab.click("Save what I saw")
    expect [Corner.back_left, :back_right].map(corner => drawn_level(tab, corner))
      == [newer.name, "gone"]
  })
}

// ## After a mistaken “gone”

test "food that was reported gone can be said to have been taken out" with test_tabs {
  play(() => {
    (keeper, ann) = (signed_in("keeper"), moved_in("Ann"))
    feeds(ann, :back_left, 40)
    wait(24h * 3)
    sees(ann, :back_left, :gone)
    tab = keeper.open_tab("/")
    expect advice(tab) == "Bury about 20 cups in the back right corner."
    ann.send(Server.feeding.claim_corner(:back_left))
    tab.click("Lid check")
    tab.click("Back left: Taken out")
    tab.click("Save what I saw")
    expect diary_lines(tab) == [
      "Keeper checked the bin: back left taken out",
      "Ann checked the bin: back left gone",
      "Ann buried 20 cups in the back left",
    ]

    for _ in 0..2 {
      tab.visit("/")
      expect tags(tab) == ["Claimed by Ann", "Feed next", "Open", "Open"]
      expect tile(tab, :back_left) == ["Fed by Ann, 3 days ago", "Taken out by Keeper, now"]
      expect advice(tab) == "Bury about 1 cup in the back right corner."
      tab.click("History")
      expect tab.texts(css("tbody .badge")) == ["Taken out after 3 days"]
      expect chart_numbers(tab, "buried") == ["20"]
      expect chart_numbers(tab, "finished") == []
      sees(ann, :back_left, :gone)
    }

    expect sees(ann, :back_left, :taken_out) fails e and e.message.contains("no food to take out")
  })
}

test "a taken out that missed a gone saves nothing, until it's chosen again" with test_tabs {
  play(() => {
    (keeper, ann) = (signed_in("keeper"), moved_in("Ann"))
    feeds(ann, :back_left)
    feeds(ann, :back_right)
    if each(true, false) { sees(ann, :back_left, :untouched) }
    tab = keeper.open_tab("/check")
    tab.click("Back left: Taken out")
    tab.click("Back right: Gone")
    sees(ann, :back_left, :gone)
    (before, entries) = (ann.send(Server.board.status()), ann.send(Server.diary.latest()))
    wait(5s)
    tab.click("Save what I saw")
    expect tab.has_text(css(".form-error"), "has been reported gone since you looked.")
    expect ann.send(Server.board.status()) == before and ann.send(Server.diary.latest()) == entries

    expect not tab.is_visible("Front left: Taken out")
    expect sees(keeper, :front_left, :taken_out) fails e and e.message.contains("no food to take")
    tab.click("Back left: Taken out")
    tab.click("Save what I saw")
    expect [Corner.back_left, :back_right].map(corner => drawn_level(tab, corner))
      == ["taken_out", "gone"]
  })
}

test "a corner that's put right days after a gone has still been open since the gone" {
  play(() => {
    ann = moved_in("Ann")
    feeds(ann, :back_left, 40)
    wait(24h * 2)
    sees(ann, :back_left, :gone)
    wait(24h * 3 + 1h)
    sees(ann, :back_left, :taken_out)
    expect feeds(ann, :back_left, days_ago: 4) fails e and e.message.contains("still closed")
    feeds(ann, :back_left, days_ago: 3)
    expect ann.send(Server.history.feedings()).map(row => (row.level, row.days_taken))
      == [(some(:taken_out), some(2)), (none, none)]
    expect ann.send(Server.board.status()).appetite.finished == 0
  })
}
