import test_tabs { BrowserTab, css }
import server/scenarios { wait }
import ./checking { feeds, sees }
import ./main { play }
import ./people { moved_in }

with scenarios

fn bar_heights(tab: BrowserTab, week: Int) -> List<Text> {
  ["buried", "finished"].map(kind => {
    tab.attribute(css(".chart li:nth-child({week}) .{kind}"), "style") else ""
  })
}

test "the history lists each feeding, and adds up each week" with test_tabs {
  play(() => {
    (ann, bo) = (moved_in("Ann"), moved_in("Bo"))
    feeds(ann, :back_left, 5, "melon")
    feeds(bo, :back_right, 3, "tea")
    wait(24h * 4 + 13h)
    sees(bo, :back_left, :gone)
    feeds(bo, :back_left, 2, "kale")
    wait(24h * 8)
    sees(ann, :back_right, :gone)
    sees(ann, :front_left, :partly_eaten)
    wait(24h * 2)

    tab = bo.open_tab("/history")
    expect tab.texts(css("tbody tr")) == [
      "Mar 13, 2027 Front left Found by Ann Unknown Partly eaten",
      "Mar 5, 2027 Back left Bo kale 1 cup Not checked yet",
      "Mar 1, 2027 Back right Bo tea 1½ cups Gone in 13 days",
      "Mar 1, 2027 Back left Ann melon 2½ cups Gone in 5 days",
    ]
    expect tab.texts(css(".chart li"))[4..]
      == ["3 wk ago", "4 2 wk ago", "1 2½ 1 wk ago", "1½ Last 7 days"]
    expect tab.texts(css(".bar.buried span")) == ["4", "1"]
    expect tab.texts(css(".bar.finished span")) == ["2½", "1½"]
    expect bar_heights(tab, 6)[0].contains("100%")
    expect bar_heights(tab, 7)[0].contains("25%") and bar_heights(tab, 7)[1].contains("62%")
  })
}

test "a new bin's history is empty" with test_tabs {
  play(() => {
    tab = moved_in("Ann").open_tab("/history")
    expect tab.is_visible("Nothing has been buried yet.")
    expect tab.count(css(".chart li")) == 8 and tab.count(css(".bar span")) == 0
  })
}
