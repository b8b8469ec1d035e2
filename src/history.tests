import calls { Edit }
import test_tabs { BoundingBox, browser_only, BrowserTab, css }
import server/scenarios { kill, start, wait }
import ../share/burial { DaysAgo }
import ../share/corners { Food }
import ../share/cups { WeeklyAmount }
import ../share/signs { Sign }
import ./board
import ./feeding
import ./helpers {
  chart_numbers, diary_lines, feeds, figures, history_rows, moved_in, notices, sees, sets_range,
  signed_in, tile,
}
import ./main { play }

with scenarios

// ## The list and the chart

// The styles that give the lengths of a week's two bars. The oldest week is 1.
fn bar_lengths(tab: BrowserTab, week: Int) -> List<Text> {
  ["buried", "finished"].map(kind => {
    tab.attribute(css(".chart li:nth-child({week}) .{kind}"), "style") else ""
  })
}

test "the history lists each feeding, and adds up each week" with test_tabs {
  play(() => {
    (ann, bo) = (moved_in("Ann"), moved_in("Bo"))
    feeds(ann, :back_left, 5, "melon")
    feeds(bo, :back_right, 3, "tea")
    wait(24h * 4 + 13h)
    sees(bo, :back_left, :gone)
    feeds(bo, :back_left, 2, "kale")
    wait(24h * 8)
    sees(ann, :back_right, :gone)
    sees(ann, :front_left, :partly_eaten)
    wait(24h * 2)

    tab = bo.open_tab("/history")
    expect history_rows(tab) == [
      "Mar 13, 2027 Front left Found by Ann Unknown Partly eaten",
      "Mar 5, 2027 Back left Bo kale 1 cup Not checked yet",
      "Mar 1, 2027 Back right Bo tea 1½ cups Gone in 13 days",
      "Mar 1, 2027 Back left Ann melon 2½ cups Gone in 5 days",
    ]
    expect tab.texts(css(".chart li"))[4..]
      == ["3 wk ago", "4 2 wk ago", "1 2½ 1 wk ago", "1½ Last 7 days"]
    expect chart_numbers(tab, "buried") == ["4", "1"]
    expect chart_numbers(tab, "finished") == ["2½", "1½"]
    expect bar_lengths(tab, 6)[0].contains("100%")
    expect bar_lengths(tab, 7)[0].contains("25%") and bar_lengths(tab, 7)[1].contains("62%")
  })
}

test "a new bin's history is empty" with test_tabs {
  play(() => {
    tab = moved_in("Ann").open_tab("/history")
    expect tab.is_visible("Nothing has been buried yet.")
    expect tab.count(css(".chart li")) == 8 and tab.count(css(".bar span")) == 0
  })
}

test "the chart goes back eight weeks, and fits a week when more went than came" with test_tabs {
  play(() => {
    ann = moved_in("Ann")
    feeds(ann, :back_left, 8)
    wait(24h * 9)
    sees(ann, :back_left, :gone)
    feeds(ann, :back_left, 2)
    wait(24h * 50)

    tab = signed_in("Ann").open_tab("/history")
    expect tab.texts(css(".chart li"))[..2] == ["1 4 7 wk ago", "6 wk ago"]
    expect bar_lengths(tab, 1)[0].contains("25%") and bar_lengths(tab, 1)[1].contains("100%")
  })
}

// ## The chart's layout

// Each week from the oldest, this many half cups are buried and seen gone.
fn eats_weekly(half_cups: [Int]) {
  _ = moved_in("Ann")
  for i, total in half_cups {
    if i > 0 { wait(24h * 7) }
    for eaten in 0..total by 40 {
      feeds(signed_in("Ann"), :back_left, min(total - eaten, 40))
      sees(signed_in("Ann"), :back_left, :gone)
    }
  }
}

// Side by side, two numbers need a gap, or they read as one.
fn are_apart(boxes: [BoundingBox]) -> Bool {
  widened = boxes.map(box => BoundingBox { ..box, x: box.x - 2.0, width: box.width + 4.0 })
  widened.all(box => widened.count(other => box.overlaps(other)) == 1)
}

test "on a phone, a week's two numbers don't touch" with test_tabs {
  browser_only()
  set_time_limit(2m)
  play(() => {
    eats_weekly([21, 21])
    tab = signed_in("Ann").open_tab("/history")
    for width in [320, 375] {
      tab.resize(width, 740)
      expect tab.texts(css(".bar span")) == ["10½", "10½", "10½", "10½"]
      expect are_apart(tab.bounding_boxes(css(".bar span")))
      expect not tab.overflows_horizontally(css("html"))
    }
  })
}

test "at any width, each of the chart's numbers is inside it, and clear of all that's drawn there"
    with test_tabs {
  browser_only()
  set_time_limit(2m)
  totals = each([199, 199, 199, 199, 199, 199, 199, 199], [1, 199, 177, 0, 21, 64, 63, 199])
  play(() => {
    eats_weekly(totals)
    tab = signed_in("Ann").open_tab("/history")
    for width in [320, 375, 480, 640, 641, 832, 833, 1280] {
      tab.resize(width, 740)
      (numbers, chart) = (tab.bounding_boxes(css(".bar span")), tab.bounding_box(css(".chart")))
      expect numbers.size == 2 * totals.count(total => total > 0) and are_apart(numbers)
      others = tab.bounding_boxes(css(".bar, .chart small, .chart figcaption"))
      for number in numbers {
        expect not others.any(other => number.overlaps(other))
        expect chart.x <= number.x and number.x + number.width <= chart.x + chart.width
      }

      expect not tab.overflows_horizontally(css(".chart"))
        and not tab.overflows_horizontally(css("html"))
    }
  })
}

// ## Correcting an amount

test "a feeder corrects their amount, and the board and the diary follow" with test_tabs {
  play(() => {
    (ann, bo) = (moved_in("Ann"), moved_in("Bo"))
    feeds(ann, :back_left, 30)
    sees(bo, :back_left, :gone)
    expect bo.open_tab("/history").count(css("tbody button")) == 0

    tab = ann.open_tab("/history")
    tab.click("Correct the amount in the back left")
    tab.type(css("dialog select"), "1½ cups")
    tab.click("Save")
    expect history_rows(tab) == ["Mar 1, 2027 Back left Ann 1½ cups Gone within a day"]
    tab.click("Board")
    expect figures(tab) == ["1½ cups", "0 cups", "1½ cups"]
    expect diary_lines(tab)[0] == "Ann corrected the back left to 1½ cups"
  })
}

test "an amount can be corrected to unknown, and saving it again adds no entry" with test_tabs {
  play(() => {
    ann = moved_in("Ann")
    feeds(ann, :back_left, 12)
    wait(24h * 3)
    sees(ann, :back_left, :gone)
    tab = ann.open_tab("/")
    expect figures(tab)[0] == "6 cups"

    for _ in 0..2 {
      tab.click("History")
      tab.click("Correct the amount in the back left")
      tab.type(css("dialog select"), "Unknown")
      tab.click("Save")
      expect tab.count(css("dialog select")) == 0
      expect history_rows(tab) == ["Mar 1, 2027 Back left Ann Unknown Gone in 3 days"]
      expect chart_numbers(tab, "buried") == [] and chart_numbers(tab, "finished") == []
      tab.click("Board")
      expect figures(tab)[0] == "1 cup"
      expect diary_lines(tab) == [
        "Ann corrected the back left to an unknown amount",
        "Ann checked the bin: back left gone",
        "Ann buried 6 cups in the back left",
      ]
    }
  })
}

fn correction(number: Int, was: Amount?, amount: Amount?) -> calls.ExportCall<Amount?> {
  Server.feeding.correct_amount(:back_left, number, Edit.of(was, amount))
}

test "a correction is refused if it's someone else's, out of date, or too late" {
  play(() => {
    (keeper, ann, bo) = (signed_in("keeper"), moved_in("Ann"), moved_in("Bo"))
    expect ann.send(correction(0, none, 2)) fails e and e.kind is :not_found
    feeds(ann, :back_left, 4)
    expect bo.send(correction(1, 4, 2)) fails e and e.kind is :forbidden
    expect keeper.send(correction(1, 4, 6)) == 6
    expect ann.send(correction(1, 4, 2)) fails e and e.code == "changed_elsewhere"
    sees(bo, :back_left, :gone)
    feeds(ann, :back_left, 6)
    expect ann.send(correction(1, 6, 2)) fails e and e.message.contains("fed again")
    expect ann.send(Server.history.feedings()).map(row => row.may_correct) == [false, true]
  })
}

// ## Feedings that were dated earlier

test "food from seven days ago is under “1 wk ago”, and its days count from then" with test_tabs {
  play(() => {
    ann = moved_in("Ann")
    feeds(ann, :back_left, 20, days_ago: 7)
    tab = ann.open_tab("/history")
    expect tab.texts(css(".chart li"))[6..] == ["10 1 wk ago", "Last 7 days"]
    expect chart_numbers(tab, "buried") == ["10"]
    tab.close()

    wait(24h * 7)
    sees(ann, :back_left, :gone)
    later = ann.open_tab("/history")
    expect history_rows(later) == ["Feb 22, 2027 Back left Ann 10 cups Gone in 14 days"]
    later.click("Board")
    expect figures(later)[0] == "5 cups"
  })
}

test "an earlier feeding leaves the one that it replaces as it was" with test_tabs {
  play(() => {
    ann = moved_in("Ann")
    feeds(ann, :back_left, 4)
    wait(24h * 2)
    sees(ann, :back_left, :gone)
    wait(24h * 5)
    feeds(ann, :back_left, 2, days_ago: 1)
    tab = ann.open_tab("/history")
    expect history_rows(tab) == [
      "Mar 7, 2027 Back left Ann 1 cup Not checked yet",
      "Mar 1, 2027 Back left Ann 2 cups Gone in 2 days",
    ]
    tab.click("Board")
    expect tile(tab, :back_left) == ["1 cup", "Fed by Ann, 1 day ago"]
  })
}

test "an earlier feeding keeps its date through a correction, a mistaken gone and a restart"
    with test_tabs {
  play(() => {
    ann = moved_in("Ann")
    feeds(ann, :back_left, 8, days_ago: 5)
    expect ann.send(correction(1, 8, 6)) == 6
    sees(ann, :back_left, :gone)
    sees(ann, :back_left, :untouched, :earlier)
    kill()
    start([])
    tab = ann.open_tab("/")
    expect tile(tab, :back_left)
      == ["3 cups", "Fed by Ann, 5 days ago", "Ann saw it untouched, now"]
    expect diary_lines(tab)[3] == "Ann buried 4 cups in the back left, 5 days earlier"
  })
}

// ## Against a plain model

type Hours = Int where 0 <= it <= 240

// If the corner is open, someone feeds it, or else finds food there and says which. They may first
// say that what was reported gone there was taken out. Otherwise they see its food gone, or take it
// out.
data Visit {
  corner: Corner,
  is_ann: Bool,
  amount: Amount,
  days_ago: DaysAgo,
  finds: Food?,
  takes_out: Bool,
  hours_to_next: Hours,
}

type Visits = List<Visit> where it.size <= 12

data PlainFeeding {
  corner: Corner,
  feeder: Text,
  amount: Int,  // 0 if it's unknown
  buried_hour: Int,
  gone_hour: Int? = none,
  was_taken_out: Bool = false,
}

fn PlainFeeding.is_in_bin(self) -> Bool { @gone_hour is none and not @was_taken_out }

fn PlainFeeding.counts_as(self) -> Int {
  if @amount == 0 { 2 } else { @amount }
}

test "the history, the chart and the amount agree with a plain list of feedings" (
  visits: Visits,
  ends: [WeeklyAmount; 2],
  has_most: Bool,
  sign: Sign?,
) {
  set_time_limit(120s)
  play(() => {
    _ = (moved_in("Ann"), moved_in("Bo"))
    var model = List<PlainFeeding>(), hour = 0, reopened_hours = Map<Corner, Int>()
    for Visit { corner, is_ann, amount, days_ago, finds, takes_out, hours_to_next } in visits {
      name = if is_ann { "Ann" } else { "Bo" }
      if takes_out
          and model.find_last_where(fed => fed.corner == corner) is some(latest)
          and model[latest].gone_hour is not none {
        sees(signed_in(name), corner, :taken_out)
        model[latest].gone_hour = none
        model[latest].was_taken_out = true
      }

      if model.find_where(fed => fed.corner == corner and fed.is_in_bin()) is some(i) {
        sees(signed_in(name), corner, if takes_out { :taken_out } else { :gone })
        if takes_out { model[i].was_taken_out = true } else { model[i].gone_hour = hour }
        reopened_hours[corner] = hour
      } else if finds is some(food) {
        sees(signed_in(name), corner, :untouched, food)
        if food is :earlier and model.find_last_where(fed => fed.corner == corner) is some(last) {
          model[last].gone_hour = none
          model[last].was_taken_out = false
        } else {
          model.push(PlainFeeding { corner, feeder: name, amount: 0, buried_hour: hour })
        }
      } else if reopened_hours.get(corner) is some(reopened) and hour - 24 * days_ago < reopened {
        expect feeds(signed_in(name), corner, amount, days_ago: days_ago) fails e
          and e.message.contains("still closed")
      } else {
        feeds(signed_in(name), corner, amount, days_ago: days_ago)
        model.push(PlainFeeding { corner, feeder: name, amount, buried_hour: hour - 24 * days_ago })
      }

      wait(1h * hours_to_next)
      hour += hours_to_next
    }

    ann = signed_in("Ann")
    least = min(ends[0], ends[1])
    most: WeeklyAmount? = if has_most { max(ends[0], ends[1]) } else { none }
    sets_range(signed_in("keeper"), least, most)
    if sign is some(seen) { notices(ann, seen) }

    listed = ann.send(Server.history.feedings())
    for corner in Corner.all {
      expect listed
          .filter(row => row.corner == corner)
          .sorted_by(row => row.number)
          .map(
            row => (row.feeder, Int(row.amount else 0), row.level == :gone, row.level == :taken_out)
          )
        == model
          .filter(fed => fed.corner == corner)
          .map(fed => (fed.feeder, fed.amount, fed.gone_hour is not none, fed.was_taken_out))
    }

    recent =
      model.filter(fed => fed.amount > 0 and fed.gone_hour is some(gone) and hour - gone < 21 * 24)
    days = (recent.map(fed => (hour - fed.buried_hour) / 24).max() else 0).clamp(7, 21)
    appetite = ann.send(Server.board.status()).appetite
    expect (appetite.finished, appetite.days) == (recent.sum(fed => fed.amount), days)

    var weeks_food = recent.sum(fed => fed.amount) * 7 / days
    if weeks_food < least { weeks_food = least }
    if most is some(limit) and weeks_food > limit { weeks_food = limit }
    if sign is not none { weeks_food /= 2 }
    var room = weeks_food - model.filter(fed => fed.is_in_bin()).sum(fed => fed.counts_as())
    lately = model.filter(fed => hour - fed.buried_hour < 7 * 24).sum(fed => fed.counts_as())
    if most is some(limit) and room > limit - lately { room = limit - lately }
    expect (appetite.per_week, appetite.room) == (weeks_food, max(room, 0))
    expect appetite.suggested == room.clamp(1, 40)

    expect ann.send(Server.history.weeks()) == [7, 6, 5, 4, 3, 2, 1, 0].map(weeks_ago => {
      (start, end) = (hour - 168 * (weeks_ago + 1), hour - 168 * weeks_ago)
      buried = model.filter(fed => start < fed.buried_hour <= end)
      finished = model.filter(fed => fed.gone_hour is some(gone) and start < gone <= end)
      Week {
        weeks_ago,
        buried: buried.sum(fed => fed.amount),
        finished: finished.sum(fed => fed.amount),
      }
    })
  })
}
