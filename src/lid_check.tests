import ./bin { day, fed_on }

fn reported(before: Patch, level: Level, now: Moment) -> Patch {
  var patch = copy before
  last_report_at = patch.meal?.sighting?.seen_at
  finding = Finding { level, closings: patch.closings, last_report_at }
  report(edit patch, :back_left, finding, "cy", now)
  patch
}

test "only a report of gone reopens a corner" {
  level = each(Level.untouched, Level.partly_eaten, Level.gone)
  after = reported(fed_on(1, :partly_eaten), level, day(400))
  expect after.is_open() == (level is :gone) and after.meal?.buried_at == day(1)
}

test "food is finished when it's first seen gone, and not again at each later look" {
  expect reported(fed_on(1, :gone), :gone, day(9)) == fed_on(1, :gone)
  expect reported(Patch {}, :gone, day(9)) == Patch {}
}

test "food that's seen within an hour of gone corrects that report" {
  after = reported(fed_on(1, :gone), :partly_eaten, day(2) + 59m)
  expect not after.is_open() and after.meal?.amount == 4 and after.meal?.buried_at == day(1)
}

test "food that's seen later, or where there never was any, is a feeding of unknown size" {
  before = each(fed_on(1, :gone), Patch {})
  meal = reported(before, :untouched, day(2) + 1h).meal else panic("it was found")
  expect meal.was_found and meal.amount is none and meal.buried_at == day(2) + 1h
}

test "a late gone doesn't undo a correction" {
  var patch = reported(fed_on(1, :gone), :untouched, day(2))
  expect report(edit patch, :back_left, Finding { level: :gone, closings: 0 }, "bo", day(2)) fails _
}

test "only its holder can report food in a claimed corner, which ends their claim" {
  var bin = Bin {}
  bin.hold(:back_left, "ann", day(0))
  findings: Findings = [Finding { level: :untouched, closings: 0 }, none, none, none]
  expect apply(edit bin, findings, "bo", day(0)) fails e and e.message.contains("is feeding")
  apply(edit bin, findings, "ann", day(0))
  expect not bin.patch(:back_left).is_open() and bin.corner_claimed_by("ann") is none
}

test "a corner that's left out stays as it was, however old its food is" (later: Moment) {
  patches = [fed_on(1, :untouched), fed_on(1, :partly_eaten), fed_on(1, :untouched), Patch {}]
  var bin = Bin { patches }
  gone = Finding { level: :gone, closings: 0, last_report_at: day(2) }
  apply(edit bin, [gone, none, none, none], "bo", each(day(50), day(4000), later))
  expect bin.patch(:back_left).is_open() and bin.patches[1..] == patches[1..]
}
