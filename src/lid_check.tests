import ./helpers { day, fed_on }

fn reported(before: Patch, level: Level, now: Moment, food: Food? = none) -> Patch {
  var patch = copy before
  last_report_at = patch.feeding?.sighting?.seen_at
  finding = Finding { level, closings: patch.closings, last_report_at, food }
  _ = report(edit patch, :back_left, finding, "cy", now)
  patch
}

test "only a report of gone or taken out reopens a corner" {
  level = each(Level.untouched, Level.partly_eaten, Level.gone, Level.taken_out)
  after = reported(fed_on(1, :partly_eaten), level, day(400))
  expect after.is_open() == (level is :gone | :taken_out) and after.feeding?.buried_at == day(1)
}

test "food is finished when it's first seen gone, and not again at each later look" {
  expect reported(fed_on(1, :gone), :gone, day(9)) == fed_on(1, :gone)
  expect reported(Patch {}, :gone, day(9)) == Patch {}
}

test "food that was taken out isn't finished, even once its corner is reported gone" {
  after = reported(reported(fed_on(1, :partly_eaten), :taken_out, day(3)), :gone, day(4))
  expect after.feeding?.ended_at() == day(3) and after.feeding?.finished_at() is none
}

test "food that's taken out after a gone isn't finished, and left the bin when it was seen gone" {
  food: Food? = each(none, some(Food.earlier), some(Food.new))
  after = reported(fed_on(1, :gone), :taken_out, day(5), food)
  expect after.is_open() and after.feeding?.sighting?.seen_at == day(5)
  expect after.feeding?.ended_at() == day(2) and after.feeding?.finished_at() is none
  expect reported(reported(after, :untouched, day(6), :earlier), :gone, day(7)).feeding?.ended_at()
    == day(7)
}

test "nothing can be taken out twice, or out of a corner that was never fed" {
  patch = each(Patch {}, fed_on(1, :taken_out), reported(fed_on(1, :gone), :taken_out, day(2)))
  food: Food? = each(none, some(Food.earlier), some(Food.new))
  expect reported(patch, :taken_out, day(3), food) fails e and e.message.contains("no food to take")
}

test "the earlier food is back as it was buried, whenever it's seen" (later: Moment) {
  after = reported(fed_on(1, :gone), :partly_eaten, each(day(2), day(400), later), :earlier)
  feeding = after.feeding else panic("it's back")
  expect not after.is_open() and feeding.finished_at() is none
  expect (feeding.number, feeding.feeder_id, feeding.buried_at) == (1, "ann", day(1))
    and feeding.amount == 4
}

test "new food is a feeding of unknown size, whenever it's seen" (later: Moment) {
  now = each(day(2), day(400), later)
  feeding = reported(fed_on(1, :gone), :untouched, now, :new).feeding else panic("it was found")
  expect feeding.number == 2
    and feeding.was_found
    and feeding.amount is none
    and feeding.buried_at == now
}

test "food where there never was any is new, whatever the answer" {
  food: Food? = each(none, some(Food.earlier), some(Food.new))
  feeding = reported(Patch {}, :untouched, day(2), food).feeding else panic("it was found")
  expect feeding.was_found and feeding.amount is none and feeding.buried_at == day(2)
}

test "an answer changes nothing where there was no question" {
  food = each(Food.earlier, Food.new)
  expect reported(fed_on(1, :gone), :gone, day(9), food) == fed_on(1, :gone)
  expect reported(fed_on(1, :untouched), :partly_eaten, day(2), food)
    == reported(fed_on(1, :untouched), :partly_eaten, day(2))
}

test "a late gone doesn't undo a correction" {
  var patch = reported(fed_on(1, :gone), :untouched, day(2), :earlier)
  expect report(edit patch, :back_left, Finding { level: :gone, closings: 0 }, "bo", day(2)) fails _
}

test "only its holder can report food in a claimed corner that was never fed, which ends their claim" {
  var bin = Bin {}
  bin.claim_corner(:back_left, "ann", day(0))
  food: Food? = each(none, some(Food.earlier), some(Food.new))
  findings: Findings = [Finding { level: :untouched, closings: 0, food }, none, none, none]
  expect apply(edit bin, findings, no_signs, "bo", day(0)) fails e
    and e.message.contains("is feeding")
  _ = apply(edit bin, findings, no_signs, "ann", day(0))
  expect not bin.patch(:back_left).is_open() and bin.corner_claimed_by("ann") is none
}

test "a corner that's left out stays as it was, however old its food is" (later: Moment) {
  patches = [fed_on(1, :untouched), fed_on(1, :partly_eaten), fed_on(1, :untouched), Patch {}]
  var bin = Bin { patches }
  gone = Finding { level: :gone, closings: 0, last_report_at: day(2) }
  _ = apply(edit bin, [gone, none, none, none], no_signs, "bo", each(day(50), day(4000), later))
  expect bin.patch(:back_left).is_open() and bin.patches[1..] == patches[1..]
}
