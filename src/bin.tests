import ./helpers { day, fed_on }

// Feeds the back left, in a bin that has never been paused.
fn feed(edit bin: Bin, feeder_id: Str, now: Moment, days_ago: DaysAgo = just_now) {
  bin.feed(:back_left, feeder_id, now, 4, "", days_ago, _ => false)
}

test "a new bin starts at the back left" { expect Bin {}.next_corner(day(20)) == :back_left }

test "the open corner that was fed longest ago comes next, and not an older one with food" {
  patches = [fed_on(9, :gone), fed_on(1, :partly_eaten), fed_on(7, :gone), fed_on(5, :gone)]
  expect Bin { patches }.next_corner(day(20)) == :front_left
}

test "a corner whose food was taken out keeps its turn" {
  patches = [fed_on(3, :gone), fed_on(2, :taken_out), fed_on(4, :gone), fed_on(5, :taken_out)]
  expect Bin { patches }.next_corner(day(20)) == :back_right
}

test "a corner that has never been fed comes first" {
  patches = [fed_on(-9, :gone), fed_on(1, :gone), Patch {}, fed_on(5, :gone)]
  expect Bin { patches }.next_corner(day(20)) == :front_right
}

test "a tie goes clockwise" {
  patches = [fed_on(3, :gone), fed_on(2, :gone), fed_on(2, :gone), fed_on(2, :gone)]
  expect Bin { patches }.next_corner(day(20)) == :back_right
}

test "no corner is next while they all have food" {
  patch = fed_on(1, each(:untouched, :partly_eaten))
  expect Bin { patches: [patch, patch, patch, patch] }.next_corner(day(20)) is none
}

test "a claimed corner is passed over until the claim lapses" {
  var bin = Bin {}
  bin.claim_corner(:back_left, "ann", day(0))
  expect bin.next_corner(day(0) + 30m - 1ms) == :back_right
  expect bin.claim_corner(:back_left, "bo", day(0) + 30m - 1ms) fails _
  expect bin.next_corner(day(0) + 30m) == :back_left
  bin.claim_corner(:back_left, "bo", day(0) + 30m)
  expect bin.corner_claimed_by("ann") is none
}

test "claiming another corner lets go of the first, unless it's refused" {
  var bin = Bin { patches: [Patch {}, Patch {}, Patch {}, fed_on(1, :untouched)] }
  bin.claim_corner(:back_left, "ann", day(3))
  expect bin.claim_corner(:front_left, "ann", day(3)) fails _
  expect bin.corner_claimed_by("ann") == :back_left
  bin.claim_corner(:front_right, "ann", day(3))
  expect bin.corner_claimed_by("ann") == :front_right and bin.next_corner(day(3)) == :back_left
}

test "a corner that has been fed stays closed, however much time passes" (later: Moment) {
  var bin = Bin {}
  feed(edit bin, "ann", day(0))
  expect bin.next_corner(later) == :back_right
  expect feed(edit bin, each("ann", "bo"), later) fails _
  expect bin.claim_corner(:back_left, each("ann", "bo"), later) fails _
}

test "a feeding can be dated from the moment that its corner reopened, and no earlier" {
  var bin = Bin { patches: [fed_on(1, each(:gone, :taken_out)), Patch {}, Patch {}, Patch {}] }
  expect feed(edit bin, "ann", day(5) - 1ms, days_ago: 3) fails _
  expect feed(edit bin, "ann", day(5), days_ago: 7) fails _
  feed(edit bin, "ann", day(5), days_ago: 3)
  expect bin.patch(:back_left).feeding?.buried_at == day(2)
}

test "a feeding just now is accepted even if the clock has been set back" {
  var bin = Bin { patches: [fed_on(1, :gone), Patch {}, Patch {}, Patch {}] }
  feed(edit bin, "ann", day(2) - 1h)
  expect bin.patch(:back_left).feeding?.buried_at == day(2) - 1h
}

test "a date in a pause is refused and changes nothing, but a closed corner is the first reason given" {
  before = Bin { patches: [fed_on(1, :gone), Patch {}, Patch {}, Patch {}] }
  var bin = copy before
  for (days_ago, reason) in [(3, "Feeding was paused"), (4, "still closed")] {
    expect bin.feed(:back_left, "ann", day(5), 4, "", days_ago, _ => true) fails e
      and e.message.contains(reason)
    expect bin == before
  }
}
