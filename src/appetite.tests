import ../share/corners { Level }
import ./bin { Sighting }
import ./helpers { day }

fn feeding(half_cups: Amount?, buried: Int, seen: Int, level: Level = :gone) -> Feeding {
  sighting = Sighting { level, reporter_id: "bo", seen_at: day(seen) }
  Feeding { number: 1, feeder_id: "ann", buried_at: day(buried), amount: half_cups, sighting }
}

test "a new bin starts with one cup" {
  expect estimate(Bin {}, [], day(0)) == Appetite {
    finished: 0,
    days: 7,
    average: 0,
    in_range: 2,
    per_week: 2,
    uneaten: 0,
    room: 2,
    suggested: 2,
  }
}

test "three weeks are averaged, in any order, and earlier ones are forgotten" {
  feedings = [feeding(8, 20, 26), feeding(40, 2, 9), feeding(6, 5, 10), feeding(10, 25, 30)]
  expect estimate(Bin {}, feedings, day(30)) == Appetite {
    finished: 24,
    days: 21,
    average: 8,
    in_range: 8,
    per_week: 8,
    uneaten: 0,
    room: 8,
    suggested: 8,
  }
}

test "a young bin is averaged over its own days, but never over less than a week" {
  expect estimate(Bin {}, [feeding(6, 0, 1)], day(1)).per_week == 6
  expect estimate(Bin {}, [feeding(6, 0, 4), feeding(4, 4, 9)], day(10)).per_week == 7
}

test "what's left in the bin comes off: all that's untouched, and half that's partly eaten" {
  left = [
    feeding(3, 4, 5, :untouched), feeding(5, 2, 5, :partly_eaten), feeding(none, 5, 5, :untouched),
  ]
  eaten = feeding(14, 0, 5)
  bin = Bin {
    patches: [
      Patch { feeding: left[0] },
      Patch { feeding: left[1] },
      Patch { feeding: left[2] },
      Patch { feeding: eaten },
    ],
  }

  expect estimate(bin, bin.feedings(), day(5)) == Appetite {
    finished: 14,
    days: 7,
    average: 14,
    in_range: 14,
    per_week: 14,
    uneaten: 8,
    room: 6,
    suggested: 6,
  }
}

test "a bin that holds over a week's food has no room" {
  expect advise(8, 7, 9, 0, Range {}).room == 0
    and advise(8, 7, 9, 0, Range {}).suggested == half_cup
}

test "the suggestion is one that can be recorded, however much they eat" {
  expect advise(300, 7, 0, 0, Range {}).suggested == largest_amount
}

test "a clock that has been set back doesn't inflate the suggestion" {
  expect estimate(Bin {}, [feeding(6, 900, 903)], day(0)).suggested == 6
}

test "the last seven days count against the most, whatever became of the food" {
  feedings = [
    feeding(40, 3, 4), feeding(5, 4, 5), feeding(none, 6, 7), feeding(3, 9, 9, :partly_eaten),
  ]
  bin = Bin { range: Range { most: 20 } }
  expect estimate(bin, feedings, day(10)).allowance == Allowance { most: 20, buried: 10, left: 10 }
  expect estimate(bin, feedings, day(10) - 1ms).allowance
    == Allowance { most: 20, buried: 50, left: 0 }
}
