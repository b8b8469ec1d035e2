// How much to suggest. The aim is to keep one week's food in the bin, so the amount grows when the
// worms are quick, and shrinks when they're slow. Every amount here is in half cups.
import ../share/cups { Amount, half_cup, largest_amount, one_cup, Range }
import ./bin { Bin, Feeding, Patch }

const week_days = 7
const recent_days = 21

// What food counts as in the bin, and against the keeper's most, if nobody recorded its size.
const unknown_amount = one_cup

// What the keeper's most leaves, after all that was buried in the last seven days.
pub data Allowance { most: Int, buried: Int, left: Int }

// This has the figure after each step, so that the board can say which steps changed it.
pub data Appetite {
  finished: Int,  // what has been seen gone recently
  days: Int,      // how long that took
  average: Int,
  in_range: Int,
  per_week: Int,
  uneaten: Int,
  allowance: Allowance? = none,
  room: Int,
  suggested: Amount,
}

// Only the feedings that were still in the bin after this have any effect.
pub fn recent_since(now: Moment) -> Moment { now - 24h * recent_days }

// The rule in NOTES.md, with its own numbers.
pub spec fn is_right(appetite: Appetite, bin: Bin, feedings: [Feeding], now: Moment) -> Bool {
  recent = feedings.filter(feeding => {
    feeding.amount is not none and feeding.finished_at() is some(time) and time > now - 24h * 21
  })

  first_burial = recent.map(feeding => feeding.buried_at).min() else now
  has_trouble = any trouble in bin.troubles { trouble.open is not none }
  topping_up = appetite.per_week - appetite.uneaten
  appetite.finished == recent.sum(feeding => feeding.amount else 0)
    and appetite.days == min(max((now - first_burial) / 24h, 7), 21)
    and appetite.average == appetite.finished * 7 / appetite.days
    and appetite.in_range
      == (if bin.range.most is some(most) and appetite.average > most {
        most
      } else {
        max(appetite.average, bin.range.least)
      })
    and appetite.per_week == (if has_trouble { appetite.in_range / 2 } else { appetite.in_range })
    and appetite.uneaten == bin.patches.sum(patch => left_of(patch.feeding))
    and appetite.allowance?.most == bin.range.most.map(most => Int(most))
    and (if appetite.allowance is some(allowance) {
      allowance.buried == last_seven_days(feedings, now)
        and allowance.left == max(allowance.most - allowance.buried, 0)
        and appetite.room == max(min(topping_up, allowance.left), 0)
    } else {
      appetite.room == max(topping_up, 0)
    })
    and appetite.suggested == min(max(appetite.room, 1), 40)
}

pub spec fn last_seven_days(feedings: [Feeding], now: Moment) -> Int {
  feedings
    .filter(feeding => feeding.buried_at > now - 24h * 7)
    .sum(feeding => feeding.amount else 2)
}

spec fn left_of(last_feeding: Feeding?) -> Int {
  feeding = last_feeding else return 0
  buried: Int = feeding.amount else 2
  match feeding.sighting?.level {
    some(:gone | :taken_out) => 0
    some(:partly_eaten) => (buried + 1) / 2
    else => buried
  }
}

pub fn estimate(bin: Bin, feedings: [Feeding], now: Moment) -> Appetite {
  claim is_right(result, bin, feedings, now)

  recent = counted(feedings, now)
  finished = recent.sum(feeding => feeding.amount else 0)
  started = recent.map(feeding => feeding.buried_at).min() else now
  days = ((now - started) / 24h).clamp(week_days, recent_days)
  this_week = feedings.filter(feeding => feeding.buried_at > now - 24h * week_days)
  buried = this_week.sum(feeding => feeding.amount else unknown_amount)
  has_trouble = bin.troubles.any(trouble => trouble.open is not none)
  advise(finished, days, bin.patches.sum(uneaten_part), buried, bin.range, has_trouble)
}

// The harm would be food that nobody measured making the worms look slower, or quicker.
pub proof fn ignores_unmeasured_food(bin: Bin, feedings: [Feeding], now: Moment) {
  spec measured = feedings.filter(feeding => feeding.amount is not none)
  claim same_pace(estimate(bin, feedings, now), estimate(bin, measured, now))
  claim if bin.range.most is none { estimate(bin, feedings, now) == estimate(bin, measured, now) }

  prove identical(counted(feedings, now), counted(measured, now))
}

// The harm would be food that was dug out counting as eaten, or its days counting against them.
pub proof fn ignores_food_taken_out(bin: Bin, feedings: [Feeding], now: Moment) {
  spec others = feedings.filter(feeding => feeding.sighting?.level != :taken_out)
  claim same_pace(estimate(bin, feedings, now), estimate(bin, others, now))

  prove identical(counted(feedings, now), counted(others, now))
}

spec fn same_pace(a: Appetite, b: Appetite) -> Bool {
  a.finished == b.finished
    and a.days == b.days
    and a.average == b.average
    and a.per_week == b.per_week
}

// The feedings that the average is taken over.
fn counted(feedings: [Feeding], now: Moment) -> List<Feeding> {
  feedings.filter(feeding => {
    feeding.amount is not none and feeding.finished_at() is some(time) and time > recent_since(now)
  })
}

fn uneaten_part(patch: Patch) -> Size {
  feeding = patch.feeding else return 0
  amount: Int = feeding.amount else unknown_amount
  match feeding.level() {
    :untouched => amount
    :partly_eaten => amount.ceil_div(2)
    :gone | :taken_out => 0
  }
}

fn advise(
  finished: Size,
  days: Int,
  uneaten: Size,
  buried: Size,
  range: Range,
  has_trouble: Bool = false,
) -> Appetite {
  require week_days <= days <= recent_days

  // The harm would be overfeeding. Beyond a token half cup, it never fills the bin with more than
  // the worms have really finished lately, or with more than the keeper's least if that's more.
  claim result.suggested == half_cup or result.suggested + uneaten <= max(finished, range.least)

  average = finished * week_days / days
  in_range = max(min(average, range.most else average), range.least)
  per_week = if has_trouble { in_range / 2 } else { in_range }
  allowance = range.most.map(most => Allowance { most, buried, left: max(most - buried, 0) })
  shortfall = max(per_week - uneaten, 0)
  room = min(shortfall, allowance?.left else shortfall)
  Appetite {
    finished,
    days,
    average,
    in_range,
    per_week,
    uneaten,
    allowance,
    room,
    suggested: room.clamp(half_cup, largest_amount),
  }
}
