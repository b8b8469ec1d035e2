// How much to suggest. The aim is to keep one week's food in the bin, so the amount grows when the
// worms are quick, and shrinks when they're slow. Every amount here is in half cups.
import ../share/cups { Amount, half_cup, largest_amount, one_cup }
import ./bin { Bin, Meal, Patch }

const week_days = 7
const recent_days = 21

// With no history to go by, the worms still need something.
const least_per_week = one_cup

// What food counts as while it's in the bin, if nobody recorded its size.
const unknown_amount = one_cup

pub data Appetite {
  finished: Int,  // what has been seen gone recently
  days: Int,      // how long that took
  per_week: Int,
  uneaten: Int,
  room: Int,
  suggested: Amount,
}

// Only the meals that were finished after this have any effect.
pub fn recent_since(now: Moment) -> Moment { now - 24h * recent_days }

// The rule in NOTES.md, with its own numbers.
pub spec fn is_right(appetite: Appetite, bin: Bin, meals: [Meal], now: Moment) -> Bool {
  recent = meals.filter(meal => {
    meal.amount is not none and meal.finished_at() is some(time) and time > now - 24h * 21
  })

  first_burial = recent.map(meal => meal.buried_at).min() else now
  appetite.finished == recent.sum(meal => meal.amount else 0)
    and appetite.days == min(max((now - first_burial) / 24h, 7), 21)
    and appetite.per_week == max(appetite.finished * 7 / appetite.days, 2)
    and appetite.uneaten == bin.patches.sum(patch => left_of(patch.meal))
    and appetite.room == max(appetite.per_week - appetite.uneaten, 0)
    and appetite.suggested == min(max(appetite.room, 1), 40)
}

spec fn left_of(last_meal: Meal?) -> Int {
  meal = last_meal else return 0
  buried: Int = meal.amount else 2
  match meal.sighting?.level {
    some(:gone) => 0
    some(:partly_eaten) => (buried + 1) / 2
    else => buried
  }
}

pub fn estimate(bin: Bin, meals: [Meal], now: Moment) -> Appetite {
  claim is_right(result, bin, meals, now)

  recent = counted(meals, now)
  finished = recent.sum(meal => meal.amount else 0)
  started = recent.map(meal => meal.buried_at).min() else now
  days = ((now - started) / 24h).clamp(week_days, recent_days)
  advise(finished, days, bin.patches.sum(uneaten_part))
}

// The harm would be food that nobody measured making the worms look slower, or quicker.
pub proof fn ignores_unmeasured_food(bin: Bin, meals: [Meal], now: Moment) {
  spec measured = meals.filter(meal => meal.amount is not none)
  claim estimate(bin, meals, now) == estimate(bin, measured, now)

  prove identical(counted(meals, now), counted(measured, now))
}

// The meals that the average is taken over.
fn counted(meals: [Meal], now: Moment) -> List<Meal> {
  meals.filter(meal => {
    meal.amount is not none and meal.finished_at() is some(time) and time > recent_since(now)
  })
}

fn uneaten_part(patch: Patch) -> Size {
  meal = patch.meal else return 0
  amount: Int = meal.amount else unknown_amount
  match meal.level() {
    :untouched => amount
    :partly_eaten => amount.ceil_div(2)
    :gone => 0
  }
}

fn advise(finished: Size, days: Int, uneaten: Size) -> Appetite {
  require week_days <= days <= recent_days

  // It tops the bin up to a week's food, as far as one feeding can.
  spec weeks_food = max(finished * 7 / days, one_cup)
  claim result.suggested == min(max(weeks_food - uneaten, half_cup), largest_amount)

  // The harm would be overfeeding. Beyond a token half cup, it never fills the bin with more than
  // the worms have really finished lately, or with more than one cup if that's next to nothing.
  claim result.suggested == half_cup or result.suggested + uneaten <= max(finished, one_cup)

  per_week = max(finished * week_days / days, least_per_week)
  room = max(per_week - uneaten, 0)
  Appetite {
    finished,
    days,
    per_week,
    uneaten,
    room,
    suggested: room.clamp(half_cup, largest_amount),
  }
}
