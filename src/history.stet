// Every feeding so far, and how the worms have kept up.
import fields
import server/backend { Now, User }
import ../share/corners { Corner, Level }
import ../share/cups { Amount }
import ./account
import ./bin { Meal }
import ./roles { Role }
import ./state { CornerMeal, Housemate, State }

pub data Feeding {
  corner: Corner,
  number: Int,
  buried_at: Moment,
  feeder: Text,
  was_found: Bool,
  amount: Amount?,
  scraps: Text,
  level: Level?,     // none until someone has looked
  days_taken: Int?,  // to the nearest day, once it's gone or taken out
  may_correct: Bool,
}

pub Feeding is fields.Fields

export query feedings(user: User, db: State) -> List<Feeding> {
  claim succeeds == (user.role >= Role.housemate.rank())

  viewer = state.housemate(user)
  db.all_meals(viewer).map((CornerMeal { corner, meal }) => Feeding {
    corner,
    number: meal.number,
    buried_at: meal.buried_at,
    feeder: account.name_of(db, meal.feeder_id),
    was_found: meal.was_found,
    amount: meal.amount,
    scraps: meal.scraps,
    level: meal.sighting?.level,
    days_taken: meal.ended_at().map(time => (time - meal.buried_at + 12h) / 24h),
    may_correct: may_correct(db, viewer, corner, meal),
  })
}

fn may_correct(db: State, viewer: Housemate, corner: Corner, meal: Meal) -> Bool {
  _ = db.meal_to_correct(viewer, corner, meal.number) catch _ { return false }
  true
}

// The half cups that went in, and that were seen gone, in seven days.
pub data Week { key weeks_ago: Int, buried: Int, finished: Int }

const week_count = 8
const week_length = 24h * 7

// The weeks are counted back from now, so that they need no time zone. The oldest comes first.
export query weeks(user: User, db: State, now: Now) -> List<Week> {
  claim succeeds == (user.role >= Role.housemate.rank())

  meals = db.meals_since(state.housemate(user), now - week_length * week_count)
  List.filled_by(week_count, i => add_up_week(meals, week_count - 1 - i, now))
}

fn add_up_week(meals: [Meal], weeks_ago: Int, now: Moment) -> Week {
  var week = Week { weeks_ago, buried: 0, finished: 0 }
  for meal in meals {
    amount = meal.amount else continue
    if (now - meal.buried_at) / week_length == weeks_ago { week.buried += amount }
    if meal.finished_at() is some(time) and (now - time) / week_length == weeks_ago {
      week.finished += amount
    }
  }

  week
}
