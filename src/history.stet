// Every feeding so far, and how the worms have kept up.
import fields
import server/backend { Now, User }
import ../share/corners { Corner, Level }
import ../share/cups { Amount }
import ./account
import ./bin { Feeding }
import ./roles { Role }
import ./state { CornerFeeding, Housemate, State }

pub data HistoryRow {
  corner: Corner,
  number: Int,
  buried_at: Moment,
  feeder: Text,
  was_found: Bool,
  amount: Amount?,
  scraps: Text,
  level: Level?,     // none until someone has looked
  days_taken: Int?,  // to the nearest day, once it's gone or taken out
  may_correct: Bool,
}

pub HistoryRow is fields.Fields

export query feedings(user: User, db: State) -> List<HistoryRow> {
  claim succeeds == (user.role >= Role.housemate.rank())

  viewer = state.housemate(user)
  db.all_feedings(viewer).map((CornerFeeding { corner, feeding }) => HistoryRow {
    corner,
    number: feeding.number,
    buried_at: feeding.buried_at,
    feeder: account.name_of(db, feeding.feeder_id),
    was_found: feeding.was_found,
    amount: feeding.amount,
    scraps: feeding.scraps,
    level: feeding.sighting?.level,
    days_taken: feeding.ended_at().map(time => (time - feeding.buried_at + 12h) / 24h),
    may_correct: may_correct(db, viewer, corner, feeding),
  })
}

fn may_correct(db: State, viewer: Housemate, corner: Corner, feeding: Feeding) -> Bool {
  _ = db.feeding_to_correct(viewer, corner, feeding.number) catch _ { return false }
  true
}

// The half cups that went in, and that were seen gone, in seven days.
pub data Week { key weeks_ago: Int, buried: Int, finished: Int }

const week_count = 8
const week_length = 24h * 7

// The weeks are counted back from now, so that they need no time zone. The oldest comes first.
export query weeks(user: User, db: State, now: Now) -> List<Week> {
  claim succeeds == (user.role >= Role.housemate.rank())

  feedings = db.feedings_since(state.housemate(user), now - week_length * week_count)
  List.filled_by(week_count, i => add_up_week(feedings, week_count - 1 - i, now))
}

fn add_up_week(feedings: [Feeding], weeks_ago: Int, now: Moment) -> Week {
  var week = Week { weeks_ago, buried: 0, finished: 0 }
  for feeding in feedings {
    amount = feeding.amount else continue
    if (now - feeding.buried_at) / week_length == weeks_ago { week.buried += amount }
    if feeding.finished_at() is some(time) and (now - time) / week_length == weeks_ago {
      week.finished += amount
    }
  }

  week
}
