// Who has done what to the bin.
import server/backend { User }
import ../share/events { SavedEvent }
import ./account
import ./roles { Role }
import ./state { State }

pub data ShownEntry { key id: Text, author: Text, time: Moment, event: SavedEvent }

// `next` is what to pass as `before` for the following page, if there is one.
pub data DiaryPage { entries: List<ShownEntry>, next: Text? }

const page_size = 30
const latest_size = 5

export query page(user: User, db: State, before: Text?) -> DiaryPage {
  claim if succeeds { user.role >= Role.housemate.rank() }

  newest_first(user, db, before else "", page_size)
}

export query latest(user: User, db: State) -> List<ShownEntry> {
  claim if succeeds { user.role >= Role.housemate.rank() }

  newest_first(user, db, "", latest_size).entries
}

fn newest_first(user: User, db: State, cursor: Str, size: Int) -> DiaryPage {
  entries = db.diary_for(state.housemate(user)).all().reversed()
  found = entries.page(cursor, size, (id, entry) => ShownEntry {
    id,
    author: account.name_of(db, entry.author_id),
    time: entry.time,
    event: entry.event,
  })

  DiaryPage { entries: found.items, next: found.next }
}
