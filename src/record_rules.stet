// What the diary and the filed feedings have to say about a change to the bin. Like bin_rules.stet,
// this shares no logic with the code that writes them.
import server/store
import ../share/corners { Corner, Look }
import ../share/cups { Amount, Scraps }
import ../share/events { Event, SavedEvent }
import ../share/signs { Sign }
import ./bin { Feeding, Pause, Sighting, SignReport }
import ./bin_rules { Change }
import ./state { CornerFeeding, Entry }

type Diary = store.Table<Text, Entry>
type Filed = store.Table<(Moment, Text), CornerFeeding>

// ## The diary

pub fn keeps_old_entries(before: Diary, after: Diary) -> Bool {
  after.all_old_rows(before, _ => false)
}

pub fn signs_entries(change: Change, before: Diary, after: Diary) -> Bool {
  after.all_new_values(before, entry => entry.author_id, id => id == change.user_id)
}

pub fn tells_truth(change: Change, before: Diary, after: Diary) -> Bool {
  after.all_changes(before, (_, _, added) => {
    added is some(entry) and entry.time == change.now and tells(change, entry.event)
  })
}

pub fn tells_once(change: Change, before: Diary, after: Diary) -> Bool {
  new_entries = after.total_change(before, _ => 1)
  new_entries == 1 or (new_entries == 0 and not needs_entry(change))
}

// Claims come and go without an entry.
fn needs_entry(change: Change) -> Bool {
  change.after.pause != change.before.pause
    or not leaves_feedings(change)
    or not leaves_range(change)
    or change.after.troubles != change.before.troubles
}

// Whether the event happened, and is all that happened, apart from claims.
fn tells(change: Change, saved: SavedEvent) -> Bool {
  // Neither of these is how anything is written today.
  if saved is :checked(_) | :fed_earlier(_, _, _, 0) { return false }

  event = saved.to_event()
  tells_of_feedings_and_pause(change, event)
    and tells_of_range(change, event)
    and Sign.all.all(sign => tells_of_sign(change, event, sign))
}

fn tells_of_sign(change: Change, event: Event, sign: Sign) -> Bool {
  (before, after) = (change.before.trouble(sign), change.after.trouble(sign))
  match event {
    :checked(_, signs) if signs[Int(sign)] => {
      after.open == SignReport { reporter_id: change.user_id, reported_at: change.now }
        and after.reports > before.reports
    }
    :cleared(cleared) if cleared == sign => {
      before.open is not none and after.open is none and after.reports == before.reports
    }
    else => after == before
  }
}

fn tells_of_range(change: Change, event: Event) -> Bool {
  :set_range(range) = event else return leaves_range(change)
  change.before.range != range
    and change.after.range == range
    and change.after.range_changes > change.before.range_changes
}

fn leaves_range(change: Change) -> Bool {
  change.after.range == change.before.range
    and change.after.range_changes == change.before.range_changes
}

fn tells_of_feedings_and_pause(change: Change, event: Event) -> Bool {
  Change { before, after, user_id, now } = change
  leaves_pause = after.pause == before.pause
  match event {
    :fed(corner, amount, scraps, days) => {
      leaves_pause and was_fed(change, corner, amount, scraps, now - 24h * days)
    }
    :checked(looks, _) => {
      leaves_pause and Corner.all.all(corner => was_seen(change, corner, looks[Int(corner)]))
    }
    :corrected(corner, amount) => {
      was = before.patch(corner).feeding else return false
      was.amount != amount
        and after.patch(corner).feeding == Feeding { ..was, amount }
        and leaves_feedings(change, but: corner)
        and leaves_pause
    }
    :paused(reason) => {
      before.pause is none
        and after.pause == Pause { keeper_id: user_id, since: now, reason }
        and leaves_feedings(change)
    }
    :resumed => before.pause is not none and after.pause is none and leaves_feedings(change)
    :set_range(_) | :cleared(_) => leaves_pause and leaves_feedings(change)
  }
}

fn leaves_feedings(change: Change, but: Corner? = none) -> Bool {
  Corner.all.all(corner => {
    corner == but or change.after.patch(corner).feeding == change.before.patch(corner).feeding
  })
}

fn was_fed(
  change: Change,
  corner: Corner,
  amount: Amount,
  scraps: Scraps,
  buried_at: Moment,
) -> Bool {
  feeding = change.after.patch(corner).feeding else return false
  feeding.number > (change.before.patch(corner).feeding?.number else 0)
    and feeding
      == Feeding { number: feeding.number, feeder_id: change.user_id, buried_at, amount, scraps }
    and leaves_feedings(change, but: corner)
}

// `reported` is none for a corner that was left out.
fn was_seen(change: Change, corner: Corner, reported: Look?) -> Bool {
  (before, after) = (change.before.patch(corner), change.after.patch(corner))
  Look { level, food } = reported else return after.feeding == before.feeding
  if before.is_open() and level is :gone { return after.feeding == before.feeding and food is none }

  sighting = Sighting { level, reporter_id: change.user_id, seen_at: change.now }
  if before.is_open() and level is :taken_out {
    was = before.feeding else return false
    return was.sighting?.level == :gone
      and after.feeding
        == Feeding { ..was, sighting: Sighting { ..sighting, gone_at: was.sighting?.seen_at } }
      and food is none
  }

  feeding = after.feeding else return false
  if feeding.sighting != sighting { return false }

  // A look can find food, but it can't feed a corner or change an amount.
  if before.feeding is some(was) and was.number == feeding.number {
    return feeding.amount == was.amount
      and if before.is_open() { food == :earlier } else { food is none }
  }

  feeding.number > (before.feeding?.number else 0)
    and feeding.was_found
    and feeding.amount is none
    and food == :new
}

// ## The filed feedings

pub fn keeps_filed_feedings(before: Filed, after: Filed) -> Bool {
  after.all_old_rows(before, _ => false)
}

// The suggested amount finds feedings by the time in their keys.
pub fn files_only_replaced(change: Change, before: Filed, after: Filed) -> Bool {
  after.all_changes(before, ((time, _), _, added) => {
    added is some(filed)
      and replaced_feeding(change, filed.corner) == filed.feeding
      and filed.feeding.ended_at() == time
  })
}

pub fn files_once(change: Change, before: Filed, after: Filed) -> Bool {
  Corner.all.all(corner => {
    added = after.total_change(before, filed => if filed.corner == corner { 1 } else { 0 })
    added == if replaced_feeding(change, corner) is none { 0 } else { 1 }
  })
}

// The feeding that this change takes out of a corner, as it was. That's what has to be filed.
fn replaced_feeding(change: Change, corner: Corner) -> Feeding? {
  was = try change.before.patch(corner).feeding
  if change.after.patch(corner).feeding?.number == was.number { none } else { was }
}
