// What only a keeper sees and does.
import calls { Edit, Seen }
import json { Json }
import server/backend { Now, Tx, User }
import ../share/corners { Corner }
import ../share/cups { Range }
import ../share/pauses { Reason }
import ../share/signs { Sign }
import ./bin { Bin, Pause }
import ./board { ShownFeeding, ShownPause, ShownTrouble }
import ./board_claims { are_true_troubles }
import ./roles { Role }
import ./state { State }
import ./watch { Days, Limits, Watch }

pub data WatchedCorner { key corner: Corner, feeding: ShownFeeding, watch: Watch }
pub WatchedCorner is Json { feeding as "meal" }

pub data ShownLimits { lingering_days: Days, unchecked_days: Days }

fn ShownLimits.new(limits: Limits) -> ShownLimits {
  ShownLimits { lingering_days: limits.lingering_days, unchecked_days: limits.unchecked_days }
}

pub data ShownRange { range: Range, changes: Int }

fn ShownRange.new(bin: Bin) -> ShownRange {
  ShownRange { range: bin.range, changes: bin.range_changes }
}

// `corners` has those with food in them, oldest first.
pub data Overview {
  corners: List<WatchedCorner>,
  limits: ShownLimits,
  range: ShownRange,
  pause: ShownPause?,
  troubles: List<ShownTrouble>,
}

spec fn is_rightly_flagged(listed: WatchedCorner, db: State, now: Moment) -> Bool {
  feeding = db.saved_bin().patch(listed.corner).feeding else return false
  (limits, last_seen) = (db.saved_limits(), feeding.sighting?.seen_at else feeding.buried_at)
  listed.watch.is_lingering == (now - feeding.buried_at >= 24h * limits.lingering_days)
    and listed.watch.is_unchecked == (now - last_seen >= 24h * limits.unchecked_days)
}

export query overview(user: User, db: State, now: Now) -> Overview {
  claim succeeds == (user.role >= Role.keeper.rank())
  claim if succeeds {
    every corner: Corner {
      result.corners.any(listed => listed.corner == corner)
        != db.saved_bin().patch(corner).is_open()
    }
  }

  claim if succeeds {
    result.corners.all(listed => is_rightly_flagged(listed, db, now))
  }

  claim if succeeds { are_true_troubles(result.troubles, db) }

  keeper = state.keeper(user)
  (bin, limits) = (db.bin_for(keeper.housemate), db.limits_for(keeper))
  var corners = List<WatchedCorner>()
  for corner in Corner.all {
    feeding = bin.patch(corner).feeding else continue
    if not feeding.level().has_food() { continue }
    shown = board.shown_feeding(db, feeding, now)
    corners.push(WatchedCorner {
      corner,
      feeding: shown,
      watch: watch.assess(feeding, limits, now),
    })
  }

  corners.sort_by(watched => watched.feeding.buried_at)
  pause = bin.pause.map(current => board.shown_pause(db, current))
  troubles = board.shown_troubles(db, bin)
  Overview { corners, limits: ShownLimits(limits), range: ShownRange(bin), pause, troubles }
}

// This is none if the edit began from other limits.
spec fn edited(limits: Limits, change: Edit<ShownLimits>) -> Limits? {
  saved = ShownLimits {
    lingering_days: limits.lingering_days,
    unchecked_days: limits.unchecked_days,
  }

  typed = change.over(saved) catch _ { return none }
  Limits { lingering_days: typed.lingering_days, unchecked_days: typed.unchecked_days }
}

export mutation set_limits(edit db: State, edit tx: Tx, change: Edit<ShownLimits>) -> ShownLimits {
  claim db.saved_bin() == (old db).saved_bin()

  // It saves what was typed, for a keeper who saw the present limits.
  spec typed = edited((old db).saved_limits(), change)
  claim succeeds == (old tx.role >= Role.keeper.rank() and typed is not none)
  claim if succeeds { db.saved_limits() == typed }

  keeper = state.acting_keeper(tx)
  ShownLimits { lingering_days, unchecked_days } = change.over(ShownLimits(db.limits_for(keeper)))
  db.save_limits(keeper, Limits { lingering_days, unchecked_days })
  ShownLimits(db.limits_for(keeper))
}

// This is none if the range has been changed since the edit began.
spec fn edited_range(bin: Bin, change: Edit<ShownRange>) -> Range? {
  saved = ShownRange { range: bin.range, changes: bin.range_changes }
  typed = change.over(saved) catch _ { return none }
  typed.range
}

export mutation set_range(edit db: State, edit tx: Tx, change: Edit<ShownRange>) -> ShownRange {
  spec was = (old db).saved_bin()
  claim db.saved_bin()
    == Bin { ..was, range: db.saved_bin().range, range_changes: db.saved_bin().range_changes }

  // It saves what was typed, for a keeper who saw the latest change.
  spec typed = edited_range(was, change)
  claim succeeds == (old tx.role >= Role.keeper.rank() and typed is not none)
  claim if succeeds { db.saved_bin().range == typed }

  keeper = state.acting_keeper(tx).housemate
  var bin = copy db.bin_for(keeper)
  range = change.over(ShownRange(bin)).range
  if range == bin.range { return ShownRange(bin) }

  bin.range = range
  bin.range_changes += 1
  db.save_bin(keeper, edit tx, bin)
  db.add_to_diary(keeper, edit tx, :set_range(range))
  ShownRange(db.bin_for(keeper))
}

spec fn changes_only_pause_and_claims(before: Bin, after: Bin) -> Bool {
  after.range == before.range
    and after.troubles == before.troubles
    and (every corner: Corner { after.patch(corner).feeding == before.patch(corner).feeding })
}

export mutation call_pause(edit db: State, edit tx: Tx, reason: Reason) {
  claim changes_only_pause_and_claims((old db).saved_bin(), db.saved_bin())
  claim succeeds == (old tx.role >= Role.keeper.rank() and (old db).saved_bin().pause is none)
  claim if succeeds {
    db.saved_bin().pause == Pause { keeper_id: tx.user_id, since: tx.now, reason }
  }

  keeper = state.acting_keeper(tx).housemate
  var bin = copy db.bin_for(keeper)
  bin.call_pause(keeper.id, tx.now, reason)
  db.save_bin(keeper, edit tx, bin)
  db.add_to_diary(keeper, edit tx, :paused(reason))
}

// `seen` keeps a screen that's out of date from lifting a newer pause.
export mutation lift_pause(edit db: State, edit tx: Tx, seen: Seen<ShownPause>) {
  claim changes_only_pause_and_claims((old db).saved_bin(), db.saved_bin())
  claim if succeeds { db.saved_bin().pause is none }
  claim if (old db).saved_bin().pause is some(pause) {
    succeeds
      == (old tx.role >= Role.keeper.rank() and seen.value == board.shown_pause(old db, pause))
  }

  keeper = state.acting_keeper(tx).housemate
  var bin = copy db.bin_for(keeper)
  pause = bin.pause else return
  seen.check_unchanged(board.shown_pause(db, pause))
  bin.pause = none
  db.save_bin(keeper, edit tx, bin)
  db.add_to_diary(keeper, edit tx, :resumed)
}

// Which report of a sign a keeper was shown, by the count of its reports at the time.
pub data ReportNumber { sign: Sign, reports: Int }

export mutation clear_sign(edit db: State, edit tx: Tx, seen: Seen<ReportNumber>) {
  spec was = (old db).saved_bin()
  claim db.saved_bin() == Bin { ..was, troubles: db.saved_bin().troubles }
  claim if succeeds { db.saved_bin().trouble(seen.value.sign).open is none }
  claim succeeds
    == (old tx.role >= Role.keeper.rank()
      and was.trouble(seen.value.sign).open is not none
      and was.trouble(seen.value.sign).reports == seen.value.reports)

  // The harm would be a report that's wiped out before any keeper has seen it.
  claim every sign: Sign {
    db.saved_bin().trouble(sign) == was.trouble(sign)
      or seen.value == ReportNumber { sign, reports: was.trouble(sign).reports }
  }

  keeper = state.acting_keeper(tx).housemate
  var bin = copy db.bin_for(keeper)
  sign = seen.value.sign
  if bin.trouble(sign).open is none { fail calls.invalid("That sign isn't open any more.") }
  seen.check_unchanged(
    ReportNumber { sign, reports: bin.trouble(sign).reports },
    message: "That sign has been reported again since you looked.",
  )

  bin.troubles[Int(sign)].open = none
  db.save_bin(keeper, edit tx, bin)
  db.add_to_diary(keeper, edit tx, :cleared(sign))
}
