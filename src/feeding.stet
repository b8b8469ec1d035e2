// Claiming a corner, and recording what was buried in it.
import calls { Edit }
import server/backend { Tx }
import ../share/burial { DaysAgo, just_now }
import ../share/corners { Corner }
import ../share/cups { Amount, Scraps }
import ./bin { Bin, Claim, Feeding }
import ./roles { Role }
import ./state { State }

// State's rules would all hold if every call were refused, so the claims here say when one isn't.
spec fn may_use(db: State, tx: Tx, corner: Corner) -> Bool {
  patch = db.saved_bin().patch(corner)
  tx.role >= Role.housemate.rank()
    and db.saved_bin().pause is none
    and patch.is_open()
    and not patch.is_held_by_another(tx.user_id, tx.now)
}

spec fn changes_only(corner: Corner, before: Bin, after: Bin) -> Bool {
  after.pause == before.pause
    and after.range == before.range
    and after.troubles == before.troubles
    and (every other: Corner { other == corner or after.patch(other) == before.patch(other) })
}

// Even a lapsed claim matters, since it's what reminds its holder to record their feeding.
spec fn keeps_others_claims(user_id: Str, before: Bin, after: Bin, but: Corner?) -> Bool {
  every corner: Corner {
    corner == but
      or before.patch(corner).claim?.holder_id == user_id
      or after.patch(corner).claim == before.patch(corner).claim
  }
}

export mutation claim_corner(edit db: State, edit tx: Tx, corner: Corner) {
  claim keeps_others_claims(old tx.user_id, (old db).saved_bin(), db.saved_bin(), corner)
  claim succeeds == may_use(old db, old tx, corner)
  claim if succeeds {
    db.saved_bin().patch(corner).claim == Claim { holder_id: tx.user_id, until: tx.now + 30m }
  }

  // It drops its caller's overruled claims, and nobody else's.
  claim if succeeds {
    every other: Corner {
      db.saved_bin().patch(other).overruled
        == (old db).saved_bin().patch(other).overruled.filter(held => held.holder_id != tx.user_id)
    }
  }

  actor = state.acting_housemate(tx)
  var bin = copy db.bin_for(actor)
  bin.claim_corner(corner, actor.id, tx.now)
  db.save_bin(actor, edit tx, bin)
}

// This does nothing if the corner isn't the caller's any more.
export mutation release_corner(edit db: State, edit tx: Tx, corner: Corner) {
  claim changes_only(corner, (old db).saved_bin(), db.saved_bin())
  claim keeps_others_claims(old tx.user_id, (old db).saved_bin(), db.saved_bin(), none)
  claim succeeds == (old tx.role >= Role.housemate.rank())
  claim if succeeds { db.saved_bin().patch(corner).claim?.holder_id != tx.user_id }

  actor = state.acting_housemate(tx)
  var bin = copy db.bin_for(actor)
  bin.release(corner, actor.id)
  db.save_bin(actor, edit tx, bin)
}

spec fn could_be_fed_at(db: State, corner: Corner, time: Moment) -> Bool {
  not db.had_pause_at(time)
    and (db.saved_bin().patch(corner).feeding?.sighting is not some(last)
      or (last.gone_at else last.seen_at) <= time)
}

export mutation record(
  edit db: State,
  edit tx: Tx,
  corner: Corner,
  amount: Amount,
  scraps: Scraps,
  days_ago: DaysAgo = just_now,
) {
  spec buried_at = old tx.now - 24h * days_ago
  claim changes_only(corner, (old db).saved_bin(), db.saved_bin())
  claim succeeds
    == (may_use(old db, old tx, corner)
      and (days_ago == 0 or could_be_fed_at(old db, corner, buried_at)))
  claim if succeeds {
    db.saved_bin().patch(corner).feeding is some(feeding)
      and feeding
        == Feeding { number: feeding.number, feeder_id: tx.user_id, buried_at, amount, scraps }
      and db.saved_bin().patch(corner).overruled.is_empty()
  }

  actor = state.acting_housemate(tx)
  var bin = copy db.bin_for(actor)
  bin.feed(
    corner,
    actor.id,
    tx.now,
    amount,
    scraps,
    days_ago,
    time => db.was_paused_for(actor, time),
  )
  db.save_bin(actor, edit tx, bin)
  db.add_to_diary(actor, edit tx, :fed(corner, amount, scraps, days_ago))
}

// This is none if the edit began from another amount.
spec fn corrected(feeding: Feeding, change: Edit<Amount?>) -> Feeding? {
  amount = change.over(feeding.amount) catch _ { return none }
  Feeding { ..feeding, amount }
}

// `number` says which of the corner's feedings is meant. Only its last can be corrected.
export mutation correct_amount(
  edit db: State,
  edit tx: Tx,
  corner: Corner,
  number: Int,
  change: Edit<Amount?>,
) -> Amount? {
  claim changes_only(corner, (old db).saved_bin(), db.saved_bin())
  claim if succeeds {
    (old db).saved_bin().patch(corner).feeding is some(was)
      and was.number == number
      and db.saved_bin().patch(corner).feeding == Feeding { ..was, amount: result }
  }

  // It saves what was typed, for the feeder or a keeper who saw the present amount.
  claim if (old db).saved_bin().patch(corner).feeding is some(was) {
    is_allowed = old tx.role >= Role.keeper.rank()
      or (old tx.role >= Role.housemate.rank() and was.feeder_id == old tx.user_id)
    match corrected(was, change) {
      some(typed) => succeeds == (is_allowed and was.number == number)
        and (if succeeds { db.saved_bin().patch(corner).feeding == typed })
      none => fails
    }
  }

  actor = state.acting_housemate(tx)
  var feeding = db.feeding_to_correct(actor, corner, number)
  amount = change.over(feeding.amount)
  if amount == feeding.amount { return amount }

  feeding.amount = amount
  var bin = copy db.bin_for(actor)
  bin.patches[Int(corner)].feeding = feeding
  db.save_bin(actor, edit tx, bin)
  db.add_to_diary(actor, edit tx, :corrected(corner, amount))
  amount
}
