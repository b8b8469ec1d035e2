// Claiming a corner, and recording what was buried in it.
import calls { Edit }
import server/backend { Tx }
import ../share/corners { Corner }
import ../share/cups { Amount }
import ./bin { Scraps }
import ./state { State }

export mutation claim_corner(edit db: State, edit tx: Tx, corner: Corner) {
  actor = state.acting_housemate(tx)
  var bin = copy db.bin_for(actor)
  bin.hold(corner, actor.id, tx.now)
  db.save_bin(actor, edit tx, bin)
}

// This does nothing if the corner isn't the caller's any more.
export mutation release_corner(edit db: State, edit tx: Tx, corner: Corner) {
  actor = state.acting_housemate(tx)
  var bin = copy db.bin_for(actor)
  bin.release(corner, actor.id)
  db.save_bin(actor, edit tx, bin)
}

export mutation record(
  edit db: State,
  edit tx: Tx,
  corner: Corner,
  amount: Amount,
  scraps: Scraps,
) {
  actor = state.acting_housemate(tx)
  var bin = copy db.bin_for(actor)
  bin.feed(corner, actor.id, tx.now, amount, scraps)
  db.save_bin(actor, edit tx, bin)
  db.add_to_diary(actor, edit tx, :fed(corner, amount, scraps))
}

// `number` says which of the corner's meals is meant. Only its last can be corrected.
export mutation correct_amount(
  edit db: State,
  edit tx: Tx,
  corner: Corner,
  number: Int,
  change: Edit<Amount?>,
) -> Amount? {
  actor = state.acting_housemate(tx)
  var meal = db.meal_to_correct(actor, corner, number)
  amount = change.over(meal.amount)
  if amount == meal.amount { return amount }

  meal.amount = amount
  var bin = copy db.bin_for(actor)
  bin.patches[Int(corner)].meal = meal
  db.save_bin(actor, edit tx, bin)
  db.add_to_diary(actor, edit tx, :corrected(corner, amount))
  amount
}
