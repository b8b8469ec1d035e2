// Reporting what's under the lid.
import server/backend { Tx }
import ./lid_check { Findings }
import ./state { State }

export mutation report(edit db: State, edit tx: Tx, findings: Findings) {
  actor = state.acting_housemate(tx)
  var bin = copy db.bin_for(actor)
  lid_check.apply(edit bin, findings, actor.id, tx.now)
  db.save_bin(actor, edit tx, bin)
  [a, b, c, d] = findings
  db.add_to_diary(actor, edit tx, :checked([a?.level, b?.level, c?.level, d?.level]))
}
