// Reporting what's under the lid.
import server/backend { Tx }
import ../share/signs { no_signs, Signs }
import ./lid_check { Findings }
import ./lid_check_claims {
  has_corners_as_reported, has_signs_as_reported, is_acceptable_check, keeps_unseen_reports,
  leaves_taken_food_uneaten, never_guesses_which_food, only_says_uneaten, reopens_only_when_told,
}
import ./roles { Role }
import ./state { State }

export mutation report(edit db: State, edit tx: Tx, findings: Findings, signs: Signs = no_signs) {
  spec was = (old db).saved_bin()
  spec is_housemate = old tx.role >= Role.housemate.rank()

  // When it's refused, and that nothing changes then.
  claim succeeds
    == (is_housemate and is_acceptable_check(was, findings, signs, old tx.user_id, old tx.now))
  claim if fails { db.saved_bin() == was }

  // What it does.
  claim if succeeds {
    has_corners_as_reported(was, db.saved_bin(), findings, tx.user_id, tx.now)
  }

  claim if succeeds {
    has_signs_as_reported(was, db.saved_bin(), signs, tx.user_id, tx.now)
  }

  claim db.saved_bin().pause == was.pause and db.saved_bin().range == was.range

  // The harms that it's kept from, even if one of the rules above is mistaken.
  claim reopens_only_when_told(was, db.saved_bin(), findings)
  claim keeps_unseen_reports(was, db.saved_bin(), findings)
  claim never_guesses_which_food(was, db.saved_bin(), findings)
  claim if succeeds { leaves_taken_food_uneaten(db.saved_bin(), findings) }
  claim if is_housemate and only_says_uneaten(was, findings) { succeeds }

  actor = state.acting_housemate(tx)
  var bin = copy db.bin_for(actor)
  looks = lid_check.apply(edit bin, findings, signs, actor.id, tx.now)
  db.save_bin(actor, edit tx, bin)
  db.add_to_diary(actor, edit tx, :checked(looks, signs))
}
