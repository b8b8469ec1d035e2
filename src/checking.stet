// Reporting what's under the lid.
import server/backend { Tx }
import ../share/corners { Corner }
import ../share/signs { no_signs, Sign, Signs }
import ./bin { Feeding, Patch, Sighting, SignReport }
import ./lid_check { Finding, Findings }
import ./roles { Role }
import ./state { State }

// Whether this is up to date, and says that the corner's last feeding wasn't eaten.
spec fn says_uneaten(finding: Finding, patch: Patch) -> Bool {
  feeding = patch.feeding else return false
  finding.closings == patch.closings
    and finding.last_report_at == feeding.sighting?.seen_at
    and match finding.level {
      :untouched | :partly_eaten => finding.food == :earlier
      :taken_out => feeding.sighting?.level != :taken_out
      :gone => false
    }
}

export mutation report(edit db: State, edit tx: Tx, findings: Findings, signs: Signs = no_signs) {
  spec was = (old db).saved_bin()

  // The harm would be a corner that reopens though the caller didn't say that this food is gone,
  // or was taken out.
  claim every corner: Corner {
    if not was.patch(corner).is_open() and db.saved_bin().patch(corner).is_open() {
      findings[Int(corner)] is some(finding)
        and finding.level is :gone | :taken_out
        and finding.closings == was.patch(corner).closings
    }
  }

  // Another would be an older look that overturns a newer one. Only someone who knew of a corner's
  // latest report can change what it says.
  claim every corner: Corner {
    if was.patch(corner).feeding?.sighting is some(latest)
        and findings[Int(corner)]?.last_report_at != latest.seen_at {
      db.saved_bin().patch(corner).feeding?.sighting?.level == latest.level
    }
  }

  claim db.saved_bin().pause == was.pause and db.saved_bin().range == was.range

  // Each sign that's named is open, under this report. The others are left alone.
  claim if succeeds {
    every sign: Sign {
      if signs[Int(sign)] {
        db.saved_bin().trouble(sign).open
            == SignReport { reporter_id: tx.user_id, reported_at: tx.now }
          and db.saved_bin().trouble(sign).reports > was.trouble(sign).reports
      } else {
        db.saved_bin().trouble(sign) == was.trouble(sign)
      }
    }
  }

  // Each corner ends up as it was reported, and one that was left out is left alone. So is an
  // open one that's reported gone, which keeps food that was taken out from counting as eaten.
  claim if succeeds {
    every corner: Corner {
      match findings[Int(corner)] {
        some(finding) if finding.level is :gone and was.patch(corner).is_open() =>
          db.saved_bin().patch(corner) == was.patch(corner)
        some(finding) => (db.saved_bin().patch(corner).feeding?.level() else :gone) == finding.level
        none => db.saved_bin().patch(corner) == was.patch(corner)
      }
    }
  }

  // Another would be a guess at which food is in an open corner. A feeding that ended comes back
  // only if the caller says that it's the one, and is replaced only if they say that it isn't.
  claim every corner: Corner {
    if was.patch(corner).feeding is some(last)
        and last.ended_at() is not none
        and db.saved_bin().patch(corner).feeding != last
        and findings[Int(corner)]?.level != :taken_out {
      findings[Int(corner)]?.food
        == if db.saved_bin().patch(corner).feeding?.number == last.number { :earlier } else { :new }
    }
  }

  // Taking out what was reported gone only changes its latest report. The corner keeps its turn,
  // its claim and the time when it reopened.
  claim every corner: Corner {
    if succeeds
        and findings[Int(corner)]?.level == :taken_out
        and was.patch(corner).feeding is some(last)
        and last.ended_at() is not none {
      gone_at = last.sighting?.seen_at
      sighting = Sighting { level: :taken_out, reporter_id: tx.user_id, seen_at: tx.now, gone_at }
      db.saved_bin().patch(corner)
        == Patch { ..was.patch(corner), feeding: Feeding { ..last, sighting } }
    }
  }

  // The earlier food is back as it was buried, and isn't finished. New food is dated now, and has
  // no size. By State.rules, the feeding that it replaces is filed as it was.
  claim every corner: Corner {
    if was.patch(corner).is_open() and not db.saved_bin().patch(corner).is_open() {
      db.saved_bin().patch(corner).feeding is some(feeding)
        and feeding.ended_at() is none
        and (if was.patch(corner).feeding is some(last)
            and findings[Int(corner)]?.food == :earlier {
              feeding == Feeding { ..last, sighting: feeding.sighting }
            } else {
              feeding.was_found and feeding.amount is none and feeding.buried_at == tx.now
            })
    }
  }

  // A corner that closes loses its claim. If that's for the earlier food, it's kept as
  // overruled, and those last until there's new food.
  claim every corner: Corner {
    (before, after) = (was.patch(corner), db.saved_bin().patch(corner))
    has_closed = before.is_open() and not after.is_open()
    after.claim == (if has_closed { none } else { before.claim })
      and (if after.feeding?.number != before.feeding?.number {
        after.overruled.is_empty()
      } else if has_closed and before.claim is some(held) {
        after.overruled == before.overruled + [held]
      } else {
        after.overruled == before.overruled
      })
  }

  // Another would be a mistaken "gone" that can't be taken back. Whoever is up to date can always
  // say that the earlier food is still there, or was taken out, whatever has been claimed or
  // paused.
  claim if old tx.role >= Role.housemate.rank()
      and (any corner: Corner { findings[Int(corner)] is not none })
      and (every corner: Corner {
        findings[Int(corner)] is not some(finding) or says_uneaten(finding, was.patch(corner))
      }) {
    succeeds
  }

  // Another would be food that counts as eaten, though this check said that it was taken out.
  claim every corner: Corner {
    if succeeds and findings[Int(corner)]?.level == :taken_out {
      db.saved_bin().patch(corner).feeding is some(feeding) and feeding.finished_at() is none
    }
  }

  // A housemate's check is only refused if it's empty, was made before its corner last closed,
  // disagrees with a report that they hadn't seen, finds new food in a corner that someone else
  // holds, takes out food that was never there or is out already, or doesn't say which food is in
  // an open corner that has had a feeding.
  claim succeeds
    == (old tx.role >= Role.housemate.rank()
      and (signs != no_signs or (any corner: Corner { findings[Int(corner)] is not none }))
      and (every corner: Corner {
        if findings[Int(corner)] is some(finding) {
          finding.closings == was.patch(corner).closings
            and (was.patch(corner).feeding?.sighting is not some(latest)
              or finding.last_report_at == latest.seen_at
              or finding.level == latest.level)
            and (finding.level is :gone
              or not was.patch(corner).is_open()
              or (finding.level is :taken_out
                and was.patch(corner).feeding?.sighting?.level == :gone)
              or (finding.level is not :taken_out
                and (was.patch(corner).feeding is none or finding.food is not none)
                and ((was.patch(corner).feeding is not none and finding.food == :earlier)
                  or not was.patch(corner).is_held_by_another(old tx.user_id, old tx.now))))
        }
      }))

  actor = state.acting_housemate(tx)
  var bin = copy db.bin_for(actor)
  looks = lid_check.apply(edit bin, findings, signs, actor.id, tx.now)
  db.save_bin(actor, edit tx, bin)
  db.add_to_diary(actor, edit tx, :checked(looks, signs))
}
