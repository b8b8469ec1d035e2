// When a lid check is refused, what it does, and what it must never do. `checking.report` claims
// these, and they share no logic with lid_check.stet.
import ../share/corners { Corner }
import ../share/signs { no_signs, Sign, Signs }
import ./bin { Bin, Feeding, Patch, Sighting, SignReport }
import ./lid_check { Finding, Findings }

// ## When it's refused

// A check has to say something, and every corner in it has to be acceptable.
pub spec fn is_acceptable_check(
  bin: Bin,
  findings: Findings,
  signs: Signs,
  reporter_id: Str,
  now: Moment,
) -> Bool {
  (signs != no_signs or (any corner: Corner { findings[Int(corner)] is not none }))
    and (every corner: Corner {
      findings[Int(corner)] is not some(finding)
        or is_acceptable(finding, bin.patch(corner), reporter_id, now)
    })
}

pub spec fn is_acceptable(finding: Finding, patch: Patch, reporter_id: Str, now: Moment) -> Bool {
  has_closed_since = finding.closings != patch.closings
  contradicts_unseen_report = patch.feeding?.sighting is some(latest)
    and finding.last_report_at != latest.seen_at
    and finding.level != latest.level
  if has_closed_since or contradicts_unseen_report { return false }
  if not patch.is_open() { return true }

  match finding.level {
    :gone => true
    :taken_out => patch.feeding?.sighting?.level == :gone
    :untouched | :partly_eaten if names_earlier_food(finding, patch) => true
    :untouched | :partly_eaten => {
      (patch.feeding is none or finding.food == :new)
        and not patch.is_held_by_another(reporter_id, now)
    }
  }
}

spec fn names_earlier_food(finding: Finding, patch: Patch) -> Bool {
  patch.feeding is not none and finding.food == :earlier
}

// ## What it does

// A corner that was left out is left alone.
pub spec fn has_corners_as_reported(
  was: Bin,
  bin: Bin,
  findings: Findings,
  reporter_id: Str,
  now: Moment,
) -> Bool {
  every corner: Corner {
    match findings[Int(corner)] {
      some(finding) =>
        is_as_reported(was.patch(corner), bin.patch(corner), finding, reporter_id, now)
      none => bin.patch(corner) == was.patch(corner)
    }
  }
}

// This has the same cases as `is_acceptable`.
spec fn is_as_reported(
  before: Patch,
  after: Patch,
  finding: Finding,
  reporter_id: Str,
  now: Moment,
) -> Bool {
  sighting = Sighting { level: finding.level, reporter_id, seen_at: now }
  if not before.is_open() { return has_only_new_sighting(before, after, sighting) }

  match finding.level {
    // So food that was taken out stays that way.
    :gone => after == before

    // The corner keeps its turn, its claim and the time when it reopened.
    :taken_out => {
      gone_at = before.feeding?.sighting?.seen_at
      has_only_new_sighting(before, after, Sighting { ..sighting, gone_at })
    }
    :untouched | :partly_eaten if names_earlier_food(finding, before) =>
      has_earlier_food_back(before, after, sighting)
    :untouched | :partly_eaten => has_new_food(before, after, sighting)
  }
}

spec fn has_only_new_sighting(before: Patch, after: Patch, sighting: Sighting) -> Bool {
  before.feeding is some(last)
    and after == Patch { ..before, feeding: Feeding { ..last, sighting } }
}

// It's back as it was buried, and isn't finished. Any claim on its corner is overruled.
spec fn has_earlier_food_back(before: Patch, after: Patch, sighting: Sighting) -> Bool {
  before.feeding is some(last)
    and after.feeding == Feeding { ..last, sighting }
    and after.feeding?.ended_at() is none
    and after.claim is none
    and (if before.claim is some(held) {
      after.overruled == before.overruled + [held]
    } else {
      after.overruled == before.overruled
    })
}

// It has no size, and is dated now. By State.rules, the feeding that it replaces is filed as it
// was.
spec fn has_new_food(before: Patch, after: Patch, sighting: Sighting) -> Bool {
  after.feeding is some(found)
    and found.number != before.feeding?.number
    and found.was_found
    and found.amount is none
    and found.buried_at == sighting.seen_at
    and found.sighting == sighting
    and found.ended_at() is none
    and after.claim is none
    and after.overruled.is_empty()
}

// Each sign that's named is open, under this report. The others are left alone.
pub spec fn has_signs_as_reported(
  was: Bin,
  bin: Bin,
  signs: Signs,
  reporter_id: Str,
  now: Moment,
) -> Bool {
  every sign: Sign {
    if signs[Int(sign)] {
      bin.trouble(sign).open == SignReport { reporter_id, reported_at: now }
        and bin.trouble(sign).reports > was.trouble(sign).reports
    } else {
      bin.trouble(sign) == was.trouble(sign)
    }
  }
}

// ## What it must never do

// A corner doesn't reopen unless the caller said that this food is gone, or was taken out.
pub spec fn reopens_only_when_told(was: Bin, bin: Bin, findings: Findings) -> Bool {
  every corner: Corner {
    if not was.patch(corner).is_open() and bin.patch(corner).is_open() {
      findings[Int(corner)] is some(finding)
        and finding.level is :gone | :taken_out
        and finding.closings == was.patch(corner).closings
    }
  }
}

// An older look doesn't overturn a newer one.
pub spec fn keeps_unseen_reports(was: Bin, bin: Bin, findings: Findings) -> Bool {
  every corner: Corner {
    if was.patch(corner).feeding?.sighting is some(latest)
        and findings[Int(corner)]?.last_report_at != latest.seen_at {
      bin.patch(corner).feeding?.sighting?.level == latest.level
    }
  }
}

// A feeding that ended comes back only if the caller says that it's the one, and is replaced only
// if they say that it isn't.
pub spec fn never_guesses_which_food(was: Bin, bin: Bin, findings: Findings) -> Bool {
  every corner: Corner {
    if was.patch(corner).feeding is some(last)
        and last.ended_at() is not none
        and bin.patch(corner).feeding != last
        and findings[Int(corner)]?.level != :taken_out {
      findings[Int(corner)]?.food
        == if bin.patch(corner).feeding?.number == last.number { :earlier } else { :new }
    }
  }
}

// Food that this check says was taken out doesn't count as eaten.
pub spec fn leaves_taken_food_uneaten(bin: Bin, findings: Findings) -> Bool {
  every corner: Corner {
    if findings[Int(corner)]?.level == :taken_out {
      bin.patch(corner).feeding is some(feeding) and feeding.finished_at() is none
    }
  }
}

// A mistaken "gone" can always be put right, whatever has been claimed or paused. So this is a
// check that's never refused: it's up to date, and only says that food is still there or was taken
// out.
pub spec fn only_says_uneaten(bin: Bin, findings: Findings) -> Bool {
  (any corner: Corner { findings[Int(corner)] is not none })
    and (every corner: Corner {
      findings[Int(corner)] is not some(finding) or says_uneaten(finding, bin.patch(corner))
    })
}

spec fn says_uneaten(finding: Finding, patch: Patch) -> Bool {
  feeding = patch.feeding else return false
  finding.closings == patch.closings
    and finding.last_report_at == feeding.sighting?.seen_at
    and match finding.level {
      :untouched | :partly_eaten => finding.food == :earlier
      :taken_out => feeding.sighting?.level != :taken_out
      :gone => false
    }
}
