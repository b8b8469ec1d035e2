// What a look under the lid does to the bin.
import calls
import json { Json }
import ../share/corners { Corner, Food, Level, Look }
import ../share/signs { no_signs, Sign, Signs }
import ./bin { Bin, Feeding, Patch, Sighting, SignReport, Trouble }

// What someone saw in one corner. It may be saved long afterward, so it has the corner's count of
// closings, and the time of its latest report, as they were when the person said so.
pub data Finding {
  level: Level,
  closings: Int,
  last_report_at: Moment? = none,
  feeding_number: Int? = none,  // the corner's as it was then, which only decides a refusal's words
  food: Food? = none,  // This only matters for food in an open corner that has had a feeding.
}

pub Finding is Json { feeding_number as "meal_number" }

// One for each corner, in the order of `Corner.all`. It's none for a corner that was left out.
pub type Findings = [Finding?; 4]

// The diary's account of these findings, given the bin as it was before them.
pub fn looks(bin: Bin, findings: Findings) -> [Look?; 4] {
  [a, b, c, d] = bin.patches
  [look(a, findings[0]), look(b, findings[1]), look(c, findings[2]), look(d, findings[3])]
}

fn look(patch: Patch, reported: Finding?) -> Look? {
  Finding { level, food, .. } = try reported
  if not level.has_food() or not patch.is_open() { return Look { level } }
  Look { level, food: if patch.feeding is none { :new } else { food } }
}

// This is one corner's part of the claim about refusals in checking.stet, whose proof needs it.
spec fn is_acceptable(finding: Finding, patch: Patch, reporter_id: Str, now: Moment) -> Bool {
  finding.closings == patch.closings
    and (patch.feeding?.sighting is not some(latest)
      or finding.last_report_at == latest.seen_at
      or finding.level == latest.level)
    and (finding.level is :gone
      or not patch.is_open()
      or (finding.level is :taken_out and patch.feeding?.sighting?.level == :gone)
      or (finding.level is not :taken_out
        and (patch.feeding is none or finding.food is not none)
        and ((patch.feeding is not none and finding.food == :earlier)
          or not patch.is_held_by_another(reporter_id, now))))
}

pub fn apply(edit bin: Bin, findings: Findings, signs: Signs, reporter_id: Str, now: Moment) {
  claim succeeds
    == ((signs != no_signs or (any corner: Corner { findings[Int(corner)] is not none }))
      and (every corner: Corner {
        findings[Int(corner)] is not some(finding)
          or is_acceptable(finding, (old bin).patch(corner), reporter_id, now)
      }))

  if findings.all(finding => finding is none) and signs == no_signs {
    fail calls.invalid("Say what you saw in at least one corner, or tick a sign of trouble.")
  }

  for corner in Corner.all {
    finding = findings[Int(corner)] else continue
    report(edit bin.patches[Int(corner)], corner, finding, reporter_id, now)
  }

  for sign in Sign.all {
    if not signs[Int(sign)] { continue }
    open = SignReport { reporter_id, reported_at: now }
    bin.troubles[Int(sign)] = Trouble { open, reports: bin.trouble(sign).reports + 1 }
  }
}

fn report(edit patch: Patch, corner: Corner, finding: Finding, reporter_id: Str, now: Moment) {
  // A report from before the corner last closed changes nothing. Any other leaves it as it was
  // seen.
  claim if finding.closings != old patch.closings { fails and patch == old patch }
  claim if succeeds { patch.is_open() == (finding.level is :gone | :taken_out) }

  // Whoever is up to date, and sees that the food is gone, can always reopen the corner.
  spec is_up_to_date = finding.closings == old patch.closings
    and finding.last_report_at == (old patch).feeding?.sighting?.seen_at
  claim if is_up_to_date and finding.level is :gone { succeeds }
  claim succeeds == is_acceptable(finding, old patch, reporter_id, now)

  if finding.closings != patch.closings {
    // The earlier food closes a corner too, when it comes back.
    if finding.feeding_number is some(number) and number != patch.feeding_number() {
      fail calls.invalid("The {corner.label} corner has new food since you looked. Check it again.")
    }

    fail calls.invalid(
      "Food has been reported in the {corner.label} corner since you looked. Check it again."
    )
  }

  // Two people may lift the lid together, so a report that they missed only matters if it differs.
  if patch.feeding?.sighting is some(latest)
      and latest.seen_at != finding.last_report_at
      and latest.level != finding.level {
    fail calls.invalid(
      "The {corner.label} corner has been reported {latest.level.label} since you looked. Check it again."
    )
  }

  sighting = Sighting { level: finding.level, reporter_id, seen_at: now }
  if not patch.is_open() {
    if edit patch.feeding is some(feeding) { feeding.sighting = sighting }
  } else if finding.level is :taken_out {
    gone_at = patch.feeding?.finished_at() else fail calls.invalid(
      "The {corner.label} corner has no food to take out, so leave that one out."
    )

    if edit patch.feeding is some(feeding) { feeding.sighting = Sighting { ..sighting, gone_at } }
  } else if finding.level is not :gone {
    feeding = feeding_behind(patch, corner, finding.food, sighting)
    if feeding.number == patch.feeding_number() {
      if patch.claim is some(held) { patch.overruled.push(held) }
    } else if patch.is_held_by_another(reporter_id, now) {
      // New food is probably the holder's, and about to be recorded.
      fail calls.invalid("Someone is feeding the {corner.label} corner, so leave that one out.")
    } else {
      patch.overruled.clear()
    }

    patch = Patch { ..patch, feeding, claim: none, closings: patch.closings + 1 }
  }
}

// The feeding that explains a sighting of food in an open corner.
fn feeding_behind(patch: Patch, corner: Corner, answer: Food?, sighting: Sighting) -> Feeding {
  if patch.feeding is some(earlier) {
    food = answer else fail calls.invalid(
      "Say whether the {corner.label} corner has the earlier food or new food."
    )

    if food is :earlier { return Feeding { ..earlier, sighting } }
  }

  Feeding {
    number: patch.feeding_number() + 1,
    feeder_id: sighting.reporter_id,
    buried_at: sighting.seen_at,
    was_found: true,
    amount: none,
    sighting,
  }
}
