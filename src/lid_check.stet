// What a lid check does to the bin.
//
// A report of one corner is written down three times. The caller sends a Finding, which also says
// what they had been shown. The feeding keeps its latest Sighting, with who and when. The diary
// keeps a Look, which also says whether food in an open corner was the earlier food or new.
import calls
import json { Json }
import ../share/corners { Corner, Food, Level, Look }
import ../share/events { Looks }
import ../share/signs { no_signs, Sign, Signs }
import ./bin { Bin, Feeding, Patch, Sighting, SignReport, Trouble }
import ./lid_check_claims { is_acceptable, is_acceptable_check }

// What someone saw in one corner. It may be saved long afterward, so it has the corner's count of
// closings, and the time of its latest report, as they were when the person said so.
pub data Finding {
  level: Level,
  closings: Int,
  last_report_at: Moment? = none,
  feeding_number: Int? = none,  // the corner's as it was then, which only decides a refusal's words
  food: Food? = none,  // This only matters for food in an open corner that has had a feeding.
}

pub Finding is Json { feeding_number as "meal_number" }

// One for each corner, in the order of `Corner.all`. It's none for a corner that was left out.
pub type Findings = [Finding?; 4]

// Returns what the diary should say of each corner. A refusal may leave `bin` partly changed.
pub fn apply(
  edit bin: Bin,
  findings: Findings,
  signs: Signs,
  reporter_id: Str,
  now: Moment,
) -> Looks {
  claim succeeds == is_acceptable_check(old bin, findings, signs, reporter_id, now)

  if findings.all(finding => finding is none) and signs == no_signs {
    fail calls.invalid("Say what you saw in at least one corner, or tick a sign of trouble.")
  }

  var looks: Looks = [none, none, none, none]
  for corner in Corner.all {
    finding = findings[Int(corner)] else continue
    looks[Int(corner)] = report(edit bin.patches[Int(corner)], corner, finding, reporter_id, now)
  }

  for sign in Sign.all {
    if not signs[Int(sign)] { continue }
    open = SignReport { reporter_id, reported_at: now }
    bin.troubles[Int(sign)] = Trouble { open, reports: bin.trouble(sign).reports + 1 }
  }

  looks
}

// What a report means, given the corner that it's about. `food` is what the diary adds to it.
table Meaning          | food: Food? {
  present_food         | none  // anything that's said of a corner that has food
  still_empty          | none
  taken_out_after_gone | none
  earlier_food         | :earlier
  new_food             | :new
}

// Every refusal comes before any change.
fn report(
  edit patch: Patch,
  corner: Corner,
  finding: Finding,
  reporter_id: Str,
  now: Moment,
) -> Look {
  // A report from before the corner last closed changes nothing. Any other leaves it as it was
  // seen.
  claim if finding.closings != old patch.closings { fails and patch == old patch }
  claim if succeeds { patch.is_open() == (finding.level is :gone | :taken_out) }
  claim succeeds == is_acceptable(finding, old patch, reporter_id, now)

  refuse_if_late(patch, corner, finding)
  meaning = meaning_of(patch, corner, finding)

  // New food is probably the holder's, and about to be recorded.
  if meaning is :new_food and patch.is_held_by_another(reporter_id, now) {
    fail calls.invalid("Someone is feeding the {corner.label} corner, so leave that one out.")
  }

  record(edit patch, meaning, Sighting { level: finding.level, reporter_id, seen_at: now })
  Look { level: finding.level, food: meaning.food }
}

fn refuse_if_late(patch: Patch, corner: Corner, finding: Finding) {
  if finding.closings != patch.closings {
    // The earlier food closes a corner too, when it comes back.
    if finding.feeding_number is some(number) and number != patch.feeding_number() {
      fail calls.invalid("The {corner.label} corner has new food since you looked. Check it again.")
    }

    fail calls.invalid(
      "Food has been reported in the {corner.label} corner since you looked. Check it again."
    )
  }

  // Two people may lift the lid together, so a report that they missed only matters if it differs.
  if patch.feeding?.sighting is some(latest)
      and latest.seen_at != finding.last_report_at
      and latest.level != finding.level {
    fail calls.invalid(
      "The {corner.label} corner has been reported {latest.level.label} since you looked. Check it again."
    )
  }
}

// This refuses a report that can't mean anything here.
fn meaning_of(patch: Patch, corner: Corner, finding: Finding) -> Meaning {
  if not patch.is_open() { return :present_food }
  match (finding.level, finding.food) {
    (:gone, _) => :still_empty
    (:taken_out, _) if patch.feeding?.finished_at() is not none => :taken_out_after_gone
    (:taken_out, _) => fail calls.invalid(
      "The {corner.label} corner has no food to take out, so leave that one out."
    )
    _ if patch.feeding is none => :new_food
    (_, some(:new)) => :new_food
    (_, some(:earlier)) => :earlier_food
    (_, none) =>
      fail calls.invalid("Say whether the {corner.label} corner has the earlier food or new food.")
  }
}

fn record(edit patch: Patch, meaning: Meaning, sighting: Sighting) {
  match meaning {
    :present_food => set_sighting(edit patch, sighting)
    :still_empty => {}
    :taken_out_after_gone => {
      gone_at = patch.feeding?.finished_at()
      set_sighting(edit patch, Sighting { ..sighting, gone_at })
    }
    :earlier_food => {
      set_sighting(edit patch, sighting)
      if patch.claim is some(held) { patch.overruled.push(held) }
      close(edit patch)
    }
    :new_food => {
      patch.feeding = Feeding {
        number: patch.feeding_number() + 1,
        feeder_id: sighting.reporter_id,
        buried_at: sighting.seen_at,
        was_found: true,
        amount: none,
        sighting,
      }

      patch.overruled.clear()
      close(edit patch)
    }
  }
}

fn set_sighting(edit patch: Patch, sighting: Sighting) {
  if edit patch.feeding is some(feeding) { feeding.sighting = sighting }
}

fn close(edit patch: Patch) {
  patch.claim = none
  patch.closings += 1
}
