// The bin as a plain value. Nothing here reads the clock or the store.
import calls
import server/store
import ../share/burial { DaysAgo, just_now }
import ../share/corners { claim_minutes, Corner, Level }
import ../share/cups { Amount, Range, Scraps }
import ../share/pauses { Reason }
import ../share/signs { Sign }

// What someone saw of a feeding when they lifted the lid.
pub data Sighting {
  level: Level,
  reporter_id: Text,
  seen_at: Moment,

  // For a "taken out" that puts a "gone" right, this is when that was reported.
  gone_at: Moment? = none,
}

// Food that went into one corner. Each corner numbers its feedings from 1.
pub data Feeding {
  number: Int,
  feeder_id: Text,
  buried_at: Moment,
  amount: Amount?,
  scraps: Scraps = "",
  sighting: Sighting? = none,  // the latest

  // This is for food that nobody recorded. Its feeder and its time are then those of the lid check
  // that found it.
  was_found: Bool = false,
}

pub fn Feeding.level(self) -> Level {
  claim if @sighting is some(seen) { result == seen.level } else { result is :untouched }

  @sighting?.level else :untouched
}

pub fn Feeding.finished_at(self) -> Moment? {
  claim if @sighting?.level == :gone { result == @sighting?.seen_at } else { result is none }

  sighting = try @sighting
  if sighting.level is :gone { sighting.seen_at } else { none }
}

// When it left the bin and its corner reopened, whether it was eaten or taken out.
pub fn Feeding.ended_at(self) -> Moment? {
  claim if @sighting is some(last) and last.level is :gone | :taken_out {
    result == (last.gone_at else last.seen_at)
  } else {
    result is none
  }

  sighting = try @sighting
  if sighting.level.has_food() { none } else { sighting.gone_at else sighting.seen_at }
}

// Someone's claim on a corner. It's kept once it has lapsed, so that they can be reminded of it.
pub data Claim { holder_id: Text, until: Moment }

// The bedding in one corner, with the last feeding that was buried there.
pub data Patch {
  feeding: Feeding? = none,
  claim: Claim? = none,

  // How many times it has closed. A report says which time it's about, so that an old one can't
  // reopen a corner that has new food in it.
  closings: Int = 0,

  // A claim is overruled when a lid check finds that the earlier food is still here. It's kept, so
  // that the board can tell its holder, until the next feeding or their next claim.
  overruled: List<Claim> = [],
}

pub Patch is store.Row {
  feeding as "meal"
  claim as "hold"
}

pub fn Patch.feeding_number(self) -> Int { @feeding?.number else 0 }

pub fn Patch.is_open(self) -> Bool {
  // The rules and the code both call this, so only this claim would notice a mistake in it.
  claim result == (@feeding is none or @feeding?.sighting?.level is some(:gone | :taken_out))

  if @feeding is some(feeding) { not feeding.level().has_food() } else { true }
}

pub fn Patch.is_held(self, now: Moment) -> Bool { @claim is some(held) and now < held.until }

pub fn Patch.is_held_by_another(self, person_id: Str, now: Moment) -> Bool {
  claim result != (@claim is not some(held) or held.until <= now or held.holder_id == person_id)

  @claim is some(held) and now < held.until and held.holder_id != person_id
}

pub fn Patch.is_free(self, now: Moment) -> Bool {
  claim result == (@is_open() and (@claim is not some(held) or held.until <= now))

  @is_open() and not @is_held(now)
}

// A corner that has never been fed comes before any that has.
fn Patch.was_fed_before(self, other: Patch) -> Bool {
  theirs = other.feeding else return false
  if @feeding is some(ours) { ours.buried_at < theirs.buried_at } else { true }
}

pub data Pause { keeper_id: Text, since: Moment, reason: Reason }

pub data SignReport { reporter_id: Text, reported_at: Moment }

// How things stand with one sign of trouble.
pub data Trouble {
  open: SignReport? = none,  // the latest, until a keeper clears it

  // How many times it has ever been reported. A clearing says which report its keeper was shown.
  reports: Int = 0,
}

pub data Bin {
  patches: [Patch; 4] = [Patch {}, Patch {}, Patch {}, Patch {}],
  pause: Pause? = none,
  range: Range = Range {},
  range_changes: Int = 0,  // so that a late edit is refused even if the range was changed back
  troubles: [Trouble; 3] = [Trouble {}, Trouble {}, Trouble {}],
}

pub fn Bin.patch(self, corner: Corner) -> read Patch { @patches[Int(corner)] }

pub fn Bin.trouble(self, sign: Sign) -> read Trouble { @troubles[Int(sign)] }

// The last feeding of each corner that has had one.
pub fn Bin.feedings(self) -> List<Feeding> { @patches.filter_map(patch => patch.feeding) }

// The corner to suggest, which is the free one that was fed longest ago.
pub fn Bin.next_corner(self, now: Moment) -> Corner? {
  claim (result is none) == (every corner: Corner { not @patch(corner).is_free(now) })
  claim if result is some(next) { @patch(next).is_free(now) }
  claim every other: Corner {
    if result is some(next)
        and @patch(next).feeding is some(feeding)
        and @patch(other).is_free(now) {
      @patch(other).feeding is some(other_feeding) and feeding.buried_at <= other_feeding.buried_at
    }
  }

  // Ties go clockwise.
  claim every other: Corner {
    if result is some(next) and Int(other) < Int(next) and @patch(other).is_free(now) {
      @patch(other).feeding?.buried_at != @patch(next).feeding?.buried_at
    }
  }

  var oldest: Corner? = none
  for corner in Corner.all {
    if not @patch(corner).is_free(now) { continue }
    if oldest is some(best) and not @patch(corner).was_fed_before(@patch(best)) { continue }
    oldest = corner
  }

  oldest
}

// The corner that this person last claimed, even if their claim has lapsed.
pub fn Bin.corner_claimed_by(self, person_id: Str) -> Corner? {
  Corner.all.first_where(corner => @patch(corner).claim?.holder_id == person_id)
}

// Where this person's claim was overruled, while that food is there and the claim had time to run.
pub fn Bin.overruled_corner(self, person_id: Str, now: Moment) -> Corner? {
  Corner.all.first_where(corner => {
    not @patch(corner).is_open()
      and @patch(corner).overruled.any(held => held.holder_id == person_id and now < held.until)
  })
}

// State's rules would all hold if nobody could ever use a corner, so this claims exactly when they
// can.
fn Bin.check_usable(self, corner: Corner, person_id: Str, now: Moment) {
  claim succeeds
    == (@pause is none
      and @patch(corner).is_open()
      and (@patch(corner).claim is not some(held)
        or held.until <= now
        or held.holder_id == person_id))

  if @pause is not none {
    fail calls.invalid(
      "The keeper has paused feeding. If you've already buried something, report it in a lid check."
    )
  }

  if not @patch(corner).is_open() {
    fail calls.invalid("The {corner.label} corner has food in it. Choose another.")
  }

  if @patch(corner).is_held_by_another(person_id, now) {
    fail calls.invalid("Someone else has just claimed the {corner.label} corner.")
  }
}

pub fn Bin.claim_corner(edit self, corner: Corner, person_id: Str, now: Moment) {
  claim if succeeds { @patch(corner).claim?.holder_id == person_id }

  @check_usable(corner, person_id, now)
  for any_corner in Corner.all {
    @release(any_corner, person_id)
    @patches[Int(any_corner)].overruled.retain(held => held.holder_id != person_id)
  }

  @patches[Int(corner)].claim = Claim { holder_id: person_id, until: now + 1m * claim_minutes }
}

pub fn Bin.release(edit self, corner: Corner, person_id: Str) {
  edit patch = @patches[Int(corner)]
  if patch.claim?.holder_id == person_id { patch.claim = none }
}

// A claim isn't needed, since it may have lapsed while the person was at the bin.
pub fn Bin.feed(
  edit self,
  corner: Corner,
  feeder_id: Str,
  now: Moment,
  amount: Amount,
  scraps: Scraps,
  days_ago: DaysAgo,
  was_paused: fn(Moment) -> Bool,
) {
  // The harm would be a corner that's offered again with this food still in it.
  claim if succeeds {
    not @patch(corner).is_open() and @patch(corner).feeding?.amount == amount
  }

  // Any report that was made up before this is then refused.
  claim if succeeds { @patch(corner).closings > (old self).patch(corner).closings }

  @check_usable(corner, feeder_id, now)
  buried_at = @burial_time(corner, now, days_ago, was_paused)
  number = @patch(corner).feeding_number() + 1
  feeding = Feeding { number, feeder_id, buried_at, amount, scraps }
  @patches[Int(corner)] = Patch { feeding, closings: @patch(corner).closings + 1, overruled: [] }
}

// A feeding's date. An earlier one has to be a time when the corner could have been fed. The bin
// doesn't remember a pause that has been lifted, so it asks `was_paused`.
fn Bin.burial_time(
  self,
  corner: Corner,
  now: Moment,
  days_ago: DaysAgo,
  was_paused: fn(Moment) -> Bool,
) -> Moment {
  // This is never refused, so that it works even if the clock has been set back.
  if days_ago == just_now { return now }

  buried_at = now - 24h * days_ago
  if @patch(corner).feeding?.ended_at() is some(reopened_at) and buried_at < reopened_at {
    fail calls.invalid(
      "The {corner.label} corner was still closed {burial.label(days_ago)}. Choose a later time.",
      field: "days_ago",
    )
  }

  if was_paused(buried_at) {
    fail calls.invalid(
      "Feeding was paused {burial.label(days_ago)}. Choose another time, or report the food in a lid check.",
      field: "days_ago",
    )
  }

  buried_at
}

pub fn Bin.call_pause(edit self, keeper_id: Str, now: Moment, reason: Reason) {
  if @pause is not none { fail calls.invalid("Feeding is already paused.") }
  @pause = Pause { keeper_id, since: now, reason }
  for corner in Corner.all { @patches[Int(corner)].claim = none }
}
