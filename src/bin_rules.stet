// How the bin may change. State.rules holds every mutation to these. They compare the bin before
// and after, and share no logic with the code that changes it, apart from what "open" means.
import ../share/corners { claim_minutes, Corner }
import ../share/signs { Sign }
import ./bin { Bin, Feeding, Patch, Sighting }

pub data Change { before: Bin, after: Bin, user_id: Text, now: Moment }

// `rule` is given each corner as it was, and as it is.
fn Change.in_every_corner(self, rule: fn(Patch, Patch) -> Bool) -> Bool {
  (before, after) = (@before.patches, @after.patches)
  rule(before[0], after[0])
    and rule(before[1], after[1])
    and rule(before[2], after[2])
    and rule(before[3], after[3])
}

// ## Claims

// A pause ends everyone's claims. A corner's earlier food coming back overrules the one on it.
pub fn Change.respects_claims(self) -> Bool {
  @after.pause is not none or @in_every_corner((before, after) => {
    held = before.claim else return true
    is_left_alone = after.claim == held and (after.is_open() or not before.is_open())
    is_overruled =
      has_earlier_food_back(before, after) and after.claim is none and after.overruled.has(held)
    held.holder_id == @user_id or held.until <= @now or is_left_alone or is_overruled
  })
}

fn has_earlier_food_back(before: Patch, after: Patch) -> Bool {
  before.is_open() and not after.is_open() and after.feeding?.number == before.feeding?.number
}

pub fn Change.claims_fairly(self) -> Bool {
  @in_every_corner((before, after) => {
    held = after.claim else return true
    is_brief = held.until <= @now + 1m * claim_minutes
    before.claim == held or (held.holder_id == @user_id and is_brief and after.is_open())
  })
}

// The board tells a holder to feed their corner, so it relies on this.
pub fn Change.ends_spent_claims(self) -> Bool {
  has_paused = @before.pause is none and @after.pause is not none
  Corner.all.all(corner => {
    (before, after) = (@before.patch(corner), @after.patch(corner))
    held = after.claim else return true
    has_closed = before.is_open() and not after.is_open()
    has_moved = Corner.all.any(other => {
      other != corner
        and @after.patch(other).claim != @before.patch(other).claim
        and @after.patch(other).claim?.holder_id == held.holder_id
    })

    not (has_paused or has_closed or has_moved)
  })
}

// ## Feedings

// A new feeding only goes in an open corner, and is signed by whoever records it. It's dated now,
// or up to seven whole days earlier if it wasn't found and the corner was open by then.
pub fn Change.feeds_only_open_corners(self) -> Bool {
  @in_every_corner((before, after) => {
    if after.feeding?.number == before.feeding?.number { return true }
    feeding = after.feeding else return false
    is_fairly_backdated = not feeding.was_found
      and [1, 2, 3, 4, 5, 6, 7].any(days => feeding.buried_at == @now - 24h * days)
      and (before.feeding?.sighting is not some(last)
        or (last.gone_at else last.seen_at) <= feeding.buried_at)
    before.is_open()
      and feeding.feeder_id == @user_id
      and (feeding.buried_at == @now or is_fairly_backdated)
  })
}

pub fn Change.keeps_feedings(self, is_keeper: Bool) -> Bool {
  @in_every_corner((before, after) => {
    (some(was), some(feeding)) = (before.feeding, after.feeding) else return true
    if feeding.number != was.number { return true }
    amount = if is_keeper or was.feeder_id == @user_id { feeding.amount } else { was.amount }
    feeding == Feeding { ..was, amount, sighting: feeding.sighting }
  })
}

// Food that's found in a lid check was there already, so that isn't feeding.
pub fn Change.obeys_pause(self) -> Bool {
  if @before.pause is none and @after.pause is none { return true }
  @in_every_corner((before, after) => {
    is_unfed = after.feeding?.number == before.feeding?.number or after.feeding?.was_found == true
    is_unfed and (after.claim is none or after.claim == before.claim)
  })
}

// The same for a pause that was over by the time that the feeding was recorded.
pub fn Change.obeys_past_pauses(self, was_paused: fn(Moment) -> Bool) -> Bool {
  @in_every_corner((before, after) => {
    feeding = after.feeding else return true
    feeding.number == before.feeding?.number
      or feeding.buried_at == @now
      or not was_paused(feeding.buried_at)
  })
}

// ## Lid checks

// Nothing here depends on how much time has passed.
pub fn Change.reopens_only_when_seen(self) -> Bool {
  seen_gone = Sighting { level: :gone, reporter_id: @user_id, seen_at: @now }
  taken_out = Sighting { ..seen_gone, level: :taken_out }
  @in_every_corner((before, after) => {
    before.is_open()
      or not after.is_open()
      or after.feeding?.sighting == seen_gone
      or after.feeding?.sighting == taken_out
  })
}

pub fn Change.signs_sightings(self) -> Bool {
  @in_every_corner((before, after) => {
    sighting = after.feeding?.sighting else return true
    is_signed = sighting.reporter_id == @user_id and sighting.seen_at == @now
    is_signed or before.feeding?.sighting == sighting
  })
}

pub fn Change.counts_closings(self) -> Bool {
  @in_every_corner((before, after) => {
    has_closed = before.is_open() and not after.is_open()
    if has_closed { after.closings > before.closings } else { after.closings == before.closings }
  })
}

pub fn Change.keeps_signs(self) -> Bool {
  Sign.all.all(sign => @before.trouble(sign).open is none or @after.trouble(sign).open is not none)
}
