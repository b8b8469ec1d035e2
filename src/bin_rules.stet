// How the bin may change. State.rules holds every mutation to these. They compare the bin before
// and after, and share no logic with the code that changes it, apart from what "open" means.
import ../share/corners { claim_minutes }
import ./bin { Bin, Patch }

pub data Change { before: Bin, after: Bin, user_id: Text, now: Moment }

// `rule` is given each corner as it was, and as it is.
fn Change.in_every_corner(self, rule: fn(Patch, Patch) -> Bool) -> Bool {
  (was, now) = (@before.patches, @after.patches)
  rule(was[0], now[0]) and rule(was[1], now[1]) and rule(was[2], now[2]) and rule(was[3], now[3])
}

pub fn Change.respects_claims(self) -> Bool {
  @in_every_corner((before, after) => {
    hold = before.hold else return true
    hold.holder_id == @user_id or hold.until <= @now or (after.hold == hold and after.is_open())
  })
}

pub fn Change.claims_fairly(self) -> Bool {
  @in_every_corner((before, after) => {
    hold = after.hold else return true
    is_brief = hold.until <= @now + 1m * claim_minutes
    before.hold == hold or (hold.holder_id == @user_id and is_brief and after.is_open())
  })
}
