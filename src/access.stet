// Who may see and do what. State's fields are private, so queries and mutations go through here,
// and don't test the caller themselves.
part of state

// A caller who has been let in. Only this module can make one, so no export can skip the check.
pub check Housemate { pub readonly id: Text, pub readonly is_keeper: Bool }

fn admit(id: Str, rank: Int) -> Housemate {
  claim succeeds == (rank >= Role.housemate.rank())
  claim if succeeds {
    result.id == id and result.is_keeper == (rank >= Role.keeper.rank())
  }

  if rank < Role.housemate.rank() {
    fail calls.forbidden("The keeper hasn't let you in yet.").with_code(waiting_code)
  }

  Housemate { id, is_keeper: rank >= Role.keeper.rank() }
}

pub fn housemate(user: User) -> Housemate { admit(user.id, user.role) }

// The one who is making this change. The rules know them by `tx`, and so must a proof.
pub fn acting_housemate(tx: saved_state.Tx) -> Housemate { admit(tx.user_id, tx.role) }

// The same for a keeper.
pub check Keeper { pub readonly housemate: Housemate }

fn promote(caller: Housemate) -> Keeper {
  if not caller.is_keeper { fail calls.forbidden("That's only for the bin's keeper.") }
  Keeper { housemate: caller }
}

pub fn keeper(user: User) -> Keeper { promote(housemate(user)) }
pub fn acting_keeper(tx: saved_state.Tx) -> Keeper { promote(acting_housemate(tx)) }

// ## The bin

pub fn State.bin_for(self, _viewer: Housemate) -> read Bin { @bin }

// Saves the bin, and files away each feeding that a new one has replaced.
pub fn State.save_bin(edit self, _actor: Housemate, edit tx: saved_state.Tx, take bin: Bin) {
  for corner in Corner.all {
    feeding = @bin.patch(corner).feeding else continue
    if bin.patch(corner).feeding_number() == feeding.number { continue }
    ended_at = feeding.ended_at() else panic("only a feeding that has left the bin is replaced")
    @past_feedings.insert((ended_at, tx.new_id()), CornerFeeding { corner, feeding })
  }

  @bin = bin
}

// The history asks this too, so that the page offers only what the server would allow.
pub fn State.feeding_to_correct(self, actor: Housemate, corner: Corner, number: Int) -> Feeding {
  feeding = @bin.patch(corner).feeding else fail calls.not_found("That corner has never been fed.")
  if feeding.number != number {
    fail calls.invalid("That corner has been fed again, so this can't be changed any more.")
  }

  if feeding.feeder_id != actor.id and not actor.is_keeper {
    fail calls.forbidden("Only the keeper can correct someone else's feeding.")
  }

  feeding
}

// Each corner's last feeding, and every earlier one that left the bin at `since` or later.
pub fn State.feedings_since(self, _viewer: Housemate, since: Moment) -> List<Feeding> {
  claim identical(result, @saved_feedings_since(since))

  rows = @past_feedings.all().from(since).to_list()

  // The walk and the filter have the same rows, and both are in the order of their keys.
  spec wanted = @past_feedings.entries().filter(row => row.0.0 >= since)
  prove every row in rows { row.0.0 >= since }
  prove every row in rows { identical(@past_feedings.row(row.0), some(row.1)) }
  prove every row in rows {
    any other in @past_feedings.entries() { identical(other, row) }
  }

  prove every row in rows {
    any other in wanted { identical(other, row) }
  }

  prove every row in wanted {
    row.0.0 >= since and identical(@past_feedings.row(row.0), some(row.1))
  }

  prove every row in wanted {
    any other in rows { identical(other, row) }
  }

  proof same_members_sorted(rows, wanted, (a, b) => a.0 < b.0)
  @bin.feedings() + rows.map(row => row.1.feeding)
}

// Every feeding that there has been, in no useful order.
pub fn State.all_feedings(self, _viewer: Housemate) -> List<CornerFeeding> {
  var feedings = @past_feedings.all().values()
  for corner in Corner.all {
    if @bin.patch(corner).feeding is some(feeding) {
      feedings.push(CornerFeeding { corner, feeding })
    }
  }

  feedings
}

// ## The keeper's limits

pub fn State.limits_for(self, _keeper: Keeper) -> Limits { @limits }
pub fn State.save_limits(edit self, _keeper: Keeper, limits: Limits) { @limits = limits }

// ## The diary

pub fn State.diary_for(self, _viewer: Housemate) -> read store.Table<Text, Entry> { @diary }

pub fn State.was_paused_for(self, _viewer: Housemate, time: Moment) -> Bool { @was_paused(time) }

// Only the diary remembers a pause that has been lifted.
fn State.was_paused(self, time: Moment) -> Bool {
  claim result == @had_pause_at(time)

  entries = @diary.all().to_list()
  called = entries.count(row => row.1.time <= time and row.1.event is :paused(_))
  lifted = entries.count(row => row.1.time <= time and row.1.event is :resumed)
  called > lifted
}

pub fn State.add_to_diary(edit self, actor: Housemate, edit tx: saved_state.Tx, event: Event) {
  @diary.insert(tx.new_id(), Entry { author_id: actor.id, time: tx.now, event: event.to_saved() })
}

// ## Invitations

pub fn State.save_inviter(edit self, inviter: Keeper, invitee_id: Str) {
  @inviters.put(invitee_id, inviter.housemate.id)
}

// Everyone whom this person was the last to invite, whether or not they've accepted.
pub fn State.invited_by(self, _viewer: Keeper, inviter_id: Str) -> List<Text> {
  @inviters.all().to_list().filter(row => row.1 == inviter_id).map(row => row.0)
}

pub fn State.forget_invitee(edit self, _keeper: Keeper, invitee_id: Str) {
  @inviters.remove(invitee_id)
  @names.remove(invitee_id)
}

// ## For claims
// Code can't call a `spec fn`, so these need no `Housemate`.

pub spec fn State.saved_bin(self) -> Bin { @bin }
pub spec fn State.saved_limits(self) -> Limits { @limits }

// State.rules has each feeding filed under the time that it left the bin.
pub spec fn State.saved_feedings_since(self, since: Moment) -> [Feeding] {
  @bin.patches.filter_map(patch => patch.feeding)
    + @past_feedings.entries().filter(row => row.0.0 >= since).map(row => row.1.feeding)
}

// More pauses had been called by then than had been lifted. State.rules has each in the diary.
pub spec fn State.had_pause_at(self, time: Moment) -> Bool {
  @diary.entries().count(row => row.1.time <= time and row.1.event is :paused(_))
    > @diary.entries().count(row => row.1.time <= time and row.1.event is :resumed)
}
