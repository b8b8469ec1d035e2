// What the server saves, and the rules that it follows. Rows are held in memory, and each change is
// synced to a log on disk before the reply is sent.
part access

import calls
import server/backend { User }
import server/members
import server/saved_state
import server/store
import ../share/corners { Corner }
import ../share/events { Event, SavedEvent }
import ../share/joining { waiting_code }
import ./bin { Bin, Feeding }
import ./bin_rules { Change }
import ./record_rules
import ./roles { Role }
import ./watch { Limits }

// A form shows the message that follows each `where`.
pub type UserName = Text
  where not it.is_blank() and it.char_count() <= 100, "Enter a name of up to 100 characters."

pub data CornerFeeding { corner: Corner, feeding: Feeding }
pub CornerFeeding is store.Row { feeding as "meal" }

pub data Entry { author_id: Text, time: Moment, event: SavedEvent }

// Only the names are public. The rest is reached through access.stet.
pub type State {
  // By user id. Show these to others, and not email addresses.
  pub names: store.Table<Text, UserName> = store.Table(),
  bin: Bin = Bin {},
  limits: Limits = Limits {},

  // The feedings that newer ones have replaced, by when they left the bin and then by an id.
  past_feedings: store.Table<(Moment, Text), CornerFeeding> = store.Table(),
  diary: store.Table<Text, Entry> = store.Table(),  // by id, and so oldest first

  // Who last invited each person, both by user id. It lacks those who were invited before it was
  // added, and whoever is in it may have accepted since.
  inviters: store.Table<Text, Text> = store.Table(),
}

pub State is store.Tables { past_feedings as "past_meals" }

pub const database = saved_state.Database<State>.new()

// Users sign in with an email address that they've shown is theirs. Their session is in a cookie.
pub const store_options: saved_state.Options = saved_state.Options {
  members: members.Options {
    token_transport: :cookie,
    names: :confirmed_emails,
    // So that a keeper who moves out can be removed by another.
    top_role: Role.keeper.rank(),
  },
}

pub State is saved_state.Stored {
  keeps_members = true
  keeps_jobs = true
  staff_role = Role.keeper.rank()  // The lowest rank for an export that takes `Staff`.

  // This runs after every change, whichever mutation, job or sign-up made it. If a rule is broken,
  // nothing is saved.
  fn rules(before: State, after: State, edit tx: saved_state.Tx) {
    State { names, bin, limits, past_feedings, diary, inviters } = after
    is_keeper = tx.role >= Role.keeper.rank()

    only_own_name = names.all_changes(before.names, (member_id, _, _) => member_id == tx.user_id)
    tx.guard_rule("only a keeper can set someone else's name", only_own_name or is_keeper)

    // A change to an account doesn't show in State, so this reads every row.
    are_vouched_for = inviters.all().to_list().all(((invitee_id, inviter_id)) => {
      tx.members.get(invitee_id)?.invited != true
        or (tx.members.get(inviter_id) is some(inviter)
          and inviter.role >= Role.keeper.rank()
          and not inviter.disabled)
    })

    tx.guard_rule("an open invitation's sender is still a keeper", are_vouched_for)

    is_housemate = tx.role >= Role.housemate.rank()
    kept_strangers_out =
      tx.keeps_rule("only a housemate changes the bin", is_housemate or bin == before.bin)
    proved require kept_strangers_out

    kept_pause = tx.keeps_rule(
      "only a keeper calls or lifts a pause",
      is_keeper or bin.pause == before.bin.pause,
    )
    proved require kept_pause

    kept_limits =
      tx.keeps_rule("only a keeper sets the limits", is_keeper or limits == before.limits)
    proved require kept_limits

    kept_range =
      tx.keeps_rule("only a keeper sets the range", is_keeper or bin.range == before.bin.range)
    proved require kept_range

    change = Change { before: before.bin, after: bin, user_id: tx.user_id, now: tx.now }
    kept_signs = tx.keeps_rule("only a keeper clears a sign", is_keeper or change.keeps_signs())
    proved require kept_signs

    kept_claims = tx.keeps_rule("nobody takes a corner that's claimed", change.respects_claims())
    proved require kept_claims

    kept_fair_claims =
      tx.keeps_rule("a claim is one's own, brief, and on an open corner", change.claims_fairly())
    proved require kept_fair_claims

    kept_feeding = tx.keeps_rule("only an open corner is fed", change.feeds_only_open_corners())
    proved require kept_feeding

    kept_feedings = tx.keeps_rule(
      "only its feeder or a keeper corrects a feeding, and only its amount",
      change.keeps_feedings(is_keeper),
    )
    proved require kept_feedings

    kept_resting = tx.keeps_rule("nobody feeds or claims during a pause", change.obeys_pause())
    proved require kept_resting

    kept_past_pauses = tx.keeps_rule(
      "no feeding is dated in an earlier pause",
      change.obeys_past_pauses(time => before.was_paused(time)),
    )
    proved require kept_past_pauses

    kept_reopening = tx.keeps_rule(
      "a corner reopens only when someone sees that its food is gone, or takes it out",
      change.reopens_only_when_seen(),
    )
    proved require kept_reopening

    kept_sightings = tx.keeps_rule("a report is in one's own name", change.signs_sightings())
    proved require kept_sightings

    kept_closings = tx.keeps_rule("a corner counts its closings", change.counts_closings())
    proved require kept_closings

    kept_endings = tx.keeps_rule(
      "a claim ends with a pause, with food in its corner, or with its holder's next claim",
      change.ends_spent_claims(),
    )
    proved require kept_endings

    is_past_fixed = past_feedings.all_old_rows(before.past_feedings, _ => false)
      and diary.all_old_rows(before.diary, _ => false)
    kept_past = tx.keeps_rule("the past is never rewritten", is_past_fixed)
    proved require kept_past

    is_signed = diary.all_new_values(before.diary, entry => entry.author_id, id => id == tx.user_id)
    kept_diary = tx.keeps_rule("a diary entry is in one's own name", is_signed)
    proved require kept_diary

    is_true = diary.all_changes(before.diary, (_, _, added) => {
      added is some(entry) and entry.time == tx.now and record_rules.tells(change, entry.event)
    })

    kept_truth = tx.keeps_rule("a diary entry says just what happened", is_true)
    proved require kept_truth

    new_entries = diary.total_change(before.diary, _ => 1)
    kept_telling = tx.keeps_rule(
      "any change to the bin but a claim gets one diary entry",
      new_entries == 1 or (new_entries == 0 and not record_rules.needs_entry(change)),
    )
    proved require kept_telling

    // The suggested amount finds feedings by the time in their keys.
    is_real = past_feedings.all_changes(before.past_feedings, ((time, _), _, added) => {
      added is some(filed)
        and record_rules.replaced_feeding(change, filed.corner) == filed.feeding
        and filed.feeding.ended_at() == time
    })

    kept_filing = tx.keeps_rule("only a replaced feeding is filed, and as it was", is_real)
    proved require kept_filing

    is_all_filed = Corner.all.all(corner => {
      past_feedings.total_change(before.past_feedings, filed => if filed.corner == corner {
        1
      } else {
        0
      }) == if record_rules.replaced_feeding(change, corner) is none { 0 } else { 1 }
    })

    kept_history = tx.keeps_rule("a replaced feeding is filed once", is_all_filed)
    proved require kept_history
  }
}
