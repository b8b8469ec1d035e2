// What the server saves, and the rules that it follows. Rows are held in memory, and each change is
// synced to a log on disk before the reply is sent.
part access

import calls
import server/backend { User }
import server/members
import server/saved_state
import server/store
import ../share/corners { Corner }
import ../share/events { Event, SavedEvent }
import ../share/joining { waiting_code }
import ./account_rules
import ./bin { Bin, Feeding }
import ./bin_rules { Change }
import ./record_rules
import ./roles { Role }
import ./watch { Limits }

// A form shows the message that follows each `where`.
pub type UserName = Text
  where not it.is_blank() and it.char_count() <= 100, "Enter a name of up to 100 characters."

pub data CornerFeeding { corner: Corner, feeding: Feeding }
pub CornerFeeding is store.Row { feeding as "meal" }

pub data Entry { author_id: Text, time: Moment, event: SavedEvent }

// Only the names are public. The rest is reached through access.stet.
pub type State {
  // By user id. Show these to others, and not email addresses.
  pub names: store.Table<Text, UserName> = store.Table(),
  bin: Bin = Bin {},
  limits: Limits = Limits {},

  // The feedings that newer ones have replaced, by when they left the bin and then by an id.
  past_feedings: store.Table<(Moment, Text), CornerFeeding> = store.Table(),
  diary: store.Table<Text, Entry> = store.Table(),  // by id, and so oldest first

  // Who last invited each person, both by user id. It lacks those who were invited before it was
  // added, and whoever is in it may have accepted since.
  inviters: store.Table<Text, Text> = store.Table(),
}

pub State is store.Tables { past_feedings as "past_meals" }

pub const database = saved_state.Database<State>.new()

// Users sign in with an email address that they've shown is theirs. Their session is in a cookie.
pub const store_options: saved_state.Options = saved_state.Options {
  members: members.Options {
    token_transport: :cookie,
    names: :confirmed_emails,
    // So that a keeper who moves out can be removed by another.
    top_role: Role.keeper.rank(),
  },
}

pub State is saved_state.Stored {
  keeps_members = true
  keeps_jobs = true
  staff_role = Role.keeper.rank()  // The lowest rank for an export that takes `Staff`.

  // This runs after every change, whichever mutation, job or sign-up made it. If a rule is broken,
  // nothing is saved. The rules are only named here, and are worked out in the `_rules` files.
  fn rules(before: State, after: State, edit tx: saved_state.Tx) {
    // A new field won't compile until it's listed here, so that its rules aren't forgotten.
    State { names, bin, limits, past_feedings: _, diary: _, inviters } = after
    change = Change { before: before.bin, after: bin, user_id: tx.user_id, now: tx.now }
    is_keeper = tx.role >= Role.keeper.rank()

    only_own_name = account_rules.sets_only_own_name(before.names, names, tx.user_id)
    tx.guard_rule("only a keeper can set someone else's name", only_own_name or is_keeper)
    are_vouched_for = account_rules.are_vouched_for(inviters, tx)
    tx.guard_rule("an open invitation's sender is still a keeper", are_vouched_for)

    is_housemate = tx.role >= Role.housemate.rank()
    kept_strangers_out =
      tx.keeps_rule("only a housemate changes the bin", is_housemate or bin == before.bin)
    proved require kept_strangers_out

    keeper_rules(change, is_keeper, limits == before.limits, edit tx)
    claim_rules(change, edit tx)
    feeding_rules(change, is_keeper, before, edit tx)
    lid_check_rules(change, edit tx)
    diary_and_filing_rules(change, before, after, edit tx)
  }
}

fn keeper_rules(change: Change, is_keeper: Bool, keeps_limits: Bool, edit tx: saved_state.Tx) {
  kept_pause = tx.keeps_rule(
    "only a keeper calls or lifts a pause",
    is_keeper or change.after.pause == change.before.pause,
  )
  proved require kept_pause

  kept_limits = tx.keeps_rule("only a keeper sets the limits", is_keeper or keeps_limits)
  proved require kept_limits

  kept_range = tx.keeps_rule(
    "only a keeper sets the range",
    is_keeper or change.after.range == change.before.range,
  )
  proved require kept_range

  kept_signs = tx.keeps_rule("only a keeper clears a sign", is_keeper or change.keeps_signs())
  proved require kept_signs
}

fn claim_rules(change: Change, edit tx: saved_state.Tx) {
  kept_claims = tx.keeps_rule("nobody takes a corner that's claimed", change.respects_claims())
  proved require kept_claims

  kept_fair_claims =
    tx.keeps_rule("a claim is one's own, brief, and on an open corner", change.claims_fairly())
  proved require kept_fair_claims

  kept_endings = tx.keeps_rule(
    "a claim ends with a pause, with food in its corner, or with its holder's next claim",
    change.ends_spent_claims(),
  )
  proved require kept_endings
}

fn feeding_rules(change: Change, is_keeper: Bool, before: State, edit tx: saved_state.Tx) {
  kept_feeding = tx.keeps_rule("only an open corner is fed", change.feeds_only_open_corners())
  proved require kept_feeding

  kept_amounts = tx.keeps_rule(
    "only its feeder or a keeper corrects a feeding, and only its amount",
    change.keeps_feedings(is_keeper),
  )
  proved require kept_amounts

  kept_resting = tx.keeps_rule("nobody feeds or claims during a pause", change.obeys_pause())
  proved require kept_resting

  kept_past_pauses = tx.keeps_rule(
    "no feeding is dated in an earlier pause",
    change.obeys_past_pauses(time => before.was_paused(time)),
  )
  proved require kept_past_pauses
}

fn lid_check_rules(change: Change, edit tx: saved_state.Tx) {
  kept_reopening = tx.keeps_rule(
    "a corner reopens only when someone sees that its food is gone, or takes it out",
    change.reopens_only_when_seen(),
  )
  proved require kept_reopening

  kept_sightings = tx.keeps_rule("a report is in one's own name", change.signs_sightings())
  proved require kept_sightings

  kept_closings = tx.keeps_rule("a corner counts its closings", change.counts_closings())
  proved require kept_closings
}

fn diary_and_filing_rules(change: Change, before: State, after: State, edit tx: saved_state.Tx) {
  is_past_fixed = record_rules.keeps_old_entries(before.diary, after.diary)
    and record_rules.keeps_filed_feedings(before.past_feedings, after.past_feedings)
  kept_past = tx.keeps_rule("the past is never rewritten", is_past_fixed)
  proved require kept_past

  kept_diary = tx.keeps_rule(
    "a diary entry is in one's own name",
    record_rules.signs_entries(change, before.diary, after.diary),
  )
  proved require kept_diary

  kept_truth = tx.keeps_rule(
    "a diary entry says just what happened",
    record_rules.tells_truth(change, before.diary, after.diary),
  )
  proved require kept_truth

  kept_telling = tx.keeps_rule(
    "any change to the bin but a claim gets one diary entry",
    record_rules.tells_once(change, before.diary, after.diary),
  )
  proved require kept_telling

  kept_filing = tx.keeps_rule(
    "only a replaced feeding is filed, and as it was",
    record_rules.files_only_replaced(change, before.past_feedings, after.past_feedings),
  )
  proved require kept_filing

  kept_history = tx.keeps_rule(
    "a replaced feeding is filed once",
    record_rules.files_once(change, before.past_feedings, after.past_feedings),
  )
  proved require kept_history
}
