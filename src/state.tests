// These tests break each rule in `State.rules` on purpose. The mutations never do, so nothing else
// would notice if a rule were weakened or removed.
import ../share/burial { DaysAgo }
import ../share/corners { Food, Level, Look }
import ../share/cups { Amount, Range }
import ../share/events { Looks }
import ./bin { Claim, Feeding, Patch, Pause, Sighting, SignReport, Trouble }
import ./helpers { day, fed_on }

// The corners of `sample_state`.
const has_food = 0
const finished = 1
const held_by_ann = 2
const never_fed = 3

fn today() -> Moment { day(10) }

fn reported_by(reporter_id: Str, reports: Int, reported_at: Moment = today()) -> Trouble {
  Trouble { open: SignReport { reporter_id, reported_at }, reports }
}

// It has a bad smell, and no other sign of trouble.
fn sample_state() -> State {
  held = Patch { claim: Claim { holder_id: "ann", until: today() + 5m } }
  var sample = State {
    bin: Bin { patches: [fed_on(1, :partly_eaten), fed_on(2, :gone), held, Patch {}] },
  }

  sample.bin.troubles[0] = reported_by("ann", 1, day(4))
  sample.past_feedings.insert((day(1), "old"), past_feeding(4))
  sample.diary.insert("old", entry_by("bo"))
  sample
}

fn flies() -> Pause {
  Pause { keeper_id: "kim", since: today(), reason: "Fruit flies" }
}

fn paused() -> State {
  var sample = sample_state()
  sample.bin.pause = flies()
  sample
}

// This is true of a change that does nothing else, since that corner is empty already.
fn idle_check() -> Event { check_of([none, none, none, Look { level: :gone }]) }

fn entry_by(author_id: Str) -> Entry {
  Entry { author_id, time: today(), event: idle_check().to_saved() }
}

fn past_feeding(half_cups: Int) -> CornerFeeding {
  feeding = Feeding { number: 1, feeder_id: "bo", buried_at: day(0), amount: half_cups }
  CornerFeeding { corner: :back_left, feeding }
}

// Returns the name of the first rule that this edit of `before` breaks, or "" if it breaks none.
// `told` is what the change writes in the diary.
fn broken_rule(
  user_id: Str,
  role: Role = :housemate,
  before: State = sample_state(),
  told: Event? = none,
  make_edit: fn(edit State),
) -> Text {
  var after = copy before, tx = saved_state.fake_tx(user_id, today(), role.rank())
  make_edit(edit after)
  if told is some(event) {
    after.diary.insert("told", Entry { author_id: user_id, time: today(), event: event.to_saved() })
  }

  saved_state.run_rules(before, after, edit tx)
  tx.broken_rule.map(rule => "{rule.text()}") else ""
}

fn force_claim(edit db: State, position: Int, holder_id: Str, length: Duration = 30m) {
  db.bin.patches[position].claim = Claim { holder_id, until: today() + length }
}

fn force_feeding(edit db: State, position: Int, feeder_id: Str, buried_at: Moment = today()) {
  db.bin.patches[position].feeding = Feeding { number: 2, feeder_id, buried_at, amount: 4 }
  db.bin.patches[position].closings += 1
}

fn force_sighting(edit db: State, level: Level, reporter_id: Str, seen_at: Moment = today()) {
  if edit db.bin.patches[has_food].feeding is some(feeding) {
    feeding.sighting = Sighting { level, reporter_id, seen_at }
  }
}

fn force_amount(edit db: State, amount: Amount) {
  if edit db.bin.patches[has_food].feeding is some(feeding) { feeding.amount = amount }
}

fn force_pause(edit db: State) {
  db.bin.pause = flies()
  db.bin.patches[held_by_ann].claim = none
}

fn force_range(edit db: State) {
  db.bin.range = Range { least: 12 }
  db.bin.range_changes += 1
}

// The feeding in the finished corner, which was seen gone on day 3.
fn replaced() -> CornerFeeding {
  CornerFeeding { corner: :back_right, feeding: fed_on(2, :gone).feeding else panic("it has one") }
}

fn feeding_of(position: Int) -> Event { :fed(Corner.all[position], 4, "", 0) }

fn check_of(looks: Looks) -> Event { :checked(looks, [false, false, false]) }

// A lid check of just the corner that has food.
fn sight_of(level: Level) -> Event { check_of([Look { level }, none, none, none]) }

const untrue_entry = "a diary entry says just what happened"

// ## Who may do what

test "only a keeper can set someone else's name" {
  expect broken_rule("ann", db => db.names.put("ann", "Ann")) == ""
  expect broken_rule("bo", db => db.names.put("ann", "Ann")).contains("someone else's name")
  expect broken_rule("bo", :keeper, db => db.names.put("ann", "Ann")) == ""
}

// This can't use `broken_rule`, since it changes accounts, which aren't in State.
test "an open invitation's sender is still a keeper" {
  (role, is_disabled, is_recorded) = (Role.all[each(0..3)], each(true, false), each(true, false))
  var sample = sample_state(), tx = saved_state.fake_tx("kim", today(), Role.keeper.rank())
  inviter = members.add_account(edit tx, "lee@example.com", members.no_password(), database)
  invitee = members.add_account(edit tx, "cy@example.com", members.no_password(), database)
  members.set_role(edit tx, inviter.id, role.rank(), members.allowed_by_app(), database)
  if is_disabled {
    members.disable(edit tx, inviter.id, members.allowed_by_app(), database)
  }

  if is_recorded { sample.inviters.put(invitee.id, inviter.id) }

  saved_state.run_rules(sample, sample, edit tx)
  expect (tx.broken_rule is none) == (not is_recorded or (role is :keeper and not is_disabled))
}

test "only a housemate changes the bin" {
  expect broken_rule("bo", db => force_claim(edit db, never_fed, "bo")) == ""
  expect broken_rule("bo", :waiting, db => force_claim(edit db, never_fed, "bo"))
    .contains("only a housemate")
}

test "only a keeper calls or lifts a pause" {
  rule = "only a keeper calls or lifts a pause"
  expect broken_rule("kim", :keeper, told: :paused("Fruit flies"), db => force_pause(edit db)) == ""
  expect broken_rule("kim", :keeper, paused(), :resumed, db => db.bin.pause = none) == ""
  expect broken_rule("bo", db => force_pause(edit db)) == rule
  expect broken_rule("bo", before: paused(), db => db.bin.pause = none) == rule
}

test "only a keeper sets the limits" {
  expect broken_rule("kim", :keeper, db => db.limits.lingering_days = 5) == ""
  expect broken_rule("bo", db => db.limits.lingering_days = 5) == "only a keeper sets the limits"
}

test "only a keeper sets the range" {
  told = Event.set_range(Range { least: 12 })
  expect broken_rule("kim", :keeper, told: told, db => force_range(edit db)) == ""
  expect broken_rule("bo", told: told, db => force_range(edit db)) == "only a keeper sets the range"
}

test "only a keeper clears a sign" {
  role = each(Role.housemate, Role.keeper)
  expect broken_rule("bo", role, told: :cleared(:smell), db => db.bin.troubles[0].open = none)
    == if role is :keeper { "" } else { "only a keeper clears a sign" }
}

// ## Claims

test "nobody takes a corner that's claimed" {
  (role, rule) = (each(Role.housemate, Role.keeper), "nobody takes a corner")
  expect broken_rule("bo", role, db => force_claim(edit db, held_by_ann, "bo")).contains(rule)
  expect broken_rule("bo", role, db => db.bin.patches[held_by_ann].claim = none).contains(rule)
  expect broken_rule("bo", role, db => force_feeding(edit db, held_by_ann, "bo")).contains(rule)
  expect broken_rule("ann", db => db.bin.patches[held_by_ann].claim = none) == ""
}

// Ann holds the finished corner, and Bo reports food there.
fn broken_by_food_in_claim(food: Food, is_kept: Bool) -> Text {
  var before = sample_state()
  before.bin.patches[held_by_ann].claim = none
  force_claim(edit before, finished, "ann")
  sighting = Sighting { level: :untouched, reporter_id: "bo", seen_at: today() }
  feeding = Feeding { ..replaced().feeding, sighting, number: if food is :earlier { 1 } else { 2 } }
  told = check_of([none, Look { level: :untouched, food }, none, none])
  broken_rule("bo", before: before, told: told, db => {
    db.bin.patches[finished] = Patch { feeding, closings: 1 }
    if is_kept and before.bin.patches[finished].claim is some(held) {
      db.bin.patches[finished].overruled.push(held)
    }
  })
}

test "the earlier food can overrule someone else's claim if it's kept, but new food can't" {
  rule = "nobody takes a corner"
  expect broken_by_food_in_claim(:earlier, true) == ""
  expect broken_by_food_in_claim(:earlier, false).contains(rule)
  expect broken_by_food_in_claim(:new, each(true, false)).contains(rule)
}

test "a claim is one's own, brief, and on an open corner" {
  rule = "a claim is one's own"
  expect broken_rule("bo", db => force_claim(edit db, finished, "bo")) == ""
  expect broken_rule("bo", db => force_claim(edit db, finished, "cy")).contains(rule)
  expect broken_rule("bo", db => force_claim(edit db, finished, "bo", 31m)).contains(rule)
  expect broken_rule("bo", db => force_claim(edit db, has_food, "bo")).contains(rule)
}

test "a claim ends with a pause, with food in its corner, or with its holder's next claim" {
  rule = "a claim ends with"
  expect broken_rule("kim", :keeper, db => db.bin.pause = flies()).contains(rule)
  expect broken_rule("ann", db => force_feeding(edit db, held_by_ann, "ann")).contains(rule)
  expect broken_rule("ann", db => force_claim(edit db, never_fed, "ann")).contains(rule)
  expect broken_rule("ann", db => {
    db.bin.patches[held_by_ann].claim = none
    force_claim(edit db, never_fed, "ann")
  }) == ""
}

// ## Feedings

test "only an open corner is fed" {
  rule = "only an open corner is fed"
  expect broken_rule(
    "bo",
    told: feeding_of(never_fed),
    db => force_feeding(edit db, never_fed, "bo"),
  ) == ""
  expect broken_rule("bo", :keeper, db => force_feeding(edit db, has_food, "bo")) == rule
  expect broken_rule("bo", db => force_feeding(edit db, never_fed, "cy")) == rule
  expect broken_rule("bo", db => force_feeding(edit db, never_fed, "bo", day(0))) == rule
  expect broken_rule("bo", :keeper, db => db.bin.patches[has_food].feeding = none) == rule
}

// Feeds a corner at that time, under an entry that says how many days earlier it was.
fn broken_by_backdating(position: Int, buried_at: Moment, days: DaysAgo) -> Text {
  broken_rule("bo", told: :fed(Corner.all[position], 4, "", days), db => {
    force_feeding(edit db, position, "bo", buried_at)
    if position == finished { db.past_feedings.put((day(3), "new"), replaced()) }
  })
}

test "a feeding is dated up to seven whole days back, and the diary says how many" {
  (rule, days) = ("only an open corner is fed", each(1..8))
  expect broken_by_backdating(each(never_fed, finished), day(10 - days), days) == ""
  for wrong in [day(2), day(11), day(9) - 12h] {
    expect broken_by_backdating(never_fed, wrong, days) == rule
  }

  expect broken_by_backdating(never_fed, day(10 - days), days - 1) == untrue_entry
  expect broken_by_backdating(never_fed, today(), days) == untrue_entry
  expect broken_rule("bo", told: feeding_of(never_fed), db => {
    force_feeding(edit db, never_fed, "bo", day(10 - days))
  }) == untrue_entry
}

test "a feeding isn't dated before its corner reopened" {
  var before = sample_state()
  before.bin.patches[finished] = fed_on(5, each(:gone, :taken_out))
  buried_at = day(each(4, 5))
  expect broken_rule("bo", before: before, db => force_feeding(edit db, finished, "bo", buried_at))
    == "only an open corner is fed"
}

test "food that's found isn't dated earlier" {
  sighting = Sighting { level: :untouched, reporter_id: "bo", seen_at: today() }
  feeding = Feeding {
    number: 1,
    feeder_id: "bo",
    buried_at: day(9),
    amount: none,
    sighting,
    was_found: true,
  }

  told = check_of([none, none, none, Look { level: :untouched, food: :new }])
  expect broken_rule("bo", told: told, db => db.bin.patches[never_fed] = Patch {
    feeding,
    closings: 1,
  }) == "only an open corner is fed"
}

test "only its feeder or a keeper corrects a feeding, and only its amount" {
  (fed, rule) = (fed_on(1, :partly_eaten).feeding else panic("it has one"), "corrects a feeding")
  told = Event.corrected(:back_left, 9)
  expect broken_rule("ann", told: told, db => force_amount(edit db, 9)) == ""
  expect broken_rule("kim", :keeper, told: told, db => force_amount(edit db, 9)) == ""
  expect broken_rule("bo", db => force_amount(edit db, 9)).contains(rule)
  expect broken_rule("ann", db => db.bin.patches[has_food].feeding = Feeding {
    ..fed,
    buried_at: day(0),
  }).contains(rule)
}

test "nobody feeds or claims during a pause" {
  (role, rule) = (each(Role.housemate, Role.keeper), "nobody feeds or claims during a pause")
  expect broken_rule("bo", role, paused(), db => force_feeding(edit db, never_fed, "bo")) == rule
  expect broken_rule("bo", role, paused(), db => force_claim(edit db, never_fed, "bo")) == rule
  expect broken_rule(
    "bo",
    role,
    paused(),
    sight_of(:gone),
    db => force_sighting(edit db, :gone, "bo"),
  ) == ""
}

test "no feeding is dated in an earlier pause" {
  days = each(1..8)
  var before = sample_state()
  before.diary.insert("pause 1", Entry { author_id: "kim", time: day(5), event: :paused("Mites") })
  before.diary.insert("pause 2", Entry { author_id: "kim", time: day(7), event: :resumed })
  broken = broken_rule("bo", before: before, told: :fed(:front_left, 4, "", days), db => {
    force_feeding(edit db, never_fed, "bo", day(10 - days))
  })

  expect broken == if days is 4 | 5 { "no feeding is dated in an earlier pause" } else { "" }
}

// ## Lid checks

test "a corner reopens only when someone sees that its food is gone, or takes it out" {
  (rule, level) = ("a corner reopens only", each(Level.gone, Level.taken_out))
  expect broken_rule("bo", told: sight_of(level), db => force_sighting(edit db, level, "bo")) == ""
  expect broken_rule("bo", :keeper, db => force_sighting(edit db, level, "cy")).contains(rule)
  expect broken_rule("bo", db => force_sighting(edit db, level, "bo", day(3))).contains(rule)
}

test "a report is in one's own name" {
  expect broken_rule(
    "bo",
    told: sight_of(:untouched),
    db => force_sighting(edit db, :untouched, "bo"),
  ) == ""
  expect broken_rule("bo", db => force_sighting(edit db, :untouched, "cy")).contains("own name")
}

test "a corner counts its closings" {
  expect broken_rule("bo", db => db.bin.patches[has_food].closings -= 1).contains("closings")
  expect broken_rule("bo", db => {
    force_feeding(edit db, never_fed, "bo")
    db.bin.patches[never_fed].closings = 0
  }).contains("closings")
}

// ## Filing

// Feeds the finished corner, and files each of these feedings under its time.
fn broken_by_filing(rows: [(Moment, CornerFeeding)]) -> Text {
  broken_rule("bo", told: feeding_of(finished), db => {
    force_feeding(edit db, finished, "bo")
    for i, (time, row) in rows { db.past_feedings.put((time, "new {i}"), row) }
  })
}

test "only a replaced feeding is filed, and as it was" {
  (rule, real) = ("only a replaced feeding is filed, and as it was", replaced())
  expect broken_by_filing([
    (day(3), CornerFeeding { ..real, feeding: Feeding { ..real.feeding, amount: 9 } }),
  ]) == rule
  expect broken_by_filing([(day(3), CornerFeeding { ..real, corner: :back_left })]) == rule
  expect broken_by_filing([(day(2), real)]) == rule
  expect broken_rule("bo", db => db.past_feedings.put((day(3), "new"), real)) == rule
  expect broken_rule("bo", db => db.past_feedings.put((day(1), "new"), past_feeding(9))) == rule
}

test "a replaced feeding is filed once" {
  rule = "a replaced feeding is filed once"
  expect broken_by_filing([]) == rule
  expect broken_by_filing([(day(3), replaced()), (day(3), replaced())]) == rule
}

test "the past is never rewritten" {
  rule = "the past is never rewritten"
  expect broken_by_filing([(day(3), replaced())]) == ""
  expect broken_rule("bo", :keeper, db => db.past_feedings.put((day(1), "old"), past_feeding(9)))
    == rule
  expect broken_rule("bo", :keeper, db => db.past_feedings.remove((day(1), "old"))) == rule
  expect broken_rule("bo", :keeper, db => db.diary.remove("old")) == rule
}

// ## The diary

test "a diary entry is in one's own name" {
  expect broken_rule("bo", db => db.diary.put("new", entry_by("bo"))) == ""
  expect broken_rule("bo", db => db.diary.put("new", entry_by("cy"))).contains("own name")
}

test "any change to the bin but a claim gets one diary entry" {
  rule = "any change to the bin but a claim gets one diary entry"
  expect broken_rule("kim", :keeper, paused(), db => db.bin.pause = none) == rule
  expect broken_rule("kim", :keeper, db => force_pause(edit db)) == rule
  expect broken_rule("bo", db => force_feeding(edit db, never_fed, "bo")) == rule
  expect broken_rule("bo", db => force_sighting(edit db, :gone, "bo")) == rule
  expect broken_rule("ann", db => force_amount(edit db, 9)) == rule
  expect broken_rule("kim", :keeper, db => force_range(edit db)) == rule
  expect broken_rule("kim", :keeper, db => db.bin.troubles[0].open = none) == rule
  expect broken_rule("bo", db => db.bin.troubles[1] = reported_by("bo", 1)) == rule
  expect broken_rule("bo", db => {
    for id in ["once", "twice"] { db.diary.put(id, entry_by("bo")) }
  }) == rule
}

test "the diary can't tell of something that didn't happen" {
  told = each(
    feeding_of(never_fed),
    feeding_of(has_food),
    sight_of(:gone),
    Event.corrected(:back_left, 9),
    Event.corrected(:back_left, 4),
    Event.paused("Fruit flies"),
    Event.resumed,
    Event.set_range(Range {}),
    Event.cleared(:smell),
    Event.cleared(:flies),
    Event.checked([none, none, none, none], [true, false, false]),
  )
  expect broken_rule("kim", :keeper, each(sample_state(), paused()), told, _ => {}) == untrue_entry
}

test "the diary can't get a detail wrong" {
  for told in [
    Event.fed(:front_left, 5, "", 0),
    :fed(:front_left, 4, "kale", 0),
    feeding_of(finished),
  ] {
    expect broken_rule("bo", told: told, db => force_feeding(edit db, never_fed, "bo"))
      == untrue_entry
  }

  expect broken_rule("bo", told: sight_of(:untouched), db => force_sighting(edit db, :gone, "bo"))
    == untrue_entry
  expect broken_rule("ann", told: :corrected(:back_left, 8), db => force_amount(edit db, 9))
    == untrue_entry
  expect broken_rule("kim", :keeper, told: :paused("Mites"), db => force_pause(edit db))
    == untrue_entry
  expect broken_rule("bo", db => db.diary.put("new", Entry { ..entry_by("bo"), time: day(3) }))
    == untrue_entry
}

test "a corner can't be reopened under an entry about another" {
  expect broken_rule("bo", told: idle_check(), db => force_sighting(edit db, :gone, "bo"))
    == untrue_entry
  expect broken_rule("bo", told: feeding_of(never_fed), db => {
    force_feeding(edit db, never_fed, "bo")
    force_sighting(edit db, :gone, "bo")
  }) == untrue_entry

  expect broken_rule("ann", told: :corrected(:back_right, 9), db => {
    if edit db.bin.patches[finished].feeding is some(feeding) { feeding.amount = 9 }
    force_sighting(edit db, :gone, "ann")
  }) == untrue_entry
}

test "a pause can't be lifted under an entry about something else" {
  expect broken_rule("kim", :keeper, paused(), idle_check(), db => db.bin.pause = none)
    == untrue_entry
  expect broken_rule("kim", :keeper, paused(), :corrected(:back_left, 9), db => {
    force_amount(edit db, 9)
    db.bin.pause = none
  }) == untrue_entry
}

test "a change of the range is told as it was, is counted, and changes nothing else" {
  told = Event.set_range(Range { least: 12 })
  for wrong in [Event.set_range(Range { least: 12, most: 20 }), idle_check()] {
    expect broken_rule("kim", :keeper, told: wrong, db => force_range(edit db)) == untrue_entry
  }

  expect broken_rule("kim", :keeper, told: told, db => db.bin.range = Range { least: 12 })
    == untrue_entry
  expect broken_rule("kim", :keeper, paused(), told, db => {
    force_range(edit db)
    db.bin.pause = none
  }) == untrue_entry
}

test "a sign's report is told, signed, dated and counted" {
  told = Event.checked([none, none, none, none], [true, false, false])
  expect broken_rule("bo", told: told, db => db.bin.troubles[0] = reported_by("bo", 2)) == ""
  for wrong in [reported_by("cy", 2), reported_by("bo", 2, day(5)), reported_by("bo", 1)] {
    expect broken_rule("bo", told: told, db => db.bin.troubles[0] = wrong) == untrue_entry
  }

  expect broken_rule("bo", told: told, db => db.bin.troubles.fill(reported_by("bo", 2)))
    == untrue_entry
}

test "a sign isn't cleared under another entry, and clearing it keeps its count" {
  for told in [idle_check(), Event.cleared(:flies)] {
    expect broken_rule("kim", :keeper, told: told, db => db.bin.troubles[0].open = none)
      == untrue_entry
  }

  expect broken_rule("kim", :keeper, told: :cleared(:smell), db => db.bin.troubles[0] = Trouble {})
    == untrue_entry
}

test "calling or lifting a pause doesn't reopen a corner" {
  (before, told) =
    each<(State, Event)>((sample_state(), :paused("Fruit flies")), (paused(), :resumed))
  expect broken_rule("kim", :keeper, before, told, db => {
    if told is :resumed { db.bin.pause = none } else { force_pause(edit db) }
    force_sighting(edit db, :gone, "kim")
  }) == untrue_entry
}

test "a feeding can't get past a pause as food that was found" {
  amount: Amount? = each(none, some(4))
  sighting = Sighting { level: :untouched, reporter_id: "bo", seen_at: today() }
  feeding = Feeding {
    number: 1,
    feeder_id: "bo",
    buried_at: today(),
    amount,
    sighting,
    was_found: true,
  }

  told = check_of([none, none, none, Look { level: :untouched, food: :new }])
  broken = broken_rule("bo", before: paused(), told: told, db => {
    db.bin.patches[never_fed] = Patch { feeding, closings: 1 }
  })

  expect broken == if amount is none { "" } else { untrue_entry }
}

test "the diary says which food was seen in an open corner, and only there" {
  said: Food? = each(none, some(Food.earlier), some(Food.new))
  look = Look { level: :untouched, food: said }
  sighting = Sighting { level: :untouched, reporter_id: "bo", seen_at: today() }
  broken = broken_rule("bo", told: check_of([none, look, none, none]), db => {
    db.bin.patches[finished] = Patch {
      feeding: Feeding { ..replaced().feeding, sighting },
      closings: 1,
    }
  })

  expect broken == if said == :earlier { "" } else { untrue_entry }

  found = Feeding {
    number: 2,
    feeder_id: "bo",
    buried_at: today(),
    amount: none,
    sighting,
    was_found: true,
  }

  broken_by_new = broken_rule("bo", told: check_of([none, look, none, none]), db => {
    db.bin.patches[finished] = Patch { feeding: found, closings: 1 }
    db.past_feedings.put((day(3), "new"), replaced())
  })

  expect broken_by_new == if said == :new { "" } else { untrue_entry }

  told = check_of([look, none, none, Look { level: :gone }])
  expect broken_rule("bo", told: told, db => force_sighting(edit db, :untouched, "bo"))
    == if said is none { "" } else { untrue_entry }
  expect broken_rule(
    "bo",
    told: check_of([none, none, none, Look { level: :gone, food: said }]),
    _ => {},
  ) == if said is none { "" } else { untrue_entry }
}

test "food that has left the bin only changes from gone to taken out, and keeps when it left" {
  (was, level) = (each(Level.gone, Level.taken_out), each(Level.gone, Level.taken_out))
  gone_at: Moment? = each(none, some(day(2)), some(day(3)))
  food: Food? = each(none, some(Food.earlier))
  var before = sample_state()
  before.bin.patches[has_food] = fed_on(1, was)
  told = check_of([Look { level, food }, none, none, none])
  broken = broken_rule("bo", before: before, told: told, db => {
    if edit db.bin.patches[has_food].feeding is some(feeding) {
      feeding.sighting = Sighting { level, reporter_id: "bo", seen_at: today(), gone_at }
    }
  })

  is_allowed = was is :gone and level is :taken_out and gone_at == day(2) and food is none
  expect broken == if is_allowed { "" } else { untrue_entry }
}

test "an entry can't be saved in a form that's no longer written" {
  old_check = Entry { ..entry_by("bo"), event: :checked([none, none, none, :gone]) }
  expect broken_rule("bo", db => db.diary.put("new", old_check)) == untrue_entry

  no_days_earlier = Entry { ..entry_by("bo"), event: :fed_earlier(:front_left, 4, "", 0) }
  expect broken_rule("bo", db => {
    force_feeding(edit db, never_fed, "bo")
    db.diary.put("new", no_days_earlier)
  }) == untrue_entry
}
