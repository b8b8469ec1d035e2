// What the status board shows.
import json { Json }
import server/backend { Now, User }
import ../share/corners { Corner, Level }
import ../share/cups { Amount }
import ../share/signs { Sign }
import ./account
import ./appetite { Appetite }
import ./bin { Bin, Feeding, Pause, SignReport }
import ./board_claims {
  are_true_troubles, is_true_notice, is_true_tag, is_true_verdict, is_true_overruling,
}
import ./roles { Role }
import ./state { Housemate, State }

pub data ShownPause { keeper: Text, since: Moment, reason: Text }
pub data OwnClaim { corner: Corner, until: Moment, has_lapsed: Bool }

// The board's answer to "can I feed them?", for the person who is asking.
pub type Verdict = paused(ShownPause) | feed(Corner) | yours(OwnClaim) | all_claimed | full

pub type Availability = suggested | free | held_by_you | held_by(Text) | resting | closed

// Each `age_days` is in whole days by the server's clock, as the keeper's limits are.
pub data ShownSighting { level: Level, reporter: Text, seen_at: Moment, age_days: Int }

pub data ShownFeeding {
  number: Int,
  feeder: Text,
  buried_at: Moment,
  age_days: Int,
  was_found: Bool,
  amount: Amount?,
  scraps: Text,
  sighting: ShownSighting?,
}

pub data CornerStatus {
  key corner: Corner,
  availability: Availability,
  level: Level,
  closings: Int,
  feeding: ShownFeeding?,

  // Someone else whose claim here has lapsed, and who may have buried something all the same.
  lapsed_holder: Text?,
}

pub CornerStatus is Json { feeding as "meal" }

// An open sign, with its latest report. `reports` counts them all.
pub data ShownTrouble { key sign: Sign, reporter: Text, reported_at: Moment, reports: Int }

pub data Board {
  verdict: Verdict,
  overruled_corner: Corner?,  // where the viewer's claim has been overruled
  corners: List<CornerStatus>,
  appetite: Appetite,
  troubles: List<ShownTrouble>,
  is_keeper: Bool,
}

pub Board is Json { overruled_corner as "lost_corner" }

export query status(user: User, db: State, now: Now) -> Board {
  claim succeeds == (user.role >= Role.housemate.rank())

  spec saved = db.saved_bin()
  claim if succeeds { is_true_verdict(result.verdict, saved, user.id, now) }
  claim if succeeds {
    is_true_overruling(result.overruled_corner, saved, user.id, now)
  }

  claim if succeeds { are_true_troubles(result.troubles, db) }

  claim if succeeds {
    appetite.is_right(result.appetite, saved, db.saved_feedings_since(now - 24h * 21), now)
  }

  // The harm would be a suggestion that takes the last seven days past the keeper's most.
  claim if succeeds and saved.range.most is some(most) and result.appetite.suggested > 1 {
    result.appetite.suggested
        + appetite.last_seven_days(db.saved_feedings_since(now - 24h * 21), now)
      <= most
  }

  // A lid check sends back `closings` and the sighting's time, to say what its caller knew.
  claim if succeeds {
    result.corners.size == 4
      and (every corner: Corner {
        shown = result.corners[Int(corner)]
        shown.corner == corner
          and is_true_tag(shown.availability, db, corner, user.id, now)
          and is_true_notice(shown.lapsed_holder, db, corner, user.id, now)
          and shown.level == (saved.patch(corner).feeding?.level() else :gone)
          and shown.closings == saved.patch(corner).closings
          and shown.feeding?.sighting?.seen_at == saved.patch(corner).feeding?.sighting?.seen_at
      })
  }

  // The harm would be a headline and a picture that send someone to different corners.
  claim if succeeds and result.verdict is :feed(next) {
    every shown in result.corners { (shown.availability is :suggested) == (shown.corner == next) }
  }

  viewer = state.housemate(user)
  bin = db.bin_for(viewer)
  Board {
    verdict: verdict(db, viewer, now),
    overruled_corner: bin.overruled_corner(viewer.id, now),
    corners: Corner.all.map(corner => CornerStatus {
      corner,
      availability: availability(db, viewer, corner, now),
      level: bin.patch(corner).feeding?.level() else :gone,
      closings: bin.patch(corner).closings,
      feeding: bin.patch(corner).feeding.map(feeding => shown_feeding(db, feeding, now)),
      lapsed_holder: lapsed_holder(db, viewer, corner, now),
    }),
    appetite: appetite.estimate(bin, db.feedings_since(viewer, appetite.recent_since(now)), now),
    troubles: shown_troubles(db, bin),
    is_keeper: viewer.is_keeper,
  }
}

pub fn shown_pause(db: State, pause: Pause) -> ShownPause {
  keeper = account.name_of(db, pause.keeper_id)
  ShownPause { keeper, since: pause.since, reason: pause.reason }
}

pub fn shown_troubles(db: State, bin: Bin) -> List<ShownTrouble> {
  Sign.all.filter_map(sign => {
    SignReport { reporter_id, reported_at } = try bin.trouble(sign).open
    reporter = account.name_of(db, reporter_id)
    ShownTrouble { sign, reporter, reported_at, reports: bin.trouble(sign).reports }
  })
}

fn verdict(db: State, viewer: Housemate, now: Moment) -> Verdict {
  // The board only invites someone to the next corner, and never during a pause.
  claim if result is :feed(corner) {
    db.bin_for(viewer).pause is none and db.bin_for(viewer).next_corner(now) == corner
  }

  bin = db.bin_for(viewer)
  if bin.pause is some(pause) { return :paused(shown_pause(db, pause)) }
  if bin.corner_claimed_by(viewer.id) is some(corner) and bin.patch(corner).claim is some(held) {
    return :yours(OwnClaim { corner, until: held.until, has_lapsed: held.until <= now })
  }

  if bin.next_corner(now) is some(corner) { return :feed(corner) }
  if bin.patches.any(patch => patch.is_open()) { :all_claimed } else { :full }
}

fn availability(db: State, viewer: Housemate, corner: Corner, now: Moment) -> Availability {
  bin = db.bin_for(viewer)
  patch = bin.patch(corner)
  if not patch.is_open() { return :closed }
  if bin.pause is not none { return :resting }
  if patch.is_held(now) and patch.claim is some(held) {
    if held.holder_id == viewer.id { return :held_by_you }
    return :held_by(account.name_of(db, held.holder_id))
  }

  // Someone who holds a corner is only pointed to that one.
  holds_one = bin.patches.any(own => own.is_held(now) and own.claim?.holder_id == viewer.id)
  if bin.next_corner(now) == corner and not holds_one { :suggested } else { :free }
}

fn lapsed_holder(db: State, viewer: Housemate, corner: Corner, now: Moment) -> Text? {
  held = try db.bin_for(viewer).patch(corner).claim
  if now < held.until or held.holder_id == viewer.id { return none }
  account.name_of(db, held.holder_id)
}

pub fn shown_feeding(db: State, feeding: Feeding, now: Moment) -> ShownFeeding {
  ShownFeeding {
    number: feeding.number,
    feeder: account.name_of(db, feeding.feeder_id),
    buried_at: feeding.buried_at,
    age_days: (now - feeding.buried_at) / 24h,
    was_found: feeding.was_found,
    amount: feeding.amount,
    scraps: feeding.scraps,
    sighting: feeding.sighting.map(sighting => ShownSighting {
      level: sighting.level,
      reporter: account.name_of(db, sighting.reporter_id),
      seen_at: sighting.seen_at,
      age_days: (now - sighting.seen_at) / 24h,
    }),
  }
}
