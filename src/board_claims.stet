// What each thing that the board can say has to mean. `board.status` claims these of its reply.
import ../share/corners { Corner }
import ../share/signs { Sign }
import ./account
import ./bin { Bin, Claim, Patch }
import ./board { Availability, ShownTrouble, Verdict }
import ./state { State }

// Just one case fits any bin, so the board can neither invite nor turn away someone wrongly.
pub spec fn is_true_verdict(verdict: Verdict, bin: Bin, viewer_id: Str, now: Moment) -> Bool {
  has_claimed = any corner: Corner { bin.patch(corner).claim?.holder_id == viewer_id }
  needs_corner = bin.pause is none and not has_claimed
  is_any_open = any corner: Corner { bin.patch(corner).is_open() }
  is_any_free = any corner: Corner { bin.patch(corner).is_free(now) }
  match verdict {
    :paused(shown) => bin.pause?.reason == shown.reason and bin.pause?.since == shown.since
    :yours(own) => {
      bin.pause is none
        and bin.patch(own.corner).claim == Claim { holder_id: viewer_id, until: own.until }
        and own.has_lapsed == (own.until <= now)
    }
    :feed(corner) => needs_corner and bin.next_corner(now) == corner
    :all_claimed => needs_corner and is_any_open and not is_any_free
    :full => needs_corner and not is_any_open
  }
}

// The same for the tag on one corner of the picture.
pub spec fn is_true_tag(
  tag: Availability,
  db: State,
  corner: Corner,
  viewer_id: Str,
  now: Moment,
) -> Bool {
  bin = db.saved_bin()
  is_usable = bin.patch(corner).is_open() and bin.pause is none
  holder = holder_of(bin, corner, now)
  holds_one = any own: Corner { holder_of(bin, own, now) == viewer_id }
  is_next = bin.next_corner(now) == corner and not holds_one
  match tag {
    :closed => not bin.patch(corner).is_open()
    :resting => bin.patch(corner).is_open() and bin.pause is not none
    :held_by_you => is_usable and holder == viewer_id
    :held_by(name) => {
      is_usable and holder is some(id) and id != viewer_id and name == account.name_of(db, id)
    }
    :suggested => is_usable and holder is none and is_next
    :free => is_usable and holder is none and not is_next
  }
}

// The same for the name in a corner's notice of a lapsed claim.
pub spec fn is_true_notice(
  name: Text?,
  db: State,
  corner: Corner,
  viewer_id: Str,
  now: Moment,
) -> Bool {
  match db.saved_bin().patch(corner).claim {
    some(held) if held.until <= now and held.holder_id != viewer_id =>
      name == account.name_of(db, held.holder_id)
    else => name is none
  }
}

// The same for the corner where the viewer is told that their claim was overruled.
pub spec fn is_true_overruling(named: Corner?, bin: Bin, viewer_id: Str, now: Moment) -> Bool {
  match named {
    some(corner) => is_overruled(bin.patch(corner), viewer_id, now)
    none => every corner: Corner { not is_overruled(bin.patch(corner), viewer_id, now) }
  }
}

spec fn is_overruled(patch: Patch, viewer_id: Str, now: Moment) -> Bool {
  not patch.is_open()
    and (any held in patch.overruled { held.holder_id == viewer_id and now < held.until })
}

// Each open sign is listed once, with its latest report, and no other is.
pub spec fn are_true_troubles(listed: [ShownTrouble], db: State) -> Bool {
  bin = db.saved_bin()
  (every sign: Sign {
    listed.count(shown => shown.sign == sign) == if bin.trouble(sign).open is none { 0 } else { 1 }
  })
    and (every shown in listed {
      bin.trouble(shown.sign).open is some(latest)
        and shown.reporter == account.name_of(db, latest.reporter_id)
        and shown.reported_at == latest.reported_at
        and shown.reports == bin.trouble(shown.sign).reports
    })
}

spec fn holder_of(bin: Bin, corner: Corner, now: Moment) -> Text? {
  if bin.patch(corner).claim is some(held) and now < held.until { held.holder_id } else { none }
}
