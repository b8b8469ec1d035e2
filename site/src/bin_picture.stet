// The bin from above, with a tile for each corner.
import locale
import widgets/relative_time { RelativeTime }
import ../../share/corners { Corner }
import ../../share/cups
import ../../src/board { CornerStatus, ShownFeeding, Verdict }
import ../../src/feeding
import ./drawings { Soil }

// Its children go where their corners are, by their `data-corner`.
pub view BinFrame(children: view()) {
  <div class="bin">
    children()
    <p class="bin-front">"Front of the bin"</p>
  </div>
}

pub view BinPicture(corners: [CornerStatus], verdict: Verdict) {
  <BinFrame>
    for status in corners {
      <CornerTile status={status} has_invitation={verdict == :feed(status.corner)}/>
    }
  </BinFrame>
}

// An invitation has its own button. There's none while the board asks about a lapsed claim.
view CornerTile(status: CornerStatus, has_invitation: Bool) {
  live corner: Corner = status.corner

  fn claim_instead() {
    await Server.feeding.claim_corner(@corner)
    Window.focus("verdict")  // On a phone, the form that this opens is above the screen.
  }

  <article
    class="corner"
    class.is-chosen={status.availability is :suggested | :held_by_you}
    data-corner={@corner.name}
  >
    <header>
      <h2>{@corner.title}</h2>
      <CornerTag status={status}/>
    </header>
    <Soil level={status.level}/>
    <FeedingFacts last_feeding={status.feeding}/>
    if status.lapsed_holder is some(name) { <p class="caution">{lapse_notice(name)}</p> }
    if status.availability is :free | :suggested and not has_invitation {
      <button
        class="small"
        aria-label="Claim {@corner.label} instead"
        on.click={await claim_instead()}
      >
        "Claim instead"
      </button>
    }
  </article>
}

pub fn lapse_notice(holder: Str) -> Text {
  "{holder}'s claim on this corner has lapsed. Look before you bury, in case they fed it."
}

pub view FeedingFacts(last_feeding: ShownFeeding?) {
  if last_feeding is some(feeding) {
    if (feeding.sighting?.level else :untouched).has_food() {
      <p><strong>{cups.describe(feeding.amount, feeding.scraps)}</strong></p>
    }
    <p class="faint">
      if feeding.was_found { "Found by {feeding.feeder}, " } else { "Fed by {feeding.feeder}, " }
      <Age since={feeding.buried_at} days={feeding.age_days}/>
    </p>
    if feeding.sighting is some(sighting) {
      <p class="faint">
        if sighting.level is :taken_out {
          "Taken out by {sighting.reporter}, "
        } else {
          "{sighting.reporter} saw it {sighting.level.label}, "
        }
        <Age since={sighting.seen_at} days={sighting.age_days}/>
      </p>
    }
  } else {
    <p class="faint">"Never fed"</p>
  }
}

// RelativeTime goes on to weeks, which would hide whether a corner is lingering.
view Age(since: Moment, days: Int) {
  if days < 2 {
    <RelativeTime at={since} is_past={true}/>
  } else {
    <time datetime="{since}" title={locale.date_time(since)}>"{days} days ago"</time>
  }
}

view CornerTag(status: CornerStatus) {
  match status.availability {
    :suggested => <span class="tag go">"Feed next"</span>
    :free => <span class="tag">"Open"</span>
    :held_by_you => <span class="tag go">"Yours"</span>
    :held_by(name) => <span class="tag held">"Claimed by {name}"</span>
    :resting => <span class="tag">"Paused"</span>
    :closed => <span class="tag closed">
      {status.feeding?.sighting?.level.title else "Has food"}
    </span>
  }
}
