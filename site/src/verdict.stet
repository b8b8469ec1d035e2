// The board's answer, and what to do about it.
import locale
import ../../share/corners { claim_minutes, Corner }
import ../../share/cups
import ../../src/appetite { Appetite }
import ../../src/board { Board, CornerStatus, OwnClaim }
import ../../src/feeding
import ./bin_picture { lapse_notice }
import ./feeding_form { FeedingForm }
import ./mascot { Mascot, Mood }
import ./pausing { LiftPauseButton, PauseNotice }

pub view VerdictCard(status: Board) {
  <div id="verdict" class="card stack verdict" tabindex="-1">
    if status.overruled_corner is some(corner) {
      <p class="alert danger overruled" role="alert">
        "The earlier food is still in the {corner.label} corner, so your claim has ended. Don't bury anything there."
      </p>
    }
    <Mascot mood={mood_of(status)}/>
    match status.verdict {
      :paused(pause) => {
        <h1>"No, feeding is paused"</h1>
        <PauseNotice pause={pause}/>
        if status.is_keeper {
          <LiftPauseButton pause={pause}/>
        } else {
          <p class="muted">"Only the keeper can lift a pause."</p>
        }
        <p class="muted">
          "Already buried something? Report it in a " <a href="/check">"lid check"</a> "."
        </p>
      }
      :feed(corner) => <Invitation
        corner={corner}
        appetite={status.appetite}
        has_trouble={not status.troubles.is_empty()}
        lapsed_holder={status.corners[Int(corner)].lapsed_holder}
        key={corner}
      />
      :yours(own) => <YourCorner own={own} appetite={status.appetite}/>
      :all_claimed => {
        <h1>"Someone's on it"</h1>
        <p class="lead">"Every open corner is claimed. Keep your scraps for now."</p>
      }
      :full => {
        <h1>"No, they're still eating"</h1>
        <p class="lead">"Every corner has food in it. Freeze your scraps for later."</p>
        <a class="button primary" href="/check">"Lift the lid and check"</a>
        <p class="muted">
          "A corner reopens when someone sees that its food is gone, or takes it out."
        </p>
      }
    }
    if status.verdict is :feed(_) | :yours(_) { <OthersFeeding corners={status.corners}/> }
  </div>
}

fn mood_of(status: Board) -> Mood {
  match status.verdict {
    :paused(_) => :asleep
    :feed(_) | :yours(_) if status.appetite.room > 0 and status.troubles.is_empty() => :hungry
    else => :content
  }
}

view Invitation(corner: Corner, appetite: Appetite, has_trouble: Bool, lapsed_holder: Text?) {
  live amount = cups.text(appetite.suggested)

  if has_trouble {
    <h1>"Go easy, there's trouble"</h1>
  } else if appetite.room > 0 {
    <h1>"Yes, they're hungry!"</h1>
  } else {
    <h1>"Not really, they're well fed"</h1>
  }
  if appetite.room > 0 {
    <p class="lead">
      "Bury about " <strong>{@amount}</strong> " in the " <strong>{corner.label}</strong> " corner."
    </p>
  } else {
    <p class="lead">
      if appetite.uneaten >= appetite.per_week {
        "They have a week's food already."
      } else {
        "The last seven days have used up the keeper's most."
      }
      " If it can't wait, bury just " <strong>{@amount}</strong>
      " in the " <strong>{corner.label}</strong> " corner."
    </p>
  }
  if lapsed_holder is some(name) { <p class="alert warning">{lapse_notice(name)}</p> }
  <button class="primary" on.click={await Server.feeding.claim_corner(corner)}>
    "Claim the {corner.label} corner"
  </button>
  <p class="muted">"That holds it for {claim_minutes} minutes, while you fetch your scraps."</p>
}

// The suggested amount can't count what other people haven't buried yet.
view OthersFeeding(corners: [CornerStatus]) {
  if corners.any(status => status.availability is :held_by(_)) {
    <p class="alert warning">"Someone else is about to feed them too, so bury less."</p>
  }
}

view YourCorner(own: OwnClaim, appetite: Appetite) {
  if own.has_lapsed {
    <h1>"Did you feed the {own.corner.label} corner?"</h1>
    <p class="lead">"Your claim has lapsed, so someone else may take it."</p>
  } else {
    <h1>"The {own.corner.label} corner is yours"</h1>
    <p class="lead">
      "It's held until {locale.moment_time(own.until)}. Bury your scraps, and say how much."
    </p>
  }

  // A tab may never see one claim end before the next begins. A lapse leaves this key as it is.
  <FeedingForm corner={own.corner} appetite={appetite} key={(own.corner, own.until)}/>
}
