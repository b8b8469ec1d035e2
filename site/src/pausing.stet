// Showing, calling and lifting a pause.
import calls
import icons { Icon }
import widgets/relative_time { RelativeTime }
import ../../src/board { ShownPause }
import ../../src/keeping
import ./layout { Field }

pub view PauseNotice(pause: ShownPause) {
  <blockquote class="pause-reason">
    <p>"“{pause.reason}”"</p>
    <p class="muted">"{pause.keeper}, " <RelativeTime at={pause.since} is_past={true}/></p>
  </blockquote>
}

pub view LiftPauseButton(pause: ShownPause) {
  live decision = calls.deciding_on(pause)

  <button class="primary" on.click={await Server.keeping.lift_pause(@decision.seen)}>
    <Icon name={icons.play}/>
    "Lift the pause"
  </button>
}

pub view PauseCard(current: ShownPause?) {
  <div class="card stack">
    if current is some(pause) {
      <h2>"Feeding is paused"</h2>
      <PauseNotice pause={pause}/>
      <LiftPauseButton pause={pause}/>
    } else {
      <h2>"Give them a rest"</h2>
      <p class="muted">"Nobody can claim or feed a corner until you lift the pause."</p>
      <form
        on.submit={
          await Server.keeping.call_pause(form)
          form.reset()
        }
      >
        <Field
          label="Tell the house why"
          name="reason"
          placeholder="It smells a bit sour"
          required
          autocomplete="off"
        />
        <div><button><Icon name={icons.pause}/>"Pause feeding"</button></div>
      </form>
    }
  </div>
}
