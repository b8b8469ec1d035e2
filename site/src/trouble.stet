// Reporting, showing and clearing signs of trouble.
import calls
import locale
import widgets/relative_time { RelativeTime }
import ../../share/signs { Sign, Signs }
import ../../src/board { ShownTrouble }
import ../../src/keeping { ReportNumber }

// A reload empties a lid check's corners. `data-never-store` keeps its signs from coming back
// alone.
pub view SignChoices(edit signs: Signs) {
  <fieldset class="signs" data-never-store="">
    <legend>"Any signs of trouble?"</legend>
    for sign in Sign.all {
      // allow(old-index): each sign always has the same position.
      <label><input type="checkbox" checked={edit @signs[Int(sign)]}/>{sign.title}</label>
    }
  </fieldset>
}

pub view TroubleCard(troubles: [ShownTrouble], is_keeper: Bool) {
  if not troubles.is_empty() {
    <div class="card stack trouble">
      <h2>"Trouble in the bin"</h2>
      <ul class="list">
        for trouble in troubles { <TroubleRow trouble={trouble} is_keeper={is_keeper}/> }
      </ul>
      if not is_keeper { <p class="muted">"Only the keeper can clear a sign."</p> }
    </div>
  }
}

view TroubleRow(trouble: ShownTrouble, is_keeper: Bool) {
  live decision = calls.deciding_on(ReportNumber { sign: trouble.sign, reports: trouble.reports })

  <li>
    <div>
      <strong>{trouble.sign.title}</strong>
      <small>
        "Reported by {trouble.reporter}, {locale.date_time(trouble.reported_at)} · "
        <RelativeTime at={trouble.reported_at} is_past={true}/>
      </small>
    </div>
    if is_keeper {
      <button
        aria-label="Clear: {trouble.sign.label}"
        on.click={await Server.keeping.clear_sign(@decision.seen)}
      >
        "Clear"
      </button>
    }
  </li>
}
