// Reporting and showing signs of trouble.
import locale
import widgets/relative_time { RelativeTime }
import ../../share/signs { Sign, Signs }
import ../../src/board { ShownTrouble }

pub view SignChoices(edit signs: Signs) {
  <fieldset class="signs" data-never-store="">
    <legend>"Any signs of trouble?"</legend>
    for sign in Sign.all {
      // allow(old-index): each sign always has the same position.
      <label><input type="checkbox" checked={edit @signs[Int(sign)]}/>{sign.title}</label>
    }
  </fieldset>
}

pub view TroubleCard(troubles: [ShownTrouble]) {
  if not troubles.is_empty() {
    <div class="card stack trouble">
      <h2>"Trouble in the bin"</h2>
      <ul class="list">
        for trouble in troubles { <TroubleRow trouble={trouble}/> }
      </ul>
    </div>
  }
}

view TroubleRow(trouble: ShownTrouble) {
  <li>
    <div>
      <strong>{trouble.sign.title}</strong>
      <small>
        "Reported by {trouble.reporter}, {locale.date_time(trouble.reported_at)} · "
        <RelativeTime at={trouble.reported_at} is_past={true}/>
      </small>
    </div>
  </li>
}
