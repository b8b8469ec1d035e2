// Shows how the suggested amount was worked out.
import ../../share/cups
import ../../src/appetite { Appetite }

pub view AppetiteCard(appetite: Appetite) {
  <div class="card stack appetite">
    <h2>"Their appetite"</h2>
    <dl class="stats">
      <div><dt>"A week's food"</dt><dd>{cups.text(appetite.per_week)}</dd></div>
      <div><dt>"Still in the bin"</dt><dd>{cups.text(appetite.uneaten)}</dd></div>
      <div><dt>"Room for"</dt><dd>{cups.text(appetite.room)}</dd></div>
    </dl>
    <p class="muted">
      if appetite.finished == 0 {
        "No recorded feeding has been seen gone lately, so start small."
      } else {
        "They finished {cups.text(appetite.finished)} in the last {appetite.days} days."
      }
      " The aim is to keep a week's food in the bin. What's partly eaten counts as half."
    </p>
  </div>
}
