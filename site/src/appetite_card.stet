// Shows how the suggested amount was worked out.
import ../../share/cups
import ../../src/appetite { Allowance, Appetite }

pub view AppetiteCard(appetite: Appetite) {
  <div class="card stack appetite">
    <h2>"Their appetite"</h2>
    <dl class="stats">
      <div><dt>"A week's food"</dt><dd>{cups.text(appetite.per_week)}</dd></div>
      <div><dt>"Still in the bin"</dt><dd>{cups.text(appetite.uneaten)}</dd></div>
      <div><dt>"Room for"</dt><dd>{cups.text(appetite.room)}</dd></div>
    </dl>
    for reason in reasons(appetite) { <p class="reason">{reason}</p> }
    <p class="muted">
      if appetite.finished == 0 {
        "No recorded feeding has been seen gone lately"
        if appetite.in_range == cups.one_cup { ", so start small." } else { "." }
      } else {
        "They finished {cups.text(appetite.finished)} in the last {appetite.days} days."
      }
      " The aim is to keep a week's food in the bin. What's partly eaten counts as half."
    </p>
  </div>
}

// A sentence for each thing that has changed the figures, in the order that they're applied.
fn reasons(appetite: Appetite) -> List<Text> {
  Appetite { average, in_range, per_week, uneaten, allowance, room, .. } = appetite
  var said = List<Text>()
  if in_range != average {
    bound = if in_range > average {
      "raised to the keeper's least"
    } else {
      "lowered to the keeper's most"
    }

    said.push("Their average of {cups.text(average)} a week is {bound}, {cups.text(in_range)}.")
  }

  if per_week != in_range {
    said.push(
      "While there's trouble, a week's food is halved, from {cups.text(in_range)} to {cups.text(per_week)}."
    )
  }

  if allowance is some(Allowance { most, buried, left }) and room < per_week - uneaten {
    said.push(
      "The house has buried {cups.text(buried)} in the last seven days, and the keeper's most is {cups.text(most)}. "
        + if left == 0 { "That leaves no room." } else { "That leaves room for {cups.text(left)}." }
    )
  }

  said
}
