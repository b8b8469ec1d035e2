// The form that records what someone buried.
import icons { Icon }
import widgets/toasts
import ../../share/burial { DaysAgo, just_now }
import ../../share/corners { Corner }
import ../../share/cups { Amount, Scraps }
import ../../src/appetite { Appetite }
import ../../src/feeding
import ./layout { Field }

pub view FeedingForm(corner: Corner, appetite: Appetite) {
  // They may have buried this already, so it stands unless it would now go past the keeper's most.
  var first_suggested: Amount = appetite.suggested
  var picked: Amount? = none
  var days_ago: DaysAgo = just_now
  live is_past_most =
    appetite.allowance is some(allowance) and @first_suggested > max(allowance.left, cups.half_cup)
  live amount: Amount = @picked
    else if @is_past_most { appetite.suggested } else { @first_suggested }

  fn record(scraps: Scraps) {
    await Server.feeding.record(corner, @amount, scraps, @days_ago)
    toasts.show(
      "Thanks! The {corner.label} corner is closed until its food is gone.",
      kind: :success,
    )
  }

  // allow(unchecked-edit): this adds a feeding, and its amount starts as a suggestion.
  <form on.submit={await record(form)}>
    if @is_past_most {
      <p class="alert warning" role="status">
        "The suggestion is down from {cups.text(@first_suggested)} to {cups.text(appetite.suggested)}, because of the keeper's most. If you've already buried more, say how much."
      </p>
    }
    <AmountStepper amount={@amount} on.change={@picked = value}/>
    <WhenField days_ago={edit @days_ago}/>
    <Field
      label="What was it? (optional)"
      name="scraps"
      placeholder="apple cores and coffee grounds"
      autocomplete="off"
    />
    <div class="row">
      <button class="primary">"I buried {cups.text(@amount)}"</button>
      <button type="button" class="ghost" on.click={await Server.feeding.release_corner(corner)}>
        "Never mind"
      </button>
    </div>
  </form>
}

// A refusal that names this field is shown after its label, inside the div. `data-never-store` has
// a reload go back to "Just now", since an old choice that came back could be saved as a date that
// can't be corrected.
view WhenField(edit days_ago: DaysAgo) {
  <div>
    <label>
      "When did you bury it?"
      <select name="days_ago" data-never-store="" value={edit @days_ago}>
        for days in just_now..=burial.most_days_ago {
          <option value={days}>{burial.label(days)}</option>
        }
      </select>
    </label>
  </div>
}

// `data-never-store` has a reload go back to the present suggestion, and not to an earlier pick.
pub view AmountStepper(amount: Amount, on.change: Amount) {
  fn step(half_cups: Int) {
    if Amount.of(amount + half_cups) is some(stepped) { on.change(stepped) }
  }

  <div class="stepper" role="group" aria-label="Amount">
    <button
      type="button"
      class="icon"
      aria-label="Half a cup less"
      disabled={amount == cups.half_cup}
      on.click={step(-1)}
    >
      <Icon name={icons.minus}/>
    </button>
    <select
      aria-label="Cups buried"
      data-never-store=""
      value={amount}
      on.change={on.change(value)}
    >
      <AmountOptions/>
    </select>
    <button
      type="button"
      class="icon"
      aria-label="Half a cup more"
      disabled={amount == cups.largest_amount}
      on.click={step(1)}
    >
      <Icon name={icons.plus}/>
    </button>
  </div>
}

pub view AmountOptions() {
  for amount in cups.half_cup..=cups.largest_amount {
    <option value={amount}>{cups.text(amount)}</option>
  }
}
