// The form that records what someone buried.
import icons { Icon }
import widgets/toasts
import ../../share/corners { Corner }
import ../../share/cups { Amount }
import ../../src/bin { Scraps }
import ../../src/feeding
import ./layout { Field }

pub view FeedingForm(corner: Corner, suggested: Amount) {
  var amount: Amount = suggested

  fn record(scraps: Scraps) {
    await Server.feeding.record(corner, @amount, scraps)
    toasts.show(
      "Thanks! The {corner.label} corner is closed until its food is gone.",
      kind: :success,
    )
  }

  // allow(unchecked-edit): this adds a feeding, and its amount starts as a suggestion.
  <form on.submit={await record(form)}>
    <AmountStepper amount={@amount} on.change={@amount = value}/>
    <Field
      label="What was it? (optional)"
      name="scraps"
      placeholder="apple cores and coffee grounds"
      autocomplete="off"
    />
    <div class="row">
      <button class="primary">"I buried {cups.text(@amount)}"</button>
      <button type="button" class="ghost" on.click={await Server.feeding.release_corner(corner)}>
        "Never mind"
      </button>
    </div>
  </form>
}

pub view AmountStepper(amount: Amount, on.change: Amount) {
  fn step(half_cups: Int) {
    if Amount.of(amount + half_cups) is some(stepped) { on.change(stepped) }
  }

  <div class="stepper" role="group" aria-label="Amount">
    <button
      type="button"
      class="icon"
      aria-label="Half a cup less"
      disabled={amount == cups.half_cup}
      on.click={step(-1)}
    >
      <Icon name={icons.minus}/>
    </button>
    <select
      aria-label="Cups buried"
      data-never-store=""
      value={amount}
      on.change={on.change(value)}
    >
      <AmountOptions/>
    </select>
    <button
      type="button"
      class="icon"
      aria-label="Half a cup more"
      disabled={amount == cups.largest_amount}
      on.click={step(1)}
    >
      <Icon name={icons.plus}/>
    </button>
  </div>
}

pub view AmountOptions() {
  for amount in cups.half_cup..=cups.largest_amount {
    <option value={amount}>{cups.text(amount)}</option>
  }
}
