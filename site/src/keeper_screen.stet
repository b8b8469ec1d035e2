// The keeper's own screen. For anyone else its query is refused.
import editing { Draft }
import widgets/toasts
import ../../share/cups
import ../../src/keeping { ShownLimits, ShownRange, WatchedCorner }
import ./drawings { Soil }
import ./layout { Field, Shell, ShowsSaved }
import ./pausing { PauseCard }
import ./trouble { TroubleCard }

view KeeperScreen() at "/keeper" in Shell {
  live overview = await Server.keeping.overview()

  <title>"Keeper's round"</title>
  <main class="flow">
    <header>
      <hgroup>
        <h1>"Keeper's round"</h1>
        <p>"The corners that have food in them, with the oldest first."</p>
      </hgroup>
      <a class="button" href="/check">"Do a lid check"</a>
    </header>
    <div class="with-side">
      <div class="stack">
        <TroubleCard troubles={@overview.troubles} is_keeper={true}/>
        if @overview.corners.is_empty() {
          <p class="empty">"There's no food in the bin, so there's nothing to watch."</p>
        }
        for watched in @overview.corners { <WatchedCard watched={watched}/> }
      </div>
      <div class="stack">
        <PauseCard current={@overview.pause}/>
        <ShowsSaved><RangeForm saved={@overview.range}/></ShowsSaved>
        <ShowsSaved><LimitsForm limits={@overview.limits}/></ShowsSaved>
      </div>
    </div>
  </main>
}

fn days_ago(days: Int) -> Text {
  if days < 1 { "under a day ago" } else { "{days.with_noun("day", "days")} ago" }
}

view WatchedCard(watched: WatchedCorner) {
  live feeding = watched.feeding
  live progress = watched.watch

  <article class="card watched">
    <Soil level={@feeding.sighting?.level else :untouched}/>
    <div class="row">
      <h2>{watched.corner.title}</h2>
      if @progress.is_lingering { <span class="badge danger">"Lingering"</span> }
      if @progress.is_unchecked { <span class="badge warning">"Unchecked"</span> }
    </div>
    <p>
      {cups.describe(@feeding.amount, @feeding.scraps)}
      if @feeding.was_found { ", found" } else { ", buried" }
      " by {@feeding.feeder} {days_ago(@progress.age_days)}."
    </p>
    <p class="muted">
      if @feeding.sighting is some(last) {
        "{last.reporter} saw it {last.level.label} {days_ago(@progress.unseen_days)}."
      } else {
        "Nobody has looked at it since."
      }
    </p>
  </article>
}

view RangeForm(saved: ShownRange) {
  var draft = Draft.of(saved)

  <form
    class="card"
    edits={edit @draft}
    key={1}
    on.submit={
      await Server.keeping.set_range(form)
      toasts.show("The range has been saved.", kind: :success)
    }
  >
    <h2>"A week's food"</h2>
    <p class="muted">"It follows what the worms finish, within this range."</p>
    <label>"The least" <select value={edit @draft.range.least}><WeeklyOptions/></select></label>
    <label>
      "The most"
      <select value={edit @draft.range.most}>
        <option value="">"No most"</option>
        <WeeklyOptions/>
      </select>
    </label>
    <div><button>"Save the range"</button></div>
  </form>
}

view WeeklyOptions() {
  for amount in cups.one_cup..=cups.largest_week {
    <option value={amount}>{cups.text(amount)}</option>
  }
}

view LimitsForm(limits: ShownLimits) {
  var draft = Draft.of(limits)

  <form
    class="card"
    edits={edit @draft}
    key={1}
    on.submit={
      await Server.keeping.set_limits(form)
      toasts.show("The day limits have been saved.", kind: :success)
    }
  >
    <h2>"When to flag a corner"</h2>
    <Field
      label="Lingering: days since it was fed"
      type="number"
      value={edit @draft.lingering_days}
      required
    />
    <Field
      label="Unchecked: days since anyone looked"
      type="number"
      value={edit @draft.unchecked_days}
      required
    />
    <div><button>"Save the day limits"</button></div>
  </form>
}
