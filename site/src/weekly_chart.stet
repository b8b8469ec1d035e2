// A pair of bars for each week: what was buried, and what was finished.
import ../../share/cups
import ../../src/history { Week }

pub view WeeklyChart(weeks: [Week]) {
  live tallest = weeks.map(week => max(week.buried, week.finished)).max() else 0

  <figure class="card chart">
    <figcaption class="row">
      <h2>"Cups each week"</h2>
      <span class="key buried end">"Buried"</span>
      <span class="key finished">"Seen gone"</span>
    </figcaption>
    <ol>
      for week in weeks {
        <li>
          <div
            class="bars"
            role="img"
            aria-label="{cups.text(week.buried)} buried, {cups.text(week.finished)} seen gone"
          >
            <Bar kind="buried" half_cups={week.buried} tallest={@tallest}/>
            <Bar kind="finished" half_cups={week.finished} tallest={@tallest}/>
          </div>
          <small>{week_label(week.weeks_ago)}</small>
        </li>
      }
    </ol>
  </figure>
}

view Bar(kind: Literal, half_cups: Int, tallest: Int) {
  <div class="bar {kind}" style.--length="{half_cups * 100 / max(tallest, 1)}%">
    if half_cups > 0 { <span>{cups.number(half_cups)}</span> }
  </div>
}

fn week_label(weeks_ago: Int) -> Text {
  if weeks_ago == 0 { "Last 7 days" } else { "{weeks_ago} wk ago" }
}
