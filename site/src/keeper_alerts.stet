// What a keeper is told at the top of the board, so that they needn't go looking for it.
import locale
import ../../src/keeping { WatchedCorner }
import ../../src/people

pub view KeeperAlerts() {
  live overview = Server.keeping.overview()
  live everyone = Server.people.list()

  <div class="keeper-alerts">
    if @overview is some(overview) {
      lingering = overview.corners.filter(it => it.watch.is_lingering)
      unchecked = overview.corners.filter(it => it.watch.is_unchecked)
      if not lingering.is_empty() or not unchecked.is_empty() {
        <p class="alert warning">
          <span>
            if not lingering.is_empty() { "Lingering: {labels(lingering)}. " }
            if not unchecked.is_empty() { "Unchecked: {labels(unchecked)}. " }
            <a href="/keeper">"Do your round"</a>
          </span>
        </p>
      }
    }
    if @everyone is some(everyone) {
      waiting = everyone.count(person => person.role is :waiting and not person.is_disabled)
      if waiting > 0 {
        <p class="alert">
          <span>
            "{waiting.with_noun("person is", "people are")} waiting to be let in. "
            <a href="/people">"See who"</a>
          </span>
        </p>
      }
    }
  </div>
}

fn labels(corners: [WatchedCorner]) -> Text {
  locale.list(corners.map(it => Text(it.corner.label)))
}
