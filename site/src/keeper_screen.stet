// The keeper's own screen. For anyone else its query is refused.
import ../../src/keeping
import ./layout { Shell }
import ./pausing { PauseCard }

view KeeperScreen() at "/keeper" in Shell {
  live overview = await Server.keeping.overview()

  <title>"Keeper's round"</title>
  <main class="flow">
    <h1>"Keeper's round"</h1>
    <PauseCard current={@overview.pause}/>
  </main>
}
