// The status board.
import ../../src/board
import ./layout { Shell }

view BoardScreen() at "/" in Shell {
  live status = await Server.board.status()

  <main class="flow">
    if @status.next is some(next) { <h1>"Feed the {next.label} corner"</h1> }
    <ul class="list">
      for listed in @status.corners {
        <li>"{listed.corner.title}: {if listed.is_open { "open" } else { "closed" }}"</li>
      }
    </ul>
  </main>
}
