// The status board.
import ../../src/board
import ./layout { Layout }

view BoardScreen() at "/" in Layout {
  live status = await Server.board.status()

  if @status.next is some(next) { <h1>"Feed the {next.label} corner"</h1> }
  <ul class="list">
    for listed in @status.corners {
      <li>"{listed.corner.title}: {if listed.is_open { "open" } else { "closed" }}"</li>
    }
  </ul>
  <button on.click={Server.sign_out("/")}>"Sign out"</button>
}
