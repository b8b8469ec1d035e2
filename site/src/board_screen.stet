// The status board: the answer to "can I feed them?", beside a picture of the bin.
import ../../src/board
import ./appetite_card { AppetiteCard }
import ./bin_picture { BinPicture }
import ./keeper_alerts { KeeperAlerts }
import ./layout { Shell }
import ./verdict { VerdictCard }

view BoardScreen() at "/" in Shell {
  live status = await Server.board.status()

  <title>"Are the Worms Hungry?"</title>
  <main class="flow">
    if @status.is_keeper { <KeeperAlerts/> }
    <div class="board">
      <VerdictCard status={@status}/>
      <BinPicture corners={@status.corners}/>
    </div>
    <AppetiteCard appetite={@status.appetite}/>
  </main>
}
