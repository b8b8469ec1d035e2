// The status board: the answer to "can I feed them?", beside a picture of the bin.
import ../../src/board
import ../../src/diary
import ./appetite_card { AppetiteCard }
import ./bin_picture { BinPicture }
import ./diary_screen { DiaryList }
import ./keeper_alerts { KeeperAlerts }
import ./layout { Shell }
import ./menu_card { MenuCard }
import ./trouble { TroubleCard }
import ./verdict { VerdictCard }

view BoardScreen() at "/" in Shell {
  live status = await Server.board.status()
  live latest = await Server.diary.latest()

  <title>"Are the Worms Hungry?"</title>
  <main class="flow">
    if @status.is_keeper { <KeeperAlerts/> }
    <TroubleCard troubles={@status.troubles} is_keeper={@status.is_keeper}/>
    <div class="board">
      <VerdictCard status={@status}/>
      <BinPicture corners={@status.corners} verdict={@status.verdict}/>
    </div>
    <div class="board">
      <div class="board-notes">
        <AppetiteCard appetite={@status.appetite}/>
        <MenuCard/>
      </div>
      <div class="card stack">
        <div class="row">
          <h2>"Lately"</h2>
          <a class="end" href="/diary">"The whole diary"</a>
        </div>
        <DiaryList entries={@latest}/>
      </div>
    </div>
  </main>
}
