// A dialog that corrects how much went into a corner.
import editing { Draft }
import widgets/dialog { Dialog }
import ../../src/feeding
import ../../src/history { HistoryRow }
import ./feeding_form { AmountOptions }

pub view AmountEditor(row: HistoryRow, on.close) {
  var draft = Draft.of(row.amount)

  <Dialog aria-label="Correct the amount" on.close={on.close()}>
    <form
      edits={edit @draft}
      key={row.number}
      on.submit={
        await Server.feeding.correct_amount(row.corner, row.number, form)
        on.close()
      }
    >
      <h2>"How much went in the {row.corner.label}?"</h2>
      <label>
        "Amount"
        <select value={edit @draft}>
          <option value="">"Unknown"</option>
          <AmountOptions/>
        </select>
      </label>
      <footer>
        <button type="button" on.click={on.close()}>"Cancel"</button>
        <button class="primary">"Save"</button>
      </footer>
    </form>
  </Dialog>
}
