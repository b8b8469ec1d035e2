// How the worms have kept up, week by week and feeding by feeding.
import icons { Icon }
import locale
import extra/data_table { DataTable, FilterOption }
import ../../share/corners { Corner }
import ../../share/cups
import ../../src/history { HistoryRow }
import ./amount_editor { AmountEditor }
import ./layout { Shell }
import ./weekly_chart { WeeklyChart }

view HistoryScreen() at "/history" in Shell {
  live weeks = await Server.history.weeks()
  live feedings = await Server.history.feedings()

  <title>"History"</title>
  <main class="flow">
    <h1>"History"</h1>
    <WeeklyChart weeks={@weeks}/>
    <h2>"Every feeding"</h2>
    <FeedingsTable feedings={@feedings}/>
  </main>
}

fn id_of(feeding: HistoryRow) -> Text { "{feeding.corner.name}-{feeding.number}" }

view FeedingsTable(feedings: List<HistoryRow>) {
  var editing_id: Text? = none
  live edited = feedings.first_where(feeding => @editing_id == id_of(feeding))
  live corner_options = Corner.all.map(it => FilterOption { value: it.name, label: it.title })
  live columns = [
    data_table.column("buried_at", "Date"),
    data_table.column("corner", "Corner", options: @corner_options),
    data_table.column("feeder", "Who", filter: true),
    data_table.column("scraps", "What", cell_class: "wrap"),
    data_table.column("amount", "Amount", searchable: false),
    data_table.column("days_taken", "Outcome", searchable: false),
    data_table.actions_column("Correct"),
  ]
  live table = data_table.table(feedings, id_of, @columns, default_sort: "-buried_at")

  <DataTable table={@table} label="Feedings" empty="Nothing has been buried yet.">
    view cell(feeding, field) {
      match field {
        "buried_at" => "{locale.moment_date(feeding.buried_at)}"
        "corner" => "{feeding.corner.title}"
        "feeder" => if feeding.was_found { "Found by {feeding.feeder}" } else { "{feeding.feeder}" }
        "amount" => "{feeding.amount.map(amount => cups.text(amount)) else "Unknown"}"
        "days_taken" => <Outcome feeding={feeding}/>
        "actions" => if feeding.may_correct {
          <button
            class="icon ghost small"
            aria-label="Correct the amount in the {feeding.corner.label}"
            title="Correct the amount"
            on.click={@editing_id = id_of(feeding)}
          >
            <Icon name={icons.pencil}/>
          </button>
        }
        else => "{feeding.scraps}"
      }
    }
  </DataTable>
  if @edited is some(row) { <AmountEditor row={row} on.close={@editing_id = none}/> }
}

view Outcome(feeding: HistoryRow) {
  match feeding.days_taken {
    some(days) if feeding.level == :taken_out => <span class="badge danger">
      if days == 0 {
        "Taken out within a day"
      } else {
        "Taken out after {days.with_noun("day", "days")}"
      }
    </span>
    some(0) => <span class="badge success">"Gone within a day"</span>
    some(days) => <span class="badge success">"Gone in {days.with_noun("day", "days")}"</span>
    none => <span class="badge warning">{feeding.level?.title else "Not checked yet"}</span>
  }
}
