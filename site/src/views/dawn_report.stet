// How the night went.
import fields
import extra/data_table { column }
import widgets/dialog { Dialog }
import ../rules/fleet { Satellite }
import ../rules/night { last_night }
import ../rules/tally { Tally }
import ../state/shift
import ./dialog_title { DialogTitle }
import ./gain { figure }
import ./nights

data Result { satellite: Text, home: Int, lost: Int, on_board: Int, score: Int }
pub Result is fields.Fields

fn result_of(satellite: Satellite) -> Result {
  Tally { home, lost, on_board, score } = Tally.of([shift.station.recorder(satellite)])
  Result { satellite: satellite.title, home, lost, on_board, score }
}

fn verdict(lead: Int) -> Text {
  if lead > 0 { return "You beat the autopilot by {lead}★." }
  if lead < 0 { return "The autopilot would have scored {-lead}★ more." }
  "That's level with the autopilot. Try giving a pass to a satellite that is about to overflow."
}

pub view DawnReport() {
  var is_open = true

  if @is_open {
    <Dialog aria-label="Shift report" on.close={@is_open = false}>
      <DialogTitle class="title">"Night {shift.tonight.number} is over"</DialogTitle>
      <p class="final-score">"{figure(shift.so_far.score)}★"</p>
      <p class="verdict">{verdict(shift.so_far.score - shift.on_autopilot.score)}</p>
      <Results/>
      <footer>
        <button class="ghost" on.click={@is_open = false}>"Look around"</button>
        <button on.click={nights.begin(shift.tonight.number)}>"Try it again"</button>
        <button
          class="primary"
          disabled={shift.tonight.number == last_night}
          on.click={nights.begin(shift.tonight.number + 1)}
        >
          "Next night"
        </button>
      </footer>
    </Dialog>
  }
}

view Results() {
  live columns = [
    column("satellite", "Satellite"),
    column("home", "Home", numeric: true),
    column("lost", "Lost", numeric: true),
    column("on_board", "On board", numeric: true),
    column("score", "Stars", numeric: true),
  ]
  live table = data_table.table(Satellite.all.map(result_of), row => row.satellite, @columns)

  <data_table.Table table={@table} label="Pictures by satellite" cards={false}>
    view cell(row, field) {
      if field == "score" { "{figure(row.score)}" } else { "{@table.cell_text(row, field)}" }
    }
  </data_table.Table>
}
