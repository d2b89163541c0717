// Everything that has happened tonight, to search and filter.
import extra/data_table { Query, column }
import ../rules/logbook
import ../state/shift
import ./runs { Runs }

var query = Query { page_size: 10 }

pub fn turn_to_the_newest() { @query = @query.with_page(1) }

pub view StationLog() {
  live columns = [
    column("time", "Time", sortable: false),
    column("source", "Source", sortable: false, filter: true),
    column("event", "Event", sortable: false, filter: true),
    column("detail", "Detail", sortable: false),
  ]
  live journal = shift.station.journal
  live lines = logbook.lines(@journal, shift.tonight)
  live table =
    data_table.table(@lines, line => "{line.number}", @columns, @query, on.query: @query = value)

  <section class="panel log" aria-label="Station log">
    <h2>"Station log"</h2>
    <data_table.Toolbar table={@table}/>
    <data_table.Table table={@table} label="Log" cards={false}>
      view cell(line, field) { <Runs text={@table.cell_text(line, field)}/> }
    </data_table.Table>
    <data_table.Footer table={@table}/>
  </section>
}
