// The first clue's sums, for each turbine in view, and the switch between starts and arrivals.
import fields
import extra/data_table
import ../solving
import ../words

data Row { number: Int, start: Int, delay: Int, arrival: Int }
Row is fields.Fields

pub view Arrivals() {
  live rows = solving.shown_starts.map(it => Row {
    number: it.number,
    start: it.start,
    delay: it.turbine.weight.delay,
    arrival: it.arrival(),
  })

  live columns = [
    data_table.column("number", "Turbine"),
    data_table.column("start", "Start"),
    data_table.column("delay", "Delay"),
    data_table.column("arrival", "Arrival"),
  ]

  live table = data_table.table(@rows, row => "{row.number}", @columns)

  <label>
    <input
      type="checkbox"
      role="switch"
      checked={solving.shows_arrivals}
      on.change={solving.show_arrivals(checked)}
    />
    "Show arrivals on the hill"
  </label>
  <div class="arrivals">
    <data_table.Table table={@table} label="Starts and arrivals" cards={false}>
      view cell(row, field) {
        match field {
          "number" => "{row.number}"
          "start" => "{words.tenths(row.start)} s"
          "delay" => "{words.tenths(row.delay)} s"
          else => <b>"{words.tenths(row.arrival)} s"</b>
        }
      }
    </data_table.Table>
  </div>
}
