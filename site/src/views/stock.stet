// Every tray and pack, with the buttons that take one out of use or bring it back.
import fields
import extra/data_table { DataTable }
import ../clock { span }
import ../session
import ../trays { Status, Tray }
import ../wording
import ./racks { Racks }

data Row {
  code: Text,
  title: Text,
  place: Text,
  instruments: Int,
  turnaround: Int,
  days_left: Int,
  status: Status,
  state: Text,
}

Row is fields.Fields

fn row_of(tray: Tray, now: Int) -> Row {
  Row {
    code: tray.code,
    title: tray.kit.title(),
    place: tray.place.label(),
    instruments: tray.kit.wash_count(),
    turnaround: tray.kit.turnaround(),
    days_left: tray.days_left,
    status: tray.status(now),
    state: wording.status(tray, now),
  }
}

pub view Stock() {
  // One page holds the whole stock.
  var query = data_table.Query { page_size: 50 }

  live columns = [
    data_table.column("code", "Label"),
    data_table.column("title", "Tray or pack", cell_class: "wrap"),
    data_table.column("place", "Place"),
    data_table.column("instruments", "Items"),
    data_table.column("turnaround", "Turnaround"),
    data_table.column("days_left", "Days left"),
    data_table.column("status", "Status", filter: true, also_shows: ["state"]),
    data_table.actions_column("Action", width: 112),
  ]
  live rows = session.today.trays.map(tray => row_of(tray, session.today.now))
  live table = data_table.table(@rows, row => row.code, @columns, @query, on.query: @query = value)

  <section class="panel">
    <hgroup>
      <h2>"The sterile store"</h2>
      <p>
        "Quarantine a tray that's torn or wet. One that's expired or in quarantine has to be "
        "sterilized again before it's offered."
      </p>
    </hgroup>
    <Racks day={session.today}/>
    <DataTable table={@table} label="Stock">
      view cell(row, field) {
        match field {
          "turnaround" => "{span(row.turnaround)}"
          "days_left" if row.status == :opened => "–"
          "status" => <StatusBadge row={row}/>
          "actions" => <RowButton row={row}/>
          else => "{@table.cell_text(row, field)}"
        }
      }
    </DataTable>
  </section>
}

view StatusBadge(row: Row) {
  <span
    class="badge"
    class.success={row.status == :sealed}
    class.danger={row.status is :expired | :quarantined}
  >
    {row.state}
  </span>
}

const double_press_ms = 1000.0

view RowButton(row: Row) {
  var pressed_at: F64? = none

  // Space only clicks when it's let go, however long it has been held.
  var space_down_at: F64? = none

  // The button changes its job at the first press, so a second is ignored. That takes two guards.
  // Keys have no click count, so they need the time, which only stops this button's Resterilize.
  // The count stops a double click that's slower than that, or whose first click has moved another
  // row's Quarantine under the pointer.
  fn press(event: PointerEvent) {
    began_at = @space_down_at.take() else event.time_stamp
    is_repeat = @pressed_at is some(last) and began_at - last <= double_press_ms
    @pressed_at = event.time_stamp
    if event.click_count > 1 { return }
    if row.status == :sealed {
      session.record_with_undo(:quarantine(row.code))
    } else if not is_repeat {
      session.record_with_undo(:resterilize(row.code))
    }
  }

  if row.status == :opened { return }

  verb = if row.status == :sealed { "Quarantine" } else { "Resterilize" }

  <button
    class="small"
    aria-label="{verb} {row.code}"
    on.keydown.space={if not event.repeat { @space_down_at = event.time_stamp }}
    on.click={press(event)}
  >
    {verb}
  </button>
}
