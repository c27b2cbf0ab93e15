// The day's bookings, by room on a timeline and by time in a table.
import fields
import icons { Icon }
import extra/data_table
import ../day { Room }
import ../schedule { Listing, Standing }
import ../session
import ../times_form { TimesForm }
import ../wording
import ./change_times { ChangeTimes }
import ./new_case { NewCase }
import ./suggestions { Suggestions }
import ./timeline { Bar, Lane, Timeline }

live listings = schedule.listings(session.today)

pub view Bookings() {
  var is_adding = false
  var changing: TimesForm? = none

  // On a phone, a toast would put its Undo over either form's last button.
  fn add() {
    session.dismiss_undo()
    @is_adding = true
  }

  fn change(form: TimesForm) {
    session.dismiss_undo()
    @changing = form
  }

  <section class="panel" tabindex="-1">
    <header>
      <hgroup>
        <h2>"Today's bookings"</h2>
        <p>
          "A case takes its trays when it starts, and waits for any that's late. "
          "Later cases show the trays that they're due to get."
        </p>
      </hgroup>
      <button class="primary" on.click={add()}>
        <Icon name={icons.plus}/>"Add a case"
      </button>
    </header>
    <Suggestions on.fill_in={change(value)}/>
    <Board/>
    <BookingTable on.retime={change(value)}/>
    if @is_adding { <NewCase on.close={@is_adding = false}/> }
    if @changing is some(form) { <ChangeTimes first={form} on.close={@changing = none}/> }
  </section>
}

view Board() {
  <div class="scroller board" tabindex="0" role="group" aria-label="The day in each room">
    <Timeline now={session.today.now}>
      for room in Room.all {
        <Lane label={room.label}>
          for listing in @listings.filter(it => it.booking.room == room) key listing.booking.id {
            booking = listing.booking
            tip = "{booking.title}, {wording.hours(booking)}: {listing.standing.label}"
            <Bar
              from={booking.start}
              to={booking.end}
              class="case"
              data-standing={listing.standing}
              data-tip={tip}
            >
              {booking.title}
            </Bar>
          }
        </Lane>
      }
    </Timeline>
  </div>
}

data Row {
  id: Int,
  title: Text,
  hours: Text,
  room: Text,
  trays: Text,
  standing: Standing,
  has_ended: Bool,
}

Row is fields.Fields

fn row_of(listing: Listing, now: Int) -> Row {
  booking = listing.booking
  trays = listing.supplies.map(it => wording.supply(it, booking, now)).join(", ")
  Row {
    id: booking.id,
    title: booking.title,
    hours: wording.hours(booking),
    room: booking.room.label,
    trays,
    standing: listing.standing,
    has_ended: booking.end <= now,
  }
}

view BookingTable(on.retime: TimesForm) {
  live columns = [
    data_table.column("title", "Procedure", width: 185, cell_class: "wrap"),
    data_table.column("hours", "Time", width: 115),
    data_table.column("room", "Room", width: 80),
    data_table.column("trays", "Trays", sortable: false, cell_class: "wrap"),
    data_table.column("standing", "Status", width: 125),
    data_table.actions_column("Action", width: 205),
  ]
  live rows = @listings.map(listing => row_of(listing, session.today.now))
  live table = data_table.table(@rows, row => "{row.id}", @columns, is_paged: false)

  <data_table.Table table={@table} label="Bookings" empty="Nothing is booked.">
    view cell(row, field) {
      match field {
        "standing" => <StandingBadge standing={row.standing}/>
        "actions" => <RowButtons row={row} on.retime={on.retime(value)}/>
        else => "{@table.cell_text(row, field)}"
      }
    }
  </data_table.Table>
}

view StandingBadge(standing: Standing) {
  <span
    class="badge"
    class.success={standing == :covered}
    class.primary={standing == :under_way}
    class.danger={standing is :short | :waiting | :went_short}
  >
    {standing.label}
  </span>
}

view RowButtons(row: Row, on.retime: TimesForm) {
  if row.has_ended { return }

  <div class="buttons">
    <button
      class="small"
      aria-label="Change times of {row.title}"
      on.click={on.retime(TimesForm(session.today.booking(row.id)))}
    >
      "Change times"
    </button>
    <CancelButton row={row}/>
  </div>
}

view CancelButton(row: Row) {
  if row.standing is not (:covered | :short) { return }

  <button
    class="small"
    aria-label="Cancel {row.title}"
    on.click={session.record_with_undo(:cancel(session.today.booking(row.id)))}
  >
    "Cancel"
  </button>
}
