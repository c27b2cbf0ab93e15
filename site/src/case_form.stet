// Turns what has been typed about a new case into a booking, or says what's wrong with it.
import unicode
import ./acts { Refusal }
import ./clock { time }
import ./day { Booking, Day, Room }
import ./kits { Kit, TraySet }

pub data CaseForm {
  title: Text = "",
  room: Room = :four,
  start: Text = "",
  end: Text = "",
  sets: List<TraySet> = [],
}

pub data Problem { message: Text }

pub fn CaseForm.choose(edit self, set: TraySet, is_needed: Bool) {
  @sets.retain(other => other != set)
  if is_needed { @sets.push(set) }
}

pub fn CaseForm.booking(self, day: Day) -> Booking {
  // The case that's booked is the one that was typed, with every set that was ticked.
  claim if succeeds {
    result.room == @room
      and clock.parse(@start) == result.start
      and clock.parse(@end) == result.end
      and result.kits == @sets.map(set => Kit.set(set))
  }

  title = unicode.trim(@title)
  if title.is_empty() { refuse("Give the procedure a name.") }
  start = clock.parse(@start) else refuse("Say when it starts.")
  end = clock.parse(@end) else refuse("Say when it ends.")
  if end <= start { refuse("It has to end after it starts.") }

  var id = day.bookings.size + 1
  while day.bookings.any(it => it.id == id) { id += 1 }
  booking = Booking { id, room: @room, title, start, end, kits: @sets.map(set => Kit.set(set)) }
  var trial = copy day
  acts.apply(edit trial, :book(booking)) catch refusal { refuse(explain(refusal, day)) }
  if @sets.is_empty() { refuse("Tick the sets that it needs.") }
  booking
}

fn refuse(message: Str) -> never { fail Problem { message } }

fn explain(refusal: Refusal, day: Day) -> Text {
  match refusal {
    :already_started => "It has to start after {time(day.now)}, which is now."
    :ends_too_late => "It has to end by {time(clock.closing_time)}."
    :room_taken(other) =>
      "{other.room.label} has {other.title} from {time(other.start)} to {time(other.end)}."
    else => panic("a new booking can't be refused for this")
  }
}
