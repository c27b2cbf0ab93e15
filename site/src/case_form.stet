// Turns what has been typed about a new case into a booking, or says what's wrong with it.
import unicode
import ./acts { Refusal }
import ./clock { time }
import ./day { Booking, Day, Room }
import ./kits { Kit, TraySet }

pub data CaseForm {
  title: Text = "",
  room: Room = :four,
  start: Text = "",
  end: Text = "",
  sets: List<TraySet> = [],
}

pub data Problem { message: Text }

pub fn CaseForm.choose(edit self, set: TraySet, is_needed: Bool) {
  @sets.retain(other => other != set)
  if is_needed { @sets.push(set) }
}

pub fn CaseForm.booking(self, day: Day) -> Booking {
  // The case that's booked is the one that was typed, with every set that was ticked.
  claim if succeeds {
    result.room == @room
      and clock.parse(@start) == result.start
      and clock.parse(@end) == result.end
      and result.kits == @sets.map(set => Kit.set(set))
  }

  title = unicode.trim(@title)
  if title.is_empty() { refuse("Give the procedure a name.") }
  start = clock.parse(@start) else refuse("Say when it starts.")
  end = clock.parse(@end) else refuse("Say when it ends.")
  if end <= start { refuse("It has to end after it starts.") }

  var id = day.bookings.size + 1
  while day.bookings.any(it => it.id == id) { id += 1 }
  booking = Booking { id, room: @room, title, start, end, kits: @sets.map(set => Kit.set(set)) }
  var trial = copy day
  acts.apply(edit trial, :book(booking)) catch refusal { refuse(explain(refusal, day)) }
  if @sets.is_empty() { refuse("Tick the sets that it needs.") }
  booking
}

fn refuse(message: Str) -> never { fail Problem { message } }

// Why a case can't have the times that were typed, whether it's new or is being changed.
pub fn explain(refusal: Refusal, day: Day) -> Text {
  match refusal {
    :already_started => "It has to start after {time(day.now)}, which is now."
    :ends_too_late => "It has to end by {time(clock.closing_time)}."
    :room_taken(other) =>
      "{other.room.label} has {other.title} from {time(other.start)} to {time(other.end)}."
    :pushed_too_late(other, until) => "That would push {other.title} to end at {time(until)}, and every case has to end by {time(clock.closing_time)}."
    :start_is_fixed => "It has started, so its start can't change."
    :ends_before_now => "It can't end before {time(day.now)}, which is now."
    :same_times => "Those are its present times."
    :already_ended => "It has ended, so it can't be changed."
    :no_such_booking => "It has just been changed or canceled. Close this, and look again."
    else => panic("a case's times can't be refused for this")
  }
}
