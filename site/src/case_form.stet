// Turns what has been typed about a new case into a booking, or says what's wrong with it.
import unicode
import ./clock
import ./day { Booking, Day, Room }
import ./forms { Review }
import ./kits { Kit, TraySet }
import ./times

pub data CaseForm {
  title: Text = "",
  room: Room = :four,
  start: Text = "",
  end: Text = "",
  sets: List<TraySet> = [],
}

pub fn CaseForm.choose(edit self, set: TraySet, is_needed: Bool) {
  @sets.retain(other => other != set)
  if is_needed { @sets.push(set) }
}

pub fn CaseForm.review(self, day: Day) -> Review<Booking> {
  // The case that's booked is the one that was typed, with every set that was ticked.
  claim if result is :allowed(booking) {
    booking.room == @room
      and clock.parse(@start) == booking.start
      and clock.parse(@end) == booking.end
      and booking.kits == @sets.map(set => Kit.set(set))
  }

  // Its id and its times are ones that it can be booked with.
  claim if result is :allowed(booking) {
    day.now < booking.start
      and booking.end <= 21 * 60
      and every other in day.bookings { other.id != booking.id and other.is_clear_of(booking) }
  }

  title = unicode.trim(@title)
  if title.is_empty() { return :refused("Give the procedure a name.") }

  var id = day.bookings.size + 1
  while day.bookings.any(it => it.id == id) { id += 1 }
  {
    (start, end) = forms.read_times(@start, @end)
    booking = Booking { id, room: @room, title, start, end, kits: @sets.map(set => Kit.set(set)) }
    times.check_new(day, booking)
    if @sets.is_empty() { :refused("Tick the sets that it needs.") } else { :allowed(booking) }
  } catch refusal {
    :refused(forms.explain(refusal, day))
  }
}
