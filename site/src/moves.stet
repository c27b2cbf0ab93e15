// Changes the times of a case, pushes back those that it runs into, and takes their trays along.
import ./acts { Refusal }
import ./clock { Minute }
import ./day { Booking, Day }
import ./kits { Kit }
import ./trays { Tray, Trip }

// A case as it's booked, and the times that it's to have instead.
pub data Move { was: Booking, start: Minute, end: Minute } where start < end

pub fn Move.booking(self) -> Booking { Booking { ..@was, start: @start, end: @end } }

// The room's later cases that have to make way, in turn. Fails if the move isn't allowed.
pub fn pushes_for(day: Day, move: Move) -> List<Move> {
  check_times(day, move)
  others = day.bookings.filter(it => it.room == move.was.room and it.id != move.was.id)
  if others.first_where(it => it.start <= move.start < it.end) is some(other) {
    fail Refusal.room_taken(other)
  }

  var pushes = List<Move>(), free_from = move.end
  for next in others.filter(it => it.start > move.start).sorted_by(it => it.start) {
    if next.start >= free_from { break }
    end = free_from + next.length()
    if end > clock.closing_time { fail Refusal.pushed_too_late(next, end) }
    pushes.push(Move { was: next, start: free_from, end })
    free_from = end
  }

  pushes
}

// The rules that don't depend on the room's other cases.
fn check_times(day: Day, move: Move) {
  case = move.was
  if not day.bookings.has(case) { fail Refusal.no_such_booking }
  if case.end <= day.now { fail Refusal.already_ended }
  if case.start <= day.now {
    if move.start != case.start { fail Refusal.start_is_fixed }
    if move.end < day.now { fail Refusal.ends_before_now }
  } else if move.start <= day.now {
    fail Refusal.already_started
  }

  if move.booking() == case { fail Refusal.same_times }
  if move.end > clock.closing_time { fail Refusal.ends_too_late }
}

// The day once these cases have their new times. Each keeps its place in the books, which is what
// settles a tie for a tray.
pub fn carry_out(day: Day, moves: [Move]) -> Day {
  bookings = day.bookings.map(booking => move_of(moves, booking.id)?.booking() else copy booking)
  trays = day.trays.map(tray => {
    Tray { ..tray, trips: tray.trips.map(trip => trip_after(moves, trip, tray.kit)) }
  })

  Day { now: day.now, trays, bookings }
}

fn move_of(moves: [Move], id: Int) -> Move? { moves.first_where(move => move.was.id == id) }

fn trip_after(moves: [Move], trip: Trip, kit: Kit) -> Trip {
  id = trip.purpose.case() else return trip
  move = move_of(moves, id) else return trip
  Trip { ..trip, used_until: move.end, back_at: move.end + kit.turnaround() }
}
