// Looks for a later start at which a booking that's short would have all its trays.
import ./clock
import ./day { Booking, Day }
import ./moves { Move }
import ./shortlist

const minutes_between_marks = 5

// `move` is none if no start today works.
pub data Suggestion { case: Booking, move: Move? }

// One for each later booking that's short, in the order that they start.
pub fn suggestions(day: Day) -> List<Suggestion> {
  short = short_bookings(day)
  cases = day.bookings.filter(it => short.has(it.id)).sorted_by(it => it.start)
  cases.map(case => Suggestion { case, move: first_that_works(day, case, short) })
}

// The ids of the later bookings that will lack a tray at their start.
fn short_bookings(day: Day) -> List<Int> { shortlist.shortfalls(day).map(it => it.need.booking) }

// `short` has the ids of the bookings that are short as things stand.
fn first_that_works(day: Day, case: Booking, short: [Int]) -> Move? {
  for start in case.start + 1..=clock.closing_time - case.length() {
    if start % minutes_between_marks != 0 { continue }
    move = Move { was: case, start, end: start + case.length() }
    if works(day, move, short) { return move }
  }

  none
}

fn works(day: Day, move: Move, short: [Int]) -> Bool {
  pushes = moves.pushes_for(day, move) catch _ { return false }
  short_bookings(moves.carry_out(day, [move] + pushes))
    .all(id => id != move.was.id and short.has(id))
}
