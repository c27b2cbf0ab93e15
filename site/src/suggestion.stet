// Looks for a later start at which a booking that's short would have all its trays.
import ./clock
import ./day { Booking, Day }
import ./moves { Move }
import ./rota
import ./shortfalls { Shortfall }

const minutes_between_marks = 5

// `move` is none if no later start today works.
pub data Suggestion { case: Booking, move: Move? }

// One for each later booking that's short, in the order that they start.
pub fn suggestions(day: Day) -> List<Suggestion> {
  claim every case in day.bookings {
    is_short(day, case.id) == any suggested in result { suggested.case == case }
  }

  claim every suggested in result {
    suggested.move == first_that_works(day, suggested.case, short_bookings(day))
  }

  short = short_bookings(day)
  cases = day.bookings.filter(it => short.has(it.id)).sorted_by(it => it.start)
  cases.map(case => Suggestion { case, move: first_that_works(day, case, short) })
}

// It's a later booking that will lack a tray at its start.
spec fn is_short(day: Day, booking: Int) -> Bool {
  plan = rota.plan(day.trays, day.needs())
  any index, need in day.needs() {
    need.booking == booking and day.now < need.start and plan[index].is_short()
  }
}

// The change is allowed, the booking isn't short after it, and nor is any that wasn't before.
spec fn is_a_cure(day: Day, move: Move) -> Bool {
  moves.pushes_for(day, move) returns pushes and every id: Int {
    if is_short(moves.carry_out(day, move, pushes), id) { id != move.was.id and is_short(day, id) }
  }
}

spec fn is_later_mark(move: Move, case: Booking) -> Bool {
  move.was == case
    and case.start < move.start
    and move.start % 5 == 0
    and move.end - move.start == case.end - case.start
}

spec fn is_first_that_works(day: Day, case: Booking, found: Move?) -> Bool {
  (if found is some(move) { is_later_mark(move, case) and is_a_cure(day, move) })
    and every other: Move {
      if is_later_mark(other, case) and is_a_cure(day, other) {
        found is some(move) and move.start <= other.start
      }
    }
}

fn short_bookings(day: Day) -> List<Int> {
  claim every id: Int { result.has(id) == is_short(day, id) }

  found = shortfalls.among(:later, day)
  spec plan = rota.plan(day.trays, day.needs())
  prove every index, need in day.needs() {
    if day.now < need.start and plan[index].is_short() {
      found.has(Shortfall.of(need, plan[index]))
    }
  }

  found.map(it => it.need.booking)
}

fn first_that_works(day: Day, case: Booking, short: [Int]) -> Move? {
  proved require every id: Int { short.has(id) == is_short(day, id) }
  claim is_first_that_works(day, case, result)

  for start in case.start + 1..=clock.closing_time - case.length() {
    invariant every other: Move {
      if is_later_mark(other, case) and other.start < start { not is_a_cure(day, other) }
    }

    if start % minutes_between_marks != 0 { continue }
    move = Move { was: case, start, end: start + case.length() }
    if works(day, move, short) { return move }
  }

  none
}

fn works(day: Day, move: Move, short: [Int]) -> Bool {
  proved require every id: Int { short.has(id) == is_short(day, id) }
  claim result == is_a_cure(day, move)

  pushes = moves.pushes_for(day, move) catch _ { return false }
  short_bookings(moves.carry_out(day, move, pushes)).all(id => id != move.was.id and short.has(id))
}
