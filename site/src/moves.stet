// Changes the times of a case, pushes back those that it runs into, and takes their trays along.
import ./clock { Minute }
import ./day { Booking, Day }
import ./kits { Kit }
import ./times { Refusal }
import ./trays { Tray, Trip }

part proofs/moves

// A case as it's booked, and the times that it's to have instead.
pub data Move { was: Booking, start: Minute, end: Minute } where start < end

pub fn Move.booking(self) -> Booking { Booking { ..@was, start: @start, end: @end } }

// The case is on the books and hasn't ended, and the times are new ones that it may have.
pub spec fn is_well_timed(day: Day, move: Move) -> Bool {
  case = move.was
  day.bookings.has(case)
    and day.now < case.end
    and (move.start != case.start or move.end != case.end)
    and day.now <= move.end <= 21 * 60
    and if day.now < case.start { day.now < move.start } else { move.start == case.start }
}

pub spec fn shares_room(other: Booking, move: Move) -> Bool {
  other.room == move.was.room and other.id != move.was.id
}

pub spec fn starts_clear(day: Day, move: Move) -> Bool {
  every other in day.bookings {
    if shares_room(other, move) { move.start < other.start or other.end <= move.start }
  }
}

// The room's later cases could follow it back to back, and be over by 21:00.
pub spec fn leaves_room(day: Day, move: Move) -> Bool {
  later = day.bookings.filter(it => shares_room(it, move) and it.start > move.start)
  move.end + later.sum(it => it.length()) <= 21 * 60
}

// When the room is free, after the move and the first `count` pushes.
pub spec fn end_after(move: Move, pushes: [Move], count: Int) -> Int {
  if 0 < count <= pushes.size { pushes[count - 1].end } else { move.end }
}

// Each is a later case of the room that's been run into. It starts just as the one before it ends,
// and keeps its length and its turn.
pub spec fn are_pushed_in_turn(day: Day, move: Move, pushes: [Move]) -> Bool {
  every index, push in pushes {
    day.bookings.has(push.was)
      and shares_room(push.was, move)
      and move.start < push.was.start < push.start
      and push.start == end_after(move, pushes, index)
      and push.end - push.start == push.was.end - push.was.start
      and move.end <= push.start
      and push.end <= 21 * 60
      and every earlier in 0..index {
        pushes[earlier].was.start <= push.was.start and pushes[earlier].end <= push.start
      }
  }
}

// The move is allowed, and these are all the cases that it runs into.
pub spec fn is_allowed(day: Day, move: Move, pushes: [Move]) -> Bool {
  is_well_timed(day, move)
    and starts_clear(day, move)
    and are_pushed_in_turn(day, move, pushes)
    and every other in day.bookings {
      if shares_room(other, move)
          and move.start < other.start < end_after(move, pushes, pushes.size) {
        any push in pushes { push.was == other }
      }
    }
}

// The room's later cases that have to make way, in turn. Fails if the move isn't allowed.
pub fn pushes_for(day: Day, move: Move) -> List<Move> {
  claim if succeeds { is_allowed(day, move, result) }
  claim if is_well_timed(day, move) and starts_clear(day, move) and leaves_room(day, move) {
    succeeds
  }

  claim if succeeds and day.has_no_twins() { result.all_distinct(push => push.was.id) }

  check_times(day, move)
  for other in day.bookings {
    if other.room == move.was.room
        and other.id != move.was.id
        and other.start <= move.start < other.end {
      fail Refusal.room_taken(other)
    }
  }

  var pushes = List<Move>(), free_from = move.end
  later = later_cases(day, move)
  for done, next in later {
    invariant pushes.size == done and every index in 0..done { pushes[index].was == later[index] }
    invariant are_pushed_in_turn(day, move, pushes) and free_from == end_after(move, pushes, done)
    invariant free_from == move.end + later[..done].sum(it => it.length())

    if next.start >= free_from { break }
    end = free_from + next.length()
    if end > clock.closing_time { fail Refusal.pushed_too_late(next, end) }
    pushes.push(Move { was: next, start: free_from, end })
    free_from = end
  }

  pushes
}

// The room's other cases that start after the new start, in order.
fn later_cases(day: Day, move: Move) -> List<Booking> {
  spec cases = day.bookings.filter(it => shares_room(it, move) and it.start > move.start)
  claim is_permutation(result, cases)
  claim every later in 0..result.size {
    every earlier in 0..later { result[earlier].start <= result[later].start }
  }

  claim result.sum(it => it.length()) == cases.sum(it => it.length())
  claim if day.has_no_twins() { result.all_distinct(it => it.id) }

  later = day.bookings.filter(
    it => it.room == move.was.room and it.id != move.was.id and it.start > move.start
  )
  prove later == cases
  prove if day.has_no_twins() { later.all_distinct(it => it.id) }
  later.sorted_by(it => it.start)
}

// The rules that don't depend on the room's other cases.
fn check_times(day: Day, move: Move) {
  claim succeeds == is_well_timed(day, move)

  case = move.was
  if not day.bookings.has(case) { fail Refusal.case_has_changed }
  if case.end <= day.now { fail Refusal.already_ended }
  if case.start <= day.now {
    if move.start != case.start { fail Refusal.start_is_fixed }
    if move.end < day.now { fail Refusal.ends_before_now }
  } else if move.start <= day.now {
    fail Refusal.start_not_after_now
  }

  if move.booking() == case { fail Refusal.same_times }
  if move.end > clock.closing_time { fail Refusal.ends_too_late }
}

// The day once these cases have their new times. Each keeps its place in the books, which is what
// settles a tie for a tray.
pub fn carry_out(day: Day, move: Move, pushes: [Move]) -> Day {
  claim has_moved(day, result, [move] + pushes)

  moves = [move] + pushes
  bookings = day.bookings.map(booking => move_of(moves, booking.id)?.booking() else copy booking)
  trays = day.trays.map(tray => {
    Tray { ..tray, trips: tray.trips.map(trip => trip_after(moves, trip, tray.kit)) }
  })

  Day { now: day.now, trays, bookings }
}

// The cases have their new times, and their trays are back a turnaround after their new ends.
// Nothing else has changed.
pub spec fn has_moved(before: Day, after: Day, moves: [Move]) -> Bool {
  if after.bookings.size != before.bookings.size or after.trays.size != before.trays.size {
    return false
  }

  has_cases = every index, was in before.bookings {
    if moves.first_where(it => it.was.id == was.id) is some(move) {
      after.bookings[index] == Booking { ..move.was, start: move.start, end: move.end }
    } else {
      after.bookings[index] == was
    }
  }

  after.now == before.now and has_cases and every position, was in before.trays {
    tray = after.trays[position]
    tray == Tray { ..was, trips: tray.trips }
      and tray.trips.size == was.trips.size
      and every index, trip in was.trips {
        if moves.first_where(it => trip.purpose.case() == it.was.id) is some(move) {
          tray.trips[index].purpose == trip.purpose
            and tray.trips[index].opened_at == trip.opened_at
            and tray.trips[index].used_until == move.end
            and tray.trips[index].back_at == move.end + was.kit.turnaround()
        } else {
          tray.trips[index] == trip
        }
      }
  }
}

fn move_of(moves: [Move], id: Int) -> Move? { moves.first_where(move => move.was.id == id) }

fn trip_after(moves: [Move], trip: Trip, kit: Kit) -> Trip {
  id = trip.purpose.case() else return trip
  move = move_of(moves, id) else return trip
  Trip { ..trip, used_until: move.end, back_at: move.end + kit.turnaround() }
}
