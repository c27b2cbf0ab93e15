// What a technician can do to the day, and when it's refused.
import ./clock { Minute }
import ./day { Booking, Day, Room }
import ./instruments { Instrument }
import ./moves { Move }
import ./times
import ./trays { Tray }

pub type Act =
  | open(code: Text, room: Room, instrument: Instrument)
  | quarantine(code: Text)
  | resterilize(code: Text)
  | book(Booking)
  | cancel(Booking)
  // The pushes follow from the move. They're kept so that the log can tell them.
  | retime(move: Move, pushes: List<Move>)

pub type TrayRefusal = no_such_tray | not_on_offer | not_sealed | not_unfit

// A case may also be refused for its times, with a `times.Refusal`.
pub type BookingRefusal = id_taken | kit_repeated | no_such_booking | already_started | wrong_pushes

pub fn apply(edit day: Day, act: Act) {
  claim if fails { identical(day, old day) }
  claim if succeeds { has_done(old day, day, act) }
  claim if (old day).is_consistent() { day.is_consistent() }

  // A booking stays just as it is unless the act names it, and then has the times that the act
  // gives.
  claim every booking in (old day).bookings {
    if (old day).is_consistent() { day.bookings.has(booking) or replaces(act, booking) }
  }

  claim if succeeds and (old day).is_consistent() and act is :retime(move, pushes) {
    day.bookings.has(move.booking()) and every push in pushes { day.bookings.has(push.booking()) }
  }

  claim if (old day).is_consistent() { keeps_every_trip(old day, day) }

  match act {
    :open(code, room, instrument) => open(edit day, position_of(day, code), room, instrument)
    :quarantine(code) => quarantine(edit day, position_of(day, code))
    :resterilize(code) => resterilize(edit day, position_of(day, code))
    :book(booking) => book(edit day, booking)
    :cancel(booking) => cancel(edit day, booking)
    :retime(move, pushes) => retime(edit day, move, pushes)
  }
}

// Each trip stays on record. If its return moves, that's still a whole turnaround from now.
pub spec fn keeps_every_trip(before: Day, after: Day) -> Bool {
  after.trays.size == before.trays.size and every position, tray in after.trays {
    was = before.trays[position]
    tray.code == was.code
      and tray.kit == was.kit
      and was.trips.size <= tray.trips.size
      and every index, trip in was.trips {
        kept = tray.trips[index]
        kept.opened_at == trip.opened_at
          and (kept.purpose == trip.purpose or kept.purpose == :extra(none))
          and (kept.back_at == trip.back_at or kept.back_at >= before.now + tray.kit.turnaround())
      }
  }
}

// The act cancels the booking, or gives it new times.
pub spec fn replaces(act: Act, booking: Booking) -> Bool {
  match act {
    :cancel(canceled) => canceled == booking
    :retime(move, pushes) => move.was == booking or any push in pushes { push.was == booking }
    else => false
  }
}

// The act has left its mark on the tray that it names, and on no other.
pub spec fn has_done(before: Day, after: Day, act: Act) -> Bool {
  after.now == before.now and after.trays.size == before.trays.size and match act {
    :open(code, room, _) => any position, tray in before.trays {
      tray.code == code
        and tray.status(before.now) == :sealed
        and changes_one_tray(before, after, position, after.trays[position])
        and any trip in after.trays[position].trips {
          before.is_opening_trip(trip, tray.kit, room)
            and after.trays[position].was_sent_on(tray, trip)
        }
    }
    :quarantine(code) => any position, tray in before.trays {
      tray.code == code
        and changes_one_tray(before, after, position, Tray { ..tray, is_quarantined: true })
    }
    :resterilize(code) => any position, tray in before.trays {
      tray.code == code
        and changes_one_tray(before, after, position, after.trays[position])
        and after.trays[position].was_sent_on(
          tray,
          tray.trip_for(:resterilizing, before.now, before.now),
        )
    }
    :book(booking) => after.trays == before.trays and after.bookings == before.bookings + [booking]
    :cancel(booking) => has_canceled(before, after, booking)
    :retime(move, pushes) =>
      moves.is_allowed(before, move, pushes) and moves.has_moved(before, after, [move] + pushes)
  }
}

fn open(edit day: Day, position: Size, room: Room, instrument: Instrument) {
  require position < day.trays.size
  spec tray = (old day).trays[position]

  // Only a tray that could be offered can be opened, and then just what was forecast happens.
  claim succeeds == (tray.status(day.now) == :sealed and tray.kit.holds(instrument))
  claim if succeeds {
    day == Day { ..old day, trays: (old day).trays_after_opening(position, room) }
  }

  claim if fails { identical(day, old day) }

  if day.trays[position].status(day.now) != :sealed
      or not day.trays[position].kit.holds(instrument) {
    fail TrayRefusal.not_on_offer
  }

  day.trays = day.trays_after_opening(position, room)
}

// For a sealed tray that's found torn or wet.
fn quarantine(edit day: Day, position: Size) {
  require position < day.trays.size
  spec tray = (old day).trays[position]
  claim succeeds == (tray.status(day.now) == :sealed)
  claim if succeeds {
    changes_one_tray(old day, day, position, Tray { ..tray, is_quarantined: true })
  }

  claim if fails { identical(day, old day) }

  // A tray that's out in a room or in the wash can't be struck off the plan from here.
  claim if succeeds {
    every trip in tray.trips { trip.back_at <= day.now }
  }

  if day.trays[position].status(day.now) != :sealed { fail TrayRefusal.not_sealed }
  day.trays[position].is_quarantined = true
}

// This is the only way back into use for a tray that has expired or is in quarantine.
fn resterilize(edit day: Day, position: Size) {
  require position < day.trays.size
  spec tray = (old day).trays[position]
  claim succeeds == (tray.is_quarantined or tray.days_left < 0)
  claim if succeeds {
    changes_one_tray(old day, day, position, day.trays[position])
      and day.trays[position].was_sent_on(tray, tray.trip_for(:resterilizing, day.now, day.now))
  }

  claim if fails { identical(day, old day) }

  // It isn't sealed again until it has had its whole turnaround.
  claim every time: Minute {
    if succeeds and time < day.now + day.trays[position].kit.turnaround() {
      day.trays[position].status(time) == :opened
    }
  }

  if day.trays[position].status(day.now) is :sealed | :opened { fail TrayRefusal.not_unfit }
  trip = day.trays[position].trip_for(:resterilizing, day.now, day.now)
  day.trays[position].send_on(trip)
}

// A case that would leave some booking short is still accepted, since an emergency can't be turned
// away. The page then warns of the shortfall.
fn book(edit day: Day, booking: Booking) {
  spec is_new = every other in (old day).bookings { other.id != booking.id }
  spec is_room_free = every other in (old day).bookings { other.is_clear_of(booking) }
  spec is_in_hours = (old day).now < booking.start and booking.end <= 21 * 60
  claim succeeds == (is_new and is_room_free and is_in_hours and not booking.repeats_a_kit())
  claim if succeeds {
    day == Day { ..old day, bookings: (old day).bookings + [booking] }
  }

  claim if fails { identical(day, old day) }

  // A new case never begins with a tray that was opened for another.
  claim every kit in booking.kits {
    if succeeds and (old day).is_consistent() { not booking.need_for(kit).has_a_tray(day.trays) }
  }

  // There's no minute at which the room would have two patients.
  claim every other in (old day).bookings {
    every time: Minute {
      if succeeds and other.room == booking.room {
        not (other.start <= time < other.end and booking.start <= time < booking.end)
      }
    }
  }

  if day.bookings.any(other => other.id == booking.id) { fail BookingRefusal.id_taken }
  if booking.repeats_a_kit() { fail BookingRefusal.kit_repeated }
  times.check_new(day, booking)
  day.bookings.push(booking)
}

fn cancel(edit day: Day, booking: Booking) {
  claim succeeds == ((old day).bookings.has(booking) and day.now < booking.start)
  claim if succeeds { has_canceled(old day, day, booking) }
  claim if fails { identical(day, old day) }
  claim if (old day).is_consistent() { day.is_consistent() }

  // A case that has started stays on the books, since its trays are out under its name.
  claim every other in (old day).bookings {
    if other.start <= day.now { day.bookings.has(other) }
  }

  position = day.bookings.find(booking) else fail BookingRefusal.no_such_booking
  if booking.start <= day.now { fail BookingRefusal.already_started }
  day.bookings.remove(position)

  // A case that's booked later may be given this id, and mustn't inherit a tray with it.
  day.trays = day.trays.map(tray => tray.disowned_by(booking.id))
  prove every index, tray in (old day).trays {
    every time: Minute {
      if tray.was_out_of_use(time) { day.trays[index].was_out_of_use(time) }
    }
  }
}

// The case is off the books, and any tray that was opened for it no longer goes with it.
spec fn has_canceled(before: Day, after: Day, booking: Booking) -> Bool {
  after.now == before.now
    and after.trays == before.trays.map(tray => tray.disowned_by(booking.id))
    and any position, listed in before.bookings {
      listed == booking and after.bookings == before.bookings.without(position)
    }
}

// A shortfall never stops this, since an overrun is a fact.
fn retime(edit day: Day, move: Move, pushes: [Move]) {
  claim succeeds == (moves.pushes_for(old day, move) returns found and found == pushes)
  claim if succeeds {
    moves.is_allowed(old day, move, pushes) and moves.has_moved(old day, day, [move] + pushes)
  }

  claim if succeeds { day == moves.carry_out(old day, move, pushes) }
  claim if succeeds and (old day).is_consistent() {
    day.bookings.has(move.booking()) and every push in pushes { day.bookings.has(push.booking()) }
  }

  claim if fails { identical(day, old day) }
  claim if (old day).is_consistent() { day.is_consistent() }

  if moves.pushes_for(day, move) != pushes { fail BookingRefusal.wrong_pushes }
  day = moves.carry_out(day, move, pushes)
  proof if (old day).is_consistent() {
    moves.stays_consistent(old day, day, move, pushes)
    moves.moves_each_case(old day, day, move, pushes)
  }
}

// The clock, the bookings and the other trays are as they were.
spec fn changes_one_tray(before: Day, after: Day, position: Int, tray: Tray) -> Bool {
  0 <= position < before.trays.size
    and after.now == before.now
    and after.bookings == before.bookings
    and after.trays == before.trays.with_item_at(position, tray)
}

fn position_of(day: Day, code: Str) -> Size {
  day.trays.find_where(tray => tray.code == code) else fail TrayRefusal.no_such_tray
}
