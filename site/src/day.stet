// The stock and the bookings at one moment of the day, and how they move on with the clock.
import ./clock { Minute }
import ./kits { Kit }
import ./rota { Need }
import ./trays { Tray, Trip }

part proofs/day

pub table Room | label: Str {
  one          | "OR 1"
  two          | "OR 2"
  three        | "OR 3"
  four         | "OR 4"
}

// A booking's trays are opened at the minute that it starts, unless its room asked for one sooner.
// It waits for any that isn't there.
pub data Booking {
  key id: Int,
  room: Room,
  title: Text,
  start: Minute,
  end: Minute,
  kits: List<Kit>,
} where start < end

pub fn Booking.length(self) -> Int { @end - @start }

pub fn Booking.need_for(self, kit: Kit) -> Need {
  Need { booking: @id, kit, start: @start, end: @end }
}

// A case takes one tray of each kit. A need is known by its booking and kit, so two of the same
// would be taken for one.
pub fn Booking.repeats_a_kit(self) -> Bool {
  claim result == any later in 0..@kits.size {
    any earlier in 0..later { @kits[earlier] == @kits[later] }
  }

  for index, kit in @kits {
    if @kits[..index].has(kit) { return true }
  }

  false
}

// The two are in different rooms, or else one has ended by the time that the other starts.
pub spec fn Booking.is_clear_of(self, other: Booking) -> Bool {
  @room != other.room or @end <= other.start or other.end <= @start
}

pub data Day { now: Minute, trays: List<Tray>, bookings: List<Booking> }

// Every tray that's needed by a booking that hasn't ended, in the order that they're served.
pub fn Day.needs(self) -> List<Need> {
  claim rota.is_in_order(result)
  claim every booking in @bookings {
    every kit in booking.kits {
      if booking.end > @now {
        result.has(Need { booking: booking.id, kit, start: booking.start, end: booking.end })
      }
    }
  }

  claim every need in result {
    @now < need.end and any booking in @bookings {
      booking.kits.has(need.kit) and booking.need_for(need.kit) == need
    }
  }

  claim if @has_no_twins() { rota.are_distinct(result) }
  claim is_permutation(
    result,
    @bookings.filter(it => it.end > @now).flat_map(it => it.kits.map(kit => it.need_for(kit))),
  )

  needs = @bookings.filter(it => it.end > @now).flat_map(it => it.kits.map(kit => it.need_for(kit)))
  proof if @has_no_twins() { lists_each_need_once(@bookings.filter(it => it.end > @now)) }
  needs.sorted_by(need => need.start)
}

pub fn Day.booking(self, id: Int) -> Booking {
  @bookings.first_where(booking => booking.id == id) else panic("no booking has this id")
}

// The booking is one of the room's that haven't ended, and none of those starts before it.
pub spec fn Day.is_asking_for(self, room: Room, booking: Booking) -> Bool {
  booking.room == room and @now < booking.end and every other in @bookings {
    other.room != room or other.end <= @now or booking.start <= other.start
  }
}

pub spec fn Day.has_finished(self, room: Room) -> Bool {
  every booking in @bookings { booking.room != room or booking.end <= @now }
}

// No room has two cases at once.
pub spec fn Day.has_no_clash(self) -> Bool {
  every later in 0..@bookings.size {
    every earlier in 0..later { @bookings[earlier].is_clear_of(@bookings[later]) }
  }
}

// What's true of any day that could have happened.
pub spec fn Day.is_consistent(self) -> Bool {
  @has_no_clash()
    and @has_no_twins()
    and @has_opened_its_trays()
    and @has_no_strays()
    and every tray in @trays {
      tray.is_in_one_place() and every trip in tray.trips {
        trip.opened_at <= @now and (trip.back_at <= @now or not tray.is_unfit())
      }
    }
}

// A code names one tray, an id names one booking, and a booking lists a kit once.
pub spec fn Day.has_no_twins(self) -> Bool {
  (every later in 0..@trays.size {
    every earlier in 0..later { @trays[earlier].code != @trays[later].code }
  })
    and every later in 0..@bookings.size {
      every earlier in 0..later { @bookings[earlier].id != @bookings[later].id }
    }
    and every booking in @bookings { not booking.repeats_a_kit() }
}

// A tray is only ever out in the name of a case that's on the books, and until that case is over.
// A case may be finished at the very minute that a tray was opened for it.
pub spec fn Day.has_no_strays(self) -> Bool {
  every tray in @trays {
    every trip in tray.trips {
      if trip.purpose.case() is some(id) {
        any booking in @bookings {
          booking.id == id
            and trip.opened_at <= booking.end
            and trip.used_until == booking.end
            and trip.back_at == booking.end + tray.kit.turnaround()
        }
      }
    }
  }
}

// Each case that has started has a trip on record for each of its kits, unless no tray has been to
// be had at any minute of it so far.
pub spec fn Day.has_opened_its_trays(self) -> Bool {
  every booking in @bookings {
    every kit in booking.kits { is_accounted_for(@trays, booking.need_for(kit), @now) }
  }
}

pub spec fn is_accounted_for(trays: [Tray], need: Need, now: Int) -> Bool {
  need.has_a_tray(trays) or every time: Minute {
    if need.start <= time <= now and time < need.end {
      every tray in trays { tray.kit != need.kit or tray.was_out_of_use(time) }
    }
  }
}

// A tray of its kit was opened for it at just that minute.
pub spec fn was_supplied(trays: [Tray], need: Need, minute: Int) -> Bool {
  any tray in trays {
    tray.kit == need.kit
      and any trip in tray.trips { need.is_served_by(trip) and trip.opened_at == minute }
  }
}

// The case that a room is asking for: the one that's under way, or else its next.
pub fn Day.case_in(self, room: Room) -> Booking? {
  claim (result is none) == @has_finished(room)
  claim if result is some(booking) { @bookings.has(booking) and @is_asking_for(room, booking) }

  @bookings.filter(it => it.room == room and it.end > @now).min_by(it => it.start)
}

// The case hasn't started, and is booked for a kit that it has no tray of yet.
pub spec fn Day.is_setting_up(self, booking: Booking, kit: Kit) -> Bool {
  @now < booking.start and booking.kits.has(kit) and not booking.need_for(kit).has_a_tray(@trays)
}

// The tray is opened now, stays in the room until its case ends, and then has its turnaround. It's
// that case's own if the case is setting up for its kit, and otherwise an extra.
pub spec fn Day.is_opening_trip(self, trip: Trip, kit: Kit, room: Room) -> Bool {
  trip.opened_at == @now
    and trip.back_at == trip.used_until + kit.turnaround()
    and if @has_finished(room) {
      trip.used_until == @now and trip.purpose == :extra(none)
    } else {
      any booking in @bookings {
        @is_asking_for(room, booking)
          and trip.used_until == booking.end
          and trip.purpose
            == if @is_setting_up(booking, kit) { :booked(booking.id) } else { :extra(booking.id) }
      }
    }
}

// The trip that a tray would make if it were opened for a room now. The instrument stays there
// until the case is over, and the tray can't be packed again without it.
pub fn Day.opening_trip(self, tray: Tray, room: Room) -> Trip {
  claim result.back_at >= @now + tray.kit.turnaround()
  claim every booking in @bookings {
    if @case_in(room) == booking { result.back_at == booking.end + tray.kit.turnaround() }
  }

  claim @is_opening_trip(result, tray.kit, room)

  // The tray is never counted on to be in the wash while the patient is still on the table.
  claim every booking in @bookings {
    if @has_no_clash() and booking.room == room and booking.start <= @now {
      result.back_at >= booking.end + tray.kit.turnaround()
    }
  }

  case = @case_in(room) else return tray.trip_for(:extra(none), @now, @now)
  is_own =
    case.start > @now and case.kits.has(tray.kit) and not case.need_for(tray.kit).has_a_tray(@trays)
  tray.trip_for(if is_own { :booked(case.id) } else { :extra(case.id) }, @now, case.end)
}

// The stock as it would be once the tray at `position` had been opened for a room.
pub fn Day.trays_after_opening(self, position: Size, room: Room) -> List<Tray> {
  require position < @trays.size
  claim result.size == @trays.size
  claim every other in 0..@trays.size { other == position or result[other] == @trays[other] }
  claim result[position].was_sent_on(@trays[position], @opening_trip(@trays[position], room))

  var trays = copy @trays
  trays[position].send_on(@opening_trip(@trays[position], room))
  trays
}

// The day as it will be at a later time, once the bookings until then have taken their trays.
pub fn Day.at(self, time: Minute) -> Day {
  claim result.now == max(@now, time) and result.bookings == @bookings
  claim has_sent(@trays, result.trays, @needs(), rota.plan(@trays, @needs()), @needs().size, time)
  claim if @is_consistent() { result.is_consistent() }

  needs = @needs()
  plan = rota.plan(@trays, needs)
  later = @following(plan, time)
  proof if @is_consistent() { stays_consistent(self, later, needs, plan, time) }
  later
}

// The same, if the needs are served as `plan` says.
pub fn Day.following(self, plan: [rota.Outcome], time: Minute) -> Day {
  claim result.now == max(@now, time) and result.bookings == @bookings
  claim if rota.is_sound(@trays, @needs(), plan) {
    has_sent(@trays, result.trays, @needs(), plan, plan.size, time)
  }

  needs = @needs()
  var trays = copy @trays
  for index, need in needs {
    invariant if rota.is_sound(@trays, needs, plan) {
      has_sent(@trays, trays, needs, plan, index, time)
    }

    opened_at = need.waits_until(plan[index])
    if opened_at <= time and plan[index].tray() is some(position) {
      trip = trays[position].trip_for(:booked(need.booking), opened_at, need.end)
      trays[position].send_on(trip)
    }
  }

  Day { now: max(@now, time), trays, bookings: copy @bookings }
}

// `after` is the stock once the plan has served those of its first `count` needs that it can by
// `time`.
pub spec fn has_sent(
  before: [Tray],
  after: [Tray],
  needs: [Need],
  plan: [rota.Outcome],
  count: Int,
  time: Int,
) -> Bool {
  if after.size != before.size or plan.size != needs.size or count > needs.size { return false }

  // Each of those needs has put its trip on its tray.
  has_every_trip = every i in 0..count {
    if needs[i].waits_until(plan[i]) <= time and plan[i].tray() is some(position) {
      position < after.size and any trip in after[position].trips {
        needs[i].is_served_by(trip) and trip.opened_at == needs[i].waits_until(plan[i])
      }
    }
  }

  // There are no other new trips.
  has_no_others = every position, tray in after {
    every trip in tray.trips {
      before[position].trips.has(trip) or any i in 0..count {
        trip.opened_at == needs[i].waits_until(plan[i])
          and trip.opened_at <= time
          and plan[i].tray() is some(given)
          and given == position
          and needs[i].is_served_by(trip)
      }
    }
  }

  // A trip gives a tray a new date, so one that's expired or in quarantine mustn't be sent.
  has_every_trip and has_no_others and every position, tray in before {
    after[position].continues(tray)
      and (if tray.is_unfit() { after[position] == tray } else { not after[position].is_unfit() })
      and if tray.is_in_one_place() { after[position].is_in_one_place() }
  }
}
