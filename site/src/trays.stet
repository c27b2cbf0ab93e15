// One sealed thing on a shelf, and whether it can be used. A single pack is a tray too.
import ./clock { Minute }
import ./kits { Kit }

// How many days a tray stays good for after it's been sterilized.
pub const shelf_life_days = 180

pub type Rack = a | b | c | d

pub const shelves_per_rack = 4

// Shelf 1 is the top one.
pub data Place { rack: Rack, shelf: Int } where 1 <= shelf <= shelves_per_rack

pub fn Rack.label(self) -> Text { "Rack {@name.upper_ascii()}" }

pub fn Place.label(self) -> Text { "{@rack.label()}, shelf {@shelf}" }

// A tray's time away from its shelf. It's opened, used, and then washed and sterilized.
pub data Trip { purpose: Purpose, opened_at: Int, used_until: Int, back_at: Int }

// A tray leaves for a booking, for one extra instrument, or because it's no longer fit to use.
// An extra goes with the case that its room was asking for, if there was one.
pub type Purpose = booked(booking: Int) | extra(booking: Int?) | resterilizing

// The id of the case that the tray stays with.
pub fn Purpose.case(self) -> Int? {
  claim every id: Int {
    (result == id) == (self == :booked(id) or self == :extra(id))
  }

  match self {
    :booked(id) => id
    :extra(id) => id
    :resterilizing => none
  }
}

pub data Tray {
  key code: Text,
  kit: Kit,
  place: Place,
  // This is 0 on the last day that the tray may be used, and negative once it has expired.
  days_left: Int,
  is_quarantined: Bool = false,
  // Its trips today, oldest first.
  trips: List<Trip> = [],
}

pub type Status = sealed | opened | expired | quarantined

pub fn Tray.status(self, now: Int) -> Status {
  spec is_back = every trip in @trips { trip.back_at <= now }
  claim (result == :sealed) == (is_back and @days_left >= 0 and not @is_quarantined)

  if @is_quarantined { return :quarantined }
  if @days_left < 0 { return :expired }
  if @trips.any(trip => now < trip.back_at) { :opened } else { :sealed }
}

// When it's sterile and on its shelf from, or none if it can't be counted on at all today.
pub fn Tray.ready_at(self) -> Int? {
  claim (result is none) == (@is_quarantined or @days_left < 0)
  claim if result is some(ready) {
    every time: Minute {
      (ready <= time) == every trip in @trips { trip.back_at <= time }
    }
  }

  if @is_quarantined or @days_left < 0 { return none }
  @trips.map(trip => trip.back_at).max() else 0
}

// The trip that the tray would make if it were opened now. Its turnaround can't begin until the
// room has finished with it.
pub fn Tray.trip_for(self, purpose: Purpose, opened_at: Int, used_until: Int) -> Trip {
  claim result.purpose == purpose and result.opened_at == opened_at
  claim result.used_until == max(opened_at, used_until)
  claim result.back_at == max(opened_at, used_until) + @kit.turnaround()

  released_at = max(opened_at, used_until)
  Trip { purpose, opened_at, used_until: released_at, back_at: released_at + @kit.turnaround() }
}

// The tray once that booking is off the books. If it was opened for the case, it's now nobody's.
pub fn Tray.disowned_by(self, booking: Int) -> Tray {
  claim result == Tray { ..self, trips: result.trips } and result.trips.size == @trips.size
  claim every index, trip in result.trips {
    was = @trips[index]
    trip == if was.purpose.case() == booking { Trip { ..was, purpose: :extra(none) } } else { was }
  }

  trips = @trips.map(trip => {
    if trip.purpose.case() == booking { Trip { ..trip, purpose: :extra(none) } } else { copy trip }
  })

  Tray { ..self, trips }
}

// This is the same tray as `before`, with one more trip and a new date, and out of quarantine.
pub spec fn Tray.was_sent_on(self, before: Tray, trip: Trip) -> Bool {
  @code == before.code
    and @kit == before.kit
    and @place == before.place
    and @trips == before.trips + [trip]
    and @days_left == shelf_life_days
    and not @is_quarantined
}

// This is the same tray as `before`, and none of its trips has been lost.
pub spec fn Tray.continues(self, before: Tray) -> Bool {
  @code == before.code
    and @kit == before.kit
    and @place == before.place
    and every trip in before.trips { @trips.has(trip) }
}

pub spec fn Tray.is_unfit(self) -> Bool { @is_quarantined or @days_left < 0 }

// It couldn't have been taken off its shelf at a time that has now come. One that has been
// resterilized since then may have been unfit.
pub spec fn Tray.was_out_of_use(self, time: Int) -> Bool {
  @is_unfit() or any trip in @trips {
    time < trip.back_at and (trip.opened_at <= time or trip.purpose == :resterilizing)
  }
}

// It never left on a trip before it was back from the others.
pub spec fn Tray.is_in_one_place(self) -> Bool {
  every later in 0..@trips.size {
    every earlier in 0..later { @trips[earlier].back_at <= @trips[later].opened_at }
  }
}

// Every trip ends in the sterilizer, so the tray comes back with a new date and out of quarantine.
pub fn Tray.send_on(edit self, trip: Trip) {
  @trips.push(trip)
  @days_left = shelf_life_days
  @is_quarantined = false
}
