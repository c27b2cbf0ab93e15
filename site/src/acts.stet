// What a technician can do to the day, and when it's refused.
import ./clock { Minute }
import ./day { Day, Room }
import ./instruments { Instrument }

pub type Act =
  | open(code: Text, room: Room, instrument: Instrument)
  | quarantine(code: Text)
  | resterilize(code: Text)

pub type Refusal = no_such_tray | not_on_offer | not_sealed | not_unfit

pub fn apply(edit day: Day, act: Act) {
  claim if fails { identical(day, old day) }

  match act {
    :open(code, room, instrument) => open(edit day, position_of(day, code), room, instrument)
    :quarantine(code) => quarantine(edit day, position_of(day, code))
    :resterilize(code) => resterilize(edit day, position_of(day, code))
  }
}

fn open(edit day: Day, position: Size, room: Room, instrument: Instrument) {
  require position < day.trays.size
  spec tray = (old day).trays[position]

  // Only a tray that could be offered can be opened, and then just what was forecast happens.
  claim succeeds == (tray.status(day.now) == :sealed and tray.kit.holds(instrument))
  claim if succeeds {
    day == Day { ..old day, trays: (old day).trays_after_opening(position, room) }
  }

  claim if fails { identical(day, old day) }

  if day.trays[position].status(day.now) != :sealed
      or not day.trays[position].kit.holds(instrument) {
    fail Refusal.not_on_offer
  }

  day.trays = day.trays_after_opening(position, room)
}

// For a sealed tray that's found torn or wet.
fn quarantine(edit day: Day, position: Size) {
  if day.trays[position].status(day.now) != :sealed { fail Refusal.not_sealed }
  day.trays[position].is_quarantined = true
}

// This is the only way back into use for a tray that has expired or is in quarantine.
fn resterilize(edit day: Day, position: Size) {
  require position < day.trays.size
  claim if fails { identical(day, old day) }

  // It isn't sealed again until it has had its whole turnaround.
  claim every time: Minute {
    if succeeds and time < day.now + day.trays[position].kit.turnaround() {
      day.trays[position].status(time) == :opened
    }
  }

  if day.trays[position].status(day.now) is :sealed | :opened { fail Refusal.not_unfit }
  trip = day.trays[position].trip_for(:resterilizing, day.now, day.now)
  day.trays[position].send_on(trip)
}

fn position_of(day: Day, code: Str) -> Size {
  day.trays.find_where(tray => tray.code == code) else fail Refusal.no_such_tray
}
