// What a technician can do to the day, and when it's refused.
import ./day { Day, Room }
import ./instruments { Instrument }

pub type Act = open(code: Text, room: Room, instrument: Instrument)

pub type Refusal = no_such_tray | not_on_offer

pub fn apply(edit day: Day, act: Act) {
  claim if fails { identical(day, old day) }

  match act {
    :open(code, room, instrument) => open(edit day, position_of(day, code), room, instrument)
  }
}

fn open(edit day: Day, position: Size, room: Room, instrument: Instrument) {
  require position < day.trays.size
  spec tray = (old day).trays[position]

  // Only a tray that could be offered can be opened, and then just what was forecast happens.
  claim succeeds == (tray.status(day.now) == :sealed and tray.kit.holds(instrument))
  claim if succeeds {
    day == Day { ..old day, trays: (old day).trays_after_opening(position, room) }
  }

  claim if fails { identical(day, old day) }

  if day.trays[position].status(day.now) != :sealed
      or not day.trays[position].kit.holds(instrument) {
    fail Refusal.not_on_offer
  }

  day.trays = day.trays_after_opening(position, room)
}

fn position_of(day: Day, code: Str) -> Size {
  day.trays.find_where(tray => tray.code == code) else fail Refusal.no_such_tray
}
