// How each of the day's bookings stands: which trays it had or will have, and which it lacks.
import ./clock
import ./day { Booking, Day }
import ./kits { Kit }

pub table Standing | label: Str {
  covered          | "Covered"
  short            | "Will be short"
  waiting          | "Waiting"
  under_way        | "Under way"
  done             | "Done"
  went_short       | "Started short"
}

// The tray that a case had or will have, and the minute at which it's opened.
pub data Handout { code: Text, at: Int }

// `handout` is none if the case goes without.
pub data Supply { kit: Kit, handout: Handout? }

pub data Listing { booking: Booking, supplies: List<Supply>, standing: Standing }

// Every booking, in the order that they start.
pub fn listings(day: Day) -> List<Listing> {
  night = day.at(clock.closing_time)
  day.bookings.sorted_by(booking => (booking.start, Int(booking.room))).map(booking => {
    supplies = booking.kits.map(kit => supply(night, booking, kit))
    Listing { booking, supplies, standing: standing(booking, supplies, day.now) }
  })
}

fn supply(night: Day, booking: Booking, kit: Kit) -> Supply {
  for tray in night.trays {
    if tray.kit == kit
        and tray.trips.first_where(it => it.purpose == :booked(booking.id)) is some(trip) {
      return Supply { kit, handout: Handout { code: tray.code, at: trip.opened_at } }
    }
  }

  Supply { kit, handout: none }
}

fn standing(booking: Booking, supplies: [Supply], now: Int) -> Standing {
  is_supplied = supplies.all(it => it.handout is some(handout) and handout.at <= booking.start)
  is_awaiting = supplies.any(it => it.handout is some(handout) and handout.at > now)
  standing_by(is_supplied, is_awaiting, booking.start <= now, booking.end <= now)
}

table standing_by(
  is_supplied: Bool,
  is_awaiting: Bool,
  has_started: Bool,
  has_ended: Bool,
) -> Standing {
  false | _     | false | _     => :short
  false | true  | true  | _     => :waiting
  false | false | true  | _     => :went_short
  true  | _     | false | _     => :covered
  true  | _     | true  | false => :under_way
  true  | _     | true  | true  => :done
}
