// How the day would go for the trays of one kit, if one of them were opened.
import ./clock
import ./day { Day, Room }
import ./shortfalls { Shortfall }
import ./shortlist { Offer }
import ./trays { Tray }

// `trays` have all the trips that they've made or would make.
pub data Forecast { trays: List<Tray>, shortfalls: List<Shortfall> }

// This follows the offer's own plan, so the picture is the reason for its verdict.
pub fn forecast(day: Day, offer: Offer, room: Room) -> Forecast {
  opened = Day { ..day, trays: day.trays_after_opening(offer.position, room) }
  night = opened.following(offer.plan, clock.closing_time)
  found = shortfalls.in_plan(:later, day.now, day.needs(), offer.plan)
  Forecast {
    trays: night.trays.filter(tray => tray.kit == offer.tray.kit),
    shortfalls: found.filter(it => it.need.kit == offer.tray.kit),
  }
}
