// How the day would go for the trays of one kit, if one of them were opened.
import ./clock
import ./day { Day, Room }
import ./shortlist { Offer, Shortfall }
import ./trays { Tray }

// `trays` have all the trips that they've made or would make, and `unmet` would start without one.
pub data Forecast { trays: List<Tray>, unmet: List<Shortfall> }

// This follows the offer's own plan, so the picture is the reason for its verdict.
pub fn forecast(day: Day, offer: Offer, room: Room) -> Forecast {
  opened = Day { ..day, trays: day.trays_after_opening(offer.position, room) }
  night = opened.following(offer.plan, clock.closing_time)
  unmet = shortlist.shortfalls_in(day, offer.plan).filter(it => it.need.kit == offer.tray.kit)
  Forecast { trays: night.trays.filter(tray => tray.kit == offer.tray.kit), unmet }
}
