// How the day would go for the trays of one kit, if one of them were opened.
import ./clock
import ./day { Day, Room }
import ./rota { Need }
import ./shortlist { Offer }
import ./trays { Tray }

// `trays` have all the trips that they've made or would make, and `unmet` would get no tray.
pub data Forecast { trays: List<Tray>, unmet: List<Need> }

// This follows the offer's own plan, so the picture is the reason for its verdict.
pub fn forecast(day: Day, offer: Offer, room: Room) -> Forecast {
  opened = Day { ..day, trays: day.trays_after_opening(offer.position, room) }
  night = opened.following(offer.plan, clock.closing_time)
  var unmet = List<Need>()
  for index, need in day.later_needs() {
    if need.kit == offer.tray.kit and offer.plan[index] is :short(_) { unmet.push(need) }
  }

  Forecast { trays: night.trays.filter(tray => tray.kit == offer.tray.kit), unmet }
}
