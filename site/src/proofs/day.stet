part of day

// Moving the clock by a plan that holds nothing back leaves a day that could have happened.
proof fn stays_consistent(
  before: Day,
  after: Day,
  needs: [Need],
  plan: [rota.Outcome],
  time: Minute,
) {
  require before.is_consistent(), rota.is_in_order(needs)
  require every booking in before.bookings {
    every kit in booking.kits {
      if booking.end > before.now { needs.has(booking.need_for(kit)) }
    }
  }

  require rota.is_sound(before.trays, needs, plan),
    rota.holds_nothing_back(before.trays, needs, plan)
  require has_sent(before.trays, after.trays, needs, plan, needs.size, time)
  require after.now == max(before.now, time), after.bookings == before.bookings
  claim after.is_consistent()

  prove every booking in after.bookings {
    every kit in booking.kits {
      is_accounted_for(after.trays, booking.need_for(kit), after.now)
    }
  } by {
    // A case that had already ended keeps its record. Any other is one of the plan's needs.
    if booking.end > before.now and needs.find(booking.need_for(kit)) is some(index) {
      is_served_or_has_no_tray(before, after.trays, needs, plan, time, index)
    }
  }
}

// A need only waits while each tray of its kit is unfit, or is away on an old trip or a new one.
proof fn is_served_or_has_no_tray(
  before: Day,
  after: [Tray],
  needs: [Need],
  plan: [rota.Outcome],
  time: Minute,
  index: Int,
) {
  require rota.is_in_order(needs), 0 <= index < needs.size
  require is_accounted_for(before.trays, needs[index], before.now)
  require every tray in before.trays {
    every trip in tray.trips { trip.opened_at <= before.now }
  }

  require rota.is_sound(before.trays, needs, plan),
    rota.holds_nothing_back(before.trays, needs, plan)
  require has_sent(before.trays, after, needs, plan, needs.size, time)
  claim is_accounted_for(after, needs[index], max(before.now, time))
}
