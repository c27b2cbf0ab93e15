part of day

proof fn stays_consistent(
  before: Day,
  after: Day,
  needs: [Need],
  plan: [rota.Outcome],
  time: Minute,
) {
  require before.is_consistent(), rota.is_in_order(needs)
  require every booking in before.bookings {
    every kit in booking.kits {
      if booking.start > before.now { needs.has(booking.need_for(kit)) }
    }
  }

  require rota.is_sound(before.trays, needs, plan),
    rota.holds_nothing_back(before.trays, needs, plan)
  require has_sent(before.trays, after.trays, needs, plan, needs.size, time)
  require after.now == max(before.now, time), after.bookings == before.bookings
  claim after.is_consistent()

  prove after.has_no_clash()
  prove every tray in after.trays { tray.is_in_one_place() }
  prove every tray in after.trays {
    every trip in tray.trips { trip.opened_at <= after.now }
  }

  prove every booking in after.bookings {
    every kit in booking.kits {
      if booking.start <= after.now { is_accounted_for(after.trays, booking.need_for(kit)) }
    }
  } by {
    need = booking.need_for(kit)
    if booking.start <= before.now {
      stays_accounted_for(before.trays, after.trays, need)
    } else if needs.find(need) is some(index) {
      is_met_or_has_no_tray(before, after.trays, needs, plan, time, index)
    }
  }
}

// What's on record about a case isn't undone by later trips.
pub proof fn stays_accounted_for(before: [Tray], after: [Tray], need: Need) {
  require is_accounted_for(before, need), after.size == before.size
  require every position, tray in before {
    after[position].continues(tray)
      and if tray.is_unfit() { after[position].was_out_of_use(need.start) }
  }

  claim is_accounted_for(after, need)
}

proof fn is_met_or_has_no_tray(
  before: Day,
  after: [Tray],
  needs: [Need],
  plan: [rota.Outcome],
  time: Minute,
  index: Int,
) {
  require rota.is_in_order(needs), 0 <= index < needs.size, before.now < needs[index].start <= time
  require every tray in before.trays {
    every trip in tray.trips { trip.opened_at <= before.now }
  }

  require rota.is_sound(before.trays, needs, plan),
    rota.holds_nothing_back(before.trays, needs, plan)
  require has_sent(before.trays, after, needs, plan, needs.size, time)
  claim is_accounted_for(after, needs[index])
}
