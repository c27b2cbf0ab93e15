part of day

// Moving the clock by a plan that holds nothing back leaves a day that could have happened.
proof fn stays_consistent(
  before: Day,
  after: Day,
  needs: [Need],
  plan: [rota.Outcome],
  time: Minute,
) {
  require before.is_consistent(), rota.is_in_order(needs)
  require every booking in before.bookings {
    every kit in booking.kits {
      if booking.end > before.now { needs.has(booking.need_for(kit)) }
    }
  }

  require every need in needs {
    any booking in before.bookings { booking.need_for(need.kit) == need }
  }

  require rota.is_sound(before.trays, needs, plan),
    rota.holds_nothing_back(before.trays, needs, plan)
  require has_sent(before.trays, after.trays, needs, plan, needs.size, time)
  require after.now == max(before.now, time), after.bookings == before.bookings
  claim after.is_consistent()

  prove every booking in after.bookings {
    every kit in booking.kits {
      is_accounted_for(after.trays, booking.need_for(kit), after.now)
    }
  } by {
    // A case that had already ended keeps its record. Any other is one of the plan's needs.
    if booking.end > before.now and needs.find(booking.need_for(kit)) is some(index) {
      is_served_or_has_no_tray(before, after.trays, needs, plan, time, index)
    }
  }
}

// A need only waits while each tray of its kit is unfit, or is away on an old trip or a new one.
proof fn is_served_or_has_no_tray(
  before: Day,
  after: [Tray],
  needs: [Need],
  plan: [rota.Outcome],
  time: Minute,
  index: Int,
) {
  require rota.is_in_order(needs), 0 <= index < needs.size
  require is_accounted_for(before.trays, needs[index], before.now)
  require every tray in before.trays {
    every trip in tray.trips { trip.opened_at <= before.now }
  }

  require rota.is_sound(before.trays, needs, plan),
    rota.holds_nothing_back(before.trays, needs, plan)
  require has_sent(before.trays, after, needs, plan, needs.size, time)
  claim is_accounted_for(after, needs[index], max(before.now, time))

  need = needs[index]
  prove every minute: Minute {
    every position in 0..after.size {
      if not need.has_a_tray(after)
          and need.start <= minute <= max(before.now, time)
          and minute < need.end
          and after[position].kit == need.kit {
        after[position].was_out_of_use(minute)
      }
    }
  } by {
    if minute > before.now {
      is_out_of_use(before, after, needs, plan, time, index, position, minute)
    }
  }
}

// If the plan can't count on a tray at some minute, then it really is off its shelf. It may be
// promised to an earlier need that takes it later, but then that need couldn't count on it either.
proof fn is_out_of_use(
  before: Day,
  after: [Tray],
  needs: [Need],
  plan: [rota.Outcome],
  time: Minute,
  count: Int,
  position: Int,
  minute: Minute,
) {
  require 0 <= count <= needs.size, 0 <= position < before.trays.size, before.now < minute <= time
  require every i in 0..count { needs[i].start <= minute }
  require every trip in before.trays[position].trips { trip.opened_at <= before.now }
  require rota.is_sound(before.trays, needs, plan),
    rota.holds_nothing_back(before.trays, needs, plan)
  require has_sent(before.trays, after, needs, plan, needs.size, time)
  claim after[position].was_out_of_use(minute)
    or rota.is_available(before.trays, needs, plan, count, position, after[position].kit, minute)

  if count > 0 {
    is_out_of_use(before, after, needs, plan, time, count - 1, position, minute)
  }
}

// The clock follows `ours`. That does what any plan says which holds nothing back, though maybe
// with other trays.
pub proof fn follows_any_plan(
  before: [Tray],
  after: [Tray],
  needs: [Need],
  ours: [rota.Outcome],
  plan: [rota.Outcome],
  time: Minute,
) {
  require rota.is_in_order(needs), has_sent(before, after, needs, ours, needs.size, time)
  require rota.is_sound(before, needs, ours), rota.holds_nothing_back(before, needs, ours)
  require rota.is_sound(before, needs, plan), rota.holds_nothing_back(before, needs, plan)
  claim every i, need in needs {
    if plan[i].tray() is not none and need.waits_until(plan[i]) <= time {
      was_supplied(after, need, need.waits_until(plan[i]))
    }
  }

  claim every i, need in needs {
    if plan[i] is :without and rota.are_distinct(needs) { not need.has_a_tray(after) }
  }

  rota.waits_are_the_same(before, needs, plan, ours)
}

proof fn lists_each_need_once(bookings: [Booking]) {
  require bookings.all_distinct(it => it.id),
    every booking in bookings { not booking.repeats_a_kit() }
  claim rota.are_distinct(bookings.flat_map(it => it.kits.map(kit => it.need_for(kit))))

  if bookings.size > 0 { lists_each_need_once(bookings[..bookings.size - 1]) }
}
