part of impact

// The clock follows the same plan that the shortfalls are read from.
proof fn shortfalls_come_true(today: Day, time: Minute) {
  require today.is_consistent(), today.now <= time
  require shortfalls.among(:later_and_waiting, today) returns _, today.at(time) returns _

  spec told = shortfalls.among(:later_and_waiting, today)
  spec later = today.at(time).trays
  claim every named in told {
    if named.arrives_at is some(minute) {
      day.was_supplied(later, named.need, minute) or time < minute
    } else {
      not named.need.has_a_tray(later)
    }
  } by {
    prove told.has(named)
  }

  claim every case in today.bookings {
    every kit in case.kits {
      need = case.need_for(kit)
      if today.now < case.end {
        (any named in told { named.need == need })
          or need.has_a_tray(today.trays)
          or (today.now < case.start
            and (time < case.start or day.was_supplied(later, need, case.start)))
      }
    }
  } by {
    if today.needs().find(case.need_for(kit)) is some(index) {
      outcome = rota.plan(today.trays, today.needs())[index]
      if outcome.is_short() {
        prove told.has(Shortfall.of(case.need_for(kit), outcome))
      } else if outcome is :met(position) and case.start <= today.now < case.end {
        // A case is only waiting while no tray is on its shelf, so none can have met its start.
        prove day.is_accounted_for(today.trays, case.need_for(kit), today.now)
        prove today.trays[position].was_out_of_use(today.now)
      }
    }
  }

  plan = rota.plan(today.trays, today.needs())
  day.follows_any_plan(today.trays, later, today.needs(), plan, plan, time)
}

// A case that has ended is none of the plan's needs.
proof fn gets_nothing_more(today: Day, case: Booking, time: Minute) {
  require today.has_no_twins(), today.bookings.has(case), case.end <= today.now
  require today.at(time) returns _
  claim every kit: Kit {
    if case.need_for(kit).has_a_tray(today.at(time).trays) {
      case.need_for(kit).has_a_tray(today.trays)
    }
  }
}
