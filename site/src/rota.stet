// Shares out the trays among the bookings that haven't ended.
import ./clock { Minute }
import ./kits { Kit }
import ./trays { Tray, Trip }

part proofs/rota

// One tray that a booking needs, from when its case starts until it ends.
pub data Need { booking: Int, kit: Kit, start: Minute, end: Minute } where start < end

pub fn Need.back_at(self) -> Int { @end + @kit.turnaround() }

// A tray of its kit has already been opened for its booking.
pub fn Need.has_a_tray(self, trays: [Tray]) -> Bool {
  claim result == any tray in trays {
    any trip in tray.trips {
      tray.kit == @kit and trip.purpose is :booked(id) and id == @booking
    }
  }

  trays.any(tray => tray.kit == @kit and tray.trips.any(trip => trip.purpose == :booked(@booking)))
}

// The trip begins before the case ends, and lasts until a turnaround after that.
pub spec fn Need.is_served_by(self, trip: Trip) -> Bool {
  trip.purpose == :booked(@booking)
    and trip.opened_at < @end
    and trip.used_until == @end
    and trip.back_at == @end + @kit.turnaround()
}

// What becomes of a need. `tray` is a position in the stock.
pub type Outcome =
  // It has its tray already, and takes no other.
  | held
  | met(tray: Size)
  | late(tray: Size, at: Minute)
  // No tray is back before the case ends.
  | without

pub fn Outcome.is_short(self) -> Bool { self is :late(..) | :without }

pub fn Outcome.tray(self) -> Size? {
  match self {
    :met(tray) | :late(tray, _) => tray
    :held | :without => none
  }
}

// The case is left waiting from its start until this minute.
pub fn Need.waits_until(self, outcome: Outcome) -> Minute {
  match outcome {
    :held | :met(_) => @start
    :late(_, at) => at
    :without => @end
  }
}

// The tray is of the right kit, and is sterile, in date and out of quarantine at that time.
pub spec fn can_serve(tray: Tray, kit: Kit, time: Int) -> Bool {
  tray.kit == kit
    and not tray.is_quarantined
    and tray.days_left >= 0
    and every trip in tray.trips { trip.back_at <= time }
}

// The tray at `position` would also be back by then from each of the first `count` needs that the
// plan gives it to.
pub spec fn is_available(
  trays: [Tray],
  needs: [Need],
  plan: [Outcome],
  count: Int,
  position: Int,
  kit: Kit,
  time: Int,
) -> Bool {
  0 <= position < trays.size
    and count <= min(needs.size, plan.size)
    and can_serve(trays[position], kit, time)
    and every i in 0..count {
      if plan[i].tray() is some(tray) and tray == position {
        needs[i].end + needs[i].kit.turnaround() <= time
      }
    }
}

// The plan only hands out trays that are there to hand out, to cases that lack one and haven't
// ended.
pub spec fn is_sound(trays: [Tray], needs: [Need], plan: [Outcome]) -> Bool {
  plan.size == needs.size and every i, need in needs {
    (plan[i] is :held) == need.has_a_tray(trays)
      and (if plan[i] is :late(_, at) { need.start < at < need.end })
      and if plan[i].tray() is some(tray) {
        is_available(trays, needs, plan, i, tray, need.kit, need.waits_until(plan[i]))
      }
  }
}

// The plan only keeps a need waiting while those before it have left it no tray.
pub spec fn holds_nothing_back(trays: [Tray], needs: [Need], plan: [Outcome]) -> Bool {
  plan.size == needs.size and every i, need in needs {
    if plan[i].is_short() {
      every position in 0..trays.size {
        not is_available(trays, needs, plan, i, position, need.kit, need.waits_until(plan[i]) - 1)
      }
    }
  }
}

// The cases that are waiting take the first trays to come back, and each that starts after `now`
// still has its trays at its start.
pub spec fn meets_later_needs(trays: [Tray], needs: [Need], plan: [Outcome], now: Int) -> Bool {
  is_sound(trays, needs, plan)
    and holds_nothing_back(trays, needs, plan)
    and every i, need in needs {
      if need.start > now { plan[i] is :held | :met(_) }
    }
}

// The plan only hands out the tray at `spared` when no other is left.
pub spec fn spares(trays: [Tray], needs: [Need], plan: [Outcome], spared: Int) -> Bool {
  plan.size == needs.size and every i, need in needs {
    if plan[i].tray() is some(tray) and tray == spared {
      every position in 0..trays.size {
        position == spared
          or not is_available(trays, needs, plan, i, position, need.kit, need.waits_until(plan[i]))
      }
    }
  }
}

pub spec fn never_uses(plan: [Outcome], position: Int) -> Bool {
  every outcome in plan { not (outcome.tray() is some(tray) and tray == position) }
}

pub spec fn is_in_order(needs: [Need]) -> Bool {
  every later in 0..needs.size {
    every earlier in 0..later { needs[earlier].start <= needs[later].start }
  }
}

// No booking is down for the same kit twice.
pub spec fn are_distinct(needs: [Need]) -> Bool {
  needs.all_distinct(need => (need.booking, need.kit))
}

// Serves the needs in turn, each with the tray that has waited longest on its shelf, or else with
// the first to come back. The tray at `last_resort` is only used when no other would do as well, so
// the plan shows whether it's relied on.
pub fn plan(trays: [Tray], needs: [Need], last_resort: Size? = none) -> List<Outcome> {
  claim is_sound(trays, needs, result)
  claim holds_nothing_back(trays, needs, result)
  claim if last_resort is some(spared) { spares(trays, needs, result, spared) }

  var ready = trays.map(tray => tray.ready_at())
  var outcomes = List<Outcome>()
  for done, need in needs {
    // A tray's time in `ready` sums up all that has been asked of it so far.
    invariant every position in 0..trays.size {
      every kit: Kit, time: Minute {
        is_ready(trays, ready, position, kit, time)
          == is_available(trays, needs, outcomes, done, position, kit, time)
      }
    }

    outcome = if need.has_a_tray(trays) { :held } else { choose(trays, ready, need, last_resort) }
    if outcome.tray() is some(position) { ready[position] = need.back_at() }
    outcomes.push(outcome)
  }

  outcomes
}

fn is_ready(trays: [Tray], ready: [Int?], position: Size, kit: Kit, time: Int) -> Bool {
  trays[position].kit == kit and ready[position] is some(since) and since <= time
}

fn choose(trays: [Tray], ready: [Int?], need: Need, last_resort: Size?) -> Outcome {
  require ready.size == trays.size
  claim result is not :held
  claim if result is :late(_, at) { need.start < at < need.end }
  claim if result.tray() is some(chosen) {
    chosen < trays.size and is_ready(trays, ready, chosen, need.kit, need.waits_until(result))
  }

  claim every position in 0..trays.size {
    if result.is_short() {
      not is_ready(trays, ready, position, need.kit, need.waits_until(result) - 1)
    }
  }

  claim if result.tray() is some(chosen) and last_resort == chosen {
    every position in 0..trays.size {
      position == chosen or not is_ready(trays, ready, position, need.kit, need.waits_until(result))
    }
  }

  positions = List.filled_by(trays.size, position => Size(position))
  in_time = positions.filter(position => is_ready(trays, ready, position, need.kit, need.end - 1))
  best = in_time.min_by(position => {
    since = ready[position] else 0
    (max(since, need.start), position == last_resort, since)
  })

  position = best else return :without
  if ready[position] is some(since) and since > need.start {
    :late(position, since)
  } else {
    :met(position)
  }
}
