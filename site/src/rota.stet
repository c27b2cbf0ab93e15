// Shares out the trays among the bookings that are still to start.
import ./clock { Minute }
import ./kits { Kit }
import ./trays { Tray, Trip }

part proofs/rota

// One tray that a booking needs, from when its case starts until it ends.
pub data Need { booking: Int, kit: Kit, start: Minute, end: Minute } where start < end

pub fn Need.back_at(self) -> Int { @end + @kit.turnaround() }

// The trip begins with the case, and ends a turnaround after it.
pub spec fn Need.is_met_by(self, trip: Trip) -> Bool {
  trip.purpose == :booked(@booking)
    and trip.opened_at == @start
    and trip.used_until == @end
    and trip.back_at == @end + @kit.turnaround()
}

// A need is met by the tray at some position in the stock, or else it goes short. Then `next_ready`
// is the soonest that a tray of its kit comes back, if one does.
pub type Outcome = met(tray: Size) | short(next_ready: Int?)

// The tray is of the right kit, and is sterile, in date and out of quarantine when the case starts.
pub spec fn can_serve(tray: Tray, need: Need) -> Bool {
  tray.kit == need.kit
    and not tray.is_quarantined
    and tray.days_left >= 0
    and every trip in tray.trips { trip.back_at <= need.start }
}

// The tray at `position` could also be back in time from each of the first `count` needs that the
// plan gives it to.
pub spec fn is_available(
  trays: [Tray],
  needs: [Need],
  plan: [Outcome],
  count: Int,
  position: Int,
  need: Need,
) -> Bool {
  0 <= position < trays.size
    and count <= min(needs.size, plan.size)
    and can_serve(trays[position], need)
    and every i in 0..count {
      if plan[i] is :met(tray) and tray == position {
        needs[i].end + needs[i].kit.turnaround() <= need.start
      }
    }
}

// The plan only hands out trays that are there to hand out.
pub spec fn is_sound(trays: [Tray], needs: [Need], plan: [Outcome]) -> Bool {
  plan.size == needs.size and every i in 0..needs.size {
    if plan[i] is :met(tray) { is_available(trays, needs, plan, i, tray, needs[i]) }
  }
}

pub spec fn meets_every_need(trays: [Tray], needs: [Need], plan: [Outcome]) -> Bool {
  is_sound(trays, needs, plan) and every outcome in plan { outcome is :met(_) }
}

// The plan only lets a need go short if no tray is left for it.
pub spec fn holds_nothing_back(trays: [Tray], needs: [Need], plan: [Outcome]) -> Bool {
  plan.size == needs.size and every i in 0..needs.size {
    if plan[i] is :short(_) {
      every position in 0..trays.size {
        not is_available(trays, needs, plan, i, position, needs[i])
      }
    }
  }
}

// The plan only hands out the tray at `spared` when no other is left.
pub spec fn spares(trays: [Tray], needs: [Need], plan: [Outcome], spared: Int) -> Bool {
  plan.size == needs.size and every i in 0..needs.size {
    if plan[i] is :met(tray) and tray == spared {
      every position in 0..trays.size {
        position == spared or not is_available(trays, needs, plan, i, position, needs[i])
      }
    }
  }
}

pub spec fn never_uses(plan: [Outcome], position: Int) -> Bool {
  every outcome in plan { not (outcome is :met(tray) and tray == position) }
}

pub spec fn is_in_order(needs: [Need]) -> Bool {
  every later in 0..needs.size {
    every earlier in 0..later { needs[earlier].start <= needs[later].start }
  }
}

// Serves the needs in turn, each with the tray that has waited longest on its shelf. The tray at
// `last_resort` is only used when no other is ready, so the plan shows whether it's relied on.
pub fn plan(trays: [Tray], needs: [Need], last_resort: Size? = none) -> List<Outcome> {
  claim is_sound(trays, needs, result)
  claim holds_nothing_back(trays, needs, result)
  claim if last_resort is some(spared) { spares(trays, needs, result, spared) }

  var ready = trays.map(tray => tray.ready_at())
  var outcomes = List<Outcome>()
  for done, need in needs {
    // A tray's time in `ready` sums up all that has been asked of it so far.
    invariant every position in 0..trays.size {
      every later: Need {
        is_ready(trays, ready, position, later)
          == is_available(trays, needs, outcomes, done, position, later)
      }
    }

    outcome = choose(trays, ready, need, last_resort)
    if outcome is :met(position) { ready[position] = need.back_at() }
    outcomes.push(outcome)
  }

  outcomes
}

fn is_ready(trays: [Tray], ready: [Int?], position: Size, need: Need) -> Bool {
  trays[position].kit == need.kit and ready[position] is some(since) and since <= need.start
}

fn choose(trays: [Tray], ready: [Int?], need: Need, last_resort: Size?) -> Outcome {
  require ready.size == trays.size
  claim match result {
    :met(position) => position < trays.size and is_ready(trays, ready, position, need)
    :short(_) => every position in 0..trays.size { not is_ready(trays, ready, position, need) }
  }

  claim if result is :met(chosen) and last_resort == chosen {
    every position in 0..trays.size {
      position == chosen or not is_ready(trays, ready, position, need)
    }
  }

  positions = List.filled_by(trays.size, position => Size(position))
  waiting = positions.filter(position => is_ready(trays, ready, position, need))
  best = waiting.min_by(position => (position == last_resort, ready[position] else 0))
  if best is some(position) { return :met(position) }

  :short(positions.filter(it => trays[it].kit == need.kit).filter_map(it => ready[it]).min())
}
