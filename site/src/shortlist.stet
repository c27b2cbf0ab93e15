// Finds the trays that hold an instrument, and ranks them by how little opening them would disrupt.
import ./clock { Minute }
import ./day { Day, Room }
import ./instruments { Instrument }
import ./rota { Need, Outcome }
import ./trays { Tray, Trip }

// A tray is free only if every later booking can be met. So while some booking is short for another
// reason, the best that can be said of a tray is that it adds no risk.
pub type Verdict = free | no_added_risk | risky

// What opening one tray for one room would do.
pub data Offer {
  key position: Size,
  tray: Tray,
  trip: Trip,
  verdict: Verdict,
  // How each of the day's later needs would then be met.
  plan: List<Outcome>,
  // The needs that are met as things stand, and would then go short.
  endangered: List<Shortfall>,
  // The first need that no other tray could meet, which relies on this one being back in time.
  awaited_by: Need?,
}

pub data Shortfall { need: Need, next_ready: Int? }

// An offer comes before another if it endangers fewer bookings, then if no booking waits on its
// return, then if it sends fewer instruments for washing, and then if it expires sooner.
pub fn Offer.rank(self) -> (Int, Bool, Int, Int) {
  (@endangered.size, @awaited_by is not none, @tray.kit.wash_count(), @tray.days_left)
}

// The order as README.md gives it. It's written apart from `rank`, so that a slip there shows.
spec fn may_come_before(one: Offer, other: Offer) -> Bool {
  if one.endangered.size != other.endangered.size {
    one.endangered.size < other.endangered.size
  } else if (one.awaited_by is none) != (other.awaited_by is none) {
    one.awaited_by is none
  } else if one.tray.kit.wash_count() != other.tray.kit.wash_count() {
    one.tray.kit.wash_count() < other.tray.kit.wash_count()
  } else {
    one.tray.days_left <= other.tray.days_left
  }
}

pub fn shortlist(day: Day, instrument: Instrument, room: Room) -> List<Offer> {
  // Expired, opened and quarantined trays are never offered, and nor is one without the instrument.
  claim every offer in result {
    day.trays.get(offer.position) == offer.tray
      and offer.tray.kit.holds(instrument)
      and offer.tray.days_left >= 0
      and not offer.tray.is_quarantined
      and every trip in offer.tray.trips { trip.back_at <= day.now }
  }

  // Every other tray is offered, with the verdict that `assess` gives it.
  claim every position, tray in day.trays {
    if tray.kit.holds(instrument) and tray.status(day.now) == :sealed {
      any offer in result { offer.position == position }
    }
  }

  claim result.size
    == day.trays.count(it => it.kit.holds(instrument) and it.status(day.now) == :sealed)
  claim every offer in result { offer == assess(day, offer.position, room) }

  claim every later in 0..result.size {
    every earlier in 0..later { may_come_before(result[earlier], result[later]) }
  }

  // A risky tray is never put above one that isn't.
  claim every later in 0..result.size {
    every earlier in 0..later {
      if result[earlier].verdict == :risky { result[later].verdict == :risky }
    }
  }

  var offers = List<Offer>()
  for position, tray in day.trays {
    invariant every offer in offers { (offer.verdict == :risky) == (offer.endangered.size > 0) }

    if tray.kit.holds(instrument) and tray.status(day.now) == :sealed {
      offers.push(assess(day, position, room))
    }
  }

  offers.sorted_by(offer => offer.rank())
}

// The trays that hold the instrument but can't be offered.
pub fn left_out(day: Day, instrument: Instrument) -> List<Tray> {
  day.trays.filter(tray => tray.kit.holds(instrument) and tray.status(day.now) != :sealed)
}

pub fn assess(day: Day, position: Size, room: Room) -> Offer {
  require position < day.trays.size
  spec stock = day.trays_after_opening(position, room)
  claim result.position == position and result.tray == day.trays[position]

  // A tray is called free only if every later booking can still be met, and its plan shows how.
  claim if result.verdict == :free { rota.meets_every_need(stock, day.later_needs(), result.plan) }

  // It's called free whenever there's any way to meet them all.
  claim every other: List<Outcome> {
    if rota.meets_every_need(stock, day.later_needs(), other) { result.verdict == :free }
  } by {
    rota.no_plan_does_better(stock, day.later_needs(), result.plan, other)
  }

  // Opening it never costs a booking its tray without saying so, and never blames it for nothing.
  claim (result.verdict == :risky) == not result.endangered.is_empty()
  claim names_the_losers(
    day.later_needs(),
    rota.plan(day.trays, day.later_needs()),
    result.plan,
    result.endangered,
  )
  claim rota.is_sound(stock, day.later_needs(), result.plan)
  claim rota.holds_nothing_back(stock, day.later_needs(), result.plan)

  // The trip that's shown is the one that the verdict was worked out from.
  claim day.is_extra_trip(result.trip, result.tray.kit, room)
  claim stock[position].was_sent_on(result.tray, result.trip)

  // The booking that's said to wait on it is the first that the plan gives it to. It's back by
  // then, and no other tray would do.
  claim (result.awaited_by is none) == rota.never_uses(result.plan, position)
  claim rota.spares(stock, day.later_needs(), result.plan, position)
  claim if result.awaited_by is some(need) {
    need.kit == result.tray.kit
      and result.trip.back_at <= need.start
      and any index, listed in day.later_needs() {
        listed == need
          and result.plan[index] == :met(position)
          and rota.never_uses(result.plan[..index], position)
      }
  }

  // So no booking is said to wait on a free tray if there's any way to get through the day without
  // it.
  claim every other: List<Outcome> {
    if rota.meets_every_need(stock, day.later_needs(), other) and rota.never_uses(other, position) {
      result.awaited_by is none
    }
  } by {
    // The offer's own plan meets every need too, and only uses the tray as a last resort.
    rota.no_plan_does_better(stock, day.later_needs(), result.plan, other)
    if result.plan.find(:met(position)) is some(index) {
      rota.no_plan_does_without(stock, day.later_needs(), result.plan, other, position, index)
    }
  }

  needs = day.later_needs()
  plan = rota.plan(day.trays_after_opening(position, room), needs, last_resort: position)
  endangered = newly_short(needs, rota.plan(day.trays, needs), plan)
  verdict: Verdict = if plan.all(outcome => outcome is :met(_)) {
    :free
  } else if endangered.is_empty() {
    :no_added_risk
  } else {
    :risky
  }

  tray = day.trays[position]
  awaited_by = plan.find(:met(position)).map(index => needs[index])
  Offer { position, tray, trip: day.extra_trip(tray, room), verdict, plan, endangered, awaited_by }
}

// Open the tray and move the clock on, and a later case gets its tray if the offer said it would.
pub proof fn verdict_comes_true(today: Day, position: Size, room: Room, time: Minute) {
  require position < today.trays.size

  spec offer = assess(today, position, room)
  spec opened = Day { ..today, trays: today.trays_after_opening(position, room) }
  spec needs = today.later_needs()

  // After a free tray, that's every kit of every case.
  claim every booking in today.bookings {
    every kit in booking.kits {
      if offer.verdict == :free and today.now < booking.start <= time {
        day.was_supplied(opened.at(time).trays, booking.need_for(kit))
      }
    }
  }

  // After any other, it's every need that was being met and wasn't named as endangered.
  claim every index, need in needs {
    if need.start <= time and rota.plan(today.trays, needs)[index] is :met(_) {
      day.was_supplied(opened.at(time).trays, need)
        or any it in offer.endangered { it.need == need }
    }
  }

  prove opened.later_needs() == needs
  rota.same_needs_are_met(
    opened.trays,
    needs,
    offer.plan,
    rota.plan(opened.trays, needs),
    needs.size,
  )
}

// `named` has the needs that one plan meets and the next doesn't, each of them once, and no others.
spec fn names_the_losers(
  needs: [Need],
  before: [Outcome],
  after: [Outcome],
  named: [Shortfall],
) -> Bool {
  before.size == needs.size
    and after.size == needs.size
    and named.size
      == range_list(0, needs.size).count(i => before[i] is :met(_) and after[i] is :short(_))
    and every need: Need {
      (any shortfall in named { shortfall.need == need }) == any i in 0..needs.size {
        needs[i] == need and before[i] is :met(_) and after[i] is :short(_)
      }
    }
}

fn newly_short(needs: [Need], before: [Outcome], after: [Outcome]) -> List<Shortfall> {
  require before.size == needs.size and after.size == needs.size
  claim names_the_losers(needs, before, after, result)
  claim if after.all(outcome => outcome is :met(_)) { result.is_empty() }

  var shortfalls = List<Shortfall>()
  for index, need in needs {
    if before[index] is :met(_) and after[index] is :short(next_ready) {
      shortfalls.push(Shortfall { need, next_ready })
    }
  }

  shortfalls
}

// The needs that will go short even if nothing more is opened.
pub fn shortfalls(day: Day) -> List<Shortfall> {
  needs = day.later_needs()
  var found = List<Shortfall>()
  for index, outcome in rota.plan(day.trays, needs) {
    if outcome is :short(next_ready) { found.push(Shortfall { need: needs[index], next_ready }) }
  }

  found
}
