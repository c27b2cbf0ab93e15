// Finds the trays that hold an instrument, and ranks them by how little opening them would disrupt.
import ./clock { Minute }
import ./day { Day, Room }
import ./instruments { Instrument }
import ./rota { Need, Outcome }
import ./shortfalls { Shortfall }
import ./trays { Tray, Trip }

// A tray is free only if every later booking can be met. So while some booking is short for another
// reason, the best that can be said of a tray is that it adds no risk.
pub type Verdict = free | no_added_risk | risky

// What opening one tray for one room would do.
pub data Offer {
  key position: Size,
  tray: Tray,
  trip: Trip,
  verdict: Verdict,
  // What would then become of each of the day's needs.
  plan: List<Outcome>,
  // The later needs that would then go short, or would wait longer than they do as things stand.
  endangered: List<Shortfall>,
  // The first need that no other tray could serve as soon, which relies on this one's return.
  awaited_by: Need?,
}

// A booking that's endangered isn't counted again, or a tray that it would get late would rank
// below one that it would never get.
fn Offer.is_awaited(self) -> Bool {
  @awaited_by is some(need) and not @endangered.any(it => it.need == need)
}

// An offer comes before another if it endangers fewer bookings, then if no other booking waits on
// its return, then if it sends fewer instruments for washing, and then if it expires sooner.
pub fn Offer.rank(self) -> (Int, Bool, Int, Int) {
  (@endangered.size, @is_awaited(), @tray.kit.wash_count(), @tray.days_left)
}

// The order as README.md gives it. It's written apart from `rank`, so that a slip there shows.
spec fn may_come_before(one: Offer, other: Offer) -> Bool {
  if one.endangered.size != other.endangered.size {
    one.endangered.size < other.endangered.size
  } else if nobody_else_waits(one) != nobody_else_waits(other) {
    nobody_else_waits(one)
  } else if one.tray.kit.wash_count() != other.tray.kit.wash_count() {
    one.tray.kit.wash_count() < other.tray.kit.wash_count()
  } else {
    one.tray.days_left <= other.tray.days_left
  }
}

spec fn nobody_else_waits(offer: Offer) -> Bool {
  offer.awaited_by is none or any named in offer.endangered { offer.awaited_by == named.need }
}

pub fn shortlist(day: Day, instrument: Instrument, room: Room) -> List<Offer> {
  // Expired, opened and quarantined trays are never offered, and nor is one without the instrument.
  claim every offer in result {
    day.trays.get(offer.position) == offer.tray
      and offer.tray.kit.holds(instrument)
      and offer.tray.days_left >= 0
      and not offer.tray.is_quarantined
      and every trip in offer.tray.trips { trip.back_at <= day.now }
  }

  // Nor is a tray offered while a case that's under way is without one of its kit.
  claim every offer in result {
    every booking in day.bookings {
      if day.is_consistent()
          and booking.start <= day.now < booking.end
          and booking.kits.has(offer.tray.kit) {
        booking.need_for(offer.tray.kit).has_a_tray(day.trays)
      }
    }
  }

  // Every other tray is offered, with the verdict that `assess` gives it.
  claim every position, tray in day.trays {
    if tray.kit.holds(instrument) and tray.status(day.now) == :sealed {
      any offer in result { offer.position == position }
    }
  }

  claim result.size
    == day.trays.count(it => it.kit.holds(instrument) and it.status(day.now) == :sealed)
  claim every offer in result { offer == assess(day, offer.position, room) }

  claim every later in 0..result.size {
    every earlier in 0..later { may_come_before(result[earlier], result[later]) }
  }

  // A risky tray is never put above one that isn't.
  claim every later in 0..result.size {
    every earlier in 0..later {
      if result[earlier].verdict == :risky { result[later].verdict == :risky }
    }
  }

  var offers = List<Offer>()
  for position, tray in day.trays {
    invariant every offer in offers { (offer.verdict == :risky) == (offer.endangered.size > 0) }

    if tray.kit.holds(instrument) and tray.status(day.now) == :sealed {
      offers.push(assess(day, position, room))
    }
  }

  offers.sorted_by(offer => offer.rank())
}

// The trays that hold the instrument but can't be offered.
pub fn left_out(day: Day, instrument: Instrument) -> List<Tray> {
  day.trays.filter(tray => tray.kit.holds(instrument) and tray.status(day.now) != :sealed)
}

pub fn assess(day: Day, position: Size, room: Room) -> Offer {
  require position < day.trays.size
  spec stock = day.trays_after_opening(position, room)
  claim result.position == position and result.tray == day.trays[position]

  // A tray is called free only if every later booking can still be met, and its plan shows how.
  claim if result.verdict == :free {
    rota.meets_later_needs(stock, day.needs(), result.plan, day.now)
  }

  // It's called free whenever there's any way to meet them all.
  claim every other: List<Outcome> {
    if rota.meets_later_needs(stock, day.needs(), other, day.now) { result.verdict == :free }
  } by {
    rota.no_plan_does_better(stock, day.needs(), result.plan, other, day.now)
  }

  // Opening it never keeps a booking waiting any longer without saying so, and never blames it for
  // nothing.
  claim (result.verdict == :risky) == not result.endangered.is_empty()
  claim names_the_losers(
    day.now,
    day.needs(),
    rota.plan(day.trays, day.needs()),
    result.plan,
    result.endangered,
  )
  claim rota.is_sound(stock, day.needs(), result.plan)
  claim rota.holds_nothing_back(stock, day.needs(), result.plan)

  // A case is never said to lack the kit whose tray is being opened for it.
  claim every named in result.endangered {
    result.trip.purpose != :booked(named.need.booking) or named.need.kit != result.tray.kit
  }

  // The trip that's shown is the one that the verdict was worked out from.
  claim day.is_opening_trip(result.trip, result.tray.kit, room)
  claim stock[position].was_sent_on(result.tray, result.trip)

  // The booking that's said to wait on it is the first that the plan gives it to. It's back by
  // then, and no other tray would be.
  claim (result.awaited_by is none) == rota.never_uses(result.plan, position)
  claim rota.spares(stock, day.needs(), result.plan, position)
  claim if result.awaited_by is some(need) {
    need.kit == result.tray.kit and any index, listed in day.needs() {
      listed == need
        and result.plan[index].tray() == position
        and result.trip.back_at <= need.waits_until(result.plan[index])
        and rota.never_uses(result.plan[..index], position)
    }
  }

  // So no booking is said to wait on a free tray if there's any way to get through the day without
  // it.
  claim every other: List<Outcome> {
    if rota.meets_later_needs(stock, day.needs(), other, day.now)
        and rota.never_uses(other, position) {
      result.awaited_by is none
    }
  } by {
    // The offer's own plan only uses the tray as a last resort.
    if result.plan.find_where(outcome => outcome.tray() == position) is some(index) {
      rota.no_plan_does_without(stock, day.needs(), result.plan, other, position, index)
    }
  }

  needs = day.needs()
  plan = rota.plan(day.trays_after_opening(position, room), needs, last_resort: position)
  endangered = worse_off(day.now, needs, rota.plan(day.trays, needs), plan)
  verdict: Verdict = if shortfalls.in_plan(:later, day.now, needs, plan).is_empty() {
    :free
  } else if endangered.is_empty() {
    :no_added_risk
  } else {
    :risky
  }

  tray = day.trays[position]
  awaited_by = plan.find_where(outcome => outcome.tray() == position).map(index => needs[index])
  Offer {
    position,
    tray,
    trip: day.opening_trip(tray, room),
    verdict,
    plan,
    endangered,
    awaited_by,
  }
}

// Open the tray and move the clock on, and each case gets its tray when the offer said that it
// would.
pub proof fn verdict_comes_true(today: Day, position: Size, room: Room, time: Minute) {
  require position < today.trays.size

  spec offer = assess(today, position, room)
  spec opened = Day { ..today, trays: today.trays_after_opening(position, room) }
  spec needs = today.needs()
  spec before = rota.plan(today.trays, needs)
  spec later = opened.at(time).trays

  require assess(today, position, room) returns _, opened.at(time) returns _

  // After a free tray, that's every kit of every later case, by its start.
  claim every booking in today.bookings {
    every kit in booking.kits {
      if offer.verdict == :free and today.now < booking.start <= time {
        booking.need_for(kit).has_a_tray(opened.trays)
          or day.was_supplied(later, booking.need_for(kit), booking.start)
      }
    }
  }

  // A booking that was named gets its tray at just the minute that was told, or else never does.
  claim every named in offer.endangered {
    if named.arrives_at is some(told) {
      time < told or day.was_supplied(later, named.need, told)
    } else {
      if today.is_consistent() { not named.need.has_a_tray(later) }
    }
  } by {
    prove offer.endangered.has(named)
  }

  // One that wasn't named gets its tray no later than it would have. On a real day, so does a case
  // that's waiting already.
  spec is_real = today.is_consistent() and today.trays[position].status(today.now) == :sealed
  claim every index, need in needs {
    due = need.waits_until(before[index])
    if (today.now < need.start or is_real) and before[index] is not :without and due <= time {
      offer.endangered.has(Shortfall.of(need, offer.plan[index]))
        or need.has_a_tray(opened.trays)
        or any minute: Minute { minute <= due and day.was_supplied(later, need, minute) }
    }
  } by {
    // Nobody is waiting for a kit that's on its shelf, and other kits go on as they would have.
    if need.start <= today.now and not need.has_a_tray(today.trays) and is_real {
      prove day.is_accounted_for(today.trays, need, today.now)
      prove not today.trays[position].was_out_of_use(today.now)
      prove need.kit != today.trays[position].kit
      rota.kit_waits_the_same(
        today.trays, opened.trays, needs, before, offer.plan, need.kit, needs.size,
      )
    }
  }

  day.follows_any_plan(opened.trays, later, needs, rota.plan(opened.trays, needs), offer.plan, time)
}

// However a case's times have changed, a tray that was opened for it is neither offered nor counted
// on, by the day's plan or by an offer's, until a turnaround after the case ends.
pub proof fn trays_stay_with_their_case(
  today: Day,
  position: Size,
  instrument: Instrument,
  room: Room,
) {
  require today.is_consistent(), position < today.trays.size
  require shortlist(today, instrument, room) returns _, assess(today, position, room) returns _
  require rota.plan(today.trays, today.needs()) returns _

  claim every offer in shortlist(today, instrument, room) {
    is_done_with(today, offer.tray, today.now)
  }

  claim waits_for_cases(today, rota.plan(today.trays, today.needs()))
  claim waits_for_cases(today, assess(today, position, room).plan)
}

// By then, each case that the tray was opened for has been over for a turnaround.
spec fn is_done_with(day: Day, tray: Tray, time: Int) -> Bool {
  every trip in tray.trips {
    every case in day.bookings {
      if trip.purpose.case() == case.id { case.end + tray.kit.turnaround() <= time }
    }
  }
}

spec fn waits_for_cases(day: Day, plan: [Outcome]) -> Bool {
  plan.size == day.needs().size and every index, need in day.needs() {
    if plan[index].tray() is some(position) {
      position < day.trays.size
        and is_done_with(day, day.trays[position], need.waits_until(plan[index]))
    }
  }
}

// `named` has the later needs that wait longer in one plan than in the one before, each of them
// once with what it then comes to, and no others.
spec fn names_the_losers(
  now: Int,
  needs: [Need],
  before: [Outcome],
  after: [Outcome],
  named: [Shortfall],
) -> Bool {
  before.size == needs.size
    and after.size == needs.size
    and named.size
      == range_list(0, needs.size).count(i => loses(now, needs[i], before[i], after[i]))
    and every shortfall: Shortfall {
      named.has(shortfall) == any i in 0..needs.size {
        loses(now, needs[i], before[i], after[i]) and shortfall == Shortfall.of(needs[i], after[i])
      }
    }
}

spec fn loses(now: Int, need: Need, before: Outcome, after: Outcome) -> Bool {
  now < need.start and need.waits_until(before) < need.waits_until(after)
}

fn worse_off(now: Int, needs: [Need], before: [Outcome], after: [Outcome]) -> List<Shortfall> {
  require before.size == needs.size and after.size == needs.size
  claim names_the_losers(now, needs, before, after, result)

  var found = List<Shortfall>()
  for index, need in needs {
    if need.start > now and need.waits_until(after[index]) > need.waits_until(before[index]) {
      found.push(Shortfall.of(need, after[index]))
    }
  }

  found
}
