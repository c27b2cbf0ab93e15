part of rota

// If any plan meets every later need, then so does each that holds nothing back. So `plan` only
// reports a shortfall if every plan has one.
pub proof fn no_plan_does_better(
  trays: [Tray],
  needs: [Need],
  ours: [Outcome],
  other: [Outcome],
  now: Int,
) {
  require is_in_order(needs), is_sound(trays, needs, ours), holds_nothing_back(trays, needs, ours)
  require meets_later_needs(trays, needs, other, now)
  claim meets_later_needs(trays, needs, ours, now)

  waits_are_the_same(trays, needs, ours, other)
}

// How long each need waits doesn't depend on which of the ready trays a plan picks.
pub proof fn waits_are_the_same(trays: [Tray], needs: [Need], one: [Outcome], other: [Outcome]) {
  require is_in_order(needs)
  require is_sound(trays, needs, one), holds_nothing_back(trays, needs, one)
  require is_sound(trays, needs, other), holds_nothing_back(trays, needs, other)
  claim every i, need in needs { need.waits_until(one[i]) == need.waits_until(other[i]) } by {
    kit_waits_the_same(trays, trays, needs, one, other, need.kit, needs.size)
  }
}

// The two stocks have the same trays of this kit, in the same places.
pub spec fn agree_on(kit: Kit, trays: [Tray], others: [Tray]) -> Bool {
  trays.size == others.size and every position, tray in trays {
    tray == others[position] or (tray.kit != kit and others[position].kit != kit)
  }
}

// Nor does it depend on the trays of other kits. `one` is a plan for `trays`, and `other` for
// `others`.
pub proof fn kit_waits_the_same(
  trays: [Tray],
  others: [Tray],
  needs: [Need],
  one: [Outcome],
  other: [Outcome],
  kit: Kit,
  count: Int,
) {
  require is_in_order(needs), 0 <= count <= needs.size, agree_on(kit, trays, others)
  require is_sound(trays, needs, one), holds_nothing_back(trays, needs, one)
  require is_sound(others, needs, other), holds_nothing_back(others, needs, other)
  claim wait_alike(needs, one, other, kit, count)

  if count == 0 { return }
  last = count - 1
  kit_waits_the_same(trays, others, needs, one, other, kit, last)
  if needs[last].kit == kit {
    waits_no_longer(trays, others, needs, one, other, last)
    waits_no_longer(others, trays, needs, other, one, last)
  }
}

// The plans treat each of the first `count` needs alike, if it's for this kit.
pub spec fn wait_alike(
  needs: [Need],
  one: [Outcome],
  other: [Outcome],
  kit: Kit,
  count: Int,
) -> Bool {
  count <= min(needs.size, min(one.size, other.size)) and every i in 0..count {
    if needs[i].kit == kit {
      needs[i].waits_until(one[i]) == needs[i].waits_until(other[i])
        and (one[i].tray() is none) == (other[i].tray() is none)
    }
  }
}

// If one plan found a tray for a need, the other had one left by then too, and didn't hold it back.
proof fn waits_no_longer(
  trays: [Tray],
  others: [Tray],
  needs: [Need],
  one: [Outcome],
  other: [Outcome],
  at: Int,
) {
  require is_in_order(needs), 0 <= at < needs.size, agree_on(needs[at].kit, trays, others)
  require is_sound(trays, needs, one), holds_nothing_back(trays, needs, one)
  require is_sound(others, needs, other), holds_nothing_back(others, needs, other)
  require wait_alike(needs, one, other, needs[at].kit, at)
  claim if one[at].tray() is not none {
    needs[at].waits_until(other[at]) <= needs[at].waits_until(one[at])
  }

  (kit, time) = (needs[at].kit, needs[at].waits_until(one[at]))
  if one[at].tray() is some(tray) {
    leave_as_many(trays, others, needs, one, other, at, kit, time)
    prove range_list(0, trays.size)[tray] == tray

    // The first plan had that tray, so the other had one too.
    prove count_available(others, needs, other, at, kit, time) > 0
  }
}

// If a plan that spares a tray still has to use it, then so does any that holds nothing back.
pub proof fn no_plan_does_without(
  trays: [Tray],
  needs: [Need],
  ours: [Outcome],
  other: [Outcome],
  spared: Size,
  at: Int,
) {
  require is_in_order(needs), spares(trays, needs, ours, spared)
  require is_sound(trays, needs, ours), holds_nothing_back(trays, needs, ours)
  require is_sound(trays, needs, other), holds_nothing_back(trays, needs, other)
  require 0 <= at < needs.size, ours[at].tray() == spared
  claim not never_uses(other, spared)

  if not never_uses(other, spared) { return }
  (kit, time) = (needs[at].kit, needs[at].waits_until(ours[at]))
  kit_waits_the_same(trays, trays, needs, ours, other, kit, needs.size)
  leave_as_many(trays, trays, needs, ours, other, at, kit, time)

  // Ours had just that tray left. The other plan would have had it too, beside the one that it
  // chose.
  if other[at].tray() is some(chosen) {
    count_differs_at(
      range_list(0, trays.size),
      spared,
      it => is_available(trays, needs, ours, at, it, kit, time),
      it => false,
    )
    count_differs_at(
      range_list(0, trays.size),
      spared,
      it => is_available(trays, needs, other, at, it, kit, time),
      it => it != spared and is_available(trays, needs, other, at, it, kit, time),
    )
    prove range_list(0, trays.size)[chosen] == chosen
    prove range_list(0, trays.size)[spared] == spared
    prove count_available(trays, needs, ours, at, kit, time) == 1
    prove range_list(0, trays.size)
        .count(it => it != spared and is_available(trays, needs, other, at, it, kit, time))
      > 0
    prove count_available(trays, needs, other, at, kit, time) > 1
  }
}

spec fn count_available(
  trays: [Tray],
  needs: [Need],
  plan: [Outcome],
  count: Int,
  kit: Kit,
  time: Int,
) -> Int {
  range_list(0, trays.size)
    .count(position => is_available(trays, needs, plan, count, position, kit, time))
}

// Two plans that have served the same needs at the same times leave as many trays for any time
// after those.
proof fn leave_as_many(
  trays: [Tray],
  others: [Tray],
  needs: [Need],
  one: [Outcome],
  other: [Outcome],
  count: Int,
  kit: Kit,
  time: Int,
) {
  require is_sound(trays, needs, one), is_sound(others, needs, other), agree_on(kit, trays, others)
  require 0 <= count, wait_alike(needs, one, other, kit, count)
  require every i in 0..count {
    if needs[i].kit == kit and one[i].tray() is not none { needs[i].waits_until(one[i]) <= time }
  }

  claim count_available(trays, needs, one, count, kit, time)
    == count_available(others, needs, other, count, kit, time)

  if count == 0 { return }

  leave_as_many(trays, others, needs, one, other, count - 1, kit, time)
  takes_one(trays, needs, one, count - 1, kit, time)
  takes_one(others, needs, other, count - 1, kit, time)
}

// Serving a need takes one tray of its kit, from then until that's back. A need that's given no
// tray takes none.
proof fn takes_one(trays: [Tray], needs: [Need], plan: [Outcome], at: Int, kit: Kit, time: Int) {
  require is_sound(trays, needs, plan), 0 <= at < needs.size

  spec is_taken = plan[at].tray() is not none and needs[at].kit == kit

  require if is_taken { needs[at].waits_until(plan[at]) <= time }

  claim count_available(trays, needs, plan, at + 1, kit, time)
    == count_available(trays, needs, plan, at, kit, time)
      - Int(is_taken and time < needs[at].end + kit.turnaround())

  if plan[at].tray() is some(tray) {
    count_differs_at(
      range_list(0, trays.size),
      tray,
      it => is_available(trays, needs, plan, at, it, kit, time),
      it => is_available(trays, needs, plan, at + 1, it, kit, time),
    )
  }
}
