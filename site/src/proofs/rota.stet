part of rota

// If any plan meets every later need, then so does each that holds nothing back. So `plan` only
// reports a shortage if every plan has one.
pub proof fn no_plan_does_better(
  trays: [Tray],
  needs: [Need],
  ours: [Outcome],
  other: [Outcome],
  now: Int,
) {
  require is_in_order(needs), is_sound(trays, needs, ours), holds_nothing_back(trays, needs, ours)
  require meets_later_needs(trays, needs, other, now)
  claim meets_later_needs(trays, needs, ours, now)

  waits_are_the_same(trays, needs, ours, other, needs.size)
}

// How long each need waits doesn't depend on which of the ready trays a plan picks.
pub proof fn waits_are_the_same(
  trays: [Tray],
  needs: [Need],
  one: [Outcome],
  other: [Outcome],
  count: Int,
) {
  require is_in_order(needs), 0 <= count <= needs.size
  require is_sound(trays, needs, one), holds_nothing_back(trays, needs, one)
  require is_sound(trays, needs, other), holds_nothing_back(trays, needs, other)
  claim every i in 0..count {
    needs[i].waits_until(one[i]) == needs[i].waits_until(other[i])
  }

  if count == 0 { return }
  last = count - 1
  waits_are_the_same(trays, needs, one, other, last)
  waits_no_longer(trays, needs, one, other, last)
  waits_no_longer(trays, needs, other, one, last)
}

// If one plan found a tray for a need, the other had one left by then too, and didn't hold it back.
proof fn waits_no_longer(trays: [Tray], needs: [Need], one: [Outcome], other: [Outcome], at: Int) {
  require is_in_order(needs), 0 <= at < needs.size
  require is_sound(trays, needs, one), holds_nothing_back(trays, needs, one)
  require is_sound(trays, needs, other), holds_nothing_back(trays, needs, other)
  require every i in 0..at {
    needs[i].waits_until(one[i]) == needs[i].waits_until(other[i])
  }

  claim needs[at].waits_until(other[at]) <= needs[at].waits_until(one[at])

  (kit, time) = (needs[at].kit, needs[at].waits_until(one[at]))
  if one[at].tray() is some(tray) {
    leave_as_many(trays, needs, one, other, at, kit, time)
    prove range_list(0, trays.size)[tray] == tray
    prove count_available(trays, needs, other, at, kit, time) > 0
  }
}

// If a plan that spares a tray still has to use it, then so does any that holds nothing back.
pub proof fn no_plan_does_without(
  trays: [Tray],
  needs: [Need],
  ours: [Outcome],
  other: [Outcome],
  spared: Size,
  at: Int,
) {
  require is_in_order(needs), spares(trays, needs, ours, spared)
  require is_sound(trays, needs, ours), holds_nothing_back(trays, needs, ours)
  require is_sound(trays, needs, other), holds_nothing_back(trays, needs, other)
  require 0 <= at < needs.size, ours[at].tray() == spared
  claim not never_uses(other, spared)

  if not never_uses(other, spared) { return }
  (kit, time) = (needs[at].kit, needs[at].waits_until(ours[at]))
  waits_are_the_same(trays, needs, ours, other, needs.size)
  leave_as_many(trays, needs, ours, other, at, kit, time)

  // Ours had just that tray left. The other plan would have had it too, beside the one that it
  // chose.
  if other[at].tray() is some(chosen) {
    count_differs_at(
      range_list(0, trays.size),
      spared,
      it => is_available(trays, needs, ours, at, it, kit, time),
      it => false,
    )
    count_differs_at(
      range_list(0, trays.size),
      spared,
      it => is_available(trays, needs, other, at, it, kit, time),
      it => it != spared and is_available(trays, needs, other, at, it, kit, time),
    )
    prove range_list(0, trays.size)[chosen] == chosen
    prove range_list(0, trays.size)[spared] == spared
    prove count_available(trays, needs, ours, at, kit, time) == 1
    prove range_list(0, trays.size)
        .count(it => it != spared and is_available(trays, needs, other, at, it, kit, time))
      > 0
    prove count_available(trays, needs, other, at, kit, time) > 1
  }
}

spec fn count_available(
  trays: [Tray],
  needs: [Need],
  plan: [Outcome],
  count: Int,
  kit: Kit,
  time: Int,
) -> Int {
  range_list(0, trays.size)
    .count(position => is_available(trays, needs, plan, count, position, kit, time))
}

// Two plans that have served the same needs at the same times leave as many trays for any time
// after those.
proof fn leave_as_many(
  trays: [Tray],
  needs: [Need],
  one: [Outcome],
  other: [Outcome],
  count: Int,
  kit: Kit,
  time: Int,
) {
  require is_sound(trays, needs, one), is_sound(trays, needs, other), 0 <= count <= needs.size
  require every i in 0..count {
    needs[i].waits_until(one[i]) == needs[i].waits_until(other[i])
      and if needs[i].kit == kit and one[i].tray() is not none {
        needs[i].waits_until(one[i]) <= time
      }
  }

  claim count_available(trays, needs, one, count, kit, time)
    == count_available(trays, needs, other, count, kit, time)

  if count == 0 { return }

  leave_as_many(trays, needs, one, other, count - 1, kit, time)
  takes_one(trays, needs, one, count - 1, kit, time)
  takes_one(trays, needs, other, count - 1, kit, time)
}

// Serving a need takes one tray of its kit, from then until that's back. A need that's given no
// tray takes none.
proof fn takes_one(trays: [Tray], needs: [Need], plan: [Outcome], at: Int, kit: Kit, time: Int) {
  require is_sound(trays, needs, plan), 0 <= at < needs.size

  spec is_taken = plan[at].tray() is not none and needs[at].kit == kit

  require if is_taken { needs[at].waits_until(plan[at]) <= time }

  claim count_available(trays, needs, plan, at + 1, kit, time)
    == count_available(trays, needs, plan, at, kit, time)
      - Int(is_taken and time < needs[at].end + kit.turnaround())

  if plan[at].tray() is some(tray) {
    count_differs_at(
      range_list(0, trays.size),
      tray,
      it => is_available(trays, needs, plan, at, it, kit, time),
      it => is_available(trays, needs, plan, at + 1, it, kit, time),
    )
  }
}
