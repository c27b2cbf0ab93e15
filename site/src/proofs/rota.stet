part of rota

// If any plan at all meets every need, then so does one that holds nothing back. So `plan` only
// reports a shortage if every plan has one, though another might leave fewer needs short.
pub proof fn no_plan_does_better(trays: [Tray], needs: [Need], ours: [Outcome], other: [Outcome]) {
  require is_in_order(needs), is_sound(trays, needs, ours), holds_nothing_back(trays, needs, ours)
  require meets_every_need(trays, needs, other)
  claim meets_every_need(trays, needs, ours)

  same_needs_are_met(trays, needs, ours, other, needs.size)
}

// Which needs go short doesn't depend on which of the ready trays a plan picks.
pub proof fn same_needs_are_met(
  trays: [Tray],
  needs: [Need],
  one: [Outcome],
  other: [Outcome],
  count: Int,
) {
  require is_in_order(needs), 0 <= count <= needs.size
  require is_sound(trays, needs, one), holds_nothing_back(trays, needs, one)
  require is_sound(trays, needs, other), holds_nothing_back(trays, needs, other)
  claim every i in 0..count { (one[i] is :met(_)) == (other[i] is :met(_)) }

  if count == 0 { return }
  last = count - 1
  same_needs_are_met(trays, needs, one, other, last)
  leave_as_many(trays, needs, one, other, last, needs[last])

  // If either plan found a tray for this need, the other had one left too, and didn't hold it back.
  if one[last] is :met(tray) {
    prove range_list(0, trays.size)[tray] == tray
    prove count_available(trays, needs, other, last, needs[last]) > 0
  }

  // And the same the other way around.
  if other[last] is :met(tray) {
    prove range_list(0, trays.size)[tray] == tray
    prove count_available(trays, needs, one, last, needs[last]) > 0
  }
}

// If a plan that spares a tray still has to use it, then so does any plan that meets every need.
pub proof fn no_plan_does_without(
  trays: [Tray],
  needs: [Need],
  ours: [Outcome],
  other: [Outcome],
  spared: Size,
  at: Int,
) {
  require is_in_order(needs),
    meets_every_need(trays, needs, ours),
    spares(trays, needs, ours, spared)
  require meets_every_need(trays, needs, other), 0 <= at < needs.size, ours[at] == :met(spared)
  claim not never_uses(other, spared)

  if not never_uses(other, spared) { return }
  leave_as_many(trays, needs, ours, other, at, needs[at])

  // Ours had just that tray left. The other plan would have had it too, beside the one that it
  // chose.
  if other[at] is :met(chosen) {
    count_differs_at(
      range_list(0, trays.size),
      spared,
      it => is_available(trays, needs, ours, at, it, needs[at]),
      it => false,
    )
    count_differs_at(
      range_list(0, trays.size),
      spared,
      it => is_available(trays, needs, other, at, it, needs[at]),
      it => it != spared and is_available(trays, needs, other, at, it, needs[at]),
    )
    prove range_list(0, trays.size)[chosen] == chosen
    prove range_list(0, trays.size)[spared] == spared
    prove count_available(trays, needs, ours, at, needs[at]) == 1
    prove range_list(0, trays.size)
        .count(it => it != spared and is_available(trays, needs, other, at, it, needs[at]))
      > 0
    prove count_available(trays, needs, other, at, needs[at]) > 1
  }
}

spec fn count_available(
  trays: [Tray],
  needs: [Need],
  plan: [Outcome],
  count: Int,
  need: Need,
) -> Int {
  range_list(0, trays.size)
    .count(position => is_available(trays, needs, plan, count, position, need))
}

// Two plans that have met the same needs leave as many trays for any need that comes after those.
proof fn leave_as_many(
  trays: [Tray],
  needs: [Need],
  one: [Outcome],
  other: [Outcome],
  count: Int,
  need: Need,
) {
  require is_sound(trays, needs, one), is_sound(trays, needs, other), 0 <= count <= needs.size
  require every i in 0..count {
    (one[i] is :met(_)) == (other[i] is :met(_)) and needs[i].start <= need.start
  }

  claim count_available(trays, needs, one, count, need)
    == count_available(trays, needs, other, count, need)

  if count == 0 { return }

  leave_as_many(trays, needs, one, other, count - 1, need)
  takes_one(trays, needs, one, count - 1, need)
  takes_one(trays, needs, other, count - 1, need)
}

// Meeting a need takes one tray from a later need if it's of the same kit and isn't back in time.
// Otherwise it takes none, and nor does a need that goes short.
proof fn takes_one(trays: [Tray], needs: [Need], plan: [Outcome], at: Int, need: Need) {
  require is_sound(trays, needs, plan), 0 <= at < needs.size
  require needs[at].start <= need.start

  spec is_away = plan[at] is :met(_)
    and needs[at].kit == need.kit
    and need.start < needs[at].end + needs[at].kit.turnaround()
  claim count_available(trays, needs, plan, at + 1, need)
    == count_available(trays, needs, plan, at, need) - Int(is_away)

  if plan[at] is :met(tray) {
    count_differs_at(
      range_list(0, trays.size),
      tray,
      it => is_available(trays, needs, plan, at, it, need),
      it => is_available(trays, needs, plan, at + 1, it, need),
    )
  }
}
