// What a change of times would do to the day, before it's confirmed.
import ./clock { Minute }
import ./day { Booking, Day }
import ./kits { Kit }
import ./moves { Move }
import ./rota
import ./shortfalls { names, Shortfall }

part proofs/impact

// An opened tray that would be back at another time.
pub data Return { key code: Text, was: Int, back_at: Int }

pub data Impact {
  move: Move,
  pushes: List<Move>,
  // The day as it would then be.
  after: Day,
  returns: List<Return>,
  // All that the later and waiting cases would lack, even if they lack it already.
  shortfalls: List<Shortfall>,
  // The later cases that would stop being short, with the times that they'd then have.
  relieved: List<Booking>,
}

// Fails if the move isn't allowed.
pub fn of(day: Day, move: Move) -> Impact {
  claim succeeds == (moves.pushes_for(day, move) returns _)

  // Confirming it is accepted, and gives just the day that was shown.
  claim if succeeds {
    result.move == move
      and result.pushes == moves.pushes_for(day, move)
      and result.after == moves.carry_out(day, move, result.pushes)
  }

  claim if succeeds { are_moved_returns(day, result.after, result.returns) }
  claim if succeeds {
    result.shortfalls
      == given_up(result.after, move.booking()) + shortfalls.among(:later_and_waiting, result.after)
  }

  claim if succeeds {
    every case: Booking {
      result.relieved.has(case)
        == (result.after.bookings.has(case)
          and day.now < case.start
          and has_a_shortfall(day, case.id)
          and not has_a_shortfall(result.after, case.id))
    }
  }

  pushes = moves.pushes_for(day, move)
  after = moves.carry_out(day, move, pushes)
  present = shortfalls.among(:later_and_waiting, day)
  coming = shortfalls.among(:later_and_waiting, after)
  relieved = after.bookings.filter(case => {
    case.start > day.now and names(present, case.id) and not names(coming, case.id)
  })

  Impact {
    move,
    pushes,
    returns: moved_returns(day, after),
    shortfalls: given_up(after, move.booking()) + coming,
    relieved: relieved.sorted_by(case => case.start),
    after,
  }
}

// Confirm the change and move the clock on. Each case that was named gets its tray at the minute
// that was told, or goes without if that was told, and no other lacks one.
pub proof fn impact_comes_true(today: Day, move: Move, time: Minute) {
  require today.is_consistent(), today.now <= time, of(today, move) returns _

  spec told = of(today, move)
  spec after = told.after

  require after.at(time) returns _

  spec later = after.at(time).trays

  claim every named in told.shortfalls {
    if named.arrives_at is some(minute) {
      day.was_supplied(later, named.need, minute) or time < minute
    } else {
      not named.need.has_a_tray(later)
    }
  }

  // Any other has its tray already, or is still to start and takes one at that minute.
  claim every case in after.bookings {
    every kit in case.kits {
      need = case.need_for(kit)
      if today.now < case.end or case == move.booking() {
        (any named in told.shortfalls { named.need == need })
          or need.has_a_tray(after.trays)
          or (today.now < case.start
            and (time < case.start or day.was_supplied(later, need, case.start)))
      }
    }
  }

  moves.stays_consistent(today, after, move, told.pushes)
  shortfalls_come_true(after, time)
  prove after.bookings.has(move.booking())
  if move.end <= after.now { gets_nothing_more(after, move.booking(), time) }
}

// The case is waiting for a tray, or will lack one at its start.
spec fn has_a_shortfall(day: Day, booking: Int) -> Bool {
  plan = rota.plan(day.trays, day.needs())
  any index, need in day.needs() { need.booking == booking and plan[index].is_short() }
}

// A case that's finished now has no more needs, and goes without whatever it was waiting for.
fn given_up(day: Day, case: Booking) -> List<Shortfall> {
  claim every shortfall in result {
    case.end <= day.now
      and shortfall.arrives_at is none
      and shortfall.need == case.need_for(shortfall.need.kit)
      and not shortfall.need.has_a_tray(day.trays)
  }

  claim every kit in case.kits {
    if case.end <= day.now and not case.need_for(kit).has_a_tray(day.trays) {
      any shortfall in result { shortfall.need == case.need_for(kit) }
    }
  }

  if case.end > day.now { return [] }
  needs = case.kits.map(kit => case.need_for(kit)).filter(need => not need.has_a_tray(day.trays))
  needs.map(need => Shortfall { need, arrives_at: none })
}

// `returns` has each tray that would be ready at another time, and no others.
spec fn are_moved_returns(before: Day, after: Day, returns: [Return]) -> Bool {
  before.trays.size == after.trays.size and every listed: Return {
    returns.has(listed) == any position, tray in before.trays {
      tray.code == listed.code
        and tray.ready_at() == listed.was
        and after.trays[position].ready_at() == listed.back_at
        and listed.was != listed.back_at
    }
  }
}

fn moved_returns(before: Day, after: Day) -> List<Return> {
  require before.trays.size == after.trays.size
  claim are_moved_returns(before, after, result)

  var returns = List<Return>()
  for position, tray in before.trays {
    if (tray.ready_at(), after.trays[position].ready_at()) is (some(was), some(back_at))
        and was != back_at {
      returns.push(Return { code: tray.code, was, back_at })
    }
  }

  returns
}
