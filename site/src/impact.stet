// What a change of times would do to the day, before it's confirmed.
import ./day { Booking, Day }
import ./moves { Move }
import ./rota
import ./shortlist { Shortfall }

// An opened tray that would be back at another time.
pub data Return { key code: Text, was: Int, back_at: Int }

pub data Impact {
  move: Move,
  pushes: List<Move>,
  // The day as it would then be.
  after: Day,
  returns: List<Return>,
  // All that the later and waiting cases would lack, even if they lack it already.
  lacks: List<Shortfall>,
  // The later cases that would stop being short, with the times that they'd then have.
  relieved: List<Booking>,
}

// Fails if the move isn't allowed.
pub fn of(day: Day, move: Move) -> Impact {
  pushes = moves.pushes_for(day, move)
  after = moves.carry_out(day, [move] + pushes)
  (before, lacks) = (lacks_of(day), lacks_of(after))
  relieved = after.bookings.filter(case => {
    case.start > day.now and names(before, case.id) and not names(lacks, case.id)
  })

  Impact {
    move,
    pushes,
    returns: moved_returns(day, after),
    lacks: given_up(after, move.booking()) + lacks,
    relieved: relieved.sorted_by(case => case.start),
    after,
  }
}

// What the cases that haven't ended are waiting for, or will lack at their start.
fn lacks_of(day: Day) -> List<Shortfall> {
  needs = day.needs()
  plan = rota.plan(day.trays, needs)
  var lacks = List<Shortfall>()
  for index, need in needs {
    if plan[index].is_short() { lacks.push(shortlist.shortfall_of(need, plan[index])) }
  }

  lacks
}

// A case that's finished now has no more needs, and goes without whatever it was waiting for.
fn given_up(day: Day, case: Booking) -> List<Shortfall> {
  if case.end > day.now { return [] }
  unmet = case.kits.map(kit => case.need_for(kit)).filter(need => not need.has_a_tray(day.trays))
  unmet.map(need => Shortfall { need, arrives_at: none })
}

fn names(lacks: [Shortfall], booking: Int) -> Bool { lacks.any(it => it.need.booking == booking) }

fn moved_returns(before: Day, after: Day) -> List<Return> {
  var returns = List<Return>()
  for position, tray in before.trays {
    if (tray.ready_at(), after.trays[position].ready_at()) is (some(was), some(back_at))
        and was != back_at {
      returns.push(Return { code: tray.code, was, back_at })
    }
  }

  returns
}
