// Finds the trays that cases are without at their start.
import ./clock { Minute }
import ./day { Day }
import ./rota { Need, Outcome }

// A need that has no tray at its start. `arrives_at` is none if the case goes without.
pub data Shortfall { need: Need, arrives_at: Minute? }

pub fn Shortfall.of(need: Need, outcome: Outcome) -> Shortfall {
  Shortfall { need, arrives_at: if outcome is :late(_, at) { at } else { none } }
}

// Which of the cases that haven't ended are meant. One that's already waiting isn't a later one.
pub type Cases = later | later_and_waiting

// What those cases will lack if nothing more is opened.
pub fn among(cases: Cases, day: Day) -> List<Shortfall> {
  needs = day.needs()
  in_plan(cases, day.now, needs, rota.plan(day.trays, needs))
}

// The same, if the needs are served as `plan` says.
pub fn in_plan(cases: Cases, now: Int, needs: [Need], plan: [Outcome]) -> List<Shortfall> {
  require plan.size == needs.size
  claim result.is_empty() == every index, need in needs {
    (cases == :later and need.start <= now) or plan[index] is :held | :met(_)
  }

  claim every shortfall: Shortfall {
    result.has(shortfall) == any index, need in needs {
      (cases == :later_and_waiting or now < need.start)
        and plan[index].is_short()
        and shortfall == Shortfall.of(need, plan[index])
    }
  }

  claim every id: Int {
    names(result, id) == any index, need in needs {
      (cases == :later_and_waiting or now < need.start)
        and plan[index].is_short()
        and need.booking == id
    }
  }

  var found = List<Shortfall>()
  for index, need in needs {
    if cases == :later and need.start <= now { continue }
    if plan[index].is_short() { found.push(Shortfall.of(need, plan[index])) }
  }

  found
}

pub fn names(found: [Shortfall], booking: Int) -> Bool {
  found.any(it => it.need.booking == booking)
}
