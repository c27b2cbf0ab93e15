import ./trays { Place, Trip }

// A suture set takes 90 minutes to turn around.
const suture = Kit.set(:suture)

fn tray(kit: Kit, back_at: Int = 0, days_left: Int = 9, is_quarantined: Bool = false) -> Tray {
  trips: List<Trip> = [Trip { purpose: :extra(none), opened_at: 0, used_until: 0, back_at }]
  Tray { code: "", kit, place: Place { rack: :a, shelf: 1 }, days_left, is_quarantined, trips }
}

fn need(start: Minute, end: Minute, kit: Kit = suture) -> Need {
  Need { booking: 0, kit, start, end }
}

test "a tray serves again if it's back on the minute, and not a minute later" {
  expect plan([tray(suture)], [need(0, 30), need(120, 150)]) == [:met(0), :met(0)]
  expect plan([tray(suture)], [need(0, 30), need(119, 150)]) == [:met(0), :late(0, 120)]
}

test "a late tray is taken if it's back before the case ends, and not as it ends" {
  expect plan([tray(suture, back_at: 129)], [need(100, 130)]) == [:late(0, 129)]
  expect plan([tray(suture, back_at: 130)], [need(100, 130)]) == [:without]
}

test "a waiting case goes ahead of one that starts as the tray comes back" {
  expect plan([tray(suture, back_at: 120)], [need(100, 130), need(120, 300)])
    == [:late(0, 120), :late(0, 220)]
}

test "a case waits for the first tray back, even if that's the last resort" {
  trays = [tray(suture, back_at: 121), tray(suture, back_at: 120), tray(suture, back_at: 120)]
  expect plan(trays[..2], [need(100, 130)], last_resort: 1) == [:late(1, 120)]
  expect plan(trays, [need(100, 130)], last_resort: 1) == [:late(2, 120)]
}

test "one spare tray can't cover two bookings at once" {
  trays = [tray(suture, back_at: 200), tray(suture)]
  expect plan(trays, [need(100, 130), need(110, 140)]) == [:met(1), :without]
}

test "a tray that's expired, quarantined or of another kit covers nothing" {
  trays = [tray(suture, days_left: -1), tray(suture, is_quarantined: true), tray(:set(:minor))]
  expect plan(trays, [need(100, 130)]) == [:without]
}

test "the tray that has waited longest goes first, and the last resort goes last" {
  trays = [tray(suture, back_at: 50), tray(suture, back_at: 10)]
  needs = [need(100, 130), need(110, 140)]
  expect plan(trays, needs) == [:met(1), :met(0)]
  expect plan(trays, needs, last_resort: 1) == [:met(0), :met(1)]
}

test "nothing needs no plan" { expect plan([], []).is_empty() }

type Slot = Int where 0 <= it <= 12

// Tries every way of handing out the trays, given when each is ready.
fn can_all_be_met(ready: List<Int>, needs: [Need]) -> Bool {
  first = needs.first() else return true
  for position, since in ready {
    var rest = copy ready
    rest[position] = first.end + 90
    if since <= first.start and can_all_be_met(rest, needs[1..]) { return true }
  }

  false
}

test "a need goes short only if every way fails" (ready: [Slot; 3], cases: [(Slot, Slot); 5]) {
  times = ready.map(slot => slot * 10)
  needs = cases.sorted().map(((start, length)) => need(start * 30, start * 30 + 30 + length * 10))
  outcomes = plan(times.map(back_at => tray(suture, back_at: back_at)), needs)
  expect outcomes.all(outcome => outcome is :met(_)) == can_all_be_met(times, needs)
}
