fn minor_tray(days_left: Int) -> Tray {
  Tray { code: "MIN-1", kit: :set(:minor), place: Place { rack: :a, shelf: 2 }, days_left }
}

expect minor_tray(5).place.label() == "Rack A, shelf 2"

test "a tray is good through its last day" {
  expect minor_tray(0).status(600) == :sealed
  expect minor_tray(-1).status(600) == :expired
  expect minor_tray(-1).ready_at() is none
}

test "a quarantined tray can't be counted on" {
  tray = Tray { ..minor_tray(5), is_quarantined: true }
  expect tray.status(600) == :quarantined
  expect tray.ready_at() is none
}

test "an opened tray is away until a turnaround after the room is done with it" {
  var tray = minor_tray(5)
  tray.send_on(tray.trip_for(:extra(none), 600, 630))
  expect tray.ready_at() == 750
  expect [600, 749, 750].map(now => tray.status(now)) == [:opened, :opened, :sealed]
}

test "a turnaround never begins before the tray is opened" {
  expect minor_tray(5).trip_for(:extra(none), 600, 0)
    == Trip { purpose: :extra(none), opened_at: 600, used_until: 600, back_at: 720 }
}

test "an expired and quarantined tray is good again once it has been sterilized" {
  var tray = Tray { ..minor_tray(-9), is_quarantined: true }
  tray.send_on(tray.trip_for(:extra(none), 600, 600))
  expect [719, 720].map(now => tray.status(now)) == [:opened, :sealed]
}
