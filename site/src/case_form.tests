import ./acts
import ./clock { at }
import ./sample

fn lobectomy(start: Str, end: Str) -> CaseForm {
  CaseForm { title: " Lobectomy ", room: :three, start, end, sets: [:thoracic, :major] }
}

fn accepted(form: CaseForm, day: Day) -> Booking {
  :allowed(booking) = form.review(day) else panic("it's refused")
  booking
}

test "a booking has all that was typed and ticked" {
  expect accepted(lobectomy("18:00", "19:05"), sample.morning()) == Booking {
    id: 15,
    room: :three,
    title: "Lobectomy",
    start: at(18, 0),
    end: at(19, 5),
    kits: [:set(:thoracic), :set(:major)],
  }
}

test "cases can be added one after another, and after one has been canceled" {
  var day = sample.morning()
  acts.apply(edit day, :cancel(day.booking(5)))
  for (start, end) in [("18:00", "19:00"), ("19:00", "20:00"), ("20:00", "21:00")] {
    acts.apply(edit day, :book(accepted(lobectomy(start, end), day)))
  }

  expect day.bookings[13..].map(booking => booking.id) == [15, 16, 17]
}

test "a case can be added to a day that has none" {
  expect accepted(lobectomy("18:00", "19:00"), Day { ..sample.morning(), bookings: [] }).id == 1
}

test "a set is listed once if it was last ticked, however often" (ticks: List<(TraySet, Bool)>) {
  var form = CaseForm {}
  for (set, is_needed) in ticks { form.choose(set, is_needed) }
  for set in TraySet.all {
    is_ticked = ticks.last_where(tick => tick.0 == set) == (set, true)
    expect form.sets.count(it => it == set) == Int(is_ticked)
  }
}

test "a case can be added after one that has the largest id" {
  var day = sample.morning()
  day.bookings[0].id = Int.max_value()
  expect accepted(lobectomy("18:00", "19:00"), day).title == "Lobectomy"
}

type LowId = Int where 0 <= it <= 6

test "a new case gets an id of its own, whichever are taken" (low: [LowId; 3], others: [Int; 2]) {
  ids = Set.of(low.map(id => Int(id)) + others).map(id => id)
  var day = sample.morning()
  day.bookings.truncate(ids.size)
  for index, id in ids { day.bookings[index].id = id }
  expect not ids.has(accepted(lobectomy("18:00", "19:00"), day).id)
}
