import ./acts
import ./clock { at }
import ./day_helpers { opened_at }
import ./impact
import ./sample
import ./wording

fn suggested(day: Day) -> List<(Text, Text?)> {
  suggestions(day).map(it => (it.case.title, it.move.map(move => wording.hours(move.booking()))))
}

test "a day with no later booking short has no suggestions, even if a case is waiting" {
  expect suggestions(sample.morning()).is_empty()
  expect suggestions(opened_at(at(9, 40), "HYS-1", :two).at(at(12, 30))).is_empty()
}

test "a start is suggested though another booking would still be short" {
  expect suggested(opened_at(at(9, 40), "MAJ-2", :four))
    == [("Hysterectomy", some("13:00–15:30")), ("Liver resection", some("14:30–18:00"))]
}

test "a start isn't suggested if it would leave a covered booking short" {
  day = opened_at(at(11, 0), "PLA-1", :one)
  expect suggested(day) == [("Lumpectomy", some("18:45–20:00"))]
  sooner = impact.of(day, Move { was: day.booking(5), start: at(15, 15), end: at(16, 30) })
  expect sooner.shortfalls.map(it => day.booking(it.need.booking).title) == ["Carpal tunnel"]
}

test "a suggestion is on a five-minute mark, though the booking isn't, and can end at 21:00" {
  // The Thoracic set is back 3 h 30 min after the first of these.
  (first_ends, hours) = each<(clock.Minute, Text?)>(
    (at(14, 31), some("18:05–20:05")),
    (at(15, 30), some("19:00–21:00")),
    (at(15, 31), none),
  )
  var day = Day { ..sample.morning(), bookings: [] }
  for id, (start, end) in [(at(8, 0), first_ends), (at(16, 2), at(18, 2))] {
    case = Booking { id, room: :one, title: "Lobectomy", start, end, kits: [:set(:thoracic)] }
    acts.apply(edit day, :book(case))
  }

  expect suggested(day) == [("Lobectomy", hours)]
}
