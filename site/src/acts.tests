import ./clock { at }
import ./day_helpers { after, mid_morning }
import ./sample
import ./times { Refusal }

fn status(day: Day, code: Str) -> trays.Status { day.trays[position_of(day, code)].status(day.now) }

fn case(room: Room, start: Minute, end: Minute) -> Booking {
  Booking { id: 99, room, title: "Appendectomy", start, end, kits: [:set(:minor)] }
}

test "a case is refused however it overlaps another in its room" {
  // Node biopsy has OR 4 from 12:30 to 13:45.
  day = mid_morning()
  (start, end) = each(
    (at(12, 0), at(12, 31)),
    (at(12, 0), at(14, 0)),
    (at(12, 30), at(13, 45)),
    (at(12, 45), at(13, 0)),
    (at(13, 44), at(14, 0)),
  )
  expect after(day, :book(case(:four, start, end))) fails Refusal.room_taken(Booking { id: 13, .. })
}

test "a case can fill a room's gap to the minute, whatever the other rooms have" {
  (day, added) = (mid_morning(), case(:four, at(11, 30), at(12, 30)))
  expect after(day, :book(added)) == Day { ..day, bookings: day.bookings + [added] }
}

test "a new case starts after now, ends by 21:00, and has an id of its own" {
  day = sample.morning().at(at(18, 0))
  expect after(day, :book(case(:one, at(18, 1), at(21, 0)))) succeeds
  expect after(day, :book(case(:one, at(18, 0), at(21, 0)))) fails Refusal.start_not_after_now
  expect after(day, :book(case(:one, at(18, 1), at(21, 1)))) fails Refusal.ends_too_late
  expect after(day, :book(Booking {
    ..case(:one, at(18, 1), at(21, 0)),
    id: 1,
  })) fails BookingRefusal.id_taken
}

test "a case can be canceled until the minute that it starts" {
  lumpectomy = sample.morning().booking(5)
  day = sample.morning().at(at(11, 14))
  expect after(day, :cancel(lumpectomy))
    == Day { ..day, bookings: day.bookings.filter(it => it.id != 5) }
  expect after(
    day.at(each(at(11, 15), at(12, 0), at(13, 0))),
    :cancel(lumpectomy),
  ) fails BookingRefusal.already_started
}

test "a canceled case's extra keeps its return time, and goes with no case" {
  opened = after(sample.morning().at(at(12, 0)), :open("P-05", :three, :allis))
  canceled = after(opened, :cancel(opened.booking(10)))
  trips = [opened, canceled].flat_map(day => day.trays[position_of(day, "P-05")].trips)
  expect trips.map(trip => (trip.purpose.case(), trip.back_at))
    == [(some(10), at(16, 15)), (none, at(16, 15))]
}

test "a case isn't canceled in the place of another that had its id" {
  other = Booking { ..mid_morning().booking(5), title: "Appendectomy" }
  expect after(mid_morning(), :cancel(other)) fails BookingRefusal.no_such_booking
}

test "only a sealed tray can be quarantined" {
  expect status(after(mid_morning(), :quarantine("MAJ-2")), "MAJ-2") == :quarantined
  (code, before) =
    each(("MAJ-1", trays.Status.opened), ("PLA-2", :expired), ("VAS-2", :quarantined))
  expect status(mid_morning(), code) == before
  expect after(mid_morning(), :quarantine(code)) fails TrayRefusal.not_sealed
}

test "only an expired or quarantined tray can be sterilized again" {
  for code in ["PLA-2", "VAS-2"] {
    expect status(after(mid_morning(), :resterilize(code)), code) == :opened
  }

  expect after(mid_morning(), :resterilize(each("MAJ-1", "MAJ-2"))) fails TrayRefusal.not_unfit
}
