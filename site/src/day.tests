import ./clock { at }
import ./sample

fn codes_out(day: Day) -> List<Text> {
  day.trays.filter(tray => tray.status(day.now) == :opened).map(tray => tray.code)
}

test "left alone, the made-up day meets every booking" {
  day = sample.morning()
  expect day.needs().size == 19
  expect rota.plan(day.trays, day.needs()).all(outcome => outcome is :met(_))
}

test "a booking takes its trays at the minute that it starts, and takes no more after that" {
  (before, after) = (sample.morning().at(at(7, 29)), sample.morning().at(at(7, 30)))
  expect codes_out(before).is_empty() and rota.plan(before.trays, before.needs())[0] == :met(0)
  expect codes_out(after) == ["MAJ-1"] and rota.plan(after.trays, after.needs())[0] == :held
}

test "trays come back a turnaround after their case ends" {
  expect codes_out(sample.morning().at(at(10, 44))) == ["MAJ-1", "MIN-1", "SUT-1", "PLA-1", "BON-1"]
  expect codes_out(sample.morning().at(at(10, 45))) == ["MAJ-1", "MIN-1", "SUT-1", "BON-1"]
}

test "a waiting case takes a tray that comes back while it's under way, and never an unfit one" {
  // Liver resection needs a vascular set from 14:00 to 17:30, and VAS-2 is in quarantine.
  var day = sample.morning().at(at(12, 0))
  (fit, unfit) = (10, 11)
  day.trays[fit].send_on(day.trays[fit].trip_for(:extra(none), at(12, 0), at(12, 0)))
  evening = day.at(at(14, 0)).at(at(19, 0))
  expect evening.trays[fit..=unfit].map(tray => tray.code) == ["VAS-1", "VAS-2"]
  expect evening.trays[fit].trips[1..] == [
    Trip { purpose: :booked(3), opened_at: at(14, 30), used_until: at(17, 30), back_at: at(20, 0) },
  ]
  expect evening.trays[unfit] == day.trays[unfit]
}

test "a room asks for the case that's under way, or else for its next" {
  titles =
    [at(9, 59), at(10, 0), at(17, 30)].map(time => sample.morning().at(time).case_in(:one)?.title)
  expect titles == [some("Bowel resection"), some("Open cholecystectomy"), none]
}

test "a room asks for its earliest case, even if that was added last" {
  // OR 4 is idle from 11:30, and the sample's next case there is from 12:30 to 13:45.
  var day = sample.morning().at(at(11, 30))
  added = Booking { id: 15, room: :four, title: "", start: at(11, 45), end: at(12, 15), kits: [] }
  day.bookings.push(added)
  expect day.at(each(at(11, 30), at(11, 45), at(12, 14))).case_in(:four) == added
  expect day.at(at(12, 15)).case_in(:four)?.title == "Node biopsy"
  expect day.opening_trip(day.trays[1], :four) == Trip {
    purpose: :extra(15),
    opened_at: at(11, 30),
    used_until: at(12, 15),
    back_at: at(15, 15),
  }
}

test "an extra tray's turnaround begins when the case ends, or at once if there's none" {
  (day, evening) = (sample.morning().at(at(9, 40)), sample.morning().at(at(18, 30)))
  expect day.opening_trip(day.trays[1], :two).back_at == at(13, 30)
  expect evening.opening_trip(day.trays[1], :two).back_at == at(21, 30)
  expect [day, evening].map(it => it.opening_trip(day.trays[1], :two).purpose.case())
    == [some(4), none]
}

test "the day comes out the same in one step as in two" (first: Minute, second: Minute) {
  expect sample.morning().at(first).at(second) == sample.morning().at(max(first, second))
}

test "a tray is a case's own only if the room is idle, and the case needs one and has none" {
  // OR 3 is idle from 11:00, and its Hysterectomy needs a major set from 12:30.
  day = sample.morning().at(at(12, 0))
  (major, minor) = (day.trays[2], day.trays[5])
  expect day.opening_trip(major, :three).purpose == :booked(10)
  expect day.opening_trip(minor, :three).purpose == :extra(10)
  expect day.at(at(12, 30)).opening_trip(major, :three).purpose == :extra(10)
  opened = Day { ..day, trays: day.trays_after_opening(2, :three) }
  expect opened.opening_trip(major, :three).purpose == :extra(10)
}
