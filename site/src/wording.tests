import ./clock { at }
import ./sample

test "a tray that endangers two bookings names both" {
  // A long case would keep the only plastics set until 17:30.
  var day = sample.morning().at(at(11, 0))
  day.bookings.retain(booking => booking.room != :one)
  day.bookings.push(Booking {
    id: 15,
    room: :one,
    title: "Whipple",
    start: at(11, 5),
    end: at(16, 0),
    kits: [],
  })

  offer = shortlist.shortlist(day, :iris, :one).last() else panic("a tray is sealed")
  expect offer.tray.code == "PLA-1" and verdict(offer) == "Endangers 2 bookings"
  expect effect(day, offer)
    == [
      "Lumpectomy (OR 2, 11:15) would have no Plastics set before it ends at 12:30, and would go without.",
      "Carpal tunnel (OR 3, 16:00) would have no Plastics set before it ends at 17:15, and would go without.",
    ].join(" ")
}

test "a case is under way from the minute that it starts" {
  expect hold(sample.morning().at(at(10, 59)), :one)
    == "Open cholecystectomy is next, and ends at 13:00. Washing starts then."
  expect hold(sample.morning().at(at(11, 0)), :one)
    == "Open cholecystectomy runs until 13:00. Washing starts then."
}

test "a room's hours are in order, whenever its cases were added, and leave out those that are over" {
  var day = sample.morning().at(at(11, 30))
  day.bookings.push(Booking {
    id: 15,
    room: :four,
    title: "",
    start: at(14, 0),
    end: at(15, 0),
    kits: [],
  })

  expect booked_hours(day, :four) == "It's taken 12:30–13:45, 14:00–15:00, 15:30–17:30."
  expect booked_hours(day.at(at(17, 30)), :four) == "It has no more cases."
}

test "a case's own tray names the booking that waits on its return" {
  (start, badge, margin) = each(
    (at(18, 0), "Free", "30 min before Myomectomy (OR 4, 18:00)"),
    (at(17, 0), "No added risk", "30 min after Myomectomy (OR 4, 17:00)"),
  )
  var day = sample.morning().at(at(12, 0))
  day.bookings.retain(booking => booking.room != :four)
  day.bookings.push(Booking {
    id: 15,
    room: :four,
    title: "Myomectomy",
    start,
    end: at(20, 0),
    kits: [:set(:hysterectomy)],
  })

  [offer] = shortlist.shortlist(day, :heaney, :three) else panic("one tray holds it")
  expect verdict(offer) == badge
  expect effect(day, offer)
    == "Hysterectomy (OR 3, 12:30) would use it as its own tray. Back at 17:30, {margin} needs it."
}
