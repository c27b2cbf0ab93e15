import ./clock { at, Minute }
import ./day { Booking }
import ./day_helpers { mid_morning }
import ./kits { Kit, TraySet }
import ./sample
import ./trays { Place }

fn offer_of(day: Day, code: Str, room: Room) -> Offer {
  assess(day, day.trays.find_where(tray => tray.code == code) else panic("no such tray"), room)
}

fn codes(offers: [Offer]) -> List<Text> { offers.map(offer => offer.tray.code) }

test "spare trays come first, then those that are back in time, and then those that endanger" {
  offers = shortlist(mid_morning(), :kocher, :two)
  expect codes(offers) == ["BON-2", "MIN-2", "MIN-3", "HYS-1", "MAJ-2", "MAJ-3"]
  expect offers.map(offer => offer.verdict) == [:free, :free, :free, :risky, :risky, :risky]
  expect offers.map(offer => offer.awaited_by?.booking)[..3] == [none, some(6), some(6)]
  expect left_out(mid_morning(), :kocher).map(it => it.code) == ["MAJ-1", "MIN-1", "BON-1", "P-04"]
}

fn tray(code: Str, set: TraySet, days_left: Int = 9) -> Tray {
  Tray { code, kit: :set(set), place: Place { rack: :a, shelf: 1 }, days_left }
}

fn case(id: Int, room: Room, start: Minute, end: Minute, sets: [TraySet]) -> Booking {
  Booking { id, room, title: "", start, end, kits: sets.map(set => Kit.set(set)) }
}

test "a tray that endangers two bookings comes after one that endangers one, though it's smaller" {
  day = Day {
    now: at(7, 0),
    trays: [tray("SUT", :suture), tray("MIN", :minor)],
    bookings: [
      case(1, :one, at(7, 0), at(14, 0), []),
      case(2, :two, at(8, 0), at(8, 30), [:suture]),
      case(3, :two, at(10, 0), at(10, 30), [:suture, :minor]),
    ],
  }

  offers = shortlist(day, :mosquito, :one)
  expect codes(offers) == ["MIN", "SUT"]
  expect offers.map(offer => offer.endangered.map(it => it.need.booking)) == [[3], [2, 3]]
}

test "the soonest to expire breaks a tie, wherever it's listed, but doesn't outrank less washing" {
  stock: List<Tray> = [
    tray("MIN-LATE", :minor, days_left: 50),
    tray("MIN-TONIGHT", :minor, days_left: 0),
    tray("SUT", :suture, days_left: 99),
    tray("MIN-SOON", :minor, days_left: 3),
  ]
  expect codes(shortlist(Day { now: at(7, 0), trays: stock, bookings: [] }, :mosquito, :one))
    == ["SUT", "MIN-TONIGHT", "MIN-SOON", "MIN-LATE"]
}

test "a tray is awaited by the first booking that no other could meet" {
  var day = Day {
    now: at(7, 0),
    trays: [tray("SUT-1", :suture), tray("SUT-2", :suture)],
    bookings: [
      case(1, :one, at(7, 0), at(7, 30), []),
      case(2, :two, at(9, 0), at(9, 30), [:suture]),
    ],
  }

  expect offer_of(day, "SUT-1", :one).awaited_by is none

  // SUT-2 is away from 09:00 to 11:00, and again from 13:00.
  day.bookings.push(case(3, :two, at(13, 0), at(15, 0), [:suture]))
  day.bookings.push(case(4, :three, at(14, 0), at(15, 0), [:suture]))
  day.bookings.push(case(5, :three, at(10, 59), at(11, 30), [:suture]))
  offer = offer_of(day, "SUT-1", :one)
  expect offer.verdict == :free and offer.awaited_by?.booking == 5
  expect offer.trip
    == Trip { purpose: :extra(1), opened_at: at(7, 0), used_until: at(7, 30), back_at: at(9, 0) }
}

test "an empty store offers nothing" {
  expect shortlist(Day { ..mid_morning(), trays: [] }, :kocher, :two).is_empty()
}

test "a single pack comes first, unless a booking is counting on it" {
  expect codes(shortlist(mid_morning(), :kelly, :two))[0] == "P-03"
  expect codes(shortlist(mid_morning(), :weitlaner, :four)) == ["BON-2", "VAS-1", "P-10"]
}

test "a risky tray names each booking, and when it would get a tray" {
  expect offer_of(mid_morning(), "MAJ-2", :two).endangered.map(told) == [(10, some(at(13, 0)))]
  expect offer_of(mid_morning(), "MAJ-2", :four).endangered.map(told)
    == [(10, some(at(13, 0))), (3, some(at(14, 30)))]
}

fn told(short: Shortfall) -> (Int, Minute?) { (short.need.booking, short.arrives_at) }

test "a booking that's short already is endangered if it would wait longer, or go without" {
  (end, arrives_at) = each<(Minute, Minute?)>((at(12, 0), some(at(10, 30))), (at(10, 30), none))
  day = Day {
    now: at(7, 0),
    trays: [tray("SUT", :suture)],
    bookings: [
      case(1, :one, at(7, 0), at(9, 0), []),
      case(2, :two, at(7, 30), at(8, 0), [:suture]),
      case(3, :three, at(9, 0), end, [:suture]),
    ],
  }

  expect shortfalls.among(:later, day).map(told) == [(3, some(at(9, 30)))]
  expect offer_of(day, "SUT", :one).endangered.map(told) == [(2, none), (3, arrives_at)]
}

test "a tray that a booking would get late doesn't rank below one that it would never get" {
  day = Day {
    now: at(7, 0),
    trays: [tray("MIN", :minor), tray("SUT", :suture)],
    bookings: [
      case(1, :one, at(7, 0), at(8, 0), []),
      case(2, :two, at(9, 0), at(10, 0), [:suture, :minor]),
    ],
  }

  offers = shortlist(day, :mosquito, :one)
  expect codes(offers) == ["SUT", "MIN"]
  expect offers.flat_map(it => it.endangered.map(told)) == [(2, some(at(9, 30))), (2, none)]
}

test "the same tray is free for a room that's nearly done, and risky for one that isn't" {
  expect offer_of(mid_morning(), "HYS-1", :one).verdict == :free
  expect offer_of(mid_morning(), "HYS-1", :two).verdict == :risky
}

test "no tray is called free while any booking is short" {
  var day = mid_morning()
  for edit tray in day.trays {
    if tray.code == "VAS-1" { tray.is_quarantined = true }
  }

  expect shortfalls.among(:later, day).map(told) == [(3, none)]
  expect offer_of(day, "P-03", :two).verdict == :no_added_risk
  expect offer_of(day, "HYS-1", :two).endangered.map(it => it.need.booking) == [10]
}

type Pick = Int where 0 <= it < 28
type Wait = Int where 0 <= it <= 120

// This opens trays, lives through the rest of the day, and sees when each booking had its trays.
test "a verdict comes true" (earlier: List<(Pick, Room, Wait)>, last: Pick, room: Room) {
  var day = sample.morning()
  for (position, asker, wait) in earlier[..min(earlier.size, 6)] {
    day = day.at(day.now + wait)
    if day.trays[position].status(day.now) != :sealed { continue }
    day.trays = day.trays_after_opening(position, asker)
  }

  if day.trays[last].status(day.now) != :sealed { return }
  offer = assess(day, last, room)
  before = waits(day)
  after = waits(Day { ..day, trays: day.trays_after_opening(last, room) })
  expect (offer.verdict == :free) == after.all(it => it.need.start <= day.now)
  expect shortfalls.among(:later, day) == before.filter(it => it.need.start > day.now)

  // That goes for the cases which are waiting already, too.
  expect offer.endangered == after.filter(short => {
    not before.any(it => it.need == short.need and wait_of(it) >= wait_of(short))
  })
}

fn wait_of(short: Shortfall) -> Int { (short.arrives_at else short.need.end) - short.need.start }

// The needs that have no tray at their start, going by the trips on record when the day is over.
fn waits(day: Day) -> List<Shortfall> {
  night = day.at(at(23, 59))
  day.needs().filter_map(need => {
    trips = night.trays.filter(tray => tray.kit == need.kit).flat_map(tray => tray.trips)
    trip = trips.first_where(it => it.purpose == :booked(need.booking))
      else return Shortfall { need, arrives_at: none }
    if trip.opened_at > need.start {
      Shortfall { need, arrives_at: Minute.of(trip.opened_at) }
    } else {
      none
    }
  })
}
