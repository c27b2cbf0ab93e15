import ./acts { TrayRefusal }
import ./day { Booking }
import ./kits { Kit }

fn opening(code: Str) -> Act { :open(code, :two, :kocher) }

test "an opened tray stays open when the day is played again" {
  var journal = fresh()
  journal.record(opening("BON-2"))
  saved = read(json.encode(journal)) else panic("it should read back")
  expect saved.today().trays.any(tray => tray.code == "BON-2" and tray.ready_at() == 13 * 60 + 30)
}

test "a tray that's opened, expired or without the instrument is refused, and isn't logged" {
  var journal = fresh()
  journal.record(opening("BON-2"))
  expect journal.record(
    opening(each("BON-2", "MAJ-1", "P-04", "SUT-2"))
  ) fails TrayRefusal.not_on_offer
  expect journal.record(:open("VAS-2", :two, :potts)) fails TrayRefusal.not_on_offer
  expect journal.record(opening("XYZ-9")) fails TrayRefusal.no_such_tray
  expect journal.entries.size == 1
}

test "a log that couldn't have happened isn't read" {
  entry = Entry { at: 600, act: opening("BON-2") }
  expect read(json.encode(Journal { now: 600, entries: [entry] })) is not none
  expect read(json.encode(Journal { now: 600, entries: [entry, entry] })) is none
  expect read(json.encode(Journal { now: 595, entries: [entry] })) is none
  expect read("nonsense") is none
}

test "a log whose times go backward isn't read" {
  (is_read, second_at) = each((true, 600), (false, 599))
  entries: List<Entry> = [
    Entry { at: 600, act: opening("BON-2") },
    Entry { at: second_at, act: opening("MIN-2") },
  ]
  expect (read(json.encode(Journal { now: 600, entries })) is not none) == is_read
}

test "a log with a case that lists one kit twice isn't read" {
  (is_read, second) = each((true, Kit.set(:bone)), (false, Kit.set(:thoracic)))
  booking = Booking {
    id: 15,
    room: :one,
    title: "Lobectomy",
    start: 1080,
    end: 1200,
    kits: [:set(:thoracic), second],
  }

  text = json.encode(Journal { now: 600, entries: [Entry { at: 600, act: :book(booking) }] })
  expect (read(text) is not none) == is_read
}

test "an older save isn't read if it opened a tray that a waiting case now takes" {
  (is_read, again_at) = each((false, 780), (true, 1050))
  entries: List<Entry> = [
    Entry { at: 580, act: opening("HYS-1") },
    Entry { at: again_at, act: opening("HYS-1") },
  ]
  expect (read(json.encode(Journal { now: 1050, entries })) is not none) == is_read
}

test "a save from before times could be changed plays as it did" {
  text = `{"now":720,"entries":[{"at":720,"act":{"open":["HYS-1","three","allis"]}},`
    + `{"at":720,"act":{"open":["P-05","three","allis"]}},{"at":720,"act":{"cancel":{"id":10,`
    + `"room":"three","title":"Hysterectomy","start":750,"end":900,`
    + `"kits":[{"set":"major"},{"set":"hysterectomy"}]}}}]}`
  saved = read(text) else panic("it should read back")
  trays = saved.today().trays.filter(tray => ["HYS-1", "P-05"].has(tray.code))
  expect trays.map(tray => tray.ready_at()) == [some(17 * 60 + 30), some(16 * 60 + 15)]
  expect saved.today().bookings.size == 13
}
