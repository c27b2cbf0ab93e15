// The made-up stock and bookings, as they are before the first case of the day.
import ./clock { at, Minute }
import ./day { Booking, Day, Room }
import ./kits { Kit }
import ./trays { Place, Rack, Tray }

// A first visit begins in the thick of the morning, when some trays are already out.
pub const first_visit: Minute = at(9, 40)

pub fn morning() -> Day {
  claim result.now == clock.shift_start and result.is_consistent()

  Day { now: clock.shift_start, trays: sets() + packs(), bookings: cases() }
}

fn sets() -> List<Tray> {
  [
    tray("MAJ-1", :set(:major), :a, 3, 41),
    tray("MAJ-2", :set(:major), :a, 3, 96),
    tray("MAJ-3", :set(:major), :a, 4, 152),
    tray("MIN-1", :set(:minor), :a, 1, 18),
    tray("MIN-2", :set(:minor), :a, 2, 63),
    tray("MIN-3", :set(:minor), :a, 2, 140),
    tray("SUT-1", :set(:suture), :b, 1, 0),
    tray("SUT-2", :set(:suture), :b, 1, 77),
    tray("PLA-1", :set(:plastics), :b, 2, 54),
    tray("PLA-2", :set(:plastics), :b, 2, -3),
    tray("VAS-1", :set(:vascular), :b, 3, 88),
    quarantined(tray("VAS-2", :set(:vascular), :b, 3, 171)),
    tray("HYS-1", :set(:hysterectomy), :c, 1, 109),
    tray("THO-1", :set(:thoracic), :c, 2, 12),
    tray("BON-1", :set(:bone), :c, 3, 35),
    tray("BON-2", :set(:bone), :c, 4, 120),
  ]
}

fn packs() -> List<Tray> {
  [
    tray("P-01", :single(:mosquito), :d, 1, 66),
    tray("P-02", :single(:crile), :d, 1, 24),
    tray("P-03", :single(:kelly), :d, 1, 131),
    tray("P-04", :single(:kocher), :d, 2, -12),
    tray("P-05", :single(:allis), :d, 2, 90),
    quarantined(tray("P-06", :single(:mixter), :d, 2, 160)),
    tray("P-07", :single(:metzenbaum), :d, 3, 47),
    tray("P-08", :single(:mayo_straight), :d, 3, 5),
    tray("P-09", :single(:debakey), :d, 3, 102),
    tray("P-10", :single(:weitlaner), :d, 4, 73),
    tray("P-11", :single(:yankauer), :d, 4, 29),
    tray("P-12", :single(:mayo_hegar), :d, 4, 115),
  ]
}

fn cases() -> List<Booking> {
  [
    case(1, :one, "Bowel resection", at(7, 30), at(10, 0), [:set(:major)]),
    case(2, :one, "Open cholecystectomy", at(11, 0), at(13, 0), [:set(:major)]),
    case(3, :one, "Liver resection", at(14, 0), at(17, 30), [:set(:major), :set(:vascular)]),
    case(4, :two, "Hernia repair", at(8, 45), at(10, 30), [:set(:minor)]),
    case(5, :two, "Lumpectomy", at(11, 15), at(12, 30), [:set(:minor), :set(:plastics)]),
    case(6, :two, "Thyroidectomy", at(13, 15), at(15, 15), [:set(:minor), :single(:debakey)]),
    case(7, :two, "Port placement", at(16, 30), at(18, 0), [:set(:minor)]),
    case(8, :three, "Skin graft", at(7, 45), at(9, 15), [:set(:plastics)]),
    case(9, :three, "Lipoma excision", at(9, 30), at(11, 0), [:set(:suture)]),
    case(10, :three, "Hysterectomy", at(12, 30), at(15, 0), [:set(:major), :set(:hysterectomy)]),
    case(11, :three, "Carpal tunnel", at(16, 0), at(17, 15), [:set(:plastics)]),
    case(12, :four, "Ankle fixation", at(8, 0), at(11, 30), [:set(:bone)]),
    case(13, :four, "Node biopsy", at(12, 30), at(13, 45), [:set(:minor), :single(:weitlaner)]),
    case(14, :four, "Wrist fixation", at(15, 30), at(17, 30), [:set(:bone)]),
  ]
}

fn tray(code: Str, kit: Kit, rack: Rack, shelf: Int, days_left: Int) -> Tray {
  Tray { code, kit, place: Place { rack, shelf }, days_left }
}

fn quarantined(tray: Tray) -> Tray { Tray { ..tray, is_quarantined: true } }

fn case(id: Int, room: Room, title: Str, start: Minute, end: Minute, kits: List<Kit>) -> Booking {
  Booking { id, room, title, start, end, kits }
}

expect Set.of(morning().trays.map(tray => tray.code)).size == morning().trays.size
expect Set.of(cases().map(booking => booking.id)).size == cases().size
