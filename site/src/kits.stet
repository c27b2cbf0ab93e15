// What each kind of tray holds, and how long it takes to wash, pack and sterilize. Trays of the
// same kit can stand in for each other, and no others can.
import ./instruments { Instrument }

pub type Turnaround = Int where 1 <= it <= 24 * 60

const pack_turnaround = 75

pub table TraySet | title: Str         | turnaround: Turnaround {
  suture          | "Suture set"       | 90
  minor           | "Minor set"        | 120
  major           | "Major set"        | 180
  plastics        | "Plastics set"     | 90
  vascular        | "Vascular set"     | 150
  bone            | "Bone set"         | 180
  hysterectomy    | "Hysterectomy set" | 150
  thoracic        | "Thoracic set"     | 210
}

pub type Kit = set(TraySet) | single(Instrument)

// A line of a tray's count sheet.
pub data Line { instrument: Instrument, count: Int }

pub fn Kit.title(self) -> Text {
  match self {
    :set(set) => set.title
    :single(instrument) => "{instrument.title} pack"
  }
}

pub fn Kit.turnaround(self) -> Turnaround {
  match self {
    :set(set) => set.turnaround
    :single(_) => pack_turnaround
  }
}

pub fn Kit.contents(self) -> List<Line> {
  match self {
    :set(set) => count_sheet(set).map(((count, instrument)) => Line { instrument, count })
    :single(instrument) => [Line { instrument, count: 1 }]
  }
}

pub fn Kit.count_of(self, instrument: Instrument) -> Int {
  @contents().filter(line => line.instrument == instrument).sum(line => line.count)
}

pub fn Kit.holds(self, instrument: Instrument) -> Bool { @count_of(instrument) > 0 }

// How many instruments opening it sends for washing, which is all of them, used or not.
pub fn Kit.wash_count(self) -> Int { @contents().sum(line => line.count) }

fn count_sheet(set: TraySet) -> List<(Int, Instrument)> {
  match set {
    :suture => [
      (2, :mosquito), (1, :crile), (1, :mayo_straight), (1, :iris), (1, :adson), (1, :webster),
      (1, :scalpel),
    ]
    :minor => [
      (4, :mosquito), (4, :crile), (2, :kelly), (2, :kocher), (2, :allis), (2, :backhaus),
      (1, :foerster), (1, :mayo_straight), (1, :mayo_curved), (1, :metzenbaum), (2, :adson),
      (1, :toothed), (2, :army_navy), (2, :senn), (2, :mayo_hegar), (1, :scalpel),
    ]
    :major => [
      (6, :crile), (6, :kelly), (4, :pean), (4, :kocher), (4, :allis), (4, :babcock), (2, :mixter),
      (4, :backhaus), (2, :foerster), (1, :mayo_straight), (1, :mayo_curved), (1, :metzenbaum),
      (1, :long_metzenbaum), (2, :debakey), (2, :toothed), (2, :army_navy), (2, :langenbeck),
      (3, :deaver), (4, :mayo_hegar), (2, :scalpel), (1, :yankauer),
    ]
    :plastics => [
      (6, :mosquito), (2, :backhaus), (1, :metzenbaum), (2, :iris), (3, :adson), (2, :senn),
      (2, :webster), (2, :scalpel), (1, :frazier), (1, :freer),
    ]
    :vascular => [
      (6, :mosquito), (2, :kelly), (4, :mixter), (3, :satinsky), (1, :metzenbaum), (2, :potts),
      (4, :debakey), (2, :weitlaner), (2, :webster), (1, :frazier), (1, :freer),
    ]
    :bone => [
      (4, :crile), (2, :kelly), (4, :kocher), (4, :backhaus), (1, :mayo_straight),
      (1, :mayo_curved), (2, :adson), (2, :toothed), (4, :langenbeck), (2, :senn), (2, :volkmann),
      (2, :weitlaner), (2, :mayo_hegar), (2, :scalpel), (1, :frazier), (2, :freer),
    ]
    :hysterectomy => [
      (2, :pean), (4, :kocher), (4, :allis), (2, :babcock), (6, :heaney), (2, :foerster),
      (1, :mayo_curved), (1, :long_metzenbaum), (2, :deaver), (2, :mayo_hegar),
    ]
    :thoracic => [
      (4, :kelly), (6, :pean), (4, :allis), (4, :mixter), (2, :satinsky), (4, :backhaus),
      (4, :foerster), (2, :long_metzenbaum), (1, :potts), (4, :debakey), (2, :deaver),
      (2, :volkmann), (4, :mayo_hegar), (2, :scalpel), (2, :yankauer),
    ]
  }
}

test "a set sends all that it holds for washing, and a single pack sends one" {
  expect TraySet.all.map(set => Kit.set(set).wash_count()) == [8, 30, 58, 22, 28, 37, 26, 47]
  expect Kit.single(:kelly).wash_count() == 1
}

test "each kit has its own turnaround" {
  expect TraySet.all.map(set => Int(Kit.set(set).turnaround()))
    == [90, 120, 180, 90, 150, 180, 150, 210]
  expect Kit.single(:kelly).turnaround() == 75
}

test "a kit holds only what's on its count sheet, in that size" {
  expect Kit.set(:major).count_of(:kelly) == 6
  expect Kit.set(:minor).holds(:metzenbaum) and not Kit.set(:minor).holds(:long_metzenbaum)
  expect Kit.single(:kelly).holds(:kelly) and not Kit.single(:kelly).holds(:crile)
}

test "every instrument is in some set" {
  for instrument in Instrument.all {
    expect TraySet.all.any(set => Kit.set(set).holds(instrument))
  }
}
