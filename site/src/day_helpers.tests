// The days that the tests of the rules begin from.
import ./acts { Act }
import ./clock { at, Minute }
import ./day { Day, Room }
import ./sample

pub fn mid_morning() -> Day { sample.morning().at(at(9, 40)) }

pub fn after(take day: Day, act: Act) -> Day {
  var next = day
  acts.apply(edit next, act)
  next
}

// The sample day at a time, once a tray has been opened for a room then.
pub fn opened_at(now: Minute, code: Str, room: Room) -> Day {
  day = sample.morning().at(now)
  tray = day.trays.first_where(it => it.code == code) else panic("no such tray")
  after(day, :open(code, room, tray.kit.contents()[0].instrument))
}
