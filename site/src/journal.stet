// The clock, and a log of what has been done. That's all that is saved, since the day can be played
// again from it.
import json { Json }
import ./acts { Act }
import ./clock
import ./day { Day }
import ./sample

pub type ShiftTime = Int where clock.shift_start <= it <= clock.shift_end

pub data Entry { at: ShiftTime, act: Act }

pub data Journal { now: ShiftTime, entries: List<Entry> }
pub Journal is Json

type OutOfOrder {}

pub fn fresh() -> Journal { Journal { now: sample.first_visit, entries: [] } }

// Returns none for a log that couldn't have happened, as when it has been edited by hand.
pub fn read(text: Str) -> Journal? {
  journal = try json.try_decode<Journal>(text)
  _ = journal.replay() catch _ { return none }
  journal
}

pub fn Journal.today(self) -> Day {
  @replay() catch _ { panic("the log couldn't have happened") }
}

fn Journal.replay(self) -> Day {
  var day = sample.morning()
  for entry in @entries {
    if entry.at < day.now or entry.at > @now { fail OutOfOrder {} }
    day = day.at(entry.at)
    acts.apply(edit day, entry.act)
  }

  day.at(@now)
}

pub fn Journal.record(edit self, act: Act) {
  var day = @today()
  acts.apply(edit day, act)
  @entries.push(Entry { at: @now, act })
}

// The clock can't go back past something that has been done, or that might not have been possible.
pub fn Journal.earliest_time(self) -> ShiftTime {
  @entries.map(entry => entry.at).max() else clock.shift_start
}

pub fn Journal.set_clock(edit self, time: Int) {
  claim @entries == old @entries
  claim every entry in @entries { entry.at <= @now }
  claim if @earliest_time() <= time <= clock.shift_end { @now == time }

  @now = time.clamp(@earliest_time(), clock.shift_end)
}
