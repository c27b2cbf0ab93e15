// The clock, and a log of what has been done. That's all that is saved, since the day can be played
// again from it.
import json { Json }
import ./acts { Act }
import ./clock
import ./day { Booking, Day, Room }
import ./instruments { Instrument }
import ./sample
import ./shortlist
import ./trays { Tray }

pub type ShiftTime = Int where clock.shift_start <= it <= clock.shift_end

pub data Entry { at: ShiftTime, act: Act }

pub data Journal { now: ShiftTime, entries: List<Entry> }
pub Journal is Json

type OutOfOrder {}

pub fn fresh() -> Journal { Journal { now: sample.first_visit, entries: [] } }

// Returns none for a log that couldn't have happened, as when it has been edited by hand.
pub fn read(text: Str) -> Journal? {
  claim if result is some(journal) { journal.is_in_order() }

  journal = try json.try_decode<Journal>(text)
  _ = journal.replay(sample.morning()) catch _ { return none }
  journal
}

// No entry is earlier than the one before it, or later than the clock.
spec fn Journal.is_in_order(self) -> Bool {
  every later, entry in @entries {
    entry.at <= @now and every earlier in 0..later { @entries[earlier].at <= entry.at }
  }
}

pub fn Journal.today(self) -> Day {
  claim result.now == @now and result.is_consistent()
  claim is_played_out(@entries, sample.morning(), result)

  @replay(sample.morning()) catch _ { panic("the log couldn't have happened") }
}

fn Journal.replay(self, morning: Day) -> Day {
  proved require morning.now == clock.shift_start and morning.is_consistent()
  claim if succeeds {
    result.now == @now and result.is_consistent() and is_played_out(@entries, morning, result)
  }

  claim if succeeds { @is_in_order() }

  var day = copy morning
  for done, entry in @entries {
    invariant day.now <= @now and day.is_consistent()
    invariant is_played_out(@entries[..done], morning, day)
    invariant every later in 0..done {
      @entries[later].at <= day.now
        and every earlier in 0..later { @entries[earlier].at <= @entries[later].at }
    }

    if entry.at < day.now or entry.at > @now { fail OutOfOrder {} }
    day = day.at(entry.at)
    acts.apply(edit day, entry.act)

    // The search is much quicker if it takes these one at a time.
    prove has_every_opening(@entries[..done + 1], day)
    prove keeps_unfit_trays_out(@entries[..done + 1], morning, day)
    prove has_every_booking(@entries[..done + 1], morning, day)
  }

  day.at(@now)
}

// Nothing in the log has been forgotten by `day`.
pub spec fn is_played_out(entries: [Entry], morning: Day, day: Day) -> Bool {
  has_every_opening(entries, day)
    and keeps_unfit_trays_out(entries, morning, day)
    and has_every_booking(entries, morning, day)
}

spec fn has_every_opening(entries: [Entry], day: Day) -> Bool {
  every entry in entries {
    every tray in day.trays {
      if entry.act is :open(code, _, _) and code == tray.code {
        any trip in tray.trips {
          trip.purpose != :resterilizing
            and trip.opened_at == entry.at
            and trip.back_at >= entry.at + tray.kit.turnaround()
        }
      }
    }
  }
}

// Only resterilizing it brings back a tray that was unfit in the morning, or was quarantined since.
spec fn keeps_unfit_trays_out(entries: [Entry], morning: Day, day: Day) -> Bool {
  day.trays.size == morning.trays.size and every position, tray in day.trays {
    tray.code == morning.trays[position].code
      and (if morning.trays[position].is_unfit() {
        tray.is_unfit() or is_logged(entries, 0, :resterilize(tray.code))
      })
      and every index, entry in entries {
        if entry.act == :quarantine(tray.code) {
          tray.is_quarantined or is_logged(entries, index, :resterilize(tray.code))
        }
      }
  }
}

// Only canceling it takes a case off the books, and only a change in the log gives it new times.
spec fn has_every_booking(entries: [Entry], morning: Day, day: Day) -> Bool {
  (every booking in morning.bookings { stands(booking, entries, 0, day) })
    and every index, entry in entries {
      match entry.act {
        :book(booking) => stands(booking, entries, index, day)
        :retime(move, pushes) => stands(move.booking(), entries, index, day)
          and every push in pushes { stands(push.booking(), entries, index, day) }
        else => true
      }
    }
}

// The booking is on the books just as it is, unless an entry from this one on cancels or moves it.
spec fn stands(booking: Booking, entries: [Entry], from: Int, day: Day) -> Bool {
  day.bookings.has(booking)
    or any index, entry in entries { index >= from and acts.replaces(entry.act, booking) }
}

spec fn is_logged(entries: [Entry], from: Int, act: Act) -> Bool {
  any index, entry in entries { index >= from and entry.act == act }
}

// The first rule, from end to end: no tray is offered that the log says is opened or unfit.
pub proof fn offers_follow_the_log(journal: Journal, instrument: Instrument, room: Room) {
  claim if journal.today() returns today {
    every offer in shortlist.shortlist(today, instrument, room) { journal.allows(offer.tray) }
  }
}

// It has had its turnaround since each opening, and has been resterilized since it was last unfit.
spec fn Journal.allows(self, tray: Tray) -> Bool {
  was_unfit = any first in sample.morning().trays { first.code == tray.code and first.is_unfit() }
  (if was_unfit { is_logged(@entries, 0, :resterilize(tray.code)) })
    and every index, entry in @entries {
      match entry.act {
        :open(code, _, _) if code == tray.code => entry.at + tray.kit.turnaround() <= @now
        :quarantine(code) if code == tray.code => is_logged(@entries, index, :resterilize(code))
        else => true
      }
    }
}

pub fn Journal.record(edit self, act: Act) {
  claim @now == old @now
  claim if succeeds { @entries == old @entries + [Entry { at: @now, act }] }
  claim if fails { identical(self, old self) }

  var day = @today()
  acts.apply(edit day, act)
  @entries.push(Entry { at: @now, act })
}

// The clock has moved on from the latest entry, which was made at this time.
pub data TooLate { at: ShiftTime }

// Takes back the latest entry, if there's one.
pub fn Journal.undo(edit self) {
  spec size = (old @entries).size
  claim fails == (size > 0 and (old @entries)[size - 1].at != @now)
  claim if succeeds {
    @now == old @now and @entries == (old @entries)[..max(size - 1, 0)]
  }

  claim if fails { identical(self, old self) }

  // What was done before this minute stays done.
  claim every entry in old @entries {
    if entry.at < @now { @entries.has(entry) }
  }

  if @entries.last() is some(latest) and latest.at != @now { fail TooLate { at: latest.at } }
  _ = @entries.pop()
}

// The clock can't go back past something that has been done, or that might not have been possible.
pub fn Journal.earliest_time(self) -> ShiftTime {
  @entries.map(entry => entry.at).max() else clock.shift_start
}

pub fn Journal.set_clock(edit self, time: Int) {
  claim @entries == old @entries
  claim every entry in @entries { entry.at <= @now }
  claim if @earliest_time() <= time <= clock.shift_end { @now == time }

  @now = time.clamp(@earliest_time(), clock.shift_end)
}
