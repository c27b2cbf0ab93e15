// The sentences that explain a tray, a booking or a verdict.
import ./acts { Act }
import ./clock { span, time }
import ./day { Booking, Day, Room }
import ./impact { Return }
import ./journal { Entry }
import ./kits { Kit }
import ./moves { Move }
import ./nicknames { Nickname }
import ./rota { Need }
import ./schedule { Supply }
import ./shortfalls { Shortfall }
import ./shortlist { Offer }
import ./suggestion { Suggestion }
import ./trays { Tray }

pub fn booking_name(booking: Booking) -> Text {
  "{booking.title} ({booking.room.label}, {time(booking.start)})"
}

pub fn hours(booking: Booking) -> Text { "{time(booking.start)}–{time(booking.end)}" }

// When a room is taken, from now on.
pub fn booked_hours(day: Day, room: Room) -> Text {
  cases = day.bookings.filter(it => it.room == room and it.end > day.now).sorted_by(it => it.start)
  if cases.is_empty() {
    "It has no more cases."
  } else {
    "It's taken {cases.map(hours).join(", ")}."
  }
}

pub fn verdict(offer: Offer) -> Text {
  match offer.verdict {
    :free => "Free"
    :no_added_risk => "No added risk"
    :risky => "Endangers {offer.endangered.size.with_noun("booking", "bookings")}"
  }
}

// What opening the tray would mean for the later bookings.
pub fn effect(day: Day, offer: Offer) -> Text {
  var sentences = List<Text>()
  if offer.trip.purpose is :booked(id) {
    sentences.push("{booking_name(day.booking(id))} would use it as its own tray.")
  }

  if offer.verdict == :risky {
    sentences.append(offer.endangered.map(it => shortfall(day, it, :would)))
  } else if offer.awaited_by is some(need) {
    sentences.push(return_for(day, offer.trip.back_at, need))
  }

  if not sentences.is_empty() {
    sentences.join(" ")
  } else if day.needs().any(it => it.kit == offer.tray.kit and not it.has_a_tray(day.trays)) {
    "Other trays cover the later bookings for this set."
  } else {
    "No later booking needs it."
  }
}

fn return_for(day: Day, back_at: Int, need: Need) -> Text {
  margin = match need.start - back_at {
    0 => "just as"
    early if early > 0 => "{span(early)} before"
    early => "{span(-early)} after"
  }

  "Back at {time(back_at)}, {margin} {booking_name(day.booking(need.booking))} needs it."
}

// How sure a shortfall is.
pub table Mood | has: Str     | goes: Str {
  will         | "has"        | "will go"
  would        | "would have" | "would go"
}

pub fn shortfall(day: Day, short: Shortfall, mood: Mood) -> Text {
  need = short.need
  opening = "{booking_name(day.booking(need.booking))} {mood.has} no {need.kit.title()}"
  if short.arrives_at is some(minute) {
    "{opening} until {time(minute)}, {span(minute - need.start)} late."
  } else {
    "{opening} before it ends at {time(need.end)}, and {mood.goes} without."
  }
}

// Which tray of a kit a booking gets, and when, if that isn't at its start.
pub fn supply(supplied: Supply, booking: Booking, now: Int) -> Text {
  source = match supplied.handout {
    none if booking.end <= now => "went without"
    none => "goes without"
    some(tray) if tray.at < booking.start => "{tray.code}, its own tray since {time(tray.at)}"
    some(tray) if tray.at == booking.start => tray.code
    some(tray) if booking.start <= now < tray.at => "waiting for {tray.code} until {time(tray.at)}"
    some(tray) => "{tray.code} at {time(tray.at)}, {span(tray.at - booking.start)} late"
  }

  "{supplied.kit.title()} ({source})"
}

pub fn moved_return(moved: Return) -> Text {
  "{moved.code} would be back at {time(moved.back_at)}, instead of {time(moved.was)}."
}

pub fn suggested_start(suggested: Suggestion) -> Text {
  name = booking_name(suggested.case)
  move = suggested.move else return "No later start today works for {name}."
  "{name} would have all its trays if it started at {time(move.start)}."
}

pub fn washing(kit: Kit) -> Text { kit.wash_count().with_noun("instrument", "instruments") }

pub fn unused(kit: Kit) -> Text {
  others = kit.wash_count() - 1
  if others == 0 {
    "Only the one that's needed"
  } else {
    "The one that's needed, and {others} more"
  }
}

// How long a room would keep whatever is opened for it.
pub fn hold(day: Day, room: Room) -> Text {
  case = day.case_in(room) else return "It has no more cases, so washing would start at once."
  state = if case.start <= day.now { "runs until" } else { "is next, and ends at" }
  "{case.title} {state} {time(case.end)}. Washing starts then."
}

pub fn status(tray: Tray, now: Int) -> Text {
  match tray.status(now) {
    :sealed => "Sealed"
    :opened => "Opened, back at {time(tray.ready_at() else panic("an opened tray comes back"))}"
    :expired => expiry(tray)
    :quarantined => "Quarantined"
  }
}

pub fn expiry(tray: Tray) -> Text {
  days = tray.days_left.abs().with_noun("day", "days")
  if tray.days_left < 0 {
    "Expired {days} ago"
  } else if tray.days_left == 0 {
    "Expires tonight"
  } else {
    "Expires in {days}"
  }
}

pub fn deed(act: Act) -> Text {
  match act {
    :open(code, room, instrument) => "Opened {code} for {room.label}: {instrument.label()}"
    :quarantine(code) => "Quarantined {code}"
    :resterilize(code) => "Sent {code} to be sterilized again"
    :book(booking) => "Booked {booking_name(booking)}"
    :cancel(booking) => "Canceled {booking_name(booking)}"
    :retime(move, pushes) => {
      change = "Changed {move.was.title} ({move.was.room.label}) {old_and_new_hours(move)}"
      pushed = pushes.map(push => "{push.was.title} {old_and_new_hours(push)}").join(" and ")
      if pushes.is_empty() { change } else { "{change}, which pushed {pushed}" }
    }
  }
}

// What was done to turn one log into the other.
pub fn log_changes(before: [Entry], after: [Entry]) -> List<Text> {
  var shared = 0
  while shared < before.size and after.get(shared) == before[shared] { shared += 1 }
  before[shared..].map(it => "Took back: {time(it.at)} {deed(it.act)}")
    + after[shared..].map(it => "{time(it.at)} {deed(it.act)}")
}

pub fn nickname_changes(before: [Nickname], after: [Nickname]) -> List<Text> {
  (removed, added) =
    (before.filter(it => not after.has(it)), after.filter(it => not before.has(it)))
  removed.map(it => "Removed the nickname “{it.text}” from {it.instrument.label()}")
    + added.map(it => "Added the nickname “{it.text}” to {it.instrument.label()}")
}

// A toast only counts the pushes, since a list of them could cover a phone's screen.
pub fn notice(act: Act) -> Text {
  match act {
    :retime(move, pushes) if not pushes.is_empty() =>
      "{deed(:retime(move, []))}, which pushed {pushes.size.with_noun("case", "cases")}"
    else => deed(act)
  }
}

pub fn old_and_new_hours(move: Move) -> Text { "from {hours(move.was)} to {hours(move.booking())}" }
