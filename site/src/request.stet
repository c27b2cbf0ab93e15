// What the technician is looking for.
import widgets/dialog
import ./acts { Act }
import ./day { Room }
import ./glossary
import ./instruments { Instrument }
import ./journal { Entry, Journal }
import ./search { Reason }
import ./session
import ./shortlist { Offer }
import ./wording

// `asked` is the search that a choice was made from, so that it can be made again.
pub type Stage =
  | browsing
  | unknown(typed: Text)
  | choosing(typed: Text, options: List<Instrument>, reason: Reason)
  | found(instrument: Instrument, asked: Text?)

pub var typed = ""
pub var stage = Stage.browsing
pub var room = Room.two

// The opening that answered this search. It stands in for the shortlist, so that a second press
// can't open the next tray too, and the shortlist comes back if it's undone.
var opened: Entry? = none
pub live receipt = session.log.entries.last_where(entry => entry == @opened)

pub fn choose_room(asker: Room) { @room = asker }

// What was found goes as soon as the words change, so that it can't be taken for their answer.
pub fn retype(text: Str) {
  @typed = text
  @stage = :browsing
}

pub fn ask(text: Str) {
  @opened = none
  @typed = text
  @stage = match search.look_up(text, glossary.own) {
    :unknown if text.is_blank() => :browsing
    :unknown => :unknown(text.trim())
    :certain(instrument) => :found(instrument, none)
    :choice(options, reason) => :choosing(text.trim(), options, reason)
  }
}

// Another tab's nickname can make a choice wrong, or answer a search that found nothing. What's
// been found stays, since one of its trays may be about to be opened.
task follow_nicknames {
  restart on glossary.own

  if @stage is :unknown(_) | :choosing(..) { ask(copy @typed) }
}

pub fn pick(instrument: Instrument) {
  @opened = none
  asked = if search.candidates(@typed, glossary.own).size > 1 { some(copy @typed) } else { none }
  @stage = :found(instrument, asked)
  @typed = instrument.label()
}

// A tray that endangers a booking can be opened, since the patient on the table comes first. But
// the technician has to say that they mean it.
pub action open(offer: Offer, instrument: Instrument) {
  skip if running

  (seen, asker) = (copy session.log, copy @room)
  if offer.verdict == :risky {
    question = "Open {offer.tray.code} and leave a booking short?"
    detail = wording.effect(session.today, offer)
    is_meant = await dialog.confirm(
      question,
      detail: detail,
      accept: "Open it anyway",
      decline: "Keep it sealed",
      is_destructive: true,
    )
    if not is_meant { return }
  }

  log_opening(offer, instrument, asker, seen)
}

// The claims in app.stet say when this may be called.
pub fn log_opening(offer: Offer, instrument: Instrument, asker: Room, seen: Journal) {
  act = Act.open(offer.tray.code, asker, instrument)
  if session.record(act, seen) {
    @opened = Entry { at: seen.now, act }
    Window.focus("receipt")
  }
}
