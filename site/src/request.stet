// What the technician is looking for.
import ./day { Room }
import ./instruments { Instrument }
import ./search

// `asked` is the search that a choice was made from, so that it can be made again.
pub type Stage =
  | browsing
  | unknown(typed: Text)
  | choosing(typed: Text, options: List<Instrument>)
  | found(instrument: Instrument, asked: Text?)

pub var typed = ""
pub var stage = Stage.browsing
pub var room = Room.two

pub fn choose_room(asker: Room) { @room = asker }

// What was found goes as soon as the words change, so that it can't be taken for their answer.
pub fn retype(text: Str) {
  @typed = text
  @stage = :browsing
}

pub fn ask(text: Str) {
  @typed = text
  @stage = match search.look_up(text) {
    :unknown if text.is_blank() => :browsing
    :unknown => :unknown(text.trim())
    :certain(instrument) => :found(instrument, none)
    :choice(options) => :choosing(text.trim(), options)
  }
}

pub fn pick(instrument: Instrument) {
  asked = if search.candidates(@typed).size > 1 { some(copy @typed) } else { none }
  @stage = :found(instrument, asked)
  @typed = instrument.label()
}
