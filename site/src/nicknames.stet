// The nicknames that someone has given to instruments, beside the catalog's.
import json { Json }
import text_search
import unicode
import ./instruments { Instrument }
import ./terms

const fewest_characters = 2
const most_characters = 24
const most_each = 5

// `text` is as it was typed.
pub data Nickname { instrument: Instrument, text: Text }

pub type Nicknames { pub readonly added: List<Nickname> }
  claim every nickname in @added { flaw_in(nickname.text) is none }
  // allow(slow-guard): the catalog has a fixed number of instruments.
  claim every instrument in Instrument.all {
    @added.count(it => it.instrument == instrument) <= most_each
  }
  // allow(slow-guard): the claim above keeps the list short.
  claim every later, nickname in @added { not @added[..later].has(nickname) }

pub Nicknames is Json

// `known` has the nickname that the instrument goes by already.
pub type Refusal = too_short | too_long | no_letter | known(Text) | too_many

pub fn Nicknames.new() -> Nicknames { Nicknames { added: [] } }

pub fn Nicknames.add(edit self, instrument: Instrument, typed: Str) {
  spec wanted = unicode.trim(typed)
  spec is_new = (every listed in instrument.nicknames() { not are_the_same(listed, wanted) })
    and every other in old @added {
      other.instrument != instrument or not are_the_same(other.text, wanted)
    }

  claim succeeds
    == (2 <= unicode.grapheme_count(wanted) <= 24
      and (any byte in wanted.bytes { 'a' <= byte <= 'z' or 'A' <= byte <= 'Z' })
      and is_new
      and (old @added).count(it => it.instrument == instrument) < 5)

  // The others stay, in their order.
  claim if fails {
    identical(self, old self)
  } else {
    @added == old @added + [Nickname { instrument, text: wanted }]
  }

  text = unicode.trim(typed)
  if flaw_in(text) is some(flaw) { fail flaw }
  twin = shown(instrument, @added).first_where(other => are_the_same(other, text))
  if twin is some(known) { fail Refusal.known(known) }
  if @added.count(it => it.instrument == instrument) >= most_each { fail Refusal.too_many }
  @added.push(Nickname { instrument, text })
}

pub fn Nicknames.remove(edit self, nickname: Nickname) {
  claim every other: Nickname {
    @added.has(other) == ((old @added).has(other) and other != nickname)
  }

  @added.retain(other => other != nickname)
}

pub fn given_to(instrument: Instrument, added: [Nickname]) -> List<Text> {
  added.filter(it => it.instrument == instrument).map(it => it.text)
}

// All that an instrument goes by, with the catalog's first.
pub fn shown(instrument: Instrument, added: [Nickname]) -> List<Text> {
  instrument.nicknames() + given_to(instrument, added)
}

fn flaw_in(text: Str) -> Refusal? {
  characters = unicode.grapheme_count(text)
  if characters < fewest_characters { return :too_short }
  if characters > most_characters { return :too_long }
  if not text.bytes.any(byte => byte is 'a'..='z' | 'A'..='Z') { return :no_letter }
  none
}

// A hyphen may stand for a space or for nothing, so "Whale-Tail" is "whale tail" and "whaletail".
fn are_the_same(one: Str, other: Str) -> Bool {
  terms.phrase(one) == terms.phrase(other) or unpunctuated(one) == unpunctuated(other)
}

fn unpunctuated(text: Str) -> Text {
  var kept = ""
  for letter in text_search.fold(text).chars {
    if not unicode.is_punctuation_or_symbol(letter) { kept.push_char(letter) }
  }

  unicode.words(kept).join(" ")
}

pub table explain(refusal: Refusal) -> Text {
  :too_short    => "A nickname needs at least {fewest_characters} characters."
  :too_long     => "A nickname can have at most {most_characters} characters."
  :no_letter    => "A nickname needs a letter from a to z."
  :known(known) => "It already goes by “{known}”."
  :too_many     => "It already has {most_each} nicknames of yours. Remove one first."
}
