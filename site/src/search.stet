// Works out which instrument someone means by a name, a nickname or a size.
import ./instruments { Instrument }
import ./nicknames { Nickname }
import ./spellings { are_one_nickname, readings, Spelling }
import ./terms { are_all_in, cut_readings, is_in, phrase, words }
import ./word_forms { is_form_of, mentions }

part proofs/search

pub type Answer = unknown | certain(Instrument) | choice(List<Instrument>, Reason)

// Why the search asks.
pub type Reason =
  // Different instruments go by a nickname that was typed whole.
  | shared(nickname: Text)
  // An instrument fits every word, but another could be meant too.
  | ambiguous
  // None fits every word, though a nickname was heard.
  | inexact

// `own` has the nicknames that have been added to the catalog's.
pub fn look_up(typed: Str, own: [Nickname]) -> Answer {
  spec called = called_by(typed, own)

  // A nickname that two instruments share always prompts a choice, and both are in it. That holds
  // whatever else is typed beside it, even a size that only one of them has.
  claim every one: Instrument, other: Instrument {
    if one != other and called.has(one) and called.has(other) {
      result is :choice(options, _) and options.has(one) and options.has(other)
    }
  }

  // The search never guesses. It's certain only of an instrument that fits every word, when no
  // other could be meant.
  claim if result is :certain(found) {
    fits_every_word(found, typed, own)
      and every other: Instrument { could_mean(other, typed, own) == (other == found) }
  }

  claim (result is :unknown)
    == every instrument: Instrument { not could_mean(instrument, typed, own) }

  // The answer has just those that could be meant. So one that fits every word is never passed over
  // for another, or said not to be stocked.
  claim every instrument: Instrument {
    is_offered(instrument, result) == could_mean(instrument, typed, own)
  }

  // It never says that nothing fits exactly when something does.
  claim every instrument: Instrument {
    if result is :choice(_, :inexact) { not fits_every_word(instrument, typed, own) }
  }

  options = candidates(typed, own)
  if options.is_empty() { return :unknown }
  prove options.has(options[0]) and could_mean(options[0], typed, own)
  if options.size == 1 and fits_every_word(options[0], typed, own) { return :certain(options[0]) }
  if spellings.shared_nickname(typed, own) is some(name) { return :choice(options, :shared(name)) }
  has_a_fit = options.any(it => fits_every_word(it, typed, own))
  :choice(options, if has_a_fit { :ambiguous } else { :inexact })
}

// The rule on shared nicknames again, but from the nicknames and the typed words alone, so that a
// slip in `called_by` shows. `other` may space the nickname differently, and either may have it
// in the plural.
pub proof fn shared_nickname_prompts(
  one: Instrument,
  other: Instrument,
  nickname: Str,
  respaced: Str,
  typed: Str,
  own: [Nickname],
) {
  require one != other, goes_by(one, nickname, own), goes_by(other, respaced, own)
  require differ_at_most_by_s(nickname.replace(" ", ""), respaced.replace(" ", ""))
  require is_among(nickname, words(typed))
  claim look_up(typed, own) is :choice(options, _) and options.has(one) and options.has(other)

  is_mentioned(typed, nickname)

  // This leads back to the claim in `look_up`.
  is_called(one, nickname, one, nickname, typed, own)
  is_called(one, nickname, other, respaced, typed, own)
}

// An added nickname finds its instrument, by itself or amid other words, whatever else is added.
pub proof fn added_nickname_finds(nickname: Nickname, typed: Str, own: [Nickname]) {
  require own.has(nickname)
  require words(typed) == words(nickname.text) or is_among(phrase(nickname.text), words(typed))
  claim is_offered(nickname.instrument, look_up(typed, own))

  is_mentioned(typed, phrase(nickname.text))
  (bearer, name) = (nickname.instrument, phrase(nickname.text))
  is_called(bearer, name, bearer, name, typed, own)
}

spec fn differ_at_most_by_s(one: Str, other: Str) -> Bool {
  one == other or one == "{other}s" or other == "{one}s"
}

spec fn is_offered(instrument: Instrument, answer: Answer) -> Bool {
  answer == :certain(instrument) or (answer is :choice(options, _) and options.has(instrument))
}

spec fn goes_by(instrument: Instrument, nickname: Str, own: [Nickname]) -> Bool {
  instrument.nicknames().has(nickname) or any added in own {
    added.instrument == instrument and phrase(added.text) == nickname
  }
}

// Some of the words in a row spell the nickname, or its plural.
spec fn is_among(nickname: Str, said: [Text]) -> Bool {
  any from in 0..said.size {
    any to in from + 1..=said.size {
      said[from..to].join(" ") == nickname or said[from..to].join(" ") == "{nickname}s"
    }
  }
}

// The instruments that could be meant. Those that fit every word come first.
pub fn candidates(typed: Str, own: [Nickname]) -> List<Instrument> {
  claim every instrument: Instrument {
    result.has(instrument) == could_mean(instrument, typed, own)
  }

  prove every instrument: Instrument { Instrument.all[Int(instrument)] == instrument }
  called = called_by(typed, own)
  possible = Instrument.all.filter(it => called.has(it) or fits_every_word(it, typed, own))
  prove every instrument: Instrument {
    possible.has(instrument) == could_mean(instrument, typed, own)
  }

  possible.sorted_by(instrument => not fits_every_word(instrument, typed, own))
}

spec fn could_mean(instrument: Instrument, typed: Str, own: [Nickname]) -> Bool {
  called_by(typed, own).has(instrument) or fits_every_word(instrument, typed, own)
}

// The instruments that have a nickname in `typed`, whole or in part. Nothing else about them
// counts here, so all those that share a nickname get the same answer.
fn called_by(typed: Str, own: [Nickname]) -> List<Instrument> {
  claim every one in spellings.all(own) {
    every other in spellings.all(own) {
      if mentions(phrase(typed), one.phrase) and are_one_nickname(one, other) {
        result.has(other.bearer)
      }
    }
  }

  (said, known) = (phrase(typed), spellings.all(own))

  // The words fit these only with the help of a nickname, as in "pickup 20 cm".
  leaning =
    Instrument.all.filter(it => fits_every_word(it, typed, own) and not is_described(it, typed))
  heard = known.filter(it => {
    mentions(said, it.phrase)
      or is_form_of(said, it.phrase)
      or (leaning.has(it.bearer) and has_a_piece_of(typed, it, own))
  })

  prove every one in known {
    if mentions(said, one.phrase) { heard.has(one) }
  }

  spellings.bearers_of(heard, known)
}

// A typed word is one of the nickname's words, or several in a row are its start. Either may be cut
// short or in the plural. So "sna 16" has a piece of "snap", and asks among all that go by that.
fn has_a_piece_of(typed: Str, nickname: Spelling, own: [Nickname]) -> Bool {
  if not cut_readings(typed, nickname.shown).is_empty() { return true }
  names = [words(nickname.phrase)]
  pieces = words(typed).filter(word => is_in(word, names))
  not pieces.is_empty() and not are_accidental(pieces, typed, nickname, own)
}

// Splitting can make a piece by accident. If the Kelly goes by "K2", the "s" of "K2s" begins
// "snap", but nobody said that. So pieces don't count if they're all part of unrelated nicknames
// that were added to the same instrument, and the typed words only fit it through those.
fn are_accidental(pieces: [Text], typed: Str, nickname: Spelling, own: [Nickname]) -> Bool {
  unrelated = own.filter(it => it.instrument == nickname.bearer and not echoes(it, nickname))
  cuts = unrelated.flat_map(it => cut_readings(typed, it.text))
  pieces.all(piece => cuts.any(cut => cut.has(piece)))
    and not fits_every_word(nickname.bearer, typed, own.filter(it => not unrelated.has(it)))
}

// It has a word of the other, as "baby snap" has of "snap". A single letter isn't a word.
fn echoes(added: Nickname, other: Spelling) -> Bool {
  names = [words(other.phrase)]
  words(added.text).any(word => word.size > 1 and is_in(word, names))
}

// The words fit its title and size, with no help from a nickname.
fn is_described(instrument: Instrument, typed: Str) -> Bool {
  are_all_in(words(typed), [words(instrument.label())])
}

fn fits_every_word(instrument: Instrument, typed: Str, own: [Nickname]) -> Bool {
  added =
    nicknames.given_to(instrument, own).flat_map(text => readings(text) + cut_readings(typed, text))
  synonym = if may_be_called_forceps(instrument, typed, added) { "forceps" } else { "" }
  are_all_in(words(typed), [words("{instrument.label()} {instrument.called} {synonym}")] + added)
}

// A clamp may, but only beside a word of its own, or "forceps" would find every clamp.
fn may_be_called_forceps(instrument: Instrument, typed: Str, added: [List<Text>]) -> Bool {
  names = [words("{instrument.title} {instrument.called}")] + added
  instrument.family == :clamps and words(typed).any(word => is_in(word, names))
}
