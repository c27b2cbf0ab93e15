// The ways in which each nickname can be typed, and which nicknames count as one.
import ./instruments { Instrument }
import ./nicknames { Nickname }
import ./terms { phrase, split, words }
import ./word_forms { are_one_name, mentions, plural }

// One way to type a nickname, which the page shows as `shown`.
pub data Spelling {
  bearer: Instrument,
  shown: Text,
  // What's looked for in the typed words.
  phrase: Text,
  // What it's compared with other nicknames by. Nobody can hear a space, so these have none.
  letters: List<Text>,
}

// The catalog's nicknames, and then those in `own`, which have been added.
pub fn all(own: [Nickname]) -> List<Spelling> {
  claim every bearer: Instrument {
    every name in bearer.nicknames() { is_spelled_in(result, bearer, name) }
  }

  claim every it in own { phrase(it.text) returns _ }
  claim every it in own { is_spelled_in(result, it.instrument, phrase(it.text)) }

  listed = Instrument.all.flat_map(it => listed_spellings(it))
  added = own.flat_map(it => added_spellings(it))
  prove every bearer in Instrument.all {
    every it in listed_spellings(bearer) { listed.has(it) }
  }

  prove every nickname in own {
    every it in added_spellings(nickname) { added.has(it) }
  }

  prove every bearer in Instrument.all {
    every name in bearer.nicknames() { listed.has(spelling(bearer, name, name)) }
  }

  prove every it in own { is_spelled_in(added, it.instrument, phrase(it.text)) }
  known = listed + added
  prove every bearer: Instrument {
    every name in bearer.nicknames() { is_spelled_in(known, bearer, name) }
  } by {
    prove Instrument.all[Int(bearer)] == bearer
    prove known.has(spelling(bearer, name, name))
  }

  known
}

pub spec fn is_spelled_in(known: [Spelling], bearer: Instrument, name: Str) -> Bool {
  any it in known { it.spells(bearer, name) }
}

pub spec fn Spelling.spells(self, bearer: Instrument, name: Str) -> Bool {
  @bearer == bearer and @phrase == name and @letters.has(name.replace(" ", ""))
}

fn spelling(bearer: Instrument, shown: Str, phrase: Str) -> Spelling {
  Spelling { bearer, shown, phrase, letters: [phrase.replace(" ", "")] }
}

fn listed_spellings(bearer: Instrument) -> List<Spelling> {
  claim every name in bearer.nicknames() { result.has(spelling(bearer, name, name)) }

  bearer.nicknames().map(name => spelling(bearer, name, name))
}

fn added_spellings(added: Nickname) -> List<Spelling> {
  claim phrase(added.text) returns _
  claim is_spelled_in(result, added.instrument, phrase(added.text))

  usual = readings(added.text).map(said => spelling(added.instrument, added.text, said.join(" ")))
  written = split(added.text).join("")
  if usual[0].letters.has(written) { return usual }

  // Millimeters are respelled, but not in the plural, so "3mm" is read as "0.3 cm" and "3mms" as
  // "3 mms". Such a nickname is looked for in both ways, and is one with either of those.
  singular = Spelling { ..usual[0], letters: usual[0].letters + [written] }
  [singular, Spelling { ..singular, phrase: phrase(plural(added.text)) }] + usual[1..]
}

// An added nickname may be typed word by word, or run together as one.
pub fn readings(nickname: Str) -> List<List<Text>> {
  said = words(nickname)
  if said.size > 1 { [said, [said.join("")]] } else { [said] }
}

// A room may ask for one or for several, so a plural is the same nickname.
pub fn are_one_nickname(one: Spelling, other: Spelling) -> Bool {
  one.letters.any(mine => other.letters.any(theirs => are_one_name(mine, theirs)))
}

// The instruments that go by any nickname in `heard`, however they spell it.
pub fn bearers_of(heard: [Spelling], known: [Spelling]) -> List<Instrument> {
  claim every one in heard {
    every other in known {
      if are_one_nickname(one, other) { result.has(other.bearer) }
    }
  }

  var bearers = List<Instrument>()
  for it in known {
    if bearers.has(it.bearer) { continue }
    if heard.any(other => are_one_nickname(other, it)) { bearers.push(it.bearer) }
  }

  bearers
}

// The nickname in `typed` that several instruments go by, if there's one.
pub fn shared_nickname(typed: Str, own: [Nickname]) -> Text? {
  (said, known) = (phrase(typed), all(own))
  for heard in known {
    if mentions(said, heard.phrase)
        and known.any(other => other.bearer != heard.bearer and are_one_nickname(heard, other)) {
      return heard.shown
    }
  }

  none
}
