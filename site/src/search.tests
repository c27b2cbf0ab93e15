import text_search
import unicode
import ./spellings { shared_nickname }
import ./terms { is_match, measures }

test "a name finds its instrument, however it's typed" {
  expect look_up(each("kocher", "  KOCHER clamp ", "koch", "clamps kocher"), [])
    == :certain(:kocher)
  expect look_up(each("pean", "Rochester Péan"), []) == :certain(:pean)
}

test "every instrument is found first by its own label" {
  for instrument in Instrument.all {
    expect look_up(instrument.label(), []) == :certain(instrument)
  }
}

test "a nickname that only one instrument has finds it" {
  expect look_up("mosquito", []) == :certain(:mosquito)
  expect look_up("Rat-tooth", []) == :certain(:toothed)
  expect look_up("towel clips", []) == :certain(:backhaus)
}

test "a size finds all that have it, and narrows a name" {
  expect look_up(each("14 cm", "14cm", "14", "14.0"), [])
    == :choice([:crile, :weitlaner], :ambiguous)
  expect look_up("metzenbaum 23", []) == :certain(:long_metzenbaum)
  expect look_up("12 cm", []) == :certain(:adson)
  expect look_up("clamp 12,5", []) == :certain(:mosquito)
}

test "every shared nickname prompts a choice of all that share it" {
  for instrument in Instrument.all {
    for name in instrument.nicknames() {
      bearers = Instrument.all.filter(other => other.nicknames().has(name))
      if bearers.size == 1 { continue }
      for typed in [
        name,
        "{name}s",
        "a {name.upper_ascii()}!",
        "{name} {instrument.size_label()}",
      ] {
        expect look_up(typed, []) is :choice(options, _) and bearers.all(it => options.has(it))
        expect shared_nickname(typed, []) == name
      }
    }
  }
}

// These are written out by hand, so that they don't depend on how the code reads the catalog.
const shared_nicknames: List<(Text, List<Instrument>)> = [
  ("snap", [:mosquito, :crile, :kelly]),
  ("hemostat", [:crile, :kelly]),
  ("right angle", [:mixter, :langenbeck]),
  ("heavies", [:mayo_straight, :mayo_curved]),
  ("metz", [:metzenbaum, :long_metzenbaum]),
  ("pickups", [:adson, :debakey, :toothed]),
  ("rake", [:senn, :volkmann]),
  ("driver", [:mayo_hegar, :webster]),
  ("sucker", [:yankauer, :frazier]),
]

const shared_spellings: List<(Text, List<Instrument>)> =
  shared_nicknames + [("pick ups", [:adson, :debakey, :toothed])]

test "a shared nickname offers just those that go by it, and no nickname is left off the list" {
  for (name, bearers) in shared_spellings {
    expect look_up(name, []) is :choice(options, :shared(_)) and options == bearers
  }

  for name in Instrument.all.flat_map(it => it.nicknames()) {
    expect (look_up(name, []) is :certain(_)) != shared_nicknames.any(it => it.0 == name)
  }
}

test "a shared nickname prompts a choice beside the full name of any instrument" {
  (name, bearers) = shared_spellings[each(0..shared_spellings.size)]
  for instrument in Instrument.all {
    for typed in ["{instrument.label()} {name}", "{name}, {instrument.title}"] {
      expect look_up(typed, []) is :choice(options, _) and bearers.all(it => options.has(it))
    }
  }
}

type Gap = Int where 0 <= it < gaps.size
const gaps: List<Text> = [" ", "  ", "-", "\t", ", ", "/", "’", "\u{a0}", "…", "(", "."]

test "a shared nickname prompts a choice amid any text, in any case and with any punctuation" (
  pick: u8,
  around: (Text, Text),
  between: [Gap; 3],
  capitals: [Bool; 12],
  is_plural: Bool,
) {
  (name, bearers) = shared_spellings[Int(pick) % shared_spellings.size]
  var typed = "{around.0}{gaps[between[0]]}"
  for at, letter in name.chars.list() {
    plain = if letter == ' ' { gaps[between[1]] } else { "{letter}" }
    typed.add(if capitals[at] { plain.upper_ascii() } else { plain })
  }

  typed.add("{if is_plural { "s" } else { "" }}{gaps[between[2]]}{around.1}")
  expect look_up(typed, []) is :choice(options, _) and bearers.all(it => options.has(it))
}

test "a size can touch a shared nickname, and an accent doesn't hide it" {
  expect look_up(each("snap16", "16snap", "Snáp 16cm"), [])
    == :choice([:kelly, :mosquito, :crile], :shared("snap"))
}

test "a size puts one bearer of a nickname first, but doesn't choose it" {
  expect look_up("snap 16 cm", []) == :choice([:kelly, :mosquito, :crile], :shared("snap"))
}

test "half a shared nickname doesn't choose either" {
  expect look_up("right an", []) == :choice([:mixter, :langenbeck], :ambiguous)
  expect look_up("sna 16", []) == :choice([:kelly, :mosquito, :crile], :ambiguous)
}

test "a nickname with the wrong size is only suggested" {
  expect look_up("mosquito 20 cm", []) == :choice([:mosquito], :inexact)
  expect shared_nickname("mosquito 20 cm", []) is none
}

test "nothing is found for nothing, or for what isn't stocked" {
  expect look_up(each("", "  ", "?!", "spoon", "kocher 99"), []) == :unknown
}

test "any text can be looked up" (typed: Text) {
  expect (look_up(typed, []) is :unknown) == candidates(typed, []).is_empty()
}

test "a size is never taken for a different one" {
  (typed, answer) = each(
    ("12½ cm", Answer.choice([:mosquito, :scalpel], :ambiguous)),
    ("11 ½", Answer.certain(:iris)),
    ("11\"", Answer.unknown),
    ("#11", Answer.unknown),
    ("3 cm", Answer.unknown),
    ("鉗子 23", Answer.unknown),
  )
  expect look_up(typed, []) == answer
}

test "a handle is found by its number, and quotation marks aren't inches" {
  expect look_up(each("#3", "no. 3", "scalpel 3", "knife #3 12.5cm"), []) == :certain(:scalpel)
  expect look_up(each("\"kocher 18\"", "“kocher 18”"), []) == :certain(:kocher)
}

test "a length finds just the instruments that are that long, however it's written" {
  millimeters = each(1..=64) * 5
  whole = millimeters / 10
  spellings: List<Text> = if millimeters % 10 == 0 {
    ["{whole}", "{whole}.0"]
  } else {
    ["{whole}.5", "{whole},50", "{whole}½", "{whole} ½"]
  }

  for number in spellings {
    for typed in ["{number} cm", "{number}CM"] {
      expect candidates(typed, []) == Instrument.all.filter(it => it.millimeters == millimeters)
    }
  }
}

test "a number that's marked as something else isn't taken for centimeters" {
  number = Instrument.all[each(0..Instrument.all.size)].centimeters()
  for mark in ["\"", "”", "\u{2033}", "''", " \"", " inches", " mm", "¼", "¾ cm"] {
    expect look_up("{number}{mark}", []) == :unknown
  }

  for mark in ["#", "# ", "\u{2116}"] { expect look_up("{mark}{number}", []) == :unknown }
}

test "a word in any script counts, though no instrument has it" (letter: Char, named: Instrument) {
  is_foreign = text_search.fold("{letter}").chars.any(it => it > 'z' and unicode.is_letter(it))
  if is_foreign {
    expect look_up("{letter} {named.label()}", []) is not :certain(_)
  }
}

test "any word of a nickname finds those that go by it" {
  (typed, answer) = each(
    ("angle", Answer.choice([:mixter, :potts, :langenbeck], :ambiguous)),
    ("curve", Answer.choice([:pean, :mayo_curved], :ambiguous)),
    ("clip", Answer.certain(:backhaus)),
    ("pickup 20 cm", Answer.choice([:debakey, :adson, :toothed], :ambiguous)),
  )
  expect look_up(typed, []) == answer
}

test "any piece of a shared nickname prompts a choice, even beside one bearer's name or size" {
  (name, bearers) = shared_nicknames[each(0..shared_nicknames.size)]
  for word in name.words() {
    for length in 3..=word.size {
      for bearer in bearers {
        // "met" is as much the start of a name as of a nickname.
        if bearer.title.lower_ascii().contains(word[..length]) { continue }
        for rest in [bearer.title, bearer.size_label()[..]] {
          expect look_up("{word[..length]} {rest}", []) is :choice(options, _)
            and bearers.all(it => options.has(it))
        }
      }
    }
  }
}

test "everyday spellings find what's in stock" {
  (typed, answer) = each(
    ("Kelly forceps", Answer.certain(:kelly)),
    ("mosquito forceps", Answer.certain(:mosquito)),
    ("Metzenbaum 230 mm", Answer.certain(:long_metzenbaum)),
    ("snap forceps", Answer.choice([:mosquito, :crile, :kelly], :shared("snap"))),
    ("pick-ups", Answer.choice([:adson, :debakey, :toothed], :shared("pickups"))),
    ("pick ups 200 mm", Answer.choice([:debakey, :adson, :toothed], :shared("pickups"))),
    ("140 mm", Answer.choice([:crile, :weitlaner], :ambiguous)),
    ("Deaver forceps", Answer.unknown),
    ("14 mm", Answer.unknown),
  )
  expect look_up(typed, []) == answer
}

test "any length in millimeters finds just the instruments that are that long" {
  millimeters = each(0..=320)
  for typed in ["{millimeters} mm", "{millimeters}MM", "{millimeters},0 mm"] {
    expect candidates(typed, []) == Instrument.all.filter(it => it.millimeters == millimeters)
  }
}

test "a size means the same in millimeters, beside any name or nickname" {
  instrument = Instrument.all[each(0..Instrument.all.size)]
  for name in instrument.nicknames() + [instrument.title] {
    expect look_up("{name} {instrument.millimeters} mm", [])
      == look_up("{name} {instrument.size_label()}", [])
  }
}

test "a clamp is forceps beside any word of its name or nickname, and nothing else becomes so" {
  instrument = Instrument.all[each(0..Instrument.all.size)]
  for word in "{instrument.title} {instrument.called}".words() {
    for typed in ["{word} forceps", "Forceps, {word}, {instrument.size_label()}"] {
      expect fits_every_word(instrument, typed, []) == (instrument.family is :clamps | :forceps)
    }
  }
}

test "forceps finds no more clamps by itself, or beside just a size" {
  expect look_up("forceps", []) == :choice([:foerster, :adson, :debakey, :toothed], :ambiguous)
  expect look_up(each("forceps 16 cm", "160 mm forceps"), []) == :certain(:toothed)
  expect look_up("forceps 14 cm", []) == :unknown
}

test "a shared nickname prompts a choice beside forceps, and beside a size in millimeters" {
  (name, bearers) = shared_spellings[each(0..shared_spellings.size)]
  for bearer in bearers {
    for rest in ["forceps", "{bearer.millimeters}mm", "forceps {bearer.millimeters} mm"] {
      expect look_up("{name} {rest}", []) is :choice(options, _)
        and bearers.all(it => options.has(it))
    }
  }
}

fn given(pairs: [(Instrument, Text)]) -> List<Nickname> {
  pairs.map(((instrument, text)) => Nickname { instrument, text })
}

test "an added nickname is found in every way that the catalog's wheaty is" {
  own = given([(:weitlaner, "Crícket!")])
  form =
    each("*", "*S", "“*”", "* 14 cm", "140mm *", "* 16 cm", "* retractor", "* forceps", "the *")
  (added, listed) = each(("cricket", "wheaty"), ("CRICK", "WHEAT"))
  expect look_up(form.replace("*", added), own) == look_up(form.replace("*", listed), [])
}

test "an added nickname is found by its words, in any order or run together" {
  own = given([(:kocher, "gator"), (:deaver, "Whale-Tail"), (:allis, "Bob's #2, 6\" pick up")])
  (typed, answer) = each(
    ("gator forceps", Answer.certain(:kocher)),
    ("gator 16 cm", Answer.choice([:kocher], :inexact)),
    ("whale tails", Answer.certain(:deaver)),
    ("tail 30 cm", Answer.certain(:deaver)),
    ("WhaleTail", Answer.certain(:deaver)),
    ("bobs", Answer.certain(:allis)),
    ("gator whale tail", Answer.choice([:kocher, :deaver], :inexact)),
  )
  expect look_up(typed, own) == answer
  expect look_up(typed, []) == :unknown
}

test "an added nickname that another instrument has prompts a choice, in any spelling or piece" {
  (second, piece) = each(("whale tail", "tail"), ("WHALETAIL", "whalet"))
  own = given([(:kocher, "Whale-Tail"), (:deaver, second)])
  expect look_up("tail 18 cm", own) == :choice([:kocher, :deaver], :ambiguous)
  for word in ["whale tail", "whaletails", "whal", piece] {
    for rest in ["", "18 cm", "300 mm", "Deaver", "Kocher forceps"] {
      expect look_up("{word} {rest}", own) is :choice(options, _)
        and options.sorted_by(it => Int(it)) == [:kocher, :deaver]
    }
  }
}

test "an added nickname that's the page's own for another instrument prompts a choice" {
  (added, typed, options, heading): (Text, Text, List<Instrument>, Text) = each(
    ("Wheaty!", "wheaty 14 cm", [Instrument.weitlaner, :kocher], "wheaty"),
    ("Pick-Ups", "pickups 18 cm", [Instrument.kocher, :adson, :debakey, :toothed], "pickups"),
    ("CatPaw", "catpaw", [Instrument.kocher, :senn], "CatPaw"),
    ("CatPaw", "cat paw", [Instrument.senn, :kocher], "cat paw"),
  )
  own = given([(:kocher, added)])
  expect look_up(typed, own) == :choice(options, :shared(heading))
}

// The text cut short at each place after its first letter, and whole.
fn cuts_of(text: Str) -> List<Text> {
  var start = "", cuts = List<Text>()
  for letter in text.chars {
    start.push_char(letter)
    if start.bytes.any(it => it is 'a'..='z' | 'A'..='Z') { cuts.push(start) }
  }

  cuts
}

// A size that follows "#" is read as a handle's number.
fn would_number(said: Str) -> Bool { words(said).last() == "no" }

fn expect_always_asked(singular: Str, bearers: [Instrument], own: [Nickname]) {
  for rest in [Text("")] + bearers.map(it => it.size_label()) {
    for said in cuts_of("{singular}s") {
      if would_number(said) and rest != "" { continue }
      expect look_up("{said} {rest}", own) is :choice(options, _)
        and bearers.all(it => options.has(it))
    }

    // The singular is only cut short if each has the plural.
    for said in own.map(it => it.text) + ["{singular}s"] {
      expect shared_nickname("{said} {rest}", own) is not none
    }
  }
}

test "a nickname that any two share, as a singular or a plural, always prompts a choice" (
  one: Instrument,
  other: Instrument,
  are_plural: [Bool; 2],
  pick: u8,
) {
  if one == other { return }
  singulars: List<Text> = ["zip", "Quill-Tail", "zass", "q2"]
  singular = singulars[Int(pick) % singulars.size]
  texts = are_plural.map(is_plural => if is_plural { "{singular}s" } else { singular })
  expect_always_asked(singular, [one, other], given([(one, texts[0]), (other, texts[1])]))
}

test "the singular or plural of one of the page's own is shared with all that have it" {
  bearer = Instrument.all[each(0..Instrument.all.size)]
  for name in bearer.nicknames() {
    added = name.strip_suffix("s") else "{name}s"
    own = given([(:allis, added)])
    for typed in [name, added] {
      for size in [bearer.size_label(), "15 cm"] {
        expect look_up("{typed} {size}", own) is :choice(options, _)
          and options.has(bearer)
          and options.has(:allis)
        expect shared_nickname("{typed} {size}", own) is not none
      }
    }
  }
}

test "one instrument's singular and plural aren't shared, and nor are two that differ by more" {
  own = given([(:kocher, "gator"), (:kocher, "gators"), (:allis, "zo"), (:deaver, "zoss")])
  expect look_up(each("gator", "gators 18 cm"), own) == :certain(:kocher)
  expect look_up("zoss", own) == :certain(:deaver)
  expect shared_nickname(each("gators", "zo", "zoss"), own) is none
}

test "a nickname isn't shared by being spelled twice for one instrument" {
  own = given([(:senn, "catpaw")])
  expect look_up(each("catpaw", "cat paw"), own) == :certain(:senn)
  expect shared_nickname("catpaw", own) is none
}

test "an added nickname that's another instrument's name prompts a choice" {
  own = given([(:kocher, "Kelly")])
  expect look_up("kelly", own) == :choice([:kelly, :kocher], :ambiguous)
  expect look_up("Kelly clamp, 16 cm", own) == :choice([:kelly, :kocher], :ambiguous)
}

test "a number in an added nickname isn't taken for a length" {
  own = given([(:kocher, "big 16"), (:kocher, "cm marks")])
  expect look_up("big 16", own) == :certain(:kocher)
  expect look_up("16 cm", own) == look_up("16 cm", [])
}

// These are the words and marks that the search treats specially, and some that it doesn't.
const pieces: List<Text> = [
  "gator", "Snap", "kelly", "clamp", "forceps", "pick", "ups", "no", "cm", "mm", "s", "16", "12,5",
  "½", "#", "\"", "'", "-", " ", " ", "é", "鉗",
]

fn spell(picks: [u8]) -> Text {
  picks[..min(picks.size, 5)].map(pick => pieces[Int(pick) % pieces.size]).join("")
}

test "each nickname that's accepted finds its instrument, and none hides what the catalog finds" (
  tries: List<(Instrument, List<u8>)>,
  asked: List<u8>,
) {
  var own = nicknames.Nicknames()
  for (instrument, picks) in tries[..min(tries.size, 8)] {
    own.add(instrument, spell(picks)) catch _ { continue }
  }

  for nickname in own.added {
    expect fits_every_word(nickname.instrument, nickname.text, own.added)
    expect candidates(nickname.text, own.added).has(nickname.instrument)
  }

  expect candidates(spell(asked), []).all(it => candidates(spell(asked), own.added).has(it))
}

// With these, a nickname has numbers, units and marks next to each other more often than not.
const number_pieces: List<Text> = [
  "3", "125", "1,5", "½", "mm", "mm", "cm", "Hg", "s", " ", " ", "#", "\"", ".",
]

// Nothing of the page's own has a word that begins with this one's first.
fn numbered(picks: [u8]) -> Text {
  rest = picks[..min(picks.size, 5)].map(pick => number_pieces[Int(pick) % number_pieces.size])
  "Zq{rest.join("")}"
}

fn is_accepted(text: Str) -> Bool {
  var own = nicknames.Nicknames()
  own.add(:allis, text) catch _ { return false }
  true
}

test "any nickname goes straight to its instrument cut short or in the plural, even beside its size" (
  bearer: Instrument,
  picks: List<u8>,
) {
  text = numbered(picks).trim()
  if not is_accepted(text) { return }
  own = given([(bearer, text)])
  for said in cuts_of("{text}s") {
    size = bearer.size_label()
    for typed in [said, "{size} {said}"] { expect look_up(typed, own) == :certain(bearer) }
    if not would_number(said) { expect look_up("{said} {size}", own) == :certain(bearer) }
    expect look_up("{said} 99 cm", own) is not :certain(_)
  }

  expect look_up("{text}s 99 cm", own) == :choice([bearer], :inexact)
}

test "any nickname fits its instrument cut short or in the plural, however it begins" (
  bearer: Instrument,
  picks: List<u8>,
) {
  text = spell(picks).trim()
  if not is_accepted(text) { return }
  for said in cuts_of("{text}s") {
    expect fits_every_word(bearer, said, given([(bearer, text)]))
  }
}

test "a nickname with numbers that's shared, as a singular or a plural, always prompts a choice" (
  picks: List<u8>,
  is_plural: Bool,
) {
  text = numbered(picks).trim()
  if not is_accepted("{text}s") { return }
  own = given([(:kocher, text), (:allis, if is_plural { "{text}s" } else { text })])
  expect_always_asked(text, [:kocher, :allis], own)
}

test "a shared nickname that begins with millimeters always prompts a choice" {
  (text, other) = each(("5mm", "5mms"), ("5mmHg", "5mmHg"))
  expect_always_asked(text, [:kocher, :allis], given([(:kocher, text), (:allis, other)]))
}

test "a nickname that's shared in millimeters and in centimeters prompts a choice" {
  own = given([(:kocher, "Zq 3mm"), (:allis, "Zq 0.3cm")])
  for said in cuts_of(each("Zq 3mms", "Zq 0.3cms")) {
    expect look_up(said, own) is :choice(options, _) and options.size == 2
  }

  expect look_up(each("Zq 3m 18 cm", "Zq 3mms 18 cm", "Zq 3mms 15 cm"), own) is :choice([_, _], _)
}

test "a letter of your nickname isn't taken for a shared one, but a piece that could be still asks" {
  own = given([
    (:kelly, "K2"), (:kelly, "K2s"), (:kelly, "S4"), (:kelly, "snail"), (:kelly, "baby snap"),
  ])
  expect look_up(each("K2s", "K2s 16 cm", "S4", "S4s"), own) == :certain(:kelly)
  expect look_up(each("sna 16", "baby sna", "baby snap", "K2 sna", "K2s snap"), own)
    is :choice([:kelly, :mosquito, :crile], _)
  expect look_up("s16", given([(:kelly, "s16")])) == look_up("s16", [])
}

test "a number that's cut from a nickname isn't taken for a size, or found by itself" {
  own = given([(:frazier, "Fukushima 3mm"), (:kocher, "Zq 165"), (:kocher, "mm marks")])
  for typed in ["Fukushima 3 cm", "Fukushima #3", "Fukushima 4", "Zq 16 cm"] {
    expect look_up(typed, own) is not :certain(_)
  }

  for typed in ["3", "16", "3 cm", "16 cm", "18 mm"] {
    expect look_up(typed, own) == look_up(typed, [])
  }
}

test "a nickname of any characters is certain of its instrument, unless another fits" (text: Text) {
  var own = nicknames.Nicknames()
  own.add(:freer, "zq{text}") catch _ { return }
  found = look_up("zq{text}", own.added)
  expect found == :certain(:freer)
    or (found is :choice(options, _) and options.size > 1 and options[0] == :freer)
}

// A plain model of the search that knows only the catalog's nicknames. It gives the answer, and the
// shared nickname that was typed, if any. It shares only `terms` with the code that it checks.
fn catalog_answer(typed: Str) -> (Answer, Text?) {
  fitting = Instrument.all.filter(it => fits_catalog(it, typed))
  leaning = fitting.filter(it => not are_catalog_terms(typed, it.label()))
  others = Instrument.all.filter(instrument => {
    not fitting.has(instrument) and instrument.nicknames().any(name => {
      says_whole(typed, name)
        or says_the_start(typed, name)
        or (has_a_word_of(typed, name) and leaning.any(it => it.nicknames().has(name)))
    })
  })

  spoken = Instrument.all.flat_map(it => it.nicknames()).filter(name => says_whole(typed, name))
  shared = spoken.first_where(name => spoken.count(other => other == name) > 1)
  reason: Reason = match shared {
    some(name) => :shared(name)
    none => if fitting.is_empty() { :inexact } else { :ambiguous }
  }

  match (fitting.size, others.size) {
    (0, 0) => (:unknown, shared)
    (1, 0) => (:certain(fitting[0]), shared)
    else => (:choice(fitting + others, reason), shared)
  }
}

fn fits_catalog(instrument: Instrument, typed: Str) -> Bool {
  is_forceps =
    instrument.family == :clamps and has_a_word_of(typed, "{instrument.title} {instrument.called}")
  are_catalog_terms(
    typed,
    "{instrument.label()} {instrument.called} {if is_forceps { "forceps" } else { "" }}",
  )
}

fn says_whole(typed: Str, name: Str) -> Bool {
  sentence = " {words(typed).join(" ")} "
  sentence.contains(" {name} ") or sentence.contains(" {name}s ")
}

fn says_the_start(typed: Str, name: Str) -> Bool {
  not words(typed).is_empty() and name.starts_with(words(typed).join(" "))
}

fn has_a_word_of(typed: Str, text: Str) -> Bool {
  words(typed).any(word => words(text).any(term => is_match(word, term)))
}

fn are_catalog_terms(typed: Str, text: Str) -> Bool {
  not words(typed).is_empty()
    and words(typed).all(word => words(text).any(term => is_match(word, term)))
    and measures(words(typed)).all(measure => measures(words(text)).has(measure))
}

// Its names whole, run together, word by word, cut short and in the plural.
fn ways_to_say(instrument: Instrument) -> List<Text> {
  (instrument.nicknames() + [instrument.title]).flat_map(name => {
    [name, name.replace(" ", "")]
      + words(name).flat_map(word => [word, word.first_bytes(2), "{word}s"])
  })
}

test "with no nickname added, each way to say an instrument gets the plain model's answer" {
  set_time_limit(120s)
  instrument = Instrument.all[each(0..Instrument.all.size)]
  for said in Set.of(ways_to_say(instrument)) {
    for typed in [said, "{said} {instrument.size_label()}", "{said} forceps"] {
      expect (look_up(typed, []), shared_nickname(typed, [])) == catalog_answer(typed)
    }
  }
}

test "with no nickname added, a mix of names and other text gets the plain model's answer" (
  names: [(Instrument, u8); 2],
  rest: List<u8>,
) {
  said = names.map(((it, pick)) => ways_to_say(it)[Int(pick) % ways_to_say(it).size])
  for typed in [said.join(" "), "{said[0]} {spell(rest)}", spell(rest)] {
    expect (look_up(typed, []), shared_nickname(typed, [])) == catalog_answer(typed)
  }
}
