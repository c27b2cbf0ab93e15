// Splits text into the words and numbers that a search compares, and finds them in a name.
import text_search
import unicode
import ./word_forms { is_form_of, plural }

pub fn words(text: Str) -> List<Text> { as_in_catalog(split(text)) }

pub fn phrase(text: Str) -> Text { words(text).join(" ") }

// The ways in which several typed words are a name cut short or in the plural. They're compared as
// they're written, and only then respelled, since "3m" begins "3mm" but not "0.3 cm".
pub fn cut_readings(typed: Str, name: Str) -> List<List<Text>> {
  word_forms.cuts_among(split(typed), split(plural(name))).map(cut => as_in_catalog(cut))
}

// Splits text into words and numbers, without case, accents or punctuation. So "Péan,12,5cm" is
// "pean", "12.5" and "cm". Whatever could change the meaning is kept, even if nothing matches it,
// or the search would be sure of an answer to the rest.
pub fn split(text: Str) -> List<Text> {
  letters = text_search.fold(text).replace(" ½", "½").replace("½", ".5").chars.list()
  var spaced = ""
  for at, letter in letters {
    follows_digit = at > 0 and letters[at - 1].is_digit()
    precedes_digit = letters.get(at + 1) is some(next) and next.is_digit()
    if letter is '.' | ',' and follows_digit and precedes_digit {
      spaced.add(".")
    } else if letter.is_digit() {
      spaced.push_char(letter)
    } else if letter is 'a'..='z' {
      if follows_digit { spaced.add(" ") }
      spaced.push_char(letter)
      if precedes_digit { spaced.add(" ") }
    } else if letter is '#' | '№' {
      spaced.add(" no ")
    } else if is_inch_mark(letter, letters[..at]) {
      spaced.add(" inches ")
    } else if unicode.is_word_char(letter) or unicode.category(letter) == :other_number {
      spaced.add(" {letter} ")
    } else {
      spaced.add(" ")
    }
  }

  spaced.words().list().map(word => Text(word))
}

// A quotation mark that follows a number, and has no earlier one to close.
fn is_inch_mark(mark: Char, before: [Char]) -> Bool {
  mark is '"' | '\''
    and not before.has(mark)
    and before.last_where(it => it != ' ') is some(last)
    and last.is_digit()
}

// Respells "pick ups" as "pickups", and "140 mm" as "14 cm".
fn as_in_catalog(said: [Text]) -> List<Text> {
  var respelled = List<Text>()
  for word in said {
    if respelled.last() == "pick" and is_match(word, "ups") {
      respelled[respelled.size - 1].add(word)
    } else if word == "mm" and respelled.last()?.to_float() is some(millimeters) {
      respelled[respelled.size - 1] = "{millimeters / 10.0}"
      respelled.push("cm")
    } else {
      respelled.push(word)
    }
  }

  respelled
}

// The names are kept apart, so that the end of one and the start of the next don't make a size.
pub fn are_all_in(typed: [Text], names: [List<Text>]) -> Bool {
  not typed.is_empty()
    and typed.all(word => is_in(word, names))
    and measures(typed).all(measure => names.any(terms => measures(terms).has(measure)))
}

pub fn is_in(word: Str, names: [List<Text>]) -> Bool {
  names.any(terms => terms.any(term => is_match(word, term)))
}

// A word may be cut short or be a plural, but a number has to be whole, or 12 would find 12.5.
pub fn is_match(word: Str, term: Str) -> Bool {
  if word.to_float() is some(number) { return term.to_float() == number }
  is_form_of(word, term)
}

// A number that says what it is. Handle no. 3 isn't 3 cm long.
pub type Measure = length(F64) | model(F64)

pub fn measures(said: [Text]) -> List<Measure> {
  var found = List<Measure>()
  for at, word in said {
    number = word.to_float() else continue
    if said.get(at + 1) == "cm" { found.push(:length(number)) }
    if at > 0 and said[at - 1] == "no" { found.push(:model(number)) }
  }

  found
}

expect words(" Péan,12,5cm ") == ["pean", "12.5", "cm"]
expect words("no.3 kelly16") == ["no", "3", "kelly", "16"]
