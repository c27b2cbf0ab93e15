// A name may be typed whole, cut short or in the plural. This is where each of those is decided.

// A plural is only an added "s".
const plural_ending = "s"

pub fn plural(name: Str) -> Text { "{name}{plural_ending}" }

// `said` is the name whole, cut short or in the plural, which are all starts of its plural.
pub fn is_form_of(said: Str, name: Str) -> Bool {
  not said.is_empty() and plural(name).starts_with(said)
}

// Some of the words of `sentence` in a row are the whole name, or its plural.
pub fn mentions(sentence: Str, name: Str) -> Bool {
  spaced = " {sentence} "
  spaced.contains(" {name} ") or spaced.contains(" {plural(name)} ")
}

// The two are the same, or one is the other's plural.
pub fn are_one_name(one: Str, other: Str) -> Bool {
  one == other
    or one.strip_suffix(plural_ending) == other
    or other.strip_suffix(plural_ending) == one
}

// Each run of two or more words in `said` that's `whole`, or is that cut short after a letter. One
// without a letter is left out, since it could be a size.
pub fn cuts_among(said: [Text], whole: [Text]) -> List<List<Text>> {
  name = whole.join(" ")
  var found = List<List<Text>>()
  for from in 0..said.size {
    for to in from + 2..=said.size {
      start = said[from..to].join(" ")
      if not name.starts_with(start) { break }
      if start.bytes.any(it => it is 'a'..='z') { found.push(said[from..to]) }
    }
  }

  found
}

expect is_form_of(each("c", "clam", "clamp", "clamps"), "clamp")
expect not is_form_of(each("", "lamp", "clampss", "clampes"), "clamp")
expect mentions(each("rat tooth", "two rat tooths please"), "rat tooth")
expect not mentions(each("rat too", "brat tooth", "tooth rat"), "rat tooth")
expect are_one_name("zos", each("zo", "zos", "zoss")) and not are_one_name("zo", "zoss")
expect cuts_among(["a", "3", "5", "m"], ["3", "5", "mms"]) == [["3", "5", "m"]]
