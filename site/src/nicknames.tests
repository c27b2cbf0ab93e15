fn with_kocher_as(texts: [Text]) -> Nicknames {
  var own = Nicknames()
  for text in texts { own.add(:kocher, text) }
  own
}

// Why it's refused, if it is. A refusal has to change nothing.
fn refusal_of(own: Nicknames, instrument: Instrument, typed: Str) -> Refusal? {
  var after = copy own
  after.add(instrument, typed) catch refusal {
    expect after == own
    return refusal
  }

  none
}

test "a nickname is kept as it was typed, but trimmed, and comes after the page's own" {
  own = with_kocher_as(["  Whale-Tail ", "\u{a0}GÁTOR!\t"])
  expect shown(:kocher, own.added) == ["ochsner", "Whale-Tail", "GÁTOR!"]
  expect shown(:deaver, own.added) == ["question mark"]
}

test "a nickname has 2 to 24 characters, however many bytes, and a letter from a to z" {
  (typed, refusal): (Text, Refusal?) = each(
    ("", some(Refusal.too_short)),
    ("   ", some(Refusal.too_short)),
    (" g ", some(Refusal.too_short)),
    ("e\u{301}", some(Refusal.too_short)),
    ("g2", none),
    ("GG", none),
    (" {"w".repeat(24)} ", none),
    ("w{"é".repeat(23)}", none),
    ("e\u{301}".repeat(24), none),
    ("w".repeat(25), some(Refusal.too_long)),
    ("18", some(Refusal.no_letter)),
    ("?!", some(Refusal.no_letter)),
    ("鉗子", some(Refusal.no_letter)),
  )
  expect refusal_of(Nicknames(), :kocher, typed) == refusal
}

test "one that it has already is refused, whatever its capitals, accents and punctuation" {
  (typed, known) = each(
    ("Gator!", "gator"),
    ("gátor", "gator"),
    ("ga-tor", "gator"),
    ("#gator", "gator"),
    ("OCHSNER", "ochsner"),
    ("O.C.H.S.N.E.R.", "ochsner"),
    ("whale  tail", "Whale-Tail"),
    ("whaletail", "Whale-Tail"),
  )
  own = with_kocher_as(["gator", "Whale-Tail"])
  expect refusal_of(own, :kocher, typed) == :known(known)
  expect refusal_of(own, :deaver, typed) is none
}

test "one that differs by more than that is accepted" {
  typed = each("gators", "gator 2", "big gator", "ga tor")
  expect refusal_of(with_kocher_as(["gator"]), :kocher, typed) is none
}

test "each instrument can have five, and removing one makes room" {
  var own = with_kocher_as(["gator", "lobster", "nipper", "duckbill", "penguin"])
  expect refusal_of(own, :kocher, "toothy") == :too_many
  own.add(:deaver, "nipper")
  own.remove(Nickname { instrument: :kocher, text: "nipper" })
  own.add(:kocher, "toothy")
  expect given_to(:kocher, own.added) == ["gator", "lobster", "duckbill", "penguin", "toothy"]
  expect given_to(:deaver, own.added) == ["nipper"]
}

test "the page's own can't be removed" {
  var own = with_kocher_as(["gator"])
  own.remove(Nickname { instrument: :kocher, text: "ochsner" })
  expect shown(:kocher, own.added) == ["ochsner", "gator"]
}

test "whatever is accepted is read back from a save" (tries: List<(Instrument, Text)>) {
  var own = Nicknames()
  for (instrument, typed) in tries {
    if refusal_of(own, instrument, typed) is none { own.add(instrument, typed) }
  }

  expect json.try_decode<Nicknames>(json.encode(own)) == own
}

test "a save that breaks the limits can't be read" {
  five: List<Text> = ["gator", "lobster", "nipper", "duckbill", "penguin"]
  texts: List<Text> = each(five, five + ["toothy"], ["g"], ["18"], ["gator", "gator"])
  entries = texts.map(text => "\{\"instrument\":\"kocher\",\"text\":\"{text}\"}")
  saved = json.try_decode<Nicknames>("\{\"added\":[{entries.join(",")}]}")
  expect (saved is not none) == (texts == five)
}
