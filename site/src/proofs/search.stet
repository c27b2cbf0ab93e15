part of search

proof fn is_mentioned(typed: Str, nickname: Str) {
  claim if is_among(nickname, words(typed)) { mentions(phrase(typed), nickname) }

  said = words(typed)
  prove every from in 0..said.size {
    every to in from + 1..=said.size {
      " {said.join(" ")} ".contains(" {said[from..to].join(" ")} ")
    }
  } by {
    has_its_phrases(said, from, to)
  }
}

// With a space at each end, a sentence contains any run of its words.
proof fn has_its_phrases(said: [Text], from: Int, to: Int) {
  require 0 <= from < to <= said.size
  claim " {said.join(" ")} ".contains(" {said[from..to].join(" ")} ")

  joins_at(said, to)
  joins_at(said[..to], from)
  start = if from == 0 { 0 } else { said[..from].join(" ").size + 1 }
  prove appears_at(" {said.join(" ")} ", " {said[from..to].join(" ")} ", start)
}

proof fn joins_at(said: [Text], at: Int) {
  claim if 0 < at < said.size {
    said.join(" ") == "{said[..at].join(" ")} {said[at..].join(" ")}"
  }

  if 0 < at < said.size - 1 { joins_at(said[..said.size - 1], at) }
}

proof fn is_spelled(instrument: Instrument, nickname: Str, own: [Nickname]) {
  claim if spellings.all(own) returns known and goes_by(instrument, nickname, own) {
    spellings.is_spelled_in(known, instrument, nickname)
  }
}

// Mentioning one's nickname calls the other too, if it goes by the same.
proof fn is_called(
  one: Instrument,
  nickname: Str,
  other: Instrument,
  respaced: Str,
  typed: Str,
  own: [Nickname],
) {
  claim if called_by(typed, own) returns called
      and goes_by(one, nickname, own)
      and goes_by(other, respaced, own)
      and differ_at_most_by_s(nickname.replace(" ", ""), respaced.replace(" ", ""))
      and mentions(phrase(typed), nickname) {
    called.has(other)
  }

  // The search knows each one's spelling of it.
  is_spelled(one, nickname, own)
  is_spelled(other, respaced, own)
  if spellings.all(own) returns known
      and known.first_where(it => it.spells(one, nickname)) is some(heard)
      and known.first_where(it => it.spells(other, respaced)) is some(twin)
      and differ_at_most_by_s(nickname.replace(" ", ""), respaced.replace(" ", "")) {
    prove word_forms.are_one_name(nickname.replace(" ", ""), respaced.replace(" ", ""))
    prove are_one_nickname(heard, twin)
  }
}
