// Instruments to pick by sight: all of them, or just those that a search could mean.
import ../glossary
import ../instruments { Family, Instrument }
import ../nicknames
import ../search
import ../spellings
import ./drawing { Drawing }

pub view Catalog(on.pick: Instrument) {
  <div class="families">
    for family in Family.all {
      <section aria-label={heading(family)}>
        <h2>{heading(family)}</h2>
        <ul class="tiles">
          for instrument in Instrument.all.filter(it => it.family == family) {
            <Tile instrument={instrument} on.pick={on.pick(instrument)}/>
          }
        </ul>
      </section>
    }
  </div>
}

table heading(family: Family) -> Str {
  :clamps     => "Clamps"
  :scissors   => "Scissors"
  :forceps    => "Forceps"
  :retractors => "Retractors"
  :others     => "Needle holders, suction and others"
}

pub view Choice(typed: Str, options: [Instrument], on.pick: Instrument) {
  <section class="choice" aria-label="Choose an instrument">
    <hgroup>
      <h2 id="answer" tabindex="-1">
        if spellings.shared_nickname(typed, glossary.own) is some(nickname) {
          "Which “{nickname}” do they mean?"
        } else if options.any(it => search.fits_every_word(it, typed, glossary.own)) {
          "Which one do they mean?"
        } else {
          "Nothing fits “{typed}” exactly"
        }
      </h2>
      <p>
        if spellings.shared_nickname(typed, glossary.own) is not none {
          "Different instruments go by that nickname. Check with the room before you open anything."
        } else {
          "Pick the instrument, and check its size."
        }
      </p>
    </hgroup>
    <ul class="tiles">
      for instrument in options {
        <Tile instrument={instrument} on.pick={on.pick(instrument)}/>
      }
    </ul>
  </section>
}

view Tile(instrument: Instrument, on.pick) {
  <li>
    <button class="plain tile" aria-label={instrument.label()} on.click={on.pick()}>
      <span class="drape"><Drawing instrument={instrument}/></span>
      <strong>{instrument.title}</strong>
      <small>{details(instrument)}</small>
    </button>
  </li>
}

// Its size and its nicknames, such as "14 cm · “snap”, “hemostat”".
pub fn details(instrument: Instrument) -> Text {
  quoted = nicknames.shown(instrument, glossary.own).map(name => "“{name}”").join(", ")
  if quoted.is_empty() { instrument.size_label() } else { "{instrument.size_label()} · {quoted}" }
}
