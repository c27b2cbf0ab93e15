// Instruments to pick by sight: all of them, or just those that a search could mean.
import ../glossary
import ../instruments { Family, Instrument }
import ../nicknames
import ../search { Reason }
import ./drawing { Drawing }

pub view Catalog(on.pick: Instrument) {
  <div class="families">
    for family in Family.all {
      <section aria-label={heading(family)}>
        <h2>{heading(family)}</h2>
        <ul class="tiles">
          for instrument in Instrument.all.filter(it => it.family == family) {
            <Tile instrument={instrument} on.pick={on.pick(instrument)}/>
          }
        </ul>
      </section>
    }
  </div>
}

table heading(family: Family) -> Str {
  :clamps     => "Clamps"
  :scissors   => "Scissors"
  :forceps    => "Forceps"
  :retractors => "Retractors"
  :others     => "Needle holders, suction and others"
}

pub view Choice(typed: Str, options: [Instrument], reason: Reason, on.pick: Instrument) {
  <section class="choice" aria-label="Choose an instrument">
    <hgroup>
      <h2 id="answer" tabindex="-1">
        match reason {
          :shared(nickname) => "Which “{nickname}” do they mean?"
          :ambiguous => "Which one do they mean?"
          :inexact => "Nothing fits “{typed}” exactly"
        }
      </h2>
      <p>
        if reason is :shared(_) {
          "Different instruments go by that nickname. Check with the room before you open anything."
        } else {
          "Pick the instrument, and check its size."
        }
      </p>
    </hgroup>
    <ul class="tiles">
      for instrument in options {
        <Tile instrument={instrument} on.pick={on.pick(instrument)}/>
      }
    </ul>
  </section>
}

view Tile(instrument: Instrument, on.pick) {
  <li>
    <button class="plain tile" aria-label={instrument.label()} on.click={on.pick()}>
      <span class="drape"><Drawing instrument={instrument}/></span>
      <strong>{instrument.title}</strong>
      <small>{details(instrument)}</small>
    </button>
  </li>
}

// Its size and its nicknames, such as "14 cm · “snap”, “hemostat”".
pub fn details(instrument: Instrument) -> Text {
  quoted = nicknames.shown(instrument, glossary.own).map(name => "“{name}”").join(", ")
  if quoted.is_empty() { instrument.size_label() } else { "{instrument.size_label()} · {quoted}" }
}
