// Everything that's in a tray, laid out as it would be on opening.
import ../instruments { Instrument }
import ../kits { Kit, Line }
import ./drawing { Drawing }

pub view Contents(kit: Kit, wanted: Instrument) {
  <ul class="drape laid-out">
    for line in kit.contents() key line.instrument {
      <li aria-label={summary(line)} data-tip={summary(line)}>
        for index in 0..line.count {
          <span class="piece" class.wanted={line.instrument == wanted and index == line.count - 1}>
            <Drawing instrument={line.instrument} stands={true}/>
          </span>
        }
      </li>
    }
  </ul>
  <details>
    <summary>"Count sheet"</summary>
    <ul class="sheet">
      for line in kit.contents() key line.instrument { <li>{summary(line)}</li> }
    </ul>
  </details>
}

fn summary(line: Line) -> Text { "{line.count} × {line.instrument.label()}" }
