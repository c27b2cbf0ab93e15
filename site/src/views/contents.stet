// Everything that's in a tray, laid out as it would be on opening.
import ../instruments { Instrument }
import ../kits { Kit }
import ./drawing { Drawing }

pub view Contents(kit: Kit, wanted: Instrument) {
  <ul class="drape laid-out">
    for line in kit.contents() key line.instrument {
      summary = "{line.count} × {line.instrument.label()}"
      <li aria-label={summary} data-tip={summary}>
        for index in 0..line.count {
          <span class="piece" class.wanted={line.instrument == wanted and index == line.count - 1}>
            <Drawing instrument={line.instrument} stands={true}/>
          </span>
        }
      </li>
    }
  </ul>
}
