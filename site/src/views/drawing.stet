// Draws an instrument in steel.
import ../instruments { Instrument }
import ../outlines

// It lies on its side, unless it `stands` with its working end at the top.
pub view Drawing(instrument: Instrument, stands: Bool = false) {
  // A longer instrument is drawn longer, but not to scale, or the small ones would be lost.
  scale = 0.55 + F64(instrument.millimeters) / 667.0
  (length, breadth) = (240.0 / scale, 80.0 / scale)
  box = if stands {
    "{40.0 - breadth / 2.0} {-length} {breadth} {length}"
  } else {
    "{120.0 - length / 2.0} {40.0 - breadth / 2.0} {length} {breadth}"
  }

  <svg viewBox={box} aria-hidden="true">
    for i, piece in outlines.pieces(instrument) key i {
      <g data-stock={piece.stock} transform={if stands { "rotate(-90)" } else { none }}>
        <path class="edge" d={piece.path}/>
        <path class="face" d={piece.path}/>
      </g>
    }
  </svg>
}
