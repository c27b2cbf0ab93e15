// Draws an instrument in steel.
import ../instruments { Instrument }
import ../outlines

pub view Drawing(instrument: Instrument) {
  // A longer instrument is drawn longer, but not to scale, or the small ones would be lost.
  scale = 0.55 + F64(instrument.millimeters) / 667.0
  (width, height) = (240.0 / scale, 80.0 / scale)

  <svg viewBox="{120.0 - width / 2.0} {40.0 - height / 2.0} {width} {height}" aria-hidden="true">
    for i, piece in outlines.pieces(instrument) key i {
      <g data-stock={piece.stock}>
        <path class="edge" d={piece.path}/>
        <path class="face" d={piece.path}/>
      </g>
    }
  </svg>
}
