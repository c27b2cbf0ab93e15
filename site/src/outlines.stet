// The shape of each instrument, as SVG paths in a box of 240 by 80. Each lies with its handle to
// the left and its working end to the right.
import ./instruments { Instrument }

// A wire or a bar is a line with a thickness, a plate is filled, and an etching is a mark on top.
pub type Stock = wire | bar | plate | etching

pub data Piece { stock: Stock, path: Text }

pub fn pieces(instrument: Instrument) -> List<Piece> {
  match instrument {
    :mosquito => clamp([plate("M165 36Q205 39 226 24L227 26Q207 45 165 44Z")])
    :crile => clamp([plate("M165 35L230 38V42L165 45Z"), etching("M178 40H230")])
    :kelly | :pean => clamp([plate("M165 35Q203 38 225 17L228 21Q208 47 165 45Z")])
    :kocher => clamp([plate("M165 35L224 37L225 33L231 40L225 47L224 43L165 45Z"), serration])
    :allis => clamp([wire("M165 40Q200 24 227 33V38M165 40Q200 56 227 47V42")])
    :babcock =>
      clamp([wire("M165 40L198 36C204 20 230 22 228 38M165 40L198 44C204 60 230 58 228 42")])
    :mixter => clamp([bar("M165 40H210Q224 40 224 26V12")])
    :satinsky => clamp([bar("M165 40H176L188 20H217L229 35")])
    :heaney => clamp([plate("M165 33Q200 35 217 20Q225 18 223 27Q205 50 165 47Z")])
    :backhaus => clamp([wire("M165 40C185 12 224 14 226 39M165 40C185 68 224 66 226 41")])
    :foerster => clamp([bar("M165 40H198"), wire("M200 40a15 9 0 1 0 30 0a15 9 0 1 0-30 0")])
    :mayo_hegar => needle_holder("M195 33L224 37Q228 40 224 43L195 47Z")
    :webster => needle_holder("M195 35L229 39V41L195 45Z")
    :mayo_straight => scissors(145, "Q190 26 229 30L145 45", "Q190 54 229 50L145 35")
    :mayo_curved => scissors(145, "Q195 30 224 12Q205 40 145 45", "Q205 54 230 32Q195 42 145 35")
    :metzenbaum | :long_metzenbaum =>
      scissors(180, "Q208 33 227 23Q212 41 180 44", "Q214 49 230 38Q205 41 180 36")
    :iris => scissors(170, "L230 32L170 43", "L230 48L170 37")
    :potts => scissors(185, "L217 9L190 44", "L231 22L188 35")
    :adson => forceps(
      "M10 37L70 25H150L175 29L229 34L170 34L70 35Z",
      "M10 43L70 55H150L175 51L229 46L170 46L70 45Z",
    )
    :debakey => forceps(upper_blade, lower_blade)
    :toothed => forceps(upper_blade, lower_blade) + [wire("M227 32V37M227 48V43")]
    :army_navy => [bar("M24 62H14V36H226V68H214"), plate(grip), etching("M98 36H142")]
    :langenbeck => [bar("M100 30H222"), plate("M218 26H227V68H209V63H218Z"), plate(loop_handle)]
    :deaver => [
      plate(
        "M10 46Q8 30 26 34L130 38C160 38 168 8 200 8C230 8 238 46 222 70L215 66C226 46 222 19 200 19C176 19 168 50 130 49L26 45Z"
      ),
    ]
    :senn => [bar("M14 18V36H205"), plate(grip), wire(prongs)]
    :volkmann => [
      bar("M100 30H200"),
      plate(loop_handle),
      wire(
        "M200 30V20Q230 14 230 34M200 27Q226 24 226 43M200 33Q221 34 221 52M200 30V40Q215 44 215 60"
      ),
    ]
    :weitlaner => handles(125)
      + [bar("M125 40L170 24L228 20M125 40L170 56L228 60"), wire(rakes), ratchet, joint(125)]
    :scalpel => [
      plate("M12 31H140L165 36H188V44H165L140 49H12Q6 40 12 31Z"),
      plate("M180 35H231Q218 49 196 46H180Z"),
      etching(ridges(100)),
    ]
    :yankauer => [
      bar("M90 52H150Q185 52 216 26"),
      plate("M8 49H26L34 44H90L100 52L90 60H34L26 55H8Z"),
      plate("M213 24a8 8 0 1 0 16 0a8 8 0 1 0-16 0"),
    ]
    :frazier => [
      wire("M70 56H112Q122 56 132 51L230 20"),
      plate("M10 52H44L52 47H84V65H52L44 60H10Z"),
      etching("M62 56H74"),
    ]
    :freer => [
      wire("M30 40H210"),
      plate("M80 35H160V45H80Z"),
      plate("M205 38Q232 26 231 36Q228 44 205 42ZM35 42Q8 54 9 44Q12 36 35 38Z"),
      etching(ridges(105)),
    ]
  }
}

const ratchet = wire("M42 28Q46 40 42 52")
const serration = etching("M180 40l4-2 4 4 4-4 4 4 4-4 4 4 4-4 4 4 4-4 4 2h8")
const upper_blade = "M10 37L90 27L229 31V33L90 34Z"
const lower_blade = "M10 43L90 53L229 49V47L90 46Z"
const grip = "M70 33Q120 22 170 33V39Q120 50 70 39Z"
const loop_handle = "M110 27L30 17C4 15 4 45 30 43L110 33ZM32 24L78 30L32 36C16 37 16 23 32 24Z"
const prongs = "M205 36Q230 22 230 42M205 36Q225 34 225 51M205 36Q219 44 218 59"
const rakes = "M204 21V8M216 20V7M228 20V7M204 59V72M216 60V73M228 60V73"

fn clamp(jaws: List<Piece>) -> List<Piece> { handles(165) + [ratchet] + jaws + [joint(165)] }

fn needle_holder(jaws: Str) -> List<Piece> { handles(195) + [ratchet, plate(jaws), joint(195)] }

// Each blade is a path that goes on from the hinge.
fn scissors(hinge: Int, upper: Str, lower: Str) -> List<Piece> {
  handles(hinge) + [plate("M{hinge} 44{lower}Z"), plate("M{hinge} 36{upper}Z"), joint(hinge)]
}

fn forceps(upper: Str, lower: Str) -> List<Piece> {
  [plate(upper), plate(lower), bar("M10 40H28"), etching("M95 30.5H140M95 49.5H140")]
}

// Two finger rings, with the shanks that meet at the hinge.
fn handles(hinge: Int) -> List<Piece> {
  ring = "a13 11 0 1 0-26 0a13 11 0 1 0 26 0"
  [wire("M34 22{ring}M34 58{ring}"), bar("M35 26L{hinge} 40M35 54L{hinge} 40")]
}

fn joint(x: Int) -> Piece { plate("M{x - 6} 40a6 5 0 1 0 12 0a6 5 0 1 0-12 0") }

fn ridges(x: Int) -> Text { "M{x} 36v8m6-8v8m6-8v8m6-8v8m6-8v8m6-8v8" }

fn wire(path: Str) -> Piece { Piece { stock: :wire, path } }
fn bar(path: Str) -> Piece { Piece { stock: :bar, path } }
fn plate(path: Str) -> Piece { Piece { stock: :plate, path } }
fn etching(path: Str) -> Piece { Piece { stock: :etching, path } }
