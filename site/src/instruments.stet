// The catalog of instruments. One that comes in two sizes has a row for each, since a surgeon who
// asks for one doesn't want the other.

pub type Family = clamps | scissors | forceps | retractors | others

pub table Instrument | title: Str                 | millimeters: Int | family: Family | called: Str {
  mosquito           | "Halsted clamp"            | 125              | :clamps        | "mosquito, snap"
  crile              | "Crile clamp"              | 140              | :clamps        | "snap, hemostat"
  kelly              | "Kelly clamp"              | 160              | :clamps        | "snap, hemostat"
  pean               | "Rochester-Péan clamp"     | 220              | :clamps        | "big curve"
  kocher             | "Kocher clamp"             | 180              | :clamps        | "ochsner"
  allis              | "Allis clamp"              | 150              | :clamps        | ""
  babcock            | "Babcock clamp"            | 200              | :clamps        | "bowel grasper"
  mixter             | "Mixter clamp"             | 200              | :clamps        | "right angle"
  satinsky           | "Satinsky clamp"           | 240              | :clamps        | "side biter"
  heaney             | "Heaney clamp"             | 210              | :clamps        | "pedicle clamp"
  backhaus           | "Backhaus towel clamp"     | 110              | :clamps        | "towel clip"
  foerster           | "Foerster sponge clamp"    | 240              | :clamps        | "sponge stick, ring forceps"
  mayo_straight      | "Mayo scissors, straight"  | 150              | :scissors      | "suture scissors, heavies"
  mayo_curved        | "Mayo scissors, curved"    | 170              | :scissors      | "heavies"
  metzenbaum         | "Metzenbaum scissors"      | 180              | :scissors      | "metz"
  long_metzenbaum    | "Metzenbaum scissors"      | 230              | :scissors      | "metz"
  iris               | "Iris scissors"            | 115              | :scissors      | "fine scissors"
  potts              | "Potts-Smith scissors"     | 190              | :scissors      | "angled scissors"
  adson              | "Adson forceps"            | 120              | :forceps       | "pickups, skin forceps"
  debakey            | "DeBakey forceps"          | 200              | :forceps       | "pickups"
  toothed            | "Toothed tissue forceps"   | 160              | :forceps       | "pickups, rat tooth"
  army_navy          | "Army-Navy retractor"      | 210              | :retractors    | "farabeuf"
  langenbeck         | "Langenbeck retractor"     | 220              | :retractors    | "right angle"
  deaver             | "Deaver retractor"         | 300              | :retractors    | "question mark"
  senn               | "Senn retractor"           | 160              | :retractors    | "rake, cat paw"
  volkmann           | "Volkmann retractor"       | 220              | :retractors    | "rake"
  weitlaner          | "Weitlaner retractor"      | 140              | :retractors    | "wheaty"
  mayo_hegar         | "Mayo-Hegar needle holder" | 180              | :others        | "driver"
  webster            | "Webster needle holder"    | 130              | :others        | "driver"
  scalpel            | "Scalpel handle no. 3"     | 125              | :others        | "knife"
  yankauer           | "Yankauer suction tip"     | 290              | :others        | "sucker"
  frazier            | "Frazier suction tip"      | 190              | :others        | "sucker"
  freer              | "Freer elevator"           | 180              | :others        | "lifter"
}

pub fn Instrument.nicknames(self) -> List<Text> {
  @called.split(',').list().map(part => Text(part.trim())).filter(name => not name.is_empty())
}

// Its length in centimeters, without the unit, such as "12.5" or "14".
pub fn Instrument.centimeters(self) -> Text {
  (whole, tenths) = (@millimeters / 10, @millimeters % 10)
  if tenths == 0 { "{whole}" } else { "{whole}.{tenths}" }
}

pub fn Instrument.size_label(self) -> Text { "{@centimeters()} cm" }

// Its title and size, which together tell it from every other instrument.
pub fn Instrument.label(self) -> Text { "{@title}, {@size_label()}" }

expect Instrument.mosquito.label() == "Halsted clamp, 12.5 cm"
expect Instrument.mosquito.nicknames() == ["mosquito", "snap"]
expect Instrument.allis.nicknames().is_empty()
expect Set.of(Instrument.all.map(instrument => instrument.label())).size == Instrument.all.size
