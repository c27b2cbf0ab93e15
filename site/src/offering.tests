import ./clock { at }
import ./day_helpers { after, mid_morning }

// The codes of the trays with a Kelly that are offered first, and of those that are withheld.
fn kelly(today: Day, saved: Day?) -> (Text, List<Text>) {
  offering = of(today, saved, :kelly, :two)
  (offering.offers[0].tray.code, offering.withheld.map(it => it.code))
}

test "a tray is withheld while the saved day has it as opened or quarantined" {
  saved = after(mid_morning(), each(:open("P-03", :two, :kelly), :quarantine("P-03")))
  (first, withheld) = kelly(mid_morning(), saved)
  expect first != "P-03" and withheld == ["P-03"]
  expect kelly(mid_morning(), none) == ("P-03", [])
}

test "an opened tray is offered once it's back by either day's clock" {
  saved = after(mid_morning(), :open("P-03", :two, :kelly))
  expect kelly(mid_morning().at(at(11, 44)), saved).1 == ["P-03"]
  expect kelly(mid_morning().at(at(11, 45)), saved) == ("P-03", [])
  expect kelly(mid_morning(), saved.at(at(11, 45))).0 == "P-03"
}
