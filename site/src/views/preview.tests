import test_tabs { css, open_tab, role, BrowserTab }
import ../page_helpers { drawn_span, offered, set_clock }

with test_tabs

// What each of a lane's bars says of itself.
fn trips(tab: BrowserTab, code: Str) -> List<Text> {
  lane = ".lane[aria-label='{code}']"
  List.filled_by(tab.count(css("{lane} .trip")), i => {
    tab.attribute(css("{lane} .trip:nth-child({i + 1})"), "aria-label") else ""
  })
}

test "the best tray is previewed first, and a spare one isn't counted on again" {
  tab = open_tab("/")
  tab.click("Kocher")
  expect tab.texts(css(".preview hgroup > *")) == [
    "If you open BON-2",
    "Washing starts at 10:30 and the turnaround is 3 h, so it's back at 13:30.",
  ]
  expect trips(tab, "BON-2") == ["For OR 2: opened at 09:40, back at 13:30"]
  expect trips(tab, "BON-1") == [
    "Ankle fixation: opened at 08:00, back at 14:30",
    "Wrist fixation: opened at 15:30, back at 20:30",
  ]
  expect tab.count(css(".shortfall")) == 0
}

test "a risky tray's preview shows the booking that would have none" {
  tab = open_tab("/")
  tab.click("Kocher")
  tab.click(css(".source .code", text: "MAJ-2"))
  expect tab.texts(css(".lane .label")) == ["MAJ-1", "MAJ-2", "MAJ-3", "No tray"]
  expect tab.texts(css(".shortfall")) == ["Hysterectomy"]
  expect trips(tab, "MAJ-3") == ["Open cholecystectomy: opened at 11:00, back at 16:00"]
}

test "a quarantined tray's lane says so" {
  tab = open_tab("/")
  tab.click("Potts-Smith scissors, 19 cm")
  tab.click(css(".source .code", text: "VAS-1"))
  expect tab.texts(css(".lane[aria-label='VAS-2'] .track")) == ["Quarantined"]
}

test "a bar is drawn at its times" {
  tab = open_tab("/")
  tab.click("Kocher")
  expect drawn_span(tab, ".past") == [420.0, 580.0]
  expect drawn_span(tab, ".marked .used") == [580.0, 630.0]
  expect drawn_span(tab, ".marked .washed") == [580.0, 810.0]
  tab.click(css(".source .code", text: "MAJ-2"))
  expect drawn_span(tab, ".shortfall") == [750.0, 780.0]
}

test "the preview lays out everything that would be washed, and marks the one that's needed" {
  tab = open_tab("/")
  tab.click("Kocher")
  expect tab.texts(css(".washed-up h4"))
    == ["37 instruments to wash The one that's needed, and 36 more"]
  expect tab.count(css(".piece")) == 37 and tab.count(css(".piece.wanted")) == 1
  expect tab.attribute(css("li:has(.piece.wanted)"), "aria-label") == "4 × Kocher clamp, 18 cm"
}

test "the racks mark where the tray sits, and which others are out or unfit" {
  tab = open_tab("/")
  tab.click("Iris scissors, 11.5 cm")
  expect tab.texts(css(".whereabouts h4")) == ["Rack B, shelf 1 Expires in 77 days"]
  expect tab.texts(css("[data-rack=b] .shelf:nth-of-type(1) .marked")) == ["SUT-2"]
  expect tab.texts(css("[data-status=opened]")) == ["MIN-1", "MAJ-1", "SUT-1", "PLA-1", "BON-1"]
  expect tab.texts(css("[data-status=expired]")) == ["PLA-2", "P-04"]
}

test "another kit's shortfall isn't drawn against this tray" {
  tab = open_tab("/")
  tab.click("Stock")
  tab.click("Quarantine VAS-1")
  tab.click(role(:tab, "Search"))
  tab.click("Kocher")
  expect tab.texts(css(".lane .label")) == ["BON-1", "BON-2"]
}

test "a tray on its last day is still offered, ahead of its twin" {
  tab = open_tab("/")
  set_clock(tab, 8, 0)
  tab.click("Iris scissors, 11.5 cm")
  expect offered(tab) == ["SUT-1", "SUT-2"]
  expect tab.texts(css(".whereabouts small"))[0] == "Expires tonight"
}

test "a tray's contents and a bar's times can be read with the keys alone" {
  tab = open_tab("/")
  tab.press_in("Kocher", "enter")
  tab.press_in(css("summary", text: "Count sheet"), "enter")
  expect tab.is_visible(css("details li", text: "2 × Freer elevator, 18 cm"))
  tab.press_in(css("summary", text: "Exact times"), "enter")
  expect tab.texts(css(".times li")) == [
    "BON-1 Ankle fixation: opened at 08:00, back at 14:30",
    "BON-1 Wrist fixation: opened at 15:30, back at 20:30",
    "BON-2 For OR 2: opened at 09:40, back at 13:30",
  ]
}

test "whatever a tooltip in the preview says, the keys can bring up as text" {
  tab = open_tab("/")
  tab.click("Kocher")
  tab.click(css(".source .code", text: each("BON-2", "MIN-2", "MAJ-2")))
  for title in tab.texts(css("summary")) { tab.press_in(css("summary", text: title), "enter") }
  lines = tab.texts(css("details li, details span"))
  unsaid = lines.map(line => ":not([data-tip='{line}'])").join("")
  expect tab.count(css(".preview [data-tip]")) > 0
  expect tab.count(css(".preview [data-tip]{unsaid}")) == 0
}
