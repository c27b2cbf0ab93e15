import test_tabs { BrowserTab, css, open_tab }
import ./charts { drawn_span }

with test_tabs

// The text of each cell in the table's row for a procedure.
fn row(tab: BrowserTab, title: Str) -> List<Text> {
  cells = tab.texts(css("tbody td"))
  start = cells.find(title) else return []
  cells[start..start + 5]
}

fn leave_hysterectomy_short(tab: BrowserTab) {
  tab.click("Heaney clamp, 21 cm")
  tab.click("Open HYS-1 for OR 2")
  tab.click("Open it anyway")
}

test "each booking shows its room, its trays and how it stands" {
  tab = open_tab("/")
  tab.click("Bookings")
  expect row(tab, "Skin graft")
    == ["Skin graft", "07:45–09:15", "OR 3", "Plastics set (PLA-1)", "Done"]
  expect row(tab, "Hernia repair")[3..] == ["Minor set (MIN-1)", "Under way"]
  expect row(tab, "Liver resection")[3..] == ["Major set (MAJ-1), Vascular set (VAS-1)", "Covered"]
  expect tab.texts(css(".lane[aria-label='OR 4'] .case"))
    == ["Ankle fixation", "Node biopsy", "Wrist fixation"]
  expect tab.count(css(".case")) == 14 and tab.count(css(".shortages")) == 0
}

test "a booking that's left short is flagged until it starts, and then goes on record" {
  tab = open_tab("/")
  leave_hysterectomy_short(tab)
  tab.click("Bookings")
  expect tab.texts(css(".shortages p"))
    == ["Hysterectomy (OR 3, 12:30) has no Hysterectomy set until 13:00, 30 min late."]
  expect row(tab, "Hysterectomy")[3..]
    == ["Major set (MAJ-3), Hysterectomy set (HYS-1)", "Will be short"]
  expect tab.texts(css(".case[data-standing=short]")) == ["Hysterectomy"]
  tab.type("Time of day", "750")
  expect row(tab, "Hysterectomy")[4] == "Started short" and tab.count(css(".shortages")) == 0
}

test "a case is drawn at its times, and is done at the minute that it ends" {
  tab = open_tab("/")
  tab.click("Bookings")
  expect drawn_span(tab, ".case[data-standing=done]") == [465.0, 555.0]
  tab.type("Time of day", "600")
  expect tab.texts(css(".case[data-standing=done]")) == ["Bowel resection", "Skin graft"]
}

test "a tray that comes back late goes to the case that's waiting, and isn't offered" {
  tab = open_tab("/")
  leave_hysterectomy_short(tab)
  tab.click("Find another instrument")
  tab.type("Time of day", "780")
  tab.click("OR 1")
  tab.click("Heaney clamp, 21 cm")
  expect tab.texts(css(".source .badge")).is_empty()
  expect tab.texts(css(".left-out li")) == ["HYS-1 Opened, back at 17:30"]
}
