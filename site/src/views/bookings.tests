import test_tabs { BrowserTab, css, open_tab, role }
import ../page_helpers { add_case, booking_row, drawn_span, first_source, offered, set_clock }

with test_tabs

fn leave_hysterectomy_short(tab: BrowserTab) {
  tab.click("Heaney clamp, 21 cm")
  tab.click("Open HYS-1 for OR 2")
  tab.click("Open it anyway")
}

test "each booking shows its room, its trays and how it stands" {
  tab = open_tab("/")
  tab.click("Bookings")
  expect booking_row(tab, "Skin graft")
    == ["Skin graft", "07:45–09:15", "OR 3", "Plastics set (PLA-1)", "Done"]
  expect booking_row(tab, "Hernia repair")[3..] == ["Minor set (MIN-1)", "Under way"]
  expect booking_row(tab, "Liver resection")[3..]
    == ["Major set (MAJ-1), Vascular set (VAS-1)", "Covered"]
  expect tab.texts(css(".lane[aria-label='OR 4'] .case"))
    == ["Ankle fixation", "Node biopsy", "Wrist fixation"]
  expect tab.count(css(".case")) == 14 and tab.count(css(".shortfalls")) == 0
}

test "a booking that's left short is flagged until it starts, waits for its tray, and then goes on record" {
  tab = open_tab("/")
  leave_hysterectomy_short(tab)
  tab.click("Bookings")
  expect tab.texts(css(".shortfalls p"))
    == ["Hysterectomy (OR 3, 12:30) has no Hysterectomy set until 13:00, 30 min late."]
  expect booking_row(tab, "Hysterectomy")[3..]
    == ["Major set (MAJ-3), Hysterectomy set (HYS-1 at 13:00, 30 min late)", "Will be short"]
  expect tab.texts(css(".case[data-standing=short]")) == ["Hysterectomy"]
  set_clock(tab, 12, 30)
  expect booking_row(tab, "Hysterectomy")[4] == "Waiting" and tab.count(css(".shortfalls")) == 0
  set_clock(tab, 13, 0)
  expect booking_row(tab, "Hysterectomy")[3..]
    == ["Major set (MAJ-3), Hysterectomy set (HYS-1 at 13:00, 30 min late)", "Started short"]
}

test "a case is drawn at its times, and is done at the minute that it ends" {
  tab = open_tab("/")
  tab.click("Bookings")
  expect drawn_span(tab, ".case[data-standing=done]") == [465.0, 555.0]
  set_clock(tab, 10, 0)
  expect tab.texts(css(".case[data-standing=done]")) == ["Bowel resection", "Skin graft"]
}

test "a tray that comes back late goes to the case that's waiting, and isn't offered" {
  tab = open_tab("/")
  leave_hysterectomy_short(tab)
  tab.click("Find another instrument")
  set_clock(tab, 13, 0)
  tab.click("OR 1")
  tab.click("Heaney clamp, 21 cm")
  expect tab.texts(css(".source .badge")).is_empty()
  expect tab.texts(css(".left-out li")) == ["HYS-1 Opened, back at 17:30"]
}

test "a waiting case shows which tray it waits for, and doesn't stop another from being free" {
  tab = open_tab("/")
  leave_hysterectomy_short(tab)
  tab.click("Find another instrument")
  set_clock(tab, 12, 45)
  tab.click("OR 1")
  tab.click("Potts-Smith scissors, 19 cm")
  expect first_source(tab) == ("THO-1", "Free")
  tab.click("Bookings")
  expect booking_row(tab, "Hysterectomy")[3..]
    == ["Major set (MAJ-3), Hysterectomy set (waiting for HYS-1 until 13:00)", "Waiting"]
  expect not tab.is_visible("Cancel Hysterectomy")
}

test "a late case makes the next one late, and each gets its tray at the minute that was told" {
  tab = open_tab("/")
  tab.click("OR 4")
  tab.click("Babcock clamp, 20 cm")
  expect offered(tab) == ["HYS-1", "MAJ-2", "MAJ-3"]
  expect tab.texts(css(".source .badge"))
    == ["Endangers 1 booking", "Endangers 2 bookings", "Endangers 2 bookings"]
  expect tab.texts(css(".source .effect"))[..2] == [
    "Hysterectomy (OR 3, 12:30) would have no Hysterectomy set until 14:00, 1 h 30 min late.",
    "Hysterectomy (OR 3, 12:30) would have no Major set until 13:00, 30 min late. "
      + "Liver resection (OR 1, 14:00) would have no Major set until 14:30, 30 min late.",
  ]
  for step in [css(".source .code", text: "MAJ-2"), "Open MAJ-2 for OR 4", "Open it anyway"] {
    tab.click(step)
  }

  set_clock(tab, 14, 30)
  tab.click("Bookings")
  expect booking_row(tab, "Hysterectomy")[1..4]
    == ["12:30–15:00", "OR 3", "Major set (MAJ-1 at 13:00, 30 min late), Hysterectomy set (HYS-1)"]
  expect booking_row(tab, "Liver resection")[3]
    == "Major set (MAJ-2 at 14:30, 30 min late), Vascular set (VAS-1)"
  tab.click("Stock")
  expect tab.texts(css("tbody .badge"))[..2] == ["Opened, back at 18:00", "Opened, back at 20:30"]
}

test "a case goes without if no tray is back before it ends" {
  tab = open_tab("/")
  set_clock(tab, 12, 0)
  tab.click("OR 1")
  tab.click("Heaney clamp, 21 cm")
  expect tab.has_text(css(".preview hgroup"), "so it's back at 15:30.")
  expect tab.texts(css(".source .effect")) == [
    "Hysterectomy (OR 3, 12:30) would have no Hysterectomy set before it ends at 15:00, and would go without.",
  ]
  expect drawn_span(tab, ".shortfall") == [750.0, 900.0]
  for step in ["Open HYS-1 for OR 1", "Open it anyway", "Bookings"] { tab.click(step) }
  for (hour, minute, fate) in [(14, 55, "goes without"), (15, 0, "went without")] {
    set_clock(tab, hour, minute)
    expect booking_row(tab, "Hysterectomy")[3..]
      == ["Major set (MAJ-3), Hysterectomy set ({fate})", "Started short"]
  }
}

test "a case that was going without takes a tray that's resterilized in time" {
  tab = open_tab("/")
  for step in ["Stock", "Quarantine VAS-1"] { tab.click(step) }
  set_clock(tab, 14, 30)
  for step in ["Resterilize VAS-2", "Bookings"] { tab.click(step) }
  expect booking_row(tab, "Liver resection")[3..]
    == ["Major set (MAJ-1), Vascular set (waiting for VAS-2 until 17:00)", "Waiting"]
}

test "a case that has its own tray takes no other when it starts" {
  tab = open_tab("/")
  set_clock(tab, 12, 0)
  tab.click("OR 3")
  tab.click("Babcock clamp, 20 cm")
  expect offered(tab) == ["HYS-1", "MAJ-3"]
  expect tab.texts(css(".source .badge")) == ["Free", "Free"]
  expect tab.texts(css(".source .effect"))
    == List<Text>.filled(2, "Hysterectomy (OR 3, 12:30) would use it as its own tray.")
  tab.click(css(".source .code", text: "MAJ-3"))
  tab.click("Open MAJ-3 for OR 3")
  expect tab.has_text(css(".receipt hgroup"), "at 15:00, and it's back at 18:00.")
  expect tab.count(css(".shortfalls")) == 0
  tab.click("Bookings")
  trays = "Major set (MAJ-3, its own tray since 12:00), Hysterectomy set (HYS-1)"
  expect booking_row(tab, "Hysterectomy")[3..] == [trays, "Covered"]
  set_clock(tab, 14, 0)
  expect booking_row(tab, "Hysterectomy")[3..] == [trays, "Under way"]
  expect booking_row(tab, "Liver resection")[3..]
    == ["Major set (MAJ-1), Vascular set (VAS-1)", "Under way"]
}

test "a canceled case's own tray keeps its return time, and isn't the next case's" {
  tab = open_tab("/")
  set_clock(tab, 12, 0)
  for step in [
    "OR 3",
    "Heaney clamp, 21 cm",
    "Open HYS-1 for OR 3",
    "Bookings",
    "Cancel Hysterectomy",
  ] {
    tab.click(step)
  }

  add_case(tab, "Myomectomy", "OR 3", ("13:30", "15:30"), "Hysterectomy set")
  expect booking_row(tab, "Myomectomy")[3..] == ["Hysterectomy set (goes without)", "Will be short"]
  tab.click("Stock")
  expect tab.texts(css("tbody .badge"))[12] == "Opened, back at 17:30"
}

test "a case's own tray is still risky if another booking would lose it" {
  tab = open_tab("/")
  set_clock(tab, 13, 45)
  add_case(tab, "Emergency", "OR 4", ("14:00", "15:00"), "Vascular set")
  expect booking_row(tab, "Emergency")[4] == "Will be short"
  for step in [role(:tab, "Search"), "OR 4", "Potts-Smith scissors, 19 cm"] { tab.click(step) }
  expect offered(tab) == ["THO-1", "VAS-1"]
  expect tab.texts(css(".source .badge")) == ["No added risk", "Endangers 1 booking"]
  expect tab.texts(css(".source .effect"))[1]
    == "Emergency (OR 4, 14:00) would use it as its own tray. "
      + "Liver resection (OR 1, 14:00) would have no Vascular set before it ends at 17:30, and would go without."
  for step in [
    css(".source .code", text: "VAS-1"),
    "Open VAS-1 for OR 4",
    "Open it anyway",
    "Bookings",
  ] {
    tab.click(step)
  }

  expect booking_row(tab, "Emergency")[3..]
    == ["Vascular set (VAS-1, its own tray since 13:45)", "Covered"]
  expect tab.texts(css(".case[data-standing=short]")) == ["Liver resection"]
}

test "on a phone no procedure is broken within a word, on its card or on the chart" {
  set_time_limit(120s)
  tab = open_tab("/")
  tab.resize(each(390, 320), 800)
  tab.click("Bookings")
  names = tab.bounding_boxes(css("tbody td:first-child"))
  one_line = tab.bounding_box(css("td", text: "Skin graft")).height
  expect names.map(name => name.height) == List.filled(14, one_line)
  for title in tab.texts(css(".case")) {
    expect not tab.overflows_horizontally(css(".case", text: title))
  }

  expect not tab.overflows_horizontally(css("html"))
}
