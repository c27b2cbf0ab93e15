import test_tabs { BrowserTab, css, open_tab, role }
import ../page_helpers { offered, open_add_a_case, set_clock, type_times }

with test_tabs

// Submits the form with these times, and returns what it complains of.
fn try_times(tab: BrowserTab, start: Str, end: Str) -> List<Text> {
  type_times(tab, start, end)
  tab.click("Book it")
  tab.texts(css("form .alert"))
}

test "a new case makes a free tray risky, and canceling it frees the tray again" {
  tab = open_tab("/")
  open_add_a_case(tab)
  tab.type("Procedure", "Femur nailing")
  tab.click("Bone set")
  expect try_times(tab, "11:30", "12:30").is_empty()
  tab.click(role(:tab, "Search"))
  tab.click("Kocher")
  expect tab.texts(css(".source .effect")).has(
    "Femur nailing (OR 4, 11:30) would have no Bone set before it ends at 12:30, and would go without."
  )
  tab.click("Bookings")
  tab.double_click("Cancel Femur nailing")
  expect tab.count(css(".case")) == 14
  tab.click(role(:tab, "Search"))
  expect offered(tab)[0] == "BON-2"
}

test "a case that's added ahead of a room's next one decides when a tray would be back" {
  tab = open_tab("/")
  open_add_a_case(tab)
  tab.type("Procedure", "Wound washout")
  tab.type(css("dialog select"), "OR 1")
  tab.click("Thoracic set")
  expect try_times(tab, "10:20", "10:50").is_empty()
  set_clock(tab, 10, 0)
  tab.click(role(:tab, "Search"))
  tab.click("OR 1")
  tab.click("Heaney clamp, 21 cm")
  expect tab.is_visible("Wound washout is next, and ends at 10:50. Washing starts then.")
  expect tab.texts(css(".source .effect"))
    == ["Hysterectomy (OR 3, 12:30) would have no Hysterectomy set until 13:20, 50 min late."]
}

test "the form says what's wrong, and keeps what was typed" {
  tab = open_tab("/")
  open_add_a_case(tab)
  expect tab.is_visible("It's taken 08:00–11:30, 12:30–13:45, 15:30–17:30.")
  expect try_times(tab, "", "") == ["Give the procedure a name."]
  tab.type("Procedure", "Appendectomy")
  expect try_times(tab, "", "") == ["Say when it starts."]
  expect try_times(tab, "14:00", "") == ["Say when it ends."]
  expect try_times(tab, "14:00", "14:00") == ["It has to end after it starts."]
  expect try_times(tab, "09:40", "10:00") == ["It has to start after 09:40, which is now."]
  expect try_times(tab, "20:00", "21:01") == ["It has to end by 21:00."]
  expect try_times(tab, "13:44", "15:00") == ["OR 4 has Node biopsy from 12:30 to 13:45."]
  expect try_times(tab, "12:00", "12:31") == ["OR 4 has Node biopsy from 12:30 to 13:45."]
  for _ in 0..2 { tab.click("Major set") }
  expect try_times(tab, "13:45", "15:30") == ["Tick the sets that it needs."]
  tab.click("Suture set")
  expect try_times(tab, "13:45", "15:30").is_empty() and tab.count(css(".case")) == 15
}

test "a form that's left half filled books nothing, and starts empty the next time" {
  tab = open_tab("/")
  open_add_a_case(tab)
  tab.type("Procedure", "Appendectomy")
  tab.press("escape")
  expect tab.count(css(".case")) == 14
  tab.click("Add a case")
  expect tab.value("Procedure") == ""
}

test "only a case that hasn't started can be canceled" {
  tab = open_tab("/")
  tab.click("Bookings")
  expect tab.is_visible("Cancel Lumpectomy") and not tab.is_visible("Cancel Hernia repair")
}

test "on a short phone the last act's toast doesn't cover Book it, and Log can still undo the act" {
  set_time_limit(120s)
  tab = open_tab("/")
  tab.resize(375, 667)
  for step in ["Bookings", "Cancel Port placement"] { tab.click(step) }
  expect tab.count(css(".toast")) == 1
  tab.click("Add a case")
  expect tab.count(css(".toast")) == 0
  tab.click("Book it")
  expect tab.texts(css("form .alert")) == ["Give the procedure a name."]
  for step in ["Close", "Log", "Undo the latest", "Bookings"] { tab.click(step) }
  expect tab.is_visible("Cancel Port placement")
}
