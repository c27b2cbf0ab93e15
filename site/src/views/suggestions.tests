import test_tabs { BrowserTab, css, open_tab }
import ../page_helpers {
  add_case, booking_row, open_change_times, open_tray, review, set_clock, type_times,
}

with test_tabs

fn suggested(tab: BrowserTab) -> List<Text> {
  tab.click("Bookings")
  tab.texts(css(".suggestions p"))
}

test "one press fills in a suggested start, and nothing changes until it's confirmed" {
  set_time_limit(120s)
  tab = open_tab("/")
  expect suggested(tab).is_empty()
  open_tray(tab, "MAJ-2", "Babcock", "OR 4")
  expect suggested(tab) == [
    "Hysterectomy (OR 3, 12:30) would have all its trays if it started at 13:00.",
    "Liver resection (OR 1, 14:00) would have all its trays if it started at 14:30.",
  ]
  tab.click("Try 13:00 for Hysterectomy")
  expect (tab.value("Starts"), tab.value("Ends")) == ("13:00", "15:30")
  expect review(tab)[2..] == [
    "Liver resection (OR 1, 14:00) would have no Major set until 14:30, 30 min late.",
    "Hysterectomy (OR 3, 13:00) would stop being short.",
  ]
  expect booking_row(tab, "Hysterectomy")[1] == "12:30–15:00"
  tab.click("Confirm")
  expect booking_row(tab, "Hysterectomy")[1] == "13:00–15:30" and suggested(tab).size == 1
  expect tab.texts(css(".shortfalls p"))
    == ["Liver resection (OR 1, 14:00) has no Major set until 14:30, 30 min late."]
}

test "the form has the suggestion too, and it fills in both times" {
  set_time_limit(120s)
  tab = open_tab("/")
  set_clock(tab, 11, 0)
  open_tray(tab, "PLA-1", "Iris", "OR 1")
  open_change_times(tab, "Lumpectomy")
  type_times(tab, "15:15", "16:30")
  expect review(tab).has(
    "Carpal tunnel (OR 3, 16:00) would have no Plastics set before it ends at 17:15, and would go without."
  )
  tab.click(css("dialog button", text: "Try 18:45"))
  expect (tab.value("Starts"), tab.value("Ends")) == ("18:45", "20:00")
  expect review(tab)[2..]
    == ["No case would lack a tray.", "Lumpectomy (OR 2, 18:45) would stop being short."]
}

test "a suggested start can take a late booking's tray away, and the form says so" {
  set_time_limit(120s)
  tab = open_tab("/")
  open_tray(tab, "HYS-1", "Heaney", "OR 2")
  add_case(tab, "Myomectomy", "OR 3", ("17:15", "18:00"), "Hysterectomy set")
  expect booking_row(tab, "Myomectomy")[3] == "Hysterectomy set (HYS-1 at 17:30, 15 min late)"
  expect suggested(tab) == [
    "Hysterectomy (OR 3, 12:30) would have all its trays if it started at 13:00.",
    "Myomectomy (OR 3, 17:15) would have all its trays if it started at 17:30.",
  ]
  tab.click("Try 13:00 for Hysterectomy")
  expect review(tab)[2..] == [
    "Myomectomy (OR 3, 17:15) would have no Hysterectomy set before it ends at 18:00, and would go without.",
    "Hysterectomy (OR 3, 13:00) would stop being short.",
  ]
}

test "the page says so if no later start today works" {
  tab = open_tab("/")
  set_clock(tab, 12, 40)
  open_tray(tab, "VAS-1", "Potts", "OR 2")
  expect suggested(tab) == ["No later start today works for Liver resection (OR 1, 14:00)."]
  expect tab.count(css(".suggestions button")) == 0
}

test "it only says that no later start works, since an earlier one may" {
  set_time_limit(120s)
  tab = open_tab("/")
  add_case(tab, "Lobectomy", "OR 1", ("17:30", "19:00"), "Thoracic set")
  add_case(tab, "Thymectomy", "OR 4", ("18:00", "19:00"), "Thoracic set")
  sentence = "No later start today works for Thymectomy (OR 4, 18:00)."
  expect suggested(tab) == [sentence]
  open_change_times(tab, "Thymectomy")
  expect tab.texts(css("dialog .suggested p")) == [sentence]
  type_times(tab, "11:30", "12:30")
  tab.click("Confirm")
  for title in ["Lobectomy", "Thymectomy"] { expect booking_row(tab, title)[4] == "Covered" }
}

test "a suggestion can be taken by keyboard, and the focus stays in Bookings once it has gone" {
  set_time_limit(120s)
  tab = open_tab("/")
  open_tray(tab, "HYS-1", "Heaney", "OR 2")
  tab.click("Bookings")
  tab.press_in("Try 13:00 for Hysterectomy", "enter")
  expect tab.is_focused("Starts")
  tab.press("enter")
  expect booking_row(tab, "Hysterectomy")[1] == "13:00–15:30"
  expect tab.count(css(".suggestions")) == 0 and tab.count(css(".panel:focus-within")) == 1
}
