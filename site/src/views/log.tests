import test_tabs { BrowserTab, css, open_tab, role }
import ../page_helpers { logged, offered, set_clock }

with test_tabs

fn now(tab: BrowserTab) -> Text { tab.texts(role(:timer))[0] }

fn open_best_kocher(tab: BrowserTab) {
  tab.click("Kocher")
  tab.click(css(".preview header button"))
}

test "as the clock moves, trays leave for their bookings and come back" {
  tab = open_tab("/")
  tab.click("Kocher")
  set_clock(tab, 12, 45)
  expect now(tab) == "12:45"
  expect tab.is_visible("Thyroidectomy is next, and ends at 15:15. Washing starts then.")
  expect offered(tab) == ["MIN-1", "BON-2"]
  tab.click("Forward 15 minutes")
  expect offered(tab) == ["MIN-1", "BON-2", "MAJ-1"]
}

test "in the evening every sealed tray is free, and washing starts at once" {
  tab = open_tab("/")
  set_clock(tab, 19, 0)
  tab.click("Kocher")
  expect tab.is_disabled("Forward 15 minutes")
  expect tab.is_visible("It has no more cases, so washing would start at once.")
  expect tab.texts(css(".source .badge")) == List<Text>.filled(6, "Free")
}

test "the clock can't go back past the last thing logged, until that's undone" {
  tab = open_tab("/")
  open_best_kocher(tab)
  set_clock(tab, 7, 0)
  expect now(tab) == "09:40" and tab.value("Time of day") == "{9 * 60 + 40}"
  expect tab.is_disabled("Back 15 minutes")
  tab.click("Undo")
  tab.click("Back 15 minutes")
  expect now(tab) == "09:25"
}

test "the log lists the latest first, and undoes it first" {
  tab = open_tab("/")
  open_best_kocher(tab)
  tab.click("Forward 15 minutes")
  open_best_kocher(tab)
  first = "09:40 Opened BON-2 for OR 2: Kocher clamp, 18 cm"
  expect logged(tab) == ["09:55 Opened MIN-2 for OR 2: Kocher clamp, 18 cm", first]
  tab.click("Undo the latest")
  expect tab.texts(css(".entries li")) == [first]
  tab.press_in("Undo the latest", "enter")
  expect tab.texts(css(".entries li")) == [first]
  expect tab.is_visible("To undo that, the clock has to go back to 09:40.")
}

test "starting over asks first, and then resets the log and the clock" {
  tab = open_tab("/")
  open_best_kocher(tab)
  tab.click("Forward 15 minutes")
  tab.click("Log")
  tab.click("Start the day over")
  tab.click("Cancel")
  expect tab.count(css(".entries li")) == 1
  tab.click("Start the day over")
  tab.click("Start over")
  expect tab.count(css(".entries li")) == 0 and tab.is_disabled("Undo the latest")
  expect now(tab) == "09:40"
  tab.click(role(:tab, "Search"))
  expect offered(tab)[0] == "BON-2"
}

test "a damaged save gives a fresh day" {
  tab = open_tab("/")
  tab.store(:local, "which-tray", `{"now":99999,"entries":[]}`)
  tab.reload()
  expect now(tab) == "09:40"
}

test "a double click on Undo takes back one entry" {
  tab = open_tab("/")
  for _ in 0..2 { open_best_kocher(tab) }
  tab.click("Log")
  tab.double_click("Undo the latest")
  expect tab.texts(css(".entries li")) == ["09:40 Opened BON-2 for OR 2: Kocher clamp, 18 cm"]
}

test "starting over doesn't erase what another tab logged while it was asking" {
  (tab, other) = (open_tab("/"), open_tab("/"))
  tab.click("Log")
  tab.click("Start the day over")
  open_best_kocher(other)
  tab.click("Start over")
  expect tab.texts(css(".entries li")) == ["09:40 Opened BON-2 for OR 2: Kocher clamp, 18 cm"]
  expect tab.is_visible("Nothing was done, because the day has just changed. Look again.")
}

test "a damaged save is owned up to, until the day is started over" {
  tab = open_tab("/")
  open_best_kocher(tab)
  tab.store(:local, "which-tray", (tab.stored(:local, "which-tray") else "").first_bytes(40))
  tab.reload()
  expect tab.is_visible("The saved day couldn't be read, so this is a fresh one.")
  tab.click("Log")
  tab.click("Start the day over")
  tab.click("Start over")
  expect not tab.is_visible("The saved day couldn't be read, so this is a fresh one.")
}

test "Undo doesn't reseal a tray hours later, and says where the clock has to go" {
  tab = open_tab("/")
  open_best_kocher(tab)
  set_clock(tab, 12, 0)
  tab.click("Undo")
  expect tab.texts(css("#receipt")) == ["Take BON-2 from Rack C, shelf 4 to OR 2"]
  expect tab.is_visible("To undo that, the clock has to go back to 09:40.")
  expect tab.is_focused("Undo")
  set_clock(tab, 9, 40)
  tab.click("Undo")
  expect offered(tab)[0] == "BON-2"
}
