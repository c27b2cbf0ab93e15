import test_tabs { BrowserTab, css, open_tab }
import ../page_helpers { add_case, first_source, offered, set_clock, shortlist_for, stock_row }

with test_tabs

fn preview(tab: BrowserTab, code: Str) {
  tab.click("Kocher")
  tab.click(css(".source .code", text: code))
}

test "an opened tray is no longer offered, even after a reload" {
  tab = open_tab("/")
  preview(tab, "BON-2")
  tab.click("Open BON-2 for OR 2")
  expect tab.texts(css(".receipt hgroup > *")) == [
    "Take BON-2 from Rack C, shelf 4 to OR 2",
    "It's logged as opened at 09:40. That sends 37 instruments for washing at 10:30, and it's back at 13:30.",
  ]
  expect tab.is_focused(css("#receipt"))
  tab.reload()
  tab.click("Kocher")
  expect offered(tab) == ["MIN-2", "MIN-3", "HYS-1", "MAJ-2", "MAJ-3"]
  expect tab.texts(css(".left-out li")).has("BON-2 Opened, back at 13:30")
}

test "opening one of two free trays makes the other risky" {
  tab = open_tab("/")
  preview(tab, "MIN-2")
  tab.click("Open MIN-2 for OR 2")
  tab.click("Kocher")
  expect tab.texts(css(".source .effect")).has(
    "Lumpectomy (OR 2, 11:15) would have no Minor set before it ends at 12:30, and would go without."
  )
}

test "a double click opens one tray" {
  tab = open_tab("/")
  preview(tab, "BON-2")
  tab.double_click("Open BON-2 for OR 2")
  tab.click("Kocher")
  expect offered(tab).size == 5
}

test "Undo puts the tray back on the shortlist" {
  tab = open_tab("/")
  preview(tab, "BON-2")
  tab.click("Open BON-2 for OR 2")
  tab.click("Undo")
  expect offered(tab)[0] == "BON-2" and offered(tab).size == 6
}

test "a risky tray is opened only after a warning that names the booking" {
  tab = open_tab("/")
  preview(tab, "MAJ-2")
  tab.click("Open MAJ-2 for OR 2")
  expect tab.has_text(css("dialog"), "Hysterectomy (OR 3, 12:30) would have no Major set")
  tab.press("escape")
  expect offered(tab).has("MAJ-2")
  tab.click("Open MAJ-2 for OR 2")
  tab.click("Open it anyway")
  expect tab.texts(css("#receipt")) == ["Take MAJ-2 from Rack A, shelf 3 to OR 2"]
}

test "once a booking is short, nothing is called free" {
  tab = open_tab("/")
  preview(tab, "HYS-1")
  tab.click("Open HYS-1 for OR 2")
  tab.click("Open it anyway")
  tab.click("Kocher")
  expect tab.texts(css(".source .badge"))[..3] == List<Text>.filled(3, "No added risk")
}

test "a warning that another tab has made out of date opens nothing" {
  (tab, other) = (open_tab("/"), open_tab("/"))
  preview(tab, "MAJ-2")
  tab.click("Open MAJ-2 for OR 2")
  preview(other, "MAJ-3")
  other.click("Open MAJ-3 for OR 2")
  other.click("Open it anyway")
  tab.click("Open it anyway")
  expect tab.is_visible("Nothing was done, because the day has just changed. Look again.")
  expect offered(tab).has("MAJ-2") and not offered(tab).has("MAJ-3")
}

test "a warning opens nothing once another tab has moved the clock" {
  (tab, other) = (open_tab("/"), open_tab("/"))
  preview(tab, "MAJ-2")
  tab.click("Open MAJ-2 for OR 2")
  other.click("Forward 15 minutes")
  tab.click("Open it anyway")
  expect tab.is_visible("Nothing was done, because the day has just changed. Look again.")
  expect offered(tab).has("MAJ-2")
}

test "a risky tray is opened for the room that asked" {
  tab = open_tab("/")
  tab.click("OR 4")
  preview(tab, "HYS-1")
  tab.click("Open HYS-1 for OR 4")
  tab.click("Open it anyway")
  expect tab.texts(css(".receipt hgroup > *")) == [
    "Take HYS-1 from Rack C, shelf 1 to OR 4",
    "It's logged as opened at 09:40. That sends 26 instruments for washing at 11:30, and it's back at 14:00.",
  ]
}

test "a tray that's opened a second time gets a receipt with its new times" {
  tab = open_tab("/")
  preview(tab, "BON-2")
  tab.click("Open BON-2 for OR 2")
  set_clock(tab, 13, 30)
  preview(tab, "BON-2")
  tab.click("Open BON-2 for OR 2")
  expect tab.texts(css(".receipt hgroup > p")) == [
    "It's logged as opened at 13:30. That sends 37 instruments for washing at 15:15, and it's back at 18:15.",
  ]
}

test "a tray that's back after midnight is said to be back tomorrow" {
  set_time_limit(120s)
  tab = open_tab("/")
  set_clock(tab, 18, 0)
  add_case(tab, "Washout", "OR 2", ("18:30", "21:00"), "Suture set")
  expect shortlist_for(tab, "Potts") == ["THO-1"] and first_source(tab) == ("THO-1", "Free")
  expect tab.has_text(css(".preview hgroup"), "so it's back at 00:30 tomorrow.")
  tab.click("Open THO-1 for OR 2")
  expect tab.has_text(css(".receipt hgroup"), "and it's back at 00:30 tomorrow.")
  tab.click("Stock")
  expect stock_row(tab, "THO-1")[5..] == ["–", "Opened, back at 00:30 tomorrow"]
}

test "the shortlist says so when no tray is left" {
  tab = open_tab("/")
  tab.click("OR 1")
  tab.click("Heaney clamp, 21 cm")
  tab.click("Open HYS-1 for OR 1")
  tab.click("Find another instrument")
  tab.click("Heaney clamp, 21 cm")
  expect tab.is_visible("No sealed tray or pack holds one right now.") and offered(tab).is_empty()
}

test "a double click on an instrument doesn't open a tray with the button that appears under it" {
  tab = open_tab("/")
  tab.resize(1360, 900)
  tab.click("Allis clamp, 15 cm")
  button = tab.bounding_box(css(".preview header button"))
  tab.click("Clear the search")
  tile = tab.bounding_box("Allis clamp, 15 cm")
  (x, y) = (button.x + button.width / 2.0, button.y + button.height / 2.0)
  expect tile.x < x < tile.x + tile.width and tile.y < y < tile.y + tile.height

  tab.point_at("Allis clamp, 15 cm", x - tile.x, y - tile.y)
  tab.double_click("Allis clamp, 15 cm")
  expect tab.texts(css("#answer")) == ["Allis clamp"] and tab.count(css("#receipt")) == 0
}
