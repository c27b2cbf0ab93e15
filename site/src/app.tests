import test_tabs { BrowserTab, css, open_tab, role }
import ./page_helpers { add_case, first_source, offered, search }

with test_tabs

test "README.md's example runs as it's shown" {
  tab = open_tab("/")
  expect tab.texts(role(:timer)) == ["09:40"]
  search(tab, "Kocher")
  expect offered(tab).size == 6 and offered(tab)[3] == "HYS-1"
  expect first_source(tab) == ("BON-2", "Free")
  expect tab.texts(css(".source .washing"))[0] == "37 instruments to wash"
  expect tab.texts(css(".source .effect"))[3]
    .ends_with("Hysterectomy set until 13:00, 30 min late.")
  tab.click(css(".source .code", text: "BON-2"))
  tab.click("Open BON-2 for OR 2")
  expect tab.texts(css("#receipt")) == ["Take BON-2 from Rack C, shelf 4 to OR 2"]
  expect tab.has_text(css(".receipt hgroup"), "it's back at 13:30.")
}

test "every screen fits a phone" {
  tab = open_tab("/")
  tab.resize(360, 800)
  for step in [
    css(".examples button", text: "Kocher"),
    css(".source .code", text: "MAJ-2"),
    "Bookings",
    "Stock",
    "Log",
  ] {
    expect not tab.overflows_horizontally(css("html"))
    tab.click(step)
  }

  expect not tab.overflows_horizontally(css("html"))
}

test "on a phone the whole shortlist shows first, and a tap brings up a tray's preview" {
  tab = open_tab("/")
  tab.resize(360, 800)
  tab.click("Kocher")
  expect not tab.is_visible("Open BON-2 for OR 2")
  tab.click(css(".source .code", text: "BON-2"))
  expect tab.is_visible("Open BON-2 for OR 2")
}

test "clicking and typing at random never breaks the page" {
  set_time_limit(120s)
  tab = open_tab("/")
  tab.click(each("Kocher", "Bookings", "Stock"))
  tab.run_random_steps(60)
}

// The case goes short, so its name is on every screen.
fn book_on_a_phone(title: Str) -> BrowserTab {
  tab = open_tab("/")
  tab.resize(360, 800)
  add_case(tab, title, "OR 4", ("18:00", "19:00"), "Vascular set")
  tab
}

test "a long name doesn't push Undo off a phone" {
  tab = book_on_a_phone("Pancreaticoduodenectomy/cholangiography")
  undo = tab.bounding_box("Undo")
  expect undo.x + undo.width <= 360.0
}

test "the widest word that can be typed fits a phone, wherever it's shown" {
  set_time_limit(120s)
  word = "W".repeat(40)
  tab = book_on_a_phone(word)
  for step in ["Log", "Stock", "Bookings", role(:tab, "Search")] {
    tab.click(step)
    expect not tab.overflows_horizontally(css("html"))
  }

  for typed in [word[..], "mosquito {word}", "satinsky"] {
    search(tab, typed)
    expect not tab.overflows_horizontally(css("html"))
  }

  tab.press_in(css(".source", showing: "VAS-1"), "enter")
  expect not tab.overflows_horizontally(css("html"))
}

test "a suggested start and all that it would do fit a phone, even with the widest name" {
  set_time_limit(120s)
  word = "W".repeat(40)
  tab = book_on_a_phone(word)
  tab.click("Try 20:00 for {word}")
  expect tab.has_text(css("dialog"), "would stop being short.")
  expect not tab.overflows_horizontally(css("dialog"))
    and not tab.overflows_horizontally(css("html"))
  tab.click("Confirm")
  expect tab.count(css("dialog")) == 0 and tab.count(css(".shortfalls")) == 0
}
