import test_tabs { BrowserTab, css, open_tab, role, wait }
import ../page_helpers { logged, offered, set_clock, shortlist_for, stock_row }

with test_tabs

fn open_stock() -> BrowserTab {
  tab = open_tab("/")
  tab.click("Stock")
  tab
}

fn best_kocher(tab: BrowserTab) -> Text {
  tab.click(role(:tab, "Search"))
  tab.click("Kocher")
  offered(tab)[0]
}

test "the stock lists each tray's place, size, turnaround, date and state" {
  tab = open_stock()
  expect stock_row(tab, "VAS-1")
    == ["VAS-1", "Vascular set", "Rack B, shelf 3", "28", "2 h 30 min", "88", "Sealed"]
  expect stock_row(tab, "MAJ-1")[6] == "Opened, back at 13:00"
  expect stock_row(tab, "PLA-2")[6] == "Expired 3 days ago"
  expect not tab.is_visible("Quarantine MAJ-1") and tab.is_visible("Quarantine MAJ-2")
}

test "a quarantined tray isn't offered, until that's undone" {
  tab = open_stock()
  tab.click("Quarantine BON-2")
  expect best_kocher(tab) == "MIN-2"
  tab.click("Undo")
  expect best_kocher(tab) == "BON-2"
}

test "a double click on Quarantine doesn't also resterilize" {
  tab = open_stock()
  tab.double_click("Quarantine BON-2")
  expect stock_row(tab, "BON-2")[6] == "Quarantined"
}

test "a key that's pressed twice on Quarantine doesn't also resterilize, but can do so later" {
  set_time_limit(120s)
  key = each("enter", "space")
  tab = open_stock()
  tab.press_in("Quarantine BON-2", key)
  tab.press(key)
  expect logged(tab) == ["09:40 Quarantined BON-2"]
  set_clock(tab, 12, 40)
  expect shortlist_for(tab, "Volkmann") == ["THO-1"]
  tab.click("Stock")
  wait(2s)
  tab.press_in("Resterilize BON-2", key)
  expect logged(tab)[0] == "12:40 Sent BON-2 to be sterilized again"
}

type Press = enter | space | click | held_enter | held_space

fn press(tab: BrowserTab, way: Press, target: Str) {
  match way {
    :enter | :space => tab.press_in(target, way.name)
    :click => tab.click(target)
    :held_enter | :held_space => {
      key = if way == :held_enter { "enter" } else { "space" }
      tab.focus(target)
      tab.key_down(key)
      for _ in 0..3 {
        wait(600ms)
        tab.key_repeat(key)
      }

      tab.key_up(key)
    }
  }
}

test "no kind of press resterilizes within a second of Quarantine, and each does after that" {
  set_time_limit(120s)
  (way, gap) = (Press.all[each(0..Press.all.size)], each(0ms, 900ms))
  tab = open_stock()
  tab.press_in("Quarantine BON-2", "enter")
  wait(gap)
  press(tab, way, "Resterilize BON-2")
  expect stock_row(tab, "BON-2")[6] == "Quarantined"
  wait(1100ms)
  press(tab, way, "Resterilize BON-2")
  expect stock_row(tab, "BON-2")[6] == "Opened, back at 12:40"
}

test "a run of quick presses only quarantines, however long it lasts" {
  tab = open_stock()
  tab.focus("Quarantine BON-2")
  for _ in 0..4 {
    tab.press("enter")
    wait(700ms)
  }

  expect logged(tab) == ["09:40 Quarantined BON-2"]
}

test "a key that's held on Quarantine only quarantines" {
  tab = open_stock()
  press(tab, each(Press.held_enter, Press.held_space), "Quarantine BON-2")
  expect logged(tab) == ["09:40 Quarantined BON-2"]
}

test "a second press does nothing more, though the table is sorted or searched by status" {
  set_time_limit(120s)
  tab = open_stock()
  if each(false, true) { tab.click("Status") } else { tab.type(role(:field, "Search"), "Sealed") }
  wait(1s)
  tab.press_in("Quarantine BON-2", "enter")
  tab.press("enter")
  expect logged(tab) == ["09:40 Quarantined BON-2"]
}

test "a resterilized pack is offered once its turnaround is over, and no sooner" {
  tab = open_stock()
  tab.click("Resterilize P-04")
  set_clock(tab, 10, 50)
  expect best_kocher(tab) != "P-04"
  set_clock(tab, 10, 55)
  expect best_kocher(tab) == "P-04"
}

test "resterilizing a spare mends a shortfall" {
  tab = open_stock()
  tab.click("Quarantine VAS-1")
  expect tab.texts(css(".shortfalls p")) == [
    "Liver resection (OR 1, 14:00) has no Vascular set before it ends at 17:30, and will go without.",
  ]
  tab.click("Resterilize VAS-2")
  expect tab.count(css(".shortfalls")) == 0
}

test "an old Undo doesn't take back something newer" {
  tab = open_stock()
  tab.click("Quarantine THO-1")
  _ = best_kocher(tab)
  tab.click("Open BON-2 for OR 2")
  tab.click(css(".toast button", text: "Undo"))
  expect tab.is_visible("That can't be undone from here, because the log has changed since.")
  expect logged(tab).size == 2
}

test "an old Undo doesn't take back what another tab has logged in its place" {
  (tab, other) = (open_stock(), open_tab("/"))
  tab.click("Quarantine THO-1")
  other.click("Log")
  other.click("Undo the latest")
  other.click("Stock")
  other.click("Quarantine BON-2")
  tab.click(css(".toast button", text: "Undo"))
  expect tab.is_visible("That can't be undone from here, because the log has changed since.")
  expect stock_row(tab, "BON-2")[6] == "Quarantined" and stock_row(tab, "THO-1")[6] == "Sealed"
}

test "a row's button is in sight on a small laptop" {
  tab = open_stock()
  tab.resize(1024, 768)
  (button, panel) = (tab.bounding_box("Quarantine MAJ-2"), tab.bounding_box(css(".panel")))
  expect button.x + button.width < panel.x + panel.width
}
