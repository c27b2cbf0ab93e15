import json
import test_tabs { BrowserTab, css, open_tab, role, wait }
import ./page_helpers { logged, saved_log }

with test_tabs

// What to click to reach each button that changes the log, ending with that button.
fn ways_to_change_the_log() -> List<List<Text>> {
  [
    ["Kocher", "Open BON-2 for OR 2"],
    ["Kocher", "Open BON-2 for OR 2", "Undo"],
    ["Heaney clamp, 21 cm", "Open HYS-1 for OR 2", "Open it anyway"],
    ["Stock", "Quarantine THO-1"],
    ["Stock", "Quarantine THO-1", "Undo"],
    ["Stock", "Resterilize PLA-2"],
    ["Bookings", "Cancel Lumpectomy"],
    ["Bookings", "Change times of Hernia repair", "Finish now", "Confirm"],
    ["Bookings", "Change times of Hernia repair", "Finish now", "Confirm", "Undo"],
    ["Log", "Undo the latest"],
    ["Log", "Start the day over", "Start over"],
  ]
}

// A tab whose log has two entries, with every step taken but the last.
fn about_to_finish(steps: [Text], browser: Str = "tab") -> BrowserTab {
  tab = open_tab("/", browser: browser)
  var saved = journal.fresh()
  for code in ["P-01", "P-02"] { saved.record(:quarantine(code)) }
  tab.store(:local, "which-tray", json.encode(saved))
  for step in steps[..steps.size - 1] {
    tab.click(step)
    wait(1s)
  }

  tab
}

fn saved_acts(tab: BrowserTab) -> List<Act> { saved_log(tab).entries.map(entry => entry.act) }

test "a double click changes the log just as one click does" {
  set_time_limit(120s)
  steps = ways_to_change_the_log()[each(0..ways_to_change_the_log().size)]
  (once, twice) = (about_to_finish(steps), about_to_finish(steps, browser: "other"))
  before = saved_acts(once)
  once.click(steps[steps.size - 1])
  twice.double_click(steps[steps.size - 1])
  expect saved_acts(once) != before
  expect saved_acts(twice) == saved_acts(once)
}

// "Undo the latest" is left out, since it says the same at each press and can be meant twice.
test "a key that's pressed twice changes the log just as one press does" {
  set_time_limit(120s)
  ways = ways_to_change_the_log().filter(it => it.last() != "Undo the latest")
  steps = ways[each(0..ways.size)]
  (once, twice) = (about_to_finish(steps), about_to_finish(steps, browser: "other"))
  for tab in [once, twice] { tab.press_in(steps[steps.size - 1], "enter") }
  twice.press("enter")

  // A toast gives the focus back to the button that made it, so that's what is pressed next.
  again: List<Act> = if steps[1..] == ["Quarantine THO-1", "Undo"] {
    [:quarantine("THO-1")]
  } else {
    []
  }

  expect saved_acts(twice) == saved_acts(once) + again
}

test "a question or an Undo that has been left waiting never erases another tab's entry" {
  set_time_limit(120s)
  steps: List<Text> = each(
    ["Heaney clamp, 21 cm", "Open HYS-1 for OR 2", "Open it anyway"],
    ["Stock", "Quarantine THO-1", "Undo"],
    ["Log", "Start the day over", "Start over"],
  )
  (tab, other) = (about_to_finish(steps), open_tab("/"))
  other.click("Stock")
  other.click("Quarantine BON-2")
  before = saved_acts(other)
  tab.click(steps[steps.size - 1])
  expect before.has(:quarantine("BON-2")) and saved_acts(tab) == before
}

test "a saved entry is either in the log, or the page says that the save couldn't be read" {
  good = `{"now":600,"entries":[{"at":590,"act":{"quarantine":"BON-2"}}]}`
  text = each(
    good,
    good[..30],
    good.replace("600", "9999"),
    good.replace("590", "610"),
    good.replace("quarantine", "recall"),
    good.replace("BON-2", "BON-9"),
    good.replace("BON-2", "BON-1"),
  )
  tab = open_tab("/")
  tab.store(:local, "which-tray", text)
  if each(false, true) { tab.reload() }
  expect logged(tab).size == Int(text == good)
  expect tab.is_visible("The saved day couldn't be read, so this is a fresh one.") == (text != good)
}

test "no Undo changes the day unless the clock is at the minute of the latest entry" {
  set_time_limit(120s)
  undos = ways_to_change_the_log().filter(it => it[it.size - 1].starts_with("Undo"))
  steps = undos[each(0..undos.size)]
  (hour, minute, is_moved_here) = each((9, 40, true), (9, 41, false), (9, 45, true), (19, 0, false))
  is_too_late = (hour, minute) != (9, 40)
  tab = about_to_finish(steps)
  var moved = saved_log(tab)
  moved.set_clock(clock.at(hour, minute))
  if is_moved_here {
    page_helpers.set_clock(tab, hour, minute)
  } else {
    tab.store(:local, "which-tray", json.encode(moved))
  }

  tab.click(steps[steps.size - 1])
  if not is_too_late { _ = moved.entries.pop() }
  expect saved_log(tab) == moved
  expect tab.is_visible("To undo that, the clock has to go back to 09:40.") == is_too_late
}
