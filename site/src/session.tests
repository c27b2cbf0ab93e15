import json
import test_tabs { BrowserTab, css, open_tab, role, wait }
import ./page_helpers { logged, open_tray, shortlist_for }

with test_tabs

// What to click to reach each button that changes the log, ending with that button.
fn ways_to_change_the_log() -> List<List<Text>> {
  [
    ["Kocher", "Open BON-2 for OR 2"],
    ["Kocher", "Open BON-2 for OR 2", "Undo"],
    ["Heaney clamp, 21 cm", "Open HYS-1 for OR 2", "Open it anyway"],
    ["Stock", "Quarantine THO-1"],
    ["Stock", "Quarantine THO-1", "Undo"],
    ["Stock", "Resterilize PLA-2"],
    ["Bookings", "Cancel Lumpectomy"],
    ["Bookings", "Change times of Hernia repair", "Finish now", "Confirm"],
    ["Bookings", "Change times of Hernia repair", "Finish now", "Confirm", "Undo"],
    ["Log", "Undo the latest"],
    ["Log", "Start the day over", "Start over"],
  ]
}

// A tab whose log has two entries, with every step taken but the last.
fn about_to_finish(steps: [Text], browser: Str = "tab") -> BrowserTab {
  tab = open_tab("/", browser: browser)
  var saved = journal.fresh()
  for code in ["P-01", "P-02"] { saved.record(:quarantine(code)) }
  tab.store(:local, "which-tray", json.encode(saved))
  for step in steps[..steps.size - 1] {
    tab.click(step)
    wait(1s)
  }

  tab
}

fn saved_log(tab: BrowserTab) -> Journal {
  text = tab.stored(:local, "which-tray") else panic("nothing is saved")
  journal.read(text) else panic("the save can't be read")
}

fn saved_acts(tab: BrowserTab) -> List<Act> { saved_log(tab).entries.map(entry => entry.act) }

test "a double click changes the log just as one click does" {
  set_time_limit(120s)
  steps = ways_to_change_the_log()[each(0..ways_to_change_the_log().size)]
  (once, twice) = (about_to_finish(steps), about_to_finish(steps, browser: "other"))
  before = saved_acts(once)
  once.click(steps[steps.size - 1])
  twice.double_click(steps[steps.size - 1])
  expect saved_acts(once) != before
  expect saved_acts(twice) == saved_acts(once)
}

// "Undo the latest" is left out, since it says the same at each press and can be meant twice.
test "a key that's pressed twice changes the log just as one press does" {
  set_time_limit(120s)
  ways = ways_to_change_the_log().filter(it => it.last() != "Undo the latest")
  steps = ways[each(0..ways.size)]
  (once, twice) = (about_to_finish(steps), about_to_finish(steps, browser: "other"))
  for tab in [once, twice] { tab.press_in(steps[steps.size - 1], "enter") }
  twice.press("enter")

  // A toast gives the focus back to the button that made it, so that's what is pressed next.
  again: List<Act> = if steps[1..] == ["Quarantine THO-1", "Undo"] {
    [:quarantine("THO-1")]
  } else {
    []
  }

  expect saved_acts(twice) == saved_acts(once) + again
}

test "a question or an Undo that has been left waiting never erases another tab's entry" {
  set_time_limit(120s)
  steps: List<Text> = each(
    ["Heaney clamp, 21 cm", "Open HYS-1 for OR 2", "Open it anyway"],
    ["Stock", "Quarantine THO-1", "Undo"],
    ["Log", "Start the day over", "Start over"],
  )
  (tab, other) = (about_to_finish(steps), open_tab("/"))
  other.click("Stock")
  other.click("Quarantine BON-2")
  before = saved_acts(other)
  tab.click(steps[steps.size - 1])
  expect before.has(:quarantine("BON-2")) and saved_acts(tab) == before
}

test "a saved entry is either in the log, or the page says that the save couldn't be read" {
  good = `{"now":600,"entries":[{"at":590,"act":{"quarantine":"BON-2"}}]}`
  text = each(
    good,
    good[..30],
    good.replace("600", "9999"),
    good.replace("590", "610"),
    good.replace("quarantine", "recall"),
    good.replace("BON-2", "BON-9"),
    good.replace("BON-2", "BON-1"),
  )
  tab = open_tab("/")
  tab.store(:local, "which-tray", text)
  if each(false, true) { tab.reload() }
  expect logged(tab).size == Int(text == good)
  expect tab.is_visible("The saved day couldn't be read, so this is a fresh one.") == (text != good)
}

test "no Undo changes the day unless the clock is at the minute of the latest entry" {
  set_time_limit(120s)
  undos = ways_to_change_the_log().filter(it => it[it.size - 1].starts_with("Undo"))
  steps = undos[each(0..undos.size)]
  (hour, minute, is_moved_here) = each((9, 40, true), (9, 41, false), (9, 45, true), (19, 0, false))
  is_too_late = (hour, minute) != (9, 40)
  tab = about_to_finish(steps)
  var moved = saved_log(tab)
  moved.set_clock(clock.at(hour, minute))
  if is_moved_here {
    page_helpers.set_clock(tab, hour, minute)
  } else {
    tab.store(:local, "which-tray", json.encode(moved))
  }

  tab.click(steps[steps.size - 1])
  if not is_too_late { _ = moved.entries.pop() }
  expect saved_log(tab) == moved
  expect tab.is_visible("To undo that, the clock has to go back to 09:40.") == is_too_late
}

pub const not_saved = "Your changes couldn't be saved on this device."

pub fn dropped(tab: BrowserTab) -> List<Text> { tab.texts(css(".dropped li")) }

const kelly_opened = "09:40 Opened P-03 for OR 2: Kelly clamp, 16 cm"

// There's room again, but nothing has been changed since.
fn with_p03_unsaved() -> BrowserTab {
  tab = open_tab("/")
  tab.set_storage_full(true)
  open_tray(tab, "P-03", "Kelly", "OR 2")
  tab.set_storage_full(false)
  expect tab.is_visible(not_saved)
  tab
}

test "after a failed save, a tab goes on from another tab's save and lists what it dropped" {
  set_time_limit(120s)
  (tab, other) = (with_p03_unsaved(), open_tab("/"))
  for step in ["Stock", "Quarantine BON-2"] { other.click(step) }
  expect shortlist_for(tab, "Kocher") == ["MIN-2", "MIN-3", "HYS-1", "MAJ-2", "MAJ-3"]
  expect dropped(tab) == [kelly_opened] and not tab.is_visible(not_saved)
  open_tray(tab, "MIN-2", "Kocher", "OR 2")
  tab.reload()
  expect logged(tab)
    == ["09:40 Opened MIN-2 for OR 2: Kocher clamp, 18 cm", "09:40 Quarantined BON-2"]
}

test "if no other tab has saved, an unsaved entry is saved with the next change" {
  tab = with_p03_unsaved()
  open_tray(tab, "BON-2", "Kocher", "OR 2")
  expect not tab.is_visible(not_saved) and dropped(tab).is_empty()
  tab.reload()
  expect logged(tab) == ["09:40 Opened BON-2 for OR 2: Kocher clamp, 18 cm", kelly_opened]
}

test "a tray that's quarantined in the saved day isn't offered while its Undo is unsaved" {
  tab = open_tab("/")
  for step in ["Stock", "Quarantine BON-2"] { tab.click(step) }
  tab.set_storage_full(true)
  tab.click("Undo")
  expect logged(tab).is_empty() and shortlist_for(tab, "Volkmann") == ["THO-1"]
  tab.set_storage_full(false)
  tab.click("Forward 15 minutes")
  expect shortlist_for(tab, "Volkmann").has("BON-2")
}

test "what's unsaved, and then what's dropped, is told on every screen until it's dismissed" {
  set_time_limit(120s)
  (tab, other) = (with_p03_unsaved(), open_tab("/"))
  screens = ["Bookings", "Stock", "Log", role(:tab, "Search")]
  wait(1m)
  for screen in screens {
    tab.click(screen)
    expect tab.is_visible(not_saved)
  }

  other.click("Forward 15 minutes")
  tab.click("Forward 15 minutes")
  tab.reload()
  for screen in screens {
    tab.click(screen)
    expect dropped(tab) == [kelly_opened] and dropped(other).is_empty()
  }

  tab.click("Dismiss the list")
  expect tab.count(role(:alert)) == 0
  tab.reload()
  expect tab.count(role(:alert)) == 0 and tab.texts(role(:timer)) == ["10:10"]
}

test "a tab with unsaved work that hasn't heard of another's save doesn't open its tray" {
  tab = with_p03_unsaved()
  expect shortlist_for(tab, "Kocher")[0] == "BON-2"
  var saved = journal.fresh()
  saved.record(:quarantine("BON-2"))
  tab.store(:local, "which-tray", json.encode(saved), is_heard: false)
  tab.click("Open BON-2 for OR 2")
  expect tab.is_visible("Nothing was done, because the day has just changed. Look again.")
  expect saved_log(tab) == saved and dropped(tab) == [kelly_opened]
  expect not shortlist_for(tab, "Kocher").has("BON-2")
}

test "a dropped entry can be logged again, even if that gives the very log that wasn't saved" {
  (tab, other) = (with_p03_unsaved(), open_tab("/"))
  for step in ["Kocher", "Open BON-2 for OR 2"] { other.click(step) }
  wait(1s)
  other.click("Undo")
  open_tray(tab, "P-03", "Kelly", "OR 2")
  expect not tab.is_visible(not_saved) and logged(other) == [kelly_opened]
}

test "a tab with unsaved work says so if the save becomes unreadable, and can start over" {
  lost = "The saved day couldn't be read, so this is a fresh one."
  tab = with_p03_unsaved()
  tab.store(:local, "which-tray", "nonsense")
  expect tab.is_visible(lost) and dropped(tab) == [kelly_opened] and logged(tab).is_empty()
  tab.set_storage_full(each(false, true))
  for step in ["Start the day over", "Start over"] { tab.click(step) }
  expect not tab.is_visible(lost) and not tab.is_visible(not_saved)
}

test "an unsaved resterilizing doesn't bring a tray back, but an unsaved move of the clock does" {
  set_time_limit(120s)
  tab = open_tab("/")
  open_tray(tab, "P-03", "Kelly", "OR 2")
  tab.set_storage_full(true)
  for step in ["Stock", "Resterilize P-06"] { tab.click(step) }
  page_helpers.set_clock(tab, 12, 0)
  expect shortlist_for(tab, "Kelly").has("P-03") and not shortlist_for(tab, "Mixter").has("P-06")
  expect tab.texts(css(".left-out li")).has("P-06 Opened or quarantined in the saved day")
}
