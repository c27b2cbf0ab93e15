// What the page does when a save fails.
import json
import random
import test_tabs { BrowserTab, css, open_tab, role, wait }
import ./journal
import ./page_helpers {
  add_nickname, details, logged, offered, open_change_times, open_tray, saved_log, search,
  set_clock, shortlist_for,
}

with test_tabs

const not_saved = "Your changes couldn't be saved on this device."

fn dropped_lines(tab: BrowserTab) -> List<Text> { tab.texts(css(".dropped li")) }

const kelly_opened = "09:40 Opened P-03 for OR 2: Kelly clamp, 16 cm"

// There's room again, but nothing has been changed since.
fn with_p03_unsaved() -> BrowserTab {
  tab = open_tab("/")
  tab.set_storage_full(true)
  open_tray(tab, "P-03", "Kelly", "OR 2")
  tab.set_storage_full(false)
  expect tab.is_visible(not_saved)
  tab
}

test "with no room to save, the page says so, and a day can still be logged and started over" {
  tab = open_tab("/")
  tab.set_storage_full(true)
  open_tray(tab, "BON-2", "Kocher", "OR 2")
  expect tab.is_visible(not_saved)
  expect logged(tab).size == 1
  tab.click("Start the day over")
  tab.click("Start over")
  expect tab.count(css(".entries li")) == 0 and tab.count(css(".toast")) == 0
}

test "after a failed save, a tab goes on from another tab's save and lists what it dropped" {
  set_time_limit(120s)
  (tab, other) = (with_p03_unsaved(), open_tab("/"))
  for step in ["Stock", "Quarantine BON-2"] { other.click(step) }
  expect shortlist_for(tab, "Kocher") == ["MIN-2", "MIN-3", "HYS-1", "MAJ-2", "MAJ-3"]
  expect dropped_lines(tab) == [kelly_opened] and not tab.is_visible(not_saved)
  open_tray(tab, "MIN-2", "Kocher", "OR 2")
  tab.reload()
  expect logged(tab)
    == ["09:40 Opened MIN-2 for OR 2: Kocher clamp, 18 cm", "09:40 Quarantined BON-2"]
}

test "if no other tab has saved, an unsaved entry is saved with the next change" {
  tab = with_p03_unsaved()
  open_tray(tab, "BON-2", "Kocher", "OR 2")
  expect not tab.is_visible(not_saved) and dropped_lines(tab).is_empty()
  tab.reload()
  expect logged(tab) == ["09:40 Opened BON-2 for OR 2: Kocher clamp, 18 cm", kelly_opened]
}

test "a tray that's quarantined in the saved day isn't offered while its Undo is unsaved" {
  tab = open_tab("/")
  for step in ["Stock", "Quarantine BON-2"] { tab.click(step) }
  tab.set_storage_full(true)
  tab.click("Undo")
  expect logged(tab).is_empty() and shortlist_for(tab, "Volkmann") == ["THO-1"]
  tab.set_storage_full(false)
  tab.click("Forward 15 minutes")
  expect shortlist_for(tab, "Volkmann").has("BON-2")
}

test "what's unsaved, and then what's dropped, is told on every screen until it's dismissed" {
  set_time_limit(120s)
  (tab, other) = (with_p03_unsaved(), open_tab("/"))
  screens = ["Bookings", "Stock", "Log", role(:tab, "Search")]
  wait(1m)
  for screen in screens {
    tab.click(screen)
    expect tab.is_visible(not_saved)
  }

  other.click("Forward 15 minutes")
  tab.click("Forward 15 minutes")
  tab.reload()
  for screen in screens {
    tab.click(screen)
    expect dropped_lines(tab) == [kelly_opened] and dropped_lines(other).is_empty()
  }

  tab.click("Dismiss the list")
  expect tab.count(role(:alert)) == 0
  tab.reload()
  expect tab.count(role(:alert)) == 0 and tab.texts(role(:timer)) == ["10:10"]
}

test "a tab with unsaved work that hasn't heard of another's save doesn't open its tray" {
  tab = with_p03_unsaved()
  expect shortlist_for(tab, "Kocher")[0] == "BON-2"
  var saved = journal.fresh()
  saved.record(:quarantine("BON-2"))
  tab.store(:local, "which-tray", json.encode(saved), is_heard: false)
  tab.click("Open BON-2 for OR 2")
  expect tab.is_visible("Nothing was done, because the day has just changed. Look again.")
  expect saved_log(tab) == saved and dropped_lines(tab) == [kelly_opened]
  expect not shortlist_for(tab, "Kocher").has("BON-2")
}

test "a dropped entry can be logged again, even if that gives the very log that wasn't saved" {
  (tab, other) = (with_p03_unsaved(), open_tab("/"))
  for step in ["Kocher", "Open BON-2 for OR 2"] { other.click(step) }
  wait(1s)
  other.click("Undo")
  open_tray(tab, "P-03", "Kelly", "OR 2")
  expect not tab.is_visible(not_saved) and logged(other) == [kelly_opened]
}

test "a tab with unsaved work says so if the save becomes unreadable, and can start over" {
  unreadable = "The saved day couldn't be read, so this is a fresh one."
  tab = with_p03_unsaved()
  tab.store(:local, "which-tray", "nonsense")
  expect tab.is_visible(unreadable)
    and dropped_lines(tab) == [kelly_opened]
    and logged(tab).is_empty()
  tab.set_storage_full(each(false, true))
  for step in ["Start the day over", "Start over"] { tab.click(step) }
  expect not tab.is_visible(unreadable) and not tab.is_visible(not_saved)
}

test "an unsaved resterilizing doesn't bring a tray back, but an unsaved move of the clock does" {
  set_time_limit(120s)
  tab = open_tab("/")
  open_tray(tab, "P-03", "Kelly", "OR 2")
  tab.set_storage_full(true)
  for step in ["Stock", "Resterilize P-06"] { tab.click(step) }
  set_clock(tab, 12, 0)
  expect shortlist_for(tab, "Kelly").has("P-03") and not shortlist_for(tab, "Mixter").has("P-06")
  expect tab.texts(css(".left-out li")).has("P-06 Opened or quarantined in the saved day")
}

test "after a failed save, a tab goes on from another tab's nicknames and lists what it dropped" {
  (tab, other) = (open_tab("/"), open_tab("/"))
  tab.set_storage_full(true)
  expect search(tab, "Kocher") == "Kocher clamp" and add_nickname(tab, "gator").is_empty()
  expect tab.is_visible(not_saved)
  tab.set_storage_full(false)
  expect search(other, "Allis") == "Allis clamp" and add_nickname(other, "gator").is_empty()
  expect search(tab, "gator") == "Allis clamp"
  expect dropped_lines(tab) == ["Added the nickname “gator” to Kocher clamp, 18 cm"]
  expect search(tab, "Deaver") == "Deaver retractor" and add_nickname(tab, "whale").is_empty()
  tab.reload()
  expect search(tab, "whale") == "Deaver retractor" and search(tab, "gator") == "Allis clamp"
}

test "another tab's save of the day drops this one's changes to the day, and not to the nicknames" {
  set_time_limit(120s)
  (tab, other) = (open_tab("/"), open_tab("/"))
  tab.set_storage_full(true)
  open_change_times(tab, "Hernia repair")
  tab.type("Ends", "11:30")
  tab.click("Confirm")
  wait(1s)
  tab.click("Cancel Port placement")
  expect search(tab, "Kocher") == "Kocher clamp" and add_nickname(tab, "gator").is_empty()
  warnings: List<Text> = [
    "A reload would lose your changes to the day.",
    "A reload would lose your changes to the nicknames.",
  ]
  expect tab.texts(css(".saving p")) == warnings

  tab.set_storage_full(false)
  other.click("Forward 15 minutes")
  expect dropped_lines(tab) == [
    "09:40 Changed Hernia repair (OR 2) from 08:45–10:30 to 08:45–11:30, which pushed Lumpectomy "
      + "from 11:15–12:30 to 11:30–12:45",
    "09:40 Canceled Port placement (OR 2, 16:30)",
  ]
  expect tab.texts(css(".saving p")) == warnings[1..]
  expect search(tab, "gator") == "Kocher clamp" and offered(tab)[0] == "BON-2"
}

test "a tray that's quarantined in the saved day isn't offered while starting over is unsaved" {
  set_time_limit(120s)
  tab = open_tab("/")
  for step in ["Stock", "Quarantine BON-2"] { tab.click(step) }
  tab.set_storage_full(true)
  for step in ["Log", "Start the day over", "Start over"] { tab.click(step) }
  expect logged(tab).is_empty() and tab.is_visible(not_saved)
  expect shortlist_for(tab, "Volkmann") == ["THO-1"]
  expect tab.texts(css(".left-out li"))
    == ["BON-1 Opened, back at 14:30", "BON-2 Opened or quarantined in the saved day"]
  tab.reload()
  expect logged(tab) == ["09:40 Quarantined BON-2"]
}

test "what's unsaved or dropped stays in sight on a phone, even from the foot of Stock" {
  set_time_limit(120s)
  (tab, other) = (open_tab("/"), open_tab("/"))
  tab.resize(360, 800)
  tab.set_storage_full(true)
  for step in ["Stock", "Quarantine P-12"] { tab.click(step) }
  expect tab.bounding_box(css(".saving .alert")).y >= 0.0
  tab.set_storage_full(false)
  other.click("Forward 15 minutes")
  expect tab.bounding_box(css(".dropped")).y >= 0.0 and not tab.overflows_horizontally(css("html"))
}

// In the rest of these, two tabs change the day and the nicknames while storage fills and empties,
// beside a plain model of what's saved and what each tab has.

// All of these hold a Kocher, so one search shows which are on offer.
const trays: List<Text> = ["BON-2", "HYS-1", "MAJ-2", "MAJ-3", "MIN-2", "MIN-3"]
const names: List<Text> = ["gator", "lobster", "nipper", "duckbill", "penguin"]

type Side = Int where 0 <= it <= 1
type Deed = open | quarantine | undo | add_nickname | remove_nickname | dismiss
data Step { side: Side, is_full: Bool, deed: Deed }

// A log entry or a nickname, and how the page lists the loss of adding it or of taking it back.
data Item { name: Text, added: Text, taken_back: Text }

data Model { saved: List<Item> = [], tabs: [List<Item>; 2] = [[], []], used: Int = 0 }

// Returns what the other tab loses by it.
fn Model.change(edit self, step: Step, take items: List<Item>) -> List<Text> {
  @tabs[step.side] = items
  if step.is_full or items == @saved { return [] }
  other = copy @tabs[1 - step.side]
  lost = @saved.filter(it => not other.has(it)).map(it => it.taken_back)
    + other.filter(it => not @saved.has(it)).map(it => it.added)
  @saved = items
  @tabs[1 - step.side] = items
  lost
}

fn Model.add(edit self, step: Step, item: Item) -> List<Text> {
  @used += 1
  @change(step, @tabs[step.side] + [item])
}

fn Model.take_back(edit self, step: Step) -> List<Text> {
  items = copy @tabs[step.side]
  @change(step, items[..items.size - 1])
}

fn entry(code: Str, deed: Str) -> Item {
  Item { name: code, added: "09:40 {deed}", taken_back: "Took back: 09:40 {deed}" }
}

fn nickname(name: Str) -> Item {
  Item {
    name,
    added: "Added the nickname “{name}” to Kocher clamp, 18 cm",
    taken_back: "Removed the nickname “{name}” from Kocher clamp, 18 cm",
  }
}

// Takes the step if it can be taken, and returns what the other tab loses by it.
fn take_step(tab: BrowserTab, step: Step, edit day: Model, edit own: Model) -> List<Text> {
  match step.deed {
    :open => {
      code = trays.get(day.used) else return []
      open_tray(tab, code, "Kocher", "OR 2")
      day.add(step, entry(code, "Opened {code} for OR 2: Kocher clamp, 18 cm"))
    }
    :quarantine => {
      code = trays.get(day.used) else return []
      for label in ["Stock", "Quarantine {code}"] { tab.click(label) }
      day.add(step, entry(code, "Quarantined {code}"))
    }
    :undo => {
      if day.tabs[step.side].is_empty() { return [] }
      for label in ["Log", "Undo the latest"] { tab.click(label) }
      day.take_back(step)
    }
    :add_nickname => {
      name = names.get(own.used) else return []
      expect add_nickname(tab, name).is_empty()
      own.add(step, nickname(name))
    }
    :remove_nickname => {
      last = own.tabs[step.side].last() else return []
      tab.click("Remove “{last.name}”")
      own.take_back(step)
    }
    :dismiss => {
      if not dropped_lines(tab).is_empty() { tab.click("Dismiss the list") }
      []
    }
  }
}

fn expect_as_modeled(steps: [Step]) {
  tabs = [open_tab("/"), open_tab("/")]
  var day = Model {}, own = Model {}, lost: [List<Text>; 2] = [[], []]
  for tab in tabs { tab.click("Kocher") }
  for step in steps {
    wait(1s)
    tabs[step.side].set_storage_full(step.is_full)
    lost[1 - step.side].append(take_step(tabs[step.side], step, edit day, edit own))
    if step.deed == :dismiss { lost[step.side] = [] }
    for side, tab in tabs {
      (entries, added) = (day.tabs[side], own.tabs[side])
      expect logged(tab) == entries.reversed().map(it => it.added)
      expect shortlist_for(tab, "Kocher").sorted()
        == trays.filter(code => not (day.saved + entries).any(it => it.name == code))
      expect details(tab) == "18 cm · “ochsner”{added.map(it => ", “{it.name}”").join("")}"
      expect tab.is_visible(not_saved) == (entries != day.saved or added != own.saved)
      expect dropped_lines(tab) == lost[side]
    }
  }

  fresh = open_tab("/")
  expect logged(fresh) == day.saved.reversed().map(it => it.added)
}

// A step takes over a second, so there are a few long walks and not many generated short ones.
test "whichever saves fail, no tab offers a tray that's saved as out, or loses work in silence" {
  set_time_limit(120s)
  var rng = random.new(each(0..6))
  var steps = List<Step>()
  for _ in 0..14 {
    deed = Deed.all[rng.below(Deed.all.size)]
    steps.push(Step { side: rng.below(2), is_full: rng.below(2) == 0, deed })
  }

  expect_as_modeled(steps)
}

test "undoing the only unsaved entry saves nothing, so another tab keeps its own" {
  expect_as_modeled([
    Step { side: 0, is_full: true, deed: :open },
    Step { side: 1, is_full: true, deed: :open },
    Step { side: 0, is_full: false, deed: :undo },
  ])
}

test "a tab can lose work twice, and each tab can lose it to the other" {
  set_time_limit(120s)
  (add, take_back) = each((Deed.open, Deed.undo), (Deed.add_nickname, Deed.remove_nickname))
  steps: List<(Side, Bool, Deed)> = [
    (0, false, add), (0, true, take_back), (1, false, add), (0, true, add), (1, true, add),
    (1, false, take_back), (1, true, take_back), (0, false, add), (0, false, :dismiss),
  ]
  expect_as_modeled(steps.map(((side, is_full, deed)) => Step { side, is_full, deed }))
}
