// Two tabs change the day and the nicknames while storage fills and empties, beside a plain model
// of what's saved and what each tab has.
import random
import test_tabs { BrowserTab, css, open_tab, role, wait }
import ./page_helpers { add_nickname, details, logged, open_tray, shortlist_for }
import ./session { dropped, not_saved }

with test_tabs

// All of these hold a Kocher, so one search shows which are on offer.
const trays: List<Text> = ["BON-2", "HYS-1", "MAJ-2", "MAJ-3", "MIN-2", "MIN-3"]
const names: List<Text> = ["gator", "lobster", "nipper", "duckbill", "penguin"]

type Side = Int where 0 <= it <= 1
type Deed = open | quarantine | undo | add_nickname | remove_nickname | dismiss
data Step { side: Side, is_full: Bool, deed: Deed }

// A log entry or a nickname, and how the page lists the loss of adding it or of taking it back.
data Item { name: Text, added: Text, taken_back: Text }

data Model { saved: List<Item> = [], tabs: [List<Item>; 2] = [[], []], used: Int = 0 }

// Returns what the other tab loses by it.
fn Model.change(edit self, step: Step, take items: List<Item>) -> List<Text> {
  @tabs[step.side] = items
  if step.is_full or items == @saved { return [] }
  other = copy @tabs[1 - step.side]
  lost = @saved.filter(it => not other.has(it)).map(it => it.taken_back)
    + other.filter(it => not @saved.has(it)).map(it => it.added)
  @saved = items
  @tabs[1 - step.side] = items
  lost
}

fn Model.add(edit self, step: Step, item: Item) -> List<Text> {
  @used += 1
  @change(step, @tabs[step.side] + [item])
}

fn Model.take_back(edit self, step: Step) -> List<Text> {
  items = copy @tabs[step.side]
  @change(step, items[..items.size - 1])
}

fn entry(code: Str, deed: Str) -> Item {
  Item { name: code, added: "09:40 {deed}", taken_back: "Took back: 09:40 {deed}" }
}

fn nickname(name: Str) -> Item {
  Item {
    name,
    added: "Added the nickname “{name}” to Kocher clamp, 18 cm",
    taken_back: "Removed the nickname “{name}” from Kocher clamp, 18 cm",
  }
}

// Takes the step if it can be taken, and returns what the other tab loses by it.
fn take_step(tab: BrowserTab, step: Step, edit day: Model, edit own: Model) -> List<Text> {
  match step.deed {
    :open => {
      code = trays.get(day.used) else return []
      open_tray(tab, code, "Kocher", "OR 2")
      day.add(step, entry(code, "Opened {code} for OR 2: Kocher clamp, 18 cm"))
    }
    :quarantine => {
      code = trays.get(day.used) else return []
      for label in ["Stock", "Quarantine {code}"] { tab.click(label) }
      day.add(step, entry(code, "Quarantined {code}"))
    }
    :undo => {
      if day.tabs[step.side].is_empty() { return [] }
      for label in ["Log", "Undo the latest"] { tab.click(label) }
      day.take_back(step)
    }
    :add_nickname => {
      name = names.get(own.used) else return []
      expect add_nickname(tab, name).is_empty()
      own.add(step, nickname(name))
    }
    :remove_nickname => {
      last = own.tabs[step.side].last() else return []
      tab.click("Remove “{last.name}”")
      own.take_back(step)
    }
    :dismiss => {
      if not dropped(tab).is_empty() { tab.click("Dismiss the list") }
      []
    }
  }
}

fn expect_as_modeled(steps: [Step]) {
  tabs = [open_tab("/"), open_tab("/")]
  var day = Model {}, own = Model {}, lost: [List<Text>; 2] = [[], []]
  for tab in tabs { tab.click("Kocher") }
  for step in steps {
    wait(1s)
    tabs[step.side].set_storage_full(step.is_full)
    lost[1 - step.side].append(take_step(tabs[step.side], step, edit day, edit own))
    if step.deed == :dismiss { lost[step.side] = [] }
    for side, tab in tabs {
      (entries, added) = (day.tabs[side], own.tabs[side])
      expect logged(tab) == entries.reversed().map(it => it.added)
      expect shortlist_for(tab, "Kocher").sorted()
        == trays.filter(code => not (day.saved + entries).any(it => it.name == code))
      expect details(tab) == "18 cm · “ochsner”{added.map(it => ", “{it.name}”").join("")}"
      expect tab.is_visible(not_saved) == (entries != day.saved or added != own.saved)
      expect dropped(tab) == lost[side]
    }
  }

  fresh = open_tab("/")
  expect logged(fresh) == day.saved.reversed().map(it => it.added)
}

// A step takes over a second, so there are a few long walks and not many generated short ones.
test "whichever saves fail, no tab offers a tray that's saved as out, or loses work in silence" {
  set_time_limit(120s)
  var rng = random.new(each(0..6))
  var steps = List<Step>()
  for _ in 0..14 {
    deed = Deed.all[rng.below(Deed.all.size)]
    steps.push(Step { side: rng.below(2), is_full: rng.below(2) == 0, deed })
  }

  expect_as_modeled(steps)
}

test "undoing the only unsaved entry saves nothing, so another tab keeps its own" {
  expect_as_modeled([
    Step { side: 0, is_full: true, deed: :open },
    Step { side: 1, is_full: true, deed: :open },
    Step { side: 0, is_full: false, deed: :undo },
  ])
}

test "a tab can lose work twice, and each tab can lose it to the other" {
  set_time_limit(120s)
  (add, take_back) = each((Deed.open, Deed.undo), (Deed.add_nickname, Deed.remove_nickname))
  steps: List<(Side, Bool, Deed)> = [
    (0, false, add), (0, true, take_back), (1, false, add), (0, true, add), (1, true, add),
    (1, false, take_back), (1, true, take_back), (0, false, add), (0, false, :dismiss),
  ]
  expect_as_modeled(steps.map(((side, is_full, deed)) => Step { side, is_full, deed }))
}
