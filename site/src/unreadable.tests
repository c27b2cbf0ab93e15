// What an open tab does when its save becomes unreadable.
import random
import test_tabs { BrowserTab, css, open_tab, role, wait }
import ./page_helpers { add_nickname, details, logged, shortlist_for, with_gator }

with test_tabs

const day_key = "which-tray"
const nicknames_key = "which-tray-nicknames"

const day_kept = "The saved day can't be read, and a reload would lose this tab's copy."
const day_fresh = "The saved day couldn't be read, so this is a fresh one."

const nicknames_kept =
  "Your saved nicknames can't be read, and a reload would lose this tab's copy."

const nicknames_gone = "Your nicknames couldn't be read, so the search goes on without them."
const not_saved = "Your changes couldn't be saved on this device."

const quarantined = "09:40 Quarantined BON-2"

// Today's rules refuse this, since there's no such tray.
const refused_day = `{"now":580,"entries":[{"at":580,"act":{"quarantine":"BON-9"}}]}`

fn warnings(tab: BrowserTab) -> List<Text> { tab.texts(css(".alert strong")) }

fn now(tab: BrowserTab) -> Text { tab.texts(role(:timer))[0] }

fn with_quarantine() -> BrowserTab {
  tab = open_tab("/")
  for step in ["Stock", "Quarantine BON-2"] { tab.click(step) }
  tab
}

fn with_kept_quarantine() -> BrowserTab {
  tab = with_quarantine()
  tab.store(:local, day_key, refused_day)
  tab
}

test "a tab that has kept its day says so on every screen, and saves it with the next change" {
  set_time_limit(120s)
  tab = with_kept_quarantine()
  expect warnings(tab) == [day_kept]
  for screen in ["Search", "Bookings", "Stock", "Log"] {
    tab.click(role(:tab, screen))
    expect tab.is_visible(day_kept) and tab.count(role(:alert)) == 1
  }

  expect logged(tab) == [quarantined]
  expect shortlist_for(tab, "Kocher") == ["MIN-2", "MIN-3", "HYS-1", "MAJ-2", "MAJ-3"]
  tab.click("Forward 15 minutes")
  expect warnings(tab).is_empty()
  tab.reload()
  expect now(tab) == "09:55" and logged(tab) == [quarantined] and warnings(tab).is_empty()
}

test "a reload loses the tab's copy, and says that the day is a fresh one" {
  tab = with_kept_quarantine()
  tab.reload()
  expect warnings(tab) == [day_fresh] and logged(tab).is_empty()
}

test "a tab that has kept its nicknames says so until the next one saves them all" {
  set_time_limit(120s)
  tab = with_gator()
  tab.store(:local, nicknames_key, "nonsense")
  expect warnings(tab) == [nicknames_kept]
  expect shortlist_for(tab, "gator") == ["BON-2", "MIN-2", "MIN-3", "HYS-1", "MAJ-2", "MAJ-3"]
  tab.click("Forward 15 minutes")
  expect warnings(tab) == [nicknames_kept]
  expect add_nickname(tab, "lobster").is_empty() and warnings(tab).is_empty()
  tab.reload()
  tab.click("Kocher")
  expect details(tab) == "18 cm · “ochsner”, “gator”, “lobster”"
}

test "a save that fails leaves the warning that the tab has kept its day" {
  set_time_limit(120s)
  tab = with_kept_quarantine()
  tab.set_storage_full(true)
  tab.click("Forward 15 minutes")
  expect warnings(tab) == [not_saved, day_kept]
  tab.set_storage_full(false)
  tab.click("Forward 15 minutes")
  expect warnings(tab).is_empty()
  tab.reload()
  expect now(tab) == "10:10" and logged(tab) == [quarantined]
}

test "a second tab has a fresh day, and its save takes the place of the first one's copy" {
  set_time_limit(120s)
  (tab, other) = (with_kept_quarantine(), open_tab("/"))
  expect warnings(tab) == [day_kept] and warnings(other) == [day_fresh]
  other.click("Forward 15 minutes")
  for either in [tab, other] {
    expect now(either) == "09:55" and logged(either).is_empty() and warnings(either).is_empty()
  }
}

test "a tab with unsaved work drops it, and goes on with a fresh day" {
  tab = with_quarantine()
  tab.set_storage_full(true)
  wait(1s)
  tab.click("Quarantine MAJ-2")
  tab.store(:local, day_key, refused_day)
  expect tab.texts(css(".dropped li")) == ["09:40 Quarantined MAJ-2"]
  expect logged(tab).is_empty() and warnings(tab)[1..] == [day_fresh]
}

test "starting over clears an unreadable day, even if the tab's own is empty and at 09:40" {
  set_time_limit(120s)
  tab = with_quarantine()
  tab.click("Undo")
  tab.store(:local, day_key, refused_day)
  before = warnings(tab)
  tab.set_storage_full(each(false, true))
  for step in ["Log", "Start the day over", "Start over"] { tab.click(step) }
  expect warnings(tab).is_empty()
  tab.reload()
  expect warnings(tab).is_empty()
  expect before == [day_kept]
}

test "a tab that missed the news still saves its copy with the next change, or starts over" {
  set_time_limit(120s)
  tab = with_quarantine()
  tab.store(:local, day_key, refused_day, is_heard: false)
  (steps, entries): (List<Text>, List<Text>) =
    each((["Forward 15 minutes"], [quarantined]), (["Log", "Start the day over", "Start over"], []))
  for step in steps { tab.click(step) }
  tab.reload()
  expect logged(tab) == entries and warnings(tab).is_empty()
}

// In the rest of these, two tabs change one save while it's spoiled and storage fills, beside a
// plain model. A value is just a count, of quarter hours after 09:40 or of the Kocher's nicknames.

table Save  | key: Str      | kept: Str      | gone: Str {
  day       | day_key       | day_kept       | day_fresh
  nicknames | nicknames_key | nicknames_kept | nicknames_gone
}

const times: List<Text> = ["09:40", "09:55", "10:10", "10:25"]
const names: List<Text> = ["gator", "lobster", "nipper"]

type Side = Int where 0 <= it <= 1
type Deed = more | fewer | spoil | start_over | reload
data Step { side: Side, is_full: Bool, deed: Deed }

type Stored = nothing | unreadable | holds(count: Int)

data ModelTab {
  count: Int = 0,
  // Whether the tab has gone on from a save, and not from a fresh day or no nicknames.
  is_from_save: Bool = false,
  is_unsaved: Bool = false,
  has_failed: Bool = false,
}

data Model { stored: Stored = :nothing, tabs: [ModelTab; 2] = [ModelTab {}, ModelTab {}] }

// What a tab that's opened now would have.
fn Model.loaded(self) -> ModelTab {
  if @stored is :holds(count) { ModelTab { count, is_from_save: true } } else { ModelTab {} }
}

fn Model.has_kept(self, side: Side) -> Bool { @stored == :unreadable and @tabs[side].is_from_save }

fn Model.store(edit self, stored: Stored) {
  @stored = stored
  loaded = @loaded()
  for edit tab in @tabs {
    if stored != :unreadable or tab.has_failed {
      tab = ModelTab { ..loaded, has_failed: tab.has_failed }
    }
  }
}

fn Model.change(edit self, step: Step, count: Int) {
  is_new = if @has_kept(step.side) {
    @tabs[step.side].is_unsaved or count != @tabs[step.side].count
  } else {
    count != @loaded().count
  }

  @tabs[step.side].count = count
  @tabs[step.side].is_unsaved = is_new and step.is_full
  if not is_new { return }
  @tabs[step.side].has_failed = step.is_full
  if not step.is_full { @store(:holds(count)) }
}

fn go_to_controls(tab: BrowserTab, save: Save) {
  tab.click(if save == :day { "Log" } else { "Kocher" })
}

// Takes the step if it can be taken.
fn take_step(tab: BrowserTab, save: Save, step: Step, number: Int, edit model: Model) {
  count = model.tabs[step.side].count
  tab.set_storage_full(step.is_full)
  match step.deed {
    :more => {
      name = names.get(count) else return
      match save {
        :day => tab.click("Forward 15 minutes")
        :nicknames => expect add_nickname(tab, name).is_empty()
      }

      model.change(step, count + 1)
    }
    :fewer => {
      name = names.get(count - 1) else return
      tab.click(if save == :day { "Back 15 minutes" } else { "Remove “{name}”" })
      model.change(step, count - 1)
    }
    :spoil => {
      tab.store(:local, save.key, "nonsense {number}")
      model.store(:unreadable)
    }
    :start_over => {
      if save != :day { return }
      for label in ["Start the day over", "Start over"] { tab.click(label) }
      model.change(step, 0)
      if model.stored == :unreadable { model.store(:nothing) }
    }
    :reload => {
      tab.reload()
      go_to_controls(tab, save)
      model.tabs[step.side] = model.loaded()
    }
  }
}

fn expect_as_modeled(save: Save, steps: [Step]) {
  tabs = [open_tab("/"), open_tab("/")]
  var model = Model {}
  for tab in tabs { go_to_controls(tab, save) }
  for number, step in steps {
    take_step(tabs[step.side], save, step, number, edit model)
    for side, tab in tabs {
      count = model.tabs[side].count
      match save {
        :day => expect now(tab) == times[count]
        :nicknames =>
          expect details(tab) == "18 cm · “ochsner”{names[..count].map(it => ", “{it}”").join("")}"
      }

      var expected = List<Text>()
      if model.tabs[side].is_unsaved { expected.push(not_saved) }
      if model.stored == :unreadable {
        expected.push(if model.has_kept(side) { save.kept } else { save.gone })
      }

      // What's listed as dropped is left to the model in saving.tests.
      shown = tab.texts(css(".alert:not(.dropped) strong"))
      expect shown == expected

      // Nothing is unsaved in silence, and nothing that the tab still has is said to be gone.
      expect count == model.loaded().count or shown.has(not_saved) or shown.has(save.kept)
      expect not shown.has(save.gone) or count == 0 or shown.has(not_saved)
    }
  }
}

// Changes are drawn most often, so that a tab usually has something to keep.
const deeds: List<Deed> = [
  :more, :more, :more, :fewer, :fewer, :spoil, :spoil, :start_over, :reload,
]

test "while a save is unreadable, every open tab says so, and says truly what it has" {
  set_time_limit(120s)
  save = each(Save.day, Save.nicknames)
  var rng = random.new(each(0..4))
  var steps = List<Step>()
  for _ in 0..60 {
    deed = deeds[rng.below(deeds.size)]
    steps.push(Step { side: rng.below(2), is_full: rng.below(3) == 0, deed })
  }

  expect_as_modeled(save, steps)
}

test "a copy is saved by a change that only takes back a failed one, or that empties it" {
  set_time_limit(120s)
  save = each(Save.day, Save.nicknames)
  steps: List<(Bool, Deed)> = [
    (false, :more), (false, :spoil), (true, :more), (false, :fewer), (false, :spoil),
    (true, :fewer), (true, :more), (false, :fewer), (false, :spoil), (true, :more), (false, :fewer),
  ]
  expect_as_modeled(save, steps.map(((is_full, deed)) => Step { side: 0, is_full, deed }))
}
