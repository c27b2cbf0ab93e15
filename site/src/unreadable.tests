// What an open tab does when its save becomes unreadable.
import test_tabs { BrowserTab, css, open_tab, role, wait }
import ./page_helpers { add_nickname, details, logged, shortlist_for, with_gator }

with test_tabs

const day_key = "which-tray"
const nicknames_key = "which-tray-nicknames"

const day_kept = "The saved day can't be read, and a reload would lose this tab's copy."
const day_fresh = "The saved day couldn't be read, so this is a fresh one."

const nicknames_kept =
  "Your saved nicknames can't be read, and a reload would lose this tab's copy."

const not_saved = "Your changes couldn't be saved on this device."

const quarantined = "09:40 Quarantined BON-2"

// Today's rules refuse this, since there's no such tray.
const refused_day = `{"now":580,"entries":[{"at":580,"act":{"quarantine":"BON-9"}}]}`

fn warnings(tab: BrowserTab) -> List<Text> { tab.texts(css(".alert strong")) }

fn now(tab: BrowserTab) -> Text { tab.texts(role(:timer))[0] }

fn with_quarantine() -> BrowserTab {
  tab = open_tab("/")
  for step in ["Stock", "Quarantine BON-2"] { tab.click(step) }
  tab
}

fn with_kept_quarantine() -> BrowserTab {
  tab = with_quarantine()
  tab.store(:local, day_key, refused_day)
  tab
}

test "a tab that has kept its day says so on every screen, and saves it with the next change" {
  set_time_limit(120s)
  tab = with_kept_quarantine()
  expect warnings(tab) == [day_kept]
  for screen in ["Search", "Bookings", "Stock", "Log"] {
    tab.click(role(:tab, screen))
    expect tab.is_visible(day_kept) and tab.count(role(:alert)) == 1
  }

  expect logged(tab) == [quarantined]
  expect shortlist_for(tab, "Kocher") == ["MIN-2", "MIN-3", "HYS-1", "MAJ-2", "MAJ-3"]
  tab.click("Forward 15 minutes")
  expect warnings(tab).is_empty()
  tab.reload()
  expect now(tab) == "09:55" and logged(tab) == [quarantined] and warnings(tab).is_empty()
}

test "a reload loses the tab's copy, and says that the day is a fresh one" {
  tab = with_kept_quarantine()
  tab.reload()
  expect warnings(tab) == [day_fresh] and logged(tab).is_empty()
}

test "a tab that has kept its nicknames says so until the next one saves them all" {
  set_time_limit(120s)
  tab = with_gator()
  tab.store(:local, nicknames_key, "nonsense")
  expect warnings(tab) == [nicknames_kept]
  expect shortlist_for(tab, "gator") == ["BON-2", "MIN-2", "MIN-3", "HYS-1", "MAJ-2", "MAJ-3"]
  tab.click("Forward 15 minutes")
  expect warnings(tab) == [nicknames_kept]
  expect add_nickname(tab, "lobster").is_empty() and warnings(tab).is_empty()
  tab.reload()
  tab.click("Kocher")
  expect details(tab) == "18 cm · “ochsner”, “gator”, “lobster”"
}

test "a save that fails leaves the warning that the tab has kept its day" {
  set_time_limit(120s)
  tab = with_kept_quarantine()
  tab.set_storage_full(true)
  tab.click("Forward 15 minutes")
  expect warnings(tab) == [not_saved, day_kept]
  tab.set_storage_full(false)
  tab.click("Forward 15 minutes")
  expect warnings(tab).is_empty()
  tab.reload()
  expect now(tab) == "10:10" and logged(tab) == [quarantined]
}

test "a second tab has a fresh day, and its save takes the place of the first one's copy" {
  set_time_limit(120s)
  (tab, other) = (with_kept_quarantine(), open_tab("/"))
  expect warnings(tab) == [day_kept] and warnings(other) == [day_fresh]
  other.click("Forward 15 minutes")
  for either in [tab, other] {
    expect now(either) == "09:55" and logged(either).is_empty() and warnings(either).is_empty()
  }
}

test "a tab with unsaved work drops it, and goes on with a fresh day" {
  tab = with_quarantine()
  tab.set_storage_full(true)
  wait(1s)
  tab.click("Quarantine MAJ-2")
  tab.store(:local, day_key, refused_day)
  expect tab.texts(css(".dropped li")) == ["09:40 Quarantined MAJ-2"]
  expect logged(tab).is_empty() and warnings(tab)[1..] == [day_fresh]
}

test "starting over clears an unreadable day, even if the tab's own is empty and at 09:40" {
  set_time_limit(120s)
  tab = with_quarantine()
  tab.click("Undo")
  tab.store(:local, day_key, refused_day)
  before = warnings(tab)
  tab.set_storage_full(each(false, true))
  for step in ["Log", "Start the day over", "Start over"] { tab.click(step) }
  expect warnings(tab).is_empty()
  tab.reload()
  expect warnings(tab).is_empty()
  expect before == [day_kept]
}
