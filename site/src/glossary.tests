import test_tabs { BrowserTab, css, open_tab, role, wait }
import ./page_helpers { add_nickname, details, nothing_for, search, with_gator }

with test_tabs

const key = "which-tray-nicknames"
const unreadable = "Your nicknames couldn't be read, so the search goes on without them."

test "nicknames aren't in the log, and outlast Undo, starting the day over and a reload" {
  set_time_limit(120s)
  tab = with_gator()
  for step in ["Open BON-2 for OR 2", "Log"] { tab.click(step) }
  expect tab.count(css(".entries li")) == 1 and tab.has_text(css(".entries li"), "BON-2")
  for step in ["Undo the latest", "Start the day over", "Start over"] { tab.click(step) }
  expect tab.count(css(".entries li")) == 0
  tab.reload()
  expect search(tab, "gator") == "Kocher clamp"
}

test "a nickname is the same in a second tab until it's removed, and the page's own stays" {
  (tab, other) = (with_gator(), open_tab("/"))
  expect search(other, "gator") == "Kocher clamp"
  tab.click("Remove “gator”")
  for either in [tab, other] {
    expect details(either) == "18 cm · “ochsner”"
    expect search(either, "gator") == nothing_for("gator")
    expect search(either, "ochsner") == "Kocher clamp"
    expect either.texts(css(".wanted button")) == ["Add a nickname"]
  }
}

test "a choice, or a search that found nothing, follows another tab's nicknames" {
  (tab, other) = (open_tab("/"), open_tab("/"))
  expect search(other, "gator 16 cm") == nothing_for("gator 16 cm")
  tab.click("Kocher")
  expect add_nickname(tab, "gator").is_empty()
  expect other.texts(css(".choice strong")) == ["Kocher clamp"]
  expect search(tab, "allis") == "Allis clamp" and add_nickname(tab, "gator").is_empty()
  expect other.texts(css(".choice strong")) == ["Kocher clamp", "Allis clamp"]
  tab.click("Remove “gator”")
  expect other.texts(css(".choice strong")) == ["Kocher clamp"]
}

test "a tab that hasn't heard of another's nickname neither loses it nor adds it again" {
  tab = with_gator()
  saved = tab.stored(:local, key) else panic("nothing is saved")
  tab.store(:local, key, saved.replace("gator", "lobster"), is_heard: false)
  expect add_nickname(tab, "LOBSTER") == ["It already goes by “lobster”."]
  expect add_nickname(tab, "nipper").is_empty()
  expect details(tab) == "18 cm · “ochsner”, “lobster”, “nipper”"
}

test "two tabs with their forms open can't both add the fifth" {
  (tab, other) = (with_gator(), open_tab("/"))
  for typed in ["lobster", "nipper", "duckbill"] { expect add_nickname(tab, typed).is_empty() }
  for step in ["Kocher", "Add a nickname"] { other.click(step) }
  other.type("Nickname", "toothy")
  expect add_nickname(tab, "penguin").is_empty()
  other.press("enter")
  expect other.is_visible("It already has 5 nicknames of yours. Remove one first.")
  expect details(other) == details(tab) and details(tab).ends_with("“duckbill”, “penguin”")
}

// The saved day, and all that the page shows of the shortlist, the bookings, the stock and the log.
fn day_as_shown(tab: BrowserTab) -> (Text?, List<Text>) {
  var shown = tab.texts(css(".sources, .shortfalls"))
  for screen in ["Bookings", "Stock", "Log"] {
    tab.click(role(:tab, screen))
    shown.extend(tab.texts(css("main")))
  }

  tab.click(role(:tab, "Search"))
  (tab.stored(:local, "which-tray"), shown)
}

test "adding or removing a nickname changes no tray, booking or verdict" {
  set_time_limit(120s)
  tab = open_tab("/")
  for step in ["Heaney clamp, 21 cm", "Open HYS-1 for OR 2", "Open it anyway", "Kocher"] {
    tab.click(step)
    wait(1s)
  }

  before = day_as_shown(tab)
  expect before.0 is not none and before.1.size == 5
  expect add_nickname(tab, "gator").is_empty() and day_as_shown(tab) == before
  tab.click("Remove “gator”")
  expect day_as_shown(tab) == before
}

test "if the nicknames can't be read the page says so, keeps the day, and takes new ones" {
  set_time_limit(120s)
  gator = `{"instrument":"kocher","text":"gator"}`
  good = "\{\"added\":[{gator}]}"
  text = each(
    good[..20],
    "\{}",
    good.replace("kocher", "spoon"),
    good.replace("gator", "?!"),
    good.replace(gator, "{gator},{gator}"),
  )
  tab = open_tab("/")
  for step in ["Kocher", "Open BON-2 for OR 2"] { tab.click(step) }
  tab.store(:local, key, good)
  expect search(tab, "gator") == "Kocher clamp" and not tab.is_visible(unreadable)
  tab.store(:local, key, text)
  tab.reload()
  expect tab.is_visible(unreadable) and tab.count(role(:alert)) == 1
  expect search(tab, "gator") == nothing_for("gator") and search(tab, "ochsner") == "Kocher clamp"
  expect tab.has_text(css(".left-out"), "BON-2")
  expect add_nickname(tab, "g").size == 1 and tab.stored(:local, key) == text
  expect add_nickname(tab, "gator").is_empty() and not tab.is_visible(unreadable)
  expect tab.stored(:local, key) == good
}

test "a day that can't be read doesn't take the nicknames with it" {
  tab = with_gator()
  tab.store(:local, "which-tray", "nonsense")
  tab.reload()
  expect tab.count(role(:alert)) == 1 and not tab.is_visible(unreadable)
  for step in ["Log", "Start the day over", "Start over", role(:tab, "Search")] { tab.click(step) }
  expect search(tab, "gator") == "Kocher clamp"
}

test "if neither save can be read the page warns of both, and each warning goes with its own save" {
  tab = open_tab("/")
  for name in ["which-tray", key] { tab.store(:local, name, "nonsense") }
  tab.reload()
  expect tab.texts(css(".alert strong"))
    == ["The saved day couldn't be read, so this is a fresh one.", unreadable]
  tab.click("Forward 15 minutes")
  expect tab.texts(css(".alert strong")) == [unreadable]
  expect search(tab, "Kocher") == "Kocher clamp" and add_nickname(tab, "gator").is_empty()
  expect tab.count(role(:alert)) == 0
}
