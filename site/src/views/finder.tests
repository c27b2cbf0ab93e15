import test_tabs { css, open_tab }
import ../page_helpers { query, search }

with test_tabs

test "the first screen shows every instrument, and one can be picked by sight" {
  tab = open_tab("/")
  expect tab.count(css(".tile")) == 33
  tab.click("Allis clamp, 15 cm")
  expect tab.texts(css("#answer")) == ["Allis clamp"] and tab.is_focused(css("#answer"))
}

test "a name goes straight to its instrument" {
  tab = open_tab("/")
  search(tab, "kocher")
  expect tab.texts(css(".wanted hgroup > *")) == ["Kocher clamp", "18 cm · “ochsner”"]
}

test "a shared nickname prompts a choice, however often Enter is pressed" {
  tab = open_tab("/")
  search(tab, "snap 16 cm")
  tab.press("enter")
  expect tab.texts(css("#answer")) == ["Which “snap” do they mean?"]
  expect tab.texts(css(".choice strong")) == ["Kelly clamp", "Halsted clamp", "Crile clamp"]
}

test "each shared nickname is asked about, and no tray is shown until it's answered" {
  tab = open_tab("/")
  for (nickname, count) in [
    ("snap", 3), ("hemostat", 2), ("right angle", 2), ("heavies", 2), ("metz", 2), ("pickups", 3),
    ("rake", 2), ("driver", 2), ("sucker", 2),
  ] {
    tab.type(query, nickname)
    tab.click("Find")
    expect tab.texts(css("#answer")) == ["Which “{nickname}” do they mean?"]
    expect tab.count(css(".choice .tile")) == count and tab.count(css(".source")) == 0
  }
}

test "a shared nickname is asked about in its other spellings too" {
  (typed, nickname) = each(("pick-ups", "pickups"), ("snap forceps 160 mm", "snap"))
  tab = open_tab("/")
  tab.type(query, typed)
  tab.click("Find")
  expect tab.texts(css("#answer")) == ["Which “{nickname}” do they mean?"]
  expect tab.count(css(".choice .tile")) == 3
}

test "a size that several instruments have prompts a choice too" {
  tab = open_tab("/")
  tab.type(query, "14 cm")
  tab.click("Find")
  expect tab.texts(css("#answer")) == ["Which one do they mean?"]
  expect tab.texts(css(".choice strong")) == ["Crile clamp", "Weitlaner retractor"]
}

test "a choice can be made again, and isn't remembered" {
  tab = open_tab("/")
  tab.click("right angle")
  tab.click("Mixter clamp, 20 cm")
  expect tab.texts(css("#answer")) == ["Mixter clamp"]
  tab.click("Choose again")
  expect tab.texts(css(".choice strong")) == ["Mixter clamp", "Langenbeck retractor"]
  tab.click("Langenbeck retractor, 22 cm")
  tab.click("right angle")
  expect tab.texts(css("#answer")) == ["Which “right angle” do they mean?"]
}

test "a suggestion can be picked with the keys" {
  tab = open_tab("/")
  tab.type(query, "rake")
  for key in ["down", "down", "enter"] { tab.press(key) }
  expect tab.texts(css("#answer")) == ["Volkmann retractor"]
}

test "an answer goes when the words change" {
  tab = open_tab("/")
  tab.click("Kocher")
  tab.type(query, "Kelly")
  expect tab.count(css("#answer")) == 0
  tab.click("Clear the search")
  expect tab.value(query) == "" and tab.is_focused(query)
}

test "a search that fits nothing says so" {
  tab = open_tab("/")
  tab.type(query, " spoon ")
  tab.click("Find")
  expect tab.is_visible("Nothing in stock goes by “spoon”. Try fewer words, or pick it by sight.")
  tab.type(query, "mosquito 20 cm")
  tab.click("Find")
  expect tab.texts(css("#answer")) == ["Nothing fits “mosquito 20 cm” exactly"]
}
