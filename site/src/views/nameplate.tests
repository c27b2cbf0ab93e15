import test_tabs { BrowserTab, css, open_tab, role }
import ../page_helpers {
  add_nickname, details, first_source, nothing_for, query, search, with_gator, with_nicknames,
}

with test_tabs

test "a nickname is shown after the page's own, and leads to its instrument's shortlist" {
  tab = open_tab("/")
  expect search(tab, "gator") == nothing_for("gator")
  tab.click("Kocher")
  tab.click("Add a nickname")
  tab.type("Nickname", "gator")
  tab.click("Add")
  line = "18 cm · “ochsner”, “gator”"
  expect details(tab) == line
  tab.click("Clear the search")
  expect tab.texts(css(".tile[aria-label^=Kocher] small")) == [line]
  tab.type(query, "GAT")
  expect tab.texts(css(".suggestion small")) == [line]
  expect search(tab, "gator") == "Kocher clamp" and first_source(tab) == ("BON-2", "Free")
}

test "it's found in capitals, in the plural, cut short or beside its size, and suggested for another" {
  tab = with_gator()
  for typed in ["GATORS", "gat", "gator 18 cm"] {
    expect search(tab, typed) == "Kocher clamp" and first_source(tab) == ("BON-2", "Free")
  }

  expect search(tab, "gator 16 cm") == "Nothing fits “gator 16 cm” exactly"
  expect tab.texts(css(".choice strong")) == ["Kocher clamp"]
}

test "a nickname is trimmed, shown as it was typed, and found without its hyphen" {
  tab = with_gator()
  expect search(tab, "Deaver") == "Deaver retractor"
  expect add_nickname(tab, "  Whale-Tail ").is_empty()
  expect details(tab) == "30 cm · “question mark”, “Whale-Tail”"
  expect search(tab, "whale tail") == "Deaver retractor" and first_source(tab).0 == "THO-1"
  expect search(tab, "gator") == "Kocher clamp"
}

test "each refusal gives its reason and changes nothing, and a sixth is refused" {
  tab = with_gator()
  for (typed, reason) in [
    ("", "A nickname needs at least 2 characters."),
    ("g", "A nickname needs at least 2 characters."),
    ("18", "A nickname needs a letter from a to z."),
    ("abcdefghijklmnopqrstuvwxy", "A nickname can have at most 24 characters."),
    ("Gator!", "It already goes by “gator”."),
    ("OCHSNER", "It already goes by “ochsner”."),
  ] {
    expect add_nickname(tab, typed) == [reason] and tab.value("Nickname") == typed
    expect details(tab) == "18 cm · “ochsner”, “gator”"
  }

  for typed in ["lobster", "nipper", "duckbill", "penguin"] {
    expect add_nickname(tab, typed).is_empty()
  }

  expect add_nickname(tab, "toothy") == ["It already has 5 nicknames of yours. Remove one first."]
  expect details(tab) == "18 cm · “ochsner”, “gator”, “lobster”, “nipper”, “duckbill”, “penguin”"
}

test "a nickname that's given to a second instrument prompts a choice, until one is removed" {
  tab = with_gator()
  expect search(tab, "allis") == "Allis clamp"
  expect add_nickname(tab, "Gator!").is_empty() and details(tab) == "15 cm · “Gator!”"
  expect search(tab, "gators 15 cm") == "Which “gator” do they mean?"
  expect tab.texts(css(".choice small")) == ["15 cm · “Gator!”", "18 cm · “ochsner”, “gator”"]
  tab.click("Allis clamp, 15 cm")
  expect tab.is_visible("Choose again")
  tab.click("Remove “Gator!”")
  expect details(tab) == "15 cm" and search(tab, "gator") == "Kocher clamp"
}

test "a nickname can be added and removed by keyboard, and Escape adds nothing" {
  tab = open_tab("/")
  expect search(tab, "kocher") == "Kocher clamp"
  for key in ["tab", "enter"] { tab.press(key) }
  expect tab.is_focused("Nickname")
  tab.type("Nickname", "lobster")
  tab.press("escape")
  expect tab.is_focused("Add a nickname") and details(tab) == "18 cm · “ochsner”"

  tab.press("enter")
  expect tab.value("Nickname") == ""
  tab.type("Nickname", "gator")
  tab.press("enter")
  expect tab.is_focused("Add a nickname") and tab.has_text(css(".wanted"), "Added “gator”.")
  for key in ["tab", "enter"] { tab.press(key) }
  expect tab.is_focused("Add a nickname") and details(tab) == "18 cm · “ochsner”"
}

test "a half-typed nickname isn't carried over to another instrument" {
  tab = with_gator()
  expect add_nickname(tab, "g").size == 1
  tab.click("wheaty")
  expect not tab.is_visible("Nickname") and details(tab) == "14 cm · “wheaty”"
}

test "five of the widest nicknames fit a phone, wherever they're shown" {
  set_time_limit(120s)
  tab = open_tab("/")
  tab.resize(360, 800)
  tab.click("Kocher")
  for last in ["A", "B", "C", "D", "E"] {
    expect add_nickname(tab, "{"W".repeat(23)}{last}").is_empty()
  }

  expect add_nickname(tab, "{"W".repeat(23)}A").size == 1
  expect not tab.overflows_horizontally(css("html"))
  tab.type(query, "www")
  expect not tab.overflows_horizontally(css("html"))
    and not tab.overflows_horizontally(css(".tile[aria-label^=Kocher]"))
    and not tab.overflows_horizontally(role(:option))
  popup = tab.bounding_box(role(:option))
  expect popup.x >= 0.0 and popup.x + popup.width <= 360.0
}

const shared_warning =
  "Different instruments go by that nickname. Check with the room before you open anything."

test "a nickname whose plural is the page's own prompts a choice, even beside a size" {
  set_time_limit(120s)
  tab = with_nicknames([("Allis", "pickup")])
  all: List<Text> = ["Allis clamp", "Adson forceps", "DeBakey forceps", "Toothed tissue forceps"]
  for typed in ["pickup", "pickups", "pickup 15 cm", "pick 15"] {
    expect asked_between(tab, typed) == all
    expect tab.is_visible(shared_warning) == (typed != "pick 15")
  }

  expect search(tab, "Allis 15 cm") == "Allis clamp"
}

test "two nicknames that differ only by an s are one shared nickname" {
  set_time_limit(120s)
  tab = with_nicknames([("Kocher", "gator"), ("Allis", "gators")])
  for typed in ["gator", "gators", "gator 18 cm", "gat", "gat 15"] {
    is_whole = typed.starts_with("gator")
    expect search(tab, typed)
      == if is_whole { "Which “gator” do they mean?" } else { "Which one do they mean?" }
    expect tab.texts(css(".choice strong")).sorted() == ["Allis clamp", "Kocher clamp"]
    expect tab.is_visible(shared_warning) == is_whole
  }
}

test "a nickname with a number in it is suggested and found cut short, or in the plural" {
  set_time_limit(120s)
  tab = with_nicknames([("Frazier", "Fukushima 3mm"), ("Kocher", "K2")])
  for typed in ["Fukushima 3", "Fukushima 3m", "Fukushima 3mm", "Fukushima 3mms"] {
    tab.type(query, typed)
    expect tab.texts(css(".suggestion strong")) == ["Frazier suction tip"]
    expect search(tab, typed) == "Frazier suction tip" and tab.count(css(".sources")) == 1
  }

  for typed in ["K2s", "K2s 18 cm"] {
    expect search(tab, typed) == "Kocher clamp" and first_source(tab) == ("BON-2", "Free")
  }

  expect search(tab, "K2s 16 cm") == "Nothing fits “K2s 16 cm” exactly"
  expect tab.texts(css(".choice strong")) == ["Kocher clamp"]
}

// The instruments that a search asks between, if it asks.
fn asked_between(tab: BrowserTab, typed: Str) -> List<Text> {
  search(tab, typed)
  tab.texts(css(".choice strong"))
}

test "another instrument's name asks, but not beside your instrument's size or spaced differently" {
  set_time_limit(120s)
  tab = with_nicknames([("Rochester-Péan", "Kelly"), ("Adson", "De Bakey")])
  for typed in ["Kelly", "Kelly 16 cm"] {
    expect asked_between(tab, typed).sorted() == ["Kelly clamp", "Rochester-Péan clamp"]
  }

  expect asked_between(tab, "DeBakey") == ["Adson forceps", "DeBakey forceps"]
  for (typed, title) in [("Kelly 22 cm", "Rochester-Péan clamp"), ("De Bakey", "Adson forceps")] {
    expect search(tab, typed) == title and tab.count(css(".sources")) == 1
  }
}

test "a spelling can be refused as a repeat, and still find nothing" {
  tab = with_nicknames([("Kocher", "bulldog")])
  expect add_nickname(tab, "bull-dog") == ["It already goes by “bulldog”."]
  expect search(tab, "bull-dog") == nothing_for("bull-dog")
  expect search(tab, "Kocher") == "Kocher clamp" and add_nickname(tab, "bull dog").is_empty()
  expect search(tab, "bull-dog") == "Kocher clamp"
}

test "a nickname that holds a shared one asks, unless it's run together" {
  set_time_limit(120s)
  tab = with_nicknames([("Metzenbaum 23 cm", "long metz")])
  expect search(tab, "long metz") == "Which “metz” do they mean?"
  for typed in ["longmetz", "met 23"] {
    expect search(tab, typed) == "Metzenbaum scissors" and tab.count(css(".sources")) == 1
    expect details(tab) == "23 cm · “metz”, “long metz”"
  }

  expect search(tab, "sna 20") == nothing_for("sna 20")
}
