// The steps and readings that the page's tests share.
import test_tabs { BrowserTab, css, open_tab, role }
import ./journal { Journal }

pub fn set_clock(tab: BrowserTab, hour: Int, minute: Int) {
  tab.type("Time of day", "{hour * 60 + minute}")
}

pub const query = "What does the room need?"

// Searches from any screen. Returns the answer's heading, or what the page says in its place.
pub fn search(tab: BrowserTab, typed: Str, room: Str? = none) -> ignorable Text {
  tab.click(role(:tab, "Search"))
  if room is some(asker) { tab.click(asker) }
  tab.type(query, typed)
  tab.press("enter")
  tab.texts(css("#answer, .finder > .alert")).join("")
}

pub fn nothing_for(typed: Str) -> Text {
  "Nothing in stock goes by “{typed}”. Try fewer words, or pick it by sight."
}

// The codes on the shortlist that's showing.
pub fn offered(tab: BrowserTab) -> List<Text> { tab.texts(css(".source .code")) }

pub fn shortlist_for(tab: BrowserTab, typed: Str) -> List<Text> {
  search(tab, typed)
  offered(tab)
}

// The code and the verdict at the top of the shortlist.
pub fn first_source(tab: BrowserTab) -> (Text, Text) {
  (offered(tab)[0], tab.texts(css(".source .badge"))[0])
}

pub fn open_tray(tab: BrowserTab, code: Str, instrument: Str, room: Str) {
  search(tab, instrument, room: room)
  tab.click(css(".source .code", text: code))
  tab.click("Open {code} for {room}")
  if tab.is_visible("Open it anyway") { tab.click("Open it anyway") }
}

// The minutes at which a bar begins and ends, as measured on a timeline from 07:00 to 21:00.
pub fn drawn_span(tab: BrowserTab, selector: Str) -> List<F64> {
  (track, bar) = (tab.bounding_box(css(".hours")), tab.bounding_box(css(selector)))
  [bar.x, bar.x + bar.width].map(x => (420.0 + (x - track.x) / track.width * 840.0).round())
}

// Tries a nickname for the instrument that's showing, and returns why it's refused.
pub fn add_nickname(tab: BrowserTab, typed: Str) -> List<Text> {
  if not tab.is_visible("Nickname") { tab.press_in("Add a nickname", "enter") }
  tab.type("Nickname", typed)
  tab.press("enter")
  tab.texts(css(".new-nickname .alert"))
}

// The size and nicknames of the instrument that's showing.
pub fn details(tab: BrowserTab) -> Text { tab.texts(css(".wanted hgroup p"))[0] }

// Each pair is a search that finds an instrument, and a nickname to give it.
pub fn with_nicknames(pairs: [(Text, Text)]) -> BrowserTab {
  tab = open_tab("/")
  for (name, nickname) in pairs {
    search(tab, name)
    expect add_nickname(tab, nickname).is_empty()
  }

  tab
}

pub fn with_gator() -> BrowserTab { with_nicknames([("Kocher", "gator")]) }

pub fn open_add_a_case(tab: BrowserTab) {
  for step in ["Bookings", "Add a case"] { tab.click(step) }
}

pub fn open_change_times(tab: BrowserTab, title: Str) {
  for step in ["Bookings", "Change times of {title}"] { tab.click(step) }
}

pub fn type_times(tab: BrowserTab, start: Str, end: Str) {
  tab.type("Starts", start)
  tab.type("Ends", end)
}

pub fn add_case(tab: BrowserTab, title: Str, room: Str, hours: (Str, Str), set: Str) {
  open_add_a_case(tab)
  tab.type("Procedure", title)
  tab.type(css("dialog select"), room)
  type_times(tab, hours.0, hours.1)
  tab.click(set)
  tab.click("Book it")
}

// All that Change times says about the times that are in it.
pub fn review(tab: BrowserTab) -> List<Text> { tab.texts(css(".review :is(li, p)")) }

// These give the text of a row's cells, from the table that's showing.
pub fn booking_row(tab: BrowserTab, title: Str) -> List<Text> { row(tab, title, 5) }
pub fn stock_row(tab: BrowserTab, code: Str) -> List<Text> { row(tab, code, 7) }

fn row(tab: BrowserTab, first_cell: Str, width: Int) -> List<Text> {
  cells = tab.texts(css("tbody td"))
  start = cells.find(first_cell) else return []
  cells[start..start + width]
}

// Goes to Log, and returns its entries, latest first.
pub fn logged(tab: BrowserTab) -> List<Text> {
  tab.click("Log")
  tab.texts(css(".entries li"))
}

pub fn saved_log(tab: BrowserTab) -> Journal {
  text = tab.stored(:local, "which-tray") else panic("nothing is saved")
  journal.read(text) else panic("the save can't be read")
}
