import test_tabs { css, open_tab }
import ../page_helpers { offered, search, set_clock }

with test_tabs

test "the shortlist says where each tray sits, what it sends for washing and what it endangers" {
  tab = open_tab("/")
  tab.click("Kocher")
  expect offered(tab) == ["BON-2", "MIN-2", "MIN-3", "HYS-1", "MAJ-2", "MAJ-3"]
  expect tab.texts(css(".source .place")) == [
    "Rack C, shelf 4", "Rack A, shelf 2", "Rack A, shelf 2", "Rack C, shelf 1", "Rack A, shelf 3",
    "Rack A, shelf 4",
  ]
  expect tab.texts(css(".source .washing"))
    == [37, 30, 30, 26, 58, 58].map(n => "{n} instruments to wash")
  expect tab.texts(css(".source .badge"))
    == List<Text>.filled(3, "Free") + List<Text>.filled(3, "Endangers 1 booking")
  expect tab.texts(css(".source .effect")) == [
    "Other trays cover the later bookings for this set.",
    "Back at 12:30, 45 min before Thyroidectomy (OR 2, 13:15) needs it.",
    "Back at 12:30, 45 min before Thyroidectomy (OR 2, 13:15) needs it.",
    "Hysterectomy (OR 3, 12:30) would have no Hysterectomy set until 13:00, 30 min late.",
    "Hysterectomy (OR 3, 12:30) would have no Major set until 13:00, 30 min late.",
    "Hysterectomy (OR 3, 12:30) would have no Major set until 13:00, 30 min late.",
  ]
}

test "opened, expired and quarantined trays are named apart, with the reason" {
  tab = open_tab("/")
  tab.click("Kocher")
  expect tab.texts(css(".left-out li")) == [
    "MAJ-1 Opened, back at 13:00",
    "MIN-1 Opened, back at 12:30",
    "BON-1 Opened, back at 14:30",
    "P-04 Expired 12 days ago",
  ]
  tab.click("right angle")
  tab.click("Mixter clamp, 20 cm")
  expect offered(tab) == ["THO-1", "VAS-1", "MAJ-2", "MAJ-3"]
  expect tab.texts(css(".left-out li"))[1..] == ["VAS-2 Quarantined", "P-06 Quarantined"]
  expect tab.count(css(".left-out button")) == 0
}

test "the verdict follows how long the room would keep the tray" {
  tab = open_tab("/")
  tab.click("Heaney clamp, 21 cm")
  expect tab.is_visible("Hernia repair runs until 10:30. Washing starts then.")
  expect tab.texts(css(".source .badge")) == ["Endangers 1 booking"]
  tab.click("OR 1")
  expect tab.is_visible("Bowel resection runs until 10:00. Washing starts then.")
  expect tab.texts(css(".source .badge")) == ["Free"]
  expect tab.is_visible("Back at 12:30, just as Hysterectomy (OR 3, 12:30) needs it.")
}

test "a single pack that nobody has booked comes first" {
  tab = open_tab("/")
  tab.click("Kelly clamp, 16 cm")
  expect tab.texts(css(".source strong"))[0] == "Kelly clamp pack"
  expect tab.texts(css(".source .washing"))[0] == "1 instrument to wash"
  expect tab.texts(css(".source .effect"))[0] == "No later booking needs it."
}

test "a tray that's opened for a case which is setting up doesn't endanger that case" {
  tab = open_tab("/")
  set_clock(tab, 12, 0)
  tab.click("OR 3")
  tab.click("Heaney clamp, 21 cm")
  expect tab.texts(css(".source .badge")) == ["Free"]
}

test "an own tray ranks by all its washing, and going without ranks the same as being late" {
  tab = open_tab("/")
  set_clock(tab, 10, 5)
  search(tab, "Kocher", room: "OR 1")
  expect offered(tab) == ["BON-2", "MAJ-2", "MAJ-3", "HYS-1", "MIN-2", "MIN-3"]
  expect tab.texts(css(".source .badge"))
    == List<Text>.filled(3, "Free") + List<Text>.filled(3, "Endangers 1 booking")
  expect tab.texts(css(".source .washing"))[1] == "58 instruments to wash"
  effects = tab.texts(css(".source .effect"))
  expect effects[1] == "Open cholecystectomy (OR 1, 11:00) would use it as its own tray."
  expect effects[3..5] == [
    "Hysterectomy (OR 3, 12:30) would have no Hysterectomy set before it ends at 15:00, and would go without.",
    "Thyroidectomy (OR 2, 13:15) would have no Minor set until 14:30, 1 h 15 min late.",
  ]
}
