import test_tabs { BrowserTab, css, open_tab, role }
import ../page_helpers {
  booking_row, first_source, logged, open_change_times, open_tray, review, search, set_clock,
  stock_row, type_times,
}

with test_tabs

fn hours(tab: BrowserTab, titles: [Text]) -> List<Text> {
  tab.click("Bookings")
  titles.map(title => booking_row(tab, title)[1])
}

const in_or_2: List<Text> = ["Hernia repair", "Lumpectomy", "Thyroidectomy", "Port placement"]
const as_booked: List<Text> = ["08:45–10:30", "11:15–12:30", "13:15–15:15", "16:30–18:00"]

test "an overrun is shown first, and then is one entry that's saved and undone" {
  set_time_limit(120s)
  tab = open_tab("/")
  open_change_times(tab, "Hernia repair")
  tab.type("Ends", "12:30")
  expect review(tab) == [
    "Lumpectomy, from 11:15–12:30 to 12:30–13:45",
    "Thyroidectomy, from 13:15–15:15 to 13:45–15:45",
    "MIN-1 would be back at 14:30, instead of 12:30.",
    "Thyroidectomy (OR 2, 13:45) would have no Minor set until 14:30, 45 min late.",
  ]
  tab.click("Close")
  expect hours(tab, in_or_2) == as_booked and logged(tab).is_empty()

  open_change_times(tab, "Hernia repair")
  expect tab.value("Ends") == "10:30"
  tab.type("Ends", "12:30")
  tab.click("Confirm")
  tab.reload()
  expect hours(tab, in_or_2) == ["08:45–12:30", "12:30–13:45", "13:45–15:45", "16:30–18:00"]
  expect tab.texts(css(".shortfalls p"))
    == ["Thyroidectomy (OR 2, 13:45) has no Minor set until 14:30, 45 min late."]
  search(tab, "Kelly", room: "OR 1")
  expect first_source(tab) == ("P-03", "No added risk")
  expect logged(tab) == [
    "09:40 Changed Hernia repair (OR 2) from 08:45–10:30 to 08:45–12:30, which pushed Lumpectomy "
      + "from 11:15–12:30 to 12:30–13:45 and Thyroidectomy from 13:15–15:15 to 13:45–15:45",
  ]

  tab.click("Undo the latest")
  expect hours(tab, in_or_2) == as_booked
  tab.click("Stock")
  expect stock_row(tab, "MIN-1")[6] == "Opened, back at 12:30"
}

test "an extra follows its case, and isn't offered until a turnaround after the new end" {
  set_time_limit(120s)
  tab = open_tab("/")
  open_tray(tab, "P-03", "Kelly", "OR 2")
  tab.click("Stock")
  expect stock_row(tab, "P-03")[6] == "Opened, back at 11:45"
  open_change_times(tab, "Hernia repair")
  tab.type("Ends", "11:00")
  expect review(tab) == [
    "No case would be pushed back.",
    "MIN-1 would be back at 13:00, instead of 12:30.",
    "P-03 would be back at 12:15, instead of 11:45.",
    "No case would lack a tray.",
  ]
  tab.click("Confirm")
  set_clock(tab, 12, 10)
  search(tab, "Kelly", room: "OR 1")
  expect tab.texts(css(".left-out li")).has("P-03 Opened, back at 12:15")
  set_clock(tab, 12, 15)
  expect first_source(tab) == ("P-03", "Free")
}

test "finishing now brings trays back sooner, and pulls no case earlier" {
  set_time_limit(120s)
  tab = open_tab("/")
  open_tray(tab, "HYS-1", "Heaney", "OR 2")
  set_clock(tab, 10, 0)
  open_change_times(tab, "Hernia repair")
  tab.click("Finish now")
  expect tab.value("Ends") == "10:00"
  expect review(tab) == [
    "No case would be pushed back.",
    "MIN-1 would be back at 12:00, instead of 12:30.",
    "HYS-1 would be back at 12:30, instead of 13:00.",
    "No case would lack a tray.",
    "Hysterectomy (OR 3, 12:30) would stop being short.",
  ]
  tab.click("Confirm")
  expect hours(tab, in_or_2[..2]) == ["08:45–10:00", "11:15–12:30"]
  expect booking_row(tab, "Hernia repair")[4] == "Done" and tab.count(css(".shortfalls")) == 0
  search(tab, "Kelly", room: "OR 2")
  expect tab.is_visible("Lumpectomy is next, and ends at 12:30. Washing starts then.")
}

test "a case that's moved ahead of another pushes it, with its own tray and its extra" {
  set_time_limit(120s)
  tab = open_tab("/")
  set_clock(tab, 12, 0)
  for code in ["HYS-1", "P-05"] { open_tray(tab, code, "Allis", "OR 3") }
  open_change_times(tab, "Carpal tunnel")
  type_times(tab, "12:15", "13:30")
  expect review(tab) == [
    "Hysterectomy, from 12:30–15:00 to 13:30–16:00",
    "HYS-1 would be back at 18:30, instead of 17:30.",
    "P-05 would be back at 17:15, instead of 16:15.",
    "Carpal tunnel (OR 3, 12:15) would have no Plastics set before it ends at 13:30, and would go without.",
  ]
  tab.click("Confirm")
  expect booking_row(tab, "Hysterectomy")[1..4] == [
    "13:30–16:00",
    "OR 3",
    "Major set (MAJ-3), Hysterectomy set (HYS-1, its own tray since 12:00)",
  ]
  expect booking_row(tab, "Carpal tunnel")[3..] == ["Plastics set (goes without)", "Will be short"]
  expect tab.is_visible("Try 16:00 for Carpal tunnel")
}

test "a case that was going without takes its tray once it runs long enough" {
  set_time_limit(120s)
  tab = open_tab("/")
  set_clock(tab, 12, 0)
  open_tray(tab, "HYS-1", "Heaney", "OR 1")
  set_clock(tab, 13, 0)
  open_change_times(tab, "Hysterectomy")
  tab.type("Ends", "16:00")
  expect review(tab) == [
    "No case would be pushed back.",
    "MAJ-3 would be back at 19:00, instead of 18:00.",
    "Hysterectomy (OR 3, 12:30) would have no Hysterectomy set until 15:30, 3 h late.",
  ]
  tab.click("Confirm")
  expect booking_row(tab, "Hysterectomy")[3..]
    == ["Major set (MAJ-3), Hysterectomy set (waiting for HYS-1 until 15:30)", "Waiting"]
  set_clock(tab, 15, 30)
  search(tab, "Heaney", room: "OR 1")
  expect tab.count(css(".source")) == 0
  expect tab.texts(css(".left-out li")) == ["HYS-1 Opened, back at 18:30"]
}

test "a case that has ended can't be changed, and nor can the start of one that's under way" {
  tab = open_tab("/")
  open_change_times(tab, "Lumpectomy")
  expect not tab.is_disabled("Starts") and not tab.is_visible("Finish now")
  tab.click("Close")
  expect not tab.is_visible("Change times of Skin graft")
  tab.click("Change times of Hernia repair")
  expect tab.is_disabled("Starts") and tab.is_visible("Finish now")
  expect review(tab) == ["Type new times to see what they would do."]
}

test "each refusal gives its reason, names the case that's in the way, and changes nothing" {
  set_time_limit(120s)
  tab = open_tab("/")
  for (title, start, end, reason) in [
    ("Hernia repair", "08:45", "09:35", "It can't end before 09:40, which is now."),
    ("Lumpectomy", "09:40", "10:55", "It has to start after 09:40, which is now."),
    ("Lumpectomy", "10:15", "11:30", "OR 2 has Hernia repair from 08:45 to 10:30."),
    ("Lumpectomy", "13:15", "14:30", "OR 2 has Thyroidectomy from 13:15 to 15:15."),
    ("Lumpectomy", "11:15", "12:30", "Those are its present times."),
    ("Lumpectomy", "11:15", "11:15", "It has to end after it starts."),
    ("Lumpectomy", "", "12:30", "Say when it starts."),
    ("Lumpectomy", "11:15", "", "Say when it ends."),
    ("Port placement", "16:30", "21:05", "It has to end by 21:00."),
    (
      "Thyroidectomy",
      "13:15",
      "19:35",
      "That would push Port placement to end at 21:05, and every case has to end by 21:00.",
    ),
  ] {
    open_change_times(tab, title)
    if start != tab.value("Starts") { tab.type("Starts", start) }
    tab.type("Ends", end)
    tab.click("Confirm")
    expect review(tab) == [reason]
    tab.click("Close")
  }

  expect hours(tab, in_or_2) == as_booked and logged(tab).is_empty()
}

test "a push can end at 21:00, and the toast's Undo takes it back" {
  tab = open_tab("/")
  open_change_times(tab, "Thyroidectomy")
  tab.type("Ends", "19:30")
  tab.click("Confirm")
  expect hours(tab, in_or_2[2..]) == ["13:15–19:30", "19:30–21:00"]
  expect tab.is_visible(
    "Changed Thyroidectomy (OR 2) from 13:15–15:15 to 13:15–19:30, which pushed 1 case"
  )
  tab.click("Undo")
  expect hours(tab, in_or_2) == as_booked
}

test "a case can be finished by keyboard, and Escape changes nothing" {
  set_time_limit(120s)
  tab = open_tab("/")
  tab.click("Bookings")
  tab.press_in("Change times of Hernia repair", "enter")
  expect tab.is_focused("Ends")
  tab.type("Ends", "11:00")
  tab.press("escape")
  expect tab.is_focused("Change times of Hernia repair") and hours(tab, in_or_2) == as_booked

  tab.press_in("Change times of Hernia repair", "enter")
  tab.press_in("Finish now", "enter")
  expect booking_row(tab, "Hernia repair")[1] == "08:45–10:30"
  for _ in 0..2 { tab.press("tab") }
  expect tab.is_focused("Confirm")
  tab.press("enter")
  expect booking_row(tab, "Hernia repair")[1] == "08:45–09:40"
  expect tab.count(css(".panel:focus-within")) == 1
}

test "an open form tells what its times would do after another tab's changes" {
  set_time_limit(120s)
  (tab, other) = (open_tab("/"), open_tab("/"))
  open_change_times(tab, "Hernia repair")
  tab.type("Ends", "11:30")
  expect review(tab)[0] == "Lumpectomy, from 11:15–12:30 to 11:30–12:45"
  other.click("Bookings")
  other.click("Cancel Lumpectomy")
  expect review(tab)[0] == "No case would be pushed back."
  tab.click("Confirm")
  expect logged(other)[0] == "09:40 Changed Hernia repair (OR 2) from 08:45–10:30 to 08:45–11:30"
}

type Meanwhile = canceled | pushed | started | ended

test "a form is refused if another tab has canceled, pushed, started or ended its case" {
  set_time_limit(120s)
  (meanwhile, reason) = each(
    (Meanwhile.canceled, "It has just been changed or canceled. Close this, and look again."),
    (:pushed, "It has just been changed or canceled. Close this, and look again."),
    (:started, "It has started, so its start can't change."),
    (:ended, "It has ended, so it can't be changed."),
  )
  (tab, other) = (open_tab("/"), open_tab("/"))
  open_change_times(tab, "Lumpectomy")
  type_times(tab, "11:30", "12:45")
  other.click("Bookings")
  match meanwhile {
    :canceled => other.click("Cancel Lumpectomy")
    :pushed => {
      open_change_times(other, "Hernia repair")
      other.type("Ends", "11:20")
      other.click("Confirm")
    }
    :started => set_clock(other, 11, 15)
    :ended => set_clock(other, 12, 30)
  }

  before = logged(other)
  tab.click("Confirm")
  expect review(tab) == [reason] and not tab.is_disabled("Starts") and logged(other) == before
}
