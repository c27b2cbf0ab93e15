import ./acts { BookingRefusal }
import ./clock { at, time }
import ./day_helpers { after, mid_morning }
import ./sample
import ./schedule
import ./wording

const hernia = 4
const lumpectomy = 5
const thyroidectomy = 6
const hysterectomy = 10
const carpal_tunnel = 11

fn moved(day: Day, id: Int, start: Minute, end: Minute) -> Day {
  move = Move { was: day.booking(id), start, end }
  after(day, :retime(move, pushes_for(day, move)))
}

fn hours(day: Day, ids: [Int]) -> List<Text> { ids.map(id => wording.hours(day.booking(id))) }

fn back_at(day: Day, code: Str) -> Text {
  time(day.trays.first_where(it => it.code == code)?.ready_at() else panic("it isn't coming back"))
}

test "an overrun pushes the room's later cases in turn, just far enough, and keeps its tray" {
  day = moved(mid_morning(), hernia, at(8, 45), at(12, 30))
  expect hours(day, [4, 5, 6, 7]) == ["08:45–12:30", "12:30–13:45", "13:45–15:45", "16:30–18:00"]
  expect day.bookings.filter(it => it.room != :two)
    == mid_morning().bookings.filter(it => it.room != :two)
  expect back_at(day, "MIN-1") == "14:30"
}

test "nothing is pulled earlier, even a case that had been pushed" {
  late = moved(mid_morning(), hernia, at(8, 45), at(12, 30))
  day = moved(late, hernia, at(8, 45), at(9, 40))
  expect hours(day, [4, 5, 6]) == ["08:45–09:40", "12:30–13:45", "13:45–15:45"]
  expect back_at(day, "MIN-1") == "11:40"
}

test "a case can start the minute that another ends, and leaves those that it jumps over alone" {
  day = moved(mid_morning(), lumpectomy, at(15, 15), at(16, 30))
  expect hours(day, [5, 6, 7]) == ["15:15–16:30", "13:15–15:15", "16:30–18:00"]
}

test "a pushed case takes its own tray and its extras along, though the room now asks for another" {
  var day = sample.morning().at(at(12, 0))
  for code in ["HYS-1", "P-05"] { day = after(day, :open(code, :three, :allis)) }
  day = moved(day, carpal_tunnel, at(12, 15), at(13, 30))
  expect hours(day, [hysterectomy]) == ["13:30–16:00"]
  expect [back_at(day, "HYS-1"), back_at(day, "P-05")] == ["18:30", "17:15"]
  expect day.booking(hysterectomy).need_for(:set(:hysterectomy)).has_a_tray(day.trays)
  expect back_at(moved(day, carpal_tunnel, at(12, 15), at(12, 45)), "P-05") == "17:15"
}

test "a canceled case's trays don't follow the case that takes its id" {
  var day = sample.morning().at(at(12, 0))
  for code in ["HYS-1", "P-05"] { day = after(day, :open(code, :three, :allis)) }
  case = day.booking(hysterectomy)
  day = moved(after(after(day, :cancel(case)), :book(case)), hysterectomy, at(12, 30), at(15, 45))
  expect [back_at(day, "HYS-1"), back_at(day, "P-05")] == ["17:30", "16:15"]
}

test "a case keeps its place among those that start together" {
  // The Lumpectomy was booked before the Carpal tunnel, and there's one Plastics set.
  (id, start) = each((lumpectomy, at(16, 0)), (carpal_tunnel, at(11, 15)))
  listings = schedule.listings(moved(mid_morning(), id, start, start + 30))
  expect listings.filter(it => it.standing == :short).map(it => it.booking.id) == [carpal_tunnel]
}

test "a case that's finished the minute that its late tray came has had that tray" {
  day = after(mid_morning(), :open("HYS-1", :two, :heaney)).at(at(13, 0))
  expect back_at(moved(day, hysterectomy, at(12, 30), at(13, 0)), "HYS-1") == "15:30"
}

test "each rule on the new times is kept to the minute" {
  day = mid_morning()
  expect moved(day.at(at(10, 30)), hernia, at(8, 45), at(11, 0)) fails Refusal.already_ended
  expect moved(day.at(at(10, 29)), hernia, at(8, 45), at(11, 0)) succeeds
  expect moved(day, hernia, each(at(8, 44), at(9, 45)), at(10, 30)) fails Refusal.start_is_fixed
  expect moved(day.at(at(11, 15)), lumpectomy, at(11, 30), at(12, 30)) fails Refusal.start_is_fixed
  expect moved(day, hernia, at(8, 45), at(9, 39)) fails Refusal.ends_before_now
  expect moved(day, hernia, at(8, 45), at(10, 30)) fails Refusal.same_times
  expect moved(day, carpal_tunnel, at(9, 40), at(9, 50)) fails Refusal.start_not_after_now
  expect moved(day.at(at(11, 0)), carpal_tunnel, at(11, 1), at(11, 30)) succeeds
  expect moved(day, carpal_tunnel, at(16, 0), at(21, 1)) fails Refusal.ends_too_late
  expect moved(day, carpal_tunnel, at(16, 0), at(21, 0)) succeeds
}

test "a start within another of the room's cases is refused, and names it" {
  start = each(at(13, 15), at(14, 0), at(15, 14))
  expect moved(mid_morning(), lumpectomy, start, start + 75) fails Refusal.room_taken(Booking {
    id: 6,
    ..,
  })
}

test "no case is pushed past 21:00, and the first that would be is named" {
  day = mid_morning()
  expect hours(moved(day, thyroidectomy, at(13, 15), at(19, 30)), [7]) == ["19:30–21:00"]
  expect moved(day, thyroidectomy, at(13, 15), at(19, 31)) fails Refusal.pushed_too_late(
    Booking { id: 7, .. },
    1261,
  )
  expect moved(day, hernia, at(8, 45), at(21, 0)) fails Refusal.pushed_too_late(
    Booking { id: 5, .. },
    _,
  )
}

test "a change is refused if its case or its pushes aren't the day's" {
  day = mid_morning()
  move = Move { was: day.booking(hernia), start: at(8, 45), end: at(12, 30) }
  pushes = pushes_for(day, move)
  expect after(day, :retime(move, pushes[..each(0, 1)])) fails BookingRefusal.wrong_pushes
  expect after(after(day, :retime(move, pushes)), :retime(move, [])) fails Refusal.case_has_changed
}

test "the log gives the old and new times of the case and of each that it pushed" {
  day = mid_morning()
  (end, told) = each(
    (at(11, 0), "Changed Hernia repair (OR 2) from 08:45–10:30 to 08:45–11:00"),
    (
      at(12, 30),
      "Changed Hernia repair (OR 2) from 08:45–10:30 to 08:45–12:30, which pushed Lumpectomy from "
        + "11:15–12:30 to 12:30–13:45 and Thyroidectomy from 13:15–15:15 to 13:45–15:45",
    ),
  )
  move = Move { was: day.booking(hernia), start: at(8, 45), end }
  expect wording.deed(:retime(move, pushes_for(day, move))) == told
}
