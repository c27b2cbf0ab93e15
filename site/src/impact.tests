import ./clock { at, Minute, time }
import ./day_helpers { mid_morning, opened_at }
import ./wording

fn ending(day: Day, id: Int, end: Minute) -> Impact {
  of(day, Move { was: day.booking(id), start: day.booking(id).start, end })
}

fn returns(impact: Impact) -> List<Text> {
  impact.returns.map(it => "{it.code} {time(it.was)} {time(it.back_at)}")
}

fn shortfall_lines(impact: Impact) -> List<Text> {
  impact.shortfalls.map(it => wording.shortfall(impact.after, it, :would))
}

test "an overrun names the tray that it keeps, and the pushed case that then lacks one" {
  impact = ending(mid_morning(), 4, at(12, 30))
  expect returns(impact) == ["MIN-1 12:30 14:30"] and impact.relieved.is_empty()
  expect shortfall_lines(impact)
    == ["Thyroidectomy (OR 2, 13:45) would have no Minor set until 14:30, 45 min late."]
}

test "a case stops being short only if its tray is back by its start, to the minute" {
  day = opened_at(at(9, 40), "HYS-1", :two).at(at(10, 0))
  (enough, not_quite) = (ending(day, 4, at(10, 0)), ending(day, 4, at(10, 1)))
  expect returns(enough) == ["MIN-1 12:30 12:00", "HYS-1 13:00 12:30"]
  expect enough.relieved == [day.booking(10)] and enough.shortfalls.is_empty()
  expect not_quite.relieved.is_empty()
  expect shortfall_lines(not_quite)
    == ["Hysterectomy (OR 3, 12:30) would have no Hysterectomy set until 12:31, 1 min late."]
}

test "a case that's short already is named, though the change has nothing to do with it" {
  expect shortfall_lines(ending(opened_at(at(9, 40), "HYS-1", :two), 12, at(11, 0)))
    == ["Hysterectomy (OR 3, 12:30) would have no Hysterectomy set until 13:00, 30 min late."]
}

test "a waiting case waits until its new end, and goes without if it finishes first" {
  day = opened_at(at(12, 0), "HYS-1", :one).at(at(13, 0))
  (end, fate) = each(
    (at(15, 31), "until 15:30, 3 h late."),
    (at(15, 30), "before it ends at 15:30, and would go without."),
    (at(13, 0), "before it ends at 13:00, and would go without."),
  )
  impact = ending(day, 10, end)
  expect shortfall_lines(impact)
    == ["Hysterectomy (OR 3, 12:30) would have no Hysterectomy set {fate}"]
  expect impact.relieved.is_empty()
}

test "a tray's return isn't listed if only its case's start moves" {
  day = opened_at(at(12, 0), "HYS-1", :three)
  expect of(day, Move { was: day.booking(10), start: at(12, 45), end: at(15, 0) }).returns
    .is_empty()
}
