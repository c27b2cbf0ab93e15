// The times of the made-up day, which are all counted in minutes from its first midnight.

const minutes_a_day = 24 * 60

// The page's clock runs from the first of these to the second.
pub const shift_start = 7 * 60
pub const shift_end = 19 * 60

// No case runs later than this, so it's where the timelines end.
pub const closing_time = 21 * 60

pub type Minute = Int where 0 <= it < minutes_a_day

pub fn at(hour: Int, minute: Int) -> Minute { hour * 60 + minute }

// A time such as "09:05". A tray that's opened late can come back after midnight.
pub fn time(minute: Int) -> Text {
  of_day = minute % minutes_a_day
  digits = "{(of_day / 60).zero_pad(2)}:{(of_day % 60).zero_pad(2)}"
  if minute < minutes_a_day { digits } else { "{digits} tomorrow" }
}

// Reads a time such as "09:05".
pub fn parse(text: Str) -> Minute? {
  (hours, some(minutes)) = text.cut(':') else return none
  (hour, minute) = (try hours.to_int(), try minutes.to_int())
  if 0 <= hour < 24 and 0 <= minute < 60 { at(hour, minute) } else { none }
}

// A length of time, such as "45 min", "2 h" or "2 h 30 min".
pub fn span(minutes: Int) -> Text {
  match (minutes / 60, minutes % 60) {
    (0, rest) => "{rest} min"
    (hours, 0) => "{hours} h"
    (hours, rest) => "{hours} h {rest} min"
  }
}

expect time(at(9, 5)) == "09:05"
expect time(24 * 60 + 30) == "00:30 tomorrow"
expect [span(0), span(45), span(120), span(150)] == ["0 min", "45 min", "2 h", "2 h 30 min"]
expect parse("09:05") == 545
expect parse(each("", "9", "24:00", "09:60", "-1:00")) is none
