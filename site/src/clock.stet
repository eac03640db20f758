// Times of day and lengths of time, which are all whole minutes.

// A time on the clock, in minutes since midnight.
pub type Minute = Int where 0 <= it < 24 * 60

// Writes a time as "09:05". A trial that fails can run past midnight, which is marked "+1d".
pub fn time(minute: Int) -> Text {
  days = minute / (24 * 60)
  face = "{(minute / 60 % 24).zero_pad(2)}:{(minute % 60).zero_pad(2)}"
  if days == 0 { face } else { "{face} +{days}d" }
}

// Reads a time in the form that a time field gives it.
pub fn parse(text: Str) -> Minute? {
  (hour_text, some(minute_text)) = text.cut(':') else return none
  (hour, minute) = (try hour_text.parse_digits(10), try minute_text.parse_digits(10))
  if hour > 23 or minute > 59 { return none }
  Minute.of(hour * 60 + minute)
}

expect time(0) == "00:00" and time(545) == "09:05" and time(1450) == "00:10 +1d"
expect parse("") is none and parse("24:00") is none and parse("09:60") is none

test "a time reads back" (minute: Minute) { expect parse(time(minute)) == minute }
