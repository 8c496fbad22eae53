// A log's timestamps, written as hours:minutes:seconds. The hours keep counting past 24.

// A run's clock has to fit in an Int, with room to forecast beyond the log.
pub const max_hours = 999_999_999

pub type Seconds = Int where 0 <= it < (max_hours + 1) * 3600

pub const latest: Seconds = (max_hours + 1) * 3600 - 1

spec fn is_number(field: [u8]) -> Bool {
  field.size > 0 and every byte in field { '0' <= byte <= '9' }
}

// The seconds that a text stands for, if it's a timestamp.
pub spec fn meaning(text: [u8]) -> Int? {
  (hours, some(rest)) = text.cut(':') else return none
  (minutes, some(seconds)) = rest.cut(':') else return none
  if not (is_number(hours) and is_number(minutes) and is_number(seconds)) { return none }

  h = value_of_digits(hours, 10)
  m = value_of_digits(minutes, 10)
  s = value_of_digits(seconds, 10)
  if h <= max_hours and m < 60 and s < 60 { h * 60 * 60 + m * 60 + s } else { none }
}

pub fn parse(text: [u8]) -> Seconds? {
  claim (result is none) == (meaning(text) is none)
  claim if result is some(total) { meaning(text) is some(meant) and total == meant }

  (hours_text, rest) = text.cut(':')
  (minutes_text, seconds_text) = (try rest).cut(':')
  hours = try hours_text.parse_digits(10)
  minutes = try minutes_text.parse_digits(10)
  seconds = try (try seconds_text).parse_digits(10)
  if hours > max_hours or minutes >= 60 or seconds >= 60 { return none }

  hours * 3600 + minutes * 60 + seconds
}

pub fn format(time: Size) -> Text {
  claim if time < (max_hours + 1) * 3600 { meaning(result) is some(meant) and meant == time }

  "{time / 3600}:{(time / 60 % 60).zero_pad(2)}:{(time % 60).zero_pad(2)}"
}
