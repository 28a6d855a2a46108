// Times of day and lengths of time, as people write them.
import pulse_clock { Seconds }
import time

// Written as 08:30 or 08:30:15. The hours go on past midnight, so 26:00 is 02:00 the next day.
pub data ClockTime { seconds: Seconds }

pub ClockTime is Shown, FromText {
  misfit = "must be a time such as 08:30 or 08:30:15"

  fn text(self) -> Text { clock_text(@seconds) }

  fn read(text: Str) -> ClockTime? {
    (hours, some(rest)) = text.cut(':') else return none
    (minutes, seconds) = rest.cut(':')
    whole_hours = try Seconds.of(try hours.parse_digits(10))
    total = whole_hours * 3600 + (try sixtieths(minutes)) * 60 + (try sixtieths(seconds else "00"))
    ClockTime { seconds: try Seconds.of(total) }
  }
}

fn sixtieths(digits: Str) -> Int? {
  number = try digits.parse_digits(10)
  if digits.size == 2 and number < 60 { Int(number) } else { none }
}

pub fn clock_text(seconds: Int) -> Text {
  "{(seconds / 3600).zero_pad(2)}:{(seconds / 60 % 60).zero_pad(2)}:{(seconds % 60).zero_pad(2)}"
}

// Written as 45s, 20m or 1h30m.
pub data Span { seconds: Seconds }

pub Span is Shown, FromText {
  misfit = "must be a whole number of seconds, written like 45s, 20m or 1h30m"

  fn text(self) -> Text { span_text(@seconds) }

  fn read(text: Str) -> Span? {
    duration = try time.parse_duration(text)
    if duration.micros() % 1_000_000 != 0 { return none }
    Span { seconds: try Seconds.of(duration.seconds()) }
  }
}

pub fn span_text(seconds: Seconds) -> Text {
  var text = ""
  if seconds >= 3600 { text.add("{seconds / 3600}h") }
  if seconds / 60 % 60 > 0 { text.add("{seconds / 60 % 60}m") }
  if seconds % 60 > 0 or seconds == 0 { text.add("{seconds % 60}s") }
  text
}
