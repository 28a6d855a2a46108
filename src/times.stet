// Times of day and lengths of time, as people write them.
import pulse_clock { Seconds }
import time

// Written as 08:30 or 08:30:15. The hours go on past midnight, so 26:00 is 02:00 the next day.
pub data ClockTime { seconds: Seconds }

pub ClockTime is Shown, FromText {
  misfit = "must be a time such as 08:30 or 08:30:15"

  fn text(self) -> Text { clock_text(@seconds) }

  fn read(text: Str) -> ClockTime? {
    (hours, some(rest)) = text.cut(':') else return none
    (minutes, seconds) = rest.cut(':')
    whole_hours = try Seconds.of(try hours.parse_digits(10))
    total = whole_hours * 3600 + (try sixtieths(minutes)) * 60 + (try sixtieths(seconds else "00"))
    ClockTime { seconds: try Seconds.of(total) }
  }
}

fn sixtieths(digits: Str) -> Int? {
  number = try digits.parse_digits(10)
  if digits.size == 2 and number < 60 { Int(number) } else { none }
}

pub fn clock_text(seconds: Int) -> Text {
  "{(seconds / 3600).zero_pad(2)}:{(seconds / 60 % 60).zero_pad(2)}:{(seconds % 60).zero_pad(2)}"
}

// Written as 45s, 20m or 1h30m.
pub data Span { seconds: Seconds }

pub Span is Shown, FromText {
  misfit = "must be a whole number of seconds, written like 45s, 20m or 1h30m"

  fn text(self) -> Text { span_text(@seconds) }

  fn read(text: Str) -> Span? {
    // The parser rounds down, so its answer only stands if the text comes to exactly that much.
    duration = try time.parse_duration(text)
    seconds = try Seconds.of(duration.seconds())
    if exact_nanoseconds(text) != seconds * 1_000_000_000 { return none }
    Span { seconds }
  }
}

const numerals = ascii_set("0123456789.")

// Adds up the parts of a span that has been parsed and is in range. Returns none if one of them has
// a fraction of a nanosecond, which even `time.NanoDuration` would drop.
fn exact_nanoseconds(text: Str) -> Int? {
  runs = text.bytes.chunks_by(byte => numerals.has(byte))
  var total = 0
  for i in 1..runs.size {
    (number, unit) = (runs[i - 1], runs[i])
    if numerals.has(number[0]) { total += try exact_product(number, nanoseconds_in(unit)) }
  }

  total
}

// The unit is all that follows a number, such as "ms", " hours " or the "DT" of P1DT2H.
fn nanoseconds_in(unit: [u8]) -> Int {
  name = unit.utf8_lossy().trim().trim_suffix("T").lower_ascii()
  thousand = time.parse_duration("1000{name}") else panic("the parser has accepted this unit")
  thousand.micros()  // A thousand units have as many microseconds as one has nanoseconds.
}

// Multiplies a decimal of any length, such as 1.5 or .25. Returns none if the product isn't whole.
fn exact_product(decimal: [u8], factor: Int) -> Int? {
  (whole, fraction) = decimal.cut('.')
  var carry = 0
  for digit in reverse (fraction else []) {
    column = Int(digit - '0') * factor + carry
    if column % 10 != 0 { return none }
    carry = column / 10
  }

  if whole.is_empty() { carry } else { (try whole.parse_digits(10)) * factor + carry }
}

pub fn span_text(seconds: Seconds) -> Text {
  var text = ""
  if seconds >= 3600 { text.add("{seconds / 3600}h") }
  if seconds / 60 % 60 > 0 { text.add("{seconds / 60 % 60}m") }
  if seconds % 60 > 0 or seconds == 0 { text.add("{seconds % 60}s") }
  text
}
