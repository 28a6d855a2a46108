import random

fn read_clock(text: Str) -> Int? { ClockTime.read(text)?.seconds }

test read_clock {
  "00:00"                  => 0
  "8:30"                   => 30_600
  "08:30:15"               => 30_615
  "26:00"                  => 93_600
  "08"                     => none
  "08:5"                   => none
  "08:60"                  => none
  "08:30:"                 => none
  "08:30:15:00"            => none
  "-1:00"                  => none
  "9999999999999999999:00" => none
}

fn read_span(text: Str) -> Int? { Span.read(text)?.seconds }

test read_span {
  "0s"    => 0
  "1h30m" => 5400
  "1.5m"  => 90
  "1.5s"  => none
  "-5s"   => none
  "20"    => none
  "40y"   => none
}

test "a span may leave out a unit or digits that it doesn't need, or have any number of zeros" {
  zeros = "0".repeat(100)
  expect read_span("0") == 0
  expect read_span(".5m1.s") == 31
  expect read_span("{zeros}1.5{zeros}m") == 90
  expect read_span("1.5{zeros}1m") is none
  expect read_span("-0.1ns") is none
}

test "what's written reads back" (seconds: Seconds) {
  expect read_clock(clock_text(seconds)) == seconds
  expect read_span(span_text(seconds)) == seconds
}

const billion = 1_000_000_000

// Ways to write a number of some unit, with the nanoseconds in that unit.
const notations: [(Str, Int)] = [
  ("#ns", 1),
  ("#us", 1000),
  ("#µs", 1000),
  ("# msec", 1_000_000),
  ("#s", billion),
  ("+#s", billion),
  ("PT#S", billion),
  ("#m", 60 * billion),
  ("# minutes", 60 * billion),
  ("PT#M", 60 * billion),
  ("#h", 3600 * billion),
  ("P0DT#H", 3600 * billion),
  ("#d", 86_400 * billion),
  ("P#DT0S", 86_400 * billion),
  ("P#W", 7 * 86_400 * billion),
  ("#y", 365 * 86_400 * billion),
]

// Writes `digits` with a point before the last `places` of them.
fn with_point(digits: i128, places: Int) -> Text {
  text = "{digits}".pad_start(places + 1, '0')
  if places == 0 { text } else { "{text[..text.size - places]}.{text[text.size - places..]}" }
}

test "a span is read exactly if it's whole seconds, and otherwise refused" (seed: Int) {
  var rng = random.new(seed)
  for (notation, unit) in notations {
    // The number is within a last digit of some whole seconds, to as many as 18 places.
    places = rng.below(19)
    scale = i128(10.pow(places))
    near = rng.below(billion / 2) >> rng.below(30)
    digits = max(scale * near * billion / unit + rng.below(3) - 1, 0)
    var text = notation.replace("#", with_point(digits, places)), scaled = digits * unit

    // A second part may make up the whole second, or miss it by a nanosecond.
    if unit > 1 and not notation.starts_with("P") and rng.below(2) == 0 {
      rest = billion - scaled / scale % billion + rng.below(3) - 1
      text.add("{rest}ns")
      scaled += rest * scale
    }

    second = scale * billion
    expected: Int? = if scaled % second == 0 { Int(scaled / second) } else { none }
    expect (text, read_span(text)) == (text, expected)
  }
}
