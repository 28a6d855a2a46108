fn read_clock(text: Str) -> Int? { ClockTime.read(text)?.seconds }

test read_clock {
  "00:00"                  => 0
  "8:30"                   => 30_600
  "08:30:15"               => 30_615
  "26:00"                  => 93_600
  "08"                     => none
  "08:5"                   => none
  "08:60"                  => none
  "08:30:"                 => none
  "08:30:15:00"            => none
  "-1:00"                  => none
  "9999999999999999999:00" => none
}

fn read_span(text: Str) -> Int? { Span.read(text)?.seconds }

test read_span {
  "0s"    => 0
  "1h30m" => 5400
  "1.5m"  => 90
  "1.5s"  => none
  "-5s"   => none
  "20"    => none
  "40y"   => none
}

test "what's written reads back" (seconds: Seconds) {
  expect read_clock(clock_text(seconds)) == seconds
  expect read_span(span_text(seconds)) == seconds
}
