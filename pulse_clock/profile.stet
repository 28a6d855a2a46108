// How much of something is in use at each second, and where there's room for more.

// A time or an amount. Neither is ever negative.
pub type Whole = Int where it >= 0

const end_of_time = Int.max_value()

// The level is the same from `from` until just before `until`.
data Segment { from: Whole, until: Whole, level: Whole }

// The segments are in order, and cover all time with no gaps.
pub type Profile { segments: List<Segment> }

pub fn Profile.new() -> Profile {
  Profile { segments: [Segment { from: 0, until: end_of_time, level: 0 }] }
}

// Raises the level by `amount`, for `length` seconds from `start`.
pub fn Profile.add(edit self, start: Whole, length: Whole, amount: Whole) {
  first = @split_at(start)
  after_last = @split_at(start + length)
  for at in first..after_last { @segments[at].level += amount }
}

// Returns the first time, from `from` on, that begins `length` seconds in which the level never
// exceeds `ceiling`.
pub fn Profile.first_room(self, from: Whole, length: Whole, ceiling: Whole) -> Whole {
  require length > 0

  var start = from
  for segment in @segments[@index_at(from)..] {
    if segment.from - start >= length { break }
    if segment.level > ceiling { start = segment.until }
  }

  start
}

// Returns the index of the segment that covers `time`.
fn Profile.index_at(self, time: Whole) -> Int {
  require time < end_of_time

  @segments.partition_point(segment => segment.until <= time)
}

// Makes a segment begin at `time`, and returns its index. No level changes.
fn Profile.split_at(edit self, time: Whole) -> Int {
  at = @index_at(time)
  segment = @segments[at]
  if segment.from == time { return at }
  @segments[at].until = time
  @segments.insert(at + 1, Segment { ..segment, from: time })
  at + 1
}
