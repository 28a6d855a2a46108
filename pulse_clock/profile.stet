// How much of something is in use at each second, and where there's room for more.

// A time or an amount. Neither is ever negative.
pub type Whole = Int where it >= 0

const end_of_time = Int.max_value()

// Fired pulses needn't have kept to any limit, so a total may not fit in an Int. Every ceiling is
// below this, so storing it for a larger total changes no answer. An i128 would be twice as slow.
const full = Int.max_value()

// The level is the same from `from` until just before `until`.
data Segment { from: Whole, until: Whole, level: Whole }

// A call of `add`, which only proofs remember.
data Addition { start: Whole, length: Whole, amount: Whole }

pub type Profile { segments: List<Segment>, additions: ProofOnly<List<Addition>> }
  // The segments are in order, and cover all time with no gaps.
  claim @segments.size > 0 and @segments[0].from == 0
  claim @segments[@segments.size - 1].until == end_of_time
  claim @segments[@segments.size - 1].level == 0
  claim every segment in @segments { segment.from < segment.until }
  claim every i in 1..@segments.size { @segments[i - 1].until == @segments[i].from }
  claim every j in 0..@segments.size {
    every i in 0..j { @segments[i].until <= @segments[j].from }
  }

  // Each level is the total of what has been added at that time, up to `full`.
  claim every segment in @segments {
    every time in segment.from..segment.until {
      min(total_at(@additions, time), full) == segment.level
    }
  }

spec fn total_at(additions: [Addition], time: Int) -> Int {
  additions.sum(added => if added.start <= time < added.start + added.length {
    added.amount
  } else {
    0
  })
}

pub spec fn Profile.level(self, time: Int) -> Int { total_at(@additions, time) }

pub spec fn Profile.has_room(self, start: Int, length: Int, ceiling: Int) -> Bool {
  every time in start..start + length { @level(time) <= ceiling }
}

// The level is 0 from this time on.
pub spec fn Profile.idle_from(self) -> Int { @segments[@segments.size - 1].from }

// The time at which the first `count` segments end.
spec fn Profile.boundary(self, count: Int) -> Int {
  if 0 <= count < @segments.size { @segments[count].from } else { end_of_time }
}

pub fn Profile.new() -> Profile {
  claim every time: Int { result.level(time) == 0 }
  claim result.idle_from() == 0

  Profile {
    segments: [Segment { from: 0, until: end_of_time, level: 0 }],
    additions: proof_only([]),
  }
}

// Raises the level by `amount`, for `length` seconds from `start`.
pub fn Profile.add(edit self, start: Whole, length: Whole, amount: Whole) {
  proved require start + length < end_of_time
  claim never panics
  claim @idle_from() == max((old self).idle_from(), start + length)
  claim every time: Int {
    @level(time) == (old self).level(time) + if start <= time < start + length { amount } else { 0 }
  }

  first = @split_at(start)
  after_last = @split_at(start + length)
  spec before = @segments
  for at in first..after_last {
    invariant @segments.size == before.size
    invariant every i, segment in @segments {
      segment.from == before[i].from
        and segment.until == before[i].until
        and segment.level == min(before[i].level + if first <= i < at { amount } else { 0 }, full)
    }

    @segments[at].level = min(@segments[at].level, full - amount) + amount
  }

  @additions = proof_only(@additions + [Addition { start, length, amount }])
}

// Returns the first time, from `from` on, that begins `length` seconds in which the level never
// exceeds `ceiling`.
pub fn Profile.first_room(self, from: Whole, length: Whole, ceiling: Whole) -> Whole {
  require length > 0
  proved require ceiling < full
  proved require max(from, @idle_from()) + length <= end_of_time
  claim never panics
  claim result <= max(from, @idle_from())
  claim result >= from and @has_room(result, length, ceiling)
  claim result + length <= end_of_time
  claim every sooner in from..result { not @has_room(sooner, length, ceiling) }

  var start = from, at = @index_at(from)
  while at < @segments.size and @segments[at].from < start + length {
    invariant every time in start..@boundary(at) { @level(time) <= ceiling }

    segment = @segments[at]
    if segment.level > ceiling {
      prove every sooner in start..segment.until { not @has_room(sooner, length, ceiling) } by {
        prove @level(max(sooner, segment.from)) > ceiling
      }

      start = segment.until
    }

    at += 1
  }

  start
}

// Returns the index of the segment that covers `time`.
fn Profile.index_at(self, time: Whole) -> Int {
  require time < end_of_time
  claim 0 <= result < @segments.size and @segments[result].from <= time < @segments[result].until

  @segments.partition_point(segment => segment.until <= time)
}

// Makes a segment begin at `time`, and returns its index. No level changes.
fn Profile.split_at(edit self, time: Whole) -> Int {
  proved require time < end_of_time
  claim never panics
  claim @idle_from() == max((old self).idle_from(), time)
  claim 0 <= result < @segments.size and @segments[result].from == time
  claim @additions == old @additions
  claim every i, segment in old @segments {
    if segment.from <= time { i <= result and @segments[i].from == segment.from }
  }

  at = @index_at(time)
  segment = @segments[at]
  if segment.from == time { return at }
  @segments[at].until = time
  @segments.insert(at + 1, Segment { ..segment, from: time })
  at + 1
}
