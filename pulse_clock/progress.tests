import ./samples { empty_day, firing, pulse }

fn after(fired: [Firing]) -> Progress {
  progress_of(Day {
    ..empty_day(),
    pulses: [pulse("a", 1), pulse("b", 2), pulse("c", 3), pulse("b", 4)],
    standby: [pulse("b", 5), pulse("d", 6)],
    fired,
  })
}

fn lists(progress: Progress) -> List<FiredAs> { progress.fired.map(outcome => outcome.list) }

fn lengths_left(progress: Progress) -> List<Int> {
  (progress.main + progress.standby).map(left => left.length)
}

test "the first pulse with the name is crossed off, and one that was skipped keeps its place" {
  expect lengths_left(after([firing("b", 1010)])) == [1, 3, 4, 5, 6]
}

test "in order of start, repeats cross off the main list, then standby, and then nothing" {
  progress = after([firing("b", 1040), firing("b", 1010), firing("b", 1030), firing("b", 1020)])
  expect progress.fired.map(outcome => outcome.firing.start) == [1010, 1020, 1030, 1040]
  expect lists(progress) == [:main, :main, :standby, :extra]
  expect lengths_left(progress) == [1, 3, 6]
}

test "a pulse that failed, or whose name is nearly right, crosses nothing off" {
  progress =
    after([Firing { ..firing("a", 1010), failed: true }, firing("A", 1020), firing("a ", 1030)])
  expect lists(progress) == [:failed, :extra, :extra]
  expect lengths_left(progress) == [1, 2, 3, 4, 5, 6]
}

test "a pulse from before the shift crosses nothing off, on either list" {
  progress = after([firing("a", 980), firing("d", 990), firing("b", 999), firing("c", 1004)])
  expect lists(progress) == [:extra, :extra, :extra, :main]
  expect lengths_left(progress) == [1, 2, 4, 5, 6]
}
