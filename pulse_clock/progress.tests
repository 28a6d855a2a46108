import ./samples { empty_day, firing, pulse }

fn after(fired: [Firing]) -> Progress {
  progress_of(Day {
    ..empty_day(),
    pulses: [pulse("a", 1), pulse("b", 2), pulse("c", 3), pulse("b", 4)],
    standby: [pulse("b", 5), pulse("d", 6)],
    fired,
  })
}

fn lengths_left(progress: Progress) -> List<Int> {
  (progress.main + progress.standby).map(left => left.length)
}

test "the first pulse with the name is crossed off, and one that was skipped keeps its place" {
  expect lengths_left(after([firing("b", 10)])) == [1, 3, 4, 5, 6]
}

test "in order of start, repeats cross off the main list, then standby, and then nothing" {
  progress = after([firing("b", 40), firing("b", 10), firing("b", 30), firing("b", 20)])
  expect progress.log.map(fired => fired.start) == [10, 20, 30, 40]
  expect progress.lists == [:main, :main, :standby, :extra]
  expect lengths_left(progress) == [1, 3, 6]
}

test "a pulse that failed, or whose name is nearly right, crosses nothing off" {
  progress = after([Firing { ..firing("a", 10), failed: true }, firing("A", 20), firing("a ", 30)])
  expect progress.lists == [:failed, :extra, :extra]
  expect lengths_left(progress) == [1, 2, 3, 4, 5, 6]
}
