test "a gap is used only if it's long enough" {
  var profile = Profile.new()
  profile.add(10, 10, 3)
  profile.add(25, 10, 3)
  expect profile.first_room(0, 10, 2) == 0
  expect profile.first_room(1, 5, 2) == 1
  expect profile.first_room(6, 5, 2) == 20
  expect profile.first_room(6, 6, 2) == 35
  expect profile.first_room(6, 100, 3) == 6
}

type Small = Int where 0 <= it <= 12
data SmallAddition { start: Small, length: Small, amount: Small }

test "a profile agrees with a level for each second" (
  additions: List<SmallAddition>,
  ceiling: Small,
) {
  var profile = Profile.new(), levels = List.filled(40, 0)
  for addition in additions {
    profile.add(addition.start, addition.length, addition.amount)
    for second in 0..addition.length { levels[addition.start + second] += addition.amount }
  }

  for from in 0..26 {
    for length in 1..8 {
      var start = from
      while levels[start..start + length].any(level => level > ceiling) { start += 1 }
      expect profile.first_room(from, length, ceiling) == start
    }
  }
}
