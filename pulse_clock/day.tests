fn coil_rest(load: Units) -> Seconds? {
  recovery: List<RecoveryRow> = [
    RecoveryRow { up_to: 10, wait: 60 },
    RecoveryRow { up_to: 50, wait: 900 },
  ]

  System { name: "coil", recovery }.rest_after(load)
}

test coil_rest {
  0  => 0
  1  => 60
  10 => 60
  11 => 900
  50 => 900
  51 => none
}

test "a system with no table needs no rest" (load: Units) {
  expect System { name: "gas" }.rest_after(load) == 0
}
