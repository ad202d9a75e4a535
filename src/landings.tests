import ../demo/shop { machine_with }

test "a strike is in doubt once it may be more than a tenth of a slug off center" {
  // Six steps past the first mark is at 750 microseconds, and the sensor may be one out.
  at = each(700us, 701us, 750us, 799us, 800us)
  var landings = Landings(machine_with(1, 1))
  landings.add(at, 6, 500us)
  landings.check(0us, 500us)
  expect landings.unchecked() == 1 and landings.doubtful == 0

  landings.check(500us, 1000us)
  expect landings.unchecked() == 0 and landings.doubtful == Int(at == 700us or at == 800us)
}

test "a strike that's a whole slug out is in doubt" {
  var landings = Landings(machine_with(1, 1))
  landings.add(250us, each(-2, 6), 500us)
  landings.check(0us, 500us)
  expect landings.doubtful == 1
}

test "a strike is in doubt if the band was that far out at either of the marks around it" {
  (previous, latest) = each((0us, 550us), (0us, 450us), (50us, 500us), (-50us, 500us))
  var landings = Landings(machine_with(1, 1))
  landings.add(250us, 2, 500us)
  landings.check(previous, latest)
  expect landings.doubtful == 1
}
