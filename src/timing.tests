import ./layout_file

const triangle = """
  device a id 1 rank 1
  device b id 2 rank 2
  device c id 3 rank 3
  link a b
  link b c
  link c a
  """

fn timing_with(lines: Str) -> Timing {
  Timing.of(layout_file.parse("{triangle}\n{lines.replace("; ", "\n")}"))
}

fn lifetime_with(lines: Str) -> Int { timing_with(lines).lifetime }

test "the lifetime allows for distance, loss and delay" {
  expect lifetime_with("") == 2 * (100 + 2 * 5)
  expect lifetime_with("interval 10ms; delay 0ms 50ms") == 2 * (10 + 2 * 50)
  expect lifetime_with("at 1s cut a c; at 2s heal") == 3 * (100 + 2 * 5)
  expect lifetime_with("loss 50%") == 2 * (20 * 100 + 2 * 5)
  expect lifetime_with("late 50% 1h") == 2 * (20 * 100 + 2 * 5)
  expect lifetime_with("late 50% 20ms") == 2 * (100 + 2 * 25)
  expect lifetime_with("late 100% 1s") == 2 * (100 + 2 * 1005)
  expect lifetime_with("at 1s loss 100%") == 2 * (100 + 2 * 5)
  expect lifetime_with("lifetime 7ms") == 7
}

test "a run gets time to settle after its last event, even if its lifetime is too short" {
  short = timing_with("lifetime 7ms; at 1s heal")
  expect short == Timing { lifetime: 7, needed_lifetimes: [220, 220], end: 1660 }
  expect short.advised_lifetime() == 220 and short.time_to_settle(1) == 440
  long = timing_with("lifetime 1s")
  expect long == Timing { lifetime: 1000, needed_lifetimes: [220], end: 3000 }
  expect long.advised_lifetime() == 220 and long.time_to_settle(0) == 2000
  expect timing_with("end 5ms").end == 5
}

test "each phase gets the time that it needs, and the advice covers them all" {
  timing = timing_with("lifetime 300ms; at 1s loss 50%; at 2s loss 0%")
  expect List.filled_by(3, phase => timing.time_to_settle(phase)) == [600, 8040, 600]
  expect timing.advised_lifetime() == 4020 and timing.end == 2900
}

test "a lifetime or a run that's too long to represent is refused" {
  expect timing_with("interval 30000y") fails TooLong {}
  expect timing_with("interval 10000y") fails TooLong {}
}
