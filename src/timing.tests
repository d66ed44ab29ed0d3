import ./helpers { timing_of }
import ./samples { triangle }

fn timing_with(lines: Str) -> Timing { timing_of("{triangle}; {lines}") }

fn lifetime_with(lines: Str) -> Int { timing_with(lines).lifetime }

test "the lifetime allows for distance, loss and delay" {
  expect lifetime_with("") == 2 * (100 + 2 * 5)
  expect lifetime_with("interval 10ms; delay 0ms 50ms") == 2 * (10 + 2 * 50)
  expect lifetime_with("at 1s cut a c; at 2s heal") == 3 * (100 + 2 * 5)
  expect lifetime_with("loss 50%") == 2 * (20 * 100 + 2 * 5)
  expect lifetime_with("late 50% 1h") == 2 * (20 * 100 + 2 * 5)
  expect lifetime_with("late 50% 20ms") == 2 * (100 + 2 * 25)
  expect lifetime_with("late 100% 1s") == 2 * (100 + 2 * 1005)
  expect lifetime_with("at 1s loss 100%") == 2 * (100 + 2 * 5)
  expect lifetime_with("lifetime 7ms") == 7
}

test "a run gets time to settle after its last event, even if its lifetime is too short" {
  short = timing_with("lifetime 7ms; at 1s heal")
  expect short == Timing {
    lifetime: 7,
    advised_lifetime: 220,
    needed_lifetimes: [220, 220],
    deadlines: [440, 440],
    end: 1660,
  }

  expect timing_with("lifetime 7ms; at 1s restart a").deadlines == [440, 1000 + 440]
  long = timing_with("lifetime 1s")
  expect long == Timing {
    lifetime: 1000,
    advised_lifetime: 220,
    needed_lifetimes: [220],
    deadlines: [2000],
    end: 3000,
  }

  expect timing_with("end 5ms").end == 5
}

test "each phase gets the time that it needs, though the advice rides out a brief one" {
  timing = timing_with("lifetime 300ms; at 1s loss 50%; at 2s loss 0%")
  expect timing.deadlines == [600, 1000 + 8040, 2000 + 600]
  expect timing.advised_lifetime == 1220 and timing.end == 2900
}

// The deadline of a phase at 9s, which is 2s if it's that of power on, and 11s if it's a new one.
fn deadline_after(at_first: Str, changes: Str) -> Millis {
  timing_with("lifetime 1s; {at_first}; at 9s {changes.replace(", ", "; at 9s ")}").deadlines[1]
}

test deadline_after {
  "", "heal"                          => 2000
  "", "mend a b"                      => 2000
  "", "cut a b, mend a b"             => 2000
  "", "rank a 7, rank a 1"            => 2000
  "", "loss -0%, repeat 0%"           => 2000
  "", "delay 1ms 5ms, late 0% 0s"     => 2000
  "", "split a b c"                   => 2000
  "split a", "heal, cut a c, cut a b" => 2000
  "crash a", "crash a"                => 2000
  "", "restart a"                     => 11_000
  "", "crash a, restart a"            => 11_000
  "crash a", "restart a, crash a"     => 11_000
  "", "crash c"                       => 11_000
  "", "cut b c"                       => 11_000
  "cut b c", "heal, cut a b"          => 11_000
  "crash a", "cut a b"                => 11_000
  "crash a", "rank a 7"               => 11_000
  "", "loss 0.00001%"                 => 11_000
  "", "repeat 1%"                     => 11_000
  "", "delay 2ms 5ms"                 => 11_000
  "", "late 0% 1s"                    => 11_000
}

test "the default lifetime rides out a brief phase, whatever makes its need long" {
  expect lifetime_with("at 1s loss 99%; at 2s loss 0%") == 1000 + 220
  expect lifetime_with("at 1s delay 2s 3s; at 2s delay 1ms 5ms") == 1000 + 220
  expect lifetime_with("at 1s late 100% 1h; at 2s late 0% 0s") == 1000 + 220
  expect lifetime_with("at 1s cut a c; at 1050ms heal") == 50 + 220
  expect lifetime_with("loss 99%; at 1ms loss 0%") == 1 + 220
}

test "a phase never counts for more than it needs" {
  expect lifetime_with("loss 50%; at 3799ms loss 0%") == 4019
  expect lifetime_with("loss 50%; at 3800ms loss 0%") == 4020
  expect lifetime_with("loss 50%; at 3801ms loss 0%") == 4020
}

test "brief phases add up when they come in a row, and not when they're apart" {
  expect lifetime_with("at 1s loss 99%; at 1300ms heal; at 2s loss 0%") == 300 + 700 + 220
  expect lifetime_with("at 1s loss 99%; at 2s loss 50%; at 1m loss 0%") == 1000 + 4020
  expect lifetime_with("loss 99%; at 1s loss 0%; at 5s loss 99%; at 7s loss 0%") == 2000 + 220
}

test "the last phase counts for all that it needs, however soon the run ends" {
  expect lifetime_with("at 1s loss 50%; {each("", "end 1s", "end 1001ms", "end 1h")}") == 4020
}

test "a phase that's ridden out is judged by all that it needs, as if the lifetime had been set" {
  burst = "at 1s loss 50%; at 2s loss 0%"
  timing = timing_with(burst)
  expect timing.deadlines[1] == 1000 + 2 * 4020 and timing.time_to_confirm(1) == 4020
  expect timing.end == 2000 + 3 * 1220
  expect timing == timing_with("{burst}; lifetime 1220ms")
}

test "a lifetime or a run that's too long to represent is refused" {
  expect timing_with("interval 30000y") fails TooLong {}
  expect timing_with("interval 10000y") fails TooLong {}
  expect timing_with("delay 0s 10000y; at 1s delay 1ms 5ms") fails TooLong {}
}
