// The default lifetime and the default end. The warning about a shorter lifetime is in
// lifetime_warning.tests, and the time to settle is in deadlines.tests.
import random
import server/scenarios { CommandResult, run_command }
import ./helpers { draw_conditions, run_ring, timing_of }
import ./main { outline, with_tool }
import ./samples { chain, gps_chain, hall_layout, ring_of_four, triangle }

// The timing of the triangle, with `lines` added.
pub fn timing_with(lines: Str) -> Timing { timing_of("{triangle}; {lines}") }

fn lifetime_with(lines: Str) -> Int { timing_with(lines).lifetimes.in_use }

test "the lifetime allows for distance, loss and delay" {
  expect lifetime_with("") == 2 * (100 + 2 * 5)
  expect lifetime_with("interval 10ms; delay 0ms 50ms") == 2 * (10 + 2 * 50)
  expect lifetime_with("at 1s cut a c; at 2s heal") == 3 * (100 + 2 * 5)
  expect lifetime_with("loss 50%") == 2 * (20 * 100 + 2 * 5)
  expect lifetime_with("late 50% 1h") == 2 * (20 * 100 + 2 * 5)
  expect lifetime_with("late 50% 20ms") == 2 * (100 + 2 * 25)
  expect lifetime_with("late 100% 1s") == 2 * (100 + 2 * 1005)
  expect lifetime_with("at 1s loss 100%") == 2 * (100 + 2 * 5)
  expect lifetime_with("lifetime 7ms") == 7
}

test "the default lifetime rides out a brief phase, whatever makes its need long" {
  expect lifetime_with("at 1s loss 99%; at 2s loss 0%") == 1000 + 220
  expect lifetime_with("at 1s delay 2s 3s; at 2s delay 1ms 5ms") == 1000 + 220
  expect lifetime_with("at 1s late 100% 1h; at 2s late 0% 0s") == 1000 + 220
  expect lifetime_with("at 1s cut a c; at 1050ms heal") == 50 + 220
  expect lifetime_with("loss 99%; at 1ms loss 0%") == 1 + 220
}

test "a phase never counts for more than it needs" {
  expect lifetime_with("loss 50%; at 3799ms loss 0%") == 4019
  expect lifetime_with("loss 50%; at 3800ms loss 0%") == 4020
  expect lifetime_with("loss 50%; at 3801ms loss 0%") == 4020
}

test "brief phases add up when they come in a row, and not when they're apart" {
  expect lifetime_with("at 1s loss 99%; at 1300ms heal; at 2s loss 0%") == 300 + 700 + 220
  expect lifetime_with("at 1s loss 99%; at 2s loss 50%; at 1m loss 0%") == 1000 + 4020
  expect lifetime_with("loss 99%; at 1s loss 0%; at 5s loss 99%; at 7s loss 0%") == 2000 + 220
}

test "the last phase counts for all that it needs, however soon the run ends" {
  expect lifetime_with("at 1s loss 50%; {each("", "end 1s", "end 1001ms", "end 1h")}") == 4020
}

test "a lifetime or a run that's too long to represent is refused" {
  expect timing_with("interval 30000y") fails TooLong {}
  expect timing_with("interval 10000y") fails TooLong {}
  expect timing_with("delay 0s 10000y; at 1s delay 1ms 5ms") fails TooLong {}
}

test "with a lifetime that's set, trouble that's over doesn't make the run longer" (seed: u64) {
  var rng = random.new(seed)
  last = "{ring_of_four}; lifetime {rng.between(1, 5000)}ms; {draw_conditions(edit rng, 1000)}"
  expect timing_of("{last}; {draw_conditions(edit rng, 0)}").end
    == timing_of("{last}; loss 100%").end
}

// The ring needs 330ms once the burst is over.
test "a burst of trouble slows a later failover by no more than the burst lasted" (seed: u64) {
  var rng = random.new(seed)
  (start, length) = (rng.below(2000), rng.between(1, 3000))
  calm = ["loss 0%", "delay 1ms 5ms", "late 0% 0s", "heal"]
    .map(change => "at {start + length}ms {change}")
    .join("; ")
  result = run_ring("{draw_conditions(edit rng, start)}; {calm}; at 10s crash desk", seed)
  expect result.is_success()
  expect result.outcomes.last()?.verdict is some(:settled(after)) and after <= length + 330
}

// What the command prints.

test "after a second of heavy loss, the sample hall still notices each fault" with scenarios {
  expected = """
    6 devices and 6 links, with seed 1.
    Devices announce every 100ms, and an announcement lasts 3.55s.
    At 0s: power on, loss 5%, repeat 2%, late 1% 20s
      Settled after 359ms.
    At 5s: loss 99%
      Right after 0s, but not yet for the 11m34.55s that it takes to count as settled.
    At 6s: loss 5%
      Settled after 0s.
    At 10s: cut desk left-amp
      Settled after 3.415s.
    At 20s: crash master
      Settled after 3.516s.
    At 30s: split stagebox monitors left-amp
      Settled after 3.496s.
    At 40s: heal, restart master
      Settled after 260ms.
    Messages: 5,875 sent, 1,363 lost, 97 repeated, 47 late.
    Passed. The run ended at 50.65s.
    """
  with_tool(() => {
    expect outline(hall_layout, "at 5s loss 99%; at 6s loss 5%")
      == CommandResult { stdout: expected }
  })
}

test "two kinds of brief trouble in a row are ridden out together" with scenarios {
  lines = """
    at 2s loss 99%; at 2500ms loss 0%; at 2500ms delay 2s 3s
    at 3200ms delay 1ms 5ms; at 10s crash desk
    """
  expected = """
    3 devices and 2 links, with seed 1.
    Devices announce every 100ms, and an announcement lasts 1.53s.
    At 0s: power on
      Settled after 155ms.
    At 2s: loss 99%
      Right after 0s, but not yet for the 6m52.53s that it takes to count as settled.
    At 2.5s: loss 0%, delay 2s 3s
      Right after 0s, but not yet for the 18.3s that it takes to count as settled.
    At 3.2s: delay 1ms 5ms
      Settled after 0s.
    At 10s: crash desk
      Settled after 1.497s.
    Messages: 538 sent, 66 lost, 0 repeated, 0 late.
    Passed. The run ended at 14.59s.
    """
  with_tool(() => {
    expect outline(chain, lines) == CommandResult { stdout: expected }
  })
}

test "trouble that lasts gets the lifetime that it needs" with scenarios {
  expected = """
    3 devices and 2 links, with seed 1.
    Devices announce every 100ms, and an announcement lasts 6.03s.
    At 0s: power on
      Settled after 155ms.
    At 2s: loss 50%
      Settled after 0s.
    At 1m0s: loss 0%
      Settled after 0s.
    Messages: 3,124 sent, 1,179 lost, 0 repeated, 0 late.
    Passed. The run ended at 1m18.09s.
    """
  with_tool(() => {
    expect outline(chain, "at 2s loss 50%; at 1m loss 0%") == CommandResult { stdout: expected }
  })
}

test "an early end doesn't make the last phase a brief one" with scenarios {
  expected = """
    3 devices and 2 links, with seed 1.
    Devices announce every 100ms, and an announcement lasts 4.02s.
    At 0s: power on
      Settled after 155ms.
    At 2s: loss 50%, crash desk
      Still settling at 3s.
    Messages: 110 sent, 19 lost, 0 repeated, 0 late.
    FAILED. The run ended at 3s.
    """
  with_tool(() => {
    expect outline(chain, "at 2s loss 50%; at 2s crash desk; end 3s")
      == CommandResult { exit_code: 1, stdout: expected }
  })
}

test "the default lifetime doesn't ride out a loss of every message" with scenarios {
  input = gps_chain(1, "at 2s loss 100%\nat 3s loss 0%")
  expected = """
    4 devices and 3 links, with seed 1.
    Devices announce every 100ms, and an announcement lasts 416ms.

    At 0s: power on, delay 2ms 2ms
      0s: gps uses its own clock
      0s: desk uses its own clock
      0s: backup uses its own clock
      0s: amp uses its own clock
      59ms: desk follows backup via backup, 1 link away
      59ms: amp follows backup via backup, 1 link away
      72ms: desk follows gps via gps, 1 link away
      154ms: backup follows gps via desk, 2 links away
      159ms: amp follows gps via backup, 3 links away
      Settled after 159ms.
      device  reference  via     links
      gps     gps        -           0
      desk    gps        gps         1
      backup  gps        desk        2
      amp     gps        backup      3

    At 2s: loss 100%
      2.28s: amp follows backup via backup, 1 link away
      2.282s: backup uses its own clock
      2.371s: amp uses its own clock
      2.384s: desk uses its own clock
      Settled after 384ms.
      device  reference  via  links
      gps     gps        -        0
      backup  backup     -        0
      desk    desk       -        0
      amp     amp        -        0

    At 3s: loss 0%
      3.059s: desk follows backup via backup, 1 link away
      3.059s: amp follows backup via backup, 1 link away
      3.072s: desk follows gps via gps, 1 link away
      3.154s: backup follows gps via desk, 2 links away
      3.159s: amp follows gps via backup, 3 links away
      Settled after 159ms.
      device  reference  via     links
      gps     gps        -           0
      desk    gps        gps         1
      backup  gps        desk        2
      amp     gps        backup      3

    Messages: 253 sent, 60 lost, 0 repeated, 0 late.
    Passed. The run ended at 4.248s.

    """
  with_tool(() => {
    expect run_command("- --trace", input: input) == CommandResult { stdout: expected }
  })
}
