// Runs in which a clock changes its rank. The rules of a single device are in device.tests.
import random
import server/scenarios { CommandResult, run_command }
import ./helpers { references, run_ring, run_text, timing_of }
import ./main { refused, with_tool }
import ./model { Model, draw_model, weathers }
import ./samples { gps_chain }

test "a clock that gets worse gives way within a lifetime, and takes over when it recovers" (
  seed: u64,
) {
  outcomes = run_ring("lifetime 1s; at 5s rank desk 7; at 20s rank desk 1", seed).outcomes
  expect outcomes.map(outcome => references(outcome)) == [[0, 0, 0, 0], [3, 3, 3, 3], [0, 0, 0, 0]]
  expect outcomes[1].verdict == :settled(1000)
  expect outcomes[2].verdict is :settled(after) and after <= 210
}

test "a rank that a device already has, or that's replaced at once, does nothing" (seed: u64) {
  changes = each(
    "at 5s rank desk 1",
    "at 5s rank desk 9; at 5s rank desk 1",
    "at 5s rank left 0; at 5s rank left 3",
  )
  outcome = run_ring(changes, seed).outcomes[1]
  expect outcome.switches.is_empty() and outcome.verdict == :settled(0)
}

test "a rank lasts through a crash and a restart" {
  result = run_ring("at 5s rank left 0; at 6s crash left; at 7s restart left")
  expect result.is_success() and references(result.outcomes[3]) == [1, 1, 1, 1]
}

test "devices are right before they've heard their reference's new rank" {
  expect run_ring("at 5s rank desk {each(0, 2)}; end 5001ms").outcomes[1].verdict == :settled(0)
}

test "a new rank in a settled hall changes a reference only where another clock is now best" (
  seed: u64,
) {
  set_time_limit(120s)
  var rng = random.new(seed)
  var model = draw_model(edit rng), models: List<Model> = [model], changes = List<Text>()
  weather = weathers[rng.below(weathers.size)]
  for _ in 0..3 {
    changes.push(model.change_rank(edit rng))
    models.push(model)
  }

  var lifetime = 1
  for stage in models {
    lifetime = max(lifetime, timing_of(stage.layout_text() + weather).lifetimes.in_use)
  }

  var text = "{models[0].layout_text()}{weather}\n"
  for index, change in changes { text.add("at {3 * lifetime * (index + 1)}ms {change}\n") }
  expect timing_of(text).lifetimes.in_use == lifetime

  outcomes = run_text(text, seed, is_traced: true).outcomes
  for phase in 1..models.size {
    models[phase].expect_settled(outcomes[phase])
    for switch in outcomes[phase].switches {
      best = models[phase].best_clock_for(switch.device)
      if best == models[phase - 1].best_clock_for(switch.device) {
        expect switch.course?.reference == best
      }
    }
  }
}

test "ranks that are given at 0s run just as if the device lines gave them" (seed: u64) {
  var rng = random.new(seed)
  var model = draw_model(edit rng)
  var text = model.layout_text(), others = ""
  for _ in 0..6 {
    change = model.disturb(edit rng)
    text.add("{change}\n")
    if not change.starts_with("rank") { others.add("{change}\n") }
  }

  var changed = run_text(text, seed, is_traced: true)
  changed.outcomes[0].events.retain(event => event.change is not :rank(_, _))
  expect changed == run_text(model.layout_text() + others, seed, is_traced: true)
}

// What the command prints.

test "a clock that becomes the best takes over" with scenarios {
  input = gps_chain(7, "at 2s rank gps 1")
  expected = """
    4 devices and 3 links, with seed 1.
    Devices announce every 100ms, and an announcement lasts 416ms.

    At 0s: power on, delay 2ms 2ms
      0s: gps uses its own clock
      0s: desk uses its own clock
      0s: backup uses its own clock
      0s: amp uses its own clock
      59ms: desk follows backup via backup, 1 link away
      59ms: amp follows backup via backup, 1 link away
      154ms: gps follows backup via desk, 2 links away
      Settled after 154ms.
      device  reference  via     links
      backup  backup     -           0
      desk    backup     backup      1
      amp     backup     backup      1
      gps     backup     desk        2

    At 2s: rank gps 1
      2s: gps uses its own clock
      2.072s: desk follows gps via gps, 1 link away
      2.154s: backup follows gps via desk, 2 links away
      2.159s: amp follows gps via backup, 3 links away
      Settled after 159ms.
      device  reference  via     links
      gps     gps        -           0
      desk    gps        gps         1
      backup  gps        desk        2
      amp     gps        backup      3

    Messages: 193 sent, 0 lost, 0 repeated, 0 late.
    Passed. The run ended at 3.248s.

    """
  with_tool(() => {
    expect run_command("- --trace", input: input) == CommandResult { stdout: expected }
  })
}

test "a clock that gets worse waits out its old rank, and takes over when it recovers"
    with scenarios {
  input = gps_chain(1, "at 2s rank gps 7\nat 4s rank gps 1")
  expected = """
    4 devices and 3 links, with seed 1.
    Devices announce every 100ms, and an announcement lasts 416ms.

    At 0s: power on, delay 2ms 2ms
      0s: gps uses its own clock
      0s: desk uses its own clock
      0s: backup uses its own clock
      0s: amp uses its own clock
      59ms: desk follows backup via backup, 1 link away
      59ms: amp follows backup via backup, 1 link away
      72ms: desk follows gps via gps, 1 link away
      154ms: backup follows gps via desk, 2 links away
      159ms: amp follows gps via backup, 3 links away
      Settled after 159ms.
      device  reference  via     links
      gps     gps        -           0
      desk    gps        gps         1
      backup  gps        desk        2
      amp     gps        backup      3

    At 2s: rank gps 7
      2.38s: amp follows backup via backup, 1 link away
      2.382s: backup uses its own clock
      2.384s: desk follows backup via backup, 1 link away
      2.416s: gps follows backup via desk, 2 links away
      Settled after 416ms.
      device  reference  via     links
      backup  backup     -           0
      desk    backup     backup      1
      amp     backup     backup      1
      gps     backup     desk        2

    At 4s: rank gps 1
      4s: gps uses its own clock
      4.072s: desk follows gps via gps, 1 link away
      4.154s: backup follows gps via desk, 2 links away
      4.159s: amp follows gps via backup, 3 links away
      Settled after 159ms.
      device  reference  via     links
      gps     gps        -           0
      desk    gps        gps         1
      backup  gps        desk        2
      amp     gps        backup      3

    Messages: 313 sent, 0 lost, 0 repeated, 0 late.
    Passed. The run ended at 5.248s.

    """
  with_tool(() => {
    expect run_command("- --trace", input: input) == CommandResult { stdout: expected }
  })
}

test "when two clocks get better together, a device can briefly follow the lesser" with scenarios {
  input = """
    device a id 1 rank 7
    device b id 2 rank 8
    device c id 3 rank 9
    link a c
    link b c
    delay 2ms 2ms
    at 2s rank a 1
    at 2s rank b 2
    """
  expected = """
    3 devices and 2 links, with seed 1.
    Devices announce every 100ms, and an announcement lasts 312ms.

    At 0s: power on, delay 2ms 2ms
      0s: a uses its own clock
      0s: b uses its own clock
      0s: c uses its own clock
      72ms: c follows a via a, 1 link away
      159ms: b follows a via c, 2 links away
      Settled after 159ms.
      device  reference  via  links
      a       a          -        0
      c       a          a        1
      b       a          c        2

    At 2s: rank a 1, rank b 2
      2s: b uses its own clock
      2.054s: c follows b via b, 1 link away
      2.072s: c follows a via a, 1 link away
      2.159s: b follows a via c, 2 links away
      Settled after 159ms.
      device  reference  via  links
      a       a          -        0
      c       a          a        1
      b       a          c        2

    Messages: 116 sent, 0 lost, 0 repeated, 0 late.
    Passed. The run ended at 2.936s.

    """
  with_tool(() => {
    expect run_command("- --trace", input: input) == CommandResult { stdout: expected }
  })
}

test "a new rank alone isn't a switch" with scenarios {
  input = gps_chain(1, "at 2s rank gps -4\nat 4s rank desk 200\nat 6s rank gps -4")
  expected = """
    4 devices and 3 links, with seed 1.
    Devices announce every 100ms, and an announcement lasts 416ms.

    At 0s: power on, delay 2ms 2ms
      0s: gps uses its own clock
      0s: desk uses its own clock
      0s: backup uses its own clock
      0s: amp uses its own clock
      59ms: desk follows backup via backup, 1 link away
      59ms: amp follows backup via backup, 1 link away
      72ms: desk follows gps via gps, 1 link away
      154ms: backup follows gps via desk, 2 links away
      159ms: amp follows gps via backup, 3 links away
      Settled after 159ms.
      device  reference  via     links
      gps     gps        -           0
      desk    gps        gps         1
      backup  gps        desk        2
      amp     gps        backup      3

    At 2s: rank gps -4
      Settled after 0s.
      device  reference  via     links
      gps     gps        -           0
      desk    gps        gps         1
      backup  gps        desk        2
      amp     gps        backup      3

    At 4s: rank desk 200
      Settled after 0s.
      device  reference  via     links
      gps     gps        -           0
      desk    gps        gps         1
      backup  gps        desk        2
      amp     gps        backup      3

    At 6s: rank gps -4
      Settled after 0s.
      device  reference  via     links
      gps     gps        -           0
      desk    gps        gps         1
      backup  gps        desk        2
      amp     gps        backup      3

    Messages: 433 sent, 0 lost, 0 repeated, 0 late.
    Passed. The run ended at 7.248s.

    """
  with_tool(() => {
    expect run_command("- --trace", input: input) == CommandResult { stdout: expected }
  })
}

test "a new rank that ties is decided by id" with scenarios {
  input = gps_chain(7, "at 2s rank amp 2\nat 4s rank desk 2")
  expected = """
    4 devices and 3 links, with seed 1.
    Devices announce every 100ms, and an announcement lasts 312ms.

    At 0s: power on, delay 2ms 2ms
      Settled after 154ms.
      device  reference  via     links
      backup  backup     -           0
      desk    backup     backup      1
      amp     backup     backup      1
      gps     backup     desk        2

    At 2s: rank amp 2
      Settled after 0s.
      device  reference  via     links
      backup  backup     -           0
      desk    backup     backup      1
      amp     backup     backup      1
      gps     backup     desk        2

    At 4s: rank desk 2
      Settled after 59ms.
      device  reference  via     links
      desk    desk       -           0
      gps     desk       desk        1
      backup  desk       desk        1
      amp     desk       backup      2

    Messages: 294 sent, 0 lost, 0 repeated, 0 late.
    Passed. The run ended at 4.936s.

    """
  with_tool(() => {
    expect run_command("-", input: input) == CommandResult { stdout: expected }
  })
}

test "a device that's down takes a rank, and restarts with it" with scenarios {
  input = gps_chain(1, "at 2s crash gps\nat 4s rank gps 7\nat 6s restart gps")
  expected = """
    4 devices and 3 links, with seed 1.
    Devices announce every 100ms, and an announcement lasts 416ms.

    At 0s: power on, delay 2ms 2ms
      Settled after 159ms.
      device  reference  via     links
      gps     gps        -           0
      desk    gps        gps         1
      backup  gps        desk        2
      amp     gps        backup      3

    At 2s: crash gps
      Settled after 384ms.
      device  reference  via     links
      backup  backup     -           0
      desk    backup     backup      1
      amp     backup     backup      1
      gps     (down)     -           -

    At 4s: rank gps 7
      Settled after 0s.
      device  reference  via     links
      backup  backup     -           0
      desk    backup     backup      1
      amp     backup     backup      1
      gps     (down)     -           -

    At 6s: restart gps
      Settled after 454ms.
      device  reference  via     links
      backup  backup     -           0
      desk    backup     backup      1
      amp     backup     backup      1
      gps     backup     desk        2

    Messages: 393 sent, 40 lost, 0 repeated, 0 late.
    Passed. The run ended at 7.248s.

    """
  with_tool(() => {
    expect run_command("-", input: input) == CommandResult { stdout: expected }
  })
}

test "ranks at 0s are listed in the heading, and the last one counts" with scenarios {
  input = gps_chain(1, "rank gps 0\nat 0s rank gps 7")
  expected = """
    4 devices and 3 links, with seed 1.
    Devices announce every 100ms, and an announcement lasts 312ms.

    At 0s: power on, delay 2ms 2ms, rank gps 0, rank gps 7
      0s: gps uses its own clock
      0s: desk uses its own clock
      0s: backup uses its own clock
      0s: amp uses its own clock
      59ms: desk follows backup via backup, 1 link away
      59ms: amp follows backup via backup, 1 link away
      154ms: gps follows backup via desk, 2 links away
      Settled after 154ms.
      device  reference  via     links
      backup  backup     -           0
      desk    backup     backup      1
      amp     backup     backup      1
      gps     backup     desk        2

    Messages: 54 sent, 0 lost, 0 repeated, 0 late.
    Passed. The run ended at 936ms.

    """
  with_tool(() => {
    expect run_command("- --trace", input: input) == CommandResult { stdout: expected }
  })
}

test "a change of rank needs a whole number" with scenarios {
  with_tool(() => {
    expect run_command("-", input: "device gps id 1 rank 1\nat 5s rank gps\n")
      == refused("line 2: expected 'rank NAME NUMBER'")
    expect run_command("-", input: "device gps id 1 rank 1\nat 5s rank gps 1.5\n")
      == refused("line 2: '1.5' isn't a rank, such as 1")
  })
}
