// Where devices end up, in small halls and in comparison with the slow model.
import random
import server/scenarios { CommandResult, run_command, write_file }
import ./course { Course }
import ./helpers { references, run_ring, run_text, timing_of }
import ./main { with_tool }
import ./model { Model, all_pairs, draw_model, weathers }
import ./samples { gps_chain, hall_layout }

test "when the reference crashes, each device moves to the next best within a lifetime" (
  seed: u64,
) {
  outcome = run_ring("lifetime 1s; at 5s crash desk", seed).outcomes[1]
  expect references(outcome) == [none, 3, 3, 3]
  expect outcome.verdict is :settled(after) and 800 < after <= 1000
}

test "a cut with a way around it changes paths, and never the reference" (seed: u64) {
  outcome = run_ring("at 5s cut desk left", seed).outcomes[1]
  expect outcome.courses[1] == Course { reference: 0, links: 3, via: 3 }
  expect outcome.switches.all(switch => switch.course?.reference == 0)
}

test "each side of a split picks its own reference, until it heals" {
  outcomes = run_ring("at 5s split left far; at 10s heal").outcomes
  expect outcomes.map(outcome => references(outcome)) == [[0, 0, 0, 0], [0, 3, 0, 3], [0, 0, 0, 0]]
}

test "every wiring of four devices settles, before and after any one of them crashes" {
  set_time_limit(120s)
  for wiring in 0..64 {
    var wires = List<(Int, Int)>()
    for index, pair in all_pairs(4) {
      if ((wiring >> index) & 1) == 1 { wires.push(pair) }
    }

    for victim in 0..4 {
      var model = Model([2, 1, 1, 2], wires)
      run = run_text("{model.layout_text()}at 1s crash d{victim}", u64(wiring))
      model.expect_settled(run.outcomes[0])
      model.is_up[victim] = false
      model.expect_settled(run.outcomes[1])
    }
  }
}

test "a random layout settles after a random burst of trouble" (seed: u64) {
  set_time_limit(120s)
  var rng = random.new(seed)
  density = 0.2 + 0.5 * rng.float()
  var model = draw_model(edit rng, fewest: 1, most: 8, rank_count: 3, density: density)
  var text = model.layout_text(), at = 0, models = Map<Int, Model>()
  for _ in 0..rng.between(1, 10) {
    for line in weathers[rng.below(weathers.size)].lines() { text.add("at {at}ms {line}\n") }
    text.add("at {at}ms {model.disturb(edit rng)}\n")
    models[at] = model
    at += rng.below(if rng.chance(0.5) { 100 } else { 4000 })
  }

  run = run_text(text, seed)
  expect run.is_success()
  model.expect_settled(run.outcomes[run.outcomes.size - 1])

  // The last phase settles in time with just the lifetime that it needs, whatever came before it.
  needed = timing_of(text).phases[models.size - 1].demand.needed_lifetime
  model.expect_settled(run_text("{text}lifetime {needed}ms", seed).outcomes[models.size - 1])

  // An earlier phase may be cut short, but it's never called settled or right when it wasn't.
  expect run.outcomes.map(outcome => outcome.start) == models.keys()
  for outcome in run.outcomes {
    if outcome.verdict is :settled(_) | :unconfirmed(_, _) {
      models[outcome.start].expect_right(outcome)
    }
  }
}

test "a long chain settles, on links that are as slow as they can be" {
  set_time_limit(120s)
  model = Model(List.filled(40, 1), List.filled_by(39, id => (id, id + 1)))
  run = run_text("{model.layout_text()}delay 100ms 100ms", 1)
  model.expect_settled(run.outcomes[0])
}

// What the command prints.

test "a restarted device relays nothing for a lifetime, so those behind it fall back"
    with scenarios {
  input = gps_chain(1, "at 2s restart desk")
  expected = """
    4 devices and 3 links, with seed 1.
    Devices announce every 100ms, and an announcement lasts 416ms.

    At 0s: power on, delay 2ms 2ms
      0s: gps uses its own clock
      0s: desk uses its own clock
      0s: backup uses its own clock
      0s: amp uses its own clock
      59ms: desk follows backup via backup, 1 link away
      59ms: amp follows backup via backup, 1 link away
      72ms: desk follows gps via gps, 1 link away
      154ms: backup follows gps via desk, 2 links away
      159ms: amp follows gps via backup, 3 links away
      Settled after 159ms.
      device  reference  via     links
      gps     gps        -           0
      desk    gps        gps         1
      backup  gps        desk        2
      amp     gps        backup      3

    At 2s: restart desk
      2s: desk uses its own clock
      2.28s: amp follows backup via backup, 1 link away
      2.282s: backup uses its own clock
      2.459s: desk follows backup via backup, 1 link away
      2.472s: desk follows gps via gps, 1 link away
      2.554s: backup follows gps via desk, 2 links away
      2.559s: amp follows gps via backup, 3 links away
      Settled after 559ms.
      device  reference  via     links
      gps     gps        -           0
      desk    gps        gps         1
      backup  gps        desk        2
      amp     gps        backup      3

    Messages: 193 sent, 0 lost, 0 repeated, 0 late.
    Passed. The run ended at 3.248s.

    """
  with_tool(() => {
    expect run_command("- --trace", input: input) == CommandResult { stdout: expected }
  })
}

// The sample hall's wiring, on a network that loses nothing.
fn calm_hall(changes: Str) -> Text {
  wiring = hall_layout.utf8_lossy()
    .lines()
    .filter(line => line.starts_with("device ") or line.starts_with("link "))
  "{wiring.join("\n")}\ndelay 2ms 2ms\n{changes}"
}

test "each side of a split has its own part of the table" with scenarios {
  input = calm_hall("at 2s split stagebox monitors left-amp\nat 4s heal")
  expected = """
    6 devices and 6 links, with seed 1.
    Devices announce every 100ms, and an announcement lasts 520ms.

    At 0s: power on, delay 2ms 2ms
      Settled after 259ms.
      device     reference  via       links
      master     master     -             0
      desk       master     master        1
      left-amp   master     desk          2
      right-amp  master     desk          2
      stagebox   master     left-amp      3
      monitors   master     stagebox      4

    At 2s: split stagebox monitors left-amp
      Settled after 470ms.
      device     reference  via       links
      master     master     -             0
      desk       master     master        1
      right-amp  master     desk          2
      stagebox   stagebox   -             0
      left-amp   stagebox   stagebox      1
      monitors   stagebox   stagebox      1

    At 4s: heal
      Settled after 159ms.
      device     reference  via       links
      master     master     -             0
      desk       master     master        1
      left-amp   master     desk          2
      right-amp  master     desk          2
      stagebox   master     left-amp      3
      monitors   master     stagebox      4

    Messages: 669 sent, 80 lost, 0 repeated, 0 late.
    Passed. The run ended at 5.56s.

    """
  with_tool(() => {
    write_file("hall.layout", input)
    expect run_command("hall.layout") == CommandResult { stdout: expected }
  })
}

test "devices can briefly take up a dead clock that hasn't expired" with scenarios {
  input = calm_hall("at 2s crash desk")
  expected = """
    6 devices and 6 links, with seed 1.
    Devices announce every 100ms, and an announcement lasts 520ms.

    At 0s: power on, delay 2ms 2ms
      0s: master uses its own clock
      0s: desk uses its own clock
      0s: stagebox uses its own clock
      0s: left-amp uses its own clock
      0s: right-amp uses its own clock
      0s: monitors uses its own clock
      54ms: left-amp follows desk via desk, 1 link away
      59ms: monitors follows stagebox via stagebox, 1 link away
      72ms: desk follows master via master, 1 link away
      141ms: stagebox follows desk via left-amp, 2 links away
      154ms: left-amp follows master via desk, 2 links away
      154ms: right-amp follows master via desk, 2 links away
      159ms: monitors follows desk via stagebox, 3 links away
      171ms: stagebox follows master via right-amp, 3 links away
      241ms: stagebox follows master via left-amp, 3 links away
      259ms: monitors follows master via stagebox, 4 links away
      Settled after 259ms.
      device     reference  via       links
      master     master     -             0
      desk       master     master        1
      left-amp   master     desk          2
      right-amp  master     desk          2
      stagebox   master     left-amp      3
      monitors   master     stagebox      4

    At 2s: crash desk
      2s: desk is down
      2.382s: monitors follows desk via stagebox, 3 links away
      2.384s: stagebox follows desk via left-amp, 2 links away
      2.386s: left-amp follows desk via desk, 1 link away
      2.386s: right-amp follows desk via desk, 1 link away
      2.466s: monitors follows stagebox via stagebox, 1 link away
      2.468s: stagebox uses its own clock
      2.47s: left-amp follows stagebox via stagebox, 1 link away
      2.47s: right-amp follows stagebox via stagebox, 1 link away
      Settled after 470ms.
      device     reference  via       links
      master     master     -             0
      stagebox   stagebox   -             0
      left-amp   stagebox   stagebox      1
      right-amp  stagebox   stagebox      1
      monitors   stagebox   stagebox      1
      desk       (down)     -             -

    Messages: 381 sent, 46 lost, 0 repeated, 0 late.
    Passed. The run ended at 3.56s.

    """
  with_tool(() => {
    expect run_command("- --trace", input: input) == CommandResult { stdout: expected }
  })
}
