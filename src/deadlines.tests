// How long each phase gets to settle, and that a change that does nothing gives it no longer.
import random
import server/scenarios { CommandResult, run_command }
import ./course { courses_of }
import ./helpers { draw_conditions, run_ring, run_text, timing_of }
import ./main { outline, with_tool }
import ./model { draw_model, weathers }
import ./offers { Millis }
import ./samples { sample_hall_without_events, trio }
import ./timing { PhaseTimes, Timing, timing_with }

fn needs(timing: Timing) -> List<Millis> {
  timing.phases.map(phase => phase.demand.needed_lifetime)
}

fn deadlines(timing: Timing) -> List<Millis> { timing.phases.map(phase => phase.times.deadline) }

test "a run gets time to settle after its last event, even if its lifetime is too short" {
  short = timing_with("lifetime 7ms; at 1s heal")
  expect short.lifetimes.in_use == 7 and short.lifetimes.advised == 220 and short.end == 1660
  expect needs(short) == [220, 220]
  expect short.phases.map(phase => phase.times) == [
    PhaseTimes { start: 0, end: 1000, deadline: 440, time_to_confirm: 220 },
    PhaseTimes { start: 1000, end: 1660, deadline: 440, time_to_confirm: 220 },
  ]
  expect deadlines(timing_with("lifetime 7ms; at 1s restart a")) == [440, 1000 + 440]

  long = timing_with("lifetime 1s")
  expect long.lifetimes.in_use == 1000 and long.lifetimes.advised == 220 and long.end == 3000
  expect needs(long) == [220]
  expect long.phases[0].times
    == PhaseTimes { start: 0, end: 3000, deadline: 2000, time_to_confirm: 0 }
  expect timing_with("end 5ms").end == 5
}

test "each phase gets the time that it needs, though the advice rides out a brief one" {
  timing = timing_with("lifetime 300ms; at 1s loss 50%; at 2s loss 0%")
  expect deadlines(timing) == [600, 1000 + 8040, 2000 + 600]
  expect timing.lifetimes.advised == 1220 and timing.end == 2900
}

test "a phase that's ridden out is judged by all that it needs, as if the lifetime had been set" {
  burst = "at 1s loss 50%; at 2s loss 0%"
  timing = timing_with(burst)
  expect deadlines(timing)[1] == 1000 + 2 * 4020 and timing.phases[1].times.time_to_confirm == 4020
  expect timing.end == 2000 + 3 * 1220
  expect timing == timing_with("{burst}; lifetime 1220ms")
}

test "devices get two of the advised lifetimes to settle, and no more" {
  expect run_ring("lifetime 1ms; end 660ms").outcomes[0].verdict == :unfinished
  expect run_ring("lifetime 1ms; end 661ms").outcomes[0].verdict == :unstable
  expect run_ring("lifetime 1ms; at 600ms heal; end 660ms").outcomes[1].verdict == :unfinished
  expect run_ring("lifetime 1ms; at 600ms heal; end 661ms").outcomes[1].verdict == :unstable
}

test "with a lifetime that's set, what comes after a phase has no bearing on its outcome" (
  seed: u64,
) {
  var rng = random.new(seed)
  end = rng.between(1, 20_000)
  first = "lifetime {rng.between(1, 1000)}ms; {draw_conditions(edit rng, 0)}; end {end}ms"
  expect run_ring("{first}; {draw_conditions(edit rng, end)}", seed).outcomes[0].verdict
    == run_ring(first, seed).outcomes[0].verdict
}

test "a later burst of loss doesn't excuse an unstable phase, or drag the run out" with scenarios {
  with_tool(() => {
    trouble = "lifetime 250ms\nloss 30%\nat 1m loss 0%\nat 70s loss 99%\nat 71s loss 0%"
    result = run_command("-", input: "{trio}\ninterval 50ms\n{trouble}")
    expect result.stdout.count("NOT STABLE") == 1
    expect result.exit_code == 1 and result.stdout.ends_with("FAILED. The run ended at 1m11.75s.\n")
  })
}

// Changes that do nothing.

// The deadline of a phase at 9s, which is 2s if it's that of power on, and 11s if it's a new one.
fn deadline_after(at_first: Str, changes: Str) -> Millis {
  deadlines(timing_with("lifetime 1s; {at_first}; at 9s {changes.replace(", ", "; at 9s ")}"))[1]
}

test deadline_after {
  "", "heal"                          => 2000
  "", "mend a b"                      => 2000
  "", "cut a b, mend a b"             => 2000
  "", "rank a 7, rank a 1"            => 2000
  "", "loss -0%, repeat 0%"           => 2000
  "", "delay 1ms 5ms, late 0% 0s"     => 2000
  "", "split a b c"                   => 2000
  "split a", "heal, cut a c, cut a b" => 2000
  "crash a", "crash a"                => 2000
  "", "restart a"                     => 11_000
  "", "crash a, restart a"            => 11_000
  "crash a", "restart a, crash a"     => 11_000
  "", "crash c"                       => 11_000
  "", "cut b c"                       => 11_000
  "cut b c", "heal, cut a b"          => 11_000
  "crash a", "cut a b"                => 11_000
  "crash a", "rank a 7"               => 11_000
  "", "loss 0.00001%"                 => 11_000
  "", "repeat 1%"                     => 11_000
  "", "delay 2ms 5ms"                 => 11_000
  "", "late 0% 1s"                    => 11_000
}

// Each has the default first.
const settings: List<List<Text>> = [
  ["loss 0%", "loss 2%"],
  ["repeat 0%", "repeat 10%"],
  ["delay 1ms 5ms", "delay 1ms 6ms", "delay 0ms 5ms"],
  ["late 0% 0s", "late 0% 1s", "late 1% 1s"],
]

test "a phase is unstable just if a device is wrong after the time that the last real change gave" (
  seed: u64,
) {
  set_time_limit(120s)
  var rng = random.new(seed)
  var model = draw_model(edit rng), conditions = settings.map(choices => choices[0])
  lifetime = rng.between(100, 400)
  var text = "{model.layout_text()}lifetime {lifetime}ms\n", at = 0, is_real = List<Bool>()
  for _ in 0..12 {
    before = (model, conditions)
    var changes = List<Text>()
    for _ in 0..rng.between(1, 2) {
      if rng.chance(0.5) {
        changes.push(model.disturb(edit rng))
      } else {
        kind = rng.below(settings.size)
        conditions[kind] = settings[kind][rng.below(settings[kind].size)]
        changes.push(conditions[kind])
      }
    }

    for change in changes { text.add("at {at}ms {change}\n") }
    has_restart = changes.any(change => change.starts_with("restart"))
    is_real.push(at == 0 or has_restart or (model, conditions) != before)
    at += rng.between(1, 1500)
  }

  needed = needs(timing_of(text))
  var deadline = 0
  for phase, outcome in run_text(text, seed, is_traced: true).outcomes {
    if is_real[phase] { deadline = outcome.start + 2 * max(lifetime, needed[phase]) }
    ends_wrong = outcome.courses != courses_of(outcome.right_routes)
    expect (outcome.verdict == :unstable)
      == (outcome.switches.any(switch => switch.at > deadline)
        or (ends_wrong and outcome.end > deadline))
    if outcome.verdict is :settled(after) | :unconfirmed(after, _) {
      expect outcome.start + after == (outcome.switches.last()?.at else outcome.start)
    }
  }
}

test "no changes that do nothing can save a run that's unstable" (seed: u64) {
  set_time_limit(120s)
  var rng = random.new(seed)
  var model = draw_model(edit rng)
  weather = weathers[rng.below(weathers.size)]
  var text = "{model.layout_text()}{weather}\nlifetime {rng.between(100, 600)}ms\n"
  start = rng.below(1000)
  text.add("at {start}ms {model.disturb(edit rng)}\n")
  plain = run_text(text, seed).outcomes
  end = plain[plain.size - 1].end

  for _ in 0..rng.between(1, 20) {
    at = rng.between(start + 1, end)
    for change in model.changes_that_do_nothing(weather, edit rng) {
      text.add("at {at}ms {change}\n")
    }
  }

  padded = run_text("{text}end {end}ms", seed).outcomes
  expect padded.any(outcome => outcome.verdict == :unstable)
    or plain.all(outcome => outcome.verdict != :unstable)
}

// The monitors lose the master at 10.761s.
test "a change that does nothing doesn't hide a failure" with scenarios {
  expected = """
    6 devices and 6 links, with seed 1.
    Devices announce every 100ms, and an announcement lasts 500ms.
    That may be too short for this layout. A lifetime of 2.55s is advised.

    At 0s: power on, loss 5%, repeat 2%, late 1% 20s
      Settled after 3.462s.
      device     reference  via       links
      master     master     -             0
      desk       master     master        1
      left-amp   master     desk          2
      right-amp  master     desk          2
      stagebox   master     left-amp      3
      monitors   master     stagebox      4

    At 8s: heal
      NOT STABLE: devices were wrong after they'd had time to settle. At 20s:
      device     reference  via       links
      master     master     -             0
      desk       master     master        1
      left-amp   master     desk          2
      right-amp  master     desk          2
      stagebox   master     left-amp      3
      monitors   master     stagebox      4

    Messages: 2,400 sent, 125 lost, 41 repeated, 20 late.
    FAILED. The run ended at 20s.

    """
  with_tool(() => {
    input = "{sample_hall_without_events()}\nlifetime 500ms\nend 20s\nat 8s heal"
    expect run_command("-", input: input) == CommandResult { exit_code: 1, stdout: expected }
  })
}

test "changes that do nothing hide no failure if they come in a row, or cancel out" with scenarios {
  lines = """
    lifetime 500ms; end 20s; at 7s rank master 1
    at 8s cut desk left-amp; at 8s mend desk left-amp; at 9s loss 5%
    """
  expected = """
    6 devices and 6 links, with seed 1.
    Devices announce every 100ms, and an announcement lasts 500ms.
    That may be too short for this layout. A lifetime of 2.55s is advised.
    At 0s: power on, loss 5%, repeat 2%, late 1% 20s
      Settled after 3.462s.
    At 7s: rank master 1
      Right after 0s, but not yet for the 2.55s that it takes to count as settled.
    At 8s: cut desk left-amp, mend desk left-amp
      Right after 0s, but not yet for the 2.55s that it takes to count as settled.
    At 9s: loss 5%
      NOT STABLE: devices were wrong after they'd had time to settle. At 20s:
    Messages: 2,400 sent, 125 lost, 41 repeated, 20 late.
    FAILED. The run ended at 20s.
    """
  with_tool(() => {
    expect outline(sample_hall_without_events(), lines)
      == CommandResult { exit_code: 1, stdout: expected }
  })
}

// Here the monitors' only lapse begins and ends at 14.092s.
test "a change that does nothing doesn't hide a lapse in its own millisecond" with scenarios {
  with_tool(() => {
    input = "{sample_hall_without_events()}\nlifetime 500ms\nend 20s\nat 14.092s heal"
    result = run_command("- --seed 79", input: input)
    expect result.exit_code == 1 and result.stdout.contains("At 14.092s: heal\n  NOT STABLE")
  })
}

test "a harmless change gets the usual time to settle, though the pass isn't plain" with scenarios {
  expected = """
    6 devices and 6 links, with seed 1.
    Devices announce every 100ms, and an announcement lasts 500ms.
    That may be too short for this layout. A lifetime of 2.55s is advised.
    At 0s: power on, loss 5%, repeat 2%, late 1% 20s
      Settled after 3.462s.
    At 8s: rank monitors 3
      Settled after 2.862s.
    Messages: 2,400 sent, 125 lost, 41 repeated, 20 late.
    Passed, but the lifetime may be too short. The run ended at 20s.
    """
  with_tool(() => {
    expect outline(sample_hall_without_events(), "lifetime 500ms; end 20s; at 8s rank monitors 3")
      == CommandResult { stdout: expected }
  })
}
