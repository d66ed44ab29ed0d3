// Whether a phase counts as settled, and whether a run passes.
import random
import server/scenarios { run_command }
import ./helpers { references, run_ring, run_text }
import ./main { with_tool }
import ./samples { pair, trio }

const right: List<Course?> = [Course { reference: 0, links: 0, via: 0 }]
const wrong: List<Course?> = [none]

// The times of a phase that starts at 1s, and has until 1.1s to settle.
fn phase(end: Millis, time_to_confirm: Millis = 0) -> PhaseTimes {
  PhaseTimes { start: 1000, end, deadline: 1100, time_to_confirm }
}

test "devices have until the deadline to be right" {
  expect judge(right, right, last_switch: 1000, times: phase(end: 1000)) == :settled(0)
  expect judge(right, right, last_switch: 1100, times: phase(end: 1500)) == :settled(100)
  expect judge(right, right, last_switch: 1101, times: phase(end: 1500)) == :unstable
  expect judge(wrong, right, last_switch: 1050, times: phase(end: 1100)) == :unfinished
  expect judge(wrong, right, last_switch: 1050, times: phase(end: 1101)) == :unstable
}

fn to_confirm(end: Millis) -> PhaseTimes { phase(end, time_to_confirm: 50) }

test "devices that are right in time may also have to stay right" {
  expect judge(right, right, last_switch: 1100, times: to_confirm(end: 1150)) == :settled(100)
  expect judge(right, right, last_switch: 1100, times: to_confirm(end: 1149))
    == :unconfirmed(100, 50)
  expect judge(right, right, last_switch: 1101, times: to_confirm(end: 1102)) == :unstable
  expect judge(wrong, right, last_switch: 1050, times: to_confirm(end: 1060)) == :unfinished
}

test "once the time to settle has run out, a phase may settle, but only with no switch at all" {
  overdue = PhaseTimes { start: 1000, end: 1050, deadline: 999, time_to_confirm: 50 }
  expect judge(right, right, last_switch: none, times: overdue) == :settled(0)
  expect judge(right, right, last_switch: none, times: PhaseTimes { ..overdue, end: 1049 })
    == :unconfirmed(0, 50)
  expect judge(right, right, last_switch: 1000, times: PhaseTimes { ..overdue, deadline: 1000 })
    == :settled(0)
  expect judge(right, right, last_switch: 1000, times: overdue) == :unstable
  expect judge(wrong, right, last_switch: none, times: PhaseTimes { ..overdue, end: 1000 })
    == :unstable
}

test "a phase that's cut short is a failure only at the end of the run" {
  interrupted = run_ring("at 5s crash desk; at 5001ms restart desk")
  expect interrupted.outcomes[1].verdict == :unfinished and interrupted.is_success()
  stopped = run_ring("at 5s crash desk; end 5001ms")
  expect stopped.outcomes[1].verdict == :unfinished and not stopped.is_success()
}

test "a device that keeps losing its reference is unstable, whenever the run stops" {
  for end in 1000..1100 by 10 {
    result =
      run_text("device a id 1 rank 1; device b id 2 rank 2; link a b; lifetime 60ms; end {end}ms")
    expect result.outcomes[0].verdict == :unstable and not result.is_success()
  }
}

test "a device that never hears a live announcement is unstable, though it never switches" {
  outcome = run_ring("lifetime 1ms").outcomes[0]
  expect references(outcome) == [0, 1, 2, 3] and outcome.verdict == :unstable
}

// Each announcement expires before the next one is made, so no device can keep its reference.
test "devices that can't stay right are never called settled, wherever their phases end" (
  seed: u64,
) {
  var rng = random.new(seed), at = 0
  var lines = "lifetime {rng.between(80, 99)}ms; delay 0ms {rng.below(5)}ms"
  for _ in 0..rng.below(20) {
    at += rng.below(500)
    lines.add("; at {at}ms heal")
  }

  result = run_text("{pair}; {lines}; end {at + rng.below(500)}ms", seed)
  expect result.outcomes.all(outcome => outcome.verdict is not :settled(_))
  expect not result.is_success()
}

// The ring is advised a lifetime of 330ms, though 329ms does just as well.
test "only a lifetime that may be too short has to be confirmed, and one that works is" (
  seed: u64,
) {
  :settled(after) = run_ring("lifetime 329ms", seed).outcomes[0].verdict else panic("it works")
  expect run_ring("lifetime 329ms; end {after + 330}ms", seed).is_success()
  expect not run_ring("lifetime 329ms; end {after + 329}ms", seed).is_success()
  expect run_ring("lifetime 330ms; end {after + 1}ms", seed).is_success()
}

// What the command prints.

test "a run that was unstable fails, even if it ends settled" with scenarios {
  with_tool(() => {
    result = run_command("-", input: "{trio}\nlifetime 60ms\nat 1s split amp")
    expect result.stdout.count("NOT STABLE") == 1 and result.stdout.count("Settled after") == 1
    expect result.exit_code == 1 and result.stdout.ends_with("FAILED. The run ended at 1.3s.\n")
  })
}

test "a run doesn't pass by ending just as its flapping devices happen to be right" with scenarios {
  with_tool(() => {
    result = run_command("-", input: "{trio}\nlifetime 90ms\nend 555ms")
    expect not result.stdout.contains("(expected:")
    expect not result.stdout.contains("Settled")
    expect result.stdout.lines()
      .has("  Right after 552ms, but not yet for the 300ms that it takes to count as settled.")
    expect result.exit_code == 1 and result.stdout.ends_with("FAILED. The run ended at 555ms.\n")
  })
}

test "a run that ends before it has settled fails" with scenarios {
  with_tool(() => {
    result = run_command("-", input: "{trio}\nend 10ms")
    expect result.stdout.contains("Still settling at 10ms.")
      and not result.stdout.contains("Settled")
    expect result.exit_code == 1 and result.stdout.ends_with("FAILED. The run ended at 10ms.\n")
  })
}
