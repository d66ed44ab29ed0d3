import ./layout_file
import ./offers { Clock }

// The ring desk, left, far, right. `far` has the second best clock.
const ring = """
  device desk id 1 rank 1
  device left id 2 rank 3
  device right id 3 rank 3
  device far id 4 rank 2
  link desk left
  link desk right
  link left far
  link right far
  """

fn run_text(text: Str, seed: u64 = 1) -> Run {
  layout = layout_file.parse(text.replace("; ", "\n"))
  run(layout, Timing.of(layout), seed, is_traced: true)
}

fn run_ring(lines: Str, seed: u64 = 1) -> Run { run_text("{ring}\n{lines}", seed) }

fn Outcome.references(self) -> List<Id?> { @routes.map(route => route?.clock.id) }

test "when the reference crashes, each device moves to the next best within a lifetime" (
  seed: u64,
) {
  outcome = run_ring("lifetime 1s; at 5s crash desk", seed).outcomes[1]
  expect outcome.references() == [none, 3, 3, 3]
  expect outcome.verdict is :settled(after) and 800 < after <= 1000
}

test "a cut with a way around it changes paths, and never the reference" (seed: u64) {
  outcome = run_ring("at 5s cut desk left", seed).outcomes[1]
  expect outcome.routes[1] == Route { clock: Clock { rank: 1, id: 0 }, links: 3, via: 3 }
  expect outcome.switches.all(switch => switch.route?.clock.id == 0)
}

test "each side of a split picks its own reference, until it heals" {
  outcomes = run_ring("at 5s split left far; at 10s heal").outcomes
  expect outcomes.map(outcome => outcome.references()) == [[0, 0, 0, 0], [0, 3, 0, 3], [0, 0, 0, 0]]
}

test "a dead clock's stragglers never bring it back" {
  result = run_ring("lifetime 3s; repeat 50%; late 30% 20s; at 10s crash desk; end 40s")
  expect result.traffic.late > 100 and result.is_success()
  expect result.outcomes[1].switches.all(
    switch => switch.at < 13_000 or switch.route?.clock.id == 3
  )
}

test "a phase that's cut short is a failure only at the end of the run" {
  interrupted = run_ring("at 5s crash desk; at 5001ms restart desk")
  expect interrupted.outcomes[1].verdict == :unfinished and interrupted.is_success()
  stopped = run_ring("at 5s crash desk; end 5001ms")
  expect stopped.outcomes[1].verdict == :unfinished and not stopped.is_success()
}

test "a device that keeps losing its reference is unstable, whenever the run stops" {
  for end in 1000..1100 by 10 {
    result =
      run_text("device a id 1 rank 1; device b id 2 rank 2; link a b; lifetime 60ms; end {end}ms")
    expect result.outcomes[0].verdict == :unstable and not result.is_success()
  }
}

test "messages are lost, repeated and held up about as often as was asked" {
  traffic = run_ring("loss 20%; repeat 50%; late 25% 10ms; end 125s").traffic
  expect traffic.sent == 10_000
  expect 1800 < traffic.lost < 2200
    and 3750 < traffic.repeated < 4250
    and 2750 < traffic.late < 3250
}

test "a seed repeats its run, and another seed gives another" {
  lines = "loss 20%; at 9s crash desk"
  expect run_ring(lines, 1) == run_ring(lines, 1)
  expect run_ring(lines, 1) != run_ring(lines, 2)
}

test "a device that never hears a live announcement is unstable, though it never switches" {
  outcome = run_ring("lifetime 1ms").outcomes[0]
  expect outcome.references() == [0, 1, 2, 3] and outcome.verdict == :unstable
}
