// Where devices end up, in small halls and in comparison with the slow model.
import random
import ./helpers { references, run_ring, run_text, timing_of }
import ./model { Model, all_pairs, draw_model, weathers }
import ./offers { Course }

test "when the reference crashes, each device moves to the next best within a lifetime" (
  seed: u64,
) {
  outcome = run_ring("lifetime 1s; at 5s crash desk", seed).outcomes[1]
  expect references(outcome) == [none, 3, 3, 3]
  expect outcome.verdict is :settled(after) and 800 < after <= 1000
}

test "a cut with a way around it changes paths, and never the reference" (seed: u64) {
  outcome = run_ring("at 5s cut desk left", seed).outcomes[1]
  expect outcome.routes[1] == Course { reference: 0, links: 3, via: 3 }
  expect outcome.switches.all(switch => switch.route?.reference == 0)
}

test "each side of a split picks its own reference, until it heals" {
  outcomes = run_ring("at 5s split left far; at 10s heal").outcomes
  expect outcomes.map(outcome => references(outcome)) == [[0, 0, 0, 0], [0, 3, 0, 3], [0, 0, 0, 0]]
}

test "every wiring of four devices settles, before and after any one of them crashes" {
  set_time_limit(120s)
  for wiring in 0..64 {
    var wires = List<(Int, Int)>()
    for index, pair in all_pairs(4) {
      if ((wiring >> index) & 1) == 1 { wires.push(pair) }
    }

    for victim in 0..4 {
      var model = Model([2, 1, 1, 2], wires)
      run = run_text("{model.layout_text()}at 1s crash d{victim}", u64(wiring))
      model.expect_settled(run.outcomes[0])
      model.is_up[victim] = false
      model.expect_settled(run.outcomes[1])
    }
  }
}

test "a random layout settles after a random burst of trouble" (seed: u64) {
  set_time_limit(120s)
  var rng = random.new(seed)
  density = 0.2 + 0.5 * rng.float()
  var model = draw_model(edit rng, fewest: 1, most: 8, rank_count: 3, density: density)
  var text = model.layout_text(), at = 0, models = Map<Int, Model>()
  for _ in 0..rng.between(1, 10) {
    for line in weathers[rng.below(weathers.size)].lines() { text.add("at {at}ms {line}\n") }
    text.add("at {at}ms {model.disturb(edit rng)}\n")
    models[at] = model
    at += rng.below(if rng.chance(0.5) { 100 } else { 4000 })
  }

  run = run_text(text, seed)
  expect run.is_success()
  model.expect_settled(run.outcomes[run.outcomes.size - 1])

  // The last phase settles in time with just the lifetime that it needs, whatever came before it.
  needed = timing_of(text).needed_lifetimes[models.size - 1]
  model.expect_settled(run_text("{text}lifetime {needed}ms", seed).outcomes[models.size - 1])

  // An earlier phase may be cut short, but it's never called settled or right when it wasn't.
  expect run.outcomes.map(outcome => outcome.start) == models.keys()
  for outcome in run.outcomes {
    if outcome.verdict is :settled(_) | :unconfirmed(_, _) {
      models[outcome.start].expect_right(outcome)
    }
  }
}

test "a long chain settles, on links that are as slow as they can be" {
  set_time_limit(120s)
  model = Model(List.filled(40, 1), List.filled_by(39, id => (id, id + 1)))
  run = run_text("{model.layout_text()}delay 100ms 100ms", 1)
  model.expect_settled(run.outcomes[0])
}
