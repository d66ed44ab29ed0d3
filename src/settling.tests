// Compares where simulated devices end up with a slow model that's written from the spec's words.
import random
import ./layout_file
import ./simulation { Outcome }
import ./timing { Timing }

const unreachable = 1000

// Device number i is named di, and its identity is i.
data Model { ranks: List<Int>, is_up: List<Bool>, wires: List<(Int, Int)>, is_cut: List<Bool> }

fn Model.new(ranks: List<Int>, wires: List<(Int, Int)>) -> Model {
  Model { ranks, is_up: ranks.map(_ => true), wires, is_cut: wires.map(_ => false) }
}

fn Model.layout_text(self) -> Text {
  var text = ""
  for id, rank in reverse @ranks { text.add("device d{id} id {id} rank {rank}\n") }
  for (a, b) in @wires { text.add("link d{a} d{b}\n") }
  text
}

// The number of links between each two devices, by Floyd and Warshall's method.
fn Model.distances(self) -> List<List<Int>> {
  count = @ranks.size
  var links =
    List.filled_by(count, a => List.filled_by(count, b => if a == b { 0 } else { unreachable }))
  for index, (a, b) in @wires {
    if @is_up[a] and @is_up[b] and not @is_cut[index] {
      links[a][b] = 1
      links[b][a] = 1
    }
  }

  for middle in 0..count {
    for a in 0..count {
      for b in 0..count {
        links[a][b] = min(links[a][b], links[a][middle] + links[middle][b])
      }
    }
  }

  links
}

fn Model.expect_settled(self, outcome: Outcome) {
  expect outcome.verdict is :settled(_)
  @expect_right(outcome)
}

fn Model.expect_right(self, outcome: Outcome) {
  links = @distances()
  for id, chosen in outcome.routes {
    expect (chosen is not none) == @is_up[id]
    route = chosen else continue
    winner = route.clock.id
    for other, rank in @ranks {
      if links[id][other] < unreachable {
        expect outcome.routes[other]?.clock.id == winner
        expect @ranks[winner] < rank or (@ranks[winner] == rank and winner <= other)
      }
    }

    expect route.links == links[id][winner]
    if id != winner {
      expect links[id][route.via] == 1 and links[route.via][winner] == route.links - 1
      for lower in 0..route.via {
        expect links[id][lower] != 1 or links[lower][winner] >= route.links
      }
    }
  }
}

// Makes a random change to the model, and returns it in a layout's words.
fn Model.disturb(edit self, edit rng: random.Rng) -> Text {
  id = rng.below(@ranks.size)
  match rng.below(8) {
    0 => {
      @is_up[id] = false
      "crash d{id}"
    }
    1 | 2 => {
      @is_up[id] = true
      "restart d{id}"
    }
    3 | 4 if not @wires.is_empty() => {
      index = rng.below(@wires.size)
      @is_cut[index] = not @is_cut[index]
      verb = if @is_cut[index] { "cut" } else { "mend" }
      "{verb} d{@wires[index].0} d{@wires[index].1}"
    }
    5 => {
      side = [id, rng.below(@ranks.size), rng.below(@ranks.size)]
      for index, (a, b) in @wires {
        if side.has(a) != side.has(b) { @is_cut[index] = true }
      }

      "split d{side[0]} d{side[1]} d{side[2]}"
    }
    else => {
      @is_cut = @wires.map(_ => false)
      "heal"
    }
  }
}

fn all_pairs(count: Size) -> List<(Int, Int)> {
  var pairs = List<(Int, Int)>()
  for a in 0..count {
    for b in 0..a { pairs.push((a, b)) }
  }

  pairs
}

fn run_text(text: Str, seed: u64) -> simulation.Run {
  layout = layout_file.parse(text)
  simulation.run(layout, Timing.of(layout), seed)
}

test "every wiring of four devices settles, before and after any one of them crashes" {
  set_time_limit(120s)
  for wiring in 0..64 {
    var wires = List<(Int, Int)>()
    for index, pair in all_pairs(4) {
      if ((wiring >> index) & 1) == 1 { wires.push(pair) }
    }

    for victim in 0..4 {
      var model = Model([2, 1, 1, 2], wires)
      run = run_text("{model.layout_text()}at 1s crash d{victim}", u64(wiring))
      model.expect_settled(run.outcomes[0])
      model.is_up[victim] = false
      model.expect_settled(run.outcomes[1])
    }
  }
}

// Each of these is the network's conditions, in a layout's words.
const weathers: List<Text> = [
  "loss 0%\nrepeat 0%\ndelay 0ms 0ms\nlate 0% 0s",
  "loss 0%\nrepeat 50%\ndelay 0ms 300ms\nlate 0% 0s",
  "loss 0%\nrepeat 0%\ndelay 150ms 150ms\nlate 0% 0s",
  "loss 30%\nrepeat 10%\ndelay 1ms 20ms\nlate 0% 0s",
  "loss 5%\nrepeat 30%\ndelay 1ms 5ms\nlate 20% 30s",
]

test "a random layout settles after a random burst of trouble" (seed: u64) {
  set_time_limit(120s)
  var rng = random.new(seed)
  count = rng.between(1, 8)
  density = 0.2 + 0.5 * rng.float()
  var model = Model(
    List.filled_by(count, _ => rng.below(3)),
    all_pairs(count).filter(_ => rng.chance(density)),
  )
  var text = model.layout_text(), at = 0, models = Map<Int, Model>()
  for _ in 0..rng.between(1, 10) {
    for line in weathers[rng.below(weathers.size)].lines() { text.add("at {at}ms {line}\n") }
    text.add("at {at}ms {model.disturb(edit rng)}\n")
    models[at] = model
    at += rng.below(if rng.chance(0.5) { 100 } else { 4000 })
  }

  run = run_text(text, seed)
  expect run.is_success()
  model.expect_settled(run.outcomes[run.outcomes.size - 1])

  // The last phase settles in time with just the lifetime that it needs, whatever came before it.
  needed = Timing.of(layout_file.parse(text)).needed_lifetimes[models.size - 1]
  model.expect_settled(run_text("{text}lifetime {needed}ms", seed).outcomes[models.size - 1])

  // An earlier phase may be cut short, but it's never called settled or right when it wasn't.
  expect run.outcomes.map(outcome => outcome.start) == models.keys()
  for outcome in run.outcomes {
    if outcome.verdict is :settled(_) | :unconfirmed(_, _) {
      models[outcome.start].expect_right(outcome)
    }
  }
}

test "a long chain settles, on links that are as slow as they can be" {
  set_time_limit(120s)
  model = Model(List.filled(40, 1), List.filled_by(39, id => (id, id + 1)))
  run = run_text("{model.layout_text()}delay 100ms 100ms", 1)
  model.expect_settled(run.outcomes[0])
}
