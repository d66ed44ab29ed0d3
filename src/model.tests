// A slow model of a hall, which is written from the spec's words, and random halls and changes for
// it. Runs and surveys are compared with it, so it shares no logic with the program.
import random
import ./faults { Fault }
import ./layout { Link }
import ./simulation { Outcome }

const unreachable = 1000

// Device number i is named di, and its identity is i.
pub data Model { ranks: List<Int>, is_up: List<Bool>, wires: List<(Int, Int)>, is_cut: List<Bool> }

pub fn Model.new(ranks: List<Int>, wires: List<(Int, Int)>) -> Model {
  Model { ranks, is_up: ranks.map(_ => true), wires, is_cut: wires.map(_ => false) }
}

pub fn Model.layout_text(self) -> Text {
  var text = ""
  for id, rank in reverse @ranks { text.add("device d{id} id {id} rank {rank}\n") }
  for (a, b) in @wires { text.add("link d{a} d{b}\n") }
  text
}

// The number of links between each two devices, by Floyd and Warshall's method.
fn Model.distances(self) -> List<List<Int>> {
  count = @ranks.size
  var links =
    List.filled_by(count, a => List.filled_by(count, b => if a == b { 0 } else { unreachable }))
  for index, (a, b) in @wires {
    if @is_up[a] and @is_up[b] and not @is_cut[index] {
      links[a][b] = 1
      links[b][a] = 1
    }
  }

  for middle in 0..count {
    for a in 0..count {
      for b in 0..count {
        links[a][b] = min(links[a][b], links[a][middle] + links[middle][b])
      }
    }
  }

  links
}

pub fn Model.best_clock_for(self, id: Int) -> Int? {
  links = @distances()
  List
    .filled_by(@ranks.size, other => other)
    .filter(other => links[id][other] < unreachable)
    .min_by(other => (@ranks[other], other))
}

pub fn Model.expect_settled(self, outcome: Outcome) {
  expect outcome.verdict is :settled(_)
  @expect_right(outcome)
}

pub fn Model.expect_right(self, outcome: Outcome) {
  links = @distances()
  for id, chosen in outcome.courses {
    expect (chosen is not none) == @is_up[id]
    course = chosen else continue
    winner = course.reference
    for other, rank in @ranks {
      if links[id][other] < unreachable {
        expect outcome.courses[other]?.reference == winner
        expect @ranks[winner] < rank or (@ranks[winner] == rank and winner <= other)
      }
    }

    expect course.links == links[id][winner]
    if id != winner {
      expect links[id][course.via] == 1 and links[course.via][winner] == course.links - 1
      for lower in 0..course.via {
        expect links[id][lower] != 1 or links[lower][winner] >= course.links
      }
    }
  }
}

pub fn all_pairs(count: Size) -> List<(Int, Int)> {
  var pairs = List<(Int, Int)>()
  for a in 0..count {
    for b in 0..a { pairs.push((a, b)) }
  }

  pairs
}

// Draws from `fewest` to `most` devices with ranks below `rank_count`. Each two are linked with the
// chance `density`.
pub fn draw_model(
  edit rng: random.Rng,
  fewest: Size = 2,
  most: Size = 7,
  rank_count: Size = 4,
  density: F64 = 0.45,
) -> Model {
  count = rng.between(fewest, most)
  Model(
    List.filled_by(count, _ => rng.below(rank_count)),
    all_pairs(count).filter(_ => rng.chance(density)),
  )
}

// Each of these is the network's conditions, in a layout's words.
pub const weathers: List<Text> = [
  "loss 0%\nrepeat 0%\ndelay 0ms 0ms\nlate 0% 0s",
  "loss 0%\nrepeat 50%\ndelay 0ms 300ms\nlate 0% 0s",
  "loss 0%\nrepeat 0%\ndelay 150ms 150ms\nlate 0% 0s",
  "loss 30%\nrepeat 10%\ndelay 1ms 20ms\nlate 0% 0s",
  "loss 5%\nrepeat 30%\ndelay 1ms 5ms\nlate 20% 30s",
]

// Makes a random change to the model, and returns it in a layout's words.
pub fn Model.disturb(edit self, edit rng: random.Rng) -> Text {
  id = rng.below(@ranks.size)
  match rng.below(11) {
    0 => {
      @is_up[id] = false
      "crash d{id}"
    }
    1 | 2 => {
      @is_up[id] = true
      "restart d{id}"
    }
    3 | 4 if not @wires.is_empty() => {
      index = rng.below(@wires.size)
      @is_cut[index] = not @is_cut[index]
      verb = if @is_cut[index] { "cut" } else { "mend" }
      "{verb} d{@wires[index].0} d{@wires[index].1}"
    }
    5 => {
      side = [id, rng.below(@ranks.size), rng.below(@ranks.size)]
      for index, (a, b) in @wires {
        if side.has(a) != side.has(b) { @is_cut[index] = true }
      }

      "split d{side[0]} d{side[1]} d{side[2]}"
    }
    8..=10 => @change_rank(edit rng)
    else => {
      @is_cut = @wires.map(_ => false)
      "heal"
    }
  }
}

pub fn Model.change_rank(edit self, edit rng: random.Rng) -> Text {
  id = rng.below(@ranks.size)
  @ranks[id] = rng.between(-1, 4)
  "rank d{id} {@ranks[id]}"
}

// Changes that together leave the model and its weather as they are.
pub fn Model.changes_that_do_nothing(self, weather: Str, edit rng: random.Rng) -> List<Text> {
  id = rng.below(@ranks.size)
  var choices: List<List<Text>> = [
    ["rank d{id} {@ranks[id]}"],
    ["rank d{id} 9", "rank d{id} {@ranks[id]}"],
    ["loss 100%"] + weather.lines().map(line => "{line}"),
  ]
  if not @is_up[id] { choices.push(["crash d{id}"]) }
  if not @is_cut.has(true) { choices.push(["split d{id}", "heal"]) }
  for index, (a, b) in @wires {
    (cut, mend) = ("cut d{a} d{b}", "mend d{a} d{b}")
    if a == id {
      choices.push(if @is_cut[index] { [mend, cut] } else { [cut, mend] })
    }
  }

  choices[rng.below(choices.size)]
}

// A fault and its repair in a layout's words, the devices that it names, and the hall that it
// leaves.
pub data Mishap { fault: Fault, words: Text, repair: Text, named: List<Int>, after: Model }

pub fn Model.mishaps(self) -> List<Mishap> {
  var mishaps = List<Mishap>()
  for id, is_up in @is_up {
    var after = self
    after.is_up[id] = false
    (words, repair) = ("crash d{id}", "restart d{id}")
    if is_up {
      mishaps.push(Mishap { fault: :crash(id), words, repair, named: [id], after })
    }
  }

  for index, (high, low) in @wires {
    if @is_cut[index] or not @is_up[low] or not @is_up[high] { continue }
    var after = self
    after.is_cut[index] = true
    (words, repair) = ("cut d{low} d{high}", "mend d{low} d{high}")
    mishaps.push(Mishap {
      fault: :cut(Link { low, high }),
      words,
      repair,
      named: [low, high],
      after,
    })
  }

  mishaps
}

// The main piece's best clock, and the devices that are stranded.
pub fn Model.damage_by(self, mishap: Mishap) -> (Int?, List<Int>) {
  (before, after) = (@distances(), mishap.after.distances())
  left = List
    .filled_by(@ranks.size, id => id)
    .filter(id => mishap.after.is_up[id] and before[mishap.named[0]][id] < unreachable)
  var best: Int? = none, most = 0
  for id in left.sorted_by(id => (@ranks[id], id)) {
    size = left.count(other => after[id][other] < unreachable)
    if size > most {
      best = id
      most = size
    }
  }

  (best, left.filter(id => best is some(main) and after[main][id] == unreachable))
}
