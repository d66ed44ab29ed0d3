// Compares where simulated devices end up with a slow model that's written from the spec's words.
import random
import ./faults { Fault }
import ./helpers { layout_of, run_text, timing_of }
import ./layout { Link }
import ./offers { courses }
import ./report
import ./simulation { Outcome }
import ./survey { Response, Survey }

const unreachable = 1000

// Device number i is named di, and its identity is i.
data Model { ranks: List<Int>, is_up: List<Bool>, wires: List<(Int, Int)>, is_cut: List<Bool> }

fn Model.new(ranks: List<Int>, wires: List<(Int, Int)>) -> Model {
  Model { ranks, is_up: ranks.map(_ => true), wires, is_cut: wires.map(_ => false) }
}

fn Model.layout_text(self) -> Text {
  var text = ""
  for id, rank in reverse @ranks { text.add("device d{id} id {id} rank {rank}\n") }
  for (a, b) in @wires { text.add("link d{a} d{b}\n") }
  text
}

// The number of links between each two devices, by Floyd and Warshall's method.
fn Model.distances(self) -> List<List<Int>> {
  count = @ranks.size
  var links =
    List.filled_by(count, a => List.filled_by(count, b => if a == b { 0 } else { unreachable }))
  for index, (a, b) in @wires {
    if @is_up[a] and @is_up[b] and not @is_cut[index] {
      links[a][b] = 1
      links[b][a] = 1
    }
  }

  for middle in 0..count {
    for a in 0..count {
      for b in 0..count {
        links[a][b] = min(links[a][b], links[a][middle] + links[middle][b])
      }
    }
  }

  links
}

fn Model.expect_settled(self, outcome: Outcome) {
  expect outcome.verdict is :settled(_)
  @expect_right(outcome)
}

fn Model.expect_right(self, outcome: Outcome) {
  links = @distances()
  for id, chosen in outcome.routes {
    expect (chosen is not none) == @is_up[id]
    route = chosen else continue
    winner = route.reference
    for other, rank in @ranks {
      if links[id][other] < unreachable {
        expect outcome.routes[other]?.reference == winner
        expect @ranks[winner] < rank or (@ranks[winner] == rank and winner <= other)
      }
    }

    expect route.links == links[id][winner]
    if id != winner {
      expect links[id][route.via] == 1 and links[route.via][winner] == route.links - 1
      for lower in 0..route.via {
        expect links[id][lower] != 1 or links[lower][winner] >= route.links
      }
    }
  }
}

// Makes a random change to the model, and returns it in a layout's words.
fn Model.disturb(edit self, edit rng: random.Rng) -> Text {
  id = rng.below(@ranks.size)
  match rng.below(11) {
    0 => {
      @is_up[id] = false
      "crash d{id}"
    }
    1 | 2 => {
      @is_up[id] = true
      "restart d{id}"
    }
    3 | 4 if not @wires.is_empty() => {
      index = rng.below(@wires.size)
      @is_cut[index] = not @is_cut[index]
      verb = if @is_cut[index] { "cut" } else { "mend" }
      "{verb} d{@wires[index].0} d{@wires[index].1}"
    }
    5 => {
      side = [id, rng.below(@ranks.size), rng.below(@ranks.size)]
      for index, (a, b) in @wires {
        if side.has(a) != side.has(b) { @is_cut[index] = true }
      }

      "split d{side[0]} d{side[1]} d{side[2]}"
    }
    8..=10 => @change_rank(edit rng)
    else => {
      @is_cut = @wires.map(_ => false)
      "heal"
    }
  }
}

fn Model.change_rank(edit self, edit rng: random.Rng) -> Text {
  id = rng.below(@ranks.size)
  @ranks[id] = rng.between(-1, 4)
  "rank d{id} {@ranks[id]}"
}

fn all_pairs(count: Size) -> List<(Int, Int)> {
  var pairs = List<(Int, Int)>()
  for a in 0..count {
    for b in 0..a { pairs.push((a, b)) }
  }

  pairs
}

test "every wiring of four devices settles, before and after any one of them crashes" {
  set_time_limit(120s)
  for wiring in 0..64 {
    var wires = List<(Int, Int)>()
    for index, pair in all_pairs(4) {
      if ((wiring >> index) & 1) == 1 { wires.push(pair) }
    }

    for victim in 0..4 {
      var model = Model([2, 1, 1, 2], wires)
      run = run_text("{model.layout_text()}at 1s crash d{victim}", u64(wiring))
      model.expect_settled(run.outcomes[0])
      model.is_up[victim] = false
      model.expect_settled(run.outcomes[1])
    }
  }
}

// Each of these is the network's conditions, in a layout's words.
const weathers: List<Text> = [
  "loss 0%\nrepeat 0%\ndelay 0ms 0ms\nlate 0% 0s",
  "loss 0%\nrepeat 50%\ndelay 0ms 300ms\nlate 0% 0s",
  "loss 0%\nrepeat 0%\ndelay 150ms 150ms\nlate 0% 0s",
  "loss 30%\nrepeat 10%\ndelay 1ms 20ms\nlate 0% 0s",
  "loss 5%\nrepeat 30%\ndelay 1ms 5ms\nlate 20% 30s",
]

test "a random layout settles after a random burst of trouble" (seed: u64) {
  set_time_limit(120s)
  var rng = random.new(seed)
  count = rng.between(1, 8)
  density = 0.2 + 0.5 * rng.float()
  var model = Model(
    List.filled_by(count, _ => rng.below(3)),
    all_pairs(count).filter(_ => rng.chance(density)),
  )
  var text = model.layout_text(), at = 0, models = Map<Int, Model>()
  for _ in 0..rng.between(1, 10) {
    for line in weathers[rng.below(weathers.size)].lines() { text.add("at {at}ms {line}\n") }
    text.add("at {at}ms {model.disturb(edit rng)}\n")
    models[at] = model
    at += rng.below(if rng.chance(0.5) { 100 } else { 4000 })
  }

  run = run_text(text, seed)
  expect run.is_success()
  model.expect_settled(run.outcomes[run.outcomes.size - 1])

  // The last phase settles in time with just the lifetime that it needs, whatever came before it.
  needed = timing_of(text).needed_lifetimes[models.size - 1]
  model.expect_settled(run_text("{text}lifetime {needed}ms", seed).outcomes[models.size - 1])

  // An earlier phase may be cut short, but it's never called settled or right when it wasn't.
  expect run.outcomes.map(outcome => outcome.start) == models.keys()
  for outcome in run.outcomes {
    if outcome.verdict is :settled(_) | :unconfirmed(_, _) {
      models[outcome.start].expect_right(outcome)
    }
  }
}

fn draw_model(edit rng: random.Rng) -> Model {
  count = rng.between(2, 7)
  Model(List.filled_by(count, _ => rng.below(4)), all_pairs(count).filter(_ => rng.chance(0.45)))
}

fn Model.best_clock_for(self, id: Int) -> Int? {
  links = @distances()
  List
    .filled_by(@ranks.size, other => other)
    .filter(other => links[id][other] < unreachable)
    .min_by(other => (@ranks[other], other))
}

test "a new rank in a settled hall changes a reference only where another clock is now best" (
  seed: u64,
) {
  set_time_limit(120s)
  var rng = random.new(seed)
  var model = draw_model(edit rng), models: List<Model> = [model], changes = List<Text>()
  weather = weathers[rng.below(weathers.size)]
  for _ in 0..3 {
    changes.push(model.change_rank(edit rng))
    models.push(model)
  }

  var lifetime = 1
  for stage in models {
    lifetime = max(lifetime, timing_of(stage.layout_text() + weather).lifetime)
  }

  var text = "{models[0].layout_text()}{weather}\n"
  for index, change in changes { text.add("at {3 * lifetime * (index + 1)}ms {change}\n") }
  expect timing_of(text).lifetime == lifetime

  outcomes = run_text(text, seed, is_traced: true).outcomes
  for phase in 1..models.size {
    models[phase].expect_settled(outcomes[phase])
    for switch in outcomes[phase].switches {
      best = models[phase].best_clock_for(switch.device)
      if best == models[phase - 1].best_clock_for(switch.device) {
        expect switch.route?.reference == best
      }
    }
  }
}

test "ranks that are given at 0s run just as if the device lines gave them" (seed: u64) {
  var rng = random.new(seed)
  var model = draw_model(edit rng)
  var text = model.layout_text(), others = ""
  for _ in 0..6 {
    change = model.disturb(edit rng)
    text.add("{change}\n")
    if not change.starts_with("rank") { others.add("{change}\n") }
  }

  var changed = run_text(text, seed, is_traced: true)
  changed.outcomes[0].events.retain(event => event.change is not :rank(_, _))
  expect changed == run_text(model.layout_text() + others, seed, is_traced: true)
}

// Each has the default first.
const settings: List<List<Text>> = [
  ["loss 0%", "loss 2%"],
  ["repeat 0%", "repeat 10%"],
  ["delay 1ms 5ms", "delay 1ms 6ms", "delay 0ms 5ms"],
  ["late 0% 0s", "late 0% 1s", "late 1% 1s"],
]

test "a phase is unstable just if a device is wrong after the time that the last real change gave" (
  seed: u64,
) {
  set_time_limit(120s)
  var rng = random.new(seed)
  var model = draw_model(edit rng), conditions = settings.map(choices => choices[0])
  lifetime = rng.between(100, 400)
  var text = "{model.layout_text()}lifetime {lifetime}ms\n", at = 0, is_real = List<Bool>()
  for _ in 0..12 {
    before = (model, conditions)
    var changes = List<Text>()
    for _ in 0..rng.between(1, 2) {
      if rng.chance(0.5) {
        changes.push(model.disturb(edit rng))
      } else {
        kind = rng.below(settings.size)
        conditions[kind] = settings[kind][rng.below(settings[kind].size)]
        changes.push(conditions[kind])
      }
    }

    for change in changes { text.add("at {at}ms {change}\n") }
    has_restart = changes.any(change => change.starts_with("restart"))
    is_real.push(at == 0 or has_restart or (model, conditions) != before)
    at += rng.between(1, 1500)
  }

  needs = timing_of(text).needed_lifetimes
  var deadline = 0
  for phase, outcome in run_text(text, seed, is_traced: true).outcomes {
    if is_real[phase] { deadline = outcome.start + 2 * max(lifetime, needs[phase]) }
    ends_wrong = outcome.routes != courses(outcome.right_routes)
    expect (outcome.verdict == :unstable)
      == (outcome.switches.any(switch => switch.at > deadline)
        or (ends_wrong and outcome.end > deadline))
    if outcome.verdict is :settled(after) | :unconfirmed(after, _) {
      expect outcome.start + after == (outcome.switches.last()?.at else outcome.start)
    }
  }
}

// Changes that together leave the model and its weather as they are.
fn Model.idle_changes(self, weather: Str, edit rng: random.Rng) -> List<Text> {
  id = rng.below(@ranks.size)
  var choices: List<List<Text>> = [
    ["rank d{id} {@ranks[id]}"],
    ["rank d{id} 9", "rank d{id} {@ranks[id]}"],
    ["loss 100%"] + weather.lines().map(line => "{line}"),
  ]
  if not @is_up[id] { choices.push(["crash d{id}"]) }
  if not @is_cut.has(true) { choices.push(["split d{id}", "heal"]) }
  for index, (a, b) in @wires {
    (cut, mend) = ("cut d{a} d{b}", "mend d{a} d{b}")
    if a == id {
      choices.push(if @is_cut[index] { [mend, cut] } else { [cut, mend] })
    }
  }

  choices[rng.below(choices.size)]
}

test "no changes that do nothing can save a run that's unstable" (seed: u64) {
  set_time_limit(120s)
  var rng = random.new(seed)
  var model = draw_model(edit rng)
  weather = weathers[rng.below(weathers.size)]
  var text = "{model.layout_text()}{weather}\nlifetime {rng.between(100, 600)}ms\n"
  start = rng.below(1000)
  text.add("at {start}ms {model.disturb(edit rng)}\n")
  plain = run_text(text, seed).outcomes
  end = plain[plain.size - 1].end

  for _ in 0..rng.between(1, 20) {
    at = rng.between(start + 1, end)
    for change in model.idle_changes(weather, edit rng) { text.add("at {at}ms {change}\n") }
  }

  padded = run_text("{text}end {end}ms", seed).outcomes
  expect padded.any(outcome => outcome.verdict == :unstable)
    or plain.all(outcome => outcome.verdict != :unstable)
}

test "a long chain settles, on links that are as slow as they can be" {
  set_time_limit(120s)
  model = Model(List.filled(40, 1), List.filled_by(39, id => (id, id + 1)))
  run = run_text("{model.layout_text()}delay 100ms 100ms", 1)
  model.expect_settled(run.outcomes[0])
}

// A fault and its repair in a layout's words, the devices that it names, and the hall that it
// leaves.
data Mishap { fault: Fault, words: Text, repair: Text, named: List<Int>, after: Model }

fn Model.mishaps(self) -> List<Mishap> {
  var mishaps = List<Mishap>()
  for id, is_up in @is_up {
    var after = self
    after.is_up[id] = false
    (words, repair) = ("crash d{id}", "restart d{id}")
    if is_up {
      mishaps.push(Mishap { fault: :crash(id), words, repair, named: [id], after })
    }
  }

  for index, (high, low) in @wires {
    if @is_cut[index] or not @is_up[low] or not @is_up[high] { continue }
    var after = self
    after.is_cut[index] = true
    (words, repair) = ("cut d{low} d{high}", "mend d{low} d{high}")
    mishaps.push(Mishap {
      fault: :cut(Link { low, high }),
      words,
      repair,
      named: [low, high],
      after,
    })
  }

  mishaps
}

// The main piece's best clock, and the devices that are stranded.
fn Model.damage_by(self, mishap: Mishap) -> (Int?, List<Int>) {
  (before, after) = (@distances(), mishap.after.distances())
  left = List
    .filled_by(@ranks.size, id => id)
    .filter(id => mishap.after.is_up[id] and before[mishap.named[0]][id] < unreachable)
  var best: Int? = none, most = 0
  for id in left.sorted_by(id => (@ranks[id], id)) {
    size = left.count(other => after[id][other] < unreachable)
    if size > most {
      best = id
      most = size
    }
  }

  (best, left.filter(id => best is some(main) and after[main][id] == unreachable))
}

// Reads through a run's whole trace, and gives each phase's verdict and count of switched devices.
fn responses(run: simulation.Run, mishap: Mishap) -> List<Response> {
  var references = Map<Int, Int>(), found = List<Response>()
  for outcome in run.outcomes {
    var switched = Set<Int>()
    for switch in outcome.switches {
      reference = switch.route?.reference else -1
      is_victim = mishap.named == [switch.device]
      if references.get(switch.device) != reference and not is_victim {
        switched.add(switch.device)
      }

      references[switch.device] = reference
    }

    found.push(Response { verdict: outcome.verdict, switched: switched.size })
  }

  found
}

test "a survey of a random layout matches the model, and each row matches its replay" (seed: u64) {
  set_time_limit(120s)
  var rng = random.new(seed)
  count = rng.between(1, 6)
  var model =
    Model(List.filled_by(count, _ => rng.below(3)), all_pairs(count).filter(_ => rng.chance(0.5)))
  var text = "{model.layout_text()}loss {rng.below(2)}%\nrepeat 10%\nlate 1% 1s\n"
  for _ in 0..rng.below(3) { text.add("{model.disturb(edit rng)}\n") }

  mishaps = model.mishaps()
  var advised = timing_of(text).lifetime
  for mishap in mishaps {
    advised = max(advised, timing_of(text + mishap.words).lifetime)
  }

  own = if rng.chance(0.5) { rng.between(1, advised + 100) } else { advised }
  setting = if own == advised { "" } else { "lifetime {own}ms\n" }
  survey = Survey.of(layout_of("{text}{setting}at 50ms crash d0\nend 60ms"), seed)
  expect survey.schedule.advised_lifetime == advised and survey.schedule.lifetime == own
  expect survey.trials.size == mishaps.size
  expect survey.is_success() or own < advised

  step = 3 * max(own, advised)
  var places = List<((Bool, Int, Int, Int, List<Int>), Fault)>()
  for mishap in mishaps {
    trial =
      survey.trials.first_where(trial => trial.fault == mishap.fault) else panic("it's missed")
    (reference, stranded) = model.damage_by(mishap)
    expect trial.damage.reference?.id == reference
    expect trial.damage.stranded.map(id => Int(id)) == stranded

    events = "at {step}ms {mishap.words}\nat {2 * step}ms {mishap.repair}\nend {3 * step}ms"
    replay = responses(run_text("{text}lifetime {own}ms\n{events}", seed, is_traced: true), mishap)
    expect replay[0].verdict == survey.power_on
    expect replay[1] == trial.to_fault and replay[2] == trial.to_repair
    expect replay.all(response => response.verdict is :settled(_) | :unstable)

    is_stable = replay[1..].all(response => response.verdict != :unstable)
    place = (is_stable, -replay[1].switched, -stranded.size, Int(mishap.named.size), mishap.named)
    places.push((place, mishap.fault))
  }

  expect survey.trials.map(trial => trial.fault)
    == places.sorted_by(place => place.0).map(place => place.1)
}

test "a survey tells of just the segments that the hall starts in" (seed: u64) {
  set_time_limit(120s)
  var rng = random.new(seed)
  count = rng.between(1, 8)
  density = 0.6 * rng.float()
  var model = Model(
    List.filled_by(count, _ => rng.below(3)),
    all_pairs(count).filter(_ => rng.chance(density)),
  )
  var text = model.layout_text()
  for _ in 0..rng.below(4) { text.add("{model.disturb(edit rng)}\n") }
  layout = layout_of("{text}at 1ms heal\nat 1ms crash d0")
  lines = report.describe_survey(layout, seed, Survey.of(layout, seed)).lines()
  power_on = lines.find_where(line => line.starts_with("Power on")) else panic("it's left out")
  (next, last) = (lines[power_on + 1], lines[lines.size - 1])

  best = List
    .filled_by(count, id => id)
    .filter(id => model.is_up[id] and model.best_clock_for(id) == id)
    .sorted_by(id => (model.ranks[id], id))
  if best.size <= 1 {
    expect next == "" and last.starts_with("Passed. ")
  } else {
    names = best.first_items(5).map(id => "d{id}").join(", ")
    more = if best.size > 5 { " and {best.size - 5} more" } else { "" }
    expect next == "The hall starts in {best.size} segments, with these references: {names}{more}."
    expect last.starts_with("Passed, but the hall starts in {best.size} segments. ")
  }
}
