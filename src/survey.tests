// A survey's schedule, trials and verdict. What it prints is in survey_report.tests.
import random
import ./helpers { layout_of, run_text, timing_of }
import ./layout { Link }
import ./model { Mishap, draw_model }
import ./samples { triangle }

fn triangle_with(lines: Str) -> Layout { layout_of("{triangle}; {lines}") }

fn schedule_with(lines: Str) -> Schedule {
  layout = triangle_with(lines)
  Schedule.of(layout, hall_at_power_on(layout))
}

test "the advised lifetime allows for the worst single fault" {
  expect schedule_with("") == Schedule {
    lifetimes: Lifetimes { in_use: 330, advised: 330 },
    fault_at: 990,
    repair_at: 1980,
    end: 2970,
  }
}

test "the advised lifetime allows for power on, though every fault needs less" {
  expect schedule_with("cut a c").lifetimes.advised == 330
  expect schedule_with("crash c").lifetimes.advised == 220
}

test "a step is three times the longer of the lifetime that's set and the advised one" {
  expect schedule_with("lifetime 7ms") == Schedule {
    lifetimes: Lifetimes { in_use: 7, advised: 330 },
    fault_at: 990,
    repair_at: 1980,
    end: 2970,
  }

  expect schedule_with("lifetime 1s") == Schedule {
    lifetimes: Lifetimes { in_use: 1000, advised: 330 },
    fault_at: 3000,
    repair_at: 6000,
    end: 9000,
  }
}

test "changes at 0s count, and later ones and the end don't" {
  expect schedule_with("at 0s loss 50%").lifetimes.in_use == 3 * (20 * 100 + 2 * 5)
  expect schedule_with(each("at 1ms loss 50%", "at 1s delay 0s 30000y", "end 1ms"))
    == schedule_with("")
}

test "a need or a trial that's too long to represent is refused" {
  expect schedule_with("interval 15000y; lifetime 1s") fails TooLong {}
  expect schedule_with("lifetime 5000y") fails TooLong {}
  expect schedule_with("lifetime 4000y").end == 9 * schedule_with("lifetime 4000y").lifetimes.in_use
}

fn trial_of(fault: Fault, lines: Str, seed: u64) -> Trial {
  Survey.of(triangle_with(lines), seed).trials.first_where(trial => trial.fault == fault)
    else panic("the fault wasn't tried")
}

fn Trial.counts(self) -> (Int, Int) { (@to_fault.switched, @to_repair.switched) }

test "neither a change of path nor the device that's crashed counts as switched" (seed: u64) {
  expect trial_of(:cut(Link.between(0, 2)), "", seed).counts() == (0, 0)
  expect trial_of(:crash(2), "", seed).counts() == (0, 0)
  expect trial_of(:crash(0), "", seed).counts() == (2, 2)
}

test "a device that keeps losing its reference and coming back counts once" {
  trial = trial_of(:crash(2), "lifetime 60ms", 1)
  expect trial.counts() == (1, 1) and not trial.is_stable()
}

test "stranding alone doesn't fail a survey" (seed: u64) {
  survey = Survey.of(triangle_with("cut a c"), seed)
  expect survey.is_success() and survey.trials.count(trial => trial.damage.is_single_point()) == 3
}

test "any one unstable phase fails a survey" {
  var survey = Survey.of(triangle_with(""), 1)
  expect survey.is_success()
  match each(0..3) {
    0 => survey.power_on = :unstable
    1 => survey.trials[4].to_fault.verdict = :unstable
    else => survey.trials[4].to_repair.verdict = :unstable
  }

  expect not survey.is_success()
}

// Reads through a run's whole trace, and gives each phase's verdict and count of switched devices.
fn responses(run: Run, mishap: Mishap) -> List<Response> {
  var references = Map<Int, Int>(), found = List<Response>()
  for outcome in run.outcomes {
    var switched = Set<Int>()
    for switch in outcome.switches {
      reference = switch.course?.reference else -1
      is_victim = mishap.named == [switch.device]
      if references.get(switch.device) != reference and not is_victim {
        switched.add(switch.device)
      }

      references[switch.device] = reference
    }

    found.push(Response { verdict: outcome.verdict, switched: switched.size })
  }

  found
}

test "a survey of a random layout matches the model, and each row matches its replay" (seed: u64) {
  set_time_limit(120s)
  var rng = random.new(seed)
  var model = draw_model(edit rng, fewest: 1, most: 6, rank_count: 3, density: 0.5)
  var text = "{model.layout_text()}loss {rng.below(2)}%\nrepeat 10%\nlate 1% 1s\n"
  for _ in 0..rng.below(3) { text.add("{model.disturb(edit rng)}\n") }

  mishaps = model.mishaps()
  var advised = timing_of(text).lifetimes.in_use
  for mishap in mishaps {
    advised = max(advised, timing_of(text + mishap.words).lifetimes.in_use)
  }

  own = if rng.chance(0.5) { rng.between(1, advised + 100) } else { advised }
  setting = if own == advised { "" } else { "lifetime {own}ms\n" }
  survey = Survey.of(layout_of("{text}{setting}at 50ms crash d0\nend 60ms"), seed)
  expect survey.schedule.lifetimes.advised == advised and survey.schedule.lifetimes.in_use == own
  expect survey.trials.size == mishaps.size
  expect survey.is_success() or own < advised

  step = 3 * max(own, advised)
  var places = List<((Bool, Int, Int, Int, List<Int>), Fault)>()
  for mishap in mishaps {
    trial =
      survey.trials.first_where(trial => trial.fault == mishap.fault) else panic("it's missed")
    (reference, stranded) = model.damage_by(mishap)
    expect trial.damage.reference?.id == reference
    expect trial.damage.stranded.map(id => Int(id)) == stranded

    events = "at {step}ms {mishap.words}\nat {2 * step}ms {mishap.repair}\nend {3 * step}ms"
    replay = responses(run_text("{text}lifetime {own}ms\n{events}", seed, is_traced: true), mishap)
    expect replay[0].verdict == survey.power_on
    expect replay[1] == trial.to_fault and replay[2] == trial.to_repair
    expect replay.all(response => response.verdict is :settled(_) | :unstable)

    is_stable = replay[1..].all(response => response.verdict != :unstable)
    place = (is_stable, -replay[1].switched, -stranded.size, Int(mishap.named.size), mishap.named)
    places.push((place, mishap.fault))
  }

  expect survey.trials.map(trial => trial.fault)
    == places.sorted_by(place => place.0).map(place => place.1)
}
