// Tries each single fault of a hall, and its repair, in a run of its own.
import ./faults { Damage, Fault, single_faults }
import ./hall { Hall }
import ./layout { Event, Layout, Time }
import ./offers { Clock, Id }
import ./simulation { Outcome, Run }
import ./timing { Lifetimes, Timing, TooLong, lifetime_for }
import ./verdict { Verdict }

// What all of a survey's trials share.
pub data Schedule { lifetimes: Lifetimes, fault_at: Time, repair_at: Time, end: Time }

// How one phase of a trial went, and how many devices changed reference in it.
pub data Response { verdict: Verdict, switched: Size }

pub data Trial { fault: Fault, damage: Damage, to_fault: Response, to_repair: Response }

pub data Survey {
  schedule: Schedule,
  power_on: Verdict,
  best_clocks: List<Clock>,  // One for each segment at power on, best first.
  trials: List<Trial>,       // The worst comes first.
}

pub fn Trial.is_stable(self) -> Bool {
  @to_fault.verdict is :settled(_) and @to_repair.verdict is :settled(_)
}

pub fn Survey.starts_in_pieces(self) -> Bool { @best_clocks.size > 1 }

// Stranding alone fails nothing.
pub fn Survey.is_success(self) -> Bool {
  claim result
    == (@power_on is :settled(_) and every trial in @trials {
      trial.to_fault.verdict is :settled(_) and trial.to_repair.verdict is :settled(_)
    })

  @power_on is :settled(_) and @trials.all(trial => trial.is_stable())
}

pub fn Survey.of(layout: Layout, seed: u64) -> Survey uses nothing {
  claim if succeeds { tries_each_once(result.trials, hall_at_power_on(layout)) }
  claim if succeeds {
    every trial in result.trials {
      trial.damage == Damage.of(hall_at_power_on(layout), trial.fault)
    }
  }

  claim if succeeds { result.best_clocks == hall_at_power_on(layout).best_clocks() }

  // The hall counts as whole just if all of its running devices are in one segment.
  claim if succeeds {
    routes = hall_at_power_on(layout).right_routes()
    (result.best_clocks.size <= 1) == every a in routes, b in routes {
      if a is some(first) and b is some(second) { first.clock == second.clock }
    }
  }

  hall = hall_at_power_on(layout)
  schedule = Schedule.of(layout, hall)

  // Every trial begins like this, but there may be no trials.
  start = Layout {
    ..layout,
    events: power_on_events(layout),
    lifetime: schedule.lifetimes.in_use,
    end: schedule.fault_at,
  }

  power_on = run_traced(start, seed).outcomes[0].verdict
  trials = single_faults(hall).map(fault => Trial.of(start, hall, schedule, seed, fault))
  prove tries_each_once(trials, hall)
  Survey {
    schedule,
    power_on,
    best_clocks: hall.best_clocks(),
    trials: trials.sorted_by(trial => trial.key()),
  }
}

spec fn tries_each_once(trials: [Trial], hall: Hall) -> Bool {
  every trial in trials { trial.fault.can_befall(hall) }
    and every fault: Fault {
      if fault.can_befall(hall) {
        any trial in trials { trial.fault == fault }
      }
    }
    and every i in 0..trials.size, j in 0..i { trials[i].fault != trials[j].fault }
}

// The lower key is listed first.
fn Trial.key(self) -> (Bool, Int, Int, Bool, List<Id>) {
  (@is_stable(), -@to_fault.switched, -@damage.stranded.size, @fault is :cut(_), @fault.devices())
}

fn Trial.of(start: Layout, hall: Hall, schedule: Schedule, seed: u64, fault: Fault) -> Trial {
  claim if succeeds {
    result.fault == fault and result.damage == Damage.of(hall, fault)
  }

  outcomes = run_traced(trial_layout(start, schedule, fault), seed).outcomes
  Trial {
    fault,
    damage: Damage.of(hall, fault),
    to_fault: Response.of(outcomes[0], outcomes[1], fault),
    to_repair: Response.of(outcomes[1], outcomes[2], fault),
  }
}

// Nobody wrote these events, and no report shows them, so they have no words.
fn trial_layout(start: Layout, schedule: Schedule, fault: Fault) -> Layout {
  events: List<Event> = [
    Event { at: schedule.fault_at, change: fault.change(), words: "" },
    Event { at: schedule.repair_at, change: fault.repair(), words: "" },
  ]
  Layout { ..start, events: start.events + events, end: schedule.end }
}

fn run_traced(layout: Layout, seed: u64) -> Run {
  simulation.run(layout, Timing.of(layout), seed, is_traced: true)
}

// A device has changed reference if it ever had another than it ended the previous phase with.
fn Response.of(previous: Outcome, outcome: Outcome, fault: Fault) -> Response {
  changes = outcome.switches.filter(switch => {
    fault != :crash(switch.device)
      and switch.course?.reference != previous.courses[switch.device]?.reference
  })

  Response { verdict: outcome.verdict, switched: Set.of(changes.map(switch => switch.device)).size }
}

fn Schedule.of(layout: Layout, hall: Hall) -> Schedule {
  claim if succeeds {
    step = 3 * max(result.lifetimes.in_use, result.lifetimes.advised)
    result.lifetimes.in_use == (layout.lifetime else result.lifetimes.advised)
      and result.fault_at == step
      and result.repair_at == 2 * step
      and result.end == 3 * step
  }

  var advised = lifetime_for(hall, layout.interval)
  for fault in single_faults(hall) {
    advised = max(advised, lifetime_for(fault.applied_to(copy hall), layout.interval))
  }

  // No phase of any trial needs more than is advised. So with this step, each ends either settled
  // or unstable, which are the only two verdicts that a survey's report has words for.
  lifetimes = Lifetimes.of(layout, advised)
  step = lifetimes.time_to_judge(advised)
  end = Time.of(3 * step) else fail TooLong {}
  Schedule { lifetimes, fault_at: step, repair_at: 2 * step, end }
}

fn power_on_events(layout: Layout) -> List<Event> { layout.events.filter(event => event.at == 0) }

fn hall_at_power_on(layout: Layout) -> Hall {
  var hall = Hall(layout)
  for event in power_on_events(layout) { hall.apply(event.change) }
  hall
}
