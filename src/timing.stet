// Chooses how long announcements last, and how long a run gets to settle.
//
// Relaying never extends an announcement, so it has to last the whole way to the farthest device.
// But a dead clock stays in control until its announcements expire, so shorter is better.
import ./hall { Conditions, Hall }
import ./layout { Event, Layout, Period, Phase, Time, max_time }
import ./offers { Millis }

// A run of lost messages that's less likely than this isn't allowed for.
const negligible_chance = 1e-6

// The lifetime that devices are given, and the default for their layout.
pub data Lifetimes { in_use: Period, advised: Period }

// The advised lifetime is used unless the layout sets its own.
pub fn Lifetimes.of(layout: Layout, advised: Period) -> Lifetimes {
  Lifetimes { in_use: layout.lifetime else advised, advised }
}

pub fn Lifetimes.may_be_too_short(self) -> Bool { @in_use < @advised }

// After a change, it takes one lifetime for old announcements to expire, and another for new ones
// to spread.
fn Lifetimes.time_to_settle(self, needed: Period) -> Millis { 2 * max(@in_use, needed) }

// With a shorter lifetime than is needed, devices may keep losing their reference, and be right in
// between.
fn Lifetimes.time_to_confirm(self, needed: Period) -> Millis {
  if @in_use < needed { needed } else { 0 }
}

// Two lifetimes to settle, and a third to show that devices stay settled. A phase that lasts this
// long, and needs no more than `most_needed`, ends either settled or unstable.
pub fn Lifetimes.time_to_judge(self, most_needed: Period) -> Millis {
  claim every needed: Period {
    if needed <= most_needed {
      result > @time_to_settle(needed)
        and result - @time_to_settle(needed) >= @time_to_confirm(needed)
    }
  }

  3 * max(@in_use, most_needed)
}

// What a phase asks of the devices, whatever lifetime is chosen.
pub data Demand {
  start: Time,
  events: List<Event>,
  does_nothing: Bool,
  needed_lifetime: Period,  // What the phase's own wiring and conditions call for.
}

// The times that a phase is run and judged by.
pub data PhaseTimes {
  start: Millis,
  end: Millis,
  deadline: Millis,         // When the time to settle runs out, which may be before the start.
  time_to_confirm: Millis,  // How long devices have to stay right to count as settled.
}

pub data TimedPhase { demand: Demand, times: PhaseTimes }

pub type Timing {
  pub readonly lifetimes: Lifetimes,
  pub readonly phases: List<TimedPhase>,
  pub readonly end: Time,
}
  claim @phases.size > 0 and is_well_timed(@phases, @lifetimes.in_use, @end)

// The lifetime or the whole run would be longer than any time that can be written.
pub data TooLong {}

pub fn Timing.of(layout: Layout) -> Timing uses nothing {
  claim if succeeds {
    demands = result.phases.map(phase => phase.demand)
    demands.map(demand => demand.start) == layout.phases().map(phase => phase.start)
      and result.lifetimes.in_use == (layout.lifetime else result.lifetimes.advised)
      and is_most_counted(result.lifetimes.advised, demands)
      and covers_every_phase(result.lifetimes.advised, demands)
  }

  demands = demands_of(layout)
  lifetimes = Lifetimes.of(layout, advise_lifetime(demands))
  last = demands[demands.size - 1]
  default_end = last.start + lifetimes.time_to_judge(last.needed_lifetime)
  end = layout.end else Time.of(default_end) else fail TooLong {}
  Timing { lifetimes, phases: time_phases(demands, lifetimes, end), end }
}

fn demands_of(layout: Layout) -> List<Demand> {
  claim if succeeds {
    result.map(demand => demand.start) == layout.phases().map(phase => phase.start)
  }

  var hall = Hall(layout), demands = List<Demand>()
  for phase in layout.phases() {
    before = copy hall
    for event in phase.events { hall.apply(event.change) }
    demands.push(Demand {
      start: phase.start,
      events: phase.events,
      does_nothing: does_nothing(phase, before, hall),
      needed_lifetime: lifetime_for(hall, layout.interval),
    })
  }

  demands
}

// A restart always does something, since the device forgets what it had heard.
fn does_nothing(phase: Phase, before: Hall, after: Hall) -> Bool {
  after == before and phase.events.all(event => event.change is not :restart(_))
}

// The most that any phase counts for. A brief phase counts for less than it needs, since it's
// enough that announcements from before it last through it, and then until new ones have spread.
fn advise_lifetime(demands: [Demand]) -> Period {
  require demands.size > 0

  claim is_most_counted(result, demands)
  claim covers_every_phase(result, demands)

  last = demands.size - 1
  var counted = demands[last].needed_lifetime, advised = counted
  for index in reverse 0..last {
    invariant counted == counts_for(demands, index)
    invariant every done in index..demands.size { 0 < counts_for(demands, done) <= advised }

    length: Period = demands[index + 1].start - demands[index].start
    counted = min(demands[index].needed_lifetime, length + counted)
    advised = max(advised, counted)
  }

  advised
}

spec fn counts_for(demands: [Demand], index: Int) -> Int {
  require 0 <= index < demands.size

  if index == demands.size - 1 { return demands[index].needed_lifetime }
  length = demands[index + 1].start - demands[index].start
  min(demands[index].needed_lifetime, length + counts_for(demands, index + 1))
}

spec fn is_most_counted(lifetime: Int, demands: [Demand]) -> Bool {
  every i in 0..demands.size { lifetime >= counts_for(demands, i) }
    and any i in 0..demands.size { lifetime == counts_for(demands, i) }
}

// Whether each phase either gets what it needs, or gives way to another in less than a lifetime.
spec fn covers_every_phase(lifetime: Int, demands: [Demand]) -> Bool {
  every i, demand in demands {
    lifetime >= demand.needed_lifetime
      or (i + 1 < demands.size and lifetime > demands[i + 1].start - demand.start)
  }
}

fn time_phases(demands: [Demand], lifetimes: Lifetimes, end: Time) -> List<TimedPhase> {
  claim identical(result.map(phase => phase.demand)[..], demands)
  claim is_well_timed(result, lifetimes.in_use, end)

  var phases = List<TimedPhase>()
  for index, demand in demands {
    invariant is_well_timed(phases, lifetimes.in_use, demands.get(index)?.start else end)

    deadline = if demand.does_nothing and phases.last() is some(previous) {
      previous.times.deadline
    } else {
      demand.start + lifetimes.time_to_settle(demand.needed_lifetime)
    }

    times = PhaseTimes {
      start: demand.start,
      end: demands.get(index + 1)?.start else end,
      deadline,
      time_to_confirm: lifetimes.time_to_confirm(demand.needed_lifetime),
    }

    phases.push(TimedPhase { demand, times })
  }

  phases
}

// Whether each phase lasts until the next one or the `end`, has the right deadline, and has to be
// confirmed just if it needs more than the `lifetime`.
spec fn is_well_timed(phases: [TimedPhase], lifetime: Int, end: Int) -> Bool {
  every i, phase in phases {
    (demand, times) = (phase.demand, phase.times)
    times.start == demand.start
      and times.end == (if i + 1 < phases.size { phases[i + 1].demand.start } else { end })
      and times.time_to_confirm
        == (if lifetime >= demand.needed_lifetime { 0 } else { demand.needed_lifetime })
      and if i > 0 and demand.does_nothing {
        times.deadline == phases[i - 1].times.deadline
      } else {
        times.deadline == demand.start + 2 * max(lifetime, demand.needed_lifetime)
      }
  }
}

// Allows for the longest path in use, and for one link more.
pub fn lifetime_for(hall: Hall, interval: Period) -> Period {
  var farthest = 0
  for right in hall.right_routes() {
    if right is some(route) { farthest = max(farthest, route.links) }
  }

  if farthest == 0 { return interval }  // No announcement has anywhere to go.
  lifetime = F64(farthest + 1) * time_per_link(hall.conditions, interval)
  lifetime.to_int(1, max_time) else fail TooLong {}
}

// How much life an announcement can use up on one link: waiting for a message to get through, that
// message's delay, and the delay of the timer reading that its deadline was worked out from.
fn time_per_link(conditions: Conditions, interval: Period) -> F64 {
  Conditions { loss, delay, late, .. } = conditions

  // Late messages can be waited for or written off as lost, whichever is quicker.
  waiting = tries_needed(loss) * F64(interval) + F64(2 * (delay.most + late.most))
  lost_or_late = loss + (1.0 - loss) * late.chance
  writing_off = tries_needed(lost_or_late) * F64(interval) + F64(2 * delay.most)
  min(waiting, writing_off)
}

// How many messages it takes to be all but sure that one arrives.
fn tries_needed(loss: F64) -> F64 {
  if loss <= 0.0 { return 1.0 }
  if loss >= 1.0 { return F64.infinity() }
  (negligible_chance.ln() / loss.ln()).ceil()
}
