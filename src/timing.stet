// Chooses how long announcements last, and how long a run gets to settle.
//
// Relaying never extends an announcement, so it has to last the whole way to the farthest device.
// But a dead clock stays in control until its announcements expire, so shorter is better.
import ./hall { Conditions, Hall }
import ./layout { Layout, Period, Phase, Time, max_time }
import ./offers { Millis }

// A run of lost messages that's less likely than this isn't allowed for.
const negligible_chance = 1e-6

pub data Timing {
  lifetime: Period,
  advised_lifetime: Period,        // The default, which is used unless the layout sets its own.
  needed_lifetimes: List<Period>,  // What each phase's own wiring and conditions call for.
  deadlines: List<Millis>,         // When each phase's time to settle runs out, or ran out.
  end: Time,
}

// The lifetime or the whole run would be longer than any time that can be written.
pub data TooLong {}

pub fn Timing.of(layout: Layout) -> Timing uses nothing {
  claim if succeeds {
    result.lifetime == (layout.lifetime else result.advised_lifetime)
      and is_most_counted(result.advised_lifetime, layout.phases(), result.needed_lifetimes)
      and covers_every_phase(result.advised_lifetime, layout.phases(), result.needed_lifetimes)
  }

  phases = layout.phases()
  var hall = Hall(layout), needed_lifetimes = List<Period>(), is_idle = List<Bool>()
  for phase in phases {
    before = copy hall
    for event in phase.events { hall.apply(event.change) }
    is_idle.push(does_nothing(phase, before, hall))
    needed_lifetimes.push(lifetime_for(hall, layout.interval))
  }

  advised_lifetime = advise_lifetime(phases, needed_lifetimes)
  lifetime = layout.lifetime else advised_lifetime
  deadlines = set_deadlines(phases, is_idle, needed_lifetimes, lifetime)

  // By default the last phase gets its time to settle, and half as long again to show that it stays
  // settled.
  longer = max(lifetime, needed_lifetimes[needed_lifetimes.size - 1])
  last_event = layout.events.last()?.at else 0
  end = layout.end else Time.of(last_event + 3 * longer) else fail TooLong {}
  Timing { lifetime, advised_lifetime, needed_lifetimes, deadlines, end }
}

// A restart always does something, since the device forgets what it had heard.
fn does_nothing(phase: Phase, before: Hall, after: Hall) -> Bool {
  after == before and phase.events.all(event => event.change is not :restart(_))
}

// The most that any phase counts for. A brief phase counts for less than it needs, since it's
// enough that announcements from before it last through it, and then until new ones have spread.
fn advise_lifetime(phases: [Phase], needs: [Period]) -> Period {
  require phases.size == needs.size > 0

  claim is_most_counted(result, phases, needs)
  claim covers_every_phase(result, phases, needs)

  last = phases.size - 1
  var counted = needs[last], advised = needs[last]
  for index in reverse 0..last {
    invariant counted == counts_for(phases, needs, index)
    invariant every done in index..phases.size { 0 < counts_for(phases, needs, done) <= advised }

    length: Period = phases[index + 1].start - phases[index].start
    counted = min(needs[index], length + counted)
    advised = max(advised, counted)
  }

  advised
}

spec fn counts_for(phases: [Phase], needs: [Period], index: Int) -> Int {
  require 0 <= index < phases.size == needs.size

  if index == phases.size - 1 { return needs[index] }
  length = phases[index + 1].start - phases[index].start
  min(needs[index], length + counts_for(phases, needs, index + 1))
}

spec fn is_most_counted(lifetime: Int, phases: [Phase], needs: [Period]) -> Bool {
  phases.size == needs.size
    and every i in 0..phases.size { lifetime >= counts_for(phases, needs, i) }
    and any i in 0..phases.size { lifetime == counts_for(phases, needs, i) }
}

// Whether each phase either gets what it needs, or gives way to another in less than a lifetime.
spec fn covers_every_phase(lifetime: Int, phases: [Phase], needs: [Period]) -> Bool {
  phases.size == needs.size and every i, need in needs {
    lifetime >= need or (i + 1 < phases.size and lifetime > phases[i + 1].start - phases[i].start)
  }
}

// When every device has to be right. After a change, it takes one lifetime for old announcements to
// expire, and another for new ones to spread.
fn set_deadlines(
  phases: [Phase],
  is_idle: [Bool],
  needs: [Period],
  lifetime: Period,
) -> List<Millis> {
  require phases.size == is_idle.size == needs.size

  claim result.size == phases.size and every i in 0..phases.size {
    if i > 0 and is_idle[i] {
      result[i] == result[i - 1]
    } else {
      result[i] == phases[i].start + 2 * max(lifetime, needs[i])
    }
  }

  var deadlines = List<Millis>()
  for index, phase in phases {
    usual = phase.start + 2 * max(lifetime, needs[index])
    deadlines.push(if index > 0 and is_idle[index] { deadlines[index - 1] } else { usual })
  }

  deadlines
}

// How long devices have to stay right before a phase counts as settled. With too short a lifetime
// they may keep losing their reference, and be right in between.
pub fn Timing.time_to_confirm(self, phase: Size) -> Millis {
  needed = @needed_lifetimes[phase]
  if @lifetime < needed { needed } else { 0 }
}

// Allows for the longest path in use, and for one link more.
pub fn lifetime_for(hall: Hall, interval: Period) -> Period {
  var farthest = 0
  for right in hall.right_routes() {
    if right is some(route) { farthest = max(farthest, route.links) }
  }

  if farthest == 0 { return interval }  // No announcement has anywhere to go.
  lifetime = F64(farthest + 1) * time_per_link(hall.conditions, interval)
  lifetime.to_int(1, max_time) else fail TooLong {}
}

// How much life an announcement can use up on one link: waiting for a message to get through, that
// message's delay, and the delay of the timer reading that its deadline was worked out from.
fn time_per_link(conditions: Conditions, interval: Period) -> F64 {
  Conditions { loss, delay, late, .. } = conditions

  // Late messages can be waited for or written off as lost, whichever is quicker.
  waiting = tries_needed(loss) * F64(interval) + F64(2 * (delay.most + late.most))
  lost_or_late = loss + (1.0 - loss) * late.chance
  writing_off = tries_needed(lost_or_late) * F64(interval) + F64(2 * delay.most)
  min(waiting, writing_off)
}

// How many messages it takes to be all but sure that one arrives.
fn tries_needed(loss: F64) -> F64 {
  if loss <= 0.0 { return 1.0 }
  if loss >= 1.0 { return F64.infinity() }
  (negligible_chance.ln() / loss.ln()).ceil()
}
