// Runs a layout: announces on schedule, mistreats messages at random, and watches what devices
// choose.
import random
import ./course { Course, course_of, courses_of }
import ./hall { Hall }
import ./layout { Event, Layout, Link }
import ./network { Network, Ticket, courses_at }
import ./offers { Id, Millis, Route }
import ./timing { PhaseTimes, Timing }
import ./verdict { Verdict, judge }

// A device took a new course, or went down.
pub data Switch { at: Millis, device: Id, course: Course? }

// How one phase went. `courses` is what each device had chosen by its end.
pub data Outcome {
  start: Millis,
  end: Millis,
  events: List<Event>,
  switches: List<Switch>,  // Empty unless the run was traced.
  courses: List<Course?>,
  right_routes: List<Route?>,  // These have ranks, which put the report's segments in order.
  verdict: Verdict,
}

pub data Traffic { sent: Int = 0, lost: Int = 0, repeated: Int = 0, late: Int = 0 }
pub data Run { outcomes: List<Outcome>, traffic: Traffic }

// A phase that's cut short by later events is no failure, but the run has to end settled.
pub fn Run.is_success(self) -> Bool {
  claim if result {
    @outcomes.last() is some(last) and last.verdict is :settled(_)
  }

  claim every outcome in @outcomes { not result or outcome.verdict != :unstable }

  @outcomes.all(outcome => outcome.verdict is not :unstable)
    and @outcomes.last()?.verdict is some(:settled(_))
}

type Action =
  | announce(Id)
  | arrive(ticket: Ticket, from: Id, to: Id)
  | review(Id)  // The device's choice may have expired.

// `serial` keeps the order of tasks that are due at one time.
data Task { at: Millis, serial: Int, action: Action }

fn is_sooner(a: Task, b: Task) -> Bool { (a.at, a.serial) < (b.at, b.serial) }

type Simulation {
  interval: Millis,
  is_traced: Bool,
  hall: Hall,
  network: Network,
  rng: random.Rng,
  courses: List<Course?>,  // Each device's course, as last observed.
  reviews: List<Millis?>,  // When each device's next review is due.
  tasks: Heap<Task> = Heap(),
  next_serial: Int = 0,
  traffic: Traffic = Traffic {},
  switches: List<Switch> = [],
  last_switch: Millis = 0,
}
  claim @courses.size == @network.stations.size and @reviews.size == @courses.size

  // The hall that a run is judged by has the same devices as the network, with the same ones
  // running.
  claim @hall.ranks.size == @courses.size
  claim every id, station in @network.stations {
    station.device.clock.rank == @hall.ranks[id] and station.is_up == @hall.is_up[id]
  }

  claim is_heap(@tasks.items(), is_sooner)
  claim every id, review in @reviews {
    if review is some(due) and due > @network.now {
      any task in @tasks.items() { task.action == :review(id) and task.at == due }
    }
  }

  // No switch goes unseen: `courses` is what the devices have really followed, ever since the last.
  claim 0 <= @last_switch <= @network.now
  claim every time in @last_switch..@network.now { @network.past[time] == @courses }

// Whether device `id` is to be reviewed at `time` or before.
spec fn has_review(tasks: [Task], id: Id, time: Int) -> Bool {
  any task in tasks { task.action == :review(id) and task.at <= time }
}

// Whether a device's noted course will stay its real one until it's next reviewed.
spec fn Simulation.is_watching(self, id: Id) -> Bool {
  id < @courses.size and every time: Millis {
    time < @network.now
      or @network.stations[id].course_at(time) == @courses[id]
      or has_review(@tasks.items(), id, time)
  }
}

spec fn Simulation.is_watching_all(self) -> Bool {
  every id in 0..@courses.size { @is_watching(id) }
}

pub fn run(layout: Layout, timing: Timing, seed: u64, is_traced: Bool = false) -> Run uses nothing {
  // The outcomes are just as `run_phase` judged them by their own times, and leave out no part
  // of the run.
  claim every index, outcome in result.outcomes {
    any Simulation.run_phase(_, _, times) returned judged {
      judged == outcome and times == timing.phases.get(index)?.times
    }
  }

  claim is_unbroken(result.outcomes, timing.end)

  // Where the lifetime may be too short, being right for a moment doesn't count as settled.
  claim every index, outcome in result.outcomes { has_lasted(outcome, timing, index) }

  var simulation = Simulation(layout, timing, seed, is_traced)
  simulation.start_announcing()

  var outcomes = List<Outcome>()
  for index, phase in timing.phases {
    invariant is_unbroken(outcomes, simulation.network.now)
    invariant outcomes.size == index
    invariant every done, outcome in outcomes { has_lasted(outcome, timing, done) }
    invariant index < timing.phases.size or simulation.network.now == timing.end
    invariant every done, outcome in outcomes {
      any Simulation.run_phase(_, _, times) returned judged {
        judged == outcome and times == timing.phases.get(done)?.times
      }
    }

    outcomes.push(simulation.run_phase(phase.demand.events, phase.times))
  }

  Run { outcomes, traffic: simulation.traffic }
}

// Whether a phase that's called settled either had the lifetime that it needs, or stayed right for
// that long.
spec fn has_lasted(outcome: Outcome, timing: Timing, phase: Size) -> Bool {
  needed = timing.phases.get(phase)?.demand.needed_lifetime else return false
  if outcome.verdict is :settled(after) {
    timing.lifetimes.in_use >= needed or outcome.end - (outcome.start + after) >= needed
  }
}

// Whether each phase starts as the one before it ends, from power on until `end`.
spec fn is_unbroken(outcomes: [Outcome], end: Int) -> Bool {
  (outcomes.first()?.start else 0) == 0
    and (outcomes.last()?.end else 0) == end
    and every i in 1..outcomes.size { outcomes[i].start == outcomes[i - 1].end }
}

fn Simulation.new(layout: Layout, timing: Timing, seed: u64, is_traced: Bool) -> Simulation {
  count = layout.members.size
  Simulation {
    interval: layout.interval,
    is_traced,
    hall: Hall(layout),
    network: Network(layout.members.map(member => member.rank), timing.lifetimes.in_use),
    rng: random.new(seed),
    courses: List.filled(count, none),
    reviews: List.filled(count, none),
  }
}

// Devices don't announce in step with one another.
fn Simulation.start_announcing(edit self) {
  for id in 0..@courses.size { @schedule(@rng.below(@interval), :announce(id)) }
}

fn Simulation.run_phase(edit self, events: [Event], times: PhaseTimes) -> Outcome {
  require times.start == @network.now

  spec end = times.end
  claim result.start == old @network.now and result.end == end and end == @network.now
  claim @hall.is_right(result.right_routes)

  // The courses that are reported are the devices' real ones, in the phase's last millisecond.
  claim result.courses
    == if end > result.start { @network.past[end - 1] } else { courses_at(@network.stations, end) }

  // A phase is only called settled or right if every device was, from the time given until its end.
  claim if result.verdict is :settled(after) | :unconfirmed(after, _) {
    0 <= after
      and (after == 0 or (result.start + after <= times.deadline and result.start + after < end))
      and result.courses == courses_of(result.right_routes)
      and every time in result.start + after..end {
        @network.past[time] == courses_of(result.right_routes)
      }
  }

  claim if result.verdict is :settled(after) {
    end - (result.start + after) >= times.time_to_confirm
  }

  // No other verdict excuses a device that's wrong after the deadline, however long ago that
  // passed.
  claim if result.verdict != :unstable {
    every time in max(result.start, times.deadline)..end {
      @network.past[time] == courses_of(result.right_routes)
    }
  }

  start = times.start
  @apply(events)
  for id in 0..@courses.size {
    // The events may have changed any device's choice, so each is watched afresh from here.
    invariant every seen in 0..id {
      @is_watching(seen) and @courses[seen] == @network.stations[seen].course_at(start)
    }

    @observe(id)
  }

  @run_until(times.end)

  right_routes = @hall.right_routes()
  last_switch: Millis? = if @last_switch >= start { @last_switch } else { none }
  verdict = judge(@courses, courses_of(right_routes), last_switch, times)
  switches = replace(edit @switches, [])
  Outcome { start, end: times.end, events, switches, courses: @courses, right_routes, verdict }
}

// Applies the events of one moment.
fn Simulation.apply(edit self, events: [Event]) {
  claim @network.now == old @network.now

  for event in events {
    @hall.apply(event.change)
    match event.change {
      :crash(id) => @network.crash(id)
      :restart(id) => @network.restart(id)
      :rank(_, _) => {}
      :cut(_) | :mend(_) | :split(_) | :heal | :loss(_) | :repeat(_) | :delay(_) | :late(_) => {}
    }
  }

  // Ranks come last, so that one that's replaced at the same moment leaves no mark on its device.
  for id, rank in @hall.ranks {
    invariant every other, station in @network.stations { station.is_up == @hall.is_up[other] }

    // This is what restores the claim that devices have the hall's ranks.
    invariant every done in 0..id {
      @network.stations[done].device.clock.rank == @hall.ranks[done]
    }

    @network.set_rank(id, rank)
  }
}

// Tasks that are due at `end` itself are left for the next phase.
fn Simulation.run_until(edit self, end: Millis) {
  proved require @is_watching_all()
  claim old @network.now <= @network.now == end and identical(@hall, old @hall)
  claim @last_switch == old @last_switch or old @network.now <= @last_switch < end
  claim if end == old @network.now {
    @courses == old @courses and identical(@network.stations, old @network.stations)
  }

  while @tasks.peek() is some(next) and next.at < end {
    invariant @is_watching_all()
    invariant @last_switch == old @last_switch or old @network.now <= @last_switch < end
    invariant @network.now >= old @network.now

    task = @tasks.pop(is_sooner) else panic("a task was just seen")
    @network.advance_to(task.at)
    match task.action {
      :announce(id) => @announce(id)
      :arrive(ticket, from, to) => @arrive(ticket, from, to)
      :review(id) => @observe(id)
    }
  }

  @network.advance_to(end)
}

fn Simulation.schedule(edit self, at: Millis, action: Action) {
  claim identical(self, Simulation { ..old self, tasks: @tasks, next_serial: @next_serial })
  claim every task in (old @tasks).items() { @tasks.items().has(task) }
  claim @tasks.items().has(Task { at, serial: old @next_serial, action })

  @tasks.push(Task { at, serial: @next_serial, action }, is_sooner)
  @next_serial += 1
}

// Whether all that has happened since `before` is that messages were sent and tasks were added.
spec fn Simulation.has_only_sent(self, before: Simulation) -> Bool {
  identical(@hall, before.hall)
    and identical(@network.stations, before.network.stations)
    and @network.now == before.network.now
    and @courses == before.courses
    and @last_switch == before.last_switch
    and every task in before.tasks.items() { @tasks.items().has(task) }
}

fn Simulation.announce(edit self, id: Id) {
  claim @has_only_sent(old self)

  @schedule(@network.now + @interval, :announce(id))
  if not @network.stations[id].is_up { return }
  for neighbor in copy @hall.neighbors[id] { @transmit(id, neighbor) }
}

fn Simulation.transmit(edit self, from: Id, to: Id) {
  claim @has_only_sent(old self)

  @traffic.sent += 1
  if @hall.is_cut(from, to) or @rng.chance(@hall.conditions.loss) {
    @traffic.lost += 1
    return
  }

  @launch(from, to)
  if @rng.chance(@hall.conditions.repeat) {
    @traffic.repeated += 1
    @launch(from, to)
  }
}

// Each copy of a message draws its own delay, so messages overtake one another.
fn Simulation.launch(edit self, from: Id, to: Id) {
  claim @has_only_sent(old self)

  conditions = @hall.conditions
  var delay = @rng.between(conditions.delay.least, conditions.delay.most)
  if @rng.chance(conditions.late.chance) {
    @traffic.late += 1
    delay += @rng.between(0, conditions.late.most)
  }

  @schedule(@network.now + delay, :arrive(@network.send(from, to), from, to))
}

// A message outlives its sender, and can even outlast a split.
fn Simulation.arrive(edit self, ticket: Ticket, from: Id, to: Id) {
  claim (Network.deliver called)
    == (from != to and not @hall.cut.has(Link.between(from, to)) and @hall.is_up[to])
  claim if (old self).is_watching_all() { @is_watching_all() }

  if @hall.is_cut(from, to) or not @network.stations[to].is_up {
    @traffic.lost += 1
    @network.lose(ticket)
  } else {
    recipient = @network.deliver(ticket)
    @observe(recipient)
  }
}

// Notes a device's course, and arranges to look again when its best offer expires.
fn Simulation.observe(edit self, id: Id) {
  claim identical(@network, old @network) and identical(@hall, old @hall)
  claim @last_switch == old @last_switch or @last_switch == @network.now
  claim @courses == (old @courses).with_item_at(id, @network.stations[id].course_at(@network.now))
  claim @is_watching(id)
  claim every other in 0..@courses.size {
    if (old self).is_watching(other) { @is_watching(other) }
  }

  now = @network.now
  course = course_of(@network.choice(id))
  if course != @courses[id] {
    @courses[id] = course
    @last_switch = now
    if @is_traced { @switches.push(Switch { at: now, device: id, course }) }
  }

  expires = @network.best_offer_expires(id) else return
  if @reviews[id] is some(due) and now < due <= expires { return }
  @schedule(expires, :review(id))
  @reviews[id] = expires
}
