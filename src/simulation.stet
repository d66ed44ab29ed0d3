// Runs a layout: announces on schedule, mistreats messages at random, and watches what devices
// choose.
import random
import ./hall { Hall }
import ./layout { Change, Event, Layout }
import ./network { Network, Ticket }
import ./offers { Id, Millis, Route }
import ./timing { Timing }

pub type Verdict =
  | settled(after: Millis)  // Every device was right from then until the phase ended.
  | unfinished              // The phase ended before the devices had had their time to settle.
  | unstable                // Some device was wrong even after that time.

// A device took a new route, or went down.
pub data Switch { at: Millis, device: Id, route: Route? }

// How one phase went. `routes` is what each device had chosen by its end.
pub data Outcome {
  start: Millis,
  end: Millis,
  events: List<Event>,
  switches: List<Switch>,  // Empty unless the run was traced.
  routes: List<Route?>,
  right_routes: List<Route?>,
  verdict: Verdict,
}

pub data Traffic { sent: Int = 0, lost: Int = 0, repeated: Int = 0, late: Int = 0 }
pub data Run { outcomes: List<Outcome>, traffic: Traffic }

// A phase that's cut short by later events is no failure, but the run has to end settled.
pub fn Run.is_success(self) -> Bool {
  @outcomes.all(outcome => outcome.verdict is not :unstable)
    and @outcomes.last()?.verdict is some(:settled(_))
}

type Action =
  | announce(Id)
  | arrive(ticket: Ticket, from: Id, to: Id)
  | review(Id)  // The device's choice may have expired.

// `serial` keeps the order of tasks that are due at one time.
data Task { at: Millis, serial: Int, action: Action }

fn is_sooner(a: Task, b: Task) -> Bool { (a.at, a.serial) < (b.at, b.serial) }

type Simulation {
  interval: Millis,
  is_traced: Bool,
  hall: Hall,
  network: Network,
  rng: random.Rng,
  routes: List<Route?>,    // Each device's choice, as last observed.
  reviews: List<Millis?>,  // When each device's next review is due.
  tasks: Heap<Task> = Heap(),
  next_serial: Int = 0,
  traffic: Traffic = Traffic {},
  switches: List<Switch> = [],
  last_switch: Millis = 0,
}

pub fn run(layout: Layout, timing: Timing, seed: u64, is_traced: Bool = false) -> Run {
  var simulation = Simulation(layout, timing, seed, is_traced)
  simulation.start_announcing()

  phases = layout.phases()
  var outcomes = List<Outcome>()
  for index, phase in phases {
    end = phases.get(index + 1)?.start else timing.end
    outcomes.push(simulation.run_phase(phase.events, end, timing.time_to_settle))
  }

  Run { outcomes, traffic: simulation.traffic }
}

fn Simulation.new(layout: Layout, timing: Timing, seed: u64, is_traced: Bool) -> Simulation {
  count = layout.members.size
  Simulation {
    interval: layout.interval,
    is_traced,
    hall: Hall(layout),
    network: Network(layout.members.map(member => member.rank), timing.lifetime),
    rng: random.new(seed),
    routes: List.filled(count, none),
    reviews: List.filled(count, none),
  }
}

// Devices don't announce in step with one another.
fn Simulation.start_announcing(edit self) {
  for id in 0..@routes.size { @schedule(@rng.below(@interval), :announce(id)) }
}

fn Simulation.run_phase(
  edit self,
  events: [Event],
  end: Millis,
  time_to_settle: Millis,
) -> Outcome {
  start = @network.now
  @last_switch = start
  for event in events { @apply(event.change) }
  for id in 0..@routes.size { @observe(id) }
  @run_until(end)

  right_routes = @hall.right_routes()
  verdict = judge(@routes, right_routes, @last_switch - start, end - start, time_to_settle)
  switches = replace(edit @switches, [])
  Outcome { start, end, events, switches, routes: @routes, right_routes, verdict }
}

// Each device has just one right route, so a switch means that it was wrong before or is wrong now.
fn judge(
  routes: [Route?],
  right_routes: [Route?],
  last_switch: Millis,
  length: Millis,
  time_to_settle: Millis,
) -> Verdict {
  claim (result is :settled(_)) == (routes == right_routes and last_switch <= time_to_settle)

  if last_switch > time_to_settle { return :unstable }
  if routes == right_routes { return :settled(last_switch) }
  if length <= time_to_settle { :unfinished } else { :unstable }
}

fn Simulation.apply(edit self, change: Change) {
  @hall.apply(change)
  match change {
    :crash(id) => @network.crash(id)
    :restart(id) => @network.restart(id)
    :cut(_) | :mend(_) | :split(_) | :heal | :loss(_) | :repeat(_) | :delay(_) | :late(_) => {}
  }
}

// Tasks that are due at `end` itself are left for the next phase.
fn Simulation.run_until(edit self, end: Millis) {
  while @tasks.peek() is some(next) and next.at < end {
    task = @tasks.pop(is_sooner) else panic("a task was just seen")
    @network.advance_to(task.at)
    match task.action {
      :announce(id) => @announce(id)
      :arrive(ticket, from, to) => @arrive(ticket, from, to)
      :review(id) => @observe(id)
    }
  }

  @network.advance_to(end)
}

fn Simulation.schedule(edit self, at: Millis, action: Action) {
  @tasks.push(Task { at, serial: @next_serial, action }, is_sooner)
  @next_serial += 1
}

fn Simulation.announce(edit self, id: Id) {
  @schedule(@network.now + @interval, :announce(id))
  if not @network.stations[id].is_up { return }
  for neighbor in copy @hall.neighbors[id] { @transmit(id, neighbor) }
}

fn Simulation.transmit(edit self, from: Id, to: Id) {
  @traffic.sent += 1
  if @hall.is_cut(from, to) or @rng.chance(@hall.conditions.loss) {
    @traffic.lost += 1
    return
  }

  @launch(from, to)
  if @rng.chance(@hall.conditions.repeat) {
    @traffic.repeated += 1
    @launch(from, to)
  }
}

// Each copy of a message draws its own delay, so messages overtake one another.
fn Simulation.launch(edit self, from: Id, to: Id) {
  conditions = @hall.conditions
  var delay = @rng.between(conditions.delay.least, conditions.delay.most)
  if @rng.chance(conditions.late.chance) {
    @traffic.late += 1
    delay += @rng.between(0, conditions.late.most)
  }

  @schedule(@network.now + delay, :arrive(@network.send(from, to), from, to))
}

// A message outlives its sender, and can even outlast a split.
fn Simulation.arrive(edit self, ticket: Ticket, from: Id, to: Id) {
  if @hall.is_cut(from, to) or not @network.stations[to].is_up {
    @traffic.lost += 1
    @network.lose(ticket)
  } else {
    @network.deliver(ticket)
    @observe(to)
  }
}

// Notes a device's choice, and arranges to look again when that choice expires. Only a message, an
// event or an expiry can change a choice, so no switch goes unseen.
fn Simulation.observe(edit self, id: Id) {
  now = @network.now
  route = @network.choice(id)
  if route != @routes[id] {
    @routes[id] = route
    @last_switch = now
    if @is_traced { @switches.push(Switch { at: now, device: id, route }) }
  }

  expires = @network.choice_expires(id) else return
  if @reviews[id] is some(due) and now < due <= expires { return }
  @reviews[id] = expires
  @schedule(expires, :review(id))
}
