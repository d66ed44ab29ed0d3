// The order and the trace of a run, and what the network does to its messages.
import ./helpers { layout_of, references, run_ring, run_text }
import ./samples { pair, ring_of_four }

test "a seed repeats its run, and another seed gives another" {
  lines = "loss 20%; at 9s crash desk"
  expect run_ring(lines, 1) == run_ring(lines, 1)
  expect run_ring(lines, 1) != run_ring(lines, 2)
}

test "a run doesn't depend on the order of the devices and links, or on being traced" (seed: u64) {
  trouble = "loss 20%; at 9s crash desk; end 12s"
  var traced = run_ring(trouble, seed)
  expect run_text("{ring_of_four.lines().reversed().join("; ")}; {trouble}", seed, is_traced: true)
    == traced

  layout = layout_of("{ring_of_four}; {trouble}")
  for edit outcome in traced.outcomes { outcome.switches = [] }
  expect run(layout, Timing.of(layout), seed) == traced
}

test "changes at one time apply in the order that they're written" {
  expect references(run_ring("at 5s crash desk; at 5s restart desk").outcomes[1]) == [0, 0, 0, 0]
  expect references(run_ring("at 5s restart desk; at 5s crash desk").outcomes[1]) == [none, 3, 3, 3]
}

// Runs a phase from now on, for a test that has no use for its verdict.
fn Simulation.play(edit self, events: [Event], until: Millis) -> Outcome {
  times = PhaseTimes { start: @network.now, end: until, deadline: until, time_to_confirm: 0 }
  @run_phase(events, times)
}

// Looks at the devices themselves in every millisecond, with no help from reviews.
test "the trace and the verdict agree with watching every device all the time" (seed: u64) {
  set_time_limit(120s)
  layout = layout_of("""
    {ring_of_four}; interval 10ms; lifetime {20 + seed % 200}ms; delay 0ms 15ms; loss 20%; late 20% 300ms
    at 150ms cut desk left; at 300ms crash desk; at 310ms restart far
    at 600ms restart desk; at 900ms rank desk 2; at 950ms rank desk 7; at 1200ms rank left 0
    end 1300ms
    """)
  timing = Timing.of(layout)
  var simulation = Simulation(layout, timing, seed, is_traced: false)
  simulation.start_announcing()
  var traced: List<Course?> = List.filled(4, none)
  for outcome in run(layout, timing, seed, is_traced: true).outcomes {
    for now in outcome.start..outcome.end {
      _ = simulation.play(outcome.events.filter(event => event.at == now), until: now + 1)
      chosen: List<Course?> = simulation.network.stations.map(station => {
        if station.is_up { course_of(station.device.choice(now - station.started)) } else { none }
      })

      for switch in outcome.switches {
        if switch.at == now { traced[switch.device] = switch.course }
      }

      expect traced == chosen
      if outcome.verdict is :settled(after) | :unconfirmed(after, _)
          and now >= outcome.start + after {
        expect chosen == courses_of(outcome.right_routes)
      }
    }

    expect outcome.courses == traced
  }
}

// What becomes of messages.

fn Simulation.apply_lines(edit self, lines: Str) { @apply(layout_of("{pair}; {lines}").events) }

// The desk and the amp, which send nothing unless a test has them do so.
fn quiet_pair(lines: Str, seed: u64 = 1) -> Simulation {
  layout = layout_of(pair)
  var simulation = Simulation(layout, Timing.of(layout), seed, is_traced: true)
  simulation.apply_lines(lines)
  simulation
}

// When each of a device's messages that are on their way is due.
fn Simulation.arrivals_from(self, sender: Id) -> List<Millis> {
  @tasks.unordered()
    .filter(task => task.action is :arrive(_, from, _) and from == sender)
    .map(task => task.at)
}

// When the amp got the newest message that it has had from the desk, on the amp's own timer.
fn Simulation.heard_at(self) -> Millis? { @network.stations[1].device.sightings.get(0)?.received }

// The desk announces once, at 0ms, and that takes 30ms. Changes come at 0ms, 10ms and 20ms.
fn fate(at_first: Str, soon: Str, later: Str) -> Text {
  var simulation = quiet_pair("delay 30ms 30ms; {at_first}")
  simulation.announce(0)
  simulation.run_until(10)
  simulation.apply_lines(soon)
  simulation.run_until(20)
  simulation.apply_lines(later)
  simulation.run_until(90)
  heard = if simulation.heard_at() is some(time) { "heard at {time}" } else { "not heard" }
  "{simulation.traffic.sent} sent, {simulation.traffic.lost} lost, {heard}"
}

test fate {
  "", "", ""                            => "1 sent, 0 lost, heard at 30"
  "cut desk amp", "mend desk amp", ""   => "1 sent, 1 lost, not heard"
  "split desk", "heal", ""              => "1 sent, 1 lost, not heard"
  "", "cut desk amp", ""                => "1 sent, 1 lost, not heard"
  "", "split amp", ""                   => "1 sent, 1 lost, not heard"
  "", "cut desk amp", "mend desk amp"   => "1 sent, 0 lost, heard at 30"
  "", "split amp", "heal"               => "1 sent, 0 lost, heard at 30"
  "", "crash desk", ""                  => "1 sent, 0 lost, heard at 30"
  "", "restart desk", ""                => "1 sent, 0 lost, heard at 30"
  "crash desk", "restart desk", ""      => "0 sent, 0 lost, not heard"
  "", "crash amp", ""                   => "1 sent, 1 lost, not heard"
  "crash amp", "", "restart amp"        => "1 sent, 0 lost, heard at 10"
  "loss 100%", "loss 0%", ""            => "1 sent, 1 lost, not heard"
  "", "loss 100%", "delay 1ms 1ms"      => "1 sent, 0 lost, heard at 30"
  "delay 10ms 10ms", "cut desk amp", "" => "1 sent, 1 lost, not heard"
  "repeat 100%", "cut desk amp", ""     => "1 sent, 2 lost, not heard"
  "repeat 100%; loss 100%", "", ""      => "1 sent, 1 lost, not heard"
}

// Every time that a message took to be heard, in 300 tries.
fn delays(lines: Str) -> List<Millis> {
  var seen = Set<Millis>()
  for seed in 0..300 {
    var simulation = quiet_pair(lines, u64(seed))
    simulation.transmit(0, 1)
    simulation.run_until(1000)
    seen.add(simulation.heard_at() else panic("nothing is lost"))
  }

  seen.keys().sorted()
}

test delays {
  ""                               => [1, 2, 3, 4, 5]
  "delay 0ms 0ms"                  => [0]
  "delay 10ms 12ms"                => [10, 11, 12]
  "delay 10ms 12ms; late 0% 4ms"   => [10, 11, 12]
  "delay 10ms 10ms; late 100% 4ms" => [10, 11, 12, 13, 14]
  "delay 10ms 12ms; late 50% 4ms"  => [10, 11, 12, 13, 14, 15, 16]
}

test "the messages that are counted as late are the ones that are held up" {
  var simulation = quiet_pair("delay 1ms 1ms; late 25% 100h")
  for _ in 0..1000 { simulation.transmit(0, 1) }
  expect simulation.arrivals_from(0).count(at => at > 1) == simulation.traffic.late
  expect 200 < simulation.traffic.late < 300
}

test "a repeated message travels twice, and the earlier copy is the one that's heard" (seed: u64) {
  var simulation = quiet_pair("repeat 100%; delay 0ms 1000h", seed)
  simulation.transmit(0, 1)
  arrivals = simulation.arrivals_from(0)
  expect arrivals.size == 2 and arrivals[0] != arrivals[1]
  simulation.run_until(arrivals.sum() + 1)
  expect simulation.heard_at() == arrivals.min()
}

test "messages are lost, repeated and held up about as often as was asked" {
  traffic = run_ring("loss 20%; repeat 50%; late 25% 10ms; end 125s").traffic
  expect traffic.sent == 10_000
  expect 1800 < traffic.lost < 2200
    and 3750 < traffic.repeated < 4250
    and 2750 < traffic.late < 3250
}

test "a dead clock's stragglers never bring it back" {
  result = run_ring("lifetime 3s; repeat 50%; late 30% 20s; at 10s crash desk; end 40s")
  expect result.traffic.late > 100 and result.is_success()
  expect result.outcomes[1].switches.all(
    switch => switch.at < 13_000 or switch.course?.reference == 3
  )
}

test "a dead clock's stragglers do arrive, long after it has expired, and change nothing" {
  layout = layout_of("{ring_of_four}; lifetime 3s; repeat 50%; late 30% 20s; at 10s crash desk")
  var simulation = Simulation(layout, Timing.of(layout), 1, is_traced: true)
  simulation.start_announcing()
  phases = layout.phases()
  _ = simulation.play(phases[0].events, until: 10_000)
  expect references(simulation.play(phases[1].events, until: 13_000)) == [none, 3, 3, 3]

  stragglers = simulation.arrivals_from(0)
  expect stragglers.size > 20 and stragglers.any(at => at > 25_000)
  expect simulation.play([], until: 40_000).switches.is_empty()
  expect simulation.arrivals_from(0).is_empty()
}

test "a dead clock takes control through a message that outlived it, until that expires" {
  text = "{pair}; delay 1s 1s; lifetime 5s; at 1500ms crash desk"
  outcome = run_text(text, is_traced: true).outcomes[1]
  expect outcome.switches.map(switch => (switch.device, switch.course?.reference))
    == [(0, none), (1, 0), (1, 1)]
  expect 2000 <= outcome.switches[1].at < 2200 and outcome.switches[2].at < 6500
}
