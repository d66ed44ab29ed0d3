// Words a run for the technician.
import time
import unicode
import ./layout { Layout, Member }
import ./offers { Id, Millis, Route }
import ./simulation { Outcome, Run }
import ./timing { Timing }

pub fn describe(layout: Layout, timing: Timing, seed: u64, run: Run) -> Text uses nothing {
  claim result.ends_with("\n{conclusion(run)} The run ended at {format_time(timing.end)}.\n")

  var text = introduction(layout, timing, seed)
  for outcome in run.outcomes { text.add("\n{describe_phase(outcome, layout.members)}") }

  traffic = run.traffic
  text.add("\nMessages: {traffic.sent.with_commas()} sent, {traffic.lost.with_commas()} lost, ")
  text.add("{traffic.repeated.with_commas()} repeated, {traffic.late.with_commas()} late.\n")
  text + "{conclusion(run)} The run ended at {format_time(timing.end)}.\n"
}

fn conclusion(run: Run) -> Text {
  claim (result == "FAILED.") == not run.is_success()
  claim (result == "Passed.")
    == (run.is_success() and every outcome in run.outcomes { outcome.verdict != :unfinished })

  if not run.is_success() { return "FAILED." }
  unfinished = run.outcomes.count(outcome => outcome.verdict is :unfinished)
  if unfinished == 0 { return "Passed." }
  phases = run.outcomes.size.with_noun("phase", "phases")
  verb = if unfinished == 1 { "was" } else { "were" }
  "Passed, but {unfinished.with_commas()} of {phases} {verb} still settling."
}

fn introduction(layout: Layout, timing: Timing, seed: u64) -> Text {
  devices = layout.members.size.with_noun("device", "devices")
  links = layout.links.size.with_noun("link", "links")
  var text = "{devices} and {links}, with seed {seed}.\n"
  text.add("Devices announce every {format_time(layout.interval)}, ")
  text.add("and an announcement lasts {format_time(timing.lifetime)}.\n")
  if timing.lifetime < timing.advised_lifetime {
    advised = format_time(timing.advised_lifetime)
    text.add("That may be too short for this layout. A lifetime of {advised} is advised.\n")
  }

  text
}

fn describe_phase(outcome: Outcome, members: [Member]) -> Text {
  var causes = outcome.events.map(event => event.words)
  if outcome.start == 0 { causes.insert(0, "power on") }
  var text = "At {format_time(outcome.start)}: {causes.join(", ")}\n"
  for switch in outcome.switches {
    name = members[switch.device].name
    text.add("  {format_time(switch.at)}: {name} {describe_route(switch.route, members)}\n")
  }

  end = format_time(outcome.end)
  text.add(match outcome.verdict {
    :settled(after) => "  Settled after {format_time(after)}.\n"
    :unconfirmed(after, needed) => "  Right after {format_time(after)}, "
      + "but not yet for the {format_time(needed)} that it takes to count as settled.\n"
    :unfinished => "  Still settling at {end}.\n"
    :unstable => "  NOT STABLE: devices were wrong after they'd had time to settle. At {end}:\n"
  })

  for line in route_table(outcome, members).lines() { text.add("  {line.trim_end()}\n") }
  text
}

// Lists each segment from its rightful reference outward, and then the devices that are down.
fn route_table(outcome: Outcome, members: [Member]) -> Text {
  ids = List.filled_by(members.size, id => Id(id))
  order = ids.sorted_by(id => match outcome.right_routes[id] {
    some(right) => (false, right.clock.rank, right.clock.id, right.links)
    none => (true, 0, 0, 0)
  })

  var rows: List<List<Text>> = [["device", "reference", "via", "links", ""]]
  for id in order {
    (chosen, right) = (outcome.routes[id], outcome.right_routes[id])
    remark = if chosen == right { "" } else { "(expected: {describe_route(right, members)})" }
    rows.push(match chosen {
      some(route) => {
        via = if route.links == 0 { "-" } else { members[route.via].name }
        [members[id].name, members[route.clock.id].name, via, "{route.links}", remark]
      }
      none => [members[id].name, "(down)", "-", "-", remark]
    })
  }

  unicode.format_table(rows, [:left, :left, :left, :right, :left])
}

fn describe_route(chosen: Route?, members: [Member]) -> Text {
  route = chosen else return "is down"
  if route.links == 0 { return "uses its own clock" }
  distance = route.links.with_noun("link", "links")
  "follows {members[route.clock.id].name} via {members[route.via].name}, {distance} away"
}

fn format_time(millis: Millis) -> Text { time.format_duration(Duration.from_ms(millis)) }
