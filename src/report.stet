// Words a run or a survey for the technician.
import time
import unicode
import ./course { Course, course_of }
import ./faults { Fault }
import ./layout { Layout, Member }
import ./offers { Id, Millis }
import ./simulation { Outcome, Run }
import ./survey { Survey, Trial }
import ./timing { Lifetimes, Timing }
import ./verdict { Verdict }

const max_devices_named = 5

pub fn describe(layout: Layout, timing: Timing, seed: u64, run: Run) -> Text uses nothing {
  spec verdict = conclusion(run, timing.lifetimes)
  claim result.ends_with("\n{verdict} The run ended at {format_time(timing.end)}.\n")

  var text = introduction(layout, timing.lifetimes, seed)
  for outcome in run.outcomes { text.add("\n{describe_phase(outcome, layout.members)}") }

  traffic = run.traffic
  text.add("\nMessages: {traffic.sent.with_commas()} sent, {traffic.lost.with_commas()} lost, ")
  text.add("{traffic.repeated.with_commas()} repeated, {traffic.late.with_commas()} late.\n")
  text + "{conclusion(run, timing.lifetimes)} The run ended at {format_time(timing.end)}.\n"
}

fn conclusion(run: Run, lifetimes: Lifetimes) -> Text {
  claim (result == "FAILED.") == not run.is_success()
  claim (result == "Passed.")
    == (run.is_success()
      and lifetimes.in_use >= lifetimes.advised
      and every outcome in run.outcomes { outcome.verdict != :unfinished })

  var caveats = List<Text>()
  unfinished = run.outcomes.count(outcome => outcome.verdict is :unfinished)
  if unfinished > 0 {
    phases = run.outcomes.size.with_noun("phase", "phases")
    verb = if unfinished == 1 { "was" } else { "were" }
    caveats.push("{unfinished.with_commas()} of {phases} {verb} still settling")
  }

  passed_or_failed(run.is_success(), caveats, lifetimes)
}

// A pass gives its `caveats`, and then any about the lifetime.
fn passed_or_failed(is_success: Bool, take caveats: List<Text>, lifetimes: Lifetimes) -> Text {
  if not is_success { return "FAILED." }
  if lifetimes.may_be_too_short() { caveats.push("the lifetime may be too short") }
  if caveats.is_empty() { "Passed." } else { "Passed, but {caveats.join(", and ")}." }
}

fn introduction(layout: Layout, lifetimes: Lifetimes, seed: u64) -> Text {
  devices = layout.members.size.with_noun("device", "devices")
  links = layout.links.size.with_noun("link", "links")
  var text = "{devices} and {links}, with seed {seed}.\n"
  text.add("Devices announce every {format_time(layout.interval)}, ")
  text.add("and an announcement lasts {format_time(lifetimes.in_use)}.\n")
  if lifetimes.may_be_too_short() {
    advised = format_time(lifetimes.advised)
    text.add("That may be too short for this layout. A lifetime of {advised} is advised.\n")
  }

  text
}

fn describe_phase(outcome: Outcome, members: [Member]) -> Text {
  var causes = outcome.events.map(event => event.words)
  if outcome.start == 0 { causes.insert(0, "power on") }
  var text = "At {format_time(outcome.start)}: {causes.join(", ")}\n"
  for switch in outcome.switches {
    name = members[switch.device].name
    text.add("  {format_time(switch.at)}: {name} {describe_course(switch.course, members)}\n")
  }

  end = format_time(outcome.end)
  text.add(match outcome.verdict {
    :settled(after) => "  Settled after {format_time(after)}.\n"
    :unconfirmed(after, needed) => "  Right after {format_time(after)}, "
      + "but not yet for the {format_time(needed)} that it takes to count as settled.\n"
    :unfinished => "  Still settling at {end}.\n"
    :unstable => "  NOT STABLE: devices were wrong after they'd had time to settle. At {end}:\n"
  })

  for line in course_table(outcome, members).lines() { text.add("  {line.trim_end()}\n") }
  text
}

// Lists each segment from its rightful reference outward, and then the devices that are down.
fn course_table(outcome: Outcome, members: [Member]) -> Text {
  ids = List.filled_by(members.size, id => Id(id))
  order = ids.sorted_by(id => match outcome.right_routes[id] {
    some(right) => (false, right.clock.rank, right.clock.id, right.links)
    none => (true, 0, 0, 0)
  })

  var rows: List<List<Text>> = [["device", "reference", "via", "links", ""]]
  for id in order {
    (chosen, right) = (outcome.courses[id], course_of(outcome.right_routes[id]))
    remark = if chosen == right { "" } else { "(expected: {describe_course(right, members)})" }
    rows.push(match chosen {
      some(course) => {
        via = if course.links == 0 { "-" } else { members[course.via].name }
        [members[id].name, members[course.reference].name, via, "{course.links}", remark]
      }
      none => [members[id].name, "(down)", "-", "-", remark]
    })
  }

  unicode.format_table(rows, [:left, :left, :left, :right, :left])
}

fn describe_course(chosen: Course?, members: [Member]) -> Text {
  course = chosen else return "is down"
  if course.links == 0 { return "uses its own clock" }
  distance = course.links.with_noun("link", "links")
  "follows {members[course.reference].name} via {members[course.via].name}, {distance} away"
}

pub fn describe_survey(layout: Layout, seed: u64, survey: Survey) -> Text uses nothing {
  claim result.ends_with("\n{survey_conclusion(survey)}\n")

  schedule = survey.schedule
  var text = introduction(layout, schedule.lifetimes, seed)
  if layout.events.any(event => event.at > 0) { text.add("Events after 0s are left out.\n") }
  text.add("Each trial has its fault at {format_time(schedule.fault_at)}, ")
  text.add("its repair at {format_time(schedule.repair_at)} ")
  text.add("and its end at {format_time(schedule.end)}.\n")
  text.add(match survey.power_on {
    :settled(after) => "Power on: settled after {format_time(after)}.\n"
    else => "Power on: NOT STABLE.\n"
  })

  if survey.starts_in_pieces() {
    count = survey.best_clocks.size.with_commas()
    references = list_devices(survey.best_clocks.map(clock => clock.id), layout.members)
    text.add("The hall starts in {count} segments, with these references: {references}.\n")
  }

  text.add("\n")
  for line in trial_table(survey.trials, layout.members).lines() { text.add("  {line}\n") }
  text + "\n{survey_conclusion(survey)}\n"
}

fn survey_conclusion(survey: Survey) -> Text {
  claim result.starts_with(if survey.is_success() { "Passed" } else { "FAILED." })
  claim result.starts_with("Passed.")
    == (survey.is_success()
      and survey.best_clocks.size <= 1
      and survey.schedule.lifetimes.in_use >= survey.schedule.lifetimes.advised)

  var caveats = List<Text>()
  if survey.starts_in_pieces() {
    caveats.push("the hall starts in {survey.best_clocks.size.with_commas()} segments")
  }

  verdict = passed_or_failed(survey.is_success(), caveats, survey.schedule.lifetimes)
  tried = survey.trials.size.with_commas()
  single_points = survey.trials.count(trial => trial.damage.is_single_point()).with_commas()
  "{verdict} Faults tried: {tried}. Single points of failure: {single_points}."
}

fn trial_table(trials: [Trial], members: [Member]) -> Text {
  var rows: List<List<Text>> = [
    ["fault", "reference", "settled", "switched", "repaired", "switched", "stranded"],
  ]
  for trial in trials {
    rows.push([
      describe_fault(trial.fault, members),
      trial.damage.reference.map(clock => members[clock.id].name) else "-",
      settling_time(trial.to_fault.verdict),
      trial.to_fault.switched.with_commas(),
      settling_time(trial.to_repair.verdict),
      trial.to_repair.switched.with_commas(),
      list_devices(trial.damage.stranded, members),
    ])
  }

  unicode.format_table(rows, [:left, :left, :left, :right, :left, :right, :left])
}

// In a layout's words, so that the trial can be replayed.
fn describe_fault(fault: Fault, members: [Member]) -> Text {
  match fault {
    :crash(id) => "crash {members[id].name}"
    :cut(link) => "cut {members[link.low].name} {members[link.high].name}"
  }
}

// `Schedule.of` makes a trial's phases long enough that each ends either settled or unstable.
fn settling_time(verdict: Verdict) -> Text {
  if verdict is :settled(after) { format_time(after) } else { "NOT STABLE" }
}

fn list_devices(ids: [Id], members: [Member]) -> Text {
  if ids.is_empty() { return "-" }
  names = ids.first_items(max_devices_named).map(id => members[id].name).join(", ")
  others = ids.size - max_devices_named
  if others > 0 { "{names} and {others.with_commas()} more" } else { names }
}

fn format_time(millis: Millis) -> Text { time.format_duration(Duration.from_ms(millis)) }
