// What `--survey` prints.
import random
import server/scenarios { CommandResult, run_command }
import ./faults { Damage }
import ./helpers { layout_of }
import ./main { refused, with_tool }
import ./model { draw_model }
import ./offers { Clock }
import ./report { describe_survey }
import ./samples { chain, gps_chain }
import ./survey { Response, Schedule, Survey, Trial }
import ./timing { Lifetimes }

const ring_of_six = """
  device gps id 9 rank 1
  device desk id 2 rank 2
  device amp-a id 3 rank 5
  device amp-b id 4 rank 5
  device amp-c id 5 rank 5
  device amp-d id 6 rank 5
  link gps desk
  link desk amp-a
  link amp-a amp-b
  link amp-b amp-c
  link amp-c amp-d
  link amp-d gps
  """

// For surveys that are made up, and never run.
const schedule = Schedule {
  lifetimes: Lifetimes { in_use: 1, advised: 1 },
  fault_at: 3,
  repair_at: 6,
  end: 9,
}

// The table of faults.

test "a survey of the sample hall finds its four single points of failure" with scenarios {
  expected = """
    6 devices and 6 links, with seed 1.
    Devices announce every 100ms, and an announcement lasts 2.55s.
    Events after 0s are left out.
    Each trial has its fault at 7.65s, its repair at 15.3s and its end at 22.95s.
    Power on: settled after 359ms.

      fault                   reference  settled  switched  repaired  switched  stranded
      cut master desk         desk       2.469s          5  261ms            5  master
      crash master            desk       2.469s          5  259ms            5  -
      crash desk              stagebox   2.45s           4  2.758s           4  master
      crash stagebox          master     2.454s          1  2.662s           1  monitors
      cut stagebox monitors   master     2.454s          1  59ms             1  monitors
      crash left-amp          master     2.357s          0  2.643s           0  -
      crash right-amp         master     0s              0  2.556s           0  -
      crash monitors          master     0s              0  2.561s           0  -
      cut desk left-amp       master     2.362s          0  143ms            0  -
      cut desk right-amp      master     2.363s          0  57ms             0  -
      cut stagebox left-amp   master     2.357s          0  40ms             0  -
      cut stagebox right-amp  master     0s              0  0s               0  -

    Passed. Faults tried: 12. Single points of failure: 4.

    """
  with_tool(() => {
    expect run_command("hall --survey") == CommandResult { stdout: expected }
  })
}

test "a survey of a ring allows for its longest way round, and leaves out the end" with scenarios {
  expected = """
    6 devices and 6 links, with seed 7.
    Devices announce every 100ms, and an announcement lasts 1.86s.
    Each trial has its fault at 5.58s, its repair at 11.16s and its end at 16.74s.
    Power on: settled after 232ms.

      fault            reference  settled  switched  repaired  switched  stranded
      crash gps        desk       1.766s          5  172ms            5  -
      crash desk       gps        1.763s          0  2.071s           0  -
      crash amp-a      gps        1.657s          0  1.969s           0  -
      crash amp-b      gps        0s              0  1.872s           0  -
      crash amp-c      gps        0s              0  1.942s           0  -
      crash amp-d      gps        1.759s          0  1.942s           0  -
      cut desk amp-a   gps        1.763s          0  70ms             0  -
      cut desk gps     gps        1.766s          0  169ms            0  -
      cut amp-a amp-b  gps        1.657s          0  68ms             0  -
      cut amp-b amp-c  gps        0s              0  0s               0  -
      cut amp-c amp-d  gps        1.759s          0  42ms             0  -
      cut amp-d gps    gps        1.763s          0  42ms             0  -

    Passed. Faults tried: 12. Single points of failure: 0.

    """
  with_tool(() => {
    expect run_command("- --survey --seed 7", input: "{ring_of_six}\nloss 1%\nend 1s")
      == CommandResult { stdout: expected }
  })
}

test "a survey names five stranded devices at most, in order of id" with scenarios {
  input = """
    device hub id 50 rank 9
    device amp1 id 9 rank 5
    device amp2 id 8 rank 5
    device amp3 id 7 rank 5
    device amp4 id 6 rank 5
    device amp5 id 5 rank 5
    device amp6 id 4 rank 5
    device clock id 20 rank 1
    link hub amp1
    link hub amp2
    link hub amp3
    link hub amp4
    link hub amp5
    link hub amp6
    link hub clock
    """
  expected = """
    8 devices and 7 links, with seed 1.
    Devices announce every 100ms, and an announcement lasts 330ms.
    Each trial has its fault at 990ms, its repair at 1.98s and its end at 2.97s.
    Power on: settled after 143ms.

      fault          reference  settled  switched  repaired  switched  stranded
      cut clock hub  amp6       242ms           7  63ms             7  clock
      crash clock    amp6       242ms           7  163ms            7  -
      crash hub      clock      240ms           6  463ms            6  amp6, amp5, amp4, amp3, amp2 and 1 more
      cut amp6 hub   clock      237ms           1  63ms             1  amp6
      cut amp5 hub   clock      239ms           1  61ms             1  amp5
      cut amp4 hub   clock      238ms           1  59ms             1  amp4
      cut amp3 hub   clock      237ms           1  62ms             1  amp3
      cut amp2 hub   clock      240ms           1  60ms             1  amp2
      cut amp1 hub   clock      239ms           1  62ms             1  amp1
      crash amp6     clock      0s              0  360ms            0  -
      crash amp5     clock      0s              0  361ms            0  -
      crash amp4     clock      0s              0  362ms            0  -
      crash amp3     clock      0s              0  362ms            0  -
      crash amp2     clock      0s              0  363ms            0  -
      crash amp1     clock      0s              0  362ms            0  -

    Passed. Faults tried: 15. Single points of failure: 8.

    """
  with_tool(() => {
    expect run_command("- --survey", input: input) == CommandResult { stdout: expected }
  })
}

test "a survey with no faults still has its headings" with scenarios {
  input = """
    device a id 1 rank 1
    crash a
    at 5s restart a
    """
  expected = """
    1 device and 0 links, with seed 1.
    Devices announce every 100ms, and an announcement lasts 100ms.
    Events after 0s are left out.
    Each trial has its fault at 300ms, its repair at 600ms and its end at 900ms.
    Power on: settled after 0s.

      fault  reference  settled  switched  repaired  switched  stranded

    Passed. Faults tried: 0. Single points of failure: 0.

    """
  with_tool(() => {
    expect run_command("- --survey", input: input) == CommandResult { stdout: expected }
  })
}

// The last row and the last line of a survey of `count` faults, which each strand `count` devices.
fn survey_ending(count: Size) -> Text {
  trial = Trial {
    fault: :crash(0),
    damage: Damage { reference: none, stranded: List.filled(count, 0) },
    to_fault: Response { verdict: :settled(5), switched: count },
    to_repair: Response { verdict: :unstable, switched: count + 1 },
  }

  survey = Survey {
    schedule,
    power_on: :settled(0),
    best_clocks: [],
    trials: List.filled(count, trial),
  }

  report = describe_survey(layout_of("device a id 1 rank 1"), 1, survey)
  report.lines().last_items(3).join(" ").words().list().join(" ")
}

test "a survey's counts have commas, and only a sixth stranded device goes unnamed" {
  expect survey_ending(5)
    == "crash a - 5ms 5 NOT STABLE 6 a, a, a, a, a FAILED. Faults tried: 5. Single points of failure: 5."
  expect survey_ending(1005)
    == "crash a - 5ms 1,005 NOT STABLE 1,006 a, a, a, a, a and 1,000 more "
      + "FAILED. Faults tried: 1,005. Single points of failure: 1,005."
}

// The hall at power on, and its segments.

test "a survey takes the hall as it is at power on, segment by segment" with scenarios {
  input = """
    device a id 1 rank 3
    device b id 2 rank 4
    device c id 3 rank 4
    device d id 4 rank 2
    device spare id 5 rank 0
    device solo id 6 rank 7
    device x id 7 rank 5
    device y id 8 rank 5
    link a b
    link b c
    link c d
    link d a
    link spare a
    link x y
    crash spare
    at 0s cut d a
    lifetime 1s
    """
  expected = """
    8 devices and 6 links, with seed 1.
    Devices announce every 100ms, and an announcement lasts 1s.
    Each trial has its fault at 3s, its repair at 6s and its end at 9s.
    Power on: settled after 257ms.
    The hall starts in 3 segments, with these references: d, x, solo.

      fault       reference  settled  switched  repaired  switched  stranded
      cut c d     a          936ms           3  156ms            3  d
      crash d     a          936ms           3  253ms            3  -
      cut b c     d          932ms           2  156ms            2  a, b
      crash c     a          932ms           2  1.153s           2  d
      crash b     d          830ms           1  1.153s           1  a
      cut a b     d          830ms           1  54ms             1  a
      cut x y     x          905ms           1  11ms             1  y
      crash x     y          905ms           1  108ms            1  -
      crash a     d          0s              0  1.054s           0  -
      crash solo  -          0s              0  0s               0  -
      crash y     x          0s              0  1.009s           0  -

    Passed, but the hall starts in 3 segments. Faults tried: 11. Single points of failure: 6.

    """
  with_tool(() => {
    expect run_command("- --survey", input: input) == CommandResult { stdout: expected }
  })
}

test "a survey uses the ranks at power on" with scenarios {
  input = gps_chain(1, "rank gps 7\nat 5s rank gps 1")
  expected = """
    4 devices and 3 links, with seed 1.
    Devices announce every 100ms, and an announcement lasts 312ms.
    Events after 0s are left out.
    Each trial has its fault at 936ms, its repair at 1.872s and its end at 2.808s.
    Power on: settled after 154ms.

      fault            reference  settled  switched  repaired  switched  stranded
      crash backup     desk       231ms           3  182ms            3  amp
      cut desk backup  backup     231ms           2  182ms            2  gps, desk
      crash desk       backup     226ms           1  482ms            1  gps
      cut gps desk     backup     226ms           1  82ms             1  gps
      cut backup amp   backup     231ms           1  87ms             1  amp
      crash gps        backup     0s              0  382ms            0  -
      crash amp        backup     0s              0  387ms            0  -

    Passed. Faults tried: 7. Single points of failure: 5.

    """
  with_tool(() => {
    expect run_command("- --survey", input: input) == CommandResult { stdout: expected }
  })
}

test "a survey cuts no link when every message is lost" with scenarios {
  input = """
    device a id 1 rank 1
    device b id 2 rank 2
    link a b
    loss 100%
    """
  expected = """
    2 devices and 1 link, with seed 1.
    Devices announce every 100ms, and an announcement lasts 100ms.
    Each trial has its fault at 300ms, its repair at 600ms and its end at 900ms.
    Power on: settled after 0s.
    The hall starts in 2 segments, with these references: a, b.

      fault    reference  settled  switched  repaired  switched  stranded
      crash a  -          0s              0  0s               0  -
      crash b  -          0s              0  0s               0  -

    Passed, but the hall starts in 2 segments. Faults tried: 2. Single points of failure: 0.

    """
  with_tool(() => {
    expect run_command("- --survey", input: input) == CommandResult { stdout: expected }
  })
}

test "a survey says that a forgotten link leaves the hall in two segments" with scenarios {
  input = """
    device a id 1 rank 5
    device b id 2 rank 5
    device c id 3 rank 5
    device gps id 4 rank 1
    link a b
    link b c
    link c a
    """
  expected = """
    4 devices and 3 links, with seed 1.
    Devices announce every 100ms, and an announcement lasts 330ms.
    Each trial has its fault at 990ms, its repair at 1.98s and its end at 2.97s.
    Power on: settled after 73ms.
    The hall starts in 2 segments, with these references: gps, a.

      fault      reference  settled  switched  repaired  switched  stranded
      crash a    b          308ms           2  95ms             2  -
      crash b    a          0s              0  395ms            0  -
      crash c    a          0s              0  393ms            0  -
      crash gps  -          0s              0  0s               0  -
      cut a b    a          308ms           0  95ms             0  -
      cut a c    a          307ms           0  94ms             0  -
      cut b c    a          0s              0  0s               0  -

    Passed, but the hall starts in 2 segments. Faults tried: 7. Single points of failure: 0.

    """
  with_tool(() => {
    expect run_command("- --survey", input: input) == CommandResult { stdout: expected }

    // An ordinary run's tables show the segments already.
    ordinary = run_command("-", input: input).stdout
    expect not ordinary.contains("segments")
    expect ordinary.ends_with("\nPassed. The run ended at 660ms.\n")
  })
}

test "a survey that fails lists its segments too, but its last line has no 'but'" with scenarios {
  with_tool(() => {
    result = run_command("- --survey", input: "{chain}\ndevice gps id 4 rank 0\nlifetime 1ms")
    expect result.stdout.contains(
      "\nPower on: NOT STABLE.\nThe hall starts in 2 segments, with these references: gps, desk.\n\n"
    )
    expect result.exit_code == 1
    expect result.stdout.ends_with("\nFAILED. Faults tried: 6. Single points of failure: 3.\n")
  })
}

test "a survey tells of just the segments that the hall starts in" (seed: u64) {
  set_time_limit(120s)
  var rng = random.new(seed)
  density = 0.6 * rng.float()
  var model = draw_model(edit rng, fewest: 1, most: 8, rank_count: 3, density: density)
  var text = model.layout_text()
  for _ in 0..rng.below(4) { text.add("{model.disturb(edit rng)}\n") }
  layout = layout_of("{text}at 1ms heal\nat 1ms crash d0")
  lines = describe_survey(layout, seed, Survey.of(layout, seed)).lines()
  power_on = lines.find_where(line => line.starts_with("Power on")) else panic("it's left out")
  (next, last) = (lines[power_on + 1], lines[lines.size - 1])

  best = List
    .filled_by(model.ranks.size, id => id)
    .filter(id => model.is_up[id] and model.best_clock_for(id) == id)
    .sorted_by(id => (model.ranks[id], id))
  if best.size <= 1 {
    expect next == "" and last.starts_with("Passed. ")
  } else {
    names = best.first_items(5).map(id => "d{id}").join(", ")
    more = if best.size > 5 { " and {best.size - 5} more" } else { "" }
    expect next == "The hall starts in {best.size} segments, with these references: {names}{more}."
    expect last.starts_with("Passed, but the hall starts in {best.size} segments. ")
  }
}

// What a survey with no faults says of a hall in `count` segments.
fn segment_lines(count: Size) -> List<Text> {
  best_clocks = List.filled(count, Clock { rank: 1, id: 0 })
  survey = Survey { schedule, power_on: :settled(0), best_clocks, trials: [] }
  report = describe_survey(layout_of("device a id 1 rank 1"), 1, survey)
  report.lines().filter(line => line.contains("segment")).map(line => "{line}")
}

test "a count of segments has commas, and only a sixth reference goes unnamed" {
  expect segment_lines(each(0, 1)).is_empty()
  expect segment_lines(5)[0]
    == "The hall starts in 5 segments, with these references: a, a, a, a, a."
  expect segment_lines(1005) == [
    "The hall starts in 1,005 segments, with these references: a, a, a, a, a and 1,000 more.",
    "Passed, but the hall starts in 1,005 segments. Faults tried: 0. Single points of failure: 0.",
  ]
}

// Surveys that fail, or are refused.

test "a survey with too short a lifetime warns, fails and lists the unstable row first"
    with scenarios {
  expected = """
    6 devices and 6 links, with seed 1.
    Devices announce every 100ms, and an announcement lasts 400ms.
    That may be too short for this layout. A lifetime of 660ms is advised.
    Each trial has its fault at 1.98s, its repair at 3.96s and its end at 5.94s.
    Power on: settled after 255ms.

      fault            reference  settled     switched  repaired  switched  stranded
      cut amp-d gps    gps        NOT STABLE         1  113ms            1  -
      crash gps        desk       330ms              5  197ms            5  -
      crash desk       gps        329ms              0  594ms            0  -
      crash amp-a      gps        227ms              0  494ms            0  -
      crash amp-b      gps        0s                 0  494ms            0  -
      crash amp-c      gps        0s                 0  410ms            0  -
      crash amp-d      gps        326ms              0  513ms            0  -
      cut desk amp-a   gps        329ms              0  96ms             0  -
      cut desk gps     gps        330ms              0  194ms            0  -
      cut amp-a amp-b  gps        227ms              0  96ms             0  -
      cut amp-b amp-c  gps        0s                 0  0s               0  -
      cut amp-c amp-d  gps        326ms              0  12ms             0  -

    FAILED. Faults tried: 12. Single points of failure: 0.

    """
  with_tool(() => {
    expect run_command("- --survey", input: "{ring_of_six}\nlifetime 400ms")
      == CommandResult { exit_code: 1, stdout: expected }
  })
}

test "a survey says when power on is unstable" with scenarios {
  with_tool(() => {
    result = run_command("- --survey", input: "{chain}\nlifetime 1ms")
    expect result.exit_code == 1 and result.stdout.lines().has("Power on: NOT STABLE.")
    expect result.stdout.ends_with("\nFAILED. Faults tried: 5. Single points of failure: 3.\n")
  })
}

test "a survey refuses a trace, too long a need, and mistakes in what it leaves out"
    with scenarios {
  with_tool(() => {
    expect run_command("- --survey --trace", input: ring_of_six)
      == refused("--survey can't be used with --trace (see --help)")
    expect run_command("- --survey", input: "{chain}\ninterval 30000y")
      == refused("the run would be too long to simulate")
    expect run_command("- --survey", input: "{chain}\nat 1s crash dsek")
      == refused("line 6: there's no device named 'dsek'")
    expect run_command("- --survey", input: "{chain}\nat 2s heal\nend 1s")
      == refused("'heal' comes after the end of the run")
  })
}
