// What a run's report says of each phase, and in its last line.
import server/scenarios { CommandResult }
import ./course { Course, courses_of }
import ./layout_file
import ./main { outline, with_tool }
import ./offers { Clock, Route }
import ./samples { chain, hall_layout }
import ./simulation { Switch, Traffic }
import ./verdict { Verdict }

// Two segments. Neither the order of the ids nor of the names is the order of the table.
const layout_text = """
  device far id 1 rank 9
  device near id 2 rank 9
  device amp id 3 rank 2
  device desk id 4 rank 1
  device dead id 0 rank 0
  link desk near
  link near far
  lifetime 500ms
  end 2s
  """

test "a phase shows what was chosen, segment by segment, and marks whatever is wrong" {
  (desk, amp) = (Clock { rank: 1, id: 4 }, Clock { rank: 2, id: 3 })
  right_routes: List<Route?> = [
    none,
    Route { clock: desk, links: 2, via: 2 },
    Route { clock: desk, links: 1, via: 4 },
    Route { clock: amp, links: 0, via: 3 },
    Route { clock: desk, links: 0, via: 4 },
  ]
  var courses = courses_of(right_routes)
  courses[1] = Course { reference: 0, links: 3, via: 2 }
  outcome = Outcome {
    start: 0,
    end: 2000,
    events: [],
    switches: [Switch { at: 1500, device: 1, course: courses[1] }],
    courses,
    right_routes,
    verdict: :unstable,
  }

  layout = layout_file.parse(layout_text)
  traffic = Traffic { sent: 4000, lost: 300, repeated: 20, late: 1 }
  expect describe(layout, Timing.of(layout), 7, Run { outcomes: [outcome], traffic }) == """
    5 devices and 2 links, with seed 7.
    Devices announce every 100ms, and an announcement lasts 500ms.

    At 0s: power on
      1.5s: far follows dead via near, 3 links away
      NOT STABLE: devices were wrong after they'd had time to settle. At 2s:
      device  reference  via   links
      desk    desk       -         0
      near    desk       desk      1
      far     dead       near      3  (expected: follows desk via near, 2 links away)
      amp     amp        -         0
      dead    (down)     -         -

    Messages: 4,000 sent, 300 lost, 20 repeated, 1 late.
    FAILED. The run ended at 2s.

    """
}

// The last line of a report whose phases got these verdicts.
fn last_line(verdicts: List<Verdict>) -> Text {
  outcomes = verdicts.map(verdict => {
    Outcome {
      start: 0,
      end: 0,
      events: [],
      switches: [],
      courses: [none],
      right_routes: [none],
      verdict,
    }
  })

  layout = layout_file.parse("device desk id 1 rank 1\nend 1s")
  report = describe(layout, Timing.of(layout), 1, Run { outcomes, traffic: Traffic {} })
  report.lines().last() else panic("a report isn't empty")
}

test "only a pass counts the phases that were still settling" {
  expect last_line([:unconfirmed(0, 9), :settled(0)]) == "Passed. The run ended at 1s."
  expect last_line([:unfinished, :unconfirmed(0, 9), :settled(0)])
    == "Passed, but 1 of 3 phases was still settling. The run ended at 1s."
  expect last_line(List.filled(1000, Verdict.unfinished) + [:settled(0)])
    == "Passed, but 1,000 of 1,001 phases were still settling. The run ended at 1s."
  expect last_line([:unfinished, :unstable, :settled(0)]) == "FAILED. The run ended at 1s."
  expect last_line([:unfinished, :unconfirmed(0, 9)]) == "FAILED. The run ended at 1s."
  expect last_line([:settled(0), :unfinished]) == "FAILED. The run ended at 1s."
}

test "a pass says how many phases were still settling, and exits with 0" with scenarios {
  expected = """
    6 devices and 6 links, with seed 1.
    Devices announce every 100ms, and an announcement lasts 1m0s.
    At 0s: power on, loss 5%, repeat 2%, late 1% 20s
      Settled after 359ms.
    At 10s: cut desk left-amp
      Still settling at 20s.
    At 20s: crash master
      Still settling at 30s.
    At 30s: split stagebox monitors left-amp
      Still settling at 40s.
    At 40s: heal, restart master
      Settled after 0s.
    Messages: 26,200 sent, 2,283 lost, 505 repeated, 244 late.
    Passed, but 3 of 5 phases were still settling. The run ended at 3m40s.
    """
  with_tool(() => {
    expect outline(hall_layout, "lifetime 1m") == CommandResult { stdout: expected }
  })
}

test "a phase that's right but unconfirmed isn't counted as still settling" with scenarios {
  lines = "at 2s loss 99%; at 3s loss 0%; at 5s crash desk; at 5050ms restart desk"
  expected = """
    3 devices and 2 links, with seed 1.
    Devices announce every 100ms, and an announcement lasts 1.33s.
    At 0s: power on
      Settled after 155ms.
    At 2s: loss 99%
      Right after 0s, but not yet for the 6m52.53s that it takes to count as settled.
    At 3s: loss 0%
      Settled after 0s.
    At 5s: crash desk
      Still settling at 5.05s.
    At 5.05s: restart desk
      Settled after 0s.
    Messages: 360 sent, 40 lost, 0 repeated, 0 late.
    Passed, but 1 of 5 phases was still settling. The run ended at 9.04s.
    """
  with_tool(() => {
    expect outline(chain, lines) == CommandResult { stdout: expected }
  })
}
