// The warning that a run or a survey gives if the layout sets a shorter lifetime than is advised.
import server/scenarios { CommandResult, run_command }
import ./main { outline, with_tool }
import ./samples { chain, gps_chain, sample_hall_without_events, trio }

test "a lifetime that's too short fails the run, and the report advises a longer one"
    with scenarios {
  with_tool(() => {
    result = run_command("-", input: "{trio}\nlifetime 60ms")
    expect result.exit_code == 1
    for part in [
      "A lifetime of 300ms is advised.",
      "NOT STABLE",
      "FAILED. The run ended at 900ms.",
    ] {
      expect result.stdout.contains(part)
    }
  })
}

test "a lifetime just below the default gets the warning" with scenarios {
  expected = """
    3 devices and 2 links, with seed 1.
    Devices announce every 100ms, and an announcement lasts 1.329s.
    That may be too short for this layout. A lifetime of 1.33s is advised.
    At 0s: power on
      Settled after 155ms.
    At 2s: loss 99%
      Right after 0s, but not yet for the 6m52.53s that it takes to count as settled.
    At 3s: loss 0%
      Settled after 0s.
    Messages: 280 sent, 40 lost, 0 repeated, 0 late.
    Passed, but the lifetime may be too short. The run ended at 6.987s.
    """
  with_tool(() => {
    expect outline(chain, "at 2s loss 99%; at 3s loss 0%; lifetime 1329ms")
      == CommandResult { stdout: expected }
  })
}

test "a lifetime that equals the default gets no warning, though a phase needs more"
    with scenarios {
  expected = """
    3 devices and 2 links, with seed 1.
    Devices announce every 100ms, and an announcement lasts 1.33s.
    At 0s: power on
      Settled after 155ms.
    At 2s: loss 99%
      Right after 0s, but not yet for the 6m52.53s that it takes to count as settled.
    At 3s: loss 0%
      Settled after 0s.
    Messages: 280 sent, 40 lost, 0 repeated, 0 late.
    Passed. The run ended at 6.99s.
    """
  with_tool(() => {
    expect outline(chain, "at 2s loss 99%; at 3s loss 0%; lifetime 1330ms")
      == CommandResult { stdout: expected }
  })
}

test "a pass with too short a lifetime says so in its last line" with scenarios {
  with_tool(() => {
    input = "{sample_hall_without_events()}\nlifetime 600ms"
    result = run_command("-", input: input)
    expect result.exit_code == 0
    expect result.stdout.ends_with(
      "\nPassed, but the lifetime may be too short. The run ended at 7.65s.\n"
    )
  })
}

test "the lifetime comes second to a phase that was still settling" with scenarios {
  lines = "lifetime 400ms; at 2s crash gps; at 2.1s crash gps; at 5s restart amp"
  expected = """
    4 devices and 3 links, with seed 1.
    Devices announce every 100ms, and an announcement lasts 400ms.
    That may be too short for this layout. A lifetime of 416ms is advised.
    At 0s: power on, delay 2ms 2ms
      Settled after 159ms.
    At 2s: crash gps
      Still settling at 2.1s.
    At 2.1s: crash gps
      Settled after 268ms.
    At 5s: restart amp
      Settled after 459ms.
    Messages: 330 sent, 42 lost, 0 repeated, 0 late.
    Passed, but 1 of 4 phases was still settling, and the lifetime may be too short. The run ended at 6.2s.
    """
  with_tool(() => {
    expect outline(gps_chain(1, ""), lines) == CommandResult { stdout: expected }
  })
}

test "in a survey, the lifetime comes second to the hall's segments" with scenarios {
  input = """
    device amp1 id 9 rank 5
    device amp2 id 8 rank 5
    device amp3 id 7 rank 5
    device amp4 id 6 rank 5
    device amp5 id 5 rank 5
    device amp6 id 4 rank 5
    device desk id 20 rank 2
    device gps id 21 rank 1
    device spare id 22 rank 0
    link desk gps
    crash spare
    lifetime 200ms
    """
  expected = """
    9 devices and 1 link, with seed 1.
    Devices announce every 100ms, and an announcement lasts 200ms.
    That may be too short for this layout. A lifetime of 220ms is advised.
    Each trial has its fault at 660ms, its repair at 1.32s and its end at 1.98s.
    Power on: settled after 41ms.
    The hall starts in 7 segments, with these references: gps, amp6, amp5, amp4, amp3 and 2 more.

      fault         reference  settled  switched  repaired  switched  stranded
      cut desk gps  gps        175ms           1  21ms             1  desk
      crash gps     desk       175ms           1  120ms            1  -
      crash amp6    -          0s              0  0s               0  -
      crash amp5    -          0s              0  0s               0  -
      crash amp4    -          0s              0  0s               0  -
      crash amp3    -          0s              0  0s               0  -
      crash amp2    -          0s              0  0s               0  -
      crash amp1    -          0s              0  0s               0  -
      crash desk    gps        0s              0  219ms            0  -

    Passed, but the hall starts in 7 segments, and the lifetime may be too short. Faults tried: 9. Single points of failure: 1.

    """
  with_tool(() => {
    expect run_command("- --survey", input: input) == CommandResult { stdout: expected }
  })
}

// The chain is advised a lifetime of 330ms, or 220ms once it's cut.
test "a pass ends with every warning that its report has, and a failure with none" with scenarios {
  command = each("-", "- --survey")
  lifetime = each("", "lifetime 1ms", "lifetime 219ms", "lifetime 329ms", "lifetime 330ms")
  trouble = each("", "cut amp mic", "at 1s crash desk\nat 1001ms restart desk", "end 10ms")
  with_tool(() => {
    result = run_command(command, input: "{chain}\n{lifetime}\n{trouble}")
    (body, some(last)) = result.stdout.trim_end().cut_last('\n') else panic("there's no report")
    warnings = [
      ("Still settling", "still settling"),
      ("The hall starts in", "the hall starts in"),
      ("may be too short", "the lifetime may be too short"),
    ]
    if result.exit_code == 0 {
      is_warned = warnings.any(((warning, _)) => body.contains(warning))
      expect last.starts_with(if is_warned { "Passed, but " } else { "Passed. " })
      for (warning, caveat) in warnings { expect last.contains(caveat) == body.contains(warning) }
    } else {
      expect result.exit_code == 1 and last.starts_with("FAILED. ") and not last.contains("but")
    }
  })
}
