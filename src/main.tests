// Tests of the command as a whole, and the helpers with which any test runs it.
import server/scenarios { CommandResult, run_command, start_command, write_file }
import ./helpers { with_line_breaks }
import ./samples { chain, hall_layout, sample_hall_without_events, trio }

// Runs `scene` on a simulated machine that has the real main, and the sample hall in the file
// `hall`.
pub fn with_tool(scene: fn()) {
  scenarios.run(main, autostart: false, () => {
    write_file("hall", hall_layout)
    scene()
  })
}

// Runs a layout with some lines added, and leaves the tables and blank lines out of its report.
pub fn outline(layout: [u8], lines: Str) -> CommandResult {
  result = run_command("-", input: "{layout.utf8_lossy()}\n{with_line_breaks(lines)}")
  var stdout = ""
  for part in result.stdout.split_text("\n\n") {
    stdout.add("{part.cut_text("\n  device ").0.trim_end()}\n")
  }

  CommandResult { ..result, stdout: stdout.trim_end() }
}

pub fn refused(message: Str) -> CommandResult {
  CommandResult { exit_code: 2, stderr: "refclock: {message}\n" }
}

test "reports each phase, with a trace" with scenarios {
  expected = """
    3 devices and 2 links, with seed 1.
    Devices announce every 100ms, and an announcement lasts 300ms.

    At 0s: power on, delay 0ms 0ms
      0s: desk uses its own clock
      0s: amp uses its own clock
      0s: mic uses its own clock
      70ms: amp follows desk via desk, 1 link away
      152ms: mic follows desk via amp, 2 links away
      Settled after 152ms.
      device  reference  via   links
      desk    desk       -         0
      amp     desk       desk      1
      mic     desk       amp       2

    At 1s: crash desk
      1s: desk is down
      Still settling at 1.05s.
      device  reference  via   links
      amp     desk       desk      1  (expected: uses its own clock)
      mic     desk       amp       2  (expected: follows amp via amp, 1 link away)
      desk    (down)     -         -

    At 1.05s: restart amp
      1.05s: amp uses its own clock
      1.17s: mic follows amp via amp, 1 link away
      Settled after 120ms.
      device  reference  via  links
      amp     amp        -        0
      mic     amp        amp      1
      desk    (down)     -        -

    Messages: 67 sent, 9 lost, 0 repeated, 0 late.
    Passed, but 1 of 3 phases was still settling. The run ended at 1.95s.

    """
  with_tool(() => {
    input = "{trio}\nat 1s crash desk\nat 1050ms restart amp"
    expect run_command("- --trace", input: input) == CommandResult { stdout: expected }
  })
}

test "a run that was unstable fails, even if it ends settled" with scenarios {
  with_tool(() => {
    result = run_command("-", input: "{trio}\nlifetime 60ms\nat 1s split amp")
    expect result.stdout.count("NOT STABLE") == 1 and result.stdout.count("Settled after") == 1
    expect result.exit_code == 1 and result.stdout.ends_with("FAILED. The run ended at 1.3s.\n")
  })
}

test "a later burst of loss doesn't excuse an unstable phase, or drag the run out" with scenarios {
  with_tool(() => {
    trouble = "lifetime 250ms\nloss 30%\nat 1m loss 0%\nat 70s loss 99%\nat 71s loss 0%"
    result = run_command("-", input: "{trio}\ninterval 50ms\n{trouble}")
    expect result.stdout.count("NOT STABLE") == 1
    expect result.exit_code == 1 and result.stdout.ends_with("FAILED. The run ended at 1m11.75s.\n")
  })
}

test "a run doesn't pass by ending just as its flapping devices happen to be right" with scenarios {
  with_tool(() => {
    result = run_command("-", input: "{trio}\nlifetime 90ms\nend 555ms")
    expect not result.stdout.contains("(expected:")
    expect not result.stdout.contains("Settled")
    expect result.stdout.lines()
      .has("  Right after 552ms, but not yet for the 300ms that it takes to count as settled.")
    expect result.exit_code == 1 and result.stdout.ends_with("FAILED. The run ended at 555ms.\n")
  })
}

test "a run that ends before it has settled fails" with scenarios {
  with_tool(() => {
    result = run_command("-", input: "{trio}\nend 10ms")
    expect result.stdout.contains("Still settling at 10ms.")
      and not result.stdout.contains("Settled")
    expect result.exit_code == 1 and result.stdout.ends_with("FAILED. The run ended at 10ms.\n")
  })
}

test "the sample hall settles in every phase, and its report depends only on the seed"
    with scenarios {
  with_tool(() => {
    result = run_command("hall --seed 7")
    expect result.exit_code == 0 and result.stdout.count("Settled after") == 5
    expect run_command("hall --seed 7") == result
    expect run_command("hall --seed 8").stdout.lines()[1..] != result.stdout.lines()[1..]
  })
}

test "a pass says how many phases were still settling, and exits with 0" with scenarios {
  expected = """
    6 devices and 6 links, with seed 1.
    Devices announce every 100ms, and an announcement lasts 1m0s.
    At 0s: power on, loss 5%, repeat 2%, late 1% 20s
      Settled after 359ms.
    At 10s: cut desk left-amp
      Still settling at 20s.
    At 20s: crash master
      Still settling at 30s.
    At 30s: split stagebox monitors left-amp
      Still settling at 40s.
    At 40s: heal, restart master
      Settled after 0s.
    Messages: 26,200 sent, 2,283 lost, 505 repeated, 244 late.
    Passed, but 3 of 5 phases were still settling. The run ended at 3m40s.
    """
  with_tool(() => {
    expect outline(hall_layout, "lifetime 1m") == CommandResult { stdout: expected }
  })
}

test "a phase that's right but unconfirmed isn't counted as still settling" with scenarios {
  lines = "at 2s loss 99%; at 3s loss 0%; at 5s crash desk; at 5050ms restart desk"
  expected = """
    3 devices and 2 links, with seed 1.
    Devices announce every 100ms, and an announcement lasts 1.33s.
    At 0s: power on
      Settled after 155ms.
    At 2s: loss 99%
      Right after 0s, but not yet for the 6m52.53s that it takes to count as settled.
    At 3s: loss 0%
      Settled after 0s.
    At 5s: crash desk
      Still settling at 5.05s.
    At 5.05s: restart desk
      Settled after 0s.
    Messages: 360 sent, 40 lost, 0 repeated, 0 late.
    Passed, but 1 of 5 phases was still settling. The run ended at 9.04s.
    """
  with_tool(() => {
    expect outline(chain, lines) == CommandResult { stdout: expected }
  })
}

test "bad input exits with 2 and says why" with scenarios {
  with_tool(() => {
    write_file("binary", [u8(0xff)])
    expect run_command("missing") == refused("\"missing\": no such file or folder")
    expect run_command("binary") == refused("the layout isn't UTF-8")
    expect run_command("-", input: "") == refused("the layout has no devices")
    expect run_command("-", input: "{trio}\ncrash dsek")
      == refused("line 7: there's no device named 'dsek'")
    expect run_command("-", input: "{trio}\ninterval 30000y")
      == refused("the run would be too long to simulate")
    expect run_command("hall --seed -1").exit_code == 2
  })
}

test "a report that can't be written exits with 3" with scenarios {
  with_tool(() => {
    process = start_command("hall")
    process.close_output()
    expect process.wait_for_exit(1m) == 3
  })
}

// The monitors lose the master at 10.761s.
test "a change that does nothing doesn't hide a failure" with scenarios {
  expected = """
    6 devices and 6 links, with seed 1.
    Devices announce every 100ms, and an announcement lasts 500ms.
    That may be too short for this layout. A lifetime of 2.55s is advised.

    At 0s: power on, loss 5%, repeat 2%, late 1% 20s
      Settled after 3.462s.
      device     reference  via       links
      master     master     -             0
      desk       master     master        1
      left-amp   master     desk          2
      right-amp  master     desk          2
      stagebox   master     left-amp      3
      monitors   master     stagebox      4

    At 8s: heal
      NOT STABLE: devices were wrong after they'd had time to settle. At 20s:
      device     reference  via       links
      master     master     -             0
      desk       master     master        1
      left-amp   master     desk          2
      right-amp  master     desk          2
      stagebox   master     left-amp      3
      monitors   master     stagebox      4

    Messages: 2,400 sent, 125 lost, 41 repeated, 20 late.
    FAILED. The run ended at 20s.

    """
  with_tool(() => {
    input = "{sample_hall_without_events()}\nlifetime 500ms\nend 20s\nat 8s heal"
    expect run_command("-", input: input) == CommandResult { exit_code: 1, stdout: expected }
  })
}

test "changes that do nothing hide no failure if they come in a row, or cancel out" with scenarios {
  lines = """
    lifetime 500ms; end 20s; at 7s rank master 1
    at 8s cut desk left-amp; at 8s mend desk left-amp; at 9s loss 5%
    """
  expected = """
    6 devices and 6 links, with seed 1.
    Devices announce every 100ms, and an announcement lasts 500ms.
    That may be too short for this layout. A lifetime of 2.55s is advised.
    At 0s: power on, loss 5%, repeat 2%, late 1% 20s
      Settled after 3.462s.
    At 7s: rank master 1
      Right after 0s, but not yet for the 2.55s that it takes to count as settled.
    At 8s: cut desk left-amp, mend desk left-amp
      Right after 0s, but not yet for the 2.55s that it takes to count as settled.
    At 9s: loss 5%
      NOT STABLE: devices were wrong after they'd had time to settle. At 20s:
    Messages: 2,400 sent, 125 lost, 41 repeated, 20 late.
    FAILED. The run ended at 20s.
    """
  with_tool(() => {
    expect outline(sample_hall_without_events(), lines)
      == CommandResult { exit_code: 1, stdout: expected }
  })
}

// Here the monitors' only lapse begins and ends at 14.092s.
test "a change that does nothing doesn't hide a lapse in its own millisecond" with scenarios {
  with_tool(() => {
    input = "{sample_hall_without_events()}\nlifetime 500ms\nend 20s\nat 14.092s heal"
    result = run_command("- --seed 79", input: input)
    expect result.exit_code == 1 and result.stdout.contains("At 14.092s: heal\n  NOT STABLE")
  })
}

test "a harmless change gets the usual time to settle, though the pass isn't plain" with scenarios {
  expected = """
    6 devices and 6 links, with seed 1.
    Devices announce every 100ms, and an announcement lasts 500ms.
    That may be too short for this layout. A lifetime of 2.55s is advised.
    At 0s: power on, loss 5%, repeat 2%, late 1% 20s
      Settled after 3.462s.
    At 8s: rank monitors 3
      Settled after 2.862s.
    Messages: 2,400 sent, 125 lost, 41 repeated, 20 late.
    Passed, but the lifetime may be too short. The run ended at 20s.
    """
  with_tool(() => {
    expect outline(sample_hall_without_events(), "lifetime 500ms; end 20s; at 8s rank monitors 3")
      == CommandResult { stdout: expected }
  })
}

test "a lone carriage return ends a comment, and counts as a line" with scenarios {
  expected = """
    2 devices and 1 link, with seed 1.
    Devices announce every 100ms, and an announcement lasts 220ms.

    At 0s: power on
      Settled after 157ms.
      device  reference  via  links
      b       b          -        0
      a       b          b        1

    Messages: 13 sent, 0 lost, 0 repeated, 0 late.
    Passed. The run ended at 660ms.

    """
  with_tool(() => {
    expect run_command("-", input: "device a id 1 rank 1 # x\rdevice b id 2 rank 0\rlink a b\r")
      == CommandResult { stdout: expected }
    expect run_command("-", input: "device a id 1 rank 1\r\n# a note\r\rlink a b\n")
      == refused("line 4: there's no device named 'b'")
  })
}
