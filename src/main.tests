// Tests of the command as a whole, and the helpers with which any test runs it.
import server/scenarios { CommandResult, run_command, start_command, write_file }
import ./helpers { with_line_breaks }
import ./samples { chain, hall_layout, trio }

// Runs `scene` on a simulated machine that has the real main, and the sample hall in the file
// `hall`.
pub fn with_tool(scene: fn()) {
  scenarios.run(main, autostart: false, () => {
    write_file("hall", hall_layout)
    scene()
  })
}

// Runs a layout with some lines added, and leaves the tables and blank lines out of its report.
pub fn outline(layout: [u8], lines: Str) -> CommandResult {
  result = run_command("-", input: "{layout.utf8_lossy()}\n{with_line_breaks(lines)}")
  var stdout = ""
  for part in result.stdout.split_text("\n\n") {
    stdout.add("{part.cut_text("\n  device ").0.trim_end()}\n")
  }

  CommandResult { ..result, stdout: stdout.trim_end() }
}

pub fn refused(message: Str) -> CommandResult {
  CommandResult { exit_code: 2, stderr: "refclock: {message}\n" }
}

test "reports each phase, with a trace" with scenarios {
  expected = """
    3 devices and 2 links, with seed 1.
    Devices announce every 100ms, and an announcement lasts 300ms.

    At 0s: power on, delay 0ms 0ms
      0s: desk uses its own clock
      0s: amp uses its own clock
      0s: mic uses its own clock
      70ms: amp follows desk via desk, 1 link away
      152ms: mic follows desk via amp, 2 links away
      Settled after 152ms.
      device  reference  via   links
      desk    desk       -         0
      amp     desk       desk      1
      mic     desk       amp       2

    At 1s: crash desk
      1s: desk is down
      Still settling at 1.05s.
      device  reference  via   links
      amp     desk       desk      1  (expected: uses its own clock)
      mic     desk       amp       2  (expected: follows amp via amp, 1 link away)
      desk    (down)     -         -

    At 1.05s: restart amp
      1.05s: amp uses its own clock
      1.17s: mic follows amp via amp, 1 link away
      Settled after 120ms.
      device  reference  via  links
      amp     amp        -        0
      mic     amp        amp      1
      desk    (down)     -        -

    Messages: 67 sent, 9 lost, 0 repeated, 0 late.
    Passed, but 1 of 3 phases was still settling. The run ended at 1.95s.

    """
  with_tool(() => {
    input = "{trio}\nat 1s crash desk\nat 1050ms restart amp"
    expect run_command("- --trace", input: input) == CommandResult { stdout: expected }
  })
}

test "the sample hall settles in every phase, and its report depends only on the seed"
    with scenarios {
  with_tool(() => {
    result = run_command("hall --seed 7")
    expect result.exit_code == 0 and result.stdout.count("Settled after") == 5
    expect run_command("hall --seed 7") == result
    expect run_command("hall --seed 8").stdout.lines()[1..] != result.stdout.lines()[1..]
  })
}

test "a pass says how many phases were still settling, and exits with 0" with scenarios {
  expected = """
    6 devices and 6 links, with seed 1.
    Devices announce every 100ms, and an announcement lasts 1m0s.
    At 0s: power on, loss 5%, repeat 2%, late 1% 20s
      Settled after 359ms.
    At 10s: cut desk left-amp
      Still settling at 20s.
    At 20s: crash master
      Still settling at 30s.
    At 30s: split stagebox monitors left-amp
      Still settling at 40s.
    At 40s: heal, restart master
      Settled after 0s.
    Messages: 26,200 sent, 2,283 lost, 505 repeated, 244 late.
    Passed, but 3 of 5 phases were still settling. The run ended at 3m40s.
    """
  with_tool(() => {
    expect outline(hall_layout, "lifetime 1m") == CommandResult { stdout: expected }
  })
}

test "a phase that's right but unconfirmed isn't counted as still settling" with scenarios {
  lines = "at 2s loss 99%; at 3s loss 0%; at 5s crash desk; at 5050ms restart desk"
  expected = """
    3 devices and 2 links, with seed 1.
    Devices announce every 100ms, and an announcement lasts 1.33s.
    At 0s: power on
      Settled after 155ms.
    At 2s: loss 99%
      Right after 0s, but not yet for the 6m52.53s that it takes to count as settled.
    At 3s: loss 0%
      Settled after 0s.
    At 5s: crash desk
      Still settling at 5.05s.
    At 5.05s: restart desk
      Settled after 0s.
    Messages: 360 sent, 40 lost, 0 repeated, 0 late.
    Passed, but 1 of 5 phases was still settling. The run ended at 9.04s.
    """
  with_tool(() => {
    expect outline(chain, lines) == CommandResult { stdout: expected }
  })
}

test "bad input exits with 2 and says why" with scenarios {
  with_tool(() => {
    write_file("binary", [u8(0xff)])
    expect run_command("missing") == refused("\"missing\": no such file or folder")
    expect run_command("binary") == refused("the layout isn't UTF-8")
    expect run_command("-", input: "") == refused("the layout has no devices")
    expect run_command("-", input: "{trio}\ncrash dsek")
      == refused("line 7: there's no device named 'dsek'")
    expect run_command("-", input: "{trio}\ninterval 30000y")
      == refused("the run would be too long to simulate")
    expect run_command("hall --seed -1").exit_code == 2
  })
}

test "a report that can't be written exits with 3" with scenarios {
  with_tool(() => {
    process = start_command("hall")
    process.close_output()
    expect process.wait_for_exit(1m) == 3
  })
}

test "a lone carriage return ends a comment, and counts as a line" with scenarios {
  expected = """
    2 devices and 1 link, with seed 1.
    Devices announce every 100ms, and an announcement lasts 220ms.

    At 0s: power on
      Settled after 157ms.
      device  reference  via  links
      b       b          -        0
      a       b          b        1

    Messages: 13 sent, 0 lost, 0 repeated, 0 late.
    Passed. The run ended at 660ms.

    """
  with_tool(() => {
    expect run_command("-", input: "device a id 1 rank 1 # x\rdevice b id 2 rank 0\rlink a b\r")
      == CommandResult { stdout: expected }
    expect run_command("-", input: "device a id 1 rank 1\r\n# a note\r\rlink a b\n")
      == refused("line 4: there's no device named 'b'")
  })
}
