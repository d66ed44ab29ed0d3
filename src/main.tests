// Tests of the command as a whole, and the helpers with which any test runs it.
import server/scenarios { CommandResult, run_command, start_command, write_file }
import ./helpers { with_line_breaks }
import ./samples { hall_layout, trio }

// Runs `scene` on a simulated machine that has the real main, and the sample hall in the file
// `hall`.
pub fn with_tool(scene: fn()) {
  scenarios.run(main, autostart: false, () => {
    write_file("hall", hall_layout)
    scene()
  })
}

// Runs a layout with some lines added, and leaves the tables and blank lines out of its report.
pub fn outline(layout: [u8], lines: Str) -> CommandResult {
  result = run_command("-", input: "{layout.utf8_lossy()}\n{with_line_breaks(lines)}")
  var stdout = ""
  for part in result.stdout.split_text("\n\n") {
    stdout.add("{part.cut_text("\n  device ").0.trim_end()}\n")
  }

  CommandResult { ..result, stdout: stdout.trim_end() }
}

pub fn refused(message: Str) -> CommandResult {
  CommandResult { exit_code: 2, stderr: "refclock: {message}\n" }
}

test "reports each phase, with a trace" with scenarios {
  expected = """
    3 devices and 2 links, with seed 1.
    Devices announce every 100ms, and an announcement lasts 300ms.

    At 0s: power on, delay 0ms 0ms
      0s: desk uses its own clock
      0s: amp uses its own clock
      0s: mic uses its own clock
      70ms: amp follows desk via desk, 1 link away
      152ms: mic follows desk via amp, 2 links away
      Settled after 152ms.
      device  reference  via   links
      desk    desk       -         0
      amp     desk       desk      1
      mic     desk       amp       2

    At 1s: crash desk
      1s: desk is down
      Still settling at 1.05s.
      device  reference  via   links
      amp     desk       desk      1  (expected: uses its own clock)
      mic     desk       amp       2  (expected: follows amp via amp, 1 link away)
      desk    (down)     -         -

    At 1.05s: restart amp
      1.05s: amp uses its own clock
      1.17s: mic follows amp via amp, 1 link away
      Settled after 120ms.
      device  reference  via  links
      amp     amp        -        0
      mic     amp        amp      1
      desk    (down)     -        -

    Messages: 67 sent, 9 lost, 0 repeated, 0 late.
    Passed, but 1 of 3 phases was still settling. The run ended at 1.95s.

    """
  with_tool(() => {
    input = "{trio}\nat 1s crash desk\nat 1050ms restart amp"
    expect run_command("- --trace", input: input) == CommandResult { stdout: expected }
  })
}

test "the sample hall settles in every phase, and its report depends only on the seed"
    with scenarios {
  with_tool(() => {
    result = run_command("hall --seed 7")
    expect result.exit_code == 0 and result.stdout.count("Settled after") == 5
    expect run_command("hall --seed 7") == result
    expect run_command("hall --seed 8").stdout.lines()[1..] != result.stdout.lines()[1..]
  })
}

test "bad input exits with 2 and says why" with scenarios {
  with_tool(() => {
    write_file("binary", [u8(0xff)])
    expect run_command("missing") == refused("\"missing\": no such file or folder")
    expect run_command("binary") == refused("the layout isn't UTF-8")
    expect run_command("-", input: "") == refused("the layout has no devices")
    expect run_command("-", input: "{trio}\ncrash dsek")
      == refused("line 7: there's no device named 'dsek'")
    expect run_command("-", input: "{trio}\ninterval 30000y")
      == refused("the run would be too long to simulate")
    expect run_command("hall --seed -1").exit_code == 2
  })
}

test "an id that's used twice is refused, and so is a change after the end" with scenarios {
  with_tool(() => {
    expect run_command("-", input: "device a id 1 rank 1\ndevice b id 01 rank 2\nlink a b\n")
      == refused("line 2: another device has the id 1")
    expect run_command("-", input: "device a id 1 rank 1\nend 1s\nat 1001ms crash a\n")
      == refused("'crash a' comes after the end of the run")
  })
}

test "a report that can't be written exits with 3" with scenarios {
  with_tool(() => {
    process = start_command("hall")
    process.close_output()
    expect process.wait_for_exit(1m) == 3
  })
}

const readme: [u8] = embed "../README.md"
const small_layout: [u8] = embed "../examples/small.layout"

fn is_shown_in_readme(text: Str) -> Bool {
  indented = text.lines().map(line => if line == "" { "" } else { "    {line}" })
  readme.contains("\n\n{indented.join("\n")}\n\n")
}

test "the README's layout, report and survey are just as it shows them" with scenarios {
  expect is_shown_in_readme(small_layout.utf8_lossy())
  with_tool(() => {
    write_file("small", small_layout)
    result = run_command(each("small", "small --survey"))
    expect result.exit_code == 0
      and not result.stdout.is_empty()
      and is_shown_in_readme(result.stdout)
  })
}
