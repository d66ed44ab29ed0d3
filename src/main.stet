// refclock LAYOUT [--seed N] [--trace]
//
// Reads a layout, simulates it and prints what each device chose.
import cli
import io
import system
import ./layout_file
import ./report
import ./simulation
import ./timing { Timing }

// Simulates how networked audio devices choose one reference clock.
data Options {
  layout: cli.FileOrDash,  // the layout's file, or - for standard input
  seed: u64 = 1,           // picks which messages are lost, delayed and repeated
  trace: Bool,             // list every change of reference or path
}

Options is cli.Cli { layout as "LAYOUT", seed as "--seed N" }

table Exit    | code: u8 {
  passed      | 0
  failed      | 1
  bad_input   | 2
  lost_output | 3
}

fn report_error(exit: Exit, message: Str) -> u8 {
  io.report(exit.code, "refclock: {system.unquoted_line(message)}")
}

fn main() -> u8 {
  options = cli.read<Options>("refclock") catch e { return cli.report(e) }
  bytes = io.reader_or_stdin(options.layout.path()).read_all() catch e {
    return report_error(:bad_input, "{e}")
  }

  text = bytes.utf8() else return report_error(:bad_input, "the layout isn't UTF-8")
  layout = layout_file.parse(text) catch e {
    place = if e.line is some(line) { "line {line}: " } else { "" }
    return report_error(:bad_input, "{place}{e.message}")
  }

  timing = Timing.of(layout) catch _ {
    return report_error(:bad_input, "the run would be too long to simulate")
  }

  run = simulation.run(layout, timing, options.seed, is_traced: options.trace)
  io.write_stdout(report.describe(layout, timing, options.seed, run)) catch e {
    return report_error(:lost_output, "the report is incomplete: {e}")
  }

  if run.is_success() { Exit.passed.code } else { Exit.failed.code }
}
