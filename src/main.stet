// refclock LAYOUT [--seed N] [--trace | --survey]
//
// Reads a layout, simulates it and prints what each device chose, or a survey of its single faults.
import cli
import io
import system
import ./layout { Layout }
import ./layout_file
import ./report
import ./simulation
import ./survey { Survey }
import ./timing { Timing }

// Simulates how networked audio devices choose one reference clock.
data Options {
  layout: cli.FileOrDash,  // the layout's file, or - for standard input
  seed: u64 = 1,           // picks which messages are lost, delayed and repeated
  trace: Bool,             // list every change of reference or path
  survey: Bool,            // try each single fault and its repair, and print one table
} where not (trace and survey), "--survey can't be used with --trace"

Options is cli.Cli { layout as "LAYOUT", seed as "--seed N" }

table Exit    | code: u8 {
  passed      | 0
  failed      | 1
  bad_input   | 2
  lost_output | 3
}

fn report_error(exit: Exit, message: Str) -> u8 {
  io.report(exit.code, "refclock: {system.unquoted_line(message)}")
}

fn main() -> u8 {
  options = cli.read<Options>("refclock") catch e { return cli.report(e) }
  bytes = io.reader_or_stdin(options.layout.path()).read_all() catch e {
    return report_error(:bad_input, "{e}")
  }

  text = bytes.utf8() else return report_error(:bad_input, "the layout isn't UTF-8")
  layout = layout_file.parse(text) catch e {
    place = if e.line is some(line) { "line {line}: " } else { "" }
    return report_error(:bad_input, "{place}{e.message}")
  }

  findings = simulate_layout(layout, options) catch _ {
    return report_error(:bad_input, "the run would be too long to simulate")
  }

  io.write_stdout(findings.report) catch e {
    return report_error(:lost_output, "the report is incomplete: {e}")
  }

  if findings.is_success { Exit.passed.code } else { Exit.failed.code }
}

data Findings { report: Text, is_success: Bool }

fn simulate_layout(layout: Layout, options: Options) -> Findings {
  seed = options.seed
  if options.survey {
    survey = Survey.of(layout, seed)
    return Findings {
      report: report.describe_survey(layout, seed, survey),
      is_success: survey.is_success(),
    }
  }

  timing = Timing.of(layout)
  run = simulation.run(layout, timing, seed, is_traced: options.trace)
  Findings { report: report.describe(layout, timing, seed, run), is_success: run.is_success() }
}
