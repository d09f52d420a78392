// which-disks [--summary] [FILE]
//
// Exits with 0 after a report, whether or not a failure loses files, with 1 for a mistake in the
// plan, with 2 for a wrong option or input that can't be read, and with 3 if output was lost.
import cli
import io
import system
import ./plan { Plan }
import ./report

// Reads a drawing of blocks on disks, and reports what survives the loss of each machine and each
// pair of disks.
data Options {
  file: cli.FileOrDash?,  // the plan, or standard input if it's left out
  summary: Bool,          // leave out the rebuilding orders
}

Options is cli.Cli { file as "FILE", summary as "-s --summary" }

fn complain(exit_code: u8, message: Str) -> u8 {
  io.report(exit_code, "which-disks: {system.unquoted_line(message)}")
}

fn main() -> u8 {
  options = cli.read<Options>("which-disks") catch e { return cli.report(e) }
  input = io.reader_or_stdin(options.file?.path()).read_all() catch e { return complain(2, "{e}") }
  plan = Plan.parse(input) catch mistake { return complain(1, mistake.describe()) }
  io.with_stdout(print => {
    print(report.summary(plan))
    if not options.summary { report.each_section(plan, section => print(section)) }
  }) catch e {
    return complain(3, "the report is incomplete: {e}")
  }

  0
}
