// which-disks [--summary] [--first NAME] [FILE]
//
// Exits with 0 after a report, whether or not a failure loses files, with 1 for a mistake in the
// plan, with 2 for a wrong option, an unknown name or input that can't be read, and with 3 if
// output was lost.
import cli
import io
import system
import ./layout { Label }
import ./plan { Plan }
import ./report

// Reads a drawing of blocks on disks, and reports what survives the loss of each machine and each
// pair of disks.
data Options {
  file: cli.FileOrDash?,  // the plan, or standard input if it's left out
  summary: Bool,          // leave out the rebuilding orders
  first: Text?,           // get this file back first, with any blocks that it needs
}

Options is cli.Cli {
  file as "FILE", summary as "-s --summary", first as "--first NAME"
}

fn complain(exit_code: u8, message: Str) -> u8 {
  io.report(exit_code, "which-disks: {system.unquoted_line(message)}")
}

fn main() -> u8 {
  options = cli.read<Options>("which-disks", reject_repeats: true) catch e { return cli.report(e) }
  input = io.reader_or_stdin(options.file?.path()).read_all() catch e { return complain(2, "{e}") }
  plan = Plan.parse(input) catch mistake { return complain(1, mistake.describe()) }
  var wanted = Set<Label>()
  if options.first is some(name) {
    file = plan.file_named(name) else return complain(2, "the plan has no file called '{name}'")
    wanted.extend(file.blocks)
  }

  io.with_stdout(print => {
    print(report.summary(plan))
    if not options.summary { report.each_section(plan, wanted, section => print(section)) }
  }) catch e {
    return complain(3, "the report is incomplete: {e}")
  }

  0
}
