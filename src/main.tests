// These tests run the real main on a simulated machine.
import server/scenarios { CommandResult, run_command, write_file }
import ./reading { another_machine, blank_names, unclear_corner }

const home: [u8] = embed "../examples/home.txt"
const home_report: [u8] = embed "../examples/home.report"

// The summary is the part of a report before its first section.
const home_summary = home_report[..home_report.find_bytes("\nIf ") else panic("it has sections")]

fn with_tool(scene: fn()) {
  scenarios.run(main, autostart: false, () => {
    write_file("home.txt", home)
    scene()
  })
}

fn expect_report(arguments: Str, input: [u8], report: [u8]) {
  with_tool(() => {
    expect run_command(arguments, input: input.utf8_lossy())
      == CommandResult { stdout: report.utf8_lossy() }
  })
}

fn expect_refusal(arguments: Str, input: [u8], message: Str, exit_code: u8 = 1) {
  with_tool(() => {
    expect run_command(arguments, input: input.utf8_lossy())
      == CommandResult { exit_code, stderr: "which-disks: {message}\n" }
  })
}

test "the example is summarized" with scenarios {
  expect_report("--summary home.txt", "", home_summary)
}

test "the full report goes on with a section for each failure" with scenarios {
  expect_report("home.txt", "", home_report)
}

const raid6: [u8] = embed "../examples/raid6.txt"
const raid6_report: [u8] = embed "../examples/raid6.report"

test "RAID 6 survives the loss of any two disks" with scenarios {
  expect_report("", raid6, raid6_report)
}

// Each NAME.txt is a plan. If it's accepted, what it prints is in NAME.report, or with --summary in
// NAME.summary. If it's refused, the message is in its test.
const golden = embed "golden/"

fn golden_file(name: Str) -> [u8] {
  (golden.first_where(file => file.0 == name) else panic("the file is in golden/")).1
}

test "several parity blocks can be spread over machines" with scenarios {
  expect_report(
    "--summary",
    golden_file("three_machines.txt"),
    golden_file("three_machines.summary"),
  )
}

test "RAID 6 that's written as two lines gets a hint" with scenarios {
  expect_report("--summary", golden_file("two_lines.txt"), golden_file("two_lines.summary"))
}

test "steps keep the line's order, count copies once and unlock other groups" with scenarios {
  name = each("line_order", "copies", "nested")
  expect_report("", golden_file("{name}.txt"), golden_file("{name}.report"))
}

test "a mistake about one of several parity blocks gives its line and its label" with scenarios {
  drawing = "| nas               |\n| d1 | d2 | d3 | d4 |\n| A  | B  | P7 | Q7 |\n\n"
  (lines, message) = each(
    ("parity P7 Q7 Q7 = A B\n", "line 5: 'Q7' is listed twice"),
    (
      "parity P7 Q7 = A B\nfile f = A Q7\n",
      "line 6: 'Q7' is parity, so it can't be part of a file",
    ),
  )
  expect_refusal("", drawing + lines, message)
}

test "one disk has no pairs, and can come from standard input" with scenarios {
  expected = """
    Usable space: 1 block
    Space taken:  1 block = 1 data + 0 extra copies + 0 parity
    Data blocks in no file: A

    Losing one machine: 0 of 1 safe
      a  LOSES block A

    Losing two disks: nothing to try

    If machine a dies (1)
      Lost file: block A (missing A)
      Nothing to rebuild.

    """
  expect_report(each("", "-"), "|a|\n|1|\n|A|", expected)
}

test "a plan may have a byte order mark, CR LF and box-drawing characters" with scenarios {
  plan = concat(["\u{feff}", golden_file("one_disk.txt").replace("\n", "\r\n")])
  expect_report("", plan, golden_file("one_disk.report"))
}

test "a mistake in the plan exits with 1, and prints no report" with scenarios {
  expect_refusal("", "|a|\n|1|\n|A|\nfile x = B", "line 4: 'B' isn't on any disk")
}

test "a missing file exits with 2" with scenarios {
  expect_refusal("x", "", "\"x\": no such file or folder", exit_code: 2)
}

test "a wrong option exits with 2" with scenarios {
  with_tool(() => { expect run_command("--wrong").exit_code == 2 })
}

test "--first puts a file's steps ahead of the others" with scenarios {
  with_tool(() => {
    write_file("plan.txt", golden_file("first_copy.txt"))
    expect run_command("--first taxes plan.txt")
      == CommandResult { stdout: golden_file("first_copy.report").utf8_lossy() }
  })
}

test "--first counts any of a solve's targets, and lost, loose and shared blocks" with scenarios {
  (file, name) = each(
    ("tax returns", "first_solve"),
    ("work", "first_lost"),
    ("block C", "first_loose"),
    ("album", "first_shared"),
  )
  expect_report("--first '{file}'", golden_file("{name}.txt"), golden_file("{name}.report"))
}

const first: [u8] = embed "../examples/first.txt"
const first_report: [u8] = embed "../examples/first.report"

test "--first takes along a step that the file needs" with scenarios {
  expect_report("--first taxes", first, first_report)
}

test "--first takes along a recompute only where the file needs it" with scenarios {
  name = "first_recompute"
  expect_report("--first taxes", golden_file("{name}.txt"), golden_file("{name}.report"))
}

test "--first leaves the summary as it is" with scenarios {
  expect_report(
    "--summary --first photos",
    golden_file("first_copy.txt"),
    golden_file("first_copy.summary"),
  )
}

test "--first takes an accent however it's typed, and a name with a dash after =" with scenarios {
  plan = "|a|b|\n|1|1|\n|A|A|\n|B|B|\nfile été = B\nfile cafe\u{301} = B\nfile -old = B"
  option = each("--first été", "--first e\u{301}te\u{301}", "--first café", "--first=-old")
  with_tool(() => {
    expect run_command(option, input: plan).stdout.contains("1.  copy  B on a:1")
  })
}

test "--first refuses a name that the report wouldn't print, even in a summary" with scenarios {
  name = each("Taxes", "tax", "taxes ", "T", "block T", "block P", "")
  options = each("--first", "--summary --first")
  message = "the plan has no file called '{name}'"
  expect_refusal("{options} '{name}'", golden_file("first_copy.txt"), message, exit_code: 2)
}

test "a mistake in the plan is reported ahead of an unknown name" with scenarios {
  plan = golden_file("first_copy.txt").replace("taxes = T", "taxes = T9")
  expect_refusal("--first music", plan, "line 8: 'T9' isn't on any disk")
}

test "--first needs exactly one name" with scenarios {
  (options, message) = each(
    ("--first taxes --first photos", "--first was given twice"),
    ("--first taxes --first taxes", "--first was given twice"),
    ("--first", "--first needs a value"),
    ("--first --summary", "--first needs a value"),
  )
  with_tool(() => {
    refused = run_command("home.txt {options}")
    expect refused.exit_code == 2 and refused.stdout == "" and refused.stderr.contains(message)
  })
}

test "--summary may be repeated, unlike --first" with scenarios {
  expect_report("-s --summary", home, home_summary)
}

test "the help lists --first" with scenarios {
  with_tool(() => { expect run_command("--help").stdout.contains("--first NAME") })
}

test "a + in a name doesn't split a machine or a disk" with scenarios {
  expect_report("", golden_file("plus_in_machine.txt"), golden_file("plus_in_machine.report"))
}

test "a + in a name doesn't get a valid plan refused" with scenarios {
  expect_report("--summary", golden_file("plus_in_names.txt"), golden_file("plus_in_names.summary"))
}

test "two borders that meet at a + are two names" with scenarios {
  expect_report("--summary", golden_file("borders_meet.txt"), golden_file("borders_meet.summary"))
}

test "an unclear + is refused at its line, counting comments" with scenarios {
  plan = "# My NAS.\n+-- DS920+-main --+\n| bay1   | bay2   |\n| T      | T      |\n"
  expect_refusal("", plan, "line 2: {unclear_corner}")
}

test "a blank row of disks' names is refused" with scenarios {
  expect_refusal("", "| a | b |\n|   |   |\n| A | B |\n| C | C |\n", "line 2: {blank_names}")
}

test "a machine under another is refused, whatever is beside or around them" with scenarios {
  (name, line) =
    each(("stacked_beside_taller", 7), ("stacked_with_cable", 8), ("stacked_in_frame", 8))
  expect_refusal("", golden_file("{name}.txt"), "line {line}: {another_machine}")
}

test "a label that's set in a border is an edge and then a label" with scenarios {
  plan = "| pi    |\n| usb   |\n| A     |\n+-------+\n+--mac--+\n| ssd   |\n| A     |\n"
  expect_refusal("", plan, "line 5: {another_machine}")
}

test "in a table with a border under every row, | - | is a cell and | --- | isn't" with scenarios {
  plan = golden_file("ruled_table.txt")
  expect_report("--summary", plan, golden_file("ruled_table.summary"))
  expect_refusal("", plan.replace("|  -  |", "| --- |"), "line 10: {another_machine}")
}

test "blocks' boxes may be out of step" with scenarios {
  expect_report("--summary", golden_file("out_of_step.txt"), golden_file("out_of_step.summary"))
}

test "a name that's set in its border doesn't keep the border" with scenarios {
  expect_report("", golden_file("names_in_borders.txt"), golden_file("names_in_borders.report"))
}

test "a size in gigabits is refused" with scenarios {
  plan = "| a | b |\n| 1 | 1 |\n| A | A |\nblock size = 8 Gb\n"
  expect_refusal("", plan, "line 4: sizes are in bytes, such as GB, but 'Gb' would be bits")
}
