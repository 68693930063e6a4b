// These tests run the real main on a simulated machine.
import tasks
import server/scenarios { CommandResult, run_command, start_command }
import ./samples { as_written, file_of }

const hale: Str = embed "../examples/hale.ged"
const hale_report: Str = embed "../examples/hale.txt"

pub fn with_tool(scene: fn()) {
  scenarios.run(main, autostart: false, files: [("hale.ged", hale)], scene)
}

// Checks the whole report on a file of just these lines, which "|" separates.
pub fn expect_report_as_written(lines: Str, exit_code: u8, report: Str, options: Str = "") {
  with_tool(() => {
    expect run_command(options, input: as_written(lines))
      == CommandResult { exit_code, stdout: report + "\n" }
  })
}

// Checks the whole report on a file of these records, which has a HEAD and a TRLR too.
pub fn expect_report(records: [Str], exit_code: u8, report: Str, options: Str = "") {
  expect_report_as_written("0 HEAD|{file_of(records)}", exit_code, report, options)
}

test "the example's whole report, from a file or from standard input" with scenarios {
  with_tool(() => {
    expect run_command("hale.ged") == CommandResult { exit_code: 1, stdout: hale_report }
    expect run_command("", input: hale) == CommandResult { exit_code: 1, stdout: hale_report }
  })
}

test "each option changes the verdict, and is named in the explanation" with scenarios {
  input = file_of([
    "0 @F@ FAM|1 HUSB @H@|1 WIFE @W@|1 CHIL @C@|1 MARR|2 DATE 1 JUN 1820",
    "0 @H@ INDI|1 BIRT|2 DATE 1 JAN 1790|1 DEAT|2 DATE 1 JUN 1860",
    "0 @W@ INDI|1 BIRT|2 DATE 1 JAN 1800|0 @C@ INDI|1 BIRT|2 DATE 1 JUN 1830",
  ])

  (option, enough, too_strict) = each(
    ("--min-parent-age", 30, 31),
    ("--max-mother-age", 30, 29),
    ("--max-father-age", 40, 39),
    ("--min-marriage-age", 20, 21),
    ("--max-age", 70, 69),
  )

  with_tool(() => {
    expect run_command("{option} {enough}", input: input).exit_code == 0
    refused = run_command("{option} {too_strict}", input: input)
    expect refused.exit_code == 1 and refused.stdout.contains("({option})")
  })
}

test "the slack decides whether an approximate date fits" with scenarios {
  input = file_of(["0 @A@ INDI|1 BIRT|2 DATE ABT 1853|1 DEAT|2 DATE 1 JAN 1850"])
  with_tool(() => {
    expect run_command(each("", "--about 3y", "--about 36m"), input: input).exit_code == 0
    expect run_command("--about 35m", input: input).exit_code == 1
  })
}

test "a warning isn't a contradiction, and a name can't control the terminal" with scenarios {
  input = file_of(["0 @A@ INDI|1 NAME A\u{1B}[2J|1 BIRT|2 DATE \u{1B}c"])
  with_tool(() => {
    ran = run_command("", input: input)
    expect ran.exit_code == 0 and not ran.stdout.contains("\u{1B}")
    expect ran.stdout.starts_with("Checked 1 person and 0 families: 0 contradictions, 1 warning.")
  })
}

test "what can't be checked exits with 2" with scenarios {
  with_tool(() => {
    expect run_command("x")
      == CommandResult { exit_code: 2, stderr: "treedates: \"x\": no such file or folder\n" }
    expect run_command("", input: "name,born\n") == CommandResult {
      exit_code: 2,
      stderr: "treedates: this isn't GEDCOM, which begins with 0 HEAD\n",
    }

    wrong = each(
      "--about 5",
      "--age-slack 2",
      "--max-age=-1",
      "--min-parent-age 61",
      "--min-marriage-age 123",
      "--max-father-age 11",
      "--max-age 11 --min-marriage-age 11",
    )
    expect run_command("{wrong} hale.ged").exit_code == 2
  })
}

test "a youngest age that's above an oldest one is refused, by name" with scenarios {
  with_tool(() => {
    ran = run_command("--min-parent-age 61 hale.ged")
    expect ran.exit_code == 2 and ran.stdout == "" and ran.stderr.contains("--max-mother-age")
  })
}

test "a damaged file doesn't make it panic or hang" (changes: List<(u16, u8)>, cut: u16?) {
  var input = copy hale.bytes
  for (position, byte) in changes { input[Int(position) % input.size] = byte }
  if cut is some(size) { input.truncate(size) }
  _ = tasks.isolated(limits: tasks.Limits { cpu: :total(1s), memory: 1 << 28 }, () => {
    checked = Report.of(input, DateStyle { about: usual_slack }, usual) catch NotGedcom(_) {
      return 0
    }

    var size = 0
    checked.write(text => size += text.size)
    size
  })
}

test "a reader that goes away ends the tool with 141" with scenarios {
  with_tool(() => {
    process = start_command("hale.ged")
    process.close_output()
    expect process.wait_for_exit(1m) == 141
  })
}
