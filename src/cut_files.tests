// A file that stops early, maybe in the middle of a date, an age or a link's detail.
import random
import server/scenarios { CommandResult, run_command }
import ./age_reading { ages_of }
import ./links { couple }
import ./main { expect_report_as_written, with_tool }
import ./reader { life }
import ./samples { exact_style, tree_as_written, warnings_of }
import ./tree { Tree }
import ./trials { true_transcript }

test "a file that's cut short is reported" {
  expect warnings_of(tree_as_written("0 HEAD|0 @I1@ INDI|1 BIRT"))
    == ["2: no TRLR follows this record, so the file may have been cut short"]
}

test "the date that a file stops on is unreadable whatever it says, and wherever it is" {
  (tag, value) = (each("DEAT", "OCCU"), each("12 MAR 1850", "12 MA", ""))
  tree = tree_as_written("0 @I1@ INDI|1 BIRT|2 DATE 1 MAY 1790|1 {tag}|2 DATE {value}")
  expect life(tree) == ["birth 1 MAY 1790", "death any time"]
  expect warnings_of(tree) == [
    "1: no TRLR follows this record, so the file may have been cut short",
    "5: the date \"{value}\" can't be read: the file may end in the middle of it",
  ]
}

test "a date is read if its line has an ending, or it comes after TRLR" {
  rest = each("|", "\r", "| ", "|3 TIME 12:", "|2 PLAC Yo", "|0 TRLR", "|0 TRLR|1 DATE 1850")
  tree = tree_as_written("0 @I1@ INDI|1 BIRT|2 DATE 1 MAY 1790{rest}")
  expect life(tree)[0] == "birth 1 MAY 1790"
  expect warnings_of(tree).filter(warning => not warning.contains("no TRLR")) == []
}

test "a date isn't read if the file stops on its line" with scenarios {
  input = "0 HEAD\n0 @A@ INDI\n1 BIRT\n2 DATE 1790\n1 DEAT\n2 DATE 12 MAR 185"
  cut = """
    Checked 1 person and 0 families: 0 contradictions, 2 warnings.

    Warnings
      line 2: no TRLR follows this record, so the file may have been cut short
      line 6: the date "12 MAR 185" can't be read: the file may end in the middle of it

    Dates as recorded, and the days that are possible (Gregorian)

    @A@
      birth  1790        1 JAN 1790 to 31 DEC 1790
      death  12 MAR 185  1 JAN 1790 to 15 JAN 1914  unreadable
    """

  ended = """
    Checked 1 person and 0 families: 0 contradictions, 1 warning.

    Warnings
      line 2: no TRLR follows this record, so the file may have been cut short

    Dates as recorded, and the days that are possible (Gregorian)

    @A@
      birth  1790         1 JAN 1790 to 31 DEC 1790
      death  12 MAR 1850  12 MAR 1850
    """

  with_tool(() => {
    expect run_command("", input: input) == CommandResult { exit_code: 0, stdout: cut + "\n" }
    expect run_command("", input: input + "0\n")
      == CommandResult { exit_code: 0, stdout: ended + "\n" }
  })
}

test "a typed date that's cut off isn't read as a shorter one" with scenarios {
  cut = each("1850-03", "1914-19", "1914")
  with_tool(() => {
    ran = run_command("", input: "0 HEAD\n0 @A@ INDI\n1 BIRT\n2 DATE {cut}")
    expect ran.stdout.contains("\"{cut}\" can't be read: the file may end in the middle of it")
    expect ran.stdout.contains("any time  unreadable")
  })
}

// Some dates go on in a CONC line. Each cut is in a date, or at the end of one of its lines.
test "a file that's cut short has each date in full, or else reports it and doesn't use it" (
  seed: u64,
) {
  var rng = random.stream(seed, 1), file = "", cuts = List<(Size, Size, Bool)>(), number: Size = 0
  for line in true_transcript(seed, 1).lines {
    is_date = line.starts_with("2 DATE ")
    (start, end) = (line[..line.size - 1], line[line.size - 1..])
    parts: List<Text> = if is_date and rng.chance(0.3) { [start, "3 CONC {end}"] } else { [line] }
    for at, part in parts {
      if is_date {
        cuts.push((file.size + rng.between("2 DATE".size, part.size), number + 1, false))
      }

      file.add("{part}\n")
      if is_date and at == parts.size - 1 { cuts.push((file.size, number + 1, true)) }
    }

    number += parts.size
  }

  whole = reader.read(file, exact_style).events.flat_map(event => event.dates)
  for (size, line, is_ended) in cuts {
    tree = reader.read(file[..size], exact_style)
    dates = tree.events.flat_map(event => event.dates)
    expect dates.any(date => date.line == line)
    for date in dates {
      if date.line == line and not is_ended {
        expect date.span is none
      } else {
        expect whole.has(date)
      }
    }

    reported = tree.warnings.filter(warning => warning.message.ends_with("in the middle of it"))
    expect reported.map(warning => warning.line) == if is_ended { [] } else { [line] }
  }
}

test "the age that a file stops on is unreadable" {
  start = "0 @A@ INDI|1 DEAT|2 AGE {each("7", "|3 CONC 7")}"
  expect ages_of(tree_as_written(start)) == []
  expect warnings_of(tree_as_written(start))[1..] == [`3: the age "7" can't be read`]
  expect ages_of(tree_as_written(start + "|")) == ["3: @A@ 7 at death"]
}

// Begins a file whose last line so far links a child to a couple, from either end.
fn each_link() -> Text {
  family = "0 @F@ FAM|1 HUSB @H@|1 WIFE @W@"
  each("{couple}|{family}|0 @A@ INDI|1 FAMC @F@", "{couple}|0 @A@ INDI|{family}|1 CHIL @A@")
}

fn parents_in(tree: Tree) -> Set<Size> {
  partners = tree.families.flat_map(family => family.partners)
  Set.of(partners.filter(partner => not partner.children.is_empty()).map(partner => partner.person))
}

test "wherever a link's detail is cut off, nobody is used whom the whole line rules out" {
  start = "{each_link()}{each("", "|2 PEDI birth")}|2 {each("PEDI", "STAT", "_FREL", "_MREL")} "
  value = each("birth", "Natural", "foster", "Step", "proven", "disproven", "challenged")
  allowed = parents_in(tree_as_written("{start}{value}|"))
  for size in 0..=value.size {
    for cut in [Text(value[..size]), "{value[..size]}|3 CONC"] {
      expect allowed.has_all(parents_in(tree_as_written("{start}{cut}")))
    }
  }
}

test "a STAT rules out both partners if it's cut off, whatever it says" {
  status = each("STAT", "stat p", "STAT proven", "STAT pro|3 CONC ven")
  lines = "{each_link()}|2 PEDI birth|2 {status}"
  cut = tree_as_written(lines)
  expect parents_in(cut).is_empty()
  expect cut.warnings.map(warning => warning.message)
    == ["no TRLR follows this record, so the file may have been cut short"]
  expect parents_in(tree_as_written(lines + each("|", "|2 NOTE cut", "|0 TRLR"))).size == 2
}

test "a disproven mother isn't used if the file stops in the middle of saying so" with scenarios {
  input = "0 HEAD|0 @M@ INDI|1 BURI|2 DATE 1858|0 @F@ FAM|1 WIFE @M@|0 @C@ INDI|1 BIRT|2 DATE 1860"
    + "|1 FAMC @F@|2 STAT dispr"
  report = """
    Checked 2 people and 1 family: 0 contradictions, 1 warning.

    Warnings
      line 7: no TRLR follows this record, so the file may have been cut short

    Dates as recorded, and the days that are possible (Gregorian)

    @M@
      birth   -     31 DEC 1858 or earlier     inferred
      death   -     31 DEC 1858 or earlier     inferred
      burial  1858  1 JAN 1858 to 31 DEC 1858

    @C@
      birth  1860  1 JAN 1860 to 31 DEC 1860
      death  -     1 JAN 1860 to 15 JAN 1984  inferred
    """

  expect_report_as_written(input, 0, report)
}
