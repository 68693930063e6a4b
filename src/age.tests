import random
import server/scenarios { run_command }
import ./main { expect_report, with_tool }
import ./samples { file_of }
import ./scribe { Scribe, one_of }

fn days_at(value: Str, slack: Str = "0d") -> Span {
  age = Age.parse(value) else panic("the age can be read")
  age.span(Slack.read(slack) else panic("the slack can be read"))
}

test "an age runs to one more of its last unit, with 20 days to spare at each end" {
  expect days_at("40y") == Span { earliest: 14_610 - 20, latest: 14_975 + 20 }
  expect days_at("40y 3m") == Span { earliest: 14_701 - 20, latest: 14_731 + 20 }
  expect days_at("6w") == Span { earliest: 42 - 20, latest: 49 + 20 }
  expect days_at("72y 3m 1w 2d") == Span { earliest: 26_398 - 20, latest: 26_399 + 20 }
}

test "a sign leaves one end open, and the other is at the age itself" {
  expect days_at(">40y") == Span { earliest: 14_610 - 20 }
  expect days_at("<40y") == Span { latest: 14_610 + 20 }
}

test "the slack widens only an age in years alone, before its ends are rounded down" {
  expect days_at("1y", "6m") == Span { earliest: 182 - 20, latest: 913 + 20 }
  expect days_at("0y", "1m") == Span { earliest: -31 - 20, latest: 395 + 20 }
  expect days_at("INFANT", "10d") == Span { latest: 375 + 20 }
  value = each("40y 0m", "12m", ">1y 1d", "STILLBORN")
  expect days_at(value, "2y") == days_at(value)
}

test "each form of age has its own days" with scenarios {
  records: List<Str> = [
    "0 @A@ INDI|1 DEAT|2 DATE 6 MAY 1889|2 AGE 71y 7m 9d",
    "0 @B@ INDI|1 DEAT|2 DATE 6 MAY 1889|2 AGE 1Y3M",
    "0 @C@ INDI|1 CHR|2 DATE @#DJULIAN@ 1 SEP 1700|2 AGE 6w",
    "0 @D@ INDI|1 DEAT|2 DATE 6 MAY 1889|2 AGE Infant",
    "0 @E@ INDI|1 DEAT|2 DATE 6 MAY 1889|2 AGE STILLBORN",
    "0 @G@ INDI|1 IMMI|2 DATE 1889|2 AGE CHILD",
  ]

  report = """
    Checked 6 people and 0 families: 0 contradictions, 0 warnings.

    Dates as recorded, and the days that are possible (Gregorian)

    @A@
      birth  -           6 SEP 1817 to 17 OCT 1817  inferred
      death  6 MAY 1889  6 MAY 1889

    @B@
      birth  -           16 DEC 1887 to 25 FEB 1888  inferred
      death  6 MAY 1889  6 MAY 1889

    @C@
      birth        -                      5 JUL 1700 to 21 AUG 1700  inferred
      christening  @#DJULIAN@ 1 SEP 1700  12 SEP 1700
      death        -                      12 SEP 1700 to 5 SEP 1823  inferred

    @D@
      birth  -           17 OCT 1887 to 6 MAY 1889  inferred
      death  6 MAY 1889  6 MAY 1889

    @E@
      birth  -           15 APR 1889 to 6 MAY 1889  inferred
      death  6 MAY 1889  6 MAY 1889

    @G@
      birth        -     13 JUN 1880 to 31 DEC 1889  inferred
      immigration  1889  1 JAN 1889 to 31 DEC 1889
      death        -     1 JAN 1889 to 14 JAN 2013   inferred
    """

  expect_report(records, 0, report, "--age-slack 6m")
}

test "an age in the census of 1841 fits with a slack of five years" with scenarios {
  input = file_of(["0 @A@ INDI|1 BIRT|2 DATE 7 JUN 1796|1 CENS|2 DATE 6 JUN 1841|2 AGE 40"])
  with_tool(() => {
    expect run_command("", input: input).exit_code == 1
    expect run_command("--age-slack 5y", input: input).exit_code == 0
  })
}

test "an age may be written in several ways" {
  (value, plain) = each(
    ("53", "53y"),
    ("> 021", ">21y"),
    ("1Y3M", "1y 3m"),
    ("1y   2d", "1y 2d"),
    ("Child", "<8y"),
    ("infant", "<1y"),
    ("STILLBORN", "0d"),
  )

  expect Age.parse(value) == Age.parse(plain) and Age.parse(value) is not none
}

test "no other form is guessed at" {
  for value in [
    "", "<", "y", "abt 40", "40?", "40 y", "4 0", "40yy", "40 years", "40y 3", "40y, 3m", "3m 60y",
    "1y 2y", "1000y", "0040", "1y 1000d", "-1y", "+1y", "1.5y", "40-45", "<>1y", "<=1y", "1y<",
    "<CHILD", "CHILD 3y", "½", "４０",
  ] {
    expect Age.parse(value) is none
  }
}

type Count = Int where 0 <= it <= 999

// A float holds each of these lengths exactly.
test "any parts in their order give the days that the rule does" (
  counts: [Count?; 4],
  slack: Slack,
  seed: u64,
) {
  var rng = random.new(seed), parts = "", start = 0.0, last = 0.0
  for at, (letter, days) in [("y", 365.25), ("m", 365.25 / 12.0), ("w", 7.0), ("d", 1.0)] {
    count = counts[at] else continue
    parts.add("{one_of(edit rng, ["", " ", "  "])}{count}{letter}")
    (start, last) = (start + F64(count) * days, days)
  }

  if parts == "" { return }
  wider = if last == 365.25 { F64(slack.months()) * 365.25 / 12.0 + F64(slack.days()) } else { 0.0 }
  earliest = (start - wider - 20.0).floor().to_int()
  expect days_at(parts, "{slack}")
    == Span { earliest, latest: (start + last + wider + 20.0).floor().to_int() }
  expect days_at(">{parts}", "{slack}") == Span { earliest }
  expect days_at("<{parts}", "{slack}") == Span { latest: (start + wider + 20.0).floor().to_int() }
}

test "no text makes the parser panic" (value: Text, slack: Slack) {
  _ = Age.parse(value)?.span(slack)
}

test "a true age has its true day, with no slack and across a change of calendar" (seed: u64) {
  var rng = random.new(seed)
  for _ in 0..300 {
    // Every life is over by 2099, and until then the calendars differ by up to 13 days.
    scribe = Scribe { changeover: rng.between(-171_000, 45_000), copies_old_style: false }
    lived =
      one_of(edit rng, [rng.below(70), rng.below(1000), rng.below(45_000), rng.below(360_000)])
    born = min(scribe.changeover - rng.below(lived + 30), 47_000 - lived)
    expect days_at(scribe.write_age(edit rng, born, born + lived).text).has(lived)
  }
}
