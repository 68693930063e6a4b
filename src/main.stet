// treedates [OPTIONS] [FILE]
import cli
import io
import ./calendar { Years }
import ./chronology { Limits }
import ./date_value { DateStyle }
import ./gedcom { NotGedcom }
import ./report { Report }
import ./slack { Slack }

const usual = Limits {}
const usual_slack = Slack.of_years(5)

// Narrows the dates in a GEDCOM family tree, and explains what can't be true.
data Options {
  file: cli.File?,  // the tree, or else standard input is read
  // how far either way ABT, CAL, EST and INT reach, as in 5y, 18m or 30d
  about: Slack = usual_slack,
  age_slack: Slack = usual.age_slack,  // how far either way an age in years alone may be off
  old_style_until: Years?,  // up to this year, a date may be Julian or count its year from March
  min_parent_age: Years = usual.min_parent_age,  // the youngest age at a child's birth
  max_mother_age: Years = usual.max_mother_age,  // a mother's oldest age at a birth
  max_father_age: Years = usual.max_father_age,  // a father's oldest age at a birth
  min_marriage_age: Years = usual.min_marriage_age,  // the youngest age at a marriage
  max_age: Years = usual.max_age,  // the oldest age that anyone reaches
}
  where min_parent_age <= max_mother_age, "--min-parent-age is above --max-mother-age",
    min_parent_age <= max_father_age, "--min-parent-age is above --max-father-age",
    min_parent_age <= max_age, "--min-parent-age is above --max-age",
    min_marriage_age <= max_age, "--min-marriage-age is above --max-age"

Options is cli.Cli {
  file as "FILE",
  about as "--about SLACK",
  age_slack as "--age-slack SLACK",
  old_style_until as "--old-style-until YEAR"
}

fn Options.limits(self) -> Limits {
  Limits {
    min_parent_age: @min_parent_age,
    max_mother_age: @max_mother_age,
    max_father_age: @max_father_age,
    min_marriage_age: @min_marriage_age,
    max_age: @max_age,
    age_slack: @age_slack,
  }
}

fn check(options: Options) -> Report {
  input = io.reader_or_stdin(options.file?.path())
  style = DateStyle { about: options.about, old_style_until: options.old_style_until }
  Report.of(input.read_all(), style, options.limits())
}

fn main() -> u8 {
  options = cli.read<Options>("treedates") catch e { return cli.report(e) }
  checked = check(options) catch e {
    return match e {
      io.Error(reason) => io.report(2, "treedates: {reason}")
      NotGedcom(_) => io.report(2, "treedates: this isn't GEDCOM, which begins with 0 HEAD")
    }
  }

  io.with_stdout(add => checked.write(add)) catch e {
    return io.report(3, "treedates: the report is incomplete: {e}")
  }

  if checked.solution.doubts.conflicts.is_empty() { 0 } else { 1 }
}
