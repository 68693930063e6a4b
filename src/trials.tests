// Helps tests to check a made-up history. A seed draws the history and how it's written down.
import random
import ./chronology { Limits }
import ./date_value { DateStyle }
import ./history { History }
import ./printed { Printed, Row }
import ./report { Report }
import ./samples { exact_style }
import ./scribe { slack_years }
import ./slack { Slack }
import ./transcript { Entry, Informant, Transcript, noun_of }

pub type FamilyCount = Int where 1 <= it <= 6

pub fn true_transcript(
  seed: u64,
  families: FamilyCount,
  informant: Informant = :silent,
) -> Transcript {
  var rng = random.new(seed)
  history = History.draw(edit rng, families)
  Transcript.of(edit rng, history, informant)
}

// The limits are the tightest that the history met before its mistakes were put in.
pub fn mistaken_transcript(
  seed: u64,
  families: FamilyCount,
  informant: Informant = :silent,
) -> (Transcript, Limits) {
  var rng = random.new(seed)
  var history = History.draw(edit rng, families)
  limits = history.limits()
  history.garble(edit rng)
  (Transcript.of(edit rng, history, informant), limits)
}

pub fn report_of(transcript: Transcript, limits: Limits) -> Report {
  report_until(transcript, limits, transcript.history.scribe.old_style_until())
}

pub fn report_until(transcript: Transcript, limits: Limits, old_style_until: Int?) -> Report {
  Report.of(
    transcript.file(),
    DateStyle { about: Slack.of_years(slack_years), old_style_until },
    limits,
  )
}

pub fn print(report: Report) -> Printed {
  var bytes = List<u8>()
  report.write(piece => bytes.extend(piece))
  Printed.read(bytes.utf8() else panic("the report is text"))
}

pub fn print_file(file: Str, limits: Limits = Limits {}) -> Printed {
  print(Report.of(file, exact_style, limits))
}

// Events of one kind are listed in the file's order.
pub fn row_of(printed: Printed, transcript: Transcript, entry: Entry) -> Row {
  rows = printed.rows.filter(
    row => row.heading.ends_with(entry.owner) and row.noun == noun_of(entry.tag)
  )
  rows[transcript.alike(entry).find(entry) else panic("an entry is like itself")]
}
