// Spoils some dates of a made-up file, and adds dates in places that no rule uses.
import random { Rng }
import ./scribe { one_of }
import ./transcript { Entry, Transcript }

pub data Spoiled {
  lines: List<Text> = [],
  // The same file with a NOTE in place of each added date, and of all a spoiled event's dates.
  undated_lines: List<Text> = [],
  unreadable: List<(Size, Text)> = [],
  entries: List<Entry> = [],
}

// Most of these keep the true date in sight, for a reader that guesses to find.
fn spoil(edit rng: Rng, value: Str) -> Text {
  one_of(edit rng, [
    "{value}?",
    "c. {value}",
    "({value})",
    "{value} (or so)",
    "{value} OR 1851",
    "{value} {value}",
    "{value}/5/6",
    "BET {value}",
    "FROM {value} TO",
    "BEF ABT {value}",
    "@#DHEBREW@ {value}",
    "BET {value} AND 31 APR 2500",
    "BET 2500 AND {value}",
    "30 FEB {rng.between(1500, 2000)}",
    "12 MAR {rng.between(1, 99)}",
    "FEB 1699/{rng.between(1, 9)}",
    "",
  ])
}

fn Spoiled.add(edit self, line: Str) {
  @lines.push(line)
  @undated_lines.push(line)
}

fn Spoiled.add_date(edit self, edit rng: Rng, level: Int, value: Str, is_spoiled: Bool) {
  written: Text = if is_spoiled { spoil(edit rng, value) } else { value }
  @lines.push("{level} {one_of(edit rng, ["DATE", "DATE", "date"])} {written}")
  @undated_lines.push("{level} NOTE")
  if is_spoiled { @unreadable.push((@lines.size, written)) }
}

// Adds a date below these tags, which start at the given level.
fn Spoiled.add_aside(edit self, edit rng: Rng, level: Int, tags: Str) {
  for depth, tag in tags.words().list() { @add("{level + depth} {tag}") }
  is_spoiled = rng.chance(0.5)
  @add_date(edit rng, level + tags.words().count(), "1 JAN 1000", is_spoiled)
}

pub fn Spoiled.of(edit rng: Rng, transcript: Transcript) -> Spoiled {
  var spoiled = Spoiled {}, bad_lines = Set<Size>()
  for entry in transcript.entries {
    for line in entry.date_lines {
      if rng.chance(0.25) { bad_lines.add(line) }
    }

    if entry.date_lines.any(line => bad_lines.has(line)) { spoiled.entries.push(entry) }
  }

  for at, line in transcript.lines {
    if spoiled.entries.any(entry => entry.date_lines.has(at + 1)) {
      spoiled.add_date(edit rng, 2, line.trim_prefix("2 DATE "), bad_lines.has(at + 1))
    } else {
      spoiled.add(line)
    }

    if not rng.chance(0.2) { continue }
    if line.starts_with("2 DATE") { spoiled.add_aside(edit rng, 2, "SOUR DATA") }
    if line.starts_with("0 ") {
      tags = one_of(edit rng, ["", "OCCU", "RESI", "CHAN", "SOUR DATA"])
      spoiled.add_aside(edit rng, 1, tags)
    }
  }

  spoiled
}
