import random
import ./date_value { DateStyle }
import ./report { Report }
import ./scribe { slack_years }
import ./slack { Slack }
import ./tangle { draw_tangle, file_of_tangle }
import ./transcript { Informant }
import ./trials { FamilyCount, mistaken_transcript, print_file }

// Describes each record by its tag and its children's.
fn outline(bytes: [u8]) -> Text {
  var parts = List<Text>()
  each_record(decode(bytes), record => {
    parts.push(match record {
      :whole(node) => {
        children = node.children().map(child => "{child.number()} {child.tag()}={child.value()}")
        "{node.id() else ""}{node.tag()}({children.join(", ")})"
      }
      :damaged(first, bad) => "damaged({first.number()}, {bad})"
    })
  })

  parts.join(" ")
}

const sample = "0 HEAD\n0 @I1@ INDI\n1 NAME Zoë\n  1 BIRT\n2 DATE 1850\n\n1 sex F\n0 TRLR\n"
const sample_outline = "HEAD() @I1@INDI(3 NAME=Zoë, 4 BIRT=, 7 SEX=F) TRLR()"

test "levels make records, whatever the lines end with" {
  expect outline(sample.replace("\n", each("\n", "\r\n", "\r", "\n\r"))) == sample_outline
}

test "UTF-8 and UTF-16 are read, with or without a byte-order mark" {
  text = each("", "\u{FEFF}") + sample
  var units = List<u16>(), little = List<u8>(), big = List<u8>()
  units.extend_utf16(text)
  for unit in units {
    little.put_le16(unit)
    big.put_be16(unit)
  }

  expect outline(text) == sample_outline
  expect outline(little) == sample_outline
  expect outline(big) == sample_outline
}

test "another encoding only spoils a letter" {
  expect outline(concat(["0 INDI\n1 NAME Zo", [0xEB]])) == "INDI(2 NAME=Zo\u{FFFD})"
}

test "a value is joined with its continuations" {
  expect outline("0 INDI\n1 NAME An\n2 CONC n\n2 CONT Lee") == "INDI(2 NAME=Ann Lee)"
}

test "a bad line, or a skipped level, spoils its record and no other" {
  bad = each("1BURI", "3 DATE 1900", "stray words", "1", "1 @X@")
  expect outline("0 INDI\n1 BIRT\n{bad}\n2 DATE 1900\n0 TRLR") == "damaged(1, 3) TRLR()"
}

test "a file has to begin with a record" {
  expect outline(each("", "\n", "name,born\n0 HEAD", "1 NAME Ann")) fails NotGedcom {}
}

test "a tag is found at any depth" {
  each_record("0 INDI\n1 BIRT\n2 DATE 18\n3 CONC 50\n2 SOUR\n3 DATE 1990", record => {
    :whole(node) = record else panic("the record is whole")
    expect node.descendants_tagged("DATE").map(date => date.value()) == ["1850", "1990"]
  })
}

// Some records are followed by a blank line, as in a file that was edited by hand.
test "the report is the same whichever ending the lines have" (seed: u64, families: FamilyCount) {
  (transcript, limits) = mistaken_transcript(seed, families)
  var rng = random.stream(seed, 1)
  lines = transcript.lines.map(line => {
    if line.starts_with("0 ") and rng.chance(0.3) { "\n{line}" } else { line }
  })

  file = lines.join("\n") + "\n"
  ending = each("\r", "\r\n", "\n\r")
  expect print_file(file.replace("\n", ending), limits) == print_file(file, limits)
}

test "the case of a file's letters changes none of its facts" (seed: u64, families: FamilyCount) {
  (transcript, limits) = mistaken_transcript(seed, families, each(Informant.silent, :mistaken))
  style = DateStyle { about: Slack.of_years(slack_years) }
  for file in [transcript.file(), file_of_tangle(draw_tangle(seed))] {
    lower = Report.of(file.lower_ascii(), style, limits)
    upper = Report.of(file.upper_ascii(), style, limits)
    expect lower.built == upper.built
    expect lower.tree.warnings.size == upper.tree.warnings.size
  }
}
