// These check made-up histories from end to end.
import random
import ./model { all_facts, exact_spans, expect_minimal_conflict }
import ./printed { Contradiction, Printed, Remark, read_span }
import ./samples { exact_style, file_of }
import ./scribe { one_of, slack_years }
import ./slack { Slack, no_slack }
import ./spoiled { Spoiled }
import ./statements { read_back, statements_of }
import ./tangle { draw_broken_tangle, draw_tangle, file_of_tangle }
import ./transcript { Ages, Transcript }
import ./tree { Kind }
import ./trials {
  FamilyCount, mistaken_transcript, print, print_file, report_of, report_until, row_of,
  true_transcript,
}

test "a true history is never impossible, and no true day is narrowed away" (
  seed: u64,
  families: FamilyCount,
) {
  transcript = true_transcript(seed, families, each(Ages.left_out, :truthful))
  printed =
    print(report_of(transcript, Limits { ..transcript.history.limits(), age_slack: no_slack }))
  expect printed.contradictions == []
  expect printed.warnings.size == transcript.warnings.size
  for at, (line, words) in transcript.warnings {
    expect printed.warnings[at].line == line and printed.warnings[at].text.contains(words)
  }

  expect printed.rows.size == transcript.entries.size
  for entry in transcript.entries {
    row = row_of(printed, transcript, entry)
    expect row.written == if entry.date_lines.is_empty() { "-" } else { transcript.written(entry) }
    expect row.span.has(entry.day)
  }
}

test "under limits that a history may break, each explanation is a minimal conflict" (
  seed: u64,
  families: FamilyCount,
) {
  checked = report_of(true_transcript(seed, min(families, 3)), Limits { max_age: 70 })
  for facts in checked.solution.conflicts { expect_minimal_conflict(checked.built.network, facts) }
}

test "an explanation's sentences, read back with their lines, are a minimal conflict" (
  seed: u64,
  families: FamilyCount,
) {
  (transcript, limits) =
    mistaken_transcript(seed, min(families, 3), each(Ages.left_out, :misstated))
  statements = statements_of(transcript, limits)
  for contradiction in print(report_of(transcript, limits)).contradictions {
    (network, said) = read_back(transcript, statements, contradiction.facts)
    expect exact_spans(network, said.join([])) is none
    for dropped in said {
      expect exact_spans(network, said.filter(facts => facts != dropped).join([])) is not none
    }
  }
}

test "every rule that applies is a fact, with its own sentence and line, and there are no others" (
  seed: u64,
  families: FamilyCount,
) {
  (transcript, limits) = mistaken_transcript(seed, families, each(Ages.left_out, :misstated))
  checked = report_of(transcript, limits)
  cited = List.filled_by(checked.built.network.gaps.size, at => {
    citation = cite(checked.tree, limits, checked.built, :gap(at))
    "{citation.line}: {citation.sentence}"
  })

  due = statements_of(transcript, limits).map(due => "{due.remark.line}: {due.remark.text}")
  expect cited.sorted() == due.sorted()
}

test "the table gives each event its narrowest span, and says how that came about" (
  seed: u64,
  families: FamilyCount,
) {
  (transcript, limits) = mistaken_transcript(seed, min(families, 3))
  checked = report_of(transcript, limits)
  (tree, network, printed) = (checked.tree, checked.built.network, print(checked))
  trusted = all_facts(network).filter(fact => not checked.solution.in_doubt.has(fact))
  narrowest = exact_spans(network, trusted) else panic("what isn't in doubt is compatible")
  cited_lines = printed.contradictions.flat_map(each => each.facts.map(fact => fact.line))
  events = tree.people.flat_map(each => each.events) + tree.families.flat_map(each => each.events)
  expect printed.rows.size == events.size
  for at, event in events {
    (row, dates) = (printed.rows[at], tree.events[event].dates)
    expect row.span == read_span(narrowest[event].text())
    is_cited = dates.first() is some(date) and cited_lines.has(date.line)
    expect (row.remark == "in doubt") == is_cited
    if is_cited { continue }
    expect (row.remark == "") == (narrowest[event] == network.dates[event])
    if row.remark != "" {
      expect (row.remark == "inferred") == (network.dates[event] == Span {})
    }
  }
}

test "each date that can't be read is reported at its line, and limits nothing" (
  seed: u64,
  families: FamilyCount,
) {
  (transcript, limits) = mistaken_transcript(seed, families)
  var rng = random.stream(seed, 1)
  spoiled = Spoiled.of(edit rng, transcript)
  printed = print(report_of(Transcript { ..transcript, lines: spoiled.lines }, limits))
  reported = printed.warnings.filter_map(warning => {
    (start, reason) = warning.text.cut_text(" can't be read: ")
    if reason is none { none } else { "{warning.line}: {start}" }
  })

  expect reported == spoiled.unreadable.map(((line, value)) => "{line}: the date \"{value}\"")
  for entry in transcript.entries {
    expect (row_of(printed, transcript, entry).remark == "unreadable") == spoiled.entries.has(entry)
  }

  undated = print(report_of(Transcript { ..transcript, lines: spoiled.undated_lines }, limits))
  expect printed.contradictions == undated.contradictions
  expect printed.rows.map(row => row.span) == undated.rows.map(row => row.span)
}

type YearOfChange = Int where 1500 <= it <= 2100

test "the Old Style hint appears just when the option would remove the contradiction" (
  seed: u64,
  families: FamilyCount,
  until: YearOfChange?,
) {
  (transcript, limits) = mistaken_transcript(seed, families, each(Ages.left_out, :misstated))
  checked = report_until(transcript, limits, until.map(year => Int(year)))
  again = report_until(transcript, limits, max(until else 0, 1923))
  for at, contradiction in print(checked).contradictions {
    // The option changes only the spans, so both runs number their facts alike.
    is_removed = exact_spans(again.built.network, checked.solution.conflicts[at]) is not none
    expect contradiction.has_hint == is_removed
  }
}

fn hints(born: Str, christened: Str, old_style_until: Int? = none) -> List<Bool> {
  file = file_of(["0 @A@ INDI|1 BIRT|2 DATE {born}|1 CHR|2 DATE {christened}"])
  checked = Report.of(file, DateStyle { about: no_slack, old_style_until }, Limits {})
  print(checked).contradictions.map(contradiction => contradiction.has_hint)
}

test "the hint goes as far as the calendars differ, and up to 1923" {
  expect hints("20 MAY 1923", "7 MAY 1923") == [true]
  expect hints("20 MAY 1923", "6 MAY 1923") == [false]
  expect hints("20 MAY 1924", "7 MAY 1924") == [false]
}

test "there's no hint for a date that's already read in the Old Style" {
  expect hints("1 JUN 1930", "BET 10 JAN 1930 AND 5 JAN 1930", 1950) == [false]
  expect hints("1 JUN 2100", "29 FEB 2100", 2100) == [false]
}

// This keeps a change to the generator from quietly leaving a kind of history out.
test "the histories have every kind of event, link and date" {
  transcripts = List.filled_by(40, seed => true_transcript(u64(seed), 4))
  files = transcripts.map(transcript => transcript.file()).join("")
  for kind in Kind.all { expect files.contains("1 {kind.tag}\n2 DATE") }
  for words in ["PEDI adopted", "1 ADOP", "_FREL Adopted", "JULIAN", "/", "ABT", "BET", "FROM"] {
    expect files.contains(words)
  }

  for words in ["2 dates", "isn't clear"] {
    expect transcripts.any(transcript => transcript.warnings.any(due => due.1.contains(words)))
  }

  expect transcripts.any(transcript => transcript.history.people.any(child => {
    family = transcript.history.families[child.born_into else return false]
    family.partners.any(parent => transcript.history.people[parent].died == child.born - 300)
  }))

  // Some unmarked dates are only possible in the Old Style.
  expect transcripts.any(transcript => {
    style = DateStyle { about: Slack.of_years(slack_years) }
    Report.of(transcript.file(), style, transcript.history.limits()).solution.conflicts != []
  })
}

test "the mistakes make contradictions with and without the hint, and loops" {
  found = List.filled_by(60, seed => u64(seed)).flat_map(seed => {
    (transcript, limits) = mistaken_transcript(seed, 6)
    print(report_until(transcript, limits, none)).contradictions
  })

  expect found.count(each => each.has_hint) >= 10 and found.count(each => not each.has_hint) >= 10
  expect found.any(each => not each.facts[0].text.contains(" is dated "))
  expect found.any(each => each.facts.size >= 5)
}

test "someone who's their own mother is told so once" {
  records = each(
    "0 @A@ INDI|1 CENS|1 CENS|1 FAMC @F@|0 @B@ INDI|1 FAMC @F@|0 @F@ FAM|1 HUSB @B@|1 WIFE @A@",
    "0 @A@ INDI|1 FAMC @F@|0 @F@ FAM|1 WIFE @A@|1 WIFE @A@",
  )

  found = print_file(file_of([records])).contradictions
  expect found != [] and Set.of(found).size == found.size
}

test "however tangled the links, no two contradictions say the same thing" (seeds: [u64; 20]) {
  for seed in seeds {
    found = print_file(file_of_tangle(draw_tangle(seed))).contradictions
    said = found.map(each => each.facts.map(fact => "{fact.line}: {fact.text}").sorted())
    expect Set.of(said).size == said.size
  }
}

// Some records are followed by a blank line, as in a file that was edited by hand.
test "the report is the same whichever ending the lines have" (seed: u64, families: FamilyCount) {
  (transcript, limits) = mistaken_transcript(seed, families)
  var rng = random.stream(seed, 1)
  lines = transcript.lines.map(line => {
    if line.starts_with("0 ") and rng.chance(0.3) { "\n{line}" } else { line }
  })

  file = lines.join("\n") + "\n"
  ending = each("\r", "\r\n", "\n\r")
  expect print_file(file.replace("\n", ending), limits) == print_file(file, limits)
}

test "the case of a file's letters changes none of its facts" (seed: u64, families: FamilyCount) {
  (transcript, limits) = mistaken_transcript(seed, families, each(Ages.left_out, :misstated))
  style = DateStyle { about: Slack.of_years(slack_years) }
  for file in [transcript.file(), file_of_tangle(draw_tangle(seed))] {
    lower = Report.of(file.lower_ascii(), style, limits)
    upper = Report.of(file.upper_ascii(), style, limits)
    expect lower.built == upper.built
    expect lower.tree.warnings.size == upper.tree.warnings.size
  }
}

// Counts the printed contradictions by hand, trying each count from the highest and each line.
fn expect_most_cited(printed: Printed) {
  lines = Set.of(printed.contradictions.flat_map(each => each.facts.map(fact => fact.line)))
    .keys()
    .sorted()
  var due = List<Remark>()
  for count in reverse 2..printed.contradictions.size + 1 {
    for line in lines {
      citing = printed.contradictions.count(each => each.facts.any(fact => fact.line == line))
      if citing == count and due.size < 10 {
        due.push(Remark { line, text: "{count} contradictions" })
      }
    }
  }

  expect printed.most_cited == due
}

test "the most cited lines are those that a reader would count in the report" (
  seed: u64,
  families: FamilyCount,
) {
  (transcript, limits) = mistaken_transcript(seed, families)
  expect_most_cited(print(report_of(transcript, each(limits, Limits { max_age: 20 }))))
  expect_most_cited(print_file(file_of_tangle(draw_tangle(seed))))
}

test "a contradiction with two facts on one line counts once for it" {
  printed = print_file(file_of([
    "0 @F@ FAM|1 HUSB @H@|1 WIFE @W@|1 CHIL @C@|0 @C@ INDI",
    "0 @H@ INDI|1 BIRT|2 DATE 1900|0 @W@ INDI|1 BIRT|2 DATE 1800",
  ]))

  expect printed.contradictions.map(each => each.facts.count(fact => fact.line == 4)) == [2]
  expect printed.most_cited == []
}

fn cites_an_age(transcript: Transcript, contradiction: Contradiction) -> Bool {
  contradiction.facts.any(fact => transcript.ages.any(age => age.line == fact.line))
}

test "ages only add contradictions, and put no date in doubt" (seed: u64, families: FamilyCount) {
  (transcript, limits) = mistaken_transcript(seed, families, :misstated)
  lines = transcript.lines.map(line => line.replace(" AGE ", " NOTE "))
  ageless = print(report_of(Transcript { ..transcript, lines }, limits))
  printed = print(report_of(transcript, limits))
  count = ageless.contradictions.size
  expect printed.contradictions.first_items(count) == ageless.contradictions
  expect printed.contradictions[count..].all(added => cites_an_age(transcript, added))
  expect printed.has_ages_in_doubt == (printed.contradictions.size > count)
  for at, row in printed.rows {
    wider = ageless.rows[at]
    expect (row.remark == "in doubt") == (wider.remark == "in doubt")
    expect wider.span.cover(row.span) == wider.span
  }

  expect_most_cited(printed)
}

test "the table uses all that the file says, but for the AGE lines that are cited" (seed: u64) {
  (transcript, limits) = mistaken_transcript(seed, 2, :misstated)
  printed = print(report_of(transcript, limits))
  var lines = copy transcript.lines
  for fact in printed.contradictions.flat_map(each => each.facts) {
    lines[fact.line - 1] = lines[fact.line - 1].replace(" AGE ", " NOTE ")
  }

  trusted = print(report_of(Transcript { ..transcript, lines }, limits))
  expect not trusted.has_ages_in_doubt and printed.rows == trusted.rows
}

test "wherever an age is put, it's either used or reported" (seeds: [u64; 20]) {
  for seed in seeds {
    var rng = random.stream(seed, 2), lines = List<Text>(), due = List<Size>()
    for record in draw_broken_tangle(seed) {
      for line in record.lines() {
        lines.push(line)
        var level = 1 + (line[..1].to_int() else continue)
        if rng.chance(0.5) { continue }
        if rng.chance(0.5) and level > 1 {
          lines.push("{level} {one_of(edit rng, ["HUSB", "WIFE"])}")
          level += 1
        }

        lines.push("{level} AGE {one_of(edit rng, ["40y", "3m", "old"])}")
        if not record.is_damaged { due.push(lines.size) }
      }
    }

    checked = Report.of(file_of([lines.join("|")]), exact_style, Limits {})
    reported = checked.tree.warnings.filter(warning => warning.message.starts_with("the age "))
    used = Set.of(checked.built.age_lines).keys()
    expect (used + reported.map(warning => warning.line)).sorted() == due
  }
}

test "the histories have every form of age, and their mistakes add every kind of contradiction" {
  drawn = List.filled_by(60, seed => mistaken_transcript(u64(seed), 4, :misstated))
  files = drawn.map(((transcript, _)) => transcript.file()).join("")
  for words in ["CHILD", "Infant", "STILLBORN", "AGE <", "AGE >", "w\n", "D\n", "2 WIFE\n3 AGE"] {
    expect files.contains(words)
  }

  added = drawn.flat_map(((transcript, limits)) => {
    print(report_of(transcript, limits)).contradictions
      .filter(each => cites_an_age(transcript, each))
  })

  expect added.size >= 50 and added.any(each => not each.facts[0].text.contains(" is dated "))
  cited = added.flat_map(each => each.facts.map(fact => fact.text))
  expect cited.any(text => text.contains("give or take"))
  expect cited.any(text => text.contains("was aged") and text.contains("at the marriage"))
  expect cited.any(text => text.contains("gives an age"))
}
