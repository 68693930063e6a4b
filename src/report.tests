// These check made-up histories from end to end.
import ./model { all_facts, exact_spans, expect_minimal_conflict }
import ./printed { read_span }
import ./scribe { slack_years }
import ./slack { Slack, no_slack }
import ./statements { read_back, statements_of }
import ./tangle { draw_tangle, file_of_tangle }
import ./transcript { Informant }
import ./tree { Kind }
import ./trials {
  FamilyCount, mistaken_transcript, print, print_file, report_of, report_until, row_of,
  true_transcript,
}

test "a true history is never impossible, and no true day is narrowed away" (
  seed: u64,
  families: FamilyCount,
) {
  transcript = true_transcript(seed, families, each(Informant.silent, :truthful))
  printed =
    print(report_of(transcript, Limits { ..transcript.history.limits(), age_slack: no_slack }))
  expect printed.contradictions == []
  expect printed.warnings.size == transcript.warnings.size
  for at, (line, words) in transcript.warnings {
    expect printed.warnings[at].line == line and printed.warnings[at].text.contains(words)
  }

  expect printed.rows.size == transcript.entries.size
  for entry in transcript.entries {
    row = row_of(printed, transcript, entry)
    expect row.written == if entry.date_lines.is_empty() { "-" } else { transcript.written(entry) }
    expect row.span.has(entry.day)
  }
}

test "under limits that a history may break, each explanation is a minimal conflict" (
  seed: u64,
  families: FamilyCount,
) {
  checked = report_of(true_transcript(seed, min(families, 3)), Limits { max_age: 70 })
  for facts in checked.solution.doubts.conflicts {
    expect_minimal_conflict(checked.built.network, facts)
  }
}

test "an explanation's sentences, read back with their lines, are a minimal conflict" (
  seed: u64,
  families: FamilyCount,
) {
  (transcript, limits) =
    mistaken_transcript(seed, min(families, 3), each(Informant.silent, :mistaken))
  statements = statements_of(transcript, limits)
  for contradiction in print(report_of(transcript, limits)).contradictions {
    (network, said) = read_back(transcript, statements, contradiction.facts)
    expect exact_spans(network, said.join([])) is none
    for dropped in said {
      expect exact_spans(network, said.filter(facts => facts != dropped).join([])) is not none
    }
  }
}

test "every rule that applies is a fact, with its own sentence and line, and there are no others" (
  seed: u64,
  families: FamilyCount,
) {
  (transcript, limits) = mistaken_transcript(seed, families, each(Informant.silent, :mistaken))
  checked = report_of(transcript, limits)
  cited = List.filled_by(checked.built.network.gaps.size, at => {
    citation = cite(checked.tree, limits, checked.built, :gap(at))
    "{citation.line}: {citation.sentence}"
  })

  due = statements_of(transcript, limits).map(due => "{due.remark.line}: {due.remark.text}")
  expect cited.sorted() == due.sorted()
}

test "the table gives each event its narrowest span, and says how that came about" (
  seed: u64,
  families: FamilyCount,
) {
  (transcript, limits) = mistaken_transcript(seed, min(families, 3))
  checked = report_of(transcript, limits)
  (tree, network, printed) = (checked.tree, checked.built.network, print(checked))
  trusted = all_facts(network).filter(fact => not checked.solution.doubts.facts.has(fact))
  narrowest = exact_spans(network, trusted) else panic("what isn't in doubt is compatible")
  cited_lines = printed.contradictions.flat_map(each => each.facts.map(fact => fact.line))
  events = tree.people.flat_map(each => each.events) + tree.families.flat_map(each => each.events)
  expect printed.rows.size == events.size
  for at, event in events {
    (row, dates) = (printed.rows[at], tree.events[event].dates)
    expect row.span == read_span(narrowest[event].text())
    is_cited = dates.first() is some(date) and cited_lines.has(date.line)
    expect (row.remark == "in doubt") == is_cited
    if is_cited { continue }
    expect (row.remark == "") == (narrowest[event] == network.dates[event])
    if row.remark != "" {
      expect (row.remark == "inferred") == (network.dates[event] == Span {})
    }
  }
}

// This keeps a change to the generator from quietly leaving a kind of history out.
test "the histories have every kind of event, link and date" {
  transcripts = List.filled_by(40, seed => true_transcript(u64(seed), 4))
  files = transcripts.map(transcript => transcript.file()).join("")
  for kind in Kind.all { expect files.contains("1 {kind.tag}\n2 DATE") }
  for words in ["PEDI adopted", "1 ADOP", "_FREL Adopted", "JULIAN", "/", "ABT", "BET", "FROM"] {
    expect files.contains(words)
  }

  for words in ["2 dates", "isn't clear"] {
    expect transcripts.any(transcript => transcript.warnings.any(due => due.1.contains(words)))
  }

  expect transcripts.any(transcript => transcript.history.people.any(child => {
    family = transcript.history.families[child.born_into else return false]
    family.partners.any(parent => transcript.history.people[parent].died == child.born - 300)
  }))

  // Some unmarked dates are only possible in the Old Style.
  expect transcripts.any(transcript => {
    style = DateStyle { about: Slack.of_years(slack_years) }
    Report.of(transcript.file(), style, transcript.history.limits()).solution.doubts.conflicts != []
  })
}

test "the mistakes make contradictions with and without the hint, and loops" {
  found = List.filled_by(60, seed => u64(seed)).flat_map(seed => {
    (transcript, limits) = mistaken_transcript(seed, 6)
    print(report_until(transcript, limits, none)).contradictions
  })

  expect found.count(each => each.has_hint) >= 10 and found.count(each => not each.has_hint) >= 10
  expect found.any(each => not each.facts[0].text.contains(" is dated "))
  expect found.any(each => each.facts.size >= 5)
}

test "however tangled the links, no two contradictions say the same thing" (seeds: [u64; 20]) {
  for seed in seeds {
    found = print_file(file_of_tangle(draw_tangle(seed))).contradictions
    said = found.map(each => each.facts.map(fact => "{fact.line}: {fact.text}").sorted())
    expect Set.of(said).size == said.size
  }
}
