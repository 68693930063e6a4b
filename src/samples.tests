// Helps tests to write small trees.
import ./date_value { DateStyle }
import ./reader
import ./slack { Slack, no_slack }
import ./tree { Tree }

pub const exact_style = DateStyle { about: no_slack }

// Makes a file of just these lines, which "|" separates. It adds no last line ending and no TRLR.
pub fn as_written(lines: Str) -> Text { lines.replace("|", "\n") }

// Makes a whole file of records in which "|" separates the lines.
pub fn file_of(records: [Str]) -> Text { as_written(records.join("|") + "|0 TRLR|") }

pub fn tree_as_written(lines: Str) -> Tree { reader.read(as_written(lines), exact_style) }

pub fn tree_of(records: [Str]) -> Tree {
  reader.read(file_of(records), DateStyle { about: Slack.of_years(2) })
}

pub fn warnings_of(tree: Tree) -> List<Text> {
  tree.warnings.map(warning => "{warning.line}: {warning.message}")
}
