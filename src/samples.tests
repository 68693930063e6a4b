// Helps tests to write small trees.
import ./date_value { DateStyle }
import ./reader
import ./slack { Slack }
import ./tree { Tree }

// Makes a file of records in which "|" separates the lines.
pub fn file_of(records: [Str]) -> Text { records.join("\n").replace("|", "\n") + "\n0 TRLR\n" }

pub fn tree_of(records: [Str]) -> Tree {
  reader.read(file_of(records), DateStyle { about: Slack.of_years(2) })
}

pub fn warnings_of(tree: Tree) -> List<Text> {
  tree.warnings.map(warning => "{warning.line}: {warning.message}")
}
