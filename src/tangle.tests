// Draws a few records whose links go anywhere at all, as they may after a careless merge.
import random
import ./samples { file_of }
import ./scribe { one_of }

// `id` is empty if the record has none. Each of `details` is a line of level 1 and those below it.
pub data Sketch { id: Text, tag: Text, details: List<Text>, is_damaged: Bool = false }

pub fn draw_tangle(seed: u64) -> List<Sketch> {
  var rng = random.new(seed), records = List<Sketch>()
  (people, families) = (rng.between(1, 4), rng.between(1, 2))
  for at in 0..people + families {
    var details = List<Text>()
    for _ in 0..rng.below(6) {
      (person, family) = ("@I{rng.below(people)}@", "@F{rng.below(families)}@")
      date = one_of(edit rng, ["", "|2 DATE {rng.between(1700, 1900)}"])
      sex = one_of(edit rng, ["F", "M"])
      details.push(
        if at < people {
          one_of(edit rng, ["FAMC {family}", "CENS{date}", "BIRT{date}", "DEAT{date}", "SEX {sex}"])
        } else {
          one_of(edit rng, [
            "HUSB {person}",
            "WIFE {person}",
            "CHIL {person}",
            "MARR{date}",
            "MARR N",
          ])
        }
      )
    }

    records.push(
      if at < people {
        Sketch { id: "@I{at}@", tag: "INDI", details }
      } else {
        Sketch { id: "@F{at - people}@", tag: "FAM", details }
      }
    )
  }

  records
}

// Here some records are damaged too, and some have lost their id or have another's.
pub fn draw_broken_tangle(seed: u64) -> List<Sketch> {
  var rng = random.stream(seed, 1), records = draw_tangle(seed)
  ids = records.map(record => record.id) + [""]
  for edit record in records {
    if rng.chance(0.3) { record.id = one_of(edit rng, ids) }
    record.is_damaged = rng.chance(0.2)
  }

  records
}

pub fn Sketch.lines(self) -> List<Text> {
  var lines: List<Text> = ["0 {@id} {@tag}"]
  for detail in @details {
    for line in "1 {detail}".split('|') { lines.push(line) }
  }

  if @is_damaged { lines.push("stray words") }
  lines
}

pub fn file_of_tangle(records: [Sketch]) -> Text {
  file_of([records.flat_map(record => record.lines()).join("|")])
}
