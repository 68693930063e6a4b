// Finds the record that a pointer leads to.
import ./gedcom { Node }
import ./tree { Tree }

// GEDCOM 7's pointer to nobody.
const void = "@VOID@"

// What a record is known by. One that no pointer names is told apart by the `line` where it
// appears.
pub data Key { id: Text, line: Size? = none }

pub fn Key.of_record(record: Node) -> Key {
  if record.id() is some(id) { Key { id } } else { Key { id: "", line: record.number() } }
}

pub fn Key.of_pointer(link: Node) -> Key { Key { id: link.value() } }

// A FAMC that's empty or @VOID@ stands for a family of its own, which has no record.
pub fn Key.of_famc(link: Node) -> Key {
  id = link.value()
  line: Size? = if id.is_empty() or id == void { link.number() } else { none }
  Key { id, line }
}

// An id that several records share leads to none of them.
pub type Target = record(Size) | damaged | several
pub type Ids { targets: Map<Key, Target> }

pub fn Ids.new() -> Ids { Ids { targets: Map() } }

pub fn Ids.add(edit self, record: Node, target: Target) {
  key = Key.of_record(record)
  @targets[key] = if @targets.has(key) { :several } else { target }
}

// Returns the record's position in the tree.
pub fn Ids.find(self, key: Key) -> Size? {
  if @targets.get(key) is some(:record(position)) { position } else { none }
}

pub fn Ids.find_or_warn(self, key: Key, line: Size, edit tree: Tree) -> Size? {
  problem = match @targets.get(key) {
    some(:record(position)) => return position
    some(:damaged) => "a record that's left out"
    some(:several) => "more than one record"
    none => "no record of the right kind"
  }

  if key.id != void {
    tree.warn(line, "\"{key.id}\" points to {problem}, so this link isn't used")
  }

  none
}
