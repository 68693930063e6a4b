// Finds the record that a pointer leads to.
import ./gedcom { Node }
import ./tree { Tree }

// GEDCOM 7's pointer to nobody.
const void = "@VOID@"

// What a record is known by. One that no pointer names is told apart by the `line` where it
// appears.
pub data Key { id: Text, line: Size? = none }

pub fn Key.of_record(record: Node) -> Key {
  if record.id() is some(id) { Key { id } } else { Key { id: "", line: record.number() } }
}

pub fn Key.of_pointer(link: Node) -> Key { Key { id: link.value() } }

// A FAMC that's empty or @VOID@ stands for a family of its own, which has no record.
pub fn Key.of_famc(link: Node) -> Key {
  id = link.value()
  line: Size? = if id.is_empty() or id == void { link.number() } else { none }
  Key { id, line }
}

// An id that several records share leads to none of them.
pub type Target = record(Size) | damaged | several

// Two maps are quicker than one by Key, since nearly every key is just an id.
pub type Ids { by_id: Map<Text, Target>, by_line: Map<Size, Target> }

pub fn Ids.new() -> Ids { Ids { by_id: Map(), by_line: Map() } }

pub fn Ids.add(edit self, record: Node, target: Target) {
  if record.id() is some(id) {
    if @by_id.put(id, target) is not none { @by_id[id] = :several }
  } else {
    @by_line[record.number()] = target
  }
}

fn Ids.target(self, key: Key) -> Target? {
  if key.line is some(line) { @by_line.get(line) } else { @by_id.get(key.id) }
}

// Returns the record's position in the tree.
pub fn Ids.find(self, key: Key) -> Size? {
  if @target(key) is some(:record(position)) { position } else { none }
}

// Call this for a pointer that `find` can't follow.
pub fn Ids.warn_of_broken(self, key: Key, line: Size, edit tree: Tree) {
  if key.id == void { return }
  problem = match @target(key) {
    some(:record(_)) => panic("the pointer is broken")
    some(:damaged) => "a record that's left out"
    some(:several) => "more than one record"
    none => "no record of the right kind"
  }

  tree.warn(line, "\"{key.id}\" points to {problem}, so this link isn't used")
}

pub fn Ids.find_or_warn(self, key: Key, line: Size, edit tree: Tree) -> Size? {
  position = @find(key)
  if position is none { @warn_of_broken(key, line, edit tree) }
  position
}
