// Remembers which event last pushed each event later, as a forest.
//
// The nodes are linked in preorder, so a node's descendants are the deeper ones right after it.

pub type Forest {
  // These have an extra node at the end, which is the parent of all the roots.
  next: List<Size>,
  previous: List<Size>,
  depth: List<Int>,
}

const detached = -1

// Makes every node a root.
pub fn Forest.new(size: Size) -> Forest {
  Forest {
    next: List.filled_by(size + 1, node => if node == size { 0 } else { node + 1 }),
    previous: List.filled_by(size + 1, node => if node == 0 { size } else { node - 1 }),
    depth: List.filled_by(size + 1, node => if node == size { 0 } else { 1 }),
  }
}

pub fn Forest.has(self, node: Size) -> Bool { @depth[node] != detached }

// A node counts as being under itself.
pub fn Forest.is_under(self, node: Size, ancestor: Size) -> Bool {
  if not @has(ancestor) { return false }
  var at = ancestor
  while at != node {
    at = @next[at]
    if @depth[at] <= @depth[ancestor] { return false }
  }

  true
}

fn Forest.link(edit self, first: Size, second: Size) {
  @next[first] = second
  @previous[second] = first
}

// Makes a node a child of one that isn't under it. Its descendants leave the forest.
pub fn Forest.move(edit self, node: Size, parent: Size) {
  if @has(node) {
    var after = @next[node]
    while @depth[after] > @depth[node] {
      @depth[after] = detached
      after = @next[after]
    }

    @link(@previous[node], after)
  }

  @link(node, @next[parent])
  @link(parent, node)
  @depth[node] = @depth[parent] + 1
}

test "a node that moves loses its descendants" {
  var forest = Forest.new(4)
  forest.move(1, 0)
  forest.move(2, 1)
  expect forest.is_under(2, 0) and not forest.is_under(0, 2) and not forest.is_under(3, 0)
  forest.move(1, 3)
  expect forest.is_under(1, 3) and not forest.is_under(1, 0) and not forest.has(2)
}
