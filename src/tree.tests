import ./fixtures { Sketch }

fn shop() -> Tree {
  var tree = Tree.new(Branch { mode: :selector, is_reactive: true, label: "shop" })
  for (depth, line) in [(1, "sequence escape"), (2, "if fire"), (2, "do flee"), (1, "do sweep")] {
    tree.append(depth, node.parse(line))
  }

  tree
}

test "a row knows its subtree, its parent and its next sibling" {
  tree = shop()
  rows: List<Size> = [0, 1, 2, 3, 4]
  expect rows.map(at => tree.end_of(at)) == [5, 4, 3, 4, 5]
  expect rows.map(at => tree.parent_of(at)) == [none, 0, 1, 1, 0]
  expect rows.map(at => tree.next_sibling_of(at)) == [none, 4, 3, none, none]
}

test "a row needs a branch for a parent" {
  var tree = shop()
  expect tree.append(0, node.parse("selector other")) fails Refusal.second_root
  expect tree.append(2, node.parse("do hum")) fails Refusal.no_parent
  expect tree == shop()
}

// Writes a tree on one line, with a dot for each level.
fn shape(tree: Tree) -> Text {
  tree.rows[1..].map(row => ".".repeat(row.depth - 1) + row.node.title()).join(", ")
}

fn after_move(at: Size, direction: Direction) -> (Size, Text) {
  var tree = shop()
  row = tree.move(at, direction)
  (row, shape(tree))
}

test "a node moves with its children" {
  expect after_move(1, :down) == (2, "do sweep, escape, .if fire, .do flee")
  expect after_move(4, :up) == (1, "do sweep, escape, .if fire, .do flee")
  expect after_move(4, :inward) == (4, "escape, .if fire, .do flee, .do sweep")
  expect after_move(2, :outward) == (3, "escape, .do flee, if fire, do sweep")
}

test "a move with nowhere to go is refused" {
  expect after_move(0, each(Direction.all)) fails Refusal.is_root
  expect after_move(2, :up) fails Refusal.is_first
  expect after_move(3, :down) fails Refusal.is_last
  expect after_move(each(2, 3), :inward) fails Refusal.no_branch_above
  expect after_move(1, :outward) fails Refusal.is_outermost
}

fn parents(tree: Tree) -> Map<Id, Id> {
  var found = Map<Id, Id>()
  for at, row in tree.rows {
    if tree.parent_of(at) is some(parent) { found[row.id] = tree.rows[parent].id }
  }

  found
}

test "a move changes no other node's parent" (sketch: Sketch, moves: List<(u8, Direction)>) {
  var tree = sketch.tree()
  for (choice, direction) in moves {
    at = Int(choice) % tree.rows.size
    moved = tree.rows[at].id
    before = parents(tree)
    _ = tree.move(at, direction) catch _ { continue }
    for id, parent in parents(tree) {
      expect (before.get(id) != parent) == (id == moved and direction is :inward | :outward)
    }
  }
}

test "nodes are added, reworded and removed" {
  var tree = shop()
  expect tree.add_inside(1, node.parse("do shout")) == 4
  expect tree.add_after(1, node.parse("selector chores")) == 5
  tree.reword(2, node.parse("if smoke"))
  expect shape(tree) == "escape, .if smoke, .do flee, .do shout, chores, do sweep"
  tree.remove(1)
  expect shape(tree) == "chores, do sweep"
}

test "an edit that would break the outline is refused" {
  var tree = shop()
  hum = node.parse("do hum")
  expect tree.add_inside(2, hum) fails Refusal.no_parent
  expect tree.add_after(0, hum) fails Refusal.second_root
  expect tree.reword(0, hum) fails Refusal.is_root
  expect tree.reword(1, hum) fails Refusal.has_children
  expect tree.remove(0) fails Refusal.is_root
  expect tree == shop()
}
