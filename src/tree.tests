fn shop() -> Tree {
  var tree = Tree.new(Branch { mode: :selector, is_reactive: true, label: "shop" })
  for (depth, line) in [(1, "sequence escape"), (2, "if fire"), (2, "do flee"), (1, "do sweep")] {
    tree.append(depth, node.parse(line))
  }

  tree
}

test "a row knows its subtree, its parent and its next sibling" {
  tree = shop()
  rows: List<Size> = [0, 1, 2, 3, 4]
  expect rows.map(at => tree.end_of(at)) == [5, 4, 3, 4, 5]
  expect rows.map(at => tree.parent_of(at)) == [none, 0, 1, 1, 0]
  expect rows.map(at => tree.next_sibling_of(at)) == [none, 4, 3, none, none]
}

test "a row needs a branch for a parent" {
  var tree = shop()
  expect tree.append(0, node.parse("selector other")) fails Refusal.second_root
  expect tree.append(2, node.parse("do hum")) fails Refusal.no_parent
  expect tree == shop()
}
