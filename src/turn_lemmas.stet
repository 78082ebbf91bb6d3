// What ties decide.stet's walk to the rule in turn_spec.stet. No caller needs to read this.
part of decide

// A walk of these rows leaves the others alone.
spec fn differs_only_in(before: Decision, after: Decision, start: Int, end: Int) -> Bool {
  after.marks.size == before.marks.size and every row in 0..before.marks.size {
    start <= row < end or after.marks[row] == before.marks[row]
  }
}

// The walk hasn't come to these rows yet.
spec fn is_blank(decision: Decision, start: Size, end: Int) -> Bool {
  end <= decision.marks.size and every row in start..end { decision.marks[row] is :unvisited }
}

// The decision says of these rows what the rule does.
spec fn is_recorded(
  tree: Tree,
  world: World,
  progress: Progress,
  decision: Decision,
  start: Size,
  end: Int,
) -> Bool {
  end <= tree.rows.size
    and end <= decision.marks.size
    and every row in start..end { decision.marks[row] == mark_at(tree, world, progress, row) }
}

proof fn child_knows_parent(tree: Tree, parent: Size, child: Size) {
  about is_child(tree, parent, child)

  require is_child(tree, parent, child)

  claim tree.parent_of(child) == parent
}

// If a branch's children in start..end aren't reached, nor is anything below them.
proof fn nothing_is_reached(
  tree: Tree,
  world: World,
  progress: Progress,
  parent: Size,
  start: Size,
  end: Size,
) {
  require parent < tree.rows.size and parent < start <= end <= tree.end_of(parent)
  require start == end or is_child(tree, parent, start)
  require every child in start..end {
    if is_child(tree, parent, child) { reach_of(tree, world, progress, child) is :unreached }
  }

  claim every row in start..end { reach_of(tree, world, progress, row) is :unreached }
  decreases end

  if start < end {
    nothing_is_reached(tree, world, progress, parent, start, end - 1)
    if tree.parent_of(end - 1) is some(above) {
      prove above >= parent
      prove above >= start or is_child(tree, parent, end - 1)
    }
  }
}
