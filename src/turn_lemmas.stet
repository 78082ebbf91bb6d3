// What ties decide.stet's walk to the rule in turn_spec.stet. No caller needs to read this.
part of decide

// If a branch's children in start..end aren't reached, what's below them fares as they do.
proof fn nothing_is_reached(
  tree: Tree,
  world: World,
  progress: Progress,
  parent: Size,
  start: Size,
  end: Size,
  is_forgotten: Bool,
) {
  require parent < tree.rows.size and parent < start <= end <= tree.end_of(parent)
  require start == end or is_child(tree, parent, start)
  require every child in start..end {
    if is_child(tree, parent, child) {
      reach_of(tree, world, progress, child) is :unreached
        and forgets(tree, world, progress, child) == is_forgotten
    }
  }

  claim every row in start..end {
    reach_of(tree, world, progress, row) is :unreached
      and forgets(tree, world, progress, row) == is_forgotten
  }

  decreases end

  if start < end {
    nothing_is_reached(tree, world, progress, parent, start, end - 1, is_forgotten)
  }
}

// A step only starts over inside a subtree that's under way, and is tried.
proof fn restart_is_under_way(tree: Tree, world: World, progress: Progress, at: Size) {
  require at < tree.rows.size
  claim every step in at + 1..tree.end_of(at) {
    if starts_over(tree, world, progress, step) {
      was_under_way(tree, progress, at) and reach_of(tree, world, progress, at) is :tried
    }
  } by {
    way_is_tried(tree, world, progress, at, step)
  }
}

pub proof fn start_forgets(tree: Tree, world: World, progress: Progress, step: Size, row: Size) {
  require step <= row < tree.rows.size and row < tree.end_of(step)
  require starts(tree, world, progress, step)
  claim forgets(tree, world, progress, row)
  decreases row

  if row > step and tree.parent_of(row) is some(parent) {
    start_forgets(tree, world, progress, step, parent)
  }
}
