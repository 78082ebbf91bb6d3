// The terms in which fork.stet's claims are stated, kept apart from its code.
part of fork

spec fn was_tried(tree: Tree, record: TurnRecord, row: Size) -> Bool {
  row < tree.rows.size
    and decide.reach_of(tree, record.world, record.before.progress, row) is :tried
}

// Whether the turn tried this branch, and a wanted row is somewhere below it.
spec fn is_on_the_way(tree: Tree, record: TurnRecord, wanted: [Bool], branch: Size) -> Bool {
  wanted.size == tree.rows.size
    and was_tried(tree, record, branch)
    and any row in branch + 1..tree.end_of(branch) { wanted[row] }
}

// Whether a row is deeper than another, or as deep and no later.
spec fn is_preferred(tree: Tree, row: Size, other: Size) -> Bool {
  row < tree.rows.size
    and other < tree.rows.size
    and (tree.rows[row].depth > tree.rows[other].depth
      or (tree.rows[row].depth == tree.rows[other].depth and row <= other))
}

// Whether this is the branch to name: the deepest that the turn tried on the way to a wanted row.
// If no row is wanted, it's the parent of the turn's action, or else the root.
pub spec fn is_fork(tree: Tree, record: TurnRecord, wanted: [Bool], branch: Size) -> Bool {
  if any row in 1..wanted.size { wanted[row] } {
    is_on_the_way(tree, record, wanted, branch) and every other in 0..tree.rows.size {
      if is_on_the_way(tree, record, wanted, other) { is_preferred(tree, branch, other) }
    }
  } else if record.action is some(action) {
    action < tree.rows.size and tree.parent_of(action) == branch
  } else {
    branch == 0
  }
}

// Whether the fork's cause is really what kept the turn from a wanted row.
pub spec fn is_reason(tree: Tree, record: TurnRecord, wanted: [Bool], fork: Fork) -> Bool {
  at = fork.branch
  some(:branch(Branch { mode, is_reactive, .. })) = tree.rows.get(at)?.node else return false
  is_none_wanted = every row in 1..wanted.size { not wanted[row] }
  wanted.size == tree.rows.size and match (mode, fork.cause) {
    (:selector, :outranked_by(child)) | (:sequence, :waiting_for(child)) =>
      stops_short(tree, record, wanted, at, child, :acting)
    (:selector, :satisfied_by(child)) => stops_short(tree, record, wanted, at, child, :succeeded)
    (:sequence, :stopped_by(child)) => stops_short(tree, record, wanted, at, child, :failed)
    (:selector, :not_rechecked(child)) =>
      not is_reactive and goes_past(tree, record, wanted, at, child)
    (:sequence, :already_done(child)) => goes_past(tree, record, wanted, at, child)
    (_, :blocked(child)) => is_child(tree, at, child)
      and wanted[child]
      and was_tried(tree, record, child)
      and tree.rows[child].node is :action(action)
      and record.world.blocked.has(action.name)
    (_, :chose(child)) =>
      is_child(tree, at, child) and record.action == child and (wanted[child] or is_none_wanted)
    (_, :found_nothing) => record.action is none and is_none_wanted
    else => false
  }
}

// Whether this child got this mark, and a wanted row is after it in the branch, or else is in it
// although it was only rechecked.
spec fn stops_short(
  tree: Tree,
  record: TurnRecord,
  wanted: [Bool],
  at: Size,
  child: Size,
  mark: Mark,
) -> Bool {
  require wanted.size == tree.rows.size

  if not is_child(tree, at, child) { return false }
  first = if was_tried(tree, record, child) { tree.end_of(child) } else { child }
  record.marks.get(child) == mark and any row in first..tree.end_of(at) { wanted[row] }
}

// Whether a wanted row is in this child, and the branch went on beyond it without trying it.
spec fn goes_past(tree: Tree, record: TurnRecord, wanted: [Bool], at: Size, child: Size) -> Bool {
  require wanted.size == tree.rows.size

  is_child(tree, at, child)
    and (any row in child..tree.end_of(child) { wanted[row] })
    and not was_tried(tree, record, child)
    and gets_to(tree, record, at, tree.end_of(child))
}

// Whether no child before this row stopped the branch on this turn.
spec fn gets_to(tree: Tree, record: TurnRecord, at: Size, row: Size) -> Bool {
  at < tree.rows.size and decide.comes_to(tree, record.world, record.before.progress, at, row)
}

spec fn are_actions(tree: Tree, wanted: [Bool]) -> Bool {
  every at, row in tree.rows {
    if wanted.get(at) == true { row.node is :action(_) }
  }
}

// Whether the branch gets to this row unless it stopped at `last_visited`.
spec fn stops_only_at(
  tree: Tree,
  record: TurnRecord,
  at: Size,
  row: Size,
  last_visited: Size?,
) -> Bool {
  last = last_visited else return gets_to(tree, record, at, row)
  mark = record.marks.get(last) else return false
  is_child(tree, at, last)
    and tree.end_of(last) <= row
    and mark is not :unvisited
    and gets_to(tree, record, at, row) != decide.is_stop(tree, at, mark)
    and if mark is :acting { not is_skipped(tree, record, at, last) }
}

// Whether the turn resumed beyond this child, in a branch that doesn't try such a child again.
spec fn is_skipped(tree: Tree, record: TurnRecord, parent: Size, child: Size) -> Bool {
  require parent < tree.rows.size and child < tree.rows.size

  decide.is_passed(record.resumed_at, tree.end_of(child), tree.end_of(parent))
    and tree.rows[parent].node is not :branch(Branch { mode: :selector, is_reactive: true, .. })
}
