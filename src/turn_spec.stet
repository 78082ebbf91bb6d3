// The whole rule for one turn, row by row. Like decide_spec.stet, it's kept apart from the code.
part of decide

// What a turn does with a row. A row that's rechecked has its conditions looked at, but none of its
// actions is tried.
pub type Reach = unreached | rechecked | tried

spec fn is_reactive(tree: Tree, at: Size) -> Bool {
  require at < tree.rows.size

  tree.rows[at].node is :branch(Branch { is_reactive: true, .. })
}

// Whether the last turn left off at a later child of the same branch, or below one.
spec fn was_passed(tree: Tree, progress: Progress, parent: Size, child: Size) -> Bool {
  require parent < tree.rows.size and child < tree.rows.size

  progress.bookmark is some(row) and tree.end_of(child) <= row < tree.end_of(parent)
}

// Whether the last turn left off somewhere below this row.
spec fn was_under_way(tree: Tree, progress: Progress, at: Size) -> Bool {
  require at < tree.rows.size

  progress.bookmark is some(row) and at < row < tree.end_of(at)
}

// Whether this is a step that a reactive sequence has passed, and that no longer succeeds.
spec fn has_lapsed(
  tree: Tree,
  world: World,
  progress: Progress,
  parent: Size,
  child: Size,
) -> Bool {
  require parent < tree.rows.size and child < tree.rows.size

  is_sequence(tree, parent)
    and is_reactive(tree, parent)
    and was_passed(tree, progress, parent, child)
    and not holds(tree, world, progress.is_done, child)
}

// Whether a step would succeed with all its actions done.
spec fn can_be_mended(tree: Tree, world: World, step: Size) -> Bool {
  require step < tree.rows.size

  holds(tree, world, tree.rows.map(_ => true), step)
}

// What a branch that's tried does with a child, if it gets that far.
spec fn approach(tree: Tree, world: World, progress: Progress, parent: Size, child: Size) -> Reach {
  require parent < tree.rows.size and child < tree.rows.size

  if not was_passed(tree, progress, parent, child) { return :tried }
  if not is_reactive(tree, parent) { return :unreached }
  if not is_sequence(tree, parent) { return :tried }
  if has_lapsed(tree, world, progress, parent, child) and can_be_mended(tree, world, child) {
    :tried
  } else {
    :rechecked
  }
}

// What a subtree does if it's tried on this turn.
spec fn outcome_of(tree: Tree, world: World, progress: Progress, at: Size) -> Outcome {
  require at < tree.rows.size
  decreases (tree.rows.size - at, 0)

  if tree.rows[at].node is :branch(_) {
    outcome_from(tree, world, progress, at, at + 1)
  } else {
    afresh(tree, world, at)
  }
}

spec fn outcome_from(
  tree: Tree,
  world: World,
  progress: Progress,
  at: Size,
  child: Size,
) -> Outcome {
  require at < child <= tree.rows.size
  decreases (tree.rows.size - child, 2)

  if child >= tree.end_of(at) { return usual_outcome(tree, at) }
  outcome = outcome_of_child(tree, world, progress, at, child)
  if outcome != usual_outcome(tree, at) { return outcome }
  outcome_from(tree, world, progress, at, tree.end_of(child))
}

spec fn outcome_of_child(
  tree: Tree,
  world: World,
  progress: Progress,
  parent: Size,
  child: Size,
) -> Outcome {
  require parent < child < tree.rows.size
  decreases (tree.rows.size - child, 1)

  match approach(tree, world, progress, parent, child) {
    :unreached => usual_outcome(tree, parent)
    :rechecked => if holds(tree, world, progress.is_done, child) { :succeeded } else { :failed }
    :tried => outcome_of(tree, world, progress, child)
  }
}

// A sequence goes on while its children succeed, and a selector while they fail.
spec fn usual_outcome(tree: Tree, at: Size) -> Outcome {
  require at < tree.rows.size

  if is_sequence(tree, at) { :succeeded } else { :failed }
}

// The action that the rules give this turn to.
pub spec fn action_of(tree: Tree, world: World, progress: Progress) -> Size? {
  if outcome_of(tree, world, progress, 0) is :acting(row) { row } else { none }
}

// Whether a branch that's tried gets as far as this row, because no child before it stops it.
pub spec fn comes_to(
  tree: Tree,
  world: World,
  progress: Progress,
  parent: Size,
  row: Size,
) -> Bool {
  require parent < tree.rows.size

  every earlier in parent + 1..row {
    if is_child(tree, parent, earlier) {
      outcome_of_child(tree, world, progress, parent, earlier) == usual_outcome(tree, parent)
    }
  }
}

// The same for a branch that's rechecked.
spec fn recheck_comes_to(
  tree: Tree,
  world: World,
  is_done: [Bool],
  parent: Size,
  row: Size,
) -> Bool {
  require parent < tree.rows.size

  every earlier in parent + 1..row {
    if is_child(tree, parent, earlier) {
      holds(tree, world, is_done, earlier) == is_sequence(tree, parent)
    }
  }
}

pub spec fn reach_of(tree: Tree, world: World, progress: Progress, row: Size) -> Reach {
  require row < tree.rows.size
  decreases row

  parent = tree.parent_of(row) else return :tried
  match reach_of(tree, world, progress, parent) {
    :tried if comes_to(tree, world, progress, parent, row) =>
      approach(tree, world, progress, parent, row)
    :rechecked if recheck_comes_to(tree, world, progress.is_done, parent, row) => :rechecked
    else => :unreached
  }
}

// The mark that the rules give a row on this turn.
pub spec fn mark_at(tree: Tree, world: World, progress: Progress, row: Size) -> Mark {
  require row < tree.rows.size

  match reach_of(tree, world, progress, row) {
    :unreached => :unvisited
    :rechecked if tree.rows[row].node is :action(_) => :unvisited
    :rechecked => if holds(tree, world, progress.is_done, row) { :succeeded } else { :failed }
    :tried => match outcome_of(tree, world, progress, row) {
      :succeeded => :succeeded
      :failed => :failed
      :acting(_) => :acting
    }
  }
}

// Whether this is a step of a reactive sequence that's tried from its start on this turn.
pub spec fn starts(tree: Tree, world: World, progress: Progress, step: Size) -> Bool {
  require step < tree.rows.size

  tree.parent_of(step) is some(parent)
    and is_sequence(tree, parent)
    and is_reactive(tree, parent)
    and reach_of(tree, world, progress, step) is :tried
    and not was_under_way(tree, progress, step)
}

// Whether a step starts although its sequence had passed it.
pub spec fn starts_over(tree: Tree, world: World, progress: Progress, step: Size) -> Bool {
  require step < tree.rows.size

  tree.parent_of(step) is some(parent)
    and was_passed(tree, progress, parent, step)
    and starts(tree, world, progress, step)
}

// A turn forgets all that was done in a step that starts, in the steps after one that has lapsed,
// and in whatever a recheck doesn't reach.
pub spec fn forgets(tree: Tree, world: World, progress: Progress, row: Size) -> Bool {
  require row < tree.rows.size
  decreases row

  parent = tree.parent_of(row) else return false
  forgets(tree, world, progress, parent) or match reach_of(tree, world, progress, parent) {
    :unreached => false
    :rechecked => reach_of(tree, world, progress, row) is :unreached
    :tried =>
      starts(tree, world, progress, row) or follows_lapse(tree, world, progress, parent, row)
  }
}

spec fn follows_lapse(
  tree: Tree,
  world: World,
  progress: Progress,
  parent: Size,
  row: Size,
) -> Bool {
  require parent < tree.rows.size

  any earlier in parent + 1..row {
    is_child(tree, parent, earlier) and has_lapsed(tree, world, progress, parent, earlier)
  }
}

// Whether `resumed_at` is the step that starts over on this turn, or else the bookmark.
pub spec fn resumes_at(tree: Tree, world: World, progress: Progress, resumed_at: Size?) -> Bool {
  (resumed_at == progress.bookmark
      or (resumed_at is some(step)
        and step < tree.rows.size
        and starts_over(tree, world, progress, step)))
    and every step in 0..tree.rows.size {
      if starts_over(tree, world, progress, step) { resumed_at == step }
    }
}
