// The terms in which decide.stet's claims are stated. They're kept apart from its code on purpose,
// so that one slip can't change both.
part of decide

// Every reactive branch above the action, from row `top` down, has good reason today to be beyond
// each child that it passed on an earlier turn: a selector's child would fail if it were tried, and
// a sequence's child still succeeds, by its conditions and the actions that are done.
spec fn has_rechecked(tree: Tree, world: World, progress: Progress, top: Int, action: Int) -> Bool {
  every parent in top..min(action, tree.rows.size) {
    if tree.rows[parent].node is :branch(branch)
        and branch.is_reactive
        and action < tree.end_of(parent) {
      may_pass(tree, world, progress, parent, branch.mode, action)
    }
  }
}

// Some reactive branch above this row has a reason to leave it today.
pub spec fn is_outranked(tree: Tree, world: World, progress: Progress, row: Size) -> Bool {
  not has_rechecked(tree, world, progress, 0, row)
}

// What `has_rechecked` says of one branch, and those of its children that end by row `limit`.
spec fn may_pass(
  tree: Tree,
  world: World,
  progress: Progress,
  parent: Size,
  mode: Mode,
  limit: Int,
) -> Bool {
  require parent < tree.rows.size

  every child in parent + 1..min(limit, tree.rows.size) {
    if tree.rows[child].depth == tree.rows[parent].depth + 1
        and tree.end_of(child) <= limit
        and progress.bookmark is some(row)
        and tree.end_of(child) <= row < tree.end_of(parent) {
      if mode is :selector {
        afresh(tree, world, child) is :failed
      } else {
        holds(tree, world, progress.is_done, child)
      }
    }
  }
}

// What a subtree would do if it were tried from its start.
spec fn afresh(tree: Tree, world: World, at: Size) -> Outcome {
  require at < tree.rows.size
  decreases (tree.rows.size - at, 0)

  match tree.rows[at].node {
    :condition(condition) if world.facts.has(condition.fact) == condition.wants => :succeeded
    :action(action) if not world.blocked.has(action.name) => :acting(at)
    :condition(_) | :action(_) => :failed
    :branch(branch) => afresh_from(tree, world, branch.mode, at + 1, tree.end_of(at))
  }
}

spec fn afresh_from(tree: Tree, world: World, mode: Mode, child: Size, end: Size) -> Outcome {
  require end <= tree.rows.size and child <= tree.rows.size
  decreases (tree.rows.size - child, 1)

  if child >= end {
    return if mode is :selector { :failed } else { :succeeded }
  }

  match (mode, afresh(tree, world, child)) {
    (:selector, :failed) | (:sequence, :succeeded) =>
      afresh_from(tree, world, mode, tree.end_of(child), end)
    (_, outcome) => outcome
  }
}

// Whether a subtree succeeds if the actions that are done succeed, and the others fail.
spec fn holds(tree: Tree, world: World, is_done: [Bool], at: Size) -> Bool {
  require at < tree.rows.size
  decreases (tree.rows.size - at, 0)

  match tree.rows[at].node {
    :condition(condition) => world.facts.has(condition.fact) == condition.wants
    :action(_) => at < is_done.size and is_done[at]
    :branch(branch) => holds_from(tree, world, is_done, branch.mode, at + 1, tree.end_of(at))
  }
}

spec fn holds_from(
  tree: Tree,
  world: World,
  is_done: [Bool],
  mode: Mode,
  child: Size,
  end: Size,
) -> Bool {
  require end <= tree.rows.size and child <= tree.rows.size
  decreases (tree.rows.size - child, 1)

  if child >= end { return mode is :sequence }
  rest = holds_from(tree, world, is_done, mode, tree.end_of(child), end)
  if mode is :selector {
    holds(tree, world, is_done, child) or rest
  } else {
    holds(tree, world, is_done, child) and rest
  }
}

spec fn is_sequence(tree: Tree, at: Size) -> Bool {
  require at < tree.rows.size

  tree.rows[at].node is :branch(Branch { mode: :sequence, .. })
}

// Whether this row comes after an action, as a step of one of the sequences above it.
spec fn is_later_step(tree: Tree, action: Int, row: Size) -> Bool {
  action < row < tree.rows.size
    and tree.parent_of(row) is some(parent)
    and parent < action
    and is_sequence(tree, parent)
}

// Whether `next` is the first such row, or is none because there isn't one.
pub spec fn is_next_step(tree: Tree, action: Size, next: Size?) -> Bool {
  (if next is some(step) { is_later_step(tree, action, step) })
    and every row in action + 1..(next else tree.rows.size) { not is_later_step(tree, action, row) }
}
