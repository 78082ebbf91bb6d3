// Shows that the rule in turn_spec.stet keeps the promises in decide_spec.stet.
part of decide

proof fn priorities_are_kept(tree: Tree, world: World, progress: Progress) {
  claim if action_of(tree, world, progress) is some(row) {
    is_open_action(tree, world, row)
      and reach_of(tree, world, progress, row) is :tried
      and has_rechecked(tree, world, progress, 0, row)
  }

  claim if progress.bookmark is none {
    outcome_of(tree, world, progress, 0) == afresh(tree, world, 0)
  }

  claim if progress.bookmark is some(row) and row < tree.rows.size {
    (reach_of(tree, world, progress, row) is :tried) == has_rechecked(tree, world, progress, 0, row)
      and if reach_of(tree, world, progress, row) is :tried and is_open_action(tree, world, row) {
        action_of(tree, world, progress) == row
      }
  }

  outcome_is_fresh(tree, world, progress, 0)
  action_is_tried(tree, world, progress, 0)
  if action_of(tree, world, progress) is some(row) {
    tried_has_rechecked(tree, world, progress, row)
  }

  if progress.bookmark is some(row) and row < tree.rows.size {
    if has_rechecked(tree, world, progress, 0, row) {
      bookmark_is_tried(tree, world, progress, row, row)
    }

    if reach_of(tree, world, progress, row) is :tried {
      // This is the other direction of the same rule.
      tried_has_rechecked(tree, world, progress, row)
      if is_open_action(tree, world, row) { action_takes_turn(tree, world, progress, row, row) }
    }
  }
}

spec fn is_open_action(tree: Tree, world: World, row: Size) -> Bool {
  row < tree.rows.size
    and tree.rows[row].node is :action(action)
    and not world.blocked.has(action.name)
}

// A subtree that succeeds with no action passes any recheck. So one that has failed a recheck can
// only act or fail when it starts over.
proof fn holds_if_succeeds_afresh(tree: Tree, world: World, is_done: [Bool], at: Size) {
  require at < tree.rows.size
  claim if afresh(tree, world, at) is :succeeded { holds(tree, world, is_done, at) }
  decreases (tree.rows.size - at, 0)

  if tree.rows[at].node is :branch(branch) {
    holds_from_if_succeeds_afresh(tree, world, is_done, branch.mode, at + 1, tree.end_of(at))
  }
}

proof fn holds_from_if_succeeds_afresh(
  tree: Tree,
  world: World,
  is_done: [Bool],
  mode: Mode,
  child: Size,
  end: Size,
) {
  require end <= tree.rows.size and child <= tree.rows.size
  claim if afresh_from(tree, world, mode, child, end) is :succeeded {
    holds_from(tree, world, is_done, mode, child, end)
  }

  decreases (tree.rows.size - child, 1)

  if child < end {
    // It's true of this child, and of those after it.
    holds_if_succeeds_afresh(tree, world, is_done, child)
    holds_from_if_succeeds_afresh(tree, world, is_done, mode, tree.end_of(child), end)
  }
}

// A subtree that isn't under way does what it would do from its start.
proof fn outcome_is_fresh(tree: Tree, world: World, progress: Progress, at: Size) {
  require at < tree.rows.size
  claim if not was_under_way(tree, progress, at) {
    outcome_of(tree, world, progress, at) == afresh(tree, world, at)
  }

  decreases (tree.rows.size - at, 0)

  if tree.rows[at].node is :branch(branch) and not was_under_way(tree, progress, at) {
    outcome_from_is_fresh(tree, world, progress, at, branch.mode, at + 1)
  }
}

proof fn outcome_from_is_fresh(
  tree: Tree,
  world: World,
  progress: Progress,
  at: Size,
  mode: Mode,
  child: Size,
) {
  require at < child <= tree.rows.size and not was_under_way(tree, progress, at)
  require is_sequence(tree, at) == (mode is :sequence)
  claim outcome_from(tree, world, progress, at, child)
    == afresh_from(tree, world, mode, child, tree.end_of(at))
  decreases (tree.rows.size - child, 1)

  if child < tree.end_of(at) {
    outcome_from_is_fresh(tree, world, progress, at, mode, tree.end_of(child))
  }
}

// Returns the child at which a branch that's tried stops, looking from `child` on.
spec fn stop_from(tree: Tree, world: World, progress: Progress, at: Size, child: Size) -> Size? {
  require at < tree.rows.size and (child == tree.end_of(at) or is_child(tree, at, child))
  require comes_to(tree, world, progress, at, child)
  claim match result {
    some(last) => is_child(tree, at, last)
      and comes_to(tree, world, progress, at, last)
      and outcome_from(tree, world, progress, at, child)
        == outcome_of_child(tree, world, progress, at, last)
      and outcome_of_child(tree, world, progress, at, last) != usual_outcome(tree, at)
    none => comes_to(tree, world, progress, at, tree.end_of(at))
      and outcome_from(tree, world, progress, at, child) == usual_outcome(tree, at)
  }

  decreases tree.rows.size - child

  if child == tree.end_of(at) { return none }
  if outcome_of_child(tree, world, progress, at, child) != usual_outcome(tree, at) { return child }
  stop_from(tree, world, progress, at, tree.end_of(child))
}

// If a subtree acts, that's by an action of its own, which is tried and isn't blocked.
proof fn action_is_tried(tree: Tree, world: World, progress: Progress, at: Size) {
  require at < tree.rows.size and reach_of(tree, world, progress, at) is :tried
  claim if outcome_of(tree, world, progress, at) is :acting(row) {
    at <= row < tree.end_of(at)
      and is_open_action(tree, world, row)
      and reach_of(tree, world, progress, row) is :tried
  }

  decreases tree.rows.size - at

  if tree.rows[at].node is :branch(_)
      and stop_from(tree, world, progress, at, at + 1) is some(last)
      and approach(tree, world, progress, at, last) is :tried {
    action_is_tried(tree, world, progress, last)
  }
}

// If a subtree that's tried acts, then the whole tree does.
proof fn action_takes_turn(tree: Tree, world: World, progress: Progress, at: Size, action: Size) {
  require at < tree.rows.size and reach_of(tree, world, progress, at) is :tried
  require outcome_of(tree, world, progress, at) == :acting(action)
  claim action_of(tree, world, progress) == action
  decreases at

  if tree.parent_of(at) is some(parent) {
    prove stop_from(tree, world, progress, parent, parent + 1) == at
    action_takes_turn(tree, world, progress, parent, action)
  }
}

// A row is only tried if each branch above it is, and has gone on from its children before it.
proof fn way_is_tried(tree: Tree, world: World, progress: Progress, above: Size, row: Size) {
  require above < row < tree.rows.size and row < tree.end_of(above)
  require reach_of(tree, world, progress, row) is :tried
  claim reach_of(tree, world, progress, above) is :tried
  claim every child in above + 1..row {
    if is_child(tree, above, child) and tree.end_of(child) <= row {
      comes_to(tree, world, progress, above, child)
        and outcome_of_child(tree, world, progress, above, child) == usual_outcome(tree, above)
    }
  }

  decreases row

  if tree.parent_of(row) is some(parent) and parent != above {
    way_is_tried(tree, world, progress, above, parent)
  }
}

// A reactive branch goes on from a child that it has passed just when decide_spec.stet says so.
proof fn passing_agrees(tree: Tree, world: World, progress: Progress, parent: Size, child: Size) {
  require is_child(tree, parent, child)
    and is_reactive(tree, parent)
    and was_passed(tree, progress, parent, child)
  claim (outcome_of_child(tree, world, progress, parent, child) == usual_outcome(tree, parent))
    == if is_sequence(tree, parent) {
      holds(tree, world, progress.is_done, child)
    } else {
      afresh(tree, world, child) is :failed
    }

  outcome_is_fresh(tree, world, progress, child)
  holds_if_succeeds_afresh(tree, world, progress.is_done, child)
}

proof fn tried_has_rechecked(tree: Tree, world: World, progress: Progress, row: Size) {
  require row < tree.rows.size and reach_of(tree, world, progress, row) is :tried
  claim has_rechecked(tree, world, progress, 0, row)

  prove every above in 0..row {
    if tree.rows[above].node is :branch(branch)
        and branch.is_reactive
        and row < tree.end_of(above) {
      may_pass(tree, world, progress, above, branch.mode, row)
    }
  } by {
    way_is_tried(tree, world, progress, above, row)
    prove every child in above + 1..row {
      if is_child(tree, above, child)
          and tree.end_of(child) <= row
          and was_passed(tree, progress, above, child) {
        if is_sequence(tree, above) {
          holds(tree, world, progress.is_done, child)
        } else {
          afresh(tree, world, child) is :failed
        }
      }
    } by {
      passing_agrees(tree, world, progress, above, child)
    }
  }
}

// If nothing outranks the bookmark, every row on the way to it is tried.
proof fn bookmark_is_tried(tree: Tree, world: World, progress: Progress, at: Size, bookmark: Size) {
  require progress.bookmark == bookmark
    and at <= bookmark < tree.rows.size
    and bookmark < tree.end_of(at)
  require has_rechecked(tree, world, progress, 0, bookmark)
  claim reach_of(tree, world, progress, at) is :tried
  decreases at

  if tree.parent_of(at) is some(parent) {
    bookmark_is_tried(tree, world, progress, parent, bookmark)
    prove every child in parent + 1..at {
      if is_child(tree, parent, child) {
        outcome_of_child(tree, world, progress, parent, child) == usual_outcome(tree, parent)
      }
    } by {
      if is_reactive(tree, parent) { passing_agrees(tree, world, progress, parent, child) }
    }
  }
}

// The marks and `resumed_at` are enough to tell which children of a tried branch were tried.
pub proof fn marks_show_tried(
  tree: Tree,
  world: World,
  progress: Progress,
  resumed_at: Size?,
  parent: Size,
  child: Size,
) {
  require child < tree.rows.size and tree.parent_of(child) == parent
  require resumes_at(tree, world, progress, resumed_at)
    and reach_of(tree, world, progress, parent) is :tried

  spec is_behind = resumed_at is some(row) and tree.end_of(child) <= row < tree.end_of(parent)
  claim (reach_of(tree, world, progress, child) is :tried)
    == (mark_at(tree, world, progress, child) is not :unvisited
      and not (is_behind and (is_sequence(tree, parent) or not is_reactive(tree, parent))))
  claim if comes_to(tree, world, progress, parent, child) {
    is_behind or reach_of(tree, world, progress, child) is :tried
  }

  if resumed_at != progress.bookmark
      and resumed_at is some(step)
      and tree.parent_of(step) is some(sequence) {
    prove is_child(tree, sequence, step) and has_lapsed(tree, world, progress, sequence, step)
    passing_agrees(tree, world, progress, sequence, step)
    if sequence < parent < tree.end_of(sequence) {
      way_is_tried(tree, world, progress, sequence, parent)
    }
  }
}

// Whether a branch goes no further than a child with this mark.
pub spec fn is_stop(tree: Tree, parent: Size, mark: Mark) -> Bool {
  require parent < tree.rows.size

  mark is not :unvisited and mark != mark_of(usual_outcome(tree, parent))
}

// The marks also tell where a tried branch stopped. An action that's tried acts unless it's
// blocked.
pub proof fn marks_show_stop(
  tree: Tree,
  world: World,
  progress: Progress,
  resumed_at: Size?,
  parent: Size,
  child: Size,
) {
  require child < tree.rows.size and tree.parent_of(child) == parent
  require resumes_at(tree, world, progress, resumed_at)
    and reach_of(tree, world, progress, parent) is :tried

  spec mark = mark_at(tree, world, progress, child)
  spec is_reached = comes_to(tree, world, progress, parent, child)
  claim comes_to(tree, world, progress, parent, tree.end_of(child))
    == (is_reached and not is_stop(tree, parent, mark))
  claim if not is_reached { mark is :unvisited }
  claim if is_reached and mark is :unvisited {
    is_passed(resumed_at, tree.end_of(child), tree.end_of(parent))
      and (is_sequence(tree, parent) or not is_reactive(tree, parent))
  }

  claim if mark is :acting { reach_of(tree, world, progress, child) is :tried }
  claim if reach_of(tree, world, progress, child) is :tried and is_open_action(tree, world, child) {
    action_of(tree, world, progress) == child
  }

  if reach_of(tree, world, progress, child) is :tried and is_open_action(tree, world, child) {
    action_takes_turn(tree, world, progress, child, child)
  }

  marks_show_tried(tree, world, progress, resumed_at, parent, child)
}
