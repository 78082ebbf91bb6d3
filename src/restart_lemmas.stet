// Shows that while the facts stay the same, whatever has succeeded passes its rechecks.
part of decide

// Each of these rows that a sequence has passed would pass a recheck.
pub spec fn is_settled(
  tree: Tree,
  world: World,
  progress: Progress,
  start: Size,
  end: Int,
) -> Bool {
  end <= tree.rows.size and every row in start..end {
    if tree.parent_of(row) is some(parent)
        and is_sequence(tree, parent)
        and was_passed(tree, progress, parent, row) {
      holds(tree, world, progress.is_done, row)
    }
  }
}

// `is_done` has every action that was done before this turn, and that the turn doesn't forget.
pub spec fn remembers(tree: Tree, world: World, progress: Progress, is_done: [Bool]) -> Bool {
  is_done.size == tree.rows.size
    and progress.is_done.size == tree.rows.size
    and every row in 0..tree.rows.size {
      if progress.is_done[row] and not forgets(tree, world, progress, row) { is_done[row] }
    }
}

// If all that's below a reactive sequence's step is settled, a turn leaves the step settled too.
pub proof fn turn_settles(tree: Tree, world: World, before: Progress, after: Progress, step: Size) {
  require step < tree.rows.size
    and tree.parent_of(step) is some(parent)
    and is_reactive(tree, parent)
  require is_settled(tree, world, before, step + 1, tree.end_of(step))
  require remembers(tree, world, before, after.is_done)
  require after.bookmark == action_of(tree, world, before)
    or (action_of(tree, world, before) is some(action)
      and after.is_done.get(action) == true
      and is_next_step(tree, action, after.bookmark))
  claim is_settled(tree, world, after, step, tree.end_of(step))

  action_is_tried(tree, world, before, 0)
  if action_of(tree, world, before) is some(action) {
    prove every row in step..tree.end_of(step) {
      if tree.parent_of(row) is some(parent)
          and is_sequence(tree, parent)
          and was_passed(tree, after, parent, row) {
        holds(tree, world, after.is_done, row)
      }
    } by {
      if tree.parent_of(row) is some(parent) {
        prove is_settled(tree, world, before, row + 1, tree.end_of(row))
        if tree.end_of(row) <= action {
          way_is_tried(tree, world, before, parent, action)
          child_holds(tree, world, before, after.is_done, parent, row)
        } else {
          // The action has finished, and it was the last that this step had to do.
          prove is_later_step(tree, action, tree.end_of(row))
          finished_holds(tree, world, before, after.is_done, row, action, action)
        }
      }
    }
  }
}

// A step that has just been finished by its last action passes a recheck. This works up from `at`.
proof fn finished_holds(
  tree: Tree,
  world: World,
  progress: Progress,
  is_done: [Bool],
  step: Size,
  at: Size,
  action: Size,
) {
  require step <= at <= action < tree.rows.size
    and action < tree.end_of(at)
    and action < tree.end_of(step)
  require remembers(tree, world, progress, is_done)
    and is_settled(tree, world, progress, step + 1, tree.end_of(step))
  require reach_of(tree, world, progress, action) is :tried and holds(tree, world, is_done, at)
  require every row in action + 1..tree.end_of(step) { not is_later_step(tree, action, row) }
  claim holds(tree, world, is_done, step)
  decreases at

  if at > step and tree.parent_of(at) is some(parent) {
    prove parent >= step and is_child(tree, parent, at)
    holds_by_children(tree, world, is_done, parent)
    if is_sequence(tree, parent) {
      way_is_tried(tree, world, progress, parent, action)
      prove every child in parent + 1..tree.end_of(parent) {
        if is_child(tree, parent, child) { holds(tree, world, is_done, child) }
      } by {
        if child < at { child_holds(tree, world, progress, is_done, parent, child) }
      }
    }

    finished_holds(tree, world, progress, is_done, step, parent, action)
  }
}

// A child that succeeds on this turn passes a recheck, whether it's skipped, rechecked or tried.
proof fn child_holds(
  tree: Tree,
  world: World,
  progress: Progress,
  is_done: [Bool],
  parent: Size,
  child: Size,
) {
  require is_child(tree, parent, child) and reach_of(tree, world, progress, parent) is :tried
  require comes_to(tree, world, progress, parent, child)
  require outcome_of_child(tree, world, progress, parent, child) is :succeeded
  require remembers(tree, world, progress, is_done)
    and is_settled(tree, world, progress, child + 1, tree.end_of(child))
  require is_reactive(tree, parent) or is_settled(tree, world, progress, child, tree.end_of(child))
  claim holds(tree, world, is_done, child)
  decreases (tree.rows.size - child, 1)

  match approach(tree, world, progress, parent, child) {
    :tried => success_holds(tree, world, progress, is_done, child)
    :rechecked => {
      passed_is_kept(tree, world, progress, parent, child)
      recheck_holds(tree, world, progress, is_done, child)
    }
    :unreached => {
      passed_is_kept(tree, world, progress, parent, child)
      nothing_is_reached(tree, world, progress, parent, child, tree.end_of(child), false)
      holds_with_more(tree, world, progress.is_done, world, is_done, child)
    }
  }
}

proof fn success_holds(tree: Tree, world: World, progress: Progress, is_done: [Bool], at: Size) {
  require at < tree.rows.size and reach_of(tree, world, progress, at) is :tried
  require outcome_of(tree, world, progress, at) is :succeeded
  require remembers(tree, world, progress, is_done)
    and is_settled(tree, world, progress, at + 1, tree.end_of(at))
  claim holds(tree, world, is_done, at)
  decreases (tree.rows.size - at, 0)

  if tree.rows[at].node is :branch(_) {
    holds_by_children(tree, world, is_done, at)
    if stop_from(tree, world, progress, at, at + 1) is some(last) {
      child_holds(tree, world, progress, is_done, at, last)
    } else {
      prove every child in at + 1..tree.end_of(at) {
        if is_child(tree, at, child) { holds(tree, world, is_done, child) }
      } by {
        child_holds(tree, world, progress, is_done, at, child)
      }
    }
  }
}

// A recheck that succeeds forgets nothing that the next one needs.
proof fn recheck_holds(tree: Tree, world: World, progress: Progress, is_done: [Bool], at: Size) {
  require at < tree.rows.size and reach_of(tree, world, progress, at) is :rechecked
  require remembers(tree, world, progress, is_done) and not forgets(tree, world, progress, at)
  claim if holds(tree, world, progress.is_done, at) { holds(tree, world, is_done, at) }
  decreases (tree.rows.size - at, 0)

  if tree.rows[at].node is :branch(branch) {
    recheck_holds_from(tree, world, progress, is_done, at, branch.mode, at + 1)
  }
}

proof fn recheck_holds_from(
  tree: Tree,
  world: World,
  progress: Progress,
  is_done: [Bool],
  at: Size,
  mode: Mode,
  child: Size,
) {
  require at < tree.rows.size and reach_of(tree, world, progress, at) is :rechecked
  require remembers(tree, world, progress, is_done) and not forgets(tree, world, progress, at)
  require is_sequence(tree, at) == (mode is :sequence)
  require child == tree.end_of(at) or is_child(tree, at, child)
  require recheck_comes_to(tree, world, progress.is_done, at, child)
  claim if holds_from(tree, world, progress.is_done, mode, child, tree.end_of(at)) {
    holds_from(tree, world, is_done, mode, child, tree.end_of(at))
  }

  decreases (tree.rows.size - child, 1)

  if child < tree.end_of(at) {
    recheck_holds(tree, world, progress, is_done, child)
    if holds(tree, world, progress.is_done, child) == (mode is :sequence) {
      recheck_holds_from(tree, world, progress, is_done, at, mode, tree.end_of(child))
    }
  }
}

// A child that's under way isn't forgotten, and nor is one that was passed and isn't tried again.
proof fn passed_is_kept(tree: Tree, world: World, progress: Progress, parent: Size, child: Size) {
  require is_child(tree, parent, child) and reach_of(tree, world, progress, parent) is :tried
  require comes_to(tree, world, progress, parent, child)
  require was_under_way(tree, progress, child)
    or approach(tree, world, progress, parent, child) is not :tried
  claim not forgets(tree, world, progress, child)
  decreases child

  if tree.parent_of(parent) is some(above) { passed_is_kept(tree, world, progress, above, parent) }
  prove every earlier in parent + 1..child {
    if is_child(tree, parent, earlier) { not has_lapsed(tree, world, progress, parent, earlier) }
  } by {
    if has_lapsed(tree, world, progress, parent, earlier) {
      passing_agrees(tree, world, progress, parent, earlier)
    }
  }
}

// A sequence passes a recheck if all its children do, and a selector if any does.
proof fn holds_by_children(tree: Tree, world: World, is_done: [Bool], at: Size) {
  require at < tree.rows.size and tree.rows[at].node is :branch(_)
  claim recheck_comes_to(tree, world, is_done, at, tree.end_of(at))
    == (holds(tree, world, is_done, at) == is_sequence(tree, at))

  if tree.rows[at].node is :branch(branch) {
    holds_from_by_children(tree, world, is_done, at, branch.mode, at + 1)
  }
}

proof fn holds_from_by_children(
  tree: Tree,
  world: World,
  is_done: [Bool],
  at: Size,
  mode: Mode,
  child: Size,
) {
  require at < tree.rows.size and is_sequence(tree, at) == (mode is :sequence)
  require child == tree.end_of(at) or is_child(tree, at, child)
  require recheck_comes_to(tree, world, is_done, at, child)
  claim recheck_comes_to(tree, world, is_done, at, tree.end_of(at))
    == (holds_from(tree, world, is_done, mode, child, tree.end_of(at)) == is_sequence(tree, at))
  decreases tree.rows.size - child

  if child < tree.end_of(at) and holds(tree, world, is_done, child) == is_sequence(tree, at) {
    holds_from_by_children(tree, world, is_done, at, mode, tree.end_of(child))
  }
}

// A recheck that passes would pass with the same facts and more of its own actions done.
proof fn holds_with_more(
  tree: Tree,
  world: World,
  is_done: [Bool],
  later_world: World,
  more: [Bool],
  at: Size,
) {
  require at < tree.rows.size and world.facts == later_world.facts and is_done.size == more.size
  require every row in at..min(tree.end_of(at), is_done.size) {
    if is_done[row] { more[row] }
  }

  claim if holds(tree, world, is_done, at) { holds(tree, later_world, more, at) }
  decreases tree.rows.size - at

  if tree.rows[at].node is :branch(_) {
    holds_by_children(tree, world, is_done, at)
    prove every child in at + 1..tree.end_of(at) {
      if holds(tree, world, is_done, child) { holds(tree, later_world, more, child) }
    } by {
      holds_with_more(tree, world, is_done, later_world, more, child)
    }
  }
}

// What's blocked makes no difference to whether rows are settled.
pub proof fn same_facts_stay_settled(
  tree: Tree,
  world: World,
  later_world: World,
  progress: Progress,
  start: Size,
  end: Size,
) {
  require world.facts == later_world.facts and is_settled(tree, world, progress, start, end)
  claim is_settled(tree, later_world, progress, start, end)

  prove every row in start..end {
    if holds(tree, world, progress.is_done, row) { holds(tree, later_world, progress.is_done, row) }
  } by {
    holds_with_more(tree, world, progress.is_done, later_world, progress.is_done, row)
  }
}
