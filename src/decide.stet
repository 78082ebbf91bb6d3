// One turn's walk through a tree, which ends at the action that takes the turn.
part decide_spec, turn_spec, walk_spec
part turn_lemmas, priority_lemmas, restart_lemmas, twin_lemmas

import ./node { Action, Branch, Condition, Mode }
import ./tree { Tree, is_child }

// What's so on one turn. A blocked action fails if it's tried.
pub data World { facts: Set<Text> = Set(), blocked: Set<Text> = Set() }

// How a row fared on one turn. A branch is `acting` if the turn's action is below it.
pub type Mark = unvisited | succeeded | failed | acting

// What a character carries from one turn to the next. `bookmark` is the row at which the last turn
// left off, if it left something unfinished. `is_done` says for each row whether it's an action
// that a recheck counts as succeeded.
pub data Progress { bookmark: Size? = none, is_done: List<Bool> }

pub data Decision {
  // The row that takes the turn.
  action: Size? = none,
  // The bookmark, or the step that it was moved back to because that started over.
  resumed_at: Size?,
  marks: List<Mark>,
  // For each row, whether it no longer counts as done.
  is_forgotten: List<Bool>,
}

type Outcome = succeeded | failed | acting(Size)

pub fn Progress.new(tree: Tree) -> Progress {
  Progress { is_done: List.filled(tree.rows.size, false) }
}

fn Decision.new(tree: Tree, resumed_at: Size?) -> Decision {
  Decision {
    resumed_at,
    marks: List.filled(tree.rows.size, Mark.unvisited),
    is_forgotten: List.filled(tree.rows.size, false),
  }
}

fn Decision.forget(edit self, start: Size, end: Size) { @is_forgotten[start..end].fill(true) }

pub fn decide(tree: Tree, world: World, progress: Progress) -> Decision {
  // Every part of the decision is what turn_spec.stet says.
  claim result.action == action_of(tree, world, progress)
  claim result.marks.size == tree.rows.size
  claim every row, mark in result.marks { mark == mark_at(tree, world, progress, row) }
  claim resumes_at(tree, world, progress, result.resumed_at)
  claim result.is_forgotten.size == tree.rows.size
  claim every row, is_forgotten in result.is_forgotten {
    is_forgotten == forgets(tree, world, progress, row)
  }

  // No reactive branch, at any depth, carries on past a higher priority that should stop it.
  claim if result.action is some(action) { has_rechecked(tree, world, progress, 0, action) }

  // A running action keeps the turn unless it's outranked, or else is tried and found blocked.
  claim if progress.bookmark is some(row) and tree.rows.get(row)?.node is some(:action(running)) {
    if is_outranked(tree, world, progress, row) {
      result.action != row and result.marks[row] is :unvisited
    } else if world.blocked.has(running.name) {
      result.action != row and result.marks[row] is :failed
    } else {
      result.action == row
    }
  }

  // The turn never goes to a blocked action, or to a row that isn't an action.
  claim if result.action is some(row) {
    tree.rows.get(row)?.node is some(:action(action)) and not world.blocked.has(action.name)
  }

  // With nothing unfinished, the turn goes to the first action that a plain reading reaches.
  claim if progress.bookmark is none {
    result.action == if afresh(tree, world, 0) is :acting(row) { row } else { none }
  }

  proof priorities_are_kept(tree, world, progress)
  var decision = Decision.new(tree, progress.bookmark)
  outcome = visit(tree, world, progress, 0, edit decision)
  decision.action = if outcome is :acting(row) { row } else { none }
  decision
}

// Returns where to carry on once this action has finished: the next step of the nearest sequence
// that has one. If there's none, the whole tree has succeeded.
pub fn step_after(tree: Tree, action: Size) -> Size? {
  require action < tree.rows.size
  claim is_next_step(tree, action, result)

  var finished = action
  while tree.parent_of(finished) is some(parent) {
    invariant finished <= action < tree.end_of(finished)
    invariant every row in action + 1..tree.end_of(finished) {
      not is_later_step(tree, action, row)
    }

    is_step = tree.rows[parent].node is :branch(Branch { mode: :sequence, .. })
    if is_step and tree.next_sibling_of(finished) is some(next) { return next }
    finished = parent
  }

  none
}

// Returns whether the last turn left off beyond a child, and still inside its parent.
pub fn is_passed(bookmark: Size?, child_end: Size, parent_end: Size) -> Bool {
  bookmark is some(row) and child_end <= row < parent_end
}

// The outcome on which a branch goes on to its next child. It's also the branch's own outcome when
// it runs out of children.
table goes_on(mode: Mode) -> Outcome {
  :selector => :failed
  :sequence => :succeeded
}

table mark_of(outcome: Outcome) -> Mark {
  :succeeded => :succeeded
  :failed    => :failed
  :acting(_) => :acting
}

fn check(condition: Condition, world: World) -> Outcome {
  if world.facts.has(condition.fact) == condition.wants { :succeeded } else { :failed }
}

fn attempt(action: Action, world: World, at: Size) -> Outcome {
  if world.blocked.has(action.name) { :failed } else { :acting(at) }
}

fn visit(
  tree: Tree,
  world: World,
  progress: Progress,
  at: Size,
  edit decision: Decision,
) -> Outcome {
  require at < tree.rows.size
  proved require has_come_to(tree, world, progress, decision, at, :tried)
  claim result == outcome_of(tree, world, progress, at)
  claim is_recorded(tree, world, progress, decision, at, tree.end_of(at))
  claim differs_only_in(old decision, decision, at, tree.end_of(at))
  claim notes_restart(tree, world, progress, old decision, decision, at + 1, tree.end_of(at))

  outcome = match tree.rows[at].node {
    :condition(condition) => check(condition, world)
    :action(action) => attempt(action, world, at)
    :branch(branch) => visit_children(tree, world, progress, at, branch, edit decision)
  }

  decision.marks[at] = mark_of(outcome)
  outcome
}

fn visit_children(
  tree: Tree,
  world: World,
  progress: Progress,
  at: Size,
  branch: Branch,
  edit decision: Decision,
) -> Outcome {
  proved require at < tree.rows.size and tree.rows[at].node == :branch(branch)
  proved require has_come_to(tree, world, progress, decision, at, :tried)
  claim result == outcome_of(tree, world, progress, at)
  claim is_recorded(tree, world, progress, decision, at + 1, tree.end_of(at))
  claim differs_only_in(old decision, decision, at + 1, tree.end_of(at))
  claim notes_restart(tree, world, progress, old decision, decision, at + 1, tree.end_of(at))

  spec forgets_all = forgets(tree, world, progress, at)
  end = tree.end_of(at)
  var child = at + 1
  while child < end {
    invariant child == end or tree.rows[child].depth == tree.rows[at].depth + 1
    invariant outcome_of(tree, world, progress, at)
      == outcome_from(tree, world, progress, at, child)
    invariant comes_to(tree, world, progress, at, child)
    invariant is_recorded(tree, world, progress, decision, at + 1, child)
    invariant is_blank(decision, child, end, forgets_all)
    invariant not follows_lapse(tree, world, progress, at, child)
    invariant notes_restart(tree, world, progress, old decision, decision, at + 1, child)
    invariant every step in at + 1..child {
      if starts_over(tree, world, progress, step) { progress.bookmark is some(row) and row < child }
    }

    invariant differs_only_in(old decision, decision, at + 1, end)

    next = tree.end_of(child)
    is_behind = is_passed(progress.bookmark, next, end)
    prove is_child(tree, at, child)

    // At most one child is under way, so no two children have a step that starts over.
    proof restart_is_under_way(tree, world, progress, child)
    prove reach_of(tree, world, progress, child) == approach(tree, world, progress, at, child)
    outcome = if is_behind and not branch.is_reactive {
      proof nothing_is_reached(tree, world, progress, at, child, next, forgets_all)
      goes_on(branch.mode)
    } else if not branch.is_reactive or branch.mode is :selector {
      visit(tree, world, progress, child, edit decision)
    } else if not is_behind {
      // The rest is for a reactive sequence, whose step has nothing done when it starts.
      is_under_way = progress.bookmark is some(row) and child < row < next
      if not is_under_way { decision.forget(child, next) }
      visit(tree, world, progress, child, edit decision)
    } else if recheck(tree, world, progress, child, edit decision) is :succeeded {
      :succeeded
    } else {
      decision.forget(next, end)
      start_over(tree, world, progress, child, edit decision)
    }

    prove outcome == outcome_of_child(tree, world, progress, at, child)
    if outcome != goes_on(branch.mode) {
      spec forgets_rest = forgets_all or has_lapsed(tree, world, progress, at, child)
      proof nothing_is_reached(tree, world, progress, at, next, end, forgets_rest)
      return outcome
    }

    child = next
  }

  goes_on(branch.mode)
}

// Starts a step again after its recheck has failed, unless no action of its own could mend it.
fn start_over(
  tree: Tree,
  world: World,
  progress: Progress,
  step: Size,
  edit decision: Decision,
) -> Outcome {
  require step < tree.rows.size
  proved require has_failed_recheck(tree, world, progress, decision, step)
  claim is_recorded(tree, world, progress, decision, step, tree.end_of(step))
  claim differs_only_in(old decision, decision, step, tree.end_of(step))
  claim decision.resumed_at
    == if can_be_mended(tree, world, step) { step } else { old decision.resumed_at }
  claim result is not :succeeded
  claim result
    == if can_be_mended(tree, world, step) {
      outcome_of(tree, world, progress, step)
    } else {
      :failed
    }

  proof holds_if_succeeds_afresh(tree, world, progress.is_done, step)
  proof outcome_is_fresh(tree, world, progress, step)
  var supposed = Decision.new(tree, none)
  all_done = Progress { is_done: List.filled(tree.rows.size, true) }
  if recheck(tree, world, all_done, step, edit supposed) is :failed { return :failed }

  end = tree.end_of(step)
  decision.resumed_at = step
  decision.marks[step..end].fill(:unvisited)  // The new try's marks replace the recheck's.
  decision.forget(step, end)
  visit(tree, world, progress, step, edit decision)
}

// Checks that a finished step still succeeds, without trying any action. What it doesn't reach is
// forgotten.
fn recheck(
  tree: Tree,
  world: World,
  progress: Progress,
  at: Size,
  edit decision: Decision,
) -> Outcome {
  require at < tree.rows.size
  claim result == if holds(tree, world, progress.is_done, at) { :succeeded } else { :failed }
  claim differs_only_in(old decision, decision, at, tree.end_of(at))
  claim if has_come_to(tree, world, progress, old decision, at, :rechecked) {
    is_recorded(tree, world, progress, decision, at, tree.end_of(at))
  }

  outcome = match tree.rows[at].node {
    :condition(condition) => check(condition, world)
    :action(_) => return if progress.is_done[at] { :succeeded } else { :failed }
    :branch(branch) => recheck_children(tree, world, progress, at, branch.mode, edit decision)
  }

  decision.marks[at] = mark_of(outcome)
  outcome
}

fn recheck_children(
  tree: Tree,
  world: World,
  progress: Progress,
  at: Size,
  mode: Mode,
  edit decision: Decision,
) -> Outcome {
  require at < tree.rows.size
  proved require is_sequence(tree, at) == (mode is :sequence)
  claim result
    == if holds_from(tree, world, progress.is_done, mode, at + 1, tree.end_of(at)) {
      :succeeded
    } else {
      :failed
    }

  claim differs_only_in(old decision, decision, at + 1, tree.end_of(at))

  // The rule leaves out a recheck that a new try replaces, or that only supposes all to be done.
  spec counts = has_come_to(tree, world, progress, old decision, at, :rechecked)
  claim if counts {
    is_recorded(tree, world, progress, decision, at + 1, tree.end_of(at))
  }

  end = tree.end_of(at)
  var child = at + 1
  while child < end {
    invariant holds_from(tree, world, progress.is_done, mode, at + 1, end)
      == holds_from(tree, world, progress.is_done, mode, child, end)
    invariant child == end or is_child(tree, at, child)
    invariant recheck_comes_to(tree, world, progress.is_done, at, child)
    invariant differs_only_in(old decision, decision, at + 1, end)
    invariant if counts {
      is_recorded(tree, world, progress, decision, at + 1, child)
        and is_blank(decision, child, end, forgets(tree, world, progress, at))
    }

    outcome = recheck(tree, world, progress, child, edit decision)
    child = tree.end_of(child)
    if outcome != goes_on(mode) {
      prove if counts {
        every row in child..end {
          reach_of(tree, world, progress, row) is :unreached and forgets(tree, world, progress, row)
        }
      } by {
        nothing_is_reached(tree, world, progress, at, child, end, true)
      }

      decision.forget(child, end)
      return outcome
    }
  }

  goes_on(mode)
}
