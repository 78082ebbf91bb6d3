// One turn's walk through a tree, which ends at the action that takes the turn.
part decide_spec

import ./node { Action, Branch, Condition, Mode }
import ./tree { Tree }

// What's so on one turn. A blocked action fails if it's tried.
pub data World { facts: Set<Text> = Set(), blocked: Set<Text> = Set() }

// How a row fared on one turn. A branch is `acting` if the turn's action is below it.
pub type Mark = unvisited | succeeded | failed | acting

// `action` is the row that takes the turn, and `marks` has an item for each row.
pub data Decision { action: Size?, marks: List<Mark> }

type Outcome = succeeded | failed | acting(Size)

// `bookmark` is the row at which the last turn left off, if it left something unfinished.
pub fn decide(tree: Tree, world: World, bookmark: Size?) -> Decision {
  // No reactive branch, at any depth, carries on past a higher priority that should stop it.
  claim if result.action is some(action) { has_rechecked(tree, world, bookmark, 0, action) }

  // With nothing unfinished, the turn goes to the first action that a plain reading reaches.
  claim if bookmark is none {
    result.action == if afresh(tree, world, 0) is :acting(row) { row } else { none }
  }

  var marks = List.filled(tree.rows.size, Mark.unvisited)
  outcome = visit(tree, world, bookmark, 0, edit marks)
  Decision { action: if outcome is :acting(row) { row } else { none }, marks }
}

// Returns where to carry on once this action has finished: the next step of the nearest sequence
// that has one. If there's none, the whole tree has succeeded.
pub fn step_after(tree: Tree, action: Size) -> Size? {
  require action < tree.rows.size

  var finished = action
  while tree.parent_of(finished) is some(parent) {
    is_step = tree.rows[parent].node is :branch(Branch { mode: :sequence, .. })
    if is_step and tree.next_sibling_of(finished) is some(next) { return next }
    finished = parent
  }

  none
}

// Returns whether the last turn left off beyond a child, and still inside its parent.
pub fn is_passed(bookmark: Size?, child_end: Size, parent_end: Size) -> Bool {
  bookmark is some(row) and child_end <= row < parent_end
}

// The outcome on which a branch goes on to its next child. It's also the branch's own outcome when
// it runs out of children.
table goes_on(mode: Mode) -> Outcome {
  :selector => :failed
  :sequence => :succeeded
}

table mark_of(outcome: Outcome) -> Mark {
  :succeeded => :succeeded
  :failed    => :failed
  :acting(_) => :acting
}

fn check(condition: Condition, world: World) -> Outcome {
  if world.facts.has(condition.fact) == condition.wants { :succeeded } else { :failed }
}

fn attempt(action: Action, world: World, at: Size) -> Outcome {
  if world.blocked.has(action.name) { :failed } else { :acting(at) }
}

fn visit(tree: Tree, world: World, bookmark: Size?, at: Size, edit marks: [Mark]) -> Outcome {
  require at < tree.rows.size
  claim if result is :acting(action) {
    at <= action < tree.end_of(at) and has_rechecked(tree, world, bookmark, at, action)
  }

  claim if not (bookmark is some(row) and at < row < tree.end_of(at)) {
    result == afresh(tree, world, at)
  }

  outcome = match tree.rows[at].node {
    :condition(condition) => check(condition, world)
    :action(action) => attempt(action, world, at)
    :branch(branch) => visit_children(tree, world, bookmark, at, branch, edit marks)
  }

  marks[at] = mark_of(outcome)
  outcome
}

fn visit_children(
  tree: Tree,
  world: World,
  bookmark: Size?,
  at: Size,
  branch: Branch,
  edit marks: [Mark],
) -> Outcome {
  proved require at < tree.rows.size and tree.rows[at].node == :branch(branch)
  claim if result is :acting(action) {
    at <= action < tree.end_of(at) and has_rechecked(tree, world, bookmark, at, action)
  }

  claim if not (bookmark is some(row) and at < row < tree.end_of(at)) {
    result == afresh(tree, world, at)
  }

  end = tree.end_of(at)
  var child = at + 1
  while child < end {
    invariant child == end or tree.rows[child].depth == tree.rows[at].depth + 1
    invariant if branch.is_reactive { may_pass(tree, world, bookmark, at, branch.mode, child) }
    invariant if not (bookmark is some(row) and at < row < end) {
      afresh(tree, world, at) == afresh_from(tree, world, branch.mode, child, end)
    }

    next = tree.end_of(child)
    is_behind = is_passed(bookmark, next, end)
    outcome = if is_behind and not branch.is_reactive {
      goes_on(branch.mode)
    } else if is_behind and branch.mode is :sequence {
      recheck(tree, world, child, edit marks)
    } else {
      visit(tree, world, bookmark, child, edit marks)
    }

    if outcome != goes_on(branch.mode) { return outcome }
    child = next
  }

  goes_on(branch.mode)
}

// Checks that the conditions of a finished step still hold, taking its actions as done.
fn recheck(tree: Tree, world: World, at: Size, edit marks: [Mark]) -> Outcome {
  require at < tree.rows.size
  claim result == if holds(tree, world, at) { :succeeded } else { :failed }

  outcome = match tree.rows[at].node {
    :condition(condition) => check(condition, world)
    :action(_) => return :succeeded
    :branch(branch) => recheck_children(tree, world, at, branch.mode, edit marks)
  }

  marks[at] = mark_of(outcome)
  outcome
}

fn recheck_children(tree: Tree, world: World, at: Size, mode: Mode, edit marks: [Mark]) -> Outcome {
  require at < tree.rows.size
  claim result
    == if holds_from(tree, world, mode, at + 1, tree.end_of(at)) { :succeeded } else { :failed }

  end = tree.end_of(at)
  var child = at + 1
  while child < end {
    invariant holds_from(tree, world, mode, at + 1, end)
      == holds_from(tree, world, mode, child, end)

    outcome = recheck(tree, world, child, edit marks)
    if outcome != goes_on(mode) { return outcome }
    child = tree.end_of(child)
  }

  goes_on(mode)
}
