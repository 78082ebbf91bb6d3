// Finds the branch at which a turn went another way than toward a wanted action, and says why.
import ./character { TurnRecord }
import ./decide { Mark }
import ./node { Branch }
import ./tree { Row, Tree }

// Each of these but the last holds a child of the branch.
pub type Cause =
  | outranked_by(Size)   // An earlier child of this selector took the turn.
  | satisfied_by(Size)   // An earlier child of this selector succeeded with no action.
  | waiting_for(Size)    // An earlier step of this sequence took the turn.
  | stopped_by(Size)     // An earlier step of this sequence failed, or this one's recheck did.
  | not_rechecked(Size)  // This selector resumed beyond the wanted child.
  | already_done(Size)   // This sequence resumed beyond the wanted step.
  | blocked(Size)        // The wanted action was tried, and failed.
  | chose(Size)          // This action took the turn, and no other was wanted or could be found.
  | found_nothing

pub data Fork { branch: Size, cause: Cause }

spec fn was_tried(tree: Tree, record: TurnRecord, row: Size) -> Bool {
  row < tree.rows.size
    and decide.reach_of(tree, record.world, record.before.progress, row) is :tried
}

// Whether the turn tried this branch, and a wanted row is somewhere below it.
spec fn is_on_the_way(tree: Tree, record: TurnRecord, wanted: [Bool], branch: Size) -> Bool {
  wanted.size == tree.rows.size
    and was_tried(tree, record, branch)
    and any row in branch + 1..tree.end_of(branch) { wanted[row] }
}

// Whether a row is deeper than another, or as deep and no later.
spec fn is_preferred(tree: Tree, row: Size, other: Size) -> Bool {
  row < tree.rows.size
    and other < tree.rows.size
    and (tree.rows[row].depth > tree.rows[other].depth
      or (tree.rows[row].depth == tree.rows[other].depth and row <= other))
}

// Whether this is the branch to name: the deepest that the turn tried on the way to a wanted row.
// If no row is wanted, it's the parent of the turn's action, or else the root.
pub spec fn is_fork(tree: Tree, record: TurnRecord, wanted: [Bool], branch: Size) -> Bool {
  if any row in 1..wanted.size { wanted[row] } {
    is_on_the_way(tree, record, wanted, branch) and every other in 0..tree.rows.size {
      if is_on_the_way(tree, record, wanted, other) { is_preferred(tree, branch, other) }
    }
  } else if record.action is some(action) {
    action < tree.rows.size and tree.parent_of(action) == branch
  } else {
    branch == 0
  }
}

// Whether the fork's cause is really what kept the turn from a wanted row.
pub spec fn is_reason(tree: Tree, record: TurnRecord, wanted: [Bool], fork: Fork) -> Bool {
  at = fork.branch
  some(:branch(Branch { mode, is_reactive, .. })) = tree.rows.get(at)?.node else return false
  is_none_wanted = every row in 1..wanted.size { not wanted[row] }
  wanted.size == tree.rows.size and match (mode, fork.cause) {
    (:selector, :outranked_by(child)) | (:sequence, :waiting_for(child)) =>
      stops_short(tree, record, wanted, at, child, :acting)
    (:selector, :satisfied_by(child)) => stops_short(tree, record, wanted, at, child, :succeeded)
    (:sequence, :stopped_by(child)) => stops_short(tree, record, wanted, at, child, :failed)
    (:selector, :not_rechecked(child)) =>
      not is_reactive and goes_past(tree, record, wanted, at, child)
    (:sequence, :already_done(child)) => goes_past(tree, record, wanted, at, child)
    (_, :blocked(child)) => is_child(tree, at, child)
      and wanted[child]
      and was_tried(tree, record, child)
      and tree.rows[child].node is :action(action)
      and record.world.blocked.has(action.name)
    (_, :chose(child)) =>
      is_child(tree, at, child) and record.action == child and (wanted[child] or is_none_wanted)
    (_, :found_nothing) => record.action is none and is_none_wanted
    else => false
  }
}

spec fn is_child(tree: Tree, at: Size, child: Size) -> Bool {
  child < tree.rows.size and tree.parent_of(child) == at
}

// Whether this child got this mark, and a wanted row is after it in the branch, or else is in it
// although it was only rechecked.
spec fn stops_short(
  tree: Tree,
  record: TurnRecord,
  wanted: [Bool],
  at: Size,
  child: Size,
  mark: Mark,
) -> Bool {
  require wanted.size == tree.rows.size

  if not is_child(tree, at, child) { return false }
  first = if was_tried(tree, record, child) { tree.end_of(child) } else { child }
  record.marks.get(child) == mark and any row in first..tree.end_of(at) { wanted[row] }
}

// Whether a wanted row is in this child, and the branch went on beyond it without trying it.
spec fn goes_past(tree: Tree, record: TurnRecord, wanted: [Bool], at: Size, child: Size) -> Bool {
  require wanted.size == tree.rows.size

  is_child(tree, at, child)
    and (any row in child..tree.end_of(child) { wanted[row] })
    and not was_tried(tree, record, child)
    and gets_to(tree, record, at, tree.end_of(child))
}

// Whether no child before this row stopped the branch on this turn.
spec fn gets_to(tree: Tree, record: TurnRecord, at: Size, row: Size) -> Bool {
  at < tree.rows.size and decide.comes_to(tree, record.world, record.before.progress, at, row)
}

spec fn are_actions(tree: Tree, wanted: [Bool]) -> Bool {
  every at, row in tree.rows {
    if wanted.get(at) == true { row.node is :action(_) }
  }
}

// If several rows are wanted, this follows the one that the turn went deepest toward. If none is,
// the fork is where the turn's own action was chosen.
pub fn find(tree: Tree, record: TurnRecord, is_wanted: fn(Row) -> Bool) -> Fork {
  spec sought = tree.rows.map(row => is_wanted(row))
  claim if character.follows_rules(tree, record) { is_fork(tree, record, sought, result.branch) }

  claim if character.follows_rules(tree, record) and are_actions(tree, sought) {
    is_reason(tree, record, sought, result)
  }

  wanted = tree.rows.map(row => is_wanted(row))
  if deepest_fork(tree, record, wanted, 0) is some(fork) { return fork }
  action = record.action else return Fork { branch: 0, cause: :found_nothing }
  Fork {
    branch: tree.parent_of(action) else panic("the root isn't an action"),
    cause: :chose(action),
  }
}

// The turn has entered the branch in row `at`.
fn deepest_fork(tree: Tree, record: TurnRecord, wanted: [Bool], at: Size) -> Fork? {
  proved require at < tree.rows.size and wanted.size == tree.rows.size
  spec is_tried = character.follows_rules(tree, record) and was_tried(tree, record, at)
  claim (result is not none) == any row in at + 1..tree.end_of(at) { wanted[row] }
  claim if is_tried and result is some(fork) {
    at <= fork.branch < tree.end_of(at)
      and is_on_the_way(tree, record, wanted, fork.branch)
      and every other in at..tree.end_of(at) {
        if is_on_the_way(tree, record, wanted, other) { is_preferred(tree, fork.branch, other) }
      }
  }

  spec is_explained = is_tried and are_actions(tree, wanted)
  claim if is_explained and result is some(fork) { is_reason(tree, record, wanted, fork) }

  :branch(branch) = tree.rows[at].node else panic("only a branch has children")
  end = tree.end_of(at)
  var forks = List<Fork>(), last_visited: Size? = none, child = at + 1
  while child < end {
    invariant child == end or tree.parent_of(child) == at
    invariant at < child <= end
    invariant forks.is_empty() == every row in at + 1..child { not wanted[row] }
    invariant if is_tried {
      every fork in forks {
        at <= fork.branch < child and is_on_the_way(tree, record, wanted, fork.branch)
      }
    }

    invariant if is_tried {
      every j in 0..forks.size {
        every i in 0..j { forks[j].branch == at or forks[i].branch < forks[j].branch }
      }
    }

    invariant every other in at + 1..child {
      if is_tried and is_on_the_way(tree, record, wanted, other) {
        any fork in forks { is_preferred(tree, fork.branch, other) }
      }
    }

    invariant if is_explained {
      every fork in forks { is_reason(tree, record, wanted, fork) }
    }

    invariant if is_tried { stops_only_at(tree, record, at, child, last_visited) }

    next = tree.end_of(child)
    proof if is_tried { child_is_tried(tree, record, at, child) }
    proof if is_tried {
      decide.marks_show_stop(
        tree, record.world, record.before.progress, record.resumed_at, at, child,
      )
    }

    if record.marks[child] is not :unvisited { last_visited = child }
    if wanted[child..next].has(true) {
      is_behind = decide.is_passed(record.resumed_at, next, end)
      forks.push(
        if is_behind and branch.mode is :sequence {
          // A reactive one may have failed a recheck before it got past this step.
          if last_visited is some(last) and record.marks[last] is :failed {
            Fork { branch: at, cause: :stopped_by(last) }
          } else {
            Fork { branch: at, cause: :already_done(child) }
          }
        } else if is_behind and not branch.is_reactive {
          Fork { branch: at, cause: :not_rechecked(child) }
        } else if record.marks[child] is :unvisited {
          earlier = last_visited else panic("a branch only stops at a child that it visited")
          Fork { branch: at, cause: cause_of_stop(branch, record.marks[earlier], earlier) }
        } else if tree.rows[child].node is :branch(_) {
          deepest_fork(tree, record, wanted, child) else panic("it has a wanted row")
        } else {
          Fork {
            branch: at,
            cause: if record.action == child { :chose(child) } else { :blocked(child) },
          }
        }
      )
    }

    child = next
  }

  forks.min_by(fork => -Int(tree.rows[fork.branch].depth))
}

// Whether the branch gets to this row unless it stopped at `last_visited`.
spec fn stops_only_at(
  tree: Tree,
  record: TurnRecord,
  at: Size,
  row: Size,
  last_visited: Size?,
) -> Bool {
  last = last_visited else return gets_to(tree, record, at, row)
  mark = record.marks.get(last) else return false
  is_child(tree, at, last)
    and tree.end_of(last) <= row
    and mark is not :unvisited
    and gets_to(tree, record, at, row) != decide.is_stop(tree, at, mark)
    and if mark is :acting { not is_skipped(tree, record, at, last) }
}

// Whether the turn resumed beyond this child, in a branch that doesn't try such a child again.
spec fn is_skipped(tree: Tree, record: TurnRecord, parent: Size, child: Size) -> Bool {
  require parent < tree.rows.size and child < tree.rows.size

  decide.is_passed(record.resumed_at, tree.end_of(child), tree.end_of(parent))
    and tree.rows[parent].node is not :branch(Branch { mode: :selector, is_reactive: true, .. })
}

// How a record shows whether a child was tried. If it wasn't, nor was anything below it.
proof fn child_is_tried(tree: Tree, record: TurnRecord, parent: Size, child: Size) {
  require character.follows_rules(tree, record) and was_tried(tree, record, parent)
  require child < tree.rows.size and tree.parent_of(child) == parent
  claim was_tried(tree, record, child)
    == (record.marks[child] is not :unvisited and not is_skipped(tree, record, parent, child))
  claim every row in child + 1..tree.end_of(child) {
    if was_tried(tree, record, row) { was_tried(tree, record, child) }
  }

  decide.marks_show_tried(
    tree, record.world, record.before.progress, record.resumed_at, parent, child,
  )
}

fn cause_of_stop(branch: Branch, mark: Mark, child: Size) -> Cause {
  match (branch.mode, mark) {
    (:selector, :acting) => :outranked_by(child)
    (:selector, _) => :satisfied_by(child)
    (:sequence, :acting) => :waiting_for(child)
    (:sequence, _) => :stopped_by(child)
  }
}

// Returns a sentence such as "At 'escape': 'if fire' failed."
pub fn Fork.explain(self, tree: Tree) -> Text {
  reason = match @cause {
    :outranked_by(child) => "{quoted(tree, child)} has a higher priority"
    :satisfied_by(child) => "{quoted(tree, child)} succeeded first"
    :waiting_for(child) => "{quoted(tree, child)} is an earlier step"
    :stopped_by(child) => "{quoted(tree, child)} failed"
    :not_rechecked(child) => "it isn't reactive, so it didn't recheck {quoted(tree, child)}"
    :already_done(child) => "it was already past {quoted(tree, child)}"
    :blocked(child) => "{quoted(tree, child)} was blocked"
    :chose(child) => "it chose {quoted(tree, child)}"
    :found_nothing => "it found nothing to do"
  }

  "At {quoted(tree, @branch)}: {reason}."
}

fn quoted(tree: Tree, at: Size) -> Text { "'{tree.rows[at].node.title()}'" }
