// Finds the branch at which a turn went another way than toward a wanted action, and says why.
part fork_spec, fork_lemmas

import ./character { TurnRecord }
import ./decide { Mark }
import ./node { Branch }
import ./tree { Row, Tree, is_child }

// Each of these but the last holds a child of the branch.
pub type Cause =
  | outranked_by(Size)   // An earlier child of this selector took the turn.
  | satisfied_by(Size)   // An earlier child of this selector succeeded with no action.
  | waiting_for(Size)    // An earlier step of this sequence took the turn.
  | stopped_by(Size)     // An earlier step of this sequence failed, or this one's recheck did.
  | not_rechecked(Size)  // This selector resumed beyond the wanted child.
  | already_done(Size)   // This sequence resumed beyond the wanted step.
  | blocked(Size)        // The wanted action was tried, and failed.
  | chose(Size)          // This action took the turn, and no other was wanted or could be found.
  | found_nothing

pub data Fork { branch: Size, cause: Cause }

// If several rows are wanted, this follows the one that the turn went deepest toward. If none is,
// the fork is where the turn's own action was chosen.
pub fn find(tree: Tree, record: TurnRecord, is_wanted: fn(Row) -> Bool) -> Fork {
  spec sought = tree.rows.map(row => is_wanted(row))
  claim if character.follows_rules(tree, record) { is_fork(tree, record, sought, result.branch) }

  claim if character.follows_rules(tree, record) and are_actions(tree, sought) {
    is_reason(tree, record, sought, result)
  }

  wanted = tree.rows.map(row => is_wanted(row))
  if deepest_fork(tree, record, wanted, 0) is some(fork) { return fork }
  action = record.action else return Fork { branch: 0, cause: :found_nothing }
  Fork {
    branch: tree.parent_of(action) else panic("the root isn't an action"),
    cause: :chose(action),
  }
}

// The turn has entered the branch in row `at`.
fn deepest_fork(tree: Tree, record: TurnRecord, wanted: [Bool], at: Size) -> Fork? {
  proved require at < tree.rows.size and wanted.size == tree.rows.size
  spec is_tried = character.follows_rules(tree, record) and was_tried(tree, record, at)
  claim (result is not none) == any row in at + 1..tree.end_of(at) { wanted[row] }
  claim if is_tried and result is some(fork) {
    at <= fork.branch < tree.end_of(at)
      and is_on_the_way(tree, record, wanted, fork.branch)
      and every other in at..tree.end_of(at) {
        if is_on_the_way(tree, record, wanted, other) { is_preferred(tree, fork.branch, other) }
      }
  }

  spec is_explained = is_tried and are_actions(tree, wanted)
  claim if is_explained and result is some(fork) { is_reason(tree, record, wanted, fork) }

  :branch(branch) = tree.rows[at].node else panic("only a branch has children")
  end = tree.end_of(at)
  var forks = List<Fork>(), last_visited: Size? = none, child = at + 1
  while child < end {
    invariant child == end or tree.parent_of(child) == at
    invariant at < child <= end
    invariant forks.is_empty() == every row in at + 1..child { not wanted[row] }
    invariant if is_tried {
      every fork in forks {
        at <= fork.branch < child and is_on_the_way(tree, record, wanted, fork.branch)
      }
    }

    invariant if is_tried {
      every j in 0..forks.size {
        every i in 0..j { forks[j].branch == at or forks[i].branch < forks[j].branch }
      }
    }

    invariant every other in at + 1..child {
      if is_tried and is_on_the_way(tree, record, wanted, other) {
        any fork in forks { is_preferred(tree, fork.branch, other) }
      }
    }

    invariant if is_explained {
      every fork in forks { is_reason(tree, record, wanted, fork) }
    }

    invariant if is_tried { stops_only_at(tree, record, at, child, last_visited) }

    next = tree.end_of(child)
    proof if is_tried { child_is_tried(tree, record, at, child) }
    proof if is_tried {
      decide.marks_show_stop(
        tree, record.world, record.before.progress, record.resumed_at, at, child,
      )
    }

    if record.marks[child] is not :unvisited { last_visited = child }
    if wanted[child..next].has(true) {
      is_behind = decide.is_passed(record.resumed_at, next, end)
      forks.push(
        if is_behind and branch.mode is :sequence {
          // A reactive one may have failed a recheck before it got past this step.
          if last_visited is some(last) and record.marks[last] is :failed {
            Fork { branch: at, cause: :stopped_by(last) }
          } else {
            Fork { branch: at, cause: :already_done(child) }
          }
        } else if is_behind and not branch.is_reactive {
          Fork { branch: at, cause: :not_rechecked(child) }
        } else if record.marks[child] is :unvisited {
          earlier = last_visited else panic("a branch only stops at a child that it visited")
          Fork { branch: at, cause: cause_of_stop(branch, record.marks[earlier], earlier) }
        } else if tree.rows[child].node is :branch(_) {
          deepest_fork(tree, record, wanted, child) else panic("it has a wanted row")
        } else {
          Fork {
            branch: at,
            cause: if record.action == child { :chose(child) } else { :blocked(child) },
          }
        }
      )
    }

    child = next
  }

  forks.min_by(fork => -Int(tree.rows[fork.branch].depth))
}

fn cause_of_stop(branch: Branch, mark: Mark, child: Size) -> Cause {
  match (branch.mode, mark) {
    (:selector, :acting) => :outranked_by(child)
    (:selector, _) => :satisfied_by(child)
    (:sequence, :acting) => :waiting_for(child)
    (:sequence, _) => :stopped_by(child)
  }
}

// Returns a sentence such as "At 'escape': 'if fire' failed."
pub fn Fork.explain(self, tree: Tree) -> Text {
  reason = match @cause {
    :outranked_by(child) => "{quoted(tree, child)} has a higher priority"
    :satisfied_by(child) => "{quoted(tree, child)} succeeded first"
    :waiting_for(child) => "{quoted(tree, child)} is an earlier step"
    :stopped_by(child) => "{quoted(tree, child)} failed"
    :not_rechecked(child) => "it isn't reactive, so it didn't recheck {quoted(tree, child)}"
    :already_done(child) => "it was already past {quoted(tree, child)}"
    :blocked(child) => "{quoted(tree, child)} was blocked"
    :chose(child) => "it chose {quoted(tree, child)}"
    :found_nothing => "it found nothing to do"
  }

  "At {quoted(tree, @branch)}: {reason}."
}

fn quoted(tree: Tree, at: Size) -> Text { "'{tree.rows[at].node.title()}'" }
