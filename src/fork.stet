// Finds the branch at which a turn went another way than toward a wanted action, and says why.
import ./character { Step }
import ./decide
import ./node { Branch }
import ./tree { Row, Tree }

// Each of these but the last holds a child of the branch.
pub type Cause =
  | outranked_by(Size)   // An earlier child of this selector took the turn.
  | satisfied_by(Size)   // An earlier child of this selector succeeded with no action.
  | waiting_for(Size)    // An earlier step of this sequence took the turn.
  | stopped_by(Size)     // An earlier step of this sequence failed.
  | not_rechecked(Size)  // This selector resumed beyond the wanted child.
  | already_done(Size)   // This sequence resumed beyond the wanted step.
  | blocked(Size)        // The wanted action was tried, and failed.
  | chose(Size)          // This action took the turn, and no other was wanted or could be found.
  | found_nothing

pub data Fork { branch: Size, cause: Cause }

// If several rows are wanted, this follows the one that the turn went deepest toward. If none is,
// the fork is where the turn's own action was chosen.
pub fn find(tree: Tree, step: Step, is_wanted: fn(Row) -> Bool) -> Fork {
  wanted = tree.rows.map(row => is_wanted(row))
  if deepest_fork(tree, step, wanted, 0) is some(fork) { return fork }
  action = step.action else return Fork { branch: 0, cause: :found_nothing }
  Fork {
    branch: tree.parent_of(action) else panic("the root isn't an action"),
    cause: :chose(action),
  }
}

// The turn has entered the branch in row `at`.
fn deepest_fork(tree: Tree, step: Step, wanted: [Bool], at: Size) -> Fork? {
  :branch(branch) = tree.rows[at].node else panic("only a branch has children")
  end = tree.end_of(at)
  var forks = List<Fork>(), last_visited: Size? = none, child = at + 1
  while child < end {
    next = tree.end_of(child)
    if wanted[child..next].has(true) {
      is_behind = decide.is_passed(step.resumed_at, next, end)
      forks.push(
        if is_behind and branch.mode is :sequence {
          Fork { branch: at, cause: :already_done(child) }
        } else if is_behind and not branch.is_reactive {
          Fork { branch: at, cause: :not_rechecked(child) }
        } else if step.marks[child] is :unvisited {
          earlier = last_visited else panic("a branch only stops at a child that it visited")
          Fork { branch: at, cause: cause_of_stop(branch, step.marks[earlier], earlier) }
        } else if tree.rows[child].node is :branch(_) {
          deepest_fork(tree, step, wanted, child) else panic("it has a wanted row")
        } else {
          Fork {
            branch: at,
            cause: if step.action == child { :chose(child) } else { :blocked(child) },
          }
        }
      )
    }

    if step.marks[child] is not :unvisited { last_visited = child }
    child = next
  }

  forks.min_by(fork => -Int(tree.rows[fork.branch].depth))
}

fn cause_of_stop(branch: Branch, mark: decide.Mark, child: Size) -> Cause {
  match (branch.mode, mark) {
    (:selector, :acting) => :outranked_by(child)
    (:selector, _) => :satisfied_by(child)
    (:sequence, :acting) => :waiting_for(child)
    (:sequence, _) => :stopped_by(child)
  }
}

// Returns a sentence such as "At 'escape': 'if fire' failed."
pub fn Fork.explain(self, tree: Tree) -> Text {
  reason = match @cause {
    :outranked_by(child) => "{quoted(tree, child)} has a higher priority"
    :satisfied_by(child) => "{quoted(tree, child)} succeeded first"
    :waiting_for(child) => "{quoted(tree, child)} is an earlier step"
    :stopped_by(child) => "{quoted(tree, child)} failed"
    :not_rechecked(child) => "it isn't reactive, so it didn't recheck {quoted(tree, child)}"
    :already_done(child) => "it was already past {quoted(tree, child)}"
    :blocked(child) => "{quoted(tree, child)} was blocked"
    :chose(child) => "it chose {quoted(tree, child)}"
    :found_nothing => "it found nothing to do"
  }

  "At {quoted(tree, @branch)}: {reason}."
}

fn quoted(tree: Tree, at: Size) -> Text { "'{tree.rows[at].node.title()}'" }
