// Compares two runs of one situation, from before and after an edit of the tree.
import ./character { Step }
import ./fork { Fork }
import ./node { Name }
import ./tree { Id, Row, Tree }

// An action, told apart from any other of the same name, wherever it's been moved.
pub data Deed { id: Id, name: Name }

// What was decided on a turn, in terms that don't depend on the order of the rows.
pub data Choice { action: Deed?, is_start: Bool, canceled: Deed? }

// `turn` counts from 0, and `fork` is in the new tree.
pub data Change { turn: Size, before: Choice, after: Choice, fork: Fork }

// Whether both are none, or the deed has the id and the name of the action in this row.
spec fn is_deed_at(tree: Tree, row: Size?, deed: Deed?) -> Bool {
  at = row else return deed is none
  tree.rows.get(at) is some(Row { id, node: :action(action), .. })
    and deed is some(found)
    and found.id == id
    and found.name == action.name
}

fn choice_at(tree: Tree, step: Step) -> Choice {
  claim is_deed_at(tree, step.action, result.action)
  claim result.is_start == any event in step.events { event.transition is :started }
  claim is_deed_at(tree, step.row_that(:canceled), result.canceled)

  Choice {
    action: step.action.map(row => deed_at(tree, row)),
    is_start: step.row_that(:started) is not none,
    canceled: step.row_that(:canceled).map(row => deed_at(tree, row)),
  }
}

fn deed_at(tree: Tree, row: Size) -> Deed {
  Deed { id: tree.rows[row].id, name: tree.action_at(row).name }
}

pub fn first(old_tree: Tree, old_steps: [Step], tree: Tree, steps: [Step]) -> Change? {
  require old_steps.size == steps.size

  // The turn that's named did change, and none before it did. If none is named, none changed.
  claim if result is some(change) {
    change.before == choice_at(old_tree, old_steps[change.turn])
      and change.after == choice_at(tree, steps[change.turn])
      and change.before != change.after
  }

  claim every turn in 0..(result?.turn else steps.size) {
    choice_at(old_tree, old_steps[turn]) == choice_at(tree, steps[turn])
  }

  // It names the branch at which the new turn left the way to the old one's action, and why.
  claim if result is some(change) and character.follows_rules(tree, steps[change.turn]) {
    wanted = tree.rows.map(row => row.node is :action(_) and change.before.action?.id == row.id)
    fork.is_fork(tree, steps[change.turn], wanted, change.fork.branch)
      and fork.is_reason(tree, steps[change.turn], wanted, change.fork)
  }

  for turn, step in steps {
    before = choice_at(old_tree, old_steps[turn])
    after = choice_at(tree, step)
    if before != after {
      fork = fork.find(tree, step, row => row.id == before.action?.id and row.node is :action(_))
      return Change { turn, before, after, fork }
    }
  }

  none
}

// Returns a phrase such as "start flee, canceling serve".
pub fn Choice.describe(self) -> Text {
  doing = match @action {
    some(deed) if @is_start => "start {deed.name}"
    some(deed) => "continue {deed.name}"
    none => "do nothing"
  }

  if @canceled is some(deed) { "{doing}, canceling {deed.name}" } else { doing }
}
