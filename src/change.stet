// Compares two runs of one situation, from before and after an edit of the tree.
part change_spec

import ./character { TurnRecord }
import ./fork { Fork }
import ./node { Name }
import ./tree { Id, Row, Tree }

// An action, told apart from any other of the same name, wherever it's been moved.
pub data Deed { id: Id, name: Name }

// What was decided on a turn, in terms that don't depend on the order of the rows.
pub data Choice { action: Deed?, is_start: Bool, canceled: Deed? }

// `turn` counts from 0, and `fork` is in the new tree.
pub data Change { turn: Size, before: Choice, after: Choice, fork: Fork }

fn choice_at(tree: Tree, record: TurnRecord) -> Choice {
  claim is_deed_at(tree, record.action, result.action)
  claim result.is_start == any event in record.events { event.transition is :started }
  claim is_deed_at(tree, record.row_that(:canceled), result.canceled)

  Choice {
    action: record.action.map(row => deed_at(tree, row)),
    is_start: record.row_that(:started) is not none,
    canceled: record.row_that(:canceled).map(row => deed_at(tree, row)),
  }
}

fn deed_at(tree: Tree, row: Size) -> Deed {
  Deed { id: tree.rows[row].id, name: tree.action_at(row).name }
}

pub fn first(
  old_tree: Tree,
  old_records: [TurnRecord],
  tree: Tree,
  records: [TurnRecord],
) -> Change? {
  require old_records.size == records.size

  // The turn that's named did change, and none before it did. If none is named, none changed.
  claim if result is some(change) {
    change.before == choice_at(old_tree, old_records[change.turn])
      and change.after == choice_at(tree, records[change.turn])
      and change.before != change.after
  }

  claim every turn in 0..(result?.turn else records.size) {
    choice_at(old_tree, old_records[turn]) == choice_at(tree, records[turn])
  }

  // It names the branch at which the new turn left the way to the old one's action, and why.
  claim if result is some(change) and character.follows_rules(tree, records[change.turn]) {
    wanted = tree.rows.map(row => row.node is :action(_) and change.before.action?.id == row.id)
    fork.is_fork(tree, records[change.turn], wanted, change.fork.branch)
      and fork.is_reason(tree, records[change.turn], wanted, change.fork)
  }

  for turn, record in records {
    before = choice_at(old_tree, old_records[turn])
    after = choice_at(tree, record)
    if before != after {
      fork = fork.find(tree, record, row => row.id == before.action?.id and row.node is :action(_))
      return Change { turn, before, after, fork }
    }
  }

  none
}

// Returns a phrase such as "start flee, canceling serve".
pub fn Choice.describe(self) -> Text {
  doing = match @action {
    some(deed) if @is_start => "start {deed.name}"
    some(deed) => "continue {deed.name}"
    none => "do nothing"
  }

  if @canceled is some(deed) { "{doing}, canceling {deed.name}" } else { doing }
}
