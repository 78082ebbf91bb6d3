// A behavior tree, kept as an outline: each node is a row, followed by the rows below it. So a
// subtree is a range of rows, and an earlier row has the higher priority.
import ./node { Action, Branch, Node }

// Follows a node as it's moved or reworded, so that two versions of a tree can be compared.
pub type Id = distinct Int

pub data Row { id: Id, depth: Size, node: Node }

pub type Tree { pub readonly rows: List<Row>, next_id: Int }
  claim is_outline(@rows)

// Why a tree can't be changed in the way that was asked.
pub table Refusal | message: Str {
  second_root     | "a tree has only one root"
  no_parent       | "only a branch can have children, one level below it"
}

// The first row is the only root, and every other row's parent is a branch.
spec fn is_outline(rows: [Row]) -> Bool {
  rows.size > 0
    and rows[0].depth == 0
    and rows[0].node is :branch(_)
    and every at in 1..rows.size { 1 <= rows[at].depth <= deepest_after(rows[at - 1]) }
}

fn deepest_after(row: Row) -> Int {
  if row.node is :branch(_) { row.depth + 1 } else { row.depth }
}

pub fn Tree.new(take root: Branch) -> Tree {
  Tree { rows: [Row { id: Id(0), depth: 0, node: :branch(root) }], next_id: 1 }
}

// Adds a row at the end of the outline.
pub fn Tree.append(edit self, depth: Size, take node: Node) {
  if depth == 0 { fail Refusal.second_root }
  if depth > deepest_after(@rows[@rows.size - 1]) { fail Refusal.no_parent }
  @rows.push(Row { id: Id(@next_id), depth, node })
  @next_id += 1
}

// Returns the row after the last one of this subtree.
pub fn Tree.end_of(self, at: Size) -> Size {
  require at < @rows.size
  claim at < result <= @rows.size

  var end = at + 1
  while end < @rows.size and @rows[end].depth > @rows[at].depth { end += 1 }
  end
}

pub fn Tree.parent_of(self, at: Size) -> Size? {
  require at < @rows.size

  @rows[..at].find_last_where(row => row.depth < @rows[at].depth)
}

pub fn Tree.next_sibling_of(self, at: Size) -> Size? {
  require at < @rows.size

  end = @end_of(at)
  if end < @rows.size and @rows[end].depth == @rows[at].depth { end } else { none }
}

pub fn Tree.action_at(self, at: Size) -> read Action {
  :action(action) = @rows[at].node else panic("this row isn't an action")
  action
}
