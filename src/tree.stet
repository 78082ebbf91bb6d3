// A behavior tree, kept as an outline: each node is a row, followed by the rows below it. So a
// subtree is a range of rows, and an earlier row has the higher priority.
part tree_spec, tree_lemmas

import ./node { Action, Branch, Node, is_listed }

// Follows a node as it's moved or reworded, so that two versions of a tree can be compared.
pub type Id = distinct Int

pub data Row { id: Id, depth: Size, node: Node }

pub type Tree { pub readonly rows: List<Row>, next_id: Int }
  claim is_outline(@rows)

  // No two nodes have one id, so a comparison can't take one for the other.
  claim every at, row in @rows {
    Int(row.id) < @next_id and every earlier in 0..at { @rows[earlier].id != row.id }
  }

// Why a tree can't be changed in the way that was asked.
pub table Refusal | message: Str {
  second_root     | "a tree has only one root"
  no_parent       | "only a branch can have children, one level below it"
  is_root         | "the root has to stay a branch, at the top"
  is_first        | "it's already first in its branch"
  is_last         | "it's already last in its branch"
  is_outermost    | "it's already directly below the root"
  no_branch_above | "it can only move into a branch that's just above it, at its own level"
  has_children    | "a branch with children has to stay a branch"
}

pub Refusal is Shown {
  fn text(self) -> Text { @message }
}

// `up` and `down` swap with a sibling. `inward` goes to the end of the sibling above, and `outward`
// to just after the parent.
pub type Direction = up | down | inward | outward

fn deepest_after(row: Row) -> Int {
  if row.node is :branch(_) { row.depth + 1 } else { row.depth }
}

pub fn Tree.new(take root: Branch) -> Tree {
  Tree { rows: [Row { id: Id(0), depth: 0, node: :branch(root) }], next_id: 1 }
}

// Adds a row at the end of the outline.
pub fn Tree.append(edit self, depth: Size, take node: Node) {
  if depth == 0 { fail Refusal.second_root }
  if depth > deepest_after(@rows[@rows.size - 1]) { fail Refusal.no_parent }
  @rows.push(Row { id: Id(@next_id), depth, node })
  @next_id += 1
}

// Returns the row after the last one of this subtree.
pub fn Tree.end_of(self, at: Size) -> Size {
  require at < @rows.size
  claim at < result <= @rows.size
  claim every below in at + 1..result { @rows[below].depth > @rows[at].depth }
  claim result == @rows.size or @rows[result].depth <= @rows[at].depth

  var end = at + 1
  while end < @rows.size and @rows[end].depth > @rows[at].depth { end += 1 }
  end
}

pub fn Tree.parent_of(self, at: Size) -> Size? {
  require at < @rows.size
  claim (result is none) == (at == 0)
  claim if result is some(parent) {
    parent < at
      and @rows[parent].node is :branch(_)
      and @rows[parent].depth + 1 == @rows[at].depth
      and @end_of(at) <= @end_of(parent)
  }

  @rows[..at].find_last_where(row => row.depth < @rows[at].depth)
}

pub fn Tree.next_sibling_of(self, at: Size) -> Size? {
  require at < @rows.size

  end = @end_of(at)
  if end < @rows.size and @rows[end].depth == @rows[at].depth { end } else { none }
}

fn Tree.previous_sibling_of(self, at: Size) -> Size? {
  require at < @rows.size

  previous = try @rows[..at].find_last_where(row => row.depth <= @rows[at].depth)
  if @rows[previous].depth == @rows[at].depth { previous } else { none }
}

pub fn Tree.action_at(self, at: Size) -> read Action {
  :action(action) = @rows[at].node else panic("this row isn't an action")
  action
}

// Moves a node with everything below it, and returns its new row.
pub fn Tree.move(edit self, at: Size, direction: Direction) -> Size {
  require at < @rows.size
  claim is_permutation(contents(@rows), contents(old @rows))
  claim if fails { @rows == old @rows }
  claim if succeeds {
    result < @rows.size and @rows[result].id == (old @rows)[at].id
  }

  if at == 0 { fail Refusal.is_root }
  match direction {
    :up => {
      previous = @previous_sibling_of(at) else fail Refusal.is_first
      _ = @swap_siblings(previous, at)
      previous
    }
    :down => @swap_siblings(at, @next_sibling_of(at) else fail Refusal.is_last)
    :inward => @move_inward(at)
    :outward => @move_outward(at)
  }
}

// Returns the new row of `first`.
fn Tree.swap_siblings(edit self, first: Size, second: Size) -> Size {
  require 0 < first < second < @rows.size and @rows[first].depth == @rows[second].depth
  claim is_permutation(contents(@rows), contents(old @rows))
  claim result < @rows.size and @rows[result] == (old @rows)[first]
  claim @rows[first] == (old @rows)[second]
  proved require every at in first..second { @rows[at].depth >= @rows[first].depth }

  end = @end_of(second)
  @rows = swapped(@rows, first, second, end)
  first + end - second
}

fn Tree.move_inward(edit self, at: Size) -> Size {
  require at < @rows.size
  claim contents(@rows) == contents(old @rows)
  claim if fails { @rows == old @rows } else { result == at and @rows[at].id == (old @rows)[at].id }

  previous = @previous_sibling_of(at) else fail Refusal.no_branch_above
  if @rows[previous].node is not :branch(_) { fail Refusal.no_branch_above }
  @rows = shifted(@rows, at, @end_of(at), 1)
  at
}

fn Tree.move_outward(edit self, at: Size) -> Size {
  require at < @rows.size
  claim is_permutation(contents(@rows), contents(old @rows))
  claim if fails { @rows == old @rows }
  claim if succeeds {
    result < @rows.size and @rows[result].id == (old @rows)[at].id
  }

  if @rows[at].depth < 2 { fail Refusal.is_outermost }
  parent = @parent_of(at) else panic("only the root has no parent")
  end = @end_of(at)
  parent_end = @end_of(parent)
  @rows = swapped(shifted(@rows, at, end, -1), at, end, parent_end)
  at + parent_end - end
}

// Returns the rows with start..middle and middle..end in the other order.
fn swapped(rows: [Row], start: Size, middle: Size, end: Size) -> List<Row> {
  require start <= middle <= end <= rows.size
  claim is_permutation(contents(result), contents(rows))

  rows[..start] + rows[middle..end] + rows[start..middle] + rows[end..]
}

fn shifted(take rows: List<Row>, start: Size, end: Size, levels: Int) -> List<Row> {
  claim contents(result) == contents(old rows)
  claim result.size == (old rows).size
  claim every at, row in result {
    row.id == (old rows)[at].id
      and row.node == (old rows)[at].node
      and row.depth == (old rows)[at].depth + if start <= at < end { levels } else { 0 }
  }

  for at in start..end { rows[at].depth += levels }
  rows
}

// Adds a node as the last child of a branch, and returns its row.
pub fn Tree.add_inside(edit self, parent: Size, take node: Node) -> Size {
  require parent < @rows.size

  if @rows[parent].node is not :branch(_) { fail Refusal.no_parent }
  end = @end_of(parent)
  @rows.insert(end, Row { id: Id(@next_id), depth: @rows[parent].depth + 1, node })
  @next_id += 1
  end
}

// Adds a node as the next sibling of another, and returns its row.
pub fn Tree.add_after(edit self, sibling: Size, take node: Node) -> Size {
  require sibling < @rows.size

  if sibling == 0 { fail Refusal.second_root }
  end = @end_of(sibling)
  @rows.insert(end, Row { id: Id(@next_id), depth: @rows[sibling].depth, node })
  @next_id += 1
  end
}

// Changes what a node says. It keeps its id and its children.
pub fn Tree.reword(edit self, at: Size, take node: Node) {
  require at < @rows.size

  if node is not :branch(_) {
    if at == 0 { fail Refusal.is_root }
    if @end_of(at) > at + 1 { fail Refusal.has_children }
  }

  @rows[at].node = node
}

// Removes a node with everything below it.
pub fn Tree.remove(edit self, at: Size) {
  require at < @rows.size

  if at == 0 { fail Refusal.is_root }
  @rows.remove_range(at, @end_of(at))
}
