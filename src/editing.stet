// The edits that can be made to a document. All but a fact's rename are made at the cursor.
part editing_spec

import ./document { Document }
import ./node { Label, Node }
import ./renaming { Rename }
import ./situation { Situation, Turn }
import ./tree { Direction }

// The selected row of the tree, situation and turn. A position in an empty list is 0.
pub data Cursor { row: Size = 0, situation: Size = 0, turn: Size = 0 }

// Where a new turn goes, beside the selected one.
pub type Side = before | after

pub type Edit =
  | move_node(Direction)
  | add_node_after(Node)
  | add_node_inside(Node)
  | reword_node(Node)
  | remove_node
  | add_situation(Situation)
  | retitle_situation(Label)
  | remove_situation
  | add_turn(Side, Turn)
  | replace_turn(Turn)
  | remove_turn
  | rename_fact(Rename)

pub table NothingSelected | message: Str {
  no_situation            | "there's no situation yet"
  no_turn                 | "this situation has no turns yet"
}

pub NothingSelected is Shown {
  fn text(self) -> Text { @message }
}

// Leaves the cursor on what was edited, or next to what was removed.
pub fn apply(edit document: Document, edit cursor: Cursor, take action: Edit) {
  claim if old action is :move_node(_) { has_same_nodes(document, old document) }
  claim if is_of_tree(old action) { document.situations == (old document).situations }
  claim if old action is :rename_fact(rename) and succeeds {
    renaming.is_renamed(rename, old document, document) and cursor == old cursor
  }

  match take action {
    :move_node(direction) => cursor.row = document.tree.move(cursor.row, direction)
    :add_node_after(node) => cursor.row = document.tree.add_after(cursor.row, node)
    :add_node_inside(node) => cursor.row = document.tree.add_inside(cursor.row, node)
    :reword_node(node) => document.tree.reword(cursor.row, node)
    :remove_node => {
      document.tree.remove(cursor.row)
      cursor.row = nearest(cursor.row, document.tree.rows.size)
    }
    :add_situation(added) => {
      cursor.situation = insert_beside(edit document.situations, cursor.situation, :after, added)
      cursor.turn = 0
    }
    :retitle_situation(title) => situation_at(edit document, cursor).title = title
    :remove_situation => {
      if document.situations.is_empty() { fail NothingSelected.no_situation }
      _ = document.situations.remove(cursor.situation)
      cursor.situation = nearest(cursor.situation, document.situations.size)
      cursor.turn = 0
    }
    :add_turn(side, added) => {
      edit turns = situation_at(edit document, cursor).turns
      cursor.turn = insert_beside(edit turns, cursor.turn, side, added)
    }
    :replace_turn(turn) => turn_at(edit document, cursor) = turn
    :remove_turn => {
      edit turns = situation_at(edit document, cursor).turns
      if turns.is_empty() { fail NothingSelected.no_turn }
      _ = turns.remove(cursor.turn)
      cursor.turn = nearest(cursor.turn, turns.size)
    }
    :rename_fact(rename) => document = rename.of_document(document)
  }
}

pub fn situation_at(document: Document, cursor: Cursor) -> edit Situation fails NothingSelected {
  if document.situations.is_empty() { fail NothingSelected.no_situation }
  document.situations[cursor.situation]
}

pub fn turn_at(document: Document, cursor: Cursor) -> edit Turn fails NothingSelected {
  if situation_at(document, cursor).turns.is_empty() { fail NothingSelected.no_turn }
  document.situations[cursor.situation].turns[cursor.turn]
}

// Returns the new item's position.
fn insert_beside<T>(edit items: List<T>, selected: Size, side: Side, take item: T) -> Size {
  at = if side is :after and not items.is_empty() { selected + 1 } else { selected }
  items.insert(at, item)
  at
}

// Returns the position in a list of this size that's closest to `at`, or 0 if it's empty.
pub fn nearest(at: Int, size: Size) -> Size { max(min(at, size - 1), 0) }
