// The terms in which renaming.stet's claims are stated, kept apart from its code.
part of renaming

spec fn turns_name(turns: [Turn], fact: Text) -> Bool {
  any turn in turns {
    is_listed(turn.expected_facts, fact) or has_cue_on(turn.cues, fact)
  }
}

// Whether any condition, effect, cue or expected fact has this name.
pub spec fn names(document: Document, fact: Text) -> Bool {
  has_fact(document.tree.rows, fact)
    or any each_one in document.situations { turns_name(each_one.turns, fact) }
}

spec fn lists_both(rename: Rename, values: [FactValue]) -> Bool {
  rename.from != rename.to and is_listed(values, rename.from) and is_listed(values, rename.to)
}

spec fn tree_lists_both(rename: Rename, rows: [Row]) -> Bool {
  any row in rows {
    row.node is :action(action) and lists_both(rename, action.effects)
  }
}

spec fn turns_list_both(rename: Rename, turns: [Turn]) -> Bool {
  any turn in turns { lists_both(rename, turn.expected_facts) }
}

// Whether the document has the fact, and no list of effects or of expected facts has both names.
pub spec fn can_be_made(rename: Rename, document: Document) -> Bool {
  names(document, rename.from)
    and not tree_lists_both(rename, document.tree.rows)
    and every each_one in document.situations { not turns_list_both(rename, each_one.turns) }
}

spec fn new_name(rename: Rename, fact: Text) -> Text {
  if fact == rename.from { rename.to } else { fact }
}

spec fn is_renamed_list(rename: Rename, before: [FactValue], after: [FactValue]) -> Bool {
  after.size == before.size and every at, value in after {
    value.fact == new_name(rename, before[at].fact) and value.is_true == before[at].is_true
  }
}

spec fn is_renamed_row(rename: Rename, before: Row, after: Row) -> Bool {
  after.id == before.id and after.depth == before.depth and match (before.node, after.node) {
    (:branch(was), :branch(now)) => now == was
    (:condition(was), :condition(now)) =>
      now.fact == new_name(rename, was.fact) and now.wants == was.wants
    (:action(was), :action(now)) => now.name == was.name
      and now.turns == was.turns
      and is_renamed_list(rename, was.effects, now.effects)
    else => false
  }
}

spec fn is_renamed_tree(rename: Rename, before: Tree, after: Tree) -> Bool {
  after.rows.size == before.rows.size
    and every at, row in after.rows { is_renamed_row(rename, before.rows[at], row) }
}

spec fn is_renamed_cue(rename: Rename, before: Cue, after: Cue) -> Bool {
  match (before, after) {
    (:set(was), :set(now)) | (:clear(was), :clear(now)) => now == new_name(rename, was)
    (:block(was), :block(now)) => now == was
    else => false
  }
}

spec fn is_renamed_turn(rename: Rename, before: Turn, after: Turn) -> Bool {
  after.expected == before.expected
    and is_renamed_list(rename, before.expected_facts, after.expected_facts)
    and after.cues.size == before.cues.size
    and every at, cue in after.cues { is_renamed_cue(rename, before.cues[at], cue) }
}

spec fn is_renamed_situation(rename: Rename, before: Situation, after: Situation) -> Bool {
  after.title == before.title
    and after.turns.size == before.turns.size
    and every at, turn in after.turns { is_renamed_turn(rename, before.turns[at], turn) }
}

// Whether each use of the fact has the new name, and all else is as it was, in the same place.
pub spec fn is_renamed(rename: Rename, before: Document, after: Document) -> Bool {
  is_renamed_tree(rename, before.tree, after.tree)
    and after.situations.size == before.situations.size
    and every at, each_one in after.situations {
      is_renamed_situation(rename, before.situations[at], each_one)
    }
}
