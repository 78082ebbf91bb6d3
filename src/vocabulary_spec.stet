// The terms in which vocabulary.stet's claims are stated, kept apart from its code.
part of vocabulary

// Whether any of these cues or expected facts has a name that the tree doesn't.
spec fn has_unknown(tree: Tree, cues: [Cue], expected: [FactValue]) -> Bool {
  (any value in expected { not has_fact(tree.rows, value.fact) }) or any cue in cues {
    match cue {
      :set(fact) | :clear(fact) => not has_fact(tree.rows, fact)
      :block(action) => not has_action(tree.rows, action)
    }
  }
}

pub spec fn needs_warning(tree: Tree, situation: Situation) -> Bool {
  situation.turns.size == 0
    or any turn in situation.turns { has_unknown(tree, turn.cues, turn.expected_facts) }
}

pub spec fn Vocabulary.is_of(self, rows: [Row]) -> Bool {
  (every name: Text { @facts.has(name) == has_fact(rows, name) })
    and every name: Text { @actions.has(name) == has_action(rows, name) }
}
