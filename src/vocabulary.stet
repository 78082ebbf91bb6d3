// The names that a tree has. A turn that uses another is probably misspelled, and gets a warning.
import ./node { FactValue, Name }
import ./situation { Cue, Situation, Turn }
import ./tree { Row, Tree }

pub type Vocabulary { facts: Set<Text> = Set(), actions: Set<Text> = Set() }

// A fact and an action are different names, even if they're spelled the same.
pub type Unknown = fact(Name) | action(Name)

spec fn lists(values: [FactValue], fact: Text) -> Bool {
  any value in values { value.fact == fact }
}

spec fn has_fact(rows: [Row], fact: Text) -> Bool {
  any row in rows {
    (row.node is :condition(condition) and condition.fact == fact)
      or (row.node is :action(action) and lists(action.effects, fact))
  }
}

spec fn has_action(rows: [Row], name: Text) -> Bool {
  any row in rows { row.node is :action(action) and action.name == name }
}

// Whether any of these cues or expected facts has a name that the tree doesn't.
spec fn has_unknown(tree: Tree, cues: [Cue], expected: [FactValue]) -> Bool {
  (any value in expected { not has_fact(tree.rows, value.fact) }) or any cue in cues {
    match cue {
      :set(fact) | :clear(fact) => not has_fact(tree.rows, fact)
      :block(action) => not has_action(tree.rows, action)
    }
  }
}

pub spec fn needs_warning(tree: Tree, situation: Situation) -> Bool {
  situation.turns.size == 0
    or any turn in situation.turns { has_unknown(tree, turn.cues, turn.expected_facts) }
}

pub spec fn Vocabulary.is_of(self, rows: [Row]) -> Bool {
  (every name: Text { @facts.has(name) == has_fact(rows, name) })
    and every name: Text { @actions.has(name) == has_action(rows, name) }
}

pub fn Vocabulary.of_tree(tree: Tree) -> Vocabulary {
  claim result.is_of(tree.rows)

  var known = Vocabulary {}
  for at, row in tree.rows {
    invariant known.is_of(tree.rows[..at])

    match row.node {
      :branch(_) => {}
      :condition(condition) => _ = known.facts.add(condition.fact)
      :action(action) => {
        _ = known.actions.add(action.name)
        for index, effect in action.effects {
          invariant every fact: Text {
            known.facts.has(fact)
              == (has_fact(tree.rows[..at], fact) or lists(action.effects[..index], fact))
          }

          _ = known.facts.add(effect.fact)
        }
      }
    }
  }

  known
}

// Returns them in the order of the turn's line. An expected action isn't among them, since one
// that's missing fails its situation.
pub fn Vocabulary.unknown_in(self, turn: Turn) -> Set<Unknown> {
  claim every tree: Tree {
    if @is_of(tree.rows) {
      result.is_empty() != has_unknown(tree, turn.cues, turn.expected_facts)
    }
  }

  var unknown = Set<Unknown>()
  for at, cue in turn.cues {
    invariant every tree: Tree {
      if @is_of(tree.rows) { unknown.is_empty() != has_unknown(tree, turn.cues[..at], []) }
    }

    match cue {
      :set(fact) | :clear(fact) => if not @facts.has(fact) { _ = unknown.add(:fact(fact)) }
      :block(action) => if not @actions.has(action) { _ = unknown.add(:action(action)) }
    }
  }

  for at, value in turn.expected_facts {
    invariant every tree: Tree {
      if @is_of(tree.rows) {
        unknown.is_empty() != has_unknown(tree, turn.cues, turn.expected_facts[..at])
      }
    }

    if not @facts.has(value.fact) { _ = unknown.add(:fact(value.fact)) }
  }

  unknown
}

pub fn Vocabulary.warns_of(self, situation: Situation) -> Bool {
  claim every tree: Tree {
    if @is_of(tree.rows) { result == needs_warning(tree, situation) }
  }

  situation.turns.is_empty() or situation.turns.any(turn => not @unknown_in(turn).is_empty())
}

pub fn Unknown.describe(self) -> Text {
  match self {
    :fact(name) => "fact {name}"
    :action(name) => "action {name}"
  }
}
