// The names that a tree has. A turn that uses another is probably misspelled, and gets a warning.
part vocabulary_spec

import ./node { FactValue, Name, is_listed }
import ./situation { Cue, Situation, Turn }
import ./tree { Row, Tree, has_action, has_fact }

pub type Vocabulary { facts: Set<Text> = Set(), actions: Set<Text> = Set() }

// A fact and an action are different names, even if they're spelled the same.
pub type Unknown = fact(Name) | action(Name)

pub fn Vocabulary.of_tree(tree: Tree) -> Vocabulary {
  claim result.is_of(tree.rows)

  var known = Vocabulary {}
  for at, row in tree.rows {
    invariant known.is_of(tree.rows[..at])

    match row.node {
      :branch(_) => {}
      :condition(condition) => _ = known.facts.add(condition.fact)
      :action(action) => {
        _ = known.actions.add(action.name)
        for index, effect in action.effects {
          invariant every fact: Text {
            known.facts.has(fact)
              == (has_fact(tree.rows[..at], fact) or is_listed(action.effects[..index], fact))
          }

          _ = known.facts.add(effect.fact)
        }
      }
    }
  }

  known
}

pub fn Vocabulary.knows_action(self, name: Str) -> Bool { @actions.has(name) }

// Returns them in the order of the turn's line. An expected action isn't among them, since one
// that's missing fails its situation.
pub fn Vocabulary.unknown_in(self, turn: Turn) -> Set<Unknown> {
  claim every tree: Tree {
    if @is_of(tree.rows) {
      result.is_empty() != has_unknown(tree, turn.cues, turn.expected_facts)
    }
  }

  var unknown = Set<Unknown>()
  for at, cue in turn.cues {
    invariant every tree: Tree {
      if @is_of(tree.rows) { unknown.is_empty() != has_unknown(tree, turn.cues[..at], []) }
    }

    match cue {
      :set(fact) | :clear(fact) => if not @facts.has(fact) { _ = unknown.add(:fact(fact)) }
      :block(action) => if not @knows_action(action) { _ = unknown.add(:action(action)) }
    }
  }

  for at, value in turn.expected_facts {
    invariant every tree: Tree {
      if @is_of(tree.rows) {
        unknown.is_empty() != has_unknown(tree, turn.cues, turn.expected_facts[..at])
      }
    }

    if not @facts.has(value.fact) { _ = unknown.add(:fact(value.fact)) }
  }

  unknown
}

pub fn Vocabulary.warns_of(self, situation: Situation) -> Bool {
  claim every tree: Tree {
    if @is_of(tree.rows) { result == needs_warning(tree, situation) }
  }

  situation.turns.is_empty() or situation.turns.any(turn => not @unknown_in(turn).is_empty())
}

pub fn Unknown.describe(self) -> Text {
  match self {
    :fact(name) => "fact {name}"
    :action(name) => "action {name}"
  }
}
