// The names that a tree has. A turn that uses another is probably misspelled, and gets a warning.
import ./node { Name }
import ./situation { Situation, Turn }
import ./tree { Tree }

pub type Vocabulary { facts: Set<Text> = Set(), actions: Set<Text> = Set() }

// A fact and an action are different names, even if they're spelled the same.
pub type Unknown = fact(Name) | action(Name)

pub fn Vocabulary.of_tree(tree: Tree) -> Vocabulary {
  var known = Vocabulary {}
  for row in tree.rows {
    match row.node {
      :branch(_) => {}
      :condition(condition) => _ = known.facts.add(condition.fact)
      :action(action) => {
        _ = known.actions.add(action.name)
        for effect in action.effects { _ = known.facts.add(effect.fact) }
      }
    }
  }

  known
}

// Returns them in the order of the turn's line. An expected action isn't among them, since one
// that's missing fails its situation.
pub fn Vocabulary.unknown_in(self, turn: Turn) -> Set<Unknown> {
  var unknown = Set<Unknown>()
  for cue in turn.cues {
    match cue {
      :set(fact) | :clear(fact) => if not @facts.has(fact) { _ = unknown.add(:fact(fact)) }
      :block(action) => if not @actions.has(action) { _ = unknown.add(:action(action)) }
    }
  }

  for value in turn.expected_facts {
    if not @facts.has(value.fact) { _ = unknown.add(:fact(value.fact)) }
  }

  unknown
}

pub fn Vocabulary.warns_of(self, situation: Situation) -> Bool {
  situation.turns.is_empty() or situation.turns.any(turn => not @unknown_in(turn).is_empty())
}

pub fn Unknown.describe(self) -> Text {
  match self {
    :fact(name) => "fact {name}"
    :action(name) => "action {name}"
  }
}
