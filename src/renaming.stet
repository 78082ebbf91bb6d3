// Renames a fact wherever a document has it: in conditions, effects, cues and expected facts.
part renaming_spec, renaming_lemmas

import ./character { Event, TurnRecord }
import ./decide
import ./document { Document }
import ./facts { Source }
import ./fork
import ./node {
  Action, Condition, FactList, FactValue, Label, Malformed, Name, Node, is_listed, parse_name,
}
import ./run { Run }
import ./situation { Cue, Situation, Turn, has_cue_on }
import ./tree { Row, Tree, has_fact }

pub data Rename { from: Name, to: Name }

// Why a rename can't be made. A list of effects or of expected facts can name a fact only once, so
// it mustn't have both names. `turn` counts from 0.
pub type Refusal =
  | no_such_fact(Name)
  | twice_in_effects(fact: Name, action: Node)
  | twice_in_expected(fact: Name, title: Label, turn: Size)

pub Refusal is Shown {
  fn text(self) -> Text {
    match self {
      :no_such_fact(fact) => "there's no fact named '{fact}'"
      :twice_in_effects(fact, action) => "'{fact}' would be named twice in '{action.line()}'"
      :twice_in_expected(fact, title, turn) =>
        "'{fact}' would be expected twice on turn {turn + 1} of '{title}'"
    }
  }
}

// Reads a line such as "armed weapon_out".
pub fn parse(line: Str) -> Rename {
  [from, to] = line.words().list()
    else fail Malformed { message: "expected two words: a fact's name, and its new name" }

  Rename { from: parse_name(from), to: parse_name(to) }
}

// This works on a copy, so that a refusal never leaves a document half renamed.
pub fn Rename.of_document(self, document: Document) -> Document {
  claim succeeds == can_be_made(self, document)
  claim if succeeds { is_renamed(self, document, result) }
  claim if succeeds and @from != @to { not names(result, @from) }

  if not is_in_document(document, @from) { fail Refusal.no_such_fact(@from) }
  var tree = copy document.tree
  for at, row in document.tree.rows {
    tree.reword(at, @of_node(row.node) else fail Refusal.twice_in_effects(@to, row.node))
  }

  var situations = List<Situation>()
  for each_one in document.situations { situations.push(@of_situation(each_one)) }
  Document { tree, situations }
}

fn Rename.of_situation(self, situation: Situation) -> Situation {
  claim fails == turns_list_both(self, situation.turns)
  claim if succeeds { is_renamed_situation(self, situation, result) }

  var turns = List<Turn>()
  for at, turn in situation.turns {
    turns.push(@of_turn(turn) else fail Refusal.twice_in_expected(@to, situation.title, at))
  }

  Situation { title: situation.title, turns }
}

fn is_in_document(document: Document, fact: Name) -> Bool {
  claim result == names(document, fact)

  document.tree.rows.any(row => is_in_node(row.node, fact))
    or document.situations.any(each_one => each_one.turns.any(turn => is_in_turn(turn, fact)))
}

fn is_in_node(node: Node, fact: Name) -> Bool {
  match node {
    :branch(_) => false
    :condition(condition) => condition.fact == fact
    :action(action) => action.effects.any(effect => effect.fact == fact)
  }
}

fn is_in_turn(turn: Turn, fact: Name) -> Bool {
  turn.cues.any(cue => cue is :set(name) | :clear(name) and name == fact)
    or turn.expected_facts.any(value => value.fact == fact)
}

// These three return none if a list would then name a fact twice.
fn Rename.of_node(self, node: Node) -> Node? {
  match node {
    :branch(_) => node
    :condition(condition) => :condition(Condition { ..condition, fact: @of_fact(condition.fact) })
    :action(action) => :action(Action { ..action, effects: try @of_list(action.effects) })
  }
}

fn Rename.of_turn(self, turn: Turn) -> Turn? {
  Turn {
    ..turn,
    cues: turn.cues.map(cue => @of_cue(cue)),
    expected_facts: try @of_list(turn.expected_facts),
  }
}

fn Rename.of_list(self, values: FactList) -> FactList? {
  claim (result is none) == lists_both(self, values)
  claim if result is some(renamed) { is_renamed_list(self, values, renamed) }

  FactList.of(values.map(value => FactValue { ..value, fact: @of_fact(value.fact) }))
}

fn Rename.of_cue(self, cue: Cue) -> Cue {
  match cue {
    :set(fact) => :set(@of_fact(fact))
    :clear(fact) => :clear(@of_fact(fact))
    :block(_) => cue
  }
}

fn Rename.of_fact(self, fact: Name) -> Name {
  if fact == @from { @to } else { fact }
}
