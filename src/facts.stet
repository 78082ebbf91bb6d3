// The facts of a run, which each turn's cues change at its start, and its effects at its end.
import ./character { TurnRecord }
import ./decide { World }
import ./node { FactValue }
import ./situation { Cue, Turn }
import ./tree { Tree }

// What last set or cleared a fact. Turns count from 0.
pub type Source = nothing | cue(turn: Size) | action(turn: Size, row: Size)

// `found` is the value that the fact really had.
pub data WrongFact { found: FactValue, source: Source, branch: Size }

// Whether the turn before this one left a fact true. Before the first, none is.
pub spec fn was_left_true(tree: Tree, records: [TurnRecord], turn: Int, fact: Text) -> Bool {
  0 < turn <= records.size and character.leaves_true(tree, records[turn - 1], fact)
}

// Whether a new character takes these turns by the rules. Each is decided on the facts that the one
// before it left, as its own cues change them, and with just its own actions blocked.
pub spec fn is_play_of(tree: Tree, turns: [Turn], records: [TurnRecord]) -> Bool {
  records.size == turns.size
    and character.is_career(tree, records)
    and every turn, record in records {
      every name: Text {
        record.world.facts.has(name) == situation.is_true_after(
          turns[turn].cues,
          name,
          was_left_true(tree, records, turn, name),
        ) and record.world.blocked.has(name) == situation.blocks(turns[turn].cues, name)
      }
    }
}

// Whether the cues of these turns alone leave a fact true.
spec fn is_true_by_cues(turns: [Turn], turn: Int, fact: Text) -> Bool {
  decreases turn + 1

  0 <= turn < turns.size
    and situation.is_true_after(turns[turn].cues, fact, is_true_by_cues(turns, turn - 1, fact))
}

// In a tree with no effects, only cues change facts, and each turn starts just as the last ended.
pub proof fn only_cues_without_effects(
  tree: Tree,
  turns: [Turn],
  records: [TurnRecord],
  turn: Size,
  fact: Text,
) {
  require is_play_of(tree, turns, records) and turn < records.size
  require every row in tree.rows {
    if row.node is :action(action) { action.effects.is_empty() }
  }

  claim records[turn].world.facts.has(fact) == is_true_by_cues(turns, turn, fact)
  claim if turn > 0 { records[turn].before == records[turn - 1].after }
  decreases turn

  if turn > 0 {
    only_cues_without_effects(tree, turns, records, turn - 1, fact)
  }
}

// Returns the facts that a turn was decided on. A run doesn't keep them, since there may be many.
pub fn decided_on(tree: Tree, turns: [Turn], records: [TurnRecord], turn: Size) -> Set<Text> {
  require turn < turns.size and turns.size == records.size
  claim if is_play_of(tree, turns, records) {
    every fact: Text { result.has(fact) == records[turn].world.facts.has(fact) }
  }

  var world = World {}
  for at in 0..turn {
    invariant if is_play_of(tree, turns, records) {
      every fact: Text {
        world.facts.has(fact) == was_left_true(tree, records, at, fact)
      }
    }

    turns[at].apply(edit world)
    records[at].apply(tree, edit world)
  }

  turns[turn].apply(edit world)
  world.facts
}

// Whether these are the facts that a turn expects, in order, with the values that it left them.
pub spec fn is_found_on(tree: Tree, turn: Turn, record: TurnRecord, found: [FactValue]) -> Bool {
  found.size == turn.expected_facts.size and every at, value in found {
    value.fact == turn.expected_facts[at].fact
      and value.is_true == character.leaves_true(tree, record, value.fact)
  }
}

// Returns, for each turn, the facts that it expects, with the values that they really had.
pub fn found_in(tree: Tree, turns: [Turn], records: [TurnRecord]) -> List<List<FactValue>> {
  proved require is_play_of(tree, turns, records)
  claim result.size == turns.size
  claim every at, found in result { is_found_on(tree, turns[at], records[at], found) }

  var world = World {}, found = List<List<FactValue>>()
  for at, turn in turns {
    invariant every fact: Text {
      world.facts.has(fact) == was_left_true(tree, records, at, fact)
    }

    invariant found.size == at
    invariant every earlier, values in found {
      is_found_on(tree, turns[earlier], records[earlier], values)
    }

    turn.apply(edit world)
    records[at].apply(tree, edit world)
    found.push(turn.expected_facts.map(value => FactValue {
      ..value,
      is_true: world.facts.has(value.fact),
    }))
  }

  found
}

pub spec fn has_cue_on(cues: [Cue], fact: Text) -> Bool {
  any cue in cues { cue is :set(name) | :clear(name) and name == fact }
}

pub spec fn has_effect_on(tree: Tree, record: TurnRecord, fact: Text) -> Bool {
  any effect in character.effects_due(tree, record) { effect.fact == fact }
}

// Whether no cue or effect of these turns sets or clears a fact.
spec fn is_left_alone(
  tree: Tree,
  turns: [Turn],
  records: [TurnRecord],
  fact: Text,
  first: Int,
  last: Size,
) -> Bool {
  0 <= first and last < min(turns.size, records.size) and every at in first..=last {
    not has_cue_on(turns[at].cues, fact) and not has_effect_on(tree, records[at], fact)
  }
}

// Whether this is what last set or cleared a fact, as of the end of a turn.
pub spec fn is_source(
  tree: Tree,
  turns: [Turn],
  records: [TurnRecord],
  turn: Size,
  fact: Text,
  source: Source,
) -> Bool {
  match source {
    :nothing => is_left_alone(tree, turns, records, fact, 0, turn)
    :cue(at) => is_left_alone(tree, turns, records, fact, at + 1, turn)
      and at <= turn
      and has_cue_on(turns[at].cues, fact)
      and not has_effect_on(tree, records[at], fact)
    :action(at, row) => is_left_alone(tree, turns, records, fact, at + 1, turn)
      and at <= turn
      and records[at].action == row
      and has_effect_on(tree, records[at], fact)
  }
}

// The value that a source gave a fact.
pub spec fn value_from(tree: Tree, turns: [Turn], fact: Text, source: Source) -> Bool {
  match source {
    :nothing => false
    :cue(at) => at < turns.size and situation.is_true_after(turns[at].cues, fact, false)
    :action(_, row) => character.is_true_with(character.effects_at(tree, row), fact, false)
  }
}

fn source_of(tree: Tree, turns: [Turn], records: [TurnRecord], turn: Size, fact: Text) -> Source {
  proved require is_play_of(tree, turns, records) and turn < turns.size
  claim is_source(tree, turns, records, turn, fact, result)

  // So a fact is never said to be set by what cleared it, or to be true with no cause.
  claim value_from(tree, turns, fact, result) == character.leaves_true(tree, records[turn], fact)

  for at in reverse 0..turn + 1 {
    invariant is_left_alone(tree, turns, records, fact, at, turn)
    invariant was_left_true(tree, records, at, fact)
      == character.leaves_true(tree, records[turn], fact)

    proof only_its_cues_matter(turns[at].cues, fact, was_left_true(tree, records, at, fact))
    if records[at].effects(tree).any(effect => effect.fact == fact) {
      return :action(at, records[at].action else panic("only an action has effects"))
    }

    if turns[at].cues.any(cue => cue is :set(name) | :clear(name) and name == fact) {
      return :cue(at)
    }
  }

  :nothing
}

proof fn only_its_cues_matter(cues: [Cue], fact: Text, was_true: Bool) {
  claim situation.is_true_after(cues, fact, was_true)
    == if has_cue_on(cues, fact) { situation.is_true_after(cues, fact, false) } else { was_true }
}

// Whether this is the parent of the action that last set or cleared a fact. For a cue or nothing,
// it's the parent of the turn's own action, or else the root.
pub spec fn is_blamed(tree: Tree, record: TurnRecord, source: Source, branch: Size) -> Bool {
  match (source, record.action) {
    (:action(_, row), _) | (_, some(row)) => row < tree.rows.size and tree.parent_of(row) == branch
    else => branch == 0
  }
}

// Works out how a fact came to have this value at the end of a turn.
pub fn trace_back(
  tree: Tree,
  turns: [Turn],
  records: [TurnRecord],
  turn: Size,
  found: FactValue,
) -> WrongFact {
  proved require is_play_of(tree, turns, records) and turn < turns.size
  claim result.found == found
  claim is_source(tree, turns, records, turn, found.fact, result.source)
  claim value_from(tree, turns, found.fact, result.source)
    == character.leaves_true(tree, records[turn], found.fact)
  claim is_blamed(tree, records[turn], result.source, result.branch)

  source = source_of(tree, turns, records, turn, found.fact)
  blamed: Size? = if source is :action(_, row) { row } else { records[turn].action }
  action = blamed else return WrongFact { found, source, branch: 0 }
  WrongFact { found, source, branch: tree.parent_of(action) else panic("the root isn't an action") }
}

// Returns a sentence such as "At 'ready': armed is true, set by draw on turn 2."
pub fn WrongFact.explain(self, tree: Tree) -> Text {
  verb = if @found.is_true { "set" } else { "cleared" }
  history = match @source {
    :nothing => "and nothing has set or cleared it"
    :cue(turn) => "{verb} by the cue on turn {turn + 1}"
    :action(turn, row) => "{verb} by {tree.action_at(row).name} on turn {turn + 1}"
  }

  "At '{tree.rows[@branch].node.title()}': {@found.fact} is {@found.is_true}, {history}."
}
