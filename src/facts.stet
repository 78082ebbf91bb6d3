// The facts of a run, which each turn's cues change at its start, and its effects at its end.
part facts_spec, facts_lemmas

import ./character { TurnRecord }
import ./decide { World }
import ./node { FactValue, is_listed }
import ./situation { Cue, Turn, has_cue_on }
import ./tree { Tree }

// What last set or cleared a fact. Turns count from 0.
pub type Source = nothing | cue(turn: Size) | action(turn: Size, row: Size)

// `found` is the value that the fact really had.
pub data WrongFact { found: FactValue, source: Source, branch: Size }

// Returns the facts that a turn was decided on. A run doesn't keep them, since there may be many.
pub fn decided_on(tree: Tree, turns: [Turn], records: [TurnRecord], turn: Size) -> Set<Text> {
  require turn < turns.size and turns.size == records.size
  claim if is_play_of(tree, turns, records) {
    every fact: Text { result.has(fact) == records[turn].world.facts.has(fact) }
  }

  var world = World {}
  for at in 0..turn {
    invariant if is_play_of(tree, turns, records) {
      every fact: Text {
        world.facts.has(fact) == was_left_true(tree, records, at, fact)
      }
    }

    turns[at].apply(edit world)
    records[at].apply(tree, edit world)
  }

  turns[turn].apply(edit world)
  world.facts
}

// Returns, for each turn, the facts that it expects, with the values that they really had.
pub fn found_in(tree: Tree, turns: [Turn], records: [TurnRecord]) -> List<List<FactValue>> {
  proved require is_play_of(tree, turns, records)
  claim result.size == turns.size
  claim every at, found in result { is_found_on(tree, turns[at], records[at], found) }

  var world = World {}, found = List<List<FactValue>>()
  for at, turn in turns {
    invariant every fact: Text {
      world.facts.has(fact) == was_left_true(tree, records, at, fact)
    }

    invariant found.size == at
    invariant every earlier, values in found {
      is_found_on(tree, turns[earlier], records[earlier], values)
    }

    turn.apply(edit world)
    records[at].apply(tree, edit world)
    found.push(turn.expected_facts.map(value => FactValue {
      ..value,
      is_true: world.facts.has(value.fact),
    }))
  }

  found
}

fn source_of(tree: Tree, turns: [Turn], records: [TurnRecord], turn: Size, fact: Text) -> Source {
  proved require is_play_of(tree, turns, records) and turn < turns.size
  claim is_source(tree, turns, records, turn, fact, result)

  // So a fact is never said to be set by what cleared it, or to be true with no cause.
  claim value_from(tree, turns, fact, result) == character.leaves_true(tree, records[turn], fact)

  for at in reverse 0..turn + 1 {
    invariant is_left_alone(tree, turns, records, fact, at, turn)
    invariant was_left_true(tree, records, at, fact)
      == character.leaves_true(tree, records[turn], fact)

    proof only_its_cues_matter(turns[at].cues, fact, was_left_true(tree, records, at, fact))
    if records[at].effects(tree).any(effect => effect.fact == fact) {
      return :action(at, records[at].action else panic("only an action has effects"))
    }

    if turns[at].cues.any(cue => cue is :set(name) | :clear(name) and name == fact) {
      return :cue(at)
    }
  }

  :nothing
}

// Works out how a fact came to have this value at the end of a turn.
pub fn trace_back(
  tree: Tree,
  turns: [Turn],
  records: [TurnRecord],
  turn: Size,
  found: FactValue,
) -> WrongFact {
  proved require is_play_of(tree, turns, records) and turn < turns.size
  claim result.found == found
  claim is_source(tree, turns, records, turn, found.fact, result.source)
  claim value_from(tree, turns, found.fact, result.source)
    == character.leaves_true(tree, records[turn], found.fact)
  claim is_blamed(tree, records[turn], result.source, result.branch)

  source = source_of(tree, turns, records, turn, found.fact)
  blamed: Size? = if source is :action(_, row) { row } else { records[turn].action }
  action = blamed else return WrongFact { found, source, branch: 0 }
  WrongFact { found, source, branch: tree.parent_of(action) else panic("the root isn't an action") }
}

// Returns a sentence such as "At 'ready': armed is true, set by draw on turn 2."
pub fn WrongFact.explain(self, tree: Tree) -> Text {
  verb = if @found.is_true { "set" } else { "cleared" }
  history = match @source {
    :nothing => "and nothing has set or cleared it"
    :cue(turn) => "{verb} by the cue on turn {turn + 1}"
    :action(turn, row) => "{verb} by {tree.action_at(row).name} on turn {turn + 1}"
  }

  "At '{tree.rows[@branch].node.title()}': {@found.fact} is {@found.is_true}, {history}."
}
