// The terms in which facts.stet's claims are stated, kept apart from its code.
part of facts

// Whether the turn before this one left a fact true. Before the first, none is.
pub spec fn was_left_true(tree: Tree, records: [TurnRecord], turn: Int, fact: Text) -> Bool {
  0 < turn <= records.size and character.leaves_true(tree, records[turn - 1], fact)
}

// Whether a new character takes these turns by the rules. Each is decided on the facts that the one
// before it left, as its own cues change them, and with just its own actions blocked.
pub spec fn is_play_of(tree: Tree, turns: [Turn], records: [TurnRecord]) -> Bool {
  records.size == turns.size
    and character.is_career(tree, records)
    and every turn, record in records {
      every name: Text {
        record.world.facts.has(name) == situation.is_true_after(
          turns[turn].cues,
          name,
          was_left_true(tree, records, turn, name),
        ) and record.world.blocked.has(name) == situation.blocks(turns[turn].cues, name)
      }
    }
}

// Whether the cues of these turns alone leave a fact true.
spec fn is_true_by_cues(turns: [Turn], turn: Int, fact: Text) -> Bool {
  decreases turn + 1

  0 <= turn < turns.size
    and situation.is_true_after(turns[turn].cues, fact, is_true_by_cues(turns, turn - 1, fact))
}

// Whether these are the facts that a turn expects, in order, with the values that it left them.
pub spec fn is_found_on(tree: Tree, turn: Turn, record: TurnRecord, found: [FactValue]) -> Bool {
  found.size == turn.expected_facts.size and every at, value in found {
    value.fact == turn.expected_facts[at].fact
      and value.is_true == character.leaves_true(tree, record, value.fact)
  }
}

pub spec fn has_effect_on(tree: Tree, record: TurnRecord, fact: Text) -> Bool {
  is_listed(character.effects_due(tree, record), fact)
}

// Whether no cue or effect of these turns sets or clears a fact.
spec fn is_left_alone(
  tree: Tree,
  turns: [Turn],
  records: [TurnRecord],
  fact: Text,
  first: Int,
  last: Size,
) -> Bool {
  0 <= first and last < min(turns.size, records.size) and every at in first..=last {
    not has_cue_on(turns[at].cues, fact) and not has_effect_on(tree, records[at], fact)
  }
}

// Whether this is what last set or cleared a fact, as of the end of a turn.
pub spec fn is_source(
  tree: Tree,
  turns: [Turn],
  records: [TurnRecord],
  turn: Size,
  fact: Text,
  source: Source,
) -> Bool {
  match source {
    :nothing => is_left_alone(tree, turns, records, fact, 0, turn)
    :cue(at) => is_left_alone(tree, turns, records, fact, at + 1, turn)
      and at <= turn
      and has_cue_on(turns[at].cues, fact)
      and not has_effect_on(tree, records[at], fact)
    :action(at, row) => is_left_alone(tree, turns, records, fact, at + 1, turn)
      and at <= turn
      and records[at].action == row
      and has_effect_on(tree, records[at], fact)
  }
}

// The value that a source gave a fact.
pub spec fn value_from(tree: Tree, turns: [Turn], fact: Text, source: Source) -> Bool {
  match source {
    :nothing => false
    :cue(at) => at < turns.size and situation.is_true_after(turns[at].cues, fact, false)
    :action(_, row) => character.is_true_with(character.effects_at(tree, row), fact, false)
  }
}

// Whether this is the parent of the action that last set or cleared a fact. For a cue or nothing,
// it's the parent of the turn's own action, or else the root.
pub spec fn is_blamed(tree: Tree, record: TurnRecord, source: Source, branch: Size) -> Bool {
  match (source, record.action) {
    (:action(_, row), _) | (_, some(row)) => row < tree.rows.size and tree.parent_of(row) == branch
    else => branch == 0
  }
}
