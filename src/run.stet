// Runs situations on a tree, and checks them against what's expected.
part run_spec

import ./character { Character, Event, TurnRecord }
import ./decide { World }
import ./document { Document }
import ./facts { WrongFact, is_play_of }
import ./fork { Fork }
import ./node { FactValue }
import ./situation { Expected, Situation, Turn }
import ./tree { Row, Tree }
import ./vocabulary { Vocabulary, needs_warning }

pub type Mistake = wrong_action(Fork) | wrong_fact(WrongFact)

// `turn` counts from 0.
pub data Departure { turn: Size, mistake: Mistake }

// A situation passes if it has no departure. `found` has each turn's expected facts, with the
// values that they really had.
pub data Run { records: List<TurnRecord>, found: List<List<FactValue>>, departure: Departure? }

// How a row fared over every turn of every situation.
pub data Coverage { is_visited: Bool = false, interruptions: Int = 0 }

// There's a run and a `has_warning` for each situation, and a coverage for each row.
pub data Report {
  runs: List<Run>,
  coverage: List<Coverage>,
  vocabulary: Vocabulary,
  has_warning: List<Bool>,
}

pub fn report_on(document: Document) -> Report {
  claim result.runs.size == document.situations.size
  claim every at, each_run in result.runs {
    each_run == run(document.tree, document.situations[at])
  }

  // A row is visited if any turn marks it, and has been interrupted once for each of its cancels.
  claim result.coverage.size == document.tree.rows.size
  claim every row, coverage in result.coverage { is_coverage_of(result.runs, [], row, coverage) }

  // A situation has the warning exactly when it has an unknown name or no turns.
  claim result.vocabulary.is_of(document.tree.rows)
  claim result.has_warning.size == document.situations.size
  claim every at, has_warning in result.has_warning {
    has_warning == needs_warning(document.tree, document.situations[at])
  }

  runs = document.situations.map(each_situation => run(document.tree, each_situation))
  var coverage = List.filled(document.tree.rows.size, Coverage {})
  for at, each_run in runs {
    invariant every row, so_far in coverage { is_coverage_of(runs[..at], [], row, so_far) }

    for turn, record in each_run.records {
      invariant every row, so_far in coverage {
        is_coverage_of(runs[..at], each_run.records[..turn], row, so_far)
      }

      proof character.cancels_at_most_one(document.tree, record)
      for row, mark in record.marks {
        if mark is not :unvisited { coverage[row].is_visited = true }
      }

      if record.row_that(:canceled) is some(row) { coverage[row].interruptions += 1 }
    }
  }

  vocabulary = Vocabulary.of_tree(document.tree)
  has_warning = document.situations.map(each_situation => vocabulary.warns_of(each_situation))
  Report { runs, coverage, vocabulary, has_warning }
}

pub fn run(tree: Tree, situation: Situation) -> Run {
  claim is_play_of(tree, situation.turns, result.records)

  claim result.records.size == situation.turns.size and result.found.size == situation.turns.size
  claim every turn, found in result.found {
    facts.is_found_on(tree, situation.turns[turn], result.records[turn], found)
  }

  // A situation fails at its first turn that isn't as expected, and passes if there's none.
  claim if result.departure is some(departure) { departure.turn < situation.turns.size }
  claim every turn in 0..(result.departure?.turn else situation.turns.size) {
    is_as_expected(tree, result.records[turn], situation.turns[turn].expected)
      and are_left(tree, result.records[turn], situation.turns[turn].expected_facts)
  }

  // A wrong action is reported in place of any wrong fact.
  claim if result.departure is some(Departure { turn, mistake }) {
    is_as_expected(tree, result.records[turn], situation.turns[turn].expected)
      == (mistake is :wrong_fact(_))
  }

  // It names the branch at which that turn left the way to the expected action, and why.
  claim if result.departure is some(Departure { turn, mistake: :wrong_action(named) }) {
    wanted = tree.rows.map(row => is_expected(row, situation.turns[turn].expected))
    fork.is_fork(tree, result.records[turn], wanted, named.branch)
      and fork.is_reason(tree, result.records[turn], wanted, named)
  }

  // Or it names the first wrong fact, with its value, what last set or cleared it, and the branch.
  claim if result.departure is some(Departure { turn, mistake: :wrong_fact(wrong) }) {
    is_first_wrong(tree, result.records[turn], situation.turns[turn].expected_facts, wrong.found)
      and facts.is_source(
        tree, situation.turns, result.records, turn, wrong.found.fact, wrong.source,
      )
      and facts.value_from(tree, situation.turns, wrong.found.fact, wrong.source)
        == wrong.found.is_true
      and facts.is_blamed(tree, result.records[turn], wrong.source, wrong.branch)
  }

  records = play(tree, situation.turns)
  found = facts.found_in(tree, situation.turns, records)
  for turn, record in records {
    expected = situation.turns[turn].expected
    if not meets(tree, record, expected) {
      fork =
        fork.find(tree, record, row => expected is :action(name) and row.node.is_action_named(name))
      return Run { records, found, departure: Departure { turn, mistake: :wrong_action(fork) } }
    }

    if first_difference(found[turn], situation.turns[turn].expected_facts) is some(at) {
      wrong = facts.trace_back(tree, situation.turns, records, turn, found[turn][at])
      return Run { records, found, departure: Departure { turn, mistake: :wrong_fact(wrong) } }
    }
  }

  Run { records, found, departure: none }
}

fn first_difference(found: [FactValue], expected: [FactValue]) -> Size? {
  require found.size == expected.size
  claim every at in 0..(result else found.size) { found[at] == expected[at] }
  claim if result is some(at) { found[at] != expected[at] }

  for at, value in found {
    if value != expected[at] { return at }
  }

  none
}

// Each situation has a character of its own, which starts with nothing to do and no facts.
fn play(tree: Tree, turns: [Turn]) -> List<TurnRecord> {
  claim is_play_of(tree, turns, result)

  var actor = Character.new(tree), world = World {}, records = List<TurnRecord>()
  for at, turn in turns {
    invariant actor.tree == tree and is_play_of(tree, turns[..at], records)
    invariant every fact: Text {
      world.facts.has(fact) == facts.was_left_true(tree, records, at, fact)
    }

    invariant if at == 0 {
      character.is_idle(tree, actor.state())
    } else {
      actor.state() == records[at - 1].after
    }

    actor.forget_reversed(tree, turn.reversed_effects(world))
    turn.apply(edit world)
    record = actor.take_turn(tree, world)
    record.apply(tree, edit world)
    records.push(record)
  }

  records
}

fn meets(tree: Tree, record: TurnRecord, expected: Expected) -> Bool {
  expected is :anything or expected == what_happened(tree, record)
}

// Returns the exact expectation that this turn meets.
pub fn what_happened(tree: Tree, record: TurnRecord) -> Expected {
  if record.action is some(row) { :action(tree.action_at(row).name) } else { :nothing }
}

// Whether this turn has a wrong action or a wrong fact, even if it isn't the first that does.
pub fn Run.departs_on(self, tree: Tree, situation: Situation, at: Size) -> Bool {
  turn = situation.turns[at]
  not meets(tree, @records[at], turn.expected) or @found[at] != turn.expected_facts
}

pub fn Departure.branch(self) -> Size {
  match @mistake {
    :wrong_action(fork) => fork.branch
    :wrong_fact(wrong) => wrong.branch
  }
}

pub fn Departure.explain(self, tree: Tree) -> Text {
  match @mistake {
    :wrong_action(fork) => fork.explain(tree)
    :wrong_fact(wrong) => wrong.explain(tree)
  }
}
