// The sentences that go below the panes. panes.stet draws them.
import ./bench { Bench }
import ./character { TurnRecord }
import ./editing
import ./facts { decided_on }
import ./node { FactValue, with_facts }
import ./run { Departure }
import ./tree { Tree }

// The heading is drawn to stand out.
pub data Remark { heading: Text, body: Text }

// Says what happened on the selected turn, and which facts it was decided on.
pub fn of_turn(bench: Bench) -> Text? {
  (tree, cursor) = (bench.document().tree, bench.cursor())
  turns = (try bench.document().situations.get(cursor.situation)).turns
  records = bench.results.report.runs[cursor.situation].records
  record = try records.get(cursor.turn)
  known = decided_on(tree, turns, records, cursor.turn).keys().sorted()
  listed = if known.is_empty() { "none" } else { known.join(", ") }
  "Turn {cursor.turn + 1}: {story_of(tree, record)}. Facts: {listed}."
}

fn story_of(tree: Tree, record: TurnRecord) -> Text {
  var parts = record.events.map(event => "{tree.action_at(event.row).name} {event.transition.name}")
  if record.action is none { parts.push("nothing to do") }
  if record.action is some(row) and parts.is_empty() {
    parts.push("{tree.action_at(row).name} continued")
  }

  // An action's finish is the last thing to happen on its turn.
  with_facts(parts.join(", "), record.effects(tree))
}

// Lists the selected turn's unknown names, if it has any.
pub fn of_unknown_names(bench: Bench) -> Remark? {
  turn = editing.turn_at(bench.document(), bench.cursor()) catch _ { return none }
  names = bench.results.report.vocabulary.unknown_in(turn).map(name => name.describe())
  if names.is_empty() { return none }
  Remark { heading: "⚠ Not in the tree: ", body: "{names.join(", ")}." }
}

// Says how the selected situation failed, if it did.
pub fn of_departure(bench: Bench) -> Remark? {
  departure = try (try bench.results.report.runs.get(bench.cursor().situation)).departure
  Remark {
    heading: "Departed on turn {departure.turn + 1}: ",
    body: "{complaint(bench, departure)}. {departure.explain(bench.document().tree)}",
  }
}

// Returns a phrase such as "expected flee, but did serve".
fn complaint(bench: Bench, departure: Departure) -> Text {
  if departure.mistake is :wrong_fact(wrong) {
    wanted = FactValue { ..wrong.found, is_true: not wrong.found.is_true }
    return "expected {wanted.word()}"
  }

  (report, at) = (bench.results.report, bench.cursor().situation)
  expected = bench.document().situations[at].turns[departure.turn].expected
  did = run.what_happened(bench.document().tree, report.runs[at].records[departure.turn])
  is_missing = expected is :action(name) and not report.vocabulary.knows_action(name)
  aside = if is_missing { " (which isn't in the tree)" } else { "" }
  "expected {expected.word()}{aside}, but did {did.word()}"
}

// Says what the last edit changed in the selected situation, if anything.
pub fn of_change(bench: Bench) -> Remark? {
  if bench.results.report.runs.is_empty() { return none }
  change = try bench.results.change_in(bench.cursor().situation)
  Remark {
    heading: "Changed on turn {change.turn + 1}: ",
    body: "was {change.before.describe()}; now {change.after.describe()}. "
      + change.fork.explain(bench.document().tree),
  }
}

// Says so if the last edit was compared, and changed nothing in the selected situation.
pub fn of_no_change(bench: Bench) -> Text? {
  changes = try bench.results.changes
  if (try changes.value.get(bench.cursor().situation)) is not none { return none }
  place = if bench.results.count_of(:change) == 0 { "any situation" } else { "this situation" }
  "The last edit changed no decision in {place}."
}
