// What follows from the rules in facts_spec.stet.
part of facts

// In a tree with no effects, only cues change facts, and each turn starts just as the last ended.
pub proof fn only_cues_without_effects(
  tree: Tree,
  turns: [Turn],
  records: [TurnRecord],
  turn: Size,
  fact: Text,
) {
  require is_play_of(tree, turns, records) and turn < records.size
  require every row in tree.rows {
    if row.node is :action(action) { action.effects.is_empty() }
  }

  claim records[turn].world.facts.has(fact) == is_true_by_cues(turns, turn, fact)
  claim if turn > 0 { records[turn].before == records[turn - 1].after }
  decreases turn

  if turn > 0 {
    only_cues_without_effects(tree, turns, records, turn - 1, fact)
  }
}

proof fn only_its_cues_matter(cues: [Cue], fact: Text, was_true: Bool) {
  claim situation.is_true_after(cues, fact, was_true)
    == if has_cue_on(cues, fact) { situation.is_true_after(cues, fact, false) } else { was_true }
}
