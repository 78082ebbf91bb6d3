// What's proved of a character over many turns. run.stet proves that every run is such a career.
part of character

// After a step has started, a recheck counts an action in it only if that has finished since.
pub proof fn counts_only_since_start(
  tree: Tree,
  records: [TurnRecord],
  step: Size,
  row: Size,
  first: Size,
  last: Size,
) {
  require is_career(tree, records) and first <= last < records.size
  require step <= row < tree.rows.size and row < tree.end_of(step)
  require decide.starts(tree, records[first].world, records[first].before.progress, step)
  claim if records[last].after.progress.is_done[row] {
    any turn in first..=last {
      records[turn].events.has(Event { row, transition: :finished })
    }
  }

  decreases last

  if first == last {
    decide.start_forgets(tree, records[first].world, records[first].before.progress, step, row)
  } else {
    counts_only_since_start(tree, records, step, row, first, last - 1)
  }
}

// Once a cue has reversed an effect of an action, no recheck counts it until it has finished again.
pub proof fn counts_only_since_reversed(
  tree: Tree,
  records: [TurnRecord],
  row: Size,
  first: Size,
  last: Size,
) {
  require is_career(tree, records) and 0 < first <= last < records.size and row < tree.rows.size
  require is_reversed(tree, records[first - 1], records[first], row)
  claim if records[last].before.progress.is_done[row] {
    any turn in first..last {
      records[turn].events.has(Event { row, transition: :finished })
    }
  }

  decreases last

  if first < last {
    counts_only_since_reversed(tree, records, row, first, last - 1)
  }
}

// Every finish has all of its effects. A turn changes no other fact once it has been decided.
pub proof fn effects_follow_finishes(tree: Tree, record: TurnRecord) {
  require follows_rules(tree, record)
  claim every event in record.events {
    if event.transition is :finished {
      every effect in effects_at(tree, event.row) {
        leaves_true(tree, record, effect.fact) == effect.is_true
      }
    }
  }

  claim every fact: Text {
    leaves_true(tree, record, fact) == record.world.facts.has(fact) or any event in record.events {
      event.transition is :finished
        and any effect in effects_at(tree, event.row) { effect.fact == fact }
    }
  }

  prove if record.action is some(row) and finishes(tree, record, row) {
    record.events.count_of(Event { row, transition: :finished }) == 1
  }
}

// Whether no fact is changed by a turn's effects, or by the next turn's cues.
spec fn keeps_facts(tree: Tree, record: TurnRecord, next: TurnRecord) -> Bool {
  record.world.facts == next.world.facts and every effect in effects_due(tree, record) {
    record.world.facts.has(effect.fact) == effect.is_true
  }
}

// While the facts stay the same, a step that has started doesn't start over, whatever is blocked.
// So none keeps starting over.
pub proof fn same_facts_never_restart(
  tree: Tree,
  records: [TurnRecord],
  step: Size,
  first: Size,
  last: Size,
) {
  require is_career(tree, records) and first < last < records.size and step < tree.rows.size
  require decide.starts(tree, records[first].world, records[first].before.progress, step)
  require every turn in first..last { keeps_facts(tree, records[turn], records[turn + 1]) }
  claim not decide.starts_over(tree, records[last].world, records[last].before.progress, step)

  stays_settled(tree, records, step, first, last)
}

proof fn stays_settled(tree: Tree, records: [TurnRecord], step: Size, first: Size, last: Size) {
  require is_career(tree, records) and first < last < records.size and step < tree.rows.size
  require decide.starts(tree, records[first].world, records[first].before.progress, step)
  require every turn in first..last { keeps_facts(tree, records[turn], records[turn + 1]) }
  claim decide.is_settled(
    tree,
    records[last].world,
    records[last].before.progress,
    step,
    tree.end_of(step),
  )
  decreases last

  previous = records[last - 1]
  if last - 1 > first { stays_settled(tree, records, step, first, last - 1) }
  prove follows_rules(tree, previous)
  decide.turn_settles(tree, previous.world, previous.before.progress, previous.after.progress, step)
  decide.same_facts_stay_settled(
    tree,
    previous.world,
    records[last].world,
    previous.after.progress,
    step,
    tree.end_of(step),
  )
}

// Twins that see alike, and start a turn in the same state, do the same and end it the same.
pub proof fn twins_act_alike(tree: Tree, record: TurnRecord, twin: Tree, its_record: TurnRecord) {
  spec one = decide.Scene { tree, world: record.world }
  spec other = decide.Scene { tree: twin, world: its_record.world }

  require follows_rules(tree, record) and follows_rules(twin, its_record)
  require decide.see_alike(one, other) and its_record.before == record.before

  claim its_record.action == record.action and its_record.after == record.after
  claim every event: Event {
    its_record.events.count_of(event) == record.events.count_of(event)
  } by {
    decide.twins_are_outranked_alike(one, other, record.before.progress, event.row)
  }

  decide.twins_decide_alike(one, other, record.before.progress)
  if record.action is some(row) and finishes(tree, record, row) {
    (next, its_next) = (record.after.progress.bookmark, its_record.after.progress.bookmark)
    decide.twins_step_alike(tree, twin, row, next, its_next)
  }
}

// So `row_that` misses no cancel, although it only looks for the first.
pub proof fn cancels_at_most_one(tree: Tree, record: TurnRecord) {
  require follows_rules(tree, record)
  claim every row: Size {
    record.events.count_of(Event { row, transition: :canceled })
      == if record.row_that(:canceled) == row { 1 } else { 0 }
  }
}
