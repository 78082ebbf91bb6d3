// What's proved of a character over many turns. run.stet proves that every run is such a career.
part of character

// After a step has started, a recheck counts an action in it only if that has finished since.
pub proof fn counts_only_since_start(
  tree: Tree,
  steps: [Step],
  step: Size,
  row: Size,
  first: Size,
  last: Size,
) {
  require is_career(tree, steps) and first <= last < steps.size
  require step <= row < tree.rows.size and row < tree.end_of(step)
  require decide.starts(tree, steps[first].world, steps[first].before.progress, step)
  claim if steps[last].after.progress.is_done[row] {
    any turn in first..=last { steps[turn].events.has(Event { row, transition: :finished }) }
  }

  decreases last

  if first == last {
    decide.start_forgets(tree, steps[first].world, steps[first].before.progress, step, row)
  } else {
    counts_only_since_start(tree, steps, step, row, first, last - 1)
  }
}

// Once a cue has undone an effect of an action, no recheck counts it until it has finished again.
pub proof fn counts_only_since_undone(
  tree: Tree,
  steps: [Step],
  row: Size,
  first: Size,
  last: Size,
) {
  require is_career(tree, steps) and 0 < first <= last < steps.size and row < tree.rows.size
  require is_undone(tree, steps[first - 1], steps[first], row)
  claim if steps[last].before.progress.is_done[row] {
    any turn in first..last { steps[turn].events.has(Event { row, transition: :finished }) }
  }

  decreases last

  if first < last { counts_only_since_undone(tree, steps, row, first, last - 1) }
}

// Every finish has all of its effects. A turn changes no other fact once it has been decided.
pub proof fn effects_follow_finishes(tree: Tree, step: Step) {
  require follows_rules(tree, step)
  claim every event in step.events {
    if event.transition is :finished {
      every effect in effects_at(tree, event.row) {
        leaves_true(tree, step, effect.fact) == effect.is_true
      }
    }
  }

  claim every fact: Text {
    leaves_true(tree, step, fact) == step.world.facts.has(fact) or any event in step.events {
      event.transition is :finished
        and any effect in effects_at(tree, event.row) { effect.fact == fact }
    }
  }

  prove if step.action is some(row) and finishes(tree, step, row) {
    step.events.count_of(Event { row, transition: :finished }) == 1
  }
}

// Whether no fact is changed by a turn's effects, or by the next turn's cues.
spec fn keeps_facts(tree: Tree, step: Step, next: Step) -> Bool {
  step.world.facts == next.world.facts and every effect in effects_due(tree, step) {
    step.world.facts.has(effect.fact) == effect.is_true
  }
}

// While the facts stay the same, a step that has started doesn't start over, whatever is blocked.
// So none keeps starting over.
pub proof fn same_facts_never_restart(
  tree: Tree,
  steps: [Step],
  step: Size,
  first: Size,
  last: Size,
) {
  require is_career(tree, steps) and first < last < steps.size and step < tree.rows.size
  require decide.starts(tree, steps[first].world, steps[first].before.progress, step)
  require every turn in first..last { keeps_facts(tree, steps[turn], steps[turn + 1]) }
  claim not decide.starts_over(tree, steps[last].world, steps[last].before.progress, step)

  stays_settled(tree, steps, step, first, last)
}

proof fn stays_settled(tree: Tree, steps: [Step], step: Size, first: Size, last: Size) {
  require is_career(tree, steps) and first < last < steps.size and step < tree.rows.size
  require decide.starts(tree, steps[first].world, steps[first].before.progress, step)
  require every turn in first..last { keeps_facts(tree, steps[turn], steps[turn + 1]) }
  claim decide.is_settled(
    tree,
    steps[last].world,
    steps[last].before.progress,
    step,
    tree.end_of(step),
  )
  decreases last

  previous = steps[last - 1]
  if last - 1 > first { stays_settled(tree, steps, step, first, last - 1) }
  prove follows_rules(tree, previous)
  decide.turn_settles(tree, previous.world, previous.before.progress, previous.after.progress, step)
  decide.same_facts_stay_settled(
    tree,
    previous.world,
    steps[last].world,
    previous.after.progress,
    step,
    tree.end_of(step),
  )
}

// Twins that see alike, and start a turn in the same state, do the same and end it the same.
pub proof fn twins_act_alike(tree: Tree, step: Step, twin: Tree, its_step: Step) {
  spec one = decide.Scene { tree, world: step.world }
  spec other = decide.Scene { tree: twin, world: its_step.world }

  require follows_rules(tree, step) and follows_rules(twin, its_step)
  require decide.see_alike(one, other) and its_step.before == step.before

  claim its_step.action == step.action and its_step.after == step.after
  claim every event: Event {
    its_step.events.count_of(event) == step.events.count_of(event)
  } by {
    decide.twins_are_outranked_alike(one, other, step.before.progress, event.row)
  }

  decide.twins_decide_alike(one, other, step.before.progress)
  if step.action is some(row) and finishes(tree, step, row) {
    (next, its_next) = (step.after.progress.bookmark, its_step.after.progress.bookmark)
    decide.twins_step_alike(tree, twin, row, next, its_next)
  }
}
