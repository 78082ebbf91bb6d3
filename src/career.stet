// What's proved of a character over many turns. run.stet proves that every run is such a career.
part of character

// After a step has started, a recheck counts an action in it only if that has finished since.
pub proof fn counts_only_since_start(
  tree: Tree,
  steps: [Step],
  step: Size,
  row: Size,
  first: Size,
  last: Size,
) {
  require is_career(tree, steps) and first <= last < steps.size
  require step <= row < tree.rows.size and row < tree.end_of(step)
  require decide.starts(tree, steps[first].world, steps[first].before.progress, step)
  claim if steps[last].after.progress.is_done[row] {
    any turn in first..=last { steps[turn].events.has(Event { row, transition: :finished }) }
  }

  decreases last

  prove follows_rules(tree, steps[last])
  prove if finishes(tree, steps[last], row) {
    steps[last].events.count_of(Event { row, transition: :finished }) == 1
  }

  if first == last {
    decide.start_forgets(tree, steps[first].world, steps[first].before.progress, step, row)
  } else {
    counts_only_since_start(tree, steps, step, row, first, last - 1)
  }
}
