// The terms in which decide.stet says how far its walk has got. No caller needs to read this.
part of decide

// A walk of these rows leaves the others alone.
spec fn differs_only_in(before: Decision, after: Decision, start: Int, end: Int) -> Bool {
  after.marks.size == before.marks.size
    and after.is_forgotten.size == before.is_forgotten.size
    and (every row in 0..before.marks.size {
      start <= row < end or after.marks[row] == before.marks[row]
    })
    and every row in 0..before.is_forgotten.size {
      start <= row < end or after.is_forgotten[row] == before.is_forgotten[row]
    }
}

// The walk hasn't come to these rows yet, so they're only forgotten if all of them are.
spec fn is_blank(decision: Decision, start: Size, end: Int, is_forgotten: Bool) -> Bool {
  end <= decision.marks.size and end <= decision.is_forgotten.size and every row in start..end {
    decision.marks[row] is :unvisited and decision.is_forgotten[row] == is_forgotten
  }
}

// The walk has just come to this row, and is to try it or recheck it.
spec fn has_come_to(
  tree: Tree,
  world: World,
  progress: Progress,
  decision: Decision,
  at: Size,
  reach: Reach,
) -> Bool {
  at < tree.rows.size
    and reach_of(tree, world, progress, at) == reach
    and is_blank(decision, at, tree.end_of(at), forgets(tree, world, progress, at))
}

// The decision says of these rows what the rule does.
spec fn is_recorded(
  tree: Tree,
  world: World,
  progress: Progress,
  decision: Decision,
  start: Size,
  end: Int,
) -> Bool {
  end <= tree.rows.size
    and end <= decision.marks.size
    and end <= decision.is_forgotten.size
    and every row in start..end {
      decision.marks[row] == mark_at(tree, world, progress, row)
        and decision.is_forgotten[row] == forgets(tree, world, progress, row)
    }
}

// The walk has just rechecked a step that was passed, and found that it no longer succeeds.
spec fn has_failed_recheck(
  tree: Tree,
  world: World,
  progress: Progress,
  decision: Decision,
  step: Size,
) -> Bool {
  require step < tree.rows.size

  end = tree.end_of(step)
  (progress.bookmark is some(row) and row >= end)
    and not holds(tree, world, progress.is_done, step)
    and end <= min(decision.marks.size, decision.is_forgotten.size)
    and if can_be_mended(tree, world, step) {
      reach_of(tree, world, progress, step) is :tried and forgets(tree, world, progress, step)
    } else {
      is_recorded(tree, world, progress, decision, step, end)
        and reach_of(tree, world, progress, step) is :rechecked
    }
}

// A walk of these rows only moves `resumed_at` to a step that starts over, and does so if one does.
spec fn notes_restart(
  tree: Tree,
  world: World,
  progress: Progress,
  before: Decision,
  after: Decision,
  start: Size,
  end: Int,
) -> Bool {
  end <= tree.rows.size
    and (after.resumed_at == before.resumed_at
      or (after.resumed_at is some(step)
        and start <= step < end
        and starts_over(tree, world, progress, step)))
    and every step in start..end {
      if starts_over(tree, world, progress, step) { after.resumed_at == step }
    }
}
