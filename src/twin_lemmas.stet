// Shows that a turn goes by what its conditions find, and not by what their facts are called.
part of decide

// Whether two trees differ only in their conditions' facts and their actions' effects.
pub spec fn are_twins(tree: Tree, twin: Tree) -> Bool {
  twin.rows.size == tree.rows.size and every at, row in tree.rows {
    twin.rows[at].depth == row.depth and match (row.node, twin.rows[at].node) {
      (:branch(one), :branch(other)) => one == other
      (:condition(one), :condition(other)) => one.wants == other.wants
      (:action(one), :action(other)) => one.name == other.name and one.turns == other.turns
      else => false
    }
  }
}

pub spec data Scene { tree: Tree, world: World }

// Whether twins, each in its own world, find the same at every condition and every action.
pub spec fn see_alike(one: Scene, twin: Scene) -> Bool {
  are_twins(one.tree, twin.tree) and every at, row in one.tree.rows {
    match (row.node, twin.tree.rows[at].node) {
      (:condition(condition), :condition(other)) =>
        one.world.facts.has(condition.fact) == twin.world.facts.has(other.fact)
      (:action(action), _) =>
        one.world.blocked.has(action.name) == twin.world.blocked.has(action.name)
      else => true
    }
  }
}

pub proof fn twins_have_one_outline(tree: Tree, twin: Tree) {
  require are_twins(tree, twin)
  claim every at in 0..tree.rows.size { twin.end_of(at) == tree.end_of(at) }
  claim every at in 0..tree.rows.size { twin.parent_of(at) == tree.parent_of(at) }
}

// Twins that see alike give the turn to the same row, and reach and forget the same rows.
pub proof fn twins_decide_alike(one: Scene, twin: Scene, progress: Progress) {
  require see_alike(one, twin)
  claim action_of(twin.tree, twin.world, progress) == action_of(one.tree, one.world, progress)
  claim every row in 0..one.tree.rows.size {
    reach_of(twin.tree, twin.world, progress, row) == reach_of(one.tree, one.world, progress, row)
      and forgets(twin.tree, twin.world, progress, row)
        == forgets(one.tree, one.world, progress, row)
  } by {
    same_reach(one, twin, progress, row)
    same_forgetting(one, twin, progress, row)
  }

  same_outcome(one, twin, progress, 0)
}

pub proof fn twins_are_outranked_alike(one: Scene, twin: Scene, progress: Progress, row: Size) {
  require see_alike(one, twin)
  claim is_outranked(twin.tree, twin.world, progress, row)
    == is_outranked(one.tree, one.world, progress, row)

  twins_have_one_outline(one.tree, twin.tree)
  prove every at in 0..one.tree.rows.size {
    afresh(twin.tree, twin.world, at) == afresh(one.tree, one.world, at)
      and holds(twin.tree, twin.world, progress.is_done, at)
        == holds(one.tree, one.world, progress.is_done, at)
  } by {
    same_afresh(one, twin, at)
    same_recheck(one, twin, progress.is_done, at)
  }
}

pub proof fn twins_step_alike(tree: Tree, twin: Tree, action: Size, next: Size?, its_next: Size?) {
  require are_twins(tree, twin)
    and is_next_step(tree, action, next)
    and is_next_step(twin, action, its_next)
  claim its_next == next

  twins_have_one_outline(tree, twin)
}

proof fn same_afresh(one: Scene, twin: Scene, at: Size) {
  require see_alike(one, twin) and at < one.tree.rows.size
  claim afresh(twin.tree, twin.world, at) == afresh(one.tree, one.world, at)
  decreases (one.tree.rows.size - at, 0)

  if one.tree.rows[at].node is :branch(branch) {
    same_afresh_from(one, twin, branch.mode, at + 1, one.tree.end_of(at))
  }
}

proof fn same_afresh_from(one: Scene, twin: Scene, mode: Mode, child: Size, end: Size) {
  require see_alike(one, twin) and max(child, end) <= one.tree.rows.size
  claim afresh_from(twin.tree, twin.world, mode, child, end)
    == afresh_from(one.tree, one.world, mode, child, end)
  decreases (one.tree.rows.size - child, 1)

  if child < end {
    // It's true of this child, and of those after it.
    same_afresh(one, twin, child)
    same_afresh_from(one, twin, mode, one.tree.end_of(child), end)
  }
}

proof fn same_recheck(one: Scene, twin: Scene, is_done: [Bool], at: Size) {
  require see_alike(one, twin) and at < one.tree.rows.size
  claim holds(twin.tree, twin.world, is_done, at) == holds(one.tree, one.world, is_done, at)
  decreases (one.tree.rows.size - at, 0)

  if one.tree.rows[at].node is :branch(branch) {
    same_recheck_from(one, twin, is_done, branch.mode, at + 1, one.tree.end_of(at))
  }
}

proof fn same_recheck_from(
  one: Scene,
  twin: Scene,
  is_done: [Bool],
  mode: Mode,
  child: Size,
  end: Size,
) {
  require see_alike(one, twin) and max(child, end) <= one.tree.rows.size
  claim holds_from(twin.tree, twin.world, is_done, mode, child, end)
    == holds_from(one.tree, one.world, is_done, mode, child, end)
  decreases (one.tree.rows.size - child, 1)

  if child < end {
    // It's true of this child, and of those after it.
    same_recheck(one, twin, is_done, child)
    same_recheck_from(one, twin, is_done, mode, one.tree.end_of(child), end)
  }
}

proof fn same_approach(one: Scene, twin: Scene, progress: Progress, parent: Size, child: Size) {
  require see_alike(one, twin) and max(parent, child) < one.tree.rows.size
  claim has_lapsed(twin.tree, twin.world, progress, parent, child)
    == has_lapsed(one.tree, one.world, progress, parent, child)
  claim approach(twin.tree, twin.world, progress, parent, child)
    == approach(one.tree, one.world, progress, parent, child)

  twins_have_one_outline(one.tree, twin.tree)
  same_recheck(one, twin, progress.is_done, child)
}

proof fn same_outcome(one: Scene, twin: Scene, progress: Progress, at: Size) {
  require see_alike(one, twin) and at < one.tree.rows.size
  claim outcome_of(twin.tree, twin.world, progress, at)
    == outcome_of(one.tree, one.world, progress, at)
  decreases (one.tree.rows.size - at, 0)

  same_outcome_from(one, twin, progress, at, at + 1)
}

proof fn same_outcome_from(one: Scene, twin: Scene, progress: Progress, at: Size, child: Size) {
  require see_alike(one, twin) and at < child <= one.tree.rows.size
  claim outcome_from(twin.tree, twin.world, progress, at, child)
    == outcome_from(one.tree, one.world, progress, at, child)
  decreases (one.tree.rows.size - child, 2)

  if child < one.tree.end_of(at) {
    same_outcome_of_child(one, twin, progress, at, child)
    same_outcome_from(one, twin, progress, at, one.tree.end_of(child))
  }
}

proof fn same_outcome_of_child(
  one: Scene,
  twin: Scene,
  progress: Progress,
  parent: Size,
  child: Size,
) {
  require see_alike(one, twin) and parent < child < one.tree.rows.size
  claim outcome_of_child(twin.tree, twin.world, progress, parent, child)
    == outcome_of_child(one.tree, one.world, progress, parent, child)
  decreases (one.tree.rows.size - child, 1)

  same_approach(one, twin, progress, parent, child)
  same_outcome(one, twin, progress, child)
}

proof fn same_reach(one: Scene, twin: Scene, progress: Progress, row: Size) {
  require see_alike(one, twin) and row < one.tree.rows.size
  claim reach_of(twin.tree, twin.world, progress, row)
    == reach_of(one.tree, one.world, progress, row)
  decreases row

  twins_have_one_outline(one.tree, twin.tree)
  if one.tree.parent_of(row) is some(parent) {
    same_reach(one, twin, progress, parent)
    same_approach(one, twin, progress, parent, row)
    prove every earlier in parent + 1..row {
      outcome_of_child(twin.tree, twin.world, progress, parent, earlier)
          == outcome_of_child(one.tree, one.world, progress, parent, earlier)
        and holds(twin.tree, twin.world, progress.is_done, earlier)
          == holds(one.tree, one.world, progress.is_done, earlier)
    } by {
      same_outcome_of_child(one, twin, progress, parent, earlier)
      same_recheck(one, twin, progress.is_done, earlier)
    }
  }
}

proof fn same_forgetting(one: Scene, twin: Scene, progress: Progress, row: Size) {
  require see_alike(one, twin) and row < one.tree.rows.size
  claim forgets(twin.tree, twin.world, progress, row) == forgets(one.tree, one.world, progress, row)
  decreases row

  twins_have_one_outline(one.tree, twin.tree)
  if one.tree.parent_of(row) is some(parent) {
    same_forgetting(one, twin, progress, parent)
    same_reach(one, twin, progress, parent)
    same_reach(one, twin, progress, row)
    prove every earlier in parent + 1..row {
      has_lapsed(twin.tree, twin.world, progress, parent, earlier)
        == has_lapsed(one.tree, one.world, progress, parent, earlier)
    }
  }
}
