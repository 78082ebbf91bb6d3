// The terms in which character.stet's claims are stated, kept apart from its code.
part of character

// Starts and endings alternate, and each ending is of the action that has just started. So no two
// actions overlap, and none is ended twice.
pub spec fn is_one_at_a_time(events: [Event]) -> Bool {
  every at, event in events {
    if at % 2 == 0 {
      event.transition is :started
    } else {
      event.transition is not :started and event.row == events[at - 1].row
    }
  }
}

pub spec fn Character.state(self) -> State { State { running: @running, progress: @progress } }

// Nothing is running, unfinished or done.
pub spec fn is_idle(tree: Tree, state: State) -> Bool {
  state.running is none
    and state.progress.bookmark is none
    and state.progress.is_done.size == tree.rows.size
    and every is_done in state.progress.is_done { not is_done }
}

// Whether every part of a record is what the rules give, for its world and the state before it.
pub spec fn follows_rules(tree: Tree, record: TurnRecord) -> Bool {
  (world, progress) = (record.world, record.before.progress)
  record.action == decide.action_of(tree, world, progress)
    and decide.resumes_at(tree, world, progress, record.resumed_at)
    and record.marks.size == tree.rows.size
    and (every row, mark in record.marks { mark == decide.mark_at(tree, world, progress, row) })
    and (every event: Event {
      record.events.count_of(event) == if is_due(tree, record, event) { 1 } else { 0 }
    })
    and keeps_place(tree, record)
    and keeps_done(tree, record)
}

// Whether an event has to happen. This goes by the tree and the world, and not by any mark.
spec fn is_due(tree: Tree, record: TurnRecord, event: Event) -> Bool {
  row = event.row
  is_blocked =
    tree.rows.get(row)?.node is some(:action(action)) and record.world.blocked.has(action.name)
  was_running = record.before.running?.row == row
  is_outranked = decide.is_outranked(tree, record.world, record.before.progress, row)
  match event.transition {
    :canceled => was_running and is_outranked
    :failed => was_running and not is_outranked and is_blocked
    :started => record.action == row and not was_running
    :finished => finishes(tree, record, row)
  }
}

// Counts the turn that's about to be taken. An action that was interrupted starts from nothing.
spec fn turns_left_of(tree: Tree, running: Running?, row: Size) -> Int {
  if running is some(current) and current.row == row { return current.turns_left }
  if tree.rows.get(row)?.node is some(:action(action)) { action.turns } else { 0 }
}

spec fn finishes(tree: Tree, record: TurnRecord, row: Size) -> Bool {
  record.action == row and turns_left_of(tree, record.before.running, row) == 1
}

// The next turn goes on with the action, or with the step after it, or else starts from the root.
spec fn keeps_place(tree: Tree, record: TurnRecord) -> Bool {
  (running, bookmark) = (record.after.running, record.after.progress.bookmark)
  match record.action {
    none => running is none and bookmark is none
    some(row) if finishes(tree, record, row) =>
      running is none and decide.is_next_step(tree, row, bookmark)
    some(row) => bookmark == row
      and running is some(current)
      and current.row == row
      and current.turns_left == turns_left_of(tree, record.before.running, row) - 1
  }
}

// An action counts as done from when it finishes until it's forgotten.
spec fn keeps_done(tree: Tree, record: TurnRecord) -> Bool {
  (before, after) = (record.before.progress, record.after.progress)
  before.is_done.size == tree.rows.size
    and after.is_done.size == tree.rows.size
    and every row, is_done in after.is_done {
      is_done
        == (finishes(tree, record, row)
          or (before.is_done[row] and not decide.forgets(tree, record.world, before, row)))
    }
}

pub spec fn effects_at(tree: Tree, row: Size) -> [FactValue] {
  if tree.rows.get(row)?.node is some(:action(action)) { action.effects } else { [] }
}

// A turn has all the effects of an action that finishes on it, and no others.
pub spec fn effects_due(tree: Tree, record: TurnRecord) -> [FactValue] {
  if record.action is some(row) and finishes(tree, record, row) {
    effects_at(tree, row)
  } else {
    []
  }
}

// Whether a fact is true after these effects.
pub spec fn is_true_with(effects: [FactValue], fact: Text, was_true: Bool) -> Bool {
  (any effect in effects { effect.fact == fact and effect.is_true })
    or (was_true and every effect in effects { effect.fact != fact })
}

// Whether a fact is true at the end of this turn.
pub spec fn leaves_true(tree: Tree, record: TurnRecord, fact: Text) -> Bool {
  is_true_with(effects_due(tree, record), fact, record.world.facts.has(fact))
}

// Whether the cues between two turns change a fact from the value that this row's action gives it.
pub spec fn is_reversed(tree: Tree, previous: TurnRecord, record: TurnRecord, row: Size) -> Bool {
  any effect in effects_at(tree, row) {
    leaves_true(tree, previous, effect.fact) == effect.is_true
      and record.world.facts.has(effect.fact) != effect.is_true
  }
}

// A turn takes up where the last left off, except that what its cues reverse no longer counts as
// done.
pub spec fn carries_on(tree: Tree, previous: TurnRecord, record: TurnRecord) -> Bool {
  (left, found) = (previous.after, record.before)
  found.running == left.running
    and found.progress.bookmark == left.progress.bookmark
    and found.progress.is_done.size == left.progress.is_done.size
    and every row, is_done in found.progress.is_done {
      is_done == (left.progress.is_done[row] and not is_reversed(tree, previous, record, row))
    }
}

// Whether these are the turns of one character, from its first.
pub spec fn is_career(tree: Tree, records: [TurnRecord]) -> Bool {
  every turn, record in records {
    follows_rules(tree, record)
      and if turn == 0 {
        is_idle(tree, record.before)
      } else {
        carries_on(tree, records[turn - 1], record)
      }
  }
}
