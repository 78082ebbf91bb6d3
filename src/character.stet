// A character that follows a tree from turn to turn. Only this module starts and ends actions.
part character_spec, character_lemmas

import ./decide { Mark, Progress, World }
import ./node { FactValue, Turns }
import ./tree { Tree }

pub type Transition = started | finished | failed | canceled

// Something that happened to the action in this row.
pub data Event { row: Size, transition: Transition }

// What happened on one turn. `resumed_at` is where the turn before it left off, or else the earlier
// step that started over.
pub data TurnRecord {
  resumed_at: Size?,
  marks: List<Mark>,
  action: Size?,
  events: List<Event>,
  // These let a claim say what the turn was decided from, and what it left for the next one.
  world: ProofOnly<World>,
  before: ProofOnly<State>,
  after: ProofOnly<State>,
}

pub data Running { row: Size, turns_left: Turns }
pub data State { running: Running?, progress: Progress }

pub type Character {
  running: Running? = none,
  progress: Progress,
  history: ProofOnly<List<Event>> = proof_only([]),
  pub readonly tree: ProofOnly<Tree>,
}
  claim @progress.is_done.size == @tree.rows.size
  claim if @running is some(running) { @tree.rows.get(running.row)?.node is some(:action(_)) }
  claim is_one_at_a_time(@history)
  claim (@running is none) == (@history.size % 2 == 0)
  claim if @running is some(running) { @history[@history.size - 1].row == running.row }
  claim if @running is some(running) { @progress.bookmark == running.row }

  // A recheck can only count an action that has really finished.
  claim every row, is_done in @progress.is_done {
    if is_done { @history.has(Event { row, transition: :finished }) }
  }

pub fn Character.new(tree: Tree) -> Character {
  claim result.tree == tree and is_idle(tree, result.state())

  Character { progress: Progress.new(tree), tree: proof_only(tree) }
}

// An action that has any of these effects stops counting as done.
pub fn Character.forget_reversed(edit self, tree: Tree, reversed: Set<FactValue>) {
  proved require @tree == tree
  claim @tree == tree and @history == old @history
  claim @running == old @running and @progress.bookmark == (old @progress).bookmark
  claim every row, is_done in @progress.is_done {
    is_done
      == ((old @progress).is_done[row]
        and every effect in effects_at(tree, row) { not reversed.has(effect) })
  }

  if reversed.is_empty() { return }
  @progress.is_done = List.filled_by(
    tree.rows.size,
    row => @progress.is_done[row]
      and not tree.action_at(row).effects.any(effect => reversed.has(effect)),
  )
}

pub fn Character.take_turn(edit self, tree: Tree, world: World) -> TurnRecord {
  proved require @tree == tree
  claim @tree == tree
  claim @history == old @history + result.events
  claim identical(result.world, world)
  claim result.before == (old self).state() and result.after == @state()
  claim follows_rules(tree, result)

  // A running action that loses its turn, and wasn't blocked, never goes without its cancel.
  claim if old @running is some(running) and result.action != running.row {
    (tree.rows[running.row].node is :action(action) and world.blocked.has(action.name))
      or result.events.count_of(Event { row: running.row, transition: :canceled }) == 1
  }

  // The action that gets the turn is started, unless it was running.
  claim every row: Size {
    result.events.count_of(Event { row, transition: :started })
      == if result.action == row and (old @running)?.row != row { 1 } else { 0 }
  }

  // Only the action that got this turn can be left running.
  claim if @running is some(running) { result.action == running.row }

  spec before = @state()
  decision = decide.decide(tree, world, @progress)
  var events = List<Event>(), running = @running
  if running is some(current) and decision.action != current.row {
    transition: Transition = if decision.marks[current.row] is :failed {
      :failed
    } else {
      :canceled
    }

    events.push(Event { row: current.row, transition })
    running = none
  }

  var progress = Progress {
    bookmark: decision.action,
    is_done: List.filled_by(
      tree.rows.size,
      row => @progress.is_done[row] and not decision.is_forgotten[row],
    ),
  }

  if decision.action is some(row) {
    if running is none { events.push(Event { row, transition: :started }) }
    turns_left = running?.turns_left else tree.action_at(row).turns
    if turns_left > 1 {
      running = Running { row, turns_left: turns_left - 1 }
    } else {
      events.push(Event { row, transition: :finished })
      running = none
      progress.bookmark = decide.step_after(tree, row)
      progress.is_done[row] = true
    }
  }

  self = Character { running, progress, history: proof_only(@history + events), tree: @tree }
  TurnRecord {
    resumed_at: decision.resumed_at,
    marks: decision.marks,
    action: decision.action,
    events,
    world: proof_only(world),
    before: proof_only(before),
    after: proof_only(@state()),
  }
}

// Returns the row of the action that this happened to on this turn, if there's one.
pub fn TurnRecord.row_that(self, transition: Transition) -> Size? {
  claim match result {
    some(row) => @events.has(Event { row, transition })
    none => every event in @events { event.transition != transition }
  }

  @events.first_where(event => event.transition == transition)?.row
}

// Returns the effects that take place at the end of this turn.
pub fn TurnRecord.effects(self, tree: Tree) -> [FactValue] {
  claim if follows_rules(tree, self) { result == effects_due(tree, self) }

  prove if follows_rules(tree, self) and @action is some(action) and finishes(tree, self, action) {
    @events.count_of(Event { row: action, transition: :finished }) == 1
  }

  row = @row_that(:finished) else return []
  tree.action_at(row).effects
}

// Moves the world on to the end of this turn.
pub fn TurnRecord.apply(self, tree: Tree, edit world: World) {
  claim if follows_rules(tree, self) {
    every fact: Text {
      world.facts.has(fact)
        == is_true_with(effects_due(tree, self), fact, (old world).facts.has(fact))
    }
  }

  effects = @effects(tree)
  for at, effect in effects {
    invariant every fact: Text {
      world.facts.has(fact) == is_true_with(effects[..at], fact, (old world).facts.has(fact))
    }

    if effect.is_true {
      _ = world.facts.add(effect.fact)
    } else {
      _ = world.facts.swap_remove(effect.fact)
    }
  }
}
