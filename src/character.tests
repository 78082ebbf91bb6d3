import ./fixtures { Sketch, Weather, tree_of, with_bushy_trees, with_effects_and_cues, world_of }
import ./node { Branch, Node }
import ./situation { Turn }
import ./facts
import ./run

const shop = """
  reactive selector shop
    sequence escape
      if fire
      do flee for 2
    do sell for 3
  """

// Returns the events of each turn.
fn story(outline: Str, worlds: [World]) -> List<Text> {
  tree = tree_of(outline)
  var character = Character.new(tree)
  worlds.map(world => {
    events = character.take_turn(tree, world).events
    events.map(event => "{event.transition.name} {event.row}").join(", ")
  })
}

test "an action runs for its turns, and then the tree starts over" {
  calm = World {}
  expect story(shop, [calm, calm, calm, calm]) == ["started 4", "", "finished 4", "started 4"]
}

test "an interrupted action is canceled once, and later starts from its beginning" {
  (calm, fire) = (World {}, world_of("fire"))
  expect story(shop, [calm, fire, fire, calm, calm])
    == ["started 4", "canceled 4, started 3", "finished 3", "started 4", ""]
}

test "an action that has finished or failed isn't canceled" {
  calm = World {}
  expect story(shop, [calm, calm, calm, world_of("fire")])[3] == "started 3"
  expect story(shop, [calm, world_of("", blocked: "sell")])[1] == "failed 4"
}

test "a blocked action that's outranked is never tried, so it's canceled" {
  expect story(shop, [World {}, world_of("fire", blocked: "sell")])[1] == "canceled 4, started 3"
}

test "an action is canceled even if nothing takes its place" {
  guarded = "reactive sequence shop\n  if open\n  do sell for 3"
  expect story(guarded, [world_of("open"), World {}, World {}]) == ["started 2", "canceled 2", ""]
}

// The model is the textbook design, which shares nothing with the code's outline and bookmark. Its
// nodes are nested, each remembers its own progress, and a branch halts the child that it leaves.
type Model {
  row: Size,
  node: Node,
  children: List<Model>,
  current: Size? = none,
  spent: Int = 0,
  is_done: Bool = false,
}

type Status = success | failure | running | last_turn
type Trace { action: Size? = none, endings: List<Event> = [], events: List<Event> = [] }

fn model_of(tree: Tree, edit next: Size) -> Model {
  row = next
  next += 1
  var children = List<Model>()
  while next < tree.rows.size and tree.rows[next].depth > tree.rows[row].depth {
    children.push(model_of(tree, edit next))
  }

  Model { row, node: tree.rows[row].node, children }
}

fn Model.halt(edit self, edit trace: Trace) {
  if @spent > 0 {
    trace.endings.push(Event { row: @row, transition: :canceled })
  }

  (@current, @spent) = (none, 0)
  for edit child in @children { child.halt(edit trace) }
}

fn Model.still_holds(self, world: World) -> Bool {
  match @node {
    :condition(condition) => world.facts.has(condition.fact) == condition.wants
    :action(_) => true
    :branch(Branch { mode: :selector, .. }) => @children.any(child => child.still_holds(world))
    :branch(_) => @children.all(child => child.still_holds(world))
  }
}

fn Model.forget(edit self) {
  @is_done = false
  for edit child in @children { child.forget() }
}

fn Model.passes_recheck(edit self, world: World) -> Bool {
  match copy @node {
    :condition(_) => @still_holds(world)
    :action(_) => @is_done
    :branch(branch) => {
      var passes = branch.mode is :sequence
      for edit child in @children {
        is_reached = passes == (branch.mode is :sequence)
        if is_reached { passes = child.passes_recheck(world) } else { child.forget() }
      }

      passes
    }
  }
}

fn Model.tick(edit self, world: World, edit trace: Trace) -> Status {
  match copy @node {
    :condition(_) => if @still_holds(world) { :success } else { :failure }
    :action(action) if world.blocked.has(action.name) => {
      if @spent > 0 { trace.endings.push(Event { row: @row, transition: :failed }) }
      @spent = 0
      :failure
    }
    :action(action) => {
      trace.action = @row
      if @spent == 0 { trace.events.push(Event { row: @row, transition: :started }) }
      @spent = (@spent + 1) % action.turns
      if @spent > 0 { return :running }
      trace.events.push(Event { row: @row, transition: :finished })
      @is_done = true
      :last_turn
    }
    :branch(branch) => {
      (status, current) = if branch.mode is :selector {
        @tick_selector(branch.is_reactive, world, edit trace)
      } else {
        @tick_sequence(branch.is_reactive, world, edit trace)
      }

      if @current is some(left) and current != left { @children[left].halt(edit trace) }
      @current = current
      status
    }
  }
}

// These two also return the child to carry on with.
fn Model.tick_selector(
  edit self,
  is_reactive: Bool,
  world: World,
  edit trace: Trace,
) -> (Status, Size?) {
  first = if is_reactive { 0 } else { @current else 0 }
  for at in first..@children.size {
    status = @children[at].tick(world, edit trace)
    if status is :running { return (status, at) }
    if status is not :failure { return (status, none) }
  }

  (:failure, none)
}

fn Model.tick_sequence(
  edit self,
  is_reactive: Bool,
  world: World,
  edit trace: Trace,
) -> (Status, Size?) {
  var first = @current else 0
  if is_reactive {
    for at in 0..first {
      if @children[at].passes_recheck(world) { continue }
      for edit later in @children[at + 1..] {
        later.halt(edit trace)
        later.forget()
      }

      if not @children[at].still_holds(world) { return (:failure, none) }
      first = at
      break
    }
  }

  for at in first..@children.size {
    is_starting = @children[at].current is none and @children[at].spent == 0
    if is_reactive and is_starting { @children[at].forget() }
    status = @children[at].tick(world, edit trace)
    if status is :running { return (status, at) }
    if status is :last_turn and at + 1 < @children.size { return (:running, at + 1) }
    if status is not :success { return (status, none) }
  }

  (:success, none)
}

fn expect_agreement(tree: Tree, worlds: [World]) {
  var character = Character.new(tree), first_row: Size = 0
  var model = model_of(tree, edit first_row)
  for world in worlds {
    var trace = Trace {}
    _ = model.tick(world, edit trace)
    record = character.take_turn(tree, world)
    expect record.action == trace.action and record.events == trace.endings + trace.events
  }
}

test "a character agrees with the textbook model" (sketch: Sketch, forecast: [Weather; 12]) {
  expect_agreement(sketch.tree(), forecast.map(weather => weather.world()))
}

test "it agrees with the textbook model on bushy trees too" {
  with_bushy_trees((tree, worlds) => expect_agreement(tree, worlds))
}

// `before` and `after` are the facts on either side of a turn's cues.
fn Model.forget_reversed(edit self, before: Set<Text>, after: Set<Text>) {
  if copy @node is :action(action) {
    for effect in action.effects {
      is_changed = before.has(effect.fact) != after.has(effect.fact)
      if is_changed and effect.is_true == before.has(effect.fact) { @is_done = false }
    }
  }

  for edit child in @children { child.forget_reversed(before, after) }
}

fn records_of(tree: Tree, turns: [Turn]) -> List<TurnRecord> {
  run.run(tree, situation.Situation { title: "s", turns }).records
}

// Returns the facts after a turn, going by its events.
fn facts_after(tree: Tree, take known: Set<Text>, events: [Event]) -> Set<Text> {
  for event in events {
    if event.transition is not :finished { continue }
    for effect in tree.action_at(event.row).effects {
      if effect.is_true { _ = known.add(effect.fact) } else { _ = known.swap_remove(effect.fact) }
    }
  }

  known
}

test "with effects and cues, a run agrees with the textbook model, and so do its facts" {
  with_effects_and_cues((tree, turns) => {
    var first_row: Size = 0, world = World {}
    var model = model_of(tree, edit first_row)
    records = records_of(tree, turns)
    for at, record in records {
      before = copy world.facts
      turns[at].apply(edit world)
      model.forget_reversed(before, world.facts)
      var trace = Trace {}
      _ = model.tick(world, edit trace)
      expect record.action == trace.action and record.events == trace.endings + trace.events
      expect facts.decided_on(tree, turns, records, at) == world.facts
      world.facts = facts_after(tree, world.facts, trace.events)
    }
  })
}

// Returns the steps that the last turn left behind, in every reactive sequence above the action.
fn earlier_steps(tree: Tree, bookmark: Size?, action: Size) -> List<Size> {
  var steps = List<Size>()
  for row in 0..=action {
    parent = tree.parent_of(row) else continue
    :branch(Branch { mode: :sequence, is_reactive: true, .. }) =
      tree.rows[parent].node else continue
    end = tree.end_of(parent)
    if action < end and decide.is_passed(bookmark, tree.end_of(row), end) { steps.push(row) }
  }

  steps
}

fn succeeds_with(tree: Tree, world: World, finished: [Size], at: Size) -> Bool {
  match tree.rows[at].node {
    :condition(condition) => world.facts.has(condition.fact) == condition.wants
    :action(_) => finished.has(at)
    :branch(branch) => {
      var verdicts = List<Bool>(), child = at + 1
      while child < tree.end_of(at) {
        verdicts.push(succeeds_with(tree, world, finished, child))
        child = tree.end_of(child)
      }

      if branch.mode is :selector { verdicts.has(true) } else { not verdicts.has(false) }
    }
  }
}

// This goes by the events alone, and not by the rule for which finished actions count.
test "no reactive sequence carries on by an action that didn't finish" {
  with_bushy_trees((tree, worlds) => {
    var character = Character.new(tree), finished = List<Size>()
    for world in worlds {
      record = character.take_turn(tree, world)
      action = record.action else continue
      for earlier in earlier_steps(tree, record.resumed_at, action) {
        expect succeeds_with(tree, world, finished, earlier)
      }

      if record.row_that(:finished) is some(row) { finished.push(row) }
    }
  })
}

test "while the facts stay the same, no step starts over twice" {
  var restarts = 0
  with_bushy_trees((tree, worlds) => {
    var character = Character.new(tree), started_over = Set<Size>(), previous = World {}
    for world in worlds {
      if world.facts != previous.facts { started_over = Set() }
      previous = world
      bookmark = character.progress.bookmark
      if character.take_turn(tree, world).resumed_at is some(row) and row != bookmark {
        expect started_over.add(row)
        restarts += 1
      }
    }
  })

  expect restarts >= 1000  // Or else the trees would show little.
}

test "no reactive sequence carries on by an action whose effect a cue has reversed" {
  var reversals = 0
  with_effects_and_cues((tree, turns) => {
    var world = World {}, standing = List<Size>()
    for at, record in records_of(tree, turns) {
      (before, count) = (copy world.facts, standing.size)
      turns[at].apply(edit world)
      standing.retain(row => tree.action_at(row).effects.all(effect => {
        world.facts.has(effect.fact) == effect.is_true or before.has(effect.fact) != effect.is_true
      }))

      reversals += count - standing.size
      action = record.action else continue
      for earlier in earlier_steps(tree, record.resumed_at, action) {
        expect succeeds_with(tree, world, standing, earlier)
      }

      if record.row_that(:finished) is some(row) { standing.push(row) }
      world.facts = facts_after(tree, world.facts, record.events)
    }
  })

  expect reversals >= 1000  // Or else the trees would show little.
}
