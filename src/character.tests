import random
import ./fixtures { Deed, Fact, Sketch, Stroke, Weather, tree_of, world_of }
import ./node { Branch, Mode, Node }

const shop = """
  reactive selector shop
    sequence escape
      if fire
      do flee for 2
    do sell for 3
  """

// Returns the events of each turn.
fn story(outline: Str, worlds: [World]) -> List<Text> {
  tree = tree_of(outline)
  var character = Character.new()
  worlds.map(world => {
    events = character.take_turn(tree, world).events
    events.map(event => "{event.transition.name} {event.row}").join(", ")
  })
}

test "an action runs for its turns, and then the tree starts over" {
  calm = World {}
  expect story(shop, [calm, calm, calm, calm]) == ["started 4", "", "finished 4", "started 4"]
}

test "an interrupted action is canceled once, and later starts from its beginning" {
  (calm, fire) = (World {}, world_of("fire"))
  expect story(shop, [calm, fire, fire, calm, calm])
    == ["started 4", "canceled 4, started 3", "finished 3", "started 4", ""]
}

test "an action that has finished or failed isn't canceled" {
  calm = World {}
  expect story(shop, [calm, calm, calm, world_of("fire")])[3] == "started 3"
  expect story(shop, [calm, world_of("", blocked: "sell")])[1] == "failed 4"
}

test "an action is canceled even if nothing takes its place" {
  guarded = "reactive sequence shop\n  if open\n  do sell for 3"
  expect story(guarded, [world_of("open"), World {}, World {}]) == ["started 2", "canceled 2", ""]
}

// The model is the textbook design, which shares nothing with the code's outline and bookmark. Its
// nodes are nested, each remembers its own progress, and a branch halts the child that it leaves.
type Model { row: Size, node: Node, children: List<Model>, current: Size? = none, spent: Int = 0 }
type Status = success | failure | running | last_turn
type Trace { action: Size? = none, endings: List<Event> = [], events: List<Event> = [] }

fn model_of(tree: Tree, edit next: Size) -> Model {
  row = next
  next += 1
  var children = List<Model>()
  while next < tree.rows.size and tree.rows[next].depth > tree.rows[row].depth {
    children.push(model_of(tree, edit next))
  }

  Model { row, node: tree.rows[row].node, children }
}

fn Model.halt(edit self, edit trace: Trace) {
  if @spent > 0 {
    trace.endings.push(Event { row: @row, transition: :canceled })
  }

  (@current, @spent) = (none, 0)
  for edit child in @children { child.halt(edit trace) }
}

fn Model.still_holds(self, world: World) -> Bool {
  match @node {
    :condition(condition) => world.facts.has(condition.fact) == condition.wants
    :action(_) => true
    :branch(Branch { mode: :selector, .. }) => @children.any(child => child.still_holds(world))
    :branch(_) => @children.all(child => child.still_holds(world))
  }
}

fn Model.tick(edit self, world: World, edit trace: Trace) -> Status {
  match copy @node {
    :condition(_) => if @still_holds(world) { :success } else { :failure }
    :action(action) if world.blocked.has(action.name) => {
      if @spent > 0 { trace.endings.push(Event { row: @row, transition: :failed }) }
      @spent = 0
      :failure
    }
    :action(action) => {
      trace.action = @row
      if @spent == 0 { trace.events.push(Event { row: @row, transition: :started }) }
      @spent = (@spent + 1) % action.turns
      if @spent > 0 { return :running }
      trace.events.push(Event { row: @row, transition: :finished })
      :last_turn
    }
    :branch(branch) => {
      (status, current) = if branch.mode is :selector {
        @tick_selector(branch.is_reactive, world, edit trace)
      } else {
        @tick_sequence(branch.is_reactive, world, edit trace)
      }

      if @current is some(left) and current != left { @children[left].halt(edit trace) }
      @current = current
      status
    }
  }
}

// These two also return the child to carry on with.
fn Model.tick_selector(
  edit self,
  is_reactive: Bool,
  world: World,
  edit trace: Trace,
) -> (Status, Size?) {
  first = if is_reactive { 0 } else { @current else 0 }
  for at in first..@children.size {
    status = @children[at].tick(world, edit trace)
    if status is :running { return (status, at) }
    if status is not :failure { return (status, none) }
  }

  (:failure, none)
}

fn Model.tick_sequence(
  edit self,
  is_reactive: Bool,
  world: World,
  edit trace: Trace,
) -> (Status, Size?) {
  first = @current else 0
  if is_reactive and @children[..first].any(child => not child.still_holds(world)) {
    return (:failure, none)
  }

  for at in first..@children.size {
    status = @children[at].tick(world, edit trace)
    if status is :running { return (status, at) }
    if status is :last_turn and at + 1 < @children.size { return (:running, at + 1) }
    if status is not :success { return (status, none) }
  }

  (:success, none)
}

fn expect_agreement(tree: Tree, worlds: [World]) {
  var character = Character.new(), first_row: Size = 0
  var model = model_of(tree, edit first_row)
  for world in worlds {
    var trace = Trace {}
    _ = model.tick(world, edit trace)
    step = character.take_turn(tree, world)
    expect step.action == trace.action and step.events == trace.endings + trace.events
  }
}

test "a character agrees with the textbook model" (sketch: Sketch, forecast: [Weather; 12]) {
  expect_agreement(sketch.tree(), forecast.map(weather => weather.world()))
}

// Generated sketches are mostly small, and seldom have one branch interrupt another.
test "it agrees with the textbook model on bushy trees too" {
  var rng = random.new(1)
  for _ in 0..2000 {
    strokes = List.filled_by(20, _ => random_stroke(edit rng))
    sketch = Sketch { mode: Mode.all[rng.below(2)], is_reactive: rng.below(4) > 0, strokes }
    expect_agreement(sketch.tree(), List.filled_by(20, _ => random_world(edit rng)))
  }
}

fn random_stroke(edit rng: random.Rng) -> Stroke {
  match rng.below(4) {
    0 => :open(Mode.all[rng.below(2)], rng.below(2) == 0)
    1 => :close
    2 => :check(Fact.all[rng.below(2)], rng.below(2) == 0)
    else => :act(Deed.all[rng.below(3)], 1 + rng.below(3))
  }
}

fn random_world(edit rng: random.Rng) -> World {
  facts = ["", "fire", "rain", "fire rain"][rng.below(4)]
  world_of(facts, blocked: if rng.below(3) == 0 { Deed.all[rng.below(3)].name } else { "" })
}
