// Trees, worlds and documents for the tests of several modules.
import random
import ./decide { World }
import ./document { Document }
import ./node { Action, Branch, Condition, FactValue, Mode, Name, Node }
import ./run
import ./situation { Cue, Turn }
import ./tree { Tree }

// Builds a tree from its outline, in which each level is indented by two spaces.
pub fn tree_of(outline: Str) -> Tree {
  lines = outline.lines()
  :branch(root) = node.parse(lines[0]) else panic("the root has to be a branch")
  var built = Tree.new(root)
  for line in lines[1..] {
    built.append((line.size - line.trim_start().size) / 2, node.parse(line))
  }

  built
}

pub fn world_of(facts: Str, blocked: Str = "") -> World {
  World {
    facts: Set.of(facts.words().map(word => "{word}")),
    blocked: Set.of(blocked.words().map(word => "{word}")),
  }
}

// "Make sure of it, or else do it", as a step of a reactive sequence.
pub const armed_guard = """
  reactive selector guard
    reactive sequence fight
      if enemy
      selector be armed
        if armed
        do draw for 2
      do attack for 6
    do idle
  """

// This guard's actions change the facts.
pub const drawing_guard = """
  reactive selector guard
    sequence escape
      if fire
      do flee
    reactive sequence fight
      if enemy
      selector ready
        if armed
        do draw for 2 +armed
      do shoot -enemy
    do patrol
  """

pub const watchful_guard = """
  reactive selector guard
    reactive sequence alarm
      if noise
      do look -noise
      do report
    do patrol
  """

// A whole document as it's saved, with armed in a condition, an effect, a cue and expected facts.
pub const disarmed_file = """
  reactive selector guard
    reactive sequence fight
      if enemy
      selector ready
        if armed
        do draw for 2 +armed -rested
      do shoot -enemy
    do patrol

  situation Disarmed
    +enemy => draw -armed
    => draw +armed
    -armed => draw
    => draw
    => shoot +armed -enemy

  """

// The same, once armed has been renamed.
pub const weapon_out_file = """
  reactive selector guard
    reactive sequence fight
      if enemy
      selector ready
        if weapon_out
        do draw for 2 +weapon_out -rested
      do shoot -enemy
    do patrol

  situation Disarmed
    +enemy => draw -weapon_out
    => draw +weapon_out
    -weapon_out => draw
    => draw
    => shoot +weapon_out -enemy

  """

// A document with one situation that interrupts an action twice, and one that blocks it.
pub const restless = """
  reactive selector guard
    sequence alarm
      if noise
      do look
    do patrol for 9
  situation Twice
    => patrol
    +noise => look
    -noise => patrol
    +noise => look
  situation Stuck
    => patrol
    !patrol => patrol
    => look
  """

// Opens a tree with one situation, whose turns are separated by commas.
pub fn with_turns(outline: Str, turns: Str) -> Document {
  lines =
    turns.split(',').map(turn => "  {if turn.is_blank() { "=> (any)" } else { turn.trim() }}\n")
  document.parse("{outline}\nsituation s\n{lines.join("")}")
}

// Says of each situation that it passes, or where it departs. Turns count from 1, as on the screen.
pub fn departures(opened: Document) -> List<Text> {
  run.report_on(opened).runs.map(each_run => match each_run.departure {
    some(departure) => "Turn {departure.turn + 1}. {departure.explain(opened.tree)}"
    none => "passes"
  })
}

// Turns for the drawing guard.
pub const two_fights = "+enemy, , , , +enemy"

// Generated trees and worlds use few names, so that they often meet.
pub type Fact = fire | rain
pub type Deed = flee | sell | sweep
pub type Length = Int where 1 <= it <= 3

// A part of a tree's drawing. `open` and `close` are like brackets around a branch's children, and
// `affect` gives the last row an effect, if that's an action.
pub type Stroke =
  | open(Mode, Bool)
  | close
  | check(Fact, Bool)
  | act(Deed, Length)
  | affect(Fact, Bool)

pub data Sketch { mode: Mode, is_reactive: Bool, strokes: List<Stroke> }

pub fn Sketch.tree(self) -> Tree {
  var built = Tree.new(Branch { mode: @mode, is_reactive: @is_reactive, label: "root" })
  var depth: Size = 1
  for stroke in @strokes {
    match stroke {
      :open(mode, is_reactive) => {
        built.append(depth, :branch(Branch { mode, is_reactive, label: "b{built.rows.size}" }))
        depth += 1
      }
      :close => depth = max(depth - 1, 1)
      :check(fact, wants) => built.append(depth, :condition(Condition { fact: fact.name, wants }))
      :act(deed, turns) => built.append(depth, :action(Action { name: deed.name, turns }))
      :affect(fact, is_true) =>
        add_effect(edit built, built.rows.size - 1, FactValue { fact: fact.name, is_true })
    }
  }

  built
}

fn add_effect(edit tree: Tree, row: Size, take effect: FactValue) {
  :action(action) = tree.rows[row].node else return
  effects = action.effects.filter(other => other.fact != effect.fact) + [effect]
  tree.reword(row, :action(Action { ..action, effects }))
}

pub data Weather { facts: List<Fact>, blocked: Deed? }

pub fn Weather.world(self) -> World {
  world_of(@facts.map(fact => fact.name).join(" "), blocked: @blocked?.name else "")
}

// Generated sketches are mostly small, and seldom have one branch interrupt another. This tries
// larger ones, each with a world for each of its turns.
pub fn with_bushy_trees(check: fn(Tree, [World])) {
  var rng = random.new(1)
  for _ in 0..2000 {
    strokes = List.filled_by(20, _ => random_stroke(edit rng))
    sketch = Sketch { mode: Mode.all[rng.below(2)], is_reactive: rng.below(4) > 0, strokes }
    check(sketch.tree(), List.filled_by(20, _ => random_world(edit rng)))
  }

  // Those seldom have a step start over, so these are made of steps with fallbacks, and their
  // worlds often stay the same for a few turns.
  for _ in 0..2000 {
    strokes = random_children(edit rng, :sequence, levels: 3) + [Stroke.act(:sell, 3)]
    var world = World {}
    worlds = List.filled_by(40, _ => {
      if rng.below(3) == 0 { world = random_world(edit rng) }
      copy world
    })

    check(Sketch { mode: :sequence, is_reactive: true, strokes }.tree(), worlds)
  }
}

// The same trees, with effects on many of their actions, and with turns that have a few cues.
pub fn with_effects_and_cues(check: fn(Tree, [Turn])) {
  var rng = random.new(2)
  with_bushy_trees((plain, worlds) => {
    var tree = copy plain
    for row in 0..tree.rows.size {
      for _ in 0..rng.below(3) { add_effect(edit tree, row, random_value(edit rng)) }
    }

    check(tree, worlds.map(_ => random_turn(edit rng)))
  })
}

// No condition asks about smoke.
fn random_value(edit rng: random.Rng) -> FactValue {
  FactValue { fact: ["fire", "rain", "smoke"][rng.below(3)], is_true: rng.below(2) == 0 }
}

fn random_turn(edit rng: random.Rng) -> Turn {
  var cues = List<Cue>()
  while rng.below(3) == 0 {
    value = random_value(edit rng)
    cues.push(if value.is_true { :set(value.fact) } else { :clear(value.fact) })
  }

  if rng.below(6) == 0 { cues.push(:block(Deed.all[rng.below(3)].name)) }
  Turn { cues }
}

// Selectors and sequences mostly alternate, and a selector's first child is seldom an action.
fn random_children(edit rng: random.Rng, mode: Mode, levels: Int) -> List<Stroke> {
  var strokes = List<Stroke>()
  for at in 0..2 + rng.below(2) {
    is_preferred = mode is :selector and at == 0
    if levels > 0 and rng.below(2) == 0 {
      inner: Mode = if (mode is :sequence) == (rng.below(4) > 0) { :selector } else { :sequence }
      strokes.push(:open(inner, rng.below(2) == 0))
      strokes += random_children(edit rng, inner, levels - 1)
      strokes.push(:close)
    } else if is_preferred == (rng.below(5) > 0) {
      strokes.push(:check(Fact.all[rng.below(2)], rng.below(2) == 0))
    } else {
      strokes.push(:act(Deed.all[rng.below(3)], 1 + rng.below(2)))
    }
  }

  strokes
}

fn random_stroke(edit rng: random.Rng) -> Stroke {
  match rng.below(4) {
    0 => :open(Mode.all[rng.below(2)], rng.below(2) == 0)
    1 => :close
    2 => :check(Fact.all[rng.below(2)], rng.below(2) == 0)
    else => :act(Deed.all[rng.below(3)], 1 + rng.below(3))
  }
}

fn random_world(edit rng: random.Rng) -> World {
  facts = ["", "fire", "rain", "fire rain"][rng.below(4)]
  world_of(facts, blocked: if rng.below(3) == 0 { Deed.all[rng.below(3)].name } else { "" })
}
