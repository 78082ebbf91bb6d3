import ./character { Character }
import ./decide { World }
import ./fixtures { Sketch, Weather, Deed, armed_guard, tree_of, with_bushy_trees, world_of }

const shop = """
  selector shop
    if closed
    sequence escape
      if fire
      do flee
    sequence customer
      if customer
      do greet
      do serve for 3
    do sweep
  """

// Explains why the last of these turns, each given by its facts, didn't go to the wanted action.
fn why_not(wanted: Str, turns: [Str], outline: Str = shop, blocked: Str = "") -> Text {
  tree = tree_of(outline)
  var character = Character.new(tree)
  records = turns.map(facts => character.take_turn(tree, world_of(facts, blocked)))
  find(tree, records[records.size - 1], row => row.node.is_action_named(wanted)).explain(tree)
}

test "each cause names its branch" {
  expect why_not("sweep", ["fire"]) == "At 'shop': 'escape' has a higher priority."
  expect why_not("sweep", ["closed"]) == "At 'shop': 'if closed' succeeded first."
  expect why_not("serve", ["customer"]) == "At 'customer': 'do greet' is an earlier step."
  expect why_not("flee", [""]) == "At 'escape': 'if fire' failed."
  expect why_not("flee", ["customer", "fire"])
    == "At 'shop': it isn't reactive, so it didn't recheck 'escape'."
  expect why_not("greet", ["customer", ""]) == "At 'customer': it was already past 'do greet'."
  expect why_not("flee", ["fire"], blocked: "flee") == "At 'escape': 'do flee' was blocked."
  expect why_not("dance", ["fire"]) == "At 'escape': it chose 'do flee'."
  expect why_not("dance", ["closed"]) == "At 'shop': it found nothing to do."
}

test "a condition that stops holding is blamed in a reactive sequence" {
  outline = shop.replace("sequence customer", "reactive sequence customer")
  expect why_not("serve", ["customer", ""], outline) == "At 'customer': 'if customer' failed."
}

test "a step that starts over is no longer behind its sequence" {
  disarming: List<Str> = ["enemy armed", "enemy"]
  expect why_not("attack", disarming, armed_guard) == "At 'fight': 'be armed' is an earlier step."
  expect why_not("attack", disarming, armed_guard, blocked: "draw")
    == "At 'fight': 'be armed' failed."
  expect why_not("draw", disarming, armed_guard, blocked: "draw")
    == "At 'be armed': 'do draw for 2' was blocked."
}

test "a sequence that fails its recheck blames the step that failed, and isn't said to be past" {
  expect why_not("draw", ["enemy armed", ""], armed_guard) == "At 'fight': 'if enemy' failed."

  outline =
    armed_guard.replace("do draw for 2", "sequence fetch\n        if sword\n        do draw")
  expect why_not("draw", ["enemy armed", "enemy"], outline) == "At 'fight': 'be armed' failed."
}

test "a sequence is past a step that passes its recheck, even if a later one fails" {
  outline = armed_guard.replace("do attack", "if brave\n    do attack")
  expect why_not("draw", ["enemy armed brave", "enemy armed"], outline)
    == "At 'fight': it was already past 'be armed'."
}

test "a step that starts over is judged by its new try, and not by its recheck" {
  outline = """
    reactive sequence fight
      selector be armed
        sequence search
          do look
          if armed
        sequence borrow
          if friend
          do ask
        do forge
      do attack for 6
    """
  expect why_not("ask", ["armed", "armed", ""], outline)
    == "At 'be armed': 'search' has a higher priority."
}

test "of two actions with one name, the one that the turn went deeper toward is followed" {
  outline = shop.replace("if closed", "do walk").replace("do flee", "do walk")
  expect why_not("walk", [""], outline, blocked: "walk") == "At 'escape': 'if fire' failed."
}

test "of two that are as deep, the first is followed" {
  outline = shop.replace("do flee", "do walk").replace("do greet", "do walk")
  expect why_not("walk", [""], outline) == "At 'escape': 'if fire' failed."
}

fn expect_sound_forks(tree: Tree, worlds: [World], deed: Deed) {
  var character = Character.new(tree)
  for world in worlds {
    record = character.take_turn(tree, world)
    fork = find(tree, record, row => row.node.is_action_named(deed.name))
    expect tree.rows[fork.branch].node is :branch(_) and record.marks[fork.branch] != :unvisited
    below = tree.rows[fork.branch..tree.end_of(fork.branch)]
    expect below.any(row => row.node.is_action_named(deed.name))
      == tree.rows.any(row => row.node.is_action_named(deed.name))

    (child, mark): (Size, decide.Mark?) = match fork.cause {
      :outranked_by(row) | :waiting_for(row) | :chose(row) => (row, :acting)
      :stopped_by(row) | :blocked(row) => (row, :failed)
      :satisfied_by(row) => (row, :succeeded)
      :not_rechecked(row) => (row, :unvisited)
      :already_done(row) => (row, none)
      :found_nothing => continue
    }

    expect tree.parent_of(child) == fork.branch and (mark is none or mark == record.marks[child])
  }
}

test "a fork is a visited branch above a wanted action, whose cause is one of its children" (
  sketch: Sketch,
  forecast: [Weather; 8],
  deed: Deed,
) {
  expect_sound_forks(sketch.tree(), forecast.map(weather => weather.world()), deed)
}

test "that holds on bushy trees too" {
  with_bushy_trees((tree, worlds) => expect_sound_forks(tree, worlds, :flee))
}
