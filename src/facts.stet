// The facts of a run, which each turn's cues change at its start, and its effects at its end.
import ./character { Step }
import ./decide { World }
import ./situation { Turn }
import ./tree { Tree }

// Whether the turn before this one left a fact true. Before the first, none is.
pub spec fn was_left_true(tree: Tree, steps: [Step], turn: Int, fact: Text) -> Bool {
  0 < turn <= steps.size and character.leaves_true(tree, steps[turn - 1], fact)
}

// Whether a new character takes these steps by the rules. Each is decided on the facts that the one
// before it left, as its own cues change them, and with just its own actions blocked.
pub spec fn is_play_of(tree: Tree, turns: [Turn], steps: [Step]) -> Bool {
  steps.size == turns.size and character.is_career(tree, steps) and every turn, step in steps {
    every name: Text {
      step.world.facts.has(name)
          == situation.is_true_after(turns[turn].cues, name, was_left_true(tree, steps, turn, name))
        and step.world.blocked.has(name) == situation.blocks(turns[turn].cues, name)
    }
  }
}

// Returns the facts that a turn was decided on. A run doesn't keep them, since there may be many.
pub fn decided_on(tree: Tree, turns: [Turn], steps: [Step], turn: Size) -> Set<Text> {
  require turn < turns.size and turns.size == steps.size
  claim if is_play_of(tree, turns, steps) {
    every fact: Text { result.has(fact) == steps[turn].world.facts.has(fact) }
  }

  var world = World {}
  for at in 0..turn {
    invariant if is_play_of(tree, turns, steps) {
      every fact: Text {
        world.facts.has(fact) == was_left_true(tree, steps, at, fact)
      }
    }

    turns[at].apply(edit world)
    steps[at].apply(tree, edit world)
  }

  turns[turn].apply(edit world)
  world.facts
}
