// A saved situation: the facts that change on each turn, and what's expected of it.
part situation_spec

import ./decide { World }
import ./node { FactList, FactValue, Label, Malformed, Name, parse_name }

// Facts start false, and stay as they're set. An action is blocked for just the one turn.
pub type Cue = set(Name) | clear(Name) | block(Name)

pub type Expected = anything | nothing | action(Name)

// The expected facts are those at the end of the turn.
pub data Turn {
  cues: List<Cue> = [],
  expected: Expected = :anything,
  expected_facts: FactList = [],
}

pub data Situation { title: Label, turns: List<Turn> = [] }

// Returns the effects that this turn reverses, which give the old value of a fact that its cues,
// taken together, change. The world is as the last turn left it.
pub fn Turn.reversed_effects(self, world: World) -> Set<FactValue> {
  claim every effect: FactValue { result.has(effect) == is_reversed_by(@cues, world, effect) }

  var reversed = Set<FactValue>()
  for at, cue in @cues {
    invariant every effect: FactValue {
      reversed.has(effect) == is_reversed_by(@cues[..at], world, effect)
    }

    (:set(fact) | :clear(fact)) = cue else continue
    old_value = FactValue { fact, is_true: world.facts.has(fact) }
    if (cue is :set(_)) == old_value.is_true {
      _ = reversed.swap_remove(old_value)
    } else {
      _ = reversed.add(old_value)
    }
  }

  reversed
}

// Moves the world on to this turn.
pub fn Turn.apply(self, edit world: World) {
  claim every fact: Text {
    world.facts.has(fact) == is_true_after(@cues, fact, (old world).facts.has(fact))
  }

  claim every action: Text { world.blocked.has(action) == blocks(@cues, action) }

  world.blocked = Set()
  for at, cue in @cues {
    invariant every fact: Text {
      world.facts.has(fact) == is_true_after(@cues[..at], fact, (old world).facts.has(fact))
    }

    invariant every action: Text { world.blocked.has(action) == blocks(@cues[..at], action) }

    match cue {
      :set(fact) => _ = world.facts.add(fact)
      :clear(fact) => _ = world.facts.swap_remove(fact)
      :block(action) => _ = world.blocked.add(action)
    }
  }
}

// Reads a line such as "+fire -customer !hide => flee +safe".
pub fn parse_turn(line: Str) -> Turn {
  (cues, expectation) = line.cut_text("=>")
  words = (expectation else "(any)").words().list()
  Turn {
    cues: cues.words().map(word => parse_cue(word)),
    expected: parse_expected(words.first() else ""),
    expected_facts: node.parse_facts(words[1..]),
  }
}

fn parse_cue(word: Str) -> Cue {
  if word.strip_prefix("+") is some(fact) { return :set(parse_name(fact)) }
  if word.strip_prefix("-") is some(fact) { return :clear(parse_name(fact)) }
  if word.strip_prefix("!") is some(action) { return :block(parse_name(action)) }
  fail Malformed { message: "expected +FACT, -FACT or !ACTION, and not '{word}'" }
}

fn parse_expected(word: Str) -> Expected {
  match word {
    "(any)" => :anything
    "(none)" => :nothing
    "" => fail Malformed { message: "expected an action, (none) or (any) after =>" }
    else => :action(parse_name(word))
  }
}

pub fn Cue.word(self) -> Text {
  match self {
    :set(fact) => "+{fact}"
    :clear(fact) => "-{fact}"
    :block(action) => "!{action}"
  }
}

pub fn Expected.word(self) -> Text {
  match self {
    :anything => "(any)"
    :nothing => "(none)"
    :action(name) => name
  }
}

// Returns what follows the turn's "=>".
pub fn Turn.expectation(self) -> Text { node.with_facts(@expected.word(), @expected_facts) }

// Returns the line that `parse_turn` reads as this turn.
pub fn Turn.line(self) -> Text {
  (@cues.map(cue => cue.word()) + ["=> {@expectation()}"]).join(" ")
}
