// A saved situation: the facts that change on each turn, and the action that's expected.
import ./decide { World }
import ./node { Label, Malformed, Name, parse_name }

// Facts start false, and stay as they're set. An action is blocked for just the one turn.
pub type Cue = set(Name) | clear(Name) | block(Name)

pub type Expected = anything | nothing | action(Name)
pub data Turn { cues: List<Cue> = [], expected: Expected = :anything }
pub data Situation { title: Label, turns: List<Turn> = [] }

// Moves the world on to this turn.
pub fn Turn.apply(self, edit world: World) {
  world.blocked = Set()
  for cue in @cues {
    match cue {
      :set(fact) => _ = world.facts.add(fact)
      :clear(fact) => _ = world.facts.swap_remove(fact)
      :block(action) => _ = world.blocked.add(action)
    }
  }
}

// Reads a line such as "+fire -customer !hide => flee".
pub fn parse_turn(line: Str) -> Turn {
  (cues, expected) = line.cut_text("=>")
  Turn {
    cues: cues.words().map(word => parse_cue(word)),
    expected: if expected is some(word) { parse_expected(word.trim()) } else { :anything },
  }
}

fn parse_cue(word: Str) -> Cue {
  if word.strip_prefix("+") is some(fact) { return :set(parse_name(fact)) }
  if word.strip_prefix("-") is some(fact) { return :clear(parse_name(fact)) }
  if word.strip_prefix("!") is some(action) { return :block(parse_name(action)) }
  fail Malformed { message: "expected +FACT, -FACT or !ACTION, and not '{word}'" }
}

fn parse_expected(word: Str) -> Expected {
  match word {
    "(any)" => :anything
    "(none)" => :nothing
    "" => fail Malformed { message: "expected an action, (none) or (any) after =>" }
    else => :action(parse_name(word))
  }
}

pub fn Cue.word(self) -> Text {
  match self {
    :set(fact) => "+{fact}"
    :clear(fact) => "-{fact}"
    :block(action) => "!{action}"
  }
}

pub fn Expected.word(self) -> Text {
  match self {
    :anything => "(any)"
    :nothing => "(none)"
    :action(name) => name
  }
}

// Returns the line that `parse_turn` reads as this turn.
pub fn Turn.line(self) -> Text {
  (@cues.map(cue => cue.word()) + ["=> {@expected.word()}"]).join(" ")
}

pub fn Situation.world_at(self, turn: Size) -> World {
  var world = World {}
  for so_far in @turns[..turn + 1] { so_far.apply(edit world) }
  world
}
