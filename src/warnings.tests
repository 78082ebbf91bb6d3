// Where the screen warns of an unknown name, or of a situation with no turns.
import random
import ./desk { Columns, Desk, Rows }
import ./document { Document }
import ./fixtures { Sketch, disarmed_file, with_turns }
import ./screens { Area, down, end, left, lines_in, right, squeezed, words_in }

const misspelled_file = """
  {disarmed_file}
  situation Typo
    => patrol
    !patorl => patrol -armd

  situation Cue
    +enemey => patrol

  situation Empty
  """

// Returns the titles of the situations that have the warning, or the numbers of the turns that do.
fn warned(area: Area, screen: Str) -> List<Text> {
  lines_in(area, screen).filter_map(line => {
    (before, some(_)) = line.cut_text("⚠") else return none
    squeezed(before.replace("✓", "").replace("✗", "").replace("Δ", ""))
  })
}

test "a misspelled name, or having no turns, is a warning and no failure" {
  var desk = Desk.new(document.parse(misspelled_file))
  screen = desk.press("")
  expect screen.contains("4 of 4 pass") and warned(:situations, screen) == ["Typo", "Cue", "Empty"]
  expect warned(:turns, screen).is_empty() and desk.press("f").contains("No situation fails.")
  expect warned(:turns, desk.press("]")) == ["2"] and not desk.press("").contains("Not in the tree")
  expect words_in(:below_panes, desk.press(right))
    .contains("⚠ Not in the tree: action patorl, fact armd.")
}

test "mending a misspelling ends its warning, and undoing that brings it back" {
  var desk = Desk.new(document.parse(misspelled_file))
  mended = desk.press("nenemey enemy\r")
  expect warned(:situations, mended) == ["Typo", "Empty"]
  expect mended.contains("✗ Cue") and mended.contains("turn 1, at")
  undone = desk.press("u")
  expect warned(:situations, undone) == ["Typo", "Cue", "Empty"] and undone.contains("4 of 4 pass")
}

test "a fact is no action, and a warning hides no departure or change" {
  second = "situation Second\n  +rested !shoot => patrol +rested\n  +patrol !enemy => patrol"
  var desk = Desk.new(document.parse("{disarmed_file}{second}"))
  screen = desk.press("]{right}")
  expect screen.contains("2 of 2 pass") and warned(:turns, screen) == ["2"]
  expect words_in(:below_panes, screen).contains("Not in the tree: fact patrol, action enemy.")

  deleted = desk.press("{down}d")
  expect warned(:situations, deleted) == ["Disarmed", "Second"] and deleted.contains("✗Δ1⚠")
  for part in [
    "Departed on turn 1: expected draw",
    "Changed on turn 1",
    "fact enemy, fact armed.",
  ] {
    expect words_in(:below_panes, deleted).contains(part)
  }

  expect warned(:turns, desk.press("]")) == ["1", "2"]
}

test "however many facts a turn has, they give way to its unknown names" (
  size: (Columns, Rows),
  count: u8,
) {
  many = List.filled_by(count, at => " +customer_waiting_{at}").join("")
  var desk = Desk.new(with_turns("selector r\n  do a{many}\n  do b", "{many} !patorl => a"))
  desk.session.resize((size.0, size.1))
  below = words_in(:below_panes, desk.press("{down}J"))
  expect below.contains("Turn 1: b started") and below.contains("Not in the tree: action patorl.")
  expect below.count("'do b' has a higher priority.") == 2
}

// Drawn trees have fire and rain as facts, and flee and sell as actions, or else lack them.
const turn_words = ["fire", "rain", "flee", "sell"]

// Returns a turn's line, which may use any of those words as either kind of name.
fn draw_turn(edit rng: random.Rng) -> Text {
  var line = ""
  for _ in 0..rng.below(3) {
    line.add("{["+", "-", "!"][rng.below(3)]}{turn_words[rng.below(4)]} ")
  }

  line.add("=> {turn_words[rng.below(4)]}")
  if rng.below(3) == 0 {
    line.add(" {["+", "-"][rng.below(2)]}{turn_words[rng.below(4)]}")
  }

  line
}

// Returns the names on a turn's line that no line of the tree has, going by their text alone.
fn missing_names(outline: Str, turn: Str) -> List<Text> {
  lines = outline.lines().map(line => "{line.trim()} ")
  var missing = List<Text>()
  for word in turn.words() {
    name = word[1..]
    if word.starts_with("!") and not lines.any(line => line.starts_with("do {name} ")) {
      _ = missing.push_unique("action {name}")
    }

    uses = ["if {name} ", "if not {name} ", "+{name} ", "-{name} "]
    if word[0] is '+' | '-' and not lines.any(line => uses.any(use => line.contains(use))) {
      _ = missing.push_unique("fact {name}")
    }
  }

  missing
}

test "just what has an unknown name or no turns is warned of, as the tree changes" (
  sketch: Sketch,
  seed: u64,
) {
  var rng = random.new(seed)
  situations = List.filled_by(3, _ => List.filled_by(rng.below(3), _ => draw_turn(edit rng)))
  var text = Document { tree: sketch.tree() }.text()
  for at, turns in situations {
    text.add("situation s{at}\n{turns.map(turn => "  {turn}\n").join("")}")
  }

  var desk = Desk.new(document.parse(text))
  desk.session.resize((100, 30))
  for keys in ["", "{end}d", "u"] {
    _ = desk.press("{keys}[[")
    outline = Document { tree: desk.app.bench.document().tree }.text()
    for at, turns in situations {
      missing = turns.map(turn => missing_names(outline, turn))
      expect warned(:situations, desk.press(left)).has("s{at}")
        == (turns.is_empty() or missing.any(names => not names.is_empty()))

      for turn, names in missing {
        screen = desk.press("")
        expect warned(:turns, screen).has("{turn + 1}") == not names.is_empty()
        expect words_in(:below_panes, screen).contains("Not in the tree") == not names.is_empty()
        expect names.is_empty()
          or words_in(:below_panes, screen).contains("tree: {names.join(", ")}.")
        _ = desk.press(right)
      }

      _ = desk.press("]")
    }
  }
}
