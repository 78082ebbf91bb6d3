import random
import ./character { Event }
import ./fixtures { Deed, departures, disarmed_file, weapon_out_file }
import ./run

fn renamed(text: Str, line: Str) -> Document { parse(line).of_document(document.parse(text)) }

fn refusal(text: Str, line: Str) -> Text {
  _ = renamed(text, line) catch e { return "{e}" }
  "accepted"
}

test "a fact is renamed in conditions, effects, cues and expected facts" {
  after = renamed(disarmed_file, "armed weapon_out")
  expect after.text() == weapon_out_file and departures(after) == ["passes"]
}

test "a fact that's in only one place is found there" {
  text = "selector r\n  if not a\n  do x -b\n\nsituation s\n  +c -d => x +f\n"
  fact = each("a", "b", "c", "d", "f")
  expect renamed(text, "{fact} new").text()
    == text.replace(" {fact}\n", " new\n").replace("+{fact}", "+new").replace("-{fact}", "-new")
  expect renamed(disarmed_file, "rested fresh").text() == disarmed_file.replace("-rested", "-fresh")
}

test "only a fact of exactly that name is renamed" {
  before = """
    sequence fire
      if not fire
      if not fired
      if not Fire
      do fire +fire

    situation fire
      => fire +fire
      -fire !fire => (none) -fire
    """
  after = renamed(before, "fire blaze")
  expect after.text() == """
    sequence fire
      if not blaze
      if not fired
      if not Fire
      do fire +blaze

    situation fire
      => fire +blaze
      -blaze !fire => (none) -blaze

    """
  expect departures(document.parse(before)) == ["passes"] and departures(after) == ["passes"]
}

test "a misspelled fact is made one with the real one" {
  before = "{disarmed_file}\nsituation Typo\n  +enemey => draw\n"
  expect departures(document.parse(before)) == ["passes", "Turn 1. At 'fight': 'if enemy' failed."]
  after = renamed(before, "enemey enemy")
  expect after.text() == before.replace("enemey", "enemy")
  expect departures(after) == ["passes", "passes"]
}

test "a failure stays where it was, under the new name" {
  before = "{disarmed_file}\nsituation Early\n  +enemy => draw +armed\n"
  expect departures(renamed(before, "armed weapon_out"))
    == ["passes", "Turn 1. At 'ready': weapon_out is false, and nothing has set or cleared it."]
}

test "cues that have both names both stay" {
  text = "selector r\n\nsituation s\n  +a -b +a => (any)\n"
  expect renamed(text, "a b").text() == text.replace("+a", "+b")
}

test "a list of effects or expected facts that has both names is refused, whatever their signs" {
  both = each("+a +b", "+a -b", "-b +c +a")
  expect refusal("selector r\n  do x {both}", "a b") == "'b' would be named twice in 'do x {both}'"
  expect refusal("selector r\nsituation s\n  +a\n  => x {both}", "a b")
    == "'b' would be expected twice on turn 2 of 's'"
}

test "an action or a title isn't a fact, and nor is a name that's nowhere" {
  word = each("r", "x", "s", "blocked", "expected", "ghost")
  text = "selector r\n  do x +a\nsituation s\n  !blocked => expected"
  expect refusal(text, "{word} {each("new", word)}") == "there's no fact named '{word}'"
}

test "renaming a fact to its own name changes nothing" {
  expect renamed(disarmed_file, " armed  armed ") == document.parse(disarmed_file)
}

// A model that works on the saved text. It's right for the names and titles that are generated.
fn renamed_by_words(text: Str, from: Str, to: Str) -> Text {
  lines = text.lines().map(line => {
    words = line.split(' ').map(word => {
      sign = if word.starts_with("+") or word.starts_with("-") { word[..1] } else { "" }
      is_fact = not sign.is_empty() or line.trim().starts_with("if ")
      if is_fact and word[sign.size..] == from { "{sign}{to}" } else { "{word}" }
    })

    words.join(" ") + "\n"
  })

  lines.join("")
}

// Returns two situations with these turns. One expects a random action, and the other random facts.
fn with_guesses(turns: [Turn], edit rng: random.Rng) -> List<Situation> {
  var of_action = copy turns, of_facts = copy turns
  of_action[rng.below(turns.size)].expected = :action(Deed.all[rng.below(3)].name)
  of_facts[rng.below(turns.size)].expected_facts =
    node.parse_facts([["+fire", "-fire"][rng.below(2)], ["+rain", "-smoke"][rng.below(2)]])
  [Situation { title: "a", turns: of_action }, Situation { title: "b", turns: of_facts }]
}

// Returns each situation's decisions, and the turn and the branch at which it fails.
fn outcomes(opened: Document) -> List<(List<(Size?, List<Event>)>, (Size, Size)?)> {
  run.report_on(opened).runs.map(
    each_run => (
      each_run.records.map(record => (record.action, record.events)),
      each_run.departure.map(departure => (departure.turn, departure.branch())),
    )
  )
}

test "on generated documents, a rename agrees with the model, and a new name changes no outcome" {
  set_time_limit(120s)
  var rng = random.new(3), merged = 0, refused = 0
  fixtures.with_effects_and_cues((tree, turns) => {
    before = Document { tree, situations: with_guesses(turns, edit rng) }

    // flee is an action's name, so it's new to the facts.
    to: Name = ["blaze", "flee", "rain", "smoke"][rng.below(4)]
    modeled = renamed_by_words(before.text(), "fire", to)
    after = Rename { from: "fire", to }.of_document(before) catch _ {
      expect document.parse(modeled) fails document.BadLine { .. }
      refused += 1
      return
    }

    expect after.text() == modeled and document.parse(modeled) == after
    if to is "blaze" | "flee" { expect outcomes(after) == outcomes(before) } else { merged += 1 }
  })

  expect merged > 100 and refused > 100
}
