import ./fixtures { armed_guard, departures, drawing_guard, tree_of, watchful_guard }

// Departures and coverage

test "the example's shopkeeper goes on serving in a fire" {
  expect departures(Document.example())
    == ["passes", "passes", "Turn 3. At 'shopkeeper': 'customer' has a higher priority.", "passes"]
}

test "only the first of several departures is named, and the run goes on to its end" {
  text = "selector a\n  do b\nsituation c\n  => b\n  => (any)\n  => (none)\n  => d"
  expect departures(document.parse(text)) == ["Turn 3. At 'a': it chose 'do b'."]
  expect report_on(document.parse(text)).runs[0].records.size == 4
}

test "doing nothing can be expected, and a situation with no turns passes" {
  text = "selector a\n  do b\nsituation c\n  !b => (none)\nsituation d"
  expect departures(document.parse(text)) == ["passes", "passes"]
}

test "one situation's facts and actions don't carry over to the next" {
  text = """
    sequence a
      if fire
      do flee for 9
    situation b
      +fire => flee
    situation c
      => (none)
    """
  expect departures(document.parse(text)) == ["passes", "passes"]
}

test "coverage shows the rows that no situation reaches, and the actions that are interrupted" {
  example = Document.example()
  var notes = List<Text>()
  for row, coverage in report_on(example).coverage {
    line = example.tree.rows[row].node.line()
    if not coverage.is_visited { notes.push("{line}: unvisited") }
    if coverage.interruptions > 0 { notes.push("{line}: {coverage.interruptions}") }
  }

  expect notes == ["do serve for 3: 1", "do shout: unvisited", "do sweep for 2: 2"]
}

// Rechecks

// Returns each turn's action, and any that it canceled. A turn is given by its cues.
fn story(outline: Str, turns: [Str]) -> Text {
  tree = tree_of(outline)
  records = play(tree, turns.map(cues => situation.parse_turn(cues)))
  words = records.map(record => {
    canceled = record.row_that(:canceled).map(row => " ({tree.action_at(row).name} canceled)")
    what_happened(tree, record).word() + (canceled else "")
  })

  words.join(", ")
}

test "a guard who's disarmed stops attacking, and draws" {
  expect story(armed_guard, ["+enemy +armed", "", "-armed", "", "", ""])
    == "attack, attack, draw (attack canceled), draw, attack, attack"
}

test "an action stops counting as done once a recheck hasn't reached it" {
  expect story(armed_guard, ["+enemy", "", "+armed", "", "-armed", "", ""])
    == "draw, draw, attack, attack, draw (attack canceled), draw, attack"
}

test "an action that has finished isn't repeated" {
  expect story(armed_guard, ["+enemy", "", "", "", ""]) == "draw, draw, attack, attack, attack"
}

test "a sequence fails if a step can't hold, or fails as it starts over" {
  expect story(armed_guard, ["+enemy +armed", each("-armed !draw", "-armed -enemy")])
    == "attack, idle (attack canceled)"
}

test "the steps after one that starts over are repeated, and those before it aren't" {
  outline = armed_guard
    .replace("selector be armed", "do shout\n    selector be armed")
    .replace("do attack", "do aim\n    do attack")
  expect story(outline, ["+enemy +armed", "", "", "-armed", "", "", ""])
    == "shout, aim, attack, draw (attack canceled), draw, aim, attack"
}

test "a recheck doesn't try an action that was blocked, if another one was done instead" {
  outline = """
    reactive sequence escape
      selector way out
        do flee
        do shout
      do hide for 3
    """
  expect story(outline, ["!flee", "", "", ""]) == "shout, hide, hide, hide"
}

test "an action that finished in an earlier fight doesn't count in this one" {
  expect story(armed_guard, ["+enemy", "", "-enemy", "+enemy +armed", "-armed"])
    == "draw, draw, idle, attack, draw (attack canceled)"
  expect story(armed_guard.replace(" for 6", " for 2"), ["+enemy", "", "", "", "+armed", "-armed"])
    == "draw, draw, attack, attack, attack, draw (attack canceled)"
}

test "an action that was interrupted doesn't count" {
  outline = armed_guard.replace("selector be armed", "reactive selector be armed")
  expect story(outline, ["+enemy", "+armed", "-armed"])
    == "draw, attack (draw canceled), draw (attack canceled)"
}

test "a step that starts over repeats its own actions too" {
  outline = """
    reactive sequence fight
      sequence get ready
        do shout
        selector be armed
          if armed
          do draw
      do attack for 6
    """
  expect story(outline, ["+armed", "", "-armed", "", "", ""])
    == "shout, attack, shout (attack canceled), draw, attack, attack"
}

test "what an inner sequence's recheck skipped doesn't count for the outer one" {
  outline = """
    reactive sequence fight
      reactive sequence get ready
        selector be armed
          if armed
          do draw
        do aim
      do attack for 6
    """
  expect story(outline, ["", "", "", ""]) == "draw, aim, attack, attack"
  expect story(outline, ["", "+armed", "-armed", ""]) == "draw, aim, draw, aim"
}

// Effects

// Returns the facts that each turn was decided on.
fn facts_by_turn(outline: Str, lines: [Str]) -> List<Text> {
  (tree, turns) = (tree_of(outline), lines.map(line => situation.parse_turn(line)))
  records = play(tree, turns)
  List.filled_by(
    turns.size,
    turn => facts.decided_on(tree, turns, records, turn).keys().sorted().join(" "),
  )
}

test "an action's effects take place when it finishes, and the next turn's cues come after them" {
  turns: List<Str> = ["+enemy", "", "", "", "+enemy"]
  expect story(drawing_guard, turns) == "draw, draw, shoot, patrol, shoot"
  expect facts_by_turn(drawing_guard, turns)
    == ["enemy", "enemy", "armed enemy", "armed", "armed enemy"]
  expect story(drawing_guard, ["+enemy +armed", "+enemy"]) == "shoot, shoot"
}

test "one situation's effects don't carry over to the next" {
  copied = "situation a\n  +enemy => draw\n  => draw\n  => shoot\n  => patrol\n  +enemy => shoot\n"
  expect departures(document.parse("{drawing_guard}\n{copied}{copied}")) == ["passes", "passes"]
}

test "an action that's canceled or blocked has no effects" {
  turns: List<Str> = ["+enemy", "+fire", "-fire", "", ""]
  expect story(drawing_guard, turns) == "draw, flee (draw canceled), draw, draw, shoot"
  expect facts_by_turn(drawing_guard, turns)
    == ["enemy", "enemy fire", "enemy", "enemy", "armed enemy"]
  expect facts_by_turn(drawing_guard, ["+enemy", "!draw", ""]) == ["enemy", "enemy", "enemy"]
}

test "effects belong to a node, and not to its name" {
  outline = "sequence chores\n  do work\n  do work +tired +paid\n  do work -tired"
  expect facts_by_turn(outline, ["", "", "", ""]) == ["", "", "paid tired", "paid"]
}

test "a recheck goes by a fact that an effect changed, and a finished action isn't canceled" {
  expect story(watchful_guard, ["+noise", ""]) == "look, patrol"
}

test "a cue that takes back an effect makes its step start over" {
  expect story(drawing_guard, ["+enemy", "", "-armed", "", ""]) == "draw, draw, draw, draw, shoot"
  expect story(drawing_guard, ["+enemy", "", "-armed +armed"]) == "draw, draw, shoot"
}

const leaving = """
  reactive sequence leave
    do open +ajar
    do walk for 2
    do close -ajar
    do wave
  """

test "one action's effect doesn't reverse another's, and nor does a cue that changes nothing" {
  expect story(leaving, ["", "", "", "", each("", "-ajar")]) == "open, walk, walk, close, wave"
}

test "an action whose effect is reversed is repeated, even with no condition on it" {
  expect story(leaving, ["", "", "-ajar", "", ""]) == "open, walk, open (walk canceled), walk, walk"
  expect story(leaving, ["", "", "", "", "+ajar"]) == "open, walk, walk, close, close"
}

test "a cue reverses every effect that gives the old value, whichever came last" {
  outline = leaving.replace("close -ajar", "prop +ajar +propped")
  expect story(outline, [each("", "+ajar"), "", "", "", "-ajar"]) == "open, walk, walk, prop, open"
  expect story(outline, ["", "", "", "", "-propped"]) == "open, walk, walk, prop, prop"
}

test "a reversed effect only matters to a recheck, and putting its fact back doesn't mend it" {
  turns: List<Str> = ["", "-ajar", "+ajar", ""]
  expect story(leaving.replace("reactive ", ""), turns) == "open, walk, walk, close"

  outline =
    "reactive sequence leave\n  sequence out\n    do open +ajar\n    do walk for 2\n  do wave"
  expect story(outline, turns) == "open, walk, walk, open"
}

test "a step that would fail with all its actions done fails, whatever their effects" {
  outline =
    "reactive sequence fight\n  sequence arm\n    do draw +armed\n    if armed\n  do aim for 3"
  expect story(outline, ["", "", "-armed", ""]) == "draw, aim, (none) (aim canceled), draw"
}

test "steps that change each other's facts keep taking turns" {
  outline = drawing_guard.replace("do shoot", "do holster -armed\n    do shoot")
  expect story(outline, ["+enemy", "", "", "", "", ""])
    == "draw, draw, holster, draw, draw, holster"
}

// Expected facts

fn verdict(lines: [Str], outline: Str = drawing_guard) -> Text {
  departures(document.parse("{outline}\nsituation s\n  {lines.join("\n  ")}"))[0]
}

const quiet = "=> (any)"

test "facts are checked at the end of a turn, after its effects" {
  expect verdict(["+enemy => draw -armed", "!draw => patrol -armed"]) == "passes"
  expect verdict(["+enemy", "=> draw +armed", "-armed", quiet, quiet]) == "passes"
  expect verdict([
    "+enemy => draw -armed",
    "+fire => flee -armed",
    "-fire => draw -armed",
    "=> draw +armed",
    "=> shoot +armed -enemy",
  ]) == "passes"
}

test "expecting a fact doesn't change it" {
  expect story(drawing_guard, ["+enemy => (any) +armed -enemy", "", ""]) == "draw, draw, shoot"
}

test "the first wrong fact is reported with what last set or cleared it, unless the action is wrong" {
  expect verdict(["+enemy => draw +armed"])
    == "Turn 1. At 'ready': armed is false, and nothing has set or cleared it."

  (last, reason) = each(
    ("=> patrol -enemy -armed +fire", "At 'ready': armed is true, set by draw on turn 2."),
    ("=> (any) +enemy -armed", "At 'fight': enemy is false, cleared by shoot on turn 3."),
    ("-armed => patrol +armed", "At 'guard': armed is false, cleared by the cue on turn 4."),
    ("=> shoot -armed", "At 'fight': 'if enemy' failed."),
  )
  expect verdict(["+enemy", quiet, quiet, last, "=> flee +fire"]) == "Turn 4. {reason}"
}

test "a cue or an effect that leaves a fact as it was still counts as the last" {
  expect verdict(["+enemy", quiet, "+armed", "=> patrol -armed"])
    == "Turn 4. At 'guard': armed is true, set by the cue on turn 3."
  expect verdict(["+enemy", "+armed => draw -armed"])
    == "Turn 2. At 'ready': armed is true, set by draw on turn 2."
}

test "a block isn't a fact's cue, and the root is named if no action was chosen" {
  expect verdict(["!a => (none) +a"], "selector r\n  selector inner\n    do a +a")
    == "Turn 1. At 'r': a is false, and nothing has set or cleared it."
}
