// What the screen says of a turn, a departure and a changed decision, and how it goes to them.
import ./desk { Columns, Desk, Rows, to_escape, words_after }
import ./document
import ./editing { Cursor }
import ./fixtures { armed_guard, drawing_guard, restless, two_fights, watchful_guard, with_turns }
import ./screens { clear_line, down, home, right, shift_up, squeezed }

// Going to a finding

test "the screen opens at the first failure, and names its turn and branch" {
  screen = words_after("")
  expect screen.contains("3 of 4 pass ⊘ 3 interrupted 1 unvisited")
  expect screen.contains("? shopkeeper reactive ◀ departed")
  expect screen.contains("turn 3, at 'shopkeeper'")
  expect screen.contains("Turns: +fire => flee") and screen.contains("✗ 3 +fire flee serve")
  expect screen.contains("Turn 3: serve continued. Facts: customer, fire.")
  expect screen.contains(
    "Departed on turn 3: expected flee, but did serve. "
      + "At 'shopkeeper': 'customer' has a higher priority."
  )
}

test "the screen opens at a failure on the very first turn, and f goes on from there" {
  text = "selector r\n  do a\nsituation one\n  => b\nsituation two\n  => a\n  => b"
  var desk = Desk.new(document.parse(text))
  expect desk.press("").contains("Departed on turn 1") and desk.app.bench.cursor().situation == 0
  expect desk.press("f").contains("Turn 2: a started") and desk.app.bench.cursor().situation == 1
  expect desk.press("f").contains("Turn 1: a started") and desk.app.bench.cursor().situation == 0
}

test "whichever of three situations fail, and on whichever turn, it opens at the first" {
  // Each is the turn on which a situation fails. They only have turns 0 and 1, so 2 is a pass.
  failures = [each(0..3), each(0..3), each(0..3)]
  var text = "selector r\n  selector inner\n    do a\n    do b\n"
  for failure in failures {
    text.add("situation s\n")
    for turn in 0..2 {
      text.add(if turn == failure { "  => b\n" } else { "  => a\n" })
    }
  }

  var desk = Desk.new(document.parse(text))
  _ = desk.press("")
  expect desk.app.bench.cursor() == match failures.find_where(failure => failure < 2) {
    some(situation) => Cursor { row: 1, situation, turn: failures[situation] }
    none => Cursor {}
  }
}

test "going to a failure or a change selects its branch, which may be out of sight" {
  padding = "  if closed\n".repeat(40)
  text =
    "selector shop\n{padding}  sequence escape\n    if fire\n    do flee\nsituation a\n  => flee"
  var desk = Desk.new(document.parse(text))
  expect not desk.press(home).contains("◀ departed")
  expect desk.press("f").contains("◀ departed") and desk.app.bench.cursor().row == 41
  expect not desk.press("{down}d{home}").contains("◀ changed")
  expect desk.press("c").contains("◀ changed") and desk.app.bench.cursor().row == 41
}

// Departures

test "a turn lists the facts that it was decided on" {
  (turn, listed) = each((1, "enemy"), (2, "armed, enemy"), (3, "armed"))
  expect words_after(right.repeat(turn), with_turns(drawing_guard, two_fights))
    .contains("Facts: {listed}.")
}

test "a root that isn't reactive is blamed for missing the fire" {
  screen = words_after("{to_escape}K{home}r]")
  expect screen.contains("At 'shopkeeper': it isn't reactive, so it didn't recheck 'escape'.")
}

test "an expected action that the tree doesn't have is pointed out" {
  expect words_after("\t\tee\r")
    .contains("expected fleee (which isn't in the tree), but did serve.")
}

test "every turn that isn't as expected is marked, and the first is explained" {
  screen = words_after("", document.parse(restless))
  expect screen.contains("│ 1 patrol patrol")
  expect screen.contains("✗ 2 !patrol patrol (none)") and screen.contains("✗ 3 look patrol")
  expect screen.contains("Turn 2: patrol failed, nothing to do.")
  expect screen.contains("Departed on turn 2: expected patrol, but did (none).")
}

test "a wrong fact is marked and explained like a wrong action" {
  turns = "+enemy, , , => patrol -enemy -armed +fire, => (any) +fire, => (any) -fire"
  var desk = Desk.new(with_turns(drawing_guard, turns))
  desk.session.resize((80, 30))
  screen = squeezed(desk.press(""))
  expect screen.contains("0 of 1 pass") and screen.contains("turn 4, at 'ready'")
  expect screen.contains("? ready ◀ departed")
    and desk.app.bench.cursor() == Cursor { row: 6, turn: 3 }
  expect screen.contains("✗ 4") and screen.contains("✗ 5") and screen.contains("│ 6")
  expect screen.contains(
    "Departed on turn 4: expected -armed. At 'ready': armed is true, set by draw on turn 2."
  )
}

const disarming = """
  situation Disarmed
    +enemy +armed => attack
    => attack
    -armed => attack
    => (any)
    => (any)
    => (any)
  """

test "the margin, the counts and the departure follow a step that starts over" {
  opened = document.parse("{armed_guard}\n{disarming}")
  screen = words_after("", opened)
  expect screen.contains("0 of 1 pass ⊘ 1 interrupted 1 unvisited")
  expect screen.contains("do idle unvisited") and screen.contains("turn 3, at 'fight'")
  for row in ["✓ if enemy", "▶ ? be armed", "✗ if armed", "▶ do draw", "⊘ do attack"] {
    expect screen.contains(row)
  }

  expect screen.contains("At 'fight': 'be armed' is an earlier step.")
  expect words_after(right.repeat(2), opened).contains("Turn 5: attack started.")
}

// Changed decisions

test "raising the escape mends the fire, and points to the decision that changed" {
  screen = words_after(to_escape + each("K", shift_up))
  expect screen.contains("4 of 4 pass") and not screen.contains("departed")
  expect screen.contains("? shopkeeper reactive ◀ changed")
  expect screen.contains("✓ Fire while serving Δ turn 3")
  expect screen.contains(
    "Changed on turn 3: was continue serve; now start flee, canceling serve. "
      + "At 'shopkeeper': 'escape' has a higher priority."
  )
}

test "a change is still pointed out at a branch that departs, or from another situation" {
  expect words_after("{to_escape}Ku").contains("◀ departed Δ")
  expect words_after("{to_escape}K[").contains("changed no decision in this situation.")
}

test "making a sequence reactive changes the turn on which a step starts over" {
  outline = armed_guard.replace("reactive sequence", "sequence")
  opened = document.parse("{outline}\n{disarming.replace("(any)", "attack")}")
  expect words_after("", opened).contains("1 of 1 pass")
  expect words_after("{down}r", opened).contains(
    "Changed on turn 3: was continue attack; now start draw, canceling attack. At 'fight':"
  )
}

test "a sequence that's no longer reactive goes on, whatever its own effects" {
  expect words_after("{down}r", with_turns(watchful_guard, "+noise, "))
    .contains("Changed on turn 2: was start patrol; now start report.")
}

test "an edit of an action's effects is compared, by decisions and not by facts" {
  var desk = Desk.new(with_turns(drawing_guard, two_fights))
  expect desk.press("{down.repeat(9)}e{clear_line}do shoot\r")
    .contains("Changed on turn 4: was start patrol; now start shoot. At 'guard':")

  screen = desk.press("ue{clear_line}do shoot +proud -enemy\r")
  expect screen.contains("The last edit changed no decision in any situation.")
  expect screen.contains("Turn 4: patrol started, patrol finished. Facts: armed, proud.")
  expect desk.app.bench.document().text().contains("\n    do shoot +proud -enemy\n")
}

// Too much to say

test "many facts don't crowd out the panes, or the departure" {
  cues = List.filled_by(100, at => "+customer_waiting_{at}").join(" ")
  screen = words_after("", document.parse("selector r\n  do a\n  do b\nsituation s\n  {cues} => b"))
  expect screen.contains("turn 1, at 'r'") and screen.contains("do b unvisited")
  expect screen.contains("At 'r': 'do a' has a higher priority.")
}

test "however much there is to say, every pane is shown, and so is each finding" (
  size: (Columns, Rows),
  facts: u8,
  name_size: u8,
  title_size: u8,
  is_unsaved: Bool,
) {
  cues = List.filled_by(facts, at => "+customer_waiting_{at} ").join("")
  (name, title) = ("a" + "x".repeat(name_size), "shop" + " title".repeat(title_size))
  text = "selector {title}\n  do {name}\n  do b\nsituation s\n  {cues}=> {name}"
  var desk = Desk.new(document.parse(text))
  if is_unsaved { desk.app.file_state = :unsaved(:failure("the disk is full")) }
  desk.session.resize((size.0, size.1))
  screen = desk.press("{down}J")
  for part in ["? shop", "do b", "do a", "✗ s", "turn 1, at 'shop", "✗Δ1"] {
    expect screen.contains(part)
  }

  for finding in ["Turn 1: b started", "Departed on turn 1", "Changed on turn 1"] {
    expect screen.contains(finding)
  }

  // It's the facts that give way, and not the reasons.
  if name_size <= 20 and title_size <= 4 {
    expect squeezed(screen).count("'do b' has a higher priority.") == 2
  }
}
