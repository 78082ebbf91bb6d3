import random
import ./desk { Columns, Desk, Rows, screen_after, to_escape, words_after }
import ./document { Document }
import ./editing { Cursor }
import ./fixtures {
  Sketch, armed_guard, disarmed_file, drawing_guard, watchful_guard, weapon_out_file,
}
import ./screens {
  Area, Focus, clear_line, down, end, esc, home, left, line_with, lines_in, right, shift_up,
  squeezed, words_in,
}

test "the screen opens at the first failure, and names its turn and branch" {
  screen = words_after("")
  expect screen.contains("3 of 4 pass ⊘ 3 interrupted 1 unvisited")
  expect screen.contains("? shopkeeper reactive ◀ departed")
  expect screen.contains("turn 3, at 'shopkeeper'")
  expect screen.contains("Turns: +fire => flee") and screen.contains("✗ 3 +fire flee serve")
  expect screen.contains("Turn 3: serve continued. Facts: customer, fire.")
  expect screen.contains(
    "Departed on turn 3: expected flee, but did serve. "
      + "At 'shopkeeper': 'customer' has a higher priority."
  )
}

test "the screen opens at a failure on the very first turn, and f goes on from there" {
  text = "selector r\n  do a\nsituation one\n  => b\nsituation two\n  => a\n  => b"
  var desk = Desk.new(document.parse(text))
  expect desk.press("").contains("Departed on turn 1") and desk.app.bench.cursor.situation == 0
  expect desk.press("f").contains("Turn 2: a started") and desk.app.bench.cursor.situation == 1
  expect desk.press("f").contains("Turn 1: a started") and desk.app.bench.cursor.situation == 0
}

test "whichever of three situations fail, and on whichever turn, it opens at the first" {
  // Each is the turn on which a situation fails. They only have turns 0 and 1, so 2 is a pass.
  failures = [each(0..3), each(0..3), each(0..3)]
  var text = "selector r\n  selector inner\n    do a\n    do b\n"
  for failure in failures {
    text.add("situation s\n")
    for turn in 0..2 {
      text.add(if turn == failure { "  => b\n" } else { "  => a\n" })
    }
  }

  var desk = Desk.new(document.parse(text))
  _ = desk.press("")
  expect desk.app.bench.cursor == match failures.find_where(failure => failure < 2) {
    some(situation) => Cursor { row: 1, situation, turn: failures[situation] }
    none => Cursor {}
  }
}

test "interrupted actions and unvisited rows are marked" {
  screen = words_after(right)
  expect screen.contains("⊘ do serve for 3 ⊘ 1") and screen.contains("flee ⊘ serve")
  expect screen.contains("Turn 4: serve canceled, flee started. Facts: fire.")
  expect screen.contains("do shout unvisited")
}

test "turns and situations are selected from any pane" {
  pane = each(Focus.all).tabs
  expect words_after("{pane}{left}").contains("Turn 2: serve started.")
  expect words_after("{pane}[").contains("Turn 1: sweep started. Facts: none.")
  expect words_after("{pane}[[f").contains("Turn 3: serve continued.")
}

test "the arrows move in the pane that has the focus" {
  expect words_after("\t{down}").contains("Turn 1: sweep started.")
  expect words_after("\t\t{down}").contains("Turn 4: serve canceled")
}

test "a blank document is drawn, and a notice lasts until the next key" {
  expect words_after("", Document.blank()).contains("0 of 0 pass")
  expect words_after("f", Document.blank()).contains("No situation fails.")
  expect not words_after("f]", Document.blank()).contains("No situation fails.")
}

test "raising the escape mends the fire, and points to the decision that changed" {
  screen = words_after(to_escape + each("K", shift_up))
  expect screen.contains("4 of 4 pass") and not screen.contains("departed")
  expect screen.contains("? shopkeeper reactive ◀ changed")
  expect screen.contains("✓ Fire while serving Δ turn 3")
  expect screen.contains(
    "Changed on turn 3: was continue serve; now start flee, canceling serve. "
      + "At 'shopkeeper': 'escape' has a higher priority."
  )
}

test "a root that isn't reactive is blamed for missing the fire" {
  screen = words_after("{to_escape}K{home}r]")
  expect screen.contains("At 'shopkeeper': it isn't reactive, so it didn't recheck 'escape'.")
}

test "each key of the tree edits it" {
  (keys, text) = each(
    ("J", "  do sweep for 2\n  sequence escape\n"),
    ("L", "    do serve for 3\n    sequence escape\n"),
    ("{down}H", "      do shout\n  if fire\n"),
    ("r", "  reactive sequence escape\n"),
    ("t", "  selector escape\n"),
    ("d", "    do serve for 3\n  do sweep for 2\n"),
  )
  var desk = Desk.new()
  _ = desk.press(to_escape + keys)
  expect desk.app.bench.document.text().contains(text)
  _ = desk.press("u")
  expect desk.app.bench.document.value == Document.example()
  _ = desk.press("U")
  expect desk.app.bench.document.text().contains(text)
}

test "it says when a key does nothing, or an edit changes nothing" {
  expect words_after("d").contains("Can't do that: the root has to stay a branch, at the top.")
  expect words_after("{down}{down}r").contains("Select a branch first.")
  expect words_after("u").contains("There's nothing to undo.")
  expect words_after("{down.repeat(7)}r")
    .contains("The last edit changed no decision in any situation.")
}

test "the help fits on the screen, and takes the keys while it's open" {
  var desk = Desk.new()
  screen = desk.press("?r")
  expect help.lines().all(line => screen.contains(line))
  expect not desk.press(esc).contains("Help")
    and desk.app.bench.document.value == Document.example()
}

test "the help and the prompts explain effects and expected facts" {
  expect words_after("?").contains("Effects:") and words_after("?").contains("Expected facts:")
  expect words_after("a").contains("effects, as in: do draw for 2 +armed -rested")
  expect words_after("\t\ta").contains("Expected facts can follow, as in: => draw +armed -noise")
}

test "a tree and its situations are written from a blank document" {
  var desk = Desk.new(Document.blank())
  _ = desk.press("asequence alarm\riif noise\rado look\re for 2\r{home}ado patrol\r")
  _ = desk.press("\taNight\r\ta+noise => look\ri\r=a\rd")
  _ = desk.press("\t\ty again\re{clear_line}Dawn\r\t{right}e{clear_line}!patrol => (none)\r")
  expect desk.app.bench.document.text() == """
    reactive selector character
      sequence alarm
        if noise
        do look for 2
      do patrol

    situation Night
      => patrol
      +noise => look

    situation Dawn
      => patrol
      !patrol => (none)

    """
  expect desk.press("").contains("2 of 2 pass")
  expect desk.press("\t\td").contains("1 of 1 pass")
}

test "an answer that's refused can be corrected or dismissed" {
  var desk = Desk.new()
  expect desk.press("ado quit for\r").contains("expected 'do ACTION' or 'do ACTION for TURNS'")
  expect desk.press(" 2\r").contains("do quit for 2") and desk.app.prompt is none
  expect desk.press("{home}e{clear_line}do nap\r").contains("the root has to stay a branch")
  expect not desk.press(esc).contains("do nap") and not desk.session.has_quit()
}

test "effects are shown and saved as they're typed, even if only their order changes" {
  var desk = Desk.new(Document.blank())
  for line in ["do draw +armed -calm", "do draw -calm +armed"] {
    key = if desk.app.bench.cursor.row == 0 { "a" } else { "e" }
    expect desk.press("{key}{clear_line}{line}\r").contains(line)
    expect desk.app.bench.document.text() == "reactive selector character\n  {line}\n"
  }
}

test "a mistake in effects or expected facts is refused" {
  (line, problem) = each(
    ("do draw +armed -armed", "'armed' is named twice"),
    ("do draw +armed for 2", "expected +FACT or -FACT, and not 'for'"),
    ("do draw armed", "expected +FACT or -FACT, and not 'armed'"),
    ("do draw +", "expected +FACT or -FACT, and not '+'"),
    ("=> draw !shoot", "expected +FACT or -FACT, and not '!shoot'"),
    ("=> draw +armed +armed", "'armed' is named twice"),
  )
  var desk = Desk.new()
  pane = if line.starts_with("do") { "" } else { "\t\t" }
  expect desk.press("{pane}a{line}\r").contains(problem)
  expect desk.app.bench.document.value == Document.example()
}

test "nothing is asked about what isn't there" {
  keys = each("\te", "\ty", "\t\ta", "\t\te", "\t\t=")
  expect words_after(keys, Document.blank()).contains("there's no situation yet")
  expect words_after("{down}{down}i").contains("only a branch can have children")
}

table Answer | keys: Str {
  branch     | "sequence b\r"
  condition  | "if fire\r"
  action     | "do flee for 2\r"
  turn       | "+fire => flee\r"
  rename     | "fire customer\r"
}

test "whatever is pressed, on a screen of any size, the document can be saved" (
  gestures: [(u8, Answer); 30],
  size: (u8, u8),
  is_blank: Bool,
) {
  var desk = Desk.new(if is_blank { Document.blank() } else { Document.example() })
  desk.session.resize((size.0, size.1))
  _ = desk.press("")
  for (choice, answer) in gestures {
    events = desk.session.active_events()
    desk.session.send_event(events[Int(choice) % events.size])
    _ = desk.press("")
    if desk.app.prompt is not none { _ = desk.press("{clear_line}{answer.keys}{esc}") }
    text = desk.app.bench.document.text()
    expect document.parse(text).text() == text
  }
}

test "going to a failure or a change selects its branch, which may be out of sight" {
  padding = "  if closed\n".repeat(40)
  text =
    "selector shop\n{padding}  sequence escape\n    if fire\n    do flee\nsituation a\n  => flee"
  var desk = Desk.new(document.parse(text))
  expect not desk.press(home).contains("◀ departed")
  expect desk.press("f").contains("◀ departed") and desk.app.bench.cursor.row == 41
  expect not desk.press("{down}d{home}").contains("◀ changed")
  expect desk.press("c").contains("◀ changed") and desk.app.bench.cursor.row == 41
}

test "an expected action that the tree doesn't have is pointed out" {
  expect words_after("\t\tee\r")
    .contains("expected fleee (which isn't in the tree), but did serve.")
}

const disarming = """
  situation Disarmed
    +enemy +armed => attack
    => attack
    -armed => attack
    => (any)
    => (any)
    => (any)
  """

test "the margin, the counts and the departure follow a step that starts over" {
  opened = document.parse("{armed_guard}\n{disarming}")
  screen = words_after("", opened)
  expect screen.contains("0 of 1 pass ⊘ 1 interrupted 1 unvisited")
  expect screen.contains("do idle unvisited") and screen.contains("turn 3, at 'fight'")
  for row in ["✓ if enemy", "▶ ? be armed", "✗ if armed", "▶ do draw", "⊘ do attack"] {
    expect screen.contains(row)
  }

  expect screen.contains("At 'fight': 'be armed' is an earlier step.")
  expect words_after(right.repeat(2), opened).contains("Turn 5: attack started.")
}

test "making a sequence reactive changes the turn on which a step starts over" {
  outline = armed_guard.replace("reactive sequence", "sequence")
  opened = document.parse("{outline}\n{disarming.replace("(any)", "attack")}")
  expect words_after("", opened).contains("1 of 1 pass")
  expect words_after("{down}r", opened).contains(
    "Changed on turn 3: was continue attack; now start draw, canceling attack. At 'fight':"
  )
}

const restless = """
  reactive selector guard
    sequence alarm
      if noise
      do look
    do patrol for 9
  situation Twice
    => patrol
    +noise => look
    -noise => patrol
    +noise => look
  situation Stuck
    => patrol
    !patrol => patrol
    => look
  """

test "each count is of cancels, and leaves out an action that failed" {
  screen = words_after("", document.parse(restless))
  expect screen.contains("1 of 2 pass ⊘ 2 interrupted 0 unvisited")
  expect screen.contains("do patrol for 9 ⊘ 2 │")
  expect screen.contains("✓ Twice ⊘ 2 │") and screen.contains("✗ Stuck │")
}

test "every turn that isn't as expected is marked, and the first is explained" {
  screen = words_after("", document.parse(restless))
  expect screen.contains("│ 1 patrol patrol")
  expect screen.contains("✗ 2 !patrol patrol (none)") and screen.contains("✗ 3 look patrol")
  expect screen.contains("Turn 2: patrol failed, nothing to do.")
  expect screen.contains("Departed on turn 2: expected patrol, but did (none).")
}

test "expecting what a turn did keeps its cues" {
  expect words_after("\t\t=", document.parse(restless)).contains("Turns: !patrol => (none)")
}

test "a change is still pointed out at a branch that departs, or from another situation" {
  expect words_after("{to_escape}Ku").contains("◀ departed Δ")
  expect words_after("{to_escape}K[").contains("changed no decision in this situation.")
}

test "many facts don't crowd out the panes, or the departure" {
  cues = List.filled_by(100, at => "+customer_waiting_{at}").join(" ")
  screen = words_after("", document.parse("selector r\n  do a\n  do b\nsituation s\n  {cues} => b"))
  expect screen.contains("turn 1, at 'r'") and screen.contains("do b unvisited")
  expect screen.contains("At 'r': 'do a' has a higher priority.")
}

test "however much there is to say, every pane is shown, and so is each finding" (
  size: (Columns, Rows),
  facts: u8,
  name_size: u8,
  title_size: u8,
  is_unsaved: Bool,
) {
  cues = List.filled_by(facts, at => "+customer_waiting_{at} ").join("")
  (name, title) = ("a" + "x".repeat(name_size), "shop" + " title".repeat(title_size))
  text = "selector {title}\n  do {name}\n  do b\nsituation s\n  {cues}=> {name}"
  var desk = Desk.new(document.parse(text))
  if is_unsaved { desk.app.file_state = :unsaved(:failure("the disk is full")) }
  desk.session.resize((size.0, size.1))
  screen = desk.press("{down}J")
  for part in ["? shop", "do b", "do a", "✗ s", "turn 1, at 'shop", "✗Δ1"] {
    expect screen.contains(part)
  }

  for finding in ["Turn 1: b started", "Departed on turn 1", "Changed on turn 1"] {
    expect screen.contains(finding)
  }

  // It's the facts that give way, and not the reasons.
  if name_size <= 20 and title_size <= 4 {
    expect squeezed(screen).count("'do b' has a higher priority.") == 2
  }
}

// Each branch is the only child of the one before it.
fn nest(levels: Size) -> Text {
  List.filled_by(levels, at => "{"  ".repeat(at)}selector b{at}\n").join("")
}

test "a deep row can be read" {
  expect words_after(end, document.parse(nest(20))).contains("? b19 unvisited")
}

test "a long name doesn't hide the turn on which an action was interrupted" {
  opened = document.parse(restless.replace("look", "look_behind_the_stables"))
  var desk = Desk.new(opened)
  expect line_with("2 +noise", :turns, desk.press("[")).contains("⊘ p")
}

test "at any depth, a row shows what it is and how deep" (columns: Columns, depth: u8) {
  var desk = Desk.new(document.parse(nest(Int(depth) + 1)))
  desk.session.resize((columns, 24))
  screen = desk.press(end)
  expect screen.contains("│  {"  ".repeat(depth)}? b{depth} ")
    or screen.contains(" {depth} ? b{depth} ")
}

test "whatever the names, a turn shows what acted and that it interrupted another" (
  columns: Columns,
  sizes: (u8, u8),
) {
  text = restless
    .replace("look", "look" + "x".repeat(sizes.0))
    .replace("patrol", "patrol" + "x".repeat(sizes.1))
  var desk = Desk.new(document.parse(text))
  desk.session.resize((columns, 24))
  row = line_with("2 +noise", :turns, desk.press("["))
  (_, some(cells)) = row.cut_text("+noise") else panic("it was just found")
  expect cells.count("look") == 2 and cells.contains("⊘ p")
}

// Opens a tree with one situation, whose turns are separated by commas.
fn with_turns(outline: Str, turns: Str) -> Document {
  lines =
    turns.split(',').map(turn => "  {if turn.is_blank() { "=> (any)" } else { turn.trim() }}\n")
  document.parse("{outline}\nsituation s\n{lines.join("")}")
}

const two_fights = "+enemy, , , , +enemy"

test "a turn lists the facts that it was decided on" {
  (turn, listed) = each((1, "enemy"), (2, "armed, enemy"), (3, "armed"))
  expect words_after(right.repeat(turn), with_turns(drawing_guard, two_fights))
    .contains("Facts: {listed}.")
}

test "a sequence that's no longer reactive goes on, whatever its own effects" {
  expect words_after("{down}r", with_turns(watchful_guard, "+noise, "))
    .contains("Changed on turn 2: was start patrol; now start report.")
}

test "an edit of an action's effects is compared, by decisions and not by facts" {
  var desk = Desk.new(with_turns(drawing_guard, two_fights))
  expect desk.press("{down.repeat(9)}e{clear_line}do shoot\r")
    .contains("Changed on turn 4: was start patrol; now start shoot. At 'guard':")

  screen = desk.press("ue{clear_line}do shoot +proud -enemy\r")
  expect screen.contains("The last edit changed no decision in any situation.")
  expect screen.contains("Turn 4: patrol started, patrol finished. Facts: armed, proud.")
  expect desk.app.bench.document.text().contains("\n    do shoot +proud -enemy\n")
}

test "a wrong fact is marked and explained like a wrong action" {
  turns = "+enemy, , , => patrol -enemy -armed +fire, => (any) +fire, => (any) -fire"
  var desk = Desk.new(with_turns(drawing_guard, turns))
  desk.session.resize((80, 30))
  screen = squeezed(desk.press(""))
  expect screen.contains("0 of 1 pass") and screen.contains("turn 4, at 'ready'")
  expect screen.contains("? ready ◀ departed")
    and desk.app.bench.cursor == Cursor { row: 6, turn: 3 }
  expect screen.contains("✗ 4") and screen.contains("✗ 5") and screen.contains("│ 6")
  expect screen.contains(
    "Departed on turn 4: expected -armed. At 'ready': armed is true, set by draw on turn 2."
  )
}

test "expecting what a turn did corrects the facts that it expects, and adds none" {
  (before, after) = each(
    ("=> patrol -enemy -armed +fire", "=> patrol -enemy +armed -fire"),
    ("-armed => (any) +armed", "-armed => patrol -armed"),
    ("+enemy => patrol", "+enemy => shoot"),
  )
  var desk = Desk.new(with_turns(drawing_guard, "+enemy, , , {before}"))
  expect desk.press("\t\t=").contains("1 of 1 pass")
  expect desk.app.bench.document.text().ends_with("\n  {after}\n")
}

test "effects are shown in the tree, and on the turn when they take place" {
  opened = with_turns(drawing_guard, two_fights)
  expect lines_in(:turns, screen_after("", opened))[1..] == [
    "1 +enemy (any) draw",
    "2 (any) draw +armed",
    "3 (any) shoot -enemy",
    "4 (any) patrol",
    "5 +enemy (any) shoot -enemy",
  ]
  expect words_after("", opened).contains("do draw for 2 +armed")
  expect words_after("", opened).contains("Turn 1: draw started. Facts: enemy.")
  expect words_after(right, opened).contains("Turn 2: draw finished +armed. Facts: enemy.")
}

test "expected facts are shown, on further lines if they don't fit" {
  opened = with_turns(drawing_guard, "+enemy => draw -armed, => (any) +armed +enemy -fire")
  expect lines_in(:turns, screen_after("", opened))[1..]
    == ["1 +enemy draw -armed draw", "2 (any) +armed draw +armed", "+enemy -fire"]
}

test "a turn shows both its effects and its cancel" {
  opened = with_turns(drawing_guard.replace("do flee", "do flee +safe -fire"), "+enemy, +fire")
  expect lines_in(:turns, screen_after("", opened))[1..]
    == ["1 +enemy (any) draw", "2 +fire (any) flee ⊘ draw", "+safe -fire"]
}

test "however many effects and expected facts a turn has, its cancel and its departure are shown" (
  size: (Columns, Rows),
  count: u8,
) {
  many = List.filled_by(count, at => " +customer_{at}").join("")
  outline = drawing_guard.replace("do flee", "do flee{many}")
  var desk = Desk.new(with_turns(outline, "+enemy, +fire => flee{many} +safe, "))
  desk.session.resize((size.0, size.1))
  screen = squeezed(desk.press(""))
  for part in [
    "✗ 2⚠ +fire",
    "flee ⊘ draw",
    "Turn 2: draw canceled",
    "Departed on turn 2: expected +safe.",
  ] {
    expect screen.contains(part)
  }
}

test "n renames a fact from any pane, and the selection and the focus stay" {
  focus = each(Focus.all)
  var desk = Desk.new(document.parse(disarmed_file))
  _ = desk.press("{down.repeat(4)}{right.repeat(2)}{focus.tabs}")
  expect desk.press("n").contains("Rename a fact") and desk.app.prompt?.answer == ""
  screen = desk.press("armed weapon_out\r")
  expect desk.app.prompt is none and desk.app.bench.document.text() == weapon_out_file
  expect desk.app.bench.cursor == Cursor { row: 4, turn: 2 } and screen.contains(focus.hint)
  for part in ["1 of 1 pass", "if weapon_out", "+weapon_out", "Turns: -weapon_out => draw"] {
    expect screen.contains(part)
  }
}

test "a rename that can't be made is refused in the prompt, which Esc closes" {
  (line, problem) = each(
    ("", "expected two words"),
    ("armed", "expected two words"),
    ("armed weapon out", "expected two words"),
    ("ghost spirit", "there's no fact named 'ghost'"),
    ("draw pull", "there's no fact named 'draw'"),
    ("armed not", "'not' can't be a name"),
    ("armed gun(1)", "'gun(1)' can't be a name"),
    ("armed rested", "'rested' would be named twice in 'do draw for 2 +armed -rested'"),
    ("armed enemy", "'enemy' would be expected twice on turn 5 of 'Disarmed'"),
  )
  var desk = Desk.new(document.parse(disarmed_file))
  expect desk.press("n{line}\r").contains(problem) and desk.app.prompt?.answer == line
  expect not desk.press(esc).contains("Rename a fact")
  expect desk.app.bench.document.text() == disarmed_file and desk.app.bench.revision == 0
}

test "a rename to the same name, or one that's canceled, leaves nothing to undo" {
  keys = each("narmed armed\r", "narmed weapon_out{esc}")
  var desk = Desk.new(document.parse(disarmed_file))
  expect not desk.press(keys).contains("Rename a fact") and desk.app.bench.revision == 0
  expect desk.press("u").contains("There's nothing to undo.")
}

test "the help gives n, which is only a letter in the help or in another prompt" {
  expect words_after("?").contains("n rename a fact")
  expect not words_after("?n").contains("Rename a fact")
  expect words_after("an").contains("Add a node") and not words_after("an").contains("Rename a")
}

test "a refusal that quotes a long line leaves the answer and the reason in sight" {
  many = List.filled_by(500, at => " +customer_{at}").join("")
  screen = words_after("ncustomer_1 customer_2\r", document.parse("selector r\n  do a{many}"))
  expect screen.contains("customer_1 customer_2") and screen.contains("would be named twice")
}

const misspelled_file = """
  {disarmed_file}
  situation Typo
    => patrol
    !patorl => patrol -armd

  situation Cue
    +enemey => patrol

  situation Empty
  """

// Returns the titles of the situations that have the warning, or the numbers of the turns that do.
fn warned(area: Area, screen: Str) -> List<Text> {
  lines_in(area, screen).filter_map(line => {
    (before, some(_)) = line.cut_text("⚠") else return none
    squeezed(before.replace("✓", "").replace("✗", "").replace("Δ", ""))
  })
}

test "a misspelled name, or having no turns, is a warning and no failure" {
  var desk = Desk.new(document.parse(misspelled_file))
  screen = desk.press("")
  expect screen.contains("4 of 4 pass") and warned(:situations, screen) == ["Typo", "Cue", "Empty"]
  expect warned(:turns, screen).is_empty() and desk.press("f").contains("No situation fails.")
  expect warned(:turns, desk.press("]")) == ["2"] and not desk.press("").contains("Not in the tree")
  expect words_in(:below_panes, desk.press(right))
    .contains("⚠ Not in the tree: action patorl, fact armd.")
}

test "mending a misspelling ends its warning, and undoing that brings it back" {
  var desk = Desk.new(document.parse(misspelled_file))
  mended = desk.press("nenemey enemy\r")
  expect warned(:situations, mended) == ["Typo", "Empty"]
  expect mended.contains("✗ Cue") and mended.contains("turn 1, at")
  undone = desk.press("u")
  expect warned(:situations, undone) == ["Typo", "Cue", "Empty"] and undone.contains("4 of 4 pass")
}

test "a fact is no action, and a warning hides no departure or change" {
  second = "situation Second\n  +rested !shoot => patrol +rested\n  +patrol !enemy => patrol"
  var desk = Desk.new(document.parse("{disarmed_file}{second}"))
  screen = desk.press("]{right}")
  expect screen.contains("2 of 2 pass") and warned(:turns, screen) == ["2"]
  expect words_in(:below_panes, screen).contains("Not in the tree: fact patrol, action enemy.")

  deleted = desk.press("{down}d")
  expect warned(:situations, deleted) == ["Disarmed", "Second"] and deleted.contains("✗Δ1⚠")
  for part in [
    "Departed on turn 1: expected draw",
    "Changed on turn 1",
    "fact enemy, fact armed.",
  ] {
    expect words_in(:below_panes, deleted).contains(part)
  }

  expect warned(:turns, desk.press("]")) == ["1", "2"]
}

test "the help explains the warning" {
  expect words_after("?").contains("⚠ no turns, or a fact or blocked action that isn't in the tree")
}

// Drawn trees have fire and rain as facts, and flee and sell as actions, or else lack them.
const turn_words = ["fire", "rain", "flee", "sell"]

// Returns a turn's line, which may use any of those words as either kind of name.
fn draw_turn(edit rng: random.Rng) -> Text {
  var line = ""
  for _ in 0..rng.below(3) {
    line.add("{["+", "-", "!"][rng.below(3)]}{turn_words[rng.below(4)]} ")
  }

  line.add("=> {turn_words[rng.below(4)]}")
  if rng.below(3) == 0 {
    line.add(" {["+", "-"][rng.below(2)]}{turn_words[rng.below(4)]}")
  }

  line
}

// Returns the names on a turn's line that no line of the tree has, going by their text alone.
fn missing_names(outline: Str, turn: Str) -> List<Text> {
  lines = outline.lines().map(line => "{line.trim()} ")
  var missing = List<Text>()
  for word in turn.words() {
    name = word[1..]
    if word.starts_with("!") and not lines.any(line => line.starts_with("do {name} ")) {
      _ = missing.push_unique("action {name}")
    }

    uses = ["if {name} ", "if not {name} ", "+{name} ", "-{name} "]
    if word[0] is '+' | '-' and not lines.any(line => uses.any(use => line.contains(use))) {
      _ = missing.push_unique("fact {name}")
    }
  }

  missing
}

test "just what has an unknown name or no turns is warned of, as the tree changes" (
  sketch: Sketch,
  seed: u64,
) {
  var rng = random.new(seed)
  situations = List.filled_by(3, _ => List.filled_by(rng.below(3), _ => draw_turn(edit rng)))
  var text = Document { tree: sketch.tree() }.text()
  for at, turns in situations {
    text.add("situation s{at}\n{turns.map(turn => "  {turn}\n").join("")}")
  }

  var desk = Desk.new(document.parse(text))
  desk.session.resize((100, 30))
  for keys in ["", "{end}d", "u"] {
    _ = desk.press("{keys}[[")
    outline = Document { tree: desk.app.bench.document.tree }.text()
    for at, turns in situations {
      missing = turns.map(turn => missing_names(outline, turn))
      expect warned(:situations, desk.press(left)).has("s{at}")
        == (turns.is_empty() or missing.any(names => not names.is_empty()))

      for turn, names in missing {
        screen = desk.press("")
        expect warned(:turns, screen).has("{turn + 1}") == not names.is_empty()
        expect words_in(:below_panes, screen).contains("Not in the tree") == not names.is_empty()
        expect names.is_empty()
          or words_in(:below_panes, screen).contains("tree: {names.join(", ")}.")
        _ = desk.press(right)
      }

      _ = desk.press("]")
    }
  }
}

test "however many facts a turn has, they give way to its unknown names" (
  size: (Columns, Rows),
  count: u8,
) {
  many = List.filled_by(count, at => " +customer_waiting_{at}").join("")
  var desk = Desk.new(with_turns("selector r\n  do a{many}\n  do b", "{many} !patorl => a"))
  desk.session.resize((size.0, size.1))
  below = words_in(:below_panes, desk.press("{down}J"))
  expect below.contains("Turn 1: b started") and below.contains("Not in the tree: action patorl.")
  expect below.count("'do b' has a higher priority.") == 2
}

test "a long title gives way to whether its branch is reactive" {
  text = disarmed_file
    .replace("guard", "village shopkeeper daily routine")
    .replace("fight", "fight off the intruder at the gate")
  var desk = Desk.new(document.parse(text))
  for (keys, title) in [("", "? village"), (down, "→ fight")] {
    expect line_with(title, :tree, desk.press(keys)).contains("… reactive")
    expect not line_with(title, :tree, desk.press("r")).contains("reactive")
    _ = desk.press("u")
  }

  screen = desk.press("J")
  expect line_with("? village", :tree, screen).contains("… reactive ◀ departed Δ")
  expect line_with("→ fight", :tree, screen).contains("… reactive unvisited")
}

test "where the word doesn't fit, a reactive branch has a sign, which the help explains" {
  text = nest(10).replace("selector b9", "reactive selector b9")
  expect words_after(end, document.parse(text)).contains("9 ? b9 ↻ unvisited")
  expect words_after("?").contains("↻ reactive")
}

// The keys that give the marks are typed on the branch's first child.
table Marks        | keys: Str | expected: Str | shown: Str {
  unmarked         | ""        | "a"           | ""
  departed         | ""        | "b"           | "◀ departed"
  changed          | "J"       | "b"           | "◀ changed"
  departed_changed | "J"       | "a"           | "◀ departed Δ"
  unvisited        | ""        | ""            | "unvisited"
}

type Depth = Int where 0 <= it <= 12

test "whatever its title, depth and marks, a branch's row shows whether it's reactive" (
  columns: Columns,
  depth: Depth,
  title_size: u8,
  is_wide: Bool,
  is_reactive: Bool,
) {
  marks = each(Marks.all)
  title = "t" + (if is_wide { "店" } else { "x" }).repeat(title_size)
  indent = "  ".repeat(depth)
  var text = "{nest(depth)}{indent}{if is_reactive { "reactive " } else { "" }}selector {title}\n"
  text.add("{indent}  do a\n{indent}  do b\n")
  if marks is not :unvisited { text.add("situation s\n  => {marks.expected}") }

  var desk = Desk.new(document.parse(text))
  desk.session.resize((columns, 24))
  row = line_with("? t", :tree, desk.press("{home}{down.repeat(depth + 1)}{marks.keys}"))
  expect row.contains(marks.shown)
  expect (row.contains(" reactive") or row.contains(" ↻")) == is_reactive
}
