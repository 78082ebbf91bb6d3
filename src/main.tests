// These tests run the real main on a simulated machine.
import random
import tasks
import extra/tui
import server/scenarios {
  HostProcess, becomes_true, main_host, read_file, remove_file, run_command, start_command,
  write_file,
}
import ./fixtures { disarmed_file, weapon_out_file }

const guard = "selector guard\n  do patrol\n  do nap\n\nsituation Night\n  => patrol\n"

fn with_files(scene: fn()) {
  files = [("guard.tree", guard), ("bad.tree", "selector guard\n  patrol\n")]
  scenarios.run(main, autostart: false, files: files.map(x => (x.0, x.1.bytes)), scene)
}

fn screen(process: HostProcess) -> Text {
  var pane = tui.Pane.new(80, 24, 0)
  _ = pane.push(process.terminal_output().bytes)
  pane.frame(0).text()
}

// Types the keys, and waits for the screen to show the text.
fn press(process: HostProcess, keys: Str, expected: Str) {
  process.type_text(keys)
  expect becomes_true(5s, () => screen(process).contains(expected))
}

fn launch(arguments: Str) -> HostProcess {
  process = start_command(arguments, has_terminal: true)
  expect becomes_true(5s, () => screen(process).contains("Situations"))
  process
}

test "it opens a file, a new file or the example" with scenarios {
  with_files(() => {
    for (arguments, root) in [
      ("guard.tree", "guard"),
      ("new.tree", "character"),
      ("", "shopkeeper"),
    ] {
      process = launch(arguments)
      expect screen(process).contains("? {root}")
      process.type_text("q")
      expect process.wait_for_exit(5s) == 0
    }
  })
}

test "a file with a mistake isn't opened" with scenarios {
  with_files(() => {
    result = run_command("bad.tree")
    expect result.exit_code == 1
    expect result.stderr == "bench: bad.tree:2: expected selector, sequence, reactive, if or do\n"
  })
}

test "Ctrl-C isn't a success" with scenarios {
  with_files(() => {
    process = launch("guard.tree")
    press(process, "f", "No situation fails.")
    process.type_text("\x03")
    expect process.wait_for_exit(5s) == 130
  })
}

test "it says so if there's no terminal" with scenarios {
  with_files(() => {
    result = run_command("guard.tree")
    expect result.exit_code == 1 and result.stderr.contains("can't use the terminal")
  })
}

const nap_first = guard.replace("  do patrol\n  do nap", "  do nap\n  do patrol")
const lower_patrol = "\x1b[BJ"

test "each edit is saved at once, so a kill or a signal loses nothing" with scenarios {
  with_files(() => {
    process = launch("guard.tree")
    press(process, lower_patrol, "0 of 1 pass")
    expect read_file("guard.tree") == nap_first
    press(process, "u", "1 of 1 pass")
    process.signal(each(:kill, :term))
    _ = process.wait_for_exit(10s)
    expect read_file("guard.tree") == guard
  })
}

test "a rename is saved at once, and one key undoes or redoes all of it" with scenarios {
  with_files(() => {
    write_file("guard.tree", disarmed_file)
    process = launch("guard.tree")
    for (keys, shown, gone, file) in [
      ("narmed weapon_out\r", "if weapon_out", "-armed", weapon_out_file),
      ("u", "if armed", "weapon", disarmed_file),
      ("U", "if weapon_out", "-armed", weapon_out_file),
    ] {
      press(process, keys, shown)
      expect not screen(process).contains(gone) and read_file("guard.tree") == file
    }
  })
}

test "a new file is made by its first edit, even if a quit follows at once" with scenarios {
  with_files(() => {
    process = launch("new.tree")
    expect read_file("new.tree") is none
    process.type_text("ado nap\rq")
    expect process.wait_for_exit(5s) == 0
    expect read_file("new.tree") == "reactive selector character\n  do nap\n"
  })
}

test "a file that was changed elsewhere is only replaced when the user says so" with scenarios {
  with_files(() => {
    process = launch("guard.tree")
    write_file("guard.tree", "selector sentry")
    press(process, "{lower_patrol}s", "Not saved: the file was changed elsewhere")
    expect read_file("guard.tree") == "selector sentry"
    press(process, "S", "  saved")
    expect read_file("guard.tree") == nap_first
  })
}

test "a save that failed is tried once more on quitting" with scenarios {
  with_files(() => {
    process = launch("guard.tree")
    write_file("guard.tree", "selector sentry")
    press(process, lower_patrol, "Not saved")
    write_file("guard.tree", guard)
    process.type_text("q")
    expect process.wait_for_exit(5s) == 0 and read_file("guard.tree") == nap_first
  })
}

test "a reload reads the file without rewriting it, and can be undone" with scenarios {
  with_files(() => {
    process = launch("guard.tree")
    write_file("guard.tree", "selector")
    press(process, "{lower_patrol}R", "Can't reload: guard.tree:1:")
    write_file("guard.tree", "selector  sentry")
    press(process, "R", "? sentry")
    expect read_file("guard.tree") == "selector  sentry"
    press(process, "u", "? guard")
    expect read_file("guard.tree") == "selector  sentry"
    press(process, "S", "  saved")
    expect read_file("guard.tree") == nap_first
  })
}

test "of two editors that save at once, one wins, and the other prints its work" with scenarios {
  with_files(() => {
    editors = [(launch("guard.tree"), "do eat"), (launch("guard.tree"), "do sing")]
    for (process, line) in editors { process.type_text("a{line}\rq") }
    codes = editors.map(((process, _)) => process.wait_for_exit(10s))
    expect codes == [0, 1] or codes == [1, 0]
    for at, (process, line) in editors {
      edited = guard.replace("do nap\n", "do nap\n  {line}\n")
      expect (read_file("guard.tree") == edited) == (codes[at] == 0)
      expect process.terminal_output().replace("\r", "").contains(edited) == (codes[at] == 1)
    }
  })
}

const mine = "selector guard\n  do patrol\n  do rest\n\nsituation Night\n  => patrol\n"
const theirs = "{mine}\nsituation Day\n  => patrol\n"
const with_dawn = "{theirs}\nsituation Dawn\n  => patrol\n"
const the_move = "\x1b[H{lower_patrol}"

fn moved(text: Str) -> Text {
  text.replace("  do patrol\n  do rest", "  do rest\n  do patrol")
}

// Opens mine, and then changes the file from outside.
fn with_mine_open(changed_to: Str, scene: fn(HostProcess)) {
  with_files(() => {
    write_file("guard.tree", mine)
    process = launch("guard.tree")
    write_file("guard.tree", changed_to)
    scene(process)
  })
}

// Returns the actions and the situations that the panes or a file have, each in order.
fn outline(lines: [Str]) -> List<Text> {
  [["do patrol", "do rest"], ["Night", "Day", "Dawn"]].flat_map(parts => {
    lines.flat_map(line => parts.filter(part => line.contains(part)).map(part => "{part}"))
  })
}

// Types the keys, and checks the screen and the file once the program has had time for them all.
fn check_after(process: HostProcess, keys: Str, shown: Str, file: Str) {
  process.type_text(keys)
  _ = tasks.sleep(1s)
  seen = screen(process)
  expect read_file("guard.tree") == file
  expect outline(seen.lines().filter(line => line.contains("│"))) == outline(shown.lines())
  expect seen.contains("  saved") == (shown == file)
  expect seen.contains("  not saved") == (shown != file)
  expect seen.contains("R reloads it, S overwrites it.") == (shown != file)
}

test "undoing a reload is a conflict, which lasts through edits, s and quitting" with scenarios {
  with_mine_open(changed_to: theirs, process => {
    check_after(process, "{the_move}Ru", shown: moved(mine), file: theirs)
    expect screen(process).contains("Not saved: you undid a reload of the file.")
    check_after(process, "K", shown: mine, file: theirs)
    check_after(process, "s", shown: mine, file: theirs)
    process.type_text("q")
    expect process.wait_for_exit(5s) == 1 and read_file("guard.tree") == theirs
    expect process.terminal_output().replace("\r", "").contains(mine)
  })
}

test "S ends the conflict of an undone reload" with scenarios {
  with_mine_open(changed_to: theirs, process => {
    check_after(process, "Ru", shown: mine, file: theirs)
    check_after(process, "S", shown: mine, file: mine)
    check_after(process, the_move, shown: moved(mine), file: moved(mine))
  })
}

test "redoing the reload ends the conflict" with scenarios {
  with_mine_open(changed_to: theirs, process => {
    check_after(process, "RuU", shown: theirs, file: theirs)
    check_after(process, the_move, shown: moved(theirs), file: moved(theirs))
  })
}

test "an edit after a reload is undone as usual" with scenarios {
  with_mine_open(changed_to: theirs, process => {
    check_after(process, "R{the_move}u", shown: theirs, file: theirs)
    check_after(process, "u", shown: mine, file: theirs)
  })
}

test "a second reload of the same file doesn't let an undo overwrite it" with scenarios {
  keys = each("RuRu", "RRuu")
  with_mine_open(
    changed_to: theirs,
    process => check_after(process, keys, shown: mine, file: theirs),
  )
}

test "the conflict lasts until every reload is redone" with scenarios {
  with_mine_open(changed_to: theirs, process => {
    check_after(process, "R", shown: theirs, file: theirs)
    write_file("guard.tree", with_dawn)
    for (key, shown) in [("R", with_dawn), ("u", theirs), ("u", mine), ("U", theirs)] {
      check_after(process, key, shown, file: with_dawn)
    }

    check_after(process, "U", shown: with_dawn, file: with_dawn)
  })
}

test "after S, a redone reload is saved, and undoing it takes S again" with scenarios {
  with_mine_open(changed_to: theirs, process => {
    check_after(process, "RuSU", shown: theirs, file: theirs)
    check_after(process, "u", shown: mine, file: theirs)
  })
}

test "undoing a reload that changed nothing isn't a conflict" with scenarios {
  with_mine_open(changed_to: mine, process => {
    check_after(process, "{the_move}Ru", shown: moved(mine), file: moved(mine))
    check_after(process, "u", shown: mine, file: mine)
  })
}

test "closing the terminal doesn't save over an undone reload" with scenarios {
  with_mine_open(changed_to: theirs, process => {
    check_after(process, "Ru", shown: mine, file: theirs)
    process.signal(:hup)
    _ = process.wait_for_exit(10s)
    expect read_file("guard.tree") == theirs
  })
}

const with_theirs = "{disarmed_file}\nsituation Theirs\n  => patrol\n"
const not_reactive = disarmed_file.replace("reactive selector", "selector")
const changed_elsewhere = "Not saved: the file was changed elsewhere"

fn with_disarmed_open(scene: fn(HostProcess)) {
  with_files(() => {
    write_file("guard.tree", disarmed_file)
    scene(launch("guard.tree"))
  })
}

// Types the keys, and checks the screen and the file once the program has had time for them all.
fn check_file(process: HostProcess, keys: Str, says: Str, file: Str?) {
  process.type_text(keys)
  _ = tasks.sleep(1s)
  expect read_file("guard.tree") == file and screen(process).contains(says)
  expect screen(process).contains("  not saved") == screen(process).contains("Not saved")
}

test "S reports a change that I haven't been told of, and leaves it alone" with scenarios {
  (key, says, file) = each(("R", "✓ Theirs", with_theirs), ("S", "  saved", disarmed_file))
  with_disarmed_open(process => {
    write_file("guard.tree", with_theirs)
    check_file(process, "S", says: changed_elsewhere, file: with_theirs)
    check_file(process, key, says, file)
    expect screen(process).contains("✓ Disarmed")
  })
}

test "one S ends a conflict that was reported, and not the next one" with scenarios {
  with_disarmed_open(process => {
    write_file("guard.tree", with_theirs)
    check_file(process, "r", says: changed_elsewhere, file: with_theirs)
    check_file(process, "S", says: "  saved", file: not_reactive)
    write_file("guard.tree", with_theirs)
    check_file(process, "S", says: changed_elsewhere, file: with_theirs)
    check_file(process, "RuS", says: "  saved", file: not_reactive)
  })
}

fn set_free_bytes(count: Size) { main_host().edit_disk(disk => disk.free_bytes = count) }

test "an S that can't write the file keeps the conflict, and names S to try again" with scenarios {
  (keys, file) = each(("r", not_reactive), ("Ru", disarmed_file))
  with_disarmed_open(process => {
    write_file("guard.tree", with_theirs)
    check_file(process, keys, says: "S overwrites it", file: with_theirs)
    set_free_bytes(0)
    check_file(process, "S", says: "Press S to try again", file: with_theirs)
    set_free_bytes(1 << 20)
    check_file(process, "S", says: "  saved", file)
  })
}

test "a save that only failed is no conflict for S to overwrite" with scenarios {
  with_disarmed_open(process => {
    set_free_bytes(0)
    check_file(process, each("r", "rS"), says: "Press s to try again", file: disarmed_file)
    set_free_bytes(1 << 20)
    write_file("guard.tree", with_theirs)
    check_file(process, "S", says: changed_elsewhere, file: with_theirs)
  })
}

const file_is_gone = "Not saved: the file is gone. S makes it again."

fn move_file(from: Str, to: Str) {
  write_file(to, read_file(from) else panic("there's a file to move"))
  remove_file(from)
}

test "a file that's moved or removed isn't made again by an edit, s or quitting" with scenarios {
  is_moved = each(true, false)
  with_disarmed_open(process => {
    if is_moved { move_file("guard.tree", "new.tree") } else { remove_file("guard.tree") }
    for key in ["r", "s"] { check_file(process, key, says: file_is_gone, file: none) }
    process.type_text("q")
    expect process.wait_for_exit(5s) == 1 and read_file("guard.tree") is none
    expect process.terminal_output().replace("\r", "").contains(not_reactive)
    expect not is_moved or read_file("new.tree") == disarmed_file
  })
}

test "S makes a file again, once I've been told that it's gone" with scenarios {
  (key, file) = each(("r", not_reactive), ("S", disarmed_file))
  with_disarmed_open(process => {
    move_file("guard.tree", "new.tree")
    check_file(process, key, says: file_is_gone, file: none)
    check_file(process, "S", says: "  saved", file)
  })
}

test "if the file comes back as it was, the next edit or s is saved" with scenarios {
  (key, file) = each(("s", not_reactive), ("t", not_reactive.replace("selector g", "sequence g")))
  with_disarmed_open(process => {
    move_file("guard.tree", "new.tree")
    check_file(process, "r", says: file_is_gone, file: none)
    move_file("new.tree", "guard.tree")
    check_file(process, key, says: "  saved", file)
  })
}

test "an undone reload is still a conflict when the file comes back" with scenarios {
  with_disarmed_open(process => {
    write_file("guard.tree", with_theirs)
    check_file(process, "R", says: "  saved", file: with_theirs)
    move_file("guard.tree", "new.tree")
    check_file(process, "u", says: file_is_gone, file: none)
    move_file("new.tree", "guard.tree")
    check_file(process, "s", says: "you undid a reload", file: with_theirs)
  })
}

test "being told that the file is gone doesn't let S overwrite another in its place"
    with scenarios {
  with_disarmed_open(process => {
    remove_file("guard.tree")
    check_file(process, "r", says: file_is_gone, file: none)
    write_file("guard.tree", with_theirs)
    check_file(process, "S", says: changed_elsewhere, file: with_theirs)
    check_file(process, "S", says: "  saved", file: not_reactive)
  })
}

test "s makes a file that hasn't yet existed" with scenarios {
  with_files(() => {
    press(launch("fresh.tree"), "s", "  saved")
    expect read_file("fresh.tree") == "reactive selector character\n"
  })
}

// A terminal's report of the mouse, in which columns and rows count from 1.
fn mouse(button: Int, column: Int, row: Int) -> Text { "\x1b[<{button};{column};{row}M" }

const wheel_up = 64
const wheel_down = 65

test "after the wheel, the keys go to the pane that it was over" with scenarios {
  with_disarmed_open(process => {
    shorter = disarmed_file.replace("  => draw +armed\n", "")
    check_file(process, "\x1b[B{mouse(wheel_down, 60, 13)}d", says: "  saved", file: shorter)
    press(process, "{mouse(wheel_down, 10, 6)}e", "Edit the node")
    expect screen(process).contains("│ if enemy  ")
  })
}

// Each pane has its own keys in the footer, while it has the focus.
table Pane   | hint: Str {
  tree       | "KJHL move"
  situations | "y copy"
  turns      | "i add before"
}

// Where the panes are at 80 by 24, with their borders.
table pane_at(column: Int, row: Int) -> Pane? {
  1..=38  | 2..=18 => :tree
  39..=80 | 2..=8  => :situations
  39..=80 | 9..=18 => :turns
  _       | _      => none
}

test "wherever the wheel turns, and even if no selection moves, that pane gets the focus"
    with scenarios {
  file = each("guard.tree", "blank.tree")
  with_files(() => {
    write_file("guard.tree", disarmed_file)
    process = launch(file)
    var rng = random.new(1), focused = Pane.tree

    // `screen` would play all of the output again after each notch, which is slow.
    var shown = tui.Pane.new(80, 24, 0), played: Size = 0
    for _ in 0..150 {
      (column, row) = (1 + rng.below(80), 1 + rng.below(24))
      report = mouse(if rng.below(2) == 0 { wheel_up } else { wheel_down }, column, row)

      // The report may arrive in two pieces.
      cut = rng.below(report.size)
      for piece in [report[..cut], report[cut..]] {
        process.type_text(piece)
        _ = tasks.sleep(5ms)
      }

      _ = tasks.sleep(100ms)
      focused = pane_at(column, row) else focused
      output = process.terminal_output()
      _ = shown.push(output.bytes[played..])
      played = output.size
      expect shown.frame(0).text().contains(focused.hint)
    }
  })
}

test "the wheel does nothing behind a prompt, and works again after Esc" with scenarios {
  with_disarmed_open(process => {
    notch = mouse(wheel_down, 60, 17)
    press(process, "e{notch}s", "reactive selector guards")
    check_file(process, "\x1b", says: Pane.tree.hint, file: disarmed_file)
    expect screen(process).contains("Turn 1:")
    check_file(process, notch, says: Pane.turns.hint, file: disarmed_file)
    expect screen(process).contains("Turn 2:")
  })
}
