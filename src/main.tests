// These tests run the real main on a simulated machine. conflicts.tests and wheel.tests do too, by
// the helpers here.
import tasks
import extra/tui
import server/scenarios {
  HostProcess, becomes_true, read_file, run_command, start_command, write_file,
}
import ./fixtures { disarmed_file, weapon_out_file }
import ./screens { ctrl_c, down, esc, home, lines_in, right, words_in }

// Keys that move `fight` below `do patrol`, and what that makes of a document.
pub const lower_fight = "{home}{down}J"
pub const patrol_first = lowered(disarmed_file)

pub fn lowered(text: Str) -> Text {
  text.replace("  do patrol\n", "").replace("guard\n", "guard\n  do patrol\n")
}

pub fn with_files(scene: fn()) {
  files = [("guard.tree", disarmed_file), ("bad.tree", "selector guard\n  patrol\n")]
  scenarios.run(main, autostart: false, files: files.map(x => (x.0, x.1.bytes)), scene)
}

pub fn with_guard_open(scene: fn(HostProcess)) { with_files(() => scene(launch("guard.tree"))) }

pub fn launch(arguments: Str) -> HostProcess {
  process = start_command(arguments, has_terminal: true)
  expect becomes_true(5s, () => screen(process).contains("Situations"))
  process
}

pub fn screen(process: HostProcess) -> Text {
  var pane = tui.Pane.new(80, 24, 0)
  _ = pane.push(process.terminal_output().bytes)
  pane.frame(0).text()
}

// Types the keys, and waits for the screen to show the text.
pub fn press(process: HostProcess, keys: Str, expected: Str) {
  process.type_text(keys)
  expect becomes_true(5s, () => screen(process).contains(expected))
}

// Types the keys, and checks guard.tree and the screen once the program has had time for them all.
// If the screen's document isn't saved, pass it as `shown`.
pub fn check_after(
  process: HostProcess,
  keys: Str,
  file: Str?,
  says: Str = "",
  shown: Str? = none,
) {
  process.type_text(keys)
  _ = tasks.sleep(1s)
  seen = screen(process)
  expect read_file("guard.tree") == file and seen.contains(says)
  expect seen.contains("  saved") == (shown is none)
  for words in ["  not saved", "Not saved"] { expect seen.contains(words) == (shown is not none) }

  in_panes = lines_in(:tree, seen) + lines_in(:situations, seen)
  in_document = (shown else file else panic("a saved document is in its file")).lines()
  expect landmarks(in_panes) == landmarks(in_document.map(line => "{line}"))
}

// Returns the nodes and the situations that tell the guard's versions apart, in order.
fn landmarks(lines: [Text]) -> List<Text> {
  names: List<Text> = ["if enemy", "do patrol", "Disarmed", "Theirs", "Later"]
  lines.flat_map(line => names.filter(name => line.contains(name)))
}

pub fn has_printed(process: HostProcess, text: Str) -> Bool {
  process.terminal_output().replace("\r", "").contains(text)
}

// Opening and quitting

test "it opens a file, a new file or the example" with scenarios {
  with_files(() => {
    for (arguments, root) in [
      ("guard.tree", "guard"),
      ("new.tree", "character"),
      ("", "shopkeeper"),
    ] {
      process = launch(arguments)
      expect screen(process).contains("? {root}")
      process.type_text("q")
      expect process.wait_for_exit(5s) == 0
    }
  })
}

test "a file with a mistake isn't opened" with scenarios {
  with_files(() => {
    result = run_command("bad.tree")
    expect result.exit_code == 1
    expect result.stderr == "bench: bad.tree:2: expected selector, sequence, reactive, if or do\n"
  })
}

test "it says so if there's no terminal" with scenarios {
  with_files(() => {
    result = run_command("guard.tree")
    expect result.exit_code == 1 and result.stderr.contains("can't use the terminal")
  })
}

test "Ctrl-C isn't a success" with scenarios {
  with_guard_open(process => {
    press(process, "f", "No situation fails.")
    process.type_text(ctrl_c)
    expect process.wait_for_exit(5s) == 130
  })
}

// Saving and reloading

test "each edit is saved at once, so a kill or a signal loses nothing" with scenarios {
  with_guard_open(process => {
    press(process, lower_fight, "0 of 1 pass")
    expect read_file("guard.tree") == patrol_first
    press(process, "u", "1 of 1 pass")
    process.signal(each(:kill, :term))
    _ = process.wait_for_exit(10s)
    expect read_file("guard.tree") == disarmed_file
  })
}

test "a rename is saved at once, and one key undoes or redoes all of it" with scenarios {
  with_guard_open(process => {
    for (keys, shown, gone, file) in [
      ("narmed weapon_out\r", "if weapon_out", "-armed", weapon_out_file),
      ("u", "if armed", "weapon", disarmed_file),
      ("U", "if weapon_out", "-armed", weapon_out_file),
    ] {
      press(process, keys, shown)
      expect not screen(process).contains(gone) and read_file("guard.tree") == file
    }
  })
}

test "a new file is made by its first edit, even if a quit follows at once" with scenarios {
  with_files(() => {
    process = launch("new.tree")
    expect read_file("new.tree") is none
    process.type_text("ado nap\rq")
    expect process.wait_for_exit(5s) == 0
    expect read_file("new.tree") == "reactive selector character\n  do nap\n"
  })
}

test "s makes a file that hasn't yet existed" with scenarios {
  with_files(() => {
    press(launch("fresh.tree"), "s", "  saved")
    expect read_file("fresh.tree") == "reactive selector character\n"
  })
}

test "a save that failed is tried once more on quitting" with scenarios {
  with_guard_open(process => {
    write_file("guard.tree", "selector sentry")
    press(process, lower_fight, "Not saved")
    write_file("guard.tree", disarmed_file)
    process.type_text("q")
    expect process.wait_for_exit(5s) == 0 and read_file("guard.tree") == patrol_first
  })
}

test "a reload reads the file without rewriting it, and can be undone" with scenarios {
  with_guard_open(process => {
    write_file("guard.tree", "selector")
    press(process, "{lower_fight}R", "Can't reload: guard.tree:1:")
    write_file("guard.tree", "selector  sentry")
    press(process, "R", "? sentry")
    expect read_file("guard.tree") == "selector  sentry"
    press(process, "u", "? guard")
    expect read_file("guard.tree") == "selector  sentry"
    press(process, "S", "  saved")
    expect read_file("guard.tree") == patrol_first
  })
}

test "a reload selects the root and the first turn, and leaves no change and no redo"
    with scenarios {
  with_guard_open(process => {
    press(process, "{down.repeat(3)}{right.repeat(2)}", "Turn 3:")
    theirs = "{disarmed_file}\nsituation Theirs\n  => patrol\n  => enemy\n"
    write_file("guard.tree", theirs)
    check_after(process, "R", file: theirs, says: "1 of 2 pass")
    expect screen(process).contains("Turns: +enemy => draw -armed")
    press(process, "e", "│ reactive selector guard ")
    check_after(process, esc, file: theirs, says: "Turn 1: draw started.")
    press(process, "c", "There's no changed decision to show.")
    press(process, "U", "There's nothing to redo.")
    check_after(process, "f", file: theirs)
    expect not screen(process).contains("⚠")
    expect words_in(:below_panes, screen(process)).contains(
      "Departed on turn 2: expected enemy (which isn't in the tree), but did patrol. "
        + "At 'guard': it chose 'do patrol'."
    )
  })
}
