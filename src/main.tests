// These tests run the real main on a simulated machine.
import extra/tui
import server/scenarios { HostProcess, becomes_true, run_command, start_command }

const guard = "selector guard\n  do patrol\n  do nap\n\nsituation Night\n  => patrol\n"

fn with_files(scene: fn()) {
  files = [("guard.tree", guard), ("bad.tree", "selector guard\n  patrol\n")]
  scenarios.run(main, autostart: false, files: files.map(x => (x.0, x.1.bytes)), scene)
}

fn screen(process: HostProcess) -> Text {
  var pane = tui.Pane.new(80, 24, 0)
  _ = pane.push(process.terminal_output().bytes)
  pane.frame(0).text()
}

// Types the keys, and waits for the screen to show the text.
fn press(process: HostProcess, keys: Str, expected: Str) {
  process.type_text(keys)
  expect becomes_true(5s, () => screen(process).contains(expected))
}

fn open(arguments: Str) -> HostProcess {
  process = start_command(arguments, has_terminal: true)
  expect becomes_true(5s, () => screen(process).contains("Situations"))
  process
}

test "it opens a file, a new file or the example" with scenarios {
  with_files(() => {
    for (arguments, root) in [
      ("guard.tree", "guard"),
      ("new.tree", "character"),
      ("", "shopkeeper"),
    ] {
      process = open(arguments)
      expect screen(process).contains("? {root}")
      process.type_text("q")
      expect process.wait_for_exit(5s) == 0
    }
  })
}

test "a file with a mistake isn't opened" with scenarios {
  with_files(() => {
    result = run_command("bad.tree")
    expect result.exit_code == 1
    expect result.stderr == "bench: bad.tree:2: expected selector, sequence, reactive, if or do\n"
  })
}

test "Ctrl-C isn't a success" with scenarios {
  with_files(() => {
    process = open("guard.tree")
    press(process, "f", "No situation fails.")
    process.type_text("\x03")
    expect process.wait_for_exit(5s) == 130
  })
}

test "it says so if there's no terminal" with scenarios {
  with_files(() => {
    result = run_command("guard.tree")
    expect result.exit_code == 1 and result.stderr.contains("can't use the terminal")
  })
}
