// These run the real main, since that's what adds the echoes to the terminal's input.
import random
import tasks
import server/scenarios
import ./fixtures { disarmed_file }
import ./main { check_after, launch, press, screen, with_files, with_guard_open }
import ./screens { Focus, Mouse, down, esc }

test "after the wheel, the keys go to the pane that it was over" with scenarios {
  with_guard_open(process => {
    shorter = disarmed_file.replace("  => draw +armed\n", "")
    check_after(process, "{down}{Mouse.wheel_down.at(60, 13)}d", file: shorter)
    press(process, "{Mouse.wheel_down.at(10, 6)}e", "Edit the node")
    expect screen(process).contains("│ if enemy  ")
  })
}

// Where the panes are at 80 by 24, with their borders.
table pane_at(column: Int, row: Int) -> Focus? {
  1..=38  | 2..=18 => :tree
  39..=80 | 2..=8  => :situations
  39..=80 | 9..=18 => :turns
  _       | _      => none
}

test "wherever the wheel turns, and even if no selection moves, that pane gets the focus"
    with scenarios {
  file = each("guard.tree", "blank.tree")
  with_files(() => {
    process = launch(file)
    var rng = random.new(1), focused = Focus.tree

    // `screen` would play all of the output again after each notch, which is slow.
    var shown = tui.Pane.new(80, 24, 0), played: Size = 0
    for _ in 0..150 {
      (column, row) = (1 + rng.below(80), 1 + rng.below(24))
      report = (if rng.below(2) == 0 { Mouse.wheel_up } else { Mouse.wheel_down }).at(column, row)

      // The report may arrive in two pieces.
      cut = rng.below(report.size)
      for piece in [report[..cut], report[cut..]] {
        process.type_text(piece)
        _ = tasks.sleep(5ms)
      }

      _ = tasks.sleep(100ms)
      focused = pane_at(column, row) else focused
      output = process.terminal_output()
      _ = shown.push(output.bytes[played..])
      played = output.size
      expect shown.frame(0).text().contains(focused.hint)
    }
  })
}

test "the wheel does nothing behind a prompt, and works again after Esc" with scenarios {
  with_guard_open(process => {
    notch = Mouse.wheel_down.at(60, 17)
    press(process, "e{notch}s", "reactive selector guards")
    check_after(process, esc, file: disarmed_file, says: Focus.tree.hint)
    expect screen(process).contains("Turn 1:")
    check_after(process, notch, file: disarmed_file, says: Focus.turns.hint)
    expect screen(process).contains("Turn 2:")
  })
}
