// bench [FILE]
//
// A full-screen editor for a behavior tree and the situations that test it.
import cli
import io
import screen_io { ScreenIo }
import system
import terminal
import extra/term_ui as ui
import ./app { App }
import ./document { Document }
import ./storage
import ./view

// Edits a character's behavior tree, and reruns its saved situations after each change. With no
// FILE it opens shopkeeper.tree, which starts as an example.
data Options { file: cli.File? }

Options is cli.Cli { file as "FILE" }

// How long the program has to finish after a signal such as SIGTERM.
const time_to_stop = 5s

// Takes over the terminal, runs the view until it ends, and then puts the terminal back.
fn run_on_screen(edit app: App) -> ui.Ending {
  (ending, received) = terminal.full_screen(time_to_stop, screen => with ScreenIo = screen.io() {
    ui.run(edit app, (edit draft, edit provider) => with ui.View = edit provider {
      view.show(edit draft)
    })
  })

  // If a signal stopped the program, it exits by that signal once main has returned.
  if received is some(signal) { Signals.exit_with_signal(signal) }
  ending
}

fn main() -> u8 {
  options = cli.read<Options>("bench") catch e { return cli.report(e) }
  path: Path = if options.file is some(file) { file.path() } else { "shopkeeper.tree" }
  found = storage.load(path) catch e {
    return io.report(1, "bench: {system.unquoted_line(e.message)}")
  }

  starter = if options.file is none { Document.example() } else { Document.blank() }
  var app = App.new(path.display(), found else starter)
  ending = run_on_screen(edit app) catch e {
    return io.report(1, "bench: can't use the terminal: {e}")
  }

  match ending {
    :quit => 0
    :interrupted => 130  // as a shell reports Ctrl-C
  }
}
