// bench [FILE]
//
// A full-screen editor for a behavior tree and the situations that test it.
import cli
import io
import screen_io { ScreenIo }
import system
import terminal
import extra/term_ui as ui
import ./app { App }
import ./document { Document }
import ./storage { Storage }
import ./view
import ./wheel { Echoer, Echoes, EchoingScreen }

// Edits a character's behavior tree, and reruns its saved situations after each change. With no
// FILE it opens shopkeeper.tree, which starts as an example.
data Options { file: cli.File? }

Options is cli.Cli { file as "FILE" }

// How long the program has to finish after a signal such as SIGTERM.
const time_to_stop = 5s

// Nothing else writes a file, so these two's claims cover every save.
claim never uses files except [files.read, Storage.sync, Storage.finish]

// Nor does anything else change what the editor knows of its file, once that's open.
claim never uses Storage.new except [open]
claim never uses Storage.load except [open, Storage.sync]

type State { app: App, storage: Storage }

fn open(file: cli.File?) -> State {
  path: Path = if file is some(named) { named.path() } else { "shopkeeper.tree" }
  var storage = Storage.new(path)
  app = match storage.load() {
    some(found) => App { ..App.new(path.display(), found), file_state: :saved }
    none if file is none => App.new(path.display(), Document.example())
    none => App.new(path.display(), Document.blank())
  }

  State { app, storage }
}

// Takes over the terminal, runs the view until it ends, and then puts the terminal back.
fn run_on_screen(edit state: State) -> ui.Ending {
  (ending, received) = terminal.full_screen(time_to_stop, screen => with ScreenIo = screen.io() {
    with Echoes = Echoer.new(), ScreenIo = EchoingScreen {} {
      ui.run(edit state, (edit draft, edit provider) => with ui.View = edit provider {
        view.show(edit draft.app)
        draft.storage.sync(edit draft.app)
      })
    }
  })

  // If a signal stopped the program, it exits by that signal once main has returned.
  if received is some(signal) { Signals.exit_with_signal(signal) }
  ending
}

fn main() -> u8 {
  options = cli.read<Options>("bench") catch e { return cli.report(e) }
  var state = open(options.file) catch e {
    return io.report(1, "bench: {system.unquoted_line(e.message)}")
  }

  ending = run_on_screen(edit state) catch e {
    return io.report(1, "bench: can't use the terminal: {e}")
  }

  state.storage.finish(edit state.app)
  if state.app.file_state is :unsaved(_) {
    Console.print(state.app.bench.document().text())
    return io.report(1, "bench: your edits couldn't be saved, so the document is printed above")
  }

  match ending {
    :quit => 0
    :interrupted => 130  // as a shell reports Ctrl-C
  }
}
