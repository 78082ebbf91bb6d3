// Makes the mouse wheel focus the pane that it's over.
//
// term_ui's lists take each notch without taking the focus, and give no sign of it if the selection
// can't move. They do let a sideways notch through to the panel around them. So each notch in the
// terminal's input is echoed by a sideways one at the same place, and the panel acts on that.
import screen_io { ScreenIo }
import extra/term_ui as ui
import extra/tui

// Call this in a panel, with the name of its list.
pub fn focus_on_notch(name: Str) {
  ui.on_event(event => {
    is_notch = event is :mouse(mouse) and mouse.act is :scroll_left
    if is_notch { ui.focus(name) }
    is_notch
  })
}

// The parser only has to find mouse reports, which are far shorter than this.
const max_pending_bytes = 256

// This keeps its parser between reads, since a report may arrive in pieces.
pub type Echoer { parser: tui.InputParser }

pub fn Echoer.new() -> Echoer { Echoer { parser: tui.InputParser.new(max_pending_bytes) } }

// Each echo goes right after its notch, so that it comes before any key that was typed next.
fn Echoer.add_to(edit self, input: [u8]) -> List<u8> {
  var echoed = List<u8>()
  for byte in input {
    echoed.push(byte)
    @parser.push([byte])
    while @parser.next_without_alt() is some(event) {
      if event is :mouse(mouse) and mouse.act is :scroll_up | :scroll_down {
        echoed.extend("\x1b[<66;{mouse.column + 1};{mouse.row + 1}M")
      }
    }
  }

  echoed
}

pub shared port Echoes = Echoer { add_to }

// Wraps the terminal. With its echoes a read may exceed `max_bytes`, which `ui.run` doesn't mind.
pub data EchoingScreen {}

pub EchoingScreen is ScreenIo {
  forward size, palette, is_full_screen, hold, release, draw, write, wait_for_resize, suspend

  fn read(self, max_bytes: Size) -> ScreenIo.read {
    result = ScreenIo.read(max_bytes)
    if result is :bytes(input) { :bytes(Echoes.add_to(input)) } else { result }
  }
}
