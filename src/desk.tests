// The interface on a screen of 80 by 24, with no terminal and no file.
import extra/term_ui as ui
import ./app { App }
import ./document { Document }
import ./screens { squeezed }
import ./view

pub data Desk { app: App, session: ui.Session }

pub fn Desk.new(take opened: Document = Document.example()) -> Desk {
  Desk { app: App.new("shop.tree", opened), session: ui.Session.new((80, 24)) }
}

// Returns the text on the screen after these keys are typed.
pub fn Desk.press(edit self, keys: Str) -> Text {
  @session.send_keys(keys, uses_alt: false)
  @session.render((edit provider) => with ui.View = edit provider { view.show(edit @app) }).text()
}

// The same on a new desk.
pub fn screen_after(keys: Str, take opened: Document = Document.example()) -> Text {
  var desk = Desk.new(opened)
  desk.press(keys)
}

pub fn words_after(keys: Str, take opened: Document = Document.example()) -> Text {
  squeezed(screen_after(keys, opened))
}

// Selects `escape` in the example.
pub const to_escape = screens.down.repeat(5)

// The sizes of terminal that the program is meant for.
pub type Columns = Int where 80 <= it <= 200
pub type Rows = Int where 24 <= it <= 60
