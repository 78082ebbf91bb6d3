// What a terminal sends for the keys and the mouse, and how the tests read a screen's text.

pub const left = "\x1b[D"
pub const right = "\x1b[C"
pub const down = "\x1b[B"
pub const home = "\x1b[H"
pub const end = "\x1b[F"
pub const shift_up = "\x1b[1;2A"
pub const shift_down = "\x1b[1;2B"
pub const shift_right = "\x1b[1;2C"
pub const shift_left = "\x1b[1;2D"
pub const esc = "\x1b"
pub const ctrl_c = "\x03"
pub const clear_line = "\x15"

pub table Mouse | code: Int {
  click         | 0
  wheel_up      | 64
  wheel_down    | 65
}

// A terminal's report of the mouse, in which columns and rows count from 1.
pub fn Mouse.at(self, column: Int, row: Int) -> Text { "\x1b[<{@code};{column};{row}M" }

// The footer shows a pane's own keys while it has the focus. `tabs` gives it the focus from Tree.
pub table Focus | tabs: Str | hint: Str {
  tree          | ""        | "KJHL move"
  situations    | "\t"      | "y copy"
  turns         | "\t\t"    | "i add before"
}

// Returns the words with single spaces between them, however they were laid out.
pub fn squeezed(text: Str) -> Text { text.words().list().join(" ") }

pub type Area = tree | situations | turns | below_panes

// Returns an area's lines, squeezed, without borders, scroll bars or blank lines.
pub fn lines_in(area: Area, screen: Str) -> List<Text> {
  var found = List<Text>(), at_right = Area.situations
  for line in screen.lines() {
    if line.contains("╭ Turns") { at_right = :turns }
    cells = line.replace("┃", "").split_text("│").map(cell => squeezed(cell))

    // A line across both panes is: a border, the tree, two borders, the other pane and a border.
    if area is :tree and cells.size > 2 { found.push(cells[1]) }
    if area == at_right and cells.size > 4 { found.push(cells[3]) }
    if area is :below_panes {
      if line.starts_with("╰") { found.clear() } else { found.push(squeezed(line)) }
    }
  }

  found.filter(line => not line.is_empty())
}

// The same on one line, for sentences that may have been wrapped.
pub fn words_in(area: Area, screen: Str) -> Text { lines_in(area, screen).join(" ") }

// Returns the first line of an area that has this text.
pub fn line_with(text: Str, area: Area, screen: Str) -> Text {
  lines_in(area, screen).first_where(line => line.contains(text)) else panic("no line has {text}")
}
