// The screen's layout, and what each key does.
import extra/term_ui as ui
import extra/tui { Key, Style }
import ./app { App, FileState }
import ./node
import ./panes { Pane }
import ./tree { Direction }
import ./wheel

// The findings keep this much room, so that the panes above seldom change size.
const findings_rows = 4

// They grow to no more than this share of the screen, so that the panes always have room.
const findings_percent = 40

const move_keys: List<(Direction, Char, Key)> = [
  (:up, 'K', :up),
  (:down, 'J', :down),
  (:outward, 'H', :left),
  (:inward, 'L', :right),
]

const help = """
  Anywhere    Tab next pane     ↑↓ select      ←→ turn      [ ] situation
              f next failure    c next change  u undo       U redo
              n rename a fact, in the tree and in every situation
  File        Each edit is saved.  s save now  R reload  S save in a conflict
  Tree        K J move up, down    H L move out, in    (or Shift-arrows)
              r reactive or not    t selector or sequence
              a add after    i add inside    e edit    d delete
  Situations  a add          y copy          e rename  d delete
  Turns       a add after    i add before    e edit    d delete
              = expect what it did, and correct its expected facts

  do draw +armed -rested   Effects: they take place when it finishes. A cue
                           that reverses one means it's no longer done.
  => draw +armed -noise    Expected facts: they're checked at the turn's
                           end, after its effects, and change nothing.

  ? tries its children until one succeeds    → performs them all in order
  On this turn:  ▶ acting    ✓ succeeded    ✗ failed    ⊘ canceled
  ⊘ 2  interrupted twice    Δ  first decision that the last edit changed
  ⚠ no turns, or a fact or blocked action that isn't in the tree
  ↻ reactive, on a row that has no room for the word
  """

// This runs again after every key, so it changes the state only inside a handler.
pub fn show(edit app: App) {
  ui.intercept_keys(_ => {
    app.notice.clear()
    false
  })

  ui.with_size((_, rows) => lay_out(edit app, rows))
  common_keys(edit app)
  if app.is_help_open { help_dialog(edit app) }
  prompt_dialog(edit app)
}

fn lay_out(edit app: App, rows: Size) {
  title_bar(app)
  ui.row(height: :fill, () => {
    ui.panel("Tree", width: :percent(48), height: :fill, () => {
      panes.tree_list(edit app.bench)
      wheel.focus_on_notch(Pane.tree.name)
      tree_keys(edit app)
    })

    ui.column(width: :fill, () => {
      ui.panel("Situations", height: :percent(45), () => {
        panes.situation_list(edit app.bench)
        wheel.focus_on_notch(Pane.situations.name)
        situation_keys(edit app)
      })

      ui.panel(panes.turns_title(app.bench), height: :fill, () => {
        panes.turn_table(edit app.bench)
        wheel.focus_on_notch(Pane.turns.name)
        turn_keys(edit app)
      })
    })
  })

  ui.row(() => {
    ui.column(width: :fixed(1), height: :fixed(findings_rows), () => {})
    most_rows = max(rows * findings_percent / 100, findings_rows)
    ui.column(width: :fill, height: :at_most(most_rows), () => panes.findings(app.bench))
  })

  footer(app)
}

fn title_bar(app: App) {
  ui.row(gap: 2, () => {
    ui.label(" {app.file_name}", style: Style { bold: true }, width: :fill)
    ui.label(file_status(app.file_state), style: Style { dim: true })
    panes.summary(app.bench)
  })

  if app.file_state is :unsaved(reason) {
    ui.text(" Not saved: {reason}.", style: Style { color: :red, bold: true })
  }
}

table file_status(state: FileState) -> Str {
  :new        => "new file"
  :saved      => "saved"
  :unsaved(_) => "not saved"
}

fn footer(app: App) {
  if not app.notice.is_empty() {
    ui.label(" {app.notice}", style: Style { color: :yellow })
  } else if Pane.all.first_where(pane => ui.has_focus(pane.name)) is some(focused) {
    hints(hints_for(focused))
  } else {
    ui.label("")
  }

  hints("Tab pane|←→ turn|[] situation|f failure|c change|u undo|? help|q quit")
}

table hints_for(pane: Pane) -> Str {
  :tree       => "KJHL move|r reactive|t type|a add|i add inside|e edit|d delete"
  :situations => "a add|y copy|e rename|d delete"
  :turns      => "a add|i add before|e edit|= expect what it did|d delete"
}

// Draws a row of keys, each followed by what it does.
fn hints(entries: Str) {
  var runs = List<tui.Run>()
  for entry in entries.split('|') {
    (key, meaning) = node.first_word(entry)
    runs.push(tui.Run { text: " {key}", style: Style { bold: true } })
    runs.push(tui.Run { text: " {meaning} ", style: Style { dim: true } })
  }

  ui.styled_text(runs, wraps: false)
}

fn help_dialog(edit app: App) {
  ui.dialog("help", "Help (Esc closes)", width: :fit, () => {
    for line in help.lines() { ui.label(" {line} ") }
    if ui.is_pressed(:escape) or is_typed('?') or is_typed('q') { app.is_help_open = false }
  })
}

fn prompt_dialog(edit app: App) {
  edit prompt = app.prompt else return
  var is_submitted = false, is_dismissed = false
  ui.dialog("prompt", prompt.question.title, width: :fixed(72), () => {
    is_submitted = ui.text_input("answer", edit prompt.answer)
    is_dismissed = ui.is_pressed(:escape)
    ui.text(prompt.problem, style: Style { color: :red })
    ui.text(prompt.question.hint, style: Style { dim: true })
    hints("Enter accept|Esc cancel")
  })

  if is_submitted { app.submit() }
  if is_dismissed { app.prompt = none }
}

fn is_edit_key() -> Bool { is_typed('e') or ui.is_pressed(:enter) }

fn is_typed(key: Char) -> Bool { ui.is_pressed(:char(key)) }

fn common_keys(edit app: App) {
  cursor = app.bench.cursor()
  if ui.is_pressed(:left) { app.bench.select_turn(cursor.turn - 1) }
  if ui.is_pressed(:right) { app.bench.select_turn(cursor.turn + 1) }
  if is_typed('[') { app.bench.select_situation(cursor.situation - 1) }
  if is_typed(']') { app.bench.select_situation(cursor.situation + 1) }
  if is_typed('f') { app.select_next(:departure) }
  if is_typed('c') { app.select_next(:change) }
  if is_typed('n') { app.ask(:fact_name) }
  if is_typed('u') { app.undo() }
  if is_typed('U') { app.redo() }
  if is_typed('s') { app.request = :save }
  if is_typed('S') { app.request = :overwrite }
  if is_typed('R') { app.request = :reload }
  if is_typed('?') { app.is_help_open = true }
  if is_typed('q') { ui.quit() }
}

fn tree_keys(edit app: App) {
  for (direction, letter, arrow) in move_keys {
    if is_typed(letter) or ui.is_pressed(arrow, mods: :shift) { app.apply(:move_node(direction)) }
  }

  if is_typed('r') { app.toggle_reactive() }
  if is_typed('t') { app.toggle_mode() }
  if is_typed('a') { app.ask(:node_after) }
  if is_typed('i') { app.ask(:node_inside) }
  if is_edit_key() { app.ask(:node_wording) }
  if is_typed('d') { app.apply(:remove_node) }
}

fn situation_keys(edit app: App) {
  if is_typed('a') { app.ask(:new_situation) }
  if is_typed('y') { app.ask(:copied_situation) }
  if is_edit_key() { app.ask(:situation_title) }
  if is_typed('d') { app.apply(:remove_situation) }
}

fn turn_keys(edit app: App) {
  if is_typed('a') { app.ask(:turn_after) }
  if is_typed('i') { app.ask(:turn_before) }
  if is_edit_key() { app.ask(:turn_wording) }
  if is_typed('=') { app.accept_turn() }
  if is_typed('d') { app.apply(:remove_turn) }
}
