// The screen's layout, and what each key does.
import extra/term_ui as ui
import extra/tui { Style }
import ./app { App }
import ./panes

// The findings keep this much room, so that the panes above seldom change size.
const findings_rows = 4

// This runs again after every key, so it changes the state only inside a handler.
pub fn show(edit app: App) {
  ui.intercept_keys(_ => {
    app.notice.clear()
    false
  })

  title_bar(app)
  ui.row(height: :fill, () => {
    ui.panel("Tree", width: :percent(48), height: :fill, () => panes.tree_list(edit app.bench))
    ui.column(width: :fill, () => {
      ui.panel("Situations", height: :percent(45), () => panes.situation_list(edit app.bench))
      ui.panel("Turns", height: :fill, () => panes.turn_table(edit app.bench))
    })
  })

  ui.row(() => {
    ui.column(width: :fixed(1), height: :fixed(findings_rows), () => {})
    ui.column(width: :fill, () => panes.findings(app.bench))
  })

  footer(app)
  common_keys(edit app)
}

fn title_bar(app: App) {
  ui.row(gap: 2, () => {
    ui.label(" {app.file_name}", style: Style { bold: true }, width: :fill)
    panes.summary(app.bench)
  })
}

fn footer(app: App) {
  if not app.notice.is_empty() {
    return ui.label(" {app.notice}", style: Style { color: :yellow })
  }

  ui.label(" Tab pane  ←→ turn  [] situation  f failure  q quit", style: Style { dim: true })
}

fn is_typed(key: Char) -> Bool { ui.is_pressed(:char(key)) }

fn common_keys(edit app: App) {
  cursor = app.bench.cursor
  if ui.is_pressed(:left) { app.bench.select_turn(cursor.turn - 1) }
  if ui.is_pressed(:right) { app.bench.select_turn(cursor.turn + 1) }
  if is_typed('[') { app.bench.select_situation(cursor.situation - 1) }
  if is_typed(']') { app.bench.select_situation(cursor.situation + 1) }
  if is_typed('f') { app.select_next(:departure) }
  if is_typed('q') { ui.quit() }
}
