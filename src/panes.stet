// Draws the tree, the situations, the turns and the findings. The keys are in view.stet, and the
// findings' sentences in wording.stet.
import extra/term_ui as ui
import extra/tui { Run, Style }
import ./bench { Bench }
import ./character { TurnRecord }
import ./decide { Mark }
import ./editing
import ./node { FactValue, Node, with_facts }
import ./run
import ./tree { Tree }
import ./wording { Remark }

const plain = Style {}
const muted = Style { dim: true }
const good = Style { color: :green }
const bad = Style { color: :red, bold: true }
const changed = Style { color: :cyan, bold: true }
const warning = Style { color: :yellow }

// A pane's name is also that of its list, by which it's given the focus.
pub type Pane = tree | situations | turns

fn styled(take text: Text, style: Style = plain) -> Run { Run { text, style } }

fn line(take runs: List<Run>, width: ui.Length = :auto) {
  ui.styled_text(runs, wraps: false, width: width)
}

// The notes keep their room at the right when the rest is too long.
fn with_notes(take notes: List<Run>, rest: fn()) {
  ui.row(() => {
    rest()
    line(notes, width: :fit)
  })
}

pub fn summary(bench: Bench) {
  total = bench.results.report.runs.size
  failing = bench.results.count_of(:departure)
  unvisited = bench.results.report.coverage.count(coverage => not coverage.is_visited)
  interruptions = bench.results.report.coverage.sum(coverage => coverage.interruptions)
  runs: List<Run> = [
    styled("{total - failing} of {total} pass", if failing == 0 { good } else { bad }),
    styled("  ⊘ {interruptions} interrupted", if interruptions == 0 { muted } else { warning }),
    styled("  {unvisited} unvisited ", if unvisited == 0 { muted } else { warning }),
  ]
  line(runs, width: :fit)
}

fn selected_record(bench: Bench) -> read TurnRecord? {
  (try bench.results.report.runs.get(bench.cursor().situation)).records.get(bench.cursor().turn)
}

pub fn tree_list(edit bench: Bench) {
  rows = bench.document().tree.rows.size
  ui.with_size((columns, _) => {
    bench.select_row(
      ui.list(Pane.tree.name, rows, bench.cursor().row, at => tree_row(bench, at, columns))
    )
  })
}

// An indent takes at most a third of the pane. A row that's deeper shows its depth there instead.
fn indent_of(depth: Size, columns: Size) -> Text {
  levels = columns / 6
  if depth <= levels { "  ".repeat(depth) } else { "{depth} ".pad_start(2 * levels) }
}

fn tree_row(bench: Bench, at: Size, columns: Size) {
  with_notes(notes_on_row(bench, at), () => node_line(bench, at, columns))
}

fn node_line(bench: Bench, at: Size, columns: Size) {
  row = bench.document().tree.rows[at]
  record = selected_record(bench)
  mark = record?.marks[at] else :unvisited
  sign = if record?.row_that(:canceled) == at { styled("⊘", warning) } else { sign_of(mark) }
  style = Style { bold: mark is :acting, dim: record is not none and mark is :unvisited }
  indent = indent_of(row.depth, columns)
  (margin, text) = (styled(" {indent}", style), styled(outline_text(row.node), style))
  if row.node is :branch(branch) and branch.is_reactive {
    marked_reactive([sign, margin], text)
  } else {
    line([sign, margin, text], width: :fill)
  }
}

// A reactive branch's text is cut to as few columns as this, as in "? vil…", to fit the word.
const shortest_branch_text = 6

// The word, or else a sign, follows the text, which is cut to leave room for it.
fn marked_reactive(margin: [Run], text: Run) {
  ui.with_size(height: :fixed(1), (columns, _) => ui.row(() => {
    needed = tui.row_width(margin) + min(tui.display_width(text.text), shortest_branch_text)
    mark = if needed + " reactive".size <= columns { " reactive" } else { " ↻" }
    line(margin + [text], width: :at_most(max(columns - tui.display_width(mark), 0)))
    line([styled(mark, Style { color: :magenta })], width: :fit)
  }))
}

fn sign_of(mark: Mark) -> Run {
  match mark {
    :unvisited => styled(" ")
    :succeeded => styled("✓", good)
    :failed => styled("✗", Style { color: :red })
    :acting => styled("▶", Style { color: :green, bold: true })
  }
}

fn outline_text(node: Node) -> Text {
  :branch(branch) = node else return node.line()
  if branch.mode is :selector { "? {branch.label}" } else { "→ {branch.label}" }
}

fn notes_on_row(bench: Bench, at: Size) -> List<Run> {
  var notes = List<Run>()
  if not bench.results.report.runs.is_empty() {
    if bench.results.branch_of(:departure, bench.cursor().situation) == at {
      notes.push(styled(" ◀ departed", bad))
    }

    if bench.results.branch_of(:change, bench.cursor().situation) == at {
      notes.push(styled(if notes.is_empty() { " ◀ changed" } else { " Δ" }, changed))
    }
  }

  coverage = bench.results.report.coverage[at]
  if not coverage.is_visited { notes.push(styled(" unvisited", warning)) }
  if coverage.interruptions > 0 { notes.push(styled(" ⊘ {coverage.interruptions}", warning)) }
  notes
}

pub fn situation_list(edit bench: Bench) {
  count = bench.document().situations.size
  if count == 0 { ui.label("None yet. Press a here to add one.", style: muted) }
  selected =
    ui.list(Pane.situations.name, count, bench.cursor().situation, at => situation_item(bench, at))
  bench.select_situation(selected)
}

fn situation_item(bench: Bench, at: Size) {
  outcome = bench.results.report.runs[at]
  var notes = List<Run>()
  if bench.results.report.has_warning[at] { notes.push(styled(" ⚠", warning)) }
  if bench.results.change_in(at) is some(change) {
    notes.push(styled(" Δ turn {change.turn + 1}", changed))
  }

  interruptions = outcome.records.count(record => record.row_that(:canceled) is not none)
  if interruptions > 0 { notes.push(styled(" ⊘ {interruptions}", warning)) }
  sign = if outcome.departure is none { styled("✓ ", good) } else { styled("✗ ", bad) }
  with_notes(notes, () => line([sign, styled(bench.document().situations[at].title)], width: :fill))
  if outcome.departure is some(departure) {
    branch = bench.document().tree.rows[departure.branch()].node.title()
    ui.label("  turn {departure.turn + 1}, at '{branch}'", style: Style { color: :red })
  }
}

// The table's columns may be too narrow for the selected turn, so its title has the whole line.
pub fn turns_title(bench: Bench) -> Text {
  turn = editing.turn_at(bench.document(), bench.cursor()) catch _ { return "Turns" }
  "Turns: {turn.line()}"
}

table TurnColumn | title: Str {
  number         | ""
  cues           | "Facts"
  expected       | "Expected"
  did            | "Did"
}

// The Expected column takes more of the room if it has facts to show.
fn TurnColumn.width(self, expects_facts: Bool) -> ui.Length {
  match self {
    :number => :fit
    :cues => :weighted(5)
    :expected => :weighted(if expects_facts { 7 } else { 4 })
    :did => :weighted(7)
  }
}

pub fn turn_table(edit bench: Bench) {
  count = bench.document().situations.get(bench.cursor().situation)?.turns.size else 0
  expects_facts = bench.document().situations.get(bench.cursor().situation) is some(shown)
    and shown.turns.any(turn => not turn.expected_facts.is_empty())
  columns = TurnColumn.all.map(column => ui.TableColumn {
    title: column.title,
    width: column.width(expects_facts),
  })

  selected = ui.table_list(Pane.turns.name, columns, count, bench.cursor().turn, (at, column) => {
    turn_cell(bench, at, TurnColumn.all[column])
  })

  bench.select_turn(selected)
}

fn turn_cell(bench: Bench, at: Size, column: TurnColumn) {
  situation = bench.cursor().situation
  turn = bench.document().situations[situation].turns[at]
  match column {
    :number => number_cell(bench, situation, at)
    :cues => ui.label(turn.cues.map(cue => cue.word()).join(" "))
    :expected => action_with_facts(turn.expected.word(), turn.expected_facts)
    :did => did_cell(bench.document().tree, bench.results.report.runs[situation].records[at])
  }
}

// A turn's number has its marks on either side.
fn number_cell(bench: Bench, situation: Size, at: Size) {
  (report, shown) = (bench.results.report, bench.document().situations[situation])
  departs = report.runs[situation].departs_on(bench.document().tree, shown, at)
  is_changed = bench.results.turn_of(:change, situation) == at
  has_unknown_name = not report.vocabulary.unknown_in(shown.turns[at]).is_empty()
  line([
    if departs { styled("✗", bad) } else { styled(" ") },
    if is_changed { styled("Δ", changed) } else { styled(" ") },
    styled("{at + 1}"),
    styled(if has_unknown_name { "⚠" } else { "" }, warning),
  ])
}

// Facts that don't fit beside the action go on further lines.
fn action_with_facts(action: Str, values: [FactValue]) {
  if values.is_empty() { ui.label(action) } else { ui.text(with_facts(action, values)) }
}

// However long the action's name is, a cancel keeps a third of the room, and any effects go below.
fn did_cell(tree: Tree, record: TurnRecord) {
  (did, effects) = (run.what_happened(tree, record).word(), record.effects(tree))
  canceled = record.row_that(:canceled) else return action_with_facts(did, effects)
  ui.with_size(height: :fixed(1), (columns, _) => ui.row(gap: 1, () => {
    ui.label(did, width: :at_most(columns * 2 / 3))
    ui.label("⊘ {tree.action_at(canceled).name}", style: warning, width: :fill)
  }))

  if not effects.is_empty() { ui.text(effects.map(effect => effect.word()).join(" ")) }
}

pub fn findings(bench: Bench) {
  if wording.of_turn(bench) is some(story) {
    // A column that fills gets the room that the others leave. So a long list of facts is cut short
    // first, and then the unknown names.
    ui.column(height: :fill, () => {
      ui.column(height: :fill, () => ui.text(story))
      remark(wording.of_unknown_names(bench), warning)
    })
  }

  remark(wording.of_departure(bench), bad)
  remark(wording.of_change(bench), changed)
  if wording.of_no_change(bench) is some(sentence) { ui.text(sentence, style: muted) }
}

fn remark(take found: Remark?, style: Style) {
  Remark { heading, body } = take found else return
  ui.styled_text([styled(heading, style), styled(body)])
}
