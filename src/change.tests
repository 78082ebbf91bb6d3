import ./document { Document }
import ./node
import ./run

// Describes what an edit of the example's tree changes in each situation.
fn changes_by(rearrange: fn(edit Tree)) -> List<Text> {
  example = Document.example()
  var edited = copy example.tree
  rearrange(edit edited)
  example.situations.map(situation => {
    (old_run, new_run) = (run.run(example.tree, situation), run.run(edited, situation))
    change = first(example.tree, old_run.records, edited, new_run.records) else return ""
    "{change.turn}: {change.before.describe()} / {change.after.describe()}. "
      + change.fork.explain(edited)
  })
}

const escape = 5
const sweep = 10

test "raising the escape changes only the fire that breaks out while serving" {
  expect changes_by(edited => _ = edited.move(escape, :up)) == [
    "",
    "",
    "2: continue serve / start flee, canceling serve. At 'shopkeeper': 'escape' has a higher priority.",
    "",
  ]
}

test "rows that only change places change no decision" {
  expect changes_by(edited => _ = edited.add_after(2, node.parse("sequence empty")))
    == ["", "", "", ""]
}

test "a change of length shows on the turn where it matters" {
  expect changes_by(edited => edited.reword(sweep, node.parse("do sweep")))[0]
    == "1: continue sweep / start sweep. At 'shopkeeper': it chose 'do sweep'."
}

test "another action of the same name is another decision" {
  expect changes_by(edited => _ = edited.add_after(escape, node.parse("do sweep for 2")))[0]
    == "0: start sweep / start sweep. At 'shopkeeper': 'do sweep for 2' has a higher priority."
}

test "an action that's gone is a change" {
  expect changes_by(edited => edited.remove(sweep))[0]
    == "0: start sweep / do nothing. At 'shopkeeper': it found nothing to do."
  expect changes_by(edited => edited.reword(sweep, node.parse("if dusty")))[0]
    == "0: start sweep / do nothing. At 'shopkeeper': it found nothing to do."
}
