# Character Behavior Tree Bench

A terminal editor for a game character's behavior tree. After each move it reruns your saved
situations, points to the first decision that changed, and shows interrupted actions and unvisited
branches.

    stet build
    tmp/main                # opens shopkeeper.tree, which starts as an example
    tmp/main guard.tree     # opens that file, or starts a blank one

In the example, the shopkeeper goes on serving a customer during a fire. Press Down five times to
select `escape`, and `K` to move it up:

     shopkeeper.tree               saved  4 of 4 pass  ⊘ 3 interrupted  1 unvisited
    ╭ Tree ──────────────────────────────╮╭ Situations ────────────────────────────╮
    │▶ ? shopkeeper reactive   ◀ changed ││✓ Quiet morning                         │
    │▶   → escape                        ││✓ A sale                            ⊘ 1 │
    │✓     if fire                       ││✓ Fire while serving       Δ turn 3 ⊘ 1 │
    │▶     ? way out                     ││✓ Fire in an empty shop             ⊘ 1 │
    │▶       do flee for 2               ││                                        │
    │        do shout          unvisited │╰────────────────────────────────────────╯
    │    → customer reactive             │╭ Turns: +fire => flee ──────────────────╮
    │      if customer                   ││    Facts      Expected Did             │
    │      do greet                      ││  1 +customer  greet    greet           │
    │⊘     do serve for 3            ⊘ 1 ││  2            serve    serve           │
    │    do sweep for 2              ⊘ 2 ││ Δ3 +fire      flee     flee ⊘ serve    │
    ╰────────────────────────────────────╯╰────────────────────────────────────────╯
     Turn 3: serve canceled, flee started. Facts: customer, fire.
     Changed on turn 3: was continue serve; now start flee, canceling serve. At
     'shopkeeper': 'escape' has a higher priority.

`?` is a selector and `→` a sequence. The tree's left margin shows the selected turn: `▶` acting,
`✓` succeeded, `✗` failed and `⊘` canceled. At the right, `⊘ 2` counts interruptions. A row
that's too deep to indent any further shows its depth as a number. A long title is cut to leave room
for "reactive", and `↻` stands for that word where it doesn't fit. `⚠` is a [warning](#warnings).

## Keys
| Where | Keys |
|-|-|
| Anywhere | Tab next pane, `↑` `↓` select, `←` `→` turn, `[` `]` situation, `f` next failure, `c` next change, `n` rename a fact, `u` undo, `U` redo, `?` help, `q` quit |
| Tree | `K` `J` move up and down, `H` `L` move out of and into a branch (or Shift and an arrow), `r` reactive or not, `t` selector or sequence, `a` add after, `i` add inside, `e` edit, `d` delete |
| Situations | `a` add, `y` copy, `e` rename, `d` delete |
| Turns | `a` add after, `i` add before, `e` edit, `=` expect what it did and correct its expected facts, `d` delete |

A click or the mouse wheel selects in the pane that it's over, and gives that pane the keys.

Every edit is saved at once. If the file was changed elsewhere, it's left alone until you press `R`
to reload it or `S` to overwrite it. `S` overwrites only while the screen reports such a conflict,
and at any other time it's the same as `s`, which tries a failed save again. If you quit with edits
that can't be saved, the document is printed instead.

If the file has been moved or removed, a save is a conflict as well, and only `S` makes it again. If
it comes back as it was, the next edit or `s` is saved.

Undoing a reload that changed the document is a conflict too: you see your earlier version, the
screen says "not saved", and the file is left alone. That lasts through edits, undos and `s`, until
you press `R` or `S`, or redo back to the version that's in the file.

**While the screen says "not saved", closing the terminal loses those edits if the last try at
saving fails.** The program saves only to the file that it opened, and that last try overwrites no
conflict.

## The file
It's the tree, indented by two spaces a level, and then the situations, with a line for each turn.
You type the same lines in the editor.

    reactive selector guard
      sequence alarm
        if noise
        do investigate for 2
      do patrol

    situation A noise at night
      => patrol
      +noise => investigate
      -noise !investigate => patrol

| Line | Meaning |
|-|-|
| `selector TITLE` | Tries its children until one succeeds. It stays with a child that's under way. |
| `sequence TITLE` | Performs its children in order, and fails if one does. |
| `reactive selector TITLE` | Also tries its earlier children again every turn. |
| `reactive sequence TITLE` | Also rechecks its earlier steps every turn, as below. |
| `if FACT`, `if not FACT` | Succeeds or fails, and takes no time. |
| `do ACTION`, `do ACTION for N` | Takes one turn, or N, and then succeeds. |
| `do ACTION +FACT -FACT`, `do ACTION for N +FACT` | Also has these effects when it finishes. |
| `+FACT`, `-FACT` | A cue, which makes a fact true or false as this turn starts. Facts start false. |
| `!ACTION` | Makes an action fail if it's tried on this turn. |
| `=> ACTION`, `=> (none)`, `=> (any)` | What's expected on this turn. |
| `=> ACTION +FACT -FACT`, `=> (any) +FACT` | Also expects these facts at the end of this turn. |

A reactive sequence rechecks its earlier steps in order, and tries no action as it does. An action
counts as succeeded if it has finished since its step last started, every recheck since then has
reached it, and no cue has undone an effect of it. Any other counts as failed. The first step that
doesn't succeed decides:
- If it would fail even with all its actions done, the sequence fails.
- Otherwise it starts over on this turn, and may act or fail. The steps after it lose their
  progress, and those before it aren't repeated.

So with a step that's a selector of `if armed` and `do draw`, a guard who's disarmed stops to draw.

## Effects and expected facts
    reactive sequence fight
      selector ready
        if armed
        do draw for 2 +armed -rested
      do shoot

    situation Disarmed at once
      => draw -armed
      => draw +armed -rested
      -armed => draw -armed

An action's **effects** take place at the end of the turn on which it finishes. One that's canceled,
blocked or still running has none. They belong to that node, and not to others of the same name. The
Did column and the text below the panes show them on that turn, and that text lists the facts that
the turn was decided on. Editing them is compared like any edit of the tree, by the decisions that
it changes.

The next turn's cues come after the effects, so a cue wins. When a turn's cues, taken together,
change a fact, they undo every effect that gives its old value, and a finished action with such an
effect stops counting as done. That's why the guard above draws again. One action's effect never
undoes another's in this way.

A turn's **expected facts** are checked at its end, after its effects, and change nothing. A
situation fails at its first turn with a wrong action or a wrong fact. If the action is right,
you're told the first wrong fact on the line, and what last set or cleared it. If the second turn
above expected `-armed`, you'd see:

    Departed on turn 2: expected -armed. At 'ready': armed is true, set by draw on turn 2.

`=` corrects the facts that a turn already expects, and adds none. A fact can be named only once in
a list of effects or of expected facts.

## Warnings
`⚠` marks a turn that has an unknown name, which is often a misspelling. That's a blocked action
that the tree doesn't have, or a cued or expected fact that none of its conditions or effects has.
Select the turn `!patorl => patrol -armd`, and the text below the panes says:

    ⚠ Not in the tree: action patorl, fact armd.

Its situation has the mark too, as does any situation with no turns. It's only a warning, so you can
write a situation before its branch. Nothing is refused, and it passes or fails like any other.

## Renaming a fact
Press `n` in any pane, and type the fact's name and its new name, as in `armed weapon_out`. It's
renamed in every condition, effect, cue and expected fact, as a single edit. Actions and titles with
the same word stay as they are.

To mend a misspelling, give a name that's already in use, and the two become one fact. That's
refused if one action's effects, or one turn's expected facts, have both names. You're told which,
so that you can take one of them out first.

## What's proved
These hold for every tree and situation. What's only tested is listed after them.

Running:
- **Each turn follows the rules,** which src/turn_spec.stet and src/character_spec.stet state in
  full: which action gets the turn, how each row is marked, when an action starts and ends, where
  the next turn carries on, and which finished actions still count. Each situation starts afresh.
  A turn has the facts that the last one left, changed by its own cues, and only its own `!` blocks
  an action.
- **A fact changes only by a cue, or by an effect of an action that has just finished.** Every
  finish has all of its effects, on that turn alone. In a tree with no effects, the cues alone give
  the facts, and nothing is undone.
- **A reactive branch, at any depth, rechecks its higher priorities every turn.** It never carries
  on if a selector's earlier child would now act or succeed, or a sequence's earlier step no longer
  succeeds. With nothing under way, the turn goes to the first action in priority order.
- **Actions never overlap, and none ends twice.** A running action is canceled, exactly once, when
  such a recheck interrupts it, and nothing else is ever canceled. If it isn't interrupted, it keeps
  the turn, or fails if it's blocked. A blocked action never gets a turn.
- **A recheck counts an action only if it has finished since its step last started,** and since a
  cue last undid an effect of it. Once a step has started, no recheck starts it over until a cue or
  an effect changes a fact, whatever is blocked.

Findings:
- **A situation fails exactly when a turn has a wrong action or a wrong fact,** and the first such
  turn is named.
- **For a wrong action, the branch that's named is the deepest that the turn tried on the way to the
  expected one.** If the tree has no such action, or `(none)` was expected, it's the branch that
  chose the turn's action, or else the root. The reason that's given is true of that turn.
- **If the action is right, the first wrong fact on the line is named,** with its real value and the
  cue or action that last set or cleared it. The branch is that action's parent. If no action did
  it, it's the branch that chose the turn's action, or else the root.
- **A row's interruptions are its cancels in all the situations,** and it's unvisited exactly when
  no turn marks it.
- **A situation has the warning exactly when it has an unknown name or no turns,** and a turn
  exactly when it has an unknown name. Which names are then listed is only tested.
- **A change to the tree is compared with the version just before it,** whether it comes from an
  edit, a rename, an undo or a redo. A reload, or an edit of situations alone, isn't compared.
- **The first decision that changed in each situation is found.** That's the first turn with a
  difference in which node acts, its name, whether it starts, or what's canceled. Its branch and
  reason are found as for a failure, with the old action as the one expected. The first situation
  that changed is selected, at that turn.

Editing:
- **The results are always those of the current document.** An edit that's refused leaves the
  document alone, and undo and redo bring back the version before and the version after.
- **Moving a node never loses or duplicates one.** Every edit leaves a tree with one root, in which
  only branches have children. No two nodes share the hidden id by which versions are compared.
- **If you undo a reload that changed the document, your earlier version is saved only if you ask to
  overwrite the file.** No edit, further undo, selection or failed save ends that conflict. Undoing
  a reload that changed nothing doesn't start one.
- **A save overrules a conflict only if you ask to overwrite the file while one is reported.** If it
  then can't write the file, there's still a conflict. Any other save writes only if the file
  matches the editor's record of it, or already has the new text, so it doesn't remake one that has
  gone. That this record is what was last read or saved is only tested.
- **A rename gives every use of the fact its new name, and changes nothing else.** After a rename
  to another name, no fact has the old one. Given two different valid names, it's refused exactly
  when the document has no such fact, or a list of effects or of expected facts has both.
- **Renaming a fact to a name that no fact has changes no decision.** Each situation passes, or
  fails on the same turn at the same branch, as before.

Only tested:
- Reading and writing text, both in the file and in a prompt.
- That each key does its job, such as that only `S` asks to overwrite, that `n` passes on your two
  names and any refusal, and what `=` does. That the wheel gives a pane the keys.
- Which moves are allowed, where a node lands, that its children go with it, and what adding,
  rewording and deleting do.
- The rest of saving: that edits are saved at once, which conflict is reported, and that "saved" on
  the screen is true. The tests include a full disk, a power cut and two editors.
- Where the screen opens, and all that's drawn. That includes the wording of findings, the totals at
  the top, the count beside each situation, the marks on later turns that fail, and that a row shows
  its warning, or whether it's reactive.
- That the program doesn't crash or hang, on generated trees and keys and on very large documents.
- That the rules are those of an ordinary behavior tree, with effects added. They're compared with
  a textbook interpreter.
