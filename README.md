# Character Behavior Tree Bench

This is a terminal editor for people who script a game's characters. You arrange a character's
priorities, and write down what it should do as things happen around it. After each edit, the
program plays all of that through again, and points to the first decision that changed.

It works with three things:
- A **behavior tree** is an outline of a character's priorities. Its leaves are *actions*, such as
  fleeing, and *conditions*, which ask whether a *fact* is true, such as that there's a fire. Its
  *branches* group them. A *selector* is a branch that tries its children until one succeeds, and a
  *sequence* performs its children, or *steps*, in order. A *reactive* branch also goes back to
  check its earlier children, so it can interrupt an action, which is then canceled.
- A **turn** is one tick of the game. The character does at most one action on it, which is the
  first that the tree reaches. An action may take several turns.
- A **situation** is a saved test of the tree. It's a list of turns, each of which says which facts
  change and which action you expect. It passes if every turn goes as you expected.

## Try it
The program is meant for a terminal of at least 80 columns by 24 rows, since a shorter one can cut
off the findings that it shows below its panes. Build it and start it from this folder:

    stet build
    tmp/main

It opens an example, in which a shopkeeper goes on serving a customer during a fire, so one of her
four situations fails. Press Down five times to select `escape`, and then a capital `K` to move that
branch up. This is the whole screen that you then see:

     shopkeeper.tree               saved  4 of 4 pass  ⊘ 3 interrupted  1 unvisited
    ╭ Tree ──────────────────────────────╮╭ Situations ────────────────────────────╮
    │▶ ? shopkeeper reactive   ◀ changed ││✓ Quiet morning                         │
    │▶   → escape                        ││✓ A sale                            ⊘ 1 │
    │✓     if fire                       ││✓ Fire while serving       Δ turn 3 ⊘ 1 │
    │▶     ? way out                     ││✓ Fire in an empty shop             ⊘ 1 │
    │▶       do flee for 2               ││                                        │
    │        do shout          unvisited │╰────────────────────────────────────────╯
    │    → customer reactive             │╭ Turns: +fire => flee ──────────────────╮
    │      if customer                   ││    Facts      Expected Did             │
    │      do greet                      ││  1 +customer  greet    greet           │
    │⊘     do serve for 3            ⊘ 1 ││  2            serve    serve           │
    │    do sweep for 2              ⊘ 2 ││ Δ3 +fire      flee     flee ⊘ serve    │
    │                                    ││  4 -customer  flee     flee            │
    │                                    ││  5 -fire      sweep    sweep           │
    │                                    ││                                        │
    │                                    ││                                        │
    ╰────────────────────────────────────╯╰────────────────────────────────────────╯
     Turn 3: serve canceled, flee started. Facts: customer, fire.
     Changed on turn 3: was continue serve; now start flee, canceling serve. At
     'shopkeeper': 'escape' has a higher priority.

     KJHL move  r reactive  t type  a add  i add inside  e edit  d delete
     Tab pane  ←→ turn  [] situation  f failure  c change  u undo  ? help  q quit

All four situations now pass, and the text below the panes gives the first decision that your move
changed. Press `q` to quit. Your edit has been saved to shopkeeper.tree in this folder, so remove
that file if you want to start the example again.

To work on a character of your own, name a file. If it doesn't exist, you start with a blank tree.

    tmp/main guard.tree

## Reading the screen
In the tree, `?` is a selector and `→` is a sequence. The left margin shows how each row fared on
the selected turn: `▶` is acting, `✓` succeeded, `✗` failed and `⊘` was canceled. At the right, `⊘ 2`
counts an action's interruptions, and "unvisited" means that no situation reaches that row.

A row that's too deep to indent any further shows its depth as a number. A long title is cut to
leave room for "reactive", and `↻` stands for that word where it doesn't fit. `⚠` is a
[warning](#warnings).

**A departure** is the first turn of a situation that isn't as you expected. For a wrong action,
you're told the deepest branch that the turn tried on the way to the expected one, and why it went
no further. If the tree has no such action, or you expected none, you're told the branch that chose
the turn's action, or else the root, which is the top branch.

**A change,** marked `Δ`, is the first turn of a situation on which your last edit made the
character decide differently. A decision is which node acts, under what name, whether it starts or
continues, and what's canceled. So another action of the same name is another decision, and
effects, which are described below, are no part of one. Each change to the tree is compared with the
version just before it, whether it comes from an edit, a rename, an undo or a redo, and the screen
goes to the first situation that changed. A reload, or an edit of situations alone, isn't compared.

## Keys
| Where | Keys |
|-|-|
| Anywhere | Tab next pane, `↑` `↓` select, `←` `→` turn, `[` `]` situation, `f` next failure, `c` next change, `n` rename a fact, `u` undo, `U` redo, `?` help, `q` quit |
| Tree | `K` `J` move up and down, `H` `L` move out of and into a branch (or Shift and an arrow), `r` reactive or not, `t` selector or sequence, `a` add after, `i` add inside, `e` edit, `d` delete |
| Situations | `a` add, `y` copy, `e` rename, `d` delete |
| Turns | `a` add after, `i` add before, `e` edit, `=` expect what it did and correct its expected facts, `d` delete |

A click or the mouse wheel selects in the pane that it's over, and gives that pane the keys.

## Saving
The tree and its situations are one document, and every edit of it is saved at once. If the file was
changed elsewhere, that's a *conflict*, and the file is left alone until you press `R` to reload it
or `S` to overwrite it. `S` overwrites only while the screen reports a conflict, and at any other
time it's the same as `s`, which tries a failed save again. If you quit with edits that can't be
saved, the document is printed instead.

If the file has been moved or removed, a save is a conflict as well, and only `S` makes it again. If
it comes back as it was, the next edit or `s` is saved.

Undoing a reload that changed the document is a conflict too: you see your earlier version, the
screen says "not saved", and the file is left alone. That lasts through edits, undos and `s`, until
you press `R` or `S`, or redo back to the version that's in the file.

**While the screen says "not saved", closing the terminal loses those edits if the last try at
saving fails.** The program saves only to the file that it opened, and that last try overwrites no
conflict.

## The file
The file has the tree, indented by two spaces a level, and then the situations, with a line for each
turn. You type the same lines in the editor.

    reactive selector guard
      sequence alarm
        if noise
        do investigate for 2
      do patrol

    situation A noise at night
      => patrol
      +noise => investigate
      -noise !investigate => patrol

| Line | Meaning |
|-|-|
| `selector TITLE` | Tries its children until one succeeds. It stays with a child that's under way. |
| `sequence TITLE` | Performs its children in order, and fails if one does. |
| `reactive selector TITLE` | Also tries its earlier children again every turn. |
| `reactive sequence TITLE` | Also rechecks its earlier steps every turn, as below. |
| `if FACT`, `if not FACT` | Succeeds or fails, and takes no time. |
| `do ACTION`, `do ACTION for N` | Takes one turn, or N, and then succeeds. |
| `do ACTION +FACT -FACT`, `do ACTION for N +FACT` | Also has these effects when it finishes. |
| `+FACT`, `-FACT` | A cue, which makes a fact true or false as this turn starts. Facts start false. |
| `!ACTION` | Blocks an action, so that it fails if it's tried on this turn. |
| `=> ACTION`, `=> (none)`, `=> (any)` | What's expected on this turn. |
| `=> ACTION +FACT -FACT`, `=> (any) +FACT` | Also expects these facts at the end of this turn. |

A reactive sequence rechecks its earlier steps in order, and tries no action as it does. An action
counts as succeeded if it has finished since its step last started, every recheck since then has
reached it, and no cue has reversed an effect of it. Any other counts as failed. The first step that
doesn't succeed decides:
- If it would fail even with all its actions done, the sequence fails.
- Otherwise it starts over on this turn, and may act or fail. The steps after it lose their
  progress, and those before it aren't repeated.

So with a step that's a selector of `if armed` and `do draw`, a guard who's disarmed stops to draw.

## Effects and expected facts
    reactive sequence fight
      selector ready
        if armed
        do draw for 2 +armed -rested
      do shoot

    situation Disarmed at once
      => draw -armed
      => draw +armed -rested
      -armed => draw -armed

An action's **effects** take place at the end of the turn on which it finishes. One that's canceled,
blocked or still running has none. They belong to that node, and not to others of the same name. The
Did column and the text below the panes show them on that turn, and that text lists the facts that
the turn was decided on. Editing them is compared like any edit of the tree, by the decisions that
it changes.

The next turn's cues come after the effects, so a cue wins. When a turn's cues, taken together,
change a fact, they reverse every effect that gives its old value, and a finished action with such
an effect stops counting as done. That's why the guard above draws again. One action's effect never
reverses another's in this way.

A turn's **expected facts** are checked at its end, after its effects, and change nothing. A
situation fails at its first turn with a wrong action or a wrong fact. If the action is right,
you're told the first wrong fact on the line, and what last set or cleared it. If the second turn
above expected `-armed`, you'd see:

    Departed on turn 2: expected -armed. At 'ready': armed is true, set by draw on turn 2.

The branch that's named is the parent of the action that last set or cleared the fact. If no action
did, it's the branch that chose the turn's action, or else the root.

`=` corrects the facts that a turn already expects, and adds none. A fact can be named only once in
a list of effects or of expected facts.

## Warnings
`⚠` marks a turn that has an unknown name, which is often a misspelling. That's a blocked action
that the tree doesn't have, or a cued or expected fact that none of its conditions or effects has.
Select the turn `!patorl => patrol -armd`, and the text below the panes says:

    ⚠ Not in the tree: action patorl, fact armd.

Its situation has the mark too, as does any situation with no turns. It's only a warning, so you can
write a situation before its branch. Nothing is refused, and it passes or fails like any other.

## Renaming a fact
Press `n` in any pane, and type the fact's name and its new name, as in `armed weapon_out`. It's
renamed in every condition, effect, cue and expected fact, as a single edit. Actions and titles with
the same word stay as they are.

To mend a misspelling, give a name that's already in use, and the two become one fact. That's
refused if one action's effects, or one turn's expected facts, have both names. You're told which,
so that you can take one of them out first.

## What's proved
The compiler proves these for every tree and situation.

When a situation runs:
- **Each turn follows the rules** for which action gets it, how each row is marked, when an action
  starts and ends, and where the next turn carries on. src/turn_spec.stet and
  src/character_spec.stet state them in full. Each situation starts afresh, and a `!` blocks an
  action on its own turn alone.
- **Actions never overlap, and none ends twice.** An action that's interrupted is canceled exactly
  once, and nothing else is. Otherwise it keeps the turn, or fails if it's blocked. A blocked action
  never gets a turn.
- **A reactive branch, at any depth, rechecks its higher priorities every turn.** With nothing under
  way, the turn goes to the first action in priority order.
- **A recheck counts an action only if it has finished** since its step last started, and since a
  cue last reversed an effect of it. A step that has started doesn't start over until a fact
  changes.
- **A fact changes only by a cue, or by an effect of an action that has just finished.** Every
  finish has all of its effects, on that turn alone. In a tree with no effects, only the cues change
  facts.

In what it finds:
- **A situation fails exactly when a turn has a wrong action or a wrong fact.** The turn, the branch
  and the fact that it names are those described above, and the reason that it gives is true.
- **After a change to the tree, it finds the first decision that changed** in each situation, with
  its branch and reason, and selects the first of those. A reload, or an edit of situations alone,
  isn't compared.
- **Each row's count of interruptions is right, and so is whether it's unvisited.**
- **A situation has the warning exactly when it has an unknown name or no turns,** and a turn
  exactly when it has an unknown name.

When you edit:
- **The results are always those of the current document.** A refused edit changes nothing, and undo
  and redo bring back the version before and the version after.
- **Moving a node never loses or duplicates one.** A tree always has one root, only branches have
  children, and no two of its nodes can be taken for each other in a comparison.
- **A rename changes every use of the fact, and nothing else.** Given two different valid names,
  it's refused exactly when there's no such fact, or a list of effects or of expected facts has
  both.
- **Renaming a fact to an unused name changes no decision.** Each situation passes, or fails on the
  same turn at the same branch, as before.

When it saves:
- **A conflict is overwritten only if you ask for that while one is reported.** If the file then
  can't be written, it's still a conflict. Any other save, including the last try on quitting,
  writes only if the file is as you last opened, reloaded or saved it, or already has the new text.
  So it overwrites no change that you haven't reloaded, and doesn't make a file again that has gone.
  This goes by what the save finds in the file, so it can't cover a change that another program
  makes in the instant before the file is replaced.
- **If you undo a reload that changed the document, that's a conflict** which no edit, further undo,
  selection or failed save can end. Undoing a reload that changed nothing doesn't start one.

## What's only tested
- The program reads and writes text correctly, both in the file and in a prompt.
- Each key does its job. For example, only `S` asks to overwrite, `n` passes on your two names and
  any refusal, and `=` expects what the turn did. The wheel gives a pane the keys.
- The right moves are allowed, and a node lands in the right place with its children. Adding,
  rewording and deleting do what they say.
- The file that you name is the one that's shown and saved to. Edits are saved at once, the right
  conflict is reported, and "saved" on the screen is true. These tests include a full disk, a power
  cut and two editors.
- The screen opens in the right place, and all that it draws is right. That includes the wording of
  findings, which unknown names are listed, the totals at the top, the count beside each situation,
  the marks on later turns that fail, and that a row shows its warning, or whether it's reactive.
- The program doesn't crash or hang, on generated trees and keys or on very large documents.
- The rules are those of an ordinary behavior tree, with effects added. They're compared with a
  textbook interpreter.
