# Notes

## Open questions
None.

## What must always hold
1. A character never has two actions running.
2. An interrupted action is canceled exactly once, and nothing else is ever canceled.
3. A reactive branch rechecks its higher priorities every turn.
4. A recheck never counts an action that didn't finish, or one whose effect a cue has reversed since
   it last finished. So a reactive sequence never carries on past a step on the strength of one.
5. While the facts stay the same, a step that has started, or started over, doesn't start over on a
   recheck, whatever is blocked. An effect that changes a fact is a change, even if a cue takes it
   straight back.
6. A fact changes only by a cue, or by an effect of an action that has just finished. Every finish
   has all of its effects, on that turn alone.
7. A failed situation names the first turn that departed from what I expected, and the branch where
   it did.
8. A situation has the warning exactly when it has an unknown name or no turns. A warning never
   changes whether it passes.
9. After a change to the tree, I'm shown the first decision that it changed.
10. Rearranging the tree never loses or duplicates a node.
11. After a rename to another name, no fact has the old one. If no fact had the new one, no decision
    changes, and each situation passes, or fails on the same turn at the same branch, as before.
12. My work isn't lost. What's saved reads back the same, and the screen says "saved" only when the
    document on it is the one that was last read from the file or written to it. The limit is that
    the program saves only to the file that it opened, so closing the terminal while the screen says
    "not saved" loses those edits if the last try at saving fails.
13. Nor is anyone else's work lost. Whatever I reload, undo, redo or edit, only `S`, during a
    conflict that the screen has reported, overwrites a change that I haven't reloaded, writes a
    version from before a reload over what the reload brought in, or makes a file again that has
    gone.

## Other rules
Running:
- When an action finishes, its sequence goes on to the next step on the next turn. When the root
  succeeds or fails, the tree starts over on the next turn, so a turn can pass with no action.
- An interrupted action loses its progress, and so does its sequence.
- A running action that's blocked fails, and its branch goes on in the same turn. But if it's
  interrupted on that very turn, it's never tried, and so it's canceled.
- When reactive sequences are nested, an action that an inner one no longer counts, because its step
  started over or a recheck skipped it, isn't done for the outer one either.
- An action that's still running when a situation ends isn't canceled.
- An empty selector fails, and an empty sequence succeeds.
- If a turn sets and clears the same fact, the later one wins.

Effects:
- A cue reverses the effect even of an action which wasn't the last to set the fact, or which found
  it already so. Putting the fact back doesn't make the action count as done again.
- Reversing an effect interrupts nothing by itself, and leaves the action's other effects in place.
  It only shows when a reactive sequence next rechecks that action, so a step that's under way is
  finished first.
- "With all its actions done" supposes no effects. So if a step is a sequence of `do draw +armed`
  and `if armed`, clearing armed fails its reactive sequence, and the step doesn't start over.
- An effect can make a condition in an earlier step fail its recheck. So two steps that keep
  changing each other's facts can take turns forever, with no cue.

Findings:
- The screen opens at the first failing situation in the list, with its turn and its branch
  selected.
- Another situation opens at the turn where it departed, or else where the last edit changed it.
- An expectation is met by any action of that name, whether it starts or continues. If several have
  that name, and the ways to them are left at branches that are as deep, the first is named.
- A cue or an effect counts as the last to set or clear a fact even if the fact already had that
  value.
- Every turn with a wrong action or a wrong fact is marked, though only the first is explained.
- A reactive sequence that fails a recheck at the expected action's step, or before it, blames the
  step that failed. It's only "already past" a step that it went on beyond on that turn.
- A recheck tries no action, so it doesn't mark one in the margin or count as visiting it.
- When a step starts over, the margin, the unvisited rows and the branch that's named go by its new
  try, and not by the recheck that it failed.
- An expected action that the tree doesn't have gets no warning, since it fails its situation.

The screen:
- The text below the panes takes at most two fifths of the screen, or four rows on a very short
  one. The list of facts is the first thing that's cut short, and then a turn's unknown names.
- At 80 columns or more, a branch's row always shows whether it's reactive. Its title is cut to as
  few as four columns before the word gives way to `↻`.
- In the table of turns, effects and expected facts that don't fit go on further lines, as do the
  effects of a turn with a cancel. The Expected column is wider in a situation that expects facts.

Renaming a fact:
- A rename that changes the tree is compared even if it changes situations too. So if making two
  facts one changes a decision, the screen goes to that turn.
- Both names in one list of effects or of expected facts are refused even if their signs agree. A
  turn's cues may have both names, and both cues stay.
- A fact that the document doesn't have is refused, even if the new name is the same.

The file:
- A fact or an action is named by one word, which is case-sensitive, isn't `not`, and has no `(` or
  `=>` in it.
- The first word after `do` or `=>` is the action, even if it begins with `+` or `-`.
- Effects and expected facts are saved in the order that I wrote them, so reordering them is an
  edit.
- It has no comments. A save rewrites its spacing, and writes `=> (any)` on a turn with no `=>`.
- A file with a mistake isn't opened, and its first bad line is named. An empty file opens as a
  blank tree.
- The exit code is 1 if the file can't be read or the edits can't be saved, and 130 after Ctrl-C.
  Failing situations don't affect it.

Saving:
- A new file isn't made until the first edit, or `s`. It counts as having existed once I'm told that
  someone else has made it, even if a save then fails with an error.
- A file that has gone is noticed by the next save, so quitting with all saved prints nothing.
  If its folder has gone too, `S` fails until the folder is back.
- If the file is gone and I've also undone a reload, I'm told that it's gone. If it comes back, the
  undone reload is still a conflict. If it's back unchanged, one `S` overwrites it, though the
  screen has only said that it's gone.
- While the screen reports a change made elsewhere, or an undone reload, `S` also overwrites a
  change that came after that report.
- If the screen says that the file is gone, and a different one has taken its place, `S` reports
  that it was changed elsewhere. It takes another `S` to overwrite it.
- An `S` that can't write the file doesn't end a conflict, and the screen says to press `S` again.
  If an edit or `s` then can't even read the file, that error is shown instead, and `S` is just `s`.
- A file that was changed elsewhere to just what's being saved isn't a conflict. But the conflict
  of an undone reload lasts even if the file and the screen come to match, or the file is removed.
- A reload can be undone, like an edit, and leaves nothing to redo. Edits made after it, and undos
  of those, are saved at once. After `S`, redoing the reload is saved at once, and undoing it again
  takes `S` again.
- Undoing a reload that left the document on the screen as it was starts no conflict. Spacing in the
  file doesn't count as a change. If that reload ended the conflict of an undone one, undoing
  further, to a version that differs, is a conflict again, since it could take out what the first
  brought in. That holds even if someone has put my version back in the file.
