# Notes

## Open questions
- While the screen says that the file was changed elsewhere, or that I undid a reload, should `S`
  also overwrite a further change that came after that report? For now it does, since the screen
  says "S overwrites it". It could report the conflict again instead, and wait for another `S`.

## What must always hold
1. A character never has two actions running.
2. An interrupted action is canceled exactly once, and nothing else is ever canceled.
3. A reactive branch rechecks its higher priorities every turn.
4. A failed situation names the first turn that departed from what I expected, and the branch where
   it did.
5. After a change to the tree, I'm shown the first decision that it changed.
6. Rearranging the tree never loses or duplicates a node.
7. My work isn't lost: what's saved reads back the same, and a save doesn't overwrite what someone
   else wrote. The limit is that the program saves only to the file that it opened, so closing the
   terminal while the screen says "not saved" loses those edits if the last try at saving fails.
8. A reactive sequence never carries on past a step on the strength of an action that didn't finish.
9. While the facts stay the same, a step that has started, or started over, doesn't start over on a
   recheck, whatever is blocked. An effect that changes a fact is a change, even if a cue takes it
   straight back.
10. Whatever I reload, undo, redo or edit, only `S` writes a version from before a reload over the
    changes that the reload brought in.
11. The screen says "saved" only when the document on it is the one that was last read from the file
    or written to it.
12. A fact changes only by a cue, or by an effect of an action that has just finished. Every finish
    has all of its effects, on that turn alone.
13. A recheck never counts an action whose effect a cue has undone since it last finished.
14. Effects and expected facts change nothing for a file that has none.
15. After a rename to another name, no fact has the old one.
16. Renaming a fact to a name that no fact has changes no decision, and each situation passes, or
    fails on the same turn at the same branch, as before.
17. Only `S`, during a conflict that the screen has reported, overwrites a change that I haven't
    reloaded, or makes a file again that has gone.
18. A situation has the warning exactly when it has an unknown name or no turns. A warning never
    changes whether it passes.

## Other rules
Running:
- A character does one thing a turn. Conditions take no time, and the first action that the tree
  reaches takes the turn.
- When an action finishes, its sequence goes on to the next step on the next turn. When the root
  succeeds or fails, the tree starts over on the next turn, so a turn can pass with no action.
- An interrupted action loses its progress, and so does its sequence.
- A running action that's blocked fails, and isn't canceled. Its branch goes on in the same turn.
  But if it's outranked or otherwise interrupted on that very turn, it's never tried, and so it's
  canceled, which counts as an interruption.
- When reactive sequences are nested, an action that an inner one no longer counts, because its step
  started over or a recheck skipped it, isn't done for the outer one either.
- An action that's still running when a situation ends isn't canceled.
- An empty selector fails, and an empty sequence succeeds.
- If a turn sets and clears the same fact, the later one wins.

Effects:
- A cue undoes every effect that gives the fact's old value, even that of an action which wasn't the
  last to set it, or which found it already so. One undone effect is enough for an action to stop
  counting as done, and putting the fact back doesn't make it count again.
- Undoing an effect interrupts nothing by itself, and leaves the action's other effects in place. It
  only shows when a reactive sequence next rechecks that action, so a step that's under way is
  finished first.
- "With all its actions done" supposes no effects. So if a step is a sequence of `do draw +armed`
  and `if armed`, clearing armed fails its reactive sequence, and the step doesn't start over.
- An effect can make a condition in an earlier step fail its recheck. So two steps that keep
  reversing each other's facts can take turns forever, with no cue.

Findings:
- The screen opens at the first failing situation in the list, with its turn and its branch selected.
- Another situation opens at the turn where it departed, or else where the last edit changed it.
- An expectation is met by any action of that name, whether it starts or continues.
- The branch that's named is where the turn left the way to the expected action. If several actions
  have that name, it's the deepest such branch, and the first of those. If none has, or nothing was
  expected, it's the branch that chose the turn's action, or else the root.
- For a wrong fact, I'm told its value and what last set or cleared it, even to the value that it
  already had. The branch that's named is that action's parent. For a cue or nothing, it's the
  branch that chose the failing turn's action, or else the root.
- Every turn with a wrong action or a wrong fact is marked, though only the first is explained.
- A reactive sequence that fails a recheck at the expected action's step, or before it, blames the
  step that failed. It's only "already past" a step that it went on beyond on that turn.
- A decision is which node acts, under what name, whether it starts or continues, and what's
  canceled. So another action of the same name is another decision, and effects are no part of one.
- An edit of the tree, or an undo or a redo of one, is compared with the version just before it. The
  screen goes to the first situation in the list that changed. An edit of a situation or a reload
  isn't compared.
- The text below the panes takes at most two fifths of the screen, or four rows on a very short
  one. The list of facts is the first thing that's cut short, and then a turn's unknown names.
- An expected action that the tree doesn't have gets no warning, since it fails its situation.
- At 80 columns or more, a branch's row always shows whether it's reactive. Its title is cut to as
  few as four columns before the word gives way to `↻`.
- In the table of turns, effects and expected facts that don't fit go on further lines, as do the
  effects of a turn with a cancel. The Expected column is wider in a situation that expects facts.
- A row is unvisited if no turn of any situation reaches it. A recheck tries no action, so it doesn't
  mark one in the margin or count as visiting it.
- When a step starts over, the margin, the unvisited rows and the branch that's named go by its new
  try, and not by the recheck that it failed.

Renaming a fact:
- A rename that changes the tree is compared like any edit of the tree (rule 5), even if it changes
  situations too. So if making two facts one changes a decision, the screen goes to that turn. A
  rename that changes only situations isn't compared.
- It's refused if one list of effects or of expected facts has both names, even if the signs agree.
- A turn's cues may have both names. Both cues stay, and the later one wins.
- A fact that the document doesn't have is refused, even if the new name is the same.

The file:
- A fact or an action is named by one word, which is case-sensitive, isn't `not`, and has no `(` or
  `=>` in it.
- The first word after `do` or `=>` is the action, even if it begins with `+` or `-`.
- Effects and expected facts are saved in the order that I wrote them, so reordering them is an
  edit. A fact named twice in one such list is a mistake, even with the same sign.
- It has no comments. A save rewrites its spacing, and writes `=> (any)` on a turn with no `=>`.
- A new file isn't made until the first edit, or `s`. An empty file opens as a blank tree.
- A file that has gone is noticed by the next save, so quitting with all saved prints nothing.
  If its folder has gone too, `S` fails until the folder is back.
- A new file counts as having existed once I'm told that someone else has made it.
- If the file is gone and I've also undone a reload, I'm told that it's gone. If it comes back, the
  undone reload is still a conflict.
- If the screen says that the file is gone, and a different one has taken its place, `S` reports
  that it was changed elsewhere. It takes another `S` to overwrite it.
- A file that was changed elsewhere to just what's being saved isn't a conflict. But the conflict
  of an undone reload lasts even if the file and the screen come to match, or the file is removed.
- A reload can be undone, like an edit, and leaves nothing to redo. Edits made after it, and undos
  of those, are saved at once.
- Undoing a reload that left the document on the screen as it was starts no conflict. Spacing in the
  file doesn't count as a change. If that reload ended the conflict of an undone one, undoing
  further, to a version that differs, is a conflict again, since it could take out what the first
  brought in.
- That holds even if someone has put my version back in the file: after `R`, undoing an earlier edit
  of mine takes `S`.
- After `S`, redoing the reload is saved at once, and undoing it again takes `S` again.
- An `S` that can't write the file doesn't end a conflict, and the screen says to press `S` again. If
  an edit or `s` then can't even read the file, that error is shown instead, and `S` is just `s`.
- A file with a mistake isn't opened, and its first bad line is named.
- The exit code is 1 if the file can't be read or the edits can't be saved, and 130 after Ctrl-C.
  Failing situations don't affect it.
