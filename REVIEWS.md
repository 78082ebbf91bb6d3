# Reviews

## 2027-01-07, at f6c067d
**No bug found.** All of this was tried in the built program, on a terminal:
- 250 random documents with 120 random steps each (moves, edits, `=`, renames, undo and redo),
  against a separate model of the rules. After every step the file, the totals, the margin, the
  selection, and the turns that departed or changed all agreed. The branch that's named and the
  reason were only checked on trees made by hand.
- Odd text: CR LF, a byte-order mark, tabs, emoji and Japanese, keywords and signs as names, the
  largest number of turns, and a document that's cut short, repeated or inside another.
- Files reached by a link, or replaced, emptied, spoiled or removed while open. Two editors on one
  file. Reloading, undoing that and renaming. A failed save followed by `q`, Ctrl-C, SIGTERM or a
  closed terminal, each of which made its last try.
- Keys sent in one burst, pastes, clicks behind a prompt, `f` and `c`, screens down to 1 by 1, and
  300 edits of 900 rows with 10,000 turns.

### For the owner to decide
None of these breaks a rule, but each could hurt a user. The worst is first.

1. **A read-only file is overwritten without a word.** After `chmod 444 guard.tree`, open it and
   press `r`. The screen says "saved", and the file has the edit, with its mode still 444. Version
   control that locks files marks them this way. This was run as root, so other users weren't tried.
2. **Edits in a conflict can go without being printed.** Change the file elsewhere, press `r`, and
   close the terminal: the edit is lost, as README.md warns. It's also lost after `r`, `R`, `q`,
   which exits with 0, since by then only undo has it.
3. **A misspelling in a turn can pass unnoticed.** In TICKET.md's document, a situation with the one
   turn `!patorl => patrol -armd` passes, though it blocks nothing and checks no real fact. Only a
   misspelled expected action is pointed out. A situation with no turns counts as passing too.
4. **An action's own effect can fail its reactive sequence.** Both cases follow NOTES.md. Take a
   reactive sequence whose first step is a sequence, and whose second is `do shoot for 3`.
   - If that step is `if not armed` and `do draw +armed`, the guard draws, and on turn 2 does
     nothing, since the step fails its recheck.
   - If it's `do draw +armed` and `if armed`, the cue `-armed` on turn 3 cancels shoot, and he does
     nothing on that turn. He draws only on turn 4, when the whole tree starts over.
5. **Making two facts one can leave cues that contradict each other.** `armd armed` turns
   `+armed -armd` into `+armed -armed`, and the later one wins, as NOTES.md says. The same pair in
   effects or in expected facts is refused, which is NOTES.md's open question.
6. **A save breaks a hard link.** The other name keeps the old text. Symbolic links are followed.
7. **Undo has no limit, and memory grows with it.** The 300 edits above took it from 19 MB to
   800 MB, at about 0.12 s each.

## 2027-01-07, at c1ea97b
**No bug found.** The code is the same as above, so this looked where that review didn't, again in
the built program, on a terminal:
- What's drawn. 500 random documents had up to 100 random steps each (moves, `r`, `t`, `d`, undo,
  redo, `f`, `c`, Home, End, the page keys and resizes), against a new model, on screens of 110 to
  150 columns and 22 to 45 rows. The branch that's named, the whole wording of each departure and
  change, the turn's facts, each row's count and "unvisited", and the table of turns all agreed. The
  selection stayed in sight in all three panes as they scrolled.
- Odd paths: a folder, a missing folder, a dangling link, a loop of links, `..` after a link, a
  named pipe, a name of 255 bytes, and one that isn't UTF-8. A file in UTF-16, or with a control
  code in a name. The screen piped to `cat`, and the document piped in.
- Ctrl-Z in a prompt, with the file changed and the terminal resized before the answer was accepted.
  Titles with combining, invisible or right-to-left characters, passed through a prompt unchanged.
- 50,000 situations, branches 6,000 deep, 200 nested reactive sequences that keep starting over, and
  a prompt with 20,000 effects or 100,000 words. Each opened, and took each key, in under a second.

A read-only file still hasn't been tried as a user other than root.

### For the owner to decide
These are besides the seven above. None breaks a rule, and the worst is first.

1. **`S` overwrites a change that you were never told about.** Open a file, add a situation to it
   elsewhere, and press `S` while the screen says "saved". The situation is gone, nothing says that
   there was one, and `u` has nothing to undo. `s` with Caps Lock on would do it, and the move keys
   are capitals.
2. **A long title hides whether a branch is reactive.** At 80 columns, the root `reactive selector
   village shopkeeper daily routine` shows as `? village shopkeeper daily routi…`. The word comes
   last, so it's the first to be cut, and `r` then switches something that the row doesn't show.
3. **A file that's moved while open is made again, without a word.** After `mv guard.tree new.tree`,
   press `r`. The screen says "saved", and guard.tree is back with the edit, which new.tree lacks.
4. **The wheel selects in a pane without focusing it.** With the focus on `fight` in TICKET.md's
   tree, turn the wheel over Turns, and press `d`. The branch is deleted, and not the turn that was
   just selected. `u` brings it back.
5. **A short terminal cuts the findings, and they can't be scrolled.** With titles like the one in 2,
   a move that fails a situation loses the change's branch and reason at 80 by 16. At 80 by 12, no
   situation or turn is listed either. At 80 by 24 it all fitted.
