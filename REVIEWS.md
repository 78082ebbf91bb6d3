# Reviews

## 2027-01-07, at f6c067d
**No bug found.** All of this was tried in the built program, on a terminal:
- 250 random documents with 120 random steps each (moves, edits, `=`, renames, undo and redo),
  against a separate model of the rules. After every step the file, the totals, the margin, the
  selection, and the turns that departed or changed all agreed. The branch that's named and the
  reason were only checked on trees made by hand.
- Odd text: CR LF, a byte-order mark, tabs, emoji and Japanese, keywords and signs as names, the
  largest number of turns, and a document that's cut short, repeated or inside another.
- Files reached by a link, or replaced, emptied, spoiled or removed while open. Two editors on one
  file. Reloading, undoing that and renaming. A failed save followed by `q`, Ctrl-C, SIGTERM or a
  closed terminal, each of which made its last try.
- Keys sent in one burst, pastes, clicks behind a prompt, `f` and `c`, screens down to 1 by 1, and
  300 edits of 900 rows with 10,000 turns.

### For the owner to decide
None of these breaks a rule, but each could hurt a user. The worst is first.

1. **A read-only file is overwritten without a word.** After `chmod 444 guard.tree`, open it and
   press `r`. The screen says "saved", and the file has the edit, with its mode still 444. Version
   control that locks files marks them this way. This was run as root, so other users weren't tried.
2. **Edits in a conflict can go without being printed.** Change the file elsewhere, press `r`, and
   close the terminal: the edit is lost, as README.md warns. It's also lost after `r`, `R`, `q`,
   which exits with 0, since by then only undo has it.
3. **A misspelling in a turn can pass unnoticed.** In TICKET.md's document, a situation with the one
   turn `!patorl => patrol -armd` passes, though it blocks nothing and checks no real fact. Only a
   misspelled expected action is pointed out. A situation with no turns counts as passing too.
4. **An action's own effect can fail its reactive sequence.** Both cases follow NOTES.md. Take a
   reactive sequence whose first step is a sequence, and whose second is `do shoot for 3`.
   - If that step is `if not armed` and `do draw +armed`, the guard draws, and on turn 2 does
     nothing, since the step fails its recheck.
   - If it's `do draw +armed` and `if armed`, the cue `-armed` on turn 3 cancels shoot, and he does
     nothing on that turn. He draws only on turn 4, when the whole tree starts over.
5. **Making two facts one can leave cues that contradict each other.** `armd armed` turns
   `+armed -armd` into `+armed -armed`, and the later one wins, as NOTES.md says. The same pair in
   effects or in expected facts is refused, which is NOTES.md's open question.
6. **A save breaks a hard link.** The other name keeps the old text. Symbolic links are followed.
7. **Undo has no limit, and memory grows with it.** The 300 edits above took it from 19 MB to
   800 MB, at about 0.12 s each.
