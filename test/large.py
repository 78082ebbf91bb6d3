#!/usr/bin/env python3
"""Edits documents far larger than a real character's in the built program, $PROGRAM."""
import fcntl
import os
import pty
import resource
import select
import struct
import subprocess
import termios
import time

DOWN = b"\x1b[B"


def wait_for(keyboard, text):
    """The text has to be one word, since a space may be drawn by moving the cursor."""
    output = b""
    while text not in output:
        assert select.select([keyboard], [], [], 60)[0], f"it didn't show {text}"
        output += os.read(keyboard, 65536)


def check(name, tree, edited_tree, situations, keys, edited_situations=None):
    """Opens the document, types keys that make every situation fail, and checks what's saved."""
    with open(name, "w") as file:
        file.write(tree + situations)

    keyboard, terminal = pty.openpty()
    fcntl.ioctl(terminal, termios.TIOCSWINSZ, struct.pack("4H", 24, 100, 0, 0))
    start = time.monotonic()
    program = subprocess.Popen([os.environ["PROGRAM"], name], stdin=terminal, stdout=terminal)
    os.close(terminal)
    try:
        wait_for(keyboard, b"Facts:")
        opened = time.monotonic()
        os.write(keyboard, keys)
        wait_for(keyboard, b"Departed")
        print(f"{name}: opened in {opened - start:.2f} s, edited in {time.monotonic() - opened:.2f} s")
        os.write(keyboard, b"q")
        try:
            while os.read(keyboard, 65536):
                pass
        except OSError:
            pass  # On Linux, this is how a read says that the program has closed the terminal.

        assert program.wait() == 0
    finally:
        program.kill()

    with open(name) as file:
        assert file.read() == edited_tree + (edited_situations or situations)


def situations_of(count, turns):
    return "".join(f"\nsituation s{n}\n" + "  => sweep\n" * turns for n in range(count))


# 3,000 nodes, most of which are checked on each of 10,000 turns.
root = "reactive selector root\n"
needs = "".join(f"  sequence need {n}\n    if f{n}\n    do a{n}\n" for n in range(1000))
check(
    "wide.tree",
    f"{root}  if calm\n{needs}  do sweep\n",
    f"{root}  if not calm\n{needs}  do sweep\n",
    situations_of(200, 50),
    DOWN + b"e\x15if not calm\r",
)

# Branches nested 2,000 deep.
nest = "".join("  " * depth + f"reactive sequence level {depth}\n" for depth in range(1, 2000))
nest += "  " * 2000 + "do sweep\n"
check("deep.tree", f"{root}{nest}  do nap\n", f"{root}  do nap\n{nest}", situations_of(5, 10), DOWN + b"J")

# 1,000 steps that are rechecked on each of 10,000 turns, and one that keeps starting over.
steps = "".join(f"    selector need {n}\n      if not f{n}\n      do sweep\n" for n in range(1000))
chores = f"  reactive sequence chores\n{steps}    do sweep for 100\n"
lapses = "  => sweep\n  +f999 => sweep\n  => sweep\n  -f999 => sweep\n" * 2500
check(
    "steps.tree",
    f"{root}{chores}  do nap\n",
    f"{root}  do nap\n{chores}",
    f"\nsituation s\n{lapses}",
    DOWN + b"J",
)

# One situation of 100,000 turns.
check(
    "long.tree",
    f"{root}  do sweep\n  do nap\n",
    f"{root}  do nap\n  do sweep\n",
    situations_of(1, 100_000),
    DOWN + b"J",
)

# 1,000 steps with effects, a cue that keeps reversing one, and facts expected on all 10,000 turns.
steps = "".join(f"    do sweep +f{n} -dusty\n" for n in range(1000))
chores = f"  reactive sequence chores\n{steps}    do sweep for 100\n"
reversals = "  => sweep +f0\n" * 1000 + "  -f999 => sweep +f999\n  => sweep +f0 -dusty\n" * 4500
check(
    "effects.tree",
    f"{root}{chores}  do nap\n",
    f"{root}  do nap\n{chores}",
    f"\nsituation s\n{reversals}",
    DOWN + b"J",
)

# 20,000 facts on one line, one of which is traced back through 100,000 turns.
facts = " ".join(f"+f{n}" for n in range(20_000))
chores = f"  sequence chores\n    do sweep\n    do sweep {facts}\n    do sweep for 100000\n"
check(
    "facts.tree",
    f"{root}{chores}  do sweep\n",
    f"{root}  do sweep\n{chores}",
    situations_of(1, 100_000) + f"  => sweep {facts}\n",
    DOWN + b"J",
)

# A misspelling on 1,000 rows, on 100,000 turns and among 20,000 facts, which is renamed away.
alarm = "  sequence alarm\n    if noise\n    do look\n"
tree = f"{root}{alarm}  do sweep\n" + "  do nap -noyse\n" * 1000 + f"  do nap {facts} -noyse\n"
turns = "\nsituation s\n" + "  +noyse => sweep +noyse\n" * 100_000
check(
    "rename.tree",
    tree,
    tree.replace("noyse", "noise"),
    turns,
    b"nnoyse noise\r",
    turns.replace("noyse", "noise"),
)

# 20,000 unknown names on the selected turn, and a situation whose only one follows 100,000 turns.
check(
    "unknown.tree",
    f"{root}  do sweep\n  do nap\n",
    f"{root}  do nap\n  do sweep\n",
    f"\nsituation s\n  {facts} => sweep\n" + situations_of(1, 100_000) + "  !swep => sweep\n",
    DOWN + b"J",
)

print(f"most memory: {resource.getrusage(resource.RUSAGE_CHILDREN).ru_maxrss // 1024} MB")
