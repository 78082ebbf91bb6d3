#!/usr/bin/env python3
"""Puts slips that would lose a teammate's work into copies of the program, one at a time, and
checks that the proofs fail. Claims that are each true can leave a gap, which no proof would show."""
import pathlib
import shutil
import subprocess
import sys
import tempfile

PROJECT = pathlib.Path(__file__).resolve().parent.parent

# What `stet prove` exits with if the code compiles, but a claim isn't proved.
NOT_PROVED = 3


def overruling(edit):
    """Tells the write of this edit that a conflict has been answered with S."""
    when = f"@revision == {edit} and not app.bench.history.is_behind_file()"
    told = f"if {when} {{ Conflict.changed_elsewhere }} else {{ overruled }}"
    return "storage", "@write(text, overruled,", f"@write(text, {told},"


# Each has a module, some code that's in it once, and what to put in that code's place.
SLIPS = {
    "the 500th edit overrules a conflict": overruling(500),
    "the 5,000th edit overrules a conflict": overruling(5000),
}


def prove(slip=None):
    with tempfile.TemporaryDirectory() as name:
        folder = pathlib.Path(name)
        shutil.copy(PROJECT / "package.stet", folder)
        for part in ["src", "proofs"]:
            shutil.copytree(PROJECT / part, folder / part)

        if slip:
            module, right, wrong = slip
            file = folder / "src" / f"{module}.stet"
            code = file.read_text()
            assert code.count(right) == 1, f"{module}.stet has changed, so reword the slip at {right}"
            file.write_text(code.replace(right, wrong))

        return subprocess.run(
            ["stet", "prove"], cwd=folder, text=True, stdout=subprocess.PIPE, stderr=subprocess.STDOUT
        )


unchanged = prove()
assert unchanged.returncode == 0, unchanged.stdout

missed = 0
for title, slip in SLIPS.items():
    result = prove(slip)
    if result.returncode == NOT_PROVED:
        print(f"caught: {title}", flush=True)
    else:
        print(f"MISSED: {title} ({result.stdout.splitlines()[-1]})", flush=True)
        missed += 1

sys.exit(1 if missed else 0)
