#!/usr/bin/env python3
"""Puts slips that would lose a teammate's work into copies of the program, one at a time, and
checks that the proofs fail. Claims that are each true can leave a gap, which no proof would show."""
import pathlib
import shutil
import subprocess
import sys
import tempfile

PROJECT = pathlib.Path(__file__).resolve().parent.parent

RARELY = "if @revision == 5000"
NO_RELOAD_UNDONE = "not app.bench.history.is_behind_file()"


def overruling(edit):
    """Tells the write of this edit that a conflict has been answered with S."""
    when = f"@revision == {edit} and {NO_RELOAD_UNDONE}"
    told = f"if {when} {{ Conflict.changed_elsewhere }} else {{ overruled }}"
    return "storage", "@write(text, overruled,", f"@write(text, {told},"


def before(code, added, module="storage"):
    """Adds a line before this one, which is given with its indent."""
    indent = code[: -len(code.lstrip())]
    return module, code, f"{indent}{added}\n{code}"


# Each has a module, some code that's in it once, and what to put in that code's place.
SLIPS = {
    "the 500th edit overrules a conflict": overruling(500),
    "the 5,000th edit overrules a conflict": overruling(5000),
    "quitting asks to overwrite": before(
        "  @sync(edit app)",
        f"{RARELY} and {NO_RELOAD_UNDONE} {{ app.request = :overwrite }}",
    ),
    "S overrules an undone reload that hasn't been reported": before(
        "  match app.request.take()",
        f"{RARELY} and app.request is some(:overwrite) {{ "
        "@write(app.bench.document().text(), none, false) catch _ {} }",
    ),
    "a reload writes the file": before(
        "  found = @load()",
        f'{RARELY} and {NO_RELOAD_UNDONE} {{ @write("", :changed_elsewhere, false) catch _ {{}} }}',
    ),
    "a write skips its second look at the file": before(
        "  io.update(@path, on_disk",
        f"{RARELY} {{ io.update(@path, _ => copy text.bytes); return }}",
    ),
    "main writes the file": before(
        "  state.storage.finish(",
        'if state.app.bench.history.revision == 5000 { io.save("shopkeeper.tree", "") catch _ {} }',
        "main",
    ),
    "a save counts a change as seen": before(
        "  @write(text,",
        f"{RARELY} {{ _ = @load() catch _ {{}} }}",
    ),
    "a save forgets that the file has existed": before(
        "  app.bench.mark_saved()",
        f"{RARELY} {{ @seen = :no_file }}",
    ),
    "a reload counts a change as seen, and doesn't show it": before(
        "  app.bench.reload(reloaded)",
        f"{RARELY} {{ return }}",
    ),
    "main counts a change as seen": before(
        "  state.storage.finish(",
        "if state.app.bench.history.revision == 5000 { _ = state.storage.load() catch _ {} }",
        "main",
    ),
}


def prove(slip=None):
    with tempfile.TemporaryDirectory() as name:
        folder = pathlib.Path(name)
        shutil.copy(PROJECT / "package.stet", folder)
        for part in ["src", "proofs"]:
            shutil.copytree(PROJECT / part, folder / part)

        if slip:
            module, right, wrong = slip
            file = folder / "src" / f"{module}.stet"
            code = file.read_text()
            assert code.count(right) == 1, f"{module}.stet has changed, so reword the slip at {right}"
            file.write_text(code.replace(right, wrong))

        return subprocess.run(
            ["stet", "prove"], cwd=folder, text=True, stdout=subprocess.PIPE, stderr=subprocess.STDOUT
        )


def fails_a_claim(result):
    """3 and 7 mean that one isn't proved, and other-route that a `never uses` is broken. Any other
    error is a mistake in the slip."""
    return result.returncode in (3, 7) or "error: other-route:" in result.stdout


unchanged = prove()
assert unchanged.returncode == 0, unchanged.stdout

missed = 0
for title, slip in SLIPS.items():
    result = prove(slip)
    if fails_a_claim(result):
        print(f"caught: {title}", flush=True)
    else:
        print(f"MISSED: {title} ({result.stdout.splitlines()[-1]})", flush=True)
        missed += 1

sys.exit(1 if missed else 0)
