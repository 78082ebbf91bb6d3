// What the real main does when its file is changed, reloaded or taken away.
import tasks
import server/scenarios { HostProcess, main_host, read_file, remove_file, write_file }
import ./fixtures { disarmed_file }
import ./main {
  check_after, has_printed, launch, lower_fight, lowered, patrol_first, press, screen, with_files,
  with_guard_open,
}

const not_reactive = disarmed_file.replace("reactive selector", "selector")
const with_theirs = "{disarmed_file}\nsituation Theirs\n  => patrol\n"
const with_later = "{with_theirs}\nsituation Later\n  => patrol\n"
const moved_theirs = lowered(with_theirs)

const changed_elsewhere = "Not saved: the file was changed elsewhere"
const undone_reload = "Not saved: you undid a reload of the file. R reloads it, S overwrites it."
const file_is_gone = "Not saved: the file is gone. S makes it again."

// A change made elsewhere

test "a file that was changed elsewhere is only replaced when the user says so" with scenarios {
  with_guard_open(process => {
    write_file("guard.tree", "selector sentry")
    press(process, "{lower_fight}s", "Not saved: the file was changed elsewhere")
    expect read_file("guard.tree") == "selector sentry"
    press(process, "S", "  saved")
    expect read_file("guard.tree") == patrol_first
  })
}

test "S reports a change that I haven't been told of, and leaves it alone" with scenarios {
  (key, says, file) = each(("R", "✓ Theirs", with_theirs), ("S", "  saved", disarmed_file))
  with_guard_open(process => {
    write_file("guard.tree", with_theirs)
    check_after(process, "S", file: with_theirs, says: changed_elsewhere, shown: disarmed_file)
    check_after(process, key, file, says)
    expect screen(process).contains("✓ Disarmed")
  })
}

test "one S ends a conflict that was reported, and not the next one" with scenarios {
  with_guard_open(process => {
    write_file("guard.tree", with_theirs)
    check_after(process, "r", file: with_theirs, says: changed_elsewhere, shown: not_reactive)
    check_after(process, "S", file: not_reactive)
    write_file("guard.tree", with_theirs)
    check_after(process, "S", file: with_theirs, says: changed_elsewhere, shown: not_reactive)
    check_after(process, "RuS", file: not_reactive)
  })
}

test "S also overwrites a change that came after the report" with scenarios {
  (keys, file) = each(("r", not_reactive), ("Ru", disarmed_file))
  with_guard_open(process => {
    write_file("guard.tree", with_theirs)
    check_after(process, keys, file: with_theirs, says: "S overwrites it", shown: file)
    write_file("guard.tree", with_later)
    check_after(process, "S", file)
  })
}

test "of two editors that save at once, one wins, and the other prints its work" with scenarios {
  with_files(() => {
    editors = [(launch("guard.tree"), "do eat"), (launch("guard.tree"), "do sing")]
    for (process, line) in editors { process.type_text("a{line}\rq") }
    codes = editors.map(((process, _)) => process.wait_for_exit(10s))
    expect codes == [0, 1] or codes == [1, 0]
    for at, (process, line) in editors {
      edited = disarmed_file.replace("do patrol\n", "do patrol\n  {line}\n")
      expect (read_file("guard.tree") == edited) == (codes[at] == 0)
      expect has_printed(process, edited) == (codes[at] == 1)
    }
  })
}

// An undone reload

test "undoing a reload is a conflict, which lasts through edits, s and quitting" with scenarios {
  with_guard_open(process => {
    write_file("guard.tree", with_theirs)
    check_after(
      process,
      "{lower_fight}Ru",
      file: with_theirs,
      says: undone_reload,
      shown: patrol_first,
    )
    check_after(process, "K", file: with_theirs, says: undone_reload, shown: disarmed_file)
    check_after(process, "s", file: with_theirs, says: undone_reload, shown: disarmed_file)
    process.type_text("q")
    expect process.wait_for_exit(5s) == 1 and read_file("guard.tree") == with_theirs
    expect has_printed(process, disarmed_file)
  })
}

test "S ends the conflict of an undone reload" with scenarios {
  with_guard_open(process => {
    write_file("guard.tree", with_theirs)
    check_after(process, "Ru", file: with_theirs, says: undone_reload, shown: disarmed_file)
    check_after(process, "S", file: disarmed_file)
    check_after(process, lower_fight, file: patrol_first)
  })
}

test "redoing the reload ends the conflict" with scenarios {
  with_guard_open(process => {
    write_file("guard.tree", with_theirs)
    check_after(process, "RuU", file: with_theirs)
    check_after(process, lower_fight, file: moved_theirs)
  })
}

test "an edit after a reload is undone as usual" with scenarios {
  with_guard_open(process => {
    write_file("guard.tree", with_theirs)
    check_after(process, "R{lower_fight}u", file: with_theirs)
    check_after(process, "u", file: with_theirs, says: undone_reload, shown: disarmed_file)
  })
}

test "a second reload of the same file doesn't let an undo overwrite it" with scenarios {
  keys = each("RuRu", "RRuu")
  with_guard_open(process => {
    write_file("guard.tree", with_theirs)
    check_after(process, keys, file: with_theirs, says: undone_reload, shown: disarmed_file)
  })
}

test "the conflict lasts until every reload is redone" with scenarios {
  with_guard_open(process => {
    write_file("guard.tree", with_theirs)
    check_after(process, "R", file: with_theirs)
    write_file("guard.tree", with_later)
    check_after(process, "R", file: with_later)
    for (key, shown) in [("u", with_theirs), ("u", disarmed_file), ("U", with_theirs)] {
      check_after(process, key, file: with_later, says: undone_reload, shown)
    }

    check_after(process, "U", file: with_later)
  })
}

test "after S, a redone reload is saved, and undoing it takes S again" with scenarios {
  with_guard_open(process => {
    write_file("guard.tree", with_theirs)
    check_after(process, "RuSU", file: with_theirs)
    check_after(process, "u", file: with_theirs, says: undone_reload, shown: disarmed_file)
  })
}

test "undoing a reload that changed nothing isn't a conflict" with scenarios {
  with_guard_open(process => {
    write_file("guard.tree", disarmed_file)
    check_after(process, "{lower_fight}Ru", file: patrol_first)
    check_after(process, "u", file: disarmed_file)
  })
}

test "closing the terminal doesn't save over an undone reload" with scenarios {
  with_guard_open(process => {
    write_file("guard.tree", with_theirs)
    check_after(process, "Ru", file: with_theirs, says: undone_reload, shown: disarmed_file)
    process.signal(:hup)
    _ = process.wait_for_exit(10s)
    expect read_file("guard.tree") == with_theirs
  })
}

// A file that has gone

fn move_file(from: Str, to: Str) {
  write_file(to, read_file(from) else panic("there's a file to move"))
  remove_file(from)
}

test "a file that's moved or removed isn't made again by an edit, s or quitting" with scenarios {
  is_moved = each(true, false)
  with_guard_open(process => {
    if is_moved { move_file("guard.tree", "new.tree") } else { remove_file("guard.tree") }
    for key in ["r", "s"] {
      check_after(process, key, file: none, says: file_is_gone, shown: not_reactive)
    }

    process.type_text("q")
    expect process.wait_for_exit(5s) == 1 and read_file("guard.tree") is none
    expect has_printed(process, not_reactive)
    expect not is_moved or read_file("new.tree") == disarmed_file
  })
}

test "quitting with all saved prints nothing, and doesn't make the file again" with scenarios {
  with_guard_open(process => {
    remove_file("guard.tree")
    process.type_text("q")
    expect process.wait_for_exit(5s) == 0 and read_file("guard.tree") is none
    expect not has_printed(process, "selector guard") and not has_printed(process, "bench:")
  })
}

test "S makes a file again, once I've been told that it's gone" with scenarios {
  (key, file) = each(("r", not_reactive), ("S", disarmed_file))
  with_guard_open(process => {
    move_file("guard.tree", "new.tree")
    check_after(process, key, file: none, says: file_is_gone, shown: file)
    check_after(process, "S", file)
  })
}

test "if the file comes back as it was, the next edit or s is saved" with scenarios {
  (key, file) = each(("s", not_reactive), ("t", not_reactive.replace("selector g", "sequence g")))
  with_guard_open(process => {
    move_file("guard.tree", "new.tree")
    check_after(process, "r", file: none, says: file_is_gone, shown: not_reactive)
    move_file("new.tree", "guard.tree")
    check_after(process, key, file)
  })
}

test "an undone reload is still a conflict when the file comes back" with scenarios {
  with_guard_open(process => {
    write_file("guard.tree", with_theirs)
    check_after(process, "R", file: with_theirs)
    move_file("guard.tree", "new.tree")
    check_after(process, "u", file: none, says: file_is_gone, shown: disarmed_file)
    move_file("new.tree", "guard.tree")
    check_after(process, "s", file: with_theirs, says: undone_reload, shown: disarmed_file)
  })
}

test "one S overwrites a file that went during an undone reload, and came back unchanged"
    with scenarios {
  with_guard_open(process => {
    write_file("guard.tree", with_theirs)
    check_after(process, "R", file: with_theirs)
    move_file("guard.tree", "new.tree")
    check_after(process, "u", file: none, says: file_is_gone, shown: disarmed_file)
    move_file("new.tree", "guard.tree")
    check_after(process, "S", file: disarmed_file)
  })
}

test "being told that the file is gone doesn't let S overwrite another in its place"
    with scenarios {
  with_guard_open(process => {
    remove_file("guard.tree")
    check_after(process, "r", file: none, says: file_is_gone, shown: not_reactive)
    write_file("guard.tree", with_theirs)
    check_after(process, "S", file: with_theirs, says: changed_elsewhere, shown: not_reactive)
    check_after(process, "S", file: not_reactive)
  })
}

// A full disk

fn set_free_bytes(count: Size) { main_host().edit_disk(disk => disk.free_bytes = count) }

test "an S that can't write the file keeps the conflict, and names S to try again" with scenarios {
  (keys, file) = each(("r", not_reactive), ("Ru", disarmed_file))
  with_guard_open(process => {
    write_file("guard.tree", with_theirs)
    check_after(process, keys, file: with_theirs, says: "S overwrites it", shown: file)
    set_free_bytes(0)
    check_after(process, "S", file: with_theirs, says: "Press S to try again", shown: file)
    set_free_bytes(1 << 20)
    check_after(process, "S", file)
  })
}

test "a save that only failed is no conflict for S to overwrite" with scenarios {
  with_guard_open(process => {
    set_free_bytes(0)
    check_after(
      process,
      each("r", "rS"),
      file: disarmed_file,
      says: "Press s to try again",
      shown: not_reactive,
    )
    set_free_bytes(1 << 20)
    write_file("guard.tree", with_theirs)
    check_after(process, "S", file: with_theirs, says: changed_elsewhere, shown: not_reactive)
  })
}

// A long session

const patrol = "selector guard\n  do patrol\n"
const reactive_patrol = "reactive {patrol}"
const patrol_with_theirs = "{reactive_patrol}\nsituation Theirs\n  => patrol\n"

fn after_499_edits(scene: fn(HostProcess)) {
  with_files(() => {
    write_file("guard.tree", patrol)
    process = launch("guard.tree")
    for count in 1..=499 {
      process.type_text("r")
      _ = tasks.sleep(1s)
      expect read_file("guard.tree") == if count % 2 == 1 { reactive_patrol } else { patrol }
    }

    expect screen(process).contains("  saved")
    scene(process)
  })
}

test "after many edits, a change made elsewhere is still left alone until S" with scenarios {
  after_499_edits(process => {
    write_file("guard.tree", patrol_with_theirs)
    for key in ["r", "s"] {
      check_after(process, key, file: patrol_with_theirs, says: changed_elsewhere, shown: patrol)
    }

    check_after(process, "S", file: patrol)
  })
}

test "after many edits, another doesn't make a file again that has gone" with scenarios {
  after_499_edits(process => {
    remove_file("guard.tree")
    check_after(process, "r", file: none, says: file_is_gone, shown: patrol)
  })
}

test "after many edits, S still reports a change that I haven't been told of" with scenarios {
  after_499_edits(process => {
    write_file("guard.tree", patrol_with_theirs)
    check_after(
      process,
      "S",
      file: patrol_with_theirs,
      says: changed_elsewhere,
      shown: reactive_patrol,
    )
  })
}
