import system { FakeDisk }
import ./app { Request }

with Fs, Disk, FileInfo, FileControl = FakeDisk.new()

const before = "selector guard\n  do nap\n"
const after = "reactive {before}"

// Opens a file, and makes an edit that hasn't been saved yet.
fn edited() -> (Storage, App) {
  io.save("guard.tree", before)
  var storage = Storage.new("guard.tree")
  var state = App.new("guard.tree", storage.load() else panic("it was just saved"))
  state.toggle_reactive()
  (storage, state)
}

test "a full disk leaves the old file, and the save is tried again at the end" {
  var (storage, state) = edited()
  Fs.free_bytes = 0
  storage.sync(edit state)
  expect state.file_state is :unsaved(_) and io.read_text("guard.tree") == before
  Fs.free_bytes = 1 << 20
  storage.finish(edit state)
  expect state.file_state is :saved and io.read_text("guard.tree") == after
}

test "a power cut leaves the old file or the new one, and the new one if it said so" {
  var (storage, state) = edited()
  Disk.power_loss_after = each(0..12)
  storage.sync(edit state)
  Disk.restart(each(0..10))
  text = io.read_text("guard.tree")
  expect text == after or (text == before and state.file_state is :unsaved(_))
}

test "a file that someone else has made meanwhile isn't overwritten" {
  var storage = Storage.new("guard.tree"), state = App.new("guard.tree", Document.blank())
  expect storage.load() is none
  io.save("guard.tree", before)
  state.toggle_reactive()
  storage.sync(edit state)
  expect state.file_state is :unsaved(_) and io.read_text("guard.tree") == before
}

test "a file that can't be read isn't taken for a missing one" {
  io.save("guard.tree", [0xff, 0xfe])
  var storage = Storage.new("guard.tree")
  expect storage.load() fails Unreadable { .. }
}

test "a reload that fails keeps the edits, and doesn't let them overwrite the file" {
  var (storage, state) = edited()
  io.save("guard.tree", "selector")
  for request in [Request.reload, :save] {
    state.request = request
    storage.sync(edit state)
  }

  expect state.bench.document.text() == after
  expect state.file_state is :unsaved(_) and io.read_text("guard.tree") == "selector"
}

test "a reload of a file that's gone keeps the edits, which can then be saved" {
  var (storage, state) = edited()
  io.remove("guard.tree")
  state.request = :reload
  storage.sync(edit state)
  expect state.notice == "Can't reload: there's no such file."
  storage.sync(edit state)
  expect state.file_state is :saved and io.read_text("guard.tree") == after
}

test "a reload ends a conflict, so that the file isn't rewritten at the end" {
  var (storage, state) = edited()
  io.save("guard.tree", "selector  sentry")
  storage.sync(edit state)
  state.request = :reload
  storage.sync(edit state)
  storage.finish(edit state)
  expect state.file_state is :saved and io.read_text("guard.tree") == "selector  sentry"
}

test "the same edit from elsewhere isn't a conflict" {
  var (storage, state) = edited()
  io.save("guard.tree", after)
  storage.sync(edit state)
  expect state.file_state is :saved
}
