import random
import system { FakeDisk }
import ./app { Request }
import ./situation { Situation }

with Fs, Disk, FileInfo, FileControl = FakeDisk.new()

const before = "selector guard\n  do nap\n"
const after = "reactive {before}"

// Opens a file, and makes an edit that hasn't been saved yet.
fn edited() -> (Storage, App) {
  io.save("guard.tree", before)
  var storage = Storage.new("guard.tree")
  var state = App.new("guard.tree", storage.load() else panic("it was just saved"))
  state.toggle_reactive()
  (storage, state)
}

test "a full disk leaves the old file, and the save is tried again at the end" {
  var (storage, state) = edited()
  Fs.free_bytes = 0
  storage.sync(edit state)
  expect state.file_state is :unsaved(_) and io.read_text("guard.tree") == before
  Fs.free_bytes = 1 << 20
  storage.finish(edit state)
  expect state.file_state is :saved and io.read_text("guard.tree") == after
}

test "a power cut leaves the old file or the new one, and the new one if it said so" {
  var (storage, state) = edited()
  Disk.power_loss_after = each(0..12)
  storage.sync(edit state)
  Disk.restart(each(0..10))
  text = io.read_text("guard.tree")
  expect text == after or (text == before and state.file_state is :unsaved(_))
}

test "a file that someone else has made meanwhile isn't overwritten" {
  var storage = Storage.new("guard.tree"), state = App.new("guard.tree", Document.blank())
  expect storage.load() is none
  io.save("guard.tree", before)
  state.toggle_reactive()
  storage.sync(edit state)
  expect state.file_state is :unsaved(_) and io.read_text("guard.tree") == before
}

test "a file that can't be read isn't taken for a missing one" {
  io.save("guard.tree", [0xff, 0xfe])
  var storage = Storage.new("guard.tree")
  expect storage.load() fails Unreadable { .. }
}

test "a reload that fails keeps the edits, and doesn't let them overwrite the file" {
  var (storage, state) = edited()
  io.save("guard.tree", "selector")
  for request in [Request.reload, :save] {
    state.request = request
    storage.sync(edit state)
  }

  expect state.bench.document.text() == after
  expect state.file_state is :unsaved(_) and io.read_text("guard.tree") == "selector"
}

test "a reload of a file that's gone keeps the edits, which S can then save" {
  var (storage, state) = edited()
  io.remove("guard.tree")
  state.request = :reload
  storage.sync(edit state)
  expect state.notice == "Can't reload: there's no such file."
  storage.sync(edit state)
  expect state.file_state is :unsaved(_) and not io.exists("guard.tree")
  state.request = :overwrite
  storage.sync(edit state)
  expect state.file_state is :saved and io.read_text("guard.tree") == after
}

test "a file is gone if its folder is" {
  io.make_folders("village")
  io.save("village/guard.tree", before)
  var storage = Storage.new("village/guard.tree")
  var state = App.new("guard.tree", storage.load() else panic("it was just saved"))
  io.rename("village", "town")
  for (request, advice) in [(Request.save, "S makes it again"), (Request.overwrite, "Press S")] {
    state.request = request
    storage.sync(edit state)
    expect state.file_state is :unsaved(reason) and "{reason}".contains(advice)
  }
}

test "a reload ends a conflict, so that the file isn't rewritten at the end" {
  var (storage, state) = edited()
  io.save("guard.tree", "selector  sentry")
  storage.sync(edit state)
  state.request = :reload
  storage.sync(edit state)
  storage.finish(edit state)
  expect state.file_state is :saved and io.read_text("guard.tree") == "selector  sentry"
}

test "the same edit from elsewhere isn't a conflict" {
  var (storage, state) = edited()
  io.save("guard.tree", after)
  storage.sync(edit state)
  expect state.file_state is :saved
}

// An editor that has a file open, which a teammate changes too.
type Office { storage: Storage, app: App, situations_added: Int = 0 }

// With `copy_theirs`, I type in a situation that the file has and the screen doesn't.
type Act = toggle | copy_theirs | undo | redo | reload | save | overwrite

fn Office.new() -> Office {
  io.save("guard.tree", before)
  var storage = Storage.new("guard.tree")
  opened = storage.load() else panic("it was just saved")
  Office { storage, app: App { ..App.new("guard.tree", opened), file_state: :saved } }
}

fn Office.act(edit self, act: Act) {
  match act {
    :toggle => @app.toggle_reactive()
    :copy_theirs => if @only_in_file().first() is some(title) {
      @app.apply(:add_situation(Situation { title }))
    }
    :undo => @app.undo()
    :redo => @app.redo()
    :reload => @app.request = :reload
    :save => @app.request = :save
    :overwrite => @app.request = :overwrite
  }

  @storage.sync(edit @app)
}

fn Office.teammate_adds(edit self) {
  @situations_added += 1
  io.save("guard.tree", "{file_if_any() else before}\nsituation s{@situations_added}\n")
}

// Moves the file away, or back if it's away.
fn move_file() {
  if io.exists("guard.tree") {
    io.rename("guard.tree", "new.tree")
  } else {
    io.rename("new.tree", "guard.tree")
  }
}

fn Office.shown(self) -> Text { @app.bench.document.text() }

fn Office.only_in_file(self) -> List<Text> {
  shown = titles(@shown())
  titles(file()).filter(title => not shown.has(title))
}

fn file() -> Text { file_if_any() else "" }

fn file_if_any() -> Text? {
  io.read_text("guard.tree") catch io.Error { reason: :missing, .. } { return none }
}

fn titles(text: Str) -> List<Text> {
  document.parse(text).situations.map(found => "{found.title}")
}

// Reloads a teammate's situation, and undoes that.
fn with_reload_undone() -> Office {
  var office = Office.new()
  office.teammate_adds()
  for act in [Act.reload, :undo] { office.act(act) }
  office
}

test "typing in what a reload brought, and reloading, doesn't let an undo take it out" {
  var office = with_reload_undone()
  theirs = file()
  for (act, is_saved) in [
    (Act.copy_theirs, false),
    (Act.reload, true),
    (Act.undo, true),
    (Act.undo, false),
  ] {
    office.act(act)
    expect (office.app.file_state is :saved) == is_saved and file() == theirs
  }
}

test "an S that fails doesn't end the conflict of an undone reload" {
  var office = with_reload_undone()
  theirs = file()
  Fs.free_bytes = 0
  office.act(:overwrite)
  Fs.free_bytes = 1 << 20
  office.act(each(:save, :toggle))
  office.storage.finish(edit office.app)
  expect office.app.file_state is :unsaved(_) and file() == theirs
}

test "undoing what I typed and saved is no conflict, even if a teammate had typed it too" {
  var office = Office.new()
  office.teammate_adds()
  office.act(:copy_theirs)
  Fs.free_bytes = 0
  office.act(:undo)
  Fs.free_bytes = 1 << 20
  office.act(:save)
  expect office.app.file_state is :saved and file() == before
}

test "undoing a reload that only read other spacing isn't a conflict" {
  var office = Office.new()
  io.save("guard.tree", before.replace("do nap", "do   nap"))
  for act in [Act.reload, :undo] { office.act(act) }
  expect office.app.file_state is :saved
}

// Draws one of my acts, or none for something that happens outside. A conflict takes a reload and
// then an undo, so those come up most.
fn draw_act(edit rng: random.Rng) -> Act? {
  match rng.below(13) {
    0..=1 => none
    2..=3 => :reload
    4..=5 => :undo
    else => Act.all[rng.below(Act.all.size)]
  }
}

test "only S takes out of the file what a reload brought in, and 'saved' is true" (seed: u64) {
  var rng = random.new(seed), office = Office.new(), last_synced = file()
  var brought_in = Set<Text>(), typed_in = Set<Text>()
  for _ in 0..60 {
    Fs.free_bytes = 1 << 20
    act = draw_act(edit rng) else {
      office.teammate_adds()
      continue
    }

    (had, unseen) = (titles(file()), office.only_in_file())
    if rng.below(8) == 0 { Fs.free_bytes = 0 }
    office.act(act)
    match act {
      :reload => brought_in.extend(unseen)
      :copy_theirs => typed_in.extend(unseen.first_items(1))
      // What I typed and then saved with S is mine to undo.
      :overwrite => brought_in.retain(title => not typed_in.has(title))
      else => {}
    }

    lost = had.filter(title => brought_in.has(title) and not titles(file()).has(title))
    expect lost.is_empty() or act is :overwrite
    if file() == office.shown() { last_synced = file() }
    expect office.app.file_state is not :saved or office.shown() == last_synced
  }
}

// Whether the screen tells of a conflict that S would end.
fn Office.offers_s(self) -> Bool {
  @app.file_state is :unsaved(reason) and "{reason}".words().has("S")
}

test "what's only in the file is lost only to an S that the screen offered" (seed: u64) {
  var rng = random.new(seed), office = Office.new()
  var typed_in = Set<Text>(), mine = Set<Text>()
  for _ in 0..60 {
    Fs.free_bytes = 1 << 20
    act = draw_act(edit rng) else {
      office.teammate_adds()
      continue
    }

    (unseen, is_asked_for) = (office.only_in_file(), act is :overwrite and office.offers_s())
    is_full = rng.below(4) == 0
    if is_full { Fs.free_bytes = 0 }
    office.act(act)

    // What I typed in and saved is mine to undo, even if saving that takes a second try.
    if act is :copy_theirs { typed_in.extend(unseen.first_items(1)) }
    if office.app.file_state is :saved {
      mine.extend(titles(office.shown()).filter(title => typed_in.has(title)))
    }

    if not is_asked_for {
      expect unseen.all(title => titles(file()).has(title) or mine.has(title))
    } else if office.app.file_state is :saved {
      expect file() == office.shown()
    } else {
      expect is_full and office.offers_s()
    }
  }
}

test "a file that has existed is made again only by an S that the screen offered" (
  seed: u64,
  is_new: Bool,
) {
  var rng = random.new(seed), office = Office.new()
  if is_new {
    // It's made elsewhere, and all that I know of it is that my first edit met it.
    office.storage = Storage.new("guard.tree")
    office.act(:toggle)
  }

  for _ in 0..60 {
    Fs.free_bytes = 1 << 20
    act = draw_act(edit rng) else {
      if rng.below(3) == 0 { office.teammate_adds() } else { move_file() }
      continue
    }

    (was_gone, is_asked_for) = (file_if_any() is none, act is :overwrite and office.offers_s())
    is_full = rng.below(4) == 0
    if is_full { Fs.free_bytes = 0 }
    office.act(act)
    if was_gone {
      expect io.exists("guard.tree") == (is_asked_for and not is_full)
    }
  }

  was_gone = file_if_any() is none
  office.storage.finish(edit office.app)
  expect (file_if_any() is none) == was_gone
}

// The rules for saving, as README.md and NOTES.md give them, on a plain list of versions.
data Model {
  versions: List<ModelVersion>,
  at: Size = 0,
  hold: Hold? = none,
  file: Text?,
  last_synced: Text,
  is_saved: Bool = true,
  says_gone: Bool = false,
}

data ModelVersion { text: Text, is_conflict_to_undo: Bool = false }

// The conflict of an undone reload. A redo can end it, unless an edit has dropped the redos.
type Hold = until_redone_to(Size) | for_good

fn Model.add(edit self, take version: ModelVersion) {
  @versions.truncate(@at + 1)
  @versions.push(version)
  @at += 1
}

// The model doesn't make edits, so it's given the text that an edit left.
fn Model.act(edit self, act: Act, edited: Str) {
  match act {
    :toggle | :copy_theirs => {
      if edited == @versions[@at].text { return }
      @add(ModelVersion { text: edited })
      if @hold is not none { @hold = :for_good }
    }
    :undo => {
      if @at == 0 { return }
      if @versions[@at].is_conflict_to_undo and @hold is none { @hold = :until_redone_to(@at) }
      @at -= 1
    }
    :redo => {
      if @at + 1 == @versions.size { return }
      @at += 1
      if @hold is some(:until_redone_to(end)) and end == @at { @hold = none }
    }
    :reload => @reload(@file else return)
    // The model's disk never fails, so whatever isn't saved is a conflict that has been reported.
    :overwrite => if not @is_saved and not (@says_gone and @is_changed_elsewhere()) {
      (@hold, @file) = (none, @versions[@at].text)
    }
    :save => {}
  }

  text = @versions[@at].text
  @says_gone = @file is none
  @is_saved = @hold is none and not @says_gone and not @is_changed_elsewhere()
  if @is_saved { (@file, @last_synced) = (text, text) }
}

fn Model.is_changed_elsewhere(self) -> Bool {
  @file is some(file) and file != @last_synced and file != @versions[@at].text
}

fn Model.reload(edit self, file: Text) {
  is_changed = file != @versions[@at].text

  // The screen has come to match the file in a conflict, but the versions before that still don't.
  if @hold is not none and not is_changed {
    if @versions[..@at].find_last_where(version => version.text != file) is some(differing) {
      @versions[differing + 1].is_conflict_to_undo = true
    }
  }

  @add(ModelVersion { text: file, is_conflict_to_undo: is_changed })
  @hold = none
}

test "whatever I and a teammate do, just what the rules say is saved" (seed: u64) {
  var rng = random.new(seed), office = Office.new()
  var model = Model { versions: [ModelVersion { text: before }], file: before, last_synced: before }
  for _ in 0..60 {
    if draw_act(edit rng) is some(act) {
      office.act(act)
      model.act(act, edited: office.shown())
    } else {
      match rng.below(3) {
        0 => office.teammate_adds()
        1 => io.save("guard.tree", office.shown())
        else => move_file()
      }

      model.file = file_if_any()
    }

    expect office.shown() == model.versions[model.at].text and file_if_any() == model.file
    expect (office.app.file_state is :saved) == model.is_saved
    expect (office.app.file_state is :unsaved(reason) and "{reason}".contains("is gone"))
      == model.says_gone
  }
}
