import random
import system { FakeDisk }
import ./situation { Situation }

with Fs, Disk, FileInfo, FileControl = FakeDisk.new()

const before = "selector guard\n  do nap\n"
const after = "reactive {before}"

// An editor that has a file open, which a teammate changes too.
type Office { storage: Storage, app: App, situations_added: Int = 0 }

// With `copy_theirs`, I type in a situation that the file has and the screen doesn't.
type Act = toggle | copy_theirs | undo | redo | reload | save | overwrite

// Opens a file that has this text, or else one that's not yet made.
fn Office.new(text: Str? = before, take path: Path = "guard.tree") -> Office {
  if text is some(contents) { io.save(path, contents) }
  var storage = Storage.new(path)
  opened = storage.load()
  expect (opened is none) == (text is none)
  file_state: app.FileState = if opened is none { :new } else { :saved }
  Office { storage, app: App { ..App.new("guard.tree", opened else Document.blank()), file_state } }
}

fn Office.act(edit self, act: Act) {
  match act {
    :toggle => @app.toggle_reactive()
    :copy_theirs => if @only_in_file().first() is some(title) {
      @app.apply(:add_situation(Situation { title }))
    }
    :undo => @app.undo()
    :redo => @app.redo()
    :reload => @app.request = :reload
    :save => @app.request = :save
    :overwrite => @app.request = :overwrite
  }

  @sync()
}

fn Office.sync(edit self) { @storage.sync(edit @app) }

fn Office.quit(edit self) { @storage.finish(edit @app) }

fn Office.teammate_adds(edit self) {
  @situations_added += 1
  io.save("guard.tree", "{file_if_any() else before}\nsituation s{@situations_added}\n")
}

// Moves the file away, or back if it's away.
fn move_file() {
  if io.exists("guard.tree") {
    io.rename("guard.tree", "new.tree")
  } else {
    io.rename("new.tree", "guard.tree")
  }
}

fn Office.shown(self) -> Text { @app.bench.document().text() }

// Whether the screen tells of a conflict that S would end.
fn Office.offers_s(self) -> Bool {
  @app.file_state is :unsaved(reason) and "{reason}".words().has("S")
}

fn Office.only_in_file(self) -> List<Text> {
  shown = titles(@shown())
  titles(file()).filter(title => not shown.has(title))
}

fn file() -> Text { file_if_any() else "" }

fn file_if_any() -> Text? {
  io.read_text("guard.tree") catch io.Error { reason: :missing, .. } { return none }
}

fn titles(text: Str) -> List<Text> {
  document.parse(text).situations.map(found => "{found.title}")
}

// A disk that fails

test "a full disk leaves the old file, and the save is tried again at the end" {
  var office = Office.new()
  Fs.free_bytes = 0
  office.act(:toggle)
  expect office.app.file_state is :unsaved(_) and file() == before
  Fs.free_bytes = 1 << 20
  office.quit()
  expect office.app.file_state is :saved and file() == after
}

test "a power cut leaves the old file or the new one, and the new one if it said so" {
  var office = Office.new()
  Disk.power_loss_after = each(0..12)
  office.act(:toggle)
  Disk.restart(each(0..10))
  expect file() == after or (file() == before and office.app.file_state is :unsaved(_))
}

test "a file that can't be read isn't taken for a missing one" {
  io.save("guard.tree", [0xff, 0xfe])
  var storage = Storage.new("guard.tree")
  expect storage.load() fails Unreadable { .. }
}

// A change made elsewhere

test "a file that someone else has made meanwhile isn't overwritten" {
  var office = Office.new(text: none)
  io.save("guard.tree", before)
  office.act(:toggle)
  expect office.app.file_state is :unsaved(_) and file() == before
}

test "the same edit from elsewhere isn't a conflict" {
  var office = Office.new()
  io.save("guard.tree", after)
  office.act(:toggle)
  expect office.app.file_state is :saved
  office.act(:toggle)
  expect file() == before
}

test "a reload ends a conflict, so that the file isn't rewritten at the end" {
  var office = Office.new()
  io.save("guard.tree", "selector  sentry")
  for act in [Act.toggle, :reload] { office.act(act) }
  office.quit()
  expect office.app.file_state is :saved and file() == "selector  sentry"
}

test "a reload that fails keeps the edits, and doesn't let them overwrite the file" {
  var office = Office.new()
  office.app.toggle_reactive()
  io.save("guard.tree", "selector")
  for act in [Act.reload, :save] { office.act(act) }
  expect office.shown() == after
  expect office.app.file_state is :unsaved(_) and file() == "selector"
}

// A file that has gone

test "a reload of a file that's gone keeps the edits, which S can then save" {
  var office = Office.new()
  office.app.toggle_reactive()
  io.remove("guard.tree")
  office.act(:reload)
  expect office.app.notice == "Can't reload: there's no such file."
  office.sync()
  expect office.app.file_state is :unsaved(_) and not io.exists("guard.tree")
  office.act(:overwrite)
  expect office.app.file_state is :saved and file() == after
}

test "a file is gone if its folder is" {
  io.make_folders("village")
  var office = Office.new(path: "village/guard.tree")
  io.rename("village", "town")
  for (act, advice) in [(Act.save, "S makes it again"), (Act.overwrite, "Press S")] {
    office.act(act)
    expect office.app.file_state is :unsaved(reason) and "{reason}".contains(advice)
  }
}

test "a file that someone else made has existed, even if a save then couldn't read it" {
  var office = Office.new(text: none)
  io.save("guard.tree", before)
  office.act(:toggle)
  io.remove("guard.tree")
  io.make_folders("guard.tree")
  office.act(:save)
  expect office.app.file_state is :unsaved(:failure(_))
  io.remove("guard.tree")
  office.act(:save)
  expect office.app.reported_conflict() is some(:gone) and not io.exists("guard.tree")
}

// An undone reload

// Reloads a teammate's situation, and undoes that.
fn with_reload_undone() -> Office {
  var office = Office.new()
  office.teammate_adds()
  for act in [Act.reload, :undo] { office.act(act) }
  office
}

test "typing in what a reload brought, and reloading, doesn't let an undo take it out" {
  var office = with_reload_undone()
  theirs = file()
  for (act, is_saved) in [
    (Act.copy_theirs, false),
    (Act.reload, true),
    (Act.undo, true),
    (Act.undo, false),
  ] {
    office.act(act)
    expect (office.app.file_state is :saved) == is_saved and file() == theirs
  }
}

test "an S that fails doesn't end the conflict of an undone reload" {
  var office = with_reload_undone()
  theirs = file()
  Fs.free_bytes = 0
  office.act(:overwrite)
  Fs.free_bytes = 1 << 20
  office.act(each(:save, :toggle))
  office.quit()
  expect office.app.file_state is :unsaved(_) and file() == theirs
}

test "undoing what I typed and saved is no conflict, even if a teammate had typed it too" {
  var office = Office.new()
  office.teammate_adds()
  office.act(:copy_theirs)
  Fs.free_bytes = 0
  office.act(:undo)
  Fs.free_bytes = 1 << 20
  office.act(:save)
  expect office.app.file_state is :saved and file() == before
}

test "undoing a reload that only read other spacing isn't a conflict" {
  var office = Office.new()
  io.save("guard.tree", before.replace("do nap", "do   nap"))
  for act in [Act.reload, :undo] { office.act(act) }
  expect office.app.file_state is :saved
}

// Drawn acts

// Draws one of my acts, or none for something that happens outside. A conflict takes a reload and
// then an undo, so those come up most.
fn draw_act(edit rng: random.Rng) -> Act? {
  match rng.below(13) {
    0..=1 => none
    2..=3 => :reload
    4..=5 => :undo
    else => Act.all[rng.below(Act.all.size)]
  }
}

type Outside = teammate_adds | teammate_saves_mine | file_moves

// One of my acts, with how things stood just before it.
data Drawn { act: Act, file: Text?, only_in_file: List<Text>, is_offered_s: Bool, is_full: Bool }

// Draws 60 things to happen, and calls `check` after each that's an act of mine. The others come
// from `outside`. If `full_one_in` is given, the disk is full for that share of my acts.
fn Office.play(
  edit self,
  seed: u64,
  outside: [Outside],
  full_one_in: Int?,
  check: fn(Office, Drawn),
) {
  var rng = random.new(seed)
  for _ in 0..60 {
    Fs.free_bytes = 1 << 20
    act = draw_act(edit rng) else {
      match outside[rng.below(outside.size)] {
        :teammate_adds => @teammate_adds()
        :teammate_saves_mine => io.save("guard.tree", @shown())
        :file_moves => move_file()
      }

      continue
    }

    drawn = Drawn {
      act,
      file: file_if_any(),
      only_in_file: @only_in_file(),
      is_offered_s: act is :overwrite and @offers_s(),
      is_full: full_one_in is some(odds) and rng.below(odds) == 0,
    }

    if drawn.is_full { Fs.free_bytes = 0 }
    @act(act)
    check(self, drawn)
  }
}

test "only S takes out of the file what a reload brought in, and 'saved' is true" (seed: u64) {
  var office = Office.new(), last_synced = file()
  var brought_in = Set<Text>(), typed_in = Set<Text>()
  office.play(seed, [:teammate_adds], full_one_in: 8, (now, drawn) => {
    match drawn.act {
      :reload => brought_in.extend(drawn.only_in_file)
      :copy_theirs => typed_in.extend(drawn.only_in_file.first_items(1))
      // What I typed and then saved with S is mine to undo.
      :overwrite => brought_in.retain(title => not typed_in.has(title))
      else => {}
    }

    had = titles(drawn.file else "")
    lost = had.filter(title => brought_in.has(title) and not titles(file()).has(title))
    expect lost.is_empty() or drawn.act is :overwrite
    if file() == now.shown() { last_synced = file() }
    expect now.app.file_state is not :saved or now.shown() == last_synced
  })
}

test "what's only in the file is lost only to an S that the screen offered" (seed: u64) {
  var office = Office.new(), typed_in = Set<Text>(), mine = Set<Text>()
  office.play(seed, [:teammate_adds], full_one_in: 4, (now, drawn) => {
    // What I typed in and saved is mine to undo, even if saving that takes a second try.
    if drawn.act is :copy_theirs { typed_in.extend(drawn.only_in_file.first_items(1)) }
    if now.app.file_state is :saved {
      mine.extend(titles(now.shown()).filter(title => typed_in.has(title)))
    }

    if not drawn.is_offered_s {
      expect drawn.only_in_file.all(title => titles(file()).has(title) or mine.has(title))
    } else if now.app.file_state is :saved {
      expect file() == now.shown()
    } else {
      expect drawn.is_full and now.offers_s()
    }
  })
}

test "a file that has existed is made again only by an S that the screen offered" (
  seed: u64,
  is_new: Bool,
) {
  var office = if is_new { Office.new(text: none) } else { Office.new() }
  if is_new {
    // It's made elsewhere, and all that I know of it is that my first edit met it.
    io.save("guard.tree", before)
    office.act(:toggle)
  }

  office.play(seed, [:teammate_adds, :file_moves, :file_moves], full_one_in: 4, (_, drawn) => {
    if drawn.file is none {
      expect io.exists("guard.tree") == (drawn.is_offered_s and not drawn.is_full)
    }
  })

  was_gone = file_if_any() is none
  office.quit()
  expect (file_if_any() is none) == was_gone
}

// A model

// The rules for saving, as README.md and NOTES.md give them, on a plain list of versions.
data Model {
  versions: List<ModelVersion>,
  at: Size = 0,
  hold: Hold? = none,
  file: Text?,
  last_synced: Text,
  is_saved: Bool = true,
  says_gone: Bool = false,
}

data ModelVersion { text: Text, is_conflict_to_undo: Bool = false }

// The conflict of an undone reload. A redo can end it, unless an edit has dropped the redos.
type Hold = until_redone_to(Size) | for_good

fn Model.add(edit self, take version: ModelVersion) {
  @versions.truncate(@at + 1)
  @versions.push(version)
  @at += 1
}

// The model doesn't make edits, so it's given the text that an edit left.
fn Model.act(edit self, act: Act, edited: Str) {
  match act {
    :toggle | :copy_theirs => {
      if edited == @versions[@at].text { return }
      @add(ModelVersion { text: edited })
      if @hold is not none { @hold = :for_good }
    }
    :undo => {
      if @at == 0 { return }
      if @versions[@at].is_conflict_to_undo and @hold is none { @hold = :until_redone_to(@at) }
      @at -= 1
    }
    :redo => {
      if @at + 1 == @versions.size { return }
      @at += 1
      if @hold is some(:until_redone_to(end)) and end == @at { @hold = none }
    }
    :reload => @reload(@file else return)
    // The model's disk never fails, so whatever isn't saved is a conflict that has been reported.
    :overwrite => if not @is_saved and not (@says_gone and @is_changed_elsewhere()) {
      (@hold, @file) = (none, @versions[@at].text)
    }
    :save => {}
  }

  text = @versions[@at].text
  @says_gone = @file is none
  @is_saved = @hold is none and not @says_gone and not @is_changed_elsewhere()
  if @is_saved { (@file, @last_synced) = (text, text) }
}

fn Model.is_changed_elsewhere(self) -> Bool {
  @file is some(file) and file != @last_synced and file != @versions[@at].text
}

fn Model.reload(edit self, file: Text) {
  is_changed = file != @versions[@at].text

  // The screen has come to match the file in a conflict, but the versions before that still don't.
  if @hold is not none and not is_changed {
    if @versions[..@at].find_last_where(version => version.text != file) is some(differing) {
      @versions[differing + 1].is_conflict_to_undo = true
    }
  }

  @add(ModelVersion { text: file, is_conflict_to_undo: is_changed })
  @hold = none
}

test "whatever I and a teammate do, just what the rules say is saved" (seed: u64) {
  var office = Office.new()
  var model = Model { versions: [ModelVersion { text: before }], file: before, last_synced: before }
  office.play(seed, Outside.all, full_one_in: none, (now, drawn) => {
    model.file = drawn.file
    model.act(drawn.act, edited: now.shown())
    expect now.shown() == model.versions[model.at].text and file_if_any() == model.file
    expect (now.app.file_state is :saved) == model.is_saved
    expect (now.app.file_state is :unsaved(reason) and "{reason}".contains("is gone"))
      == model.says_gone
  })
}
