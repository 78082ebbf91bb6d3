// Loads a document from its file, and saves each edit to it.
part storage_spec

import io
import ./app { App }
import ./bench { Bench }
import ./conflict { Conflict, FileStatus }
import ./document { Document }

// What the editor last knew of its file.
type Seen =
  | no_file
  | made_elsewhere      // It has only been met in a conflict.
  | text(Frozen<Text>)  // This is what it held when it was last read or written here.

pub type Storage {
  path: Path,
  seen: Seen = :no_file,
  // The last revision that was read, or that a save was tried for.
  revision: Int = 0,
}

pub data Unreadable { message: Text }

pub fn Storage.new(take path: Path) -> Storage { Storage { path } }

// Returns none if there's no such file.
pub fn Storage.load(edit self) -> Document? {
  claim if succeeds and result is some(found) {
    is_as_read(@seen, found)
  } else {
    @seen == old @seen
  }

  text = io.read_text(@path) catch e {
    if e.reason is :missing { return none }
    fail Unreadable { message: "{e.unquoted()}" }
  }

  found = document.parse(text) catch e {
    fail Unreadable { message: "{@path.display()}:{e.number}: {e.message}" }
  }

  @seen = :text(Frozen.of(text))
  found
}

// Saves a new edit, and does what the user has asked for. A second call does nothing.
pub fn Storage.sync(edit self, edit app: App) {
  // The file is written in one way, and at most once.
  claim never uses files except [files.read, io.update]
  claim never uses io.update except [Storage.write]
  claim io.update.calls.size <= 1

  // Nobody else's work is lost, unless the user has answered a reported conflict with S. This is
  // about what the file held, so it doesn't rest on what any step between here and there is told.
  spec answered = answered_conflict(old app)
  claim if answered is none {
    has_spared_file(old @seen, (old app).bench.document().text())
  }

  // Only S writes a version that's behind the file. The conflict lasts until that works, or R does.
  claim if (old app).bench.history.is_behind_file() and answered is none { io.update never called }
  claim if (old app).bench.history.is_behind_file() and not app.bench.history.is_behind_file() {
    io.update returned _ or Bench.reload called
  }

  // S overrules the conflict that the screen is reporting, and nothing else overrules any. The
  // claims in `write` rest on being told that, and on `seen`.
  claim before Storage.write(storage, _, overruled, _) {
    overruled == answered and storage.seen == old @seen
  }

  // A text counts as seen once it's been saved from the screen or reloaded to it, and only then.
  claim if io.update returned _ {
    @seen is :text(last) and last.value == app.bench.document().text()
  }

  claim not Bench.reload called or is_as_read(@seen, app.bench.document())
  claim if not (io.update returned _ or Bench.reload called) {
    @seen == old @seen or (old @seen is :no_file and @seen is :made_elsewhere)
  }

  // A file that's been met in a conflict has existed.
  claim if Storage.write failed Conflict(_) { @seen is not :no_file }

  match app.request.take() {
    some(:reload) => @reload(edit app)
    some(:overwrite) => @save(edit app, overruled: app.reported_conflict())
    some(:save) => @save(edit app)
    none => if app.bench.history.revision != @revision { @save(edit app) }
  }
}

// Makes a last try at anything that's unsaved.
pub fn Storage.finish(edit self, edit app: App) {
  // It overwrites no conflict, since it only saves by a sync in which none has been answered.
  claim never uses files except [files.read, Storage.sync]
  claim before Storage.sync(storage, synced) {
    answered_conflict(synced) is none and storage.seen == old @seen
  }

  claim if (old app).bench.history.is_behind_file() { io.update never called }

  if app.file_state is :unsaved(_) { app.request = :save }
  @sync(edit app)
}

// `overruled` is the conflict that the user has answered with S.
fn Storage.save(edit self, edit app: App, overruled: Conflict? = none) {
  claim (app.file_state is :saved) == (io.update returned _)
  claim if overruled is not none { app.file_state is :saved | :unsaved(:conflict(_, _)) }

  @revision = app.bench.history.revision
  text = app.bench.document().text()
  @write(text, overruled, app.bench.history.is_behind_file()) catch e {
    if e is Conflict(_) and @seen is :no_file { @seen = :made_elsewhere }
    app.file_state = :unsaved(match e {
      Conflict(found) => :conflict(found, none)
      io.Error(problem) if overruled is some(answered) =>
        :conflict(answered, "{problem.unquoted()}")
      io.Error(problem) => :failure("{problem.unquoted()}")
    })

    return
  }

  @seen = :text(Frozen.of(text))
  app.bench.mark_saved()
  app.file_state = :saved
}

// Replaces the file, or fails with the conflict that stands in the way.
fn Storage.write(self, text: Str, overruled: Conflict?, is_behind_file: Bool) {
  // The last look at the file is the one that's taken as it's written.
  claim if succeeds {
    after Storage.read_status returned _ { Storage.status_of called }
  }

  // Reading first finds a conflict even where nothing can be written, as when the folder has gone.
  if overruled is none
      and conflict.of_save(overruled, @read_status(text), is_behind_file) is some(found) {
    fail found
  }

  // The file may have changed since, so the same question is asked as it's written.
  io.update(@path, on_disk => {
    // Short of S, the file has to be as it was last seen here, unless it already has this text.
    claim if succeeds and overruled is none { is_safe_to_replace(on_disk, @seen, text) }
    claim if succeeds { result == text.bytes }

    if conflict.of_save(overruled, @status_of(on_disk, text), is_behind_file) is some(found) {
      fail found
    }

    copy text.bytes
  })
}

fn Storage.read_status(self, text: Str) -> FileStatus {
  @status_of(io.read(@path), text) catch e {
    if e.reason is :missing { @status_of(none, text) } else { :unreadable }
  }
}

// `on_disk` is none if there's no file, and `text` is what's to be saved.
fn Storage.status_of(self, on_disk: [u8]?, text: Str) -> FileStatus {
  match (on_disk, @seen) {
    (none, :no_file) => :as_expected
    (none, _) => :missing
    (some(bytes), _) if bytes == text.bytes => :as_expected
    (some(bytes), :text(last)) if bytes == last.value.bytes => :as_expected
    (some(_), _) => :different
  }
}

fn Storage.reload(edit self, edit app: App) {
  found = @load() catch e {
    app.notice = "Can't reload: {e.message}."
    return
  }

  reloaded = found else {
    app.notice = "Can't reload: there's no such file."
    return
  }

  app.bench.reload(reloaded)
  @revision = app.bench.history.revision
  app.file_state = :saved
}
