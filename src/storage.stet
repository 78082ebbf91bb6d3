// Keeps a document's file in step with the editor.
import io
import ./app { App, Conflict }
import ./bench { Bench }
import ./document { Document }

pub type Storage {
  path: Path,
  // What the file held when it was last read or written here.
  contents: Frozen<Text>? = none,
  // The last revision that was read, or that a save was tried for.
  revision: Int = 0,
}

pub data Unreadable { message: Text }

pub fn Storage.new(take path: Path) -> Storage { Storage { path } }

// Returns none if there's no such file.
pub fn Storage.load(edit self) -> Document? {
  text = io.read_text(@path) catch e {
    if e.reason is :missing { return none }
    fail Unreadable { message: "{e.unquoted()}" }
  }

  found = document.parse(text) catch e {
    fail Unreadable { message: "{@path.display()}:{e.number}: {e.message}" }
  }

  @contents = Frozen.of(text)
  found
}

// Saves a new edit, and does what the user has asked for. A second call does nothing.
pub fn Storage.sync(edit self, edit app: App) {
  // Only S writes a version that's behind the file. The conflict lasts until that works, or R does.
  claim never uses files except [files.read, io.update]
  claim if (old app).bench.is_behind_file() and (old app).request is not some(:overwrite) {
    io.update never called
  }

  claim if (old app).bench.is_behind_file() and not app.bench.is_behind_file() {
    io.update returned _ or Bench.reload called
  }

  // A conflict is overruled only by S, and only if it's the one that the screen is reporting.
  claim before Storage.save(_, _, overruled) {
    if overruled is some(conflict) {
      (old app).request is some(:overwrite)
        and (old app).file_state is :unsaved(:conflict(reported, _))
        and reported == conflict
    }
  }

  match app.request.take() {
    some(:reload) => @reload(edit app)
    some(:overwrite) => @save(edit app, overruled: app.reported_conflict())
    some(:save) => @save(edit app)
    none => if app.bench.revision != @revision { @save(edit app) }
  }
}

// Makes a last try at anything that's unsaved.
pub fn Storage.finish(edit self, edit app: App) {
  claim never uses files except [files.read, io.update]
  claim if (old app).bench.is_behind_file() and (old app).request is not some(:overwrite) {
    io.update never called
  }

  if app.file_state is :unsaved(_) { app.request = :save }
  @sync(edit app)
}

// `overruled` is the conflict that the user has answered with S.
fn Storage.save(edit self, edit app: App, overruled: Conflict? = none) {
  claim (app.file_state is :saved) == (io.update returned _)
  claim if overruled is not none { app.file_state is :saved | :unsaved(:conflict(_, _)) }

  @revision = app.bench.revision
  text = app.bench.document.text()
  if overruled is none and @look_for_conflict(app, text) is some(found) {
    app.file_state = :unsaved(:conflict(found, none))
    return
  }

  io.update(@path, on_disk => {
    // Short of S, the file has to be as it was last seen here, unless it already has this text.
    claim if succeeds and overruled is none {
      on_disk == @contents?.value.bytes or on_disk == text.bytes
    }

    if @conflict_with(on_disk, app, text) is some(found) and not covers(overruled, found) {
      fail found
    }

    copy text.bytes
  }) catch e {
    app.file_state = :unsaved(match e {
      Conflict(found) => :conflict(found, none)
      io.Error(problem) if overruled is some(conflict) =>
        :conflict(conflict, "{problem.unquoted()}")
      io.Error(problem) => :failure("{problem.unquoted()}")
    })

    return
  }

  @contents = Frozen.of(text)
  app.bench.mark_saved()
  app.file_state = :saved
}

// This only reads, so it finds a conflict even where nothing can be written, as when the file's
// folder has gone too. A file that can't be read is left for the save to report.
fn Storage.look_for_conflict(self, app: App, text: Str) -> Conflict? {
  found = @conflict_with(io.read(@path), app, text) catch e {
    if e.reason is :missing { @conflict_with(none, app, text) } else { none }
  }

  if app.bench.is_behind_file() and found is not some(:gone) { :undone_reload } else { found }
}

// Returns the conflict in saving `text` over what's on the disk, which is none for a missing file.
fn Storage.conflict_with(self, on_disk: [u8]?, app: App, text: Str) -> Conflict? {
  theirs = on_disk else {
    // A file that someone else made may only have been met in a conflict.
    has_existed = @contents is not none or app.reported_conflict() is not none
    return if has_existed { :gone } else { none }
  }

  if theirs == text.bytes or @contents?.value.bytes == theirs { none } else { :changed_elsewhere }
}

// A user who was told that the file is gone hasn't agreed to overwrite another in its place.
table covers(overruled: Conflict?, found: Conflict) -> Bool {
  none        | _                  => false
  some(:gone) | :changed_elsewhere => false
  _           | _                  => true
}

fn Storage.reload(edit self, edit app: App) {
  found = @load() catch e {
    app.notice = "Can't reload: {e.message}."
    return
  }

  reloaded = found else {
    app.notice = "Can't reload: there's no such file."
    return
  }

  app.bench.reload(reloaded)
  @revision = app.bench.revision
  app.file_state = :saved
}
