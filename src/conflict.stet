// Decides whether a save is a conflict. storage.stet finds out how things stand, and asks here.

// A reason to leave the file alone, unless the user is told of it and then presses S.
pub table Conflict  | cause: Str                       | advice: Str {
  changed_elsewhere | "the file was changed elsewhere" | "R reloads it, S overwrites it"
  undone_reload     | "you undid a reload of the file" | "R reloads it, S overwrites it"
  gone              | "the file is gone"               | "S makes it again"
}

// How the file compares with what the editor knows of it.
pub type FileStatus =
  | as_expected  // It's as it was last seen, it already has the new text, or it's yet to be made.
  | different
  | missing     // It has existed.
  | unreadable  // Trying to write it will say why.

// Returns the conflict that stops a save. `overruled` is the one that the user has answered with S.
// The first row that matches wins.
pub table of_save(overruled: Conflict?, file: FileStatus, is_behind_file: Bool) -> Conflict? {
  // A user who was told that the file is gone hasn't agreed to overwrite another in its place.
  some(:gone) | :different | _    => :changed_elsewhere
  // S overrules all else, even a change that came after the report.
  some(_)     | _          | _    => none
  none        | :missing   | _    => :gone
  none        | _          | true => :undone_reload
  none        | :different | _    => :changed_elsewhere
  none        | _          | _    => none
}
