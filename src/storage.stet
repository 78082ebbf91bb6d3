// The document's file.
import io
import ./document { Document }

pub data Unreadable { message: Text }

// Returns none if there's no such file.
pub fn load(path: Path) -> Document? {
  text = io.read_text(path) catch e {
    if e.reason is :missing { return none }
    fail Unreadable { message: "{e.unquoted()}" }
  }

  document.parse(text) catch e {
    fail Unreadable { message: "{path.display()}:{e.number}: {e.message}" }
  }
}
