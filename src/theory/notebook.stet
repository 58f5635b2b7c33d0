// The file that she keeps a language in. No other module opens a file, so no other can get a name
// from one.
import io
import ./page { Page }

pub type Notebook {
  path: Path,
  notes: List<Text> = [],
  seen: List<u8>? = none,  // what the file held when she last read it, or none if it was missing
}

// Returns the notebook and what's in it. A missing one is blank.
pub fn open(path: Path) -> (Notebook, Page) {
  claim never uses files except [files.read]

  contents = io.read(path) catch io.Error { reason: :missing, .. } {
    return (Notebook { path }, Page {})
  }

  found = page.read(contents)
  (Notebook { path, notes: found.notes, seen: contents }, found)
}

pub fn Notebook.exists(self) -> Bool { @seen is not none }
