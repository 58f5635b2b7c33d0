// The file that she keeps a language in, and the tables that she writes. No other module opens a
// file, so no other can get a name from one.
part replacing

import file_changes { Snapshot }
import io
import system
import ./grammar { Grammar, has_bracket }
import ./page { Page }
import ./rule { Number, Range }
import ./sheet

pub type Notebook {
  path: Path,
  notes: List<Text> = [],
  seen: List<u8>? = none,     // what the file held when she last read or wrote it, if it was there
  attempt: List<u8>? = none,  // what a write that failed may have left there all the same
  pub readonly is_behind: Bool = false,
}

// Why a change isn't in the notebook.
pub type Trouble = unwritable | changed

pub table explain(trouble: Trouble) -> Text {
  :unwritable => "I couldn't write in my notebook, so that isn't saved yet."
  :changed    => "Someone has changed my notebook, so I've left it alone. /save FILE keeps this game in another."
}

// Returns the notebook and what's in it. A missing one is blank.
pub fn open(path: Path) -> (Notebook, Page) {
  claim never uses files except [files.read]

  contents = io.read(path) catch io.Error { reason: :missing, .. } {
    return (Notebook { path }, Page {})
  }

  found = page.read(contents)
  (Notebook { path, notes: found.notes, seen: contents }, found)
}

// Writes the game to a new file, with the notes of any earlier notebook. Fails with `exists` if the
// name is taken.
pub fn create(name: Str, earlier: Notebook?, language: Grammar, gate: Number) -> Notebook {
  // No file is replaced, and the new one has been written if this succeeds.
  claim never uses files except [io.save_new]
  claim if succeeds {
    not result.is_behind and any io.save_new(path, saved, _) returned _ {
      path == result.path and saved == page.write(result.notes, language, gate).bytes
    }
  }

  path = system.any_path(name)  // The player typed it, and may keep a notebook anywhere.
  notes = if earlier is some(book) { copy book.notes } else { [] }
  contents = page.write(notes, language, gate).into_bytes()
  io.save_new(path, contents)
  Notebook { path, notes, seen: contents }
}

pub fn Notebook.exists(self) -> Bool { @seen is not none }

// Writes the game down, or fails with a Trouble and is then behind.
pub fn Notebook.keep(edit self, language: Grammar, gate: Number) {
  // She's up to date only once her notes and this game have been written to her file.
  claim @is_behind == fails
  claim @path == old @path and @notes == old @notes
  claim if succeeds {
    any Snapshot.replace_if_unchanged(_, path, saved, _) returned _ {
      path == @path and saved == page.write(@notes, language, gate).bytes
    }
  }

  // She replaces nothing but what she has read or written herself.
  claim never uses files except [files.read, Snapshot.replace_if_unchanged]
  claim before Snapshot.replace_if_unchanged(expected, _, _, _) {
    expected.bytes == old @seen or expected.bytes is not none and expected.bytes == old @attempt
  }

  // Nor does she ever come to take someone else's version for her own.
  claim @seen == old @seen
    or @seen == old @attempt
    or @seen == page.write(@notes, language, gate).bytes
  claim @attempt is none
    or @attempt == old @attempt
    or @attempt == page.write(@notes, language, gate).bytes

  @is_behind = true
  @replace_with(page.write(@notes, language, gate).bytes) catch io.Error(failure) {
    fail if failure.reason is :changed { Trouble.changed } else { Trouble.unwritable }
  }

  @is_behind = false
}

fn Notebook.replace_with(edit self, contents: [u8]) {
  found = file_changes.snapshot(@path)
  is_hers = found.bytes == @seen or found.bytes is not none and found.bytes == @attempt
  if not is_hers { fail Trouble.changed }

  (@seen, @attempt) = (found.bytes, contents)
  found.replace_if_unchanged(@path, contents)
  (@seen, @attempt) = (contents, none)
}

// Writes a table under a name that's free, or in place of an empty file or an earlier table.
// Returns how many names it has. If that's none, it writes nothing.
pub fn write_table(name: Str, hers: Notebook?, language: Grammar, numbers: Range) -> Size {
  // If she counts any names, the file that was named has been given just their lines.
  claim if succeeds and result > 0 {
    any Snapshot.replace_if_unchanged(_, path, saved, _) returned _ {
      path == system.any_path(name) and sheet.rows(language, numbers.low, result) == saved
    }
  }

  claim if succeeds { result == sheet.write(language, numbers).size }
  claim if succeeds and result == 0 { Snapshot.replace_if_unchanged never called }

  // She replaces only what she has read, and found to be just a table and no notebook.
  claim never uses files except [files.read, Snapshot.replace_if_unchanged]
  claim before Snapshot.replace_if_unchanged(expected, _, _, _) {
    if expected.bytes is some(contents) { is_table(contents) and not could_be_notebook(contents) }
  }

  rows = sheet.write(language, numbers)
  if rows.size == 0 { return 0 }

  path = system.any_path(name)  // The player typed it, and may keep a table anywhere.
  replaceable(path, hers).replace_if_unchanged(path, rows.text.bytes)
  rows.size
}
