// Decides whether a table may take the place of a file.
part of notebook

// Why a table hasn't taken a file's place.
pub table Spared | reason: Str {
  notebook       | "That's a notebook, so I've left it alone."
  not_a_table    | "That isn't just a table, so I've left it alone."
}

// Returns what's at the path if a table may replace it. Each `fail` here protects a file.
fn replaceable(path: Path, hers: Notebook?) -> Snapshot {
  claim if succeeds and result.bytes is some(contents) {
    is_table(contents) and not could_be_notebook(contents)
  }

  // Her own notebook may be empty, or not yet written.
  if hers is some(book) and is_same_place(path, book.path) { fail Spared.notebook }

  // Reading a pipe or a device might never end.
  if io.stat(path) is some(stat) and stat.kind is not :file { fail io.error(path, :not_file) }

  found = file_changes.snapshot(path)
  contents = found.bytes else return found
  if not is_table(contents) { fail sentence_for(contents) }

  // Only a table with a name that begins with = can be both.
  if could_be_notebook(contents) { fail Spared.notebook }
  found
}

// Chooses what she says of a file that she's leaving alone in any case.
fn sentence_for(contents: [u8]) -> Spared {
  // A file that isn't text may have a notebook's lines by chance.
  is_binary = contents.has(0) and contents.utf8() is none
  if not is_binary and could_be_notebook(contents) { :notebook } else { :not_a_table }
}

// Unlike `io.is_same_file`, this works while the file is missing.
fn is_same_place(a: Path, b: Path) -> Bool { io.is_within(a, b) and io.is_within(b, a) }

// Whether the file is empty or an earlier table, so that nothing but names would be lost with it.
fn is_table(contents: [u8]) -> Bool {
  text = contents.utf8() else return false

  // A Windows file that lacks its last line feed may still have the carriage return.
  text.trim_suffix("\r").lines().all(line => line.trim_chars(spacing).is_empty() or is_row(line))
}

const spacing = ascii_set(" \t")

// Whether the line is a flock size in plain digits, one tab and a name.
fn is_row(line: Str) -> Bool {
  (some(number), some(name)) = (number_before_tab(line.bytes), line.cut('\t').1) else return false
  if number < 1 or name.trim().is_empty() or has_bracket(name) { return false }
  not name.chars.any(c => c.is_unsafe_to_print())
}

fn number_before_tab(line: [u8]) -> Int? {
  (digits, some(_)) = line.cut('\t') else return none
  digits.parse_digits(10)
}

// Whether the file has anything that a notebook keeps, even among lines that would stop her.
fn could_be_notebook(contents: [u8]) -> Bool {
  lines = contents.lines()
  if not lines.any(line => page.is_kept(line)) { return false }

  // A row whose name begins with = reads as a word line too. She overlooks that only if every line
  // begins with a number and a tab, and some aren't word lines. A blank line doesn't begin so, and
  // nor does one with a byte-order mark.
  lines.any(line => number_before_tab(line) is none) or lines.all(line => page.is_kept(line))
}
