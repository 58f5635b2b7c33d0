// The text of a notebook: the inventor's notes, and then a line for each taught word.
//
// A page is full of names that haven't been read back, so its text stays in this folder.
import ../command
import ./grammar { Grammar, Word }
import ./learning
import ./rule { Number }

pub data Page { notes: List<Text> = [], language: Grammar = Grammar() }

// A line that she can't take in. The first is line 1.
pub data BadLine { line: Int, reason: Text }

type Line = blank | note(Text) | lesson(Number, Word)

internal fn write(notes: [Text], language: Grammar) -> Text {
  "{join_lines(notes)}{word_lines(language)}"
}

fn word_lines(language: Grammar) -> Text {
  join_lines(language.taught().map(number => "{number} = {language.words[number]}"))
}

fn join_lines(lines: [Text]) -> Text { lines.map(line => "{line}\n").join("") }

internal fn read(contents: [u8]) -> Page {
  var page = Page {}
  for at, line in contents.lines() {
    match read_line(line, at + 1) {
      :blank => {}
      :note(note) => page.notes.push(note)
      :lesson(number, word) => {
        if page.language.was_taught(number) {
          fail BadLine { line: at + 1, reason: "{number.with_commas()} is given twice." }
        }

        page.language.words[number] = word
      }
    }
  }

  page.language.rules = learning.rules_for(page.language.words)
  page
}

const not_a_lesson =
  "I expected a word line, such as “12 = mi han mi”, or a note that begins with #."

fn read_line(bytes: [u8], line: Int) -> Line {
  text = bytes.utf8() else fail BadLine { line, reason: "I can only read UTF-8." }
  visible = command.visible(text)
  if visible.starts_with("#") {
    // A note is kept as it was written, from its # to its line end.
    return :note("#{text.cut('#').1 else panic("a note has a #")}")
  }

  order = command.parse(bytes) catch mistake {
    is_command = visible.trim().starts_with("/")
    fail BadLine { line, reason: if is_command { not_a_lesson } else { command.explain(mistake) } }
  }

  match order {
    :agree => :blank
    :teach(number, word) => :lesson(number, word)
    else => fail BadLine { line, reason: not_a_lesson }
  }
}
