// The text of a notebook: the inventor's notes, a line for each taught word, and then her own
// lines.
//
//     # hill dialect
//     1 = ka
//     @gate 7
//     @rule {"operation":"plus","unit":5,…}
//     @seal 5f0c…
//
// Her rules have to be written down, since they depend on the order of the lessons and on the
// offers that were accepted. The seal tells her whether they still go with the words.
//
// A page is full of names that haven't been read back, so its text stays in this folder.
import fnv
import json
import ../command
import ./grammar { Grammar, Word }
import ./rule { Number, Rule }
import ./search

// She goes on from the first untaught number at or after `gate`.
pub data Page { notes: List<Text> = [], language: Grammar = Grammar(), gate: Number = 1 }

// A line that she can't take in. The first is line 1.
pub data BadLine { line: Int, reason: Text }

type Line = blank | note(Text) | lesson(Number, Word) | hers(Text)

internal fn write(notes: [Text], language: Grammar, gate: Number) -> Text {
  rule_lines = join_lines(language.rules.map(each => "@rule {json.encode(each)}"))
  sealed = "{word_lines(language)}@gate {gate}\n{rule_lines}"
  "{join_lines(notes)}{sealed}{seal(sealed)}\n"
}

fn seal(sealed: Str) -> Text { "@seal {fnv.hash_64(sealed).hex(16)}" }

fn word_lines(language: Grammar) -> Text {
  join_lines(language.taught().map(number => "{number} = {language.words[number]}"))
}

fn join_lines(lines: [Text]) -> Text { lines.map(line => "{line}\n").join("") }

internal fn read(contents: [u8]) -> Page {
  var page = Page {}, hers = List<Text>()
  for at, line in contents.lines() {
    match read_line(line, at + 1) {
      :blank => {}
      :note(note) => page.notes.push(note)
      :hers(text) => hers.push(text)
      :lesson(number, word) => {
        if page.language.was_taught(number) {
          fail BadLine { line: at + 1, reason: "{number.with_commas()} is given twice." }
        }

        page.language.words[number] = word
      }
    }
  }

  if recall(page.language, hers) is some((gate, rules)) {
    page.gate = gate
    page.language.rules = rules
  } else {
    page.language.rules = search.rules_for(page.language.words)
  }

  page
}

// Returns the gate and the rules that her lines give, or none unless she wrote just those lines for
// just these words.
fn recall(language: Grammar, hers: [Text]) -> (Number, List<Rule>)? {
  if hers.size < 2 { return none }

  last = hers.size - 1
  if hers[last] != seal(word_lines(language) + join_lines(hers[..last])) { return none }

  gate = try Number.of(try (try hers[0].strip_prefix("@gate ")).to_int())
  var rules = List<Rule>()
  for line in hers[1..last] {
    rules.push(json.decode_saved<Rule>(try line.strip_prefix("@rule ")) catch _ { return none })
  }

  (gate, rules)
}

const not_a_lesson =
  "I expected a word line, such as “12 = mi han mi”, or a note that begins with #."

fn read_line(bytes: [u8], line: Int) -> Line {
  text = bytes.utf8() else fail BadLine { line, reason: "I can only read UTF-8." }
  visible = command.visible(text)
  if visible.starts_with("@") { return :hers(visible) }
  if visible.starts_with("#") {
    // A note is kept as it was written, from its # to its line end.
    return :note("#{text.cut('#').1 else panic("a note has a #")}")
  }

  order = command.parse(bytes) catch mistake {
    is_command = visible.trim().starts_with("/")
    fail BadLine { line, reason: if is_command { not_a_lesson } else { command.explain(mistake) } }
  }

  match order {
    :agree => :blank
    :teach(number, word) => :lesson(number, word)
    else => fail BadLine { line, reason: not_a_lesson }
  }
}

// Whether the line is one that a notebook keeps: a word line, a note or her seal.
internal fn is_kept(line: [u8]) -> Bool {
  // An editor may have saved it in another encoding.
  found = read_line(line.utf8_lossy().bytes, 1) catch _ { return false }
  match found {
    :blank => false
    :note(_) | :lesson(_, _) => true
    :hers(text) => text.starts_with("@seal ")
  }
}
