import ./samples { fives, products_of_five, sums_of_five }

const roots = "1 = ka\n2 = mi\n3 = su\n4 = lo\n5 = han\n"

fn without_hers(text: Str) -> Text {
  text.split('\n').filter(line => not line.starts_with("@")).join("\n")
}

// The notes and the words that she would write after reading the text.
fn rewritten(text: Str) -> Text {
  page = read(text.bytes)
  without_hers(write(page.notes, page.language, page.gate))
}

test "a page has the notes, and then the words in order of number" {
  expect without_hers(write(["# hill", "#dale"], fives([]), 6)) == "# hill\n#dale\n{roots}"
  expect rewritten("10 = dek\n# one\n9 = zo\n# two") == "# one\n# two\n9 = zo\n10 = dek\n"
  expect rewritten("") == ""
}

test "a word line is understood as a typed one is" {
  expect rewritten(" 1,000=fu\u{308}nf \t k\u{200b}a ") == "1000 = fünf ka\n"
  expect rewritten("1 = # a\n2 = @ b\n3 = = 4\n4 = /quit")
    == "1 = # a\n2 = @ b\n3 = = 4\n4 = /quit\n"
}

test "blank lines, Windows line ends and a byte-order mark make no difference" {
  expect rewritten("\u{feff}# hill\r\n\r\n \t\r\n1 = ka\r\n") == "# hill\n1 = ka\n"
  expect rewritten("\u{feff}1 = ka") == "1 = ka\n"
}

test "a note is kept as it was written" {
  note = "#\t[fu\u{308}nf]  # 5 = ka\u{200b} \n"
  expect rewritten(note) == note
}

test "she finds the rules in the words" {
  expect read("10 = mi han\n6 = han ka\n{roots}".bytes).language.name(13) == "mi han su"
}

test "she stops at the first line that isn't a lesson" {
  line = each("mi", "12", "/quit", "/sya", "/read [A]", " # indented")
  expect read("1 = ka\n\n{line}\n0 = mi".bytes) fails BadLine { line: 3, reason: not_a_lesson }
}

test "she gives the reason that she would give if the lesson were typed" {
  (line, mistake) = each(
    ("0 = mi", command.Mistake.not_a_flock),
    ("2 = [mi]", command.Mistake.bracket),
    ("2 =", command.Mistake.no_words),
    ("2 = \u{301}", command.Mistake.loose_accent),
    ("2 = m\u{1b}i", command.Mistake.unreadable),
  )

  reason = command.explain(mistake)
  expect read("# hill\r\n{line}".bytes) fails BadLine { line: 2, reason }
}

test "a number can't be given twice" {
  expect read("1000 = ka\n1,000 = {each("ka", "mi")}\nmi".bytes) fails BadLine {
    line: 2,
    reason: "1,000 is given twice.",
  }
}

test "a line that isn't UTF-8 is refused, even if it's a note" {
  expect read(concat(["1 = ka\n", each("# f", "2 = f"), [0xfc]])) fails BadLine { line: 2, .. }
}

// The words alone give no rules, so these can only come from her own lines.
fn bold_fives() -> Grammar {
  fives([sums_of_five(:big), products_of_five(:small, rule.largest)])
}

fn bold_lines() -> List<Text> { write([], bold_fives(), 31).lines().map(line => "{line}") }

// This is a notebook as she first wrote them, and it has to go on opening.
const first_edition = "{roots}@gate 31\n"
  + `@rule {"operation":"times","unit":5,"bigs":{"low":5,"high":5},`
  + `"smalls":{"low":2,"high":9223372036854775807},`
  + `"wording":{"before":"","first":"small","between":" ","after":""},"takes_whole":false}`
  + "\n"
  + `@rule {"operation":"plus","unit":5,"bigs":{"low":5,"high":9223372036854775807},`
  + `"smalls":{"low":1,"high":4},`
  + `"wording":{"before":"","first":"big","between":" ","after":""},"takes_whole":false}`
  + "\n@seal c5fc866b9312d915\n"

test "her own lines bring back her rules and the gate" {
  text = each(first_edition, join_lines(bold_lines()))
  expect read(text.bytes) == Page { language: bold_fives(), gate: 31 }
}

test "notes, blank lines and the order of the words can change, and nothing is lost" (
  swaps: List<(u8, u8)>,
  insertions: List<(u8, Bool)>,
  is_windows: Bool,
) {
  var lines = bold_lines()
  for (a, b) in swaps { lines.swap(a % 5, b % 5) }
  for at, (place, is_note) in insertions {
    lines.insert(place % (lines.size + 1), if is_note { "# note {at}" } else { "" })
  }

  text = if is_windows { "\u{feff}{lines.join("\r\n")}" } else { join_lines(lines) }
  notes = lines.filter(line => line.starts_with("#"))
  expect read(text.bytes) == Page { notes, language: bold_fives(), gate: 31 }
}

type Edit = remove | lengthen | add_word | add_hers | repeat_last | reorder_hers

test "after any change to the words or to her lines, she thinks again from the words alone" {
  var lines = bold_lines()
  at = each(0..lines.size)
  match each(Edit.all) {
    :remove => _ = lines.remove(at)
    :lengthen => lines[at] += "0"
    :add_word => lines.insert(at, "6 = han ka")
    :add_hers => lines.insert(at, "@")
    :repeat_last => lines.insert(at, "{lines[lines.size - 1]}")
    :reorder_hers => lines.swap(5, max(at, 6))
  }

  text = join_lines(lines)
  page = read(text.bytes)
  expect page == read(without_hers(text).bytes)
  expect page.gate == 1 and page.language.rules == search.rules_for(page.language.words)
}

test "a damaged page is refused, or its rules are hers or come from its words" (
  position: u16,
  new_byte: u8?,
) {
  var bytes = copy join_lines(bold_lines()).bytes
  at = position % bytes.size
  if new_byte is some(byte) { bytes[at] = byte } else { bytes.truncate(at) }

  page = read(bytes) catch BadLine { .. } { return }
  is_intact = page.language == bold_fives() and page.gate == 31
  expect is_intact
    or page.gate == 1 and page.language.rules == search.rules_for(page.language.words)
}
