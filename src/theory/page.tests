import ./samples { fives }

const roots = "1 = ka\n2 = mi\n3 = su\n4 = lo\n5 = han\n"

// What she would write after reading the text.
fn rewritten(text: Str) -> Text {
  page = read(text.bytes)
  write(page.notes, page.language)
}

test "a page has the notes, and then the words in order of number" {
  expect write(["# hill", "#dale"], fives([])) == "# hill\n#dale\n{roots}"
  expect rewritten("10 = dek\n# one\n9 = zo\n# two") == "# one\n# two\n9 = zo\n10 = dek\n"
  expect rewritten("") == ""
}

test "a word line is understood as a typed one is" {
  expect rewritten(" 1,000=fu\u{308}nf \t k\u{200b}a ") == "1000 = fünf ka\n"
  expect rewritten("1 = # a\n2 = @ b\n3 = = 4\n4 = /quit")
    == "1 = # a\n2 = @ b\n3 = = 4\n4 = /quit\n"
}

test "blank lines, Windows line ends and a byte-order mark make no difference" {
  expect rewritten("\u{feff}# hill\r\n\r\n \t\r\n1 = ka\r\n") == "# hill\n1 = ka\n"
  expect rewritten("\u{feff}1 = ka") == "1 = ka\n"
}

test "a note is kept as it was written" {
  note = "#\t[fu\u{308}nf]  # 5 = ka\u{200b} \n"
  expect rewritten(note) == note
}

test "she finds the rules in the words" {
  expect read("10 = mi han\n6 = han ka\n{roots}".bytes).language.name(13) == "mi han su"
}

test "she stops at the first line that isn't a lesson" {
  line = each("mi", "12", "/quit", "/sya", "/read [A]", " # indented")
  expect read("1 = ka\n\n{line}\n0 = mi".bytes) fails BadLine { line: 3, reason: not_a_lesson }
}

test "she gives the reason that she would give if the lesson were typed" {
  (line, mistake) = each(
    ("0 = mi", command.Mistake.not_a_flock),
    ("2 = [mi]", command.Mistake.bracket),
    ("2 =", command.Mistake.no_words),
    ("2 = \u{301}", command.Mistake.loose_accent),
    ("2 = m\u{1b}i", command.Mistake.unreadable),
  )

  reason = command.explain(mistake)
  expect read("# hill\r\n{line}".bytes) fails BadLine { line: 2, reason }
}

test "a number can't be given twice" {
  expect read("1000 = ka\n1,000 = {each("ka", "mi")}\nmi".bytes) fails BadLine {
    line: 2,
    reason: "1,000 is given twice.",
  }
}

test "a line that isn't UTF-8 is refused, even if it's a note" {
  expect read(concat(["1 = ka\n", each("# f", "2 = f"), [0xfc]])) fails BadLine { line: 2, .. }
}
