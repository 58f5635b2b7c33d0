import ./theory/learning
import ./theory/samples { fives }

// What she says to the last of these lessons, which follow the words for 1 to 5.
fn reaction_to(lessons: [(Number, Str)]) -> Text {
  var language = fives([]), speech = Speech()
  for (number, word) in lessons {
    before = language
    learning.teach(edit language, number, word)
    speech = Speech()
    react(edit speech, before, language, number)
  }

  speech.finish()
}

expect reaction_to([(6, "zo")]) == "A new word: 6 is “zo”.\n"
expect reaction_to([(5, "han")]) == "Yes, I remember: 5 is “han”.\n"
expect reaction_to([(6, "han ka"), (7, "han mi")]) == "That fits: 7 is “han mi”.\n"

expect reaction_to([(6, "han ka"), (7, "zo")])
  == "So 7 is “zo”, which isn't what my rules give. I'll note an exception.\n"

test "she announces a rule" {
  expect reaction_to([(6, "han ka")]) == """
    Aha, 6 is “han ka”!
    I think you count by fives.
      New rule: “[A] [B]” is A + B (A = 5, 10, 15, …; B = 1 to 4), as “han ka” is 5 + 1

    """
}

test "a correction replaces a rule" {
  expect reaction_to([(6, "han ka"), (6, "ka-han")]) == """
    Oh, 6 is “ka-han”! Let me think again.
      Dropped:  “[A] [B]” is A + B (A = 5, 10, 15, …; B = 1 to 4)
      New rule: “[B]-[A]” is A + B (A = 5, 10, 15, …; B = 1 to 4), as “ka-han” is 5 + 1

    """
}

test "she says when a shortfall turns out to take the whole number" {
  lessons: List<(Number, Str)> = [
    (4, "ka to han"),
    (6, "han ka"),
    (10, "mi han"),
    (25, "gro"),
    (29, "ka to gro han"),
  ]

  expect reaction_to(lessons)
    .contains("Revised:  “ka to [A]” is A − 1 (A = 5, 10, 15, …), ahead of any larger unit, as ")
}

test "a dropped rule isn't worded with the word that ended it" {
  expect reaction_to([(10, "mi han"), (15, "su han"), (5, "pe")]) == """
    A new word: 5 is “pe”.
      Dropped:  “[B] [5]” is B × 5 (B = 2 to 4)
      New rule: “[B] han” is B × 5 (B = 2 to 4), as “mi han” is 2 × 5

    """
}

test "a new unit brings hunches" {
  expect reaction_to([(6, "han ka"), (10, "mi han"), (25, "gro")]) == """
    So 25 is “gro”. That sounds like a word to build on.
    I think you count by fives and 25s.
      A hunch:  “[B] gro” is B × 25 (B = 2 to 24)
      A hunch:  “[A] [B]” is A + B (A = 25, 50, 75, …; B = 1 to 24)

    """
}
