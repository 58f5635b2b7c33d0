import ./learning
import ./samples { fives }

fn written(language: Grammar) -> Text {
  var speech = Speech()
  write_grammar(edit speech, language)
  speech.text
}

fn taught(lessons: [(Number, Str)]) -> Grammar {
  var language = fives([])
  for (number, word) in lessons { learning.teach(edit language, number, word) }
  language
}

expect written(Grammar {}) == "I have no words to write about yet.\n"

test "the grammar has words, rules, exceptions and the next gap" {
  expect written(taught([(6, "han ka"), (9, "zo"), (10, "mi han")])) == """
    A SHORT GRAMMAR
    This language counts by fives.

    Words
      1  ka
      2  mi
      3  su
      4  lo
      5  han

    Rules (if two fit a number, the later one wins)
      1. “[A] [B]” is A + B (A = 5, 10, 15, …; B = 1 to 4)
         For example, “han ka” is 5 + 1.
      2. “[B] han” is B × 5 (B = 2 to 4)
         For example, “mi han” is 2 × 5.

    Exceptions
      9  zo  (not “han lo”)

    I'll need a new word for 25.

    """
}

test "it says when nothing is out of reach, and where names clash" {
  text = written(taught([(6, "ka han"), (20, "lo han"), (25, "han han")]))
  expect text.contains("I've found no flock too large to name.")
  expect text.contains("“mi han” is both 7 and 10")
}
