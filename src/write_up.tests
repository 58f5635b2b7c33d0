import ./theory/languages { english, french, german, japanese, latin, roman, yan_tan }
import ./theory/learning
import ./reader { read_grammar }
import ./theory/samples { fives, name_of }

fn written(language: Grammar) -> Text {
  var speech = Speech()
  write_grammar(edit speech, language, outlook.first_clash(language, 1))
  speech.finish()
}

fn taught(lessons: [(Number, Str)]) -> Grammar {
  var language = fives([])
  for (number, word) in lessons { learning.teach(edit language, number, word) }
  language
}

expect written(Grammar()) == "I have no words to write about yet.\n"

test "the grammar has words, rules, exceptions and the next gap" {
  expect written(taught([(6, "han ka"), (9, "zo"), (10, "mi han")])) == """
    A SHORT GRAMMAR
    This language counts by fives.

    Words
      1  ka
      2  mi
      3  su
      4  lo
      5  han

    Rules (if two fit a number, the later one wins)
      1. “[A] [B]” is A + B (A = 5, 10, 15, …; B = 1 to 4)
         For example, “han ka” is 5 + 1.
      2. “[B] han” is B × 5 (B = 2 to 4)
         For example, “mi han” is 2 × 5.

    Exceptions
      9  zo  (not “han lo”)

    I'll need a new word for 25.

    """
}

test "it says when nothing is out of reach, and where names clash" {
  text = written(taught([(6, "ka han"), (20, "lo han"), (25, "han han")]))
  expect text.contains("I've found no flock too large to name.")
  expect text.contains("“mi han” is both 7 and 10")
}

// A reader of the printed grammar names the numbers as she does, and is stuck where she is.
fn check_printed(language: Grammar, last: Int) {
  stranger = read_grammar(written(language))
  for number in language.taught() { expect stranger.name(number) == name_of(language, number) }
  for number in 1..=last {
    expect (number, stranger.name(number)) == (number, name_of(language, number))
  }

  expect stranger.name(rule.largest) == name_of(language, rule.largest)
}

test "the grammar says when a rule gives way to a larger unit" {
  var language = Grammar()
  words = ["wan", "tu", "tu wan", "tu tu", "luka", "luka wan", "luka tu", "luka tu wan"]
  for at, word in words { learning.teach(edit language, at + 1, word) }
  learning.teach(edit language, 29, "mute luka tu tu")

  expect name_of(language, 25) is none
  check_printed(language, 200)
  expect written(language)
    .contains("  1. “[A] wan” is A + 1 (A = 2, 4, 6, …)\n     It never makes a multiple of 5.\n")
}

test "the grammar says when a shortfall wins over a larger unit" {
  language =
    taught([(4, "ka to han"), (6, "han ka"), (10, "mi han"), (25, "gro"), (29, "ka to gro han")])

  expect name_of(language, 34) == "ka to gro mi han"
  check_printed(language, 700)
}

fn check_counting(last: Int, name: fn(Int) -> Text) {
  var language = Grammar()
  for number in 1..=last { learning.teach(edit language, number, name(number)) }
  check_printed(language, 10 * last)
}

test "real languages can be spoken from their printed grammars" {
  check_counting(120, english)
  check_counting(120, japanese)
  check_counting(120, roman)
  check_counting(99, french)
  check_counting(99, german)
  check_counting(97, latin)
  check_counting(20, yan_tan)
}

type Small = Int where 1 <= it <= 12

table Joint | text: Str {
  glued     | ""
  spaced    | " "
  linked    | "-na-"
}

// Most lessons are built from names that she already has, so that she finds rules in them.
type Lesson =
  | root(Small)
  | sum(Small, Joint, Small)
  | product(Small, Joint, Small)
  | shortfall(Small, Joint, Small)
  | suffixed(Small, Small)

type Lessons = List<Lesson> where it.size <= 12

fn Lesson.pair(self, language: Grammar) -> (Int, Text) {
  match self {
    :root(n) => (n, root_word(n))
    :sum(a, joint, b) => (a + b, joined(language, a, joint, b))
    :product(a, joint, b) => (a * b, joined(language, a, joint, b))
    :shortfall(a, joint, b) => (max((a - b).abs(), 1), "un{joined(language, a, joint, b)}")
    :suffixed(a, b) => (a + b, "{name_of(language, b) else root_word(b)}teen")
  }
}

fn root_word(n: Small) -> Text {
  ["ka", "mi", "su", "lo", "han", "ru", "ti", "wo", "bi", "ze", "fu", "dy"][n - 1]
}

fn joined(language: Grammar, a: Small, joint: Joint, b: Small) -> Text {
  (name_of(language, a) else root_word(a)) + joint.text + (name_of(language, b) else root_word(b))
}

test "any language can be spoken from its printed grammar" (lessons: Lessons) {
  var language = fives([])
  for lesson in lessons {
    (number, word) = lesson.pair(language)
    learning.teach(edit language, number, word)
  }

  check_printed(language, 150)
}
