// Grammars that are written by hand, for tests.
import ./grammar { Grammar }
import ./rule { Range, Role, Rule, Wording, largest }

pub fn sums_of_five(first: Role) -> Rule {
  Rule {
    operation: :plus,
    unit: 5,
    bigs: Range { low: 5, high: largest },
    smalls: Range { low: 1, high: 4 },
    wording: Wording { first, between: " " },
  }
}

pub fn products_of_five(first: Role, most: rule.Number) -> Rule {
  Rule {
    operation: :times,
    unit: 5,
    bigs: Range.only(5),
    smalls: Range { low: 2, high: most },
    wording: Wording { first, between: " " },
  }
}

pub fn one_short_of_five() -> Rule {
  Rule {
    operation: :minus,
    unit: 5,
    bigs: Range { low: 5, high: largest },
    smalls: Range.only(1),
    wording: Wording { before: "un", first: :big },
  }
}

// A language that has words from 1 to 5, and these rules.
pub fn fives(rules: [Rule]) -> Grammar {
  var language = Grammar {}
  for at, word in ["ka", "mi", "su", "lo", "han"] { language.words[at + 1] = word }
  for each in rules { language.add_rule(each) }
  language
}

// These let the tests outside this folder get at names, which the program there can't.
pub fn name_of(language: Grammar, number: rule.Number) -> Text? { language.name(number) }

pub fn set_word(edit language: Grammar, number: rule.Number, word: grammar.Word) {
  language.words[number] = word
}
