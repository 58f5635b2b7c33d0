// What a lesson, an accepted guess or /forget does to her language. search.stet finds the rules.
import ./grammar { Grammar, Word, keeps_others, lesson }
import ./outlook
import ./rule { Number }
import ./search

// Takes in one word. She keeps a theory that foresaw it, and otherwise thinks again from scratch.
pub fn teach(edit language: Grammar, number: Number, word: Word) {
  // The word is taken in, and no other word changes.
  claim language.words.get(number) == word
  claim every other: Number {
    if other != number { language.words.get(other) == (old language).words.get(other) }
  }

  was_foreseen = language.name(number) == word
  language.words[number] = word
  if not was_foreseen { language.rules = search.rules_for(language.words) }
}

// Returns the language once her guess for the number is accepted, or else her offer to pile up
// words. She keeps the theory that made it. Returns none if she has neither.
pub fn accepted(language: Grammar, number: Number) -> Grammar? {
  claim if result is some(revised) {
    revised.words.has(number) and keeps_others(language, revised, number)
  }

  claim if language.name(number) is some(guess) {
    result is some(revised) and lesson(revised, number) == guess and revised.rules == language.rules
  }

  var theory = if language.name(number) is none {
    try outlook.piled_up(language, number)
  } else {
    copy language
  }

  theory.words[number] = Word(try theory.name(number))
  theory
}

pub fn forget(edit language: Grammar, number: Number) {
  claim lesson(language, number) is none and keeps_others(old language, language, number)

  _ = language.words.swap_remove(number)
  language.rules = search.rules_for(language.words)
}
