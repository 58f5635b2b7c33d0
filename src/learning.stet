// Chooses the rules that explain the most words.
import ./clues { Proposal }
import ./grammar { Grammar, Word }
import ./hunches
import ./rule { Number, Rule }

// Takes in one word. She keeps a theory that foresaw it, and otherwise thinks again from scratch.
pub fn teach(edit language: Grammar, number: Number, word: Word) {
  // The word is taken in, and no other word changes.
  claim language.words.get(number) == word
  claim every other: Number {
    if other != number { language.words.get(other) == (old language).words.get(other) }
  }

  was_foreseen = language.name(number) == word
  language.words[number] = word
  if not was_foreseen { language.rules = rules_for(language.words) }
}

pub fn forget(edit language: Grammar, number: Number) {
  _ = language.words.swap_remove(number)
  language.rules = rules_for(language.words)
}

fn rules_for(words: Map<Number, Word>) -> List<Rule> {
  var language = Grammar { words }
  _ = add_best_rules(edit language)

  // A hunch can name the parts of a word, and so reveal a rule that was hidden.
  loop {
    drop_idle_rules(edit language)
    hunches.add_hunches(edit language)
    if not add_best_rules(edit language) { return language.rules }
  }
}

// Adds the best rule until none helps, and returns whether any did. Each one explains more words,
// so this ends.
fn add_best_rules(edit language: Grammar) -> Bool {
  before = language.rules.size
  loop {
    unexplained = language.unexplained()
    proposals = clues.proposals(language, unexplained)
    best = best_rule(edit language, proposals, unexplained.size) else break
    language.add_rule(best)
  }

  language.rules.size > before
}

// How many unexplained words speak for each unit.
fn count_witnesses(proposals: [Proposal]) -> Map<Number, Int> {
  var counts = Map<Number, Int>()
  for proposal in proposals {
    if proposal.is_bold {
      counts.get_or_insert(proposal.rule.unit, 0) += proposal.witnesses
    }
  }

  counts
}

// Why one rule is better than another. Earlier fields count for more, and larger values are better.
data Merit {
  gain: Int,             // how many more words are explained
  speaks_both: Bool,     // "ten" is heard in "ten one", so it isn't just a prefix
  is_bold: Bool,         // it covers more than the cases that have been seen
  is_sum: Bool,          // "two one" is 2 + 1 before it's a tally
  is_first_kind: Bool,   // "hundred and one" shows a new unit, and not a second way to add to tens
  has_known_unit: Bool,  // "twenty-one" is about tens, if the teens were too
  popularity: Int,       // the same, where the teens are still waiting for their rule
  unit: Int,
  brevity: Int,
}

Merit is Ordered

// `language` is only edited to try the rules out, and is left as it was.
fn best_rule(edit language: Grammar, proposals: [Proposal], unexplained: Int) -> Rule? {
  popularity = count_witnesses(proposals)
  var best: (Merit, Rule)? = none
  for proposal in proposals.sorted_by(each => -each.witnesses) {
    // A rule seldom explains more words than fit its pattern, so the rest needn't be tried.
    if best is some((merit, _)) and proposal.witnesses < merit.gain { break }

    candidate = proposal.rule
    kept = language.rules
    language.add_rule(candidate)
    gain = unexplained - language.unexplained().size
    language.rules = kept
    if gain < proposal.witnesses_needed { continue }

    merit = Merit {
      gain,
      speaks_both: candidate.wording.speaks_both(),
      is_bold: proposal.is_bold,
      is_sum: candidate.operation is :plus,
      is_first_kind: not language.rules.any(each => is_same_kind(each, candidate)),
      has_known_unit: language.rules.any(each => each.unit == candidate.unit),
      popularity: popularity.get(candidate.unit) else 0,
      unit: candidate.unit,
      brevity: -candidate.wording.filler_size(),
    }

    if best is some((leader, _)) and merit <= leader { continue }
    best = (merit, candidate)
  }

  best.map(((_, winner)) => winner)
}

fn is_same_kind(a: Rule, b: Rule) -> Bool {
  a.operation == b.operation
    and a.unit == b.unit
    and a.wording.speaks_both() == b.wording.speaks_both()
}

// Removes the rules whose work has been taken over by later ones.
fn drop_idle_rules(edit language: Grammar) {
  for at in reverse 0..language.rules.size {
    before = language.unexplained().size
    removed = language.rules.remove(at)
    if language.unexplained().size > before { language.rules.insert(at, removed) }
  }
}
