// Weighs the rules that are proposed, to find the best one to add.
import ./grammar { Grammar }
import ./rule { Number, Rule }
import ./tally { Tally }
import ./widening { Proposal }

// Why one rule is better than another. Earlier fields count for more, and larger values are better.
pub data Merit {
  gain: Int,             // how many more words are explained
  speaks_both: Bool,     // "ten" is heard in "ten one", so it isn't just a prefix
  is_bold: Bool,         // it covers more than the cases that have been seen
  is_sum: Bool,          // "two one" is 2 + 1 before it's a tally
  is_first_kind: Bool,   // "hundred and one" shows a new unit, and not a second way to add to tens
  has_known_unit: Bool,  // "twenty-one" is about tens, if the teens were too
  popularity: Int,       // the same, where the teens are still waiting for their rule
  unit: Int,
  brevity: Int,
}

pub Merit is Ordered

// A proposal, with the merit that she hopes it has.
pub data Hope { proposal: Proposal, merit: Merit }

// A rule that she has tried, with the merit that it really has.
pub data Choice { rule: Rule, merit: Merit }

// The best comes first.
pub fn hopes(language: Grammar, proposals: [Proposal]) -> List<Hope> {
  popularity = count_witnesses(proposals)
  var ranked = proposals.map(proposal => {
    Hope { proposal, merit: hoped_merit(language, proposal, popularity) }
  })

  ranked.sort_with((a, b) => a.merit > b.merit)
  ranked
}

// How many unexplained words speak for each unit.
fn count_witnesses(proposals: [Proposal]) -> Map<Number, Int> {
  var counts = Map<Number, Int>()
  for proposal in proposals {
    if proposal.is_bold {
      counts.get_or_insert(proposal.rule.unit, 0) += proposal.witnesses
    }
  }

  counts
}

// The merit that a rule would have if it explained all of its witnesses, and spoiled nothing.
fn hoped_merit(language: Grammar, proposal: Proposal, popularity: Map<Number, Int>) -> Merit {
  candidate = proposal.rule
  Merit {
    gain: proposal.witnesses,
    speaks_both: candidate.wording.speaks_both(),
    is_bold: proposal.is_bold,
    is_sum: candidate.operation is :plus,
    is_first_kind: not language.rules.any(each => is_same_kind(each, candidate)),
    has_known_unit: language.rules.any(each => each.unit == candidate.unit),
    popularity: popularity.get(candidate.unit) else 0,
    unit: candidate.unit,
    brevity: -candidate.wording.filler_size(),
  }
}

fn is_same_kind(a: Rule, b: Rule) -> Bool {
  a.operation == b.operation
    and a.unit == b.unit
    and a.wording.speaks_both() == b.wording.speaks_both()
}

// Returns the best rule, if any helps, and how many of the hopes she tried. The language is only
// edited to try them out, and is left as it was.
pub fn best_rule(edit language: Grammar, ranked: [Hope], counted: Tally) -> (Choice?, Size) {
  var best: Choice? = none
  for at, hope in ranked {
    // A rule seldom explains more words than fit its pattern, so the rest needn't be tried.
    if best is some(leader) and hope.merit <= leader.merit { return (best, at) }

    least = max(hope.proposal.witnesses_needed, best?.merit.gain else 0)
    gain = gain_from(edit language, hope.proposal.rule, counted, least) else continue
    merit = Merit { ..hope.merit, gain }
    if best is some(leader) and merit <= leader.merit { continue }
    best = Choice { rule: hope.proposal.rule, merit }
  }

  (best, ranked.size)
}

// How many more words are explained with the rule than without it, if that's at least `least`.
pub fn gain_from(edit language: Grammar, candidate: Rule, counted: Tally, least: Int) -> Int? {
  kept = language.rules
  language.add_rule(candidate)

  // Most proposals are overruled wherever they apply, and that's quick to see.
  is_used = counted.unexplained.any(number => {
    candidate.split(number) is not none and language.explains(number)
  })

  gain = if is_used { counted.gain(language, candidate, least) } else { none }
  language.rules = kept
  gain
}
