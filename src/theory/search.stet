// Chooses the rules that explain the most words.
import ./clues { Proposal }
import ./echoes { Echoes }
import ./grammar { Grammar, Word }
import ./hunches
import ./rule { Number, Rule }
import ./tally { Tally }

// What a shortfall is taken from: 109 is either 100 + (10 − 1) or 110 − 1.
type Shortfalls = from_part | from_whole

// Each way to fall short spoils the words of the other, so she can't get from one to the other a
// rule at a time. She works on both theories, and keeps the one that leaves less to remember.
internal fn rules_for(words: Map<Number, Word>) -> List<Rule> {
  // Ties go by the order of the words, which /forget and /undo shuffle.
  language = Grammar { words: Map.of_pairs(words.map((n, word) => (n, word)).sorted()) }
  echoes = Echoes(words)

  // The two are the same until the step at which she first tries a shortfall.
  var usual = Search { language }, other = copy usual
  while not usual.is_done and not usual.has_tried_shortfall {
    other = Search { ..usual, shortfalls: :from_whole }
    usual.advance(echoes)
  }

  loop {
    falls_short = usual.language.rules.any(each => each.operation is :minus)
    if usual.is_done and not falls_short { return usual.language.rules }

    if usual.has_turn(other) {
      usual.advance(echoes)
    } else if other.has_turn(usual) {
      other.advance(echoes)
    } else {
      return if other.burden() < usual.burden() {
        other.language.rules
      } else {
        usual.language.rules
      }
    }
  }
}

// A theory that she's working out.
data Search {
  language: Grammar,
  shortfalls: Shortfalls = :from_part,
  strain: Int = 0,  // the total for the rules that she has added
  has_tried_shortfall: Bool = false,
  is_settled: Bool = false,  // she has added no rule since she last had her hunches
  is_done: Bool = false,
}

// The words to remember count first, and then the rules.
fn Search.burden(self) -> (Int, Int) { (@language.unexplained().size, @language.rules.size) }

// A wrong theory can be patched up to explain a large language, but it takes hundreds of rules.
// The signs are rules that hardly dent the unexplained words, above all a second one for the same
// job. With a hundred words or fewer left, she has time for any patches.
fn strain_of(merit: Merit, unexplained: Size) -> Int {
  if unexplained <= max(100, 20 * merit.gain) { return 0 }
  if merit.is_first_kind { 1 } else { 4 }
}

// A right theory can have a few small rules more than a wrong one.
const spare_strain = 2

// From this much strain on, she hurries.
const patience = 20

// She works on the theory that's less strained. Once its rival is done, she gives up on one that's
// more strained, and still has over twice as many words to remember.
fn Search.has_turn(self, rival: Search) -> Bool {
  if @is_done { return false }
  if not rival.is_done { return @strain <= rival.strain }
  @strain <= rival.strain + spare_strain or @burden().0 <= 2 * rival.burden().0
}

// Adds the best rule. If none helps she settles, and if none helps after that, she's done. Each
// rule explains more words, so this comes to an end.
fn Search.advance(edit self, echoes: Echoes) {
  // The patches may be for a unit that a hunch would cover.
  is_hurried = @strain >= patience
  if is_hurried and not @is_settled { @settle() }

  var counted = Tally(@language)
  hopes = @hopes(echoes, counted)
  (merit, best) = @best_rule(hopes, counted) else {
    if @is_settled { @is_done = true } else { @settle() }
    return
  }

  @language.add_rule(best)
  @strain += strain_of(merit, counted.unexplained.size)
  @is_settled = false
  if not is_hurried { return }

  // Looking for each patch afresh would take minutes, so she adds all that are half as good.
  counted.update(@language, best)
  for (_, proposal) in hopes {
    least = max(proposal.witnesses_needed, merit.gain / 2)
    if proposal.witnesses < least { continue }
    if gain_from(edit @language, proposal.rule, counted, least) is none { continue }
    @language.add_rule(proposal.rule)
    counted.update(@language, proposal.rule)
  }
}

// A hunch can name the parts of a word, and so reveal a rule that was hidden.
fn Search.settle(edit self) {
  drop_idle_rules(edit @language)
  hunches.add_hunches(edit @language)
  @is_settled = true
}

// How many unexplained words speak for each unit.
fn count_witnesses(proposals: [Proposal]) -> Map<Number, Int> {
  var counts = Map<Number, Int>()
  for proposal in proposals {
    if proposal.is_bold {
      counts.get_or_insert(proposal.rule.unit, 0) += proposal.witnesses
    }
  }

  counts
}

// Why one rule is better than another. Earlier fields count for more, and larger values are better.
data Merit {
  gain: Int,             // how many more words are explained
  speaks_both: Bool,     // "ten" is heard in "ten one", so it isn't just a prefix
  is_bold: Bool,         // it covers more than the cases that have been seen
  is_sum: Bool,          // "two one" is 2 + 1 before it's a tally
  is_first_kind: Bool,   // "hundred and one" shows a new unit, and not a second way to add to tens
  has_known_unit: Bool,  // "twenty-one" is about tens, if the teens were too
  popularity: Int,       // the same, where the teens are still waiting for their rule
  unit: Int,
  brevity: Int,
}

Merit is Ordered

// The rules that are proposed, each with the merit that she hopes for, and the best first.
fn Search.hopes(self, echoes: Echoes, counted: Tally) -> List<(Merit, Proposal)> {
  var proposals = clues.proposals(@language, echoes, counted.unexplained)
  for edit each in proposals {
    each.rule.takes_whole = @shortfalls is :from_whole and each.rule.operation is :minus
  }

  popularity = count_witnesses(proposals)
  var hopes = proposals.map(each => (hoped_merit(@language, each, popularity), each))
  hopes.sort_with((a, b) => a.0 > b.0)
  hopes
}

// The language is only edited to try the rules out, and is left as it was.
fn Search.best_rule(edit self, hopes: [(Merit, Proposal)], counted: Tally) -> (Merit, Rule)? {
  var best: (Merit, Rule)? = none
  for (hope, proposal) in hopes {
    // A rule seldom explains more words than fit its pattern, so the rest needn't be tried.
    if best is some((leader, _)) and hope <= leader { break }
    if proposal.rule.operation is :minus { @has_tried_shortfall = true }

    least = max(proposal.witnesses_needed, best.map(((leader, _)) => leader.gain) else 0)
    gain = gain_from(edit @language, proposal.rule, counted, least) else continue
    merit = Merit { ..hope, gain }
    if best is some((leader, _)) and merit <= leader { continue }
    best = (merit, proposal.rule)
  }

  best
}

// The merit that a rule would have if it explained all of its witnesses, and spoiled nothing.
fn hoped_merit(language: Grammar, proposal: Proposal, popularity: Map<Number, Int>) -> Merit {
  candidate = proposal.rule
  Merit {
    gain: proposal.witnesses,
    speaks_both: candidate.wording.speaks_both(),
    is_bold: proposal.is_bold,
    is_sum: candidate.operation is :plus,
    is_first_kind: not language.rules.any(each => is_same_kind(each, candidate)),
    has_known_unit: language.rules.any(each => each.unit == candidate.unit),
    popularity: popularity.get(candidate.unit) else 0,
    unit: candidate.unit,
    brevity: -candidate.wording.filler_size(),
  }
}

// How many more words are explained with the rule than without it, if that's at least `least`.
fn gain_from(edit language: Grammar, candidate: Rule, counted: Tally, least: Int) -> Int? {
  kept = language.rules
  language.add_rule(candidate)

  // Most proposals are overruled wherever they apply, and that's quick to see.
  is_used = counted.unexplained.any(number => {
    candidate.split(number) is not none and language.explains(number)
  })

  gain = if is_used { counted.gain(language, candidate, least) } else { none }
  language.rules = kept
  gain
}

fn is_same_kind(a: Rule, b: Rule) -> Bool {
  a.operation == b.operation
    and a.unit == b.unit
    and a.wording.speaks_both() == b.wording.speaks_both()
}

// Removes the rules whose work has been taken over by later ones.
fn drop_idle_rules(edit language: Grammar) {
  var counted = Tally(language)
  for at in reverse 0..language.rules.size {
    removed = language.rules.remove(at)
    if counted.gain(language, removed, least: 0) is none {
      language.rules.insert(at, removed)
    } else {
      counted.update(language, removed)
    }
  }
}
