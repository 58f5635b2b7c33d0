// Chooses the rules that explain the most words. The plain search comes first. Then comes
// `rules_for`, which runs it with four shortcuts, and then each of those.
import ./clues
import ./echoes { Echoes }
import ./grammar { Grammar, Word }
import ./hunches
import ./rule { Number, Rule }
import ./tally { Tally }
import ./weighing { Choice, Hope }

// What a shortfall is taken from: 109 is either 100 + (10 − 1) or 110 − 1.
type Shortfalls = from_part | from_whole

// A theory that she's working out, by advancing it until it's done.
data Search {
  language: Grammar,
  shortfalls: Shortfalls = :from_part,
  is_settled: Bool = false,  // she has added no rule since she last had her hunches
  is_done: Bool = false,
}

// What she weighed in one advance. Only the shortcuts look at this.
data Round {
  counted: Tally,  // as things stood before it
  hopes: List<Hope>,
  tried: Size,  // how many of the hopes she tried
  added: Choice?,
}

// Adds the best rule. If none helps she settles, and if none helps after that, she's done. Each
// rule explains more words, so this comes to an end.
fn Search.advance(edit self, echoes: Echoes) -> Round {
  counted = Tally(@language)
  var proposals = clues.proposals(@language, echoes, counted.unexplained)
  for edit each in proposals {
    each.rule.takes_whole = @shortfalls is :from_whole and each.rule.operation is :minus
  }

  hopes = weighing.hopes(@language, proposals)
  (added, tried) = weighing.best_rule(edit @language, hopes, counted)
  if added is some(best) {
    @language.add_rule(best.rule)
    @is_settled = false
  } else if @is_settled {
    @is_done = true
  } else {
    @settle()
  }

  Round { counted, hopes, tried, added }
}

// A hunch can name the parts of a word, and so reveal a rule that was hidden.
fn Search.settle(edit self) {
  drop_idle_rules(edit @language)
  hunches.add_hunches(edit @language)
  @is_settled = true
}

// Removes the rules whose work has been taken over by later ones.
fn drop_idle_rules(edit language: Grammar) {
  var counted = Tally(language)
  for at in reverse 0..language.rules.size {
    removed = language.rules.remove(at)
    if counted.gain(language, removed, least: 0) is none {
      language.rules.insert(at, removed)
    } else {
      counted.update(language, removed)
    }
  }
}

fn Search.words_to_remember(self) -> Size { @language.unexplained().size }

// The theory with the smaller burden is the better. Words count first, and then rules.
fn Search.burden(self) -> (Int, Int) { (@words_to_remember(), @language.rules.size) }

// Each way to fall short spoils the words of the other, so she can't get from one to the other a
// rule at a time. She works on both theories, and keeps the one that leaves less to remember.
internal fn rules_for(words: Map<Number, Word>) -> List<Rule> {
  // Ties go by the order of the words, which /forget and /undo shuffle.
  language = Grammar { words: Map.of_pairs(words.map((n, word) => (n, word)).sorted()) }
  echoes = Echoes(words)

  var usual = Contender { search: Search { language } }
  var other = usual.advance_to_fork(echoes)
  while not usual.needs_no_rival() {
    if usual.has_turn(other) {
      _ = usual.advance(echoes)
    } else if other.has_turn(usual) {
      _ = other.advance(echoes)
    } else if other.search.burden() < usual.search.burden() {
      return other.search.language.rules
    } else {
      break
    }
  }

  usual.search.language.rules
}

// One of the two searches, with the total strain of its rounds so far.
data Contender { search: Search, strain: Int = 0 }

// Shortcut 1: she does the early work once, since the two searches are the same until the round in
// which she first tries a shortfall. Returns the other search, as it stands before that round.
fn Contender.advance_to_fork(edit self, echoes: Echoes) -> Contender {
  loop {
    other = Contender { ..self, search: Search { ..@search, shortfalls: :from_whole } }
    round = @advance(echoes)
    tried_shortfall = round.hopes[..round.tried].any(hope => hope.proposal.rule.operation is :minus)
    if tried_shortfall or @search.is_done { return other }
  }
}

// Shortcut 2: a finished theory that never falls short has no use for another way to do so.
fn Contender.needs_no_rival(self) -> Bool {
  @search.is_done and not @search.language.rules.any(each => each.operation is :minus)
}

// Shortcut 3: she works on the theory that's less strained, and may never finish the other. A wrong
// theory can be patched up to explain a large language, but it takes hundreds of rules.
fn Contender.has_turn(self, rival: Contender) -> Bool {
  if @search.is_done { return false }
  if not rival.search.is_done { return @strain <= rival.strain }

  // Once its rival is done, she gives up on one that's both more strained and far behind.
  @strain <= rival.strain + spare_strain
    or @search.words_to_remember() <= far_behind * rival.search.words_to_remember()
}

const spare_strain = 2  // A right theory can have a few small rules more than a wrong one.
const far_behind = 2    // It has over this many times as many words to remember.

// A patch is a rule that hardly dents the unexplained words. Each is a sign of a wrong theory.
fn Round.strain(self) -> Int {
  best = @added else return 0
  unexplained = @counted.unexplained.size
  if unexplained <= few_words or unexplained <= dent * best.merit.gain { return 0 }
  if best.merit.is_first_kind { patch_strain } else { second_patch_strain }
}

const few_words = 100  // With no more than this left, she has time for any patches.
const dent = 20        // A rule that explains one in this many isn't a patch.
const patch_strain = 1
const second_patch_strain = 4  // A second rule for the same job is the surer sign.

// From this much strain on, she hurries.
const patience = 20

fn Contender.advance(edit self, echoes: Echoes) -> Round {
  round = if @strain < patience { @search.advance(echoes) } else { @search.hurry(echoes) }
  @strain += round.strain()
  round
}

// Shortcut 4: she adds patches in batches, since looking for each afresh would take minutes.
fn Search.hurry(edit self, echoes: Echoes) -> Round {
  // The patches may be for a unit that a hunch would cover, so she has her hunches first.
  if not @is_settled { @settle() }

  round = @advance(echoes)
  if round.added is some(best) { @add_runners_up(round, best) }
  round
}

// Adds each of the round's other rules that's still half as good as its best.
fn Search.add_runners_up(edit self, round: Round, best: Choice) {
  var counted = copy round.counted
  counted.update(@language, best.rule)
  for hope in round.hopes {
    proposal = hope.proposal
    least = max(proposal.witnesses_needed, best.merit.gain / 2)
    if proposal.witnesses < least { continue }
    if weighing.gain_from(edit @language, proposal.rule, counted, least) is none { continue }
    @language.add_rule(proposal.rule)
    counted.update(@language, proposal.rule)
  }
}
