// A counting system: the words that were taught, and the rules that build the other numbers.
//
// The text of a name is `internal`. Code outside this folder can only get it from a Speech, which
// reads it back, so add no `pub` function or field here that gives one out.
import ./rule { Number, Operation, Parts, Rule }

// Rules can send her round in a circle, as in "9 is 10 − 1" with "10 is 9 + 1", so she gives up at
// this depth. The largest number needs about 130 levels in a language that counts by twos.
pub const max_levels = 200

pub type Word = Text where it.size > 0 and not has_bracket(it)

// Square brackets are kept for the parts of a rule, as in “[A] [B]”.
pub fn has_bracket(text: Str) -> Bool { text.has('[') or text.has(']') }

// The first rule that covers a number is the one that builds it.
pub type Grammar { internal words: Map<Number, Word> = Map(), pub rules: List<Rule> = [] }

pub fn Grammar.new() -> Grammar { Grammar {} }

// How a number is built: the rule's position in the grammar, and the parts.
pub data Step { rule: Size, parts: Parts }

// Adds a rule behind those with larger units, unless it takes the whole number, and ahead of the
// more general ones of its own unit.
pub fn Grammar.add_rule(edit self, take rule: Rule) {
  @rules.insert(0, rule)
  @rules.sort_by(each => {
    breadth = each.smalls.high - each.smalls.low
    (not each.takes_whole, -each.unit, Int(each.operation), -each.bigs.low, breadth)
  })
}

// The rule at `at` is a sum or a shortfall, and an earlier rule multiplies a factor of the number.
spec fn is_barred(language: Grammar, at: Int, number: Number) -> Bool {
  language.rules[at].operation is :plus | :minus and any i in 0..at {
    language.rules[i].operation is :times and number % language.rules[i].unit == 0
  }
}

// Returns how the rules would build the number, whether or not it has a word of its own.
pub fn Grammar.step(self, number: Number) -> Step? {
  claim never panics
  claim if result is some(step) {
    step.rule < @rules.size and @rules[step.rule].split(number) == step.parts
  }

  // She uses the first rule that fits, and is stuck only if none does.
  claim every at in 0..@rules.size {
    if @rules[at].split(number) is not none and not is_barred(self, at, number) {
      result is some(step) and step.rule <= at
    }
  }

  claim if result is some(step) { not is_barred(self, step.rule, number) }

  // To someone who counts by dozens, 144 is a round number, and never 140 + 4.
  var is_round = false
  for at, rule in @rules {
    invariant is_round == any i in 0..at {
      @rules[i].operation is :times and number % @rules[i].unit == 0
    }

    is_ruled_out = is_round and rule.operation is :plus | :minus
    if not is_ruled_out and rule.split(number) is some(parts) { return Step { rule: at, parts } }
    if number % rule.unit == 0 and rule.operation is :times { is_round = true }
  }

  none
}

// The units whose multiples `step` keeps from the rule at `at`, in order. It leaves out a multiple
// of the rule's own unit, which a sum or a shortfall couldn't make anyway.
pub fn Grammar.round_units(self, at: Size) -> List<Number> {
  claim every number: Number {
    if @rules[at].split(number) is not none {
      is_barred(self, at, number) == result.any(unit => number % unit == 0)
    }
  }

  used = @rules[at]
  if used.operation is not :plus | :minus { return [] }

  products = @rules[..at].filter(each => each.operation is :times and each.unit % used.unit != 0)
  units = Set.of(products.map(each => each.unit)).keys().sorted()
  prove every number: Number {
    every i in 0..at {
      if used.split(number) is not none
          and @rules[i].operation is :times
          and number % @rules[i].unit == 0 {
        units.has(@rules[i].unit)
      }
    }
  } by {
    // A sum or a shortfall is never a multiple of its own unit, so those can be left out.
    prove number % used.unit != 0
    prove products.has(@rules[i])
  }

  units
}

// What it means for a number to have a name: it was taught, or a rule words the names of its parts.
pub spec fn spoken(language: Grammar, number: Number, levels: Int) -> [u8]? {
  decreases max(levels, 0)
  claim if result is some(name) { name.size > 0 }

  if language.words.get(number) is some(word) { return word.bytes }
  if levels <= 0 { return none }
  step = try language.step(number)
  wording = language.rules[step.rule].wording
  first = try spoken(language, step.parts.get(wording.first), levels - 1)
  between = wording.between else return wording.before.bytes + first + wording.after.bytes
  second = try spoken(language, step.parts.get(wording.first.other()), levels - 1)
  wording.before.bytes + first + between.bytes + second + wording.after.bytes
}

pub spec fn is_called(language: Grammar, number: Number, name: Str) -> Bool {
  spoken(language, number, max_levels) == name.bytes
}

// Returns what the number is called, or none if it can't be built.
internal fn Grammar.name(self, number: Number, levels: Int = max_levels) -> Text? {
  // A taught word is always reproduced, and nothing is made up.
  claim if @words.get(number) is some(word) { result == word }
  claim if result is some(name) {
    spoken(self, number, levels) == name.bytes
  } else {
    spoken(self, number, levels) is none
  }

  if @words.get(number) is some(word) { return word }
  @name_by_rule(number, levels)
}

// Returns what the number would be called if it had no word of its own.
internal fn Grammar.name_by_rule(self, number: Number, levels: Int = max_levels) -> Text? {
  claim if not @words.has(number) {
    if result is some(name) {
      spoken(self, number, levels) == name.bytes
    } else {
      spoken(self, number, levels) is none
    }
  }

  if levels <= 0 { return none }
  step = try @step(number)
  wording = @rules[step.rule].wording
  first = try @name(step.parts.get(wording.first), levels - 1)
  if not wording.speaks_both() { return wording.fill(first, "") }
  wording.fill(first, try @name(step.parts.get(wording.first.other()), levels - 1))
}

pub fn Grammar.is_blank(self) -> Bool { @words.is_empty() }
pub fn Grammar.word_count(self) -> Size { @words.size }
pub fn Grammar.was_taught(self, number: Number) -> Bool { @words.has(number) }
pub fn Grammar.can_name(self, number: Number) -> Bool { @name(number) is not none }

// The numbers that were taught, in order.
pub fn Grammar.taught(self) -> List<Number> { @words.keys().sorted() }

// Whether both give the number the same name, or neither has one for it.
pub fn Grammar.agrees_with(self, other: Grammar, number: Number) -> Bool {
  @name(number) == other.name(number)
}

// Returns what the rules would call a taught number, if its word overrules that.
pub fn Grammar.overruled(self, number: Number) -> Text? {
  // This is never the number's name, so it needn't be read back.
  claim result is none or result != @name(number)

  word = try @words.get(number)
  regular = try @name_by_rule(number)
  if regular == word { none } else { regular }
}

// Whether the number was taught, and the rules would have come up with the same name.
pub fn Grammar.explains(self, number: Number) -> Bool {
  word = @words.get(number) else return false
  @name_by_rule(number) == word
}

// The taught numbers whose words simply have to be remembered, in order.
pub fn Grammar.unexplained(self) -> List<Number> {
  @words.keys().filter(number => not @explains(number)).sorted()
}

// The numbers that she counts by, in order.
pub fn Grammar.units(self) -> List<Number> { Set.of(@rules.map(each => each.unit)).keys().sorted() }

pub fn Grammar.has_rule(self, operation: Operation, unit: Number) -> Bool {
  @rules.any(each => each.operation == operation and each.unit == unit)
}

// The word that was taught for the number.
pub spec fn lesson(language: Grammar, number: Number) -> Word? { language.words.get(number) }

// No taught word differs, except perhaps that of this number.
pub spec fn keeps_others(before: Grammar, after: Grammar, number: Number) -> Bool {
  every other: Number {
    if other != number { lesson(after, other) == lesson(before, other) }
  }
}

// They have the same words and rules, though maybe not in the same order of words.
pub spec fn is_same(a: Grammar, b: Grammar) -> Bool {
  identical(a.rules, b.rules) and every number: Number { lesson(a, number) == lesson(b, number) }
}

// Her guesses depend on nothing else, so restoring the words and the rules restores them too.
pub proof fn guesses_agree(a: Grammar, b: Grammar, number: Number, levels: Int) {
  require is_same(a, b)
  decreases max(levels, 0)
  claim spoken(a, number, levels) == spoken(b, number, levels)

  if levels <= 0 { return }
  step = a.step(number) else return
  wording = a.rules[step.rule].wording
  guesses_agree(a, b, step.parts.get(wording.first), levels - 1)
  guesses_agree(a, b, step.parts.get(wording.first.other()), levels - 1)
}

// All that a lesson about one number can change.
pub type Checkpoint { pub readonly number: Number, word: Word?, rules: List<Rule> }

// The checkpoint has all that `earlier` had and `now` doesn't.
pub spec fn leads_back(saved: Checkpoint, now: Grammar, earlier: Grammar) -> Bool {
  saved.word == lesson(earlier, saved.number)
    and identical(saved.rules, earlier.rules)
    and keeps_others(earlier, now, saved.number)
}

pub fn Grammar.checkpoint(self, number: Number) -> Checkpoint {
  Checkpoint { number, word: @words.get(number), rules: @rules }
}

pub fn Grammar.restore(edit self, saved: Checkpoint) {
  claim every earlier: Grammar {
    if leads_back(saved, old self, earlier) { is_same(self, earlier) }
  }

  match saved.word {
    some(word) => @words[saved.number] = word
    none => _ = @words.swap_remove(saved.number)
  }

  @rules = saved.rules
}
