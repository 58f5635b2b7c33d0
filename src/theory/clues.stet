// Looks inside the words that aren't explained yet, and proposes rules that could have built them.
import ./echoes { Echoes }
import ./factors
import ./grammar { Grammar }
import ./rule { Number, Operation, Parts, Range, Role, Rule, Wording, clings, largest }

// What a word seems to be made of. It's a rule that doesn't yet say what its unit is, or which
// numbers it covers.
data Pattern { operation: Operation, wording: Wording, unspoken: Number? }

// A taught number that fits a pattern. It's plain if the fit is unlikely to be chance.
// `order` counts the fits that she found before this one.
data Witness { parts: Parts, is_plain: Bool, order: Int }

pub data Proposal {
  rule: Rule,
  witnesses: Int,         // how many unexplained words fit its pattern
  witnesses_needed: Int,  // how many it has to explain before she believes it
  is_bold: Bool,          // whether it reaches as far as its pattern sensibly can
}

pub fn starts_with_gap(text: Str) -> Bool { text.starts_with(" ") or text.starts_with("-") }
pub fn ends_with_gap(text: Str) -> Bool { text.ends_with(" ") or text.ends_with("-") }

// `unexplained` has to be in order.
pub fn proposals(language: Grammar, echoes: Echoes, unexplained: [Number]) -> List<Proposal> {
  var units = Units { known: Set.of(unexplained) }
  units.known.extend(language.rules.map(each => each.unit))

  var fits = List<(Pattern, Number, List<Witness>)>()
  for pattern, witnesses in find_patterns(language, echoes, unexplained) {
    // Most patterns are in just one word, and aren't worth the search for their units.
    if not is_enough(witnesses) { continue }

    var by_unit = Map<Number, List<Witness>>()
    for witness in witnesses {
      for unit in units.fitting(language, pattern.operation, witness.parts) {
        by_unit.get_or_insert(unit, []).push(witness)
      }
    }

    for unit, fitting in by_unit {
      if not is_enough(fitting) { continue }

      smalls = fitting.map(witness => witness.parts.small)
      if pattern.operation is :times and factors.are_units(language, unit, smalls) { continue }
      fits.push((pattern, unit, fitting))
    }
  }

  // A tie between rules goes to the one that she came upon first.
  fits.sort_by_int(((_, _, witnesses)) => witnesses[0].order)
  taught = language.taught()
  fits.flat_map(
    ((pattern, unit, witnesses)) => generalize(language, taught, pattern, unit, witnesses)
  )
}

fn is_enough(witnesses: [Witness]) -> Bool {
  witnesses.size >= 2 or witnesses.any(witness => witness.is_plain)
}

fn find_patterns(
  language: Grammar,
  echoes: Echoes,
  numbers: [Number],
) -> Map<Pattern, List<Witness>> {
  var patterns = Map<Pattern, List<Witness>>(), order = 0
  for number in numbers {
    word = language.words.get(number) else panic("only taught numbers are examined")
    for (pattern, parts) in patterns_in(language, number, word, echoes.hear(language, number)) {
      witness = Witness { parts, is_plain: is_plain(pattern.wording, word), order }
      patterns.get_or_insert(pattern, []).push(witness)
      order += 1
    }
  }

  patterns
}

fn patterns_in(
  language: Grammar,
  number: Number,
  word: Str,
  heard: Set<Number>,
) -> List<(Pattern, Parts)> {
  var found = List<(Pattern, Parts)>()
  for part in heard {
    if part == number { continue }

    name = language.name(part) else continue
    for (operation, role, parts) in sums_with(number, part) {
      if operation is :again and not is_repetition(language, word, parts) { continue }

      other = parts.get(role.other())
      other_name = if heard.has(other) { language.name(other) } else { none }
      for wording in wordings(word, role, name, other_name) {
        unspoken = if wording.speaks_both() { none } else { some(other) }
        found.push((Pattern { operation, wording, unspoken }, parts))
      }
    }
  }

  found
}

// The ways to make `number` from `part` and one other number, each with the role that `part` has.
fn sums_with(number: Number, part: Number) -> List<(Operation, Role, Parts)> {
  others: List<(Operation, Role, Int?)> = [
    (:times, :small, number / part),
    (:times, :big, number / part),
    (:again, :big, number - part),
    (:again, :small, number - part),
    (:plus, :small, number - part),
    (:plus, :big, number - part),
    (:minus, :small, number.checked_add(part)),
    (:minus, :big, part - number),
  ]

  others.filter_map(((operation, role, other)) => {
    parts = Parts.of(role, part, try Number.of(try other))
    is_fit = operation.join(parts) == number and could_have_unit(operation, parts)
    if is_fit { (operation, role, parts) } else { none }
  })
}

// Whether some unit would split a number into these parts.
fn could_have_unit(operation: Operation, parts: Parts) -> Bool {
  Parts { big, small } = parts
  match operation {
    :times => big > 1
    :again => big % small == 0
    :plus => small < big
    :minus => is_natural_shortfall(small, big)
  }
}

// The numbers that may be units, and those of them that divide each big part seen so far.
data Units { known: Set<Number>, divisors: Map<Number, List<Number>> = Map() }

// The units by which the operation would split its number into exactly these parts.
fn Units.fitting(edit self, language: Grammar, operation: Operation, parts: Parts) -> List<Number> {
  Parts { big, small } = parts
  match operation {
    :times => [big]
    :again => [small]
    :plus | :minus => {
      if not @divisors.has(big) {
        @divisors[big] = @known.filter(unit => unit <= big / 2 and big % unit == 0).keys()
      }

      var units = @divisors[big].filter(unit => small < unit)
      if language.words.has(big) { units.push(big) }
      units.filter(unit => operation is :plus or is_natural_shortfall(small, unit))
    }
  }
}

// People say "two short of twenty" and "ten short of fifty". Nobody says "four short of five" or
// "seventeen short of forty-eight", so such a fit is chance.
fn is_natural_shortfall(shortfall: Number, unit: Number) -> Bool {
  shortfall <= unit / 2 and (shortfall <= 5 or unit % shortfall == 0)
}

// Whether the word could be the big part with the small one said once more, as XXX is.
fn is_repetition(language: Grammar, word: Str, parts: Parts) -> Bool {
  unit = language.name(parts.small) else return false
  word.count(unit) >= 2
}

// The wordings that begin with the part called `name` and give this word.
fn wordings(word: Str, first: Role, name: Str, other_name: Text?) -> List<Wording> {
  var found = List<Wording>()
  (before, some(rest)) = word.cut_text(name) else return found
  if before.is_empty() and rest.is_empty() { return found }

  found.push(Wording { before, first, after: rest })
  if word.cut_last_text(name) is (longer, some(after)) and longer != before {
    found.push(Wording { before: longer, first, after })
  }

  if other_name is some(other) and rest.cut_last_text(other) is (between, some(after)) {
    found.push(Wording { before, first, between, after })
  }

  found.filter(wording => not clings(wording.between else "") and not clings(wording.after))
}

// A short name can turn up inside a longer word by chance. One word is enough to go on only if it
// has both parts, and they stand apart or make up most of it.
fn is_plain(wording: Wording, word: Str) -> Bool {
  between = wording.between else return false
  stands_apart = starts_with_gap(between) and ends_with_gap(between)
  stands_apart or wording.filler_size() * 2 < word.size
}

// Turns a pattern into rules: one that reaches as far as it sensibly can, and narrower ones that
// keep to the cases that have been seen.
fn generalize(
  language: Grammar,
  taught: [Number],
  pattern: Pattern,
  unit: Number,
  witnesses: [Witness],
) -> List<Proposal> {
  Pattern { operation, wording, unspoken } = pattern
  is_plain = witnesses.any(witness => witness.is_plain)
  seen_bigs = span(witnesses.map(witness => witness.parts.big))
  seen_smalls = span(witnesses.map(witness => witness.parts.small))
  var bigs: List<Range> = [wide_bigs(language, taught, pattern, unit, seen_bigs)]
  var smalls: List<Range> = [wide_smalls(operation, unit, seen_smalls)]
  if operation is :plus | :minus { bigs.push_unique(seen_bigs) }
  if operation is :plus {
    smalls.push_unique(Range { low: seen_smalls.low, high: unit - 1 })
    smalls.push_unique(seen_smalls)
  }

  if unspoken is some(only) {
    if wording.first is :big { smalls = [Range.only(only)] } else { bigs = [Range.only(only)] }
  }

  var found = List<Proposal>()
  for i, big_range in bigs {
    for j, small_range in smalls {
      is_bold = i == 0 and j == 0
      found.push(Proposal {
        rule: Rule { operation, unit, bigs: big_range, smalls: small_range, wording },
        witnesses: witnesses.size,
        witnesses_needed: if is_plain and is_bold { 1 } else { 2 },
        is_bold,
      })
    }
  }

  found
}

fn span(numbers: [Number]) -> Range {
  (some(low), some(high)) = (numbers.min(), numbers.max()) else panic("a pattern has a witness")
  Range { low, high }
}

fn wide_bigs(
  language: Grammar,
  taught: [Number],
  pattern: Pattern,
  unit: Number,
  seen: Range,
) -> Range {
  match pattern.operation {
    :times => Range.only(unit)

    // She will repeat a word twice as often as she has heard it repeated.
    :again => Range { low: unit, high: Number(seen.high.saturating_mul(2).saturating_add(unit)) }

    // The rule reaches back to the unit, unless the numbers there are known to go another way.
    :plus | :minus => {
      is_late = seen.low > unit and starts_otherwise(language, taught, pattern, unit, seen.low)
      Range { low: if is_late { seen.low } else { unit }, high: largest }
    }
  }
}

// Whether the pattern would build a taught number from a big part below this one, where it can't be
// trusted. It can if she multiplies the unit and the word fits, though another rule explains it.
fn starts_otherwise(
  language: Grammar,
  taught: [Number],
  pattern: Pattern,
  unit: Number,
  big: Number,
) -> Bool {
  is_multiplied = language.rules.any(each => each.operation is :times and each.unit == unit)

  // She looks downward, since there may be thousands of numbers below the unit.
  for at in reverse 0..taught.partition_point(number => number < big) {
    parts = pattern.operation.split(taught[at], unit) else continue
    if parts.big >= big { continue }
    if not is_multiplied or worded(language, pattern.wording, parts) != language.name(taught[at]) {
      return true
    }
  }

  false
}

fn worded(language: Grammar, wording: Wording, parts: Parts) -> Text? {
  first = try language.name(parts.get(wording.first))
  wording.fill(first, try language.name(parts.get(wording.first.other())))
}

fn wide_smalls(operation: Operation, unit: Number, seen: Range) -> Range {
  match operation {
    // Once a unit has been multiplied by itself, it can be multiplied by anything.
    :times => Range {
      low: min(seen.low, 2),
      high: if seen.high < unit { unit - 1 } else { largest },
    }
    :again | :minus => seen
    :plus => Range { low: 1, high: unit - 1 }
  }
}
