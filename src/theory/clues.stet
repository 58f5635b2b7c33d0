// Looks inside the words that aren't explained yet, and proposes rules that could have built them.
import ./grammar { Grammar }
import ./reading
import ./rule { Number, Operation, Parts, Range, Role, Rule, Wording, clings, largest }

// What a word seems to be made of. It's a rule that doesn't yet say which numbers it covers.
data Pattern { operation: Operation, unit: Number, wording: Wording, unspoken: Number? }

// A taught number that fits a pattern. It's plain if the fit is unlikely to be chance.
data Witness { parts: Parts, is_plain: Bool }

pub data Proposal {
  rule: Rule,
  witnesses: Int,         // how many unexplained words fit its pattern
  witnesses_needed: Int,  // how many it has to explain before she believes it
  is_bold: Bool,          // whether it reaches as far as its pattern sensibly can
}

pub fn starts_with_gap(text: Str) -> Bool { text.starts_with(" ") or text.starts_with("-") }
pub fn ends_with_gap(text: Str) -> Bool { text.ends_with(" ") or text.ends_with("-") }

// `unexplained` has to be in order.
pub fn proposals(language: Grammar, unexplained: [Number]) -> List<Proposal> {
  var units = Set.of(unexplained)
  units.extend(language.rules.map(each => each.unit))

  var patterns = Map<Pattern, List<Witness>>()
  for number in unexplained {
    for (pattern, witness) in patterns_in(language, number, units) {
      patterns.get_or_insert(pattern, []).push_unique(witness)
    }
  }

  var all = List<Proposal>()
  for pattern, witnesses in patterns { all.append(generalize(language, pattern, witnesses)) }
  all
}

fn patterns_in(language: Grammar, number: Number, units: Set<Number>) -> List<(Pattern, Witness)> {
  word = language.words.get(number) else panic("only taught numbers are examined")
  heard = reading.numbers_within(language, word) catch reading.Tangled {} { return [] }

  var found = List<(Pattern, Witness)>()
  for part in heard {
    if part == number { continue }
    for (operation, role, parts) in sums_with(number, part) {
      name = language.name(part) else continue
      other = parts.get(role.other())
      other_name = if heard.has(other) { language.name(other) } else { none }
      if operation is :again and not is_repetition(language, word, parts) { continue }

      fitting_units = units_for(language, operation, parts, units)
      for wording in wordings(word, role, name, other_name) {
        unspoken = if wording.speaks_both() { none } else { some(other) }
        witness = Witness { parts, is_plain: is_plain(wording, word) }
        for unit in fitting_units {
          found.push((Pattern { operation, unit, wording, unspoken }, witness))
        }
      }
    }
  }

  found
}

// The ways to make `number` from `part` and one other number, each with the role that `part` has.
fn sums_with(number: Number, part: Number) -> List<(Operation, Role, Parts)> {
  others: List<(Operation, Role, Int?)> = [
    (:times, :small, number / part),
    (:times, :big, number / part),
    (:again, :big, number - part),
    (:again, :small, number - part),
    (:plus, :small, number - part),
    (:plus, :big, number - part),
    (:minus, :small, number.checked_add(part)),
    (:minus, :big, part - number),
  ]

  others.filter_map(((operation, role, other)) => {
    parts = Parts.of(role, part, try Number.of(try other))
    if operation.join(parts) == number { (operation, role, parts) } else { none }
  })
}

// The units by which the operation would split its number into exactly these parts.
fn units_for(
  language: Grammar,
  operation: Operation,
  parts: Parts,
  known: Set<Number>,
) -> List<Number> {
  Parts { big, small } = parts
  match operation {
    :times => if big > 1 { [big] } else { [] }
    :again => if big % small == 0 { [small] } else { [] }
    :plus | :minus => {
      var units = known.filter(unit => small < unit <= big / 2 and big % unit == 0).keys()
      if small < big and language.words.has(big) { units.push(big) }
      units.filter(unit => operation is :plus or is_natural_shortfall(small, unit))
    }
  }
}

// People say "two short of twenty" and "ten short of fifty". Nobody says "four short of five" or
// "seventeen short of forty-eight", so such a fit is chance.
fn is_natural_shortfall(shortfall: Number, unit: Number) -> Bool {
  shortfall <= unit / 2 and (shortfall <= 5 or unit % shortfall == 0)
}

// Whether the word could be the big part with the small one said once more, as XXX is.
fn is_repetition(language: Grammar, word: Str, parts: Parts) -> Bool {
  unit = language.name(parts.small) else return false
  word.count(unit) >= 2
}

// The wordings that begin with the part called `name` and give this word.
fn wordings(word: Str, first: Role, name: Str, other_name: Text?) -> List<Wording> {
  var found = List<Wording>()
  (before, some(rest)) = word.cut_text(name) else return found
  if before.is_empty() and rest.is_empty() { return found }

  found.push(Wording { before, first, after: rest })
  if word.cut_last_text(name) is (longer, some(after)) and longer != before {
    found.push(Wording { before: longer, first, after })
  }

  if other_name is some(other) and rest.cut_last_text(other) is (between, some(after)) {
    found.push(Wording { before, first, between, after })
  }

  found.filter(wording => not clings(wording.between else "") and not clings(wording.after))
}

// A short name can turn up inside a longer word by chance. One word is enough to go on only if it
// has both parts, and they stand apart or make up most of it.
fn is_plain(wording: Wording, word: Str) -> Bool {
  between = wording.between else return false
  stands_apart = starts_with_gap(between) and ends_with_gap(between)
  stands_apart or wording.filler_size() * 2 < word.size
}

// Turns a pattern into rules: one that reaches as far as it sensibly can, and narrower ones that
// keep to the cases that have been seen.
fn generalize(language: Grammar, pattern: Pattern, witnesses: [Witness]) -> List<Proposal> {
  Pattern { operation, unit, wording, unspoken } = pattern
  is_plain = witnesses.any(witness => witness.is_plain)
  if witnesses.size < 2 and not is_plain { return [] }

  seen_bigs = span(witnesses.map(witness => witness.parts.big))
  seen_smalls = span(witnesses.map(witness => witness.parts.small))
  var bigs: List<Range> = [wide_bigs(language, pattern, seen_bigs)]
  var smalls: List<Range> = [wide_smalls(pattern, seen_smalls)]
  if operation is :plus | :minus { bigs.push_unique(seen_bigs) }
  if operation is :plus {
    smalls.push_unique(Range { low: seen_smalls.low, high: unit - 1 })
    smalls.push_unique(seen_smalls)
  }

  if unspoken is some(only) {
    if wording.first is :big { smalls = [Range.only(only)] } else { bigs = [Range.only(only)] }
  }

  var found = List<Proposal>()
  for i, big_range in bigs {
    for j, small_range in smalls {
      is_bold = i == 0 and j == 0
      found.push(Proposal {
        rule: Rule { operation, unit, bigs: big_range, smalls: small_range, wording },
        witnesses: witnesses.size,
        witnesses_needed: if is_plain and is_bold { 1 } else { 2 },
        is_bold,
      })
    }
  }

  found
}

fn span(numbers: [Number]) -> Range {
  (some(low), some(high)) = (numbers.min(), numbers.max()) else panic("a pattern has a witness")
  Range { low, high }
}

fn wide_bigs(language: Grammar, pattern: Pattern, seen: Range) -> Range {
  unit = pattern.unit
  match pattern.operation {
    :times => Range.only(unit)

    // She will repeat a word twice as often as she has heard it repeated.
    :again => Range { low: unit, high: Number(seen.high.saturating_mul(2).saturating_add(unit)) }

    // The rule reaches back to the unit, unless the numbers there are known to go another way.
    :plus | :minus => {
      starts_late = language.words.any((number, _) => {
        pattern.operation.split(number, unit) is some(parts) and parts.big < seen.low
      })

      Range { low: if starts_late { seen.low } else { unit }, high: largest }
    }
  }
}

fn wide_smalls(pattern: Pattern, seen: Range) -> Range {
  unit = pattern.unit
  match pattern.operation {
    // Once a unit has been multiplied by itself, it can be multiplied by anything.
    :times => Range {
      low: min(seen.low, 2),
      high: if seen.high < unit { unit - 1 } else { largest },
    }
    :again | :minus => seen
    :plus => Range { low: 1, high: unit - 1 }
  }
}
