// Widens a pattern and its unit into rules, which also cover numbers that weren't taught.
import ./grammar { Grammar }
import ./patterns { Pattern }
import ./rule { Number, Operation, Parts, Range, Rule, Wording, largest }
import ./units { Fit }

pub data Proposal {
  rule: Rule,
  witnesses: Int,         // how many unexplained words fit its pattern
  witnesses_needed: Int,  // how many it has to explain before she believes it
  is_bold: Bool,          // whether it reaches as far as its pattern sensibly can
}

// `taught` is `language.taught()`. That sorts every lesson, so it's done once, and not for each
// fit.
pub type Widener { language: read Grammar, taught: List<Number> }

pub fn Widener.new(language: Grammar) -> Widener { Widener { language, taught: language.taught() } }

// Turns a pattern into rules: one that reaches as far as it sensibly can, and narrower ones that
// keep to the cases that have been seen.
pub fn Widener.widen(self, fit: Fit) -> List<Proposal> {
  Fit { pattern, unit, witnesses } = fit
  Pattern { operation, wording, unspoken } = pattern
  has_plain_witness = witnesses.any(witness => witness.is_plain)
  seen_bigs = span(witnesses.map(witness => witness.parts.big))
  seen_smalls = span(witnesses.map(witness => witness.parts.small))
  var bigs: List<Range> = [@wide_bigs(pattern, unit, seen_bigs)]
  var smalls: List<Range> = [wide_smalls(operation, unit, seen_smalls)]
  if operation is :plus | :minus { bigs.push_unique(seen_bigs) }
  if operation is :plus {
    smalls.push_unique(Range { low: seen_smalls.low, high: unit - 1 })
    smalls.push_unique(seen_smalls)
  }

  if unspoken is some(only) {
    if wording.first is :big { smalls = [Range.only(only)] } else { bigs = [Range.only(only)] }
  }

  var found = List<Proposal>()
  for i, big_range in bigs {
    for j, small_range in smalls {
      is_bold = i == 0 and j == 0
      found.push(Proposal {
        rule: Rule { operation, unit, bigs: big_range, smalls: small_range, wording },
        witnesses: witnesses.size,
        witnesses_needed: if has_plain_witness and is_bold { 1 } else { 2 },
        is_bold,
      })
    }
  }

  found
}

fn span(numbers: [Number]) -> Range {
  (some(low), some(high)) = (numbers.min(), numbers.max()) else panic("a pattern has a witness")
  Range { low, high }
}

fn Widener.wide_bigs(self, pattern: Pattern, unit: Number, seen: Range) -> Range {
  match pattern.operation {
    :times => Range.only(unit)

    // She will repeat a word twice as often as she has heard it repeated.
    :again => Range { low: unit, high: Number(seen.high.saturating_mul(2).saturating_add(unit)) }

    // The rule reaches back to the unit, unless a lesson holds it back.
    :plus | :minus => {
      is_late = seen.low > unit and @is_held_back(pattern, unit, seen.low)
      Range { low: if is_late { seen.low } else { unit }, high: largest }
    }
  }
}

// Whether a lesson keeps a sum or a shortfall from covering big parts below `lowest_big`. A rule
// from "twenty-one" could reach back to ten, and would then cover 11, but that was taught as
// "eleven". So the rule starts at twenty.
//
// Any lesson that the longer reach would cover holds the rule back, with one exception. If she
// multiplies the unit, she trusts it, and overlooks a lesson that's worded just as the pattern
// would word it. Such a word isn't among the witnesses when another rule already explains it.
fn Widener.is_held_back(self, pattern: Pattern, unit: Number, lowest_big: Number) -> Bool {
  is_multiplied = @language.has_rule(:times, unit)

  // She looks downward, since there may be thousands of numbers below the unit.
  for at in reverse 0..@taught.partition_point(number => number < lowest_big) {
    number = @taught[at]
    parts = pattern.operation.split(number, unit) else continue
    if parts.big >= lowest_big { continue }

    is_overlooked =
      is_multiplied and worded(@language, pattern.wording, parts) == @language.name(number)
    if not is_overlooked { return true }
  }

  false
}

fn worded(language: Grammar, wording: Wording, parts: Parts) -> Text? {
  first = try language.name(parts.get(wording.first))
  wording.fill(first, try language.name(parts.get(wording.first.other())))
}

fn wide_smalls(operation: Operation, unit: Number, seen: Range) -> Range {
  match operation {
    // Once a unit has been multiplied by itself, it can be multiplied by anything.
    :times => Range {
      low: min(seen.low, 2),
      high: if seen.high < unit { unit - 1 } else { largest },
    }
    :again | :minus => seen
    :plus => Range { low: 1, high: unit - 1 }
  }
}
