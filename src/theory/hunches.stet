// Rules that no word has shown yet. When a new unit turns up, she expects it to behave as the one
// below it does.
import ./grammar { Grammar }
import ./patterns
import ./rule { Number, Range, Rule, Wording, largest }

pub fn add_hunches(edit language: Grammar) {
  var numbers = Set.of(language.unexplained())
  numbers.extend(language.rules.map(each => each.unit))
  for number in numbers.keys().sorted() {
    is_unit = language.rules.any(each => each.unit == number)
    if number == 1 or not (is_unit or looks_like_unit(language, number)) { continue }

    if not language.has_rule(:times, number) {
      adopt(edit language, product_hunches(language, number))
    }

    if not language.has_rule(:plus, number) { adopt(edit language, sum_hunches(language, number)) }
  }
}

// The rules of the largest unit that's below this number.
fn rules_below(language: Grammar, number: Number) -> List<Rule> {
  nearest = language.units().filter(unit => unit < number).max() else return []
  language.rules.filter(each => each.unit == nearest)
}

// A fresh word for a multiple of a unit, above all of its regular multiples, is taken for a new
// unit. "Hundred" is one. "Twenty" isn't, because of "sixty", and "eighty" isn't fresh.
fn looks_like_unit(language: Grammar, number: Number) -> Bool {
  below = rules_below(language, number)
  product = below.first_where(each => each.operation is :times) else return false
  if number % product.unit != 0 { return false }

  has_regular_above = language.words.any((other, _) => {
    other > number and product.split(other) is not none and language.explains(other)
  })

  not has_regular_above and not is_near_miss(language, number)
}

// Whether the word is mostly what the rules would have made it.
fn is_near_miss(language: Grammar, number: Number) -> Bool {
  (some(word), some(regular)) =
    (language.name(number), language.name_by_rule(number)) else return false

  max(word.common_prefix(regular).size, word.common_suffix(regular).size) * 2 > word.size
}

fn product_hunches(language: Grammar, unit: Number) -> List<Rule> {
  bigs = Range.only(unit)
  if wording_around_one(language, unit) is some(wording) {
    smalls = Range { low: 1, high: unit - 1 }
    return [Rule { operation: :times, unit, bigs, smalls, wording }]
  }

  rules_below(language, unit)
    .filter(each => each.operation is :times and each.wording.speaks_both())
    .map(each => Rule { ..each, unit, bigs, smalls: Range { low: 2, high: unit - 1 } })
}

// If a unit is called "one hundred", its multiples presumably replace the "one".
fn wording_around_one(language: Grammar, unit: Number) -> Wording? {
  one = try language.name(1)
  word = try language.name(unit)
  if word.strip_prefix(one) is some(after) and patterns.starts_with_gap(after) {
    return Wording { first: :small, after }
  }

  before = try word.strip_suffix(one)
  if patterns.ends_with_gap(before) { Wording { before, first: :small } } else { none }
}

fn sum_hunches(language: Grammar, unit: Number) -> List<Rule> {
  rules_below(language, unit)
    .filter(each => each.operation is :plus and each.wording.speaks_both())
    .filter(each => each.bigs.high == largest)
    .map(each => {
      high = if each.smalls.high == each.unit - 1 { unit - 1 } else { each.smalls.high }
      smalls = Range { low: each.smalls.low, high }
      Rule { ..each, unit, bigs: Range { low: unit, high: largest }, smalls }
    })
}

// Adds the rules, unless they would contradict a word that's explained without them.
fn adopt(edit language: Grammar, hunches: [Rule]) {
  if hunches.is_empty() { return }

  kept = language.rules
  unexplained = Set.of(language.unexplained())
  for hunch in hunches { language.add_rule(hunch) }
  if not unexplained.has_all(Set.of(language.unexplained())) { language.rules = kept }
}
