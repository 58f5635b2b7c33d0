// What she can see coming: the words that she'll need, and the names that will clash.
import ./grammar { Grammar, is_called, max_levels, spoken }
import ./rule { Number, Range, Rule, largest }

// How many numbers she counts through when she looks ahead.
const horizon = 1000

// Two numbers that have the same name.
pub type Clash { internal name: Text, internal first: Number, internal second: Number }

internal spec fn sound_alike(language: Grammar, a: Number, b: Number) -> Bool {
  a != b
    and spoken(language, a, max_levels) is some(name)
    and spoken(language, b, max_levels) == name
}

// The two numbers still sound the same, whatever their name is now.
pub spec fn persists(clash: Clash, language: Grammar) -> Bool {
  sound_alike(language, clash.first, clash.second)
}

// The number was taught, or is among the first thousand or the thousand from `next` on.
spec fn is_in_sight(language: Grammar, next: Number, number: Number) -> Bool {
  language.words.has(number) or number <= 1000 or next <= number < next + 1000
}

// No two numbers that are in sight have the same name.
pub spec fn looks_clear(language: Grammar, next: Number) -> Bool {
  every a: Number {
    every b: Number {
      if is_in_sight(language, next, a) and is_in_sight(language, next, b) {
        not sound_alike(language, a, b)
      }
    }
  }
}

// Returns the number whose word she should ask for in order to say this one, or none if she can
// say it already.
pub fn word_needed(language: Grammar, number: Number) -> Number? {
  // She asks exactly when she's stuck, and never for a word that she has.
  claim (result is none) == (language.name(number) is not none)
  claim if result is some(needed) { language.name(needed) is none }

  if language.name(number) is not none { return none }

  var lacking = number
  for _ in 0..max_levels { lacking = nameless_part(language, lacking) else break }

  // For a million, a language of fives needs a word for 25, and not one for a million.
  for each in language.rules {
    limit = first_product_beyond(each) else continue
    if lacking % each.unit == 0 and limit <= lacking and language.name(limit) is none {
      return limit
    }
  }

  lacking
}

// The rule that builds the number says the name of this part.
spec fn is_spoken_in(language: Grammar, number: Number, part: Number) -> Bool {
  step = language.step(number) else return false
  wording = language.rules[step.rule].wording
  part == step.parts.get(wording.first)
    or wording.between is not none and part == step.parts.get(wording.first.other())
}

fn nameless_part(language: Grammar, number: Number) -> Number? {
  // She lacks just the parts that she would have to say, and overlooks none of them.
  claim if result is some(part) {
    is_spoken_in(language, number, part) and language.name(part) is none
  }

  claim every part: Number {
    if is_spoken_in(language, number, part) and language.name(part) is none { result is not none }
  }

  step = try language.step(number)
  parts = step.parts
  wording = language.rules[step.rule].wording
  if wording.speaks(:small) and language.name(parts.small) is none { return parts.small }
  if wording.speaks(:big) and language.name(parts.big) is none { parts.big } else { none }
}

// The first multiple of its unit that a rule for products doesn't reach.
fn first_product_beyond(product: Rule) -> Number? {
  if product.operation is not :times { return none }
  Number.of(try (try product.smalls.high.checked_add(1)).checked_mul(product.unit))
}

// Returns the grammar that would name the number by piling up a unit, as in "hand hand" for five
// fives, if that's all that stands in her way.
pub fn piled_up(language: Grammar, number: Number) -> Grammar? {
  at = try language.rules.find_where(each => first_product_beyond(each) == number)
  var bolder = copy language
  used = language.rules[at]
  bolder.rules[at] = Rule { ..used, smalls: Range { low: used.smalls.low, high: largest } }
  if bolder.name(number) is none { none } else { bolder }
}

// Returns the lowest number that she knows she'll need a word for. She counts through the small
// numbers, and tries the edges of her rules and the very largest flocks.
pub fn first_gap(language: Grammar) -> Number? {
  var trials = count_from(1) + count_from(largest - horizon + 1)
  trials.append(language.words.filter_map((number, _) => Number.of(try number.checked_add(1))))
  for each in language.rules {
    if first_product_beyond(each) is some(limit) { trials.push(limit) }
    for edge in [each.unit, each.bigs.high] {
      if edge.checked_add(each.unit) is some(next) { trials.push(Number(next)) }
    }
  }

  trials.filter_map(number => word_needed(language, number)).min()
}

// Returns the first clash among the small numbers, the taught ones, those from `next` on and those
// that have clashed before.
pub fn first_clash(language: Grammar, next: Number, known: [Clash] = []) -> Clash? {
  // She never complains of a clash that isn't there.
  claim if result is some(clash) {
    clash.first < clash.second
      and is_called(language, clash.first, clash.name)
      and is_called(language, clash.second, clash.name)
  }

  // She overlooks no clash that's in sight.
  claim if result is none { looks_clear(language, next) }

  // She finds none only if every clash that she knew of is mended.
  claim if result is none { known.all(clash => not persists(clash, language)) }

  var numbers = count_from(1) + count_from(next) + language.words.keys()
  numbers += known.map(clash => clash.first) + known.map(clash => clash.second)
  numbers.sort()
  numbers.dedup()
  prove every number: Number {
    if is_in_sight(language, next, number) { numbers.has(number) }
  }

  var owners = Map<Text, Number>()
  for at, number in numbers {
    invariant every name, owner in owners {
      numbers[..at].has(owner) and is_called(language, owner, name)
    }

    invariant every seen in numbers[..at] {
      spoken(language, seen, max_levels) is none or any _name, owner in owners { owner == seen }
    }

    name = language.name(number) else continue
    if owners.get(name) is some(first) { return Clash { name, first, second: number } }
    owners[name] = number
  }

  // Each name had one owner, and these numbers include those in sight and those of known clashes.
  prove every a in numbers {
    every b in numbers { not sound_alike(language, a, b) }
  }

  prove every clash in known { not persists(clash, language) } by {
    prove numbers.has(clash.first) and numbers.has(clash.second)
  }

  none
}

fn count_from(first: Number) -> List<Number> {
  claim every number: Number {
    if first <= number < first + horizon { result.has(number) }
  } by {
    prove if first <= number < first + horizon { result[number - first] == number }
  }

  List.filled_by(min(horizon, largest - first + 1), offset => Number(first + offset))
}
