// Decides which factor of a product is its unit. “Mi han” and “mi gro” fit one rule for twos, or a
// rule each for fives and 25s. The twos explain more at a stroke, and are usually wrong.
import ./grammar { Grammar }
import ./rule { Number, Operation, Parts }

// Whether a pattern that has the multiplier times each of these factors is only the same multiple
// of several units, and no reason to count by the multiplier.
pub fn are_units(language: Grammar, multiplier: Number, factors: [Number]) -> Bool {
  // If two tens fit the pattern, then ten is its unit, even in a hundred tens.
  if factors.any(factor => factor < multiplier) { return false }
  if has_ordinary_pair(factors.filter(factor => factor > multiplier).sorted()) { return false }

  // The other unit may be worded another way, or have its rule by now.
  factors.any(factor => is_multiplied_unit(language, multiplier, factor))
    and language.words.count((number, _) => is_multiplied_unit(language, multiplier, number)) >= 2
}

// Units are made of one another, as 5 and 25 are, or have much in common, as 60 and 100 do. The
// numbers that a language really doubles, such as 3 and 4, have neither. `factors` is in order.
fn has_ordinary_pair(factors: [Number]) -> Bool {
  for at in 1..factors.size {
    (low, high) = (factors[at - 1], factors[at])
    leads_to_unit =
      factors[at..].any(later => later % low == 0 or later > high and later % high == 0)
    if low.gcd(high) < 4 and not leads_to_unit { return true }
  }

  false
}

// Whether the number is the larger factor of a taught product, and has a word of its own.
fn is_multiplied_unit(language: Grammar, multiplier: Number, number: Number) -> Bool {
  if number <= multiplier or not says_product(language, multiplier, number) { return false }
  if not language.was_taught(number) or language.explains(number) { return false }

  // “Mi su” isn't a word of its own, though she has no rule for it yet.
  not (number % multiplier == 0 and says_product(language, multiplier, Number(number / multiplier)))
}

// Whether their product was taught, in a word that has both of their names.
fn says_product(language: Grammar, small: Number, big: Number) -> Bool {
  product = Operation.times.join(Parts { big, small }) else return false
  word = language.words.get(product) else return false
  [small, big].all(
    factor => language.name(factor) is some(name) and name != word and word.contains(name)
  )
}
