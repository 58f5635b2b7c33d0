// Finds the units that a pattern could have.
import ./factors
import ./grammar { Grammar }
import ./patterns { Pattern, Witness, is_natural_shortfall }
import ./rule { Number, Operation, Parts }

// A pattern with one of its units, and the witnesses that fit both.
pub data Fit { pattern: Pattern, unit: Number, witnesses: List<Witness> }

// Returns the fits that have enough witnesses to be worth a try.
pub fn fits(
  language: Grammar,
  unexplained: [Number],
  found: Map<Pattern, List<Witness>>,
) -> List<Fit> {
  var units = Units { known: Set.of(unexplained) }
  units.known.extend(language.rules.map(each => each.unit))

  var kept = List<Fit>()
  for pattern, witnesses in found {
    // Most patterns are in just one word, and aren't worth the search for their units.
    if not is_enough(witnesses) { continue }

    var by_unit = Map<Number, List<Witness>>()
    for witness in witnesses {
      for unit in units.fitting(language, pattern.operation, witness.parts) {
        by_unit.get_or_insert(unit, []).push(witness)
      }
    }

    for unit, fitting in by_unit {
      if not is_enough(fitting) { continue }

      smalls = fitting.map(witness => witness.parts.small)
      if pattern.operation is :times and factors.are_units(language, unit, smalls) { continue }
      kept.push(Fit { pattern, unit, witnesses: fitting })
    }
  }

  kept
}

fn is_enough(witnesses: [Witness]) -> Bool {
  witnesses.size >= 2 or witnesses.any(witness => witness.is_plain)
}

// The numbers that may be units, and those of them that divide each big part seen so far.
data Units { known: Set<Number>, divisors: Map<Number, List<Number>> = Map() }

// The units by which the operation would split its number into exactly these parts.
fn Units.fitting(edit self, language: Grammar, operation: Operation, parts: Parts) -> List<Number> {
  Parts { big, small } = parts
  match operation {
    :times => [big]
    :again => [small]
    :plus | :minus => {
      if not @divisors.has(big) {
        @divisors[big] = @known.filter(unit => unit <= big / 2 and big % unit == 0).keys()
      }

      var units = @divisors[big].filter(unit => small < unit)
      if language.words.has(big) { units.push(big) }
      units.filter(unit => operation is :plus or is_natural_shortfall(small, unit))
    }
  }
}
