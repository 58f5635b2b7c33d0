// Whether twice each of the factors is taken for two of a unit, when each has a word of its own.
fn are_doubled_units(factors: [Number], prefix: Str = "mi ") -> Bool {
  var language = Grammar {}
  for factor in factors { language.words[factor] = "<{factor}>" }
  language.words[2] = "mi"
  for factor in factors {
    language.words[2 * factor] = "{prefix}{language.words[factor]}"
  }

  are_units(language, 2, factors)
}

test "units needn't be multiples of one another" {
  expect are_doubled_units([5, 25])
    and are_doubled_units([12, 20])
    and are_doubled_units([10, 60, 100])
}

test "one small double doesn't outweigh the units" {
  expect are_doubled_units([2, 5, 25]) and are_doubled_units([3, 10, 100])
}

test "small numbers aren't units, and nor are their doubles" {
  expect not are_doubled_units([3, 4]) and not are_doubled_units([4, 6])
  expect not are_doubled_units([3, 9, 11]) and not are_doubled_units([3, 6, 12])
}

test "a word that doesn't say two can't be read as two of a unit" {
  expect not are_doubled_units([5, 25], prefix: "bi")
}
