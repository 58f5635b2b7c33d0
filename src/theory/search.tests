import ./languages { one_short }

test "she gives up on the wrong way to fall short, when it would take many rules" {
  words = Map.of(List.filled_by(620, at => at + 1), n => (Number(n), Word(one_short(n))))
  language = Grammar { words, rules: rules_for(words) }
  expect language.unexplained() == [1, 2, 3, 5, 25] and language.rules.size == 5
  expect language.name(622) == one_short(622)
}

// It counts by tens, hundreds and thousands. The last are called "agro" in one dialect, which is so
// like "gro" that she has no hunch about them at first, and in the other they're multiplied from
// behind.
fn thousands(n: Int, is_backward: Bool) -> Text {
  if n <= 10 {
    return ["ka", "mi", "su", "lo", "pe", "ru", "ti", "wo", "bi", "ze"][n - 1]
  }

  top = if is_backward { "tam" } else { "agro" }
  (unit, word) = if n < 100 { (10, "ze") } else if n < 1000 { (100, "gro") } else { (1000, top) }
  rest = n % unit
  if rest > 0 {
    return "{thousands(n - rest, is_backward)} na {thousands(rest, is_backward)}"
  }

  if n == unit { return word }

  multiplier = thousands(n / unit, is_backward)
  if is_backward and unit == 1000 { "{word}-{multiplier}" } else { "{multiplier}-{word}" }
}

test "in a hurry, she explains all the scattered numbers that she would at leisure" {
  is_backward = each(false, true)
  scattered = List.filled_by(180, at => (at % 60 + 2) * 1000 + at * at * 7 % 997 + 1)
  numbers = List.filled_by(130, at => at + 1) + [1000] + scattered
  words = Map.of(numbers, n => (Number(n), Word(thousands(n, is_backward))))
  language = Grammar { words, rules: rules_for(words) }

  // The plain search never hurries, though it's strained enough that she would.
  var leisurely = Search { language: Grammar { words } }, strain = 0
  echoes = Echoes(words)
  while not leisurely.is_done { strain += leisurely.advance(echoes).strain() }
  expect strain > patience
  expect language.unexplained().filter(number => leisurely.language.explains(number)) == []
  expect language.name(61_999) == thousands(61_999, is_backward)

  // Only a hunch reaches a multiplier that she hasn't heard.
  if not is_backward { expect language.name(999_999) == thousands(999_999, false) }
}
