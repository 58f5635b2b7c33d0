import ./languages { english, french, german, japanese, latin, one_short, roman, yan_tan }

// Counts from 1 to `last`, and returns the numbers that she didn't guess.
fn misses(edit language: Grammar, last: Int, name: fn(Int) -> Text) -> List<Int> {
  var missed = List<Int>()
  for number in 1..=last {
    word = name(number)
    if language.name(number) != word { missed.push(number) }
    teach(edit language, number, word)
  }

  missed
}

fn misses_above(first: Int, last: Int, name: fn(Int) -> Text) -> List<Int> {
  var language = Grammar {}
  misses(edit language, last, name).filter(number => number > first)
}

// In these languages she should miss only new words, irregular ones, and the first sign or two of
// each rule.
test "English" {
  expect misses_above(12, 2200, english)
    == [13, 14, 15, 16, 18, 20, 21, 30, 40, 50, 60, 70, 80, 100, 101, 1000, 1100, 1101, 1200]
}

test "Japanese" {
  expect misses_above(10, 2200, japanese) == [11, 20, 100, 1000]
}

test "Japanese, by its round numbers" {
  var language = Grammar {}
  _ = misses(edit language, 101, japanese)
  for number in [200, 1000, 2000] { teach(edit language, number, japanese(number)) }
  teach(edit language, 10_000, "一万")
  expect language.name(345) == "三百四十五" and language.name(9999) == "九千九百九十九"
  for number in 1..10_000 { expect language.name(number) == japanese(number) }
}

test "Roman numerals" {
  expect misses_above(0, 1200, roman) == [
    1, 2, 4, 5, 7, 9, 10, 14, 15, 20, 40, 50, 90, 91, 100, 140, 150, 200, 400, 500, 900, 901, 1000,
  ]
}

test "German" {
  expect misses_above(12, 99, german) == [13, 16, 17, 20, 21, 22, 30, 31, 40, 50, 60, 70]
}

test "French" {
  expect misses_above(16, 99, french)
    == [17, 20, 21, 22, 30, 31, 40, 50, 60, 70, 71, 72, 80, 81, 82]
}

test "a shepherds' score" { expect misses_above(10, 20, yan_tan) == [11, 15, 16, 20] }

test "Latin falls short of a ten, once she has its word" {
  var language = Grammar {}
  _ = misses(edit language, 37, latin)
  expect language.name(38) is none
  teach(edit language, 40, "quadraginta")
  expect language.name(38) == "duodequadraginta"
  expect language.name(39) == "undequadraginta"
  expect language.name(47) == "quadraginta septem"
}

test "a shortfall can be taken from the whole number" {
  expect misses_above(5, 200, one_short) == [6, 9, 10, 24, 25, 29]
}

test "a rule goes when the word that it rests on is forgotten" {
  var language = Grammar {}
  _ = misses(edit language, 11, japanese)
  expect language.name(12) == "十二"
  forget(edit language, 11)
  expect language.rules == [] and language.name(11) is none
}

type Lesson = Int where 1 <= it <= 40

table Syllable | text: Str {
  ka           | "ka"
  mi           | "mi"
  a            | "a"
  gap          | " "
}

// The words are made of so few syllables that she finds rules in them, mostly by chance.
test "the rules and the unexplained words are enough to rebuild every lesson" (
  lessons: List<(Lesson, Syllable, Syllable?, Syllable?)>,
) {
  var language = Grammar {}, taught = Map<Int, Text>()
  for (number, first, second, third) in lessons {
    word = "{first.text}{second?.text else ""}{third?.text else ""}"
    teach(edit language, number, word)
    taught[number] = word
  }

  remembered = language.words.filter((number, _) => not language.explains(number))
  written = Grammar { words: remembered, rules: language.rules }
  for number, word in taught {
    expect language.name(number) == word
    expect written.name(number) == word
  }
}

test "the order of the words makes no difference to the rules" (
  lessons: List<(Lesson, Syllable, Syllable?)>,
) {
  words = Map.of(lessons, ((number, first, second)) => {
    (Number(number), Word("{first.text}{second?.text else ""}"))
  })

  backward = Map.of_pairs(words.map((number, word) => (number, word)).reversed())
  expect search.rules_for(words) == search.rules_for(backward)
}

table Joint | text: Str {
  glued     | ""
  spaced    | " "
  hyphened  | "-"
  linked    | " na "
}

type Base = Int where 3 <= it <= 12

// A language with no exceptions. It has words up to its base, and one for the base's square.
data Regular { base: Base, sum: Joint, product: Joint, small_first: Bool, multiplier_first: Bool }

type Few = Int where 1 <= it <= 2

// The last few numbers before each multiple of the base are said as short of it. Above the square,
// either the whole number falls short, or just what's added to the square.
data Shortfall { most: Few, is_whole: Bool, small_first: Bool }

fn Regular.name(self, n: Int, shortfall: Shortfall? = none) -> Text {
  roots = ["ka", "mi", "su", "lo", "pe", "ru", "ti", "wo", "bi", "ze", "fu", "dy"]
  square = @base * @base
  lack = @base - n % @base
  if shortfall is some(kind) and lack <= min(kind.most, (@base - 1) / 2) {
    if kind.is_whole or n < square {
      (small, big) = (roots[lack - 1], @name(n + lack, shortfall))
      return if kind.small_first { "{small} to {big}" } else { "{big} less {small}" }
    }
  }

  if n <= @base { return roots[n - 1] }
  if n == square { return "gro" }

  @compound(n, if n > square { square } else { @base }, part => @name(part, shortfall))
}

// Words the number as a multiple of the unit, or as one and the rest. `name_of` names the parts.
fn Regular.compound(self, n: Int, unit: Int, name_of: fn(Int) -> Text) -> Text {
  rest = n % unit
  (a, b, joint, in_order) = if rest == 0 {
    (n / unit, unit, @product, @multiplier_first)
  } else {
    (rest, n - rest, @sum, @small_first)
  }

  (first, second) = if in_order { (a, b) } else { (b, a) }
  name_of(first) + joint.text + name_of(second)
}

test "she masters a regular language with a handful of corrections" (regular: Regular) {
  var language = Grammar {}
  square = regular.base * regular.base
  missed = misses(edit language, 3 * square, n => regular.name(n))
  expect missed.count(number => number > regular.base) <= 4

  for number in 1..square * square { expect language.name(number) == regular.name(number) }
  expect language.name(square * square) is none

  // Once the square has been multiplied by itself, no flock is too large.
  teach(edit language, square * square, regular.name(square * square))
  for number in [1_000_000_007, rule.largest] {
    expect language.name(number) == regular.name(number)
  }
}

test "she masters a regular language that falls short" (regular: Regular, shortfall: Shortfall) {
  var language = Grammar {}
  square = regular.base * regular.base
  missed = misses(edit language, 3 * square, n => regular.name(n, shortfall))

  // She also misses what's short of twice the base and of the square, whose words she hasn't heard
  // yet, and the first sign of what falls short above the square.
  expect missed.count(number => number > regular.base) <= 4 + 2 * shortfall.most + 1

  // A slip makes her start again from all the words, and she has to find the same rules in them.
  last = 3 * square
  for word in ["zork", regular.name(last, shortfall)] { teach(edit language, last, word) }
  for number in 1..square * (square - 1) {
    expect (number, language.name(number)) == (number, regular.name(number, shortfall))
  }
}

// Counting in pairs, as in the Torres Strait. Its 4 could as well be 2 × 2, until 6 settles it.
fn pairs(n: Int) -> Text { ("ukasar ".repeat(n / 2) + "urapon".repeat(n % 2)).trim() }

test "a language can repeat its unit and never multiply it" {
  var language = Grammar {}
  expect misses(edit language, 10, pairs) == [1, 2, 3, 4, 6]
  expect language.name(1000) is none
}

type Ratio = Int where 3 <= it <= 12
type Ratios = List<Ratio> where 1 <= it.size <= 4
type Multiple = Int where 2 <= it <= 11

// A language with a word for each of several units. Each is `ratios` times the one before.
data Ladder { regular: Regular, ratios: Ratios }

fn Ladder.units(self) -> List<Int> {
  var units: List<Int> = [@regular.base]
  for at, ratio in @ratios { units.push(units[at] * min(ratio, units[at])) }
  units
}

fn Ladder.name(self, n: Int) -> Text {
  if n <= @regular.base { return @regular.name(n) }

  units = @units()
  at = units.find_last_where(unit => unit <= n) else panic("the base is a unit")
  if n == units[at] { return ["gro", "tam", "vel", "nox"][at - 1] }

  @regular.compound(n, units[at], part => @name(part))
}

test "the same multiple of each unit doesn't make her give up the units" (
  ladder: Ladder,
  multiples: (Multiple, Multiple?),
  has_sum: Bool,
) {
  units = ladder.units()
  base = units[0]

  // No multiple reaches the next unit.
  most = min(base, ladder.ratios.min() else panic("there's a ratio")) - 1
  var numbers = List.filled_by(if has_sum { base + 1 } else { base }, at => at + 1)
  for unit in units {
    numbers.push_unique(unit)
    for multiple in [multiples.0, multiples.1 else multiples.0] {
      numbers.push_unique(min(multiple, most) * unit)
    }
  }

  var played = Grammar {}
  for number in numbers { teach(edit played, number, ladder.name(number)) }
  for language in [played, Grammar { ..played, rules: search.rules_for(played.words) }] {
    expect language.units() == units
    for unit in units {
      for multiple in 2..=most {
        expect language.name(multiple * unit) == ladder.name(multiple * unit)
      }
    }
  }
}
