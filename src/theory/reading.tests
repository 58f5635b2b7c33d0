import ./rule { Role, largest }
import ./samples { fives, one_short_of_five, products_of_five, sums_of_five }

test "a name in a clear language reads back as its number alone" {
  language = fives([sums_of_five(:big), products_of_five(:small, largest)])
  number = each(1, 8, 15, 9, 126, 1_000_001, largest - 1)
  name = language.name(number) else panic("every number has a name")
  expect readings(language, name) == [number]
}

test "a prefix may belong to the multiplier or to the whole" {
  language = fives([sums_of_five(:big), products_of_five(:small, largest), one_short_of_five()])
  expect readings(language, "unmi han") == [9]
  expect readings(language, "unmi han han") == [45, 49]

  // The largest names have this doubt many times over.
  name = language.name(largest - 1) else panic("every number has a name")
  expect readings(language, name) fails Tangled {}
}

test "what she would never say has no reading" {
  language = fives([sums_of_five(:big), products_of_five(:small, 4)])
  expect readings(language, each("", "ka ka", "han han", "ka han", "han k", "han  ka")) == []
}

test "a name that can be grouped in two ways has two readings" {
  language = fives([sums_of_five(:small), products_of_five(:small, largest)])
  expect readings(language, "ka han han") == [26, 30]
}

test "a taught word can clash with a built name" {
  var language = fives([sums_of_five(:big)])
  language.words[10] = "han mi"
  expect readings(language, "han mi") == [7, 10]
}

test "she gives up on a name that has millions of readings" {
  language = fives([sums_of_five(:small), products_of_five(:small, largest)])
  expect readings(language, "ka ".repeat(12) + "han ".repeat(24) + "han") fails Tangled {}
}

test "the parts of a new word are heard" {
  expect numbers_within(fives([sums_of_five(:big)]), "o-han mi!") == Set.of([2, 5, 7])
}

// With so few sounds, many names clash.
table Sound | text: Str {
  a         | "a"
  b         | "b"
  ab        | "ab"
  aa        | "aa"
  spaced    | "a b"
}

type Small = Int where 1 <= it <= 30

test "the readings are those that counting would find" (
  sums: Role,
  products: Role,
  falls_short: Bool,
  words: List<(Small, Sound)>,
  number: Small,
) {
  var language = fives([sums_of_five(sums), products_of_five(products, 6)])
  if falls_short { language.add_rule(one_short_of_five()) }
  for (taught, sound) in words { language.words[taught] = sound.text }

  name = language.name(number) else panic("the rules reach 34")
  var expected = List<Number>()
  for each in 1..100 {
    if language.name(each) == name { expected.push(each) }
  }

  expect readings(language, name) == expected
}
