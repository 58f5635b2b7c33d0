import ./rule { Range, Wording, largest }
import ./samples { fives, one_short_of_five, products_of_five, sums_of_five }

test "rules add, multiply and fall short" {
  language = fives([sums_of_five(:big), products_of_five(:small, 4), one_short_of_five()])
  expect language.name(7) == "han mi"
  expect language.name(15) == "su han"
  expect language.name(18) == "su han su"
  expect language.name(14) == "unsu han"
}

test "a number that no rule reaches has no name, and nor has one that's built on it" {
  language = fives([sums_of_five(:big), products_of_five(:small, 4)])
  expect language.name(24) == "lo han lo"
  expect language.name(each(25, 26, largest)) is none
}

test "a taught word beats the rules, and is used in larger numbers" {
  var language = fives([sums_of_five(:big), products_of_five(:small, 4)])
  language.words[10] = "dek"
  language.words[6] = "han ka"
  expect language.name(10) == "dek"
  expect language.name(12) == "dek mi"
  expect language.unexplained() == [1, 2, 3, 4, 5, 10]
}

test "a unit that can be piled up reaches the largest number" {
  language = fives([sums_of_five(:big), products_of_five(:small, largest)])
  expect language.name(125) == "han han han"
  expect language.name(largest) is not none
}

test "rules that go round in a circle give no name" {
  one_more = Rule {
    operation: :again,
    unit: 1,
    bigs: Range { low: 1, high: 20 },
    smalls: Range.only(1),
    wording: Wording { first: :big, between: " " },
  }

  expect fives([one_more, one_short_of_five()]).name(each(9, 10)) is none
}
