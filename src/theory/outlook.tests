import ./rule { Role }
import ./samples { fives, one_short_of_five, products_of_five, sums_of_five }

test "she asks for the part that she lacks" {
  language = fives([sums_of_five(:big), one_short_of_five()])
  expect word_needed(language, 8) is none
  expect word_needed(language, each(9, 10, 12)) == 10
}

type Root = Int where 1 <= it <= 5
type Small = Int where 1 <= it <= 1000

fn without(language: Grammar, lost: [Root]) -> Grammar {
  Grammar {
    ..language,
    words: language.words.filter((number, _) => not lost.any(root => root == number)),
  }
}

test "if lost words keep her from saying a number, she asks for one that she can't do without" (
  sums: Role,
  products: Role,
  falls_short: Bool,
  lost: List<Root>,
  number: Small,
) {
  var whole = fives([sums_of_five(sums), products_of_five(products, largest)])
  if falls_short {
    whole = without(whole, [4])
    whole.add_rule(one_short_of_five())
  }

  needed = word_needed(without(whole, lost), number)
  vital = lost.filter(root => not without(whole, [root]).can_name(number))
  expect if needed is some(asked) { vital.any(root => root == asked) } else { vital.is_empty() }
}

test "for a large flock, she asks for the next unit" {
  language = fives([sums_of_five(:big), products_of_five(:small, 4)])
  expect word_needed(language, each(25, 1_000_003, largest)) == 25
}

test "only a unit times itself can be piled up" {
  language = fives([sums_of_five(:big), products_of_five(:small, 4)])
  expect piled_up(language, 25)?.name(25) == "han han"
  expect piled_up(language, 30) is none
}

test "the first gap is found, if there is one" {
  expect first_gap(Grammar {}) == 1
  expect first_gap(fives([sums_of_five(:big)])) == 10
  expect first_gap(fives([sums_of_five(:big), products_of_five(:small, 999)])) == 5000
  expect first_gap(fives([sums_of_five(:big), products_of_five(:small, largest)])) is none
}

test "a clash is seen before the flock gets there" {
  muddled = fives([sums_of_five(:small), products_of_five(:small, largest)])
  expect first_clash(muddled, 6) == Clash { name: "mi han", first: 7, second: 10 }

  clear = fives([sums_of_five(:big), products_of_five(:small, largest)])
  expect first_clash(clear, each(6, largest)) is none
}
