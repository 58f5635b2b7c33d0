import ./theory/samples { fives, one_short_of_five, products_of_five, set_word, sums_of_five }

fn described(used: Rule) -> Text {
  var speech = Speech()
  describe_rule(edit speech, fives([used]), used)
}

expect described(sums_of_five(:big)) == "“[A] [B]” is A + B (A = 5, 10, 15, …; B = 1 to 4)"
expect described(products_of_five(:small, largest)) == "“[B] han” is B × 5 (B = 2 or more)"
expect described(one_short_of_five()) == "“un[A]” is A − 1 (A = 5, 10, 15, …)"
expect multiples(Range { low: 60, high: 80 }, 20) == "60, 80"
expect multiples(Range { low: 20, high: 60 }, 10) == "20, 30, 40, … 60"
expect describe_units(fives([sums_of_five(:big), one_short_of_five()])) == "fives"

test "a rule's example is a word that was taught" {
  var speech = Speech(), language = fives([sums_of_five(:big)])
  expect describe_example(edit speech, language, sums_of_five(:big)) is none
  set_word(edit language, 6, "odd")
  set_word(edit language, 8, "han su")
  expect describe_example(edit speech, language, sums_of_five(:big)) == "“han su” is 5 + 3"
}
