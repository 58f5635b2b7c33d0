import ./rule { largest }
import ./samples { fives, set_word, sums_of_five }

test "a table has a line for each number, with no commas in the number" {
  var language = fives([sums_of_five(:big)])
  expect write(language, Range { low: 5, high: 7 })
    == Sheet { text: "5\than\n6\than ka\n7\than mi\n", size: 3 }

  set_word(edit language, 1000, "\"fünf\", = 5")
  expect write(language, Range.only(1000)) == Sheet { text: "1000\t\"fünf\", = 5\n", size: 1 }
}

test "a table ends at her first gap, even if she can name a later number" {
  var language = fives([])
  set_word(edit language, 7, "zo")
  expect write(language, Range { low: 4, high: 7 }) == Sheet { text: "4\tlo\n5\than\n", size: 2 }
  expect write(language, Range { low: 6, high: 7 }) == Sheet {}
}

test "a table can end at the largest number" {
  var language = Grammar()
  set_word(edit language, largest, "end")
  expect write(language, Range.only(largest)) == Sheet { text: "{largest}\tend\n", size: 1 }
}
