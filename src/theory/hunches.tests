import ./languages { english, japanese }
import ./learning

fn taught(last: Int, name: fn(Int) -> Text) -> Grammar {
  var language = Grammar {}
  for number in 1..=last { learning.teach(edit language, number, name(number)) }
  language
}

test "a new unit is used as the last one was" {
  var language = taught(20, japanese)
  learning.teach(edit language, 100, "百")
  learning.teach(edit language, 1000, "千")
  expect language.name(2345) == "二千三百四十五"
}

test "one hundred suggests two hundred" { expect taught(100, english).name(200) == "two hundred" }

test "an irregular ten isn't taken for a unit" { expect taught(80, english).name(90) == "ninety" }

test "a hunch gives way to a word that contradicts it" {
  var language = taught(39, japanese)
  learning.teach(edit language, 40, "sorok")
  expect language.name(50) == "sorok十"
  learning.teach(edit language, 50, "五十")
  expect language.name(62) == "六十二"
  expect language.name(41) == "sorok一"
}

test "a rule is found in a word whose parts are only known by a hunch" {
  var language = taught(101, english)
  for number in [1000, 1200] { learning.teach(edit language, number, english(number)) }
  expect language.name(2345) == "two thousand three hundred and forty-five"
}
