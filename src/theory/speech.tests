import ./rule { largest }
import ./samples { fives, products_of_five, sums_of_five }

fn muddled() -> Grammar {
  fives([sums_of_five(:small), products_of_five(:small, largest)])
}

fn spoken(numbers: [Number]) -> Text {
  var speech = Speech()
  for number in numbers { speech.say(speech.quote(muddled(), number)) }
  speech.finish()
}

test "a clear name gets no warning" { expect spoken([6]) == "“ka han”\n" }

test "an ambiguous name gets one warning in a turn" {
  expect spoken([7, 10])
    == "“mi han”\nCareful! “mi han” is ambiguous: it could be 7 or 10.\n“mi han”\n"
}

test "a name with too many readings to follow still gets a warning" {
  expect spoken([1_000_000_000_000_031]).contains("is ambiguous")
  expect spoken([largest]).ends_with("in so many places that I lose count.\n")
}
