import ./rule { Wording, largest }
import ./samples { fives, sums_of_five }

// The rules that are proposed when these words are taught after those for 1 to 5.
fn proposed(lessons: [(Number, Str)]) -> List<Proposal> {
  var language = fives([])
  for (number, word) in lessons { language.words[number] = word }
  proposals(language, Echoes(language.words), language.unexplained())
}

test "one word that has both of its parts is enough" {
  expect proposed([(6, "han ka")])
    .any(each => each.rule == sums_of_five(:big) and each.witnesses_needed == 1)
}

test "a part that isn't spoken takes two words" {
  expect proposed([(6, "kateen")]) == []
  expect proposed([(6, "kateen"), (7, "miteen")]).any(each => {
    each.rule.operation == :plus and each.rule.wording == Wording { first: :small, after: "teen" }
  })
}

test "parts that are buried in a long word are put down to chance" {
  expect proposed([(6, "ethanolkaboom")]) == []
}

test "products, shortfalls and repetition are all proposed" {
  expect proposed([(15, "su han")]).any(each => each.rule.operation is :times)
  expect proposed([(10, "dek"), (9, "ka to dek")]).any(each => each.rule.operation is :minus)
  expect proposed([(10, "han han")]).any(each => each.rule.operation is :again)
}

test "the largest number can be examined" {
  expect proposed([(largest - 1, "big"), (largest, "big ka")])
    .any(each => each.rule.operation is :plus)
}

test "an odd shortfall is put down to chance" {
  expect proposed([(17, "zo"), (48, "gro"), (31, "zo to gro")])
    .all(each => each.rule.operation is not :minus)
}
