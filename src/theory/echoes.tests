import ./samples { fives, products_of_five, sums_of_five }

table Sound | text: Str {
  ka        | "ka"
  mi        | "mi"
  han       | "han"
  accented  | "é"
  gap       | " "
}

type Sounds = List<Sound> where 1 <= it.size <= 5
type Small = Int where 1 <= it <= 24

test "she hears the names that she would if she listened for all her words" (
  lessons: List<(Small, Sounds)>,
) {
  var language = fives([sums_of_five(:big), products_of_five(:small, 4)])
  for (number, sounds) in lessons {
    language.words[number] = sounds.map(sound => sound.text).join("")
  }

  echoes = Echoes(language.words)
  for number, word in language.words {
    expect echoes.within[number]
      == language.taught().filter(other => word.contains(language.words[other]))

    heard = echoes.hear(language, number)
    expect heard.filter(part => language.name(part) is some(name) and word.contains(name))
      == reading.numbers_within(language, word)
  }
}
