// Whole games of generated moves, checked against a plain record of what was taught.
import ./rule { largest }
import ./shepherd { Shepherd }

table Flock   | size: Int {
  one         | 1
  two         | 2
  four        | 4
  five        | 5
  six         | 6
  nine        | 9
  ten         | 10
  twenty      | 20
  twenty_five | 25
  huge        | 1 << 62
  last        | largest
}

table Sound | text: Str {
  ka        | "ka"
  mi        | "mi"
  lo        | "lo"
  han       | "han"
  gap       | " han "
  dash      | "-"
}

type Move =
  | teach(Flock, Sound, Sound?, Sound?)
  | say(Flock)
  | forget(Flock)
  | undo
  | gate(Flock)
  | count
  | grammar
  | rhyme

fn word_of(first: Sound, second: Sound?, third: Sound?) -> Text {
  "{first.text}{second?.text else ""}{third?.text else ""}".words().list().join(" ")
}

fn started(opening: Str) -> Shepherd {
  var keeper = Shepherd()
  for line in opening.lines() { _ = keeper.hear(line.bytes) }
  keeper
}

table Opening | script: Str {
  blank       | ""
  clear       | "ka\nmi\nsu\nlo\nhan\nhan ka\n15 = su han"
  muddled     | "ka\nmi\nsu\nlo\nhan\nkahan\n20 = lohan\n25 = hanhan"
  tally       | "ka\nkaka"
}

test "she keeps every lesson, and owns up to every clash" (opening: Opening, moves: List<Move>) {
  var keeper = started(opening.script)
  var taught = Map.of_pairs(keeper.language.words.map((number, word) => (Int(number), "{word}")))
  var past = List<Map<Int, Text>>()
  for move in moves {
    match move {
      :teach(flock, first, second, third) => {
        past.push(taught)
        word = word_of(first, second, third)
        taught[flock.size] = word
        _ = keeper.hear("{flock.size} = {word}".bytes)
      }
      :forget(flock) => {
        if taught.has(flock.size) { past.push(taught) }
        _ = taught.swap_remove(flock.size)
        _ = keeper.hear("/forget {flock.size}".bytes)
      }
      :undo => {
        taught = past.pop() else continue
        _ = keeper.hear("/undo".bytes)
      }
      :say(flock) => check_saying(edit keeper, flock.size)
      :gate(flock) => _ = keeper.hear("/gate {flock.size}".bytes)
      :count => _ = keeper.hear("/count".bytes)
      :grammar => _ = keeper.hear("/grammar".bytes)
      :rhyme => _ = keeper.hear("/rhyme".bytes)
    }
  }

  expect keeper.language.words.size == taught.size
  for number, word in taught {
    expect keeper.hear("{number}".bytes).starts_with("{number.with_commas()} sheep: “{word}”\n")
  }
}

// She asks for a word, or says the number with a warning if counting finds another of that name.
fn check_saying(edit keeper: Shepherd, number: Int) {
  answer = keeper.hear("{number}".bytes)
  name = keeper.language.name(number) else {
    expect answer.contains("I need a new word.")
    return
  }

  expect answer.starts_with("{number.with_commas()} sheep: “{name}”\n")
  for other in 1..200 {
    if other != number and keeper.language.name(other) == name {
      expect answer.contains("Careful! “{name}” is ambiguous")
    }
  }
}

test "no line but /quit ends the game" (opening: Opening, bytes: List<u8>, text: Text) {
  var keeper = started(opening.script)
  for line in [bytes, copy text.bytes] {
    expect not keeper.hear(line).is_empty()
    expect not keeper.has_left or line.utf8_lossy().contains("/quit")
    if keeper.has_left { return }
  }
}
