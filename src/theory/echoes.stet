// Which taught words turn up inside which. That doesn't depend on the rules, so it's worked out
// once for a whole search, and she needn't listen for all her words in each of them.
import ./grammar { Grammar, Word }
import ./reading
import ./rule { Number }

// For each taught number, those whose words are somewhere in its own, in order.
pub type Echoes { within: Map<Number, List<Number>> }

// The numbers that have each word, among the words of one size.
type Owners = Map<List<u8>, List<Number>>

internal fn Echoes.new(words: Map<Number, Word>) -> Echoes {
  var by_size = Map<Size, Owners>()
  for number, word in words {
    by_size.get_or_insert(word.size, Map()).get_or_insert(word.bytes, []).push(number)
  }

  var within = Map<Number, List<Number>>()
  for number, word in words {
    var found = Set<Number>()
    for size, owners in by_size {
      // She looks for each word of this size, or looks up each stretch, whichever are fewer.
      stretches = word.size - size + 1
      if owners.size < stretches {
        for other, numbers in owners {
          if word.bytes.contains(other) { found.extend(numbers) }
        }
      } else {
        for at in 0..stretches {
          if owners.get(word.bytes[at..at + size]) is some(numbers) { found.extend(numbers) }
        }
      }
    }

    within[number] = found.keys().sorted()
  }

  Echoes { within }
}

// Returns the numbers whose names are in the taught number's word, or none at all if they're too
// many to follow. It may also have an exception whose regular name is there.
pub fn Echoes.hear(self, language: Grammar, number: Number) -> Set<Number> {
  words = Map.of(@within[number], other => (other, language.words[other]))
  listener = Grammar { words, rules: language.rules }
  reading.numbers_within(listener, language.words[number]) catch reading.Tangled {} { Set() }
}
