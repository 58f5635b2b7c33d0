// Listens to one of her replies, picks out every name in it, and checks her warnings by counting.
// It doesn't use her own reading of names.
import ./theory/grammar { Grammar }
import ./theory/samples { name_of }

// The flock sizes in a list such as "7, 10 or 1,200". In "or 2 other numbers", 2 isn't one.
pub fn numbers_in(text: Str) -> List<Int> {
  list = if text.ends_with(" other numbers.") { text.cut_last_text(" or ").0 } else { text }
  list.words().filter_map(word => word.trim_suffix(".").replace(",", "").to_int())
}

// A line that says that a name is shared. It isn't complete if it leaves some numbers out.
data Admission { name: Text, numbers: List<Int>, is_complete: Bool, has_lost_count: Bool }

fn admissions(reply: Str) -> List<Admission> {
  reply.lines().filter_map(line => {
    if line.strip_prefix("Careful! I lose count reading “") is some(text) {
      name = text.cut_last_text("”").0
      return Admission { name, numbers: [], is_complete: false, has_lost_count: true }
    }

    (name, some(rest)) = (try line.cut_text("“").1).cut_text("” is ") else return none
    if not rest.starts_with("ambiguous") and not rest.starts_with("both") { return none }

    has_lost_count = rest.ends_with("I lose count.")
    is_complete = not has_lost_count and not rest.ends_with(" other numbers.")
    Admission { name, numbers: numbers_in(rest), is_complete, has_lost_count }
  })
}

// All that could be a name: what's in quotes, and the items in the rows of a count, a table or a
// rhyme. An exception's "(not …)" and a dropped rule are what she doesn't say.
fn names_in(line: Str) -> List<Text> {
  if line.starts_with("  Dropped:") { return [] }

  said = line.cut_text("  (not “").0
  if said.contains("“") {
    return said.split_text("“").filter_map(piece => {
      (name, some(_)) = piece.cut_text("”") else return none
      "{name}"
    })
  }

  if not said.starts_with(" ") and not said.contains("  ") { return [] }
  items = said.replace("  ", "|").replace(", ", "|").replace("…", "|").replace("!", "|")
  items.split('|').map(item => "{item.trim().trim_suffix(",")}")
}

// Every shared name in the text comes with its numbers, as far as counting through `counted` shows,
// and no warning is false. Returns how many shared names there were.
pub fn check_warnings(text: Str, language: Grammar, counted: [Int]) -> Int {
  var owners = Map<Text, Set<Int>>()
  for number in counted + language.taught().map(taught => Int(taught)) {
    if name_of(language, number) is some(name) { owners.get_or_insert(name, Set()).add(number) }
  }

  warnings = admissions(text)
  for warning in warnings {
    expect warning.has_lost_count or Set.of(warning.numbers).size >= 2
    for number in warning.numbers { expect name_of(language, number) == warning.name }
  }

  var shared = Set<Text>()
  for name in text.lines().flat_map(line => names_in(line)) {
    numbers = owners.get(name) else continue
    if numbers.size < 2 { continue }

    shared.add(name)
    is_owned_up = warnings.any(warning => {
      warning.name == name and (not warning.is_complete or Set.of(warning.numbers).has_all(numbers))
    })

    expect (name, is_owned_up) == (name, true)
  }

  shared.size
}

test "the listener picks out the names in each kind of line" {
  expect names_in("Sheep 7. I say “han mi”. Right? (Enter, or correct me)") == ["han mi"]
  expect names_in("  9  zo  (not “han lo”)").has("zo")
  expect names_in(each("    7  han mi", "1,000,000  han mi")).has("han mi")
  expect names_in(each("  ka, han mi, O,  (1–2)", "  ka, han mi!  (1–2)")).has("han mi")
  expect names_in("  su… han mi… ka…  (and she's asleep)").has("han mi")
}
