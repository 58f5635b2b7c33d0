import ./rule { Operation, Range, Role, Wording, largest }
import ./samples { fives, one_short_of_five, products_of_five, sums_of_five }

type Unit = Int where 2 <= it <= 10
type Small = Int where 6 <= it <= 130

// A rule to add, or the position of one to remove.
type Change = add(Operation, Unit, Role, takes_whole: Bool, is_narrow: Bool) | remove(u8)

// The words skip about, so that many are built from parts that weren't taught.
test "the tally agrees with building every word again" (
  numbers: List<Small>,
  changes: List<Change>,
) {
  var language = fives([sums_of_five(:big), products_of_five(:small, largest), one_short_of_five()])
  for number in numbers {
    language.words[number] = language.name(number) else panic("every number has a name")
  }

  var tally = Tally(language)
  for change in changes {
    before = language.unexplained().size
    changed = match change {
      :add(operation, unit, first, takes_whole, is_narrow) => {
        added = Rule {
          operation,
          unit,
          bigs: Range { low: unit, high: 200 },
          smalls: if is_narrow { Range.only(2) } else { Range { low: 1, high: 200 } },
          wording: Wording { first, between: " " },
          takes_whole,
        }

        language.add_rule(added)
        added
      }
      :remove(at) => {
        if language.rules.is_empty() { continue }
        language.rules.remove(at % language.rules.size)
      }
    }

    gain = before - language.unexplained().size
    expect tally.gain(language, changed, least: gain) == gain
    expect tally.gain(language, changed, least: gain + 1) is none

    tally.update(language, changed)
    expect tally == Tally(language) and tally.unexplained == language.unexplained()
  }
}
