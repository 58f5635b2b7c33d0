// The text of a table of numbers, for a spreadsheet. Each line has a number, a tab and its name.
//
// Its names haven't been read back, so its text stays in this folder.
import ./grammar { Grammar, max_levels, spoken }
import ./rule { Number, Range, largest }

// It has a line for each of the first `size` numbers that were asked for.
internal data Sheet { text: Text = "", size: Size = 0 }

// The lines for `size` numbers from `first` on, or none if one of them has no name.
internal spec fn rows(language: Grammar, first: Number, size: Int) -> [u8]? {
  decreases max(size, 0)

  if size <= 0 { return "".bytes }
  if first + size - 1 > largest { return none }
  number = first + size - 1
  earlier = try rows(language, first, size - 1)
  name = try spoken(language, number, max_levels)
  earlier + signed_decimal(number) + "\t".bytes + name + "\n".bytes
}

// The table ends just before the first number that she can't name.
internal fn write(language: Grammar, numbers: Range) -> Sheet {
  // Each number is beside its own name, and there's nothing else.
  claim rows(language, numbers.low, result.size) == result.text.bytes

  // It has no number that wasn't asked for, and stops early only where she has no name.
  claim result.size == 0 or numbers.low + result.size - 1 <= numbers.high
  claim if numbers.low + result.size <= numbers.high {
    spoken(language, numbers.low + result.size, max_levels) is none
  }

  var sheet = Sheet {}
  for offset in 0..numbers.size() {
    invariant sheet.size == offset and rows(language, numbers.low, offset) == sheet.text.bytes

    number = Number(numbers.low + offset)
    name = language.name(number) else break
    sheet.text.add("{number}\t{name}\n")
    sheet.size += 1
  }

  sheet
}
