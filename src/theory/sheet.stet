// The text of a table of numbers, for a spreadsheet. Each line has a number, a tab and its name.
//
// Its names haven't been read back, so its text stays in this folder.
import ./grammar { Grammar }
import ./rule { Number, Range }

// It has a line for each of the first `size` numbers that were asked for.
internal data Sheet { text: Text = "", size: Size = 0 }

// The table ends just before the first number that she can't name.
internal fn write(language: Grammar, numbers: Range) -> Sheet {
  var sheet = Sheet {}
  for offset in 0..numbers.size() {
    number = Number(numbers.low + offset)
    name = language.name(number) else break
    sheet.text.add("{number}\t{name}\n")
    sheet.size += 1
  }

  sheet
}

// Whether the line begins as a table's does.
internal fn is_row(line: [u8]) -> Bool {
  (digits, name) = line.cut('\t')
  name is not none and digits.parse_digits(10) is not none
}
