test "each kind of line is understood" {
  expect parse(each("", "  \t")) == :agree
  expect parse("han ka") == :answer("han ka")
  expect parse(each("12 = mi han mi", "12=mi han mi")) == :teach(12, "mi han mi")
  expect parse(each("1200", "1,200", "/say 1200")) == :say(1200)
  expect parse("/read han ka") == :read("han ka")
  expect parse("/gate 25") == :gate(25)
  expect parse("/forget 7") == :forget(7)
  expect parse("/undo") == :undo
}

test "spaces and accents are tidied, and capitals are kept" {
  expect parse(" Han \t\u{a0} ka ") == :answer("Han ka")
  expect parse("fu\u{308}nf") == :answer("fünf")
}

test "a file's name is taken as it's typed" {
  expect parse(each("/save a.txt", " /save\t a.txt ", "/sa\u{ad}ve a\u{200b}.txt"))
    == :save("a.txt")
  expect parse("/save ../fu\u{308}nf  [2] = x") == :save("../fu\u{308}nf  [2] = x")
  expect parse(each("/save", "/save \u{feff}")) fails Mistake.no_file
  expect parse("/save a\tb") fails Mistake.unreadable
  expect parse("/saved") fails Mistake.unknown_command
}

test "/table takes two numbers, and then a file's name as it's typed" {
  expect parse(each("/table 5 1,000 t.tsv", " /ta\u{ad}ble\t5\u{a0} 1000\u{2003}t\u{200b}.tsv "))
    == :tabulate(Range { low: 5, high: 1000 }, "t.tsv")

  expect parse("/table 1 1 1 1  fu\u{308}nf [2]")
    == :tabulate(Range.only(1), "1 1  fu\u{308}nf [2]")
  expect parse("/table 2 10,001 t") == :tabulate(Range { low: 2, high: 10_001 }, "t")
  expect parse("/table 1 2 a\tb") fails Mistake.unreadable
  expect parse("/tables 1 2 t") fails Mistake.unknown_command
}

test "/table is refused for its numbers, then for its file, and then for its range" {
  expect parse(
    "/table {each("", "5", "5 t", "0 5", "5 0 t", "1 1,00 t", "1 {largest}0 t")}"
  ) fails Mistake.not_a_flock

  expect parse("/table {each("1 2", "8 5", "1 10,001 \u{feff}")}") fails Mistake.no_file
  expect parse(
    "/table {each("2 1", "1 10,001", "1 {largest}", "{largest} 1")} t"
  ) fails Mistake.bad_range
}

test "almost any text can be a name" {
  expect parse("a = b") == :answer("a = b")
  expect parse("2 = 10") == :teach(2, "10")
  expect parse("2 = 1 0") == :teach(2, "1 0")
  expect parse("ka 2") == :answer("ka 2")
  expect parse("3 = ///") == :teach(3, "///")
}

test "a slip is never taken for a name" {
  expect parse(
    each("0", "-3", "2.5", "1,2", "0 = nil", "9223372036854775808", "/say", "/say x")
  ) fails Mistake.not_a_flock

  expect parse(each("5 =", "/read")) fails Mistake.no_words
  expect parse(each("\u{301}a", "5 = \u{301}")) fails Mistake.loose_accent
  expect parse(each("/", "/sya 5", "/undo 5")) fails Mistake.unknown_command
  expect parse("a\u{1b}[A") fails Mistake.unreadable
  expect parse([0xff]) fails Mistake.unreadable
}

test "a number that she can't read isn't taken for a name" {
  expect parse(each("1 000", "1 000 = mille", "１２", "１２ = 十二")) fails Mistake.not_a_flock
}

// Ways that people write numbers. Each script's digits begin at its zero.
table Script | zero: u32 {
  ascii      | 0x30
  arabic     | 0x660
  devanagari | 0x966
  thai       | 0xe50
  full_width | 0xff10
}

table Grouping | text: Str {
  plain        | ""
  comma        | ","
  point        | "."
  space        | " "
  thin_space   | "\u{202f}"
  underscore   | "_"
  apostrophe   | "'"
  curly        | "’"
}

test "however a number is written, she takes it for that number or refuses it" (
  number: Number,
  script: Script,
  grouping: Grouping,
) {
  var digits = ""
  for byte in number.with_commas().bytes {
    if byte == ',' {
      digits.add(grouping.text)
    } else {
      digits.push_char(Char.of(script.zero + u32(byte - '0')) else panic("it's a digit"))
    }
  }

  is_usual = digits == "{number}" or digits == number.with_commas()
  if is_usual {
    expect parse(digits) == :say(number)
    expect parse("{digits} = ka") == :teach(number, "ka")
  } else {
    expect parse(each(digits, "{digits} = ka")) fails Mistake.not_a_flock
  }
}

table Invisible    | text: Str {
  zero_width_space | "\u{200b}"
  word_joiner      | "\u{2060}"
  byte_order_mark  | "\u{feff}"
  soft_hyphen      | "\u{ad}"
}

// A line is made of these, so that what's invisible may split a number, a command, a run of spaces
// or a letter and its accent.
table Piece | text: Str {
  word      | "ka"
  space     | " "
  accent    | "\u{301}"
  digit     | "1"
  lesson    | "12 ="
  slash     | "/"
  read      | "/read "
  undo      | "/undo"
  save      | "/save "
  tabulate  | "/table 1 "
}

fn outcome(line: Str) -> (Command?, Mistake?) {
  order = parse(line) catch mistake { return (none, mistake) }
  (order, none)
}

test "a line means the same with invisible characters anywhere in it" (
  pieces: List<Piece>,
  ending: Text?,
  pasted: List<(u8, Invisible)>,
) {
  line = pieces.map(piece => piece.text).join("") + (ending else "")
  var characters = line.chars.map(c => "{c}")
  for (at, invisible) in pasted {
    characters.insert(at % (characters.size + 1), invisible.text)
  }

  expect outcome(characters.join("")) == outcome(line)
}

test "joiners and variation selectors are spelling" {
  word = "ka{each("\u{200c}", "\u{200d}", "\u{fe0e}", "\u{fe0f}", "\u{e0100}")}mi"
  expect parse(word) == :answer(word)
}
