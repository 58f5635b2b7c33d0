// Whole games of generated moves, checked against a plain record of what was taught.
import system { FakeDisk }
import ./describe { describe_rule }
import ./theory/grammar { Grammar }
import ./listener { check_warnings, numbers_in }
import ./theory/outlook
import ./reader { read_grammar }
import ./theory/rule { largest }
import ./shepherd { Shepherd }
import ./theory/samples { name_of }
import ./theory/speech { Speech }

table Flock   | size: Int {
  one         | 1
  two         | 2
  four        | 4
  five        | 5
  six         | 6
  nine        | 9
  ten         | 10
  twenty      | 20
  twenty_five | 25
  huge        | 1 << 62
  last        | largest
}

table Sound | text: Str {
  ka        | "ka"
  mi        | "mi"
  lo        | "lo"
  han       | "han"
  gap       | " han "
  dash      | "-"
}

// A word is a few sounds, or two of her own names, so that it may fit a rule or clash with one.
type Coinage = sounds(Sound, Sound?, Sound?) | joined(Flock, Flock) | same_as(Flock)

type Move =
  | enter
  | answer(Coinage)
  | teach(Flock, Coinage)
  | say(Flock)
  | read(Coinage)
  | forget(Flock)
  | undo
  | gate(Flock)
  | count
  | grammar
  | rhyme

table Opening | script: Str {
  blank       | ""
  clear       | "ka\nmi\nsu\nlo\nhan\nhan ka\n15 = su han"
  muddled     | "ka\nmi\nsu\nlo\nhan\nkahan\n20 = lohan\n25 = hanhan"
  tally       | "ka\nkaka"
  offered     | "ka\nmi\nsu\nlo\nhan\nhan ka\n15 = su han\n1001"
  two_units   | "wan\ntu\ntu wan\ntu tu\nluka\nluka wan\n/gate 25"
}

// What her last reply asks for, as the player reads it. Enter accepts `offer`.
data Question { wording: Text, number: Int, offer: Text?, is_piled_up: Bool }

fn question_in(reply: Str) -> Question {
  paragraph = reply.cut_last_text("\n\n").1 else reply
  wording = paragraph.trim().lines().filter(line => not line.starts_with("Careful!")).join("\n")
  if between(paragraph, "I say “", "”") is some(guess) {
    number = number_between(paragraph, "Sheep ", ".")
    return Question { wording, number, offer: guess, is_piled_up: false }
  }

  offer = between(paragraph, "(Or press Enter for “", "”")
  number = number_between(paragraph, "What do you call ", "?")
  Question { wording, number, offer, is_piled_up: offer is not none }
}

fn between(text: Str, opening: Str, closing: Str) -> Text? {
  "{(try text.cut_text(opening).1).cut_text(closing).0}"
}

fn number_between(text: Str, opening: Str, closing: Str) -> Int {
  between(text, opening, closing)?.replace(",", "").to_int() else panic("she names a number")
}

// How things stood before a lesson, for /undo to restore.
data Earlier { taught: Map<Int, Text>, names: List<Text?>, question: Question }

data Game { keeper: Shepherd, reply: Text, taught: Map<Int, Text>, past: List<Earlier> = [] }

fn Game.new(opening: Opening) -> Game {
  var game = Game { keeper: Shepherd(), reply: Shepherd().greet(), taught: Map() }
  for line in opening.script.lines() {
    if line.cut_text(" = ") is (digits, some(word)) {
      game.teach(line, digits.to_int() else panic("a lesson has a number"), word)
    } else if line.starts_with("/") or line.to_int() is not none {
      game.type_line(line)
    } else {
      game.teach(line, question_in(game.reply).number, line)
    }
  }

  game
}

// The numbers whose names the tests count through.
const counted: List<Int> = List.filled_by(199, at => at + 1) + [1001, 1 << 62, largest]

fn Game.name(self, number: Int) -> Text? { name_of(@keeper.language, number) }
fn Game.names(self) -> List<Text?> { counted.map(number => @name(number)) }

fn Game.coin(self, coinage: Coinage) -> Text {
  match coinage {
    :sounds(first, second, third) =>
      "{first.text}{second?.text else ""}{third?.text else ""}".words().list().join(" ")
    :joined(first, second) => "{@short_name(first)} {@short_name(second)}"
    :same_as(flock) => @short_name(flock)
  }
}

// Joining long names again and again would double their size each time.
fn Game.short_name(self, flock: Flock) -> Text {
  if @name(flock.size) is some(name) and name.size <= 30 { name } else { "zo" }
}

// Whatever was typed, she still has exactly the lessons, guesses just when she has a name, and
// owns up to each shared name that she prints.
fn Game.type_line(edit self, line: Str) {
  before = @keeper.language
  @reply = @keeper.hear(line.bytes)
  check_dropped(@reply, before)
  expect @keeper.language.taught().size == @taught.size
  for number, word in @taught { expect @name(number) == word }

  question = question_in(@reply)
  expect not @taught.has(question.number)
  expect @name(question.number) == if question.is_piled_up { none } else { question.offer }

  // An offer is a name in the language that she would have if it were accepted.
  (rest, offer) = @reply.cut_text("(Or press Enter for ")
  _ = check_warnings(rest, @keeper.language, counted)
  if offer is some(text) {
    earlier = rest.lines().filter(each => each.contains("“{question.offer else ""}” is ambiguous"))
    warned = if text.contains("Careful!") { "{text}" } else { "{text}{earlier.join("\n")}" }
    _ = check_warnings(warned, @promised(), counted)
  }
}

// A rule that she says she has dropped is one that she had, where [5] stands for what 5 was called.
fn check_dropped(reply: Str, before: Grammar) {
  for line in reply.lines() {
    var dropped: Text = line.strip_prefix("  Dropped:  ") else continue
    for piece in line.split('[') {
      digits = piece.cut(']').0
      name = name_of(before, digits.replace(",", "").to_int() else continue) else continue
      dropped = dropped.replace("[{digits}]", name)
    }

    var speech = Speech()
    expect before.rules.map(held => describe_rule(edit speech, before, held)).has(dropped)
  }
}

// Her language as it will be if the player presses Enter.
fn Game.promised(self) -> Grammar {
  question = question_in(@reply)
  if not question.is_piled_up { return @keeper.language }
  outlook.piled_up(@keeper.language, question.number) else panic("she offered it")
}

// Types a line that only looks at what she knows.
fn Game.look(edit self, line: Str) {
  before = @keeper.language
  @type_line(line)
  expect @keeper.language == before
}

fn Game.remember(edit self) {
  @past.push(Earlier { taught: @taught, names: @names(), question: question_in(@reply) })
}

fn Game.teach(edit self, line: Str, number: Int, word: Str) {
  @remember()
  @taught[number] = word
  @type_line(line)
  expect @reply.contains("{number.with_commas()} is “{word}”")
}

fn Game.play(edit self, move: Move) {
  match move {
    :enter => @press_enter()
    :answer(coinage) => {
      word = @coin(coinage)
      @teach(word, question_in(@reply).number, word)
    }
    :teach(flock, coinage) => {
      word = @coin(coinage)
      @teach("{flock.size} = {word}", flock.size, word)
    }
    :say(flock) => @say(flock.size)
    :read(coinage) => @read(@coin(coinage))
    :forget(flock) => {
      if @taught.has(flock.size) { @remember() }
      _ = @taught.swap_remove(flock.size)
      @type_line("/forget {flock.size}")
    }
    :undo => @undo()
    :gate(flock) => @look("/gate {flock.size}")
    :count => @count()
    :grammar => {
      @look("/grammar")
      stranger = read_grammar(@reply)
      for number in counted { expect stranger.name(number) == @name(number) }
    }
    :rhyme => @look("/rhyme")
  }
}

// Enter teaches her what she offered, and she then says what she was about to.
fn Game.press_enter(edit self) {
  question = question_in(@reply)
  offer = question.offer else return @look("")

  promised = @promised()
  @teach("", question.number, offer)
  for number in counted {
    expect (number, @name(number)) == (number, name_of(promised, number))
  }
}

// She asks what she was asking before the last change, or what she's asking now if there's none.
fn Game.undo(edit self) {
  earlier = @past.pop() else {
    question = question_in(@reply)
    @look("/undo")
    expect question_in(@reply) == question
    return
  }

  @taught = earlier.taught
  @type_line("/undo")
  expect @names() == earlier.names
  expect question_in(@reply) == earlier.question
}

// She asks for a word, or says the number with a warning if counting finds another of that name.
fn Game.say(edit self, number: Int) {
  @look("{number}")
  name = @name(number) else {
    expect @reply.contains("I need a new word.")
    return
  }

  expect @reply.starts_with("{number.with_commas()} sheep: “{name}”\n")
  for other in counted {
    if other != number and @name(other) == name {
      expect @reply.contains("Careful! “{name}” is ambiguous")
    }
  }
}

// She counts on from the gate, with each name beside its own number, until she has no name.
fn Game.count(edit self) {
  @look("/count")
  first = question_in(@reply).number
  rows = @reply.lines().filter(line => not line.starts_with("Careful!"))
  for offset in 0..12 {
    number = first.checked_add(offset) else return
    name = @name(number) else {
      expect rows[offset] == "I stop at {number.with_commas()}, which needs a new word."
      return
    }

    expect rows[offset].trim() == "{number.with_commas()}  {name}"
  }
}

// She gives only numbers that have the name, and misses none that counting finds. She calls the
// text ambiguous only if she gives two, and if she gives up, she says nothing certain of it.
fn Game.read(edit self, word: Str) {
  @look("/read {word}")
  (line, _) = @reply.cut('\n')
  if line == "Careful! I lose count reading “{word}”. It may name several numbers, or none." {
    return
  }

  given = numbers_in(line.cut_last_text("”").1 else panic("she repeats the name"))
  for number in given { expect @name(number) == word }
  expect line.contains("is ambiguous") == (given.size > 1)
  if line.ends_with(" other numbers.") { return }

  for number in counted { expect given.has(number) == (@name(number) == word) }
}

test "she keeps every lesson, and owns up to every clash" (opening: Opening, moves: List<Move>) {
  set_time_limit(480s)
  var game = Game(opening)
  for move in moves { game.play(move) }
  for number, _ in copy game.taught { game.say(number) }
}

type Repeats = Int where 0 <= it <= 16

// In this language, a run of small numbers and then of fives can be grouped in a great many ways.
test "what she says of a long text is true, even if it's nonsense" (
  smalls: Repeats,
  fives: Repeats,
  opening: Sound?,
  ending: Sound?,
) {
  var game = Game(:muddled)
  text =
    "{opening?.text else ""}{"ka".repeat(smalls)}{"han".repeat(fives + 1)}{ending?.text else ""}"
  game.read(text.trim())
}

// In this language 7 and 10 share a name, and so do many others.
test "a shared name is warned of wherever she prints it" {
  var game = Game(:muddled)
  game.look("/gate 7")
  line = each("/gate 7", "10", "/count", "/rhyme", "/grammar", "/quit", "10 = mihan", "30 = ka")
  reply = game.keeper.hear(line.bytes)

  // Her next question would bring a warning of its own.
  before_question = reply.cut_text("\n\nSheep ").0
  expect check_warnings(before_question, game.keeper.language, counted) > 0
}

type FewMoves = List<Move> where it.size <= 5

// What she says, apart from her remarks on clashes, since she doesn't forget one that she has seen.
fn without_clashes(reply: Str) -> Text {
  remarks = ["I counted ahead and found trouble", "I can't see any clash", "Careful!"]
  reply.lines().filter(line => not remarks.any(remark => line.starts_with(remark))).join("\n")
}

// After /undo, the game goes on as if the slips had never been typed.
test "/undo leaves no trace of a slip" (
  opening: Opening,
  errand: Flock?,
  slips: FewMoves,
  later: FewMoves,
) {
  set_time_limit(120s)
  var game = Game(opening)
  if errand is some(flock) { game.say(flock.size) }

  // What's typed before the first change isn't taken back, so both games have it.
  var twin = copy game
  for move in slips {
    twin.play(move)
    if twin.past.size <= game.past.size { game = copy twin }
  }

  while twin.past.size > game.past.size { twin.undo() }
  for move in later {
    expect question_in(twin.reply) == question_in(game.reply)
    game.play(move)
    twin.play(move)
    expect twin.keeper.language == game.keeper.language
    expect without_clashes(twin.reply) == without_clashes(game.reply)
  }
}

// What her grammar writes for a rule's parts, and bits of that, among ordinary sounds.
table Mark | text: Str {
  ka       | "ka"
  han      | " han "
  big      | "[A]"
  small    | "[B]"
  five     | "[5]"
  opening  | "["
  closing  | "]"
}

type Marks = List<Mark> where 1 <= it.size <= 4
type MarkedLessons = List<(Flock?, Marks)> where it.size <= 5

// The line without the slots that a rule has for its parts, such as [A] or [5].
fn without_slots(line: Str) -> Text {
  (label, some(rest)) = line.trim().cut_text(". “") else return line
  if label.to_int() is none { return line }

  var text = rest.replace("[A]", "").replace("[B]", "")
  for piece in rest.split('[') {
    digits = piece.cut(']').0
    if digits.replace(",", "").to_int() is not none { text = text.replace("[{digits}]", "") }
  }

  text
}

test "whatever is typed, the brackets in the grammar are hers" (
  opening: Opening,
  lessons: MarkedLessons,
) {
  var keeper = Game(opening).keeper
  for (flock, marks) in lessons {
    word = marks.map(mark => mark.text).join("")
    line = if flock is some(chosen) { "{chosen.size} = {word}" } else { word }
    _ = keeper.hear(line.bytes)
  }

  page = keeper.hear("/grammar".bytes)
  expect page.lines().filter(line => without_slots(line).chars.any(c => c is '[' | ']')) == []

  stranger = read_grammar(page)
  for number in keeper.language.taught() {
    expect stranger.name(number) == name_of(keeper.language, number)
  }
}

test "no line but /quit ends the game" (opening: Opening, bytes: List<u8>, text: Text) {
  var keeper = Game(opening).keeper
  for line in [bytes, copy text.bytes] {
    expect not keeper.hear(line).is_empty()
    expect not keeper.has_left or line.utf8_lossy().contains("/quit")
    if keeper.has_left { return }
  }
}

// Opens the game's notebook beside it. She has the same language there, and the same sheep is next.
fn Game.check_notebook(self) {
  var returned = Shepherd.with_notebook("notebook.txt"), stayed = copy @keeper
  expect returned.language == stayed.language
  for number in counted { expect name_of(returned.language, number) == @name(number) }

  // A /read drops any number that she was trying to say.
  expect question_in(returned.greet()) == question_in(stayed.hear("/read ka".bytes))
}

type SomeMoves = List<Move> where it.size <= 12

test "whenever I leave, the notebook brings back the game" (opening: Opening, moves: SomeMoves)
    with Fs, Disk, FileInfo, FileControl = FakeDisk.new() {
  set_time_limit(120s)
  var game = Game(opening)
  game.look("/save notebook.txt")
  game.check_notebook()
  for move in moves {
    game.play(move)
    game.check_notebook()
  }
}

// These mean something in a notebook or in her rules' JSON, or can merge with what's beside them.
table Oddity | text: Str {
  letter     | "e"
  accent     | "x\u{301}"
  jamo       | "\u{1100}"
  vowel      | "a\u{1161}"
  space      | "\u{a0}"
  equals     | "="
  note       | "#"
  at         | "@"
  slash      | "/"
  digit      | "1"
  quote      | "\""
  backslash  | "\\"
  joiner     | "\u{200d}"
}

type Oddities = List<Oddity> where it.size <= 3

test "words that she builds from odd pieces come back from the notebook" (
  pieces: (Oddities, Oddities, Oddities, Oddities, Oddities),
  ending: Text?,
) with Fs, Disk, FileInfo, FileControl = FakeDisk.new() {
  texts = [pieces.0, pieces.1, pieces.2, pieces.3, pieces.4].map(
    oddities => oddities.map(oddity => oddity.text).join("")
  )

  (one, two, three) = ("{texts[0]}k", "m{texts[1]}", "{texts[2]}")
  (joint, after) = (texts[3], texts[4] + (ending else ""))
  var game = Game(:blank)
  game.look("/save notebook.txt")
  for line in [
    "1 = {one}",
    "2 = {two}",
    "3 = {three}",
    "4 = {three}{joint}{one}{after}",
    "5 = {three}{joint}{two}{after}",
    "6 = {two}{joint}{three}",
    "",
    "",
    "",
    "",
  ] {
    _ = game.keeper.hear(line.bytes)
  }

  expect Shepherd.with_notebook("notebook.txt").language == game.keeper.language
}

// The table has what she says when she's asked for each number, and she warns of the same names.
test "a table has just the names that she'd say, and changes nothing" (
  opening: Opening,
  moves: FewMoves,
  first: Flock,
  more: Repeats,
) with Fs, Disk, FileInfo, FileControl = FakeDisk.new() {
  set_time_limit(120s)
  var game = Game(opening)
  for move in moves { game.play(move) }

  last = first.size + min(more, largest - first.size)
  var rows = List<Text>(), report = List<Text>(), warnings = List<Text>(), twin = copy game.keeper
  for number in first.size..=last {
    said = twin.hear("{number}".bytes).cut_text("\n\n").0.lines().map(line => "{line}")
    name = between(said[0], " sheep: “", "”") else {
      report.push("I stop at {number.with_commas()}, which needs a new word.")
      break
    }

    rows.push("{number}\t{name}\n")
    for warning in said[1..] { warnings.push_unique(warning) }
  }

  if rows.size > 0 {
    report.insert(0, "I've written {rows.size.with_noun("name")} in t.tsv.")
  }

  Fs.files["t.tsv"] = copy "1\told\n".bytes
  twin = copy game.keeper
  game.look("/table {first.size} {last} t.tsv")
  expect Fs.files["t.tsv"].utf8() == if rows.is_empty() { "1\told\n" } else { rows.join("") }
  expect game.reply.cut_text("\n\n").0 == (report + warnings).join("\n")

  // She goes on as she would after /count.
  expect question_in(game.reply) == question_in(twin.hear("/count".bytes))
  expect game.keeper.hear("/undo".bytes) == twin.hear("/undo".bytes)
}

// The lines of a file that's in a table's way, and whether a table may have them.
table FileLine | text: Str                | is_tabular: Bool {
  row          | "1\tka"                  | true
  large        | "9223372036854775807\tz" | true
  edited       | "1000\t“fünf”,  # 5 "    | true
  joiner       | "3\t\u{200d}"            | true
  empty        | ""                       | true
  blank        | " \t"                    | true
  gloss        | "2\tmi\tthumb"           | false
  spare_tab    | "2\tmi\t"                | false
  bracketed    | "2\tmi [thumb]"          | false
  heading      | "number\tname"           | false
  commas       | "1,000\tbel"             | false
  signed       | "-1\tka"                 | false
  zero         | "0\tnil"                 | false
  no_number    | "\tka"                   | false
  no_name      | "4\t "                   | false
  no_tab       | "4 lo"                   | false
  old_line_end | "4\tlo\rDear Gran,"      | false
  control      | "4\tl\u{0}o"             | false
  next_line    | "4\tlo\u{85}x"           | false
  letter       | "Dear Gran,"             | false
  note         | "# hill"                 | false
  lesson       | "1 = ka"                 | false
}

type FileLines = List<FileLine> where it.size <= 4
type Encoding = utf8 | marked_utf8 | latin1 | utf16 | marked_utf16

// Returns the bytes, and whether they're the text in UTF-8.
fn encode(text: Str, encoding: Encoding) -> (List<u8>, Bool) {
  wide = text.char_list().flat_map(c => concat([u16(Int(c)).le_bytes()]))
  match encoding {
    :utf8 => (concat([text]), true)
    :marked_utf8 => (concat(["\u{feff}{text}"]), true)
    :latin1 => (concat([text, "\n5\tf", [0xfc], "nf"]), false)
    :utf16 => (wide, text.is_empty())
    :marked_utf16 => (concat([[0xff, 0xfe], wide]), false)
  }
}

test "a table replaces an empty file or an earlier table, and nothing else" (
  lines: FileLines,
  is_windows: Bool,
  is_ended: Bool,
  encoding: Encoding,
) with Fs, Disk, FileInfo, FileControl = FakeDisk.new() {
  line_end = if is_windows { "\r\n" } else { "\n" }
  var keeper = Shepherd()
  _ = keeper.hear("yan".bytes)

  // Each line is also tried as the only one that's out of place.
  tabular = lines.filter(line => line.is_tabular)
  for chosen in [lines] + FileLine.all.map(line => tabular + [line]) {
    text = chosen.map(line => line.text).join(line_end) + if is_ended { line_end } else { "" }
    (contents, is_utf8) = encode(text, encoding)
    Fs.files["t.tsv"] = contents
    reply = keeper.hear("/table 1 1 t.tsv".bytes)
    if is_utf8 and chosen.all(line => line.is_tabular) {
      expect Fs.files["t.tsv"] == "1\tyan\n".bytes and reply.starts_with("I've written 1 name")
    } else {
      expect Fs.files["t.tsv"] == contents and reply.starts_with("I couldn't write t.tsv.\nThat")
    }
  }
}
