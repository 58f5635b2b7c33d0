// Makes sense of one line that the inventor typed.
import unicode
import ./theory/grammar { Word, has_bracket }
import ./theory/rule { Number, Range, clings, largest }

const max_table_size = 10_000

pub type Command =
  | agree         // an empty line
  | answer(Word)  // the name of the number that she asked about
  | teach(Number, Word)
  | say(Number)
  | read(Word)
  | gate(Number)
  | forget(Number)
  | save(Text)  // a file's name
  | tabulate(Range, Text)
  | undo
  | count
  | grammar
  | rhyme
  | help
  | quit

pub type Mistake =
  | unreadable
  | not_a_flock
  | no_words
  | no_file
  | bad_range
  | loose_accent
  | bracket
  | unknown_command

pub table explain(mistake: Mistake) -> Text {
  :unreadable      => "I can't pronounce that. Please use plain text, with no control characters."
  :not_a_flock     => "I need a flock size there, in plain digits, from 1 to {largest.with_commas()}."
  :no_words        => "I need some words there."
  :no_file         => "I need a file name there."
  :bad_range       => "A table runs upward, and has at most {max_table_size.with_commas()} numbers."
  :loose_accent    => "I can't pronounce an accent that has no letter before it."
  :bracket         => "I use square brackets in my grammar, so a name can't have them."
  :unknown_command => "I don't know that command. /help lists them."
}

pub const help = """
  Type a name for the number I ask about, or just press Enter if my guess is right.
    12 = WORDS    teach or correct any number
    345           have me say a number (so does /say 345)
    /read WORDS   have me read a name back
    /count        have me count ahead by myself
    /gate 100     let sheep through until that one is next
    /forget 12    take back the name of a number
    /undo         take back the last thing you taught or had me forget
    /grammar      have me write down your grammar
    /rhyme        have me recite a counting rhyme
    /table 1 100 FILE
                  have me write those numbers and their names in a file, for a spreadsheet
    /save FILE    have me keep this game in a new notebook from now on
    /quit         finish, with the grammar and the rhyme
  A notebook is a text file with a line such as 12 = WORDS for each word, and I write every change
  in it. Start me with its name to come back to your language, or to begin a new one. Between games
  you may edit it, and add notes on lines that begin with #. The lines that begin with @ are mine.
  A table has up to 10,000 numbers. It replaces only an empty file or an earlier table.
  """

pub fn parse(line: [u8]) -> Command {
  typed = line.utf8() else fail Mistake.unreadable
  text = tidy(typed)
  if text.chars.any(c => c.is_unsafe_to_print()) { fail Mistake.unreadable }
  if text.is_empty() { return :agree }
  if text.cut(' ').0 == "/save" { return :save(parse_file_name(typed, after_words: 1)) }
  if text.cut(' ').0 == "/table" { return parse_table(text, typed) }
  if text.strip_prefix("/") is some(order) { return parse_order(order) }
  if is_numeral(text) { return :say(parse_number(text)) }

  (left, right) = text.cut('=')
  if right is some(name) and is_numeral(left.trim()) {
    return :teach(parse_number(left.trim()), parse_word(name.trim()))
  }

  :answer(parse_word(text))
}

// Words that look the same on the screen should be the same word.
fn tidy(text: Str) -> Text { unicode.nfc(unicode.words(visible(text)).join(" ")) }

pub fn visible(text: Str) -> Text { Text.from_chars(text.chars.filter(c => not is_invisible(c))) }

// A zero-width space, a word joiner, a byte-order mark or a soft hyphen, which come with pasted
// text. Other joiners and variation selectors are part of how a word is spelled.
fn is_invisible(c: Char) -> Bool { c is '\u{200b}' | '\u{2060}' | '\u{feff}' | '\u{ad}' }

fn parse_order(text: Str) -> Command {
  (verb, rest) = text.cut(' ')
  argument = rest else ""
  match (verb, rest) {
    ("say", _) => :say(parse_number(argument))
    ("read", _) => :read(parse_word(argument))
    ("gate", _) => :gate(parse_number(argument))
    ("forget", _) => :forget(parse_number(argument))
    ("undo", none) => :undo
    ("count", none) => :count
    ("grammar", none) => :grammar
    ("rhyme", none) => :rhyme
    ("help", none) => :help
    ("quit", none) => :quit
    else => fail Mistake.unknown_command
  }
}

// `text` is the line that was typed, once it's tidied.
fn parse_table(text: Str, typed: Str) -> Command {
  [_, first, last, ..] = unicode.words(text) else fail Mistake.not_a_flock
  numbers = Range { low: parse_number(first), high: parse_number(last) }
  name = parse_file_name(typed, after_words: 3)
  if not (1 <= numbers.size() <= max_table_size) { fail Mistake.bad_range }
  :tabulate(numbers, name)
}

// A file's name isn't tidied as a word is, since that could make it another file's.
fn parse_file_name(typed: Str, after_words: Size) -> Text {
  line = visible(typed)
  var name = unicode.trim(line)
  for word in unicode.words(line).first_items(after_words) {
    name = unicode.trim(name.trim_prefix(word))
  }

  if name.is_empty() { fail Mistake.no_file }
  if name.chars.any(c => c.is_unsafe_to_print()) { fail Mistake.unreadable }
  name
}

// Whether the text was meant as a number, even if it's no flock size, such as -3 or 2.5, or isn't
// written as she reads them, such as 1 000 or １２.
fn is_numeral(text: Str) -> Bool {
  text.chars.any(c => is_any_digit(c))
    and text.chars.all(c => is_any_digit(c) or c is ',' | '.' | ' ' | '_' | '\'' | '’' | '-' | '+')
}

fn is_any_digit(c: Char) -> Bool { unicode.category(c) is :decimal_number }

fn parse_number(text: Str) -> Number {
  number = text.replace(",", "").to_int() else fail Mistake.not_a_flock
  if text.has(',') and number.with_commas() != text { fail Mistake.not_a_flock }
  Number.of(number) else fail Mistake.not_a_flock
}

fn parse_word(text: Str) -> Word {
  if has_bracket(text) { fail Mistake.bracket }
  if clings(text) { fail Mistake.loose_accent }
  Word.of(text) else fail Mistake.no_words
}

// Any word can name a number, but these were more likely meant as a reply.
pub fn looks_like_command(word: Str) -> Bool {
  ["y", "yes", "ok", "n", "no", "help", "undo", "quit", "exit"].has(word.lower_ascii())
}
