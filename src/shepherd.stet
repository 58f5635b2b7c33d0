// The conversation: she asks about one number at a time, and answers each line.
import io
import ./command { Command }
import ./theory/doubt { alternatives }
import ./theory/grammar { Checkpoint, Grammar, Word, is_same, keeps_others, leads_back, lesson }
import ./theory/learning
import ./theory/notebook { Notebook }
import ./theory/outlook { Clash, looks_clear, persists }
import ./reaction
import ./theory/reading
import ./rhyme
import ./theory/rule { Number, Range }
import ./theory/speech { Speech }
import ./write_up

// How many sheep she counts by herself when she's asked to.
const counted_ahead = 12

pub type Shepherd {
  pub readonly language: Grammar = Grammar(),
  pub readonly has_left: Bool = false,
  gate: Number = 1,           // the next sheep, which has no taught name
  errand: Number? = none,     // a number that she was asked to say, and lacks a word for
  complaint: Clash? = none,   // the last clash that she complained of
  clashes: List<Clash> = [],  // all that she has found, which she keeps an eye on
  history: List<Change> = [],
  notebook: Notebook? = none,
}
  claim if @complaint is some(clash) { @clashes.has(clash) }

// How things stood before a number was taught or forgotten.
data Change { language: Checkpoint, gate: Number, errand: Number? }

spec fn is_taught(before: Grammar, after: Grammar, number: Number, word: Word) -> Bool {
  lesson(after, number) == word and keeps_others(before, after, number)
}

spec fn is_untouched(before: Shepherd, after: Shepherd) -> Bool {
  identical(after.language, before.language) and identical(after.history, before.history)
}

// The history has one more change, which leads back to how things stood.
spec fn is_recorded(before: Shepherd, after: Shepherd) -> Bool {
  after.history.last() is some(change)
    and identical(after.history[..after.history.size - 1], before.history[..])
    and leads_back(change.language, after.language, before.language)
    and change.gate == before.gate
    and change.errand == before.errand
}

spec fn is_undone(before: Shepherd, after: Shepherd) -> Bool {
  change = before.history.last() else return identical(after, before)
  identical(after.history[..], before.history[..before.history.size - 1])
    and after.gate == change.gate
    and after.errand == change.errand
    and every earlier: Grammar {
      if leads_back(change.language, before.language, earlier) { is_same(after.language, earlier) }
    }
}

pub fn Shepherd.new() -> Shepherd { Shepherd {} }

// She takes up the game that's in the notebook, with nothing to undo.
pub fn Shepherd.with_notebook(path: Path) -> Shepherd {
  (book, page) = notebook.open(path)
  var keeper = Shepherd { language: page.language, notebook: book }
  keeper.gate = keeper.untaught_from(page.gate)
  keeper
}

pub fn Shepherd.greet(edit self) -> Text {
  claim Speech.new.calls.size == 1
  claim last Speech.finish returned text and result == text

  var speech = Speech()
  if @notebook is some(book) and book.exists() {
    speech.say("Welcome back! I remember {@language.word_count().with_noun("word")}.")
    @look_ahead(edit speech)
  } else {
    speech.say("Evening! I've a flock to count, and I don't know a word of your language.")
    speech.say("Name the numbers as the sheep come through, and I'll try to catch on. (/help)")
  }

  @ask(edit speech)
  speech.finish()
}

// Returns her answer to a line, which ends with her next question unless she has left.
pub fn Shepherd.hear(edit self, line: [u8]) -> Text {
  // A turn has just one Speech, and her answer is all of it, with every warning.
  claim Speech.new.calls.size == 1
  claim last Speech.finish returned text and result == text

  var speech = Speech()
  @respond(edit speech, command.parse(line)) catch mistake { speech.say(command.explain(mistake)) }
  if not @has_left { @ask(edit speech) }
  speech.finish()
}

// Whether she has a notebook that lacks her latest change.
pub fn Shepherd.is_behind(self) -> Bool { @notebook is some(book) and book.is_behind }

// What becomes of her errand, and so of her question about it, once she has obeyed an order.
type ErrandAfter =
  | pursued  // She says its number if she now can, and that ends it. Otherwise she asks on.
  | dropped  // She goes back to the gate.
  | left     // It's as the order left it, and still lacks its word.

// When an order is written down in her notebook. Apart from this, /save writes a new one, and /quit
// catches up if she's behind.
type Written =
  | always      // This is for /gate, which the history doesn't have.
  | if_changed  // It added a change to the history or took one back, even one that altered nothing.
  | not_written

data Aftermath { errand: ErrandAfter, written: Written }

// Three orders also set the errand themselves. A number to say begins one, /undo brings back the
// one that she had then, and Enter gives one up if she has nothing to offer.
table aftermath(order: Command) -> Aftermath {
  :agree or :answer(_) or :teach(_, _)  => Aftermath { errand: :pursued, written: :if_changed }
  :say(_)                               => Aftermath { errand: :pursued, written: :not_written }
  :undo                                 => Aftermath { errand: :left, written: :if_changed }
  :help or :save(_)                     => Aftermath { errand: :left, written: :not_written }
  :forget(_)                            => Aftermath { errand: :dropped, written: :if_changed }
  :gate(_)                              => Aftermath { errand: :dropped, written: :always }
  :read(_) or :count or :tabulate(_, _) => Aftermath { errand: :dropped, written: :not_written }
  :grammar or :rhyme or :quit           => Aftermath { errand: :dropped, written: :not_written }
}

// Obeys the order, and writes down any change that it makes.
fn Shepherd.respond(edit self, edit speech: Speech, order: Command) {
  // Whatever changes her language or the gate is written down, or she has tried and is behind.
  claim if @notebook is not none
      and not (identical(@language, old @language) and @gate == old @gate) {
    if @is_behind() {
      Notebook.keep failed
    } else {
      any Notebook.keep(_, language, gate) returned _ {
        identical(language, @language) and gate == @gate
      }
    }
  }

  // Without a notebook, only /save and /table write anything.
  claim never uses files except [Notebook.keep, notebook.create, notebook.write_table]
  claim if old @notebook is none { Notebook.keep never called }
  claim if order is not :save(_) { notebook.create never called }
  claim if order is not :tabulate(_, _) { notebook.write_table never called }

  changes = @history.size
  @obey(edit speech, order)
  match aftermath(order).written {
    :always => @write_down(edit speech)
    :if_changed => if @history.size != changes { @write_down(edit speech) }
    :not_written => {}
  }
}

fn Shepherd.write_down(edit self, edit speech: Speech) {
  claim identical(self, Shepherd { ..old self, notebook: @notebook })

  edit book = @notebook else return
  book.keep(@language, @gate) catch trouble { speech.say(notebook.explain(trouble)) }
}

fn Shepherd.obey(edit self, edit speech: Speech, order: Command) {
  // A lesson is taken in, and /forget takes just that one away.
  claim if order is :teach(number, word) { is_taught(old @language, @language, number, word) }
  claim if order is :answer(word) {
    is_taught(old @language, @language, (old self).subject(), word)
  }

  claim if order is :agree { keeps_others(old @language, @language, (old self).subject()) }
  claim if order is :forget(number) {
    lesson(@language, number) is none and keeps_others(old @language, @language, number)
  }

  // Nothing else changes her language.
  claim if order is not :agree | :answer(_) | :teach(_, _) | :forget(_) | :undo {
    is_untouched(old self, self)
  }

  // A table drops her question, and changes nothing else.
  claim if order is :tabulate(_, _) { identical(self, Shepherd { ..old self, errand: none }) }

  // It's the table that was asked for, in her language as it stands.
  claim before notebook.write_table(file, _, language, range) {
    order is :tabulate(numbers, name)
      and range == numbers
      and file == name
      and identical(language, old @language)
  }

  // Every change can be taken back, and /undo takes back the last.
  claim if order is :undo {
    is_undone(old self, self)
  } else {
    is_untouched(old self, self) or is_recorded(old self, self)
  }

  // She never loses sight of a clash.
  claim (old @clashes).all(earlier => @clashes.has(earlier))

  // Only /quit ends the game.
  claim @has_left == (old @has_left or order is :quit)

  match order {
    :agree => @agree(edit speech)
    :answer(word) => {
      @teach(edit speech, @subject(), word)
      if command.looks_like_command(word) {
        speech.say("(If that wasn't meant as a number word, /undo it. /help shows how to answer.)")
      }
    }
    :teach(number, word) => @teach(edit speech, number, word)
    :say(number) => @errand = number
    :read(word) => @read(edit speech, word)
    :gate(number) => @gate = @untaught_from(number)
    :forget(number) => @forget(edit speech, number)
    :undo => @undo(edit speech)
    :save(name) => @save(edit speech, name)
    :help => speech.say(command.help)
    :count => @count_ahead(edit speech)
    :tabulate(numbers, name) => @write_table(edit speech, numbers, name)
    :grammar => @write_grammar(edit speech)
    :rhyme => rhyme.recite(edit speech, @language)
    :quit => @leave(edit speech)
  }

  // This comes last, so that the history has the errand for /undo to bring back.
  match aftermath(order).errand {
    :pursued => @pursue_errand(edit speech)
    :dropped => @errand = none
    :left => {}
  }
}

fn Shepherd.pursue_errand(edit self, edit speech: Speech) {
  if @errand is some(number) and speech.name(@language, number) is some(name) {
    speech.say("{number.with_noun("sheep", "sheep")}: “{name}”")
    @errand = none
  }
}

// The number that her question is about.
fn Shepherd.subject(self) -> Number {
  errand = @errand else return @gate
  outlook.word_needed(@language, errand) else panic("an errand ends once she can say its number")
}

fn Shepherd.ask(self, edit speech: Speech) {
  number = @subject()
  digits = number.with_commas()
  if speech.name(@language, number) is some(guess) {
    return speech.say("\nSheep {digits}. I say “{guess}”. Right? (Enter, or correct me)")
  }

  opening = match @errand {
    some(errand) if errand != number => "To say {errand.with_commas()}, I need a new word."
    some(_) => "My rules can't build that, so I need a new word."
    none if @language.rules.is_empty() => "Sheep {digits}."
    none => "Sheep {digits}. My rules can't build this one."
  }

  speech.say("\n{opening} What do you call {digits}?")
  if outlook.piled_up(@language, number) is some(bolder) {
    piled = speech.quote(bolder, number)
    speech.say("(Or press Enter for {piled}, and I'll pile up words like that from now on.)")
  } else if outlook.word_needed(@language, number) is some(needed) and needed != number {
    speech.say("(Or give me the word I lack, with {needed.with_commas()} = WORDS.)")
  }
}

fn Shepherd.agree(edit self, edit speech: Speech) {
  number = @subject()
  if learning.accepted(@language, number) is some(revised) {
    @take_in(edit speech, number, revised)
  } else if @errand is none {
    speech.say("I have no guess for this one.")
  } else {
    speech.say("Never mind. Back to the gate.")
    @errand = none
  }
}

fn Shepherd.teach(edit self, edit speech: Speech, number: Number, word: Word) {
  var revised = copy @language
  learning.teach(edit revised, number, word)
  @take_in(edit speech, number, revised)
}

// `revised` is her language after a lesson about the number.
fn Shepherd.take_in(edit self, edit speech: Speech, number: Number, take revised: Grammar) {
  @remember(number)
  before = replace(edit @language, revised)
  @gate = @untaught_from(@gate)
  reaction.react(edit speech, before, @language, number)
  if not before.agrees_with(@language, number) { @look_ahead(edit speech) }
}

fn Shepherd.forget(edit self, edit speech: Speech, number: Number) {
  if not @language.was_taught(number) {
    return speech.say("You haven't taught me {number.with_commas()}.")
  }

  before = @language
  @remember(number)
  learning.forget(edit @language, number)
  @gate = min(@gate, number)
  speech.say("I've forgotten what you called {number.with_commas()}.")
  reaction.report_revision(edit speech, before, @language)
  @look_ahead(edit speech)
}

fn Shepherd.remember(edit self, number: Number) {
  @history.push(Change { language: @language.checkpoint(number), gate: @gate, errand: @errand })
}

fn Shepherd.undo(edit self, edit speech: Speech) {
  change = @history.pop() else return speech.say("There's nothing to undo.")
  before = @language
  @language.restore(change.language)
  @gate = change.gate
  @errand = change.errand
  speech.say("Very well, {change.language.number.with_commas()} is as it was.")
  reaction.report_revision(edit speech, before, @language)
  @look_ahead(edit speech)
}

fn Shepherd.save(edit self, edit speech: Speech, name: Str) {
  book = notebook.create(name, @notebook, @language, @gate) catch io.Error(failure) {
    return speech.say(
      if failure.reason is :exists {
        "{name} is already there, so I've left it alone."
      } else {
        "I couldn't write {name}."
      }
    )
  }

  @notebook = book
  speech.say("I'll keep my notes in {name}.")
}

// Complains of the first clash that she can see, unless she has just done so.
fn Shepherd.look_ahead(edit self, edit speech: Speech) {
  // She stops complaining only once every clash that she has found is mended.
  claim if @complaint is none { @clashes.all(earlier => not persists(earlier, @language)) }

  // She's content only if there's no clash in sight of the gate.
  claim if @complaint is none { looks_clear(@language, @gate) }

  clash = @find_clash()
  if clash == @complaint { return }

  match clash {
    some(found) => speech.complain(@language, found)
    none => speech.say("I can't see any clash ahead now. Thank you.")
  }

  @complaint = clash
}

fn Shepherd.find_clash(edit self) -> Clash? {
  clash = outlook.first_clash(@language, @gate, @clashes)
  if clash is some(found) { @clashes.push_unique(found) }
  clash
}

fn Shepherd.read(self, edit speech: Speech, word: Word) {
  found = reading.readings(@language, word) catch reading.Tangled {} {
    return speech.say(
      "Careful! I lose count reading “{word}”. It may name several numbers, or none."
    )
  }

  speech.say(match found {
    [] => "I wouldn't call any number “{word}”."
    [only] => "“{word}” is {only.with_noun("sheep", "sheep")}."
    else => "“{word}” is ambiguous: it could be {alternatives(found)}."
  })
}

// Her guesses don't become lessons, so any of them can still be corrected.
fn Shepherd.count_ahead(self, edit speech: Speech) {
  for offset in 0..counted_ahead {
    number = Number(@gate.checked_add(offset) else return)
    name = speech.name(@language, number) else return speech.say(stop_at(number))
    speech.say("{number.with_commas().pad_start(5)}  {name}")
  }
}

fn stop_at(number: Int) -> Text { "I stop at {number.with_commas()}, which needs a new word." }

fn Shepherd.write_table(self, edit speech: Speech, numbers: Range, name: Str) {
  // Every name that she writes is read back.
  claim after notebook.write_table returned written {
    Speech.read_back(language: @language, first: numbers.low, size: written) called
  }

  size = notebook.write_table(name, @notebook, @language, numbers) catch e {
    speech.say("I couldn't write {name}.")
    if e is notebook.Spared(spared) { speech.say(spared.reason) }
    return
  }

  // The file has no room for warnings, so she reads each name back and gives them here.
  speech.read_back(@language, numbers.low, size)

  var report = List<Text>()
  if size > 0 {
    report.push("I've written {size.with_noun("name")} in {name}.")
  }

  if size < numbers.size() { report.push(stop_at(numbers.low + size)) }
  speech.say(report.join("\n"))
}

fn Shepherd.write_grammar(edit self, edit speech: Speech) {
  clash = @find_clash()
  write_up.write_grammar(edit speech, @language, clash)
}

fn Shepherd.leave(edit self, edit speech: Speech) {
  if not @language.is_blank() {
    speech.say("That's the last of them. Here's what I've learned.\n")
    @write_grammar(edit speech)
    speech.say("")
    rhyme.recite(edit speech, @language)
  }

  speech.say("")
  if @is_behind() { @write_down(edit speech) }
  speech.say("Good night!")
  @has_left = true
}

// After the largest number, the count starts again.
fn Shepherd.untaught_from(self, first: Number) -> Number {
  var number = first
  while @language.was_taught(number) {
    number = if number == rule.largest { 1 } else { number + 1 }
  }

  number
}
