// Lines that many tests type, and what she answers to them.
import ./shepherd { Shepherd }

// This names 1 to 5.
pub const roots_script = "ka\nmi\nsu\nlo\nhan\n"

// This goes on to teach her to add and multiply, and leaves her at sheep 7.
pub const fives_script = "{roots_script}han ka\n10 = mi han\n"

// The word lines of her notebook after that script.
pub const fives_notebook = "1 = ka\n2 = mi\n3 = su\n4 = lo\n5 = han\n6 = han ka\n10 = mi han\n"

pub const guess_at_seven = "\nSheep 7. I say “han mi”. Right? (Enter, or correct me)\n"

// What she asks if she's then told to say 60.
pub const question_for_sixty = """

  To say 60, I need a new word. What do you call 25?
  (Or press Enter for “han han”, and I'll pile up words like that from now on.)

  """

// Plays the script in a new game, and returns her last answer. A final line feed presses Enter.
pub fn last_answer(script: Str) -> Text {
  var keeper = Shepherd(), answer = ""
  for line in script.split('\n') { answer = keeper.hear(line.bytes) }
  answer
}
