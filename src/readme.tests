// Plays the game that README.md shows.
import ./shepherd { Shepherd }

const readme: [u8] = embed "../README.md"

test "the example in README.md runs as it's shown" {
  text = try readme.utf8()
  example = (try text.cut_text("where nothing does.\n\n").1).cut_text("\nYou can answer").0
  shown = example.lines().map(line => line.trim_prefix("    "))

  var keeper = Shepherd()
  var played = keeper.greet()
  for line in shown {
    typed = line.strip_prefix(">") else continue
    played.add("{line}\n{keeper.hear(typed.trim().bytes)}")
  }

  expect played.lines() == shown
}
