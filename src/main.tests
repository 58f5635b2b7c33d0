// Runs the real main on a simulated machine. This file has the helpers for that, and the tests of
// the conversation. notebooks.tests, tables.tests and units.tests have the rest.
import server/scenarios { HostProcess, becomes_true, read_file, run_command, start_command, wait }

pub fn in_empty_folder(scene: fn()) { scenarios.run(main, autostart: false, scene) }

// Types the lines, and returns all that she says to them.
pub fn type_lines(game: HostProcess, lines: Str) -> Text {
  wait(1s)
  before = game.stdout().size
  game.type_text(lines)
  wait(1s)
  game.stdout()[before..]
}

pub fn quit(game: HostProcess) -> Int? {
  game.type_text("/quit\n")
  game.wait_for_exit(1s)
}

pub fn contents_of(path: Str) -> Text { read_file(path) else panic("the file is there") }

// The file without her own lines and blank ones.
pub fn my_lines(path: Str) -> Text? {
  lines = (try read_file(path)).lines().filter(line => line != "" and not line.starts_with("@"))
  lines.map(line => "{line}\n").join("")
}

test "she answers each line as it arrives" with scenarios {
  in_empty_folder(() => {
    game = start_command("")
    expect becomes_true(1s, () => game.stdout().ends_with("What do you call 1?\n"))
    game.type_text("ka\n")
    expect becomes_true(1s, () => game.stdout().ends_with("What do you call 2?\n"))
    game.type_text("/quit\n")
    expect game.wait_for_exit(1s) == 0
  })
}

test "the end of the input ends the game, and a second argument is refused" with scenarios {
  in_empty_folder(() => {
    expect run_command("", input: "ka\r\nmi").stdout.contains("A new word: 2 is “mi”.")
    expect run_command("", input: "").exit_code == 0
    expect run_command("a.txt extra").exit_code == 2
  })
}
