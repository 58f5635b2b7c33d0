// These tests run the real main on a simulated machine.
import server/scenarios {
  CommandResult, becomes_true, read_file, run_command, start_command, write_file,
}

test "she answers each line as it arrives" with scenarios {
  scenarios.run(main, autostart: false, () => {
    game = start_command("")
    expect becomes_true(1s, () => game.stdout().ends_with("What do you call 1?\n"))
    game.type_text("ka\n")
    expect becomes_true(1s, () => game.stdout().ends_with("What do you call 2?\n"))
    game.type_text("/quit\n")
    expect game.wait_for_exit(1s) == 0
  })
}

test "the end of the input ends the game, and a second argument is refused" with scenarios {
  scenarios.run(main, autostart: false, () => {
    expect run_command("", input: "ka\r\nmi").stdout.contains("A new word: 2 is “mi”.")
    expect run_command("", input: "").exit_code == 0
    expect run_command("a.txt extra").exit_code == 2
  })
}

const list = "1 = ka\n2 = mi\n3 = su\n4 = lo\n5 = han\n6 = han ka\n10 = mi han\n"
const guess_at_seven = "\nSheep 7. I say “han mi”. Right? (Enter, or correct me)\n"

fn in_empty_folder(scene: fn()) { scenarios.run(main, autostart: false, scene) }

test "she takes in a notebook that was written by hand, and leaves it as it is" with scenarios {
  in_empty_folder(() => {
    backward = list.lines().reversed().join("\r\n")
    text = "\u{feff}# hill dialect\r\n5,001 = lo han\r\n\r\n{backward}\r\n"
    write_file("a.txt", text)
    game = run_command("a.txt", input: "/undo\n60\n/grammar\n/forget 9\n")
    expect game.stdout.starts_with(
      "Welcome back! I remember 8 words.\n"
        + "I counted ahead and found trouble: “lo han” is both 20 and 5,001."
        + " That's how sheep get lost!\n{guess_at_seven}There's nothing to undo.\n"
    )

    expect game.exit_code == 0 and read_file("a.txt") == text
  })
}

test "she says how many words she remembers, and starts at the first that she lacks"
    with scenarios {
  in_empty_folder(() => {
    (text, opening) = each(
      ("", "0 words.\n\nSheep 1."),
      ("1 = ka", "1 word.\n\nSheep 2."),
      ("2 = mi\n3 = su\n@gate 7", "2 words.\n\nSheep 1."),
    )

    write_file("a.txt", text)
    expect run_command("a.txt").stdout.starts_with("Welcome back! I remember {opening}")
  })
}

test "with a missing notebook she greets me as usual, and doesn't make it yet" with scenarios {
  in_empty_folder(() => {
    input = "60\n/undo\n/forget 1\n/help\n\n\n"
    expect run_command("a.txt", input: input) == run_command("", input: input)
    expect read_file("a.txt") is none
  })
}

test "a bad line stops her before she greets me" with scenarios {
  in_empty_folder(() => {
    text = "1 = ka\n\n{each("mi", "0 = mi", "2 = [mi]", "1 = ka")}\n"
    write_file("a.txt", text)
    game = run_command("a.txt", input: "su\n")
    expect game.stdout == "" and game.exit_code == 1
    expect game.stderr.starts_with("sheep: a.txt, line 3: ")
    expect read_file("a.txt") == text
  })
}

test "a notebook that she can't read stops her too" with scenarios {
  in_empty_folder(() => {
    write_file("hill/my words", "1 = ka\n1 = mi")
    expect run_command("hill")
      == CommandResult { exit_code: 1, stderr: "sheep: hill: it's a folder\n" }
    expect run_command("'hill/my words'").stderr
      == "sheep: hill/my words, line 2: 1 is given twice.\n"
  })
}
