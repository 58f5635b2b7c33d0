// These tests run the real main on a simulated machine.
import server/scenarios { becomes_true, run_command, start_command }

test "she answers each line as it arrives" with scenarios {
  scenarios.run(main, autostart: false, () => {
    game = start_command("")
    expect becomes_true(1s, () => game.stdout().ends_with("What do you call 1?\n"))
    game.type_text("ka\n")
    expect becomes_true(1s, () => game.stdout().ends_with("What do you call 2?\n"))
    game.type_text("/quit\n")
    expect game.wait_for_exit(1s) == 0
  })
}

test "the end of the input ends the game, and an argument is refused" with scenarios {
  scenarios.run(main, autostart: false, () => {
    expect run_command("", input: "ka\r\nmi").stdout.contains("A new word: 2 is “mi”.")
    expect run_command("", input: "").exit_code == 0
    expect run_command("extra").exit_code == 2
  })
}
