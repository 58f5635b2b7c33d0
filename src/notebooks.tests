// Notebooks, through the real main: opening one, writing in it, what can go wrong, and /save.
import sim
import tasks
import server/scenarios {
  CommandResult, check_all_or_nothing, main_host, read_file, run_command, start_command, wait,
  write_file,
}
import ./main { contents_of, in_empty_folder, my_lines, quit, type_lines }
import ./scripts { fives_notebook, fives_script, guess_at_seven, question_for_sixty }

const unwritten = "I couldn't write in my notebook, so that isn't saved yet.\n"

const left_alone = "Someone has changed my notebook, so I've left it alone."
  + " /save FILE keeps this game in another.\n"

test "she takes in a notebook that was written by hand, and leaves it as it is" with scenarios {
  in_empty_folder(() => {
    backward = fives_notebook.lines().reversed().join("\r\n")
    text = "\u{feff}# hill dialect\r\n5,001 = lo han\r\n\r\n{backward}\r\n"
    write_file("a.txt", text)
    game = run_command("a.txt", input: "/undo\n60\n/grammar\n/forget 9\n")
    expect game.stdout.starts_with(
      "Welcome back! I remember 8 words.\n"
        + "I counted ahead and found trouble: “lo han” is both 20 and 5,001."
        + " That's how sheep get lost!\n{guess_at_seven}There's nothing to undo.\n"
    )

    expect game.exit_code == 0 and read_file("a.txt") == text
  })
}

test "she says how many words she remembers, and starts at the first that she lacks"
    with scenarios {
  in_empty_folder(() => {
    (text, opening) = each(
      ("", "0 words.\n\nSheep 1."),
      ("1 = ka", "1 word.\n\nSheep 2."),
      ("2 = mi\n3 = su\n@gate 7", "2 words.\n\nSheep 1."),
    )

    write_file("a.txt", text)
    expect run_command("a.txt").stdout.starts_with("Welcome back! I remember {opening}")
  })
}

test "with a missing notebook she greets me as usual, and doesn't make it yet" with scenarios {
  in_empty_folder(() => {
    input = "60\n/undo\n/forget 1\n/help\n\n\n"
    expect run_command("a.txt", input: input) == run_command("", input: input)
    expect read_file("a.txt") is none
  })
}

test "a bad line stops her before she greets me" with scenarios {
  in_empty_folder(() => {
    text = "1 = ka\n\n{each("mi", "0 = mi", "2 = [mi]", "1 = ka")}\n"
    write_file("a.txt", text)
    game = run_command("a.txt", input: "su\n")
    expect game.stdout == "" and game.exit_code == 1
    expect game.stderr.starts_with("sheep: a.txt, line 3: ")
    expect read_file("a.txt") == text
  })
}

test "a notebook that she can't read stops her too" with scenarios {
  in_empty_folder(() => {
    write_file("hill/my words", "1 = ka\n1 = mi")
    expect run_command("hill")
      == CommandResult { exit_code: 1, stderr: "sheep: hill: it's a folder\n" }
    expect run_command("'hill/my words'").stderr
      == "sheep: hill/my words, line 2: 1 is given twice.\n"
  })
}

test "a language outlasts the evening" with scenarios {
  in_empty_folder(() => {
    expect run_command("a.txt", input: "{fives_script}/quit\n")
      == run_command("", input: "{fives_script}/quit\n")
    expect my_lines("a.txt") == fives_notebook

    before = read_file("a.txt")
    expect run_command("a.txt", input: "/undo\n/quit\n").stdout
      .starts_with("Welcome back! I remember 7 words.\n{guess_at_seven}There's nothing to undo.\n")

    expect read_file("a.txt") == before
  })
}

test "without a notebook she writes nothing" with scenarios {
  in_empty_folder(() => {
    before = main_host().edit_disk(disk => disk.changes_tried)
    expect run_command("", input: "{fives_script}/gate 12\n/undo\n").exit_code == 0
    expect main_host().edit_disk(disk => disk.changes_tried) == before
  })
}

test "an accepted offer and the gate are kept, even if she's killed" with scenarios {
  in_empty_folder(() => {
    question = "\nSheep 100. I say “lo han han”. Right? (Enter, or correct me)\n"
    game = start_command("a.txt")
    expect type_lines(game, "{fives_script}60\n\n/gate 100\n").ends_with(question)
    game.signal(:kill)
    expect run_command("a.txt").stdout.starts_with("Welcome back! I remember 8 words.\n{question}")
  })
}

test "/forget and /undo are kept, and a number that she was trying to say isn't" with scenarios {
  in_empty_folder(() => {
    game = start_command("a.txt")
    _ = type_lines(game, "{fives_script}/forget 2\n")
    expect my_lines("a.txt") == fives_notebook.replace("2 = mi\n", "")
    expect type_lines(game, "/undo\n60\nbell\n/undo\n").contains("To say 60")
    expect my_lines("a.txt") == fives_notebook
    game.signal(:kill)
    expect run_command("a.txt").stdout.contains("7 words.\n{guess_at_seven}")
  })
}

test "a /gate or a lesson is written down, even if she already had it" with scenarios {
  in_empty_folder(() => {
    _ = run_command("b.txt", input: "/gate 1\n")
    expect run_command("b.txt").stdout.starts_with("Welcome back! I remember 0 words.\n")

    write_file("d.txt", "1 = ka\n\n# hill\n")
    expect run_command("d.txt", input: "1 = ka\n").stdout.contains("Yes, I remember: 1 is “ka”.\n")
    expect contents_of("d.txt").starts_with("# hill\n1 = ka\n@gate 2\n")
  })
}

test "a # after a word is part of the name, and my @ line goes when she writes" with scenarios {
  in_empty_folder(() => {
    text = "1 = ka\n2 = mi # from gran\n@todo ask gran\n"
    write_file("a.txt", text)
    game = start_command("a.txt")
    expect type_lines(game, "2\n").starts_with("2 sheep: “mi # from gran”\n")
    expect game.stdout().starts_with("Welcome back! I remember 2 words.\n")
    expect read_file("a.txt") == text

    _ = type_lines(game, "su\n")
    expect my_lines("a.txt") == "1 = ka\n2 = mi # from gran\n3 = su\n"
    expect quit(game) == 0 and not contents_of("a.txt").contains("@todo")
  })
}

test "a note that I add loses nothing, and goes to the top" with scenarios {
  in_empty_folder(() => {
    welsh = "un\ndau\ntri\npedwar\npump\nchwech\nsaith\nwyth\nnaw\ndeg\nun ar ddeg\ndeuddeg\n"
      + "tri ar ddeg\n\npymtheg\nun ar bymtheg\ndau ar bymtheg\ndeunaw\n\nugain\nun ar hugain\n"

    _ = run_command("w.txt", input: "{welsh}\n\n\n/quit\n")
    write_file("w.txt", "{contents_of("w.txt")}# Welsh\n")
    expect run_command("w.txt", input: "\n").stdout.starts_with(
      "Welcome back! I remember 24 words.\n"
        + "\nSheep 25. I say “pump ar hugain”. Right? (Enter, or correct me)\n"
    )

    expect contents_of("w.txt").starts_with("# Welsh\n")
    expect contents_of("w.txt").contains("\n25 = pump ar hugain\n")
  })
}

test "if I change a word, she thinks again and starts at the lowest untaught number"
    with scenarios {
  in_empty_folder(() => {
    _ = run_command("a.txt", input: "{fives_script}/gate 12\n/quit\n")
    expect run_command("a.txt").stdout.contains("7 words.\n\nSheep 12. ")

    write_file("a.txt", contents_of("a.txt").replace("3 = su", "3 = zep"))
    expect run_command("a.txt", input: "13\n").stdout
      .contains("7 words.\n{guess_at_seven}13 sheep: “mi han zep”\n")
  })
}

test "she leaves a notebook alone if I change it while she waits" with scenarios {
  in_empty_folder(() => {
    game = start_command("a.txt")
    _ = type_lines(game, fives_script)
    edited = contents_of("a.txt") + each("25 = bel\n", "# a note\n")
    write_file("a.txt", edited)
    expect type_lines(game, "\n").starts_with("That fits: 7 is “han mi”.\n{left_alone}\nSheep 8.")
    expect not type_lines(game, "/count\n").contains(left_alone)
    expect type_lines(game, "/undo\n").contains(left_alone)
    expect quit(game) == 1 and game.stdout().ends_with("\n\n{left_alone}Good night!\n")
    expect read_file("a.txt") == edited
  })
}

test "a notebook that turns up or goes away has been changed" with scenarios {
  in_empty_folder(() => {
    game = start_command("a.txt")
    wait(1s)
    write_file("a.txt", "")
    expect type_lines(game, "ka\n").contains(left_alone)

    _ = main_host().edit_disk(disk => disk.files.swap_remove("a.txt"))
    expect not type_lines(game, "mi\n").contains(left_alone)
    expect my_lines("a.txt") == "1 = ka\n2 = mi\n"

    _ = main_host().edit_disk(disk => disk.files.swap_remove("a.txt"))
    expect type_lines(game, "su\n").contains(left_alone)
    expect quit(game) == 1 and read_file("a.txt") is none
  })
}

test "if a write fails, she tries again at the next change and at the finish" with scenarios {
  in_empty_folder(() => {
    game = start_command("a.txt")
    _ = type_lines(game, "ka\n")
    main_host().set_disk_fault(:full)
    expect type_lines(game, "mi\n")
      == "A new word: 2 is “mi”.\n{unwritten}\nSheep 3. What do you call 3?\n"

    expect my_lines("a.txt") == "1 = ka\n"

    has_room = each(false, true)
    if has_room { main_host().set_disk_fault(:ok) }
    kept = if has_room { "1 = ka\n2 = mi\n" } else { "1 = ka\n" }
    if each(false, true) {
      expect type_lines(game, "/gate 9\n").contains(unwritten) == not has_room
      expect my_lines("a.txt") == kept
    }

    game.close_input()
    expect game.wait_for_exit(1s) == if has_room { 0 } else { 1 }
    expect game.stdout().ends_with("{unwritten}Good night!\n") == not has_room
    expect my_lines("a.txt") == kept
  })
}

test "whatever fails, the notebook is as it was before the change or after it" with scenarios {
  in_empty_folder(() => {
    if each(true, false) { write_file("a.txt", "# hill dialect\n{fives_notebook}") }
    check_all_or_nothing("a.txt", input: "7 = zo\n")
  })
}

// A write can fail once the file has been replaced, as when its folder can't be synced.
test "she doesn't take her own failed write for someone's change" with scenarios {
  in_empty_folder(() => {
    game = start_command("a.txt")
    _ = type_lines(game, "ka\n")
    main_host().set_disk_fault(:error_after(1))
    expect type_lines(game, "mi\n").contains(unwritten)
    expect my_lines("a.txt") == "1 = ka\n2 = mi\n"
    expect type_lines(game, "su\n").contains(unwritten)

    main_host().set_disk_fault(:ok)
    expect quit(game) == 0 and my_lines("a.txt") == "1 = ka\n2 = mi\n3 = su\n"
  })
}

test "two games at once lose no word that either has written down" with scenarios {
  in_empty_folder(() => {
    if each(true, false) { write_file("a.txt", "1 = ka\n") }
    lessons = ["2 = mi\n", "3 = su\n"]
    games = simulate(only: [], () => {
      tasks.map_index(2, at => run_command("a.txt", input: lessons[at]))
    })

    expect games.any(game => game.exit_code == 0)
    for at, game in games {
      is_kept = contents_of("a.txt").contains(lessons[at])
      expect game.exit_code == if is_kept { 0 } else { 1 }
      expect game.stdout.contains(left_alone) == not is_kept
    }
  })
}

test "an edit is noticed at any point up to her last look at the file" with scenarios {
  in_empty_folder(() => {
    var lost_at = List<Int>()
    for operation in 1..=60 {
      write_file("a.txt", "1 = ka\n")
      (_, edited) = sim.pause_at_file_operation(
        operation,
        1m,
        () => run_command("a.txt", input: "mi\n"),
        _ => write_file("a.txt", "{contents_of("a.txt")}25 = bel\n"),
      )

      if operation == 60 { expect edited is none }  // So no operation was left out.
      if edited is not none and not contents_of("a.txt").contains("25 = bel") {
        lost_at.push(operation)
      }
    }

    // These come between that look and the rename. An editor takes no lock, so there's no way to
    // do both in one step (see the limits in README.md).
    expect lost_at == [12, 13, 14, 15, 16]
  })
}

test "an edit is noticed while she waits for a slow disk" with scenarios {
  in_empty_folder(() => {
    write_file("a.txt", "1 = ka\n")
    main_host().set_disk_fault(:slow(10s))
    game = start_command("a.txt")
    expect type_lines(game, "mi\n") == ""
    write_file("a.txt", "1 = ka\n25 = bel\n")
    game.close_input()
    expect game.wait_for_exit(1m) == 1 and game.stdout().contains(left_alone)
    expect read_file("a.txt") == "1 = ka\n25 = bel\n"
  })
}

test "/save starts a new notebook, and leaves her question and the old notebook" with scenarios {
  in_empty_folder(() => {
    write_file("b.txt", "shopping")
    game = start_command("")
    _ = type_lines(game, "{fives_script}60\n")
    for (name, answer) in [
      ("b.txt", "b.txt is already there, so I've left it alone."),
      ("nowhere/c.txt", "I couldn't write nowhere/c.txt."),
      ("c.txt", "I'll keep my notes in c.txt."),
    ] {
      expect type_lines(game, "/save {name}\n").starts_with("{answer}\n{question_for_sixty}")
    }

    _ = type_lines(game, "bel\n/save d.txt\n/undo\n")
    expect quit(game) == 0
    expect my_lines("c.txt") == "{fives_notebook}25 = bel\n" and my_lines("d.txt") == fives_notebook
    expect read_file("b.txt") == "shopping"
  })
}

test "/save rescues a game whose notebook I have changed" with scenarios {
  in_empty_folder(() => {
    game = start_command("a.txt")
    _ = type_lines(game, fives_script)
    edited = "{contents_of("a.txt")}25 = bel\n"
    write_file("a.txt", edited)
    expect type_lines(game, "\n/save b.txt\n").contains(left_alone)
    expect quit(game) == 0 and read_file("a.txt") == edited
    expect my_lines("b.txt") == fives_notebook.replace("10 =", "7 = han mi\n10 =")
  })
}

test "a /save that's refused changes nothing, even on a full disk" with scenarios {
  in_empty_folder(() => {
    write_file("hill/b.txt", "shopping")
    game = start_command("a.txt")
    _ = type_lines(game, "ka\n")
    main_host().set_disk_fault(:full)
    for name in ["a.txt", "hill", "hill/b.txt"] {
      expect type_lines(game, "/save {name}\n").starts_with("{name} is already there")
    }

    for name in ["c.txt", "a.txt/c.txt"] {
      expect type_lines(game, "/save {name}\n").starts_with("I couldn't write {name}.\n")
    }

    main_host().set_disk_fault(:ok)
    _ = type_lines(game, "mi\n")
    expect quit(game) == 0
    expect my_lines("a.txt") == "1 = ka\n2 = mi\n" and read_file("c.txt") is none
  })
}

test "/save takes my notes and the gate along, to any folder" with scenarios {
  in_empty_folder(() => {
    write_file("a.txt", "1 = ka\n# hill dialect\n")
    name = each("./my  dialect", "../b.txt", "/tmp/b.txt")
    _ = run_command("a.txt", input: "/gate 9\n/save {name}\n")
    expect run_command("'{name}'", input: "/save c.txt\n").stdout.contains("1 word.\n\nSheep 9.")
    expect my_lines("c.txt") == "# hill dialect\n1 = ka\n"
  })
}

test "whatever fails, /save leaves a whole notebook or none" with scenarios {
  in_empty_folder(() => {
    write_file("a.txt", fives_notebook)
    game = simulate(() => run_command("a.txt", input: "/save b.txt\n"))
    expect read_file("a.txt") == fives_notebook
    expect my_lines("b.txt") == fives_notebook
      or read_file("b.txt") is none and not game.stdout.contains("I'll keep my notes")
  })
}
