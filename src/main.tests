// These tests run the real main on a simulated machine.
import server/scenarios { becomes_true, run_command, start_command }

fn with_game(scene: fn()) { scenarios.run(main, autostart: false, scene) }

test "it shows the village, and ends with its input" with scenarios {
  with_game(() => {
    played = run_command("")
    expect played.exit_code == 0 and played.stderr == ""
    expect played.stdout.contains(
      "  Crane, squire   240   0    71  3      2        6    2     hates you (2)\n"
    )
    expect played.stdout.contains("  the mill    6     Agnes\n")
    expect played.stdout.contains("  Mayor: Crane. Your spouse: nobody.\n")
  })
}

test "it stops at the eighth grant, or at quit" with scenarios {
  with_game(() => {
    expect run_command("", input: "I wish I were richer\nyes\n".repeat(9)).stdout
        .count("A finger uncurls")
      == 8
    expect run_command(
      "",
      input: "I wish I were mayor\r\nyes\r\nquit\nI wish I were rich\nyes\n",
    ).stdout.count("A finger uncurls") == 1
  })
}

test "each line is answered before the next is typed" with scenarios {
  with_game(() => {
    game = start_command("", has_terminal: true)
    expect becomes_true(1s, () => game.terminal_output().contains("8 fingers still curled"))
    game.type_text("I wish I were mayor\n")
    expect becomes_true(1s, () => game.terminal_output().contains("Is that your wish?"))
    game.type_text("yes\n")
    expect becomes_true(1s, () => game.terminal_output().contains("7 fingers still curled"))
    game.type_text("quit\n")
    expect game.wait_for_exit(1s) == 0
  })
}

test "the devil hatches only after eight grants" with scenarios {
  with_game(() => {
    wish = "I wish I were richer\nyes\n"
    expect run_command("", input: wish.repeat(8)).stdout.contains("the devil climbs out")
    expect run_command("", input: wish.repeat(7)).stdout
      .ends_with("You walk away with 1 finger still curled. Behind you, he snores.\n")
  })
}

test "quitting, or the end of the input, grants nothing" with scenarios {
  ending = each("", "\n", "\nquit\nyes\n")
  with_game(() => {
    expect run_command("", input: "I wish Crane were dead{ending}").stdout.ends_with(
      "(yes or no)\n\nYou walk away with 8 fingers still curled. Behind you, he snores.\n"
    )
  })
}
