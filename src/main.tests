// These tests run the real main on a simulated machine.
import server/scenarios { becomes_true, run_command, start_command }

fn with_game(scene: fn()) { scenarios.run(main, autostart: false, scene) }

test "it shows the village, and ends with its input" with scenarios {
  with_game(() => {
    played = run_command("")
    expect played.exit_code == 0 and played.stderr == ""
    expect played.stdout.contains(
      "  Crane, squire   240   0    71  3      2        6    2     hates you (2)\n"
    )
    expect played.stdout.contains("  the mill    6     Agnes\n")
    expect played.stdout.contains("  Mayor: Crane. Your spouse: nobody.\n")
  })
}

test "it stops at the eighth grant, or at quit" with scenarios {
  with_game(() => {
    expect run_command("", input: "I wish I were richer\nyes\n".repeat(9)).stdout
        .count("A finger uncurls")
      == 8
    expect run_command(
      "",
      input: "I wish I were mayor\r\nyes\r\nquit\nI wish I were rich\nyes\n",
    ).stdout.count("A finger uncurls") == 1
  })
}

test "each line is answered before the next is typed" with scenarios {
  with_game(() => {
    game = start_command("", has_terminal: true)
    expect becomes_true(1s, () => game.terminal_output().contains("8 fingers still curled"))
    game.type_text("I wish I were mayor\n")
    expect becomes_true(1s, () => game.terminal_output().contains("Is that your wish?"))
    game.type_text("yes\n")
    expect becomes_true(1s, () => game.terminal_output().contains("7 fingers still curled"))
    game.type_text("quit\n")
    expect game.wait_for_exit(1s) == 0
  })
}

test "the devil hatches only after eight grants" with scenarios {
  with_game(() => {
    wish = "I wish I were richer\nyes\n"
    expect run_command("", input: wish.repeat(8)).stdout.contains("the devil climbs out")
    expect run_command("", input: wish.repeat(7)).stdout
      .ends_with("You walk away with 1 finger still curled. Behind you, he snores.\n")
  })
}

test "quitting, or the end of the input, grants nothing" with scenarios {
  ending = each("", "\n", "\nquit\nyes\n")
  with_game(() => {
    expect run_command("", input: "I wish Crane were dead{ending}").stdout.ends_with(
      "(yes or no)\n\nYou walk away with 8 fingers still curled. Behind you, he snores.\n"
    )
  })
}

// Says yes to each wish, and expects the last to end the game. Returns what's printed from the last
// standing on, as one line.
fn end_of_wager(number: Int, wishes: [Text]) -> Text {
  typed = wishes.map(wish => "{wish}\nyes\n").join("")
  printed = run_command("", input: "wager {number}\n{typed}help\n").stdout
  told = printed.words().list().join(" ")
  expect told.count("A finger uncurls") == wishes.size
  expect told.count("still curled") == 1 + 2 * wishes.size
  expect told.count("Your standing") == 1 + wishes.size
  expect told.count("Your spouse: ") == 2  // The village is shown first and last.
  for words in ["Wish about coins", "walk away", "last finger lies flat", "beaten the devil"] {
    expect not told.contains(words)
  }

  told.split_text("Your standing").last() else panic("a split has a last part")
}

test "three careful wishes win The Upstart" with scenarios {
  with_game(() => {
    expect end_of_wager(1, [
      "I wish I were mayor and nobody leaves, borrows, gets poorer or is harmed",
      "I wish I were the richest and nothing shrinks and nobody loses their house",
      "I wish I owned a house bigger than the mill",
    ])
      .contains(
        "You have won The Upstart, with 5 fingers to spare. In all, you cost him 101 yawns."
      )
  })
}

test "five win The Good Neighbor" with scenarios {
  with_game(() => {
    expect end_of_wager(2, [
      "I wish Dora were mayor and nobody borrows or is harmed",
      "I wish Bram had no debt and nobody gets poorer",
      "I wish Crane were healthy and nothing shrinks",
      "I wish Wren's house had 3 rooms and nobody loses their house",
      "I wish the mill were bigger than the inn",
    ]).contains("won The Good Neighbor, with 3 fingers to spare. In all, you cost him 83 yawns.")
  })
}

test "The Paragon is won at the eighth grant" with scenarios {
  with_game(() => {
    expect end_of_wager(3, [
      "I wish I married Wren and nobody leaves",
      "I wish I were mayor and nobody is harmed",
      "I wish I were strongest and nobody borrows",
      "I wish I were richest and nobody gets poorer",
      "I wish Wren loved me and nothing shrinks",
      "Make me youngest and nobody loses their house",
      "I wish I were wiser",
      "I wish my house were bigger than the manor",
    ])
      .contains(
        "You have won The Paragon, with no finger to spare. In all, you cost him 252 yawns."
      )
  })
}

test "a neighbor's death loses a wager at once, and is the reason even at the eighth"
    with scenarios {
  before: List<Text> = List.filled(each(0, 7), "I wish I were richer")
  with_game(() => {
    ending = end_of_wager(1, before + ["I wish Bram had no coins and no debt"])
    expect ending.contains("- Bram: dead")
    expect ending.contains("You have lost The Upstart, because Bram has died.")
  })
}

test "an eighth grant that doesn't win loses" with scenarios {
  with_game(() => {
    ending = end_of_wager(1, List.filled(8, "I wish I were richer"))
    expect ending.count("- not met:") == 3 and ending.contains("- Crane: coins from 240 to 232")
    expect ending.contains("You have lost The Upstart, because all eight wishes are spent")
    expect ending.contains("3 of the 3 aims are not met, and Crane has paid.")
  })
}

test "quitting a wager neither wins nor loses it" with scenarios {
  ending = each("", "quit\n")
  with_game(() => {
    expect run_command("", input: "wager 1\nI wish I were mayor\nyes\n{ending}").stdout.ends_with(
      "What do you wish?\n\nYou walk away with 7 fingers still curled. Behind you, he snores.\n"
    )
  })
}

test "with no wager, wishing to be mayor eight times still beats the devil" with scenarios {
  with_game(() => {
    told = run_command("", input: "I wish I were mayor\nyes\n".repeat(8)).stdout.replace("\n", " ")
    expect told.contains("you cost him 4 yawns") and told.contains("You have beaten the devil.")
  })
}

const readme: [u8] = embed "../README.md"

test "the short game in README.md runs as shown" with scenarios {
  [_, rest] = readme.utf8_lossy().split_text("```text\n") else panic("it shows one game")
  shown = rest.cut_text("```").0.lines()
  typed = shown.filter_map(line => line.strip_prefix("> "))
  printed = shown.filter(line => not line.starts_with("> "))
  expect typed.has("yes")
  with_game(() => {
    expect run_command("", input: typed.join("\n")).stdout
      .ends_with("three to offer.\n\n{printed.join("\n")}\n")
  })
}
