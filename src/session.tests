// The answer as one line, whatever its layout.
fn Session.reply(edit self, line: Str) -> Text {
  @answer(line).lines.join(" ").words().list().join(" ")
}

test "every example in the help is granted" {
  var session = Session.new()
  wish = example_wishes[each(0..example_wishes.size)]
  expect session.reply(wish).contains("A finger uncurls.")
}

test "every condition in the help is understood" {
  var session = Session.new()
  condition = example_conditions[each(0..example_conditions.size)]
  expect session.reply("I wish I were strong {condition}").contains("A finger uncurls.")
}

test "only a granted wish costs a finger" {
  var session = Session.new()
  for line in [
    "",
    "help",
    "LOOK",
    "wishes",
    "dance",
    "I wish I could fly",
    "I wish I were richer than me",
  ] {
    _ = session.answer(line)
    expect session.game == Game.new()
  }

  _ = session.answer("I wish I were mayor")
  expect session.prompt().lines == ["", "[|ooooooo] 7 fingers still curled. What do you wish?"]
  expect session.reply("wishes") == "Wish 1, which still holds: - you are mayor"
}

test "the player's control characters aren't printed back" {
  var session = Session.new()
  expect not session.reply("I wish \u{1b}[2J").contains("\u{1b}")
}

test "he points out the loophole, explains himself, and names a wish that's in the way" {
  var session = Session.new()
  expect session.reply("why").contains("hasn't done anything")
  expect session.reply("I wish I owned a house bigger than the mill")
    .ends_with("'and nothing shrinks'.\"")
  expect session.reply("why").contains("- 6 yawns: shrink the mill - 8 yawns:")
  expect session.reply("I wish the mill were the biggest").contains("would break wish 1,")
}

test "wishing not to be poor and ugly doesn't make me ugly" {
  (wish, doubtful) = each(
    ("I wish I wasn't poor and ugly", "ugly"),
    ("I wish I were no longer poor, weak and ugly", "weak"),
    ("I wish I were the richest without being old and ugly", "ugly"),
    ("I wish I were rich without anyone getting poorer and weaker", "weaker"),
  )

  var session = Session.new()
  reply = session.reply(wish)
  expect session.game.fingers_left() == 8
  expect session.game == Game.new()
  expect reply.contains("\"{doubtful}\"")
  expect reply.contains(`"or"`) and reply.contains("a subject of its own")
  expect session.reply("I wish I were handsome").contains("A finger uncurls.")
}

test "or denies both" {
  var session = Session.new()
  reply = session.reply("I wish I wasn't poor or ugly")
  expect reply.contains("- you have more than 5 coins - you have more than 2 points of looks A")
  expect reply.contains("(Effort: 0 yawns.)")
}

test "but, a subject or a verb ends a denial" {
  var session = Session.new()
  ending = each("but strong", "and I were strong", "and were strong")
  expect session.reply("I wish I were not poor {ending}").contains("(Effort: 10 yawns.)")
  expect session.game.village.amount(:you, :strength) == 8
  expect session.game.village.amount(:bram, :strength) == 5
}

test "no denies only its own clause" {
  var session = Session.new()
  expect session.reply("I wish I had no debt and 100 coins").contains("(Effort: 12 yawns.)")
  expect session.game.village.amount(:you, :coins) == 100
}

test "wishing that nothing changes doesn't rob Crane" {
  condition = each(
    "and everything stays the same",
    "and nothing changes",
    "and nothing is touched",
    "without changing anything",
  )

  var session = Session.new()
  reply = session.reply("I wish I were {each("rich", "the richest")} {condition}")
  expect session.game.village.amount(:crane, :coins) == 240
  expect session.game == Game.new()
  expect reply.starts_with("He only deals in particulars")
}

test "buildings can be kept as they are" {
  condition = each(
    "and no building changes",
    "and nothing changes size",
    "and everything stays the same size",
  )

  var session = Session.new()
  reply = session.reply("I wish I were rich {condition}")
  expect reply.contains("- every building has the same rooms as before")
  expect reply.contains("(Effort: 22 yawns.)")
}

// A line for each way of not being granted anything, and how its answer begins.
const idle_lines: List<(Text, Text)> = [
  ("dance", "He pretends to be asleep."),
  ("I wish I were rich and", `"Go on," he says`),
  ("I wish I were rich and could fly", `He doesn't know the word "fly"`),
  ("I wish I were wise and had 2,000,000,000,000 coins", "He can't count past"),
  ("I wish I were rich and happy", `He only deals in particulars, and "happy"`),
  ("I wish I were rich and the mill loved me", "He knows the words, but"),
  ("I wish I wasn't poor and ugly", "He can't tell whether"),
  ("I wish I were rich or wise", `"Or? Choosing is work.`),
  ("I wish I were rich and richer than me", "He repeats it back"),
  ("I wish I were rich and Crane were mayor", "He repeats it back"),
]

test "in the middle of a game, a refusal says that no finger moves, and none does" {
  (line, opening) = each(idle_lines)
  var session = Session.new()
  _ = session.answer("I wish I were mayor")
  before = session
  reply = session.reply(line)
  expect reply.starts_with(opening) and reply.ends_with("No finger moves.")
  expect session == before
}

// The claims on `answer` leave it to `command_in` to say what's a command.
test "no wish is taken for a command, whatever word it ends with" {
  word = each("help", "?", "look", "l", "why", "why?", "wishes", "quit", "exit", "q")
  expect command_in(" {word.upper_ascii()} ") is not none
  expect grammar.read_wish(word, Village.new()) fails :not_a_wish
  expect command_in("I wish I were rich {word}") is none
}
