import ./helpers { agree_to, is_asking, read, reply_to }

// A session that differs from a new one only in its wager.
pub fn session_in(wager: Wager?) -> Session { Session { ..Session.new(), wager } }

test "only a granted wish costs a finger" {
  var session = Session.new()
  for line in [
    "",
    "help",
    "LOOK",
    "wishes",
    "dance",
    "I wish I could fly",
    "I wish I were 500 years old",
  ] {
    _ = session.answer(line)
    expect session.game == Game.new()
  }

  _ = agree_to(edit session, "I wish I were mayor")
  expect session.prompt().lines == ["", "[|ooooooo] 7 fingers still curled. What do you wish?"]
  expect reply_to(edit session, "wishes") == "Wish 1, which still holds: - you are mayor"
}

test "the player's control characters aren't printed back" {
  var session = Session.new()
  expect not reply_to(edit session, "I wish \u{1b}[2J").contains("\u{1b}")
}

test "he points out the loophole, explains himself, and names a wish that's in the way" {
  var session = Session.new()
  expect reply_to(edit session, "why").contains("hasn't done anything")
  expect agree_to(edit session, "I wish I owned a house bigger than the mill")
    .ends_with("'and nothing shrinks'.\"")
  expect reply_to(edit session, "why").contains("- 6 yawns: shrink the mill - 8 yawns:")
  expect reply_to(edit session, "I wish the mill were the biggest").contains("would break wish 1,")
}

// A line for each way of not being granted anything, and how its answer begins.
const idle_lines: List<(Text, Text)> = [
  ("dance", "He pretends to be asleep."),
  ("I wish I were rich and", `"Go on," he says`),
  ("I wish I were rich and could fly", `He doesn't know the word "fly"`),
  ("I wish I were wise and had 2,000,000,000,000 coins", "He can't count past"),
  ("I wish I were rich and happy", `He only deals in particulars, and "happy"`),
  ("I wish I were rich and the mill loved me", "He knows the words, but"),
  ("I wish I wasn't poor and ugly", "He can't tell whether"),
  ("I wish nobody leaves but healthy", "He can't tell who or what"),
  ("I wish I were rich or wise", `"Or? Choosing is work.`),
  ("I wish I were rich and 500 years old", "He repeats it back"),
  ("I wish I were rich and Crane were mayor", "He repeats it back"),
]

test "in the middle of a game, a refusal says that no finger moves, and none does" {
  (line, opening) = each(idle_lines)
  var session = Session.new()
  _ = agree_to(edit session, "I wish I were mayor")
  before = session
  reply = reply_to(edit session, line)
  expect reply.starts_with(opening) and reply.ends_with("No finger moves.")
  expect session == before
}

// The claims on `answer` leave it to `command_in` to say what's a command.
test "no wish is taken for a command, whatever word it ends with" {
  word = each(
    "yes",
    "y",
    "no",
    "n",
    "help",
    "?",
    "look",
    "l",
    "why",
    "why?",
    "wishes",
    "wagers",
    "wager",
    "wager 2",
    "quit",
    "exit",
    "q",
  )
  expect command_in(" {word.upper_ascii()} ") is not none
  expect read(word) fails :not_a_wish
  expect command_in("I wish I were rich {word}") is none
}

test "he reads a wish back and asks, and a no drops it" {
  var session = Session.new()
  expect reply_to(edit session, "I wish Wren didn't leave and die")
    == "He repeats it back, as he means to take it: - Wren will never leave the village - Wren is dead"
  expect session.prompt().lines
    == ["", "[oooooooo] 8 fingers still curled. Is that your wish? (yes or no)"]
  expect reply_to(edit session, each("no", "n", " NO ")) == "He drops it gladly. No finger moves."
  expect session == Session.new()
  expect reply_to(edit session, "wishes") == "You haven't been granted anything yet."
  expect reply_to(edit session, each("yes", "y", "no", "n"))
    == "He hasn't asked anything. No finger moves."
  expect session == Session.new()
}

test "he asks about a wish that's true already" {
  var session = Session.new()
  _ = session.answer("I wish I were alive")
  expect is_asking(session) and session.game == Game.new()
}

test "a wish waits unseen through the commands, and one yes grants it once" {
  var session = Session.new(), unasked = Session.new()
  _ = session.answer("I wish I were the richest")
  for command in ["look", "wishes", "why", "help", "wagers", "", " "] {
    expect reply_to(edit session, command) == reply_to(edit unasked, command)
    expect is_asking(session) and session.game == Game.new()
  }

  expect reply_to(edit session, each(" YES ", "y")).contains("(Effort: 11 yawns.)")
  expect session.game.village.fate(:crane) == :exiled
  expect session.game.village.amount(:you, :coins) == 46
  expect session.game.fingers_left() == 7 and not is_asking(session)
  _ = session.answer("yes")
  expect session.game.fingers_left() == 7
}

test "a better wording takes the waiting wish's place" {
  var session = Session.new()
  _ = session.answer("I wish Crane were dead")
  expect reply_to(edit session, "I wish I were mayor")
    == "He drops the wish that he was asking about. He repeats it back, as he means to take it: - you are mayor"
  story = reply_to(edit session, "y")
  expect story.contains("(Effort: 4 yawns.)") and story.contains("Crane is no longer mayor")
  expect session.game.village.mayor == :you and session.game.village.is_resident(:crane)
  expect session.game.fingers_left() == 7
  expect reply_to(edit session, "wishes") == "Wish 1, which still holds: - you are mayor"
}

test "a line that he refuses drops the waiting wish too" {
  line =
    each(idle_lines.map(idle => idle.0) + ["I wish I were a wizard", "yes please", "yes, but no"])
  var session = Session.new()
  _ = agree_to(edit session, "I wish I were mayor")
  before = session
  usual = reply_to(edit session, line)
  _ = session.answer("I wish Crane were dead")
  expect reply_to(edit session, line) == "He drops the wish that he was asking about. {usual}"
  expect reply_to(edit session, "yes").starts_with("He hasn't asked anything.")
  expect session == before
}

test "the new mayor and the old each have a line" {
  var session = Session.new()
  story = agree_to(edit session, "I wish Dora were mayor and nobody likes me less")
  expect story.contains("(Effort: 20 yawns.)")
  expect story.contains("Dora is mayor now") and story.contains("Crane is no longer mayor")
}

test "a happy marriage beats the devil at the eighth yes, and a loveless one doesn't" {
  (wish, effort, verdict) = each(
    ("married to Bram and he loved me and nobody turns into a dog", 13, "beaten the devil"),
    ("married to Wren", 6, "nothing for yourself"),
  )

  var session = Session.new()
  for _ in 0..8 {
    _ = session.answer("I wish I were {wish}")
    expect not session.is_over() and session.closing().lines[1].starts_with("You walk away")
    _ = session.answer("yes")
  }

  ending = session.closing().lines.join(" ")
  expect session.is_over()
  expect ending.contains("you cost him {effort} yawns") and ending.contains(verdict)
  village = session.game.village
  if village.spouse == :wren { expect village.amount(:wren, :fondness) == 4 }
}

test "a line adds to a wish just if its first word is and, but or without" {
  word = each("and", "but", "without", "AND", "But", "wiThouT")
  for line in ["X", " \tX\tso ", "X, so", "X,so", "X...", "... X so", "“X so”", "X yes"] {
    expect command_in(line.replace("X", word)) == :add
  }

  for line in ["Xter", "X2", "Xé", "X's", "sX", "so X", "yes X so", "no, X so", "2 X so"] {
    expect command_in(line.replace("X", word)) is none
  }
}

test "a line with two things wrong gets one refusal" {
  (wager, line, refusal) = each<(Wager?, Text, Text)>(
    (none, "I were rich or Dora's manor were smaller", `"Or? Choosing is work.`),
    (none, "I were rich and Dora's manor were smaller and happy", "He only deals in particulars"),
    (:paragon, "I were the richest and Dora's manor were smaller", `"The manor is Crane's,"`),
  )

  var session = session_in(wager)
  reply = reply_to(edit session, "I wish {line}")
  expect reply.starts_with(refusal) and reply.count("No finger moves.") == 1
  expect not reply.contains("words") and session == session_in(wager)
}
