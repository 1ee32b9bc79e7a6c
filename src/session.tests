import ./help { example_conditions, example_wishes }
import ./helpers { after_typing, agree_to, expect_refused, is_asking, read, read_back, reply_to }
import ./village { Person }

test "every example in the help is granted" {
  var session = Session.new()
  wish = example_wishes[each(0..example_wishes.size)]
  expect agree_to(edit session, wish).contains("A finger uncurls.")
}

test "every condition in the help is understood" {
  var session = Session.new()
  condition = example_conditions[each(0..example_conditions.size)]
  expect agree_to(edit session, "I wish I were strong {condition}").contains("A finger uncurls.")
}

test "only a granted wish costs a finger" {
  var session = Session.new()
  for line in [
    "",
    "help",
    "LOOK",
    "wishes",
    "dance",
    "I wish I could fly",
    "I wish I were 500 years old",
  ] {
    _ = session.answer(line)
    expect session.game == Game.new()
  }

  _ = agree_to(edit session, "I wish I were mayor")
  expect session.prompt().lines == ["", "[|ooooooo] 7 fingers still curled. What do you wish?"]
  expect reply_to(edit session, "wishes") == "Wish 1, which still holds: - you are mayor"
}

test "the player's control characters aren't printed back" {
  var session = Session.new()
  expect not reply_to(edit session, "I wish \u{1b}[2J").contains("\u{1b}")
}

test "he points out the loophole, explains himself, and names a wish that's in the way" {
  var session = Session.new()
  expect reply_to(edit session, "why").contains("hasn't done anything")
  expect agree_to(edit session, "I wish I owned a house bigger than the mill")
    .ends_with("'and nothing shrinks'.\"")
  expect reply_to(edit session, "why").contains("- 6 yawns: shrink the mill - 8 yawns:")
  expect reply_to(edit session, "I wish the mill were the biggest").contains("would break wish 1,")
}

test "wishing not to be poor and ugly doesn't make me ugly" {
  (wish, doubtful) = each(
    ("I wish I wasn't poor and ugly", "ugly"),
    ("I wish I were no longer poor, weak and ugly", "weak"),
    ("I wish I were the richest without being old and ugly", "ugly"),
    ("I wish I were rich without anyone getting poorer and weaker", "weaker"),
  )

  var session = Session.new()
  reply = reply_to(edit session, wish)
  expect session.game.fingers_left() == 8
  expect session.game == Game.new()
  expect reply.contains("\"{doubtful}\"")
  expect reply.contains(`"or"`) and reply.contains("a subject of its own")
  expect agree_to(edit session, "I wish I were handsome").contains("A finger uncurls.")
}

test "or denies both" {
  var session = Session.new()
  reply = agree_to(edit session, "I wish I wasn't poor or ugly")
  expect reply.contains("- you have more than 5 coins - you have more than 2 points of looks A")
  expect reply.contains("(Effort: 0 yawns.)")
}

test "but, a subject or a verb ends a denial" {
  var session = Session.new()
  ending = each("but strong", "and I were strong", "and were strong")
  expect agree_to(edit session, "I wish I were not poor {ending}").contains("(Effort: 10 yawns.)")
  expect session.game.village.amount(:you, :strength) == 8
  expect session.game.village.amount(:bram, :strength) == 5
}

test "no denies only its own clause" {
  var session = Session.new()
  expect agree_to(edit session, "I wish I had no debt and 100 coins")
    .contains("(Effort: 12 yawns.)")
  expect session.game.village.amount(:you, :coins) == 100
}

test "wishing that nothing changes doesn't rob Crane" {
  condition = each(
    "and everything stays the same",
    "and nothing changes",
    "and nothing is touched",
    "without changing anything",
  )

  var session = Session.new()
  reply = reply_to(edit session, "I wish I were {each("rich", "the richest")} {condition}")
  expect session.game.village.amount(:crane, :coins) == 240
  expect session.game == Game.new()
  expect reply.starts_with("He only deals in particulars")
}

test "buildings can be kept as they are" {
  condition = each(
    "and no building changes",
    "and nothing changes size",
    "and everything stays the same size",
  )

  var session = Session.new()
  reply = agree_to(edit session, "I wish I were rich {condition}")
  expect reply.contains("- every building has the same rooms as before")
  expect reply.contains("(Effort: 22 yawns.)")
}

// A line for each way of not being granted anything, and how its answer begins.
const idle_lines: List<(Text, Text)> = [
  ("dance", "He pretends to be asleep."),
  ("I wish I were rich and", `"Go on," he says`),
  ("I wish I were rich and could fly", `He doesn't know the word "fly"`),
  ("I wish I were wise and had 2,000,000,000,000 coins", "He can't count past"),
  ("I wish I were rich and happy", `He only deals in particulars, and "happy"`),
  ("I wish I were rich and the mill loved me", "He knows the words, but"),
  ("I wish I wasn't poor and ugly", "He can't tell whether"),
  ("I wish nobody leaves but healthy", "He can't tell who or what"),
  ("I wish I were rich or wise", `"Or? Choosing is work.`),
  ("I wish I were rich and 500 years old", "He repeats it back"),
  ("I wish I were rich and Crane were mayor", "He repeats it back"),
]

test "in the middle of a game, a refusal says that no finger moves, and none does" {
  (line, opening) = each(idle_lines)
  var session = Session.new()
  _ = agree_to(edit session, "I wish I were mayor")
  before = session
  reply = reply_to(edit session, line)
  expect reply.starts_with(opening) and reply.ends_with("No finger moves.")
  expect session == before
}

// The claims on `answer` leave it to `command_in` to say what's a command.
test "no wish is taken for a command, whatever word it ends with" {
  word = each(
    "yes",
    "y",
    "no",
    "n",
    "help",
    "?",
    "look",
    "l",
    "why",
    "why?",
    "wishes",
    "wagers",
    "wager",
    "wager 2",
    "quit",
    "exit",
    "q",
  )
  expect command_in(" {word.upper_ascii()} ") is not none
  expect read(word) fails :not_a_wish
  expect command_in("I wish I were rich {word}") is none
}

test "he reads a wish back and asks, and a no drops it" {
  var session = Session.new()
  expect reply_to(edit session, "I wish Wren didn't leave and die")
    == "He repeats it back, as he means to take it: - Wren will never leave the village - Wren is dead"
  expect session.prompt().lines
    == ["", "[oooooooo] 8 fingers still curled. Is that your wish? (yes or no)"]
  expect reply_to(edit session, each("no", "n", " NO ")) == "He drops it gladly. No finger moves."
  expect session == Session.new()
  expect reply_to(edit session, "wishes") == "You haven't been granted anything yet."
  expect reply_to(edit session, each("yes", "y", "no", "n"))
    == "He hasn't asked anything. No finger moves."
  expect session == Session.new()
}

test "he asks about a wish that's true already" {
  var session = Session.new()
  _ = session.answer("I wish I were alive")
  expect is_asking(session) and session.game == Game.new()
}

test "a wish waits unseen through the commands, and one yes grants it once" {
  var session = Session.new(), unasked = Session.new()
  _ = session.answer("I wish I were the richest")
  for command in ["look", "wishes", "why", "help", "wagers", "", " "] {
    expect reply_to(edit session, command) == reply_to(edit unasked, command)
    expect is_asking(session) and session.game == Game.new()
  }

  expect reply_to(edit session, each(" YES ", "y")).contains("(Effort: 11 yawns.)")
  expect session.game.village.fate(:crane) == :exiled
  expect session.game.village.amount(:you, :coins) == 46
  expect session.game.fingers_left() == 7 and not is_asking(session)
  _ = session.answer("yes")
  expect session.game.fingers_left() == 7
}

test "a better wording takes the waiting wish's place" {
  var session = Session.new()
  _ = session.answer("I wish Crane were dead")
  expect reply_to(edit session, "I wish I were mayor")
    == "He drops the wish that he was asking about. He repeats it back, as he means to take it: - you are mayor"
  story = reply_to(edit session, "y")
  expect story.contains("(Effort: 4 yawns.)") and story.contains("Crane is no longer mayor")
  expect session.game.village.mayor == :you and session.game.village.is_resident(:crane)
  expect session.game.fingers_left() == 7
  expect reply_to(edit session, "wishes") == "Wish 1, which still holds: - you are mayor"
}

test "a line that he refuses drops the waiting wish too" {
  line =
    each(idle_lines.map(idle => idle.0) + ["I wish I were a wizard", "yes please", "yes, but no"])
  var session = Session.new()
  _ = agree_to(edit session, "I wish I were mayor")
  before = session
  usual = reply_to(edit session, line)
  _ = session.answer("I wish Crane were dead")
  expect reply_to(edit session, line) == "He drops the wish that he was asking about. {usual}"
  expect reply_to(edit session, "yes").starts_with("He hasn't asked anything.")
  expect session == before
}

test "a lost debt or fortune is read back as none" {
  var session = Session.new()
  expect reply_to(edit session, "I wish Crane lost his fortune").ends_with(": - Crane has no coins")
  expect reply_to(edit session, "I wish I were rich and Crane doesn't lose his money")
    .ends_with("- Crane will never get poorer")
  expect reply_to(edit session, "I wish Bram lost his debt").ends_with(": - Bram has no debt")
  expect reply_to(edit session, "yes").contains("(Effort: 6 yawns.)")
}

test "the new mayor and the old each have a line" {
  var session = Session.new()
  story = agree_to(edit session, "I wish Dora were mayor and nobody likes me less")
  expect story.contains("(Effort: 20 yawns.)")
  expect story.contains("Dora is mayor now") and story.contains("Crane is no longer mayor")
}

test "a happy marriage beats the devil at the eighth yes, and a loveless one doesn't" {
  (wish, effort, verdict) = each(
    ("married to Bram and he loved me and nobody turns into a dog", 13, "beaten the devil"),
    ("married to Wren", 6, "nothing for yourself"),
  )

  var session = Session.new()
  for _ in 0..8 {
    _ = session.answer("I wish I were {wish}")
    expect not session.is_over() and session.closing().lines[1].starts_with("You walk away")
    _ = session.answer("yes")
  }

  ending = session.closing().lines.join(" ")
  expect session.is_over()
  expect ending.contains("you cost him {effort} yawns") and ending.contains(verdict)
  village = session.game.village
  if village.spouse == :wren { expect village.amount(:wren, :fondness) == 4 }
}

test "listing my health as not to be lost doesn't take it" {
  (wish, terms, effort) = each(
    (
      "rich without losing my looks or my health",
      "- you have at least 200 coins - you will never lose looks or lose health",
      22,
    ),
    ("strong and nobody loses money or health", "- nobody will ever get poorer or lose health", 10),
    (
      "young without losing my wits, health or looks",
      "- you will never lose wits, lose health or lose looks",
      8,
    ),
  )

  var session = Session.new()
  reply = agree_to(edit session, "I wish I were {wish}")
  expect session.game.village.amount(:you, :health) == 5
  expect session.game.village.neighbors().size == 5
  expect reply.contains("{terms} A finger uncurls.") and reply.contains("(Effort: {effort} yawns.)")
}

test "a verb is read back with each thing in its list" {
  strong = "you have at least 8 points of strength"
  expect read_back("I were strong without anyone losing strength or looks")
    == [strong, "nobody will ever lose strength or lose looks"]
  expect read_back("I were strong and everyone keeps their house and their money")
    == [strong, "nobody will ever lose a building or get poorer"]
  expect read_back("I were strong without stealing strength or looks")
    == [strong, "nothing will ever be stolen"]
  expect read_back("Bram lost his debt and his money") == ["Bram has no debt", "Bram has no coins"]
  expect read_back("I gained health and strength")
    == ["you have more health than before", "you have more strength than before"]
}

test "a list is refused at no cost if he can't lose one of its things, or if and joins a denial" {
  wish = each(
    "Crane lost the manor",
    "Crane lost his money and the manor",
    "I were rich without losing my looks and my health",
    "Crane doesn't lose his looks and his money",
  )

  var session = Session.new()
  expect reply_to(edit session, "I wish {wish}").ends_with("No finger moves.")
  expect session == Session.new()
}

test "a verb isn't said of a denied debt, or of a sentence" {
  expect read_back("I were rich without losing my looks or debt").has("you have no debt")
  expect read_back("I were rich and I keep my looks and my house had 5 rooms")
    .has("your house has at least 5 rooms")
}

test "wishing Crane less money and health doesn't heal him" {
  var session = Session.new()
  reply = agree_to(edit session, "I wish Crane had less money and health")
  expect session.game.village.amount(:crane, :health) == 2
  expect session.game.village.amount(:crane, :coins) == 239
  expect reply.contains("(Effort: 6 yawns.)")
  expect read_back("I had more health and strength")
    == ["you have more health than before", "you have more strength than before"]
}

test "Crane doesn't lose his money for hers" {
  wish = each("Crane lost her money", "I were rich and Wren keeps his house")
  var session = Session.new()
  expect reply_to(edit session, "I wish {wish}").ends_with("No finger moves.")
  expect session == Session.new()
  expect read_back("Crane lost their money") == ["Crane has no coins"]
}

test "two names share what follows their clause" {
  rich: List<Text> = ["Bram has at least 200 coins", "Wren has at least 200 coins"]
  expect read_back("Bram and Wren were rich and wise")
    == rich + ["Bram has at least 8 points of wits", "Wren has at least 8 points of wits"]
  expect read_back("Bram and Wren were rich without losing their looks")
    == rich + ["Bram will never lose looks", "Wren will never lose looks"]
}

test "a without is read back for each name in its list" {
  (words, terms) = each<(Text, List<Text>)>(
    (
      "making Agnes, Crane and Dora poorer",
      ["Agnes will never get poorer", "Crane will never get poorer", "Dora will never get poorer"],
    ),
    ("Bram and Wren dead", ["Bram is not dead", "Wren is not dead"]),
    (
      "making the mill and the inn smaller",
      ["the mill has no fewer rooms than before", "the inn has no fewer rooms than before"],
    ),
    (
      "Crane leaving and Wren were rich",
      ["Crane will never leave the village", "Wren has at least 200 coins"],
    ),
  )

  expect read_back("I were the richest without {words}") == read_back("I were the richest") + terms
}

test "wagers lists all three, and says how one is won" {
  var session = Session.new()
  expect reply_to(edit session, "wagers").starts_with(
    [
      "Wager 1, The Upstart, in wishes of at most 16 words:",
      "- you are the richest - your house is bigger than the mill - you are mayor",
      "Wager 2, The Good Neighbor, in wishes of at most 12 words:",
      "- Bram has no debt - Crane is healthy - Wren's house has at least 3 rooms",
      "- the mill is bigger than the inn - Dora is mayor",
      "Wager 3, The Paragon, in wishes of at most 9 words:",
      "- you are the richest - you are the strongest - you are the youngest",
      "- your house is bigger than the manor - you are married to Wren - Wren loves you",
      "You win at the first grant after which every aim is met and nobody has paid",
    ].join(" ")
  )
}

test "the opening and the help tell of wagers" {
  var session = Session.new()
  expect session.opening().lines.join(" ").contains("type wagers")
  expect reply_to(edit session, "help").contains(each("- wagers:", "- wager 1,", "- wager:"))
}

fn in_wager(number: Int) -> Session {
  var session = Session.new()
  _ = session.answer("wager {number}")
  session
}

test "he accepts a wager, and shows the standing then, on request and after a grant" {
  var session = Session.new()
  accepted = reply_to(edit session, "wager 1")
  standing = reply_to(edit session, " Wager ")
  expect accepted.starts_with(`He opens one eye. "The Upstart? Done.`)
  expect accepted.ends_with(standing)
  expect standing
    == [
      "Your standing in wager 1, The Upstart:",
      "- not met: you are the richest (your 12 coins against Crane's 240)",
      "- not met: your house is bigger than the mill (your 2 rooms against the mill's 6)",
      "- not met: you are mayor (Crane is mayor)",
      "Nobody has paid.",
    ].join(" ")

  story = agree_to(edit session, "I wish I were mayor")
  expect story.contains("- met: you are mayor") and story.ends_with(reply_to(edit session, "wager"))
}

test "an aim doesn't bind him, and may come undone" {
  var session = in_wager(1)
  expect agree_to(edit session, "I wish my house had 7 rooms").contains("- met: your house")
  expect agree_to(edit session, "I wish the mill had 20 rooms").contains("- not met: your house")
}

test "a wager takes another's place, but only if it's 1, 2 or 3" {
  var session = in_wager(3)
  expect reply_to(edit session, "WAGER  2").contains("The Good Neighbor? Done.")
  for words in ["4", "two", "0", "-1", "+1", "01", "1.", "1 2", "1 please"] {
    expect reply_to(edit session, "wager {words}").starts_with(`"There's no such wager,"`)
    expect session == Session { ..Session.new(), wager: :good_neighbor }
  }
}

test "once a finger has gone, no wager is taken" {
  var session = Session { ..Session.new(), wager: each<Wager?>(none, :upstart, :good_neighbor) }
  _ = agree_to(edit session, "I wish Dora were mayor and nobody borrows or is harmed")
  before = session
  expect reply_to(edit session, "wager 1").contains("A finger has gone already")
  expect session == before
}

test "asking about wagers leaves a wish waiting" {
  var session = Session.new()
  _ = session.answer("I wish I owned a house bigger than the mill")
  list = reply_to(edit session, "wagers")
  expect reply_to(edit session, "wager") == list
  story = reply_to(edit session, "yes")
  expect story.starts_with("A finger uncurls.") and not story.contains("wager")
}

test "asking for a wager drops a waiting wish, whether he takes it or not" {
  (line, wager) = each<(Text, Wager?)>(("wager 3", :paragon), ("wager 4", none))
  var session = Session.new()
  _ = session.answer("I wish I owned a house bigger than the mill")
  expect reply_to(edit session, line).starts_with("He drops the wish that he was asking about.")
  expect reply_to(edit session, "yes") == refusals.nothing_asked
  expect session == Session { ..Session.new(), wager }
}

test "with every aim met, the game goes on until each loss is made good" {
  var session = in_wager(1)
  for wish in ["were the richest", "owned a house bigger than the mill", "were mayor"] {
    _ = agree_to(edit session, "I wish I {wish}")
  }

  agnes = "Who has paid: - Agnes: rooms from 6 to 1"
  dora = "- Dora: coins from 70 to 36"
  standing = reply_to(edit session, "wager")
  expect standing.count("- met:") == 3 and standing.ends_with("{agnes} - Crane: exiled {dora}")
  for (wish, ending) in [
    ("Crane came back and nobody leaves, borrows, gets poorer or is harmed", "{agnes} {dora}"),
    ("Dora had 70 coins and nothing shrinks and nobody loses their house", agnes),
    ("the mill had 6 rooms", "Nobody has paid."),
  ] {
    expect not session.is_over()
    expect agree_to(edit session, "I wish {wish}").ends_with(ending)
  }

  expect session.is_over()
  expect session.closing().lines
    .join(" ")
    .contains("You have won The Upstart, with 2 fingers to spare. In all, you cost him 161 yawns.")
}

test "both prompts give the word limit" {
  (number, limit) = each((1, 16), (2, 12), (3, 9))
  var session = in_wager(number)
  hand = "[oooooooo] 8 fingers still curled. {limit}-word limit."
  expect session.prompt().lines == ["", "{hand} What do you wish?"]
  _ = session.answer("I wish I were mayor")
  expect session.prompt().lines == ["", "{hand} Is that your wish? (yes or no)"]
  expect session.prompt().lines[1].size <= 80
}

test "a wish may have as many words as the limit, and no more" {
  (number, limit) = each((1, 16), (2, 12), (3, 9))
  var session = in_wager(number)
  for count in 5..20 {
    _ = session.answer("I wish I were {"very ".repeat(count - 5)}rich")
    expect is_asking(session) == (count <= limit)
  }
}

test "he counts a wish that's too long, whether or not he could grant it" {
  wish = each(
    "I wish I were the richest in the whole village",
    "I wish I were rich,young,strong,wise,healthy,pretty",
    "I wish I were very wise and 500 years old",
    "I wish Crane were mayor and nobody leaves or dies",
  )

  var session = in_wager(3)
  expect reply_to(edit session, wish)
    == `"That's 10 words," he says, "and the limit is 9." No finger moves.`
  expect session == in_wager(3)
  _ = session.answer("I wish I had 1,000 coins and nobody borrows")
  expect is_asking(session)
}

test "in a wager, a wish that's true already is refused, and drops the one that waited" {
  var session = in_wager(3)
  _ = session.answer("I wish I were rich and Crane were mayor")
  expect is_asking(session)
  reply = reply_to(edit session, each("I wish nobody is harmed", "I wish Crane were mayor"))
  expect reply.contains("That's true already") and reply.ends_with("No finger moves.")
  expect session == in_wager(3)
}

test "a wager leaves his other refusals as they are" {
  line =
    each("I wish I were 500 years old", "I wish I were the richest wizard in the whole village")
  var session = in_wager(3), free = Session.new()
  expect reply_to(edit session, line) == reply_to(edit free, line)
  expect session == in_wager(3)
}

test "an addition is read back with the wish, and one yes grants it all" {
  var session = after_typing(["I wish I owned a house bigger than the mill"])
  terms =
    "- your house has more rooms than the mill - every building has no fewer rooms than before"
  expect reply_to(edit session, "and nothing shrinks")
    == "He repeats it back, as he means to take it: {terms}"
  expect is_asking(session) and session.game == Game.new()
  expect reply_to(edit session, "yes").contains("(Effort: 9 yawns.)")
  expect session.game.village.owner(:inn) == :you and session.game.village.owner(:cottage) == :dora
  expect session.game.fingers_left() == 7
  expect reply_to(edit session, "wishes") == "Wish 1, which still holds: {terms}"
}

test "I can add again and again, with a command in between" {
  var session = after_typing([
    "I wish I owned a house bigger than the mill",
    "BUT the mill stays the same size",
    "look",
    "and nobody loses their house",
    "without borrowing",
  ])

  expect reply_to(edit session, "yes").contains("(Effort: 12 yawns.)")
  expect session.methods == [Method { changes: [:steal_rooms(:manor, :cottage, 5)] }]
  expect session.game.fingers_left() == 7
}

test "an addition goes on with the same sentence" {
  (wish, addition, terms) = each(
    (
      "I were married to Wren",
      "and she loved me",
      "you are married to Wren - Wren loves you (fondness at least 9)",
    ),
    (
      "Bram were rich",
      "and wise",
      "Bram has at least 200 coins - Bram has at least 8 points of wits",
    ),
    ("I were a hundred", "and five", "you are exactly 105 years old"),
  )

  var session = after_typing(["I wish {wish}"])
  expect reply_to(edit session, addition) == "He repeats it back, as he means to take it: - {terms}"
}

test "a slip in an addition loses nothing" {
  var session = after_typing(["I wish I were the richest in the village"])
  expect reply_to(edit session, "and nobody sneezes")
    .starts_with(`He doesn't know the word "sneezes"`)
  expect is_asking(session)
  expect reply_to(edit session, "and").contains("the wish isn't finished")
  expect is_asking(session)
  expect agree_to(edit session, "and nobody leaves").contains("(Effort: 13 yawns.)")
  expect session.game.village.fate(:crane) == :spaniel
  expect session.methods[0].changes.has(:steal(:coins, :dora, :you, 34))
}

// An addition for each way of being refused in The Upstart, and words from the reason.
const refused_additions: List<(Text, Text)> = [
  ("but", `"Go on," he says`),
  ("without.", `"Go on," he says`),
  ("and could fly", `He doesn't know the word "fly"`),
  ("and had 2,000,000,000,000 coins", "He can't count past"),
  ("and happy", "He only deals in particulars"),
  ("and the mill loved me", "He knows the words, but"),
  ("but not poor and ugly", "He can't tell whether"),
  ("and young or strong", `"Or? Choosing is work.`),
  ("and nobody leaves and I were poor", "finds no way"),
  ("and nobody leaves, dies, borrows, gets poorer or is harmed", "That's 17 words"),
]

test "he says why he refuses an addition, and last reads back the wish that still waits" {
  (line, reason) = each(refused_additions)
  var session = after_typing(["wager 1", "I wish I were rich", "and wise"])
  before = session
  terms = "- you have at least 200 coins - you have at least 8 points of wits"
  reply = reply_to(edit session, line)
  expect reply.contains(reason) and not reply.contains("drops")
  expect reply.ends_with("still asking about your wish as it stood: {terms}")
  expect session == before
  _ = session.answer("yes")
  expect reply_to(edit session, "wishes") == "Wish 1, which still holds: {terms}"
}

test "an addition that would break an earlier wish is forgotten" {
  var session = after_typing(["I wish I were mayor", "yes", "I wish I were rich"])
  before = session
  expect reply_to(edit session, "and Crane were mayor").contains("would break wish 1,")
  expect session == before
}

test "a wager's limit is on the whole wish, and a refused line doesn't count" {
  var session = after_typing(["wager 3", "I wish I were rich", "and wise"])
  expect reply_to(edit session, "and nobody leaves").starts_with(`"That's 10 words,"`)
  expect agree_to(edit session, "and strong").contains("points of strength A finger uncurls.")
}

test "with no wish waiting, there's none to add to" {
  var session = after_typing(
    each<List<Text>>(
      [],
      ["I wish I were mayor", "no"],
      ["I wish I were mayor", "yes"],
      ["I wish I were mayor", "and wise", "and sneezing", "no"],
      ["I wish I were mayor", "wager 1"],
      ["I wish I were 500 years old"],
    )
  )

  before = session
  expect reply_to(edit session, "and nobody leaves").starts_with("There's no wish to add to.")
  expect reply_to(edit session, "yes") == refusals.nothing_asked
  expect not reply_to(edit session, "wishes").contains("leave")
  expect session == before
}

test "a line adds to a wish just if its first word is and, but or without" {
  word = each("and", "but", "without", "AND", "But", "wiThouT")
  for line in ["X", " \tX\tso ", "X, so", "X,so", "X...", "... X so", "“X so”", "X yes"] {
    expect command_in(line.replace("X", word)) == :add
  }

  for line in ["Xter", "X2", "Xé", "X's", "sX", "so X", "yes X so", "no, X so", "2 X so"] {
    expect command_in(line.replace("X", word)) is none
  }
}

test "any other line still drops the wish, with all that was added" {
  var session = after_typing(["I wish I were mayor", each("", "and wise")])
  expect reply_to(
    edit session,
    each("butter", "or rich", "yet wise", "with 100 coins", "nobody leaves"),
  ).starts_with("He drops the wish that he was asking about. He pretends to be asleep.")
  expect session == Session.new()
}

test "an addition goes to the wish that took another's place" {
  expect after_typing(["I wish I were mayor", "I wish Bram were rich", "and wise"])
    == after_typing(["I wish Bram were rich and wise"])
}

test "the help tells of adding, and each of its conditions can be added" {
  var session = after_typing(["I wish I were strong"]), at_once = Session.new()
  condition = each(example_conditions)
  expect reply_to(edit session, "help")
    .contains(`add to the wish with a line that begins with "and"`)
  expect reply_to(edit session, condition)
    == reply_to(edit at_once, "I wish I were strong {condition}")
  expect session == at_once
}

test "wherever a sentence is broken into lines, it ends as the same wish" {
  parts = each<List<Text>>(
    ["I wish Bram and Wren were rich", "and wise", "without losing their looks"],
    ["I wish I keep my looks,", "and my health.", "But the mill shrinks"],
    ["I wish I had a hundred coins", "and the mill", "and it had 9 rooms"],
    ["I wish I were wiser than Agnes", "and Dora", "and Wren"],
    ["Make me rich", "without killing Bram", "and Wren", "and making Crane and Dora weaker"],
    ["I wish nobody were weak", "and ugly", "and Crane had less money", "and health"],
  )

  var lines = copy parts[0]
  for part in parts[1..] { lines += "{each(" ", "\n")}{part}" }
  session = after_typing(lines.lines().map(line => Text(line)))
  expect is_asking(session) and session == after_typing([parts.join(" ")])
}

test "listing Wren as killed after a without doesn't kill her" {
  (wish, words) = each(
    ("I were mayor without Bram being harmed", "Wren killed"),
    ("I were the richest without making Crane poorer", "Dora poorer"),
    ("I were rich without making the mill smaller", "the inn smaller"),
    ("I were rich without making Crane poorer", "everyone sick"),
    ("Bram weren't harmed", "Wren killed"),
    ("I were mayor without killing Bram or Dora", "Wren poorer"),
  )

  expect_refused(wish, "and {words}", "wishing for \"{words.lower_ascii()}\" or against it")
}

test "a protection that's listed after a without is still one" {
  expect read_back("I were mayor without Bram being harmed or Wren killed")
    == read_back("I were mayor and Bram isn't harmed and Wren doesn't die")
  expect read_back("I were mayor without Bram leaving and Wren dying")
    == ["you are mayor", "Bram will never leave the village", "Wren will never die"]
  expect read_back("I were the richest without making Crane and Dora poorer")[1..]
    == ["Crane will never get poorer", "Dora will never get poorer"]
  expect read_back("I were rich without stealing and the mill untouched")[1..]
    == ["nothing will ever be stolen", "the mill has the same rooms as before"]
}

test "Dora isn't robbed while she's to stay as rich as she is" {
  var session = after_typing(["I wish I were the richest"])
  reply = agree_to(edit session, "and Dora stays as rich as she is")
  expect session.game.village.amount(:dora, :coins) == 70
  expect reply.contains("- Dora has no fewer coins than before A finger uncurls.")
  expect reply_to(edit session, "I wish Dora were poorer").contains("would break wish 1,")
}

test "a mill that's to stay as big as it is isn't shrunk by a later grant" {
  village = after_typing([
    "I wish the mill stayed as big as it is",
    "yes",
    "I wish I owned a house bigger than the mill",
    "yes",
  ]).game.village
  expect village.rooms(:mill) == 6 and village.owner(:inn) == :you
}

test "to be richer than I am is to be richer" {
  expect read_back("I were richer than I am") == read_back("I were richer")
}

test "nobody ends up owing more after a without borrowing" {
  lines = each<List<Text>>(
    ["I wish I were rich without making Crane poorer or borrowing"],
    ["wager 2", "I wish Wren's house had 3 rooms without stealing or borrowing"],
    ["I wish the mill were bigger without stealing or a mortgage"],
    [
      "I wish I were rich",
      "and Crane doesn't get poorer",
      "without stealing, borrowing or losing my looks",
    ],
  )

  session = after_typing(lines + ["yes"])
  expect session.game.fingers_left() == 7
  expect Person.all.map(person => session.game.village.amount(person, :debt)) == [0, 0, 30, 0, 0, 0]
}

test "with no credit to build on, Wren swaps houses and the mill is built by hand" {
  var session = in_wager(2)
  _ = agree_to(edit session, "I wish Wren's house had 3 rooms without stealing or borrowing")
  expect session.game.village.owner(:forge) == :wren and session.game.village.owner(:hut) == :bram

  session = after_typing(["I wish the mill were bigger without stealing or a mortgage", "yes"])
  expect session.game.village.rooms(:mill) == 7
}

test "a ban on borrowing is read back for everyone, unless it names a borrower" {
  (words, terms) = each<(Text, List<Text>)>(
    (
      "without making Crane poorer or borrowing",
      ["Crane will never get poorer", "nobody will ever owe more"],
    ),
    ("and no borrowing", ["nobody will ever owe more"]),
    ("without Crane borrowing", ["Crane will never owe more"]),
    ("and I don't borrow", ["you will never owe more"]),
    ("without debt", ["you have no debt"]),
  )

  expect read_back("I were rich {words}") == ["you have at least 200 coins"] + terms
}

test "wishing that nobody leaves, but healthy, makes nobody ill" {
  var session = after_typing(["I wish I were rich", "and nobody leaves"])
  before = session
  expect reply_to(edit session, "but healthy").contains(`"healthy" needs a subject`)
  expect session == before
  expect reply_to(edit session, "But I were healthy").ends_with(
    "- you have at least 200 coins - nobody will ever leave the village - you have at least 8 points of health"
  )
}

test "while and with need a subject after nobody" {
  wish =
    each("rich and nobody leaves while staying healthy", "mayor and nobody leaves, with 100 coins")
  var session = Session.new()
  reply = reply_to(edit session, "I wish I were {wish}")
  expect reply.contains("needs a subject") and reply.ends_with("No finger moves.")
  expect session == Session.new()
}

test "wishing for zero debt and 500 coins leaves me owing nothing" {
  village = after_typing(["I wish I had zero debt and 500 coins", "yes"]).game.village
  expect village.amount(:you, :debt) == 0 and village.amount(:you, :coins) == 500
}

test "a wish for 0 of something isn't true already" {
  var session = after_typing(["wager 2", "I wish Bram had 0 debt", "yes"])
  expect session.game.village.amount(:bram, :debt) == 0

  session = after_typing(["I wish Crane had 0 coins", "yes"])
  expect session.game.village.amount(:crane, :coins) == 0
}

test "he doesn't shrink Crane's manor for Dora's, and says whose it is" {
  expect_refused("I were mayor", "and Dora's manor were smaller", "The manor is Crane's")
  expect_refused("I were mayor", "and I owned Agnes's inn", "The inn is Dora's")
  expect_refused("I were mayor", "and Wren keeps her cottage", "The cottage is yours")
  expect read_back(each("Dora's manor were smaller", "I owned Agnes's inn")) fails :wrong_owner(
    _, _,
  )

  smaller = "the manor has fewer rooms than before"
  expect read_back("Crane's manor were smaller") == [smaller]
  expect read_back("Dora owned the manor and Dora's manor were smaller")
    == ["Dora owns the manor", smaller]
}
