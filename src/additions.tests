// Adding to a wish while he's asking about it.
import ./devil { Method }
import ./game { Game }
import ./helpers { after_typing, agree_to, is_asking, reply_to }
import ./refusals
import ./session { Session }

test "an addition is read back with the wish, and one yes grants it all" {
  var session = after_typing(["I wish I owned a house bigger than the mill"])
  terms =
    "- your house has more rooms than the mill - every building has no fewer rooms than before"
  expect reply_to(edit session, "and nothing shrinks")
    == "He repeats it back, as he means to take it: {terms}"
  expect is_asking(session) and session.game == Game.new()
  expect reply_to(edit session, "yes").contains("(Effort: 9 yawns.)")
  expect session.game.village.owner(:inn) == :you and session.game.village.owner(:cottage) == :dora
  expect session.game.fingers_left() == 7
  expect reply_to(edit session, "wishes") == "Wish 1, which still holds: {terms}"
}

test "I can add again and again, with a command in between" {
  var session = after_typing([
    "I wish I owned a house bigger than the mill",
    "BUT the mill stays the same size",
    "look",
    "and nobody loses their house",
    "without borrowing",
  ])

  expect reply_to(edit session, "yes").contains("(Effort: 12 yawns.)")
  expect session.methods == [Method { changes: [:steal_rooms(:manor, :cottage, 5)] }]
  expect session.game.fingers_left() == 7
}

test "an addition goes on with the same sentence" {
  (wish, addition, terms) = each(
    (
      "I were married to Wren",
      "and she loved me",
      "you are married to Wren - Wren loves you (fondness at least 9)",
    ),
    (
      "Bram were rich",
      "and wise",
      "Bram has at least 200 coins - Bram has at least 8 points of wits",
    ),
    ("I were a hundred", "and five", "you are exactly 105 years old"),
  )

  var session = after_typing(["I wish {wish}"])
  expect reply_to(edit session, addition) == "He repeats it back, as he means to take it: - {terms}"
}

test "a slip in an addition loses nothing" {
  var session = after_typing(["I wish I were the richest in the village"])
  expect reply_to(edit session, "and nobody sneezes")
    .starts_with(`He doesn't know the word "sneezes"`)
  expect is_asking(session)
  expect reply_to(edit session, "and").contains("the wish isn't finished")
  expect is_asking(session)
  expect agree_to(edit session, "and nobody leaves").contains("(Effort: 13 yawns.)")
  expect session.game.village.fate(:crane) == :spaniel
  expect session.methods[0].changes.has(:steal(:coins, :dora, :you, 34))
}

// An addition for each way of being refused in The Upstart, and words from the reason.
const refused_additions: List<(Text, Text)> = [
  ("but", `"Go on," he says`),
  ("without.", `"Go on," he says`),
  ("and could fly", `He doesn't know the word "fly"`),
  ("and had 2,000,000,000,000 coins", "He can't count past"),
  ("and happy", "He only deals in particulars"),
  ("and the mill loved me", "He knows the words, but"),
  ("but not poor and ugly", "He can't tell whether"),
  ("and young or strong", `"Or? Choosing is work.`),
  ("and nobody leaves and I were poor", "finds no way"),
  ("and nobody leaves, dies, borrows, gets poorer or is harmed", "That's 17 words"),
]

test "he says why he refuses an addition, and last reads back the wish that still waits" {
  (line, reason) = each(refused_additions)
  var session = after_typing(["wager 1", "I wish I were rich", "and wise"])
  before = session
  terms = "- you have at least 200 coins - you have at least 8 points of wits"
  reply = reply_to(edit session, line)
  expect reply.contains(reason) and not reply.contains("drops")
  expect reply.ends_with("still asking about your wish as it stood: {terms}")
  expect session == before
  _ = session.answer("yes")
  expect reply_to(edit session, "wishes") == "Wish 1, which still holds: {terms}"
}

test "an addition that would break an earlier wish is forgotten" {
  var session = after_typing(["I wish I were mayor", "yes", "I wish I were rich"])
  before = session
  expect reply_to(edit session, "and Crane were mayor").contains("would break wish 1,")
  expect session == before
}

test "a wager's limit is on the whole wish, and a refused line doesn't count" {
  var session = after_typing(["wager 3", "I wish I were rich", "and wise"])
  expect reply_to(edit session, "and nobody leaves").starts_with(`"That's 10 words,"`)
  expect agree_to(edit session, "and strong").contains("points of strength A finger uncurls.")
}

test "with no wish waiting, there's none to add to" {
  var session = after_typing(
    each<List<Text>>(
      [],
      ["I wish I were mayor", "no"],
      ["I wish I were mayor", "yes"],
      ["I wish I were mayor", "and wise", "and sneezing", "no"],
      ["I wish I were mayor", "wager 1"],
      ["I wish I were 500 years old"],
    )
  )

  before = session
  expect reply_to(edit session, "and nobody leaves").starts_with("There's no wish to add to.")
  expect reply_to(edit session, "yes") == refusals.nothing_asked
  expect not reply_to(edit session, "wishes").contains("leave")
  expect session == before
}

test "any other line still drops the wish, with all that was added" {
  var session = after_typing(["I wish I were mayor", each("", "and wise")])
  expect reply_to(
    edit session,
    each("butter", "or rich", "yet wise", "with 100 coins", "nobody leaves"),
  ).starts_with("He drops the wish that he was asking about. He pretends to be asleep.")
  expect session == Session.new()
}

test "an addition goes to the wish that took another's place" {
  expect after_typing(["I wish I were mayor", "I wish Bram were rich", "and wise"])
    == after_typing(["I wish Bram were rich and wise"])
}

test "wherever a sentence is broken into lines, it ends as the same wish" {
  parts = each<List<Text>>(
    ["I wish Bram and Wren were rich", "and wise", "without losing their looks"],
    ["I wish I keep my looks,", "and my health.", "But the mill shrinks"],
    ["I wish I had a hundred coins", "and the mill", "and it had 9 rooms"],
    ["I wish I were wiser than Agnes", "and Dora", "and Wren"],
    ["Make me rich", "without killing Bram", "and Wren", "and making Crane and Dora weaker"],
    ["I wish nobody were weak", "and ugly", "and Crane had less money", "and health"],
  )

  var lines = copy parts[0]
  for part in parts[1..] { lines += "{each(" ", "\n")}{part}" }
  session = after_typing(lines.lines().map(line => Text(line)))
  expect is_asking(session) and session == after_typing([parts.join(" ")])
}

// README.md lists the next two among the limits.
test "a single quote before the and drops the wish, and dots that touch it are refused" {
  var session = after_typing(["I wish I were the richest"])
  before = session
  expect reply_to(edit session, "...and nobody leaves")
    .starts_with(`He doesn't know the word "...and"`)
  expect is_asking(session) and session == before
  expect reply_to(edit session, "'and nobody leaves'").starts_with("He drops the wish")
  expect session == Session.new()
}

test "an addition can take away what he had read back" {
  var session = after_typing(["I want the manor"])
  expect reply_to(edit session, "and the mill untouched")
    .ends_with(": - the manor has the same rooms as before - the mill has the same rooms as before")
}
