// Bans that name no victim, as in "no killing".
import ../helpers { apart, game_after, meaning_of, read }
import ../vocabulary { phrases }

test "no to a deed that names no victim protects all that a without does" {
  wish = each("I were rich", "Wren were rich", "my house were big")
  for deed, token in phrases {
    is_noun = deed.words().any(word => word.ends_with("ing"))
      or deed is "death" | "deaths" | "murder" | "exile" | "harm" | "dogs" | "spaniels"
    if not is_noun or token is not :event(_) | :harm | :size(_, _) | :ruined { continue }
    for no in ["with no", "and no", ", no"] {
      expect meaning_of("I wish {wish} {no} {deed}") == apart(["{wish} without {deed}"])
    }
  }
}

test "what I'm not to do protects everyone, and what's not to befall me protects me" {
  for (words, meant) in [
    ("but don't kill", "nobody dies"),
    ("and I never murder", "nobody dies"),
    ("without me banishing", "nobody leaves"),
    ("and do no harm", "nobody is harmed"),
    ("with no killing or leaving", "nobody dies or leaves"),
    ("and never die", "I don't die"),
    ("and I am not killed", "I don't die"),
    ("without killing me", "I don't die"),
    ("without Wren's murder", "Wren doesn't die"),
  ] {
    expect meaning_of("I wish I were rich {words}") == apart(["I were rich", meant])
  }
}

test "wishing for no killing doesn't get Crane killed" {
  game = game_after(["I wish I were richer than Crane {each("with no killing", "but don't kill")}"])
  expect game.fingers_left() == 7 and game.village.fate(:crane) != :dead
}

test "a building that mustn't be altered is never just mine" {
  for deed, token in phrases {
    if token is not :size(:comparative, _) | :ruined | :altered { continue }
    for words in [
      "without {deed} X building",
      "without X house {deed}",
      "but don't {deed} X house",
    ] {
      expect meaning_of("I wish I were rich {words.replace("X", "a")}") is none
      conditions = read("I wish I were rich {words.replace("X", "any")}")
      expect conditions is [_, :measures(:every_building, _, _)]
    }
  }
}

test "the mill is a building" {
  game = game_after(["I wish I owned a house bigger than the mill without shrinking a building"])
  expect game.village.rooms(:mill) == 6
}
