// "He", "she", "we", "else", "his", "her" and "their".
import ../helpers { apart, game_after, is_refused, meaning_of, read_back, reply_to }
import ../session { Session }
import ../vocabulary { phrases }

test "else and we are read only where they can't mean a neighbor who came before" {
  for group, token in phrases {
    if token is not :who(_) | :none_of(_) | :any_of(_) { continue }
    joiner = if token is :any_of(_) { "without" } else { "and" }
    depends = group.ends_with(" else") or group == "we"
    expect meaning_of("I wish I were wise {joiner} {group} getting poorer") is not none
    for first in ["Wren were wise", "Wren and I were wise", "to banish Crane"] {
      expect (meaning_of("I wish {first} {joiner} {group} getting poorer") is none) == depends
    }
  }
}

test "nobody else, after a wish about Wren, doesn't leave me to be robbed" {
  game = game_after(["I wish Wren had 10 coins and nobody else gets poorer"])
  expect game.village.amount(:you, :coins) == 12
}

test "his, her and their are never skipped" {
  pronoun = each("his", "her", "their")
  for phrase, _ in phrases {
    expect meaning_of("I wish Wren loved me and make {pronoun} the {phrase}") is none
  }
}

test "wishing her the richest doesn't make me the richest" {
  expect is_refused("I wish Wren loved me and I want her to be the richest")
}

test "he is never a woman, and she is never a man" {
  (name, is_man) =
    each(("Agnes", false), ("Bram", true), ("Crane", true), ("Dora", false), ("Wren", false))
  for pronoun in ["he", "him", "she"] {
    expect meaning_of("I wish {name} were poor and {pronoun} gone")
      == if is_man == (pronoun != "she") { apart(["{name} were poor and gone"]) } else { none }
  }
}

test "his and her have to fit one named neighbor, and a group takes either" {
  (owner, fitting) = each(
    ("Agnes", "her"),
    ("Bram", "his"),
    ("the squire", "his"),
    ("Dora", "her"),
    ("Wren", "her"),
    ("everyone", "his her"),
    ("my neighbors", "his her"),
    ("Bram and Wren", "his her"),
  )

  for wish in [
    "{owner} lost X money",
    "{owner} keeps X house",
    "{owner} had X health",
    "{owner} lost their debt and X looks",
    "{owner} didn't lose X wits, health or X house",
    "Crane and Dora were wise and {owner} lost X money",
    "I were rich without {owner} losing X looks",
    "I were rich without {owner} losing wits or X looks",
  ] {
    theirs = apart([wish.replace("X", "their")])
    for word in ["his", "her"] {
      line = "I wish {wish.replace("X", word)}"
      expect (line, meaning_of(line)) == (line, if fitting.contains(word) { theirs } else { none })
    }
  }
}

test "his and her have to fit a neighbor who was named in an earlier clause" {
  wish = each(
    "Wren were rich and kept X looks",
    "Wren were rich and X house were big",
    "Wren were rich without losing X looks",
    "Wren were rich without losing my looks or X health",
    "Bram were rich without Wren dying or losing X looks",
    "I married Wren and she kept X looks",
  )

  expect meaning_of("I wish {wish.replace("X", "her")}") == apart([wish.replace("X", "their")])
  expect meaning_of("I wish {wish.replace("X", "his")}") is none
}

test "Crane doesn't lose his money for hers" {
  wish = each("Crane lost her money", "I were rich and Wren keeps his house")
  var session = Session.new()
  expect reply_to(edit session, "I wish {wish}").ends_with("No finger moves.")
  expect session == Session.new()
  expect read_back("Crane lost their money") == ["Crane has no coins"]
}
