// Whom a clause is about, when it has no subject or its first name isn't one.
import ../helpers { apart, game_after, is_refused, meaning_of }
import ../vocabulary { phrases }

test "whoever a deed is done to isn't the subject of what follows" {
  victim = each("Crane", "my neighbors", "nobody")
  (next, meant) = each(("be rich", "I were rich"), ("own the mill", "I owned the mill"))
  for deed, token in phrases {
    if token is :joiner(_) or meaning_of("I wish to {deed} {victim}") is none { continue }
    expect meaning_of("I wish to {deed} {victim} and {next}")
      == apart(["to {deed} {victim}", meant])
  }
}

test "wishing to banish Crane and own the mill doesn't give Crane the mill" {
  village = game_after(["I wish to banish Crane and own the mill"]).village
  expect village.fate(:crane) == :exiled and village.owner(:mill) == :you
}

test "what I go on to ask for is for me, whoever came before" {
  first = each(
    "Wren loved me",
    "Wren were married to me",
    "nobody dies",
    "for Crane's death",
    "everyone were wise",
    "the mill were small",
  )

  joiner = each("and", ",")
  for next in ["for the manor", "for 100 coins", "to be young", "not to be old", "a big house"] {
    expect meaning_of("I wish {first} {joiner} {next}") == apart([first, next])
  }
}

test "what I ask for after a wish about Wren is for me" {
  expect game_after(["I wish Wren loved me and for the manor"]).village.owner(:manor) == :you
}

test "a neighbor stays the subject of a clause that goes on from hers" {
  expect meaning_of(
    each(
      "I wish Wren owned the mill and had 100 coins",
      "I wish Wren had the mill and 100 coins",
      "I wish Wren had 100 coins and the mill",
      "I wish Wren owned the mill, with 100 coins",
      "I want Wren to own the mill and to have 100 coins",
    )
  ) == apart(["Wren owned the mill", "Wren had 100 coins"])
  expect meaning_of("I wish Wren were mayor with gold") == apart(["Wren were mayor and rich"])
  expect meaning_of("I wish Wren good health and wealth") == apart(["Wren were healthy and rich"])
}

test "nobody is the object of dying or leaving" {
  for phrase, token in phrases {
    if token is not :event(:dead | :exiled) { continue }
    takes_object =
      ["kill", "murder", "death", "exil", "banish"].any(stem => phrase.starts_with(stem))
    expect (meaning_of("I wish to {phrase} Wren") is not none) == takes_object
  }
}

test "wishing to die for Wren doesn't kill her" { expect is_refused("I wish to die for Wren") }

test "what's someone's isn't wished on them" {
  owner = each("Crane's", "the smith’s", "everyone's", "anyone else's")
  for thing, token in phrases {
    if token is not :noun(_) { continue }
    for opening in ["I want", "I wish for", "I wish I had the mill and", "Make me rich without"] {
      expect meaning_of("{opening} {owner} {thing}") is none
      expect meaning_of("{opening} {owner} 9 {thing}") is none
    }
  }

  expect meaning_of("I wish Wren's got money and Bram's wise")
    == apart(["Wren got money", "Bram were wise"])
}

test "wanting Crane's money doesn't keep him rich" { expect is_refused("I want Crane's money") }

test "nobody is made what they're wished to have" {
  beast = each("a dog", "a spaniel", "an animal")
  for words in ["had", "had the mill and", "got 5 coins,", "were rich with", "had wits, gold and"] {
    expect meaning_of("I wish Wren {words} {beast}") is none
  }

  for words in ["were rich and", "had gold and were"] {
    expect meaning_of("I wish Wren {words} {beast}") == apart(["Wren were rich", "Wren were a dog"])
  }
}

test "wishing that Wren had a dog doesn't make her one" {
  expect is_refused("I wish Wren had 100 coins and a dog")
}
