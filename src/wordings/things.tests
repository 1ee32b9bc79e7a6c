// Lists of things that share a verb or a "more", as in "nobody loses money or health".
import ../helpers {
  agree_to, all_or_none, apart, is_true_already, meaning_of, read, read_back, reply_to, start,
}
import ../session { Session }
import ../vocabulary { phrases }

// Each of his words for a quality, a house or a building, and some longer names for them.
fn all_things() -> List<Text> {
  var named: List<Text> = ["5 coins", "at least 5 coins", "Crane's house", "good health", "age"]
  for phrase, token in phrases {
    if token is :noun(_) | :house | :place(_) { named.push(phrase) }
  }

  named
}

const things = all_things()

// A wish as far as its verb, the start of its list, and what joins the next thing.
const list_openings: List<(Text, Text, Text)> = [
  ("Bram lost", "his debt", "and"),
  ("Bram and Dora lose", "their looks", "and"),
  ("I keep", "my house", ","),
  ("Wren loved me and kept", "her house", "and"),
  ("everyone keeps", "their wits", ", and"),
  ("to gain", "5 coins", "and"),
  ("Crane were gaining", "the mill", "and also"),
  ("nobody loses", "money", "or"),
  ("nobody loses", "their house", "and"),
  ("nobody dies or loses", "money", ","),
  ("Crane doesn't lose", "his looks", "nor"),
  ("Crane doesn't die or lose", "the manor", "or"),
  ("Bram and Crane never lose", "their looks", "or"),
  ("I lose no", "money", "and"),
  ("I were rich without losing", "my looks", "or"),
  ("I were rich without losing", "my house, my wits, looks", ", or"),
  ("I were rich without anyone losing", "strength", "or"),
  ("I were rich without Bram or Dora losing", "wits, looks", "nor"),
  ("Wren were rich without losing", "her looks", "or"),
  ("Wren were rich without Crane dying or losing", "his looks", "or"),
  ("I were rich without stealing", "strength", "or"),
  ("I were rich without stealing", "the mill, wits", "or"),
  ("I were rich without stealing", "money from Dora or Bram", "or"),
  ("I were rich without stealing", "rooms", "or"),
  ("nobody steals", "money", "and"),
]

test "each thing in a list means what it would if it came first" {
  (opening, first, joiner) = each(list_openings)
  so_far = "{opening} {first.replace(",", " or")}"
  expect meaning_of("I wish {so_far}") is not none
  for owner in ["", "my", "his", "her", "their", "the", "his own"] {
    for thing in things {
      // A denial gives these a meaning of their own, and "no house" is a subject.
      if owner is "" | "the" and (thing.contains("debt") or thing == "age") { continue }
      if owner == "" and phrases.has("no {thing.cut(' ').0}") and opening == "I lose no" {
        continue
      }

      line = "I wish {opening} {first} {joiner} {owner} {thing}"
      expect (line, meaning_of(line)) == (line, all_or_none([so_far, "{opening} {owner} {thing}"]))
    }
  }
}

test "nothing has to be taken for a list of what mustn't be lost or stolen" {
  opening = each(
    "I don't lose my looks",
    "Crane doesn't die, lose the manor",
    "nobody loses money",
    "Bram and Crane never lose their wits",
    "I were alive without anyone losing strength",
    "Crane were alive without losing his house",
    "I were alive without the mill losing rooms",
    "I were alive without stealing anything",
    "I were alive with no robbing money",
  )

  var village = start
  village.set_amount(:bram, :debt, 0)
  for owner in ["", "my", "his", "their", "his own"] {
    for thing in things {
      for mark in [",", " or"] {
        line = "I wish {opening}{mark} {owner} {thing} or health"
        expect (line, is_true_already(line, village)) != (line, false)
      }
    }
  }
}

test "a plain debt in a denied list is none, and the list goes on past it" {
  debt = each("debt", "debts", "any debt")
  for (opening, joiner, debtor) in [
    ("nobody loses", "or", "everyone"),
    ("nobody loses", "and", "everyone"),
    ("I lose no", "and", "I"),
    ("Bram and Dora don't lose", "nor", "Bram and Dora"),
    ("Bram were rich without losing", ",", "Bram"),
    ("I were rich without anyone losing", "and", "I"),
    ("I were rich without stealing", "or", "I"),
  ] {
    expect meaning_of("I wish {opening} looks {joiner} {debt} or health")
      == apart(["{opening} looks", "{debtor} had no debt", "{opening} health"])
  }

  expect meaning_of("I wish Bram lost looks and {debt}")
    == apart(["Bram lost looks", "Bram lost debt"])
}

test "a denied list of things that doesn't end in or is refused" {
  opening = each("I were rich without losing", "I were rich without stealing", "I don't lose")
  for thing in things {
    if thing.contains("debt") { continue }
    for list in ["looks and", "looks,", "looks, wits and", "looks or wits and", "looks or wits,"] {
      expect meaning_of("I wish {opening} {list} {thing}") is none
    }
  }
}

test "a list ends at a subject, a verb, or a no, more or less of its own" {
  first = each("I lost my debt", "I keep my looks", "I gained health")
  for next in [
    "had money",
    "made 100 coins",
    "for 100 coins",
    "no debt",
    "more wits",
    "less than 500 coins",
    "borrowing",
    "married Wren",
    "Wren had money",
    "Wren wisdom",
    "my house had 5 rooms",
    "the mill and the inn don't shrink",
    "the mill, the hut and the inn were bigger",
    "I want money",
    "with money",
  ] {
    expect meaning_of("I wish {first} and {next}") == apart([first, next])
    expect meaning_of("I wish {first} and {next} and 20 coins")
      == all_or_none([first, "{next} and 20 coins"])
  }
}

test "a list goes on past a description" {
  expect meaning_of("I wish I keep my looks, a bigger house and my money")
    == apart(["I keep my looks", "for a bigger house", "I keep my money"])
  expect meaning_of("I wish nobody loses money or age or health")
    == apart(["nobody loses money", "nobody ages", "nobody loses health"])
  expect meaning_of("I wish I keep my looks and age") is none
}

test "a building that plainly ends a list is no part of the next subject" {
  for (list, next) in [
    ("I keep my looks and my house", "the mill were bigger"),
    ("I gained money and the manor", "the mill doesn't shrink"),
    ("Crane doesn't lose his looks or the manor", "the mill were bigger"),
  ] {
    expect meaning_of("I wish {list} and {next}") == apart([list, next])
  }
}

test "in a without that names nobody, a thing with no owner goes with the one before it" {
  expect meaning_of("I wish Wren were rich without losing her looks, wits, my health or strength")
    == apart([
      "Wren were rich",
      "Wren keeps her looks",
      "Wren keeps her wits",
      "I keep my health",
      "I keep my strength",
    ])
}

test "a longer name for what I'm not to lose is refused, and not wished away" {
  thing = each("my wife", "my good health", "lots of money", "my big house", "2 strength")
  expect read("I wish I were rich without losing my looks or {thing}") fails :unclear(
    "losing {thing}"
  )
}

test "listing my health as not to be lost doesn't take it" {
  (wish, terms, effort) = each(
    (
      "rich without losing my looks or my health",
      "- you have at least 200 coins - you will never lose looks or lose health",
      22,
    ),
    ("strong and nobody loses money or health", "- nobody will ever get poorer or lose health", 10),
    (
      "young without losing my wits, health or looks",
      "- you will never lose wits, lose health or lose looks",
      8,
    ),
  )

  var session = Session.new()
  reply = agree_to(edit session, "I wish I were {wish}")
  expect session.game.village.amount(:you, :health) == 5
  expect session.game.village.neighbors().size == 5
  expect reply.contains("{terms} A finger uncurls.") and reply.contains("(Effort: {effort} yawns.)")
}

test "a verb is read back with each thing in its list" {
  strong = "you have at least 8 points of strength"
  expect read_back("I were strong without anyone losing strength or looks")
    == [strong, "nobody will ever lose strength or lose looks"]
  expect read_back("I were strong and everyone keeps their house and their money")
    == [strong, "nobody will ever lose a building or get poorer"]
  expect read_back("I were strong without stealing strength or looks")
    == [strong, "nothing will ever be stolen"]
  expect read_back("Bram lost his debt and his money") == ["Bram has no debt", "Bram has no coins"]
  expect read_back("I gained health and strength")
    == ["you have more health than before", "you have more strength than before"]
}

test "a list is refused at no cost if he can't lose one of its things, or if and joins a denial" {
  wish = each(
    "Crane lost the manor",
    "Crane lost his money and the manor",
    "I were rich without losing my looks and my health",
    "Crane doesn't lose his looks and his money",
  )

  var session = Session.new()
  expect reply_to(edit session, "I wish {wish}").ends_with("No finger moves.")
  expect session == Session.new()
}

test "a verb isn't said of a denied debt, or of a sentence" {
  expect read_back("I were rich without losing my looks or debt").has("you have no debt")
  expect read_back("I were rich and I keep my looks and my house had 5 rooms")
    .has("your house has at least 5 rooms")
}

test "more and its like are said of each bare quality in a list" {
  (opening, joiner) = each(
    ("I had", "and"),
    ("for", ","),
    ("Bram and Dora gained", "and"),
    ("nobody has", "and"),
    ("I had no", "or"),
    ("Crane doesn't have", ", wits nor"),
    ("I were wise without anyone having", ", wits or"),
  )

  for amount in ["more", "less", "fewer", "the most", "the least", "the fewest"] {
    for quality, token in phrases {
      if token is not :noun(_) or token is :noun(:debt) { continue }
      listed: List<Text> = ["money", quality] + if joiner.contains("wits") { ["wits"] } else { [] }
      line = "I wish {opening} {amount} money {joiner} {quality}"
      expect (line, meaning_of(line))
        == (line, all_or_none(listed.map(name => "{opening} {amount} {name}")))
    }
  }
}

test "more goes on to nothing but the bare name of a quality" {
  first = each("I had more money", "I gained less money", "I had the most money")
  for next in [
    "the mill", "100 coins", "good health", "my health", "a fortune", "no debt", "wise",
  ] {
    expect meaning_of("I wish {first} and {next} and looks")
      == apart([first, "for {next}", "for looks"])
  }
}

test "more goes on without its number, and not from an adjective or a comparison" {
  expect meaning_of("I wish I had 5 fewer coins and health")
    == apart(["I had 5 fewer coins", "I had less health"])
  for first in ["I were more beautiful", "I were richer", "I had more money than Crane"] {
    expect meaning_of("I wish {first} and health") == apart([first, "I had health"])
  }
}

test "a debt that's listed after less is none only in a denial" {
  expect meaning_of("I wish Bram had less money and debt")
    == apart(["Bram had less money", "Bram had less debt"])
  expect meaning_of("I wish Bram had no less money or debt")
    == apart(["Bram had no less money", "Bram had no debt"])
}

test "wishing Crane less money and health doesn't heal him" {
  var session = Session.new()
  reply = agree_to(edit session, "I wish Crane had less money and health")
  expect session.game.village.amount(:crane, :health) == 2
  expect session.game.village.amount(:crane, :coins) == 239
  expect reply.contains("(Effort: 6 yawns.)")
  expect read_back("I had more health and strength")
    == ["you have more health than before", "you have more strength than before"]
}
