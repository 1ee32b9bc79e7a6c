// Lists of people or buildings that share a clause, as in "Bram and Wren were rich".
import ../english { listed }
import ../helpers { all_or_none, apart, game_after, is_refused, meaning_of, read_back }
import ../vocabulary { phrases }

test "a building that I ask for is no part of the sentence that follows" {
  opening = each("I wish for", "I want", "I'd like", "I would like")
  joiner = each("and", ",", "but", "while", "so long as")
  for next in [
    "the mill stays the same size",
    "the inn doesn't shrink",
    "the hut never changes",
    "the forge were destroyed",
    "Wren's house had 3 rooms",
  ] {
    expect meaning_of("{opening} the manor {joiner} {next}") == apart(["I owned the manor", next])
  }
}

test "asking for the manor gets me the manor, whatever I add about the mill" {
  line = each(
    "I want the manor but the mill stays the same size",
    "I wish for the manor and the mill doesn't shrink",
    "I wish for the manor with the mill destroyed",
  )

  village = game_after([line]).village
  expect village.owner(:manor) == :you and village.rooms(:manor) == 12
}

test "a name that's followed by words of its own is in no list" {
  joiner = each("and", ",", "but")
  for words in ["too", "also", "was", "were too", "did too", "could be"] {
    for next in ["Crane were dead", "Bram hated me", "Dora didn't leave"] {
      expect meaning_of("I wish I were rich and Wren {words} {joiner} {next}") is none
    }
  }

  for words in ["was", "were too", "did too", "could be"] {
    expect meaning_of("I wish I were richer than Agnes {joiner} Wren {words}") is none
  }
}

test "wishing Wren rich too doesn't kill her" {
  expect is_refused("I wish I were rich, and Wren too, and Crane were dead")
}

test "names that are only joined share a clause" {
  both = apart(["the mill were bigger", "the inn were bigger"])
  expect meaning_of(
    each(
      "I wish the mill and the inn were bigger",
      "I wish the mill, and also the inn were bigger",
      "I wish for the mill and the inn to be bigger",
      "I want the mill and the inn made bigger",
      "Make the mill and the inn bigger",
    )
  ) == both
}

// A wish about several names, which stand for its X, has to mean what it does of each by itself.
fn expect_shared(wish: Str, names: [Text]) {
  line = "I wish {wish.replace("X", listed(names))}"
  expect (line, meaning_of(line)) == (line, all_or_none(names.map(name => wish.replace("X", name))))
}

test "people who are one subject share each clause that goes on about it" {
  names = each<List<Text>>(["Bram", "Wren"], ["Wren", "I"], ["I", "Wren"], ["Bram", "I", "Wren"])
  for wish in [
    "X were rich, wise and strong, with no debt",
    "X were rich but not ugly or old",
    "X don't leave or die",
    "X were rich and lost money and health",
    "X were rich and had more wits and health",
    "X were rich and kept their looks",
    "X were rich without borrowing or debt",
    "X were rich without losing their looks, my wits or their health",
    "X were rich without Crane dying, but wise",
    "X were rich and banished Crane and were wise",
    "X were richer than Dora and Agnes and Crane and wise",
    "X were rich and wiser than Dora and Agnes",
    "for X to be rich and to be wise",
    "Dora were rich without X leaving, dying or losing wits or health",
    // These go on to somebody else.
    "X were rich and for the manor and wise",
    "X were rich and to be wise",
    "X were wise and 100 coins",
    "X were rich and Wren were wise and strong",
    "X were rich and Dora and Agnes were wise and strong",
    "X were rich and I wish to be wise",
    "X were rich without Dora leaving or dying",
    "Dora were rich without X leaving, but wise",
    "Dora were rich without X leaving and without borrowing",
  ] {
    expect meaning_of("I wish {wish.replace("X", "Wren")}") is not none
    expect_shared(wish, names)
  }
}

test "buildings that are one subject share each clause that goes on about it" {
  wish = each(
    "X were bigger and had 9 rooms",
    "X don't shrink or grow",
    "X were bigger than the forge and the hut, but not big",
    "X were bigger without borrowing",
    "I were rich without X shrinking or growing",
    "I keep my looks and X were bigger and had 9 rooms",
  )

  expect meaning_of("I wish {wish.replace("X", "the inn")}") is not none
  expect_shared(wish, [each("the mill", "Crane's house"), "the inn"])
}

test "any phrase that follows two names is said of both, or refused" {
  opening = each("X were rich and", "X weren't poor or", "X were rich without")
  for phrase, _ in phrases {
    if phrase is "his" | "her" { continue }  // Two names take either, where one doesn't.
    for ending in ["", "me", "looks"] {
      expect_shared("Agnes and Crane were wise and {opening} {phrase} {ending}", ["Bram", "Wren"])
    }
  }
}

test "two names are still a group for a later his or her" {
  expect meaning_of(
    "I wish Bram and Wren were rich {each("and kept his", "without losing her")} looks"
  ) == apart(["Bram and Wren were rich", "Bram kept his looks", "Wren kept her looks"])
}

test "a name that went with the clause before it shares nothing of the next" {
  for (first, next) in [
    ("I keep my looks and my house", "the mill were bigger and had 9 rooms"),
    ("Dora were richer than Crane and Bram", "Wren were wise and strong"),
    ("Bram were as rich as Crane and Bram", "Wren were wise and strong"),
  ] {
    expect meaning_of("I wish {first} and {next}") == apart([first, next])
  }
}

test "a clause that two names share is read once for each" {
  expect_shared("X don't kill", ["I", "Wren"])
}

test "two names share what follows their clause" {
  rich: List<Text> = ["Bram has at least 200 coins", "Wren has at least 200 coins"]
  expect read_back("Bram and Wren were rich and wise")
    == rich + ["Bram has at least 8 points of wits", "Wren has at least 8 points of wits"]
  expect read_back("Bram and Wren were rich without losing their looks")
    == rich + ["Bram will never lose looks", "Wren will never lose looks"]
}

test "what a without denies of a name isn't also wished on them" {
  conditions = apart(["I were rich without Bram and Wren dead"])
  expect conditions.has(:lacks_fate(:bram, :dead)) and not conditions.has(:has_fate(:bram, :dead))
}

test "a without reaches every name that shares a description, however they're listed" {
  opening = each("without", "without stealing or", "without stealing and", "without killing Bram,")
  list = each(
    "A and B",
    "A, B",
    "A, B and C",
    "A, B, and C",
    "A, B or C",
    "A and B or C",
    "A or B and C",
  )
  people: List<Text> = ["Agnes", "me", "Dora"]
  buildings: List<Text> = ["the mill", "my house", "the inn"]
  for (names, description) in [
    (people, "poorer"),
    (people, "get poorer"),
    (people, "old, weak or ugly"),
    (people, "poorer than Crane or Wren"),
    (people, "lose money or health"),
    (people, "leave, but wise"),
    (people, "dead and Wren were rich"),
    (buildings, "smaller"),
    (buildings, "shrink or grow"),
    (buildings, "lose rooms"),
  ] {
    wish = "I were rich {opening} making X {description}"
    words = list.replace("A", names[0]).replace("B", names[1]).replace("C", names[2])
    named = names.first_items(if list.contains("C") { 3 } else { 2 })
    line = "I wish {wish.replace("X", words)}"
    expect (line, meaning_of(line)) == (line, apart(named.map(name => wish.replace("X", name))))
  }
}

test "any phrase that follows names in a without is denied of each, or refused" {
  opening = each("without", "without making")
  names = each<List<Text>>(["Agnes", "Bram", "Wren"], ["the mill", "the inn"])
  for phrase, token in phrases {
    // "Wren hut" is a building, and not a name with a description. Several names take either "his"
    // or "her", where one doesn't.
    if token is :joiner(_) | :place(:named(_)) | :house or phrase is "his" | "her" { continue }
    for ending in ["", "me", "looks", "smaller"] {
      expect_shared("Dora and Crane were wise {opening} X {phrase} {ending}", names)
    }
  }
}

test "a without reaches every name that follows one description" {
  expect meaning_of("I wish I were rich without harm to Bram {each("and", "and to", ",")} Wren")
    == apart(["I were rich", "Bram isn't harmed", "Wren isn't harmed"])
  expect meaning_of("I wish I were rich without exile for Bram and for Wren")
    == apart(["I were rich", "Bram doesn't leave", "Wren doesn't leave"])
  expect meaning_of("I wish I were rich without a smaller mill and inn")
    == apart(["I were rich", "the mill doesn't shrink", "the inn doesn't shrink"])
}

test "a without doesn't reach names that have a verb of their own" {
  first = each(
    "I were wise without Crane leaving",
    "I were wise without making Crane and Dora poorer",
    "I were wise without losing my looks or my house",
  )

  for next in ["Wren were rich", "Bram and Wren were rich", "the mill were bigger"] {
    expect meaning_of("I wish {first} and {next}") == apart([first, next])
    expect meaning_of("I wish {first} and {next.replace(" were", "")}") is none
  }
}

test "a without is read back for each name in its list" {
  (words, terms) = each<(Text, List<Text>)>(
    (
      "making Agnes, Crane and Dora poorer",
      ["Agnes will never get poorer", "Crane will never get poorer", "Dora will never get poorer"],
    ),
    ("Bram and Wren dead", ["Bram is not dead", "Wren is not dead"]),
    (
      "making the mill and the inn smaller",
      ["the mill has no fewer rooms than before", "the inn has no fewer rooms than before"],
    ),
    (
      "Crane leaving and Wren were rich",
      ["Crane will never leave the village", "Wren has at least 200 coins"],
    ),
  )

  expect read_back("I were the richest without {words}") == read_back("I were the richest") + terms
}

// README.md lists these among the limits.
test "some lists are read as a wish for each part" {
  expect read_back("the mill and the inn were the same size")
    == ["the mill has the same rooms as before", "the inn has the same rooms as before"]
  expect read_back("the manor were smaller and the inn too")
    == ["the manor has fewer rooms than before", "you own the inn"]
  expect read_back("my wife and I were rich") == ["you are married", "you have at least 200 coins"]
}
