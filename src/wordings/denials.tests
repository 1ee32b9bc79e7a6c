// What follows a "not" or a "without": whether it's denied too, wished for or refused.
import ../game { Game }
import ../helpers {
  agree_to, apart, expect_refused, game_after, is_refused, is_true_already, meaning_of, read,
  read_back, reply_to, with_crane_removed,
}
import ../session { Session }
import ../vocabulary { phrases }

test "wishing not to be poor and ugly doesn't make me ugly" {
  (wish, doubtful) = each(
    ("I wish I wasn't poor and ugly", "ugly"),
    ("I wish I were no longer poor, weak and ugly", "weak"),
    ("I wish I were the richest without being old and ugly", "ugly"),
    ("I wish I were rich without anyone getting poorer and weaker", "weaker"),
  )

  var session = Session.new()
  reply = reply_to(edit session, wish)
  expect session.game.fingers_left() == 8
  expect session.game == Game.new()
  expect reply.contains("\"{doubtful}\"")
  expect reply.contains(`"or"`) and reply.contains("a subject of its own")
  expect agree_to(edit session, "I wish I were handsome").contains("A finger uncurls.")
}

test "or denies both" {
  var session = Session.new()
  reply = agree_to(edit session, "I wish I wasn't poor or ugly")
  expect reply.contains("- you have more than 5 coins - you have more than 2 points of looks A")
  expect reply.contains("(Effort: 0 yawns.)")
}

test "but, a subject or a verb ends a denial" {
  var session = Session.new()
  ending = each("but strong", "and I were strong", "and were strong")
  expect agree_to(edit session, "I wish I were not poor {ending}").contains("(Effort: 10 yawns.)")
  expect session.game.village.amount(:you, :strength) == 8
  expect session.game.village.amount(:bram, :strength) == 5
}

test "no denies only its own clause" {
  var session = Session.new()
  expect agree_to(edit session, "I wish I had no debt and 100 coins")
    .contains("(Effort: 12 yawns.)")
  expect session.game.village.amount(:you, :coins) == 100
}

// Each of these ends in a denied clause.
const denials: List<Text> = [
  "I wasn't poor",
  "I were not poor or weak",
  "I were never sick",
  "I were no longer poor, sick or weak",
  "not to be old",
  "I didn't lose my looks",
  "I were not weaker than Agnes and Bram",
  "Crane weren't mayor",
  "my neighbors were not poor",
  "the mill wasn't small",
  "I were rich without being old",
  "I were rich without stealing",
  "I were rich without stealing and debt",
  "I were rich without anyone leaving or getting poorer",
  "my house were big without the mill shrinking",
]

const descriptions: List<Text> = [
  "ugly",
  "wise",
  "very ugly too",
  "weaker",
  "the richest",
  "less wise",
  "as old as Crane",
  "uglier than Dora",
  "uglier than Dora is",
  "ten years older",
  "90 years old",
  "for ever young",
  "in debt",
  "mayor",
  "a dog",
  "dead",
  "made ugly",
  "married",
  "married to the squire",
  "Crane's wife",
  "hated by everyone",
  "in love with me",
  "my friend",
  "100 coins",
  "my own health",
  "a tiny house",
  "the manor",
  "bigger than the inn",
  "in ruins",
  "destroyed",
]

test "a bare description after a denial is refused, and quoted" {
  denial = each(denials)
  for joiner in [" and", ",", ", and", ";"] {
    for words in descriptions {
      expect read("I wish {denial}{joiner} {words}") fails :maybe_denied(words.lower_ascii())
    }
  }
}

test "a name isn't wished for at the end of a denied list" {
  expect read(
    each(
      "I wish I were not poor or weaker than Agnes and Dora",
      "I wish I were rich without being old or weaker than Agnes and Dora",
      "I wish I were rich without Crane richer than Agnes and Dora",
      "Make me rich and don't banish Crane or kill Agnes and Dora",
    )
  ) fails :maybe_denied("dora")
}

// This covers words that are added to the vocabulary later.
test "of all his phrases, only a verb is wished for after a denial" {
  var wished = List<Text>()
  for phrase, _ in phrases {
    for denial in ["I wasn't poor", "Crane wasn't poor", "the mill wasn't small"] {
      _ = read("I wish {denial} and {phrase}") catch _ { continue }
      wished.push_unique(phrase)
    }
  }

  verbs = [
    "keep|keeps|kept|keeping|stay|stays|stayed|staying|remain|remains|remained|remaining",
    "borrow|borrows|borrowed|go into debt|goes into debt|going into debt",
    "ages|grow older|grows older|growing older|sicken|sickens",
    "grow|grows|grew|shrink|shrinks|shrank|fell down|falls down|burns down",
    "fell in love with|falls in love with|marry|marries|die|dies|died|lives",
    "leave|leaves|left|leave the village|leaves the village|left the village|leaving the village",
    "move away|moves away|moved away|moving away",
    "come back|comes back|came back|return|returns|returned|came home|comes home",
  ]

  expect wished.join("|") == verbs.join("|")
}

// Each wish on the left says how far its denial reaches, and means the same as that on the right.
const settled: List<(Text, Text)> = [
  ("nobody were poor and sick", "nobody were poor and nobody were sick"),
  ("I were rich without stealing and debt", "I were rich without stealing or debt"),
  ("I were rich without being old and dying", "I were rich without being old or dying"),
  ("Bram were rich without being old and exiled", "Bram were rich without being old or exiled"),
  ("I were not weaker than Agnes and Dora", "I were not weaker than Agnes or Dora"),
  ("I were not poor and not ugly", "I were not poor or ugly"),
  ("I were not poor and no uglier", "I were not poor or uglier"),
  ("I were not poor, but strong and wise", "I were not poor and I were strong and wise"),
  ("I were not poor, and yet strong", "I were not poor and I were strong"),
  ("I were not old, with 100 coins", "I were not old and I had 100 coins"),
  ("I had no debt or loans and 100 coins", "I had no debt or loans and I had 100 coins"),
  ("I were not poor and I want the mill", "I were not poor and I owned the mill"),
  ("for gold without theft and for the mill", "for gold without theft and I owned the mill"),
  ("I were not poor and owned the mill", "I were not poor and I owned the mill"),
  ("I were not poor and got stronger", "I were not poor and I got stronger"),
  ("I were not poor and became mayor", "I were not poor and I were mayor"),
  ("I were not poor and married Wren", "I were not poor and I married Wren"),
  ("I were not poor and banished Crane", "I were not poor and Crane were banished"),
  ("Wren didn't hate me and loved me", "Wren didn't hate me and Wren loved me"),
  ("Wren not to hate me and to love me", "Wren didn't hate me and Wren loved me"),
  ("I were not poor but Crane poor", "I were not poor and Crane were poor"),
  (
    "I were not poor and Bram and Dora were rich",
    "I were not poor and Bram were rich and Dora were rich",
  ),
  ("the hut weren't small and had 9 rooms", "the hut weren't small and the hut had 9 rooms"),
]

test "a wish is read if its words settle how far a denial reaches" {
  for (short, full) in settled { expect read("I wish {short}") == read("I wish {full}") }
}

// Each is true already, and ends in a denial that no verb has put a stop to.
const open_denials: List<Text> = [
  "I were alive without Bram being harmed",
  "I were alive without making Crane and Dora poorer",
  "I were alive without killing Bram or Dora",
  "I were alive without losing my looks or my house",
  "I were alive without stealing and the mill untouched",
  "I were alive without stealing, nobody harmed",
  "I were alive without stealing, no loans",
  "Bram weren't harmed",
  "the mill never shrinks",
]

test "a name and a description that follow a denial are denied, refused or ask for nothing" {
  denial = each(open_denials)
  var wished = List<Text>()
  for phrase, token in phrases {
    if token is :joiner(_) | :negation(_) or vocabulary.is_verb(phrase) { continue }
    for name in [
      "and Wren", ", me", "and everyone", ", the inn", "and Crane's house", "and Agnes and Wren",
    ] {
      // To deny "me hating" takes a change, as it does after an "or".
      line = "I wish {denial} {name} {phrase}"
      denied = "I wish {denial} or {name.trim_prefix("and")} {phrase}"
      if is_true_already(line) == false and meaning_of(line) != meaning_of(denied) {
        wished.push("{name} {phrase}")
      }
    }
  }

  expect wished == []
}

test "a longer description of a name is refused after a denial, whichever comes first" {
  denial = each(open_denials)
  for words in [
    "Wren turned into a dog",
    "Wren made ten years older",
    "Wren the village's poorest",
    "Wren married to me",
    "Wren in love with me",
    "me hated by everyone",
    "Dora poorer than I am",
    "Dora as old as Crane is",
    "Wren's death",
    "Wren's mortgage",
    "Wren's hate for me",
    "Dora's tiny house",
    "death for Wren",
    "a murdered Wren",
    "a poorer Dora",
    "a smaller inn",
    "the inn mine",
  ] {
    line = "I wish {denial} and {words}"
    expect read(line) fails :maybe_denied(words.lower_ascii())
  }
}

test "a protection needs no verb after a denial, and doesn't end it" {
  denial = each(open_denials)
  for next in [
    "the inn untouched",
    "the inn and the hut the same size",
    "every building unchanged",
    "Wren alive",
    "everyone human",
    "Crane still in the village",
    "Wren not killed",
    "nobody exiled",
    "nothing stolen",
  ] {
    expect meaning_of("I wish {denial} and {next}") == apart([denial, next])
    for last in ["Agnes killed", "poorer", "smaller", "100 coins"] {
      line = "I wish {denial} and {next} and {last}"
      expect (line, is_true_already(line)) != (line, false)
    }
  }
}

test "what would bring Crane back is no protection" {
  line = "I wish I were rich without stealing and Crane {each("back", "human", "in the village")}"
  expect read(line, with_crane_removed(:transform)) fails :maybe_denied(_)
}

test "a name with a verb of its own ends a denial, and so does a but" {
  denial = each(open_denials)
  for next in [
    "Wren were killed",
    "Wren dies",
    "Wren loves me",
    "Wren likes me more",
    "someone loved me",
    "I married Wren",
    "I'm rich",
    "Wren's rich",
    "Wren's a dog",
    "Wren's house's bigger",
    "the inn and the hut were smaller",
    "murder Wren",
    "destroy the inn",
  ] {
    line = "I wish {denial} and {next} and Agnes poorer"
    expect (line, meaning_of(line)) == (line, apart([denial, next, "Agnes poorer"]))
  }

  expect meaning_of("I wish {denial} but Wren killed") == apart([denial, "Wren killed"])
}

test "to be as one is protects, even with no verb after a denial" {
  denial = "I were the richest without stealing"
  for (name, words) in [("Dora", "as rich as she is"), ("the inn", "as big as it is")] {
    expect meaning_of("I wish {denial} and {name} {words}")
      == apart([denial, "{name} stays {words}"])
  }

  expect meaning_of("I wish {denial} and Dora poorer than she is") is none
}

test "listing Wren as killed after a without doesn't kill her" {
  (wish, words) = each(
    ("I were mayor without Bram being harmed", "Wren killed"),
    ("I were the richest without making Crane poorer", "Dora poorer"),
    ("I were rich without making the mill smaller", "the inn smaller"),
    ("I were rich without making Crane poorer", "everyone sick"),
    ("Bram weren't harmed", "Wren killed"),
    ("I were mayor without killing Bram or Dora", "Wren poorer"),
  )

  expect_refused(wish, "and {words}", "wishing for \"{words.lower_ascii()}\" or against it")
}

test "a protection that's listed after a without is still one" {
  expect read_back("I were mayor without Bram being harmed or Wren killed")
    == read_back("I were mayor and Bram isn't harmed and Wren doesn't die")
  expect read_back("I were mayor without Bram leaving and Wren dying")
    == ["you are mayor", "Bram will never leave the village", "Wren will never die"]
  expect read_back("I were the richest without making Crane and Dora poorer")[1..]
    == ["Crane will never get poorer", "Dora will never get poorer"]
  expect read_back("I were rich without stealing and the mill untouched")[1..]
    == ["nothing will ever be stolen", "the mill has the same rooms as before"]
}

test "of a description and its denial, just one is true" {
  subject = each("I", "Agnes", "Crane", "Wren", "the mill", "the manor")
  var wordings: List<Text> = ["having lots of money", "having a lot of money"]
  for phrase, token in phrases {
    if token is :adjective(_, :plain, _) | :size(:plain, _) { wordings.push(phrase) }

    // "Any" is left out, since a denial turns it from all to even one.
    if token is :who(_) | :place(_) | :all_buildings | :everything {
      for than in ["richer than", "as young as", "bigger than", "as small as"] {
        wordings.push("{than} {phrase}")
      }
    }
  }

  for words in wordings {
    is_so = is_true_already("I wish {subject} were {words}") else continue
    expect is_true_already("I wish {subject} weren't {words}") != is_so
  }
}

test "what's true isn't also so no more" {
  for phrase, _ in phrases {
    for name in ["Bram", "Crane", "the mill"] {
      for words in [phrase, "{phrase} me"] {
        if is_true_already("I wish {name} {words}") != true { continue }
        expect is_true_already("I wish {name} didn't {words} any more") != true
      }
    }
  }
}

test "no finger goes on a Crane who still hates me" {
  expect is_refused("I wish Crane didn't hate me any more")
}

test "Crane needn't die to be without lots of money" {
  village = game_after(["I wish Crane didn't have lots of money"]).village
  expect village.is_resident(:crane) and village.amount(:crane, :coins) == 199
}
