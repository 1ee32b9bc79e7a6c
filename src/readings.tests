// Laws of how English is read. The claims begin where the reading ends, so a wish that's misread is
// granted with every proof intact. Each test crosses a whole kind of wording with what it means.
import ./changes { Removal }
import ./english { whose }
import ./helpers {
  apart, is_true_already, meaning_of, read, start, village_after, with_crane_removed,
}
import ./village { Building, Person }
import ./vocabulary { phrases }

test "no wish that puts Crane in the village is true once he's gone" {
  place = each("in the village", "in town", "in Nether Mallow")
  gone = with_crane_removed(each(Removal.all))
  for words in ["", "still", "alive", "human", "rich", "old and", "old, still", "staying alive"] {
    for ending in ["", ".", " and Dora were wise", ", but I were alive"] {
      conditions = read("I wish Crane were {words} {place}{ending}")
      expect conditions.all(condition => condition.holds(start, start))
      expect not conditions.all(condition => condition.holds(start, gone))
    }
  }
}

test "in the village adds nothing where it only says among whom" {
  for wish in [
    "I were the richest man",
    "Wren were wiser than anyone",
    "Wren had the biggest house",
    "I were loved by everyone",
    "I were popular",
    "nobody dies",
    "Crane were back",
    "Crane stays",
  ] {
    expect meaning_of("I wish {wish} in the village") == apart([wish])
  }

  expect meaning_of("I wish someone in the village loved me") is none
}

test "no to a deed that names no victim protects all that a without does" {
  wish = each("I were rich", "Wren were rich", "my house were big")
  for deed, token in phrases {
    is_noun = deed.words().any(word => word.ends_with("ing"))
      or deed is "death" | "deaths" | "murder" | "exile" | "harm" | "dogs" | "spaniels"
    if not is_noun or token is not :event(_) | :harm | :size(_, _) | :ruined { continue }
    for no in ["with no", "and no", ", no"] {
      expect meaning_of("I wish {wish} {no} {deed}") == apart(["{wish} without {deed}"])
    }
  }
}

test "what I'm not to do protects everyone, and what's not to befall me protects me" {
  for (words, meant) in [
    ("but don't kill", "nobody dies"),
    ("and I never murder", "nobody dies"),
    ("without me banishing", "nobody leaves"),
    ("and do no harm", "nobody is harmed"),
    ("with no killing or leaving", "nobody dies or leaves"),
    ("and never die", "I don't die"),
    ("and I am not killed", "I don't die"),
    ("without killing me", "I don't die"),
    ("without Wren's murder", "Wren doesn't die"),
  ] {
    expect meaning_of("I wish I were rich {words}") == apart(["I were rich", meant])
  }
}

test "a building that mustn't be altered is never just mine" {
  for deed, token in phrases {
    if token is not :size(:comparative, _) | :ruined | :altered { continue }
    for words in [
      "without {deed} X building",
      "without X house {deed}",
      "but don't {deed} X house",
    ] {
      expect meaning_of("I wish I were rich {words.replace("X", "a")}") is none
      conditions = read("I wish I were rich {words.replace("X", "any")}")
      expect conditions is [_, :measures(:every_building, _, _)]
    }
  }
}

test "to keep something is never to have it change" {
  keeper = each("I keep my", "Bram keeps his", "the mill keeps its", "all houses keep their")
  for phrase, _ in phrases {
    conditions = meaning_of("I wish {keeper} {phrase}") else continue
    for condition in conditions {
      if condition is :compares(_, _, _, :before(_)) | :measures(_, _, :before(_)) {
        expect condition.holds(start, start)
      }
    }
  }
}

test "a size is kept both ways" {
  expect meaning_of("I wish the mill keeps its size") == apart(["the mill doesn't change"])
  expect meaning_of("I wish all houses kept their size") == apart(["no building changes"])
}

test "a wish that something isn't lost, or doesn't befall anyone, is met by doing nothing" {
  for phrase, token in phrases {
    for loser in ["I don't lose", "I don't lose my", "Wren doesn't lose", "nobody loses their"] {
      expect is_true_already("I wish {loser} {phrase}") != false
    }

    if vocabulary.is_verb(phrase) or token is :event(_) {
      for group in ["nobody", "no neighbor"] {
        expect is_true_already("I wish {group} {phrase}") != false
      }
    }
  }

  expect meaning_of("I wish I owned the mill and never lost it") == apart(["I owned the mill"])
}

test "a wish against the fate that Crane has met is never true already" {
  gone = with_crane_removed(each(Removal.all))
  for phrase, token in phrases {
    if token is :event(fate) | :state(fate) and fate == gone.fate(:crane) {
      expect is_true_already("I wish Crane weren't {phrase}", gone) == false
      expect is_true_already("I wish Crane weren't {phrase}") == true
      expect is_true_already("I wish Wren weren't {phrase}", gone) == true
    }

    if token is :free_of(fate) and gone.fate(:crane) == fate {
      expect is_true_already("I wish Crane stayed {phrase}", gone) == false
    }
  }

  expect is_true_already("I wish Crane stayed", gone) == (gone.fate(:crane) is :spaniel)
}

test "no wish for a neighbor's feelings is true of their corpse" {
  person = each(start.neighbors())
  buried = village_after([:remove(person, :kill)])
  for phrase, token in phrases {
    if token is not :feels(_) | :friend | :adjective(:fondness, _, _) { continue }
    for ending in ["", "me", "me more", "me less"] {
      conditions = meaning_of("I wish {person.title} {phrase} {ending}") else continue
      expect not conditions.all(condition => condition.holds(start, buried))
    }
  }
}

test "a number is read whole, or refused" (thousands: u8, units: u8) {
  count = 1000 * (Int(thousands) + 1) + Int(units)
  for mark in ["", ",", " ", ", ", "."] {
    conditions = meaning_of("I want {count.with_commas().replace(",", mark)} coins")
    expect conditions == if mark is "" | "," { apart(["I had {count} coins"]) } else { none }
  }
}

test "the and of a number is no joiner" {
  opening = each("I want", "I'd like", "I wish for", "I wish I had")
  expect meaning_of("{opening} a hundred") is none
  for word, token in phrases {
    :number(count) = token else continue
    expect meaning_of("{opening} a hundred and {word} coins")
      == apart(["I had {100 + count} coins"])
  }

  expect meaning_of("I want to be a hundred and rich") == apart(["I were 100", "I were rich"])
}

test "a neighbor isn't compared with me as one of a group that leaves me out" {
  var village = start
  village.set_amount(:you, :coins, 500)
  for group, token in phrases {
    if token is not :who(:others) | :any_of(:others) { continue }
    if group.ends_with(" else") or group == "others" { continue }  // These leave Crane out.
    expect is_true_already("I wish Crane were richer than {group}", village) != false
    expect is_true_already("I wish I were richer than {group}", village) == true
  }
}

// Each kind of subject, with its word for what's its own.
const owners: List<(Text, Text)> = [
  ("I", "my"),
  ("I", "my own"),
  ("Bram", "his"),
  ("Dora", "her"),
  ("Bram and Crane", "their"),
  ("everyone", "their"),
  ("my neighbors", "their"),
]

test "to lose one's own debt or money is to have none, and any other loss is to have less" {
  (owner, own) = each(owners)
  verb = each("lose", "loses", "lost", "were losing")
  for thing, token in phrases {
    :noun(quality) = token else continue
    less = apart(["{owner} had less {thing}"])
    expect meaning_of("I wish {owner} {verb} {thing}") == less
    expect meaning_of("I wish {owner} {verb} {own} {thing}")
      == if quality is :coins | :debt { apart(["{owner} had no {thing}"]) } else { less }
    expect meaning_of("I wish {owner} {verb} {own} 5 {thing}")
      == apart(["{owner} had 5 fewer {thing}"])
  }
}

test "not to lose what's one's own is to keep all of it" {
  (owner, own) = each(owners)
  for thing, token in phrases {
    if token is not :noun(_) { continue }
    for denial in ["{owner} didn't lose", "{owner} never lost", "without {owner} losing"] {
      expect meaning_of("I wish I were wise, {denial} {own} {thing}")
        == apart(["I were wise", "{owner} kept {own} {thing}"])
    }
  }
}

test "whoever is compared with themselves is compared with what they had before" {
  (person, name, again) = each(
    (Person.you, "I", "I am"),
    (Person.you, "I", "myself"),
    (Person.dora, "Dora", "she is"),
    (Person.bram, "Bram", "the smith was"),
  )

  for phrase, token in phrases {
    :adjective(quality, degree, way) = token else continue
    if degree is :superlative or quality is :fondness { continue }
    words = if degree is :plain { "as {phrase} as {again}" } else { "{phrase} than {again}" }
    var then = start, now = start
    then.set_amount(person, quality, quality.lowest + 5)
    for step in -1..=1 {
      now.set_amount(person, quality, quality.lowest + 5 + step * way.sign())
      is_so = if degree is :plain { step >= 0 } else { step > 0 }
      for verb in ["were", "stayed", "weren't"] {
        holds = apart(["{name} {verb} {words}"]).all(condition => condition.holds(then, now))
        expect (words, holds) == (words, is_so != (verb == "weren't"))
      }
    }
  }
}

test "a building that's compared with itself is compared with its size before" {
  for name, token in phrases {
    if token is not :place(_) { continue }
    for again in ["it is", name] {
      for (words, meant) in [
        ("were bigger than", "grows"),
        ("had fewer rooms than", "shrinks"),
        ("stayed as big as", "doesn't shrink"),
        ("were as small as", "doesn't grow"),
        ("were no smaller than", "doesn't shrink"),
        ("were the same size as", "doesn't change"),
      ] {
        expect meaning_of("I wish {name} {words} {again}") == apart(["{name} {meant}"])
      }
    }
  }

  expect meaning_of("I wish I had a house bigger than mine") == apart(["my house grows"])
}

const loans: List<Text> = [
  "borrowing",
  "a loan",
  "loans",
  "a mortgage",
  "new debts",
  "more debt",
  "going into debt",
  "getting into debt",
  "getting any debt",
  "having a mortgage",
  "having to borrow",
]

test "a ban on borrowing that names no borrower protects everyone" {
  wish = each("I were rich", "Wren were rich", "Bram and Dora were wise", "the mill were bigger")
  for (before, joiner) in [
    ("", "without"),
    ("", "with no"),
    ("", ", no"),
    ("with no stealing", "or"),
    ("and Agnes were wise with no debt", "or"),
    ("and no killing Crane", "or"),
    ("and no shrinking the inn", "nor"),
    ("and no neighbor leaves", "but without"),
    ("and Crane doesn't get poorer", "without"),
    ("without stealing", "and"),
    ("without harming Crane", "or"),
    ("without making Crane poorer", "or"),
    ("without making Crane leave", ","),
    ("without making Crane and Dora poorer", "or"),
    ("without making any neighbor poorer", "or"),
    ("without turning Crane into a dog", "or"),
    ("without Crane's death", "or"),
    ("without Crane being harmed", "or"),
    ("without Crane getting robbed", "or"),
    ("without Crane being made poorer", "or"),
    ("without losing my looks", "or"),
    ("without the inn shrinking", "or"),
    ("without Crane leaving", "and without"),
    ("without Crane leaving or losing my looks", "or"),
    ("without Crane leaving or killing Dora", "or"),
  ] {
    for loan in loans {
      line = "I wish {wish} {before} {joiner} {loan}"
      expect (line, meaning_of(line)) == (line, apart(["{wish} {before}", "nobody borrows"]))
    }
  }
}

test "a ban on borrowing that names a borrower is for them alone" {
  for (before, joiner, borrower) in [
    ("", "without Crane", "Crane"),
    ("", "without Crane and Dora", "Crane and Dora"),
    ("", "without my neighbors", "my neighbors"),
    ("", "without me", "I"),
    ("", "without my", "I"),
    ("", "without her", "Wren"),
    ("", "and never", "Wren"),
    ("without Crane leaving", "or", "Crane"),
    ("without Crane or Dora getting poorer, dying", "or", "Crane and Dora"),
  ] {
    for loan in loans.filter(words => words.contains("ing")) {
      line = "I wish Wren were rich {before} {joiner} {loan}"
      expect (line, meaning_of(line))
        == (line, apart(["Wren were rich {before}", "{borrower} never borrowed"]))
    }
  }

  for words in [
    "without making Crane borrow",
    "without making Crane leave or go into debt",
    "without Crane getting a loan or a mortgage",
    "without Crane having debt or a mortgage",
    "without Crane's loans or mortgage",
    "without a loan for Crane",
    "and Crane had no loans",
    "and Crane had no debt or loans",
    "and Crane were wise and had no mortgage",
  ] {
    bans = apart(["Wren were rich {words}"])
      .keys()
      .filter(condition => condition is :never_goes(_, :debt, _))
    expect (words, bans) == (words, [:never_goes(:just(:crane), :debt, :up)])
  }
}

test "a plain zero of something is none, and any other number is at least that many" {
  zero = each("0", "zero")
  for thing, token in phrases {
    if token is not :noun(_) or token is :noun(:age) { continue }
    for subject in ["I", "Bram", "Bram and Dora", "everyone"] {
      for words in ["had X", "gained X", "lost X", "had X more", "had X less"] {
        wish = "{subject} {words} {thing}"
        expect (wish, apart([wish.replace("X", zero)])) == (wish, apart([wish.replace("X", "no")]))
      }

      expect meaning_of("I wish {subject} kept {zero} {thing}")
        == apart(["{subject} had no {thing}"])
      expect meaning_of("I wish {subject} didn't have {zero} {thing}")
        == apart(["{subject} had more than 0 {thing}"])
      expect meaning_of("I wish {subject} had 1 {thing}")
        == apart(["{subject} had at least 1 {thing}"])
      expect is_true_already("I wish {subject} had at least {zero} {thing}") == true
    }
  }

  expect meaning_of("I wish I were {zero} years older") == apart(["I were no older"])
  expect meaning_of("I wish the mill were bigger with {zero} borrowing")
    == apart(["the mill were bigger", "nobody borrows"])
  expect meaning_of("I wish I gained at least {zero} coins") == apart(["I stay as rich as I am"])
}

test "a plain zero rooms is none" {
  subject = each("the mill", "my house", "every building")
  for (words, meant) in [
    ("had 0 rooms", "were destroyed"),
    ("didn't have zero rooms", "weren't destroyed"),
    ("gained 0 rooms", "doesn't grow"),
    ("had 0 more rooms", "doesn't grow"),
    ("lost zero rooms", "doesn't shrink"),
    ("had 0 fewer rooms", "doesn't shrink"),
    ("gained at least 0 rooms", "doesn't shrink"),
    ("had 1 room", "had at least 1 room"),
  ] {
    expect meaning_of("I wish {subject} {words}") == apart(["{subject} {meant}"])
  }
}

test "a building is someone's only if they own it now, or the wish has asked that they do" {
  (person, building) = (each(Person.all), each(Building.all))
  swapped = village_after([:swap_deeds(:you, :manor)])
  (name, named, own): (Text, Text, Text) = if person is :you {
    ("I", "my", "my")
  } else {
    (person.title, whose(person), person.their)
  }

  for (wish, owner) in [
    ("X were smaller", named),
    ("X and Wren's house were bigger", named),
    ("Wren's house were bigger than Bram's house and X", named),
    ("Bram were rich without shrinking X", named),
    ("{name} owned X", named),
    ("{name} kept {own} looks and X", named),
    ("{name} kept X", own),
    ("{name} kept {own} looks and X", own),
  ] {
    owned = wish.replace("X", "{owner} {building.name}")
    plain = wish.replace("X", "the {building.name}")

    // Of "my mill" he makes sense only where I'm the subject.
    is_known = person != :you or building is :cottage or wish.starts_with("I ")
    for village in [start, swapped] {
      is_theirs = village.owner(building) == person
      expect (owned, meaning_of("I wish {owned}", village))
        == (
          owned,
          if is_known and is_theirs { meaning_of("I wish {plain}", village) } else { none },
        )
    }

    asking = "{name} owned the {building.name}"
    if is_known {
      expect meaning_of("I wish {asking} but {owned}") == apart([asking, plain])
    }

    if start.owner(building) != person { expect meaning_of("I wish {owned} but {asking}") is none }
  }
}

test "to wish for my own mill is to ask for it" {
  expect meaning_of("I wish I had my own mill") == apart(["I owned the mill"])
}

test "mine means the same of a building, wherever it comes among the descriptions" {
  subject = each("the mill", "Crane's house", "the mill and the inn", "every building")
  for words in ["bigger", "small", "the biggest", "grand, with 11 rooms", "the same size"] {
    for joiner in ["and", ",", "but", "and were", "and also"] {
      for ending in ["", "and had 9 rooms", "and the hut were bigger", "without stealing"] {
        line = "I wish {subject} were {words} {joiner} mine {ending}"
        expect (line, meaning_of(line))
          == (line, meaning_of("I wish {subject} were mine and {words} {ending}"))
      }
    }
  }
}

test "mine is still my house in a list of buildings" {
  wish = each(
    "the mill and X were bigger",
    "the mill, X and the inn were bigger",
    "the mill were smaller and X were bigger",
    "the hut were bigger than the forge and X",
    "the mill were smaller and I were rich and X and the inn were bigger",
    "nothing shrinks and X and the inn were bigger",
  )

  expect apart([wish.replace("X", "mine")]) == apart([wish.replace("X", "my house")])
}
