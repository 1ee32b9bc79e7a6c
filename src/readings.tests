// Laws of how English is read. The claims begin where the reading ends, so a wish that's misread is
// granted with every proof intact. Each test crosses a whole kind of wording with what it means.
import ./english { whose }
import ./helpers { apart, is_true_already, meaning_of, start, village_after }
import ./village { Building, Person }
import ./vocabulary { phrases }

test "a number is read whole, or refused" (thousands: u8, units: u8) {
  count = 1000 * (Int(thousands) + 1) + Int(units)
  for mark in ["", ",", " ", ", ", "."] {
    conditions = meaning_of("I want {count.with_commas().replace(",", mark)} coins")
    expect conditions == if mark is "" | "," { apart(["I had {count} coins"]) } else { none }
  }
}

test "the and of a number is no joiner" {
  opening = each("I want", "I'd like", "I wish for", "I wish I had")
  expect meaning_of("{opening} a hundred") is none
  for word, token in phrases {
    :number(count) = token else continue
    expect meaning_of("{opening} a hundred and {word} coins")
      == apart(["I had {100 + count} coins"])
  }

  expect meaning_of("I want to be a hundred and rich") == apart(["I were 100", "I were rich"])
}

test "a neighbor isn't compared with me as one of a group that leaves me out" {
  var village = start
  village.set_amount(:you, :coins, 500)
  for group, token in phrases {
    if token is not :who(:others) | :any_of(:others) { continue }
    if group.ends_with(" else") or group == "others" { continue }  // These leave Crane out.
    expect is_true_already("I wish Crane were richer than {group}", village) != false
    expect is_true_already("I wish I were richer than {group}", village) == true
  }
}

test "whoever is compared with themselves is compared with what they had before" {
  (person, name, again) = each(
    (Person.you, "I", "I am"),
    (Person.you, "I", "myself"),
    (Person.dora, "Dora", "she is"),
    (Person.bram, "Bram", "the smith was"),
  )

  for phrase, token in phrases {
    :adjective(quality, degree, way) = token else continue
    if degree is :superlative or quality is :fondness { continue }
    words = if degree is :plain { "as {phrase} as {again}" } else { "{phrase} than {again}" }
    var then = start, now = start
    then.set_amount(person, quality, quality.lowest + 5)
    for step in -1..=1 {
      now.set_amount(person, quality, quality.lowest + 5 + step * way.sign())
      is_so = if degree is :plain { step >= 0 } else { step > 0 }
      for verb in ["were", "stayed", "weren't"] {
        holds = apart(["{name} {verb} {words}"]).all(condition => condition.holds(then, now))
        expect (words, holds) == (words, is_so != (verb == "weren't"))
      }
    }
  }
}

test "a building that's compared with itself is compared with its size before" {
  for name, token in phrases {
    if token is not :place(_) { continue }
    for again in ["it is", name] {
      for (words, meant) in [
        ("were bigger than", "grows"),
        ("had fewer rooms than", "shrinks"),
        ("stayed as big as", "doesn't shrink"),
        ("were as small as", "doesn't grow"),
        ("were no smaller than", "doesn't shrink"),
        ("were the same size as", "doesn't change"),
      ] {
        expect meaning_of("I wish {name} {words} {again}") == apart(["{name} {meant}"])
      }
    }
  }

  expect meaning_of("I wish I had a house bigger than mine") == apart(["my house grows"])
}

test "a plain zero of something is none, and any other number is at least that many" {
  zero = each("0", "zero")
  for thing, token in phrases {
    if token is not :noun(_) or token is :noun(:age) { continue }
    for subject in ["I", "Bram", "Bram and Dora", "everyone"] {
      for words in ["had X", "gained X", "lost X", "had X more", "had X less"] {
        wish = "{subject} {words} {thing}"
        expect (wish, apart([wish.replace("X", zero)])) == (wish, apart([wish.replace("X", "no")]))
      }

      expect meaning_of("I wish {subject} kept {zero} {thing}")
        == apart(["{subject} had no {thing}"])
      expect meaning_of("I wish {subject} didn't have {zero} {thing}")
        == apart(["{subject} had more than 0 {thing}"])
      expect meaning_of("I wish {subject} had 1 {thing}")
        == apart(["{subject} had at least 1 {thing}"])
      expect is_true_already("I wish {subject} had at least {zero} {thing}") == true
    }
  }

  expect meaning_of("I wish I were {zero} years older") == apart(["I were no older"])
  expect meaning_of("I wish the mill were bigger with {zero} borrowing")
    == apart(["the mill were bigger", "nobody borrows"])
  expect meaning_of("I wish I gained at least {zero} coins") == apart(["I stay as rich as I am"])
}

test "a plain zero rooms is none" {
  subject = each("the mill", "my house", "every building")
  for (words, meant) in [
    ("had 0 rooms", "were destroyed"),
    ("didn't have zero rooms", "weren't destroyed"),
    ("gained 0 rooms", "doesn't grow"),
    ("had 0 more rooms", "doesn't grow"),
    ("lost zero rooms", "doesn't shrink"),
    ("had 0 fewer rooms", "doesn't shrink"),
    ("gained at least 0 rooms", "doesn't shrink"),
    ("had 1 room", "had at least 1 room"),
  ] {
    expect meaning_of("I wish {subject} {words}") == apart(["{subject} {meant}"])
  }
}

test "a building is someone's only if they own it now, or the wish has asked that they do" {
  (person, building) = (each(Person.all), each(Building.all))
  swapped = village_after([:swap_deeds(:you, :manor)])
  (name, named, own): (Text, Text, Text) = if person is :you {
    ("I", "my", "my")
  } else {
    (person.title, whose(person), person.their)
  }

  for (wish, owner) in [
    ("X were smaller", named),
    ("X and Wren's house were bigger", named),
    ("Wren's house were bigger than Bram's house and X", named),
    ("Bram were rich without shrinking X", named),
    ("{name} owned X", named),
    ("{name} kept {own} looks and X", named),
    ("{name} kept X", own),
    ("{name} kept {own} looks and X", own),
  ] {
    owned = wish.replace("X", "{owner} {building.name}")
    plain = wish.replace("X", "the {building.name}")

    // Of "my mill" he makes sense only where I'm the subject.
    is_known = person != :you or building is :cottage or wish.starts_with("I ")
    for village in [start, swapped] {
      is_theirs = village.owner(building) == person
      expect (owned, meaning_of("I wish {owned}", village))
        == (
          owned,
          if is_known and is_theirs { meaning_of("I wish {plain}", village) } else { none },
        )
    }

    asking = "{name} owned the {building.name}"
    if is_known {
      expect meaning_of("I wish {asking} but {owned}") == apart([asking, plain])
    }

    if start.owner(building) != person { expect meaning_of("I wish {owned} but {asking}") is none }
  }
}

test "to wish for my own mill is to ask for it" {
  expect meaning_of("I wish I had my own mill") == apart(["I owned the mill"])
}

test "mine means the same of a building, wherever it comes among the descriptions" {
  subject = each("the mill", "Crane's house", "the mill and the inn", "every building")
  for words in ["bigger", "small", "the biggest", "grand, with 11 rooms", "the same size"] {
    for joiner in ["and", ",", "but", "and were", "and also"] {
      for ending in ["", "and had 9 rooms", "and the hut were bigger", "without stealing"] {
        line = "I wish {subject} were {words} {joiner} mine {ending}"
        expect (line, meaning_of(line))
          == (line, meaning_of("I wish {subject} were mine and {words} {ending}"))
      }
    }
  }
}

test "mine is still my house in a list of buildings" {
  wish = each(
    "the mill and X were bigger",
    "the mill, X and the inn were bigger",
    "the mill were smaller and X were bigger",
    "the hut were bigger than the forge and X",
    "the mill were smaller and I were rich and X and the inn were bigger",
    "nothing shrinks and X and the inn were bigger",
  )

  expect apart([wish.replace("X", "mine")]) == apart([wish.replace("X", "my house")])
}
