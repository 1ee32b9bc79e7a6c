// Whose a building is, what "mine" means, and when "nothing" is about the buildings.
import ../english { whose }
import ../game { Game }
import ../helpers {
  agree_to, apart, expect_refused, game_after, meaning_of, read, read_back, reply_to, start,
  village_after,
}
import ../session { Session }
import ../village { Building, Person }
import ../vocabulary { phrases }

test "a building is someone's only if they own it now, or the wish has asked that they do" {
  (person, building) = (each(Person.all), each(Building.all))
  swapped = village_after([:swap_deeds(:you, :manor)])
  (name, named, own): (Text, Text, Text) = if person is :you {
    ("I", "my", "my")
  } else {
    (person.title, whose(person), person.their)
  }

  for (wish, owner) in [
    ("X were smaller", named),
    ("X and Wren's house were bigger", named),
    ("Wren's house were bigger than Bram's house and X", named),
    ("Bram were rich without shrinking X", named),
    ("{name} owned X", named),
    ("{name} kept {own} looks and X", named),
    ("{name} kept X", own),
    ("{name} kept {own} looks and X", own),
  ] {
    owned = wish.replace("X", "{owner} {building.name}")
    plain = wish.replace("X", "the {building.name}")

    // Of "my mill" he makes sense only where I'm the subject.
    is_known = person != :you or building is :cottage or wish.starts_with("I ")
    for village in [start, swapped] {
      is_theirs = village.owner(building) == person
      expect (owned, meaning_of("I wish {owned}", village))
        == (
          owned,
          if is_known and is_theirs { meaning_of("I wish {plain}", village) } else { none },
        )
    }

    asking = "{name} owned the {building.name}"
    if is_known {
      expect meaning_of("I wish {asking} but {owned}") == apart([asking, plain])
    }

    if start.owner(building) != person { expect meaning_of("I wish {owned} but {asking}") is none }
  }
}

test "to wish for my own mill is to ask for it" {
  expect meaning_of("I wish I had my own mill") == apart(["I owned the mill"])
}

test "he doesn't shrink Crane's manor for Dora's, and says whose it is" {
  expect_refused("I were mayor", "and Dora's manor were smaller", "The manor is Crane's")
  expect_refused("I were mayor", "and I owned Agnes's inn", "The inn is Dora's")
  expect_refused("I were mayor", "and Wren keeps her cottage", "The cottage is yours")
  expect read_back(each("Dora's manor were smaller", "I owned Agnes's inn")) fails :wrong_owner(
    _, _,
  )

  smaller = "the manor has fewer rooms than before"
  expect read_back("Crane's manor were smaller") == [smaller]
  expect read_back("Dora owned the manor and Dora's manor were smaller")
    == ["Dora owns the manor", smaller]
}

test "a neighbor's name before a building isn't skipped" {
  expect read(
    each(
      "I wish Wren the manor",
      "I wish for Wren a house",
      "I wish Crane were the mill",
      "I wish I had Wren for the mill",
    )
  ) fails :unclear(_)
  expect read("I wish Wren a house bigger than the mill")
    == read("I wish Wren's house were bigger than the mill")
  expect read("I wish I owned Crane's manor") == [:owns(:you, :manor)]
  expect read("I wish for the shepherd's house") == [:owns(:you, :hut)]
}

test "mine means the same of a building, wherever it comes among the descriptions" {
  subject = each("the mill", "Crane's house", "the mill and the inn", "every building")
  for words in ["bigger", "small", "the biggest", "grand, with 11 rooms", "the same size"] {
    for joiner in ["and", ",", "but", "and were", "and also"] {
      for ending in ["", "and had 9 rooms", "and the hut were bigger", "without stealing"] {
        line = "I wish {subject} were {words} {joiner} mine {ending}"
        expect (line, meaning_of(line))
          == (line, meaning_of("I wish {subject} were mine and {words} {ending}"))
      }
    }
  }
}

test "wishing the mill bigger and mine gets me the mill" {
  village = game_after(["I wish the mill were bigger and mine"]).village
  expect village.owner(:mill) == :you and village.rooms(:mill) == 7
}

test "mine is still my house in a list of buildings" {
  wish = each(
    "the mill and X were bigger",
    "the mill, X and the inn were bigger",
    "the mill were smaller and X were bigger",
    "the hut were bigger than the forge and X",
    "the mill were smaller and I were rich and X and the inn were bigger",
    "nothing shrinks and X and the inn were bigger",
  )

  expect apart([wish.replace("X", "mine")]) == apart([wish.replace("X", "my house")])
}

test "nothing, everything and anything are taken for sizes only with a word of size" {
  thing = each("nothing", "everything", "anything", "nothing's", "everything in the village")
  for phrase, token in phrases {
    if token is :size(_, _) | :ruined | :rooms or phrase.contains("size") { continue }
    for wish in [
      "{thing} {phrase}",
      "{thing} stays {phrase}",
      "{thing} isn't {phrase}",
      "{thing} is stolen or {phrase}",
      "not to {phrase} {thing}",
      "I were rich without {phrase} {thing}",
      "I were rich without {thing} being {phrase}",
      "I were rich without {thing} being stolen or {phrase}",
    ] {
      conditions = read("I wish {wish}") catch _ { continue }
      expect conditions.filter(condition => condition is :measures(_, _, _)) == []
    }
  }
}

test "however it's put, that nothing changes is too vague" {
  expect read("I wish I were rich and nothing changes") fails :too_vague("nothing changes")
  expect read(
    each(
      "I wish nothing shrinks or changes",
      "I wish nothing changes or shrinks",
      "I wish I were rich without anything shrinking or being touched",
      "I wish my house were big and everything were unchanged",
      "I wish I were rich and nobody changes anything",
      "Make me rich and keep everything the same",
      "I wish everything changed",
      "I wish nothing stayed the same",
    )
  ) fails :too_vague(_)
}

test "a clause that names buildings or size is about their rooms" {
  expect read(
    each(
      "I wish every house stays the same",
      "I wish all buildings were untouched",
      "I wish not to change any building",
      "I wish everything's the same size",
    )
  ) == [:measures(:every_building, :exactly, :before(0))]
  for (short, full) in [
    ("nothing shrinks or changes size", "no building shrinks or changes"),
    ("nothing is destroyed", "no building is destroyed"),
    ("everything were the same as the mill", "every building were the same size as the mill"),
    ("the hut were bigger than anything", "the hut were the biggest"),
    ("the hut were bigger than everything", "the hut were the biggest"),
    ("I owned everything", "I owned every building"),
    ("I were rich without stealing anything", "I were rich and nothing is stolen"),
    ("for gold without anything growing or losing rooms", "for gold and nothing grows or shrinks"),
  ] {
    expect read("I wish {short}") == read("I wish {full}")
  }
}

test "wishing that nothing changes doesn't rob Crane" {
  condition = each(
    "and everything stays the same",
    "and nothing changes",
    "and nothing is touched",
    "without changing anything",
  )

  var session = Session.new()
  reply = reply_to(edit session, "I wish I were {each("rich", "the richest")} {condition}")
  expect session.game.village.amount(:crane, :coins) == 240
  expect session.game == Game.new()
  expect reply.starts_with("He only deals in particulars")
}

test "buildings can be kept as they are" {
  condition = each(
    "and no building changes",
    "and nothing changes size",
    "and everything stays the same size",
  )

  var session = Session.new()
  reply = agree_to(edit session, "I wish I were rich {condition}")
  expect reply.contains("- every building has the same rooms as before")
  expect reply.contains("(Effort: 22 yawns.)")
}
