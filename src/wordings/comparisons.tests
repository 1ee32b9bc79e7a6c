// Comparing someone or something with itself, or with a group.
import ../helpers {
  after_typing, agree_to, apart, is_refused, is_true_already, meaning_of, read_back, reply_to,
  start,
}
import ../village { Building, Person }
import ../vocabulary { phrases }

test "whoever is compared with themselves is compared with what they had before" {
  (person, name, again) = each(
    (Person.you, "I", "I am"),
    (Person.you, "I", "myself"),
    (Person.dora, "Dora", "she is"),
    (Person.bram, "Bram", "the smith was"),
  )

  for phrase, token in phrases {
    :adjective(quality, degree, way) = token else continue
    if degree is :superlative or quality is :fondness { continue }
    words = if degree is :plain { "as {phrase} as {again}" } else { "{phrase} than {again}" }
    var then = start, now = start
    then.set_amount(person, quality, quality.lowest + 5)
    for step in -1..=1 {
      now.set_amount(person, quality, quality.lowest + 5 + step * way.sign())
      is_so = if degree is :plain { step >= 0 } else { step > 0 }
      for verb in ["were", "stayed", "weren't"] {
        holds = apart(["{name} {verb} {words}"]).all(condition => condition.holds(then, now))
        expect (words, holds) == (words, is_so != (verb == "weren't"))
      }
    }
  }
}

test "Dora isn't robbed while she's to stay as rich as she is" {
  var session = after_typing(["I wish I were the richest"])
  reply = agree_to(edit session, "and Dora stays as rich as she is")
  expect session.game.village.amount(:dora, :coins) == 70
  expect reply.contains("- Dora has no fewer coins than before A finger uncurls.")
  expect reply_to(edit session, "I wish Dora were poorer").contains("would break wish 1,")
}

test "to be richer than I am is to be richer" {
  expect read_back("I were richer than I am") == read_back("I were richer")
}

test "a building that's compared with itself is compared with its size before" {
  for name, token in phrases {
    if token is not :place(_) { continue }
    for again in ["it is", name] {
      for (words, meant) in [
        ("were bigger than", "grows"),
        ("had fewer rooms than", "shrinks"),
        ("stayed as big as", "doesn't shrink"),
        ("were as small as", "doesn't grow"),
        ("were no smaller than", "doesn't shrink"),
        ("were the same size as", "doesn't change"),
      ] {
        expect meaning_of("I wish {name} {words} {again}") == apart(["{name} {meant}"])
      }
    }
  }

  expect meaning_of("I wish I had a house bigger than mine") == apart(["my house grows"])
}

test "a mill that's to stay as big as it is isn't shrunk by a later grant" {
  village = after_typing([
    "I wish the mill stayed as big as it is",
    "yes",
    "I wish I owned a house bigger than the mill",
    "yes",
  ]).game.village
  expect village.rooms(:mill) == 6 and village.owner(:inn) == :you
}

test "a neighbor isn't compared with me as one of a group that leaves me out" {
  var village = start
  village.set_amount(:you, :coins, 500)
  for group, token in phrases {
    if token is not :who(:others) | :any_of(:others) { continue }
    if group.ends_with(" else") or group == "others" { continue }  // These leave Crane out.
    expect is_true_already("I wish Crane were richer than {group}", village) != false
    expect is_true_already("I wish I were richer than {group}", village) == true
  }
}

test "Crane needn't be the poorest to stop being richer than everyone" {
  expect is_refused("I wish Crane weren't richer than everyone")
}

// README.md lists this among the limits.
test "as big as the cottage doesn't protect my house while I live there, and as it is does" {
  (rival, effort, cottager, home) = each(
    ("the cottage", 2, Person.you, Building.cottage),
    ("it is", 11, Person.bram, Building.forge),
  )
  var session = after_typing(["I wish my house stays as big as {rival}", "yes"])
  expect agree_to(edit session, "I wish the cottage were smaller")
    .contains("(Effort: {effort} yawns.)")
  village = session.game.village
  expect village.rooms(:cottage) == 1 and village.owner(:cottage) == cottager
  expect village.home(:you) == home
}
