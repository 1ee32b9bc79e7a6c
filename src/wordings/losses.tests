// Keeping and losing one thing. Lists of them are in things.tests.
import ../helpers { agree_to, apart, game_after, is_true_already, meaning_of, reply_to, start }
import ../session { Session }
import ../vocabulary { phrases }

test "to keep something is never to have it change" {
  keeper = each("I keep my", "Bram keeps his", "the mill keeps its", "all houses keep their")
  for phrase, _ in phrases {
    conditions = meaning_of("I wish {keeper} {phrase}") else continue
    for condition in conditions {
      if condition is :compares(_, _, _, :before(_)) | :measures(_, _, :before(_)) {
        expect condition.holds(start, start)
      }
    }
  }
}

test "wishing to keep my age doesn't age me" {
  expect game_after(["I wish I were wise and kept my age"]).village.amount(:you, :age) == 34
}

test "a size is kept both ways" {
  expect meaning_of("I wish the mill keeps its size") == apart(["the mill doesn't change"])
  expect meaning_of("I wish all houses kept their size") == apart(["no building changes"])
}

test "a mill that keeps its size doesn't grow later" {
  game = game_after(["I wish the mill keeps its size", "I wish the mill were bigger"])
  expect game.village.rooms(:mill) == 6 and game.fingers_left() == 7
}

test "a wish that something isn't lost, or doesn't befall anyone, is met by doing nothing" {
  for phrase, token in phrases {
    for loser in ["I don't lose", "I don't lose my", "Wren doesn't lose", "nobody loses their"] {
      expect is_true_already("I wish {loser} {phrase}") != false
    }

    if vocabulary.is_verb(phrase) or token is :event(_) {
      for group in ["nobody", "no neighbor"] {
        expect is_true_already("I wish {group} {phrase}") != false
      }
    }
  }

  expect meaning_of("I wish I owned the mill and never lost it") == apart(["I owned the mill"])
}

test "wishing not to lose the mill doesn't take it from Agnes" {
  expect game_after(["I wish I were rich and I don't lose the mill"]).village.owner(:mill) == :agnes
}

// Each kind of subject, with its word for what's its own.
const owners: List<(Text, Text)> = [
  ("I", "my"),
  ("I", "my own"),
  ("Bram", "his"),
  ("Dora", "her"),
  ("Bram and Crane", "their"),
  ("everyone", "their"),
  ("my neighbors", "their"),
]

test "to lose one's own debt or money is to have none, and any other loss is to have less" {
  (owner, own) = each(owners)
  verb = each("lose", "loses", "lost", "were losing")
  for thing, token in phrases {
    :noun(quality) = token else continue
    less = apart(["{owner} had less {thing}"])
    expect meaning_of("I wish {owner} {verb} {thing}") == less
    expect meaning_of("I wish {owner} {verb} {own} {thing}")
      == if quality is :coins | :debt { apart(["{owner} had no {thing}"]) } else { less }
    expect meaning_of("I wish {owner} {verb} {own} 5 {thing}")
      == apart(["{owner} had 5 fewer {thing}"])
  }
}

test "not to lose what's one's own is to keep all of it" {
  (owner, own) = each(owners)
  for thing, token in phrases {
    if token is not :noun(_) { continue }
    for denial in ["{owner} didn't lose", "{owner} never lost", "without {owner} losing"] {
      expect meaning_of("I wish I were wise, {denial} {own} {thing}")
        == apart(["I were wise", "{owner} kept {own} {thing}"])
    }
  }
}

test "a lost debt or fortune is read back as none" {
  var session = Session.new()
  expect reply_to(edit session, "I wish Crane lost his fortune").ends_with(": - Crane has no coins")
  expect reply_to(edit session, "I wish I were rich and Crane doesn't lose his money")
    .ends_with("- Crane will never get poorer")
  expect reply_to(edit session, "I wish Bram lost his debt").ends_with(": - Bram has no debt")
  expect reply_to(edit session, "yes").contains("(Effort: 6 yawns.)")
}

test "Bram owes nothing once he has lost his debt" {
  village = game_after(["I wish Bram lost his debt"]).village
  expect village.amount(:bram, :debt) == 0
  expect village.amount(:you, :debt) == 30
}

test "Crane has nothing once he has lost his fortune" {
  expect game_after(["I wish Crane lost his fortune"]).village.amount(:crane, :coins) == 0
}

// README.md lists this among the limits.
test "Bram keeps his house, even with no rooms left in it" {
  var session = Session.new()
  expect agree_to(
    edit session,
    "I wish the hut were bigger than the forge and Bram keeps his house",
  ).contains("(Effort: 4 yawns.)")
  expect session.game.village.owner(:forge) == :bram and session.game.village.rooms(:forge) == 0
}
