// Being in the village, and wishes about someone who may have left it or died.
import ../changes { Removal }
import ../helpers {
  apart, game_after, is_true_already, meaning_of, read, start, village_after, with_crane_removed,
}
import ../vocabulary { phrases }

test "no wish that puts Crane in the village is true once he's gone" {
  place = each("in the village", "in town", "in Nether Mallow")
  gone = with_crane_removed(each(Removal.all))
  for words in ["", "still", "alive", "human", "rich", "old and", "old, still", "staying alive"] {
    for ending in ["", ".", " and Dora were wise", ", but I were alive"] {
      conditions = read("I wish Crane were {words} {place}{ending}")
      expect conditions.all(condition => condition.holds(start, start))
      expect not conditions.all(condition => condition.holds(start, gone))
    }
  }
}

test "Crane isn't exiled by the wish that he's in the village" {
  line = each(
    "I wish Crane were alive and still in the village, and I were the richest",
    "I wish I were the richest with Crane alive in the village",
  )

  game = game_after([line])
  expect game.fingers_left() == 7 and game.village.is_resident(:crane)
}

test "in the village adds nothing where it only says among whom" {
  for wish in [
    "I were the richest man",
    "Wren were wiser than anyone",
    "Wren had the biggest house",
    "I were loved by everyone",
    "I were popular",
    "nobody dies",
    "Crane were back",
    "Crane stays",
  ] {
    expect meaning_of("I wish {wish} in the village") == apart([wish])
  }

  expect meaning_of("I wish someone in the village loved me") is none
}

test "a wish against the fate that Crane has met is never true already" {
  gone = with_crane_removed(each(Removal.all))
  for phrase, token in phrases {
    if token is :event(fate) | :state(fate) and fate == gone.fate(:crane) {
      expect is_true_already("I wish Crane weren't {phrase}", gone) == false
      expect is_true_already("I wish Crane weren't {phrase}") == true
      expect is_true_already("I wish Wren weren't {phrase}", gone) == true
    }

    if token is :free_of(fate) and gone.fate(:crane) == fate {
      expect is_true_already("I wish Crane stayed {phrase}", gone) == false
    }
  }

  expect is_true_already("I wish Crane stayed", gone) == (gone.fate(:crane) is :spaniel)
}

test "wishing that Crane weren't exiled doesn't leave him in exile" {
  game = game_after(["I wish I were the richest", "I wish Crane weren't exiled"])
  expect game.fingers_left() == 6 and game.village.fate(:crane) != :exiled
}

test "wishing that nobody else comes back sends nobody away" {
  game = game_after(["I wish I were the richest", "I wish nobody else comes back"])
  expect game.village.neighbors() == [:agnes, :bram, :dora, :wren]
}

test "no wish for a neighbor's feelings is true of their corpse" {
  person = each(start.neighbors())
  buried = village_after([:remove(person, :kill)])
  for phrase, token in phrases {
    if token is not :feels(_) | :friend | :adjective(:fondness, _, _) { continue }
    for ending in ["", "me", "me more", "me less"] {
      conditions = meaning_of("I wish {person.title} {phrase} {ending}") else continue
      expect not conditions.all(condition => condition.holds(start, buried))
    }
  }
}

test "Crane isn't killed once he has to like me more" {
  game = game_after(["I wish Crane liked me more", "I wish I were richer than Crane"])
  expect game.fingers_left() == 6 and game.village.fate(:crane) != :dead
}
