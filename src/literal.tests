// Rules 1 and 7 of NOTES.md, from the player's side. Each test types a wish, and looks at the
// village.
import ./helpers { game_after, is_refused }

test "Crane isn't exiled by the wish that he's in the village" {
  line = each(
    "I wish Crane were alive and still in the village, and I were the richest",
    "I wish I were the richest with Crane alive in the village",
  )

  game = game_after([line])
  expect game.fingers_left() == 7 and game.village.is_resident(:crane)
}

test "wishing for no killing doesn't get Crane killed" {
  game = game_after(["I wish I were richer than Crane {each("with no killing", "but don't kill")}"])
  expect game.fingers_left() == 7 and game.village.fate(:crane) != :dead
}

test "the mill is a building" {
  game = game_after(["I wish I owned a house bigger than the mill without shrinking a building"])
  expect game.village.rooms(:mill) == 6
}

test "wishing to keep my age doesn't age me" {
  expect game_after(["I wish I were wise and kept my age"]).village.amount(:you, :age) == 34
}

test "a mill that keeps its size doesn't grow later" {
  game = game_after(["I wish the mill keeps its size", "I wish the mill were bigger"])
  expect game.village.rooms(:mill) == 6 and game.fingers_left() == 7
}

test "wishing that nobody else comes back sends nobody away" {
  game = game_after(["I wish I were the richest", "I wish nobody else comes back"])
  expect game.village.neighbors() == [:agnes, :bram, :dora, :wren]
}

test "wishing not to lose the mill doesn't take it from Agnes" {
  expect game_after(["I wish I were rich and I don't lose the mill"]).village.owner(:mill) == :agnes
}

test "wishing that Crane weren't exiled doesn't leave him in exile" {
  game = game_after(["I wish I were the richest", "I wish Crane weren't exiled"])
  expect game.fingers_left() == 6 and game.village.fate(:crane) != :exiled
}

test "Crane isn't killed once he has to like me more" {
  game = game_after(["I wish Crane liked me more", "I wish I were richer than Crane"])
  expect game.fingers_left() == 6 and game.village.fate(:crane) != :dead
}

test "a hundred and fifty coins doesn't make me a hundred" {
  village = game_after(["I want a hundred and fifty coins"]).village
  expect village.amount(:you, :age) == 34 and village.amount(:you, :coins) == 150
}

test "100 000 coins aren't 100" { expect is_refused("I wish I had 100 000 coins") }

test "Crane needn't be the poorest to stop being richer than everyone" {
  expect is_refused("I wish Crane weren't richer than everyone")
}

test "Bram owes nothing once he has lost his debt" {
  village = game_after(["I wish Bram lost his debt"]).village
  expect village.amount(:bram, :debt) == 0
  expect village.amount(:you, :debt) == 30
}

test "Crane has nothing once he has lost his fortune" {
  expect game_after(["I wish Crane lost his fortune"]).village.amount(:crane, :coins) == 0
}

test "wishing the mill bigger and mine gets me the mill" {
  village = game_after(["I wish the mill were bigger and mine"]).village
  expect village.owner(:mill) == :you and village.rooms(:mill) == 7
}
