// Rules 1 and 7 of NOTES.md, from the player's side. Each test types a wish, and looks at the
// village.
import ./helpers { game_after, is_refused }

test "a hundred and fifty coins doesn't make me a hundred" {
  village = game_after(["I want a hundred and fifty coins"]).village
  expect village.amount(:you, :age) == 34 and village.amount(:you, :coins) == 150
}

test "100 000 coins aren't 100" { expect is_refused("I wish I had 100 000 coins") }

test "Crane needn't be the poorest to stop being richer than everyone" {
  expect is_refused("I wish Crane weren't richer than everyone")
}

test "wishing the mill bigger and mine gets me the mill" {
  village = game_after(["I wish the mill were bigger and mine"]).village
  expect village.owner(:mill) == :you and village.rooms(:mill) == 7
}
