const outgrows_mill: Condition = :measures(:one(:home(:you)), :above, :rival(:named(:mill)))

test "he works around an earlier wish" {
  var game = Game.new()
  _ = game.wish([outgrows_mill])
  expect game.wish([:measures(:one(:named(:mill)), :at_least, :number(4))]) is not none
  expect game.village.rooms(:mill) == 4
  expect game.village.rooms(game.village.home(:you) else panic("the player has a house")) > 4
  expect game.fingers_left() == 6
}

test "a wish against an earlier one costs nothing" {
  var game = Game.new()
  _ = game.wish([:spared(:everyone, :dead)])
  before = game
  expect game.wish([:has_fate(:crane, :dead)]) is none
  expect game == before and game.fingers_left() == 7
}

test "there's no ninth wish" {
  var game = Game.new()
  for _ in 0..8 { expect game.wish([outgrows_mill]) is not none }
  expect game.wish([outgrows_mill]) is none
}

test "a ban also guards what was gained after it" {
  var game = Game.new()
  _ = game.wish([:never_goes(:everyone, :coins, :down)])
  _ = game.wish([:compares(:just(:wren), :coins, :at_least, :number(50))])
  expect game.village.amount(:wren, :coins) == 50
  expect game.wish([:compares(:just(:wren), :coins, :at_most, :number(40))]) is none
}
