import ./helpers { start }

fn ideas_for(condition: Condition) -> List<Change> { for_condition(condition, start, start) }

test "each way to be richer than Crane is as small as it can be" {
  ideas = ideas_for(:compares(:just(:you), :coins, :above, :rival(:crane)))
  expect ideas.has(:conjure(:coins, [229, 0, 0, 0, 0, 0]))
  expect ideas.has(:barter(:coins, :you, 229))
  expect ideas.has(:steal(:coins, :crane, :you, 115))
  expect ideas.has(:spoil(:coins, [0, 0, 0, 229, 0, 0]))
  expect ideas.has(:remove(:crane, :kill))
  expect not ideas.has(:remove(:crane, :exile))
}

test "to make the richest, he can spoil every richer purse at once, or lose the richest rival" {
  ideas = ideas_for(:compares(:just(:you), :coins, :above, :rest))
  expect ideas.has(:spoil(:coins, [0, 34, 0, 229, 59, 0]))
  expect ideas.has(:remove(:crane, :exile))
}

test "a house can outgrow the mill from either end, or be exchanged" {
  ideas = ideas_for(:measures(:one(:home(:you)), :above, :rival(:named(:mill))))
  expect ideas.has(:shrink([0, 5, 0, 0, 0, 0]))
  expect ideas.has(:build([5, 0, 0, 0, 0, 0]))
  expect ideas.has(:steal_rooms(:mill, :cottage, 3))
  expect ideas.has(:swap_deeds(:you, :inn))
  expect not ideas.has(:swap_deeds(:you, :hut))
}

test "if the player is furthest behind, he thinks of losing the next furthest" {
  var village = start
  village.set_amount(:you, :coins, 0)
  everyone_rich = Condition.compares(:everyone, :coins, :at_least, :number(200))
  expect for_condition(everyone_rich, village, village).has(:remove(:wren, :exile))
}
