const start = Village.new()

test "a method is told change by change, and its ledger has each difference" {
  method = Method { changes: [:remove(:crane, :exile), :steal(:coins, :dora, :you, 34)] }
  expect account(method, start)
    == "He forges a letter about an inheritance overseas, and Crane is on the road by noon. "
      + "He lifts 34 coins from under Dora's mattress, and drops the lot under yours."
  expect ledger(start, method.outcome(start) else panic("it works")) == [
    "you: coins 12 -> 46",
    "Crane: exiled, fondness 2 -> 0",
    "Dora: coins 70 -> 36, fondness 4 -> 2",
    "mayor: Crane -> nobody",
  ]
}

test "each change is told as the village then stood" {
  method = Method { changes: [:swap_deeds(:you, :mill), :swap_deeds(:you, :inn)] }
  expect account(method, start).ends_with("Now you own the inn, and Dora owns the mill.")
}

test "the ledger is empty only if nothing changed" (change: Change) {
  after = change.applied_to(start) else return
  expect ledger(start, after).is_empty() == (Village { ..after, thefts: 0 } == start)
  expect not account(Method { changes: [change] }, start).is_empty()
}

test "neighbors who meet the same fate share a sentence" {
  method = Method { changes: [:remove(:crane, :transform), :remove(:dora, :transform)] }
  expect account(method, start)
    == "He sneezes in the direction of Crane and Dora, who are spaniels from then on."
}
