import ./changes { Change }
import ./devil { Method }

fn after(changes: List<Change>) -> Village {
  Method { changes }.outcome(Village.new()) else panic("it's possible")
}

test "life at the start" {
  expect describe(after([]))
    == "You are 34. You have 2 rooms at the cottage. Your purse holds 12 coins. "
      + "Bram is glad to see you. Crane spits when you pass."
}

test "life shows what the wishes cost" {
  life = describe(after([
    :barter(:coins, :you, 100),
    :barter(:looks, :you, 4),
    :remove(:wren, :transform),
    :wed(:wren),
    :seize(:bram, :cottage),
  ]))
  expect life.starts_with(
    "You are 34, puzzled by gates and lovely to look at. You sleep under a hedge"
  )
  expect life.contains("112 coins, and you owe 200: a bailiff")
  expect life.contains("You are married to Wren, who is a spaniel.")
}

test "the devil is beaten only if the player gains and nobody pays" {
  expect epilogue(after([:build([5, 0, 0, 0, 0, 0])]), 31)[1]
    .ends_with("You have beaten the devil.")
  expect epilogue(after([:mortgage(:cottage, 5)]), 18)[1].contains("You paid your own way")
  expect epilogue(after([]), 0)[1].contains("it was restful")

  robbery = epilogue(after([:steal_rooms(:manor, :cottage, 5)]), 12)
  expect robbery[0].ends_with("12 yawns. Crane is the worse for it.")
  expect robbery[1].contains("all on the neighbors")
}
