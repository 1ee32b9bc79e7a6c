import ./grammar

test "an aim means what its words mean in a wish" {
  aim = each(Aim.all)
  words = aim.words.replace("you are", "I'm").replace("your", "my").replace("s you", "s me")
  expect grammar.read_wish("I wish {words}", Village.new()) == [condition(aim)]
}

test "no aim is met at the start" { expect not each(Aim.all).is_met(Village.new()) }
