import ./changes { Change }
import ./helpers { read, village_after }

test "an aim means what its words mean in a wish" {
  aim = each(Aim.all)
  words = aim.words.replace("you are", "I'm").replace("your", "my").replace("s you", "s me")
  expect read("I wish {words}") == [condition(aim)]
}

test "no aim is met at the start" { expect not each(Aim.all).is_met(Village.new()) }

fn facts_after(aim: Aim, change: Change) -> Text {
  village = village_after([change])
  expect not aim.is_met(village)
  aim.facts(village)
}

test facts_after {
  :richest, :remove(:crane, :exile)           => "your 12 coins against Dora's 70"
  :richest, :barter(:coins, :you, 228)        => "your 240 coins against Crane's 240"
  :richest, :barter(:coins, :wren, 997)       => "your 12 coins against Wren's 1,000"
  :strongest, :remove(:bram, :transform)      => "your 4 points of strength against Agnes's 6"
  :youngest, :barter(:wits, :wren, 1)         => "your 34 years against Wren's 34"
  :house_over_mill, :seize(:you, :mill)       => "your house is the mill itself, with 6 rooms"
  :house_over_mill, :seize(:bram, :cottage)   => "you have no house, and the mill has 6 rooms"
  :house_over_manor, :seize(:you, :inn)       => "your 7 rooms against the manor's 12"
  :mayor, :depose                             => "nobody is mayor"
  :dora_mayor, :elect(:you)                   => "you are mayor"
  :married_to_wren, :wed(:dora)               => "you are married to Dora"
  :loved_by_wren, :wed(:wren)                 => "her fondness is 4, and needs to be 9"
  :bram_solvent, :barter(:debt, :bram, 10)    => "he owes 20 coins"
  :crane_healthy, :barter(:health, :crane, 2) => "his health is 5, and needs to be 8"
  :wren_housed, :seize(:wren, :cottage)       => "it has 2 rooms"
  :wren_housed, :seize(:you, :hut)            => "she has no house"
  :mill_over_inn, :mortgage(:mill, 1)         => "the mill's 7 rooms against the inn's 7"
}
