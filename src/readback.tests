import ./helpers { read_back }

fn read_back_as_line(wish: Str) -> Text { read_back(wish).join("; ") }

test read_back_as_line {
  "I were the richest"                        => "you have more coins than anyone else in the village"
  "I were rich"                               => "you have at least 200 coins"
  "I were 5 years younger"                    => "you are at least 5 years younger than before"
  "nobody were prettier than me"              => "everyone in the village has no more beauty than you"
  "Wren loved me"                             => "Wren loves you (fondness at least 9)"
  "Crane didn't hate me"                      => "Crane doesn't hate you (fondness more than 2)"
  "I were young and had no debt"              => "you are at most 25 years old; you have no debt"
  "I owned a house bigger than the mill"      => "your house has more rooms than the mill"
  "nothing shrinks"                           => "every building has no fewer rooms than before"
  "I were mayor and Crane were a dog"         => "you are mayor; Crane is a spaniel"
  "nobody leaves or dies, and I keep my wits" => "nobody will ever leave the village or die; you will never lose wits"
}

// The tables below have each form of clause that he knows. A wrong reading would be granted, and
// every proof would still hold.

// Amounts
test read_back_as_line {
  "I gained 5 coins"                  => "you have at least 5 coins more than before"
  "Crane lost 5 coins"                => "Crane has at least 5 coins less than before"
  "I gained strength"                 => "you have more strength than before"
  "Dora lost her wits"                => "Dora has fewer wits than before"
  "I had more coins"                  => "you have more coins than before"
  "I were 25"                         => "you are exactly 25 years old"
  "I were over 40 years old"          => "you are more than 40 years old"
  "Wren were 30 years old"            => "Wren is exactly 30 years old"
  "Wren were two years older"         => "Wren is at least 2 years older than before"
  "I had exactly 7 strength"          => "you have exactly 7 points of strength"
  "I had at most 3 coins"             => "you have at most 3 coins"
  "I had fewer than 9 coins"          => "you have less than 9 coins"
  "I had more than 100 coins"         => "you have more than 100 coins"
  "I didn't have 100 coins"           => "you have less than 100 coins"
  "I didn't have more than 100 coins" => "you have at most 100 coins"
  "I didn't have at most 5 coins"     => "you have more than 5 coins"
  "I didn't have fewer than 9 coins"  => "you have at least 9 coins"
  "I had health"                      => "you have at least 8 points of health"
  "Crane had no money"                => "Crane has no coins"
  "Crane were poor"                   => "Crane has at most 5 coins"
  "Agnes were old"                    => "Agnes is at least 70 years old"
  "Dora were in debt"                 => "Dora has at least 1 coin of debt"
  "Bram were out of debt"             => "Bram has no debt"
  "Bram were sick"                    => "Bram has at most 2 points of health"
  "I were as old as Crane"            => "you are no younger than Crane"
  "I were as poor as Wren"            => "you have no more coins than Wren"
  "I weren't older than Wren"         => "you are no older than Wren"
  "I were younger than everyone"      => "you are younger than anyone else in the village"
  "I were wiser than anyone else"     => "you have more wits than anyone else in the village"
  "everyone else were weaker than me" => "each neighbor in the village has less strength than you"
  "I were the poorest"                => "you have fewer coins than anyone else in the village"
}

// Feelings
test read_back_as_line {
  "I were loved"           => "somebody loves you"
  "I weren't loved"        => "each neighbor in the village doesn't love you (fondness less than 9)"
  "someone loved me"       => "somebody loves you"
  "I were hated"           => "each neighbor in the village hates you (fondness at most 2)"
  "I were liked by Dora"   => "Dora likes you (fondness at least 7)"
  "I were popular"         => "each neighbor in the village likes you (fondness at least 7)"
  "Bram disliked me"       => "Bram dislikes you (fondness at most 4)"
  "Dora didn't dislike me" => "Dora doesn't dislike you (fondness more than 4)"
  "Bram didn't like me"    => "Bram doesn't like you (fondness less than 7)"
  "Wren didn't love me"    => "Wren doesn't love you (fondness less than 9)"
  "Dora hated me"          => "Dora hates you (fondness at most 2)"
  "Dora liked me more"     => "Dora has more fondness for you than before; Dora is not dead"
  "Dora hated me less"     => "Dora has more fondness for you than before; Dora is not dead"
  "Dora hated me more"     => "Dora has less fondness for you than before; Dora is not dead"
  "Dora kept loving me"    => "Dora loves you (fondness at least 9)"
  "Dora were my friend"    => "Dora likes you (fondness at least 7)"
}

// Fates
test read_back_as_line {
  "Crane got killed"    => "Crane is dead"
  "Crane weren't dead"  => "Crane is not dead"
  "Crane were gone"     => "Crane is gone from the village"
  "Crane weren't gone"  => "Crane is not gone from the village; Crane is not dead"
  "Crane weren't a dog" => "Crane is not a spaniel"
  "Crane were alive"    => "Crane is not dead"
  "Crane were human"    => "Crane is not a spaniel; Crane is not dead"
  "Crane came back"     => "Crane is living in the village, in human shape"
  "Crane stayed human"  => "Crane will never be turned into a spaniel or die"
  "Crane stayed alive"  => "Crane will never die"
}

// Office and marriage
test read_back_as_line {
  "Bram became mayor"          => "Bram is mayor"
  "Crane weren't mayor"        => "Crane is not mayor"
  "I were single"              => "you are not married"
  "I weren't single"           => "you are married"
  "I were married"             => "you are married"
  "I never marry anyone"       => "you are not married"
  "I weren't married to Crane" => "you are not married to Crane"
  "Wren married me"            => "you are married to Wren"
  "Wren didn't marry me"       => "you are not married to Wren"
  "I were Wren's husband"      => "you are married to Wren"
}

// Buildings
test read_back_as_line {
  "Wren had the mill"                      => "Wren owns the mill"
  "I don't lose my cottage"                => "you own the cottage"
  "the mill were mine"                     => "you own the mill"
  "the mill belonged to me"                => "you own the mill"
  "the mill belonged to Wren"              => "Wren owns the mill"
  "Wren had a big house"                   => "Wren's house has at least 10 rooms"
  "nobody had a house bigger than mine"    => "every building has no more rooms than your house"
  "my house had 9 rooms"                   => "your house has at least 9 rooms"
  "my house had exactly 9 rooms"           => "your house has exactly 9 rooms"
  "the mill didn't have 6 rooms"           => "the mill has less than 6 rooms"
  "the mill gained 2 rooms"                => "the mill has at least 2 rooms more than before"
  "the mill lost 2 rooms"                  => "the mill has at least 2 rooms fewer than before"
  "the mill gained rooms"                  => "the mill has more rooms than before"
  "the mill lost rooms"                    => "the mill has fewer rooms than before"
  "the mill were small"                    => "the mill has at most 1 room"
  "the mill weren't big"                   => "the mill has less than 10 rooms"
  "the mill were smaller"                  => "the mill has fewer rooms than before"
  "the mill were the smallest"             => "the mill has fewer rooms than any other building"
  "the mill were as big as the inn"        => "the mill has no fewer rooms than the inn"
  "the mill weren't bigger than my house"  => "the mill has no more rooms than your house"
  "the mill were the same size as the inn" => "the mill has the same rooms as the inn"
  "every house were smaller than mine"     => "every building has fewer rooms than your house"
  "the mill burned down"                   => "the mill has at most 0 rooms"
  "nothing is destroyed"                   => "every building has more than 0 rooms"
  "the mill had 2 more rooms"              => "the mill has at least 2 rooms more than before"
}

test "a form that he only knows the other way round, or of someone else, is refused" {
  expect read_back(
    each(
      "the mill weren't mine",
      "the mill didn't belong to Agnes",
      "everyone had a big house",
      "nobody had a big house",
      "I weren't popular",
      "I were rich no",
      "I had coins not more",
      "everyone were mayor",
      "I loved Wren",
      "I had 5 years",
    )
  ) fails :unclear(_)
}

test "a gain is never taken for a total" {
  (subject, unit) = each(("I", "coins"), ("Bram", "strength"), ("the mill", "rooms"))
  expect read_back("{subject} gained at least 3 {unit}") == read_back("{subject} gained 3 {unit}")
  expect read_back("{subject} got more than 3 {unit}") == read_back("{subject} gained 4 {unit}")
  for words in [
    "gained exactly 3",
    "got at most 3",
    "got fewer than 3",
    "gained no more than 3",
    "didn't gain 3",
    "didn't get at least 3",
    "gained more than a trillion",
  ] {
    expect read_back("{subject} {words} {unit}") fails :unclear(_)
  }
}
