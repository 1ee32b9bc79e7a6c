import ./grammar
import ./village { Village }

fn heard(wish: Str) -> Text {
  terms(grammar.read_wish("I wish {wish}", Village.new())).join("; ")
}

test heard {
  "I were the richest"                        => "you have more coins than anyone else in the village"
  "I were rich"                               => "you have at least 200 coins"
  "I were 5 years younger"                    => "you are at least 5 years younger than before"
  "nobody were prettier than me"              => "everyone in the village has no more beauty than you"
  "Wren loved me"                             => "Wren loves you (fondness at least 9)"
  "Crane didn't hate me"                      => "Crane doesn't hate you (fondness more than 2)"
  "I were young and had no debt"              => "you are at most 25 years old; you have no debt"
  "I owned a house bigger than the mill"      => "your house has more rooms than the mill"
  "nothing shrinks"                           => "every building has no fewer rooms than before"
  "I were mayor and Crane were a dog"         => "you are mayor; Crane is a spaniel"
  "nobody leaves or dies, and I keep my wits" => "nobody will ever leave the village or die; you will never lose wits"
}
