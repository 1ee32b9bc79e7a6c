import ./grammar
import ./village { Village }

fn heard(wish: Str) -> Text {
  terms(grammar.read_wish("I wish {wish}", Village.new())).join("; ")
}

test heard {
  "I were the richest"                        => "you have more coins than anyone else in the village"
  "I were rich"                               => "you have at least 200 coins"
  "I were 5 years younger"                    => "you have at least 5 years less than before"
  "nobody were prettier than me"              => "everyone in the village has no more beauty than you"
  "Wren loved me"                             => "Wren has at least 9 points of fondness for you"
  "I owned a house bigger than the mill"      => "your house has more rooms than the mill"
  "nothing shrinks"                           => "every building has no fewer rooms than before"
  "I were mayor and Crane were a dog"         => "you are mayor; Crane is a spaniel"
  "nobody leaves or dies, and I keep my wits" => "nobody will ever leave the village or die; you will never lose wits"
}
