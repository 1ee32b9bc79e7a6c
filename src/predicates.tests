import ./clauses
import ./helpers { start }

const me = People { who: :just(:you), denied: false }
const nobody = People { who: :everyone, denied: true }

fn clause_tokens(words: Str) -> List<Token> { clauses.read_clauses("I wish {words}")[0].tokens }

fn said(people: People, words: Str) -> List<Condition>? {
  about_people(people, clause_tokens(words), start)
}

test said {
  me, "rich"                             => [:compares(:just(:you), :coins, :at_least, :number(200))]
  me, "the most beautiful"               => [:compares(:just(:you), :looks, :above, :rest)]
  me, "ten years younger"                => [:compares(:just(:you), :age, :at_most, :before(-10))]
  me, "as wise as Dora"                  => [:compares(:just(:you), :wits, :at_least, :rival(:dora))]
  me, "keep my looks"                    => [:never_goes(:just(:you), :looks, :down)]
  me, "loved by everyone"                => [:compares(:others, :fondness, :at_least, :number(9))]
  me, "married to Wren"                  => [:married(:wren)]
  me, "owned the squire's house"         => [:owns(:you, :manor)]
  me, "own a house bigger than the mill" => [:measures(:one(:home(:you)), :above, :rival(:named(:mill)))]
  nobody, "gets poorer"                  => [:never_goes(:everyone, :coins, :down)]
  nobody, "is richer than me"            => [:compares(:everyone, :coins, :at_most, :rival(:you))]
  nobody, "hates me"                     => [:compares(:others, :fondness, :above, :number(2))]
  nobody, "dies"                         => [:spared(:everyone, :dead)]
  nobody, "loses their house"            => [:keeps_property(:everyone)]
}

test "words that don't add up say nothing" {
  expect said(
    me,
    each("had her money", "love me", "ten years richer", "had a house", "the mill", "had 25"),
  ) is none
  expect said(nobody, each("is the richest", "has exactly 3 coins", "owns the mill")) is none
}

test "a building can be held to its size" {
  mill = Buildings { places: :one(:named(:mill)), denied: true }
  expect about_buildings(mill, clause_tokens("shrinks"), start)
    == [:measures(mill.places, :at_least, :before(0))]
  expect about_buildings(mill, clause_tokens("is touched"), start)
    == [:measures(mill.places, :exactly, :before(0))]
}

// These are all read back as "at least so much more, or less", whatever their relation.
test "a gain or a loss is of at least that much" {
  mill = Buildings { places: :one(:named(:mill)), denied: false }
  (words, relation, offset) = each(
    ("gained 2", Relation.at_least, 2),
    ("lost 2", Relation.at_most, -2),
    ("had 2 more", Relation.at_least, 2),
    ("had 2 fewer", Relation.at_most, -2),
  )

  expect said(me, "{words} coins") == [:compares(me.who, :coins, relation, :before(offset))]
  expect about_buildings(mill, clause_tokens("{words} rooms"), start)
    == [:measures(mill.places, relation, :before(offset))]
}
