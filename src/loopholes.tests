import ./helpers { read, start }

fn wish(words: Str) -> Wish { Wish { conditions: read("I wish {words}"), then: start } }

// Adds each hint to the wish in turn, until there are no more.
fn all_hints(words: Str) -> List<Text> {
  var hints = List<Text>()
  loop {
    wished = wish(([Text(words)] + hints).join(" and "))
    method = devil.laziest([], wished) else panic("a hint keeps the wish possible")
    hints.push(hint(method, [], wished) else return hints)
  }
}

test all_hints {
  "I owned a house bigger than the mill" => ["nothing shrinks", "nobody loses their house", "nobody goes into debt"]
  "I were the richest"                   => ["nobody leaves", "nobody turns into a dog", "nothing is stolen", "nobody dies", "nobody gets poorer", "nobody goes into debt", "nobody likes me less"]
  "Crane were dead"                      => []
}

test "he understands every objection" (change: Change) {
  if objection(change) is some(words) { expect not wish(words).conditions.is_empty() }
}

test "a refusal names the earlier wishes that are in the way" {
  earlier = [wish("I owned my cottage"), wish("nobody dies")]
  expect obstacles(earlier, wish("Crane were dead")) == [2]
  expect obstacles(earlier, wish("I were 500 years old")) == []
}

test "the shortlist begins with what he chose" {
  expect shortlist([], wish("I owned a house bigger than the mill"), 3) == [
    "6 yawns: shrink the mill",
    "8 yawns: move rooms from the mill to the cottage",
    "9 yawns: swap your house for the inn",
  ]
}
