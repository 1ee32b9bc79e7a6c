// Laws of how English is read. The claims begin where the reading ends, so a wish that's misread is
// granted with every proof intact. Each test crosses a whole kind of wording with what it means.
import ./grammar
import ./village { Village }
import ./wishes { Condition }

const start = Village.new()

// What he takes the line to mean, or none if he refuses it.
fn heard(line: Str, village: Village = start) -> Set<Condition>? {
  conditions = grammar.read_wish(line, village) catch _ { return none }
  Set.of(conditions)
}

// What these mean when each is wished by itself.
fn apart(wishes: [Text]) -> Set<Condition> {
  Set.of(wishes.flat_map(wish => grammar.read_wish("I wish {wish}", start)))
}

test "a building that I ask for is no part of the sentence that follows" {
  opening = each("I wish for", "I want", "I'd like", "I would like")
  joiner = each("and", ",", "but", "while", "so long as")
  for next in [
    "the mill stays the same size",
    "the inn doesn't shrink",
    "the hut never changes",
    "the forge were destroyed",
    "Wren's house had 3 rooms",
  ] {
    expect heard("{opening} the manor {joiner} {next}") == apart(["I owned the manor", next])
  }
}

test "a name that's followed by words of its own is in no list" {
  joiner = each("and", ",", "but")
  for words in ["too", "also", "was", "were too", "did too", "could be"] {
    for next in ["Crane were dead", "Bram hated me", "Dora didn't leave"] {
      expect heard("I wish I were rich and Wren {words} {joiner} {next}") is none
    }
  }

  for words in ["was", "were too", "did too", "could be"] {
    expect heard("I wish I were richer than Agnes {joiner} Wren {words}") is none
  }
}

test "names that are only joined share a clause" {
  both = apart(["the mill were bigger", "the inn were bigger"])
  expect heard(
    each(
      "I wish the mill and the inn were bigger",
      "I wish the mill, and also the inn were bigger",
      "I wish for the mill and the inn to be bigger",
      "I want the mill and the inn made bigger",
      "Make the mill and the inn bigger",
    )
  ) == both
}
