import ./helpers { read }

const richest: Condition = :compares(:just(:you), :coins, :above, :rest)

test "the spec's two wishes" {
  expect read("I wish to be its richest resident") == [richest]
  expect read("I wish I owned a house bigger than the mill.")
    == [:measures(:one(:home(:you)), :above, :rival(:named(:mill)))]
}

test "conditions are added by without, and, or but" {
  expect read(
    each(
      "I wish I were the richest without anyone leaving or dying",
      "I wish I were the richest, without banishing or killing anyone",
      "I wish I were the richest without exile, death",
      "I wish I were the richest but nobody leaves or dies",
      "Make me the richest and don't banish anyone or kill anyone",
      "I wish I were the richest, and no one leaves, and no one is killed!",
    )
  ) == [richest, :spared(:everyone, :exiled), :spared(:everyone, :dead)]
}

// Each shorthand on the left means the same as the clauses on the right.
const shorthands: List<(Text, Text)> = [
  ("Crane were poor and ugly", "Crane were poor and Crane were ugly"),
  ("Crane were poor and I wish to be rich", "Crane were poor and I were rich"),
  ("I were not poor, ill or ugly", "I were not poor and I were not ill and I were not ugly"),
  ("I were not poor but wise", "I were not poor and I were wise"),
  ("I were wiser than Agnes and Dora", "I were wiser than Agnes and I were wiser than Dora"),
  ("Agnes, Bram and Wren loved me", "Agnes loved me and Bram loved me and Wren loved me"),
  ("I owned the mill and the inn", "I owned the mill and I owned the inn"),
  ("I were married to Wren and she loved me", "I were married to Wren and Wren loved me"),
  ("I owned the mill and it had 9 rooms", "I owned the mill and the mill had 9 rooms"),
  ("the mill was the biggest building", "the mill was the biggest"),
  ("the village loved me", "everyone loved me"),
  ("Bram was my friend", "Bram liked me"),
  ("I had lots of money without stealing money from Dora", "I were rich without theft"),
  ("to be 25", "I were 25 years old"),
  (
    "I were rich without anyone leaving, getting poorer or debt",
    "I were rich and nobody leaves or gets poorer and I had no debt",
  ),
  ("I were rich without Wren leaving or dying", "I were rich and Wren doesn't leave or die"),
  (
    "I were rich without the mill growing or shrinking or borrowing",
    "I were rich and the mill doesn't grow or shrink and nobody borrows",
  ),
  ("for the mill", "I owned the mill"),
  (
    "Agnes loved me and Bram and Dora were rich",
    "Agnes loved me and Bram were rich and Dora were rich",
  ),
  ("I were rich without stealing, loans", "I were rich without stealing or borrowing"),
  (
    "I were rich without killing Agnes or Bram",
    "I were rich and Agnes doesn't die and Bram doesn't die",
  ),
  ("I were rich without stealing but wise", "I were rich and nothing is stolen and I were wise"),
  (
    "I were wise without debt or losing my looks",
    "I were wise and I had no debt and I keep my looks",
  ),
  ("my house were big without shrinking the mill", "my house were big and the mill doesn't shrink"),
  ("my house were big without borrowing", "my house were big and nobody borrows"),
]

test "a shorthand means what it says in full" {
  for (short, full) in shorthands { expect read("I wish {short}") == read("I wish {full}") }
}

test "of two wishes on one line, neither loses a condition" {
  (first, _) = each(shorthands)
  for (second, _) in shorthands {
    // A pronoun could then mean someone in the first wish, and would be refused.
    if second.contains(" she ") or second.contains(" it ") { continue }
    expect Set.of(read("I wish {first}, and I wish {second}"))
      == Set.of(read("I wish {first}") + read("I wish {second}"))
  }
}

test "a clause that isn't understood spoils the whole wish" {
  expect read("I wish I were rich and the mill loved me") fails :unclear("the mill loved me")
  expect read("I wish I were rich or wise") fails :offers_a_choice
  expect read("I wish nobody dies or I am rich") fails :offers_a_choice
  expect read(
    each(
      "I wish I were rich not",
      "I wish nobody were not rich",
      "I wish I were not not rich",
      "I wish not everyone were rich",
      "I wish anyone were rich",
      "I wish I were the miller",
      "I wish I were rich without nobody dying",
      "I wish everyone owned everything",
      "I wish Agnes",
      "I wish for 100",
      "I wish Agnes were richer than Dora and she loved me",
      "I wish I owned a house bigger than the mill and it had 9 rooms",
    )
  ) fails :unclear(_)
}

test "a word that he doesn't know is never skipped" {
  (wish, _) = shorthands[each(0..shorthands.size)]
  words = wish.words().list()
  for at in 0..=words.size {
    expect read(
      "I wish {words[..at].join(" ")} teapot {words[at..].join(" ")}"
    ) fails :unknown_word(_)
  }
}

test "any run of known words is read or refused" (picks: List<u16>) {
  known = vocabulary.phrases.keys()
  line = picks.map(pick => known[Int(pick) % known.size]).join(" ")
  conditions = read("I wish {line}") catch _ { return }
  expect not conditions.is_empty()
}
