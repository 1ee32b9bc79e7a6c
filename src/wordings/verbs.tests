// The wordings on which the questions in verbs.stet get different answers.
import ../helpers { apart, meaning_of, read }

test "a word that only may be a verb ends a list, but not a denial" {
  words = each("made 100 coins", "dying")
  expect meaning_of("I wish I lost my debt and {words} and wits")
    == apart(["I lost my debt", words, "I had wits"])
  expect read("I wish I weren't poor and {words}") fails :maybe_denied(words)
}

test "the own of his own doesn't end a list" {
  expect read("I wish Bram lost his debt and his own looks") fails :unclear("lost his own looks")
}

test "a deed after a subject ends a denial, and one that describes its object doesn't" {
  for words in ["Wren loves me", "Wren's rich", "murdered Wren"] {
    expect meaning_of("I wish I weren't poor and {words}") == apart(["I weren't poor", words])
  }

  for words in ["a poorer Dora", "a murdered Wren", "death for Wren"] {
    expect read("I wish I weren't poor and {words}") fails :maybe_denied(words.lower_ascii())
  }
}

test "only a clause that could stand by itself parts from a building that I ask for" {
  expect meaning_of("I want the manor and the mill doesn't change")
    == apart(["I owned the manor", "the mill doesn't change"])
  expect meaning_of("I want the manor and the mill to be bigger")
    == apart(["the manor were bigger", "the mill were bigger"])
}

test "a without goes on over a gerund, unless an auxiliary comes first" {
  expect meaning_of("I wish I were rich without stealing and being old")
    == apart(["I were rich without stealing", "I weren't old"])
  expect meaning_of("I wish I were rich without stealing and I am getting old")
    == apart(["I were rich without stealing", "I were old"])
}
