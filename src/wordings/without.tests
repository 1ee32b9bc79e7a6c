// How far a "without" goes on. Its lists of names and of things are in names.tests and
// things.tests.
import ../helpers { apart, game_after, meaning_of }
import ../vocabulary { phrases }

test "but, while, with and their like end a without" {
  (denial, banned) = each(("stealing", "nothing is stolen"), ("Wren dying", "Wren doesn't die"))
  for joiner, token in phrases {
    if token != :joiner(:but) { continue }
    for next in [
      "staying young",
      "being wise",
      "keeping my looks",
      "borrowing",
      "Bram liking me",
      "nobody leaving",
      "the mill growing",
    ] {
      expect meaning_of("I wish I were rich without {denial} {joiner} {next}")
        == apart(["I were rich", banned, next])
    }
  }
}

test "a whole sentence ends a without, whatever words it has" {
  subject = each("I am", "I'm", "I were getting", "Crane is", "Crane keeps", "the mill was")
  for phrase, token in phrases {
    if token is :joiner(_) or meaning_of("I wish {subject} {phrase}") is none { continue }
    expect meaning_of("I wish I were rich without stealing and {subject} {phrase}")
      == apart(["I were rich without stealing", "{subject} {phrase}"])
  }
}

test "a without goes on over a verb that a gerund governs" {
  next = each("having to be old", "losing my own looks", "anyone being made to get poorer")
  expect meaning_of("I wish I were rich without stealing and {next}")
    == apart(["I were rich without stealing", "I were rich without {next}"])
}

test "wishing to stay young without stealing doesn't bind me to be over 25" {
  village = game_after(["I wish I were rich without stealing while staying young"]).village
  expect village.amount(:you, :age) == 25
}

test "wishing for Bram's liking without stealing doesn't lose it" {
  village = game_after(["I wish I were rich without stealing, with Bram liking me"]).village
  expect village.amount(:you, :coins) == 200 and village.amount(:bram, :fondness) == 7
}

test "commas that lead up to an or carry a without as far as ors would" {
  (opening, last) = each(
    ("I were rich without being old", "ugly"),
    ("I were rich without anyone getting poorer", "dying"),
    ("I were rich without the mill shrinking", "being destroyed"),
  )

  for phrase, token in phrases {
    if token is not :adjective(_, _, _) | :size(_, _) or vocabulary.is_verb(phrase) { continue }
    for (ending, ors) in [("or", "or"), (", nor", "or"), (", borrowing or", "or borrowing or")] {
      line = "I wish {opening}, {phrase} {ending} {last}"
      with_ors = "I wish {opening} or {phrase} {ors} {last}"
      expect (line, meaning_of(line)) == (line, meaning_of(with_ors))
    }
  }

  expect meaning_of("I wish I were rich without being old, weak or ugly")
    == apart(["I were rich", "I weren't old", "I weren't weak", "I weren't ugly"])
}

test "the or of a later denial doesn't carry a without" {
  later = each("nobody dies or leaves", "not weak or ugly", "no debt or loans")
  expect meaning_of("I wish I were rich without stealing, young, {later}") is none
  expect meaning_of("I wish I were rich without stealing, {later}")
    == apart(["I were rich without stealing", later])
}
