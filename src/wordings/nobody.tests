// What follows a clause about "nobody".
import ../helpers { after_typing, all_or_none, apart, expect_refused, meaning_of, reply_to }
import ../session { Session }
import ../vocabulary { phrases }

// Each ends in a clause whose subject is a denial.
const about_nobody: List<Text> = [
  "I were rich and nobody leaves",
  "no neighbor dies or gets poorer",
  "nobody loses money or health",
  "no one is richer than Crane and Dora",
  "nobody leaves without stealing",
  "nothing shrinks",
  "no building grows",
]

test "what follows a but is never denied by the nobody before it" {
  first = each(about_nobody)
  for phrase, token in phrases {
    if token is :joiner(_) { continue }
    for next in [phrase, "had 9 {phrase}", "banish Agnes and {phrase}"] {
      line = "I wish {first} but {next}"
      if meaning_of(line) is none { continue }
      expect (line, meaning_of(line)) == (line, all_or_none([first, next]))
    }
  }
}

test "after nobody, a but and its like need a subject or a without" {
  first = each(about_nobody)
  for joiner, token in phrases {
    if token != :joiner(:but) { continue }
    for next in ["healthy", "staying young", "100 coins", "not ugly", "bigger", "to be wise"] {
      expect meaning_of("I wish {first}, {joiner} {next}") is none
    }

    for next in [
      "I were healthy", "Wren and Bram wise", "the mill bigger", "nobody ill", "without stealing",
    ] {
      expect meaning_of("I wish {first}, {joiner} {next}") == apart([first, next])
    }
  }
}

test "wishing that nobody leaves, but healthy, makes nobody ill" {
  var session = after_typing(["I wish I were rich", "and nobody leaves"])
  before = session
  expect reply_to(edit session, "but healthy").contains(`"healthy" needs a subject`)
  expect session == before
  expect reply_to(edit session, "But I were healthy").ends_with(
    "- you have at least 200 coins - nobody will ever leave the village - you have at least 8 points of health"
  )
}

test "while and with need a subject after nobody" {
  wish =
    each("rich and nobody leaves while staying healthy", "mayor and nobody leaves, with 100 coins")
  var session = Session.new()
  reply = reply_to(edit session, "I wish I were {wish}")
  expect reply.contains("needs a subject") and reply.ends_with("No finger moves.")
  expect session == Session.new()
}

test "debt isn't wished on me by being listed after somebody else" {
  expect meaning_of("I wish nobody were poor and debt")
    == apart(["nobody were poor", "nobody had debt"])
}

test "he can't make sense of a no or a lone name after nobody" {
  wish = "I were rich and nobody leaves"
  expect_refused(wish, "and no borrowing", `can't make sense of "no borrowing"`)
  expect_refused(wish, "but Crane", `can't make sense of "crane"`)
}
