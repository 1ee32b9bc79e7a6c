// Reading a number, and what a plain zero means.
import ../helpers { after_typing, apart, game_after, is_refused, is_true_already, meaning_of }
import ../vocabulary { phrases }

test "a number is read whole, or refused" (thousands: u8, units: u8) {
  count = 1000 * (Int(thousands) + 1) + Int(units)
  for mark in ["", ",", " ", ", ", "."] {
    conditions = meaning_of("I want {count.with_commas().replace(",", mark)} coins")
    expect conditions == if mark is "" | "," { apart(["I had {count} coins"]) } else { none }
  }
}

test "100 000 coins aren't 100" { expect is_refused("I wish I had 100 000 coins") }

test "the and of a number is no joiner" {
  opening = each("I want", "I'd like", "I wish for", "I wish I had")
  expect meaning_of("{opening} a hundred") is none
  for word, token in phrases {
    :number(count) = token else continue
    expect meaning_of("{opening} a hundred and {word} coins")
      == apart(["I had {100 + count} coins"])
  }

  expect meaning_of("I want to be a hundred and rich") == apart(["I were 100", "I were rich"])
}

test "a hundred and fifty coins doesn't make me a hundred" {
  village = game_after(["I want a hundred and fifty coins"]).village
  expect village.amount(:you, :age) == 34 and village.amount(:you, :coins) == 150
}

test "a plain zero of something is none, and any other number is at least that many" {
  zero = each("0", "zero")
  for thing, token in phrases {
    if token is not :noun(_) or token is :noun(:age) { continue }
    for subject in ["I", "Bram", "Bram and Dora", "everyone"] {
      for words in ["had X", "gained X", "lost X", "had X more", "had X less"] {
        wish = "{subject} {words} {thing}"
        expect (wish, apart([wish.replace("X", zero)])) == (wish, apart([wish.replace("X", "no")]))
      }

      expect meaning_of("I wish {subject} kept {zero} {thing}")
        == apart(["{subject} had no {thing}"])
      expect meaning_of("I wish {subject} didn't have {zero} {thing}")
        == apart(["{subject} had more than 0 {thing}"])
      expect meaning_of("I wish {subject} had 1 {thing}")
        == apart(["{subject} had at least 1 {thing}"])
      expect is_true_already("I wish {subject} had at least {zero} {thing}") == true
    }
  }

  expect meaning_of("I wish I were {zero} years older") == apart(["I were no older"])
  expect meaning_of("I wish the mill were bigger with {zero} borrowing")
    == apart(["the mill were bigger", "nobody borrows"])
  expect meaning_of("I wish I gained at least {zero} coins") == apart(["I stay as rich as I am"])
}

test "a plain zero rooms is none" {
  subject = each("the mill", "my house", "every building")
  for (words, meant) in [
    ("had 0 rooms", "were destroyed"),
    ("didn't have zero rooms", "weren't destroyed"),
    ("gained 0 rooms", "doesn't grow"),
    ("had 0 more rooms", "doesn't grow"),
    ("lost zero rooms", "doesn't shrink"),
    ("had 0 fewer rooms", "doesn't shrink"),
    ("gained at least 0 rooms", "doesn't shrink"),
    ("had 1 room", "had at least 1 room"),
  ] {
    expect meaning_of("I wish {subject} {words}") == apart(["{subject} {meant}"])
  }
}

test "wishing for zero debt and 500 coins leaves me owing nothing" {
  village = after_typing(["I wish I had zero debt and 500 coins", "yes"]).game.village
  expect village.amount(:you, :debt) == 0 and village.amount(:you, :coins) == 500
}

test "a wish for 0 of something isn't true already" {
  var session = after_typing(["wager 2", "I wish Bram had 0 debt", "yes"])
  expect session.game.village.amount(:bram, :debt) == 0

  session = after_typing(["I wish Crane had 0 coins", "yes"])
  expect session.game.village.amount(:crane, :coins) == 0
}
