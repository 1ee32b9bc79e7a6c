fn tokens(line: Str) -> List<Token> { read_clauses(line).flat_map(clause => clause.tokens) }

test "a line is cut at its joiners" {
  clauses = read_clauses("I wish I were rich, wise, and without debt or theft.")
  expect clauses.map(clause => clause.joiner) == [:afresh, :comma, :without, :either]
  expect clauses.map(clause => clause.text()) == ["i were rich", "wise", "debt", "theft"]
}

test "phrases and possessives are single tokens" {
  expect tokens("I wish to be its least ugly resident") == [:adjective(:looks, :superlative, :up)]
  expect tokens("I wish the squire’s house") == [:place(:home(:crane))]
  expect tokens("I wish no one else") == [:none_of(:others)]
}

test tokens {
  "I wish 1,000"                      => [:number(1000)]
  "I wish a million"                  => [:number(1_000_000)]
  "I wish one trillion"               => [:number(1_000_000_000_000)]
  "I wish twenty-five"                => [:number(25)]
  "I wish two hundred fifty thousand" => [:number(250_000)]
}

test "two numbers in a row are one only where English makes them so" {
  (high, low) =
    (each(0, 10, 19, 20, 25, 90, 100, 105, 120, 900, 1000), each(0, 1, 9, 10, 11, 99, 100))
  is_one = match high {
    20 | 90 | 120 => low <= 9
    100 | 900 => low <= 99
    else => false
  }

  expect tokens("I wish {high} {low}")
    == if is_one { [:number(high + low)] } else { [:number(high), :number(low)] }
}

test "what isn't understood is refused" {
  expect tokens("am I rich?") fails :not_a_wish
  expect tokens("xyzzy") fails :not_a_wish
  expect tokens("I wish") fails :unfinished
  expect tokens("I wish I were rich without") fails :unfinished
  expect tokens("I wish I were rich without and stealing") fails :unfinished
  expect tokens("I wish I were a teapot") fails :unknown_word("teapot")
  expect tokens("I wish for 1.5 million coins") fails :unknown_word("1.5")
  expect tokens("I wish for -3 coins") fails :unknown_word("-3")
  expect tokens("I wish nobody were worse off") fails :too_vague("worse off")
  expect tokens("I wish for 99999999999999999999 coins") fails :too_large
  expect tokens("I wish for 1,000,000,000,001 coins") fails :too_large
  expect tokens("I wish for 1,5 coins") fails :unknown_word("1,5")
  expect tokens("I wish for two trillion coins") fails :too_large
}
