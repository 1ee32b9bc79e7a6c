// Whom a ban on borrowing protects.
import ../helpers { after_typing, agree_to, apart, meaning_of, read_back }
import ../village { Person }

const loans: List<Text> = [
  "borrowing",
  "a loan",
  "loans",
  "a mortgage",
  "new debts",
  "more debt",
  "going into debt",
  "getting into debt",
  "getting any debt",
  "having a mortgage",
  "having to borrow",
]

test "a ban on borrowing that names no borrower protects everyone" {
  wish = each("I were rich", "Wren were rich", "Bram and Dora were wise", "the mill were bigger")
  for (before, joiner) in [
    ("", "without"),
    ("", "with no"),
    ("", ", no"),
    ("with no stealing", "or"),
    ("and Agnes were wise with no debt", "or"),
    ("and no killing Crane", "or"),
    ("and no shrinking the inn", "nor"),
    ("and no neighbor leaves", "but without"),
    ("and Crane doesn't get poorer", "without"),
    ("without stealing", "and"),
    ("without harming Crane", "or"),
    ("without making Crane poorer", "or"),
    ("without making Crane leave", ","),
    ("without making Crane and Dora poorer", "or"),
    ("without making any neighbor poorer", "or"),
    ("without turning Crane into a dog", "or"),
    ("without Crane's death", "or"),
    ("without Crane being harmed", "or"),
    ("without Crane getting robbed", "or"),
    ("without Crane being made poorer", "or"),
    ("without losing my looks", "or"),
    ("without the inn shrinking", "or"),
    ("without Crane leaving", "and without"),
    ("without Crane leaving or losing my looks", "or"),
    ("without Crane leaving or killing Dora", "or"),
  ] {
    for loan in loans {
      line = "I wish {wish} {before} {joiner} {loan}"
      expect (line, meaning_of(line)) == (line, apart(["{wish} {before}", "nobody borrows"]))
    }
  }
}

test "a ban on borrowing that names a borrower is for them alone" {
  for (before, joiner, borrower) in [
    ("", "without Crane", "Crane"),
    ("", "without Crane and Dora", "Crane and Dora"),
    ("", "without my neighbors", "my neighbors"),
    ("", "without me", "I"),
    ("", "without my", "I"),
    ("", "without her", "Wren"),
    ("", "and never", "Wren"),
    ("without Crane leaving", "or", "Crane"),
    ("without Crane or Dora getting poorer, dying", "or", "Crane and Dora"),
  ] {
    for loan in loans.filter(words => words.contains("ing")) {
      line = "I wish Wren were rich {before} {joiner} {loan}"
      expect (line, meaning_of(line))
        == (line, apart(["Wren were rich {before}", "{borrower} never borrowed"]))
    }
  }

  for words in [
    "without making Crane borrow",
    "without making Crane leave or go into debt",
    "without Crane getting a loan or a mortgage",
    "without Crane having debt or a mortgage",
    "without Crane's loans or mortgage",
    "without a loan for Crane",
    "and Crane had no loans",
    "and Crane had no debt or loans",
    "and Crane were wise and had no mortgage",
  ] {
    bans = apart(["Wren were rich {words}"])
      .keys()
      .filter(condition => condition is :never_goes(_, :debt, _))
    expect (words, bans) == (words, [:never_goes(:just(:crane), :debt, :up)])
  }
}

test "nobody ends up owing more after a without borrowing" {
  lines = each<List<Text>>(
    ["I wish I were rich without making Crane poorer or borrowing"],
    ["wager 2", "I wish Wren's house had 3 rooms without stealing or borrowing"],
    ["I wish the mill were bigger without stealing or a mortgage"],
    [
      "I wish I were rich",
      "and Crane doesn't get poorer",
      "without stealing, borrowing or losing my looks",
    ],
  )

  session = after_typing(lines + ["yes"])
  expect session.game.fingers_left() == 7
  expect Person.all.map(person => session.game.village.amount(person, :debt)) == [0, 0, 30, 0, 0, 0]
}

test "with no credit to build on, Wren swaps houses and the mill is built by hand" {
  var session = after_typing(["wager 2"])
  _ = agree_to(edit session, "I wish Wren's house had 3 rooms without stealing or borrowing")
  expect session.game.village.owner(:forge) == :wren and session.game.village.owner(:hut) == :bram

  session = after_typing(["I wish the mill were bigger without stealing or a mortgage", "yes"])
  expect session.game.village.rooms(:mill) == 7
}

test "a ban on borrowing is read back for everyone, unless it names a borrower" {
  (words, terms) = each<(Text, List<Text>)>(
    (
      "without making Crane poorer or borrowing",
      ["Crane will never get poorer", "nobody will ever owe more"],
    ),
    ("and no borrowing", ["nobody will ever owe more"]),
    ("without Crane borrowing", ["Crane will never owe more"]),
    ("and I don't borrow", ["you will never owe more"]),
    ("without debt", ["you have no debt"]),
  )

  expect read_back("I were rich {words}") == ["you have at least 200 coins"] + terms
}

// README.md lists this among the limits.
test "no stealing and borrowing wishes me more debt, where an or bans it" {
  first: List<Text> = ["you have at least 200 coins", "nothing will ever be stolen"]
  expect read_back("I were rich and no stealing and borrowing")
    == first + ["you have more debt than before"]
  expect read_back("I were rich and no stealing or borrowing")
    == first + ["nobody will ever owe more"]
}
