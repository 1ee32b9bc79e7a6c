// Tells a ban that's for everyone, as in "no killing" and "without making Crane poorer or
// borrowing", from one that names someone, as in "without Crane leaving or borrowing".
part of grammar

// Everyone or every building, if the statement is a ban that doesn't say whom it protects.
fn general_ban(statement: Statement, passage: Passage, is_without: Bool) -> Subject? {
  is_no_or_without = is_without or statement.reading.negation == :own_clause
  if (is_no_or_without and passage.lacks_borrower) or is_zero_borrowing(passage.spelled_out) {
    return :people(:everyone)
  }

  if statement.is_denied { unnamed_victims(passage.spelled_out, statement.reading) } else { none }
}

// "No killing" and "I don't kill" name no victim, and so protect everyone.
fn unnamed_victims(clause: Clause, reading: Reading) -> Subject? {
  is_open = clause.words.any(word => {
    vocabulary.is_deed(word) or (vocabulary.is_gerund(word) and reading.negation == :own_clause)
  })

  doer = clause.tokens[..clause.tokens.size - 1]
  if not is_open or not doer.all(token => token is :negation(_) | :who(:just(:you))) { return none }
  match clause.tokens[doer.size] {
    :event(_) | :harm => :people(:everyone)
    :size(_, _) | :ruined => :buildings(:every_building)
    else => none
  }
}

fn mark_loans_with_no_borrower(edit passages: List<Passage>) {
  var head = 0
  for at in 0..passages.size {
    clause = passages[at].spelled_out
    if heads_a_list(clause) { head = at }
    passages[at].lacks_borrower =
      is_borrowing(clause.tokens) and not names_borrower(passages[head].spelled_out, clause)
  }
}

// A loan, a mortgage and going into debt have the same token as borrowing.
fn is_borrowing(tokens: [Token]) -> Bool {
  tokens.filter(token => token is not :negation(_)) is [:adjective(:debt, :comparative, :up)]
    | [:have | :gain, :adjective(:debt, :comparative, :up)]
    | [:gain, :noun(:debt)]
}

// "Zero loans" names no borrower either, though it's no denial.
fn is_zero_borrowing(clause: Clause) -> Bool {
  clause.tokens[0] == :number(0) and is_borrowing(clause.tokens[1..])
}

// Whether a clause begins a denial or turns to someone else, so that no earlier name counts.
fn heads_a_list(clause: Clause) -> Bool {
  clause.joiner is :without
    or clause.tokens.any(token => token is :negation(_) | :my)
    or take_subject(clause).0 is not none
}

// Whether the clause that heads a loan's list has a subject for it.
fn names_borrower(head: Clause, loan: Clause) -> Bool {
  // "Bram had no debt or loans" does, and "no stealing or loans" doesn't.
  if negation_in(head.tokens[1..]) is not none { return true }
  if head.tokens is not [:who(_) | :any_of(_), _, ..] { return false }

  // "Crane leaving or borrowing" does. He's a victim in "making Crane leave" and "Crane being
  // hurt".
  if loan.words.any(word => vocabulary.is_gerund(word)) {
    words = head.words_from_first_token()
    return words.any(word => vocabulary.is_gerund(word))
      and not words.any(word => vocabulary.is_passive(word))
  }

  // So do "making Crane leave or borrow" and "Crane getting a loan or a mortgage".
  loan.has_verb or is_borrowing(head.tokens[1..]) or head.tokens is [_, :have | :gain, :noun(_)]
}
