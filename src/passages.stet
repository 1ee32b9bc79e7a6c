// Settles what the clauses around each clause show about it, before any of them is read.
part of grammar

// A clause in its place in the wish. `spelled_out` differs from `typed` only for a name by itself,
// which gets the words that it shares: the "Bram" of "Bram and Wren were rich" is "Bram were rich".
data Passage {
  typed: Clause,
  spelled_out: Clause,
  leads_to_or: Bool = false,  // it follows an "or", or nothing but commas lead from it to one
  is_listed_before_or: Bool = false,  // and no new sentence or denial comes on the way
  lacks_borrower: Bool = false,  // it speaks of borrowing, and doesn't say who borrows
}

fn passages_of(line: Str) -> List<Passage> {
  var passages = List<Passage>()
  for clause in take with_mine_spelled_out(clauses.read_clauses(line)) {
    passages.push(Passage { typed: clause, spelled_out: clause })
  }

  share_clauses_before(edit passages)
  share_clauses_after(edit passages)
  mark_lists_before_or(edit passages)
  mark_loans_with_no_borrower(edit passages)
  passages
}

// Whether a name by itself was spelled out with the clause after it.
fn Passage.leads_into_next(self) -> Bool {
  @typed.tokens is [name]
    and @spelled_out.tokens is [first, _, ..]
    and first == name
    and not @spelled_out.is_echo
}

// "Mine" is my house, as in "the mill, mine and the inn". But after a description of a building,
// as in "the mill were bigger and mine", it says that the building belongs to me.
fn with_mine_spelled_out(take typed: List<Clause>) -> List<Clause> {
  var is_about_buildings = false
  for at in 1..typed.size {
    if take_subject(typed[at - 1]) is (some(reading), predicate) {
      is_about_buildings = reading.subjects is [:buildings(_) | :things]
        and not reading.is_nobody
        and not is_stealing(predicate)
    }

    if is_about_buildings
        and typed[at - 1].tokens is not [.., :place(_)]
        and typed[at].joiner != :afresh
        and typed[at].tokens.size == 1
        and vocabulary.says_mine(typed[at].words) {
      typed[at].tokens = [:belong, :who(:just(:you))]
    }
  }

  typed
}

// A name by itself shares the clause before it if it can, as in "richer than Agnes and Dora".
fn share_clauses_before(edit passages: List<Passage>) {
  for at in 1..passages.size {
    before = passages[at - 1].spelled_out
    lone = passages[at].typed
    [name] = lone.tokens else continue
    last = before.tokens[before.tokens.size - 1]
    if before.tokens.size == 1 or last == :who(:just(:you)) or not are_alike(last, name) {
      continue
    }

    if lone.joiner is :afresh | :but | :without or lone.has_verb { continue }

    // It borrows the words too, since a gerund among them marks it as part of a "without".
    passages[at].spelled_out = Clause {
      joiner: lone.joiner,
      tokens: before.tokens[..before.tokens.size - 1] + [name],
      words: before.words,
      is_echo: true,
    }
  }
}

// One that's still by itself shares the clause after it, as in "Agnes and Dora love me".
fn share_clauses_after(edit passages: List<Passage>) {
  for at in reverse 1..passages.size {
    lone = passages[at - 1].spelled_out
    after = passages[at].spelled_out
    [name] = lone.tokens else continue
    if after.tokens.size == 1
        or after.joiner is :afresh | :but | :without
        or not are_alike(name, after.tokens[0])
        or not can_lead_into(lone, after) {
      continue
    }

    passages[at - 1].spelled_out = Clause {
      joiner: lone.joiner,
      tokens: [name] + after.tokens[1..],
      words: after.words,
      has_verb: after.has_verb,
    }
  }
}

fn are_alike(first: Token, second: Token) -> Bool {
  match (first, second) {
    (:who(:just(_)), :who(:just(_))) | (:place(_), :place(_)) => true
    else => false
  }
}

// Whether a name by itself can begin the subject of the next clause. It can't in "Wren too, and
// Crane were dead", or in "I want the manor and the mill doesn't shrink".
fn can_lead_into(name: Clause, next: Clause) -> Bool {
  trails_off = phrases.get(name.words[name.words.size - 1]) is some(:filler)
  is_asked_for = name.tokens is [:place(_)] and name.is_asked_for()
  not (trails_off or (is_asked_for and has_finite_verb(next)))
}

// Finds the clauses that commas list before an "or", such as "weak" in "without being old, weak or
// ugly".
fn mark_lists_before_or(edit passages: List<Passage>) {
  var is_before_or = false, is_list_unbroken = false
  for at in reverse 0..passages.size {
    edit passage = passages[at]
    joiner = passage.typed.joiner
    passage.leads_to_or = joiner is :either or (joiner is :comma and is_before_or)
    passage.is_listed_before_or = joiner is :comma
      and is_list_unbroken
      and negation_in(passage.spelled_out.tokens) is none
      and (is_bare_description(passage) or continues_without(passage.spelled_out))

    is_before_or = passage.leads_to_or
    is_list_unbroken = joiner is :either or passage.is_listed_before_or
  }
}
