// Settles what the clauses around each clause show about it, before any of them is read.
part of grammar

// "Mine" is my house, as in "the mill, mine and the inn". But after a description of a building,
// as in "the mill were bigger and mine", it says that the building belongs to me.
fn with_mine_spelled_out(take all: List<Clause>) -> List<Clause> {
  var is_about_buildings = false
  for at in 1..all.size {
    if take_subject(all[at - 1]) is (some(reading), predicate) {
      is_about_buildings = reading.subjects is [:buildings(_) | :things]
        and not reading.is_nobody
        and not is_stealing(predicate)
    }

    if is_about_buildings
        and all[at - 1].tokens is not [.., :place(_)]
        and all[at].joiner != :afresh
        and all[at].tokens.size == 1
        and vocabulary.says_mine(all[at].words) {
      all[at].tokens = [:belong, :who(:just(:you))]
    }
  }

  all
}

// A name by itself shares the clause before it, as in "richer than Agnes and Dora", or else the one
// after it, as in "Agnes and Dora love me".
fn with_lists_spelled_out(take all: List<Clause>) -> List<Clause> {
  for at in 1..all.size {
    [name] = all[at].tokens else continue
    before = all[at - 1]
    last = before.tokens[before.tokens.size - 1]
    if before.tokens.size == 1 or last == :who(:just(:you)) or not are_alike(last, name) {
      continue
    }

    if all[at].joiner is :afresh | :but | :without or all[at].has_verb { continue }

    // It borrows the words too, since a gerund among them marks it as part of a "without".
    all[at] = Clause {
      joiner: all[at].joiner,
      tokens: before.tokens[..before.tokens.size - 1] + [name],
      words: before.words,
      is_echo: true,
    }
  }

  for at in reverse 1..all.size {
    [name] = all[at - 1].tokens else continue
    after = all[at]
    if after.tokens.size == 1
        or after.joiner is :afresh | :but | :without
        or not are_alike(name, after.tokens[0])
        or not can_lead_into(all[at - 1], after) {
      continue
    }

    all[at - 1] = Clause {
      joiner: all[at - 1].joiner,
      tokens: [name] + after.tokens[1..],
      words: after.words,
      has_verb: after.has_verb,
    }
  }

  all
}

fn are_alike(first: Token, second: Token) -> Bool {
  match (first, second) {
    (:who(:just(_)), :who(:just(_))) | (:place(_), :place(_)) => true
    else => false
  }
}

// Whether a name by itself can begin the subject of the next clause. It can't in "Wren too, and
// Crane were dead", or in "I want the manor and the mill doesn't shrink".
fn can_lead_into(name: Clause, next: Clause) -> Bool {
  trails_off = phrases.get(name.words[name.words.size - 1]) is some(:filler)
  is_sentence = not vocabulary.says_to(next.words)
    and next.words.any(word => vocabulary.is_verb(word) or vocabulary.denies_a_verb(word))
  not (trails_off or (name.tokens is [:place(_)] and name.is_asked_for() and is_sentence))
}

fn leads_to_or(rest: [Clause]) -> Bool {
  rest.first_where(clause => clause.joiner != :comma)?.joiner == :either
}

// For each clause, whether commas list it before an "or" with no new sentence or denial on the way,
// as they do "weak" in "without being old, weak or ugly".
fn listed_before_or(typed: [Clause], all: [Clause]) -> List<Bool> {
  var is_listed = List.filled(all.size, false)
  for at in reverse 0..all.size - 1 {
    clause = all[at]
    is_listed[at] = clause.joiner is :comma
      and (all[at + 1].joiner is :either or is_listed[at + 1])
      and negation_in(clause.tokens) is none
      and (is_bare_description(typed[at], clause) or continues_without(clause))
  }

  is_listed
}
