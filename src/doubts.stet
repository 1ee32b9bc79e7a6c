// Wordings that he refuses although he could read them, since the player may mean something else.
part of grammar

fn Context.refuse_if_doubtful(self, statement: Statement, passage: Passage, earlier: [Passage]) {
  clause = passage.spelled_out
  if statement.reading.subjects.any(subject => is_too_vague(clause, subject)) {
    fail Confusion.too_vague(clause.text())
  }

  // It's a description that "nobody leaves but Crane" lacks, and not a subject.
  if statement.reading.is_cut_off and statement.predicate is not [:who(_)] {
    fail Confusion.needs_a_subject(clause.text())
  }

  // "Nobody dies or I am rich" has a denial before its "or", but none after.
  if clause.joiner is :either and not statement.is_denied { fail Confusion.offers_a_choice }

  // "I am not poor and ugly" doesn't say whether I'm to be ugly.
  if statement.may_be_denied and is_bare_description(passage) {
    fail Confusion.maybe_denied(passage.typed.text())
  }

  if @is_unclear(statement, passage, earlier) { fail Confusion.unclear(clause.text()) }
}

fn Context.is_unclear(self, statement: Statement, passage: Passage, earlier: [Passage]) -> Bool {
  clause = passage.spelled_out
  subjects = statement.reading.subjects

  // "Anyone" has no meaning unless it's denied.
  is_indefinite =
    not statement.is_denied and clause.tokens[0] is :any_of(_) | :any_building | :anything

  // "Nobody else" leaves me out, which is wrong after "Wren were rich and".
  says_else = subjects is [:people(:others)] and vocabulary.says_else(clause.words)
  statement.is_denial_garbled
    or is_indefinite
    or (says_else and @was_about_a_neighbor)
    or has_two_meanings(clause, earlier)
    or subjects.any(subject => overreaches(clause, subject, statement.is_denied))
    or (has_unfitting_pronoun(clause, subjects) and not passage.leads_into_next())
}

// "Nothing changes" says far more than that the buildings keep their size.
fn is_too_vague(clause: Clause, subject: Subject) -> Bool {
  is_about_things =
    subject is :things or clause.tokens.any(token => token is :everything | :nothing | :anything)
  names_a_building = subject is :buildings(_) or clause.tokens.any(token => {
    token is :place(_) | :house | :all_buildings | :no_building | :any_building
  })

  names_size =
    vocabulary.says_size(clause.words) or clause.tokens.any(token => token is :rooms | :size(_, _))
  is_about_things
    and clause.tokens.any(token => token is :altered | :same)
    and not (names_a_building or names_size)
}

// Wordings whose tokens say one thing, when the player may well mean another.
fn has_two_meanings(clause: Clause, earlier: [Passage]) -> Bool {
  match clause.tokens {
    // A number by itself is an age in "I wish to be 25", but not in "I wish for 100".
    [:number(_)] => clause.words.any(word => vocabulary.is_for(word))
      or (clause.follows_want and not clause.has_verb)
    // "Doesn't hate me any more" is "no longer" as well as "no more than now".
    [.., :amount(_, _)] => vocabulary.says_any_more(clause.text())
    // "I want Crane's money" isn't a wish that he has some.
    [owner, :noun(_)] | [owner, :number(_), :noun(_)] =>
      subject_of(owner) is not none and clause.words.any(word => vocabulary.has_apostrophe_s(word))
    // "Wren had gold and a dog" isn't a wish that she is one.
    [:state(:spaniel)] if not clause.has_verb =>
      clause.joiner is :but or (earlier.last() is some(before) and lists_things(before.spelled_out))
    else => false
  }
}

// He compares with a group only by comparing with each other resident or building. That's too much
// for "not richer than everyone", and for "Wren were richer than everyone but me".
fn overreaches(clause: Clause, subject: Subject, is_denied: Bool) -> Bool {
  [.., :than | :like, rival] = clause.tokens else return false
  is_all = rival is :who(:everyone | :others) | :all_buildings | :everything
  leaves_me_out = rival is :who(:others) | :any_of(:others)
    and not clause.words.any(word => vocabulary.is_relative_group(word))
  (is_denied and is_all) or (leaves_me_out and subject != :people(:just(:you)))
}

// "Crane lost her money" doesn't say whose money is meant.
fn has_unfitting_pronoun(clause: Clause, subjects: [Subject]) -> Bool {
  subjects is [:people(:just(person))]
    and clause.words.any(word => vocabulary.is_his_or_her(word) and word != person.their)
}

// A "not" has to come before what it denies, as in "isn't rich" or "have no debt".
fn is_not_in_place(predicate: [Token]) -> Bool {
  at = predicate.find_where(token => token is :negation(_)) else return true
  at < predicate.size - 1 and predicate[..at].all(token => token is :have | :gain | :keep | :lose)
}
