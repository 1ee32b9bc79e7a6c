// Reads a whole wish, a clause at a time. A clause that leaves out its subject, its verb or its
// "not" takes it from the clauses before, as in "nobody dies or leaves".
part bans, descriptions, doubts, lists, meanings, passages, subjects, verbs

import ./clauses { Clause, Confusion }
import ./predicates { Buildings, People }
import ./village { Building, Person, Village }
import ./vocabulary { Reach, Token, phrases }
import ./wishes { Condition, Places, Who, none_is_circular }

// All that carries on from one clause to the next.
data Context {
  topic: Reading = player,             // what a clause with no subject goes on about
  sharers: List<Subject> = [],         // the names that are listed with the next clause's own
  was_about_a_neighbor: Bool = false,  // in any clause so far
  list: ThingList? = none,             // one that the next clause may add a thing to
  without: Without = Without {},
  last_was_denied: Bool = false,
  is_denial_open: Bool = false,  // a "not" or a "without" came earlier, and no verb has ended it
}

data Without {
  is_open: Bool = false,
  doers: List<Subject> = [],        // the "anyone" of "without anyone leaving or getting poorer"
  reaches_next_name: Bool = false,  // as it does after Bram in "without Bram and Wren dead"
}

// What a clause says, once its context has filled in what it leaves out.
data Statement {
  reading: Reading,
  has_own_subject: Bool,
  predicate: List<Token>,  // with no "not" in it
  is_denied: Bool,
  is_denial_garbled: Bool,  // as in "nobody isn't rich" and "I were rich not"
  is_unsettled: Bool,       // its denial is one that may go on past an "and"
  may_be_denied: Bool,      // it has no denial, but follows an open one by "and" or a comma
  leaves_denial_open: Bool,
}

pub fn read_wish(line: Str, village: Village) -> List<Condition> {
  // No condition compares an amount with that very same amount.
  claim if succeeds { none_is_circular(result) }

  var conditions = List<Condition>(), context = Context {}
  passages = passages_of(line)
  for at, passage in passages {
    said = context.read_passage(passage, passages[..at], passages[at + 1..], conditions, village)
    for condition in said { conditions.push_unique(condition) }
  }

  conditions
}

// `wished` is the conditions of the earlier passages. A line with several things wrong is refused
// for the first that these steps find, so a player would notice a change in their order.
fn Context.read_passage(
  edit self,
  passage: Passage,
  earlier: [Passage],
  later: [Passage],
  wished: [Condition],
  village: Village,
) -> List<Condition> {
  claim if succeeds { none_is_circular(result) }

  // An "or" needs a denial on both sides. The one after it is checked with the statement.
  typed = passage.typed
  if typed.joiner is :either and not @last_was_denied { fail Confusion.offers_a_choice }
  if @list is some(open) and open.ends_at(passage, earlier[earlier.size - 1]) { @list = none }

  // A thing in a list means what it would if it came first.
  start = if @list is some(open) and names_a_thing(typed.tokens, typed.words) {
    open.start
  } else {
    wished.size
  }

  for (person, building) in typed.owners { check_owner(person, building, wished[..start], village) }
  if edit @list is some(open) and open.takes(passage, @without.is_open) {
    open.go_on_to(passage, @without.doers, @topic)
    return open.read(typed, wished[..start], village)
  }

  @carry_without_to(passage)
  @carry_topic_to(passage, earlier)
  statement = @statement_in(passage)
  @refuse_if_doubtful(statement, passage, earlier)
  said = @conditions_for(statement, passage, wished, village)
  @carry_on_from(statement, passage, later, start)
  said
}

// Begins a "without" at this passage, goes on with one, or ends it.
fn Context.carry_without_to(edit self, passage: Passage) {
  clause = passage.spelled_out
  if clause.joiner is :without {
    @without = Without { is_open: true }
  } else if @without.is_open and not @without.reaches(passage) {
    @without.is_open = false
    @sharers = []  // A name that was denied is no part of a subject that isn't.
  }

  if @without.is_open and leading_subject(clause, @sharers) is some(leading) {
    @without.doers = leading.subjects
  }
}

// Only the typed clause has the gerund of "making Crane and Dora poorer".
fn Without.reaches(self, passage: Passage) -> Bool {
  @reaches_next_name
    or continues_without(passage.spelled_out)
    or continues_without(passage.typed)
    or passage.is_listed_before_or
}

// The topic stays as it was, unless a "but" cuts it off or the wish turns back to me.
fn Context.carry_topic_to(edit self, passage: Passage, earlier: [Passage]) {
  clause = passage.spelled_out
  if clause.joiner is :but and @topic.is_nobody {
    @topic.is_cut_off = true
  } else if clause.joiner is :afresh
      or (not @without.is_open
        and turns_to_me(earlier[earlier.size - 1].spelled_out, clause, @topic)) {
    @topic = player
  }
}

fn Context.statement_in(self, passage: Passage) -> Statement {
  clause = passage.spelled_out
  (named, tokens) = take_subject(clause, @sharers)
  predicate = tokens.filter(token => token is not :negation(_))
  has_own_subject = named is not none
  var reading = named
    else if @without.is_open {
      implied_by_without(predicate, @without.doers, @topic)
    } else {
      @topic
    }

  // "I am not poor, ill or ugly" denies all three.
  shares_not = passage.leads_to_or and not @without.is_open and subject_of(clause.tokens[0]) is none
  reading.negation = negation_in(tokens) else if shares_not { @topic.negation } else { none }
  denials =
    [@without.is_open, reading.is_nobody, reading.negation is not none].count(denial => denial)
  is_denial_garbled = denials > 1 or tokens.size - predicate.size > 1 or not is_not_in_place(tokens)

  // Only a verb or a "but" ends a denial, so it goes on past "and the mill untouched".
  is_unsettled = @without.is_open or reading.negation == :unsettled
  leaves_denial_open = is_unsettled
    or (@is_denial_open
      and clause.joiner is not :afresh | :but
      and not has_verb_to_end_a_denial(passage))

  Statement {
    reading,
    has_own_subject,
    predicate,
    is_denied: denials == 1,
    is_denial_garbled,
    is_unsettled,
    may_be_denied: @is_denial_open and clause.joiner is :also | :comma and denials == 0,
    leaves_denial_open,
  }
}

fn Context.conditions_for(
  self,
  statement: Statement,
  passage: Passage,
  wished: [Condition],
  village: Village,
) -> List<Condition> {
  claim if succeeds { none_is_circular(result) }

  // With no verb to end a denial, "and the mill untouched" is let through, and "and Wren killed"
  // isn't.
  may_only_protect = statement.may_be_denied and statement.leaves_denial_open
  @subjects_bound_by(statement, passage).flat_map(subject => {
    meant = meaning(subject, statement.is_denied, statement.predicate, wished, village)
    if may_only_protect and not (meant is some(asked) and is_protection(asked, village)) {
      fail Confusion.maybe_denied(passage.spelled_out.text())
    }

    meant else fail Confusion.unclear(passage.spelled_out.text())
  })
}

// These are the statement's own subjects, unless it's a ban that's for everyone.
fn Context.subjects_bound_by(self, statement: Statement, passage: Passage) -> List<Subject> {
  // A name that led into this clause was read with its own copy of it.
  is_echo = passage.spelled_out.is_echo
  unread = statement.reading.subjects.filter(subject => is_echo or not @sharers.has(subject))
  if not unread.is_empty() and general_ban(statement, passage, @without.is_open) is some(everyone) {
    return [everyone]
  }

  unread
}

// Notes what the next passage may take from this one. `start` is where a list that it begins would
// start among the wish's conditions.
fn Context.carry_on_from(
  edit self,
  take statement: Statement,
  passage: Passage,
  later: [Passage],
  start: Int,
) {
  reading = take statement.reading
  @last_was_denied = statement.is_denied
  @is_denial_open = statement.leaves_denial_open
  if reading.subjects.any(subject => subject.is_a_neighbor()) { @was_about_a_neighbor = true }

  // "Bram and Wren were richer than Dora and Agnes" is three clauses with one subject.
  leads_on = passage.leads_into_next()
  is_echoed = later.first()?.spelled_out.is_echo == true
  @sharers = if leads_on or is_echoed { reading.subjects } else { [] }
  @without.reaches_next_name = @without.is_open and (leads_on or (is_echoed and reading.is_object))

  if not @without.reaches_next_name and lead_of(passage.spelled_out, later) is some((lead, word)) {
    @list = ThingList {
      lead,
      word,
      subjects: reading.subjects,
      is_denied: statement.is_denied,
      needs_or: statement.is_unsettled,
      is_subject_implied: @without.is_open and not statement.has_own_subject,
      start,
    }
  }

  if not @without.is_open { @topic.move_on_to(reading) }
}

fn negation_in(predicate: [Token]) -> Reach? {
  for token in predicate {
    if token is :negation(reach) { return reach }
  }

  none
}

// "without theft, killing anyone or debt" is one list, and "without theft, and I am getting
// rich" isn't.
fn continues_without(clause: Clause) -> Bool {
  if clause.joiner is :either { return true }
  if clause.joiner is :afresh | :but { return false }
  if first_verb_form(clause) is some(form) { return form is :gerund }
  clause.tokens
    is [:theft | :harm | :event(_) | :noun(:debt) | :adjective(:debt, :comparative, :up)]
}
