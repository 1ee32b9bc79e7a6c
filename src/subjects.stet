// Finds whom a clause is about: the subject that it names, or one that it takes from before.
part of grammar

// `things` is "everything", "nothing" or "anything", which may cover more than the buildings.
type Subject = people(Who) | buildings(Places) | things | somebody

fn Subject.is_a_neighbor(self) -> Bool { self is :people(:just(person)) and person != :you }

// How a clause was read. `is_nobody` is for a subject that denies, such as nobody or nothing.
data Reading {
  subjects: List<Subject>,  // there are two in "Bram and Dora were rich"
  is_nobody: Bool = false,
  negation: Reach? = none,
  is_object: Bool = false,  // the Crane of "banish Crane"
  has_infinitive: Bool = false,  // the Wren of "I want Wren to be rich"
  is_cut_off: Bool = false,  // the "nobody" of "nobody leaves but", which nothing can go on about
}

const player = Reading { subjects: [:people(:just(:you))] }

fn subject_of(token: Token) -> Reading? {
  match token {
    :who(who) | :any_of(who) => Reading { subjects: [:people(who)] }
    :none_of(who) => Reading { subjects: [:people(who)], is_nobody: true }
    :somebody => Reading { subjects: [:somebody] }
    :place(place) => Reading { subjects: [:buildings(:one(place))] }
    :all_buildings | :any_building => Reading { subjects: [:buildings(:every_building)] }
    :no_building => Reading { subjects: [:buildings(:every_building)], is_nobody: true }
    :everything | :anything => Reading { subjects: [:things] }
    :nothing => Reading { subjects: [:things], is_nobody: true }
    else => none
  }
}

// The subject that a clause begins with, after any names that were listed with it.
fn leading_subject(clause: Clause, sharers: [Subject]) -> Reading? {
  own = try subject_of(clause.tokens[0])
  Reading { ..own, subjects: sharers + own.subjects.filter(subject => not sharers.has(subject)) }
}

// The subject comes first, or else after a verb that's done to it: "killing anyone" is read as
// "anyone is killed".
fn take_subject(clause: Clause, sharers: [Subject] = []) -> (Reading?, List<Token>) {
  tokens = clause.tokens[..]
  if tokens.size > 1 and leading_subject(clause, sharers) is some(reading) {
    return (
      Reading { ..reading, has_infinitive: vocabulary.has_infinitive(clause.words) },
      tokens[1..],
    )
  }

  if tokens is [:place(_)] { return (none, [:have] + tokens) }  // "I wish for the mill."
  verb_at = if tokens[0] is :negation(_) { 1 } else { 0 }
  if tokens.size == verb_at + 2
      and is_done_to_someone(tokens[verb_at])
      and not clause.words.any(word => vocabulary.takes_no_object(word))
      and subject_of(tokens[verb_at + 1]) is some(reading) {
    return (Reading { ..reading, is_object: true }, tokens[..=verb_at])
  }

  (none, tokens)
}

fn is_done_to_someone(token: Token) -> Bool {
  token is :event(_)
    | :harm
    | :theft
    | :ruined
    | :altered
    | :size(:comparative, _)
    | :adjective(_, :comparative, _)
}

// A clause of a "without" that names nobody keeps the subject of an earlier one, where that makes
// sense. Otherwise "killing" spares everyone, and "borrowing" is about whoever the wish is about.
fn implied_by_without(predicate: [Token], doers: [Subject], topic: Reading) -> Reading {
  if predicate.has(:my) { return player }
  owners = if topic.subjects is [:people(_), ..] { topic.subjects } else { player.subjects }
  subjects: List<Subject> = match (predicate, doers) {
    ([:size(_, _) | :ruined | :altered] | [_, :rooms], [:buildings(_) | :things, ..]) => doers
    ([:size(_, _) | :ruined], _) => [:buildings(:every_building)]
    ([:noun(_)], _) => owners
    (_, [:people(_), ..]) => doers
    ([:event(_) | :harm | :theft, ..], _) => [:people(:everyone)]
    else => owners
  }

  Reading { subjects }
}

// Makes this the topic that the next clause inherits. "Banish Crane and own the mill" doesn't go on
// about Crane, though "a bigger mill with 9 rooms" does go on about the mill.
fn Reading.move_on_to(edit self, take next: Reading) {
  is_victim = next.is_object and next.subjects is [:people(_)]
  if is_victim { @negation = next.negation } else { self = next }
}

// Whether a clause goes back to "I wish", and not to the subject before it, as "for the manor",
// "to be rich" and "100 coins" each do after "Wren loved me and".
fn turns_to_me(before: Clause, clause: Clause, topic: Reading) -> Bool {
  if topic.subjects == player.subjects or clause.joiner is :either { return false }
  if clause.is_asked_for() { return true }
  if vocabulary.begins_with_infinitive(clause.words) { return not topic.has_infinitive }
  is_thing = not clause.has_verb
    and clause.tokens != [:noun(:debt)]
    and clause.tokens is [:noun(_)] | [:number(_), :noun(_)] | [:place(_)] | [:size(_, _), :house]
  is_thing and clause.joiner is :also | :comma and not lists_things(before)
}

// Whether another thing could be added, as it can to "Wren had the mill" or "Wren good health".
fn lists_things(clause: Clause) -> Bool {
  clause.tokens is [:place(_)] or clause.tokens.any(token => {
    token is :have | :gain | :keep | :lose | :noun(_) | :house | :adjective(:health, :plain, :up)
  })
}
