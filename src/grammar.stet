// Reads a whole wish: finds each clause's subject, and carries subjects and denials from one
// clause to the next, as in "nobody dies or leaves".
part borrowing, descriptions, lists

import ./clauses { Clause, Confusion }
import ./predicates { Buildings, People }
import ./village { Building, Person, Village }
import ./vocabulary { Reach, Token, phrases }
import ./wishes { Condition, Places, Who, none_is_circular }

// `things` is "everything", "nothing" or "anything", which may cover more than the buildings.
type Subject = people(Who) | buildings(Places) | things | somebody

// How a clause was read. `is_nobody` is for a subject that denies, such as nobody or nothing.
data Reading {
  subjects: List<Subject>,  // there are two in "Bram and Dora were rich"
  is_nobody: Bool = false,
  negation: Reach? = none,
  is_object: Bool = false,  // the Crane of "banish Crane"
  has_infinitive: Bool = false,  // the Wren of "I want Wren to be rich"
  is_cut_off: Bool = false,  // the "nobody" of "nobody leaves but", which nothing can go on about
}

const player = Reading { subjects: [:people(:just(:you))] }

pub fn read_wish(line: Str, village: Village) -> List<Condition> {
  // No condition compares an amount with that very same amount.
  claim if succeeds { none_is_circular(result) }

  var conditions = List<Condition>(), main = player, is_without = false, was_denied = false
  var doers = List<Subject>()  // the "anyone" of "without anyone leaving or getting poorer"
  var denial_may_go_on = false, was_about_a_neighbor = false
  var sharers = List<Subject>()  // the names that are listed with the next clause's own
  var reaches_next_name = false  // as the "without" does after Bram in "without Bram and Wren dead"
  var list: ThingList? = none
  typed = with_mine_spelled_out(clauses.read_clauses(line))
  all = with_lists_spelled_out(typed)
  is_before_or = listed_before_or(typed, all)
  lacks_borrower = loans_with_no_borrower(all)
  for at, clause in all {
    if clause.joiner is :either and not was_denied { fail Confusion.offers_a_choice }
    if list is some(open) and open.ends_at(typed[at - 1], typed[at], all[at..]) { list = none }

    // A thing in a list means what it would if it came first.
    is_thing = names_a_thing(typed[at].tokens, typed[at].words)
    start = if is_thing and list is some(open) { open.start } else { conditions.size }
    wished = conditions[..start]
    for (person, building) in typed[at].owners { check_owner(person, building, wished, village) }
    if edit list is some(open) and open.takes(typed[at], clause, is_without) {
      thing = typed[at]
      if open.needs_or and not leads_to_or(all[at..]) { fail Confusion.maybe_denied(thing.text()) }

      // "Wren were rich without losing her looks or my health" speaks of two of us.
      if open.is_subject_implied and thing.tokens[0] is :my | :their {
        open.subjects = implied_by_without(thing.tokens, doers, main).subjects
      }

      for condition in open.read(thing, wished, village) { conditions.push_unique(condition) }
      continue
    }

    // Only the typed clause has the gerund of "making Crane and Dora poorer".
    if clause.joiner is :without or reaches_next_name {
      is_without = true
    } else if is_without
        and not (continues_without(clause) or continues_without(typed[at]) or is_before_or[at]) {
      is_without = false
      sharers = []  // A name that was denied is no part of a subject that isn't.
    }

    if clause.joiner is :but and main.is_nobody {
      main.is_cut_off = true
    } else if clause.joiner is :afresh
        or (not is_without and turns_to_me(all[at - 1], clause, main)) {
      main = player
    }

    if clause.joiner is :without { doers.clear() }
    if is_without and leading_subject(clause, sharers) is some(leading) { doers = leading.subjects }

    (named, predicate) = take_subject(clause, sharers)
    rest = predicate.filter(token => token is not :negation(_))
    var reading = named else if is_without { implied_by_without(rest, doers, main) } else { main }
    subjects = reading.subjects

    if subjects.any(subject => is_too_vague(clause, subject)) {
      fail Confusion.too_vague(clause.text())
    }

    // It's a description that "nobody leaves but Crane" lacks, and not a subject.
    if reading.is_cut_off and rest is not [:who(_)] {
      fail Confusion.needs_a_subject(clause.text())
    }

    // "I am not poor, ill or ugly" denies all three.
    shares_not =
      subject_of(clause.tokens[0]) is none and main.negation is not none and leads_to_or(all[at..])
    reading.negation = negation_in(predicate)
      else if shares_not and not is_without { main.negation } else { none }
    denials = [is_without, reading.is_nobody, reading.negation is not none].count(denial => denial)
    is_plain = denials <= 1 and predicate.size - rest.size <= 1 and is_not_in_place(predicate)
    was_denied = denials == 1
    if clause.joiner is :either and not was_denied { fail Confusion.offers_a_choice }

    // "I am not poor and ugly" doesn't say whether I'm to be ugly.
    may_be_denied = denial_may_go_on and clause.joiner is :also | :comma and denials == 0
    if may_be_denied and is_bare_description(typed[at], clause) {
      fail Confusion.maybe_denied(typed[at].text())
    }

    // Only a verb or a "but" settles that, so the doubt goes on past "and the mill untouched".
    is_unsettled = is_without or reading.negation == :unsettled
    denial_may_go_on = is_unsettled
      or (denial_may_go_on
        and clause.joiner is not :afresh | :but
        and has_no_verb(typed[at], clause))
    may_only_protect = may_be_denied and denial_may_go_on

    // "Anyone" has no meaning unless it's denied, and "not everyone" doesn't say who.
    is_definite = was_denied or not (clause.tokens[0] is :any_of(_) | :any_building | :anything)

    // "Nobody else" leaves me out, which is wrong after "Wren were rich and".
    is_else = subjects is [:people(:others)] and vocabulary.says_else(clause.words)
    is_doubtful = (is_else and was_about_a_neighbor)
      or has_two_meanings(clause, all[..at])
      or subjects.any(subject => overreaches(clause, subject, was_denied))
      or (has_unfitting_pronoun(clause, subjects) and not leads_into_next(typed[at], clause))
    if not is_plain or not is_definite or is_doubtful { fail Confusion.unclear(clause.text()) }

    bans_every_loan = (lacks_borrower[at] and (is_without or reading.negation == :own_clause))
      or is_zero_borrowing(clause)
    victims = if bans_every_loan {
      Subject.people(:everyone)
    } else if was_denied {
      unnamed_victims(clause, reading)
    } else {
      none
    }

    for subject in subjects {
      // A name that led into this clause was read with its own copy of it.
      if sharers.has(subject) and not clause.is_echo { continue }
      meant = meaning(victims else subject, was_denied, rest, conditions, village)
      if may_only_protect and not (meant is some(asked) and is_protection(asked, village)) {
        fail Confusion.maybe_denied(clause.text())
      }

      said = meant else fail Confusion.unclear(clause.text())
      for condition in said { conditions.push_unique(condition) }
      if subject is :people(:just(person)) and person != :you { was_about_a_neighbor = true }
    }

    if not is_without { main = carried_on(main, reading) }

    // "Bram and Wren were richer than Dora and Agnes" is three clauses with one subject.
    (leads_on, is_echoed) = (leads_into_next(typed[at], clause), all.get(at + 1)?.is_echo == true)
    sharers = if leads_on or is_echoed { subjects } else { [] }
    reaches_next_name = is_without and (leads_on or (is_echoed and reading.is_object))

    if not reaches_next_name and lead_of(clause, all[at + 1..]) is some((lead, word)) {
      is_subject_implied = is_without and named is none
      list = ThingList {
        lead,
        word,
        subjects,
        is_denied: was_denied,
        needs_or: is_unsettled,
        is_subject_implied,
        start,
      }
    }
  }

  conditions
}

// What the next clause inherits. "Banish Crane and own the mill" doesn't go on about Crane, though
// "a bigger mill with 9 rooms" does go on about the mill.
fn carried_on(take main: Reading, take reading: Reading) -> Reading {
  is_victim = reading.is_object and reading.subjects is [:people(_)]
  if is_victim { Reading { ..main, negation: reading.negation } } else { reading }
}

// Whether a clause goes back to "I wish", and not to the subject before it, as "for the manor",
// "to be rich" and "100 coins" each do after "Wren loved me and".
fn turns_to_me(before: Clause, clause: Clause, main: Reading) -> Bool {
  if main.subjects == player.subjects or clause.joiner is :either { return false }
  if clause.is_asked_for() { return true }
  if vocabulary.begins_with_infinitive(clause.words) { return not main.has_infinitive }
  is_thing = not clause.has_verb
    and clause.tokens != [:noun(:debt)]
    and clause.tokens is [:noun(_)] | [:number(_), :noun(_)] | [:place(_)] | [:size(_, _), :house]
  is_thing and clause.joiner is :also | :comma and not lists_things(before)
}

// Whether another thing could be added, as it can to "Wren had the mill" or "Wren good health".
fn lists_things(clause: Clause) -> Bool {
  clause.tokens is [:place(_)] or clause.tokens.any(token => {
    token is :have | :gain | :keep | :lose | :noun(_) | :house | :adjective(:health, :plain, :up)
  })
}

// Wordings whose tokens say one thing, when the player may well mean another.
fn has_two_meanings(clause: Clause, earlier: [Clause]) -> Bool {
  match clause.tokens {
    // A number by itself is an age in "I wish to be 25", but not in "I wish for 100".
    [:number(_)] => clause.words.any(word => vocabulary.is_for(word))
      or (clause.follows_want and not clause.has_verb)
    // "Doesn't hate me any more" is "no longer" as well as "no more than now".
    [.., :amount(_, _)] => vocabulary.says_any_more(clause.text())
    // "I want Crane's money" isn't a wish that he has some.
    [owner, :noun(_)] | [owner, :number(_), :noun(_)] =>
      subject_of(owner) is not none and clause.words.any(word => vocabulary.has_apostrophe_s(word))
    // "Wren had gold and a dog" isn't a wish that she is one.
    [:state(:spaniel)] if not clause.has_verb =>
      clause.joiner is :but or (earlier.last() is some(before) and lists_things(before))
    else => false
  }
}

// He compares with a group only by comparing with each other resident or building. That's too much
// for "not richer than everyone", and for "Wren were richer than everyone but me".
fn overreaches(clause: Clause, subject: Subject, is_denied: Bool) -> Bool {
  [.., :than | :like, rival] = clause.tokens else return false
  is_all = rival is :who(:everyone | :others) | :all_buildings | :everything
  leaves_me_out = rival is :who(:others) | :any_of(:others)
    and not clause.words.any(word => vocabulary.is_relative_group(word))
  (is_denied and is_all) or (leaves_me_out and subject != :people(:just(:you)))
}

// "Crane lost her money" doesn't say whose money is meant.
fn has_unfitting_pronoun(clause: Clause, subjects: [Subject]) -> Bool {
  subjects is [:people(:just(person))]
    and clause.words.any(word => vocabulary.is_his_or_her(word) and word != person.their)
}

// `wished` is the conditions that came earlier in the line.
fn meaning(
  subject: Subject,
  denied: Bool,
  tokens: [Token],
  wished: [Condition],
  village: Village,
) -> List<Condition>? {
  claim if succeeds { none_is_circular(result else []) }

  said = try conditions_of(subject, denied, tokens, village)
  if subject is :people(:just(person)) and tokens is [.., :their, :place(:named(building))] {
    check_owner(person, building, wished, village)
  }

  if denied and takes_a_building(said, wished, village) { none } else { said }
}

// "I don't lose the mill" is read as owning it, which is right only if it's mine or wished for.
fn takes_a_building(said: [Condition], wished: [Condition], village: Village) -> Bool {
  said is [:owns(person, building)] and not is_theirs(person, building, wished, village)
}

// Refuses "Dora's manor" and "Dora keeps her manor".
fn check_owner(person: Person, building: Building, wished: [Condition], village: Village) {
  if not is_theirs(person, building, wished, village) {
    fail Confusion.wrong_owner(building, village.owner(building))
  }
}

fn is_theirs(person: Person, building: Building, wished: [Condition], village: Village) -> Bool {
  village.owner(building) == person or wished.has(:owns(person, building))
}

// "Nothing changes" says far more than that the buildings keep their size.
fn is_too_vague(clause: Clause, subject: Subject) -> Bool {
  is_about_things =
    subject is :things or clause.tokens.any(token => token is :everything | :nothing | :anything)
  names_a_building = subject is :buildings(_) or clause.tokens.any(token => {
    token is :place(_) | :house | :all_buildings | :no_building | :any_building
  })

  names_size =
    vocabulary.says_size(clause.words) or clause.tokens.any(token => token is :rooms | :size(_, _))
  is_about_things
    and clause.tokens.any(token => token is :altered | :same)
    and not (names_a_building or names_size)
}

fn negation_in(predicate: [Token]) -> Reach? {
  for token in predicate {
    if token is :negation(reach) { return reach }
  }

  none
}

// A "not" has to come before what it denies, as in "isn't rich" or "have no debt".
fn is_not_in_place(predicate: [Token]) -> Bool {
  at = predicate.find_where(token => token is :negation(_)) else return true
  at < predicate.size - 1 and predicate[..at].all(token => token is :have | :gain | :keep | :lose)
}

fn leads_to_or(rest: [Clause]) -> Bool {
  rest.first_where(clause => clause.joiner != :comma)?.joiner == :either
}

// "without theft, killing anyone or debt" is one list, and "without theft, and I am getting
// rich" isn't.
fn continues_without(clause: Clause) -> Bool {
  if clause.joiner is :either { return true }
  if clause.joiner is :afresh | :but { return false }
  verb =
    clause.words.first_where(word => vocabulary.is_auxiliary(word) or vocabulary.is_gerund(word))
  if verb is some(word) { return vocabulary.is_gerund(word) }
  clause.tokens
    is [:theft | :harm | :event(_) | :noun(:debt) | :adjective(:debt, :comparative, :up)]
}

// For each clause, whether commas list it before an "or" with no new sentence or denial on the way,
// as they do "weak" in "without being old, weak or ugly".
fn listed_before_or(typed: [Clause], all: [Clause]) -> List<Bool> {
  var is_listed = List.filled(all.size, false)
  for at in reverse 0..all.size - 1 {
    clause = all[at]
    is_listed[at] = clause.joiner is :comma
      and (all[at + 1].joiner is :either or is_listed[at + 1])
      and negation_in(clause.tokens) is none
      and (is_bare_description(typed[at], clause) or continues_without(clause))
  }

  is_listed
}

// A clause of a "without" that names nobody keeps the subject of an earlier one, where that makes
// sense. Otherwise "killing" spares everyone, and "borrowing" is about whoever the wish is about.
fn implied_by_without(predicate: [Token], doers: [Subject], main: Reading) -> Reading {
  if predicate.has(:my) { return player }
  owners = if main.subjects is [:people(_), ..] { main.subjects } else { player.subjects }
  subjects: List<Subject> = match (predicate, doers) {
    ([:size(_, _) | :ruined | :altered] | [_, :rooms], [:buildings(_) | :things, ..]) => doers
    ([:size(_, _) | :ruined], _) => [:buildings(:every_building)]
    ([:noun(_)], _) => owners
    (_, [:people(_), ..]) => doers
    ([:event(_) | :harm | :theft, ..], _) => [:people(:everyone)]
    else => owners
  }

  Reading { subjects }
}

// "No killing" and "I don't kill" name no victim, and so protect everyone.
fn unnamed_victims(clause: Clause, reading: Reading) -> Subject? {
  is_open = clause.words.any(word => {
    vocabulary.is_deed(word) or (vocabulary.is_gerund(word) and reading.negation == :own_clause)
  })

  doer = clause.tokens[..clause.tokens.size - 1]
  if not is_open or not doer.all(token => token is :negation(_) | :who(:just(:you))) { return none }
  match clause.tokens[doer.size] {
    :event(_) | :harm => :people(:everyone)
    :size(_, _) | :ruined => :buildings(:every_building)
    else => none
  }
}

fn subject_of(token: Token) -> Reading? {
  match token {
    :who(who) | :any_of(who) => Reading { subjects: [:people(who)] }
    :none_of(who) => Reading { subjects: [:people(who)], is_nobody: true }
    :somebody => Reading { subjects: [:somebody] }
    :place(place) => Reading { subjects: [:buildings(:one(place))] }
    :all_buildings | :any_building => Reading { subjects: [:buildings(:every_building)] }
    :no_building => Reading { subjects: [:buildings(:every_building)], is_nobody: true }
    :everything | :anything => Reading { subjects: [:things] }
    :nothing => Reading { subjects: [:things], is_nobody: true }
    else => none
  }
}

// The subject that a clause begins with, after any names that were listed with it.
fn leading_subject(clause: Clause, sharers: [Subject]) -> Reading? {
  own = try subject_of(clause.tokens[0])
  Reading { ..own, subjects: sharers + own.subjects.filter(subject => not sharers.has(subject)) }
}

// The subject comes first, or else after a verb that's done to it: "killing anyone" is read as
// "anyone is killed".
fn take_subject(clause: Clause, sharers: [Subject] = []) -> (Reading?, List<Token>) {
  tokens = clause.tokens[..]
  if tokens.size > 1 and leading_subject(clause, sharers) is some(reading) {
    return (
      Reading { ..reading, has_infinitive: vocabulary.has_infinitive(clause.words) },
      tokens[1..],
    )
  }

  if tokens is [:place(_)] { return (none, [:have] + tokens) }  // "I wish for the mill."
  verb_at = if tokens[0] is :negation(_) { 1 } else { 0 }
  if tokens.size == verb_at + 2
      and is_done_to_someone(tokens[verb_at])
      and not clause.words.any(word => vocabulary.takes_no_object(word))
      and subject_of(tokens[verb_at + 1]) is some(reading) {
    return (Reading { ..reading, is_object: true }, tokens[..=verb_at])
  }

  (none, tokens)
}

fn is_done_to_someone(token: Token) -> Bool {
  token is :event(_)
    | :harm
    | :theft
    | :ruined
    | :altered
    | :size(:comparative, _)
    | :adjective(_, :comparative, _)
}

// He gives up all theft, whatever was to be stolen and from whom.
fn is_stealing(tokens: [Token]) -> Bool {
  without_victim(tokens) is [:gain, :theft]
    | [:theft]
    | [:theft, :any_building | :anything | :noun(_) | :rooms]
}

fn without_victim(tokens: [Token]) -> [Token] {
  if tokens is [.., :from, :who(_) | :any_of(_)] { tokens[..tokens.size - 2] } else { tokens }
}

fn conditions_of(
  subject: Subject,
  denied: Bool,
  tokens: [Token],
  village: Village,
) -> List<Condition>? {
  claim none_is_circular(result else [])

  if denied and is_stealing(tokens) { return [:no_theft] }
  match subject {
    :people(who) => predicates.about_people(People { who, denied }, tokens, village)
    :buildings(places) => predicates.about_buildings(Buildings { places, denied }, tokens, village)
    :things => conditions_of(:buildings(:every_building), denied, tokens, village)
    :somebody => if not denied and tokens is [:feels(:loves), :who(:just(:you))] {
      [:loved]
    } else {
      none
    }
  }
}

// "Mine" is my house, as in "the mill, mine and the inn". But after a description of a building,
// as in "the mill were bigger and mine", it says that the building belongs to me.
fn with_mine_spelled_out(take all: List<Clause>) -> List<Clause> {
  var is_about_buildings = false
  for at in 1..all.size {
    if take_subject(all[at - 1]) is (some(reading), predicate) {
      is_about_buildings = reading.subjects is [:buildings(_) | :things]
        and not reading.is_nobody
        and not is_stealing(predicate)
    }

    if is_about_buildings
        and all[at - 1].tokens is not [.., :place(_)]
        and all[at].joiner != :afresh
        and all[at].tokens.size == 1
        and vocabulary.says_mine(all[at].words) {
      all[at].tokens = [:belong, :who(:just(:you))]
    }
  }

  all
}

fn are_alike(first: Token, second: Token) -> Bool {
  match (first, second) {
    (:who(:just(_)), :who(:just(_))) | (:place(_), :place(_)) => true
    else => false
  }
}

// Whether a name by itself can begin the subject of the next clause. It can't in "Wren too, and
// Crane were dead", or in "I want the manor and the mill doesn't shrink".
fn can_lead_into(name: Clause, next: Clause) -> Bool {
  trails_off = phrases.get(name.words[name.words.size - 1]) is some(:filler)
  is_sentence = not vocabulary.says_to(next.words)
    and next.words.any(word => vocabulary.is_verb(word) or vocabulary.denies_a_verb(word))
  not (trails_off or (name.tokens is [:place(_)] and name.is_asked_for() and is_sentence))
}

// A name by itself shares the clause before it, as in "richer than Agnes and Dora", or else the one
// after it, as in "Agnes and Dora love me".
fn with_lists_spelled_out(take all: List<Clause>) -> List<Clause> {
  for at in 1..all.size {
    [name] = all[at].tokens else continue
    before = all[at - 1]
    last = before.tokens[before.tokens.size - 1]
    if before.tokens.size == 1 or last == :who(:just(:you)) or not are_alike(last, name) {
      continue
    }

    if all[at].joiner is :afresh | :but | :without or all[at].has_verb { continue }

    // It borrows the words too, since a gerund among them marks it as part of a "without".
    all[at] = Clause {
      joiner: all[at].joiner,
      tokens: before.tokens[..before.tokens.size - 1] + [name],
      words: before.words,
      is_echo: true,
    }
  }

  for at in reverse 1..all.size {
    [name] = all[at - 1].tokens else continue
    after = all[at]
    if after.tokens.size == 1
        or after.joiner is :afresh | :but | :without
        or not are_alike(name, after.tokens[0])
        or not can_lead_into(all[at - 1], after) {
      continue
    }

    all[at - 1] = Clause {
      joiner: all[at - 1].joiner,
      tokens: [name] + after.tokens[1..],
      words: after.words,
      has_verb: after.has_verb,
    }
  }

  all
}
