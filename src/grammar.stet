// Reads a whole wish: finds each clause's subject, and carries subjects and denials from one
// clause to the next, as in "nobody dies or leaves".
part bans, descriptions, doubts, lists, meanings, passages, subjects

import ./clauses { Clause, Confusion }
import ./predicates { Buildings, People }
import ./village { Building, Person, Village }
import ./vocabulary { Reach, Token, phrases }
import ./wishes { Condition, Places, Who, none_is_circular }

pub fn read_wish(line: Str, village: Village) -> List<Condition> {
  // No condition compares an amount with that very same amount.
  claim if succeeds { none_is_circular(result) }

  var conditions = List<Condition>(), topic = player, is_without = false, was_denied = false
  var doers = List<Subject>()  // the "anyone" of "without anyone leaving or getting poorer"
  var denial_may_go_on = false, was_about_a_neighbor = false
  var sharers = List<Subject>()  // the names that are listed with the next clause's own
  var reaches_next_name = false  // as the "without" does after Bram in "without Bram and Wren dead"
  var list: ThingList? = none
  passages = passages_of(line)
  for at, passage in passages {
    Passage { typed, spelled_out: clause, .. } = passage
    if clause.joiner is :either and not was_denied { fail Confusion.offers_a_choice }
    if list is some(open) and open.ends_at(passage, passages[at - 1]) { list = none }

    // A thing in a list means what it would if it came first.
    is_thing = names_a_thing(typed.tokens, typed.words)
    start = if is_thing and list is some(open) { open.start } else { conditions.size }
    wished = conditions[..start]
    for (person, building) in typed.owners { check_owner(person, building, wished, village) }
    if edit list is some(open) and open.takes(passage, is_without) {
      thing = typed
      if open.needs_or and not passage.leads_to_or { fail Confusion.maybe_denied(thing.text()) }

      // "Wren were rich without losing her looks or my health" speaks of two of us.
      if open.is_subject_implied and thing.tokens[0] is :my | :their {
        open.subjects = implied_by_without(thing.tokens, doers, topic).subjects
      }

      for condition in open.read(thing, wished, village) { conditions.push_unique(condition) }
      continue
    }

    // Only the typed clause has the gerund of "making Crane and Dora poorer".
    if clause.joiner is :without or reaches_next_name {
      is_without = true
    } else if is_without
        and not (continues_without(clause)
          or continues_without(typed)
          or passage.is_listed_before_or) {
      is_without = false
      sharers = []  // A name that was denied is no part of a subject that isn't.
    }

    if clause.joiner is :but and topic.is_nobody {
      topic.is_cut_off = true
    } else if clause.joiner is :afresh
        or (not is_without and turns_to_me(passages[at - 1].spelled_out, clause, topic)) {
      topic = player
    }

    if clause.joiner is :without { doers.clear() }
    if is_without and leading_subject(clause, sharers) is some(leading) { doers = leading.subjects }

    (named, predicate) = take_subject(clause, sharers)
    rest = predicate.filter(token => token is not :negation(_))
    var reading = named else if is_without { implied_by_without(rest, doers, topic) } else { topic }
    subjects = reading.subjects

    if subjects.any(subject => is_too_vague(clause, subject)) {
      fail Confusion.too_vague(clause.text())
    }

    // It's a description that "nobody leaves but Crane" lacks, and not a subject.
    if reading.is_cut_off and rest is not [:who(_)] {
      fail Confusion.needs_a_subject(clause.text())
    }

    // "I am not poor, ill or ugly" denies all three.
    shares_not =
      subject_of(clause.tokens[0]) is none and topic.negation is not none and passage.leads_to_or
    reading.negation = negation_in(predicate)
      else if shares_not and not is_without { topic.negation } else { none }
    denials = [is_without, reading.is_nobody, reading.negation is not none].count(denial => denial)
    is_plain = denials <= 1 and predicate.size - rest.size <= 1 and is_not_in_place(predicate)
    was_denied = denials == 1
    if clause.joiner is :either and not was_denied { fail Confusion.offers_a_choice }

    // "I am not poor and ugly" doesn't say whether I'm to be ugly.
    may_be_denied = denial_may_go_on and clause.joiner is :also | :comma and denials == 0
    if may_be_denied and is_bare_description(passage) { fail Confusion.maybe_denied(typed.text()) }

    // Only a verb or a "but" settles that, so the doubt goes on past "and the mill untouched".
    is_unsettled = is_without or reading.negation == :unsettled
    denial_may_go_on = is_unsettled
      or (denial_may_go_on and clause.joiner is not :afresh | :but and has_no_verb(passage))
    may_only_protect = may_be_denied and denial_may_go_on

    // "Anyone" has no meaning unless it's denied, and "not everyone" doesn't say who.
    is_definite = was_denied or not (clause.tokens[0] is :any_of(_) | :any_building | :anything)

    // "Nobody else" leaves me out, which is wrong after "Wren were rich and".
    is_else = subjects is [:people(:others)] and vocabulary.says_else(clause.words)
    is_doubtful = (is_else and was_about_a_neighbor)
      or has_two_meanings(clause, passages[..at])
      or subjects.any(subject => overreaches(clause, subject, was_denied))
      or (has_unfitting_pronoun(clause, subjects) and not passage.leads_into_next())
    if not is_plain or not is_definite or is_doubtful { fail Confusion.unclear(clause.text()) }

    bans_every_loan = (passage.lacks_borrower and (is_without or reading.negation == :own_clause))
      or is_zero_borrowing(clause)
    victims = if bans_every_loan {
      Subject.people(:everyone)
    } else if was_denied {
      unnamed_victims(clause, reading)
    } else {
      none
    }

    for subject in subjects {
      // A name that led into this clause was read with its own copy of it.
      if sharers.has(subject) and not clause.is_echo { continue }
      meant = meaning(victims else subject, was_denied, rest, conditions, village)
      if may_only_protect and not (meant is some(asked) and is_protection(asked, village)) {
        fail Confusion.maybe_denied(clause.text())
      }

      said = meant else fail Confusion.unclear(clause.text())
      for condition in said { conditions.push_unique(condition) }
      if subject is :people(:just(person)) and person != :you { was_about_a_neighbor = true }
    }

    if not is_without { topic = carried_on(topic, reading) }

    // "Bram and Wren were richer than Dora and Agnes" is three clauses with one subject.
    (leads_on, is_echoed) =
      (passage.leads_into_next(), passages.get(at + 1)?.spelled_out.is_echo == true)
    sharers = if leads_on or is_echoed { subjects } else { [] }
    reaches_next_name = is_without and (leads_on or (is_echoed and reading.is_object))

    if not reaches_next_name and lead_of(clause, passages[at + 1..]) is some((lead, word)) {
      is_subject_implied = is_without and named is none
      list = ThingList {
        lead,
        word,
        subjects,
        is_denied: was_denied,
        needs_or: is_unsettled,
        is_subject_implied,
        start,
      }
    }
  }

  conditions
}

fn negation_in(predicate: [Token]) -> Reach? {
  for token in predicate {
    if token is :negation(reach) { return reach }
  }

  none
}

// "without theft, killing anyone or debt" is one list, and "without theft, and I am getting
// rich" isn't.
fn continues_without(clause: Clause) -> Bool {
  if clause.joiner is :either { return true }
  if clause.joiner is :afresh | :but { return false }
  verb =
    clause.words.first_where(word => vocabulary.is_auxiliary(word) or vocabulary.is_gerund(word))
  if verb is some(word) { return vocabulary.is_gerund(word) }
  clause.tokens
    is [:theft | :harm | :event(_) | :noun(:debt) | :adjective(:debt, :comparative, :up)]
}
