// Tells a description from a sentence. A denial may reach the one, as in "not poor and ugly" or
// "without Bram harmed and Wren killed", while the other ends it.
part of grammar

// Whether a clause was typed with no subject or verb of its own. Only the spelled-out list shows
// whether a name by itself is a subject.
fn is_bare_description(passage: Passage) -> Bool {
  Passage { typed, spelled_out, .. } = passage
  has_subject = spelled_out.tokens is [first, _, ..]
    and first == typed.tokens[0]
    and subject_of(first) is not none
    // "Wren's husband" describes someone else.
    and not vocabulary.names_someones_spouse(typed.text())

  // "For the mill" goes back to "I wish".
  not (has_subject or typed.is_asked_for() or typed.has_verb or has_object(typed))
}

// An object makes a verb of "married Wren" and "to love me", but "married to Wren" and "in love
// with me" are descriptions.
fn has_object(clause: Clause) -> Bool {
  [deed, object, ..] = clause.tokens else return false
  (is_done_to_someone(deed) or deed is :feels(_) | :marry)
    and subject_of(object) is not none
    and not clause.words_from_first_token().any(word => vocabulary.is_linking_preposition(word))
}

// Whether a clause only describes, with or without a name: "Wren killed", "a smaller inn", "ugly".
fn has_no_verb(passage: Passage) -> Bool {
  Passage { typed, spelled_out, .. } = passage
  not (typed.is_asked_for()
    or typed.has_verb
    or spelled_out.has_verb
    or has_contracted_verb(spelled_out)
    or acts_on_someone(spelled_out))
}

// As in "I'm rich" and "Wren's dead", but not "Wren's death" or "Wren's tiny house".
fn has_contracted_verb(clause: Clause) -> Bool {
  words = clause.words
  if words.any(word => vocabulary.is_contracted_verb(word)) { return true }
  at = words.find_last_where(word => vocabulary.may_end_in_is(word)) else return false
  words.get(at + 1) is some(next)
    and not vocabulary.can_be_owned(next)
    and not clause.tokens.has(:house)
}

// As in "Wren loved me" and "murdered Wren", but not "a murdered Wren" or "death for Wren".
fn acts_on_someone(clause: Clause) -> Bool {
  // The "more" of "Wren likes me more" makes no difference.
  [.., deed, object] = clause.tokens.filter(token => token is not :amount(_, _)) else return false
  words = clause.words
  at = words.find_where(word => phrases.get(word) == deed) else return false
  is_adjective = (deed is :adjective(_, _, _) | :size(_, _)
      and vocabulary.is_spelled_as_comparative(words[at]))
    or (words[..at].last() is some(before) and vocabulary.is_article(before))
  (is_done_to_someone(deed) or deed is :feels(_) | :marry)
    and subject_of(object) is not none
    and not is_adjective
    and not (words.get(at + 1) is some(next)
      and (vocabulary.is_linking_preposition(next) or vocabulary.is_for(next)))
}

// Whether these only keep things as they are, as "the mill untouched", "Wren alive" and "Dora as
// rich as she is" do. "Crane in the village" doesn't once he has left it.
fn is_protection(conditions: [Condition], village: Village) -> Bool {
  conditions.all(condition => {
    protects = condition.is_ban()
      or condition is :lacks_fate(_, _) | :has_fate(_, :resident)
      or condition is :compares(_, _, :at_least | :at_most, :before(0))
    protects and condition.holds(village, village)
  })
}
