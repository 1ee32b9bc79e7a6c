// Whether a clause has a verb. Many words may or may not be one, as "killed" and "dying" are, and
// what a wrong guess costs depends on who asks. `is_sentence` is the plain answer, and each of the
// others says where it has to differ. wordings/verbs.tests has those wordings.
part of grammar

// "For the mill" counts, since it goes back to "I wish".
fn has_sure_verb(clause: Clause) -> Bool { clause.has_verb or clause.is_asked_for() }

// "Married Wren" and "were ugly" are sentences, and "married to Wren", "dying" and "ugly" aren't.
fn is_sentence(clause: Clause) -> Bool { has_sure_verb(clause) or begins_with_a_deed(clause) }

// A list would say its own verb of a thing, so any word that may be a verb ends it: "I lost my debt
// and made 100 coins" doesn't lose them. But the "own" of "lost his debt and his own looks" isn't
// one.
fn has_verb_to_end_a_list(clause: Clause) -> Bool {
  is_plainly_so = if begins_with_their_own(clause.tokens, clause.words) {
    clause.is_asked_for()
  } else {
    is_sentence(clause)
  }

  is_plainly_so
    or clause.words.any(word => vocabulary.is_gerund(word) or vocabulary.is_making(word))
}

// This clause may have a subject, and so a verb in its middle, as in "I weren't poor and Wren loves
// me" or "and Wren's rich". What ends a denial is granted, so "and a poorer Dora" mustn't.
fn has_verb_to_end_a_denial(passage: Passage) -> Bool {
  clause = passage.spelled_out
  has_sure_verb(passage.typed)
    or clause.has_verb
    or has_contracted_verb(clause)
    or ends_with_a_deed(clause)
}

// Whether a clause could stand by itself. "I want the manor and the mill doesn't change" asks for
// the manor, but "I want the manor and the mill to be bigger" doesn't, though "be" is a verb.
fn has_finite_verb(clause: Clause) -> Bool {
  not vocabulary.says_to(clause.words)
    and clause.words.any(word => vocabulary.is_verb(word) or vocabulary.denies_a_verb(word))
}

type VerbForm = gerund | auxiliary

// A "without" asks which form the verb has, since it goes on over one and not the other. "Without
// stealing and being old" denies being old, and "without stealing and I am getting old" wishes it.
fn first_verb_form(clause: Clause) -> VerbForm? {
  for word in clause.words {
    if vocabulary.is_gerund(word) { return :gerund }
    if vocabulary.is_auxiliary(word) { return :auxiliary }
  }

  none
}

// An object makes a verb of a word that could be a description.
fn is_deed_and_object(deed: Token, object: Token) -> Bool {
  (is_done_to_someone(deed) or deed is :feels(_) | :marry) and subject_of(object) is not none
}

// For a clause with no subject, as "married Wren" and "to love me" are, but not "married to Wren"
// or "in love with me". It takes in "a poorer Dora" too, which is then left to `ends_with_a_deed`.
fn begins_with_a_deed(clause: Clause) -> Bool {
  [deed, object, ..] = clause.tokens else return false
  is_deed_and_object(deed, object)
    and not clause.words_from_first_token().any(word => vocabulary.is_linking_preposition(word))
}

// For a clause that may have a subject, as in "Wren loved me" and "murdered Wren". This is the last
// check before a denial ends, so it also rules out "a murdered Wren" and "death for Wren".
fn ends_with_a_deed(clause: Clause) -> Bool {
  // The "more" of "Wren likes me more" makes no difference.
  [.., deed, object] = clause.tokens.filter(token => token is not :amount(_, _)) else return false
  if not is_deed_and_object(deed, object) { return false }
  words = clause.words
  at = words.find_where(word => phrases.get(word) == deed) else return false
  is_comparative =
    deed is :adjective(_, _, _) | :size(_, _) and vocabulary.is_spelled_as_comparative(words[at])
  follows_article = words[..at].last() is some(before) and vocabulary.is_article(before)
  has_preposition = words.get(at + 1) is some(next)
    and (vocabulary.is_linking_preposition(next) or vocabulary.is_for(next))
  not (is_comparative or follows_article or has_preposition)
}

// As in "I'm rich" and "Wren's dead", but not "Wren's death" or "Wren's tiny house".
fn has_contracted_verb(clause: Clause) -> Bool {
  words = clause.words
  if words.any(word => vocabulary.is_contracted_verb(word)) { return true }
  at = words.find_last_where(word => vocabulary.may_end_in_is(word)) else return false
  words.get(at + 1) is some(next)
    and not vocabulary.can_be_owned(next)
    and not clause.tokens.has(:house)
}
