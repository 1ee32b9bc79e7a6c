// Lists of things that share a verb or a "more", as in "nobody loses money or health" and "less
// money and health".
part of grammar

// A list that the next clause may add a thing to.
data ThingList {
  lead: List<Token>,        // what goes before each thing: a clause as far as its verb, or "more"
  word: Text,               // the verb or the "more", as it was typed
  subjects: List<Subject>,  // there are two in "Bram and Dora lost"
  is_denied: Bool,
  needs_or: Bool,            // as it does after "not" or "without", but not after "no"
  is_subject_implied: Bool,  // as it is in "without losing"
  start: Int,                // how many of the wish's conditions came before the list
}

// The lead and the word of the list that a clause begins, if any. `later` is what follows it.
fn lead_of(clause: Clause, later: [Passage]) -> (List<Token>, Text)? {
  amount_lead(clause) else verb_lead(clause, is_before_or: later.first()?.leads_to_or == true)
}

// "More money" has the same token as "richer", so only the words tell them apart.
fn amount_lead(clause: Clause) -> (List<Token>, Text)? {
  [.., :adjective(_, degree, way)] = clause.tokens else return none
  at = try clause.words.find_last_where(word => phrases.get(word) is some(:amount(_, _)))
  if phrases.get(try clause.words.get(at + 1)) is not some(:noun(_)) { return none }
  ([:amount(degree, way)], clause.words[at])
}

fn verb_lead(clause: Clause, is_before_or: Bool) -> (List<Token>, Text)? {
  at = try clause.tokens.find_last_where(token => token is :lose | :keep | :gain | :theft)
  verb = clause.tokens[at]
  object = without_victim(clause.tokens[at + 1..]).filter(token => token is not :negation(_))

  // These begin a list only before an "or", since "nobody steals anything and 100 coins" isn't one.
  is_loose = verb is :lose | :theft and object is [:rooms | :any_building | :anything]
  if not (names_a_thing(object, clause.words) or (is_loose and is_before_or)) { return none }
  word = clause.words.last_where(
    typed => phrases.get(vocabulary.without_apostrophe_s(typed)) == verb
  ) else panic("each of these verbs begins with a word that means the same")
  (clause.tokens[..=at], word)
}

// A quality, a number of one, a house or a building, whoever it's said to belong to.
fn names_a_thing(tokens: [Token], words: [Text]) -> Bool {
  if begins_with_their_own(tokens, words) { return is_a_thing(tokens[2..], words) }
  is_a_thing(if tokens is [:my | :their, ..] { tokens[1..] } else { tokens }, words)
}

fn begins_with_their_own(tokens: [Token], words: [Text]) -> Bool {
  tokens is [:their, :have, ..] and vocabulary.says_own(words)
}

fn is_a_thing(tokens: [Token], words: [Text]) -> Bool {
  match tokens {
    [:noun(_)] | [:number(_), :noun(_)] | [:bound(_), :number(_), :noun(_)] => true
    [:house] | [:size(:plain, _), :house] | [:place(_)] => true
    // "Age", "good health", "lots of money" and "my wife" share their tokens with descriptions.
    [:adjective(_, _, _)] =>
      vocabulary.is_adjective_a_thing(words) and not vocabulary.says_more_or_less(words)
    [:marry] => has_possessive(words)
    else => false
  }
}

fn has_possessive(words: [Text]) -> Bool {
  words.any(word => phrases.get(word) is some(:my | :their))
}

fn is_bare_quality(clause: Clause) -> Bool {
  is_age = clause.tokens is [_] and vocabulary.says_age(clause.words)
  (clause.tokens is [:noun(_)] or is_age)
    and not clause.words.any(word => vocabulary.is_article(word))
}

// A list ends at a clause that has a subject, a verb, or a "no", "more" or "less" of its own.
fn ThingList.ends_at(self, passage: Passage, before: Passage) -> Bool {
  typed = passage.typed
  if @lead is [:amount(_, _)] and not is_bare_quality(typed) { return true }
  has_subject = if typed.tokens is [:place(_)] {
    begins_next_subject(passage, before)
  } else {
    subject_of(typed.tokens[0]) is not none
  }

  has_subject
    or has_verb_to_end_a_list(typed)
    or typed.joiner is :afresh | :but | :without
    or negation_in(typed.tokens) is not none
    or vocabulary.says_more_or_less(typed.words)
}

// In "I keep my looks and the mill and the inn don't shrink", I'm not asking to keep the mill. An
// "or", a second "my" or a singular verb shows that a building is in the list after all.
fn begins_next_subject(building: Passage, before: Passage) -> Bool {
  building.leads_into_next()
    and not building.leads_to_or
    and not (vocabulary.says_my(before.typed.words) and vocabulary.says_my(building.typed.words))
    and not building.spelled_out.words.any(word => vocabulary.is_singular_verb(word))
}

// In a denial, "or debt" means having none and "or age" means getting no older, whatever the verb.
fn ThingList.needs_no_lead(self, thing: Clause) -> Bool {
  @is_denied and thing.tokens is [:noun(:debt) | :adjective(:age, _, _)]
}

// What a list doesn't take is read as any other clause. So is a building that was spelled out with
// the one before it, and a debt in a "without", which is about whoever the wish is about.
fn ThingList.takes(self, passage: Passage, is_without: Bool) -> Bool {
  typed = passage.typed
  has_the_verb = passage.spelled_out.tokens != typed.tokens and not passage.leads_into_next()
  names_a_thing(typed.tokens, typed.words)
    and not has_the_verb
    and not (is_without and @needs_no_lead(typed))
}

// Makes the list ready for one more thing, and refuses it if the list's denial may not reach it.
fn ThingList.go_on_to(edit self, thing: Passage, doers: [Subject], topic: Reading) {
  if @needs_or and not thing.leads_to_or { fail Confusion.maybe_denied(thing.typed.text()) }

  // "Wren were rich without losing her looks or my health" speaks of two of us.
  if @is_subject_implied and thing.typed.tokens[0] is :my | :their {
    @subjects = implied_by_without(thing.typed.tokens, doers, topic).subjects
  }
}

// What's wished of one more thing. `wished` is the conditions that came before it.
fn ThingList.read(self, thing: Clause, wished: [Condition], village: Village) -> List<Condition> {
  claim if succeeds { none_is_circular(result) }

  var whole = Clause { ..thing, tokens: @lead, words: [@word] + thing.words }
  for token in thing.tokens { whole.add(token) }
  if has_unfitting_pronoun(thing, @subjects) { fail Confusion.unclear(whole.text()) }
  (_, predicate) = take_subject(if @needs_no_lead(thing) { thing } else { whole })
  rest = predicate.filter(token => token is not :negation(_))
  @subjects.flat_map(subject => {
    meaning(subject, @is_denied, rest, wished, village) else fail Confusion.unclear(whole.text())
  })
}
