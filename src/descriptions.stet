// Tells a description from a sentence. A denial may reach the one, as in "not poor and ugly" or
// "without Bram harmed and Wren killed", while the other ends it.
part of grammar

// Whether a clause was typed with no subject or verb of its own. Only the spelled-out list shows
// whether a name by itself is a subject.
fn is_bare_description(passage: Passage) -> Bool {
  Passage { typed, spelled_out, .. } = passage
  has_subject = spelled_out.tokens is [first, _, ..]
    and first == typed.tokens[0]
    and subject_of(first) is not none
    // "Wren's husband" describes someone else.
    and not vocabulary.names_someones_spouse(typed.text())

  not (has_subject or is_sentence(typed))
}

// Whether these only keep things as they are, as "the mill untouched", "Wren alive" and "Dora as
// rich as she is" do. "Crane in the village" doesn't once he has left it.
fn is_protection(conditions: [Condition], village: Village) -> Bool {
  conditions.all(condition => {
    protects = condition.is_ban()
      or condition is :lacks_fate(_, _) | :has_fate(_, :resident)
      or condition is :compares(_, _, :at_least | :at_most, :before(0))
    protects and condition.holds(village, village)
  })
}
