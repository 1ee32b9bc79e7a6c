// Turns what's said of one subject into conditions, and checks whose the buildings in it are.
part of grammar

// `wished` is the conditions that came earlier in the line.
fn meaning(
  subject: Subject,
  denied: Bool,
  tokens: [Token],
  wished: [Condition],
  village: Village,
) -> List<Condition>? {
  claim if succeeds { none_is_circular(result else []) }

  said = try conditions_of(subject, denied, tokens, village)
  if subject is :people(:just(person)) and tokens is [.., :their, :place(:named(building))] {
    check_owner(person, building, wished, village)
  }

  if denied and takes_a_building(said, wished, village) { none } else { said }
}

fn conditions_of(
  subject: Subject,
  denied: Bool,
  tokens: [Token],
  village: Village,
) -> List<Condition>? {
  claim none_is_circular(result else [])

  if denied and is_stealing(tokens) { return [:no_theft] }
  match subject {
    :people(who) => predicates.about_people(People { who, denied }, tokens, village)
    :buildings(places) => predicates.about_buildings(Buildings { places, denied }, tokens, village)
    :things => conditions_of(:buildings(:every_building), denied, tokens, village)
    :somebody => if not denied and tokens is [:feels(:loves), :who(:just(:you))] {
      [:loved]
    } else {
      none
    }
  }
}

// He gives up all theft, whatever was to be stolen and from whom.
fn is_stealing(tokens: [Token]) -> Bool {
  without_victim(tokens) is [:gain, :theft]
    | [:theft]
    | [:theft, :any_building | :anything | :noun(_) | :rooms]
}

fn without_victim(tokens: [Token]) -> [Token] {
  if tokens is [.., :from, :who(_) | :any_of(_)] { tokens[..tokens.size - 2] } else { tokens }
}

// "I don't lose the mill" is read as owning it, which is right only if it's mine or wished for.
fn takes_a_building(said: [Condition], wished: [Condition], village: Village) -> Bool {
  said is [:owns(person, building)] and not is_theirs(person, building, wished, village)
}

// Refuses "Dora's manor" and "Dora keeps her manor".
fn check_owner(person: Person, building: Building, wished: [Condition], village: Village) {
  if not is_theirs(person, building, wished, village) {
    fail Confusion.wrong_owner(building, village.owner(building))
  }
}

fn is_theirs(person: Person, building: Building, wished: [Condition], village: Village) -> Bool {
  village.owner(building) == person or wished.has(:owns(person, building))
}
