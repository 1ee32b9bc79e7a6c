// Says a wish back to the player, as exactly as the devil will hold them to it.
import ./english { counted, does, listed, quantity, whose }
import ./survey
import ./village { Fate, Person, Quality, Way }
import ./wishes { Condition, Place, Places, Relation, Standard, Who }

// Returns a line for each condition. Things that must never happen to the same people share one.
pub fn terms(conditions: [Condition]) -> List<Text> {
  var lines = List<Text>()
  for run in conditions.chunks_by(condition => protected(condition)) {
    if protected(run[0]) is some(who) {
      lines.push("{nobody_ever(who)} {listed(run.map(condition => term(condition)), "or")}")
    } else {
      for condition in run { lines.push(term(condition)) }
    }
  }

  lines
}

fn protected(condition: Condition) -> Who? {
  if condition is :never_goes(who, _, _) | :spared(who, _) | :keeps_property(who) {
    who
  } else {
    none
  }
}

fn nobody_ever(who: Who) -> Text {
  match who {
    :just(person) => "{person.title} will never"
    :everyone => "nobody will ever"
    :others => "no neighbor will ever"
  }
}

// For a condition that protects someone, this is only the part that follows `nobody_ever`.
fn term(condition: Condition) -> Text {
  match condition {
    :compares(who, quality, relation, standard) => comparison(who, quality, relation, standard)
    :never_goes(_, quality, way) => going(quality, way)
    :measures(places, relation, standard) => measurement(places, relation, standard)
    :has_fate(person, fate) => "{does(person, "are", "is")} {state(fate)}"
    :lacks_fate(person, fate) => "{does(person, "are", "is")} not {state(fate)}"
    :spared(_, fate) => meeting(fate)
    :owns(person, building) => "{does(person, "own", "owns")} the {building.name}"
    :keeps_property(_) => "lose a building"
    :married(partner) =>
      "you are married{if partner is some(person) { " to {person.title}" } else { "" }}"
    :unmarried(partner) =>
      "you are not married{if partner is some(person) { " to {person.title}" } else { "" }}"
    :is_mayor(person) => "{does(person, "are", "is")} mayor"
    :not_mayor(person) => "{does(person, "are", "is")} not mayor"
    :loved => "somebody loves you"
    :no_theft => "nothing will ever be stolen"
  }
}

table state(fate: Fate) -> Str {
  :resident => "living in the village, in human shape"
  :exiled   => "gone from the village"
  :spaniel  => "a spaniel"
  :dead     => "dead"
}

table meeting(fate: Fate) -> Str {
  :resident => "come back"
  :exiled   => "leave the village"
  :spaniel  => "be turned into a spaniel"
  :dead     => "die"
}

table going(quality: Quality, way: Way) -> Text {
  :coins    | :down => "get poorer"
  :coins    | :up   => "get richer"
  :debt     | :up   => "owe more"
  :debt     | :down => "owe less"
  :age      | :up   => "be made older"
  :age      | :down => "be made younger"
  :fondness | :up   => "like you more"
  :fondness | :down => "like you less"
  _         | :up   => "gain {quality.name}"
  _         | :down => "lose {quality.name}"
}

table bound(relation: Relation) -> Str {
  :above    => "more than"
  :at_least => "at least"
  :exactly  => "exactly"
  :at_most  => "at most"
  :below    => "less than"
}

// "more coins than", "no fewer rooms than" and so on.
fn compared(relation: Relation, noun: Str) -> Text {
  less = if noun is "coins" | "rooms" | "wits" { "fewer" } else { "less" }
  match relation {
    :above => "more {noun} than"
    :at_least => "no {less} {noun} than"
    :exactly => "the same {noun} as"
    :at_most => "no more {noun} than"
    :below => "{less} {noun} than"
  }
}

fn subject(who: Who, for_you: Str, for_others: Str) -> Text {
  match who {
    :just(person) => does(person, for_you, for_others)
    :everyone => "everyone in the village {for_others}"
    :others => "each neighbor in the village {for_others}"
  }
}

table compared_in_age(relation: Relation) -> Str {
  :above    => "older than"
  :at_least => "no younger than"
  :exactly  => "the same age as"
  :at_most  => "no older than"
  :below    => "younger than"
}

fn comparison(who: Who, quality: Quality, relation: Relation, standard: Standard<Person>) -> Text {
  if quality is :age {
    return "{subject(who, "are", "is")} {age(relation, standard)}"
  }

  if quality is :fondness and standard is :number(fondness) {
    return "{subject(who, "", attitude(relation, fondness))} (fondness {bound(relation)} {fondness})"
  }

  has = subject(who, "have", "has")
  than = compared(relation, substance(quality))
  match standard {
    :number(0) if relation is :at_most => "{has} no {substance(quality)}"
    :number(number) => "{has} {bound(relation)} {quantity(quality, number)}"
    :rival(rival) => "{has} {than} {rival.title}"
    :rest => "{has} {than} anyone else in the village"
    :before(0) => "{has} {than} before"
    :before(offset) => "{has} at least {quantity(quality, offset.abs())} {if offset > 0 { "more" } else { "less" }} than before"
  }
}

table substance(quality: Quality) -> Str {
  :looks    => "beauty"
  :fondness => "fondness for you"
  else      => quality.name
}

fn age(relation: Relation, standard: Standard<Person>) -> Text {
  than = compared_in_age(relation)
  match standard {
    :number(years) => "{bound(relation)} {counted(years, "year")} old"
    :rival(rival) => "{than} {rival.title}"
    :rest => "{than} anyone else in the village"
    :before(0) => "{than} before"
    :before(offset) => "at least {counted(offset.abs(), "year")} {if offset > 0 { "older" } else { "younger" }} than before"
  }
}

// "loves you", or for a bound that rules a feeling out, "doesn't hate you".
fn attitude(relation: Relation, fondness: Int) -> Text {
  held = survey.feeling(fondness)
  if relation is :above | :below { "doesn't {held.replace("s you", " you")}" } else { held }
}

fn place_name(place: Place) -> Text {
  match place {
    :named(building) => "the {building.name}"
    :home(person) => "{whose(person)} house"
  }
}

fn measurement(places: Places, relation: Relation, standard: Standard<Place>) -> Text {
  has = if places is :one(place) { "{place_name(place)} has" } else { "every building has" }
  than = compared(relation, "rooms")
  match standard {
    :number(number) => "{has} {bound(relation)} {counted(number, "room")}"
    :rival(rival) => "{has} {than} {place_name(rival)}"
    :rest => "{has} {than} any other building"
    :before(0) => "{has} {than} before"
    :before(offset) => "{has} at least {counted(offset.abs(), "room")} {if offset > 0 { "more" } else { "fewer" }} than before"
  }
}
