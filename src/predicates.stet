// What a clause can say about people or buildings, once its subject has been taken off. Each
// function returns none for words that it can't account for.
import ./village {
  Amount, Building, Fate, Person, Quality, Village, Way, hatred, indifference, liking, love,
}
import ./vocabulary { Feeling, Token }
import ./wishes { Condition, Place, Places, Relation, Standard, Who, none_is_circular }

table denial(relation: Relation) -> Relation? {
  :above    => :at_most
  :at_least => :below
  :exactly  => none
  :at_most  => :above
  :below    => :at_least
}

fn beyond(way: Way) -> Relation {
  if way is :up { :above } else { :below }
}

fn reaching(way: Way) -> Relation {
  if way is :up { :at_least } else { :at_most }
}

// "100 coins" is at least that many, but "0 coins" is none.
fn plain_bound(count: Amount) -> Relation {
  if count == 0 { :at_most } else { :at_least }
}

// What the devil takes a plain adjective to mean, such as rich or poor.
table threshold(quality: Quality, way: Way) -> Amount {
  :coins | :up   => 200
  :coins | :down => 5
  :debt  | :up   => 1
  :debt  | :down => 0
  :age   | :up   => 70
  :age   | :down => 25
  _      | :up   => 8
  _      | :down => 2
}

table room_threshold(way: Way) -> Amount {
  :up   => 10
  :down => 1
}

table fondness_for(feeling: Feeling) -> (Way, Amount) {
  :loves    => (:up, love)
  :likes    => (:up, liking)
  :dislikes => (:down, indifference - 1)
  :hates    => (:down, hatred)
}

// Who a clause is about, and whether it's denied of them: "nobody dies" denies dying of everyone.
pub data People { who: Who, denied: Bool }

fn People.compares(
  self,
  quality: Quality,
  relation: Relation,
  standard: Standard<Person>,
) -> List<Condition>? {
  // Only the player's neighbors have feelings about the player.
  if quality is :fondness and @who == :just(:you) { return none }
  who = if quality is :fondness and @who is :everyone { Who.others } else { @who }

  // "As rich as she is" compares her with what she has before the wish.
  against = if standard is :rival(rival) and who == :just(rival) { :before(0) } else { standard }
  [:compares(who, quality, if @denied { try denial(relation) } else { relation }, against)]
}

fn People.goes(self, quality: Quality, way: Way) -> List<Condition>? {
  if @denied { return [:never_goes(@who, quality, way)] }
  var conditions = try @compares(quality, beyond(way), :before(0))

  // Death moves fondness to indifference, which isn't a change of heart.
  if quality is :fondness and @who is :just(person) { conditions.push(:lacks_fate(person, :dead)) }
  conditions
}

// To gain or lose a plain 0 is to gain or lose none.
fn People.goes_by(self, quality: Quality, way: Way, count: Amount) -> List<Condition>? {
  if @denied { return none }
  if count == 0 { return [:never_goes(@who, quality, way)] }
  @compares(quality, reaching(way), :before(count * way.sign()))
}

fn People.only_if_affirmed(self, conditions: List<Condition>?) -> List<Condition>? {
  if @denied { none } else { conditions }
}

fn People.each(self, condition: fn(Person) -> Condition) -> List<Condition> {
  Person.all.filter(person => @who.covers(person)).map(condition)
}

// A corpse doesn't count as "human again" or "not gone".
fn People.alive_and_not(self, fate: Fate) -> List<Condition> {
  @each(person => :lacks_fate(person, fate)) + @each(person => :lacks_fate(person, :dead))
}

// A ban does nothing for someone who has met that fate already, so a named one has it undone.
fn People.spared(self, fate: Fate, village: Village) -> List<Condition> {
  is_too_late = @who is :just(person) and village.fate(person) == fate
  undoing: List<Condition> = if is_too_late { @alive_and_not(fate) } else { [] }
  undoing + [:spared(@who, fate)]
}

fn rival_of(token: Token) -> Standard<Person>? {
  match token {
    :who(:just(person)) => :rival(person)
    :who(_) | :any_of(_) => :rest
    else => none
  }
}

pub fn about_people(people: People, tokens: [Token], village: Village) -> List<Condition>? {
  claim none_is_circular(result else [])

  if tokens is [.., :here] {
    resides = try people.only_if_affirmed(people.each(person => :has_fate(person, :resident)))
    said = tokens.filter(token => token != :here)
    if said.is_empty() { return resides }
    return (try about_people(people, said, village)) + resides
  }

  // To lose one's own debt or money is to lose all of it, though not to lose it is to lose none.
  possessive: Token = if people.who == :just(:you) { :my } else { :their }
  if tokens is [:lose, owner, :noun(quality)]
      and owner == possessive
      and quality is :coins | :debt
      and not people.denied {
    return people.compares(quality, :at_most, :number(0))
  }

  // Elsewhere "my" and "their" add nothing, if they agree with the subject.
  rest = tokens.filter(token => token != possessive)
  about_amounts(people, rest)
    else about_feelings(people, rest)
    else about_fates(people, rest, village)
    else about_standing(people, rest)
    else about_property(people, rest, village)
}

// "Gains more than 5" is "gains 6". He has no condition that puts a limit on a gain.
fn least_gain(relation: Relation, count: Amount) -> Amount? {
  match relation {
    :at_least => count
    :above => Amount.of(count + 1)
    :exactly | :at_most | :below => none
  }
}

fn about_amounts(people: People, tokens: [Token]) -> List<Condition>? {
  claim none_is_circular(result else [])

  match tokens {
    [:gain, :number(count), :noun(quality)] => people.goes_by(quality, :up, count)
    [:gain, :bound(relation), :number(count), :noun(quality)] => {
      gain = try least_gain(relation, count)
      people.only_if_affirmed(people.compares(quality, :at_least, :before(gain)))
    }
    [:lose, :number(count), :noun(quality)] => people.goes_by(quality, :down, count)
    [:gain, :noun(quality)] => people.goes(quality, :up)
    [:lose, :noun(quality)] => people.goes(quality, :down)
    [:keep, :noun(quality)] => people.only_if_affirmed([:never_goes(people.who, quality, :down)])
    [:keep, :adjective(_, :comparative, _)] => none  // "Keep my age" isn't "age".
    [:number(years)] => people.compares(:age, :exactly, :number(years))
    [:have | :gain | :keep, ..] => about_a_quality(people, tokens[1..])
    else => about_a_quality(people, tokens)
  }
}

fn about_a_quality(people: People, tokens: [Token]) -> List<Condition>? {
  match tokens {
    [:adjective(quality, :plain, way)] =>
      people.compares(quality, reaching(way), :number(threshold(quality, way)))
    [:adjective(quality, :comparative, way)] => people.goes(quality, way)
    [:adjective(quality, :superlative, way)] =>
      people.only_if_affirmed(people.compares(quality, beyond(way), :rest))
    [:adjective(quality, :comparative, way), :than, rival] =>
      people.compares(quality, beyond(way), try rival_of(rival))
    [:like, :adjective(quality, :plain, way), :like, rival] =>
      people.compares(quality, reaching(way), try rival_of(rival))
    [:number(count), :adjective(quality, :comparative, way)]
        | [:number(count), :noun(_), :adjective(quality, :comparative, way)] => {
      if tokens[1] is :noun(unit) and unit != quality { return none }
      people.goes_by(quality, way, count)
    }
    [:number(years), :noun(:age), :adjective(:age, :plain, :up)] =>
      people.compares(:age, :exactly, :number(years))
    [:bound(relation), :number(years), :noun(:age), :adjective(:age, :plain, :up)] =>
      people.compares(:age, relation, :number(years))
    [:number(count), :noun(quality)] if quality != :age =>
      people.compares(quality, plain_bound(count), :number(count))
    [:bound(relation), :number(count), :noun(quality)] if quality != :age =>
      people.compares(quality, relation, :number(count))
    [:noun(quality)] if quality != :age => if people.denied {
      people.compares(quality, :above, :number(0))
    } else {
      people.compares(quality, :at_least, :number(threshold(quality, :up)))
    }
    else => none
  }
}

fn about_feelings(people: People, tokens: [Token]) -> List<Condition>? {
  is_you = people.who == :just(:you)
  match tokens {
    [:feels(feeling), :who(:just(:you))] | [:keep, :feels(feeling), :who(:just(:you))] =>
      people.feel(feeling)
    [:feels(feeling), :who(:just(:you)), :amount(:comparative, way)] =>
      people.goes(:fondness, if fondness_for(feeling).0 is :up { way } else { way.opposite() })
    [:feels(feeling), :from, :who(who)] if is_you => People { ..people, who }.feel(feeling)
    [:feels(:loves)] if is_you and not people.denied => [:loved]
    [:feels(feeling)] if is_you => People { ..people, who: :others }.feel(feeling)
    [:friend] => people.feel(:likes)
    [:popular] if is_you => people.only_if_affirmed(People { ..people, who: :others }.feel(:likes))
    else => none
  }
}

fn People.feel(self, feeling: Feeling) -> List<Condition>? {
  (way, fondness) = fondness_for(feeling)
  @compares(:fondness, reaching(way), :number(fondness))
}

fn about_fates(people: People, tokens: [Token], village: Village) -> List<Condition>? {
  claim none_is_circular(result else [])

  People { who, denied } = people
  match tokens {
    [:gain, :event(_) | :harm] => about_fates(people, tokens[1..], village)
    [:event(fate)] if denied => people.spared(fate, village)
    [:state(:exiled)] if denied => people.alive_and_not(:exiled)
    [:state(:resident)] if denied and who is not :just(_) => [:spared(who, :resident)]
    [:state(fate)] if denied => people.each(person => :lacks_fate(person, fate))
    [:event(fate) | :state(fate)] => people.each(person => :has_fate(person, fate))
    [:free_of(fate)] if not denied => people.alive_and_not(fate)
    [:keep, :free_of(fate)] if not denied =>
      people.spared(fate, village) + people.spared(:dead, village)
    [:keep] if not denied => people.spared(:exiled, village) + people.spared(:dead, village)
    // To him, harm is what's done to a body.
    [:harm] if denied => {
      bodily = [Quality.health, :strength, :wits, :looks, :age]
      bodily.map(quality => Condition.never_goes(who, quality, quality.better.opposite()))
        + [:spared(who, :spaniel), :spared(who, :dead)]
    }
    else => none
  }
}

fn about_standing(people: People, tokens: [Token]) -> List<Condition>? {
  claim none_is_circular(result else [])

  :just(person) = people.who else return none
  match tokens {
    [:gain | :keep, :marry | :single | :mayor, ..] => about_standing(people, tokens[1..])
    [:mayor] => [if people.denied { :not_mayor(person) } else { :is_mayor(person) }]
    [:single] if person is :you => [marriage(none, is_wanted: people.denied)]
    [:marry] | [:have, :marry] | [:marry, :somebody | :any_of(_)] if person is :you => [
      marriage(none, is_wanted: not people.denied),
    ]
    [:marry, :who(:just(partner))] | [:who(:just(partner)), :marry] if person is :you => [
      marriage(partner, is_wanted: not people.denied),
    ]
    [:marry] | [:marry, :who(:just(:you))] => [marriage(person, is_wanted: not people.denied)]
    else => none
  }
}

fn marriage(partner: Person?, is_wanted: Bool) -> Condition {
  if is_wanted { :married(partner) } else { :unmarried(partner) }
}

fn about_property(people: People, tokens: [Token], village: Village) -> List<Condition>? {
  People { who, denied } = people
  match tokens {
    [:lose, :house] if denied => [:keeps_property(who)]
    [:keep, :house] if not denied => [:keeps_property(who)]
    [:have | :gain | :keep, :place(place)] if not denied => owning(who, place, village)
    [:lose, :place(place)] if denied => owning(who, place, village)
    [:have | :gain, :all_buildings | :everything] if not denied and who is :just(person) =>
      Building.all.map(building => Condition.owns(person, building))
    // "Without shrinking a building" isn't about the subject's own.
    [:size(:comparative, _) | :ruined | :altered, :house] | [:house, ..] if denied => none
    else => {
      // "I own a house bigger than the mill" says that my house is bigger than the mill.
      at = try tokens.find(:house)
      first = if tokens[0] is :have | :gain { 1 } else { 0 }
      places: Places = match who {
        :just(person) => :one(:home(person))
        :everyone | :others if denied and tokens.last() == :place(:home(:you)) => :every_building
        else => return none
      }

      about_buildings(Buildings { places, denied }, tokens[first..at] + tokens[at + 1..], village)
    }
  }
}

// "I own Crane's house" means the one that's his at the time.
fn owning(who: Who, place: Place, village: Village) -> List<Condition>? {
  :just(person) = who else return none
  [:owns(person, try place.building(village))]
}

pub data Buildings { places: Places, denied: Bool }

fn Buildings.measure(self, relation: Relation, standard: Standard<Place>) -> List<Condition>? {
  // "As big as it is" compares it with its size before the wish.
  against = if standard is :rival(rival) and @places == :one(rival) { :before(0) } else { standard }
  [:measures(@places, if @denied { try denial(relation) } else { relation }, against)]
}

fn Buildings.go_by(self, way: Way, count: Amount) -> List<Condition>? {
  if @denied { return none }
  if count == 0 { return @measure(reaching(way.opposite()), :before(0)) }
  @measure(reaching(way), :before(count * way.sign()))
}

fn rival_building(token: Token) -> Standard<Place>? {
  match token {
    :place(place) => :rival(place)
    :any_building | :all_buildings | :anything | :everything => :rest
    else => none
  }
}

pub fn about_buildings(
  buildings: Buildings,
  tokens: [Token],
  village: Village,
) -> List<Condition>? {
  claim none_is_circular(result else [])

  Buildings { places, denied } = buildings
  match tokens {
    [:gain, :number(count), :rooms] => buildings.go_by(:up, count)
    [:gain, :bound(_), :number(_), :rooms] if denied => none
    [:gain, :bound(relation), :number(count), :rooms] =>
      buildings.measure(:at_least, :before(try least_gain(relation, count)))
    [:lose, :number(count), :rooms] => buildings.go_by(:down, count)
    [:gain, :rooms] => buildings.measure(:above, :before(0))
    [:lose, :rooms] => buildings.measure(:below, :before(0))
    [:keep, :rooms] | [:keep, :its | :their, :rooms] if not denied =>
      buildings.measure(:at_least, :before(0))
    [:keep, :size(:comparative, _)] => none
    [:have | :gain | :keep, ..] => about_size(buildings, tokens[1..])
    [:place(:home(:you))] | [:belong, :who(:just(:you))] if not denied and places is :one(place) =>
      owning(:just(:you), place, village)
    [:belong, :who(who)] if not denied and places is :one(place) => owning(who, place, village)
    else => about_size(buildings, tokens)
  }
}

fn about_size(buildings: Buildings, tokens: [Token]) -> List<Condition>? {
  claim none_is_circular(result else [])

  denied = buildings.denied
  match tokens {
    [:size(:plain, way)] => buildings.measure(reaching(way), :number(room_threshold(way)))
    [:size(:comparative, way)] => buildings.measure(beyond(way), :before(0))
    [:size(:superlative, way)] if not denied => buildings.measure(beyond(way), :rest)
    [:size(:comparative, way), :than, rival] =>
      buildings.measure(beyond(way), try rival_building(rival))
    [:like, :size(:plain, way), :like, rival] =>
      buildings.measure(reaching(way), try rival_building(rival))
    [:same, :like, rival] => buildings.measure(:exactly, try rival_building(rival))
    [:size(degree, way), :house] if degree != :comparative =>
      about_size(buildings, [:size(degree, way)])
    [:number(count), :rooms] => buildings.measure(plain_bound(count), :number(count))
    [:bound(relation), :number(count), :rooms] => buildings.measure(relation, :number(count))
    [:number(count), :size(:comparative, way)] => buildings.go_by(way, count)
    [:ruined] => buildings.measure(:at_most, :number(0))
    [:same] if not denied => [:measures(buildings.places, :exactly, :before(0))]
    [:altered] if denied => [:measures(buildings.places, :exactly, :before(0))]
    else => none
  }
}
