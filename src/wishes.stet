// What a wish says, and whether it's literally true. This module is the judge of every grant, and
// knows nothing about how the devil works.
import ./village { Amount, Building, Fate, Person, Quality, Village, Way, love, max_amount }

pub type Relation = above | at_least | exactly | at_most | below

pub fn Relation.holds(self, left: Int, right: Int) -> Bool {
  match self {
    :above => left > right
    :at_least => left >= right
    :exactly => left == right
    :at_most => left <= right
    :below => left < right
  }
}

// `others` is everyone but the player.
pub type Who = just(Person) | everyone | others

pub fn Who.covers(self, person: Person) -> Bool {
  match self {
    :just(named) => person == named
    :everyone => true
    :others => person != :you
  }
}

// A comparison is about a named person wherever they are, but about a group only in the village.
pub fn Who.counts(self, person: Person, village: Village) -> Bool {
  @covers(person) and (self is :just(_) or village.is_resident(person))
}

pub type Place = named(Building) | home(Person)

pub fn Place.building(self, village: Village) -> Building? {
  match self {
    :named(building) => building
    :home(person) => village.home(person)
  }
}

pub type Places = one(Place) | every_building

pub type Offset = Int where -max_amount <= it <= max_amount

// What a person or a building is compared with. `rest` is each other resident, or each other
// building. `before` is its own amount when the wish was made, plus an offset.
pub type Standard<T> = number(Amount) | rival(T) | rest | before(Offset)

pub type Condition =
  | compares(Who, Quality, Relation, Standard<Person>)
  | never_goes(Who, Quality, Way)  // from where it stood when the wish was made
  | measures(Places, Relation, Standard<Place>)
  | has_fate(Person, Fate)
  | lacks_fate(Person, Fate)
  | spared(Who, Fate)  // unless they had met that fate before the wish
  | owns(Person, Building)
  | keeps_property(Who)
  | married(Person?)  // the player, to that person or to anyone
  | unmarried(Person?)
  | is_mayor(Person)
  | not_mayor(Person)
  | loved
  | no_theft

// `then` is the village as it was when the wish was made.
pub fn Condition.holds(self, then: Village, now: Village) -> Bool {
  match self {
    :compares(who, quality, relation, standard) => Person.all.all(person => {
      not who.counts(person, now)
        or person_meets(who, person, quality, relation, standard, then, now)
    })
    :never_goes(who, quality, way) => Person.all.all(person => {
      moved = now.amount(person, quality) - then.amount(person, quality)
      not who.covers(person) or moved * way.sign() <= 0
    })
    :measures(:one(place), relation, standard) => place.building(now) is some(building)
      and building_meets(place, building, relation, standard, then, now)
    :measures(:every_building, relation, standard) => Building.all.all(building => {
      (standard is :rival(rival) and rival.building(now) == building)
        or building_meets(:named(building), building, relation, standard, then, now)
    })
    :has_fate(person, fate) => now.fate(person) == fate
    :lacks_fate(person, fate) => now.fate(person) != fate
    :spared(who, fate) => Person.all.all(person => {
      not who.covers(person) or now.fate(person) != fate or then.fate(person) == fate
    })
    :owns(person, building) => now.owner(building) == person
    :keeps_property(who) => Building.all.all(building => {
      not who.covers(then.owner(building)) or now.owner(building) == then.owner(building)
    })
    :married(partner) => is_married(partner, now)
    :unmarried(partner) => not is_married(partner, now)
    :is_mayor(person) => now.mayor == person
    :not_mayor(person) => now.mayor != person
    :loved => Person.all.any(person => {
      person != :you and now.fate(person) != :dead and now.amount(person, :fondness) >= love
    })
    :no_theft => now.thefts == then.thefts
  }
}

// Such a condition would be always true or always false, whatever he did.
spec fn Condition.is_circular(self) -> Bool {
  match self {
    :compares(who, _, _, :rival(rival)) => who == :just(rival)
    :measures(places, _, :rival(rival)) => places == :one(rival)
    else => false
  }
}

pub spec fn none_is_circular(conditions: [Condition]) -> Bool {
  every condition in conditions { not condition.is_circular() }
}

fn is_married(partner: Person?, now: Village) -> Bool {
  now.spouse is not none and (partner is none or now.spouse == partner)
}

fn person_meets(
  who: Who,
  person: Person,
  quality: Quality,
  relation: Relation,
  standard: Standard<Person>,
  then: Village,
  now: Village,
) -> Bool {
  amount = now.amount(person, quality)
  match standard {
    :number(number) => relation.holds(amount, number)
    :before(offset) => relation.holds(amount, then.amount(person, quality) + offset)
    // "Everyone is poorer than me" doesn't compare me with myself.
    :rival(rival) => (person == rival and who is not :just(_))
      or relation.holds(amount, now.amount(rival, quality))
    // Nobody is the richest resident without being a resident.
    :rest => now.is_resident(person) and Person.all.all(other => {
      other == person
        or not now.is_resident(other)
        or relation.holds(amount, now.amount(other, quality))
    })
  }
}

// Someone who has no house has no rooms.
pub fn Place.rooms(self, village: Village) -> Amount {
  if @building(village) is some(building) { village.rooms(building) } else { 0 }
}

fn building_meets(
  place: Place,
  building: Building,
  relation: Relation,
  standard: Standard<Place>,
  then: Village,
  now: Village,
) -> Bool {
  rooms = now.rooms(building)
  match standard {
    :number(number) => relation.holds(rooms, number)
    :before(offset) => relation.holds(rooms, place.rooms(then) + offset)
    :rival(rival) => relation.holds(rooms, rival.rooms(now))
    :rest => Building.all.all(other => other == building or relation.holds(rooms, now.rooms(other)))
  }
}

pub data Wish { conditions: List<Condition>, then: Village }

pub fn Wish.is_true(self, now: Village) -> Bool {
  @conditions.all(condition => condition.holds(@then, now))
}

// A ban forbids a kind of event, such as getting poorer, and so has to hold across every later
// grant. Otherwise the devil could take back whatever someone had gained since the wish.
pub fn Condition.is_ban(self) -> Bool {
  match self {
    :never_goes(_, _, _) | :spared(_, _) | :keeps_property(_) | :no_theft => true
    :measures(_, relation, standard) => standard == :before(0) and relation is not :above | :below
    :compares(_, _, _, _) | :has_fate(_, _) | :lacks_fate(_, _) | :owns(_, _) | :loved => false
    :married(_) | :unmarried(_) | :is_mayor(_) | :not_mayor(_) => false
  }
}

// The wish's bans, as if they were wished again in this village.
pub fn Wish.renewed(self, village: Village) -> Wish {
  Wish { conditions: @conditions.filter(condition => condition.is_ban()), then: village }
}

// All that has to be true after granting a wish that follows the earlier ones.
pub fn demands(earlier: [Wish], wish: Wish) -> List<Wish> {
  earlier.map(each => each.renewed(wish.then)) + earlier + [wish]
}
