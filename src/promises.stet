// What the commonest wishes guarantee, in the player's terms. A game's claims say that its wishes
// hold, and these say that holding is what a player would mean by it.
import ./village { Building, Fate, Person, Quality, Village, Way }
import ./wishes { Condition, Places, Relation, Who }

// "The richest", "the wisest" and so on allow no tie with any other resident.
pub proof fn the_most_is_strictly_the_most(
  quality: Quality,
  other: Person,
  then: Village,
  now: Village,
) {
  require Condition.compares(:just(:you), quality, :above, :rest).holds(then, now)
  require other != :you, now.villagers[Int(other)].fate == :resident

  claim now.villagers[Int(other)].amounts[Int(quality)]
    < now.villagers[Int(Person.you)].amounts[Int(quality)]
}

pub proof fn a_bigger_house_is_mine_and_bigger(rival: Building, then: Village, now: Village) {
  require Condition.measures(:one(:home(:you)), :above, :rival(:named(rival))).holds(then, now)

  claim any house in now.properties {
    house.owner == :you and house.rooms > now.properties[Int(rival)].rooms
  }
}

// "Nobody gets poorer" and the like cover everyone, even those who are no longer in the village.
pub proof fn nobody_loses(person: Person, quality: Quality, then: Village, now: Village) {
  require Condition.never_goes(:everyone, quality, :down).holds(then, now)

  claim now.villagers[Int(person)].amounts[Int(quality)]
    >= then.villagers[Int(person)].amounts[Int(quality)]
}

// "Nobody dies", "nobody leaves" and "nobody turns into a dog".
pub proof fn nobody_meets_a_banned_fate(person: Person, fate: Fate, then: Village, now: Village) {
  require Condition.spared(:everyone, fate).holds(then, now)
  require then.villagers[Int(person)].fate != fate

  claim now.villagers[Int(person)].fate != fate
}

// Every protection counts as a ban, which a game holds to across every later grant. What that comes
// to is in protections.stet.
pub proof fn protections_are_bans(
  who: Who,
  quality: Quality,
  way: Way,
  fate: Fate,
  places: Places,
) {
  claim Condition.never_goes(who, quality, way).is_ban() and Condition.spared(who, fate).is_ban()
  claim Condition.no_theft.is_ban() and Condition.keeps_property(who).is_ban()
  claim every relation in [Relation.at_least, :at_most, :exactly] {
    Condition.measures(places, relation, :before(0)).is_ban()
  }
}
