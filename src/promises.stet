// What the commonest wishes guarantee, in the player's terms. A game's claims say that its wishes
// hold, and these say that holding is what a player would mean by it.
import ./village { Amount, Building, Fate, Person, Quality, Village, Way }
import ./wishes { Condition, Offset, Places, Relation, Who }

// "The richest", "the youngest" and so on are residents, and tie with no other resident.
pub proof fn the_most_is_strictly_the_most(
  person: Person,
  quality: Quality,
  relation: Relation,
  then: Village,
  now: Village,
) {
  spec own = now.villagers[Int(person)]
  claim Condition.compares(:just(person), quality, relation, :rest).holds(then, now)
    == (own.fate == :resident and every other: Person {
      spec rival = now.villagers[Int(other)]
      other == person
        or rival.fate != :resident
        or stands(own.amounts[Int(quality)], relation, rival.amounts[Int(quality)])
    })
}

pub proof fn a_bigger_house_is_mine_and_bigger(rival: Building, then: Village, now: Village) {
  require Condition.measures(:one(:home(:you)), :above, :rival(:named(rival))).holds(then, now)

  claim any house in now.properties {
    house.owner == :you and house.rooms > now.properties[Int(rival)].rooms
  }
}

// "I have 100 coins", "Wren is young" and "Dora loves me" are about the person wherever they are.
pub proof fn a_number_is_met(
  person: Person,
  quality: Quality,
  relation: Relation,
  number: Amount,
  then: Village,
  now: Village,
) {
  claim Condition.compares(:just(person), quality, relation, :number(number)).holds(then, now)
    == stands(now.villagers[Int(person)].amounts[Int(quality)], relation, number)
}

// "Agnes is richer than Dora" and the like.
pub proof fn a_rival_is_met(
  person: Person,
  quality: Quality,
  relation: Relation,
  rival: Person,
  then: Village,
  now: Village,
) {
  claim Condition.compares(:just(person), quality, relation, :rival(rival)).holds(then, now)
    == stands(
      now.villagers[Int(person)].amounts[Int(quality)],
      relation,
      now.villagers[Int(rival)].amounts[Int(quality)],
    )
}

// "I am ten years younger" counts from when the wish was made.
pub proof fn a_difference_is_met(
  person: Person,
  quality: Quality,
  relation: Relation,
  offset: Offset,
  then: Village,
  now: Village,
) {
  spec was = then.villagers[Int(person)].amounts[Int(quality)]
  claim Condition.compares(:just(person), quality, relation, :before(offset)).holds(then, now)
    == stands(now.villagers[Int(person)].amounts[Int(quality)] - was, relation, offset)
}

// "The mill has 8 rooms".
pub proof fn a_size_is_met(
  building: Building,
  relation: Relation,
  rooms: Amount,
  then: Village,
  now: Village,
) {
  claim Condition.measures(:one(:named(building)), relation, :number(rooms)).holds(then, now)
    == stands(now.properties[Int(building)].rooms, relation, rooms)
}

spec fn stands(left: Int, relation: Relation, right: Int) -> Bool {
  if left > right { return relation is :above | :at_least }
  if left < right { return relation is :below | :at_most }
  relation is :at_least | :exactly | :at_most
}

// An exile or a spaniel will do for "somebody loves me", but the dead won't, and nor will I.
pub proof fn somebody_living_loves_me(then: Village, now: Village) {
  claim Condition.loved.holds(then, now) == any neighbor in now.villagers[1..] {
    neighbor.fate != :dead and neighbor.amounts[Int(Quality.fondness)] >= 9
  }
}

// "Nobody gets poorer" and the like cover everyone, even those who are no longer in the village.
pub proof fn nobody_loses(person: Person, quality: Quality, then: Village, now: Village) {
  require Condition.never_goes(:everyone, quality, :down).holds(then, now)

  claim now.villagers[Int(person)].amounts[Int(quality)]
    >= then.villagers[Int(person)].amounts[Int(quality)]
}

// "Nobody dies", "nobody leaves" and "nobody turns into a dog".
pub proof fn nobody_meets_a_banned_fate(person: Person, fate: Fate, then: Village, now: Village) {
  require Condition.spared(:everyone, fate).holds(then, now)
  require then.villagers[Int(person)].fate != fate

  claim now.villagers[Int(person)].fate != fate
}

// Every protection counts as a ban, which a game holds to across every later grant. What that comes
// to is in protections.stet.
pub proof fn protections_are_bans(
  who: Who,
  quality: Quality,
  way: Way,
  fate: Fate,
  places: Places,
) {
  claim Condition.never_goes(who, quality, way).is_ban() and Condition.spared(who, fate).is_ban()
  claim Condition.no_theft.is_ban() and Condition.keeps_property(who).is_ban()
  claim every relation in [Relation.at_least, :at_most, :exactly] {
    Condition.measures(places, relation, :before(0)).is_ban()
  }
}

// A ban is met by doing nothing. Were "the mill is bigger" taken for one, it would have to grow
// again in every later grant.
pub proof fn a_ban_asks_for_no_change(ban: Condition, then: Village, now: Village) {
  require ban.is_ban(), ban.holds(then, now)

  claim ban.holds(now, now)
}
