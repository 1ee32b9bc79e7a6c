// What the commonest wishes ask for, in the player's terms. A game's claims say that its wishes
// hold, and each lemma here says that one condition's holding is what a player would mean by it.
// All that's proved of bans, which forbid something in every grant, is in protections.stet.
import ./village { Amount, Building, Person, Quality, Village }
import ./wishes { Condition, Offset, Relation }

// "The richest", "the youngest" and so on are residents, and tie with no other resident.
pub proof fn the_most_is_strictly_the_most(
  person: Person,
  quality: Quality,
  relation: Relation,
  then: Village,
  now: Village,
) {
  spec own = now.villagers[Int(person)]
  claim Condition.compares(:just(person), quality, relation, :rest).holds(then, now)
    == (own.fate == :resident and every other: Person {
      spec rival = now.villagers[Int(other)]
      other == person
        or rival.fate != :resident
        or stands(own.amounts[Int(quality)], relation, rival.amounts[Int(quality)])
    })
}

pub proof fn a_bigger_house_is_mine_and_bigger(rival: Building, then: Village, now: Village) {
  require Condition.measures(:one(:home(:you)), :above, :rival(:named(rival))).holds(then, now)

  claim any house in now.properties {
    house.owner == :you and house.rooms > now.properties[Int(rival)].rooms
  }
}

// "I have 100 coins", "Wren is young" and "Dora loves me" are about the person wherever they are.
pub proof fn a_number_is_met(
  person: Person,
  quality: Quality,
  relation: Relation,
  number: Amount,
  then: Village,
  now: Village,
) {
  claim Condition.compares(:just(person), quality, relation, :number(number)).holds(then, now)
    == stands(now.villagers[Int(person)].amounts[Int(quality)], relation, number)
}

// "Agnes is richer than Dora" and the like.
pub proof fn a_rival_is_met(
  person: Person,
  quality: Quality,
  relation: Relation,
  rival: Person,
  then: Village,
  now: Village,
) {
  claim Condition.compares(:just(person), quality, relation, :rival(rival)).holds(then, now)
    == stands(
      now.villagers[Int(person)].amounts[Int(quality)],
      relation,
      now.villagers[Int(rival)].amounts[Int(quality)],
    )
}

// "I am ten years younger" counts from when the wish was made.
pub proof fn a_difference_is_met(
  person: Person,
  quality: Quality,
  relation: Relation,
  offset: Offset,
  then: Village,
  now: Village,
) {
  spec was = then.villagers[Int(person)].amounts[Int(quality)]
  claim Condition.compares(:just(person), quality, relation, :before(offset)).holds(then, now)
    == stands(now.villagers[Int(person)].amounts[Int(quality)] - was, relation, offset)
}

// "The mill has 8 rooms".
pub proof fn a_size_is_met(
  building: Building,
  relation: Relation,
  rooms: Amount,
  then: Village,
  now: Village,
) {
  claim Condition.measures(:one(:named(building)), relation, :number(rooms)).holds(then, now)
    == stands(now.properties[Int(building)].rooms, relation, rooms)
}

spec fn stands(left: Int, relation: Relation, right: Int) -> Bool {
  if left > right { return relation is :above | :at_least }
  if left < right { return relation is :below | :at_most }
  relation is :at_least | :exactly | :at_most
}

// An exile or a spaniel will do for "somebody loves me", but the dead won't, and nor will I.
pub proof fn somebody_living_loves_me(then: Village, now: Village) {
  claim Condition.loved.holds(then, now) == any neighbor in now.villagers[1..] {
    neighbor.fate != :dead and neighbor.amounts[Int(Quality.fondness)] >= 9
  }
}
