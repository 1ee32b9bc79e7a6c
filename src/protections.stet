// What each kind of ban guarantees, in the player's terms. The first two lemmas say which
// conditions are bans. Each of the rest is about any grant in any game: the one that asked for the
// protection, or any later one. What other wishes ask for is in promises.stet.
import ./changes { is_theft }
import ./devil { Method }
import ./game { Game }
import ./village { Building, Fate, Person, Quality, Village, Way }
import ./wishes { Condition, Places, Relation, Who }

// Every protection counts as a ban, which a game holds to across every later grant.
pub proof fn protections_are_bans(
  who: Who,
  quality: Quality,
  way: Way,
  fate: Fate,
  places: Places,
) {
  claim Condition.never_goes(who, quality, way).is_ban() and Condition.spared(who, fate).is_ban()
  claim Condition.no_theft.is_ban() and Condition.keeps_property(who).is_ban()
  claim every relation in [Relation.at_least, :at_most, :exactly] {
    Condition.measures(places, relation, :before(0)).is_ban()
  }
}

// A ban is met by doing nothing. Were "the mill is bigger" taken for one, it would have to grow
// again in every later grant.
pub proof fn a_ban_asks_for_no_change(ban: Condition, then: Village, now: Village) {
  require ban.is_ban(), ban.holds(then, now)

  claim ban.holds(now, now)
}

data Grant { before: Village, method: Method, after: Village }

fn grant(take game: Game, conditions: List<Condition>) -> Grant? {
  claim if result is some(granted) {
    granted.before == old game.village and granted.method.outcome(granted.before) == granted.after
  }

  claim if result is some(granted) {
    every ban: Condition {
      if ban.is_ban() and is_asked(ban, old game, conditions) {
        ban.holds(granted.before, granted.after)
      }
    }
  }

  before = game.village
  method = try game.wish(conditions)
  Grant { before, method, after: game.village }
}

// Whether this wish or an earlier one has asked for it.
spec fn is_asked(ban: Condition, game: Game, conditions: [Condition]) -> Bool {
  conditions.has(ban) or any wish in game.granted { wish.conditions.has(ban) }
}

spec fn is_among(person: Person, who: Who) -> Bool {
  who == :everyone or who == :just(person) or (who == :others and person != :you)
}

// "Nobody gets poorer", "I don't get older" and so on. They cover those who have left the village.
pub proof fn no_amount_goes_a_banned_way(
  game: Game,
  conditions: List<Condition>,
  who: Who,
  person: Person,
  quality: Quality,
  way: Way,
) {
  require is_asked(:never_goes(who, quality, way), game, conditions), is_among(person, who)

  claim if grant(game, conditions) returns some(granted) {
    spec was = granted.before.villagers[Int(person)].amounts[Int(quality)]
    spec now = granted.after.villagers[Int(person)].amounts[Int(quality)]
    if way == :down { now >= was } else { now <= was }
  }
}

// "Nobody dies", "Wren doesn't leave" and "nobody turns into a dog".
pub proof fn no_grant_brings_a_banned_fate(
  game: Game,
  conditions: List<Condition>,
  who: Who,
  person: Person,
  fate: Fate,
) {
  require is_asked(:spared(who, fate), game, conditions), is_among(person, who)
  require game.village.villagers[Int(person)].fate != fate

  claim if grant(game, conditions) returns some(granted) {
    granted.after.villagers[Int(person)].fate != fate
  }
}

// "Without stealing" rules out even a theft that another change would make up for.
pub proof fn nothing_is_stolen(game: Game, conditions: List<Condition>) {
  require is_asked(:no_theft, game, conditions)

  claim if grant(game, conditions) returns some(granted) {
    every change in granted.method.changes { not is_theft(change) }
  }
}

// "Nobody loses their house" covers every building of theirs, even one that came after the wish.
pub proof fn nobody_loses_a_building(
  game: Game,
  conditions: List<Condition>,
  who: Who,
  building: Building,
) {
  require is_asked(:keeps_property(who), game, conditions)
  require is_among(game.village.properties[Int(building)].owner, who)

  claim if grant(game, conditions) returns some(granted) {
    granted.after.properties[Int(building)].owner == granted.before.properties[Int(building)].owner
  }
}

// What "doesn't shrink", "doesn't grow" and "stays the same size" allow.
spec fn is_size_kept(relation: Relation, was: Int, now: Int) -> Bool {
  match relation {
    :at_least => now >= was
    :at_most => now <= was
    :exactly => now == was
    :above | :below => true  // These are wishes for a change, and protect nothing.
  }
}

// "The mill doesn't shrink", "no building changes" and so on.
pub proof fn a_building_keeps_its_size(
  game: Game,
  conditions: List<Condition>,
  building: Building,
  relation: Relation,
) {
  require is_asked(:measures(:one(:named(building)), relation, :before(0)), game, conditions)
    or is_asked(:measures(:every_building, relation, :before(0)), game, conditions)

  claim if grant(game, conditions) returns some(granted) {
    is_size_kept(
      relation,
      granted.before.properties[Int(building)].rooms,
      granted.after.properties[Int(building)].rooms,
    )
  }
}

// "My house doesn't shrink" is about the biggest building that I own, whichever that is by then.
pub proof fn a_house_keeps_its_size(
  game: Game,
  conditions: List<Condition>,
  person: Person,
  house: Building,
  relation: Relation,
) {
  require is_asked(:measures(:one(:home(person)), relation, :before(0)), game, conditions)
  require game.village.is_biggest_of(person, house), relation is :at_least | :at_most | :exactly

  claim if grant(game, conditions) returns some(granted) {
    granted.after.home(person) is some(next)
      and granted.after.is_biggest_of(person, next)
      and is_size_kept(
        relation,
        granted.before.properties[Int(house)].rooms,
        granted.after.properties[Int(next)].rooms,
      )
  }
}
