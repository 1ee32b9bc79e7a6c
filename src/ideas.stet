// The changes that occur to the devil when a condition isn't true yet. Each is as small as it can
// be while closing the gap. They're only suggestions: some can't be made, and some don't suffice.
import ./changes { Change, Removal, Shares, leeway, removal_fate }
import ./village { Amount, Building, Fate, Person, Quality, Village, Way, love, max_amount }
import ./wishes { Condition, Place, Places, Relation, Standard, Who }

pub fn for_condition(condition: Condition, then: Village, now: Village) -> List<Change> {
  match condition {
    :compares(who, quality, relation, standard) =>
      for_comparison(who, quality, relation, standard, then, now)
    :never_goes(who, quality, way) => {
      relation: Relation = if way is :down { :at_least } else { :at_most }
      var gaps = List<Gap>()
      for person in Person.all.filter(each => who.covers(each)) {
        note_gap(
          edit gaps,
          Int(person),
          none,
          relation,
          now.amount(person, quality),
          then.amount(person, quality),
        )
      }

      close_personal_gaps(gaps, quality, now)
    }
    :measures(places, relation, standard) => for_size(places, relation, standard, then, now)
    :has_fate(person, fate) => for_fate(person, fate, now)
    :lacks_fate(person, _) => removals(person) + [:restore(person)]
    :owns(person, building) => acquisitions(person, building)
    :married(partner) => for_wedding(partner, now)
    :unmarried(_) => if now.spouse is some(spouse) { [:annul, :remove(spouse, :kill)] } else { [] }
    :is_mayor(person) => if now.is_resident(person) {
      [:rig_election(person), :elect(person)]
    } else {
      [:restore(person)]
    }
    :not_mayor(person) =>
      removals(person) + [:depose] + Person.all.map(other => Change.rig_election(other))
    :loved => for_love(then, now)
    // He doesn't take a person or a thing away only to bring them back.
    :spared(_, _) | :keeps_property(_) | :no_theft => []
  }
}

fn removals(person: Person) -> List<Change> {
  Removal.all.map(removal => Change.remove(person, removal))
}

fn acquisitions(person: Person, building: Building) -> List<Change> {
  [:swap_deeds(person, building), :seize(person, building), :buy(person, building)]
}

fn for_fate(person: Person, fate: Fate, now: Village) -> List<Change> {
  if fate != :dead and not now.is_resident(person) { return [:restore(person)] }
  Removal.all
    .filter(removal => removal_fate(removal) == fate)
    .map(removal => Change.remove(person, removal))
}

fn for_wedding(partner: Person?, now: Village) -> List<Change> {
  if now.spouse is some(spouse) { return [:annul, :remove(spouse, :kill)] }
  Person.all
    .filter(person => partner is none or partner == person)
    .map(person => Change.wed(person))
}

fn for_love(then: Village, now: Village) -> List<Change> {
  var ideas = now.neighbors().map(person => Change.remove(person, :transform))
  living = Person.all.filter(person => person != :you and now.fate(person) != :dead)
  for person in living.sorted_by(each => -now.amount(each, :fondness)).first_items(2) {
    ideas += for_comparison(:just(person), :fondness, :at_least, :number(love), then, now)
  }

  ideas
}

// The person or building at position `at` in its table is `size` short of where it should be. It
// can go `way` by that much, or its rival can go the opposite way.
data Gap { at: Int, rival: Int?, way: Way, size: Int }

fn note_gap(
  edit gaps: List<Gap>,
  at: Int,
  rival: Int?,
  relation: Relation,
  amount: Int,
  target: Int,
) {
  if relation.holds(amount, target) { return }
  goal = match relation {
    :above => target + 1
    :below => target - 1
    :at_least | :exactly | :at_most => target
  }

  gaps.push(Gap {
    at,
    rival,
    way: if goal > amount { :up } else { :down },
    size: (goal - amount).abs(),
  })
}

// The widest gap, and those that point the same way. Then the same gaps as their rivals see them.
fn sides(gaps: [Gap]) -> List<List<Gap>> {
  widest = gaps.max_by(gap => gap.size) else return []
  own = gaps.filter(gap => gap.way == widest.way).sorted_by(gap => -gap.size)
  theirs = own.filter_map(gap => gap.rival.map(rival => Gap {
    at: rival,
    rival: gap.at,
    way: gap.way.opposite(),
    size: gap.size,
  }))

  if theirs.is_empty() { [own] } else { [own, theirs] }
}

// How far each one has to move to close all of its gaps, or as far as `limit` lets it.
fn shares_for(gaps: [Gap], limit: fn(Int) -> Int) -> Shares {
  var shares: Shares = [0; 6]
  for gap in gaps {
    shares[gap.at] = max(shares[gap.at], min(gap.size, limit(gap.at)))
  }

  shares
}

// How much the one at `at` has to take from `victim`. Robbing a rival closes that gap from both
// ends.
fn loot(gaps: [Gap], at: Int, victim: Int) -> Int {
  var most = 0
  for gap in gaps {
    if gap.at == at {
      most = max(most, if gap.rival == victim { gap.size.ceil_div(2) } else { gap.size })
    }
  }

  most
}

fn for_comparison(
  who: Who,
  quality: Quality,
  relation: Relation,
  standard: Standard<Person>,
  then: Village,
  now: Village,
) -> List<Change> {
  var gaps = List<Gap>()
  for person in Person.all.filter(each => who.counts(each, now)) {
    if standard is :rest and not now.is_resident(person) { return [:restore(person)] }
    amount = now.amount(person, quality)
    match standard {
      :number(number) => note_gap(edit gaps, Int(person), none, relation, amount, number)
      :before(offset) => note_gap(
        edit gaps,
        Int(person),
        none,
        relation,
        amount,
        then.amount(person, quality) + offset,
      )
      :rival(_) | :rest => for rival in Person.all {
        is_rival = if standard is :rest {
          now.is_resident(rival)
        } else {
          standard == :rival(rival)
        }

        if not is_rival or rival == person { continue }
        note_gap(edit gaps, Int(person), Int(rival), relation, amount, now.amount(rival, quality))
      }
    }
  }

  var ideas = close_personal_gaps(gaps, quality, now)
  for side, each in sides(gaps) {
    is_named = if side == 0 { who is :just(_) } else { standard is :rival(_) }
    worst = each.first_where(gap => gap.at != Int(Person.you)) else continue
    ideas += riddance(Person.all[worst.at], quality, is_named)
  }

  ideas
}

// Any removal takes someone out of a group. One who is named still counts, but may be changed by
// it.
fn riddance(person: Person, quality: Quality, is_named: Bool) -> List<Change> {
  if not is_named { return removals(person) }
  match quality {
    :age => []
    :fondness => removals(person)
    else => [:remove(person, :kill)]
  }
}

fn close_personal_gaps(all_gaps: [Gap], quality: Quality, now: Village) -> List<Change> {
  var ideas = List<Change>()
  for gaps in sides(all_gaps) {
    Gap { at, way, .. } = gaps[0]
    shares = shares_for(gaps, each => leeway(now, Person.all[each], quality, way))
    if shares.sum() == 0 { continue }
    if way != quality.better {
      ideas.push(:spoil(quality, shares))
      continue
    }

    ideas.push(:conjure(quality, shares))
    if shares[at] == 0 { continue }
    ideas.push(:barter(quality, Person.all[at], shares[at]))

    // Between equal efforts he takes the first, so the victim is whoever has the most to lose.
    for victim in Person.all.sorted_by(each => -leeway(now, each, quality, way.opposite())) {
      amount = min(
        min(loot(gaps, at, Int(victim)), shares[at]),
        leeway(now, victim, quality, way.opposite()),
      )
      if amount > 0 { ideas.push(:steal(quality, victim, Person.all[at], amount)) }
    }
  }

  ideas
}

fn for_size(
  places: Places,
  relation: Relation,
  standard: Standard<Place>,
  then: Village,
  now: Village,
) -> List<Change> {
  measured = if places is :one(place) {
    [place]
  } else {
    Building.all.map(each => Place.named(each))
  }

  var gaps = List<Gap>()
  for place in measured {
    building = place.building(now) else return moves(place, :up, now)
    rooms = now.rooms(building)
    match standard {
      :number(number) => note_gap(edit gaps, Int(building), none, relation, rooms, number)
      :before(offset) =>
        note_gap(edit gaps, Int(building), none, relation, rooms, place.rooms(then) + offset)
      :rival(rival) => if rival.building(now) != building or places is :one(_) {
        note_gap(
          edit gaps,
          Int(building),
          rival.building(now).map(each => Int(each)),
          relation,
          rooms,
          rival.rooms(now),
        )
      }
      :rest => for rival in Building.all.filter(each => each != building) {
        note_gap(edit gaps, Int(building), Int(rival), relation, rooms, now.rooms(rival))
      }
    }
  }

  widest = gaps.max_by(gap => gap.size) else return []
  var ideas = close_building_gaps(gaps.filter(gap => gap.rival != gap.at), now)
  if places is :one(place) { ideas += moves(place, widest.way, now) }
  if standard is :rival(rival) { ideas += moves(rival, widest.way.opposite(), now) }
  ideas
}

// Someone's house also gets bigger or smaller if they come to own another.
fn moves(place: Place, way: Way, now: Village) -> List<Change> {
  :home(person) = place else return []
  var ideas = List<Change>()
  for building in Building.all.sorted_by(each => now.rooms(each)) {
    if (now.rooms(building) - place.rooms(now)) * way.sign() <= 0 { continue }
    if way is :up {
      ideas += acquisitions(person, building)
    } else {
      ideas.push(:swap_deeds(person, building))
    }
  }

  ideas
}

fn close_building_gaps(all_gaps: [Gap], now: Village) -> List<Change> {
  var ideas = List<Change>()
  for gaps in sides(all_gaps) {
    Gap { at, way, .. } = gaps[0]
    if way is :down {
      ideas.push(:shrink(shares_for(gaps, each => now.rooms(Building.all[each]))))
      continue
    }

    shares = shares_for(gaps, each => max_amount - now.rooms(Building.all[each]))
    ideas += [:build(shares), :mortgage(Building.all[at], shares[at])]
    for victim in Building.all.sorted_by(each => -now.rooms(each)) {
      rooms = min(min(loot(gaps, at, Int(victim)), shares[at]), now.rooms(victim))
      if rooms > 0 { ideas.push(:steal_rooms(victim, Building.all[at], rooms)) }
    }
  }

  ideas
}
