// The changes that the devil can make, what each costs him, and what each does to the village.
// The neighbors' feelings are part of what a change does, so a wish is judged after they react.
import ./village { Amount, Building, Fate, Person, Quality, Village, Way, indifference, max_amount }

// An amount for each person, or for each building, in the order of their table.
pub type Shares = [Amount; 6]

pub fn one_share(at: Int, amount: Amount) -> Shares {
  var shares: Shares = [0; 6]
  shares[at] = amount
  shares
}

pub type Removal = exile | transform | kill

pub table removal_fate(removal: Removal) -> Fate {
  :exile     => :exiled
  :transform => :spaniel
  :kill      => :dead
}

pub type Change =
  | spoil(Quality, Shares)
  | steal(Quality, from: Person, to: Person, Amount)
  | barter(Quality, Person, Amount)  // for the price that `price` gives
  | conjure(Quality, Shares)
  | remove(Person, Removal)
  | restore(Person)
  | shrink(Shares)
  | steal_rooms(from: Building, to: Building, Amount)
  | mortgage(Building, Amount)
  | build(Shares)
  | swap_deeds(Person, Building)  // for that person's house
  | seize(Person, Building)
  | buy(Person, Building)
  | wed(Person)
  | annul
  | rig_election(Person)
  | elect(Person)
  | depose

// He moves this much of a quality for the same effort as one point of health.
table handful(quality: Quality) -> Int {
  :coins or :debt => 20
  :age            => 4
  else            => 1
}

fn handfuls(quality: Quality, amount: Amount) -> Int { amount.ceil_div(handful(quality)) }

// What it takes him to start on a theft or a barter. Which is easier depends on the quality, so
// that he has more than one habit.
table sneaking(quality: Quality) -> Int {
  :wits or :looks => 4
  else            => 2
}

table haggling(quality: Quality) -> Int {
  :coins or :health or :strength => 3
  else                           => 1
}

// Crane signs whatever he's handed, and Wren has to be fetched from the hills.
table wedding_effort(person: Person) -> Int {
  :crane => 3
  :dora  => 4
  :wren  => 6
  else   => 5
}

// Effort is counted in yawns.
pub fn Change.effort(self) -> Int {
  match self {
    :spoil(quality, shares) => 2 + shares.sum(share => handfuls(quality, share))
    :steal(quality, _, _, amount) => sneaking(quality) + 2 * handfuls(quality, amount)
    :barter(quality, _, amount) => haggling(quality) + 2 * handfuls(quality, amount)
    :conjure(quality, shares) => 6 + 5 * shares.sum(share => handfuls(quality, share))
    :remove(_, :exile) => 5
    :remove(_, :transform) => 7
    :remove(_, :kill) => 9
    :restore(_) => 12
    :shrink(shares) => 1 + shares.sum()
    :steal_rooms(_, _, rooms) => 2 + 2 * rooms
    :mortgage(_, rooms) => 3 + 3 * rooms
    :build(shares) => 6 + 5 * shares.sum()
    :swap_deeds(_, _) => 9
    :seize(_, _) => 12
    :buy(_, _) => 25
    :wed(person) => wedding_effort(person)
    :annul => 10
    :rig_election(_) => 4
    :elect(_) => 20
    :depose => 6
  }
}

// The one change that does the work of both, if they're the same trick.
pub fn Change.joined_with(self, other: Change) -> Change? {
  match (self, other) {
    (:spoil(quality, a), :spoil(same, b)) if quality == same => :spoil(quality, try total(a, b))
    (:conjure(quality, a), :conjure(same, b)) if quality == same =>
      :conjure(quality, try total(a, b))
    (:shrink(a), :shrink(b)) => :shrink(try total(a, b))
    (:build(a), :build(b)) => :build(try total(a, b))
    (:steal(quality, from, to, a), :steal(_, _, _, b)) if other == :steal(quality, from, to, b) =>
      :steal(quality, from, to, try Amount.of(a + b))
    (:barter(quality, person, a), :barter(_, _, b)) if other == :barter(quality, person, b) =>
      :barter(quality, person, try Amount.of(a + b))
    (:steal_rooms(from, to, a), :steal_rooms(_, _, b)) if other == :steal_rooms(from, to, b) =>
      :steal_rooms(from, to, try Amount.of(a + b))
    (:mortgage(building, a), :mortgage(same, b)) if building == same =>
      :mortgage(building, try Amount.of(a + b))
    else => none
  }
}

fn total(first: Shares, second: Shares) -> Shares? {
  var sums = first
  for at, share in second { sums[at] = try Amount.of(sums[at] + share) }
  sums
}

// The payer's quality gets worse by this amount.
pub data Price { payer: Person, quality: Quality, amount: Int }

pub fn price(quality: Quality, person: Person, amount: Amount) -> Price {
  match quality {
    :coins => Price { payer: person, quality: :debt, amount: 2 * amount }
    :debt => Price { payer: person, quality: :coins, amount }
    :age => Price { payer: person, quality: :wits, amount: handfuls(:age, amount) }
    :health => Price { payer: person, quality: :strength, amount }
    :strength => Price { payer: person, quality: :looks, amount }
    :wits => Price { payer: person, quality: :age, amount: 7 * amount }
    :looks => Price { payer: person, quality: :wits, amount }
    :fondness => Price { payer: :you, quality: :coins, amount: 5 * amount }
  }
}

pub const coins_per_room = 30

type Impossible {}

// What "without stealing" forbids. Each change is named, so that a new one has to be placed.
pub spec fn is_theft(change: Change) -> Bool {
  match change {
    :steal(_, _, _, _) | :steal_rooms(_, _, _) | :seize(_, _) => true
    :spoil(_, _) | :barter(_, _, _) | :conjure(_, _) | :remove(_, _) | :restore(_) => false
    :shrink(_) | :mortgage(_, _) | :build(_) | :swap_deeds(_, _) | :buy(_, _) => false
    :wed(_) | :annul | :rig_election(_) | :elect(_) | :depose => false
  }
}

// Whether somebody looks robbed, judging by the two villages alone. Feelings are left out, since
// the same change can warm one neighbor and cool another.
spec fn shows_a_theft(before: Village, after: Village) -> Bool {
  is_carried_off = any quality: Quality {
    quality != :fondness
      and (any loser: Person { after.amount(loser, quality) < before.amount(loser, quality) })
      and (any gainer: Person {
        after.amount(gainer, quality) > before.amount(gainer, quality)
      })
  }

  are_rooms_moved = (any building: Building { after.rooms(building) < before.rooms(building) })
    and (any building: Building { after.rooms(building) > before.rooms(building) })
  is_taken_for_nothing = any building: Building {
    after.owner(building) != before.owner(building) and not is_paid_for(building, before, after)
  }

  is_carried_off or are_rooms_moved or is_taken_for_nothing
}

// The old owner has got 30 coins for each room, or another building.
spec fn is_paid_for(building: Building, before: Village, after: Village) -> Bool {
  seller = before.owner(building)
  after.amount(seller, :coins) == before.amount(seller, :coins) + 30 * before.rooms(building)
    or any other: Building {
      before.owner(other) != seller and after.owner(other) == seller
    }
}

// The player is never removed, and the dead never come back.
pub spec fn are_fates_lawful(before: Village, after: Village) -> Bool {
  (after.is_resident(:you) or not before.is_resident(:you))
    and every person: Person { before.fate(person) != :dead or after.fate(person) == :dead }
}

// Returns the village after the change, or none if the change can't be made there.
pub fn Change.applied_to(self, village: Village) -> Village? {
  // Every theft is counted, and nothing else is.
  claim if result is some(after) {
    after.thefts == village.thefts + if is_theft(self) { 1 } else { 0 }
  }

  claim if result is some(after) { are_fates_lawful(village, after) }

  // No change robs anyone under another name.
  claim if result is some(after) and shows_a_theft(village, after) { is_theft(self) }

  var after = village
  apply(edit after, self) catch _ { return none }
  after
}

fn apply(edit village: Village, change: Change) {
  claim if succeeds and shows_a_theft(old village, village) { is_theft(change) }
  claim are_fates_lawful(old village, village)

  match change {
    :spoil(quality, shares) => for person in Person.all {
      invariant all_moved(quality, quality.better.opposite(), old village, village)

      if shares[Int(person)] == 0 { continue }
      improve(edit village, person, quality, -shares[Int(person)])
      if quality != :fondness { react(edit village, person, -2) }
    }
    :steal(quality, from, to, amount) => {
      demand(from != to and village.is_resident(from))
      improve(edit village, from, quality, -amount)
      improve(edit village, to, quality, amount)
      if quality != :fondness { react(edit village, from, -2) }
      village.thefts += 1
    }
    :barter(quality, person, amount) => {
      cost = price(quality, person, amount)
      improve(edit village, person, quality, amount)
      improve(edit village, cost.payer, cost.quality, -cost.amount)
    }
    :conjure(quality, shares) => {
      for person in Person.all {
        invariant all_moved(quality, quality.better, old village, village)

        if shares[Int(person)] == 0 { continue }
        improve(edit village, person, quality, shares[Int(person)])
        if quality != :fondness { react(edit village, person, 1) }
      }

      if is_for_you_alone(shares) { gossip(edit village, -1) }
    }
    :remove(person, removal) => remove(edit village, person, removal)
    :restore(person) => {
      demand(village.fate(person) is :exiled | :spaniel)
      was_spaniel = village.fate(person) is :spaniel
      village.villagers[Int(person)].fate = :resident
      if was_spaniel { village.set_amount(person, :fondness, 0) }
    }
    :shrink(shares) => for building in Building.all {
      invariant all_resized(:down, old village, village)

      if shares[Int(building)] == 0 { continue }
      add_rooms(edit village, building, -shares[Int(building)])
      react(edit village, village.owner(building), -2)
    }
    :steal_rooms(from, to, rooms) => {
      demand(village.owner(from) != village.owner(to))
      add_rooms(edit village, from, -rooms)
      add_rooms(edit village, to, rooms)
      react(edit village, village.owner(from), -2)
      village.thefts += 1
    }
    :mortgage(building, rooms) => {
      add_rooms(edit village, building, rooms)
      improve(edit village, village.owner(building), :debt, -coins_per_room * rooms)
    }
    :build(shares) => for building in Building.all {
      invariant all_resized(:up, old village, village)

      if shares[Int(building)] == 0 { continue }
      add_rooms(edit village, building, shares[Int(building)])
      react(edit village, village.owner(building), 1)
    }
    :swap_deeds(person, building) => {
      home = village.home(person) else fail Impossible {}
      loser = convey(edit village, building, person)
      village.properties[Int(home)].owner = loser
      react(edit village, loser, -2)
    }
    :seize(person, building) => {
      loser = convey(edit village, building, person)
      react(edit village, loser, -4)
      village.thefts += 1
    }
    :buy(person, building) => {
      seller = convey(edit village, building, person)
      improve(edit village, seller, :coins, coins_per_room * village.rooms(building))
    }
    :wed(person) => {
      demand(person != :you and village.spouse is none and village.fate(person) != :dead)
      village.spouse = person
      react(edit village, person, -1)
    }
    :annul => {
      spouse = village.spouse else fail Impossible {}
      village.spouse = none
      react(edit village, spouse, -3)
    }
    :rig_election(person) => {
      install(edit village, person)
      gossip(edit village, -2)
    }
    :elect(person) => install(edit village, person)
    :depose => {
      mayor = village.mayor else fail Impossible {}
      village.mayor = none
      react(edit village, mayor, -2)
    }
  }
}

// A gift that nobody else shares makes the neighbors envious.
pub fn is_for_you_alone(shares: Shares) -> Bool { shares[Int(Person.you)] == shares.sum() }

fn demand(is_possible: Bool) {
  if not is_possible { fail Impossible {} }
}

// How far a person's quality can still go in one direction. The dead don't change, and a spaniel's
// love is constant.
pub fn leeway(village: Village, person: Person, quality: Quality, way: Way) -> Int {
  fate = village.fate(person)
  if fate is :dead or (quality is :fondness and (person is :you or fate is :spaniel)) { return 0 }
  amount = village.amount(person, quality)
  if way is :up { quality.highest - amount } else { amount - quality.lowest }
}

// A negative amount makes the quality worse.
fn improve(edit village: Village, person: Person, quality: Quality, amount: Int) {
  way = if amount < 0 { quality.better.opposite() } else { quality.better }
  demand(amount.abs() <= leeway(village, person, quality, way))
  village.set_amount(
    person,
    quality,
    village.amount(person, quality) + amount * quality.better.sign(),
  )
}

spec fn only_feelings_differ(before: Village, after: Village) -> Bool {
  after == Village { ..before, villagers: after.villagers }
    and (every person: Person { after.fate(person) == before.fate(person) })
    and every person: Person, quality: Quality {
      quality == :fondness or after.amount(person, quality) == before.amount(person, quality)
    }
}

// Nobody's amounts have changed, except for their feelings and for one quality that went one way.
spec fn all_moved(quality: Quality, way: Way, before: Village, after: Village) -> Bool {
  every person: Person, other: Quality {
    was = before.amount(person, other)
    now = after.amount(person, other)
    other == :fondness or now == was or (other == quality and (now > was) == (way == :up))
  }
}

spec fn all_resized(way: Way, before: Village, after: Village) -> Bool {
  only_feelings_differ(Village { ..before, properties: after.properties }, after)
    and every building: Building {
      after.owner(building) == before.owner(building)
        and (after.rooms(building) - before.rooms(building)) * way.sign() >= 0
    }
}

// Feelings go no further than the ends of their scale.
fn react(edit village: Village, person: Person, warmth: Int) {
  if person is :you or village.fate(person) is :spaniel | :dead { return }
  fondness = village.amount(person, :fondness) + warmth
  village.set_amount(
    person,
    :fondness,
    fondness.clamp(Quality.fondness.lowest, Quality.fondness.highest),
  )
}

fn gossip(edit village: Village, warmth: Int) {
  claim only_feelings_differ(old village, village)

  for person in Person.all {
    if village.is_resident(person) { react(edit village, person, warmth) }
  }
}

// He never removes the player, who has wishes left to make.
fn remove(edit village: Village, person: Person, removal: Removal) {
  claim village.properties == old village.properties
  claim every other: Person, quality: Quality {
    quality == :fondness or village.amount(other, quality) <= old village.amount(other, quality)
  }

  demand(person != :you and village.fate(person) != :dead)
  demand(removal is :kill or village.is_resident(person))
  village.villagers[Int(person)].fate = removal_fate(removal)
  if village.mayor == person { village.mayor = none }
  match removal {
    :exile => react(edit village, person, -3)
    :transform => village.set_amount(person, :fondness, Quality.fondness.highest)
    :kill => {
      for quality in [Quality.coins, :debt, :health, :strength, :wits, :looks] {
        village.set_amount(person, quality, 0)
      }

      village.set_amount(person, :fondness, indifference)
      if village.spouse == person { village.spouse = none }
      gossip(edit village, -1)
    }
  }
}

fn add_rooms(edit village: Village, building: Building, rooms: Int) {
  total = Amount.of(village.rooms(building) + rooms) else fail Impossible {}
  village.properties[Int(building)].rooms = total
}

// Gives a building to a new owner, and returns the old one.
fn convey(edit village: Village, building: Building, to: Person) -> Person {
  demand(village.owner(building) != to and village.fate(to) != :dead)
  replace(edit village.properties[Int(building)].owner, to)
}

fn install(edit village: Village, mayor: Person) {
  demand(village.is_resident(mayor) and village.mayor != mayor)
  village.mayor = mayor
}
