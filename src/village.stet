// The village of Nether Mallow: who lives there, what they have, and what stands in it.

// No count in the village is larger, which keeps all of the devil's sums in range.
pub const max_amount = 1_000_000_000_000

pub type Amount = Int where 0 <= it <= max_amount

pub table Person | title: Str | role: Str     | their: Str | them: Str {
  you            | "you"      | "hedge-layer" | "your"     | "you"
  agnes          | "Agnes"    | "miller"      | "her"      | "her"
  bram           | "Bram"     | "smith"       | "his"      | "him"
  crane          | "Crane"    | "squire"      | "his"      | "him"
  dora           | "Dora"     | "innkeeper"   | "her"      | "her"
  wren           | "Wren"     | "shepherd"    | "her"      | "her"
}

pub type Building = cottage | mill | forge | manor | inn | hut

pub type Way = up | down

pub fn Way.opposite(self) -> Way {
  if self is :up { :down } else { :up }
}

pub fn Way.sign(self) -> Int {
  if self is :up { 1 } else { -1 }
}

// What can be measured about a person. `better` is the way that they'd like it to go. Fondness is
// how much a neighbor likes the player, so the player's own never changes.
pub table Quality | lowest: Amount | highest: Amount | better: Way {
  coins           | 0              | max_amount      | :up
  debt            | 0              | max_amount      | :down
  age             | 18             | 120             | :down
  health          | 0              | 10              | :up
  strength        | 0              | 10              | :up
  wits            | 0              | 10              | :up
  looks           | 0              | 10              | :up
  fondness        | 0              | 10              | :up
}

// The qualities that make up someone's own lot. Fondness says more about the player.
pub const own_qualities = Quality.all.filter(quality => quality != :fondness)

// Fondness at which a neighbor loves, likes, doesn't care about and hates the player.
pub const love = 9
pub const liking = 7
pub const indifference = 5
pub const hatred = 2

// Only a resident counts as someone in the village.
pub type Fate = resident | exiled | spaniel | dead

pub data Villager { amounts: [Amount; 8], fate: Fate = :resident }
pub data Property { owner: Person, rooms: Amount }

pub data Village {
  villagers: [Villager; 6],
  properties: [Property; 6],
  spouse: Person? = none,  // the player's
  mayor: Person? = none,
  thefts: Size = 0,
}

pub fn Village.new() -> Village {
  Village {
    // In the order of Person, each with coins, debt, age, health, strength, wits, looks, fondness.
    villagers: [
      Villager { amounts: [12, 0, 34, 5, 4, 5, 4, 5] },
      Villager { amounts: [45, 0, 52, 6, 6, 7, 4, 6] },
      Villager { amounts: [10, 30, 38, 8, 9, 3, 6, 7] },
      Villager { amounts: [240, 0, 71, 3, 2, 6, 2, 2] },
      Villager { amounts: [70, 0, 45, 5, 4, 8, 7, 4] },
      Villager { amounts: [3, 0, 27, 9, 5, 5, 8, 5] },
    ],
    // In the order of Building.
    properties: [
      Property { owner: :you, rooms: 2 },
      Property { owner: :agnes, rooms: 6 },
      Property { owner: :bram, rooms: 3 },
      Property { owner: :crane, rooms: 12 },
      Property { owner: :dora, rooms: 7 },
      Property { owner: :wren, rooms: 1 },
    ],
    mayor: :crane,
  }
}

pub fn Village.amount(self, person: Person, quality: Quality) -> Amount {
  @villagers[Int(person)].amounts[Int(quality)]
}

pub fn Village.set_amount(edit self, person: Person, quality: Quality, amount: Amount) {
  @villagers[Int(person)].amounts[Int(quality)] = amount
}

pub fn Village.fate(self, person: Person) -> Fate { @villagers[Int(person)].fate }

pub fn Village.is_resident(self, person: Person) -> Bool { @fate(person) is :resident }

pub fn Village.rooms(self, building: Building) -> Amount { @properties[Int(building)].rooms }

pub fn Village.owner(self, building: Building) -> Person { @properties[Int(building)].owner }

pub spec fn Village.is_biggest_of(self, person: Person, building: Building) -> Bool {
  @owner(building) == person
    and every other: Building { @owner(other) != person or @rooms(other) <= @rooms(building) }
}

// A person's house is the biggest building that they own.
pub fn Village.home(self, person: Person) -> Building? {
  claim if result is some(house) {
    @is_biggest_of(person, house)
  } else {
    every building: Building { @owner(building) != person }
  }

  var home: Building? = none
  for building in Building.all {
    if @owner(building) != person { continue }
    if home is some(best) and @rooms(best) >= @rooms(building) { continue }
    home = building
  }

  home
}

// Positive if the quality got better.
pub fn progress(person: Person, quality: Quality, before: Village, after: Village) -> Int {
  (after.amount(person, quality) - before.amount(person, quality)) * quality.better.sign()
}

// The residents other than the player.
pub fn Village.neighbors(self) -> List<Person> {
  Person.all.filter(person => person != :you and @is_resident(person))
}

test "a person's house is the biggest that they own" {
  var village = Village.new()
  expect village.home(:you) == :cottage

  village.properties[Int(Building.mill)].owner = :you
  village.properties[Int(Building.hut)].owner = :you
  expect village.home(:you) == :mill
  expect village.home(:agnes) is none
}

test "everyone starts within each quality's range" {
  quality = each(Quality.all)
  expect quality.lowest <= Village.new().amount(each(Person.all), quality) <= quality.highest
}
