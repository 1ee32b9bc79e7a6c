// The state of the player's life, after each grant and at the end.
import ./english { capitalized, counted, listed }
import ./survey { feeling }
import ./village {
  Building, Person, Quality, Village, hatred, liking, love, own_qualities, progress,
}

pub fn describe(village: Village) -> Text {
  [body(village), lodging(village), purse(village), company(village)].join(" ")
}

// A middling score isn't worth a word.
table epithet(quality: Quality, score: Int) -> Text? {
  :health   | 0..=2  => "coughing"
  :health   | 8..=10 => "hale"
  :strength | 0..=2  => "weak as a kitten"
  :strength | 8..=10 => "strong as an ox"
  :wits     | 0..=2  => "puzzled by gates"
  :wits     | 8..=10 => "sharp as a billhook"
  :looks    | 0..=2  => "hard to look at"
  :looks    | 8..=10 => "lovely to look at"
  _         | _      => none
}

fn body(village: Village) -> Text {
  var traits = ["{village.amount(:you, :age)}"]
    + Quality.all.filter_map(quality => epithet(quality, village.amount(:you, quality)))
  if village.mayor == :you { traits.push("the mayor") }
  "You are {listed(traits)}."
}

fn lodging(village: Village) -> Text {
  home = village.home(:you) else return "You sleep under a hedge that you laid yourself."
  rooms = village.rooms(home)
  others = Building.all.filter(building => building != home and village.owner(building) == :you)
  also = if others.is_empty() {
    ""
  } else {
    ", and own {listed(others.map(building => "the {building.name}"))} too"
  }

  if rooms == 0 {
    "You sleep in the rubble of the {home.name}{also}."
  } else {
    "You have {counted(rooms, "room")} at the {home.name}{also}."
  }
}

fn purse(village: Village) -> Text {
  (coins, debt) = (village.amount(:you, :coins), village.amount(:you, :debt))
  holding = if coins == 0 {
    "Your purse is empty"
  } else {
    "Your purse holds {counted(coins, "coin")}"
  }

  if debt == 0 { return "{holding}." }
  "{holding}, and you owe {debt.with_commas()}{if debt > coins { ": a bailiff has moved into your garden" } else { "" }}."
}

fn company(village: Village) -> Text {
  var sentences = List<Text>()
  if village.spouse is some(spouse) {
    how = match village.fate(spouse) {
      :spaniel => "is a spaniel"
      :exiled => "lives overseas"
      :resident | :dead => feeling(village.amount(spouse, :fondness))
    }

    sentences.push("You are married to {spouse.title}, who {how}.")
  }

  neighbors = village.neighbors()
  friends = neighbors.filter(person => village.amount(person, :fondness) >= liking)
  enemies = neighbors.filter(person => village.amount(person, :fondness) <= hatred)
  dogs = Person.all.filter(person => village.fate(person) is :spaniel and village.spouse != person)
  if neighbors.is_empty() {
    sentences.push("Yours is the only human voice in the village.")
  } else if friends.is_empty() {
    sentences.push("No neighbor calls you a friend.")
  } else {
    sentences.push(they(friends, "is glad to see you.", "are glad to see you."))
  }

  if not enemies.is_empty() {
    sentences.push(they(enemies, "spits when you pass.", "spit when you pass."))
  }

  if not dogs.is_empty() {
    sentences.push(they(dogs, "sleeps on your feet.", "sleep on your feet."))
  }

  sentences.join(" ")
}

fn they(people: [Person], one_does: Str, several_do: Str) -> Text {
  "{listed(people.map(person => Text(person.title)))} {if people.size == 1 { one_does } else { several_do }}"
}

fn rooms_owned(person: Person, village: Village) -> Int {
  Building.all
    .filter(building => village.owner(building) == person)
    .sum(building => village.rooms(building))
}

// How each part of someone's lot has gone since the start. Positive is for the better.
fn fortunes(person: Person, village: Village) -> List<Int> {
  start = Village.new()
  own_qualities.map(quality => progress(person, quality, start, village))
    + [rooms_owned(person, village) - rooms_owned(person, start)]
}

// The claims below restate the rules of the verdict from NOTES.md, and share no helper with its
// code.
spec fn rooms_of(person: Person, village: Village) -> Int {
  village.properties.sum(house => if house.owner == person { house.rooms } else { 0 })
}

// Whether any part of someone's lot is better in `good` than in `bad`.
spec fn is_partly_better(person: Person, good: Village, bad: Village) -> Bool {
  rooms_of(person, good) > rooms_of(person, bad)
    or good.amount(person, :debt) < bad.amount(person, :debt)
    or good.amount(person, :age) < bad.amount(person, :age)
    or any quality in [Quality.coins, :health, :strength, :wits, :looks] {
      good.amount(person, quality) > bad.amount(person, quality)
    }
}

pub spec fn paid(person: Person, village: Village) -> Bool {
  village.fate(person) != :resident or is_partly_better(person, Village.new(), village)
}

spec fn a_neighbor_paid(village: Village) -> Bool {
  any person: Person { person != :you and paid(person, village) }
}

spec fn warming(person: Person, village: Village) -> Int {
  if person == :you or village.fate(person) != :resident { return 0 }
  village.amount(person, :fondness) - Village.new().amount(person, :fondness)
}

spec fn gained(village: Village) -> Bool {
  is_partly_better(:you, village, Village.new())
    or village.mayor == :you
    or (any person: Person {
      village.spouse == person
        and village.fate(person) == :resident
        and village.amount(person, :fondness) >= 9
    })
    or Person.all.sum(person => warming(person, village)) > 0
}

fn is_worse_off(person: Person, village: Village) -> Bool {
  claim result == paid(person, village)

  not village.is_resident(person) or fortunes(person, village).any(change => change < 0)
}

// Everyone who has paid for the wishes, the player included.
pub fn payers(village: Village) -> List<Person> {
  claim every person: Person { result.has(person) == paid(person, village) }

  Person.all.filter(person => is_worse_off(person, village))
}

// What someone has paid since the start. For one who's no longer a resident, it's just their fate.
pub fn losses(person: Person, village: Village) -> List<Text> {
  if not village.is_resident(person) { return [village.fate(person).name] }
  start = Village.new()
  var lost = own_qualities
    .filter(quality => progress(person, quality, start, village) < 0)
    .map(
      quality => loss(quality.name, start.amount(person, quality), village.amount(person, quality))
    )
  (had, has) = (rooms_owned(person, start), rooms_owned(person, village))
  if has < had { lost.push(loss("rooms", had, has)) }
  lost
}

fn loss(name: Str, was: Int, now: Int) -> Text {
  "{name} from {was.with_commas()} to {now.with_commas()}"
}

fn is_happily_married(village: Village) -> Bool {
  spouse = village.spouse else return false
  village.is_resident(spouse) and village.amount(spouse, :fondness) >= love
}

fn has_gained(village: Village) -> Bool {
  claim result == gained(village)

  fortunes(:you, village).any(change => change > 0)
    or village.mayor == :you
    or is_happily_married(village)
    or village.neighbors().sum(person => progress(person, :fondness, Village.new(), village)) > 0
}

const victory: Str = `"You got what you wanted, and nobody paid for it but me," he says, rubbing his back. "I hope we never meet again." You have beaten the devil.`

table verdict(has_gained: Bool, has_paid: Bool, others_paid: Bool) -> Str {
  true  | false | false => victory
  true  | false | true  => `"You did nicely," he says, "and it was all on the neighbors. If you ever want a job, look me up."`
  true  | true  | false => `"You paid your own way," he says. "Very decent. I never know what to say to decent people."`
  true  | true  | true  => `"A bit of you, a bit of them," he says. "That's how it usually goes. I hardly had to sit up."`
  false | _     | true  => `"Nothing for yourself, and the neighbors suffered anyway," he says. "I do admire an amateur."`
  false | true  | false => `"Eight wishes, and you're worse off than when you came," he says. "I'll be dining out on this."`
  false | false | false => `"Eight wishes, and nothing for yourself," he says. "I don't understand it, but it was restful."`
}

// The paragraphs that end a game in which all eight wishes were granted.
pub fn epilogue(village: Village, effort: Int) -> List<Text> {
  claim result.size == 3
    and result[1] == verdict(gained(village), paid(:you, village), a_neighbor_paid(village))

  // The player is told that they've won if, and only if, they gained and nobody at all paid.
  claim (result[1] == victory)
    == (gained(village) and every person: Person { not paid(person, village) })

  // Those who are named as the worse for it are just the neighbors who paid.
  claim before they(named, _, _) {
    every person: Person {
      named.has(person) == (person != :you and paid(person, village))
    }
  }

  claim they.calls.size == if a_neighbor_paid(village) { 1 } else { 0 }

  victims = payers(village).filter(person => person != :you)
  toll = if victims.is_empty() {
    "No neighbor is the worse for it."
  } else {
    they(victims, "is the worse for it.", "are the worse for it.")
  }

  [
    "The last finger lies flat, and the devil climbs out, red and damp, about the size of a plum. In all, you cost him {counted(effort, "yawn")}. {toll}",
    verdict(has_gained(village), is_worse_off(:you, village), not victims.is_empty()),
    "He is asleep before he reaches the hedge. Every word you wished is still true.",
  ]
}
