// The three wagers: their terms, how they're settled, and what he says of them.
import ./aims { Aim }
import ./english { counted, listed }
import ./game { Game }
import ./life
import ./page { Page }
import ./village { Person, Village }

pub table Wager | title: Str          | word_limit: Int {
  upstart       | "The Upstart"       | 16
  good_neighbor | "The Good Neighbor" | 12
  paragon       | "The Paragon"       | 9
}

table aims_of(wager: Wager) -> List<Aim> {
  :upstart       => [:richest, :house_over_mill, :mayor]
  :good_neighbor => [:bram_solvent, :crane_healthy, :wren_housed, :mill_over_inn, :dora_mayor]
  :paragon       => [:richest, :strongest, :youngest, :house_over_manor, :married_to_wren, :loved_by_wren]
}

fn Wager.number(self) -> Int { Int(self) + 1 }

pub fn numbered(word: Str) -> Wager? { Wager.all.first_where(wager => word == "{wager.number()}") }

// A word is a run of letters, digits and apostrophes, and "1,000" is one.
pub fn word_count(line: Str) -> Int {
  chars = line.char_list()
  var count = 0, was_in_word = false
  for at, char in chars {
    is_in_number = char == ','
      and 0 < at < chars.size - 1
      and chars[at - 1].is_digit()
      and chars[at + 1].is_digit()
    is_in_word = english.is_word_char(char) or is_in_number
    if is_in_word and not was_in_word { count += 1 }
    was_in_word = is_in_word
  }

  count
}

pub type Outcome = won | neighbor_died | out_of_fingers

pub spec fn Wager.is_won(self, village: Village) -> Bool {
  (every aim in aims_of(self) { aims.is_so(aim, village) })
    and every person: Person { not life.paid(person, village) }
}

pub spec fn has_a_death(village: Village) -> Bool {
  any person: Person { person != :you and village.fate(person) == :dead }
}

// Returns none while the wager is still open.
pub fn Wager.outcome(self, game: Game) -> Outcome? {
  claim (result == :won) == @is_won(game.village)
  claim (result == :neighbor_died) == has_a_death(game.village)
  claim (result == :out_of_fingers)
    == (game.granted.size == 8 and not @is_won(game.village) and not has_a_death(game.village))

  if @unmet_aims(game.village).is_empty() and life.payers(game.village).is_empty() { return :won }
  if not the_dead(game.village).is_empty() { return :neighbor_died }
  if game.fingers_left() == 0 { :out_of_fingers } else { none }
}

fn Wager.unmet_aims(self, village: Village) -> List<Aim> {
  aims_of(self).filter(aim => not aim.is_met(village))
}

fn the_dead(village: Village) -> List<Person> {
  Person.all.filter(person => village.fate(person) is :dead)
}

pub fn list(edit page: Page) {
  for wager in Wager.all {
    page.say(
      "Wager {wager.number()}, {wager.title}, in wishes of at most {wager.word_limit} words:"
    )
    for aim in aims_of(wager) { page.item(aim.words) }
  }

  page.say(
    "You win at the first grant after which every aim is met and nobody has paid, not even you. You lose if a neighbor dies, or if the eighth grant doesn't win. Someone has paid if they're no longer a resident, or are worse off than at the start in rooms, coins, debt, age, health, strength, wits or looks."
  )
  page.say(
    `An aim doesn't bind him, so one that's met may come undone. He refuses a wish that's wholly true already. To take a wager, type "wager 1", "wager 2" or "wager 3" before a finger has gone.`
  )
}

pub fn Wager.show_standing(self, village: Village, edit page: Page) {
  page.say("Your standing in wager {@number()}, {@title}:")
  for aim in aims_of(self) {
    if aim.is_met(village) {
      page.item("met: {aim.words}")
    } else {
      page.item("not met: {aim.words} ({aim.facts(village)})")
    }
  }

  payers = life.payers(village)
  page.say(if payers.is_empty() { "Nobody has paid." } else { "Who has paid:" })
  for person in payers {
    page.item("{person.title}: {life.losses(person, village).join(", ")}")
  }
}

// What he says in place of a verdict.
pub fn Wager.settlement(self, outcome: Outcome, game: Game, effort: Int) -> Text {
  match outcome {
    :won => {
      left = game.fingers_left()
      spare = if left == 0 { "no finger" } else { counted(left, "finger") }
      "You have won {@title}, with {spare} to spare. In all, you cost him {counted(effort, "yawn")}. \"Every aim met, and nobody paid but me,\" he says. \"That's the last time I gamble.\""
    }
    :neighbor_died => "You have lost {@title}, because {who_has(the_dead(game.village))} died. \"There's no making that good,\" he says, and turns over."
    :out_of_fingers => "You have lost {@title}, because all eight wishes are spent, and {@shortfall(game.village)}. \"And I never even sat up,\" he says."
  }
}

fn Wager.shortfall(self, village: Village) -> Text {
  (unmet, payers) = (@unmet_aims(village).size, life.payers(village))
  var reasons = List<Text>()
  if unmet > 0 {
    reasons.push(
      "{unmet} of the {aims_of(self).size} aims {if unmet == 1 { "is" } else { "are" }} not met"
    )
  }

  if not payers.is_empty() { reasons.push("{who_has(payers)} paid") }
  reasons.join(", and ")
}

// "Bram has" or "you and Bram have".
fn who_has(people: [Person]) -> Text {
  verb = if people is [person] and person != :you { "has" } else { "have" }
  "{listed(people.map(person => Text(person.title)))} {verb}"
}
