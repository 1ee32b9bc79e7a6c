// Tells what the devil does, and what came of it.
import ./changes { Change, Removal, Shares, coins_per_room, price }
import ./devil { Method }
import ./english { capitalized, counted, does, listed, quantity, whose }
import ./village { Building, Person, Quality, Village }

// A sentence or two for each of the method's changes.
pub fn account(method: Method, village: Village) -> Text {
  if method.changes.is_empty() {
    return "He opens one eye, sees that it's true already, and shuts it again."
  }

  var sentences = List<Text>(), now = village
  for run in method.changes.chunks_by(change => removal_in(change)) {
    // Neighbors who meet the same fate one after another share a sentence.
    shared = removal_in(run[0])
    if shared is some(removal) {
      sentences.push(removing(removal, run.filter_map(change => removed_by(change))))
    }

    for change in run {
      if shared is none { sentences.push(deed(change, now)) }
      now = change.applied_to(now) else panic("only a method that works is told")
    }
  }

  sentences.join(" ")
}

fn removal_in(change: Change) -> Removal? {
  if change is :remove(_, removal) { removal } else { none }
}

fn removed_by(change: Change) -> Person? {
  if change is :remove(person, _) { person } else { none }
}

fn removing(removal: Removal, people: [Person]) -> Text {
  names = listed(people.map(person => Text(person.title)))
  (are, spaniels) = if people.size == 1 { ("is", "a spaniel") } else { ("are", "spaniels") }
  match removal {
    :exile =>
      "He forges a letter about an inheritance overseas, and {names} {are} on the road by noon."
    :transform => "He sneezes in the direction of {names}, who {are} {spaniels} from then on."
    :kill => "He loosens one roof slate, and waits for {names} to walk under it."
  }
}

pub fn people_in(shares: Shares) -> Text {
  listed(Person.all.filter(person => shares[Int(person)] > 0).map(person => Text(person.title)))
}

pub fn buildings_in(shares: Shares) -> Text {
  listed(
    Building.all
      .filter(building => shares[Int(building)] > 0)
      .map(building => "the {building.name}")
  )
}

fn deed(change: Change, now: Village) -> Text {
  match change {
    :spoil(quality, shares) => spoiling(quality, people_in(shares))
    :steal(quality, from, to, amount) => stealing(quality, from, to, amount)
    :barter(quality, person, amount) => bartering(quality, person, amount)
    :conjure(quality, shares) => conjuring(quality, people_in(shares))
    :remove(person, removal) => removing(removal, [person])
    :restore(person) => if now.fate(person) is :spaniel {
      "He works out how to sneeze backward, and {person.title} stands up on two legs."
    } else {
      "He forges a second letter, and {person.title} trudges home."
    }
    :shrink(shares) => "He leaves {buildings_in(shares)} out in a hot rain, and {counted(shares.sum(), "room")} {if shares.sum() == 1 { "shrinks" } else { "shrink" }} away to nothing."
    :steal_rooms(from, to, rooms) => "He snaps {counted(rooms, "room")} off the {from.name} and sticks the lot on the {to.name}, other people's furniture and all."
    :mortgage(building, rooms) => "He hires builders to add {counted(rooms, "room")} to the {building.name}, and has the bill for {counted(coins_per_room * rooms, "coin")} sent to {now.owner(building).title}."
    :build(shares) => "With no trick left, he carries the stones himself, and adds {counted(shares.sum(), "room")} to {buildings_in(shares)}."
    :swap_deeds(person, building) => {
      home = now.home(person) else panic("a swap needs a house")
      "He shuffles the deeds in the parish chest. Now {does(person, "own", "owns")} the {building.name}, and {does(now.owner(building), "own", "owns")} the {home.name}."
    }
    :seize(person, building) => "He licks {whose(now.owner(building))} name off the deed to the {building.name}, and writes in {whose(person)} name."
    :buy(person, building) => "He buys the {building.name} for {person.title}, and actually pays {now.owner(building).title} {counted(coins_per_room * now.rooms(building), "coin")} for it."
    :wed(person) => if now.fate(person) is :spaniel {
      "He inks {whose(person)} paw and presses it in the marriage register, next to your name."
    } else {
      "He slips a marriage license into {whose(person)} papers, and {person.title} signs it unread. Congratulations."
    }
    :annul => "He eats the page of the register that has your marriage on it."
    :rig_election(person) => "He calls an election at midnight and tells nobody. {capitalized(does(person, "become", "becomes"))} mayor by one vote, which smells of mushrooms."
    :elect(person) => "He goes from door to door with leaflets, and {does(person, "are", "is")} fairly elected mayor."
    :depose => "He drops the mayor's chain down the well, and the office goes with it."
  }
}

table spoiling(quality: Quality, people: Str) -> Text {
  :coins    | _ => "He sends a coin-eating moth to call on {people}."
  :debt     | _ => "He runs up some bills, and has them sent to {people}."
  :age      | _ => "He arranges a few extra birthdays for {people}, all on one afternoon."
  :health   | _ => "He coughs, once, on {people}."
  :strength | _ => "He visits {people} in the night, and lets the stuffing out."
  :wits     | _ => "He hums one stupid tune at {people} until it crowds out everything else."
  :looks    | _ => "He pulls a face at {people}, and has the wind change."
  :fondness | _ => "He tells {people} a few things about you, all of them true."
}

table conjuring(quality: Quality, people: Str) -> Text {
  :coins    | _ => "Groaning, he digs for gold with his own hands, and brings it to {people}."
  :debt     | _ => "Groaning, he works nights to pay what's owed by {people}."
  :age      | _ => "He walks all the way to the fountain of youth, and carries a cup back for {people}."
  :health   | _ => "He makes broth for {people}. From scratch. He has to peel things."
  :strength | _ => "He gets up at dawn for a month, to shout encouragement at {people}."
  :wits     | _ => "He sits down with {people} and a pile of books, and does the voices."
  :looks    | _ => "He takes a chisel to {people} and, to his own disgust, does careful work."
  :fondness | _ => "He hunts for your good points, which takes a while, and shows them to {people}."
}

fn stealing(quality: Quality, from: Person, to: Person, amount: Int) -> Text {
  loot = quantity(quality, amount)
  match quality {
    :coins => "He lifts {loot} from under {whose(from)} mattress, and drops the lot under {if to is :you { "yours" } else { whose(to) }}."
    :debt => "He changes the name on {loot}. What {to.title} owed, {does(from, "owe", "owes")}."
    :age =>
      "He peels {loot} off {to.title} and, having nowhere to put them, puts them on {from.title}."
    :fondness => "He scoops {loot} out of {whose(from)} heart, and pats it into {whose(to)}."
    :health => "With a length of reed, he siphons {loot} out of {from.title} and into {to.title}."
    :strength => "He unpicks {loot} from {whose(from)} arms, and sews the lot into {whose(to)} own."
    :wits => "He taps {whose(from)} head like a boiled egg, and spoons {loot} over to {to.title}."
    :looks => "He steams {loot} off {whose(from)} face, and irons the lot onto {to.title}."
  }
}

fn bartering(quality: Quality, person: Person, amount: Int) -> Text {
  gained = quantity(quality, amount)
  cost = price(quality, person, amount)
  paid = quantity(cost.quality, cost.amount)
  match quality {
    :coins => "He borrows {gained} in {whose(person)} name, from a cousin of his. With interest, that's {paid}."
    :debt => "He settles {gained} for {person.title}, out of {person.their} own purse."
    :age => "He rubs out {gained} of {whose(person)} life, and the {paid} picked up along the way."
    :wits => "Wisdom comes with age, so he gives {person.title} {paid}, and {gained} with them."
    :fondness => "He takes {paid} from your purse, and spends the lot on treats for {person.title}."
    :health | :strength | :looks =>
      "He melts down {paid} that {does(person, "weren't", "wasn't")} using, and casts {gained}."
  }
}

// Every difference between the two villages. It's worked out from them alone, so it can't flatter.
pub fn ledger(before: Village, after: Village) -> List<Text> {
  var lines = List<Text>()
  for person in Person.all {
    var entries = List<Text>()
    if after.fate(person) != before.fate(person) { entries.push(after.fate(person).name) }
    for quality in Quality.all {
      (was, now) = (before.amount(person, quality), after.amount(person, quality))
      if was != now {
        entries.push("{quality.name} {was.with_commas()} -> {now.with_commas()}")
      }
    }

    if not entries.is_empty() { lines.push("{person.title}: {entries.join(", ")}") }
  }

  for building in Building.all {
    var entries = List<Text>()
    (was, now) = (before.properties[Int(building)], after.properties[Int(building)])
    if was.rooms != now.rooms {
      entries.push("rooms {was.rooms.with_commas()} -> {now.rooms.with_commas()}")
    }

    if was.owner != now.owner { entries.push("owner {was.owner.title} -> {now.owner.title}") }
    if not entries.is_empty() { lines.push("the {building.name}: {entries.join(", ")}") }
  }

  for (post, was, now) in [
    ("mayor", before.mayor, after.mayor),
    ("your spouse", before.spouse, after.spouse),
  ] {
    if was != now {
      lines.push("{post}: {was?.title else "nobody"} -> {now?.title else "nobody"}")
    }
  }

  lines
}
