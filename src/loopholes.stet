// Explains the devil's choices, so that the player can word the next wish better.
import ./changes { Change, price }
import ./deeds { buildings_in, people_in }
import ./devil { Method }
import ./english { counted, listed, whose }
import ./grammar
import ./village { Quality }
import ./wishes { Wish, demands }

table against_loss(quality: Quality) -> Text {
  :coins    => "nobody gets poorer"
  :debt     => "nobody goes into debt"
  :age      => "nobody gets older"
  :fondness => "nobody likes me less"
  else      => "nobody loses their {quality.name}"
}

// Words that would rule the change out.
fn objection(change: Change) -> Text? {
  match change {
    :spoil(quality, _) => against_loss(quality)
    :barter(quality, person, amount) => against_loss(price(quality, person, amount).quality)
    :steal(_, _, _, _) | :steal_rooms(_, _, _) | :seize(_, _) => "nothing is stolen"
    :remove(_, :exile) => "nobody leaves"
    :remove(_, :transform) => "nobody turns into a dog"
    :remove(_, :kill) => "nobody dies"
    :shrink(_) => "nothing shrinks"
    :mortgage(_, _) => against_loss(:debt)
    :swap_deeds(_, _) => "nobody loses their house"
    :wed(:you) => none
    :wed(person) => "{person.title} loves me"
    :rig_election(_) | :conjure(_, _) | :depose | :annul => against_loss(:fondness)
    :restore(_) | :build(_) | :buy(_, _) | :elect(_) => none
  }
}

// A condition that would have stopped this method, and with which the wish could still be granted.
pub fn hint(method: Method, earlier: [Wish], wish: Wish) -> Text? {
  for change in method.changes {
    words = objection(change) else continue
    added = grammar.read_wish("I wish {words}", wish.then) catch _ {
      panic("he knows his own words")
    }

    stricter = Wish { ..wish, conditions: copy wish.conditions + added }
    if method.grants([stricter], wish.then) { continue }
    if devil.laziest(earlier, stricter) is not none { return words }
  }

  none
}

// The numbers of the earlier wishes that he would have broken, if he had been free to.
pub fn obstacles(earlier: [Wish], wish: Wish) -> List<Int> {
  method = devil.laziest([], wish) else return []
  var numbers = List<Int>()
  for at, kept in earlier {
    if not method.grants(demands([kept], wish), wish.then) { numbers.push(at + 1) }
  }

  numbers
}

// The cheapest few methods that he found, in order. The same tricks in another order, or by other
// amounts, are listed once.
pub fn shortlist(earlier: [Wish], wish: Wish, most: Size) -> List<Text> {
  var lines = List<Text>(), seen = Set<List<Text>>()
  found = devil.methods_found(demands(earlier, wish), wish.then)
  for method in found.sorted_by(each => each.effort()) {
    if lines.size == most { break }
    tricks = method.changes.map(change => summary(change))
    if seen.has(tricks.sorted()) { continue }
    seen.add(tricks.sorted())
    lines.push(
      "{counted(method.effort(), "yawn")}: {if tricks.is_empty() { "do nothing" } else { tricks.join("; ") }}"
    )
  }

  lines
}

table worsening(quality: Quality) -> Text {
  :debt => "pile debt on"
  :age  => "age"
  else  => "spoil the {quality.name} of"
}

table boon(quality: Quality) -> Str {
  :debt => "solvency"
  :age  => "youth"
  else  => quality.name
}

fn summary(change: Change) -> Text {
  match change {
    :spoil(quality, shares) => "{worsening(quality)} {people_in(shares)}"
    :steal(quality, from, to, _) => "steal {whose(from)} {boon(quality)} for {to.title}"
    :barter(:coins, person, _) => "borrow in {whose(person)} name"
    :barter(:fondness, person, _) => "bribe {person.title}"
    :barter(quality, person, amount) =>
      "trade {whose(person)} {boon(price(quality, person, amount).quality)} for {boon(quality)}"
    :conjure(quality, shares) => "get honest {boon(quality)} for {people_in(shares)}"
    :remove(person, :exile) => "send {person.title} away"
    :remove(person, :transform) => "make {person.title} a spaniel"
    :remove(person, :kill) => "kill {person.title}"
    :restore(person) => "bring {person.title} back"
    :shrink(shares) => "shrink {buildings_in(shares)}"
    :steal_rooms(from, to, _) => "move rooms from the {from.name} to the {to.name}"
    :mortgage(building, _) => "extend the {building.name} on credit"
    :build(shares) => "extend {buildings_in(shares)} by hand"
    :swap_deeds(person, building) => "swap {whose(person)} house for the {building.name}"
    :seize(person, building) => "seize the {building.name} for {person.title}"
    :buy(person, building) => "buy the {building.name} for {person.title}"
    :wed(person) => "marry you to {person.title}"
    :annul => "annul your marriage"
    :rig_election(person) => "rig an election for {person.title}"
    :elect(person) => "campaign for {person.title}"
    :depose => "depose the mayor"
  }
}
