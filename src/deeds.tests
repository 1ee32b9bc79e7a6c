import ./changes { one_share }
import ./helpers { start, village_after }
import ./reader

test "a method is told change by change, and its ledger has each difference" {
  method = Method { changes: [:remove(:crane, :exile), :steal(:coins, :dora, :you, 34)] }
  expect account(method, start)
    == "He forges a letter about an inheritance overseas, and Crane is on the road by noon. "
      + "He lifts 34 coins from under Dora's mattress, and drops the lot under yours."
  expect ledger(start, method.outcome(start) else panic("it works")) == [
    "you: coins 12 -> 46",
    "Crane: exiled, fondness 2 -> 0",
    "Dora: coins 70 -> 36, fondness 4 -> 2",
    "mayor: Crane -> nobody",
  ]
}

test "each change is told as the village then stood" {
  method = Method { changes: [:swap_deeds(:you, :mill), :swap_deeds(:you, :inn)] }
  expect account(method, start).ends_with("Now you own the inn, and Dora owns the mill.")
}

test "the ledger is empty only if nothing changed" (change: Change) {
  after = change.applied_to(start) else return
  expect ledger(start, after).is_empty() == (Village { ..after, thefts: 0 } == start)
  expect not account(Method { changes: [change] }, start).is_empty()
}

test "neighbors who meet the same fate share a sentence" {
  method = Method { changes: [:remove(:crane, :transform), :remove(:dora, :transform)] }
  expect account(method, start)
    == "He sneezes in the direction of Crane and Dora, who are spaniels from then on."
}

// Crane is overseas, Wren is a spaniel, and the player has married Dora and borrowed money.
fn later() -> Village {
  village_after([
    :remove(:crane, :exile),
    :remove(:wren, :transform),
    :wed(:dora),
    :barter(:coins, :you, 40),
    :spoil(:debt, [0, 7, 0, 0, 7, 0]),
  ])
}

// Each kind of change, to each person and building, by the given amount.
fn every_change(amount: Int) -> List<Change> {
  var all: List<Change> = [:annul, :depose]
  for at, person in Person.all {
    all += [:restore(person), :wed(person), :rig_election(person), :elect(person)]
    for removal in Removal.all { all.push(:remove(person, removal)) }
    for quality in Quality.all {
      all += [:spoil(quality, one_share(at, amount)), :conjure(quality, one_share(at, amount))]
      all.push(:barter(quality, person, amount))
      for victim in Person.all { all.push(:steal(quality, victim, person, amount)) }
    }

    for building in Building.all {
      all += [:swap_deeds(person, building), :seize(person, building), :buy(person, building)]
    }
  }

  for at, building in Building.all {
    all += [:shrink(one_share(at, amount)), :build(one_share(at, amount))]
    all.push(:mortgage(building, amount))
    for other in Building.all { all.push(:steal_rooms(other, building, amount)) }
  }

  all
}

// Each change that can be made, as it's told, with the villages before and after it.
fn every_telling() -> List<(Change, Text, Village, Village)> {
  (before, amount) = (each(start, later()), each(1, 2, 5))
  every_change(amount).filter_map(change => {
    after = try change.applied_to(before)
    (change, account(Method { changes: [change] }, before), before, after)
  })
}

fn rise(person: Person, quality: Quality, before: Village, after: Village) -> Int {
  after.amount(person, quality) - before.amount(person, quality)
}

test "a deed names each neighbor and building that it's done to, and no bystander" {
  for (_, told, before, after) in every_telling() {
    for person in Person.all[1..] {
      is_changed = before.fate(person) != after.fate(person)
        or Quality.all.any(each => each != :fondness and rise(person, each, before, after) != 0)
        or Building.all.any(each => (before.owner(each) == person) != (after.owner(each) == person))
        or (before.mayor != person and after.mayor == person)
        or (before.spouse != person and after.spouse == person)
      is_named = told.contains(person.title)
      expect is_named or not is_changed
      expect is_changed or not is_named or rise(person, :fondness, before, after) != 0
    }

    for building in Building.all {
      is_changed = before.properties[Int(building)] != after.properties[Int(building)]
      expect told.contains("the {building.name}") == is_changed
    }
  }
}

test "each amount that a deed tells of is one that really changed" {
  for (_, told, before, after) in every_telling() {
    words = told.replace(".", " ").replace(", ", " ").words().list().map(word => Text(word))
    for at, word in words {
      if not word.bytes[0].is_digit() { continue }
      count = reader.number(word)
      qualities: List<Quality> = match words[at + 1..].map(each => each.trim_suffix("s"))[..] {
        ["room", ..] => {
          expect Building.all.any(each => (after.rooms(each) - before.rooms(each)).abs() == count)
          continue
        }
        ["coin", "of", "debt", ..] | ["coin", "sent", ..] => [:debt]
        ["coin", ..] => [:coins]
        ["year", ..] => [:age]
        ["point", "of", _, ..] => Quality.all.filter(each => each.name == words[at + 3])
        else => []
      }

      expect qualities.any(quality => {
        Person.all.any(person => rise(person, quality, before, after).abs() == count)
      })
    }
  }
}

test "a neighbor who's said to be paid gets the coins" {
  for (_, told, before, after) in every_telling() {
    for person in Person.all[1..] {
      if told.contains("pays {person.title}") { expect rise(person, :coins, before, after) > 0 }
    }
  }
}

// The words that come just before the name of the one who's robbed, and of the one who gains.
table robbing(quality: Quality) -> (Str, Str) {
  :coins    => ("from under", "the lot under")
  :debt     => ("owed,", "What")
  :age      => ("puts them on", "off")
  :health   => ("out of", "into")
  :strength => ("from", "into")
  :wits     => ("taps", "over to")
  :looks    => ("off", "onto")
  :fondness => ("out of", "into")
}

test "a theft is told the way round that it went" {
  for (change, told, before, after) in every_telling() {
    if change is :steal(quality, _, _, _) {
      for person in Person.all {
        gain = rise(person, quality, before, after) * quality.better.sign()
        (robbed, enriched) = robbing(quality)
        expect told.contains("{robbed} {person.title}") == (gain < 0)
        expect told.contains("{enriched} {person.title}") == (gain > 0)
      }
    }

    for building in Building.all {
      growth = after.rooms(building) - before.rooms(building)
      if change is :steal_rooms(_, _, _) {
        expect told.contains("off the {building.name}") == (growth < 0)
      }

      if change is :seize(_, _) and before.owner(building) != after.owner(building) {
        expect told.contains("licks {before.owner(building).title}")
        expect told.contains("writes in {after.owner(building).title}")
      }
    }
  }
}

// A word from what's told when the quality is spoiled, and when it's honestly improved.
table signs(quality: Quality) -> (Str, Str) {
  :coins    => ("moth", "gold")
  :debt     => ("bills", "owed")
  :age      => ("birthdays", "youth")
  :health   => ("coughs", "broth")
  :strength => ("stuffing", "encouragement")
  :wits     => ("stupid", "books")
  :looks    => ("face", "chisel")
  :fondness => ("about you", "good points")
}

test "a deed tells of the quality that changed, and the way that it went" {
  for (change, told, before, after) in every_telling() {
    for person in Person.all {
      for quality in Quality.all {
        gain = rise(person, quality, before, after) * quality.better.sign()
        if gain == 0 { continue }
        if change is :spoil(same, _) | :conjure(same, _) and same == quality {
          expect told.contains(if gain < 0 { signs(quality).0 } else { signs(quality).1 })
        }

        if change is :barter(:health | :strength | :looks, _, _) {
          verb = if gain < 0 { "melts down" } else { "casts" }
          expect told.contains("{verb} {quantity(quality, gain.abs())}")
        }
      }
    }
  }
}
