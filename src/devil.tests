import ./helpers { read, start }
import ./village { Person, Quality }
import ./wishes { Condition }

const richest: Condition = :compares(:just(:you), :coins, :above, :rest)
const outgrows_mill: Condition = :measures(:one(:home(:you)), :above, :rival(:named(:mill)))

fn choice(conditions: List<Condition>) -> List<Change>? {
  wishes = [Wish { conditions, then: start }]
  cheapest(methods_found(wishes, start), wishes, start)?.changes
}

test "he shrinks the mill, and each added condition closes a loophole" {
  var conditions: List<Condition> = [outgrows_mill]
  expect choice(conditions) == [:shrink([0, 5, 0, 0, 0, 0])]

  conditions.push(:measures(:one(:named(:mill)), :at_least, :before(0)))
  expect choice(conditions) == [:swap_deeds(:you, :inn)]

  conditions.push(:keeps_property(:everyone))
  expect choice(conditions) == [:steal_rooms(:manor, :cottage, 5)]

  conditions.push(:no_theft)
  expect choice(conditions) == [:mortgage(:cottage, 5)]

  conditions.push(:never_goes(:just(:you), :debt, :up))
  expect choice(conditions) == [:build([5, 0, 0, 0, 0, 0])]
}

test "he combines changes when that's less work" {
  expect choice([richest]) == [:remove(:crane, :exile), :steal(:coins, :dora, :you, 34)]
}

test "a wish that's already true takes no changes" { expect choice([:owns(:you, :cottage)]) == [] }

test "he finds nothing for a contradiction" {
  expect choice([
    richest,
    :compares(:just(:you), :coins, :below, :rival(:wren)),
    :spared(:everyone, :exiled),
    :spared(:everyone, :spaniel),
    :spared(:everyone, :dead),
  ]) is none
}

test "the choice passes over a cheaper method that doesn't work" {
  wishes = [Wish { conditions: [outgrows_mill], then: start }]
  too_little = Method { changes: [:shrink([0, 4, 0, 0, 0, 0])] }
  impossible = Method { changes: [:shrink([0, 7, 0, 0, 0, 0])] }
  honest = Method { changes: [:build([5, 0, 0, 0, 0, 0])] }
  expect cheapest([too_little, honest, impossible], wishes, start) == honest
}

// Every change that touches one person's quality, by every amount up to `most`.
fn all_single_changes(quality: Quality, most: Int) -> List<Change> {
  var all = List<Change>()
  for person in Person.all {
    all += [:remove(person, :exile), :remove(person, :transform), :remove(person, :kill)]
    for amount in 1..=most {
      shares = changes.one_share(Int(person), amount)
      all += [:spoil(quality, shares), :conjure(quality, shares), :barter(quality, person, amount)]
      for victim in Person.all { all.push(:steal(quality, victim, person, amount)) }
    }
  }

  all
}

test "no single change of any size beats what he picks" {
  quality = each(Quality.coins, :age, :wits, :looks)
  standard = each(wishes.Standard<Person>.rest, :rival(:crane), :rival(:wren), :before(3))
  relation = each(wishes.Relation.above, :below)
  wished = [Wish { conditions: [:compares(:just(:you), quality, relation, standard)], then: start }]
  chosen = cheapest(methods_found(wished, start), wished, start) else panic("it can be granted")
  for change in all_single_changes(quality, if quality is :coins { 240 } else { 40 }) {
    rival = Method { changes: [change] }
    expect not rival.grants(wished, start) or rival.effort() >= chosen.effort()
  }
}

test "he doesn't play the same trick twice" {
  expect choice([
    :married(:wren),
    :compares(:just(:wren), :fondness, :at_least, :number(9)),
    :never_goes(:everyone, :fondness, :down),
    :never_goes(:everyone, :coins, :down),
    :spared(:everyone, :spaniel),
  ]) == [:wed(:wren), :conjure(:fondness, [0, 0, 0, 0, 0, 5])]
}

// Joining two changes moves the first to a later point, and halves the neighbors' reaction.
test "every method that he finds works, so that he loses none by tidying it" {
  line = each(
    "I were the richest",
    "I were married to Wren and she loved me",
    "I were the richest and the wisest and everyone liked me",
    "Agnes had less than 40 coins and less than 30 coins and hated me",
    "I owned a house bigger than the mill and Agnes hated me",
    "I had more wits than Dora and more looks than Wren",
  )

  wished = [Wish { conditions: read("I wish {line}"), then: start }]
  found = methods_found(wished, start)
  expect not found.is_empty() and found.all(method => method.grants(wished, start))
}

test "one change meets many conditions, in whichever order they come" {
  var conditions = List<Condition>()
  for coins in 13..=30 {
    conditions.push(:compares(:just(:you), :coins, :at_least, :number(coins)))
  }

  if each(false, true) { conditions.reverse() }
  expect choice(conditions) == [:steal(:coins, :crane, :you, 18)]
}
