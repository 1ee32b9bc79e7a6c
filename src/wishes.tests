import ./helpers { start }

const richest: Condition = :compares(:just(:you), :coins, :above, :rest)

fn with_amount(person: Person, quality: Quality, amount: Amount) -> Village {
  var now = start
  now.set_amount(person, quality, amount)
  now
}

test "a tie isn't the richest" {
  expect not richest.holds(start, with_amount(:you, :coins, 240))
  expect richest.holds(start, with_amount(:you, :coins, 241))
}

test "only residents are rivals, unless they're named" {
  var now = with_amount(:you, :coins, 71)
  now.villagers[Int(Person.crane)].fate = each(Fate.exiled, :spaniel, :dead)
  expect richest.holds(start, now)
  expect not Condition.compares(:just(:you), :coins, :above, :rival(:crane)).holds(start, now)
  expect not Condition.compares(:just(:crane), :coins, :above, :rest).holds(start, now)
}

test "a group isn't compared with its own member, but a person is" {
  expect Condition.compares(:everyone, :coins, :below, :rival(:crane)).holds(start, start)
  expect not Condition.compares(:just(:crane), :coins, :below, :rival(:crane)).holds(start, start)
  expect Condition.measures(:every_building, :below, :rival(:named(:manor))).holds(start, start)
}

test "nobody getting poorer covers exiles too" {
  var now = with_amount(:wren, :coins, 2)
  now.villagers[Int(Person.wren)].fate = :exiled
  expect not Condition.never_goes(:everyone, :coins, :down).holds(start, now)
  expect Condition.never_goes(:everyone, :coins, :up).holds(start, now)
  expect Condition.never_goes(:just(:you), :coins, :down).holds(start, now)
}

test "sparing everyone says nothing of those who were already gone" {
  var now = start
  now.villagers[Int(Person.crane)].fate = :dead
  expect not Condition.spared(:everyone, :dead).holds(start, now)
  expect Condition.spared(:everyone, :dead).holds(now, now)
  expect Condition.spared(:everyone, :exiled).holds(start, now)
}

test "my house is whichever I own, and I have to own one" {
  bigger = Condition.measures(:one(:home(:you)), :above, :rival(:named(:mill)))
  smaller = Condition.measures(:one(:home(:you)), :below, :rival(:named(:mill)))
  var now = start
  expect smaller.holds(start, now) and not bigger.holds(start, now)

  now.properties[Int(Building.cottage)].owner = :dora
  expect not smaller.holds(start, now) and not bigger.holds(start, now)

  now.properties[Int(Building.inn)].owner = :you
  expect bigger.holds(start, now)
  expect not Condition.keeps_property(:just(:dora)).holds(start, now)
  expect Condition.keeps_property(:just(:agnes)).holds(start, now)
}

test "a wish is true only if all of its conditions are" {
  wish = Wish { conditions: [richest, :no_theft], then: start }
  now = with_amount(:you, :coins, 500)
  expect wish.is_true(now)
  expect not wish.is_true(Village { ..now, thefts: 1 })
  expect not wish.is_true(start)
}
