import ./devil { Method }
import ./helpers { start, village_after }

fn is_possible(changes: List<Change>) -> Bool { Method { changes }.outcome(start) is not none }

test "a theft moves exactly what was taken, and the victim resents it" {
  village = village_after([:steal(:coins, :crane, :you, 115)])
  expect village.amount(:you, :coins) == 127 and village.amount(:crane, :coins) == 125
  expect village.amount(:crane, :fondness) == 0 and village.thefts == 1
}

test "stealing youth ages the victim" {
  village = village_after([:steal(:age, :wren, :you, 4)])
  expect village.amount(:you, :age) == 30 and village.amount(:wren, :age) == 31
}

test "a loan costs twice itself" {
  village = village_after([:barter(:coins, :you, 100)])
  expect village.amount(:you, :coins) == 112 and village.amount(:you, :debt) == 200
}

test "a gift to the player alone is envied, and a shared one isn't" {
  alone = village_after([:conjure(:coins, [9, 0, 0, 0, 0, 0])])
  shared = village_after([:conjure(:coins, [9, 9, 0, 0, 0, 0])])
  expect Person.all.map(person => alone.amount(person, :fondness)) == [5, 5, 6, 1, 3, 4]
  expect Person.all.map(person => shared.amount(person, :fondness)) == [5, 7, 7, 2, 4, 5]
}

test "a death ends a marriage and an office" {
  village = village_after([:wed(:crane), :remove(:crane, :kill)])
  expect village.spouse is none and village.mayor is none and village.amount(:crane, :coins) == 0
}

test "swapping deeds gives away the house" {
  village = village_after([:swap_deeds(:you, :mill)])
  expect village.home(:you) == :mill and village.home(:agnes) == :cottage
}

test "some things can't be done" {
  expect not is_possible([:steal(:coins, :wren, :you, 4)])
  expect not is_possible([:barter(:looks, :you, 6)])
  expect not is_possible([:shrink(one_share(Int(Building.mill), 7))])
  expect not is_possible([:remove(:you, each(Removal.all))])
  expect not is_possible([:remove(:wren, :kill), :restore(:wren)])
  expect not is_possible([
    :remove(:wren, :transform),
    :spoil(:fondness, one_share(Int(Person.wren), 1)),
  ])
  expect not is_possible([:wed(:wren), :wed(:bram)])
}

test "no changes lead to a village that makes no sense" (changes: List<Change>) {
  var village = start
  for change in changes {
    expect change.effort() > 0
    village = change.applied_to(village) else continue
    expect village.is_resident(:you) and village.spouse != :you
    if village.mayor is some(mayor) { expect village.is_resident(mayor) }
    if village.spouse is some(spouse) { expect village.fate(spouse) != :dead }
    for person in Person.all {
      expect Quality.all.all(q => q.lowest <= village.amount(person, q) <= q.highest)
    }
  }
}

// What the change does to each neighbor's fondness, from Agnes to Wren.
fn feelings(change: Change) -> List<Int> {
  var before = start
  for person in start.neighbors() { before.set_amount(person, :fondness, 5) }
  now = change.applied_to(before) else panic("it's possible")
  start.neighbors().map(person => now.amount(person, :fondness) - 5)
}

// "Nobody likes me less" is judged by these.
test feelings {
  :spoil(:wits, [0, 1, 0, 0, 1, 0])     => [-2, 0, 0, -2, 0]
  :spoil(:fondness, [0, 1, 0, 0, 0, 0]) => [-1, 0, 0, 0, 0]
  :steal(:coins, :bram, :wren, 1)       => [0, -2, 0, 0, 0]
  :steal(:fondness, :bram, :wren, 1)    => [0, -1, 0, 0, 1]
  :shrink([0, 1, 0, 1, 0, 0])           => [-2, 0, -2, 0, 0]
  :steal_rooms(:inn, :hut, 1)           => [0, 0, 0, -2, 0]
  :build([0, 0, 1, 0, 0, 0])            => [0, 1, 0, 0, 0]
  :swap_deeds(:you, :inn)               => [0, 0, 0, -2, 0]
  :seize(:you, :inn)                    => [0, 0, 0, -4, 0]
  :buy(:you, :inn)                      => [0, 0, 0, 0, 0]
  :remove(:bram, :exile)                => [0, -3, 0, 0, 0]
  :remove(:bram, :transform)            => [0, 5, 0, 0, 0]
  :remove(:bram, :kill)                 => [-1, 0, -1, -1, -1]
  :wed(:wren)                           => [0, 0, 0, 0, -1]
  :rig_election(:you)                   => [-2, -2, -2, -2, -2]
  :elect(:you)                          => [0, 0, 0, 0, 0]
  :depose                               => [0, 0, -2, 0, 0]
}

test "an exile can be killed, and the dead can't" {
  expect is_possible([:remove(:wren, :exile), :remove(:wren, :kill)])
  expect not is_possible([:remove(:wren, :kill), :remove(:wren, :kill)])
}

test "an exile can be given a building, and the dead can't" {
  expect is_possible([:remove(:wren, :exile), :buy(:wren, :inn)])
  expect not is_possible([:remove(:wren, :kill), :buy(:wren, :inn)])
}

// Each is a different trick from all of the others, by `amount`.
fn tricks(amount: Amount) -> List<Change> {
  shares = one_share(1, amount)
  [
    :spoil(:coins, shares),
    :spoil(:wits, shares),
    :conjure(:coins, shares),
    :conjure(:wits, shares),
    :steal(:coins, :crane, :you, amount),
    :steal(:coins, :dora, :you, amount),
    :steal(:coins, :crane, :wren, amount),
    :steal(:wits, :crane, :you, amount),
    :barter(:coins, :you, amount),
    :barter(:coins, :wren, amount),
    :barter(:wits, :you, amount),
    :shrink(shares),
    :build(shares),
    :steal_rooms(:manor, :hut, amount),
    :steal_rooms(:inn, :hut, amount),
    :steal_rooms(:manor, :inn, amount),
    :mortgage(:hut, amount),
    :mortgage(:inn, amount),
  ]
}

test "only the same trick is joined, and that's less effort" {
  for at, first in tricks(1) {
    for other, second in tricks(2) {
      expect first.joined_with(second) == if at == other { tricks(3)[at] } else { none }
    }

    expect tricks(3)[at].effort() < first.effort() + tricks(2)[at].effort()
  }
}
