const start = Village.new()

fn after(changes: [Change]) -> Village? {
  var village = start
  for change in changes { village = try change.applied_to(village) }
  village
}

test "a theft moves exactly what was taken, and the victim resents it" {
  village = after([:steal(:coins, :crane, :you, 115)]) else panic("it's possible")
  expect village.amount(:you, :coins) == 127 and village.amount(:crane, :coins) == 125
  expect village.amount(:crane, :fondness) == 0 and village.thefts == 1
}

test "stealing youth ages the victim" {
  village = after([:steal(:age, :wren, :you, 4)]) else panic("it's possible")
  expect village.amount(:you, :age) == 30 and village.amount(:wren, :age) == 31
}

test "a loan costs twice itself" {
  village = after([:barter(:coins, :you, 100)]) else panic("it's possible")
  expect village.amount(:you, :coins) == 112 and village.amount(:you, :debt) == 200
}

test "a gift to the player alone is envied, and a shared one isn't" {
  alone = after([:conjure(:coins, [9, 0, 0, 0, 0, 0])]) else panic("it's possible")
  shared = after([:conjure(:coins, [9, 9, 0, 0, 0, 0])]) else panic("it's possible")
  expect Person.all.map(person => alone.amount(person, :fondness)) == [5, 5, 6, 1, 3, 4]
  expect Person.all.map(person => shared.amount(person, :fondness)) == [5, 7, 7, 2, 4, 5]
}

test "a death ends a marriage and an office" {
  village = after([:wed(:crane), :remove(:crane, :kill)]) else panic("it's possible")
  expect village.spouse is none and village.mayor is none and village.amount(:crane, :coins) == 0
}

test "swapping deeds gives away the house" {
  village = after([:swap_deeds(:you, :mill)]) else panic("it's possible")
  expect village.home(:you) == :mill and village.home(:agnes) == :cottage
}

test "some things can't be done" {
  expect after([:steal(:coins, :wren, :you, 4)]) is none
  expect after([:barter(:looks, :you, 6)]) is none
  expect after([:shrink(one_share(Int(Building.mill), 7))]) is none
  expect after([:remove(:you, each(Removal.all))]) is none
  expect after([:remove(:wren, :kill), :restore(:wren)]) is none
  expect after([:remove(:wren, :transform), :spoil(:fondness, one_share(Int(Person.wren), 1))])
    is none
  expect after([:wed(:wren), :wed(:bram)]) is none
}

test "no changes lead to a village that makes no sense" (changes: List<Change>) {
  var village = start
  for change in changes {
    expect change.effort() > 0
    village = change.applied_to(village) else continue
    expect village.is_resident(:you) and village.spouse != :you
    if village.mayor is some(mayor) { expect village.is_resident(mayor) }
    if village.spouse is some(spouse) { expect village.fate(spouse) != :dead }
    for person in Person.all {
      expect Quality.all.all(q => q.lowest <= village.amount(person, q) <= q.highest)
    }
  }
}
