import ./helpers { read, village_after }
import ./village { Fate }

test "life at the start" {
  expect describe(village_after([]))
    == "You are 34. You have 2 rooms at the cottage. Your purse holds 12 coins. "
      + "Bram is glad to see you. Crane spits when you pass."
}

test "life shows what the wishes cost" {
  life = describe(village_after([
    :barter(:coins, :you, 100),
    :barter(:looks, :you, 4),
    :remove(:wren, :transform),
    :wed(:wren),
    :seize(:bram, :cottage),
  ]))
  expect life.starts_with(
    "You are 34, puzzled by gates and lovely to look at. You sleep under a hedge"
  )
  expect life.contains("112 coins, and you owe 200: a bailiff")
  expect life.contains("You are married to Wren, who is a spaniel.")
}

// Whether he'd take the words to be true already.
fn is_so(words: Str, village: Village) -> Bool {
  read("I wish {words}", village).all(condition => condition.holds(village, village))
}

test "my life calls me strong, wise and so on just when a wish would" {
  (quality, word, telling) = each(
    (Quality.health, "healthy", "hale"),
    (Quality.health, "sick", "coughing"),
    (Quality.strength, "strong", "strong as an ox"),
    (Quality.strength, "weak", "weak as a kitten"),
    (Quality.wits, "wise", "sharp as a billhook"),
    (Quality.wits, "stupid", "puzzled by gates"),
    (Quality.looks, "beautiful", "lovely to look at"),
    (Quality.looks, "ugly", "hard to look at"),
  )

  var village = Village.new()
  village.set_amount(:you, quality, each(0..=10))
  expect describe(village).contains(telling) == is_so("I were {word}", village)
}

test "my life tells of Wren's feelings just as a wish would" {
  var village = Village.new()
  village.set_amount(:bram, :fondness, 5)
  village.set_amount(:crane, :fondness, 5)
  village.set_amount(:wren, :fondness, each(0..=10))
  village.spouse = :wren
  life = describe(village)
  expect life.contains("Wren is glad to see you.") == is_so("Wren liked me", village)
  expect life.contains("No neighbor calls you a friend.") != is_so("Wren liked me", village)
  expect life.contains("Wren spits when you pass.") == is_so("Wren hated me", village)
  expect life.contains("who loves you") == is_so("Wren loved me", village)
  expect life.contains("who likes you") == is_so("Wren liked me but didn't love me", village)
  expect life.contains("who dislikes you") == is_so("Wren disliked me but didn't hate me", village)
  expect life.contains("who hates you") == is_so("Wren hated me", village)
}

test "my life has only residents for company, and spaniels at my feet" (fates: [Fate; 5]) {
  var village = Village.new()
  for at, fate in fates {
    village.villagers[at + 1].fate = fate
    village.set_amount(Person.all[at + 1], :fondness, 10)
  }

  sentences = describe(village).split('.').map(sentence => Text(sentence))
  for at, fate in fates {
    told = sentences.first_where(sentence => sentence.contains(Person.all[at + 1].title)) else ""
    expect told.ends_with("glad to see you") == (fate is :resident)
    expect told.ends_with("on your feet") == (fate is :spaniel)
    expect told.is_empty() == (fate is :exiled | :dead)
  }

  expect describe(village).contains("the only human voice") != fates.has(:resident)
}

test "my life gives my age, rooms, coins and debt as they are" (village: Village) {
  life = describe(village)
  (coins, debt) = (village.amount(:you, :coins), village.amount(:you, :debt))
  expect life.starts_with("You are {village.amount(:you, :age)}")
  expect life.contains(
    if coins == 0 { "purse is empty" } else { "holds {coins.with_commas()} coin" }
  )
  expect life.contains("you owe {debt.with_commas()}") == (debt > 0)
  expect life.contains("the mayor") == (village.mayor == :you)
  for building in Building.all {
    expect life.contains("the {building.name}") == (village.owner(building) == :you)
  }

  if village.home(:you) is some(home) and village.rooms(home) > 0 {
    expect life.contains("You have {village.rooms(home).with_commas()} room")
  }
}

test "the devil is beaten only if the player gains and nobody pays" {
  expect epilogue(village_after([:build([5, 0, 0, 0, 0, 0])]), 31)[1]
    .ends_with("You have beaten the devil.")
  expect epilogue(village_after([:mortgage(:cottage, 5)]), 18)[1].contains("You paid your own way")
  expect epilogue(village_after([]), 0)[1].contains("it was restful")

  robbery = epilogue(village_after([:steal_rooms(:manor, :cottage, 5)]), 12)
  expect robbery[0].ends_with("12 yawns. Crane is the worse for it.")
  expect robbery[1].contains("all on the neighbors")
}

// The words of each verdict, for a game in which I gained or not, paid or not, and Crane did or
// not.
test "each verdict says who gained and who paid" {
  (is_gain, is_paid, has_crane_paid) = (each(false, true), each(false, true), each(false, true))
  var village = Village.new()
  if is_gain { village.set_amount(:you, :coins, 13) }
  if is_paid { village.set_amount(:you, :age, 35) }
  if has_crane_paid { village.set_amount(:crane, :debt, 1) }
  words = match (is_gain, is_paid, has_crane_paid) {
    (true, false, false) => "You have beaten the devil."
    (true, false, true) => "it was all on the neighbors"
    (true, true, false) => "You paid your own way"
    (true, true, true) => "A bit of you, a bit of them"
    (false, _, true) => "Nothing for yourself, and the neighbors suffered"
    (false, true, false) => "you're worse off than when you came"
    (false, false, false) => "it was restful"
  }

  expect epilogue(village, 1)[1].contains(words)
}

test "the toll names each neighbor who paid, and nobody else" (has_paid: [Bool; 6]) {
  var village = Village.new()
  for person in Person.all {
    if has_paid[Int(person)] { village.set_amount(person, :wits, 0) }
  }

  toll = epilogue(village, 1)[0]
  neighbors = Person.all[1..]
  expect neighbors.all(person => toll.contains(person.title) == has_paid[Int(person)])
  expect toll.ends_with("No neighbor is the worse for it.") != has_paid[1..].has(true)
}

test "a marriage is a gain only if it's to a resident who loves me" {
  (spouse, fate) = (each<Person?>(none, :bram, :wren), each(Fate.all))
  var village = Village { ..Village.new(), spouse }
  village.villagers[Int(Person.bram)].fate = fate
  village.set_amount(:agnes, :fondness, 0)  // so that I'm not liked more in all
  for fondness in 0..=10 {
    village.set_amount(:bram, :fondness, fondness)
    is_gain = spouse == :bram and fate is :resident and fondness >= 9
    expect epilogue(village, 1)[1].lower_ascii().contains("nothing for yourself") != is_gain
  }
}

test "losing the mayor's office isn't paying" {
  expect epilogue(village_after([:elect(:you)]), 20)[1].ends_with("You have beaten the devil.")
}

test "someone has a loss to show just when they have paid" {
  (person, quality) = (each(Person.all), each(Quality.all))
  was = Village.new().amount(person, quality)
  for now in max(was - 1, 0)..=was + 1 {
    var village = Village.new()
    village.set_amount(person, quality, now)
    is_loss = if quality is :debt | :age { now > was } else { quality != :fondness and now < was }
    expect payers(village) == if is_loss { [person] } else { [] }
    expect losses(person, village).join("")
      == if is_loss { "{quality.name} from {was} to {now}" } else { "" }
  }
}

test "a resident's losses are all given, and anyone else has just their fate" {
  village = village_after([
    :barter(:coins, :you, 500),
    :barter(:wits, :you, 1),
    :swap_deeds(:you, :hut),
    :seize(:dora, :forge),
    :shrink([0, 0, 0, 0, 3, 0]),
    :remove(:bram, :transform),
    :remove(:crane, :kill),
  ])
  expect payers(village) == [:you, :bram, :crane]  // Dora has as many rooms as before, in all.
  expect losses(:you, village) == ["debt from 0 to 1,000", "age from 34 to 41", "rooms from 2 to 1"]
  expect losses(:bram, village) == ["spaniel"] and losses(:crane, village) == ["dead"]
}
