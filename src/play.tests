// Plays whole games in English, and judges them by a model that shares no code with the devil.
import ./changes { Change }
import ./deeds
import ./devil { Method }
import ./game { Game }
import ./helpers { game_after, try_to_grant }
import ./session { Session }
import ./village { Building, Person, Quality, Village }

pub table Goal  | words: Str {
  richest       | "I were the richest in the village"
  wisest        | "I were the wisest"
  youngest      | "I were the youngest"
  prettier      | "I were prettier than Wren"
  hundred_coins | "I had 100 coins"
  big_house     | "I owned a house bigger than the mill"
  big_mill      | "the mill had at least 8 rooms"
  own_inn       | "I owned the inn"
  loved_by_all  | "everyone loved me"
  loved_by_dora | "Dora loved me"
  marry_bram    | "I were married to Bram"
  mayor         | "I were mayor"
  crane_poor    | "Crane had less than 20 coins"
  crane_dead    | "Crane were dead"
  crane_back    | "Crane came back"
  agnes_rich    | "Agnes were richer than Dora"
  no_debts      | "nobody had any debt"
}

pub table Ban | words: Str {
  leaving     | "without anyone leaving"
  dying       | "and nobody dies"
  dogs        | "without turning anyone into a dog"
  poverty     | "but nobody gets poorer"
  borrowing   | "without anyone borrowing"
  credit      | "without borrowing"
  theft       | "without stealing"
  shrinking   | "and nothing shrinks"
  eviction    | "and nobody loses their house"
  harm        | "without hurting anyone"
  dislike     | "and nobody likes me less"
}

pub data Worded { goal: Goal, bans: List<Ban> }

pub fn Worded.line(self) -> Text {
  "I wish {@goal.words} {@bans.map(ban => ban.words).join(" ")}"
}

fn value(village: Village, person: Person, quality: Quality) -> Int {
  village.villagers[Int(person)].amounts[Int(quality)]
}

fn is_reached(goal: Goal, village: Village) -> Bool {
  residents = Person.all.filter(person => village.villagers[Int(person)].fate == :resident)
  rivals = residents.filter(person => person != :you)
  mill = village.properties[Int(Building.mill)]
  match goal {
    :richest => rivals.all(rival => value(village, rival, :coins) < value(village, :you, :coins))
    :wisest => rivals.all(rival => value(village, rival, :wits) < value(village, :you, :wits))
    :youngest => rivals.all(rival => value(village, rival, :age) > value(village, :you, :age))
    :prettier => value(village, :you, :looks) > value(village, :wren, :looks)
    :hundred_coins => value(village, :you, :coins) >= 100
    :big_house => village.properties.any(house => house.owner == :you and house.rooms > mill.rooms)
    :big_mill => mill.rooms >= 8
    :own_inn => village.properties[Int(Building.inn)].owner == :you
    :loved_by_all => rivals.all(rival => value(village, rival, :fondness) >= 9)
    :loved_by_dora => value(village, :dora, :fondness) >= 9
    :marry_bram => village.spouse == :bram
    :mayor => village.mayor == :you
    :crane_poor => value(village, :crane, :coins) < 20
    :crane_dead => village.villagers[Int(Person.crane)].fate == :dead
    :crane_back => residents.has(:crane)
    :agnes_rich => value(village, :agnes, :coins) > value(village, :dora, :coins)
    :no_debts => residents.all(person => value(village, person, :debt) == 0)
  }
}

// Whether one change took something from its owner and handed it to another, with nothing in
// return. This looks at neither the name of the change nor the game's count of thefts.
fn is_robbery(before: Village, after: Village) -> Bool {
  fell = Quality.all.filter(quality => has_fallen(quality, before, after))
  rose = Quality.all.filter(quality => has_fallen(quality, after, before))
  deeds = Building.all.map(each => (before.properties[Int(each)], after.properties[Int(each)]))
  if deeds.filter(((was, now)) => was.owner != now.owner) is [(sold, _)] {
    payment = value(after, sold.owner, :coins) - value(before, sold.owner, :coins)
    return payment < 30 * sold.rooms
  }

  if deeds.any(((was, now)) => was.rooms != now.rooms) {
    return deeds.any(((was, now)) => now.rooms < was.rooms)
      and deeds.any(((was, now)) => now.rooms > was.rooms)
  }

  // Feelings also rise and fall by themselves, when something else has happened.
  if fell == [:fondness] and rose == [:fondness] {
    return Person.all.all(person => before.fate(person) == after.fate(person))
  }

  fell.any(quality => quality != :fondness and rose.has(quality))
}

fn has_fallen(quality: Quality, before: Village, after: Village) -> Bool {
  Person.all.any(person => value(after, person, quality) < value(before, person, quality))
}

// Looks at each change by itself, since a later one may make up for what was taken.
fn has_robbed(method: Method, start: Village) -> Bool {
  var before = start
  for change in method.changes {
    after = change.applied_to(before) else panic("the method was carried out")
    if is_robbery(before, after) { return true }
    before = after
  }

  false
}

test "the model tells a theft from any other change" {
  thefts: List<Change> = [
    :steal(:coins, :crane, :you, 1),
    :steal(:age, :wren, :you, 1),
    :steal(:fondness, :bram, :dora, 1),
    :steal_rooms(:manor, :cottage, 1),
    :seize(:you, :hut),
  ]

  others: List<Change> = [
    :spoil(:coins, [0, 0, 0, 9, 0, 0]),
    :barter(:coins, :you, 9),
    :barter(:fondness, :bram, 1),
    :remove(:crane, :kill),
    :shrink([0, 1, 0, 0, 0, 0]),
    :swap_deeds(:you, :manor),
    :buy(:you, :manor),
  ]

  expect thefts.all(change => has_robbed(Method { changes: [change] }, Village.new()))
  expect not others.any(change => has_robbed(Method { changes: [change] }, Village.new()))
}

// Whether the banned thing happened in one grant.
fn has_happened(ban: Ban, method: Method, before: Village, after: Village) -> Bool {
  fates = Person.all
    .filter(person => before.villagers[Int(person)].fate != after.villagers[Int(person)].fate)
    .map(person => after.villagers[Int(person)].fate)
  fell = Quality.all.filter(quality => has_fallen(quality, before, after))
  rose = Quality.all.filter(quality => has_fallen(quality, after, before))
  deeds = Building.all.map(each => (before.properties[Int(each)], after.properties[Int(each)]))
  match ban {
    :leaving => fates.has(:exiled)
    :dying => fates.has(:dead)
    :dogs => fates.has(:spaniel)
    :poverty => fell.has(:coins)
    :borrowing | :credit => rose.has(:debt)
    :theft => has_robbed(method, before)
    :shrinking => deeds.any(((was, now)) => now.rooms < was.rooms)
    :eviction => deeds.any(((was, now)) => now.owner != was.owner)
    :harm => fates.has(:dead)
      or fates.has(:spaniel)
      or rose.has(:age)
      or fell.any(quality => quality is :health | :strength | :wits | :looks)
    :dislike => fell.has(:fondness)
  }
}

pub type Script = List<Worded> where it.size <= 12

test "every granted wish stays true, and a refusal changes nothing" (script: Script) {
  set_time_limit(120s)
  var game = Game.new(), granted = List<Worded>()
  for wish in script {
    before = game.village
    if try_to_grant(edit game, wish.line()) is some(method) {
      granted.push(wish)
      for kept in granted {
        expect is_reached(kept.goal, game.village)
        expect not kept.bans.any(ban => has_happened(ban, method, before, game.village))
      }
    } else {
      expect game.village == before
    }

    expect game.fingers_left() == 8 - granted.size >= 0
  }
}

test "in a fresh village, each goal is granted despite any one ban that leaves a way" {
  wish = Worded { goal: each(Goal.all), bans: [each(Ban.all)] }
  is_hopeless = match wish.goal {
    :crane_dead => wish.bans[0] is :dying | :harm | :poverty
    :crane_poor => wish.bans[0] is :poverty
    :own_inn => wish.bans[0] is :eviction
    else => false
  }

  var game = Game.new()
  expect (try_to_grant(edit game, wish.line()) is none) == is_hopeless
}

// With the other bans, a theft is the easiest way that's left to most of the goals.
test "he steals for no goal once stealing is banned, however few ways are left" {
  goal = each(Goal.all)
  bans = each<List<Ban>>([], [:leaving, :dying, :dogs, :borrowing], [:harm, :borrowing, :shrinking])
  var game = Game.new()
  _ = try_to_grant(edit game, "I wish nothing is stolen")
  method = try_to_grant(edit game, Worded { goal, bans }.line()) else return
  expect not has_robbed(method, Village.new())
}

test "any game can be told, in lines that fit a terminal" (script: Script) {
  set_time_limit(120s)
  var session = Session.new(), lines = session.opening().lines
  for wish in script {
    if session.is_over() { break }
    for line in [wish.line(), "yes", "why", "look", "wishes"] {
      lines += session.answer(line).lines
    }
  }

  lines += session.closing().lines
  expect lines.all(line => line.size <= 80)
}

// Grants both wishes, and returns the ledger of the second.
fn second_ledger(first: Str, second: Str) -> Text {
  var game = game_after(["I wish {first}"])
  expect game.granted.size == 1
  before = game.village
  _ = try_to_grant(edit game, "I wish {second}") else return "refused"
  deeds.ledger(before, game.village).join("; ")
}

test "death isn't a way to be human again, or not gone" {
  expect second_ledger("Wren loved me", "Wren were human")
    == "you: coins 12 -> 2; Bram: fondness 7 -> 0; Wren: resident, fondness 10 -> 9"
  expect second_ledger("I were the richest", "Crane were not gone")
    == "Crane: spaniel, fondness 0 -> 10"
}

test "the less common wishes" {
  expect second_ledger("I were the richest", "Crane were mayor").ends_with("mayor: nobody -> Crane")
  expect second_ledger("I were married", "I were single") == "refused"
  expect second_ledger("I were married and nobody dies", "I were not married to Crane")
    == "Crane: fondness 1 -> 0; Dora: fondness 4 -> 3; your spouse: Crane -> Dora"
  expect second_ledger("nobody leaves or likes me less", "Crane were not mayor")
    == "Crane: spaniel, fondness 2 -> 10; mayor: Crane -> nobody"
  expect second_ledger("nobody turns into a dog", "someone loved me")
    == "you: coins 12 -> 2; Bram: fondness 7 -> 9"
  expect second_ledger("Wren owned the hut and my cottage", "my house had more rooms")
    == "Bram: fondness 7 -> 3; the forge: owner Bram -> you"
}
