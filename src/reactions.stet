// What the neighbors make of a grant. Each reaction is chosen by comparing the village before and
// after, and mentions nobody whom that comparison doesn't vouch for.
import ./village { Building, Fate, Person, Quality, Village, own_qualities, progress }

type Neighbor = agnes | bram | crane | dora | wren

table person_of(neighbor: Neighbor) -> Person {
  :agnes => :agnes
  :bram  => :bram
  :crane => :crane
  :dora  => :dora
  :wren  => :wren
}

// The most that happened to one neighbor.
type News =
  | met(Fate)
  | wedded
  | jilted
  | elected
  | unseated
  | evicted
  | cramped
  | lost(Quality)
  | lucky
  | warmer
  | colder

spec fn has_lost(person: Person, quality: Quality, before: Village, after: Village) -> Bool {
  (was, now) = (before.amount(person, quality), after.amount(person, quality))
  if quality is :debt | :age { now > was } else { now < was }
}

// Whether they've lost nothing but their fondness for the player.
spec fn is_unharmed(person: Person, before: Village, after: Village) -> Bool {
  after.fate(person) == before.fate(person)
    and (every quality: Quality {
      quality == :fondness or not has_lost(person, quality, before, after)
    })
    and every building: Building {
      before.owner(building) != person
        or (after.owner(building) == person and after.rooms(building) >= before.rooms(building))
    }
}

// Whether nothing has happened to them, apart from their feelings.
spec fn is_bystander(person: Person, before: Village, after: Village) -> Bool {
  is_unharmed(person, before, after)
    and is_unharmed(person, after, before)
    and (before.spouse == person) == (after.spouse == person)
    and (before.mayor == person) == (after.mayor == person)
}

spec fn is_so(news: News, person: Person, before: Village, after: Village) -> Bool {
  match news {
    :met(fate) => before.fate(person) != fate and after.fate(person) == fate
    :wedded => before.spouse != person and after.spouse == person
    :jilted => before.spouse == person and after.spouse != person
    :elected => before.mayor != person and after.mayor == person
    :unseated => before.mayor == person and after.mayor != person
    :evicted => any building: Building {
      before.owner(building) == person and after.owner(building) != person
    }
    :cramped => any building: Building {
      after.owner(building) == person and after.rooms(building) < before.rooms(building)
    }
    :lost(quality) => quality != :fondness and has_lost(person, quality, before, after)
    :lucky => is_unharmed(person, before, after) and not is_unharmed(person, after, before)
    :warmer => is_bystander(person, before, after) and has_lost(person, :fondness, after, before)
    :colder => is_bystander(person, before, after) and has_lost(person, :fondness, before, after)
  }
}

fn news_for(person: Person, before: Village, after: Village) -> News? {
  claim if result is some(news) { is_so(news, person, before, after) }
  claim if result is none {
    is_bystander(person, before, after)
      and after.amount(person, :fondness) == before.amount(person, :fondness)
  }

  if after.fate(person) != before.fate(person) { return :met(after.fate(person)) }
  if after.spouse == person and before.spouse != person { return :wedded }
  if before.spouse == person and after.spouse != person { return :jilted }
  if after.mayor == person and before.mayor != person { return :elected }
  if before.mayor == person and after.mayor != person { return :unseated }
  owned = Building.all.filter(building => before.owner(building) == person)
  if owned.any(building => after.owner(building) != person) { return :evicted }
  if owned.any(building => after.rooms(building) < before.rooms(building)) { return :cramped }

  if own_qualities.first_where(quality => progress(person, quality, before, after) < 0)
      is some(quality) {
    return :lost(quality)
  }

  if own_qualities.any(quality => progress(person, quality, before, after) > 0) { return :lucky }
  if Building.all.any(
    building => after.owner(building) == person
      and after.properties[Int(building)] != before.properties[Int(building)]
  ) {
    return :lucky
  }

  warmth = progress(person, :fondness, before, after)
  if warmth == 0 { none } else if warmth > 0 { :warmer } else { :colder }
}

// Everyone who was touched speaks, and so does one onlooker. `turn` varies who that is.
pub fn reactions(before: Village, after: Village, turn: Size) -> List<Text> {
  // Nobody tells of something that didn't happen to them.
  claim before voice(neighbor, news) { is_so(news, person_of(neighbor), before, after) }
  claim before reaction(neighbor, news, fate) {
    is_so(news, person_of(neighbor), before, after) and fate == after.fate(person_of(neighbor))
  }

  // Someone who has left, died or become a spaniel is heard from once, and then never as a
  // resident.
  claim before voice(neighbor, news) { news is :met(_) or after.is_resident(person_of(neighbor)) }
  claim before remark(onlooker, _, _, _) { after.is_resident(person_of(onlooker)) }

  // Nobody is mourned or missed, unless they have just gone in that way.
  claim before about_a_departure(_, fate, name) {
    any person: Person {
      person.title == name
        and before.is_resident(person)
        and is_so(:met(fate), person, before, after)
    }
  }

  // Nobody to whom something happened is left out.
  claim every neighbor: Neighbor {
    spec person = person_of(neighbor)
    is_bystander(person, before, after)
      or (news_for(person, before, after) is some(news)
        and result.has(reaction(neighbor, news, after.fate(person))))
  }

  var lines = List<Text>(), onlookers = List<Neighbor>()
  for neighbor in Neighbor.all {
    person = person_of(neighbor)
    news = news_for(person, before, after)
    if news is none | some(:colder) {
      if after.is_resident(person) { onlookers.push(neighbor) }
    } else if news is some(heard) {
      lines.push(reaction(neighbor, heard, after.fate(person)))
    }
  }

  if onlookers.is_empty() {
    return if lines.is_empty() { ["There's nobody in the village to remark on it."] } else { lines }
  }

  onlooker = onlookers[turn % onlookers.size]
  is_colder = news_for(person_of(onlooker), before, after) is not none
  lines + [remark(onlooker, before, after, is_colder)]
}

fn reaction(neighbor: Neighbor, news: News, fate: Fate) -> Text {
  name = person_of(neighbor).title
  if news is :met(_) { return voice(neighbor, news) }
  match fate {
    :resident => voice(neighbor, news)
    :exiled => if news is :lucky | :warmer {
      "{name} sends a postcard, with a pressed flower in it."
    } else {
      "A letter comes from {name}, overseas. It's mostly underlining."
    }
    :spaniel => "{name} doesn't understand what has happened, and brings you a stick."
    :dead => "{name}, being dead, raises no objection."
  }
}

fn remark(onlooker: Neighbor, before: Village, after: Village, is_colder: Bool) -> Text {
  gone =
    Person.all.first_where(person => before.is_resident(person) and not after.is_resident(person))
  if gone is some(person) {
    return about_a_departure(onlooker, after.fate(person), person.title)
  }

  if is_colder { return voice(onlooker, :colder) }
  if Village { ..after, thefts: before.thefts } == before {
    "{person_of(onlooker).title} doesn't notice a thing."
  } else {
    idle_talk(onlooker)
  }
}

table about_a_departure(onlooker: Neighbor, fate: Fate, name: Str) -> Text {
  :agnes | :dead    | _ => "Agnes bakes for {name}'s funeral, and watches you all through the hymn."
  :bram  | :dead    | _ => "Bram makes the nails for {name}'s coffin, and won't take a penny."
  :crane | :dead    | _ => "Crane asks whether {name} died owing him anything."
  :dora  | :dead    | _ => "\"Slates don't just fall,\" Dora tells everyone at {name}'s wake."
  :wren  | :dead    | _ => "Wren leaves thyme on {name}'s grave, and steps around your shadow."
  :agnes | :spaniel | _ => "\"That dog has {name}'s eyes,\" says Agnes. \"And {name}'s hat.\""
  :bram  | :spaniel | _ => "Bram scratches {name} behind the ears, then feels odd about it."
  :crane | :spaniel | _ => "Crane declares {name} much improved."
  :dora  | :spaniel | _ => "Dora puts down a bowl for {name}, and chalks it on the slate."
  :wren  | :spaniel | _ => "Wren tries {name} on the sheep. It doesn't go well."
  :agnes | _        | _ => "\"{name} never had an uncle overseas,\" says Agnes, slowly."
  :bram  | _        | _ => "Bram waves to {name} until long after there's any point."
  :crane | _        | _ => "Crane has {name} struck off the parish roll before lunch."
  :dora  | _        | _ => "Dora has six theories about why {name} left, and you're in five."
  :wren  | _        | _ => "Wren saw {name} go, and says the letter smelled of mushrooms."
}

table idle_talk(onlooker: Neighbor) -> Text {
  :agnes => "\"Nothing comes from nothing,\" says Agnes. \"Somebody's paid for that.\""
  :bram  => "\"Something's different,\" says Bram, after some time. \"Is it a hat?\""
  :crane => "Crane looks into whether any of this can be taxed."
  :dora  => "Dora has told the whole story twice by nightfall, with improvements."
  :wren  => "\"The sheep won't go near your leaf heap,\" Wren mentions."
}

table voice(neighbor: Neighbor, news: News) -> Text {
  :agnes | :met(:exiled)    => "Agnes leaves four pages of instructions nailed to her door."
  :agnes | :met(:spaniel)   => "Agnes turns around three times, and goes to sleep on a flour sack."
  :agnes | :met(:dead)      => "Agnes is buried with flour still under her nails."
  :agnes | :met(:resident)  => "\"Look at the state of this place,\" says Agnes, rolling up her sleeves."
  :agnes | :wedded          => "\"Married, is it?\" says Agnes. \"Then you're up at four.\""
  :agnes | :jilted          => "Agnes sends you an itemized bill for the marriage."
  :agnes | :elected         => "\"Mayor, is it?\" says Agnes. \"Then the whole village is up at four.\""
  :agnes | :unseated        => "Agnes is no longer mayor, and hands over the accounts, correct to the farthing."
  :agnes | :evicted         => "Agnes hands over her keys one at a time, looking you in the eye."
  :agnes | :cramped         => "\"I had stairs,\" says Agnes, from very near her own ceiling. \"I remember stairs.\""
  :agnes | :lost(:coins)    => "Agnes counts her savings three times, then starts weighing your flour twice."
  :agnes | :lost(:debt)     => "\"I have never owed a farthing,\" says Agnes to the bailiff, who has a paper."
  :agnes | :lost(:age)      => "Agnes finds that her knees have started forecasting the weather."
  :agnes | :lost(:health)   => "Agnes takes to her bed, and shouts orders from it."
  :agnes | :lost(:strength) => "Agnes can't lift a sack that she lifted yesterday. She tells nobody."
  :agnes | :lost(:wits)     => "Agnes gives somebody the wrong change, and has to sit down."
  :agnes | :lost(_)         => "\"I never had time for mirrors,\" says Agnes, turning hers to the wall."
  :agnes | :lucky           => "Agnes distrusts her good luck, and keeps the receipt."
  :agnes | :warmer          => "Agnes leaves a loaf on your step, and denies it."
  :agnes | :colder          => "\"Some of us work for it,\" says Agnes."

  :bram  | :met(:exiled)    => "Bram takes his anvil with him, under one arm."
  :bram  | :met(:spaniel)   => "Bram is very happy. It's hard to tell the difference."
  :bram  | :met(:dead)      => "It takes eight to carry Bram, and all of them cry."
  :bram  | :met(:resident)  => "Bram hugs the village pump."
  :bram  | :wedded          => "Bram forges the rings himself. They weigh a pound each."
  :bram  | :jilted          => "Bram beats his ring back into a nail."
  :bram  | :elected         => "Bram is told that he's mayor, and asks who he should see about it."
  :bram  | :unseated        => "Bram is no longer mayor, and mends the chain of office before he gives it back."
  :bram  | :evicted         => "\"I expect it's for the best,\" says Bram, in the lane, holding his tongs."
  :bram  | :cramped         => "Bram now sleeps with his feet out of the window."
  :bram  | :lost(:coins)    => "Bram shakes his money jar, and listens for a long time."
  :bram  | :lost(:debt)     => "Bram asks you to read a bill to him, and then to read it again."
  :bram  | :lost(:age)      => "Bram finds gray in his beard, and tries to wash it out."
  :bram  | :lost(:health)   => "Bram has never been ill before, and thinks that he's haunted."
  :bram  | :lost(:strength) => "Bram asks you, very quietly, to help him open a jar."
  :bram  | :lost(:wits)     => "Bram shoes a cow."
  :bram  | :lost(_)         => "A horse shies at Bram's face, and he apologizes to it."
  :bram  | :lucky           => "Bram can't believe his luck, and has it explained to him."
  :bram  | :warmer          => "Bram makes you an iron rose. It goes through the table."
  :bram  | :colder          => "Bram doesn't wave today. You can see what it costs him."

  :crane | :met(:exiled)    => "Crane leaves without a goodbye, but with the church candlesticks."
  :crane | :met(:spaniel)   => "Crane gazes up at you adoringly, and is sick on your shoe."
  :crane | :met(:dead)      => "Crane's funeral is well attended, by people making sure."
  :crane | :met(:resident)  => "Crane is back, and wants to know who has been sitting in his pew."
  :crane | :wedded          => "\"I signed WHAT?\" says Crane. He takes the side of the bed by the wall."
  :crane | :jilted          => "Crane wants the ring back. There never was a ring."
  :crane | :elected         => "Crane is mayor again, and counts the links in the chain of office."
  :crane | :unseated        => "Crane is no longer mayor, and has to be cut out of the chain of office."
  :crane | :evicted         => "Crane has to be carried off his property, still in the chair."
  :crane | :cramped         => "Crane opens a door of his, and steps out into a flower bed."
  :crane | :lost(:coins)    => "Crane screams. He knew each of those coins by name."
  :crane | :lost(:debt)     => "Crane gets a letter of the kind that he usually sends."
  :crane | :lost(:age)      => "Crane was old already, and is now historic."
  :crane | :lost(:health)   => "Crane sends for the doctor, hears the fee, and sends him away."
  :crane | :lost(:strength) => "Crane tries to shake his stick at you, and needs help."
  :crane | :lost(:wits)     => "Crane serves an eviction notice on a scarecrow."
  :crane | :lost(_)         => "Crane's portrait is now flattering."
  :crane | :lucky           => "Crane accepts his good fortune as overdue."
  :crane | :warmer          => "Crane very nearly gets your name right."
  :crane | :colder          => "Crane writes your name in a small black book."

  :dora  | :met(:exiled)    => "Dora calls in every tab in the village on her way out."
  :dora  | :met(:spaniel)   => "Dora goes from door to door, smelling everyone's business."
  :dora  | :met(:dead)      => "Dora takes everybody's secrets to the grave, which is a first."
  :dora  | :met(:resident)  => "\"Tell me everything,\" says Dora. \"No, I'll tell you.\""
  :dora  | :wedded          => "Dora is furious to be the last to hear of her own wedding."
  :dora  | :jilted          => "Dora's side of the story reaches the next county by Tuesday."
  :dora  | :elected         => "Dora is mayor now, and the council meets wherever she happens to be pouring."
  :dora  | :unseated        => "Dora is no longer mayor, and feels free to repeat all that she heard in office."
  :dora  | :evicted         => "Dora takes the doorknobs with her."
  :dora  | :cramped         => "\"There was a man asleep in there,\" says Dora, pointing at some air."
  :dora  | :lost(:coins)    => "Dora finds her takings short, and puts the price of your beer up."
  :dora  | :lost(:debt)     => "Dora finds out how it feels to be on somebody's slate."
  :dora  | :lost(:age)      => "Dora goes on giving the same age as before, but louder."
  :dora  | :lost(:health)   => "Dora loses her voice. News in the village comes to a halt."
  :dora  | :lost(:strength) => "Dora throws out a drunk, and it takes her three trips."
  :dora  | :lost(:wits)     => "Dora thinks of the perfect retort to you, nine days later."
  :dora  | :lost(_)         => "Dora lights fewer candles in the evenings."
  :dora  | :lucky           => "Dora stands everyone a drink, a small one."
  :dora  | :warmer          => "Dora stops watering your beer."
  :dora  | :colder          => "Dora stops talking when you come in. It's never happened before."

  :wren  | :met(:exiled)    => "Wren goes over the hill, and forty sheep go after her."
  :wren  | :met(:spaniel)   => "Wren loves you with her whole heart, and most of her tail."
  :wren  | :met(:dead)      => "Wren's sheep stand at the churchyard gate all night."
  :wren  | :met(:resident)  => "Wren counts her sheep, and doesn't say a word about it."
  :wren  | :wedded          => "\"I thought it was for sheep dip,\" says Wren, looking at the ring."
  :wren  | :jilted          => "Wren names a ewe after you. It's the one that bites."
  :wren  | :elected         => "\"Mayor,\" says Wren. \"It can't be very different from sheep.\""
  :wren  | :unseated        => "Wren is no longer mayor, and goes back to a flock that listens."
  :wren  | :evicted         => "Wren shrugs, and carries her blanket out of the door."
  :wren  | :cramped         => "Wren says that she always liked being able to see the stars."
  :wren  | :lost(:coins)    => "Wren turns her pocket inside out. It doesn't take long."
  :wren  | :lost(:debt)     => "Wren works out what she owes in sheep, and goes white."
  :wren  | :lost(:age)      => "\"I was saving those years,\" says Wren."
  :wren  | :lost(:health)   => "You can hear Wren coughing from the far side of the hill."
  :wren  | :lost(:strength) => "Wren loses an argument with a lamb."
  :wren  | :lost(:wits)     => "Wren counts her sheep, and gets a different answer each time."
  :wren  | :lost(_)         => "Wren sees herself in the trough, and asks who that is."
  :wren  | :lucky           => "Wren laughs out loud, alone on the hill."
  :wren  | :warmer          => "Wren has taken to driving the sheep home past your door."
  :wren  | :colder          => "Wren takes the long way around, to miss your gate."
}
