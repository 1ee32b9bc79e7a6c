// What a wager may ask for, and how the village stands against it.
import ./english { counted, does, quantity, whose }
import ./village { Building, Person, Quality, Village, love }
import ./wishes { Condition }

const good_health = 8

pub table Aim      | words: Str {
  richest          | "you are the richest"
  strongest        | "you are the strongest"
  youngest         | "you are the youngest"
  house_over_mill  | "your house is bigger than the mill"
  house_over_manor | "your house is bigger than the manor"
  mayor            | "you are mayor"
  married_to_wren  | "you are married to Wren"
  loved_by_wren    | "Wren loves you"
  bram_solvent     | "Bram has no debt"
  crane_healthy    | "Crane is healthy"
  wren_housed      | "Wren's house has at least 3 rooms"
  mill_over_inn    | "the mill is bigger than the inn"
  dora_mayor       | "Dora is mayor"
}

// What the aim's words mean in a wish.
table condition(aim: Aim) -> Condition {
  :richest          => :compares(:just(:you), :coins, :above, :rest)
  :strongest        => :compares(:just(:you), :strength, :above, :rest)
  :youngest         => :compares(:just(:you), :age, :below, :rest)
  :house_over_mill  => :measures(:one(:home(:you)), :above, :rival(:named(:mill)))
  :house_over_manor => :measures(:one(:home(:you)), :above, :rival(:named(:manor)))
  :mayor            => :is_mayor(:you)
  :married_to_wren  => :married(:wren)
  :loved_by_wren    => :compares(:just(:wren), :fondness, :at_least, :number(love))
  :bram_solvent     => :compares(:just(:bram), :debt, :at_most, :number(0))
  :crane_healthy    => :compares(:just(:crane), :health, :at_least, :number(good_health))
  :wren_housed      => :measures(:one(:home(:wren)), :at_least, :number(3))
  :mill_over_inn    => :measures(:one(:named(:mill)), :above, :rival(:named(:inn)))
  :dora_mayor       => :is_mayor(:dora)
}

// What a player would mean by each aim. This shares no helper with the judge of wishes.
pub spec fn is_so(aim: Aim, village: Village) -> Bool {
  match aim {
    :richest => is_ahead_of_all(:coins, 1, village)
    :strongest => is_ahead_of_all(:strength, 1, village)
    :youngest => is_ahead_of_all(:age, -1, village)
    :house_over_mill => has_house_over(:you, village.rooms(:mill), village)
    :house_over_manor => has_house_over(:you, village.rooms(:manor), village)
    :mayor => village.mayor == :you
    :married_to_wren => village.spouse == :wren
    :loved_by_wren => village.amount(:wren, :fondness) >= 9
    :bram_solvent => village.amount(:bram, :debt) == 0
    :crane_healthy => village.amount(:crane, :health) >= 8
    :wren_housed => has_house_over(:wren, 2, village)
    :mill_over_inn => village.rooms(:mill) > village.rooms(:inn)
    :dora_mayor => village.mayor == :dora
  }
}

spec fn is_ahead_of_all(quality: Quality, sign: Int, village: Village) -> Bool {
  village.fate(:you) == :resident and every other: Person {
    other == :you
      or village.fate(other) != :resident
      or sign * village.amount(:you, quality) > sign * village.amount(other, quality)
  }
}

spec fn has_house_over(person: Person, rooms: Int, village: Village) -> Bool {
  any house: Building {
    village.owner(house) == person and village.rooms(house) > rooms
  }
}

pub fn Aim.is_met(self, village: Village) -> Bool {
  claim result == is_so(self, village)

  condition(self).holds(village, village)
}

// The present facts, for an aim that isn't met.
pub fn Aim.facts(self, village: Village) -> Text {
  match self {
    :richest => against_best_neighbor(:coins, village)
    :strongest => against_best_neighbor(:strength, village)
    :youngest => against_best_neighbor(:age, village)
    :house_over_mill => house_against(:mill, village)
    :house_over_manor => house_against(:manor, village)
    :mayor | :dora_mayor => if village.mayor is some(mayor) {
      "{does(mayor, "are", "is")} mayor"
    } else {
      "nobody is mayor"
    }
    :married_to_wren => "you are married to {village.spouse?.title else "nobody"}"
    :loved_by_wren => "her fondness is {village.amount(:wren, :fondness)}, and needs to be {love}"
    :bram_solvent => "he owes {counted(village.amount(:bram, :debt), "coin")}"
    :crane_healthy =>
      "his health is {village.amount(:crane, :health)}, and needs to be {good_health}"
    :wren_housed => if village.home(:wren) is some(home) {
      "it has {counted(village.rooms(home), "room")}"
    } else {
      "she has no house"
    }
    :mill_over_inn => "the mill's {rooms_against(:mill, :inn, village)}"
  }
}

fn against_best_neighbor(quality: Quality, village: Village) -> Text {
  rival = village.neighbors()
      .max_by(person => village.amount(person, quality) * quality.better.sign())
    else panic("with no neighbor left, the aim is met")
  theirs = village.amount(rival, quality).with_commas()
  "your {quantity(quality, village.amount(:you, quality))} against {whose(rival)} {theirs}"
}

fn house_against(rival: Building, village: Village) -> Text {
  rooms = counted(village.rooms(rival), "room")
  home = village.home(:you) else return "you have no house, and the {rival.name} has {rooms}"
  if home == rival { return "your house is the {rival.name} itself, with {rooms}" }
  "your {rooms_against(home, rival, village)}"
}

fn rooms_against(building: Building, rival: Building, village: Village) -> Text {
  theirs = village.rooms(rival).with_commas()
  "{counted(village.rooms(building), "room")} against the {rival.name}'s {theirs}"
}
