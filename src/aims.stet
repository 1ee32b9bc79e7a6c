// What a wager may ask for.
import ./village { Village, love }
import ./wishes { Condition }

pub table Aim      | words: Str {
  richest          | "you are the richest"
  strongest        | "you are the strongest"
  youngest         | "you are the youngest"
  house_over_mill  | "your house is bigger than the mill"
  house_over_manor | "your house is bigger than the manor"
  mayor            | "you are mayor"
  married_to_wren  | "you are married to Wren"
  loved_by_wren    | "Wren loves you"
  bram_solvent     | "Bram has no debt"
  crane_healthy    | "Crane is healthy"
  wren_housed      | "Wren's house has at least 3 rooms"
  mill_over_inn    | "the mill is bigger than the inn"
  dora_mayor       | "Dora is mayor"
}

// What the aim's words mean in a wish.
table condition(aim: Aim) -> Condition {
  :richest          => :compares(:just(:you), :coins, :above, :rest)
  :strongest        => :compares(:just(:you), :strength, :above, :rest)
  :youngest         => :compares(:just(:you), :age, :below, :rest)
  :house_over_mill  => :measures(:one(:home(:you)), :above, :rival(:named(:mill)))
  :house_over_manor => :measures(:one(:home(:you)), :above, :rival(:named(:manor)))
  :mayor            => :is_mayor(:you)
  :married_to_wren  => :married(:wren)
  :loved_by_wren    => :compares(:just(:wren), :fondness, :at_least, :number(love))
  :bram_solvent     => :compares(:just(:bram), :debt, :at_most, :number(0))
  :crane_healthy    => :compares(:just(:crane), :health, :at_least, :number(8))
  :wren_housed      => :measures(:one(:home(:wren)), :at_least, :number(3))
  :mill_over_inn    => :measures(:one(:named(:mill)), :above, :rival(:named(:inn)))
  :dora_mayor       => :is_mayor(:dora)
}

pub fn Aim.is_met(self, village: Village) -> Bool { condition(self).holds(village, village) }
