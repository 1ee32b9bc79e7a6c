// The state of a game, and the one way to change it.
import ./changes { are_fates_lawful }
import ./devil { Method }
import ./village { Village }
import ./wishes { Condition, Wish }

pub const fingers = 8

pub type Game { pub readonly village: Village, pub readonly granted: List<Wish> }
  // Every wish that was ever granted is true now.
  claim every wish in @granted { wish.is_true(@village) }
  claim @granted.size <= 8

  // The player is never exiled, transformed or killed, and nobody comes back from the dead.
  claim @village.is_resident(:you)
  claim every method { are_fates_lawful(old @village, @village) }

pub fn Game.new() -> Game { Game { village: Village.new(), granted: [] } }

pub fn Game.fingers_left(self) -> Int {
  claim result == 8 - @granted.size

  fingers - @granted.size
}

// Returns how the devil would grant the wish, or none if he can't.
pub fn Game.method_for(self, conditions: List<Condition>) -> Method? {
  if @fingers_left() == 0 { return none }
  devil.laziest(@granted, Wish { conditions, then: @village })
}

// Returns how the devil granted the wish, or none if he couldn't.
pub fn Game.wish(edit self, conditions: List<Condition>) -> Method? {
  // A refusal costs no finger, and changes nothing.
  claim if result is none { identical(self, old self) }

  // A grant costs one finger, forgets no earlier wish, and does just what its method says.
  claim if result is some(method) {
    @granted == old @granted + [Wish { conditions, then: old @village }]
      and method.outcome(old @village) == @village
  }

  claim if result is not none {
    every condition in conditions { condition.holds(old @village, @village) }
  }

  // While a finger is left, the answer is the devil's choice, and so he can't refuse at will.
  claim if old @granted.size < 8 {
    result == devil.laziest(old @granted, Wish { conditions, then: old @village })
  }

  // What an earlier wish banned doesn't happen in this grant either.
  claim if result is not none {
    every earlier in old @granted {
      every condition in earlier.conditions {
        if condition.is_ban() { condition.holds(old @village, @village) }
      }
    }
  }

  method = try @method_for(conditions)
  wish = Wish { conditions, then: @village }
  @village = method.outcome(@village) else panic("the chosen method was judged by its outcome")
  @granted.push(wish)
  method
}
