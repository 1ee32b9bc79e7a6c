// The rules that a session's claims name. None of this runs, and none of it calls the session's own
// code for hearing or granting a wish, which it checks.
part of session

spec fn is_untouched(before: Session, after: Session) -> Bool {
  identical(after.game, before.game) and identical(after.methods, before.methods)
}

spec fn is_one_grant_later(before: Session, after: Session) -> Bool {
  after.game.granted.last() is some(wish)
    and after.methods.last() is some(method)
    and before.waiting?.conditions == wish.conditions
    and wish.then == before.game.village
    and after.game.granted == before.game.granted + [wish]
    and after.methods == before.methods + [method]
    and method.outcome(before.game.village) == after.game.village
}

spec fn Session.is_played_out(self) -> Bool {
  @game.granted.size == 8
    or (@wager is some(wager)
      and (wager.is_won(@game.village) or wagers.has_a_death(@game.village)))
}

// He asks about these words, with every condition that he read in them, unless he can't understand
// them, the wager bars them, or he has no finger left or finds no way to grant them.
spec fn Session.would_ask_about(self, words: Str) -> Request? {
  if grammar.read_wish(words, @game.village) returns conditions {
    wish = Wish { conditions, then: @game.village }
    is_barred = @wager is some(wager)
      and (wagers.word_count(words) > wager.word_limit or wish.is_true(@game.village))
    can_grant = @game.granted.size < 8 and devil.laziest(@game.granted, wish) is not none
    if can_grant and not is_barred { return Request { words, conditions } }
  }

  none
}

// A new wish takes the waiting one's place, even if he refuses it. An addition never begins a wish
// and never loses one: the longer wish waits just when it would have as one line.
spec fn Session.waiting_after(self, line: Str) -> Request? {
  match command_in(line) {
    none => @would_ask_about(line)
    some(:add) => if @waiting is some(stood) {
      @would_ask_about(stood.words_with(line)) else stood
    } else {
      none
    }
    some(:yes | :no | :quit | :take_wager(_)) => none
    some(:blank | :help | :look | :why | :wishes | :wagers | :standing) => @waiting
  }
}

// A wager is taken just when it's asked for before a finger has gone. That ends any wait, so a wish
// is granted only in the wager whose limit it met.
spec fn Session.wager_after(self, line: Str) -> Wager? {
  if command_in(line) is some(:take_wager(some(asked))) and @game.granted.size == 0 {
    asked
  } else {
    @wager
  }
}

// A yes grants the waiting wish whole, in the way that he chose. Nothing else changes the game.
spec fn only_a_yes_grants(before: Session, line: Str, after: Session) -> Bool {
  if command_in(line) == :yes and before.waiting is some(request) {
    wish = Wish { conditions: request.conditions, then: before.game.village }
    devil.laziest(before.game.granted, wish) is some(method)
      and after.game.granted == before.game.granted + [wish]
      and after.methods == before.methods + [method]
  } else {
    is_untouched(before, after)
  }
}

// Nobody pays a finger without saying yes, or without getting all that they agreed to. In a wager,
// they don't pay one to leave the village as it was, even by thefts that cancel out.
spec fn no_finger_is_wasted(before: Session, line: Str, after: Session) -> Bool {
  (then, now) = (before.game.village, after.game.village)
  after.game.fingers_left() == before.game.fingers_left()
    or (command_in(line) == :yes
      and before.waiting is some(request)
      and (every condition in request.conditions { condition.holds(then, now) })
      and (after.wager is none or Village { ..now, thefts: then.thefts } != then))
}
