// The conversation: takes each line that the player types, and returns the lines to print.
part session_rules

import ./deeds
import ./devil { Method }
import ./english { counted }
import ./game { Game }
import ./grammar
import ./help
import ./life
import ./loopholes
import ./page { Page }
import ./reactions
import ./readback
import ./refusals
import ./survey
import ./village { Village }
import ./wagers { Outcome, Wager }
import ./wishes { Condition, Wish }

// A wish's words, with all that was added to them, and what he takes them to mean.
data Request { words: Text, conditions: List<Condition> }

fn Request.words_with(self, addition: Str) -> Text {
  claim result.bytes == @words.bytes + [' '] + addition.bytes

  "{@words} {addition}"
}

pub type Session {
  pub readonly game: Game,
  pub readonly methods: List<Method> = [],  // how each of the game's wishes was granted
  waiting: Request? = none,                 // the wish that he has read back, and is asking about
  wager: Wager? = none,
  has_quit: Bool = false,
}
  claim @methods.size == @game.granted.size

  // However many lines a wish was built on, it has just the conditions that its words have on one.
  claim if @waiting is some(request) {
    grammar.read_wish(request.words, @game.village) returns conditions
      and conditions == request.conditions
  }

  // A wager's limit is on all of those words.
  claim if @wager is some(wager) and @waiting is some(request) {
    wagers.word_count(request.words) <= wager.word_limit
  }

  // He asks only about a wish that he can grant.
  claim if @waiting is some(request) { @game.method_for(request.conditions) is not none }

  // In a wager, he asks only about a wish that isn't true yet.
  claim if @wager is not none and @waiting is some(request) {
    not Wish { conditions: request.conditions, then: @game.village }.is_true(@game.village)
  }

  // Nothing that the player can do changes the game, except for one grant that costs one finger, of
  // just the wish that was waiting.
  claim every method {
    is_untouched(old self, self) or is_one_grant_later(old self, self)
  }

pub fn Session.new() -> Session { Session { game: Game.new() } }

pub fn Session.is_over(self) -> Bool {
  claim result == (@has_quit or @is_played_out())

  @has_quit or @game.fingers_left() == 0 or @outcome() is not none
}

fn Session.outcome(self) -> Outcome? { (try @wager).outcome(@game) }

pub fn Session.opening(self) -> Page {
  var page = Page.new()
  page.say("EIGHT FINGERS, EIGHT WISHES")
  page.say(
    "Behind your cottage in Nether Mallow, something has split the leaf mold: a wet red fungus, curled like a fist, with eight fingers. It smells of old meat. Inside it, a small devil is putting off being born."
  )
  page.say(
    `"One wish a finger," he yawns. "Whatever you say will be true, word for word, and it will stay true. But I won't do a stroke more than I have to."`
  )
  page.verbatim(survey.survey(@game.village))
  page.say(`Try "I wish I were the richest in the village", or type help.`)
  page.say("For something to play for, type wagers. He has three to offer.")
  page
}

pub fn Session.prompt(self) -> Page {
  var page = Page.new()
  left = @game.fingers_left()
  hand = "|".repeat(game.fingers - left) + "o".repeat(left)
  question = if @waiting is none { "What do you wish?" } else { "Is that your wish? (yes or no)" }
  limit = if @wager is some(wager) { " {wager.word_limit}-word limit." } else { "" }

  // At its longest this just fits a terminal, though it's wider than a paragraph.
  page.verbatim(["[{hand}] {counted(left, "finger")} still curled.{limit} {question}"])
  page
}

// `add` is a line that goes on with the waiting wish. `take_wager` holds none if what follows the
// word names no wager.
type Command =
  | yes
  | no
  | add
  | blank
  | help
  | look
  | why
  | wishes
  | wagers
  | standing
  | take_wager(Wager?)
  | quit

fn command_in(line: Str) -> Command? {
  plain = line.lower_ascii()
  match plain.words().list() {
    ["yes" | "y"] => :yes
    ["no" | "n"] => :no
    [] => :blank
    ["help" | "?"] => :help
    ["look" | "l"] => :look
    ["why" | "why?"] => :why
    ["wishes"] => :wishes
    ["wagers"] => :wagers
    ["wager"] => :standing
    ["wager", number] => :take_wager(wagers.numbered(number))
    ["wager", ..] => :take_wager(none)
    ["quit" | "exit" | "q"] => :quit
    else => if english.first_word(plain) is "and" | "but" | "without" { :add } else { none }
  }
}

pub fn Session.answer(edit self, line: Str) -> Page {
  claim only_a_yes_grants(old self, line, self)
  claim no_finger_is_wasted(old self, line, self)
  claim @waiting == (old self).waiting_after(line)
  claim @wager == (old self).wager_after(line)
  claim @has_quit == (old @has_quit or command_in(line) == :quit)

  // After a wish or an addition, even one that he refuses, he last read back the wish that waits.
  claim if command_in(line) is none | some(:add) and @waiting is some(request) {
    last readback.terms(shown) returned _ and shown == request.conditions
  }

  var page = Page.new()
  match command_in(line) {
    none => {
      @change_the_subject(edit page)
      @waiting = @hear_wish(line, edit page)
    }
    some(:add) => @add_to_waiting_wish(line, edit page)
    some(:yes) => @grant_waiting_wish(edit page)
    some(:no) => @drop_waiting_wish(edit page)
    some(:blank) => {}
    some(:help) => help.show(edit page)
    some(:look) => {
      page.verbatim(survey.survey(@game.village))
      page.say("Your life: {life.describe(@game.village)}")
    }
    some(:why) => @explain(edit page)
    some(:wishes) => @list_wishes(edit page)
    some(:wagers) => wagers.list(edit page)
    some(:standing) => if @wager is some(wager) {
      wager.show_standing(@game.village, edit page)
    } else {
      wagers.list(edit page)
    }
    some(:take_wager(asked)) => @take_wager(asked, edit page)
    some(:quit) => {
      @waiting = none
      @has_quit = true
    }
  }

  page
}

fn Session.change_the_subject(edit self, edit page: Page) {
  if @waiting.take() is not none { page.say("He drops the wish that he was asking about.") }
}

fn Session.take_wager(edit self, asked: Wager?, edit page: Page) {
  @change_the_subject(edit page)
  if not @game.granted.is_empty() { return page.say(refusals.too_late_to_wager) }

  wager = asked else return page.say(refusals.no_such_wager)
  @wager = wager
  page.say(
    "He opens one eye. \"{wager.title}? Done. {wager.word_limit} words to a wish, and not one more. I could win this lying down, and I mean to.\""
  )
  wager.show_standing(@game.village, edit page)
}

// Returns none if he refuses the wish.
fn Session.hear_wish(self, words: Str, edit page: Page) -> Request? {
  conditions = grammar.read_wish(words, @game.village) catch confusion {
    page.say(refusals.not_understood(confusion))
    return none
  }

  if @wager is some(wager) {
    count = wagers.word_count(words)
    if count > wager.word_limit {
      page.say(refusals.too_long(count, wager.word_limit))
      return none
    }
  }

  page.say("He repeats it back, as he means to take it:")
  for term in readback.terms(conditions) { page.item(term) }
  wish = Wish { conditions, then: @game.village }
  if @wager is not none and wish.is_true(@game.village) {
    page.say(refusals.true_already)
    return none
  }

  if @game.method_for(conditions) is none {
    page.say(refusals.no_way(loopholes.obstacles(@game.granted, wish)))
    return none
  }

  Request { words, conditions }
}

fn Session.add_to_waiting_wish(edit self, line: Str, edit page: Page) {
  request = @waiting else return page.say(refusals.nothing_to_add_to)
  if @hear_wish(request.words_with(line), edit page) is some(longer) {
    @waiting = longer
    return
  }

  // He may have just read back the longer wish, and a yes is always for the last that he read.
  page.say("He forgets that line, and is still asking about your wish as it stood:")
  for term in readback.terms(request.conditions) { page.item(term) }
}

fn Session.drop_waiting_wish(edit self, edit page: Page) {
  if @waiting.take() is none { return page.say(refusals.nothing_asked) }
  page.say("He drops it gladly. No finger moves.")
}

fn Session.grant_waiting_wish(edit self, edit page: Page) {
  request = @waiting.take() else return page.say(refusals.nothing_asked)
  before = @game.village
  method = @game.wish(request.conditions) else panic("he asks only about a wish that he can grant")
  @methods.push(method)
  @tell_grant(method, before, edit page)
}

fn Session.tell_grant(self, method: Method, before: Village, edit page: Page) {
  after = @game.village
  effort = counted(method.effort(), "yawn")
  page.say("A finger uncurls. {deeds.account(method, before)} (Effort: {effort}.)")
  for entry in deeds.ledger(before, after) { page.item(entry) }
  page.say(reactions.reactions(before, after, @game.granted.size).join(" "))
  page.say("Your life: {life.describe(after)}")
  last = @game.granted.size - 1
  if loopholes.hint(method, @game.granted[..last], @game.granted[last]) is some(words) {
    page.say("He catches your eye. \"You never said 'and {words}'.\"")
  }

  if @wager is some(wager) { wager.show_standing(after, edit page) }
}

fn Session.explain(self, edit page: Page) {
  if @game.granted.is_empty() {
    return page.say("He hasn't done anything yet, and is proud of it.")
  }

  page.say("For your last wish he took the first of these, the laziest ways that he found:")
  last = @game.granted.size - 1
  for line in loopholes.shortlist(@game.granted[..last], @game.granted[last], 5) { page.item(line) }
}

pub fn Session.closing(self) -> Page {
  // With no wager, a verdict comes with the eighth grant and no sooner, and is about the village as
  // it ended.
  claim life.epilogue.calls.size == if @wager is none and @game.granted.size == 8 { 1 } else { 0 }
  claim before life.epilogue(village, effort) {
    village == @game.village and effort == @methods.sum(method => method.effort())
  }

  // A wager is settled in its place, once it's played out, and as it really came out.
  claim Wager.settlement.calls.size == if @wager is not none and @is_played_out() { 1 } else { 0 }
  claim before Wager.settlement(wager, outcome, ended, effort) {
    @wager == wager
      and wager.outcome(@game) == outcome
      and ended == @game
      and effort == @methods.sum(method => method.effort())
  }

  var page = Page.new()
  left = @game.fingers_left()
  if left > 0 and @outcome() is none {
    page.say("You walk away with {counted(left, "finger")} still curled. Behind you, he snores.")
    return page
  }

  page.verbatim(survey.survey(@game.village))
  effort = @methods.sum(method => method.effort())
  if @wager is some(wager) {
    outcome = @outcome() else panic("the eighth grant settles a wager")
    page.say(wager.settlement(outcome, @game, effort))
  } else {
    for paragraph in life.epilogue(@game.village, effort) { page.say(paragraph) }
  }

  page
}

fn Session.list_wishes(self, edit page: Page) {
  if @game.granted.is_empty() { page.say("You haven't been granted anything yet.") }
  for at, wish in @game.granted {
    page.say("Wish {at + 1}, which still holds:")
    for term in readback.terms(wish.conditions) { page.item(term) }
  }
}
