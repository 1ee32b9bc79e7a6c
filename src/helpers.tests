// What several files of tests share: ways to read a wish, to play one, to change the village and to
// hold a conversation.
import ./changes { Change, Removal }
import ./devil { Method }
import ./game { Game }
import ./grammar
import ./readback
import ./session { Session }
import ./village { Village }
import ./wishes { Condition }

pub const start = Village.new()

// The line's conditions, in order. It fails with his reason if he doesn't understand.
pub fn read(line: Str, village: Village = start) -> List<Condition> {
  grammar.read_wish(line, village)
}

// What he takes the line to mean, in any order, or none if he doesn't understand.
pub fn meaning_of(line: Str, village: Village = start) -> Set<Condition>? {
  conditions = read(line, village) catch _ { return none }
  Set.of(conditions)
}

// What these mean when each follows an "I wish" of its own.
pub fn apart(wishes: [Text]) -> Set<Condition> {
  Set.of(wishes.flat_map(wish => read("I wish {wish}")))
}

// The same, or none if he doesn't understand one of them.
pub fn all_or_none(wishes: [Text]) -> Set<Condition>? {
  apart(wishes) catch _ { none }
}

// Whether the line would be true if he did nothing.
pub fn is_true_already(line: Str, village: Village = start) -> Bool? {
  (try meaning_of(line, village)).all(condition => condition.holds(village, village))
}

// The terms that he reads back for "I wish" and these words.
pub fn read_back(wish: Str) -> List<Text> { readback.terms(read("I wish {wish}")) }

// Returns none if he can't grant the line, and fails if he doesn't understand it.
pub fn try_to_grant(edit game: Game, line: Str) -> Method? { game.wish(read(line, game.village)) }

// The game after each line has been granted or refused. Looking at its village tests rules 1 and 7
// of NOTES.md from the player's side.
pub fn game_after(lines: [Text]) -> Game {
  var game = Game.new()
  for line in lines {
    _ = try_to_grant(edit game, line) catch _ { none }
  }

  game
}

pub fn is_refused(line: Text) -> Bool { game_after([line]) == Game.new() }

pub fn village_after(changes: List<Change>, before: Village = start) -> Village {
  Method { changes }.outcome(before) else panic("it's possible")
}

pub fn with_crane_removed(removal: Removal) -> Village { village_after([:remove(:crane, removal)]) }

// The answer as one line, whatever its layout.
pub fn reply_to(edit session: Session, line: Str) -> Text {
  session.answer(line).lines.join(" ").words().list().join(" ")
}

// The answers to a wish, and to the yes that follows it.
pub fn agree_to(edit session: Session, wish: Str) -> Text {
  asked = reply_to(edit session, wish)
  "{asked} {reply_to(edit session, "yes")}"
}

pub fn is_asking(session: Session) -> Bool {
  session.prompt().lines[1].ends_with("Is that your wish? (yes or no)")
}

// A new game in which these lines have been typed.
pub fn after_typing(lines: [Text]) -> Session {
  var session = Session.new()
  for line in lines { _ = session.answer(line) }
  session
}

// He refuses the ending in these words and at no cost, whether it's on the wish's line or added.
pub fn expect_refused(wish: Str, ending: Str, reason: Str) {
  var session = Session.new()
  reply = reply_to(edit session, "I wish {wish} {ending}")
  expect reply.contains(reason) and reply.ends_with("No finger moves.")
  expect session == Session.new()

  _ = session.answer("I wish {wish}")
  before = session
  expect reply_to(edit session, ending).contains(reason)
  expect is_asking(session) and session == before
}
