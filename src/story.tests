// Rule 12 of NOTES.md: the story tells what really happened. These tests read it as a player would.
import ./deeds
import ./game { Game }
import ./helpers { try_to_grant }
import ./life
import ./play { Ban, Goal, Script, Worded }
import ./reactions
import ./reader { is_shown, paragraphs, read_ledger_line }
import ./session { Session }
import ./survey
import ./village { Village }

test "the ledger has every difference between any two villages, and nothing else" (
  before: Village,
  after: Village,
) {
  var believed = before
  for line in deeds.ledger(before, after) { expect read_ledger_line(edit believed, line) }
  expect Village { ..believed, thefts: after.thefts } == after
}

test "look shows any village as it is" (village: Village) {
  expect is_shown(village, survey.survey(village))
}

// A wish, and whether a word that he doesn't know spoils it.
type Lines = List<(Worded, Bool)> where it.size <= 12

// `game` is played beside the session, and the reader never sees it.
test "a reader of any game knows the village, the fingers and the effort" (lines: Lines) {
  set_time_limit(120s)
  var session = Session.new(), game = Game.new(), believed = Village.new(), effort = 0
  expect is_shown(believed, session.opening().lines)

  // The last wishes are true already, and see that every game gets as far as its verdict.
  typed =
    lines.map(((wish, is_spoiled)) => "{wish.line()}{if is_spoiled { " by magic" } else { "" }}")
  for line in typed + List.filled(8, "I wish I were alive") {
    if session.is_over() { break }
    before = game.village
    var told = paragraphs(session.answer(line).lines)
    method = try_to_grant(edit game, line) catch _ { none }
    if method is some(taken) {
      told += paragraphs(session.answer("yes").lines)
      effort += taken.effort()
      yawns = taken.effort().with_noun("yawn", "yawns")
      expect told[1].text == "A finger uncurls. {deeds.account(taken, before)} (Effort: {yawns}.)"
      for entry in told[1].items { expect read_ledger_line(edit believed, entry) }
      expect told[2].text == reactions.reactions(before, game.village, game.granted.size).join(" ")
      expect told[3].text == "Your life: {life.describe(game.village)}"

      // The first way that he lists is the one that he took.
      weighed = paragraphs(session.answer("why").lines)[0].items
      expect weighed[0].starts_with("{yawns}: ")
      expect weighed.map(way => reader.number(way.cut(' ').0)).is_sorted()
    } else {
      expect told[told.size - 1].text.ends_with("No finger moves.")
    }

    expect Village { ..believed, thefts: game.village.thefts } == game.village
    expect is_shown(believed, session.answer("look").lines)
    expect paragraphs(session.answer("wishes").lines).count(each => not each.items.is_empty())
      == game.granted.size
    expect session.prompt().lines[1].contains("] {8 - game.granted.size} finger")
  }

  closing = session.closing().lines
  expect game.granted.size == 8 and is_shown(believed, closing)
  expect paragraphs(closing).last_items(3).map(each => each.text) == life.epilogue(believed, effort)
  expect paragraphs(closing).last_items(3)[0].text.contains("cost him {effort.with_commas()} yawn")
}

type Aside = help | look | wishes | why | wagers | wager

type Turn =
  | wish(Worded)
  | add_ban(Ban)
  | add_goal(Goal)
  | slip
  | yes
  | no
  | blank
  | aside(Aside)
  | nonsense

type Turns = List<Turn> where it.size <= 40

fn Turn.line(self) -> Text {
  match self {
    :wish(worded) => worded.line()
    :add_ban(ban) => ban.words
    :add_goal(goal) => "and {goal.words}"
    :slip => "and nobody sneezes"
    :yes => "yes"
    :no => "no"
    :blank => ""
    :aside(command) => command.name
    :nonsense => "I wish I were a wizard"
  }
}

// Rules 4, 5 and 6. `agreed` hears only the wishes that the player says yes to, each on one
// line, and `bound_by` has the words in which they were read back.
test "in any conversation, he's bound by just what I saw and agreed to" (turns: Turns) {
  set_time_limit(120s)
  var session = Session.new(), agreed = Session.new(), bound_by = List<List<Text>>()
  var asked: (Text, List<Text>)? = none
  for turn in turns {
    if session.is_over() { break }
    line = turn.line()
    told = paragraphs(session.answer(line).lines)
    match turn {
      :wish(_) => {
        last = told[told.size - 1]
        asked = if last.text.starts_with("He repeats it back") { (line, last.items) } else { none }
      }
      :add_ban(_) | :add_goal(_) | :slip => if asked is some((wish, terms)) {
        var at_once = copy agreed
        whole = "{wish} {line}"
        usual = paragraphs(at_once.answer(whole).lines)
        if at_once.prompt().lines[1].ends_with("(yes or no)") {
          expect told == usual
          asked = (whole, usual[0].items)
        } else {
          expect told[..told.size - 1] == usual and told[told.size - 1].items == terms
        }
      } else {
        expect told is [only] and only.text.starts_with("There's no wish to add to.")
      }
      :yes => if asked.take() is some((wish, terms)) {
        _ = agreed.answer(wish)
        expect told == paragraphs(agreed.answer("yes").lines)
        bound_by.push(terms)
      }
      :no | :nonsense => asked = none
      :blank | :aside(_) => expect told == paragraphs(agreed.answer(line).lines)
    }

    question = if asked is none { "What do you wish?" } else { "Is that your wish? (yes or no)" }
    fingers = (8 - bound_by.size).with_noun("finger", "fingers")
    expect session.prompt().lines[1].ends_with("] {fingers} still curled. {question}")
    expect session.answer("look").lines == agreed.answer("look").lines
    listed = paragraphs(session.answer("wishes").lines).map(each => each.items)
    expect listed.filter(terms => not terms.is_empty()) == bound_by
  }
}

// `free` has taken no wager, and hears only the wishes that the wager allows.
test "a wager only bars wishes, adds a standing to the story, and ends the game" (script: Script) {
  set_time_limit(120s)
  (number, limit) = each((1, 16), (2, 12), (3, 9))
  var session = Session.new(), free = Session.new(), believed = Village.new(), grants = 0
  _ = session.answer("wager {number}")
  for wish in script {
    line = Worded { ..wish, bans: wish.bans.first_items(1) }.line()  // More would seldom fit.
    before = free
    (asked, story) = (free.answer(line).lines, free.answer("yes").lines)
    (heard, told) = (session.answer(line).lines, session.answer("yes").lines)
    ledger = paragraphs(story)[0].items
    if line.words().count() > limit or ledger.is_empty() {
      expect heard.join(" ").ends_with("No finger moves.")
      expect told == ["", "He hasn't asked anything. No finger moves."]
      free = copy before
      continue
    }

    grants += 1
    for entry in ledger { expect read_ledger_line(edit believed, entry) }
    standing = session.answer("wager").lines
    expect heard == asked and told == story + standing
    expect standing.all(each => each.size <= 80)

    is_won = standing.has("Nobody has paid.") and not standing.join(" ").contains("not met:")
    is_lost = believed.villagers.any(villager => villager.fate is :dead) or grants == 8
    expect session.is_over() == (is_won or is_lost)
    if session.is_over() {
      closing = session.closing().lines
      expect is_shown(believed, closing)
      expect closing.join(" ").contains(if is_won { "You have won" } else { "You have lost" })
      break
    }
  }
}
