// What he says when he turns a line down. Each refusal ends by saying that it has cost nothing.
import printf
import ./clauses { Confusion }
import ./devil
import ./english { counted, listed, whose }
import ./village { max_amount }

fn at_no_cost(reason: Str) -> Text { "{reason} No finger moves." }

pub const nothing_asked = at_no_cost("He hasn't asked anything.")
pub const nothing_to_add_to = at_no_cost(`There's no wish to add to. Begin with "I wish".`)

pub fn not_understood(confusion: Confusion) -> Text { at_no_cost(puzzlement(confusion)) }

fn puzzlement(confusion: Confusion) -> Text {
  match confusion {
    :not_a_wish => `He pretends to be asleep. Begin with "I wish", or type help.`
    :unfinished => `"Go on," he says, but the wish isn't finished.`
    :unknown_word(word) => "He doesn't know the word {quoted(word)}, and won't be looking it up. Type help to see what he does know."
    :too_large => "He can't count past {max_amount.with_commas()}."
    :too_vague(words) => "He only deals in particulars, and {quoted(words)} isn't one. Name the coins, health, looks or whatever it is that you mean."
    :unclear(words) =>
      "He knows the words, but can't make sense of {quoted(words)}. Type help for some examples."
    :maybe_denied(words) => "He can't tell whether you're wishing for {quoted(words)} or against it. Join it with \"or\" to deny both, or give it a subject of its own, with a verb, to wish for it."
    :needs_a_subject(words) => "He can't tell who or what you mean, so {quoted(words)} needs a subject of its own, as in \"but I were healthy\"."
    :wrong_owner(building, owner) => "\"The {building.name} is {if owner is :you { "yours" } else { whose(owner) }},\" he says. \"Even I know that.\""
    :offers_a_choice => `"Or? Choosing is work. Make up your own mind."`
  }
}

fn quoted(words: Str) -> Text { "\"{printf.replace_control_chars(words)}\"" }

// `obstacles` is the numbers of the earlier wishes that are in the way.
pub fn no_way(obstacles: [Int]) -> Text {
  if obstacles.is_empty() {
    return at_no_cost(
      "He tries up to {devil.max_changes} changes at a time, and finds no way to make all of that true. He looks relieved."
    )
  }

  numbers = listed(obstacles.map(number => "{number}"))
  at_no_cost(
    "\"The easy way would break {if obstacles.size == 1 { "wish" } else { "wishes" }} {numbers},\" he says, \"and I can't find a hard one.\""
  )
}

// The rest are about wagers.
pub const too_late_to_wager = at_no_cost(
  `"Too late," he says. "A finger has gone already, and I only take a wager on a whole hand."`
)

pub const no_such_wager = at_no_cost(
  `"There's no such wager," he says. "It's 1, 2 or 3, in figures." Type wagers to see them.`
)

pub const true_already = at_no_cost(
  `"That's true already," he says, "and in a wager a wish has to change something. A ban has to ride along with a real wish."`
)

pub fn too_long(words: Int, limit: Int) -> Text {
  at_no_cost("\"That's {counted(words, "word")},\" he says, \"and the limit is {limit}.\"")
}
