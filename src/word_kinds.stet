// What a word's spelling says that its token doesn't. The grammar spells no word itself, so a new
// synonym that's of one of these kinds has to be added here as well as to `entries`.
part of vocabulary

// Verbs

// The phrases that are verbs, although their tokens don't say so. Those that can also be a
// description, such as "married", "dying" or "love", are left out.
const verb_spellings: List<Text> = [
  "be|am|is|are|was|were|been|being|become|becomes|became|becoming|making",
  "do|does|did|would|will|could|can|shall|should|may|must|has to|having to|turns|turning",
  "borrow|borrows|borrowed|go into debt|goes into debt|going into debt",
  "ages|grow older|grows older|growing older|sicken|sickens",
  "grow|grows|grew|shrink|shrinks|shrank|fell down|falls down|burns down",
  "fell in love with|falls in love with|marry|marries|die|dies|died|lives",
  "leave|leaves|left|leave the village|leaves the village|left the village|leaving the village",
  "move away|moves away|moved away|moving away",
  "come back|comes back|came back|return|returns|returned|came home|comes home",
]

const verbs = Set.of(verb_spellings.join("|").split('|').map(phrase => "{phrase}"))

pub fn is_verb(phrase: Str) -> Bool {
  verbs.has(phrase) or phrases.get(phrase) is some(:have | :gain | :lose | :keep | :belong)
}

// As in "is", "doesn't" and "shrinks", whose subject can't be a list.
pub fn is_singular_verb(word: Str) -> Bool {
  verb = word.trim_suffix("n't")
  (verb.ends_with("s") and is_verb(verb)) or verb is "changes" | "falls" | "burns"
}

// The words that make a sentence of a gerund or a participle, as in "Wren is leaving".
pub fn is_auxiliary(word: Str) -> Bool {
  word is "am" | "i'm" | "is" | "are" | "was" | "were" | "will" | "would"
    or word is "get" | "gets" | "got" | "keep" | "keeps" | "kept"
}

// Dying and leaving share their tokens with killing and banishing, but aren't done to anyone.
pub fn takes_no_object(word: Str) -> Bool {
  word is "die" | "dies" | "died" | "dying" | "leave" | "leaves" | "left" | "leaving" | "away"
}

// These tell of a deed and leave its victim open, where "killed" or "dies" makes it the subject.
pub fn is_deed(word: Str) -> Bool {
  word is "kill" | "killing" | "murder" | "murdering" | "death" | "deaths" | "dogs" | "spaniels"
    or word is "exile" | "exiling" | "banish" | "banishing" | "transforming"
    or word is "harm" | "harming" | "hurting" | "destroy" | "destroying"
}

// These say that something is done to the subject.
pub fn is_passive(word: Str) -> Bool {
  word is "harmed" | "hurt" | "injured" | "killed" | "murdered" | "exiled" | "banished" | "robbed"
    or word is "made" | "turned" | "transformed" | "impoverished" | "weakened"
    or word is "upset" | "angered" | "offended"
}

// As in "leaving", "being" and "losing".
pub fn is_gerund(word: Str) -> Bool {
  word.ends_with("ing") and not word.ends_with("thing") and word != "building" and word != "looking"
}

// Fillers that say that one thing becomes another. They aren't among the verbs, since "made ugly"
// may be a description.
pub fn is_making(word: Str) -> Bool { word is "made" | "turned" }

// These deny a verb, and so show that there is one.
pub fn denies_a_verb(word: Str) -> Bool { word.ends_with("n't") or word == "never" }

pub fn is_contracted_verb(word: Str) -> Bool { word is "i'm" | "i'd" | "i'll" }

// As in "to be rich" and "not to be old".
pub fn begins_with_infinitive(words: [Text]) -> Bool {
  words is ["to", ..] | ["not" | "never", "to", ..]
}

// As in "Wren to be rich", but not "Wren were married to me".
pub fn has_infinitive(words: [Text]) -> Bool {
  words.find("to") is some(at) and words[at + 1..] is not ["me", ..]
}

// Owners

// The ending may be a possessive or an "is".
pub fn has_apostrophe_s(word: Str) -> Bool { word.ends_with("'s") }

pub fn without_apostrophe_s(word: Str) -> Str { word.trim_suffix("'s") }

// As "Wren's" may, and "village's" can't.
pub fn may_end_in_is(word: Str) -> Bool { has_apostrophe_s(word) and word != "village's" }

// Whether a word can begin the name of something that's someone's, as in "Wren's new debt".
pub fn can_be_owned(word: Str) -> Bool {
  is_deed(word)
    or word is "age" | "loan" | "loans" | "mortgage" | "new" | "love" | "hate" | "dislike"
    or phrases.get(word) is some(:noun(_) | :house | :place(_) | :state(:spaniel))
}

// As in "Wren's husband".
pub fn names_someones_spouse(text: Str) -> Bool {
  ["'s wife", "'s husband", "'s spouse"].any(words => text.contains(words))
}

pub fn is_his_or_her(word: Str) -> Bool { word is "his" | "her" }

// "My house" and "mine" are the same token, with no `:my` in it.
pub fn says_my(words: [Text]) -> Bool { words.has("my") }

pub fn says_mine(words: [Text]) -> Bool { words.has("mine") }

// Whether a "my" comes straight before the building that these words end with. "My own mill" is one
// that I'm asking for.
pub fn ends_in_my_building(words: [Text]) -> Bool {
  words is [.., "my", _] | [.., "my", "manor", "house"]
}

// The "own" of "his own looks" has the token of a verb.
pub fn says_own(words: [Text]) -> Bool { words.has("own") }

// Groups

pub fn is_we(phrase: Str) -> Bool { phrase == "we" }

pub fn says_else(words: [Text]) -> Bool { words.has("else") }

// "Everyone else" and "others" depend on who is spoken of, where "my neighbors" doesn't.
pub fn is_relative_group(word: Str) -> Bool { word is "else" | "others" }

// Things and amounts

// "Age", "good health" and "lots of money" name things, though their tokens are adjectives. "In
// good health" doesn't.
pub fn is_adjective_a_thing(words: [Text]) -> Bool {
  words.any(word => word is "age" | "health" | "money") and not words.has("in")
}

pub fn says_age(words: [Text]) -> Bool { words.has("age") }

pub fn says_size(words: [Text]) -> Bool { words.has("size") }

// This takes in "the most" and "the least", but not "at most" or "at least".
pub fn says_more_or_less(words: [Text]) -> Bool {
  words.any(word => phrases.get(word) is some(:amount(_, _))) and not words.has("at")
}

pub fn says_any_more(text: Str) -> Bool { text.contains("any more") }

// "Poorer" and "smaller" have the tokens of "impoverishing" and "shrink".
pub fn is_spelled_as_comparative(word: Str) -> Bool { word.ends_with("er") }

// Small words

pub fn is_article(word: Str) -> Bool { word is "a" | "an" | "the" }

pub fn says_to(words: [Text]) -> Bool { words.has("to") }

// As in "married to" and "in love with".
pub fn is_linking_preposition(word: Str) -> Bool { word is "to" | "with" }

pub fn is_for(word: Str) -> Bool { word == "for" }

// As "for the mill" does, and "for ever young" doesn't.
pub fn begins_by_asking(words: [Text]) -> Bool { words is ["for", next, ..] and next != "ever" }

// The openings that take a thing, as "I wish for" does.
pub fn is_wanting(phrase: Str) -> Bool { phrase is "i want" | "i would like" | "i'd like" }

test "each verb is a phrase that he knows" {
  for verb in verbs { expect phrases.has(verb) }
}
