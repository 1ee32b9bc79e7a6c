// Reads a line as clauses of tokens, with each pronoun replaced by what it means. No word is passed
// over, apart from the vocabulary's fillers.
import ./village { Amount, Building, Person, Way, max_amount }
import ./vocabulary { Joiner, Token, max_phrase_words, phrases }

// Why a line wasn't understood.
pub type Confusion =
  | not_a_wish
  | unfinished
  | unknown_word(Text)
  | too_large
  | too_vague(Text)
  | unclear(Text)
  | maybe_denied(Text)
  | needs_a_subject(Text)
  | wrong_owner(Building, true_owner: Person)
  | offers_a_choice

// `joiner` is what came before the clause.
pub data Clause {
  joiner: Joiner,
  tokens: List<Token> = [],
  words: List<Text> = [],
  has_verb: Bool = false,
  follows_want: Bool = false,
  is_echo: Bool = false,                  // a name that was spelled out with the clause before it
  owners: List<(Person, Building)> = [],  // what "Dora's manor" takes for granted
}

pub fn Clause.text(self) -> Text { @words.join(" ") }

// Leaves out any fillers at the start, such as the "making" of "making Crane poorer".
pub fn Clause.words_from_first_token(self) -> [Text] {
  start = @words.find_where(word => phrases.get(word) is not some(:filler))
    else panic("a filler makes no token")
  @words[start..]
}

// As in "I want the mill" and "for the mill".
pub fn Clause.is_asked_for(self) -> Bool { @follows_want or vocabulary.begins_by_asking(@words) }

// Lower-case words, with "," for any mark that ends a clause.
fn words_of(line: Str) -> List<Text> {
  var words = List<Text>()
  plain = line.lower_ascii().replace("’", "'").replace("“", "").replace("”", "").replace("\"", "")
  for chunk in plain.words() {
    word = chunk.trim_end_chars(ascii_set(",.;:!?"))
    if word.bytes.any(byte => byte.is_digit()) {
      words.push(word)  // It keeps its marks, so that 1.5 and -3 aren't misread.
    } else {
      for part in word.replace("-", " ").replace(",", " , ").words() { words.push(part) }
    }

    if word.size < chunk.size { words.push(",") }
  }

  words
}

fn number_in(word: Str) -> Amount? {
  groups = word.split(',').list()
  if not groups.all(group => not group.is_empty() and group.bytes.all(byte => byte.is_digit())) {
    return none
  }

  // The "000" of "100 000" is no number by itself.
  if groups[1..].any(group => group.size != 3) or (word.starts_with("0") and word != "0") {
    return none
  }

  number = groups.join("").to_int() else fail Confusion.too_large
  Amount.of(number) else fail Confusion.too_large
}

// The longest phrase that the words begin with, and how many words it has.
fn first_token(words: [Text]) -> (Token, Int) {
  if words is ["hundred", "and", next, ..] and phrases.get(next) is some(:number(_)) {
    return (:scale(100), 2)
  }

  for count in reverse 1..=min(max_phrase_words, words.size) {
    phrase = words[..count].join(" ")
    if phrases.get(phrase) is some(token) { return (token, count) }
    stem = vocabulary.without_apostrophe_s(phrase)
    if stem.size < phrase.size and phrases.get(stem) is some(token) { return (token, count) }
  }

  number = number_in(words[0]) else fail Confusion.unknown_word(words[0])
  (:number(number), 1)
}

fn product(first: Way, second: Way) -> Way {
  if first == second { :up } else { :down }
}

// The one token that two in a row amount to, as "most" and "beautiful" do.
fn fused(first: Token, second: Token) -> Token? {
  match (first, second) {
    (:amount(degree, way), :adjective(quality, :plain, sense)) =>
      :adjective(quality, degree, product(way, sense))
    (:amount(degree, way), :noun(quality)) => :adjective(quality, degree, way)
    (:amount(degree, way), :rooms) => :size(degree, way)
    (:adjective(_, _, _), :person) => first
    (:its, :adjective(_, :superlative, _)) => second
    (:who(:just(person)), :house) if person != :you => :place(:home(person))
    (:who(:just(person)), :place(:named(_))) if person != :you => second
    (:number(count), :scale(scale)) if count < 1000 => {
      if count * scale > max_amount { fail Confusion.too_large }
      :number(count * scale)
    }
    (:number(high), :number(low)) if is_continued_by(high, low) => :number(high + low)
    else => none
  }
}

// As in "twenty five" and "two hundred fifty".
fn is_continued_by(high: Int, low: Int) -> Bool {
  20 <= high < 1000 and ((high % 10 == 0 and low < 10) or (high % 100 == 0 and low < 100))
}

// Whether "in the village" would say where someone is, as it does after "Wren were alive". After
// "the richest" or "everyone", it adds nothing.
fn awaits_a_place(tokens: [Token]) -> Bool {
  tokens is not [.., :keep] and tokens.all(token => {
    token is :who(:just(_))
      | :somebody
      | :negation(_)
      | :keep
      | :free_of(_)
      | :adjective(_, :plain, _)
  })
}

pub fn Clause.add(edit self, token: Token) {
  claim never panics

  if token is :here and not awaits_a_place(@tokens) { return }
  var whole = token
  while @tokens.last() is some(last) and fused(last, whole) is some(both) {
    _ = @tokens.pop()
    whole = both
  }

  @tokens.push(if whole is :scale(scale) { :number(scale) } else { whole })
}

fn Clause.add_words(edit self, words: [Text], is_verb: Bool) {
  @words.extend(words)

  // The "is" of "uglier than Dora is" isn't the clause's own verb.
  if is_verb and @tokens is not [.., :than | :like, _] { @has_verb = true }
}

// Notes whose a building is said to be, in a clause that has its words but not yet its token.
fn Clause.note_owner(edit self, building: Building) {
  if vocabulary.ends_in_my_building(@words) {
    @owners.push_unique((:you, building))
  } else if @tokens is [.., :who(:just(person))] and person != :you {
    @owners.push_unique((person, building))
  }
}

// The people and buildings that a line has named so far, which a pronoun may mean.
data Mentions { names: List<Token> = [] }

fn Mentions.note(edit self, token: Token) {
  if token is :who(_) | :place(_) | :house { @names.push_unique(token) }
}

fn Mentions.has_a_neighbor(self) -> Bool { @names.any(name => is_neighbor(name)) }

fn is_neighbor(token: Token) -> Bool { token is :who(:just(person)) and person != :you }

// A pronoun is understood only if there's just one neighbor, or one building, that it could mean.
fn Mentions.antecedent(self, pronoun: Token) -> Token? {
  candidates = @names.filter(token => {
    if pronoun is :he | :she { is_neighbor(token) } else { token is :place(_) | :house }
  })

  [only] = candidates else return none
  if only is :who(:just(person)) and (person.them == "her") != (pronoun is :she) { return none }
  if only != :house { only } else { none }
}

// A line is read in one pass, so that he objects to the first thing that's wrong with it.
data LineSoFar {
  finished: List<Clause> = [],
  clause: Clause = Clause { joiner: :afresh },
  mentions: Mentions = Mentions {},
  is_after_filler: Bool = false,
}

pub fn read_clauses(line: Str) -> List<Clause> {
  words = words_of(line)
  if words.is_empty()
      or (first_token(words) catch _ { fail Confusion.not_a_wish }).0 != :joiner(:afresh) {
    fail Confusion.not_a_wish
  }

  var so_far = LineSoFar {}, at = 0
  while at < words.size {
    (token, count) = first_token(words[at..])
    so_far.add_phrase(token, words[at..at + count])
    at += count
  }

  so_far.finish()
}

fn LineSoFar.add_phrase(edit self, token: Token, words: [Text]) {
  phrase = words.join(" ")
  if token is :vague { fail Confusion.too_vague(phrase) }

  // "We" is the whole village, unless it could be just me and a neighbor.
  if vocabulary.is_we(phrase) and @mentions.has_a_neighbor() { fail Confusion.unclear(phrase) }
  if token is :joiner(joiner) {
    @cut_at(joiner)
    if vocabulary.is_wanting(phrase) { @clause.follows_want = true }
  } else {
    @clause.add_words(words, is_verb: vocabulary.is_verb(phrase))
    if token is :he | :she | :that_building {
      @clause.add(@mentions.antecedent(token) else fail Confusion.unclear(words[0]))
    } else if token != :filler {
      @add_token(token)
    }
  }

  @is_after_filler = token is :filler
}

fn LineSoFar.cut_at(edit self, joiner: Joiner) {
  if not @clause.tokens.is_empty() {
    @finished.push(replace(edit @clause, Clause { joiner }))
  } else if joiner != :comma {
    // Of two in a row, as in "and without", the second counts, unless that would drop a denial.
    if @clause.joiner is :without | :either { fail Confusion.unfinished }
    if @clause.joiner != :afresh or joiner is :without { @clause.joiner = joiner }
  }
}

fn LineSoFar.add_token(edit self, token: Token) {
  // "I wish Wren the manor" doesn't speak of Wren's manor.
  if @is_after_filler and token is :place(_) | :house {
    @clause.tokens.push(token)
  } else {
    if token is :place(:named(building)) { @clause.note_owner(building) }
    @clause.add(token)
  }

  if @clause.tokens.last() is some(last) { @mentions.note(last) }
}

fn LineSoFar.finish(take self) -> List<Clause> {
  LineSoFar { finished, clause, .. } = take self
  if not clause.tokens.is_empty() { return finished + [clause] }
  if clause.joiner != :comma or finished.is_empty() { fail Confusion.unfinished }
  finished
}
