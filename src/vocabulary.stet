// Every word and phrase that the devil knows, and the token that it stands for. Where a token isn't
// enough, the part word_kinds sorts the words by their spelling.
part word_kinds

import ./village { Amount, Fate, Quality, Way }
import ./wishes { Place, Relation, Who }

// `afresh` begins a wish, as "I wish" does. `but` sets a clause apart from the one before it.
pub type Joiner = afresh | comma | also | but | either | without

// How far a denial reaches. "No" stops at its own clause, while "not" may go on past an "and".
pub type Reach = own_clause | unsettled

// As in rich, richer and richest.
pub type Degree = plain | comparative | superlative

pub type Feeling = loves | likes | dislikes | hates

pub type Token =
  | filler
  | joiner(Joiner)
  | who(Who)
  | none_of(Who)
  | any_of(Who)
  | somebody
  | person  // as in "the richest man"
  | he
  | she
  | that_building
  | my
  | their
  | its
  | place(Place)
  | house
  | all_buildings
  | no_building
  | any_building
  | everything
  | nothing
  | anything
  | number(Amount)
  | scale(Amount)
  | bound(Relation)
  | negation(Reach)
  | have
  | gain
  | lose
  | keep
  | than
  | like                 // the word "as"
  | from                 // "by" or "from"
  | amount(Degree, Way)  // more, least and so on
  | adjective(Quality, Degree, Way)
  | noun(Quality)
  | size(Degree, Way)
  | rooms
  | ruined
  | same
  | altered
  | belong
  | feels(Feeling)
  | popular
  | friend
  | marry
  | single
  | mayor
  | state(Fate)    // being dead
  | event(Fate)    // dying
  | free_of(Fate)  // being alive
  | here           // in the village
  | harm
  | theft
  | vague

// Each entry's phrases are separated by bars. A final "'s" is dropped before a word is looked up.
const entries: List<(Text, Token)> = [
  (
    "a|an|the|to|that|which|for|please|very|really|truly|ever|forever|again|still|also|too",
    :filler,
  ),
  ("be|am|is|are|was|were|been|being|become|becomes|became|becoming|made|making", :filler),
  (
    "do|does|did|would|will|could|can|shall|should|may|must|has to|having to|turned|turns|turning",
    :filler,
  ),
  ("of the village|village's|of all", :filler),
  ("in the village|in the whole village|in town|in nether mallow", :here),
  ("i wish|wish|i want|i would like|i'd like|make|let", :joiner(:afresh)),
  (",", :joiner(:comma)),
  ("and", :joiner(:also)),
  ("but|yet|while|with|so long as|as long as|provided|on condition", :joiner(:but)),
  ("or|nor", :joiner(:either)),
  ("without", :joiner(:without)),

  ("i|me|myself|i'm|i'd|i'll", :who(:just(:you))),
  ("agnes|miller|agnes the miller", :who(:just(:agnes))),
  ("bram|smith|blacksmith|bram the smith", :who(:just(:bram))),
  ("crane|squire|squire crane|crane the squire", :who(:just(:crane))),
  ("dora|innkeeper|dora the innkeeper", :who(:just(:dora))),
  ("wren|shepherd|shepherdess|wren the shepherd", :who(:just(:wren))),
  (
    "everyone|everybody|village|whole village|every villager|every resident|we|we all",
    :who(:everyone),
  ),
  ("everyone else|everybody else|everyone but me|everyone except me|others", :who(:others)),
  (
    "neighbors|neighbours|my neighbors|my neighbours|all my neighbors|all my neighbours",
    :who(:others),
  ),
  ("nobody|no one|noone", :none_of(:everyone)),
  ("nobody else|no one else|no neighbor|no neighbour", :none_of(:others)),
  ("anyone|anybody", :any_of(:everyone)),
  ("anyone else|anybody else|any neighbor|any neighbour", :any_of(:others)),
  ("someone|somebody", :somebody),
  ("person|man|woman|resident|villager|soul", :person),
  ("he|him", :he),
  ("she", :she),
  ("it", :that_building),
  ("my|my own", :my),
  ("his|her|their", :their),
  ("its", :its),

  ("cottage|my cottage", :place(:named(:cottage))),
  ("mill", :place(:named(:mill))),
  ("forge|smithy", :place(:named(:forge))),
  ("manor|manor house|mansion", :place(:named(:manor))),
  ("inn|tavern|pub", :place(:named(:inn))),
  ("hut", :place(:named(:hut))),
  ("my house|my home|mine", :place(:home(:you))),
  ("house|home|building|property|house with|house of|home with", :house),
  ("every building|every house|all buildings|all houses", :all_buildings),
  ("no building|no house", :no_building),
  ("any building|any house|any other|any other building|any other house", :any_building),
  ("everything", :everything),
  ("nothing", :nothing),
  ("anything", :anything),

  ("hundred", :scale(100)),
  ("thousand", :scale(1000)),
  ("million", :scale(1_000_000)),
  ("billion", :scale(1_000_000_000)),
  ("trillion", :scale(1_000_000_000_000)),
  ("more than|over", :bound(:above)),
  ("at least", :bound(:at_least)),
  ("exactly|only|just", :bound(:exactly)),
  ("at most", :bound(:at_most)),
  ("less than|fewer than|under", :bound(:below)),

  ("no", :negation(:own_clause)),
  (
    "not|never|no longer|don't|doesn't|didn't|isn't|aren't|wasn't|weren't|won't|wouldn't",
    :negation(:unsettled),
  ),
  ("have|has|had|having|own|owns|owned|owning|live in|lives in|lived in|living in", :have),
  ("get|gets|got|getting|gain|gains|gained|gaining", :gain),
  ("lose|loses|lost|losing|lose any|loses any|lost any|losing any", :lose),
  ("keep|keeps|kept|keeping|stay|stays|stayed|staying|remain|remains|remained|remaining", :keep),
  ("than", :than),
  ("as", :like),
  ("by|from", :from),
  ("more|any more", :amount(:comparative, :up)),
  ("less|fewer|any less", :amount(:comparative, :down)),
  ("most", :amount(:superlative, :up)),
  ("least|fewest", :amount(:superlative, :down)),

  ("coin|coins|gold|gold coins|money|wealth|riches|fortune", :noun(:coins)),
  ("rich|wealthy|lots of money|lot of money", :adjective(:coins, :plain, :up)),
  ("richer|wealthier", :adjective(:coins, :comparative, :up)),
  ("richest|wealthiest", :adjective(:coins, :superlative, :up)),
  ("poor|broke", :adjective(:coins, :plain, :down)),
  ("poorer|any poorer|impoverished|impoverishing", :adjective(:coins, :comparative, :down)),
  ("poorest", :adjective(:coins, :superlative, :down)),
  ("debt|debts|any debt", :noun(:debt)),
  ("in debt", :adjective(:debt, :plain, :up)),
  ("out of debt|debt free|free of debt", :adjective(:debt, :plain, :down)),
  (
    "borrow|borrows|borrowed|borrowing|loan|loans|mortgage|new debt|new debts",
    :adjective(:debt, :comparative, :up),
  ),
  ("into debt|go into debt|goes into debt|going into debt", :adjective(:debt, :comparative, :up)),
  ("year|years", :noun(:age)),
  ("old", :adjective(:age, :plain, :up)),
  (
    "older|any older|age|ages|aging|ageing|grow older|grows older|growing older",
    :adjective(:age, :comparative, :up),
  ),
  ("oldest|eldest", :adjective(:age, :superlative, :up)),
  ("young", :adjective(:age, :plain, :down)),
  ("younger", :adjective(:age, :comparative, :down)),
  ("youngest", :adjective(:age, :superlative, :down)),
  ("health", :noun(:health)),
  ("healthy|good health|in good health", :adjective(:health, :plain, :up)),
  ("healthier", :adjective(:health, :comparative, :up)),
  ("healthiest", :adjective(:health, :superlative, :up)),
  ("sick|ill|sickly", :adjective(:health, :plain, :down)),
  ("sicker|sicken|sickens|sickening", :adjective(:health, :comparative, :down)),
  ("sickest", :adjective(:health, :superlative, :down)),
  ("strength", :noun(:strength)),
  ("strong", :adjective(:strength, :plain, :up)),
  ("stronger", :adjective(:strength, :comparative, :up)),
  ("strongest", :adjective(:strength, :superlative, :up)),
  ("weak|feeble", :adjective(:strength, :plain, :down)),
  ("weaker|weakened|weakening", :adjective(:strength, :comparative, :down)),
  ("weakest", :adjective(:strength, :superlative, :down)),
  ("wits|wit|wisdom|brains|intelligence", :noun(:wits)),
  ("wise|clever|smart|intelligent", :adjective(:wits, :plain, :up)),
  ("wiser|cleverer|smarter", :adjective(:wits, :comparative, :up)),
  ("wisest|cleverest|smartest", :adjective(:wits, :superlative, :up)),
  ("stupid|foolish|dim|dumb|fool", :adjective(:wits, :plain, :down)),
  ("stupider|dimmer|dumber", :adjective(:wits, :comparative, :down)),
  ("stupidest|dimmest|dumbest", :adjective(:wits, :superlative, :down)),
  ("looks|beauty", :noun(:looks)),
  ("beautiful|handsome|pretty|attractive|good looking", :adjective(:looks, :plain, :up)),
  ("prettier|handsomer|fairer|better looking", :adjective(:looks, :comparative, :up)),
  ("prettiest|handsomest|fairest|best looking", :adjective(:looks, :superlative, :up)),
  ("ugly", :adjective(:looks, :plain, :down)),
  ("uglier", :adjective(:looks, :comparative, :down)),
  ("ugliest", :adjective(:looks, :superlative, :down)),
  (
    "upset|upsetting|angered|angering|annoying|offended|offending",
    :adjective(:fondness, :comparative, :down),
  ),

  ("big|large|huge|grand", :size(:plain, :up)),
  ("bigger|larger|grander|grow|grows|grew|growing", :size(:comparative, :up)),
  ("biggest|largest|grandest", :size(:superlative, :up)),
  ("small|tiny|little", :size(:plain, :down)),
  ("smaller|any smaller|shrink|shrinks|shrank|shrunk|shrinking", :size(:comparative, :down)),
  ("smallest|tiniest", :size(:superlative, :down)),
  ("room|rooms|size", :rooms),
  (
    "destroy|destroyed|destroying|in ruins|rubble|fell down|falls down|burned down|burnt down|burns down",
    :ruined,
  ),
  ("same|same size|its size|their size|unchanged|untouched", :same),
  ("change|changes|changed|changing|change size|changes size|touch|touched|touching", :altered),
  ("belong|belongs|belonged", :belong),

  (
    "love|loves|loved|loving|adore|adores|adored|in love with|fell in love with|falls in love with",
    :feels(:loves),
  ),
  ("like|likes|liked|liking|friends with", :feels(:likes)),
  ("dislike|dislikes|disliked|disliking", :feels(:dislikes)),
  ("hate|hates|hated|hating", :feels(:hates)),
  ("my friend|my friends", :friend),
  ("popular|well liked", :popular),
  ("marry|marries|married|marrying|wed|wife|husband|spouse|my wife|my husband|my spouse", :marry),
  ("single|unmarried|divorced", :single),
  ("mayor|elected mayor|mayor of nether mallow", :mayor),

  ("dead", :state(:dead)),
  ("die|dies|died|dying|kill|killed|killing|murder|murdered|murdering|death|deaths", :event(:dead)),
  ("alive|lives|living", :free_of(:dead)),
  ("gone|away|far away", :state(:exiled)),
  (
    "leave|leaves|left|leaving|leave the village|leaves the village|left the village|leaving the village",
    :event(:exiled),
  ),
  (
    "exile|exiled|exiling|banish|banished|banishing|move away|moves away|moved away|moving away",
    :event(:exiled),
  ),
  ("spaniel|dog|animal", :state(:spaniel)),
  (
    "into a spaniel|into a dog|into an animal|transformed|transforming|spaniels|dogs",
    :event(:spaniel),
  ),
  ("human", :free_of(:spaniel)),
  (
    "back|come back|comes back|came back|return|returns|returned|came home|comes home",
    :state(:resident),
  ),
  ("harm|harms|harmed|harming|hurt|hurting|injured", :harm),
  ("steal|steals|stole|stolen|stealing|stealing it|theft|rob|robbed|robbing|robbery", :theft),
  ("happy|happier|happiest|happiness|worse off|better off|suffer|suffers|suffering", :vague),
  ("lose anything|loses anything|losing anything", :vague),
  ("catch|tricks|loopholes|side effects|consequences|downside|downsides", :vague),
]

const small_numbers = "zero one two three four five six seven eight nine ten eleven twelve thirteen fourteen fifteen sixteen seventeen eighteen nineteen"
const tens = "twenty thirty forty fifty sixty seventy eighty ninety"

fn all_phrases() -> Map<Text, Token> {
  var known = Map<Text, Token>()
  for (spellings, token) in entries {
    for phrase in spellings.split('|') { known[phrase] = token }
  }

  for at, word in small_numbers.words().list() { known[word] = :number(at) }
  for at, word in tens.words().list() { known[word] = :number(20 + 10 * at) }
  known
}

pub const phrases = all_phrases()
pub const max_phrase_words = 4

test "no phrase has two meanings, or is too long to be found" {
  var seen = Set<Text>()
  for (spellings, _) in entries {
    for phrase in spellings.split('|') {
      expect not seen.has(phrase) and phrase.words().count() <= max_phrase_words
      seen.add(phrase)
    }
  }
}
