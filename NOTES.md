# Notes

## Rules that must always hold
**Grants**

1. A granted wish is literally true afterward, with all of its conditions.
2. A later grant never breaks an earlier wish.
3. The devil picks the cheapest method that he found.

**Asking and answering**

4. Each granted wish costs exactly one finger, and there are only eight. A finger goes only when I say yes, and only for the wish that he last read back, with exactly those conditions.
5. A wish or an addition that he can't understand, that he can't satisfy or that I don't agree to costs no finger, changes nothing and binds him to nothing. Any addition that he refuses leaves the same wish waiting.
6. A wish that I build over several lines has exactly the conditions that the same words would have on one line.

**Reading a wish**

7. He never skips a part of my wish that he didn't understand.
8. A description that follows a denial with "not", "n't", "never", "no longer" or "without" by "and" or a comma, whether it's bare or has a name with it, is never granted as something that I wished for. "No" and "nobody" aren't among these denials.
9. Apart from debt, each thing in a list after "lose", "keep", "gain", "steal" or "more" means what it would mean if it came first, and a thing that I list as not to be lost or stolen is never read as a wish to have none of it.
10. No condition compares someone's amount with that very same amount.
11. After a ban on borrowing that names no borrower, nobody's debt ever grows.

**The story**

12. The story tells me what really happened.

**Wagers**

13. I win a wager exactly when all its aims are met and nobody has paid.
14. In a wager, no wish is granted that's over the word limit or that changes nothing.

## Other rules
These are the ones that neither SPEC.md nor README.md gives.

### The conversation
- A wish begins with "I wish", "wish", "I want", "I'd like", "I would like", "make" or "let".
- A refusal comes at once, with no question. A line with several things wrong gets one refusal.
- Capitals and outer spaces don't matter in a yes or a no. With no wish waiting, either costs nothing, and he says that he hasn't asked anything.
- A command that leaves a wish waiting shows nothing of it. `quit` and the end of the input drop it without a word. When another line drops it, even one that he then refuses, he says so before he answers that line.
- An addition's first word may be in any capitals, and may have marks after it or set apart before it, as in "And, nobody leaves" and "... and nobody leaves". He hears the waiting wish, a space and that line as one wish.
- With no wager, a wish that's already true is asked about, costs a finger, and binds him from then on.
- With no wager, the game ends at the eighth grant, at `quit` or at the end of the input.

### The village
- The village is the same in every game, nothing is random, and nothing is saved.
- Ages run from 18 to 120, and no other number goes above a trillion.
- A neighbor's fondness for the player runs from 0 to 10: 9 is love, 7 liking, 4 or less dislike, and 2 or less hatred.
- Only the player can marry.
- Exiles and spaniels can be brought back. The dead have nothing but their age and their deeds.

### His methods
- A short combination is up to four changes. A wish that needs more is one that he can't satisfy.
- Between equal efforts, he takes the method with fewer changes.
- A wish is judged after all of a method's changes, and the neighbors' reactions. So he may rob Crane and borrow the sum back in Crane's name, and nobody has got poorer.
- Spoiling, buying and swapping deeds aren't thefts. A swap may give the dead a building, though nothing else can.
- After a grant he names a condition that would have stopped his method, if the wish could still have been granted with it, however many words that would take.

### Amounts and numbers
- Rich, or "lots of money", is 200 coins or more, and poor is 5 or fewer. Young is 25 or under, and old is 70 or over. Healthy, strong, wise and beautiful are 8 or more out of 10, and their opposites 2 or less. A big building has 10 rooms or more, and a small one at most 1.
- An age is exact, and so is a number with "exactly" or "only". "Dora lost 0 coins" and "zero loans" are bans, as they are with "no".
- "A hundred and fifty" is one number. Digits that begin with a zero, as in "100 000", are refused, and so is "I want 100" with no unit.
- "I gain 5 coins" means at least 5 more than now, and may be said with "at least" or "more than". A limit on a gain, as in "gained exactly 5 coins" or "doesn't gain 2 rooms", is refused.
- To lose one's own debt or money ("his", "her", "my" or "their") is to have none. Denied, it bans any loss. "Lost money" and "lost her looks" mean less than now, and "lost 5 coins" at least 5 fewer.
- To like me more or less, a neighbor has to be alive.

### Comparisons
- In a comparison, "everyone" and "nobody" count only residents, and not exiles, spaniels or the dead. A named person counts wherever they are. A ban such as "nobody gets poorer" protects them all.
- These are refused: "keep my age", "stays richer", a clause that ends in "any more", "not richer than everyone" (but not "than anyone"), and comparing a neighbor with "everyone but me" or "my neighbors".

### Whom a clause is about
- A clause with no subject goes on about the subject before it, which is never the victim in "banish Crane". It's about me if it begins with "for", or with a "to" that the other subject didn't have, or is a bare thing outside a list of things, as in "Wren loved me and 100 coins".
- "He", "she" and "it" are understood only if there's just one thing that they could mean. "We" is the whole village, and is refused once a neighbor has been named. "Nobody else" and "everyone else" leave out only me, and are refused as subjects after a clause about a neighbor.
- "His" fits Bram and Crane, and "her" fits Agnes, Dora and Wren. A group takes either, or "their". Two names are a group, so "Bram and Wren lost his money" leaves both with none.
- "Crane's money" is refused, and so are a dog that someone is to have, and an object after dying or leaving.

### Lists of names
- Names make a list only by "and", "or" or commas. "And Wren too" is refused unless it ends such a list. In "I want the manor and the mill doesn't shrink", I'm asking for the manor.
- Buildings that are listed as one subject share later clauses, as people do. The clauses that are shared take in a "without" that names nobody, the "dying" of "without Bram or Wren leaving or dying", and the "Agnes" of "Bram and Wren were richer than Dora and Agnes". If he can't understand the clause of one of the names, he refuses the wish, as he does "Wren and I were rich and kept my looks".
- A "without" reaches names that follow their description too, as in "without harm to Bram and Wren". A name with a verb of its own is in no such list, so "without Crane leaving and Wren were rich" wishes Wren rich.
- A clause about two names is said of each. So "Wren and I weren't married" binds me to marry nobody, and "I were richer than Crane and Wren and I were married" makes me richer than Wren, and married to anyone.

### Lists of things
- A thing is a quality, a number of one, a house or a building, with or without an owner or "the". "Good health", "lots of money", "his big house" and "my wife" count too. Each thing in a list has the same subjects and the same denial.
- He hears "get", "stay", "remain" and "rob" as "gain", "keep" and "steal", so they go on along a list too. "I got the mill and 100 coins" wishes for 100 more than now.
- A list ends at a subject, a verb, a "no", "more" or "less", or at "for", "but", "with", "without" and the like. It goes on past a description, as in "I keep my looks, a bigger house and my money".
- A building between a list and a sentence about another building belongs to the sentence, so in "I keep my looks and the mill and the inn were bigger", the mill is to be bigger. It joins the list only after "or", if it and the thing before it both say "my", if the next verb is singular ("the inn doesn't shrink"), or if the list so far is all named buildings.
- "The fewest" goes on as "more" does. Each stops at the first thing that isn't the bare name of a quality. A number doesn't go with them, so "5 fewer coins and health" is just less health.
- In a denied list, "any debt" and "the debt" mean having none, while "his debt" takes the verb. A plain "age" there is the verb, and bans getting older.
- After "not", "never" or "without", a list of things needs "or" or "nor", which commas may lead up to. With "and" it's refused, unless it's all named buildings. After "nobody" or "no", "and" denies each thing too, so "no more debt and money" bans more of either.
- After a "without" with no subject, "my" or "her" says whose a thing is, so "Wren were rich without losing her looks or my health" protects both of us. A thing with no owner goes with the one before it.

### Denials
- "Or" is understood only in a denial, as in "nobody leaves or dies".
- A description is bare if it has no subject, verb or denial of its own. That takes in things ("100 coins", "the mill") and words that may or may not be verbs ("exiled", "dying", "married to Wren"), unless they have an object ("married Wren"). When he refuses a wish for one, he quotes the first.
- "Wren's death" and "a smaller inn" are names with only a description. The protections that need no verb take in "Wren alive", "everyone human", "Crane in the village" while he is, and anything with a denial of its own.
- "I'm rich", "Wren's rich" and "Wren loves me" each have a verb that ends a denial, and so does the "getting weaker" of "I wasn't old and getting weaker". "Uglier than Dora is" doesn't. A clause with no verb leaves the denial going, so "without stealing and nobody harmed and Wren killed" is refused.
- "But", "yet", "while", "with", "so long as" and "provided" end a denial. "Nobody were poor and sick" and "without stealing and debt" are denied throughout.
- "Nothing", "no building" and "no neighbor" are like "nobody", both after "and" and in needing a subject after "but" and its like.

### Bans
- A ban on a deed with no victim, such as "no killing" or "do no harm", protects everyone. Any ban on stealing forbids all theft. A ban about "a building" is refused.
- A ban on borrowing names a borrower if it shares a subject inside its own denial, as in "without Crane leaving or borrowing", "without making Crane leave or borrow" and "Bram had no debt or loans". In "without Crane being harmed or borrowing", he's only a victim. "Don't borrow" and "had no loans" go on about the subject before them. "New debt", "more debt" and "getting debt" count as borrowing.
- Harm is what's done to a body: lost health, strength, wits or looks, added years, becoming a spaniel, or death. He refuses words as vague as "happy" or "worse off".

### Fates
- If a named neighbor has met a fate already, a wish against it ("Crane weren't exiled", "Crane stays alive") has to undo it as well as ban it. "Nobody were exiled" only bans new exiles, while "nobody gets old" makes every resident under 70.
- To be "human" or "not gone", someone has to be alive.
- "In the village" wishes someone a resident, if it stands alone or follows their name or a plain description. There, it can't be denied or said of "someone". Anywhere else it adds nothing.

### Buildings
- "I own Crane's house" means the building that's his when I wish. "I keep my house" and "I don't lose the mill" wish that I own that one building, while "Wren keeps her house" protects all that she ever owns. Not losing a building is refused, unless it's owned already or wished for earlier in the line.
- A name owns only the building that comes straight after it, as in "Wren's house". "I wish Wren the manor" is refused. "My", "his", "her" and "their" name an owner too, so "I keep my mill" is refused while it's Agnes's, but "I had my own mill" asks for it.
- A lone "mine" after a description of a building asks for that building, as in "the mill were bigger and mine". Straight after a building it's my house, as in "bigger than the inn and mine".
- "Keeps its size" forbids growing too.
- What saves "nothing changes" from being too vague has to be in that same clause: a building, buildings, houses or size. So "nothing shrinks or changes" is refused, and "nothing shrinks", "nothing is stolen" and "I owned everything" aren't.

### The verdict
- The verdict compares the end with the start. Someone has paid if they're no longer a resident, own fewer rooms, or are worse off in coins, debt, age, health, strength, wits or looks. Losing fondness or the mayor's office isn't paying.
- The player has gained if they're better off in any of those amounts or in rooms, are mayor, are married to a resident who loves them, or are liked more by the remaining neighbors in all. No other marriage counts.

### Wagers
- Capitals and extra spaces don't matter in `wager 2`, and taking a wager shows the standing. He refuses anything but 1, 2 or 3 after the word, even "02" or "2.", and a refusal says why.
- An aim means what its words mean in a wish.
- Each prompt gives the word limit. A word is a run of letters, digits and apostrophes, straight or curly. "1,000" is one word, and "debt-free" is two.
- A wish that he doesn't understand is refused for that, however long it is. One that's over the limit is refused with its count and the limit, and isn't read back, even if it's impossible or true already. One that's wholly true already is read back and then refused.
- The standing ends the story of every grant. It names the wager, and gives the present facts for each unmet aim. For "the richest" and the like, those are my amount and the best of any other resident.
- The standing then lists everyone who has paid by the verdict's rule, me included, or says that nobody has. Someone who's no longer a resident has just their fate. The others have each loss from the start to now, with the rooms of all their buildings added up.
- If a neighbor dies at an eighth grant, the death is the reason that I lose.
- When a wager ends, he shows the village, and says that I've won, with the fingers to spare and his total yawns, or that I've lost, and why. Quitting gets neither.
