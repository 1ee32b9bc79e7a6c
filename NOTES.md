# Notes

## Rules that must always hold
1. A granted wish is literally true afterward, with all of its conditions.
2. A later grant never breaks an earlier wish.
3. The devil picks the cheapest method that he found.
4. A wish that he can't satisfy, or can't understand, costs no finger and changes nothing.
5. Each granted wish costs exactly one finger, and there are only eight.
6. He never skips a part of my wish that he didn't understand.
7. The story tells me what really happened.
8. A description that follows a denial by "and" or a comma, whether it's bare or has a name with it, is never granted as something that I wished for.
9. A finger goes only when I say yes, and only for the wish that he last read back, with exactly those conditions.
10. A wish that I don't agree to changes nothing and binds him to nothing.
11. A thing that I list as not to be lost or stolen is never read as a wish to have none of it, apart from debt.
12. Each thing in a list after "lose", "keep", "gain", "steal" or "more" means what it would mean if it came first, apart from debt.
13. I win a wager exactly when all its aims are met and nobody has paid.
14. In a wager, no wish is granted that's over the word limit or that changes nothing.
15. A wish that I build over several lines has exactly the conditions that the same words would have on one line.
16. An addition that he refuses leaves the same wish waiting, and binds him to nothing.
17. No condition compares someone's amount with that very same amount.
18. After a ban on borrowing that names no borrower, nobody's debt ever grows.

## Other rules
- A wish begins with "I wish", "wish", "I want", "I'd like", "I would like", "make" or "let".
- He reads back a wish that he can grant, and asks whether it's my wish. He shows nothing yet of his method or its effort. A refusal comes at once.
- "Yes" or "y" grants the waiting wish, and "no" or "n" drops it. With no wish waiting they cost nothing, and he says that he hasn't asked anything. Capitals and outer spaces don't matter, but "yes." and "yes please" aren't answers.
- A blank line, `help`, `look`, `wishes`, `why`, `wagers` and a lone `wager` leave a wish waiting, and show nothing of it. `quit` and the end of the input drop it without a word. Any other line but an addition drops it, even one that he then refuses, and he says so before he answers that line.
- An addition is a line whose first word is "and", "but" or "without", in any capitals. Marks around that word don't matter, so "And, nobody leaves" and "... and nobody leaves" are additions. He hears the waiting wish, a space and that line as one wish, reads it all back and asks again, at no cost. With no wish waiting, he says that there's none to add to.
- If he refuses an addition, he says why and forgets just that line. He then reads back the wish that's still waiting, so that a yes is always for the last one that he read back.
- A condition binds for the rest of the game: after "without anyone getting poorer", no later grant may leave anyone with fewer coins than they had before it.
- With no wager, a wish that's already true is asked about, costs a finger, and binds him from then on.
- A short combination is up to four changes. A wish that needs more is one that he can't satisfy.
- The village is the same in every game, nothing is random, and nothing is saved.
- A wish is judged after all of a method's changes, and the neighbors' reactions. So he may rob Crane and borrow the sum back in Crane's name, and nobody has got poorer. "Without stealing" forbids the theft itself.
- A theft is moving a quality or rooms from one owner to another, or seizing a building. Spoiling, buying and swapping deeds aren't thefts. A swap may give the dead a building, though nothing else can.
- Between equal efforts, he takes the method with fewer changes.
- In a comparison, "everyone", "nobody" and "the richest" count only residents, and not exiles, spaniels or the dead. A named person counts wherever they are. A ban such as "nobody gets poorer" protects them all.
- "I have 100 coins" and "10 rooms" mean at least that many, unless the wish says "exactly", "only", "at most" or the like. An age is exact. A plain "0" or "zero" is none, so "Dora lost 0 coins" and "zero loans" are bans, as they are with "no".
- "I gain 5 coins" means at least 5 more than now, and may be said with "at least" or "more than". A limit on a gain, as in "gained exactly 5 coins" or "doesn't gain 2 rooms", is refused.
- To lose one's own debt or money ("his", "her", "my" or "their") is to have none. Denied, it bans any loss. "Lost money" and "lost her looks" mean less than now, and "lost 5 coins" at least 5 fewer.
- After "lose", "keep", "gain" or "steal" with a thing, the verb is said of each further thing, with the same subjects and the same denial. If he can't understand it of one, he refuses the wish. A thing is a quality, a number of one, a house or a building, with or without an owner or "the". "Good health", "lots of money", "his big house" and "my wife" count too.
- He hears "get", "stay", "remain" and "rob" as "gain", "keep" and "steal", so they go on along a list too. "I got the mill and 100 coins" wishes for 100 more than now.
- Such a list ends at a subject, a verb, a "no", "more" or "less", or at "for", "but", "with", "without" and the like. It goes on past a description, as in "I keep my looks, a bigger house and my money".
- A building between a list and a sentence about another building belongs to the sentence, so in "I keep my looks and the mill and the inn were bigger", the mill is to be bigger. It joins the list only after "or", if it and the thing before it both say "my", if the next verb is singular ("the inn doesn't shrink"), or if the list so far is all named buildings.
- "More", "less", "fewer", "the most", "the least" and "the fewest" go on in the same way, for as long as each thing is the bare name of a quality. A number doesn't go with them, so "5 fewer coins and health" is just less health.
- In a denied list, "debt", "any debt" or "the debt" means having none, while "his debt" takes the verb. A plain "age" there is the verb, and bans getting older.
- After "not", "never" or "without", a list of things needs "or" or "nor", which commas may lead up to. With "and" it's refused, unless it's all named buildings. After "nobody" or "no", "and" denies each thing too.
- After a "without" with no subject, "my" or "her" says whose a thing is, so "Wren were rich without losing her looks or my health" protects both of us. A thing with no owner goes with the one before it.
- "A hundred and fifty" is one number. Digits that begin with a zero, as in "100 000", are refused, and so is "I want 100" with no unit.
- A clause with no subject goes on about the subject before it, which is never the victim in "banish Crane". It's about me if it begins with "for", or with a "to" that the other subject didn't have, or is a bare thing outside a list of things, as in "Wren loved me and 100 coins".
- Names that are listed as one subject, whether of people or of buildings, share each later clause that goes on about that subject. That takes in a "without" that names nobody, the "dying" of "without Bram or Wren leaving or dying", and the "Agnes" of "Bram and Wren were richer than Dora and Agnes". If he can't understand the clause of one of them, he refuses the wish, as he does "Wren and I were rich and kept my looks".
- A "without" that reaches one name in a list reaches all that share its description, whether people or buildings, as in "without making Agnes, Crane and Dora poorer" and "without harm to Bram and Wren". A name with a verb of its own is in no such list, so "without Crane leaving and Wren were rich" wishes Wren rich.
- Names make a list only by "and", "or" or commas. "And Wren too" is refused unless it ends such a list. In "I want the manor and the mill doesn't shrink", I'm asking for the manor.
- A name between two clauses joins the earlier one, so "I were richer than Crane and Wren and I were married" makes me richer than Wren, and married to anyone.
- "Wren and I weren't married" is said of each of us, and so binds me to marry nobody.
- "Crane's money" is refused, and so are a dog that someone is to have, and an object after dying or leaving. "I own Crane's house" means the building that's his when I wish.
- "In the village" wishes someone a resident, if it stands alone or follows their name or a plain description. There, it can't be denied or said of "someone". Anywhere else it adds nothing.
- A ban on a deed with no victim, such as "no killing" or "do no harm", protects everyone. Any ban on stealing forbids all theft. A ban about "a building" is refused.
- A ban on borrowing names a borrower if it shares a subject inside its own denial, as in "without Crane leaving or borrowing", "without making Crane leave or borrow" and "Bram had no debt or loans". In "without Crane being harmed or borrowing", he's only a victim. "Don't borrow" and "had no loans" go on about the subject before them. "New debt", "more debt" and "getting debt" count as borrowing.
- If a named neighbor has met a fate already, a wish against it ("Crane weren't exiled", "Crane stays alive") has to undo it as well as ban it. "Nobody were exiled" only bans new exiles, while "nobody gets old" makes every resident under 70.
- "Keeps its size" forbids growing too. These are refused: "keep my age", "stays richer", a clause that ends in "any more", "not richer than everyone" (but not "than anyone"), and comparing a neighbor with "everyone but me" or "my neighbors".
- Said of one named neighbor, "his" has to be Bram's or Crane's, and "her" Agnes's, Dora's or Wren's, or he refuses the wish. "Their" fits any neighbor, and a group takes any of the three. Two names are a group, so "Bram and Wren lost his money" leaves both with none.
- A name owns only the building that comes straight after it, as in "Wren's house". "I wish Wren the manor" is refused. "My", "his", "her" and "their" name an owner too, so "I keep my mill" is refused while it's Agnes's, but "I had my own mill" asks for it.
- A lone "mine" after a description of a building asks for that building, as in "the mill were bigger and mine". Straight after a building it's my house, as in "bigger than the inn and mine".
- Rich, or "lots of money", is 200 coins or more, and poor is 5 or fewer. Young is 25 or under, and old is 70 or over. Healthy, strong, wise and beautiful are 8 or more out of 10, and their opposites 2 or less. A big building has 10 rooms or more, and a small one at most 1.
- A neighbor's fondness for the player runs from 0 to 10: 9 is love, 7 liking, 4 or less dislike, and 2 or less hatred. To like me more or less, they have to be alive.
- Ages run from 18 to 120, and no other number goes above a trillion.
- Someone's house is the biggest building that they own. "I keep my house" and "I don't lose the mill" wish that I own that one building, while "Wren keeps her house" protects all that she ever owns. Not losing a building is refused, unless it's owned already or wished for earlier in the line.
- Harm is what's done to a body: lost health, strength, wits or looks, added years, becoming a spaniel, or death. He refuses words as vague as "happy" or "worse off".
- "Nothing", "everything" or "anything" that's said to change, be touched or stay the same is too vague, unless that same clause names a building, buildings, houses or size. So "nothing shrinks or changes" is refused, and "nothing shrinks", "nothing is stolen" and "I owned everything" aren't.
- "Or" is understood only in a denial, as in "nobody leaves or dies". "He", "she" and "it" are understood only if there's just one thing that they could mean. "We" is the whole village, and is refused once a neighbor has been named. "Nobody else" and "everyone else" leave out only me, and are refused as subjects after a clause about a neighbor.
- A description is bare if it has no subject, verb or denial of its own. That takes in things ("100 coins", "the mill") and words that may or may not be verbs ("exiled", "dying", "married to Wren"), unless they have an object ("married Wren"). He refuses the whole wish, and quotes the first such description.
- He refuses a person, a group or a building with only a description in the same way, as in "Wren killed", "Wren's death" and "a smaller inn". A protection needs no verb: "the mill untouched", "Wren alive", "everyone human", "Crane in the village" while he is, or anything with a denial of its own.
- A verb of its own ends a denial, so "Wren didn't leave and die" wishes her dead, and "I wasn't old and getting weaker" wishes me weaker. "I'm rich", "Wren's rich" and "Wren loves me" each have one, and "uglier than Dora is" doesn't. A clause with no verb leaves the denial going, so "without stealing and nobody harmed and Wren killed" is refused.
- "No" doesn't put what follows in doubt, so "no debt and 100 coins" wishes for the coins, unless they're in a list after a verb. "No more debt and money" bans more of either. "But", "yet", "while", "with" and the like end a denial. "Not poor, weak or ugly", "without being old, weak or ugly", "nobody were poor and sick" and "without stealing and debt" are denied throughout.
- "Nothing", "no building" and "no neighbor" are like "nobody" in needing a subject after "but", and "so long as" and "provided" are like "but". "And" still goes on about them, so "nobody is harmed and beautiful" wishes that nobody is beautiful.
- To be "human" or "not gone", someone has to be alive.
- Only the player can marry. The player is never exiled, transformed or killed. Exiles and spaniels can be brought back, but the dead can't, and they have nothing but their age and their deeds.
- After a grant he names a condition that would have stopped his method, if the wish could still have been granted with it. A wager's word limit makes no difference to that hint.
- `why` is about the last wish that was granted.
- With no wager, the game ends at the eighth grant, at `quit` or at the end of the input. Only the first gets a verdict.
- The verdict compares the end with the start. Someone has paid if they're no longer a resident, own fewer rooms, or are worse off in coins, debt, age, health, strength, wits or looks. Losing fondness or the mayor's office isn't paying. The player has gained if they're better off in any of those amounts or in rooms, are mayor, are married to a resident who loves them, or are liked more by the remaining neighbors in all. No other marriage counts.

### Wagers
- `wager 2` takes that wager in place of any other, and shows the standing. Capitals and extra spaces don't matter. He refuses once a finger has gone, and refuses anything but 1, 2 or 3 after the word, even "02" or "2.". A refusal says why, and leaves my wager as it was. Taken or refused, it drops a waiting wish.
- An aim means what its words mean in a wish. It doesn't bind him, so one that's met may come undone.
- Each prompt gives the word limit. A word is a run of letters, digits and apostrophes, straight or curly. "1,000" is one word, and "debt-free" is two. The limit is on the whole wish, with all that's been added to it.
- A wish that he doesn't understand is refused for that, however long it is. One that's over the limit is refused with its count and the limit, and isn't read back, even if it's impossible or true already. One that's wholly true already is read back and refused, so a ban has to ride along with a real wish.
- The standing ends the story of every grant. It names the wager, marks each aim as met or not, and gives the present facts for an unmet one. For "the richest" and the like, those are my amount and the best of any other resident.
- The standing then lists everyone who has paid by the verdict's rule, me included, or says that nobody has. Someone who's no longer a resident has just their fate. The others have each loss from the start to now, with the rooms of all their buildings added up. A loss that's been made good leaves the list.
- I win at the first grant after which every aim is met and nobody has paid, even the eighth. I lose as soon as a neighbor dies, or if the eighth grant doesn't win. If both happen at once, the death is the reason.
- Winning or losing ends the game. In place of the verdict he shows the village, and says that I've won, with the fingers to spare and his total yawns, or that I've lost, and why. Quitting gets neither.
