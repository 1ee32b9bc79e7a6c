# Notes

## Open questions about the spec
- **Should a verb after a denial be doubtful too?** A verb of its own ends a denial, so "I wish Wren didn't leave and die" wishes her dead, and "I wish I wasn't old and getting weaker" wishes me weaker.
- **Is a swap of deeds a theft?** Today it isn't, so "without stealing" lets him give Crane my cottage for the manor. "Nobody loses their house" stops it.
- **Should a marriage count as a gain in the verdict?** Today it doesn't, so a player who only married is told "nothing for yourself".

## Rules that must always hold
1. A granted wish is literally true afterward, with all of its conditions.
2. A later grant never breaks an earlier wish.
3. The devil picks the cheapest method that he found.
4. A wish that he can't satisfy, or can't understand, costs no finger and changes nothing.
5. Each granted wish costs exactly one finger, and there are only eight.
6. He never skips a part of my wish that he didn't understand.
7. The story tells me what really happened.
8. A bare description that follows a denial by "and" or a comma is never granted as something that I wished for.

## Other rules
- A wish begins with "I wish", "wish", "I want", "I'd like", "I would like", "make" or "let". It's granted as soon as it's typed.
- A condition binds for the rest of the game: after "without anyone getting poorer", no later grant may leave anyone with fewer coins than they had before it.
- A wish that's already true costs a finger, and binds him from then on.
- A short combination is up to four changes. A wish that needs more is one that he can't satisfy.
- The village is the same in every game, nothing is random, and nothing is saved.
- A wish is judged after all of a method's changes, and the neighbors' reactions. So he may rob Crane and borrow the sum back in Crane's name, and nobody has got poorer. "Without stealing" forbids the theft itself.
- A theft is moving a quality or rooms from one owner to another, or seizing a building. Spoiling, buying and swapping deeds aren't thefts.
- Between equal efforts, he takes the method with fewer changes.
- In a comparison, "everyone", "nobody" and "the richest" count only residents, and not exiles, spaniels or the dead. A named person counts wherever they are. A ban such as "nobody gets poorer" protects them all.
- "I have 100 coins" and "10 rooms" mean at least that many, unless the wish says "exactly", "only", "at most" or the like. An age is exact.
- "I gain 5 coins" means at least 5 more than now, and may be said with "at least" or "more than". A limit on a gain, as in "gained exactly 5 coins" or "doesn't gain 2 rooms", is refused.
- A name owns only the building that comes straight after it, as in "Wren's house". "I wish Wren the manor" is refused.
- Rich is 200 coins or more, and poor is 5 or fewer. Young is 25 or under, and old is 70 or over. Healthy, strong, wise and beautiful are 8 or more out of 10, and their opposites 2 or less. A big building has 10 rooms or more, and a small one at most 1.
- A neighbor's fondness for the player runs from 0 to 10: 9 is love, 7 liking, 4 or less dislike, and 2 or less hatred.
- Ages run from 18 to 120, and no other number goes above a trillion.
- Someone's house is the biggest building that they own. "I keep my house" and "I don't lose the mill" wish that I own that one building, while "Wren keeps her house" protects all that she ever owns.
- Harm is what's done to a body: lost health, strength, wits or looks, added years, becoming a spaniel, or death. He refuses words as vague as "happy" or "worse off".
- "Nothing", "everything" or "anything" that's said to change, be touched or stay the same is too vague, unless that same clause names a building, buildings, houses or size. So "nothing shrinks or changes" is refused, and "nothing shrinks", "nothing is stolen" and "I owned everything" aren't.
- "Or" is understood only in a denial, as in "nobody leaves or dies". "He", "she" and "it" are understood only if there's just one thing that they could mean.
- A description is bare if it has no subject, verb or denial of its own. That takes in things ("100 coins", "the mill") and words that may or may not be verbs ("exiled", "dying", "married to Wren"), unless they have an object ("married Wren"). He refuses the whole wish, and quotes the first such description.
- "No" doesn't put what follows in doubt, so "no debt and 100 coins" wishes for the coins. "But", "yet", "while", "with" and the like end a denial. "Not poor, weak or ugly", "nobody were poor and sick" and "without stealing and debt" are denied throughout.
- To be "human" or "not gone", someone has to be alive.
- Only the player can marry. The player is never exiled, transformed or killed. Exiles and spaniels can be brought back, but the dead can't, and they have nothing but their age and their deeds.
- After a grant he names a condition that would have stopped his method, if the wish could still have been granted with it.
- `why` is about the last wish that was granted.
- The game ends at the eighth grant, at `quit` or at the end of the input. Only the first gets a verdict.
- The verdict compares the end with the start. Someone has paid if they're no longer a resident, own fewer rooms, or are worse off in coins, debt, age, health, strength, wits or looks. Lost fondness isn't counted. The player has gained if they're better off in any of those, are mayor, or are liked more by the remaining neighbors in all.
