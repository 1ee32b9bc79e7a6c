# Eight Fingers, Eight Wishes

This is a game of words for the terminal. A red fungus behind your cottage has eight fingers, and a lazy devil inside. Each finger is good for one wish about your village, and he grants it by the least effort that makes your words literally true. If you wish for a house bigger than the mill, he shrinks the mill.

You close his loopholes by adding conditions, which bind him for the rest of the game. You beat him if you're better off after the eighth wish, and neither you nor a neighbor has paid for it. Marriage to a resident who loves you counts as better off.

## Building it
The game is written in Stet. With `stet` installed, run these two commands in this folder. The first builds the game, and the second starts it.

    stet build
    tmp/main

## A short game
He begins by showing you the village, and then asks for a wish. Here, `>` marks the lines that you type.

```text
[oooooooo] 8 fingers still curled. What do you wish?
> I wish I owned a house bigger than the mill

He repeats it back, as he means to take it:
  - your house has more rooms than the mill

[oooooooo] 8 fingers still curled. Is that your wish? (yes or no)
> yes

A finger uncurls. He leaves the mill out in a hot rain, and 5 rooms shrink
away to nothing. (Effort: 6 yawns.)
  - Agnes: fondness 6 -> 4
  - the mill: rooms 6 -> 1

"I had stairs," says Agnes, from very near her own ceiling. "I remember
stairs." Crane looks into whether any of this can be taxed.

Your life: You are 34. You have 2 rooms at the cottage. Your purse holds 12
coins. Bram is glad to see you. Crane spits when you pass.

He catches your eye. "You never said 'and nothing shrinks'."

[|ooooooo] 7 fingers still curled. What do you wish?
> I wish I were the richest

He repeats it back, as he means to take it:
  - you have more coins than anyone else in the village

[|ooooooo] 7 fingers still curled. Is that your wish? (yes or no)
> and nobody leaves

He repeats it back, as he means to take it:
  - you have more coins than anyone else in the village
  - nobody will ever leave the village

[|ooooooo] 7 fingers still curled. Is that your wish? (yes or no)
> yes

A finger uncurls. He sneezes in the direction of Crane, who is a spaniel from
then on. He lifts 34 coins from under Dora's mattress, and drops the lot under
yours. (Effort: 13 yawns.)
  - you: coins 12 -> 46
  - Crane: spaniel, fondness 2 -> 10
  - Dora: coins 70 -> 36, fondness 4 -> 2
  - mayor: Crane -> nobody

Crane gazes up at you adoringly, and is sick on your shoe. Dora finds her
takings short, and puts the price of your beer up. Wren tries Crane on the
sheep. It doesn't go well.

Your life: You are 34. You have 2 rooms at the cottage. Your purse holds 46
coins. Bram is glad to see you. Dora spits when you pass. Crane sleeps on your
feet.

He catches your eye. "You never said 'and nobody turns into a dog'."

[||oooooo] 6 fingers still curled. What do you wish?
> quit

You walk away with 6 fingers still curled. Behind you, he snores.
```

## How to play
Type one wish on a line, with any conditions that you like:

    I wish I were the richest in the village without anyone leaving or being harmed
    I wish I were married to Wren and she loved me, and nobody turns into a dog

You can wish about coins, debt, age, health, strength, wits, looks, love, marriage, the mayor, who lives in the village, and the size and ownership of its buildings. He reads each wish back as he understands it, and if he can grant it, he asks whether that's your wish. What he reads back is what binds him, so read it before you say yes. If it surprises you, see [Limits](#limits) and [Fine points of wording](#fine-points-of-wording).

Typing `yes` or `y` spends the finger, and only then do you learn his method and his effort. Typing `no` or `n` drops the wish. So does any line that isn't blank, a command or an addition, so you can simply type a better wording. Quitting grants nothing.

While he's asking, a line whose first word is "and", "but" or "without" adds to the wish:

    I wish I owned a house bigger than the mill
    but the mill stays the same size
    without borrowing
    yes

He hears it as the rest of the same sentence, reads back the whole wish and asks again. Add as often as you like: it costs nothing, and a yes spends one finger for all of it. If he refuses an addition, he says why, forgets just that line, and reads back the wish that's still waiting. With no wish waiting, he says that there's none to add to.

A wish that you drop, or that he can't understand or can't grant, costs no finger, and nor do these commands:

| Type | For |
|-|-|
| `help` | examples of wishes and conditions |
| `look` | the village as it is now |
| `wishes` | everything that he's bound by |
| `why` | the laziest few methods that he found for your last granted wish |
| `wagers` | the three wagers, and how one is won |
| `wager 2` | taking that wager in place of any other, before a finger has gone |
| `wager` | your standing, or the list if you've taken none |
| `quit` | the way out |

## Wagers
For something to play for, take one of his wagers:

| Wager | Word limit | Aims |
|-|-|-|
| 1. The Upstart | 16 | You're the richest. Your house is bigger than the mill. You're mayor. |
| 2. The Good Neighbor | 12 | Bram has no debt. Crane is healthy. Wren's house has at least 3 rooms. The mill is bigger than the inn. Dora is mayor. |
| 3. The Paragon | 9 | You're the richest, the strongest and the youngest. Your house is bigger than the manor. You're married to Wren, and she loves you. |

You win at the first grant after which every aim is met and nobody has paid, you included. You lose as soon as a neighbor dies, or if the eighth grant doesn't win. An aim doesn't bind him, so one that's met may come undone. After each grant he shows your standing: which aims are met, and who has paid what. A loss that you make good leaves the list.

In a wager he also refuses, at no cost, a wish that's over the word limit or wholly true already, so a ban has to ride along with a real wish. Every word counts, even "I wish" and "the", and the limit is on the whole wish, with all that you've added.

## Limits
He gets some wordings wrong, and takes others in a way that may surprise you. A misreading shows in his readback, so you can still say no.

**Denials**
- "No stealing and borrowing" wishes you more debt, since "no" denies only its own clause. Say "no stealing or borrowing".
- After "nobody", "and" and "without" go on about the whole village. "Nobody is harmed and beautiful" wishes that nobody is beautiful, and "nobody leaves without debt" that nobody has any debt. Say "and I were beautiful" or "and I had no debt".
- A "nobody" doesn't reach a later name, so "nobody leaves and Wren killed" wishes her dead. Say "and Wren isn't killed".
- "Nobody leaves and no borrowing" is refused, and so is "and no killing" there. Say "nobody leaves or borrows".
- A denied list of names with commas may be refused although it ends in "or", as "without making Bram poorer, Wren poorer or Dora poorer" is. Put "or" between each.

**Lists**
- A name between two clauses joins the earlier one, so "without killing Crane and Dora and Wren were healthy" heals only Wren. Say "but Dora and Wren were healthy".
- "My wife", "the mayor" or "my debts" in a list of subjects becomes a wish of its own, so "my wife and I were rich" makes you married and rich, and "the mayor and Dora were poor" makes you mayor. Use people's names.
- "The manor were smaller and the inn too" gives you the inn. Say "the manor and the inn were smaller".
- "Everything but the hut" takes in the hut, and "everyone loved me but Crane, and I were rich" takes in Crane. List the ones that you mean.

**Buildings and comparisons**
- "My house stays as big as the cottage" protects nothing while the cottage is your house. Say "my house stays as big as it is".
- "The mill and the inn were the same size" freezes each at its own size, and "all houses were the same size" freezes them all. Say "the mill were the same size as the inn".
- "The hut were my house" only makes it yours, even if you own a bigger one now or later.
- "Bram keeps his house" protects only his deeds, so he may be left with no rooms. Add "and the forge doesn't shrink". "Without touching the inn" protects only its rooms, so add "and nobody loses their house".
- "As old as Wren" means no younger than she is. Give the age in years to have it exact.

**Answers and additions**
- "Yes." and "yes please" aren't answers, and drop the waiting wish with all that you've added. So does a condition that lacks its "and", such as "no stealing".
- An addition in single quotes drops the waiting wish, and one that begins "...and" or "(and" is refused. Leave the marks out.
- An addition can change what he has already read back. After "I want the manor", "and the mill untouched" wishes only that neither changes size. Say "but the mill untouched".

**His search**
- Now and then he refuses a wish that he could have granted. Once Crane is dead, he finds no way to give him the cottage, though a swap would do it.

## What's proved
Stet's compiler proves the rules below for every possible game. They are about a wish as the devil has understood it. Understanding your words is only tested, and he can take them for their opposite, so read his readback before you say yes. "Limits", above, has examples. The proofs don't rule out a crash, or a search that never ends.

**A line that you type**
- Only a yes to a waiting wish costs a finger, changes the village or binds him to anything. It grants that wish with exactly its conditions, and then no wish is waiting.
- He asks about a wish exactly when he understands it, no wager bars it, and he finds a way to grant it.
- The waiting wish has every condition that he read in your words. When he answers a wish or an addition and then asks, the last wish that he read back is the one that's waiting. The wording of the readback and of his question, and printing them, are only tested.
- A wish that you build over several lines has exactly the conditions that the same words would have on one. He accepts an addition exactly when he would ask about that one long line.
- An addition that he refuses leaves the same wish waiting, word for word, and binds him to nothing. With no wish waiting, an addition changes nothing.
- A blank line, `help`, `look`, `wishes`, `why`, `wagers` and a lone `wager` leave the same wish waiting. Apart from a yes or an addition, every other line drops it.
- A grant costs exactly one finger, and there are never more than eight. Nothing else changes the village.

**A grant**
- Afterward each condition of that wish holds, and so does every earlier wish. He makes sure by checking each method as the game runs, and it's proved that no grant escapes that check.
- Of the methods that he found, he takes one that works and costs the least effort. He counts a wish as impossible only if none of them works. Finding them is only tested.
- You are never exiled, transformed or killed, and the dead stay dead.

**Protections** hold in the grant that asks for them, and in every later one. Theft is judged change by change, and the others by the village before and after the whole grant.
- After "nobody gets poorer", nobody ends up with fewer coins, though he may still run up debts. Bans on losing strength, getting older, going into debt and so on each protect their one amount in the same way.
- "Nobody dies" (or leaves, or turns into a dog) spares everyone that one fate. Any of these bans can also be for one person, or for all of the neighbors.
- After "nobody loses their house", no building changes hands. After "Wren keeps her house", none of hers does.
- A building that mustn't shrink, grow or change size doesn't. Nor does someone's house, which is the biggest building that they own at the time. This protects only the number of rooms, so even a building that mustn't "change" or be "touched" can change hands.
- After "without stealing", no change is a theft. A theft is any change that moves coins, health or the like from one person to another, moves rooms between buildings, or takes a building with neither its price nor another building in return. Stealing fondness counts too, but a change of heart doesn't.

**What a wish means**
- The richest (or wisest, and so on) is a resident with strictly more than every other resident, and the poorest or youngest has strictly less. Exiles, spaniels and the dead don't count. If your house is to be bigger than the mill, you own a building with more rooms.
- "More than", "at least", "exactly", "at most" and "less than" mean what they say, when one person's amount is compared with a number, with another person's or with their own before the wish. So they do when a named building's rooms are compared with a number.
- Whatever you type, no condition about one person, one named building or someone's house compares them with that same person, building or house. Someone's house can still be compared with the building that it happens to be. It's only tested that he uses the amount before the wish instead, and that no member of a group is compared with themselves.
- "Somebody loves me" takes a living neighbor whose fondness is 9 or more. An exile or a spaniel will do.

**A wager**
- It's won exactly when all its aims are met and nobody has paid. It's lost exactly when a neighbor is dead, or eight grants haven't won it. The game counts as over as soon as it's won or lost, or you quit, and no sooner.
- He settles a wager only once it's won or lost, with the true outcome and his total yawns. That takes the place of the verdict.
- Each aim is met exactly when the village fits its words. To be the richest, you need strictly more than every other resident. "Healthy" is a health of 8 or more, and "loves you" a fondness of 9 or more.
- No wish is granted that's over the word limit, additions included, or that leaves the village as it was. Counting the words is only tested.
- You take a wager exactly when you ask for one of the three before a finger has gone. Nothing else changes your wager, and no wish that was waiting carries over into it.

**The story.** These are about what he chooses to tell. Putting it into words and printing it are only tested.
- A neighbor tells only of something that happened to them, and every neighbor to whom more happened than a change of feelings gets a line. That takes in gaining or losing the mayor's office. Only residents speak as onlookers, and they miss or mourn only someone who has just gone in that way.
- With no wager, a verdict comes after the eighth grant and no sooner, and is about the village as it ended. It says that you've beaten him exactly when you gained and nobody paid. The other verdicts, and who is named as the worse for it, also go by who gained and who paid. NOTES.md says what counts as each.

## What's only tested
- His reading of English is only tested. The tests cover each form of clause, and check that an unknown word is refused and not skipped, that a description after a denial is never wished for, that a plain zero is none, and that "nothing changes", "nobody leaves but healthy" and a building with the wrong owner are refused. They also check whom a clause or a ban on borrowing is about, that listed names share it, that "his" or "her" fits them, where a list or a "without" ends, that each thing in a list means what it would if it came first, that what you list as not to be lost or stolen isn't wished away, and that a number is read whole. Other wordings may still be misread. Telling a command, an addition, a yes or a no from a wish, and passing your lines to him, are only tested too.
- The meaning of the other kinds of wish, such as those about a whole group, isn't proved. Generated games are judged by a separate plain model, which sees a theft by what was taken, and not by the game's count.
- It isn't proved that his search finds good methods. It follows what the wish lacks and isn't exhaustive, so a cheaper combination may exist, and he may refuse a wish that could have been granted. For a range of wishes, it's compared with every single change to one person.
- The words of the story are only tested. A reader who sees only what's printed follows generated games, and has to end up with the real village. Each kind of deed is compared with what it did, for its names, amounts and direction, and the description of your life is compared with the village. The hints, `why` and the wishes named in a refusal rest mostly on examples.
- So are a wager's words. The tests cover its list of aims and its limit, the facts and losses in a standing, and how a win or a loss is told. They check that an aim is what a wish in the same words is read as, and that no line is read after the end. Generated wagers are played beside a game with none, and have to tell the same story.
- What each change does and costs, apart from the above, is only tested, and so is that no input crashes the game.

## Fine points of wording
You can play without knowing these. NOTES.md has finer ones still.

### Denials
After "not", "n't", "never", "no longer" or "without", he won't take a bare description that follows "and" or a comma as wished for. "I wish I wasn't poor and ugly" is refused: say "poor or ugly" to deny both, or "and I were ugly" to wish for it. He refuses a person, a group or a building with only a description in the same way, as in "without Bram being harmed and Wren killed", unless it's a protection, such as "and the mill untouched". A list of bare descriptions with commas that ends in "or" or "nor" is denied throughout.

A verb ends a denial, so "I wish Wren didn't leave and die" wishes her dead, and "no" denies just its own clause, so "no debt and 100 coins" wishes for the coins.

After a clause about "nobody", what follows "but", "yet", "while" or "with" needs a subject, unless it's a "without". He refuses "nobody leaves but healthy", so say "but I were healthy".

### Borrowing and debt
After "without" or "no", a ban on borrowing, a loan, a mortgage or going into debt protects everyone, unless it names a borrower. "Without Crane borrowing" and "I don't borrow" each name one, and "without making Crane poorer or borrowing" doesn't. "Without debt" means that whoever the wish is about has none.

### Lists
"Lose", "keep", "gain" and "steal" go on along a list of things, so "without losing my wits, health or looks" protects all three, and "Bram lost his debt and his money" leaves him neither. If he can't understand the verb with one of the things, he refuses the whole wish. "More", "less", "fewer", "the most" and "the least" go on too, but only to the bare name of a quality, as in "more money and health". In a denial, a plain "or debt" means having none.

Names that are listed as one subject share each later clause that goes on about them, so "I wish Bram and Wren were rich and wise" makes both wise. A "without" reaches every name in a list that shares one description, so "without making Crane and Dora poorer" protects both, and "without making the mill and the inn smaller" lets neither shrink.

### Numbers and comparisons
A plain number of coins, rooms or the like means at least that many, but a plain "0" or "zero" means none.

A person or a building that's compared with itself is compared with its amount before the wish. "Richer than I am" is "richer", and after "Dora stays as rich as she is", no grant leaves her with fewer coins than she had then.

### Owners and buildings
"His" and "her" have to fit the neighbor that they're said of, so "I wish Crane lost her money" is refused. "Their" fits any neighbor.

He refuses a building with the wrong owner, such as "Dora's manor", and says whose it is, unless the wish has already asked for that person to own it.

"Nothing changes", "everything stays the same" and "without touching anything" are refused as too vague. Name buildings or size, as in "no building changes" or "nothing changes size".

## The code
The code is in src/, and NOTES.md has the rules that it has to keep.

| Job | Modules |
|-|-|
| Reading a wish | `clauses` turns a line into clauses of tokens, using `vocabulary`. `grammar` carries subjects and denials from one clause to the next, and `predicates` turns what's said into the conditions in `wishes`. |
| Granting it | `devil` searches the `changes` to the `village` that `ideas` suggests, and `game` keeps the result. |
| The conversation | `main` reads and prints lines, and `session` answers them. Its part `session_rules` states the rules that it's proved to follow. |
| His words | `readback`, `refusals`, `help`, `deeds`, `reactions`, `life`, `loopholes` and `survey` write them, with `english` for small pieces of grammar and `page` for the layout. |
| Wagers | `wagers` has each wager's terms, standing and outcome, and `aims` judges what it asks for. |
| What wishes guarantee | `promises` proves what the commonest wishes mean, and `protections` what each ban guarantees. |

`grammar` has eight parts. `passages` settles what the clauses around a clause show about it, and `subjects` finds whom it's about. `verbs` says whether it has a verb, and `descriptions` whether it only describes. `lists` reads lists of things, and `bans` finds the bans that are for everyone. `doubts` refuses what could mean two things, and `meanings` hands the rest to `predicates`.

To teach him a synonym, add it to `vocabulary`. If it's of a special kind, such as a verb or a passive, add it to that kind in the vocabulary's part `word_kinds` too.

A module's tests are beside it, and helpers.tests has the helpers that they share. The tests of wordings are in src/wordings/, with a file for each subject. Many of those try every phrase in the vocabulary, and so will try yours. additions.tests adds to wishes, play.tests judges whole games by a plain model, and story.tests follows them with the reader in reader.tests. test/run.sh plays the built program, with the largest inputs.

To check a change, run `stet prove --thorough` and then `stet test --thorough --scripts`.
