# Reviews

## 2027-01-08, after "Let me add to a wish while he's asking about it"
I read the code and played the built game. I tried some 400 wordings by hand, every pair of 37 additions on seven wishes, and 1,500 random games with additions and wagers. I also tried very long wishes, 1,000 additions in a row, amounts of a trillion, CR LF, bad bytes and piping the game into itself. Nothing crashed or took as much as a second, and `why` agreed with the effort of some 11,700 grants.

Every bug is in how he reads a line. In 1 to 4 the readback shows the misreading, so a careful player can still say no. Each input starts a new game, and a `/` separates its lines.

### Bugs, worst first
1. **What I list after a "without" is granted, and can kill.**
   - Input: `wager 1` / `I wish I were mayor without Bram being harmed and Wren killed` / `yes`.
   - Right: he protects Wren, as he does with "or", or refuses as he does "poor and ugly". The words plainly ask that she isn't killed, and SPEC.md says that a granted wish is literally true. NOTES.md lets "and Wren were rich" end a "without", but that has a verb of its own.
   - Seen: he reads "Wren is dead" and kills her, and the wager is lost.
   - Likewise, `I wish I were the richest without making Crane poorer and Dora poorer` robs Dora of 34 coins, `I wish I were mayor without making Bram sick and Wren dead` kills Wren, and `I wish I were rich without making the mill smaller and the inn smaller` shrinks the inn.

2. **A "nobody" turns what follows "but", "while" or "with" into its opposite, for the whole village.**
   - Input: `I wish I were rich` / `and nobody leaves` / `but healthy` / `yes`.
   - Right: I'm to be healthy, or he refuses the addition. NOTES.md says that "but", "yet", "while" and "with" end a denial.
   - Seen: he reads "everyone in the village has less than 8 points of health", and makes Bram and Wren ill. That binds him for the rest of the game.
   - Likewise, `I wish I were rich and nobody leaves while staying healthy` does the same. `I wish I were mayor and nobody leaves, with 100 coins` is read as everyone having less than 100, and makes Crane a spaniel.

3. **"Without making Crane poorer or borrowing" lets him borrow in my name.**
   - Input: `I wish I were rich without making Crane poorer or borrowing` / `yes`.
   - Right: I never owe more, as after "without harming Crane or borrowing". Crane is only the victim here, and NOTES.md says that a clause doesn't go on about the victim.
   - Seen: he reads "Crane will never get poorer or owe more", and then "borrows 188 coins in your name". I owe 376.

4. **"Zero debt" allows any debt.**
   - Input: `I wish I had zero debt and 500 coins` / `yes`.
   - Right: I end with no debt, as with "no debt". NOTES.md reads a number as "at least", but at least zero asks for nothing, and the wish is false afterward.
   - Seen: he reads "at least 0 coins of debt", and I end up owing 976.
   - Likewise, `I wish Bram had 0 debt` and `I wish Crane had 0 coins` each spend a finger and change nothing. In wager 2, `I wish Bram had zero debt` is "true already", just below a standing that says he owes 30.

5. **An addition in single quotes loses the waiting wish.**
   - Input: `I wish I were the richest` / `'and nobody leaves'` / `yes`. That's how his own hint prints a condition.
   - Right: it's added, as it is in double quotes. NOTES.md says that marks around the first word don't matter, and the ticket that a slip shouldn't lose what I've typed.
   - Seen: he drops the wish and pretends to be asleep, and the yes grants nothing.
   - Less badly, `...and nobody leaves`, `…and nobody leaves` and `(and nobody leaves)` keep the wish, but are refused for an unknown word such as "...and".

6. **Some lists with commas that end in "or" are refused as a choice.**
   - Input: `I wish I were mayor without making Bram poorer, Wren poorer or Dora poorer`, or `I wish I were mayor without stealing, Bram or Wren dead`.
   - Right: all of it is denied. README.md says so of a list with commas that ends in "or".
   - Seen: "Or? Choosing is work." It costs no finger.

### For the owner to decide
These follow README.md or NOTES.md, but can hurt a player. Additions make the first three easy to meet, since each new line feels like a fresh thought about the first.
- **Should an added "without" be about the last person named?** `I wish I were rich` / `and Crane doesn't get poorer` / `without stealing, borrowing or losing my looks` / `yes` bans only Crane's borrowing, and leaves me owing 376. The third line is one of `help`'s own. `I wish I were rich` / `and nobody leaves` / `without debt` / `yes` clears the village of debt by making Bram a spaniel.
- **Should a description that's added after a "nobody" be denied of everyone?** `I wish I were rich` / `and nobody is harmed` / `and beautiful` / `yes` wishes that nobody is beautiful, and exiles Wren for her looks.
- **Should a name between two clauses always join the earlier one?** `I wish I were mayor` / `without killing Crane` / `and Dora and Wren were healthy` / `yes` spends the finger, and leaves Dora's health at 5. `I wish I were mayor without killing Bram or Dora and Wren poorer` / `yes` takes a coin from Wren.
- **Should a verb end a denial when it kills?** `I wish Wren didn't leave and die` / `yes` kills her, as README.md warns.
- **Should "touching" or "changing" a building take in its owner?** `I wish I owned a house bigger than the mill without touching the mill or the inn` / `yes` gives me the inn, and evicts Dora.
- **Is it all right that he refuses some wishes that he could grant?** After `I wish Crane were dead` / `yes`, he finds no way to grant `I wish Crane owned the cottage`. Yet he grants `I wish I owned the manor` by one swap that gives Crane the cottage. It's rare: in 5,000 random wishes, I found two refusals that a further condition turned into a grant.

## 2027-01-08, a second look at the same code
The review above looked mostly at denials and additions, so I looked at comparisons, at subjects that aren't names, and at wishes about buildings. I read the code that plays the game, and tried some 100 wordings by hand in the built one. I also played 1,000 random games of up to 14 wishes, many of them about houses and who owns them. None crashed, and the slowest whole game took about a second. I typed 1,949 of his hints back as additions, and he accepted each one and did something else. I didn't check what README.md calls proved again.

These bugs are new, and all are in how he reads a line. The readback shows each misreading, though in 1, 2 and 7 it looks much like what was asked for. Each input starts a new game, and a `/` separates its lines.

### Bugs, worst first
1. **"As rich as she is" protects nothing.**
   - Input: `I wish I were the richest` / `and Dora stays as rich as she is` / `yes`.
   - Right: Dora keeps her 70 coins, or he refuses the addition. SPEC.md says that a granted wish is literally true, with all its conditions.
   - Seen: he reads "Dora has no fewer coins than Dora", and robs her of 34.
   - Likewise, `I wish I were strong and stayed as handsome as I am without stealing` takes my looks from 4 to 0. After `I wish the mill stayed as big as it is` / `yes`, he grants `I wish I owned a house bigger than the mill` by shrinking the mill to 1 room, so a later grant breaks an earlier one. `I wish I were richer than I am` is refused as impossible, though "richer" is granted.

2. **Buildings that are to be "the same size" stay unequal, and are frozen for good.**
   - Input: `I wish the mill and the inn were the same size` / `yes`.
   - Right: they end with equal rooms, as after "the mill were the same size as the inn", or he refuses. The wish has to be true afterward.
   - Seen: he reads that each has "the same rooms as before", and spends a finger on "it's true already". The mill has 6 rooms and the inn 7. `I wish the mill were the same size as the inn` is then refused for breaking wish 1.
   - Likewise, `I wish all houses were the same size` changes nothing, and no building can ever change size again.

3. **"Without borrowing" lets him borrow for a neighbor's building.**
   - Input: `wager 2` / `I wish Wren's house had 3 rooms without stealing or borrowing` / `yes`.
   - Right: nothing is borrowed for those rooms. Wren is the only person whom the wish names, and "Wren had a house with 3 rooms without stealing or borrowing" does protect her.
   - Seen: he reads "you will never owe more", builds on credit and bills Wren 60 coins. The standing lists her as having paid.
   - Likewise, `I wish the mill were bigger without stealing or a mortgage` bills Agnes 30, and `why` calls that "extend the mill on credit".

4. **"And the inn too" gives me the inn.**
   - Input: `I wish the manor were smaller` / `and the inn too` / `yes`.
   - Right: the inn shrinks too, or he refuses the addition. NOTES.md says that "and Wren too" is refused unless it ends a list.
   - Seen: he reads "you own the inn", and evicts Dora. The inn keeps its 7 rooms.
   - Likewise, `I wish the manor belonged to Wren, and the inn too` gives the inn to me, and not to Wren.

5. **"My wife", "the mayor" or "my debts" in a list of subjects becomes a wish of its own.**
   - Input: `I wish I were married to Wren` / `yes` / `I wish my wife and I were rich` / `yes`.
   - Right: Wren is rich too, or he refuses, as he does "my wife were rich". NOTES.md says that he never skips a part that he didn't understand.
   - Seen: he reads "you are married" and "you have at least 200 coins". The finger goes, and Wren still has 3 coins.
   - Likewise, `I wish the mayor and Dora were poor` makes me mayor, and leaves Crane his 240 coins. `I wish my debts and Crane were gone` puts me 1 coin in debt, and binds him to keep me in debt.

6. **"Everything but the hut" takes in the hut.**
   - Input: `I wish I owned the mill and the cottage` / `yes` / `I wish I owned everything but the hut` / `yes`.
   - Right: Wren keeps the hut, or he refuses the wish. The words leave it out.
   - Seen: he reads that I own all six buildings, and seizes the hut with the rest.
   - Likewise, `I wish everyone loved me but Crane, and I were rich` wishes that Crane loves me too, and that he's rich.

7. **A building that's to be "my house" only has to be mine.**
   - Input: `I wish I owned the manor` / `yes` / `I wish the hut were my house` / `yes`.
   - Right: he refuses, or the hut ends as my biggest building, which is what NOTES.md and README.md say that someone's house is.
   - Seen: he reads "you own the hut" and seizes it, and then says "You have 12 rooms at the manor, and own the hut too".
   - Likewise, after `I wish the inn were my house` / `yes`, he grants `I wish I owned the manor`, which moves me out of the inn.

### For the owner to decide
These follow the written rules, but can hurt a player.
- **Should "yes." or "yes please" throw the wish away?** `I wish I were rich` / `and nobody leaves` / `without stealing` / `yes please` drops all three lines, and he pretends to be asleep. So does a condition that lacks its "and", such as `no stealing`. The ticket leaves other lines as they were, but there's now more typing to lose.
- **Should someone who keeps their house be left with no rooms?** `I wish the hut were bigger than the forge and Bram keeps his house` / `yes` shrinks the forge to 0 rooms. `I wish my house were the smallest without losing my house` / `yes` has me "sleep in the rubble of the cottage".
- **Should an addition be able to take away what he has read back?** `I want the manor` is read as owning it. After `and the mill untouched`, the wish is only that neither building changes size, and a yes spends a finger on nothing.
- **Should "as old as" mean "no younger than"?** `I wish Crane were as old as Wren` / `yes` spends a finger, and leaves him 71 and her 27, though a plain age is exact.
