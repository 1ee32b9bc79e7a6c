# Reviews

## 2027-01-08, after "Let me add to a wish while he's asking about it"
I read the code and played the built game. I tried some 400 wordings by hand, every pair of 37 additions on seven wishes, and 1,500 random games with additions and wagers. I also tried very long wishes, 1,000 additions in a row, amounts of a trillion, CR LF, bad bytes and piping the game into itself. Nothing crashed or took as much as a second, and `why` agreed with the effort of some 11,700 grants.

Every bug is in how he reads a line. In 1 to 4 the readback shows the misreading, so a careful player can still say no. Each input starts a new game, and a `/` separates its lines.

### Bugs, worst first
1. **What I list after a "without" is granted, and can kill.**
   - Input: `wager 1` / `I wish I were mayor without Bram being harmed and Wren killed` / `yes`.
   - Right: he protects Wren, as he does with "or", or refuses as he does "poor and ugly". The words plainly ask that she isn't killed, and SPEC.md says that a granted wish is literally true. NOTES.md lets "and Wren were rich" end a "without", but that has a verb of its own.
   - Seen: he reads "Wren is dead" and kills her, and the wager is lost.
   - Likewise, `I wish I were the richest without making Crane poorer and Dora poorer` robs Dora of 34 coins, `I wish I were mayor without making Bram sick and Wren dead` kills Wren, and `I wish I were rich without making the mill smaller and the inn smaller` shrinks the inn.

2. **A "nobody" turns what follows "but", "while" or "with" into its opposite, for the whole village.**
   - Input: `I wish I were rich` / `and nobody leaves` / `but healthy` / `yes`.
   - Right: I'm to be healthy, or he refuses the addition. NOTES.md says that "but", "yet", "while" and "with" end a denial.
   - Seen: he reads "everyone in the village has less than 8 points of health", and makes Bram and Wren ill. That binds him for the rest of the game.
   - Likewise, `I wish I were rich and nobody leaves while staying healthy` does the same. `I wish I were mayor and nobody leaves, with 100 coins` is read as everyone having less than 100, and makes Crane a spaniel.

3. **"Without making Crane poorer or borrowing" lets him borrow in my name.**
   - Input: `I wish I were rich without making Crane poorer or borrowing` / `yes`.
   - Right: I never owe more, as after "without harming Crane or borrowing". Crane is only the victim here, and NOTES.md says that a clause doesn't go on about the victim.
   - Seen: he reads "Crane will never get poorer or owe more", and then "borrows 188 coins in your name". I owe 376.

4. **"Zero debt" allows any debt.**
   - Input: `I wish I had zero debt and 500 coins` / `yes`.
   - Right: I end with no debt, as with "no debt". NOTES.md reads a number as "at least", but at least zero asks for nothing, and the wish is false afterward.
   - Seen: he reads "at least 0 coins of debt", and I end up owing 976.
   - Likewise, `I wish Bram had 0 debt` and `I wish Crane had 0 coins` each spend a finger and change nothing. In wager 2, `I wish Bram had zero debt` is "true already", just below a standing that says he owes 30.

5. **An addition in single quotes loses the waiting wish.**
   - Input: `I wish I were the richest` / `'and nobody leaves'` / `yes`. That's how his own hint prints a condition.
   - Right: it's added, as it is in double quotes. NOTES.md says that marks around the first word don't matter, and the ticket that a slip shouldn't lose what I've typed.
   - Seen: he drops the wish and pretends to be asleep, and the yes grants nothing.
   - Less badly, `...and nobody leaves`, `…and nobody leaves` and `(and nobody leaves)` keep the wish, but are refused for an unknown word such as "...and".

6. **Some lists with commas that end in "or" are refused as a choice.**
   - Input: `I wish I were mayor without making Bram poorer, Wren poorer or Dora poorer`, or `I wish I were mayor without stealing, Bram or Wren dead`.
   - Right: all of it is denied. README.md says so of a list with commas that ends in "or".
   - Seen: "Or? Choosing is work." It costs no finger.

### For the owner to decide
These follow README.md or NOTES.md, but can hurt a player. Additions make the first three easy to meet, since each new line feels like a fresh thought about the first.
- **Should an added "without" be about the last person named?** `I wish I were rich` / `and Crane doesn't get poorer` / `without stealing, borrowing or losing my looks` / `yes` bans only Crane's borrowing, and leaves me owing 376. The third line is one of `help`'s own. `I wish I were rich` / `and nobody leaves` / `without debt` / `yes` clears the village of debt by making Bram a spaniel.
- **Should a description that's added after a "nobody" be denied of everyone?** `I wish I were rich` / `and nobody is harmed` / `and beautiful` / `yes` wishes that nobody is beautiful, and exiles Wren for her looks.
- **Should a name between two clauses always join the earlier one?** `I wish I were mayor` / `without killing Crane` / `and Dora and Wren were healthy` / `yes` spends the finger, and leaves Dora's health at 5. `I wish I were mayor without killing Bram or Dora and Wren poorer` / `yes` takes a coin from Wren.
- **Should a verb end a denial when it kills?** `I wish Wren didn't leave and die` / `yes` kills her, as README.md warns.
- **Should "touching" or "changing" a building take in its owner?** `I wish I owned a house bigger than the mill without touching the mill or the inn` / `yes` gives me the inn, and evicts Dora.
- **Is it all right that he refuses some wishes that he could grant?** After `I wish Crane were dead` / `yes`, he finds no way to grant `I wish Crane owned the cottage`. Yet he grants `I wish I owned the manor` by one swap that gives Crane the cottage. It's rare: in 5,000 random wishes, I found two refusals that a further condition turned into a grant.
