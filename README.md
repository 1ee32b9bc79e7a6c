# Eight Fingers, Eight Wishes

A red fungus behind your cottage has eight fingers, and a lazy devil inside. He grants each wish by the least effort that makes your words literally true. Wish for a house bigger than the mill, and he shrinks the mill. Add conditions to close his loopholes. You beat him if you end up better off, and neither you nor a neighbor has paid for it.

    stet build    # writes tmp/main
    tmp/main

Type a wish on each line:

    I wish I owned a house bigger than the mill
    I wish I were the richest in the village without anyone leaving or being harmed
    I wish I were married to Wren and she loved me, and nobody turns into a dog

You can wish about coins, debt, age, health, strength, wits, looks, love, marriage, the mayor, who lives in the village, and the size and ownership of its buildings. He reads each wish back as he understands it. A wish that he can't understand or can't grant costs no finger, and nor do these:

| Type | For |
|-|-|
| `help` | examples of wishes and conditions |
| `look` | the village as it is now |
| `wishes` | everything that he's bound by |
| `why` | the laziest few methods that he found for your last wish |
| `quit` | the way out |

After "not", "n't", "never", "no longer" or "without", he won't take a bare description that follows "and" or a comma as wished for. "I wish I wasn't poor and ugly" is refused: say "poor or ugly" to deny both, or "and I were ugly" to wish for it.

"Nothing changes", "everything stays the same" and "without touching anything" are refused as too vague. Name buildings or size, as in "no building changes" or "nothing changes size".

## What's proved
These are about a wish as the devil has understood it. Getting there from your words is only tested.
- After a grant, each condition of that wish holds, and so does every earlier wish. Nothing that an earlier wish banned has come about in the grant. He makes sure by checking each method before he picks it, and it's proved that no grant escapes that check.
- Of the methods that he found, he takes one that works and costs the least effort. While a finger is left, he refuses only if none of them works.
- A refusal changes nothing. A grant costs exactly one finger, and there are never more than eight.
- The check means what you would by four kinds of wish: the richest (or wisest, and so on) has strictly more than every other resident; a house bigger than the mill is yours, and has more rooms; "nobody gets poorer" (or weaker, and so on) leaves nobody with less; and "nobody dies" (or leaves, or turns into a dog) spares everyone.

## What's only tested
- Reading English, including that an unknown word is refused and not skipped, that a bare description after a denial is never wished for, and that "nothing changes" is refused.
- The meaning of the other kinds of wish. Generated games are judged by a separate plain model.
- That his search finds good methods. It follows what the wish lacks and isn't exhaustive, so a cheaper combination may exist. For a range of wishes, it's compared with every single change to one person.
- What each change does and costs, the story that's told of it, and that no input crashes the game.

## The code
A line goes through `clauses`, `grammar` and `predicates` to become the conditions in `wishes`. `devil` searches the `changes` that `ideas` suggests, and `game` keeps the result. `session` holds the conversation, with `readback`, `deeds`, `reactions`, `life` and `loopholes` for its words. To teach him a synonym, add it to `vocabulary`.
