# Notes

## Open questions about the spec
- **How long does a condition last?** The spec says that later grants never break earlier ones, and counts conditions as part of a wish. So a condition lasts for good: after "without anyone getting poorer", nobody may ever have fewer coins than they had at that wish.
- **Does a wish that's already true cost a finger?** Yes. The devil can satisfy it, by doing nothing, and it binds him from then on.
- **How short is a short combination?** Up to four changes.

## Rules that must always hold
1. A granted wish is literally true afterward, with all of its conditions.
2. A later grant never breaks an earlier wish.
3. The devil picks the cheapest method that he found.
4. A wish that he can't satisfy, or can't understand, costs no finger and changes nothing.
5. Each granted wish costs exactly one finger, and there are only eight.
6. He never skips a part of my wish that he didn't understand.
7. The story tells me what really happened.
