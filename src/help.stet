// What `help` prints.
import ./devil
import ./page { Page }

const example_wishes: List<Text> = [
  "I wish I were the richest in the village",
  "I wish I owned a house bigger than the mill",
  "I wish I were wiser than Dora and ten years younger",
  "I wish I had 500 coins and my house had 9 rooms",
  "I wish everyone loved me",
  "I wish I were married to Wren",
  "I wish I were mayor and owned the manor",
  "I wish Bram had no debt",
]

const example_conditions: List<Text> = [
  "without anyone leaving or dying",
  "without stealing, borrowing or losing my looks",
  "and nobody gets poorer",
  "but the mill stays the same size",
  "and nobody is harmed or likes me less",
]

pub fn show(edit page: Page) {
  page.say(
    "Wish about coins, debt, age, health, strength, wits, looks, love, marriage, the mayor, who lives here, or the buildings and who owns them:"
  )
  for wish in example_wishes { page.item(wish) }
  page.say(
    "He makes up to {devil.max_changes} changes, in whichever way is the least effort. Close his loopholes by adding conditions, which bind him for the rest of the game:"
  )
  for condition in example_conditions { page.item("... {condition}") }
  page.say(
    "Before a finger goes, he reads your wish back and asks about it. What he reads back is what binds him. Say yes (or y) to have it, or no (or n) to drop it. Typing another wish drops it too."
  )
  page.say(
    `While he's asking, you can add to the wish with a line that begins with "and", "but" or "without", as often as you like. If he refuses that line, the wish is still waiting as it stood.`
  )
  page.say("These cost no finger, and nor does a wish that he can't grant:")
  page.item("look: the village as it is now")
  page.item("wishes: all that he's bound by")
  page.item("why: the ways that he weighed for your last wish")
  page.item("wagers: three sets of aims to play for, in wishes of a few words")
  page.item("wager 1, wager 2 or wager 3: take that one, before a finger has gone")
  page.item("wager: your standing in the one that you took")
  page.item("quit: walk away")
}
