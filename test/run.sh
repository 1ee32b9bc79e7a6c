#!/bin/sh
# Plays the built program, $PROGRAM. It runs in an empty folder.
set -e

# Looks for the text in the last game's output, however its lines were wrapped.
expect_text() {
  tr -s '\n ' '  ' < out | grep -qF -- "$1" || { echo "expected '$1' in:"; tail -n 40 out; exit 1; }
}

# Plays the wishes on standard input, and says yes to each.
agree_to_all() {
  LC_ALL=C awk '{ print; print "yes" }' | "$PROGRAM" > out
}

# A careless wish shrinks the mill.
echo 'I wish I owned a house bigger than the mill' | agree_to_all
expect_text 'the mill: rooms 6 -> 1'
expect_text 'You walk away with 7 fingers still curled.'

# A careful player can win.
agree_to_all <<'WISHES'
I wish I owned a house bigger than the mill, and nothing shrinks, and nobody loses their house or borrows
I wish I were the richest without anyone leaving, getting poorer or being harmed
I wish I were the wisest
I wish I were healthy and strong
I wish I were ten years younger
I wish Bram had no debt
I wish I were mayor and everyone liked me
I wish I were married to Wren and she loved me, and nobody likes me less
WISHES
expect_text 'You have beaten the devil.'

# The largest numbers that he can count, and one more.
agree_to_all <<'WISHES'
I wish my house had 1,000,000,000,000 rooms
I wish everyone had a trillion coins
I wish for 1,000,000,000,001 coins
WISHES
expect_text 'You have 1,000,000,000,000 rooms at the manor.'
expect_text "He can't count past 1,000,000,000,000."
expect_text 'You walk away with 6 fingers still curled.'

# A wish with thousands of different conditions, and a line that isn't UTF-8.
{
  printf 'I wish \377\376\nI wish nobody dies'
  seq 2000 | sed 's/.*/ and I had & coins/' | tr -d '\n'
  echo
} | agree_to_all
expect_text "He doesn't know the word"
expect_text 'you: coins 12 -> 2,000'

# A million words that all fuse into one.
{
  printf 'I wish I were'
  seq 1000000 | sed 's/.*/ its/' | tr -d '\n'
  echo ' richest'
} | agree_to_all
expect_text 'You walk away with 7 fingers still curled.'

# A list of thousands of things that share one verb.
{
  printf 'I wish I were rich without losing my looks'
  seq 30000 | sed 's/.*/, health/' | tr -d '\n'
  echo ' or wits'
} | agree_to_all
expect_text 'you will never lose looks, lose health or lose wits'
expect_text 'You walk away with 7 fingers still curled.'

# Thousands of names that share thousands of later clauses.
{
  printf 'I wish Bram'
  seq 10000 | sed 's/.*/, Wren, Bram/' | tr -d '\n'
  printf ' were strong'
  seq 10000 | sed 's/.*/ and wise/' | tr -d '\n'
  echo
} | agree_to_all
expect_text 'Bram has at least 8 points of wits - Wren has at least 8 points of wits'

# A wager refuses a million words, and can still be won.
{
  echo 'wager 1'
  printf 'I wish I were'
  seq 1000000 | sed 's/.*/ its/' | tr -d '\n'
  echo ' richest'
  echo 'I wish I were mayor and nobody leaves, borrows, gets poorer or is harmed'
  echo 'I wish I were the richest and nothing shrinks and nobody loses their house'
  echo 'I wish I owned a house bigger than the mill'
} | agree_to_all
expect_text "That's 1,000,005 words"
expect_text 'You have won The Upstart, with 5 fingers to spare.'

# Thousands of names that share one description after a "without".
{
  printf 'I wish I were the richest without making Agnes'
  seq 10000 | sed 's/.*/, Crane, Agnes/' | tr -d '\n'
  echo ' and Dora poorer'
} | agree_to_all
expect_text 'Agnes will never get poorer - Crane will never get poorer - Dora will never get poorer ['

# A wish that's built over hundreds of lines, with a slip after each, costs one finger.
{
  echo 'I wish I were mayor'
  seq 200 | awk '{ print "and I had " $0 " coins"; print "and nobody sneezes" }'
  printf 'and \377\376\nyes\n'
} | "$PROGRAM" > out
expect_text 'you: coins 12 -> 200'
expect_text 'mayor: Crane -> you'
expect_text 'You walk away with 7 fingers still curled.'

# Thousands of protections, with a description at the end that the "without" may still reach.
{
  printf 'I wish I were mayor without Bram being harmed'
  seq 20000 | sed "s/.*/ and Agnes's mill untouched and Dora alive/" | tr -d '\n'
  echo ' and Wren killed'
} | agree_to_all
expect_text 'wishing for "wren killed" or against it'
expect_text 'You walk away with 8 fingers still curled.'

# Thousands of descriptions of one building, and thousands of loans that follow one victim.
{
  printf 'I wish the mill were bigger than it is'
  seq 20000 | sed 's/.*/ and larger and mine/' | tr -d '\n'
  printf ' without making Crane poorer'
  seq 20000 | sed 's/.*/ or borrowing or a loan/' | tr -d '\n'
  echo
} | agree_to_all
expect_text 'you own the mill - Crane will never get poorer - nobody will ever owe more ['
expect_text 'You walk away with 7 fingers still curled.'
