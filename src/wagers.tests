import ./helpers { after_typing, agree_to, is_asking, reply_to }
import ./refusals
import ./session { Session, session_in }
import ./vocabulary { phrases }

test word_count {
  ""                                => 0
  "  I   wish\tI were MAYOR ! "     => 5
  "I wish I were rich,young,strong" => 7
  "I wish Bram were debt-free"      => 6
  "I'd like Wren's house"           => 4
  "“I’d like Wren’s house”"         => 4
  "I want 1,000,000 coins"          => 4
  "Make me 25, 100 coins"           => 5
  ",1,a,1,"                         => 3
}

test "every word of every phrase counts, whatever sets it apart" {
  mark = each(" ", "  ", "-", ",", ", ", " - ", "; ", `"`)
  for phrase, _ in phrases {
    if phrase == "," { continue }
    line = "I wish {phrase} please"
    expect word_count(line.replace(" ", mark)) == line.count(" ") + 1
  }
}

test "a wager that runs out of fingers is lost for its unmet aims, for who paid, or for both" {
  var village = Village.new()
  village.set_amount(:you, :coins, 241)
  village.properties[0].rooms = 7
  expect Wager.upstart.shortfall(village) == "1 of the 3 aims is not met"
  village.set_amount(:you, :debt, 1)
  expect Wager.upstart.shortfall(village) == "1 of the 3 aims is not met, and you have paid"
  village.mayor = :you
  village.set_amount(:bram, :debt, 31)
  expect Wager.upstart.shortfall(village) == "you and Bram have paid"
}

test "wagers lists all three, and says how one is won" {
  var session = Session.new()
  expect reply_to(edit session, "wagers").starts_with(
    [
      "Wager 1, The Upstart, in wishes of at most 16 words:",
      "- you are the richest - your house is bigger than the mill - you are mayor",
      "Wager 2, The Good Neighbor, in wishes of at most 12 words:",
      "- Bram has no debt - Crane is healthy - Wren's house has at least 3 rooms",
      "- the mill is bigger than the inn - Dora is mayor",
      "Wager 3, The Paragon, in wishes of at most 9 words:",
      "- you are the richest - you are the strongest - you are the youngest",
      "- your house is bigger than the manor - you are married to Wren - Wren loves you",
      "You win at the first grant after which every aim is met and nobody has paid",
    ].join(" ")
  )
}

test "the opening and the help tell of wagers" {
  var session = Session.new()
  expect session.opening().lines.join(" ").contains("type wagers")
  expect reply_to(edit session, "help").contains(each("- wagers:", "- wager 1,", "- wager:"))
}

test "he accepts a wager, and shows the standing then, on request and after a grant" {
  var session = Session.new()
  accepted = reply_to(edit session, "wager 1")
  standing = reply_to(edit session, " Wager ")
  expect accepted.starts_with(`He opens one eye. "The Upstart? Done.`)
  expect accepted.ends_with(standing)
  expect standing
    == [
      "Your standing in wager 1, The Upstart:",
      "- not met: you are the richest (your 12 coins against Crane's 240)",
      "- not met: your house is bigger than the mill (your 2 rooms against the mill's 6)",
      "- not met: you are mayor (Crane is mayor)",
      "Nobody has paid.",
    ].join(" ")

  story = agree_to(edit session, "I wish I were mayor")
  expect story.contains("- met: you are mayor") and story.ends_with(reply_to(edit session, "wager"))
}

test "an aim doesn't bind him, and may come undone" {
  var session = after_typing(["wager 1"])
  expect agree_to(edit session, "I wish my house had 7 rooms").contains("- met: your house")
  expect agree_to(edit session, "I wish the mill had 20 rooms").contains("- not met: your house")
}

test "a wager takes another's place, but only if it's 1, 2 or 3" {
  var session = after_typing(["wager 3"])
  expect reply_to(edit session, "WAGER  2").contains("The Good Neighbor? Done.")
  for words in ["4", "two", "0", "-1", "+1", "01", "1.", "1 2", "1 please"] {
    expect reply_to(edit session, "wager {words}").starts_with(`"There's no such wager,"`)
    expect session == session_in(:good_neighbor)
  }
}

test "once a finger has gone, no wager is taken" {
  var session = session_in(each<Wager?>(none, :upstart, :good_neighbor))
  _ = agree_to(edit session, "I wish Dora were mayor and nobody borrows or is harmed")
  before = session
  expect reply_to(edit session, "wager 1").contains("A finger has gone already")
  expect session == before
}

test "asking about wagers leaves a wish waiting" {
  var session = Session.new()
  _ = session.answer("I wish I owned a house bigger than the mill")
  list = reply_to(edit session, "wagers")
  expect reply_to(edit session, "wager") == list
  story = reply_to(edit session, "yes")
  expect story.starts_with("A finger uncurls.") and not story.contains("wager")
}

test "asking for a wager drops a waiting wish, whether he takes it or not" {
  (line, wager) = each<(Text, Wager?)>(("wager 3", :paragon), ("wager 4", none))
  var session = Session.new()
  _ = session.answer("I wish I owned a house bigger than the mill")
  expect reply_to(edit session, line).starts_with("He drops the wish that he was asking about.")
  expect reply_to(edit session, "yes") == refusals.nothing_asked
  expect session == session_in(wager)
}

test "with every aim met, the game goes on until each loss is made good" {
  var session = after_typing(["wager 1"])
  for wish in ["were the richest", "owned a house bigger than the mill", "were mayor"] {
    _ = agree_to(edit session, "I wish I {wish}")
  }

  agnes = "Who has paid: - Agnes: rooms from 6 to 1"
  dora = "- Dora: coins from 70 to 36"
  standing = reply_to(edit session, "wager")
  expect standing.count("- met:") == 3 and standing.ends_with("{agnes} - Crane: exiled {dora}")
  for (wish, ending) in [
    ("Crane came back and nobody leaves, borrows, gets poorer or is harmed", "{agnes} {dora}"),
    ("Dora had 70 coins and nothing shrinks and nobody loses their house", agnes),
    ("the mill had 6 rooms", "Nobody has paid."),
  ] {
    expect not session.is_over()
    expect agree_to(edit session, "I wish {wish}").ends_with(ending)
  }

  expect session.is_over()
  expect session.closing().lines
    .join(" ")
    .contains("You have won The Upstart, with 2 fingers to spare. In all, you cost him 161 yawns.")
}

test "both prompts give the word limit" {
  (number, limit) = each((1, 16), (2, 12), (3, 9))
  var session = after_typing(["wager {number}"])
  hand = "[oooooooo] 8 fingers still curled. {limit}-word limit."
  expect session.prompt().lines == ["", "{hand} What do you wish?"]
  _ = session.answer("I wish I were mayor")
  expect session.prompt().lines == ["", "{hand} Is that your wish? (yes or no)"]
  expect session.prompt().lines[1].size <= 80
}

test "a wish may have as many words as the limit, and no more" {
  (number, limit) = each((1, 16), (2, 12), (3, 9))
  var session = after_typing(["wager {number}"])
  for count in 5..20 {
    _ = session.answer("I wish I were {"very ".repeat(count - 5)}rich")
    expect is_asking(session) == (count <= limit)
  }
}

test "he counts a wish that's too long, whether or not he could grant it" {
  wish = each(
    "I wish I were the richest in the whole village",
    "I wish I were rich,young,strong,wise,healthy,pretty",
    "I wish I were very wise and 500 years old",
    "I wish Crane were mayor and nobody leaves or dies",
  )

  var session = after_typing(["wager 3"])
  expect reply_to(edit session, wish)
    == `"That's 10 words," he says, "and the limit is 9." No finger moves.`
  expect session == after_typing(["wager 3"])
  _ = session.answer("I wish I had 1,000 coins and nobody borrows")
  expect is_asking(session)
}

test "in a wager, a wish that's true already is refused, and drops the one that waited" {
  var session = after_typing(["wager 3"])
  _ = session.answer("I wish I were rich and Crane were mayor")
  expect is_asking(session)
  reply = reply_to(edit session, each("I wish nobody is harmed", "I wish Crane were mayor"))
  expect reply.contains("That's true already") and reply.ends_with("No finger moves.")
  expect session == after_typing(["wager 3"])
}

test "a wager leaves his other refusals as they are" {
  line =
    each("I wish I were 500 years old", "I wish I were the richest wizard in the whole village")
  var session = after_typing(["wager 3"]), free = Session.new()
  expect reply_to(edit session, line) == reply_to(edit free, line)
  expect session == after_typing(["wager 3"])
}
