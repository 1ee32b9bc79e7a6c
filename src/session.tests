// The answer as one line, whatever its layout.
fn Session.reply(edit self, line: Str) -> Text {
  @answer(line).lines.join(" ").words().list().join(" ")
}

test "every example in the help is granted" {
  var session = Session.new()
  wish = example_wishes[each(0..example_wishes.size)]
  expect session.reply(wish).contains("A finger uncurls.")
}

test "every condition in the help is understood" {
  var session = Session.new()
  condition = example_conditions[each(0..example_conditions.size)]
  expect session.reply("I wish I were strong {condition}").contains("A finger uncurls.")
}

test "only a granted wish costs a finger" {
  var session = Session.new()
  for line in [
    "",
    "help",
    "LOOK",
    "wishes",
    "dance",
    "I wish I could fly",
    "I wish I were richer than me",
  ] {
    _ = session.answer(line)
    expect session.game == Game.new()
  }

  _ = session.answer("I wish I were mayor")
  expect session.prompt().lines == ["", "[|ooooooo] 7 fingers still curled. What do you wish?"]
  expect session.reply("wishes") == "Wish 1, which still holds: - you are mayor"
}

test "the player's control characters aren't printed back" {
  var session = Session.new()
  expect not session.reply("I wish \u{1b}[2J").contains("\u{1b}")
}

test "he points out the loophole, explains himself, and names a wish that's in the way" {
  var session = Session.new()
  expect session.reply("why").contains("hasn't done anything")
  expect session.reply("I wish I owned a house bigger than the mill")
    .ends_with("'and nothing shrinks'.\"")
  expect session.reply("why").contains("- 6 yawns: shrink the mill - 8 yawns:")
  expect session.reply("I wish the mill were the biggest").contains("would break wish 1,")
}
