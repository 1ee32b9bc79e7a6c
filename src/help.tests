import ./helpers { after_typing, agree_to, reply_to }
import ./session { Session }

test "every example in the help is granted" {
  var session = Session.new()
  wish = example_wishes[each(0..example_wishes.size)]
  expect agree_to(edit session, wish).contains("A finger uncurls.")
}

test "every condition in the help is understood" {
  var session = Session.new()
  condition = example_conditions[each(0..example_conditions.size)]
  expect agree_to(edit session, "I wish I were strong {condition}").contains("A finger uncurls.")
}

test "the help tells of adding, and each of its conditions can be added" {
  var session = after_typing(["I wish I were strong"]), at_once = Session.new()
  condition = each(example_conditions)
  expect reply_to(edit session, "help")
    .contains(`add to the wish with a line that begins with "and"`)
  expect reply_to(edit session, condition)
    == reply_to(edit at_once, "I wish I were strong {condition}")
  expect session == at_once
}
