// The lemmas are about conditions. These tests show that a player's words become those conditions.
import ./helpers { game_after, read }

const mill: Places = :one(:named(:mill))

// The conditions that these words add to a wish.
fn added_by(words: Str) -> List<Condition> { read("I wish I were mayor {words}")[1..] }

test added_by {
  "and Wren doesn't get poorer"         => [:never_goes(:just(:wren), :coins, :down)]
  "without getting older"               => [:never_goes(:just(:you), :age, :up)]
  "and nobody else goes into debt"      => [:never_goes(:others, :debt, :up)]
  "and I keep my wits"                  => [:never_goes(:just(:you), :wits, :down)]
  "and nobody likes me less"            => [:never_goes(:everyone, :fondness, :down)]
  "without killing Agnes"               => [:spared(:just(:agnes), :dead)]
  "and Bram stays"                      => [:spared(:just(:bram), :exiled), :spared(:just(:bram), :dead)]
  "without stealing"                    => [:no_theft]
  "and nobody is robbed"                => [:no_theft]
  "and nobody loses their house"        => [:keeps_property(:everyone)]
  "and Wren keeps her house"            => [:keeps_property(:just(:wren))]
  "without shrinking the mill"          => [:measures(mill, :at_least, :before(0))]
  "and the mill doesn't lose any rooms" => [:measures(mill, :at_least, :before(0))]
  "and the mill keeps its rooms"        => [:measures(mill, :at_least, :before(0))]
  "and the mill doesn't grow"           => [:measures(mill, :at_most, :before(0))]
  "but the mill stays the same size"    => [:measures(mill, :exactly, :before(0))]
  "and nothing shrinks"                 => [:measures(:every_building, :at_least, :before(0))]
  "and my house doesn't shrink"         => [:measures(:one(:home(:you)), :at_least, :before(0))]
}

test "a ban on shrinking guards a house that came after it" {
  game = game_after([
    "I wish Wren's house doesn't shrink",
    "I wish Wren owned the inn",
    "I wish the inn had at most 2 rooms",
  ])

  expect game.granted.size == 3
  expect game.village.rooms(:inn) == 2 and game.village.home(:wren) == :manor
}

test "harm is all that's done to a body" {
  expect added_by("and nobody is harmed")
    == [Quality.health, :strength, :wits, :looks].map(
      each => Condition.never_goes(:everyone, each, :down)
    ) + [:never_goes(:everyone, :age, :up), :spared(:everyone, :spaniel), :spared(:everyone, :dead)]
}
