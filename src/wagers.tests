import ./vocabulary { phrases }

test word_count {
  ""                                => 0
  "  I   wish\tI were MAYOR ! "     => 5
  "I wish I were rich,young,strong" => 7
  "I wish Bram were debt-free"      => 6
  "I'd like Wren's house"           => 4
  "“I’d like Wren’s house”"         => 4
  "I want 1,000,000 coins"          => 4
  "Make me 25, 100 coins"           => 5
  ",1,a,1,"                         => 3
}

test "every word of every phrase counts, whatever sets it apart" {
  mark = each(" ", "  ", "-", ",", ", ", " - ", "; ", `"`)
  for phrase, _ in phrases {
    if phrase == "," { continue }
    line = "I wish {phrase} please"
    expect word_count(line.replace(" ", mark)) == line.count(" ") + 1
  }
}

test "a wager that runs out of fingers is lost for its unmet aims, for who paid, or for both" {
  var village = Village.new()
  village.set_amount(:you, :coins, 241)
  village.properties[0].rooms = 7
  expect Wager.upstart.shortfall(village) == "1 of the 3 aims is not met"
  village.set_amount(:you, :debt, 1)
  expect Wager.upstart.shortfall(village) == "1 of the 3 aims is not met, and you have paid"
  village.mayor = :you
  village.set_amount(:bram, :debt, 31)
  expect Wager.upstart.shortfall(village) == "you and Bram have paid"
}
