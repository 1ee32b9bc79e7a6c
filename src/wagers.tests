import ./vocabulary { phrases }

test word_count {
  ""                                => 0
  "  I   wish\tI were MAYOR ! "     => 5
  "I wish I were rich,young,strong" => 7
  "I wish Bram were debt-free"      => 6
  "I'd like Wren's house"           => 4
  "“I’d like Wren’s house”"         => 4
  "I want 1,000,000 coins"          => 4
  "Make me 25, 100 coins"           => 5
  ",1,a,1,"                         => 3
}

test "every word of every phrase counts, whatever sets it apart" {
  mark = each(" ", "  ", "-", ",", ", ", " - ", "; ", `"`)
  for phrase, _ in phrases {
    if phrase == "," { continue }
    line = "I wish {phrase} please"
    expect word_count(line.replace(" ", mark)) == line.count(" ") + 1
  }
}
