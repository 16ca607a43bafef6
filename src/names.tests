test "spacing and invisible characters don't make a different name" {
  space = each(" ", "  ", "\t", "\u{a0}", " \u{202f}", "\u{3000}", " \u{200b} ")
  hidden = each("", "\u{200b}", "\u{ad}", "\u{feff}", "\u{200e}", "\u{fe0f}", "\u{0}", "\u{7f}")
  expect key("{hidden}{space}A{hidden}nn{space}Lee{space}{hidden}") == "ann lee"
}

test "nor does the style of a character" {
  expect key(each("O’Neil", "O‘Neil", "OʼNeil", "O`Neil", "O´Neil")) == key("o'neil")
  expect key(each("Mary\u{2011}Jo", "Mary–Jo", "Mary—Jo", "Mary\u{2212}Jo")) == key("mary-jo")
  expect key("Al “Red” Fox") == key(`al "red" fox`)
  expect key(each("Ｓｏﬁｅ", "SOFIE")) == key("Sofie")
  expect key(each("ZOE\u{308}", "Zoe\u{200b}\u{308}")) == key("Zoë")
}

test "names that look different stay different" {
  different = ["Jo Ann", "Joann", "Jo-Ann", "Jo'Ann", "Jö Ann", "Jo Ann 2", "Ann Jo", "李", "林"]
  expect Set.of(different.map(name => key(name))).size == different.size
}
