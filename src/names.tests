test "spacing and invisible characters don't make a different name" {
  space = each(" ", "  ", "\t", "\u{a0}", " \u{202f}", "\u{3000}", " \u{200b} ")
  hidden = each("", "\u{200b}", "\u{ad}", "\u{feff}", "\u{200e}", "\u{fe0f}", "\u{0}", "\u{7f}")
  expect key("{hidden}{space}A{hidden}nn{space}Lee{space}{hidden}") == "ann lee"
}

test "nor do the blanks that pasting leaves behind" {
  expect key("Ann{each("\u{2800}", "\u{fff9}", "\u{fffa}", "\u{fffb}", "\u{fffc}")} Lee")
    == "ann lee"
}

test "nor does the style of a character" {
  expect key(each("O’Neil", "O‘Neil", "OʼNeil", "O`Neil", "O´Neil")) == key("o'neil")
  expect key(each("Mary\u{2011}Jo", "Mary–Jo", "Mary—Jo", "Mary\u{2212}Jo")) == key("mary-jo")
  expect key("Al “Red” Fox") == key(`al "red" fox`)
  expect key(each("Ｓｏﬁｅ", "SOFIE")) == key("Sofie")
  expect key(each("ZOE\u{308}", "Zoe\u{200b}\u{308}")) == key("Zoë")
}

test "names that look different stay different" {
  different = ["Jo Ann", "Joann", "Jo-Ann", "Jo'Ann", "Jö Ann", "Jo Ann 2", "Ann Jo", "李", "林"]
  expect Set.of(different.map(name => key(name))).size == different.size
}

// The characters that have any of these properties, by Unicode's own tables.
fn chars_with(properties: [Str]) -> List<Char> {
  var chars = List<Char>()
  for property in properties {
    ranges = unicode.property_ranges(property) else panic("there's no such property")
    for range in ranges.chunks(2) {
      for code in range[0]..=range[1] {
        chars.push(Char.of(u32(code)) else panic("it isn't a character"))
      }
    }
  }

  chars
}

fn are_same_in_a_name(a: Str, b: Str) -> Bool { key("Jo{a}Ann") == key("Jo{b}Ann") }

test "every letter is the same in either case" {
  missed = chars_with(["Cased"]).filter(char => {
    cases = [unicode.upper("{char}"), unicode.lower("{char}"), "{unicode.lower_char(char)}"]
    not cases.all(other => are_same_in_a_name("{char}", other))
  })

  expect missed == []
}

test "every styled character is the same as its plain form" {
  styled = chars_with(["L", "M", "N", "P", "S", "Z"])
    .filter(char => { unicode.nfkc("{char}") != "{char}" })

  expect styled.filter(char => not are_same_in_a_name("{char}", unicode.nfkc("{char}"))) == []
}

test "every dash and quotation mark is the same as a keyboard's" {
  (property, typed) = each(("Dash", "-"), ("Quotation_Mark", `'"`))
  missed = chars_with([property]).filter(char => {
    not typed.char_list().any(plain => are_same_in_a_name("{char}", "{plain}"))
  })

  expect missed == []
}
