import ./roster

fn report_on(text: Str) -> Text { write(roster.parse(text), none) }

test "a shift that's sure to open has no shortages" {
  expect report_on("role cook: 1\nvolunteer Ann: 100%, cook").contains("No skill can run short.\n")
}

test "a skill that's never short is left out, and ties stay in the roster's order" {
  expect report_on("role washer: 1\nrole cook: 1\nrole driver: 1\nvolunteer Ann: 100%, cook")
    .contains("""
      Skill in short supply   Chance  Share of closures
      washer                 100.00%            100.00%
      driver                 100.00%            100.00%

      """)
}

test "it says why no reserve is suggested" {
  expect report_on("role cook: 2").ends_with("\n\nThe roster lists no reserves.\n")
  expect report_on("role cook: 2\nreserve Ann: 90%, cook")
    .ends_with("\n\nNo single reserve would raise the chance of opening.\n")
}

test "a team of nobody, or of a thousand, is counted in plain figures" {
  expect report_on("role cook: 0")
    .starts_with("Team as read: 0 volunteers and 0 reserves, including 0 passengers\n\n")
  people = List.filled_by(1000, at => "volunteer p{at}: 100%, cook\n").join("")
  expect report_on("role cook: 1\n{people}").starts_with("""
    Team as read: 1000 volunteers and 0 reserves, including 0 passengers

    Skill  Places  Volunteers  Reserves
    cook        1        1000         0

    """)
}

test "a name can't send commands to the terminal" {
  expect not report_on("role \u{1b}c: 1\nreserve \u{1b}[2J: 90%, \u{1b}c").contains("\u{1b}")
}

test "a name with a direction mark is printed as it's read" {
  (typed, read_as) = each(("דנה\u{200f}", "דנה"), ("\u{202a}Dana\u{202c}", "Dana"))
  expect report_on("role cook: 1\nreserve {typed}: 90%, cook")
    .contains("Best reserve to invite: {read_as}\n")
}

fn report_hiding(hidden: Str) -> Text {
  report_on("""
    role {hidden} c{hidden}ook: 1
    reserve {hidden}Ann {hidden} Lee{hidden}: 90%, cook
    volunteer B{hidden}o: 50%, rides with ann lee
    """)
}

test "no control character or direction mark in a name changes what's printed" {
  for code in 0..=0xffff {
    if Char.of(u32(code)) is some(char) and char.is_unsafe_to_print() and not char.is_space() {
      expect report_hiding("{char}") == report_hiding("")
    }
  }
}
