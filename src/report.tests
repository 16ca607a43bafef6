import ./roster

fn report_on(text: Str) -> Text { write(roster.parse(text)) }

test "a shift that's sure to open has no shortages" {
  expect report_on("role cook: 1\nvolunteer Ann: 100%, cook").contains("No skill can run short.\n")
}

test "a skill that's never short is left out, and ties stay in the roster's order" {
  expect report_on("role washer: 1\nrole cook: 1\nrole driver: 1\nvolunteer Ann: 100%, cook")
    .contains("""
      Skill in short supply   Chance  Share of closures
      washer                 100.00%            100.00%
      driver                 100.00%            100.00%

      """)
}
