import ./chance { Chance }

test "blank lines and comments say nothing" {
  expect parse(each("", " \t\r", "# role cook: 3", "  # a note")) is none
}

test "a role has a name and a need" {
  expect parse("  Role  first aider : 2\r") == :role(Role { name: "first aider", need: 2 })
  expect parse("role oven #2: 0") == :role(Role { name: "oven #2", need: 0 })
}

test "a person has a chance, and then skills and a ride in any order" {
  expect parse("reserve Zoë Hall: 2/3, cook, Rides with Ann Lee, first aider") == :person(Listing {
    name: "Zoë Hall",
    is_reserve: true,
    attendance: Chance { part: 2, whole: 3 },
    skills: ["cook", "first aider"],
    ride: "Ann Lee",
  })

  expect parse("volunteer Bo: 50%") is some(:person(bo))
    and not bo.is_reserve
    and bo.skills.is_empty()
}

test "a note that isn't a ride is part of the name" {
  name = each("Ann (van)", "Bo (reserve)", "Cy (rides a bike)")
  expect parse("volunteer {name}: 50%") is some(:person(listing)) and listing.name == name
  expect parse("role mate who rides with the driver: 1") is some(:role(_))
}

test "any whitespace reads as one space" {
  gap = each("  ", "\t", "\u{a0}", "\u{202f} ")
  plain = "volunteer Ann Lee : 90 % , first aider , rides with Bo Ray"
  expect parse(plain.replace(" ", gap)) == parse(plain)
}

test "a chance is a percentage or a fraction" {
  expect parse_chance("0%") == Chance { part: 0, whole: 100 }
  expect parse_chance("100 %") == Chance { part: 100, whole: 100 }
  expect parse_chance("87.5%") == Chance { part: 875, whole: 1000 }
  expect parse_chance("0.05%") == Chance { part: 5, whole: 10_000 }
  expect parse_chance("7 / 9") == Chance { part: 7, whole: 9 }
}

test "anything else isn't a chance" {
  text =
    each("", "%", ".%", "1", "0.9", "100.1%", "-5%", "+5%", "1.2.3%", "4/3", "0/0", "1/", "1/2%")
  expect parse_chance(text) fails :bad_chance
}

test "each mistake is named" {
  expect parse([0xff]) fails :not_utf8
  expect parse(each("cook: 3", "roles cook: 3", ":")) fails :unknown_kind
  expect parse(each("role cook", "volunteer Ann 90%")) fails :no_colon
  expect parse(each("role: 3", "volunteer Lee, Ann: 90%", "reserve \u{200b}: 9%")) fails :bad_name
  expect parse(each("role Rides  with Ann: 1", "role rides with: 0")) fails :ride_as_role
  expect parse("reserve Bo{each(" ", ", ", "")}rides with Ann: 90%") fails :ride_in_name
  expect parse(each("role cook:", "role cook: -1", "role cook: 1.5")) fails :bad_need
  expect parse("volunteer Ann: cook, 90%") fails :bad_chance
  expect parse("role cook: 9223372036854775808") fails :long_number
  expect parse("volunteer Ann: 0.00000000000000001%") fails :long_number
  expect parse("volunteer Ann: 90%, cook,") fails :blank_item
  expect parse("volunteer Ann: 90%, rides with Bo, rides with Cy") fails :two_rides
}
