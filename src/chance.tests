fn shown(part: Int, whole: Int) -> (Text, Text) {
  (top, bottom) = (Integer.from_int(part), Integer.from_int(whole))
  (percentage(top, bottom), fraction(top, bottom))
}

test "a chance is rounded, and also given in its lowest terms" {
  expect shown(0, 8) == ("0.00%", "0")
  expect shown(6, 9) == ("66.67%", "2/3")
  expect shown(105, 10_000) == ("1.05%", "21/2000")
  expect shown(8, 8) == ("100.00%", "1")
}

test "only a sure thing is shown as 0% or 100%" {
  expect shown(1, 20_000) == ("<0.01%", "1/20000")
  expect shown(19_999, 20_000) == (">99.99%", "19999/20000")
}

test "opposite chances add up to 100% even when both are rounded" {
  for part in 2..=19_998 {
    both =
      [part, 20_000 - part].map(each => shown(each, 20_000).0.replace(".", "").replace("%", ""))
    expect both.sum(digits => digits.to_int() else panic("it isn't a number")) == 10_000
  }
}

test "a target is written like a chance in the roster" {
  expect Chance.read("0%") == Chance { part: 0, whole: 100 }
  expect Chance.read("87.5%") == Chance { part: 875, whole: 1000 }
  expect Chance.read(each("2/3", " 2 /\u{a0}3 ")) == Chance { part: 2, whole: 3 }
  expect Chance.read(each("", "90", "0.9", "100.01%", "-1%", "4/3", "0/0", "90%, cook")) is none
}

test "equal is enough, and the smallest shortfall isn't" {
  (two, three) = (Integer.from_int(2), Integer.from_int(3))
  expect Chance { part: 4, whole: 6 }.is_reached(two, three)
  expect not Chance { part: 666_666_666_666_666_667, whole: 10.pow(18) }.is_reached(two, three)
}
