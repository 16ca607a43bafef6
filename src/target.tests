test "a target is written like a chance in the roster" {
  expect Target.read("0%") == Target { part: 0, whole: 100 }
  expect Target.read("87.5%") == Target { part: 875, whole: 1000 }
  expect Target.read(each("2/3", " 2 /\u{a0}3 ")) == Target { part: 2, whole: 3 }
  expect Target.read(each("", "90", "0.9", "100.01%", "-1%", "4/3", "0/0", "90%, cook")) is none
}

test "equal is enough, and the smallest shortfall isn't" {
  (two, three) = (Integer.from_int(2), Integer.from_int(3))
  expect Target { part: 4, whole: 6 }.is_reached(two, three)
  expect not Target { part: 666_666_666_666_666_667, whole: 10.pow(18) }.is_reached(two, three)
}
