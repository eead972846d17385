test "order, repeats and leading zeros don't matter" {
  expect Request(each("3,5", "5,3,5", "003,5,3", "0000000000000000000000003,5"))
    == Request { lines: Set.of([3, 5]), too_large: [] }
}

test "only positive whole numbers with single commas between are a list" {
  expect not is_line_list(each("", ",", "3,", ",3", "3,,5", "3, 5", "3 5", " 3", "3\n"))
  expect not is_line_list(each("0", "3,00", "-3", "+3", "3.0", "3-5", "1_0", "1e3", "x", "٣"))
}

test "a number may be of any size" {
  (largest, next, long) = ("9223372036854775807", "9223372036854775808", "10000000000000000000")
  expect Request("{long},{next},{largest},00{next}")
    == Request { lines: Set.of([Int.max_value()]), too_large: [next, long] }
}
