// The argument of --remove, which names layers by their lines.

pub type LineList = Text
  where is_line_list(it), "has to be positive whole numbers with single commas between, such as 3,5"

fn is_line_list(text: Str) -> Bool {
  text.split(',').all(
    number => number.bytes.all(byte => byte.is_digit()) and number.bytes.any(byte => byte != '0')
  )
}

// A number that doesn't fit in an Int is still a sound argument, though no log has such a line.
// It's kept as its digits, once, and in rising order.
pub data Request { lines: Set<Int>, too_large: List<Text> }

pub fn Request.new(list: LineList) -> Request {
  var lines = Set<Int>(), too_large = List<Text>()
  for digits in list.split(',') {
    match digits.parse_digits(10) {
      some(line) => lines.add(line)
      none => too_large.push(digits[digits.skip(0, "0")..])
    }
  }

  too_large.sort_by(digits => (digits.size, digits[..]))
  too_large.dedup()
  Request { lines, too_large }
}

test "order, repeats and leading zeros don't matter" {
  expect Request(each("3,5", "5,3,5", "003,5,3", "0000000000000000000000003,5"))
    == Request { lines: Set.of([3, 5]), too_large: [] }
}

test "only positive whole numbers with single commas between are a list" {
  expect not is_line_list(each("", ",", "3,", ",3", "3,,5", "3, 5", "3 5", " 3", "3\n"))
  expect not is_line_list(each("0", "3,00", "-3", "+3", "3.0", "3-5", "1_0", "1e3", "x", "٣"))
}

test "a number may be of any size" {
  (largest, next, long) = ("9223372036854775807", "9223372036854775808", "10000000000000000000")
  expect Request("{long},{next},{largest},00{next}")
    == Request { lines: Set.of([Int.max_value()]), too_large: [next, long] }
}
