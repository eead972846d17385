// The argument of --remove, which names layers by their lines.

pub type LineList = Text
  where is_line_list(it), "has to be positive whole numbers with single commas between, such as 3,5"

fn is_line_list(text: Str) -> Bool {
  text.split(',').all(
    number => number.bytes.all(byte => byte.is_digit()) and number.bytes.any(byte => byte != '0')
  )
}

// A number that doesn't fit in an Int is still a sound argument, though no log has such a line.
// It's kept as its digits, once, and in rising order.
pub data Request { lines: Set<Int>, too_large: List<Text> }

pub fn Request.new(list: LineList) -> Request {
  var lines = Set<Int>(), too_large = List<Text>()
  for digits in list.split(',') {
    match digits.parse_digits(10) {
      some(line) => lines.add(line)
      none => too_large.push(digits[digits.skip(0, "0")..])
    }
  }

  too_large.sort_by(digits => (digits.size, digits[..]))
  too_large.dedup()
  Request { lines, too_large }
}
