const ada: [Str] = ["Ada Berg", "N1", "1990-12-31", "1 Elm St", "2020-02-29"]

test "a row gives back its values" {
  row = parse_row(ada)
  for at, field in Field.all { expect field.value_in(row) == ada[at].bytes }
}

test "replacing a value leaves the others alone" {
  moved = Field.address.replace_in(parse_row(ada), "")
  expect moved == "Ada Berg\tN1\t1990-12-31\t\t2020-02-29".bytes
}

test "a separator in a value, or a day that doesn't exist, is refused" {
  expect Field.name.check(each("a\tb", "a\nb", "a\u{0}")) fails Refused { .. }
  expect Field.born.check(each("", "2021-02-29", "2021-2-01", "+021-02-01")) fails Refused { .. }
  expect parse_row(ada[1..]) fails Refused { .. }
}

test "an id is a whole number from 1 up" {
  expect parse_id("9223372036854775807") == Int.max_value()
  expect parse_id(each("0", "-1", "", "1x", "9223372036854775808")) fails Refused { .. }
}
