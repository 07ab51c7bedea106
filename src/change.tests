import ./record { Refused }

const ada = "Ada\tN1\t1990-12-31\t1 Elm St\t2020-02-29"

test "each kind of line changes a row" {
  row = parse_line("put\t7\t{ada}").row_after(none)
  expect row == copy ada.bytes
  expect parse_line("set\t7\taddress=a=b\tname=Bo").row_after(row)
    == copy "Bo\tN1\t1990-12-31\ta=b\t2020-02-29".bytes
  expect parse_line("delete\t7").row_after(row) is none
}

test "set needs a record, and delete doesn't" {
  expect parse_line("set\t7\tname=Bo").row_after(none) fails Refused { .. }
  expect parse_line("delete\t7").row_after(none) is none
}

test "a malformed line is refused" {
  line = each("", "put\t7", "add\t7", "set\t7", "set\t7\tname", "set\t7\tage=3", "delete\t7\tx")
  expect parse_line(line) fails Refused { .. }
}

expect parse_line(concat(["set\t7\tname=", [u8(255)]])) fails Refused { .. }
