import ./record { Refused }

const ada = "Ada\tN1\t1990-12-31\t1 Elm St\t2020-02-29"

// Returns the record as the line leaves it.
fn after(line: Str, take before: Record?) -> Record? {
  change = parse_line(line)
  row = change.row_after(before)
  change.record_after(before, row)
}

test "each kind of line changes a row" {
  person = after("put\t7\t{ada}", none)
  expect person == Record { row: ada.bytes }
  expect after("set\t7\taddress=a=b\tname=Bo", person)
    == Record { row: "Bo\tN1\t1990-12-31\ta=b\t2020-02-29".bytes }
  expect after("delete\t7", person) is none
}

test "set and move need a record, and delete doesn't" {
  expect after(each("set\t7\tname=Bo", "move\t7\tOak\t2020-01-01"), none) fails Refused { .. }
  expect after("delete\t7", none) is none
}

// Ada, who lived at Ash from 2000 and at Bay from 2010, before 1 Elm St.
fn moved_twice() -> Record {
  Record {
    row: ada.bytes,
    past: [stays.stay_at("Ash", "2000-01-01"), stays.stay_at("Bay", "2010-01-01")],
  }
}

// Returns each address that the line leaves her with, and the year that she moved there.
fn homes_after(line: Str) -> Text {
  person = after(line, moved_twice()) else panic("the record is still there")
  person.history()
    .utf8_lossy()
    .lines()
    .map(stay => "{stay[..4]} {stay.cut('\t').1 else ""}")
    .join(", ")
}

test homes_after {
  "unmove\t7\t2000-01-01"                            => "2010 Bay, 2020 1 Elm St"
  "unmove\t7\t2010-01-01"                            => "2000 Ash, 2020 1 Elm St"
  "unmove\t7\t2020-02-29"                            => "2000 Ash, 2010 Bay"
  "move\t7\tOak\t1999-12-31"                         => "1999 Oak, 2000 Ash, 2010 Bay, 2020 1 Elm St"
  "move\t7\tOak\t2000-01-01"                         => "2000 Oak, 2010 Bay, 2020 1 Elm St"
  "move\t7\tAsh\t2005-01-01"                         => "2000 Ash, 2005 Ash, 2010 Bay, 2020 1 Elm St"
  "move\t7\tOak\t2020-02-28"                         => "2000 Ash, 2010 Bay, 2020 Oak, 2020 1 Elm St"
  "move\t7\tOak\t2020-02-29"                         => "2000 Ash, 2010 Bay, 2020 Oak"
  "move\t7\t\t9999-12-31"                            => "2000 Ash, 2010 Bay, 2020 1 Elm St, 9999 "
  "set\t7\taddress=Oak\tmoved_in=2010-01-02"         => "2000 Ash, 2010 Bay, 2010 Oak"
  "set\t7\tmoved_in=1999-01-01\tmoved_in=2021-01-01" => "2000 Ash, 2010 Bay, 2021 1 Elm St"
  "put\t7\tBo\tN2\t1990-12-31\tOak\t2030-01-01"      => "2000 Ash, 2010 Bay, 2030 Oak"
}

test "a correction can't take the present stay back to a past one" {
  day = each("2010-01-01", "2009-12-31", "1999-12-31")
  line = each("set\t7\tmoved_in={day}", "put\t7\tBo\tN2\t1990-12-31\tOak\t{day}")
  expect after(line, moved_twice()) fails Refused {
    reason: "moved_in has to be later than 2010-01-01, when a past stay began",
  }
}

test "a move needs an address and a date" {
  values = each("", "\tOak", "\tOak\t2021-02-29", "\tO\u{1}k\t2020-01-01", "\tOak\t2020-01-01\tx")
  expect parse_line("move\t7{values}") fails Refused { .. }
}

test "unmove needs a stay that begins that day, and another one" {
  values = each("", "\t1999-12-31", "\t2010-01-02", "\t2020-03-01", "\t2010", "\t2010-01-01\tx")
  expect after("unmove\t7{values}", moved_twice()) fails Refused { .. }
  expect after("unmove\t7\t2020-02-29", each(Record { row: ada.bytes }, none)) fails Refused { .. }
}

test "a malformed line is refused" {
  line = each("", "put\t7", "add\t7", "set\t7", "set\t7\tname", "set\t7\tage=3", "delete\t7\tx")
  expect parse_line(line) fails Refused { .. }
}

expect parse_line(concat(["set\t7\tname=", [u8(255)]])) fails Refused { .. }
