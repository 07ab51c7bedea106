const row = "Ada\tN1\t1990-12-31\t1 Elm St\t2020-02-29"

test "a record that has never moved is stored as its row, as it always was" {
  expect Record { row: row.bytes }.encode() == row.bytes
  expect decode(row) == Record { row: row.bytes }
}

test "past stays are read back as they were stored" (addresses: List<Text>) {
  past = addresses.map(text => stay_at(text.replace("\n", " "), "2000-01-01"))
  person = Record { row: row.bytes, past }
  expect decode(person.encode()) == person
}

test "a row can be seen during another stay, even if its values are empty" {
  expect during(row, stay_at("", "2000-01-01")) == "Ada\tN1\t1990-12-31\t\t2000-01-01".bytes
  expect present_stay("\t\t1990-12-31\t\t2020-02-29") == "\t2020-02-29".bytes
}
