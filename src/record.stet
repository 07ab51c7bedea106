// A person's record: an id, and a row that holds one value for each field.
import time
import ./entry_specs { id_of }

pub type Id = Int where it >= 1

// The values in the order of `Field`, with tabs between them. This is how a record is printed, and
// it's stored that way too, ahead of any past stays. So a scan never has to decode one.
pub type Row = List<u8>

pub table Field | is_date: Bool | is_of_stay: Bool {
  name          | false         | false
  national_id   | false         | false
  born          | true          | false
  address       | false         | true
  moved_in      | true          | true
}

// A request that the registry turns down, with the reason in the user's words.
pub data Refused { reason: Text }

pub fn refused(take reason: Text) -> Refused { Refused { reason } }

pub fn parse_id(text: Str) -> Id {
  number = text.parse_digits(10) else fail refused("\"{text}\" isn't an id")
  Id.of(number) else fail refused("\"{text}\" isn't an id")
}

pub fn parse_field(name: Str) -> Field {
  Field.from_name(name) else {
    names = Field.all.map(field => "{field.name}").join(", ")
    fail refused("there's no field \"{name}\": the fields are {names}")
  }
}

// Rows and index keys use control characters as separators, so no value may have one. A date has
// one spelling, which sorts in the order of time.
pub fn Field.check(self, value: Str) {
  claim if succeeds {
    every byte in value.bytes { byte >= ' ' }
  }

  if value.bytes.any(byte => byte < ' ') { fail refused("{@name} can't hold a control character") }
  if @is_date and time.Date.parse(value) is none {
    fail refused("{@name} has to be a date such as 1990-12-31, and not \"{value}\"")
  }
}

pub fn parse_row(values: [Str]) -> Row {
  // A zero would let one index key pass for the start of another.
  claim if succeeds { not result.has(0) }

  if values.size != Field.all.size {
    fail refused("a record has {Field.all.size} values, and not {values.size}")
  }

  var row = Row()
  for at, field in Field.all {
    field.check(values[at])
    if at > 0 { row.push('\t') }
    row.extend(values[at])
  }

  row
}

pub spec fn Field.value_of(self, row: [u8]) -> [u8] {
  opaque

  row.parts('\t').get(Int(self)) else []
}

pub proof fn value_has_no_zero(field: Field, row: [u8]) {
  require not row.has(0)
  claim not field.value_of(row).has(0)
}

// `row` has to come from `parse_row`, directly or by way of the store.
pub fn Field.value_in(self, row: [u8]) -> [u8] {
  from row
  claim result == @value_of(row)

  row.split('\t').get(Int(self)) else panic("a row has a value for each field")
}

pub fn Field.replace_in(self, row: [u8], value: Str) -> Row {
  claim if not row.has(0) and not value.bytes.has(0) { not result.has(0) }

  proof if not row.has(0) {
    prove every field: Field { not field.value_of(row).has(0) }
  }

  Field.all
    .map(field => copy if field == self { value.bytes } else { field.value_in(row) })
    .join("\t")
}

// The record as commands print it.
pub fn line(id: Id, row: [u8]) -> List<u8> { concat(["{id}\t", row, "\n"]) }

// The key that a record is stored under. Keys sort as their ids do.
pub fn key_of(id: Id) -> List<u8> {
  claim result == big_endian_bytes(id, 8) and id_of(result) == id

  copy u64(id).be_bytes()[..]
}

// Returns the id at the end of a record's key or an index's entry.
pub fn id_in(key: [u8]) -> Id {
  require key.size >= 8
  claim result == id_of(key)

  Id(key.load_be64(key.size - 8))
}
