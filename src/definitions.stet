// What an index is declared to be, and the keys and entries that this gives a record.
import ./entry_specs { entry_for, id_of, is_an_entry, is_ignored, key_for, key_of_entry }
import ./record { Field, Id }
import ./stays { Record, Stay, past_of, row_of }

pub type Fields = List<Field> where it.size > 0

pub data Definition {
  name: Text,
  fields: Fields,
  is_unique: Bool = false,
  skips_empty: Bool = false,  // a record with an empty field is no duplicate of any other
}

fn Definition.has_stay_field(self) -> Bool { @fields.any(field => field.is_of_stay) }

// Whether a past stay has an entry of its own. In a unique index, that would pass for a duplicate.
pub fn Definition.takes_past_stays(self) -> Bool { @has_stay_field() and not @is_unique }

// Whether the index has the entry of each record as it was on any day.
pub fn Definition.covers_every_day(self) -> Bool {
  claim result == not (@is_unique and (@fields.has(:address) or @fields.has(:moved_in)))

  @takes_past_stays() or not @has_stay_field()
}

// The record's values for the index, each followed by a zero. No value has one, so keys sort by
// their first field, then by their second, and so on.
pub fn Definition.key(self, row: [u8]) -> List<u8> {
  claim result == key_for(@fields, row)

  var key = List<u8>()
  for field in @fields {
    key.extend(field.value_in(row))
    key.push(0)
  }

  key
}

// Returns the key as the conditions that would find it.
pub fn Definition.describe_key(self, key: [u8]) -> Text {
  values = key.split(0).list()
  List.filled_by(@fields.size, at => "{@fields[at].name}={values[at].utf8_lossy()}").join(", ")
}

// Whether any number of records may share the key, even though the index is unique. They still have
// their entries, so that a search finds them.
pub fn Definition.ignores(self, key: [u8]) -> Bool {
  claim result == is_ignored(self, key)

  if not @skips_empty { return false }
  for at, byte in key {
    if byte == 0 and (at == 0 or key[at - 1] == 0) { return true }
  }

  false
}

// An entry is a key followed by an id, so two records never have the same one.
fn Definition.entry(self, id: Id, row: [u8]) -> List<u8> {
  claim result == entry_for(@fields, id, row) and id_of(result) == id

  var entry = @key(row)
  entry.put_be64(u64(id))
  entry
}

pub fn key_in(entry: [u8]) -> [u8] {
  claim result == key_of_entry(entry)

  entry[..entry.size - 8]
}

// Returns all of a record's entries, in order. Stays that have the same key share one.
fn Definition.entries(self, id: Id, row: [u8], past: [Stay]) -> List<List<u8>> {
  claim every entry: List<u8> { result.has(entry) == is_an_entry(self, id, row, past, entry) }
  claim every entry in result { id_of(entry) == id }
  claim result.is_sorted()

  var entries: List<List<u8>> = [@entry(id, row)]
  if past.is_empty() or not @takes_past_stays() { return entries }
  for stay in past { entries.push(@entry(id, stays.during(row, stay))) }
  entries.sort()
  entries.dedup()
  entries
}

// Whether this is an entry that the record has, if there is such a record.
pub spec fn Definition.is_entry_of(self, id: Id, person: Record?, entry: [u8]) -> Bool {
  person is some(known) and is_an_entry(self, id, known.row, known.past, entry)
}

pub fn Definition.entries_of(self, id: Id, person: Record?) -> List<List<u8>> {
  claim every entry: List<u8> { result.has(entry) == @is_entry_of(id, person, entry) }
  claim result.is_sorted() and every entry in result { id_of(entry) == id }

  if person is some(known) { @entries(id, known.row, known.past) } else { [] }
}

// Adds the entries of a record as it's stored. Most have just one, which needs no list of its own.
pub fn Definition.add_entries(self, edit entries: List<List<u8>>, id: Id, stored: [u8]) {
  claim every entry: List<u8> {
    entries.has(entry)
      == ((old entries).has(entry) or is_an_entry(self, id, row_of(stored), past_of(stored), entry))
  }

  // They go on the end, and there's just one unless past stays have their own.
  claim (old entries).is_prefix_of(entries)
    and every entry in entries[(old entries).size..] { id_of(entry) == id }
  claim @takes_past_stays() or entries.size == old entries.size + 1

  row = stays.row_in(stored)
  if stays.has_past(stored) and @takes_past_stays() {
    entries += @entries(id, row, stays.past_in(stored))
  } else {
    entries.push(@entry(id, row))
  }
}
