// What an index's entries are, in the words that claims use. None of this is compiled, and the code
// that makes an entry is proved to agree with it.
import ./definitions { Definition }
import ./record { Field }
import ./stays { Day, past_of, row_during, row_of, seen_on }
import ./tree { Contents }

// The record's values for the fields, each followed by a zero.
pub spec fn key_for(fields: [Field], row: [u8]) -> [u8] {
  last = fields.last() else return []
  key_for(fields[..fields.size - 1], row) + last.value_of(row) + [0]
}

pub spec fn is_ignored(definition: Definition, key: [u8]) -> Bool {
  opaque

  definition.skips_empty and has_empty_value(key)
}

pub spec fn is_row_ignored(definition: Definition, row: [u8]) -> Bool {
  is_ignored(definition, key_for(definition.fields, row))
}

// An empty value leaves its zero at the start of the key, or just after another.
spec fn has_empty_value(key: [u8]) -> Bool {
  any at in 0..key.size { key[at] == 0 and (at == 0 or key[at - 1] == 0) }
}

// An index ignores a record's key exactly if it skips empty values, and one of its fields has no
// characters at all.
pub proof fn ignores_just_empty_fields(definition: Definition, row: [u8]) {
  require not row.has(0)
  claim is_row_ignored(definition, row)
    == (definition.skips_empty
      and any field in definition.fields { field.value_of(row).is_empty() })

  key_shows_empty_fields(definition.fields, row)
}

proof fn key_shows_empty_fields(fields: [Field], row: [u8]) {
  require not row.has(0)
  claim has_empty_value(key_for(fields, row))
    == any field in fields { field.value_of(row).is_empty() }
  decreases fields.size

  if fields.last() is some(last) { key_shows_empty_fields(fields[..fields.size - 1], row) }
}

pub spec fn entry_for(fields: [Field], id: Int, row: [u8]) -> [u8] {
  require id >= 0
  claim if id < 1 << 64 { id_of(result) == id }

  key_for(fields, row) + big_endian_bytes(id, 8)
}

// A record has an entry for its row, and if the index takes them, one for each past stay.
pub spec fn is_an_entry(
  definition: Definition,
  id: Int,
  row: [u8],
  past: [[u8]],
  entry: [u8],
) -> Bool {
  require id >= 0

  entry == entry_for(definition.fields, id, row)
    or (definition.takes_past_stays() and any stay in past {
      entry == entry_for(definition.fields, id, row_during(row, stay))
    })
}

// So if an index has all of a record's entries, it has the one for the record as it was on any day
// that it may be searched for.
pub proof fn seen_row_has_an_entry(definition: Definition, id: Int, stored: [u8], day: Day?) {
  require id >= 0, day is none or definition.covers_every_day()
  claim if seen_on(stored, day) is some(seen) {
    is_an_entry(
      definition,
      id,
      row_of(stored),
      past_of(stored),
      entry_for(definition.fields, id, seen),
    )
  }

  if not definition.takes_past_stays() and day is not none {
    prove every stay in past_of(stored) {
      key_for(definition.fields, row_during(row_of(stored), stay))
        == key_for(definition.fields, row_of(stored))
    } by {
      key_ignores_the_stay(definition.fields, row_of(stored), stay)
    }
  }
}

proof fn key_ignores_the_stay(fields: [Field], row: [u8], stay: [u8]) {
  require every field in fields { not field.is_of_stay }
  claim key_for(fields, row_during(row, stay)) == key_for(fields, row)
  decreases fields.size

  if fields.size > 0 { key_ignores_the_stay(fields[..fields.size - 1], row, stay) }
}

// The id at the end of an entry, or in the key that a record is stored under.
pub spec fn id_of(entry: [u8]) -> Int {
  claim result >= 0

  big_endian(entry[max(entry.size - 8, 0)..])
}

// Each record is stored under its id alone.
pub spec fn are_by_id(records: Contents) -> Bool {
  every key, _ in records { key.size == 8 }
}

// These are the entries of just the records whose ids are above `passed`, up to `last`.
pub spec fn are_entries_of(
  entries: [List<u8>],
  definition: Definition,
  records: Contents,
  passed: Int,
  last: Int,
) -> Bool {
  opaque

  every entry: List<u8> {
    entries.has(entry) == any key, value in records {
      passed < id_of(key) <= last
        and is_an_entry(definition, id_of(key), row_of(value), past_of(value), entry)
    }
  }
}

pub proof fn gap_has_no_entries(
  entries: [List<u8>],
  definition: Definition,
  records: Contents,
  passed: Int,
  last: Int,
  further: Int,
) {
  require are_entries_of(entries, definition, records, passed, last), last <= further
  require every key, _ in records { not (last < id_of(key) <= further) }
  claim are_entries_of(entries, definition, records, passed, further)
}

pub proof fn keys_sort_as_ids(a: [u8], b: [u8]) {
  require a.size == 8, b.size == 8

  about id_of(a), id_of(b)
  claim a.less(b) == (id_of(a) < id_of(b)) and (a == b) == (id_of(a) == id_of(b))

  big_endian_order(a, b)
}

// A key begins with the key of its first fields.
pub proof fn key_begins_with(fields: [Field], count: Int, row: [u8]) {
  require 0 <= count <= fields.size
  claim key_for(fields[..count], row).is_prefix_of(key_for(fields, row))
  decreases fields.size

  if count < fields.size { key_begins_with(fields[..fields.size - 1], count, row) }
}

// All of an entry but its id.
pub spec fn key_of_entry(entry: [u8]) -> [u8] {
  opaque

  claim result.is_prefix_of(entry) and not entry.less(result)

  size = max(entry.size - 8, 0)
  proof less_past(entry, entry[..size], size)
  entry[..size]
}

// It has the shape of a key for `count` fields. One such key never begins with another.
pub spec fn is_key(key: [u8], count: Int) -> Bool {
  opaque

  key.count_of(0) == count and key.last() == 0
}

spec fn have_keys(entries: Contents, count: Int) -> Bool {
  every entry, _ in entries { is_key(key_of_entry(entry), count) }
}

// The key is for as many fields as each of the entries is.
pub spec fn is_key_for(entries: Contents, key: [u8]) -> Bool {
  any count: Int { have_keys(entries, count) and is_key(key, count) }
}

// If a row has no zero, its entry has a key of that shape.
pub proof fn entry_has_key(fields: [Field], id: Int, row: [u8]) {
  require fields.size > 0, id >= 0, not row.has(0)
  claim key_of_entry(entry_for(fields, id, row)) == key_for(fields, row)
  claim is_key(key_for(fields, row), fields.size)

  key_has_a_zero_for_each_field(fields, row)
}

proof fn key_has_a_zero_for_each_field(fields: [Field], row: [u8]) {
  require not row.has(0)
  claim key_for(fields, row).count_of(0) == fields.size
  decreases fields.size

  if fields.last() is some(last) {
    key_has_a_zero_for_each_field(fields[..fields.size - 1], row)
    record.value_has_no_zero(last, row)
  }
}

// Whatever follows two different keys, they decide the order. So the entries that share a key are
// neighbors, and they're the first that a cursor finds from that key.
pub proof fn keys_decide_order(key: [u8], other_key: [u8], entry: [u8], other: [u8], count: Int) {
  require is_key(key, count), is_key(other_key, count), key != other_key
  require key.is_prefix_of(entry), other_key.is_prefix_of(other)
  claim entry.less(other) == key.less(other_key) and entry != other

  size = min(key.size, other_key.size)
  key_begins_no_other(key, other_key, count)
  key_begins_no_other(other_key, key, count)
  less_before(key, other_key, size)
  less_before(entry, other, size)
}

pub proof fn holders_come_first(entries: Contents, key: [u8], entry: [u8]) {
  require is_key_for(entries, key)
  require entries.has(entry), not entry.less(key), key_of_entry(entry) != key
  claim every other, _ in entries { key_of_entry(other) != key or other.less(entry) } by {
    keys_decide_order(key, key_of_entry(entry), other, entry, key.count_of(0))
  }
}

proof fn key_begins_no_other(key: [u8], other: [u8], count: Int) {
  require is_key(key, count), is_key(other, count), key != other
  claim not key.is_prefix_of(other)
}
