// What an index's entries are, in the words that claims use. None of this is compiled, and the code
// that makes an entry is proved to agree with it.
import ./record { Field }

// The record's values for the fields, each followed by a zero.
pub spec fn key_for(fields: [Field], row: [u8]) -> [u8] {
  last = fields.last() else return []
  key_for(fields[..fields.size - 1], row) + last.value_of(row) + [0]
}

pub spec fn entry_for(fields: [Field], id: Int, row: [u8]) -> [u8] {
  require id >= 0

  key_for(fields, row) + big_endian_bytes(id, 8)
}

pub spec fn id_of(entry: [u8]) -> Int { big_endian(entry[max(entry.size - 8, 0)..]) }

// A key begins with the key of its first fields.
pub proof fn key_begins_with(fields: [Field], count: Int, row: [u8]) {
  require 0 <= count <= fields.size
  claim key_for(fields[..count], row).is_prefix_of(key_for(fields, row))
  decreases fields.size

  if count < fields.size {
    key_begins_with(fields[..fields.size - 1], count, row)
    prove fields[..fields.size - 1][..count] == fields[..count]
  }
}
