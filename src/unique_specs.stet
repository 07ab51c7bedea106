// What it means for records to be unique while a batch changes them, in the words that claims use.
//
// `stored` is the records' tree, and `revised` is what the batch has done so far.
import ./change { Revision }
import ./definitions { Definition }
import ./entry_specs { is_row_ignored, key_for }
import ./holders
import ./record { Field, Id }
import ./stays { row_of }
import ./tree { Contents, Tree }

pub type Revised = Map<Id, Revision>

// With this, the records are as they're stored.
pub spec fn nothing_revised() -> Revised { Map() }

pub spec fn stored_row(stored: Contents, id: Id) -> [u8]? {
  row_of(try stored.get(big_endian_bytes(id, 8)))
}

pub spec fn row_now(stored: Contents, revised: Revised, id: Id) -> [u8]? {
  if revised.get(id) is some(revision) { revision.after?.row } else { stored_row(stored, id) }
}

// From `was` to `now`, just this record's row changes, if any does.
pub spec fn is_one_change(
  stored: Contents,
  was: Revised,
  now: Revised,
  id: Id,
  before: [u8]?,
  after: [u8]?,
) -> Bool {
  row_now(stored, was, id) == before and row_now(stored, now, id) == after and every other: Id {
    other == id or row_now(stored, now, other) == row_now(stored, was, other)
  }
}

pub spec fn has_key(fields: [Field], row: [u8]?, key: [u8]) -> Bool {
  row is some(values) and key_for(fields, values) == key
}

spec fn has_same_key(fields: [Field], other: [u8]?, row: [u8]) -> Bool {
  has_key(fields, other, key_for(fields, row))
}

// The index ignores the row's values for its fields, or no other record has them.
pub spec fn is_free_for(
  id: Id,
  row: [u8],
  definition: Definition,
  stored: Contents,
  revised: Revised,
) -> Bool {
  is_row_ignored(definition, row) or every other: Id {
    other == id or not has_same_key(definition.fields, row_now(stored, revised, other), row)
  }
}

// No two records have the same values for the fields, unless the index ignores those.
pub spec fn is_unique(definition: Definition, stored: Contents, revised: Revised) -> Bool {
  opaque

  every id: Id {
    if row_now(stored, revised, id) is some(row) {
      is_free_for(id, row, definition, stored, revised)
    }
  }
}

// No revised record shares its key with another, or with a record that's left as it is, unless the
// index ignores that key.
pub spec fn add_no_duplicate(
  revisions: [Revision],
  definition: Definition,
  stored: Contents,
) -> Bool {
  opaque

  fields = definition.fields
  every revision in revisions {
    if revision.after?.row is some(row) and not is_row_ignored(definition, row) {
      (every other in revisions {
        other.id == revision.id or not has_same_key(fields, other.after?.row, row)
      })
        and every id: Id {
          (any other in revisions { other.id == id })
            or not has_same_key(fields, stored_row(stored, id), row)
        }
    }
  }
}

// Each time that this index's tree was asked who has a key, it named the record that does. So no
// two stored records had that key.
pub spec fn answers_truly(entries: Tree, fields: [Field], stored: Contents) -> Bool {
  every holders.first(cursor, _, key) returned holder {
    cursor.tree != entries or every id: Id {
      (holder == id) == has_key(fields, stored_row(stored, id), key)
    }
  }
}
