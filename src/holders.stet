// Finds the holders of a key, which are the records that have an entry with it in an index's tree.
import ./definitions { key_in }
import ./entry_specs { id_of, is_key_for, key_of_entry }
import ./pages { Pages }
import ./record { Id }
import ./tree { Contents, Cursor }

// Two different entries have the key.
pub spec fn is_shared(entries: Contents, key: [u8]) -> Bool {
  opaque

  any one, _ in entries {
    any other, _ in entries {
      one != other and key_of_entry(one) == key and key_of_entry(other) == key
    }
  }
}

spec fn is_at_or_past(cursor: Cursor, key: [u8]) -> Bool {
  if cursor.entry() is some((entry, _)) { not entry.less(key) } else { true }
}

// Once a cursor that has sought a key is at no entry with it, there are no more.
fn is_at_holder(entries: Cursor, key: [u8]) -> Bool {
  claim result == (entries.entry() is some((entry, _)) and key_of_entry(entry) == key)
  claim every stored: Contents {
    if not result
        and entries.is_right(stored)
        and is_key_for(stored, key)
        and is_at_or_past(entries, key) {
      every other, _ in stored {
        key_of_entry(other) != key or not entries.goal.is_reached_by(other)
      }
    }
  } by {
    if entries.entry() is some((entry, _)) { entry_specs.holders_come_first(stored, key, entry) }
  }

  entries.has_entry() and key_in(entries.key()) == key
}

pub fn first(edit entries: Cursor, pages: Pages, key: [u8]) -> Id? {
  claim entries.tree == old entries.tree

  // It finds an entry with the key if there is one.
  claim every stored: Contents {
    if succeeds and entries.tree.holds(stored) and is_key_for(stored, key) {
      if result is some(id) {
        any entry, _ in stored { key_of_entry(entry) == key and id_of(entry) == id }
      } else {
        every entry, _ in stored { key_of_entry(entry) != key }
      }
    }
  }

  entries.seek(pages, key)
  if is_at_holder(entries, key) { record.id_in(entries.key()) } else { none }
}

pub fn are_several(edit entries: Cursor, pages: Pages, key: [u8]) -> Bool {
  claim entries.tree == old entries.tree
  claim every stored: Contents {
    if succeeds and entries.tree.holds(stored) and is_key_for(stored, key) {
      result == is_shared(stored, key)
    }
  }

  entries.seek(pages, key)
  if not is_at_holder(entries, key) { return false }
  entries.advance(pages)
  is_at_holder(entries, key)
}

pub fn list(edit entries: Cursor, pages: Pages, key: [u8]) -> List<Id> {
  // A conflict's report names each record that has an entry under the key, and no other.
  claim every stored: Contents {
    if succeeds and entries.tree.holds(stored) and is_key_for(stored, key) {
      (every entry, _ in stored {
        key_of_entry(entry) != key or any id in result { id == id_of(entry) }
      })
        and every id in result {
          any entry, _ in stored { key_of_entry(entry) == key and id == id_of(entry) }
        }
    }
  }

  var ids = List<Id>()
  entries.seek(pages, key)
  while is_at_holder(entries, key) {
    invariant every stored: Contents {
      if entries.tree.holds(stored) {
        entries.is_right(stored)
          and is_at_or_past(entries, key)
          and (every entry, _ in stored {
            key_of_entry(entry) != key
              or entries.goal.is_reached_by(entry)
              or any id in ids { id == id_of(entry) }
          })
          and every id in ids {
            any entry, _ in stored { key_of_entry(entry) == key and id == id_of(entry) }
          }
      }
    }

    ids.push(record.id_in(entries.key()))
    entries.advance(pages)
  }

  ids
}
