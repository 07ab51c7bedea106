// Who has each key of a unique index that's ready, as a batch of changes is judged.
//
// In the claims, `stored` is the records' tree, and `revised` is what the batch has done so far.
import ./change { Revision }
import ./damage { Spoiled }
import ./definitions { Definition }
import ./entry_specs { is_ignored, key_for }
import ./holders
import ./pages { Pages }
import ./record { Field, Id, Refused, refused }
import ./stays { row_of }
import ./tree { Contents, Cursor, Tree }

pub type Revised = Map<Id, Revision>

// `changed` has the batch's own changes, with none for a key that has been given up. A key that the
// index ignores can have many holders, and is never looked up.
pub type UniqueKeys {
  pub readonly definition: Definition,
  pub readonly entries: Cursor,
  changed: Map<List<u8>, Id?> = Map(),
}

pub spec fn stored_row(stored: Contents, id: Id) -> [u8]? {
  row_of(try stored.get(big_endian_bytes(id, 8)))
}

pub spec fn row_now(stored: Contents, revised: Revised, id: Id) -> [u8]? {
  if revised.get(id) is some(revision) { revision.after?.row } else { stored_row(stored, id) }
}

pub spec fn has_key(fields: [Field], row: [u8]?, key: [u8]) -> Bool {
  row is some(values) and key_for(fields, values) == key
}

// The index ignores the row's values for its fields, or no other record has them.
pub spec fn is_free_for(
  id: Id,
  row: [u8],
  definition: Definition,
  stored: Contents,
  revised: Revised,
) -> Bool {
  key = key_for(definition.fields, row)
  is_ignored(definition, key) or every other: Id {
    other == id or not has_key(definition.fields, row_now(stored, revised, other), key)
  }
}

pub spec fn is_unique(definition: Definition, stored: Contents, revised: Revised) -> Bool {
  every id: Id {
    if row_now(stored, revised, id) is some(row) {
      is_free_for(id, row, definition, stored, revised)
    }
  }
}

// Each time that this index's tree was asked who has a key, it named the record that does. So no
// two stored records had that key.
pub spec fn answers_truly(entries: Tree, fields: [Field], stored: Contents) -> Bool {
  every holders.first(cursor, _, key) returned holder {
    cursor.tree != entries or every id: Id {
      (holder == id) == has_key(fields, stored_row(stored, id), key)
    }
  }
}

pub spec fn UniqueKeys.has_answered_truly(self, stored: Contents) -> Bool {
  answers_truly(@entries.tree, @definition.fields, stored)
}

// There's no duplicate. Ignored keys aside, `changed` names the holder of each of its keys, and no
// other key has changed hands.
pub spec fn UniqueKeys.is_current(self, stored: Contents, revised: Revised) -> Bool {
  opaque

  is_unique(@definition, stored, revised) and every id: Id {
    every key: List<u8> {
      is_ignored(@definition, key)
        or has_key(@definition.fields, row_now(stored, revised, id), key)
          == if @changed.get(key) is some(holder) {
            holder == id
          } else {
            has_key(@definition.fields, stored_row(stored, id), key)
          }
    }
  }
}

// From `was` to `now`, just this record's row changes, if any does.
pub spec fn is_one_change(
  stored: Contents,
  was: Revised,
  now: Revised,
  id: Id,
  before: [u8]?,
  after: [u8]?,
) -> Bool {
  row_now(stored, was, id) == before and row_now(stored, now, id) == after and every other: Id {
    other == id or row_now(stored, now, other) == row_now(stored, was, other)
  }
}

pub spec fn UniqueKeys.is_for(self, definition: Definition, entries: Tree) -> Bool {
  @definition == definition and @entries.tree == entries
}

pub spec fn are_for_same_indexes(now: [UniqueKeys], was: [UniqueKeys]) -> Bool {
  now.size == was.size
    and every at in 0..now.size { now[at].is_for(was[at].definition, was[at].entries.tree) }
}

pub spec fn UniqueKeys.is_fresh(self) -> Bool { @changed.is_empty() }

pub fn UniqueKeys.new(take definition: Definition, entries: Tree, pages: Pages) -> UniqueKeys {
  claim if succeeds { result.is_for(old definition, entries) and result.is_fresh() }

  cursor = entries.cursor(pages) catch Spoiled(spoiled) { fail spoiled.in_index(definition.name) }
  UniqueKeys { definition, entries: cursor }
}

// Gives the record its new key in each index, or in none if one of those keys is taken.
pub fn move_keys(edit all: List<UniqueKeys>, pages: Pages, id: Id, before: [u8]?, after: [u8]?) {
  claim are_for_same_indexes(all, old all)
  claim every at in 0..all.size {
    every stored: Contents {
      every was: Revised {
        if (old all)[at].has_answered_truly(stored) and (old all)[at].is_current(stored, was) {
          (if fails Refused(_) { all[at].is_current(stored, was) }) and every now: Revised {
            if succeeds and is_one_change(stored, was, now, id, before, after) {
              all[at].is_current(stored, now)
            }
          }
        }
      }
    }
  }

  // A change is refused only for an index that doesn't ignore its row.
  claim if fails {
    after is some(row) and any keys in all {
      not is_ignored(keys.definition, key_for(keys.definition.fields, row))
    }
  }

  if after is some(row) { expect_free_in_all(edit all, pages, id, row) }
  note_in_all(edit all, id, before, after)
}

fn expect_free_in_all(edit all: List<UniqueKeys>, pages: Pages, id: Id, row: [u8]) {
  claim are_for_same_indexes(all, old all)
  claim every at in 0..all.size {
    every stored: Contents {
      every revised: Revised {
        if (old all)[at].is_current(stored, revised) {
          all[at].is_current(stored, revised)
            and if succeeds and (old all)[at].has_answered_truly(stored) {
              is_free_for(id, row, all[at].definition, stored, revised)
            }
        }
      }
    }
  }

  claim if fails {
    any keys in all {
      not is_ignored(keys.definition, key_for(keys.definition.fields, row))
    }
  }

  for next in 0..all.size {
    invariant are_for_same_indexes(all, old all)
    invariant every at in 0..all.size {
      every stored: Contents {
        every revised: Revised {
          if (old all)[at].is_current(stored, revised) {
            all[at].is_current(stored, revised)
              and if at < next and (old all)[at].has_answered_truly(stored) {
                is_free_for(id, row, all[at].definition, stored, revised)
              }
          }
        }
      }
    }

    all[next].expect_free(pages, id, row)
  }
}

fn UniqueKeys.expect_free(edit self, pages: Pages, id: Id, row: [u8]) {
  // The row is refused exactly if its key isn't ignored and another record has it, whether in the
  // store or in the batch.
  claim every stored: Contents {
    every revised: Revised {
      if (old self).is_current(stored, revised) {
        @is_current(stored, revised)
          and if (old self).has_answered_truly(stored) {
            (if succeeds { is_free_for(id, row, @definition, stored, revised) })
              and if fails Refused(_) { not is_free_for(id, row, @definition, stored, revised) }
          }
      }
    }
  }

  // Whatever the index holds, it never turns away a row that it ignores.
  claim if is_ignored(@definition, key_for(@definition.fields, row)) { succeeds }
  claim @is_for(old @definition, old @entries.tree)

  key = @definition.key(row)
  if @definition.ignores(key) { return }
  if @holder(pages, key) is some(holder) and holder != id {
    values = @definition.describe_key(key)
    fail refused("record {holder} already has {values}, and index {@definition.name} is unique")
  }
}

fn UniqueKeys.holder(edit self, pages: Pages, key: [u8]) -> Id? {
  if @changed.get(key) is some(holder) { return holder }
  holders.first(edit @entries, pages, key) catch Spoiled(spoiled) {
    fail spoiled.in_index(@definition.name)
  }
}

// If `earlier` was current and the new key was free, then this is current after that one change.
spec fn UniqueKeys.follows(self, earlier: UniqueKeys, id: Id, before: [u8]?, after: [u8]?) -> Bool {
  @is_for(earlier.definition, earlier.entries.tree) and every stored: Contents {
    every was: Revised {
      every now: Revised {
        if earlier.is_current(stored, was)
            and is_one_change(stored, was, now, id, before, after)
            and (if after is some(row) { is_free_for(id, row, earlier.definition, stored, was) }) {
          @is_current(stored, now)
        }
      }
    }
  }
}

fn note_in_all(edit all: List<UniqueKeys>, id: Id, before: [u8]?, after: [u8]?) {
  claim all.size == old all.size
  claim every at in 0..all.size { all[at].follows((old all)[at], id, before, after) }

  for edit keys in all { keys.note(id, before, after) }
}

fn UniqueKeys.note(edit self, id: Id, before: [u8]?, after: [u8]?) {
  claim @follows(old self, id, before, after)

  if before is some(row) { @changed[@definition.key(row)] = none }
  if after is some(row) { @changed[@definition.key(row)] = id }
}

pub proof fn fresh_is_current(keys: UniqueKeys, stored: Contents, revised: Revised) {
  require keys.is_fresh(), revised.is_empty(), is_stored_unique(keys.definition, stored)
  claim keys.is_current(stored, revised)
}

// No two stored records have the same values for the fields, unless the index ignores those.
pub spec fn is_stored_unique(definition: Definition, stored: Contents) -> Bool {
  opaque

  fields = definition.fields
  every id: Id {
    if stored_row(stored, id) is some(row) and not is_ignored(definition, key_for(fields, row)) {
      every other: Id {
        other == id or not has_key(fields, stored_row(stored, other), key_for(fields, row))
      }
    }
  }
}

pub proof fn only_rows_matter(keys: UniqueKeys, stored: Contents, was: Revised, now: Revised) {
  require keys.is_current(stored, was),
    every id: Id { row_now(stored, now, id) == row_now(stored, was, id) }
  claim keys.is_current(stored, now)
}

// No revised record shares its key with another, or with a record that's left as it is, unless the
// index ignores that key.
pub spec fn add_no_duplicate(
  revisions: [Revision],
  definition: Definition,
  stored: Contents,
) -> Bool {
  opaque

  fields = definition.fields
  every revision in revisions {
    if revision.after?.row is some(row) and not is_ignored(definition, key_for(fields, row)) {
      (every other in revisions {
        other.id == revision.id or not has_key(fields, other.after?.row, key_for(fields, row))
      })
        and every id: Id {
          (any other in revisions { other.id == id })
            or not has_key(fields, stored_row(stored, id), key_for(fields, row))
        }
    }
  }
}

pub proof fn current_adds_no_duplicate(
  keys: UniqueKeys,
  stored: Contents,
  revised: Revised,
  revisions: [Revision],
) {
  require keys.is_current(stored, revised)
  require every revision in revisions { revised.get(revision.id) == revision }
  require every id, revision in revised {
    revision.id == id and (revision.after?.row == stored_row(stored, id) or revisions.has(revision))
  }

  claim add_no_duplicate(revisions, keys.definition, stored)

  prove every id: Id {
    (any other in revisions { other.id == id })
      or row_now(stored, revised, id) == stored_row(stored, id)
  }
}
