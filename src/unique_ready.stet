// Who has each key of a unique index that's ready, as a batch of changes is judged.
//
// During its build, duplicates are unique_building.stet's job. The claims' words for records are in
// unique_specs.stet. This file has their words for a UniqueKeys, then the code, then the lemmas.
import ./change { Revision }
import ./damage { Spoiled }
import ./definitions { Definition }
import ./entry_specs { is_ignored, is_row_ignored }
import ./holders
import ./pages { Pages }
import ./record { Id, Refused, refused }
import ./tree { Contents, Cursor, Tree }
import ./unique_specs {
  Revised, add_no_duplicate, answers_truly, has_key, is_free_for, is_one_change, is_unique,
  nothing_revised, row_now, stored_row,
}

// `changed` has the batch's own changes, with none for a key that has been given up. A key that the
// index ignores can have many holders, and is never looked up.
pub type UniqueKeys {
  pub readonly definition: Definition,
  pub readonly entries: Cursor,
  changed: Map<List<u8>, Id?> = Map(),
}

pub spec fn UniqueKeys.is_for(self, definition: Definition, entries: Tree) -> Bool {
  @definition == definition and @entries.tree == entries
}

pub spec fn are_for_same_indexes(now: [UniqueKeys], was: [UniqueKeys]) -> Bool {
  now.size == was.size
    and every at in 0..now.size { now[at].is_for(was[at].definition, was[at].entries.tree) }
}

pub spec fn UniqueKeys.is_fresh(self) -> Bool { @changed.is_empty() }

pub spec fn UniqueKeys.has_answered_truly(self, stored: Contents) -> Bool {
  answers_truly(@entries.tree, @definition.fields, stored)
}

// There's no duplicate. Ignored keys aside, `changed` names the holder of each of its keys, and no
// other key has changed hands.
pub spec fn UniqueKeys.is_current(self, stored: Contents, revised: Revised) -> Bool {
  opaque

  is_unique(@definition, stored, revised) and every id: Id {
    every key: List<u8> {
      is_ignored(@definition, key)
        or has_key(@definition.fields, row_now(stored, revised, id), key)
          == if @changed.get(key) is some(holder) {
            holder == id
          } else {
            has_key(@definition.fields, stored_row(stored, id), key)
          }
    }
  }
}

// If `earlier` was current and the new key was free, then this is current after that one change.
spec fn UniqueKeys.follows(self, earlier: UniqueKeys, id: Id, before: [u8]?, after: [u8]?) -> Bool {
  @is_for(earlier.definition, earlier.entries.tree) and every stored: Contents {
    every was: Revised {
      every now: Revised {
        if earlier.is_current(stored, was)
            and is_one_change(stored, was, now, id, before, after)
            and (if after is some(row) { is_free_for(id, row, earlier.definition, stored, was) }) {
          @is_current(stored, now)
        }
      }
    }
  }
}

spec fn is_judged_by_any(all: [UniqueKeys], row: [u8]) -> Bool {
  any keys in all { not is_row_ignored(keys.definition, row) }
}

pub fn UniqueKeys.new(take definition: Definition, entries: Tree, pages: Pages) -> UniqueKeys {
  claim if succeeds { result.is_for(old definition, entries) and result.is_fresh() }

  cursor = entries.cursor(pages) catch Spoiled(spoiled) { fail spoiled.in_index(definition.name) }
  UniqueKeys { definition, entries: cursor }
}

// Gives the record its new key in each index, or in none if one of those keys is taken.
pub fn move_keys(edit all: List<UniqueKeys>, pages: Pages, id: Id, before: [u8]?, after: [u8]?) {
  claim are_for_same_indexes(all, old all)
  claim every at in 0..all.size {
    every stored: Contents {
      every was: Revised {
        if (old all)[at].has_answered_truly(stored) and (old all)[at].is_current(stored, was) {
          (if fails Refused(_) { all[at].is_current(stored, was) }) and every now: Revised {
            if succeeds and is_one_change(stored, was, now, id, before, after) {
              all[at].is_current(stored, now)
            }
          }
        }
      }
    }
  }

  // A change is refused only for an index that doesn't ignore its row.
  claim if fails { after is some(row) and is_judged_by_any(all, row) }

  if after is some(row) { expect_free_in_all(edit all, pages, id, row) }
  note_in_all(edit all, id, before, after)
}

fn expect_free_in_all(edit all: List<UniqueKeys>, pages: Pages, id: Id, row: [u8]) {
  claim are_for_same_indexes(all, old all)
  claim every at in 0..all.size {
    every stored: Contents {
      every revised: Revised {
        if (old all)[at].is_current(stored, revised) {
          all[at].is_current(stored, revised)
            and if succeeds and (old all)[at].has_answered_truly(stored) {
              is_free_for(id, row, all[at].definition, stored, revised)
            }
        }
      }
    }
  }

  claim if fails { is_judged_by_any(all, row) }

  for next in 0..all.size {
    invariant are_for_same_indexes(all, old all)
    invariant every at in 0..all.size {
      every stored: Contents {
        every revised: Revised {
          if (old all)[at].is_current(stored, revised) {
            all[at].is_current(stored, revised)
              and if at < next and (old all)[at].has_answered_truly(stored) {
                is_free_for(id, row, all[at].definition, stored, revised)
              }
          }
        }
      }
    }

    all[next].expect_free(pages, id, row)
  }
}

fn UniqueKeys.expect_free(edit self, pages: Pages, id: Id, row: [u8]) {
  // The row is refused exactly if its key isn't ignored and another record has it, whether in the
  // store or in the batch.
  claim every stored: Contents {
    every revised: Revised {
      if (old self).is_current(stored, revised) {
        @is_current(stored, revised)
          and if (old self).has_answered_truly(stored) {
            (if succeeds { is_free_for(id, row, @definition, stored, revised) })
              and if fails Refused(_) { not is_free_for(id, row, @definition, stored, revised) }
          }
      }
    }
  }

  // Whatever the index holds, it never turns away a row that it ignores.
  claim if is_row_ignored(@definition, row) { succeeds }
  claim @is_for(old @definition, old @entries.tree)

  key = @definition.key(row)
  if @definition.ignores(key) { return }
  if @holder(pages, key) is some(holder) and holder != id {
    values = @definition.describe_key(key)
    fail refused("record {holder} already has {values}, and index {@definition.name} is unique")
  }
}

fn UniqueKeys.holder(edit self, pages: Pages, key: [u8]) -> Id? {
  if @changed.get(key) is some(holder) { return holder }
  holders.first(edit @entries, pages, key) catch Spoiled(spoiled) {
    fail spoiled.in_index(@definition.name)
  }
}

fn note_in_all(edit all: List<UniqueKeys>, id: Id, before: [u8]?, after: [u8]?) {
  claim all.size == old all.size
  claim every at in 0..all.size { all[at].follows((old all)[at], id, before, after) }

  for edit keys in all { keys.note(id, before, after) }
}

fn UniqueKeys.note(edit self, id: Id, before: [u8]?, after: [u8]?) {
  claim @follows(old self, id, before, after)

  if before is some(row) { @changed[@definition.key(row)] = none }
  if after is some(row) { @changed[@definition.key(row)] = id }
}

pub proof fn fresh_is_current(keys: UniqueKeys, stored: Contents, revised: Revised) {
  require keys.is_fresh(), revised.is_empty(), is_unique(keys.definition, stored, nothing_revised())
  claim keys.is_current(stored, revised)
}

pub proof fn only_rows_matter(keys: UniqueKeys, stored: Contents, was: Revised, now: Revised) {
  require keys.is_current(stored, was),
    every id: Id { row_now(stored, now, id) == row_now(stored, was, id) }
  claim keys.is_current(stored, now)
}

pub proof fn current_adds_no_duplicate(
  keys: UniqueKeys,
  stored: Contents,
  revised: Revised,
  revisions: [Revision],
) {
  require keys.is_current(stored, revised)
  require every revision in revisions { revised.get(revision.id) == revision }
  require every id, revision in revised {
    revision.id == id and (revision.after?.row == stored_row(stored, id) or revisions.has(revision))
  }

  claim add_no_duplicate(revisions, keys.definition, stored)

  prove every id: Id {
    (any other in revisions { other.id == id })
      or row_now(stored, revised, id) == stored_row(stored, id)
  }
}
