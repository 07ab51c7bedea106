// The keys that several records share, while a unique index is being built. One that the index
// ignores is left out. Once the index is ready, unique_ready.stet keeps duplicates out.
//
// The scan's entries are from different moments, so two that share a key are only suspects. Each
// key that the catch-up file touches is judged again, and so the set is exact once that is empty.
import ./definitions { Definition, key_in }
import ./entry_specs { is_ignored, is_key, is_key_for, key_of_entry }
import ./holders { is_shared }
import ./pages { Pages }
import ./tree { Contents, Edit, Tree, is_present_after }

spec fn is_duplicate(definition: Definition, entries: Contents, key: [u8]) -> Bool {
  is_shared(entries, key) and not is_ignored(definition, key)
}

// The same two, of a list.
spec fn is_shared_in(entries: [List<u8>], key: [u8]) -> Bool {
  entries.count(entry => key_of_entry(entry) == key) >= 2
}

spec fn is_duplicate_in(definition: Definition, entries: [List<u8>], key: [u8]) -> Bool {
  is_shared_in(entries, key) and not is_ignored(definition, key)
}

// They're in order, and their keys are all for the same number of fields.
spec fn are_sorted_entries(entries: [List<u8>]) -> Bool {
  opaque

  (any count: Int {
    every entry in entries { is_key(key_of_entry(entry), count) }
  })
    and every later in 0..entries.size {
      every at in 0..later { entries[at].less(entries[later]) }
    }
}

// `all` is what a merge has put out so far. It's sorted, and ends with `previous` and then this
// step's entries.
spec fn is_output(all: [List<u8>], previous: List<u8>?, merged: [Edit]) -> Bool {
  earlier = all.size - merged.size
  are_sorted_entries(all)
    and earlier >= 0
    and all[..earlier].last() == previous
    and every at, each in merged { all[earlier + at] == each.key }
}

// If the keys on record were just the output's duplicates before this step, then the edits make
// them just those that it has with `count` more entries.
spec fn keep_record_exact(
  definition: Definition,
  edits: [Edit],
  previous: List<u8>?,
  merged: [Edit],
  count: Int,
) -> Bool {
  require 0 <= count <= merged.size

  every all: List<List<u8>> {
    earlier = all.size - merged.size
    if is_output(all, previous, merged) {
      every key: List<u8> {
        is_present_after(edits, key, is_duplicate_in(definition, all[..earlier], key))
          == is_duplicate_in(definition, all[..earlier + count], key)
      }
    }
  }
}

// Only a key on record blocks a build or is reported, so an ignored record does neither.
spec fn add_no_ignored_key(definition: Definition, edits: [Edit]) -> Bool {
  every key: List<u8> {
    not (is_ignored(definition, key) and is_present_after(edits, key, false))
  }
}

// Adds the keys that neighbors share among the merge's next entries, which follow `previous`.
pub fn note_merged(
  edit keys: Tree,
  edit pages: Pages,
  definition: Definition,
  previous: List<u8>?,
  merged: [Edit],
) {
  claim if succeeds {
    any Tree.apply(applied, _, edits) returned _ {
      applied == keys and keep_record_exact(definition, edits, previous, merged, merged.size)
    }
  }

  claim before Tree.apply(_, _, edits) { add_no_ignored_key(definition, edits) }

  var edits = List<Edit>()
  for at, each in merged {
    invariant keep_record_exact(definition, edits, previous, merged, at)

    prove every all: List<List<u8>> {
      if is_output(all, previous, merged) {
        shares_only_with_neighbor(all, all.size - merged.size + at)
      }
    } by {
      sharers_are_neighbors(all, all.size - merged.size + at)
    }

    neighbor: [u8] = if at > 0 { merged[at - 1].key } else { previous else continue }
    key = key_in(each.key)
    if key == key_in(neighbor) and not definition.ignores(key) {
      edits.push(Edit { key, value: [] })
    }
  }

  keys.apply(edit pages, tree.net_effect(edits))
}

// The entry at `at` makes its key shared only if the one just before it has that key.
spec fn shares_only_with_neighbor(all: [List<u8>], at: Int) -> Bool {
  require 0 <= at < all.size

  every key: List<u8> {
    is_shared_in(all[..at + 1], key)
      == (is_shared_in(all[..at], key)
        or (at > 0 and key_of_entry(all[at - 1]) == key and key_of_entry(all[at]) == key))
  }
}

proof fn sharers_are_neighbors(all: [List<u8>], at: Int) {
  require are_sorted_entries(all), 0 <= at < all.size
  claim shares_only_with_neighbor(all, at)

  key = key_of_entry(all[at])
  if at > 0 and key_of_entry(all[at - 1]) != key {
    between = all[at - 1]
    prove every earlier in 0..at { key_of_entry(all[earlier]) != key } by {
      entry_specs.keys_decide_order(
        key,
        key_of_entry(between),
        all[earlier],
        between,
        key.count_of(0),
      )
    }
  }
}

spec fn is_touched(key: [u8], made: [Edit]) -> Bool {
  any each in made { key_of_entry(each.key) == key }
}

// The tree has `stored`, whose keys are for as many fields as those of the edits.
spec fn is_edited_tree(entries: Tree, stored: Contents, made: [Edit]) -> Bool {
  entries.holds(stored) and every each in made { is_key_for(stored, key_of_entry(each.key)) }
}

// Judges the keys of the edits again, now that they have been made in `entries`.
pub fn recheck(
  edit keys: Tree,
  edit pages: Pages,
  definition: Definition,
  entries: Tree,
  made: [Edit],
) {
  // A key that an edit touched is on record exactly if it's a duplicate now. Any other stays as it
  // was.
  claim if succeeds {
    any Tree.apply(applied, _, edits) returned _ {
      applied == keys and every stored: Contents {
        if is_edited_tree(entries, stored, made) { judge_again(definition, edits, made, stored) }
      }
    }
  }

  claim before Tree.apply(_, _, edits) { add_no_ignored_key(definition, edits) }

  var cursor = entries.cursor(pages), edits = List<Edit>()
  for at, each in made {
    invariant every stored: Contents {
      if is_edited_tree(entries, stored, made) {
        judge_again(definition, edits, made[..at], stored)
      }
    }

    key = key_in(each.key)
    is_conflict = not definition.ignores(key) and holders.are_several(edit cursor, pages, key)
    edits.push(Edit { key, value: if is_conflict { List<u8>() } else { none } })
  }

  keys.apply(edit pages, tree.net_effect(edits))
}

// After the edits, each key that `made` touched is on record exactly if it's a duplicate.
spec fn judge_again(
  definition: Definition,
  edits: [Edit],
  made: [Edit],
  entries: Contents,
) -> Bool {
  every key: List<u8> {
    every was_on_record: Bool {
      is_present_after(edits, key, was_on_record)
        == if is_touched(key, made) {
          is_duplicate(definition, entries, key)
        } else {
          was_on_record
        }
    }
  }
}

// So if the keys on record were just the duplicates before a step, they are after it.
pub proof fn rechecking_is_enough(
  definition: Definition,
  before: Contents,
  made: [Edit],
  after: Contents,
  edits: [Edit],
  key: List<u8>,
) {
  require every entry: List<u8> {
    after.has(entry) == is_present_after(made, entry, before.has(entry))
  }

  require judge_again(definition, edits, made, after)
  claim is_present_after(edits, key, is_duplicate(definition, before, key))
    == is_duplicate(definition, after, key)
}
