// The keys that several records share, while a unique index is being built.
//
// The scan's entries are from different moments, so two that share a key are only suspects. Each
// key that the catch-up file touches is judged again, and so the set is exact once that is empty.
import ./index
import ./pages { Pages }
import ./record { Id }
import ./tree { Edit, Tree }

// Adds the keys that neighbors share among the merge's next entries, which follow `previous`.
pub fn note_merged(edit keys: Tree, edit pages: Pages, previous: List<u8>?, merged: [Edit]) {
  var edits = List<Edit>()
  for at, each in merged {
    neighbor: [u8] = if at > 0 { merged[at - 1].key } else { previous else continue }
    key = index.key_in(each.key)
    if key == index.key_in(neighbor) { edits.push(Edit { key, value: [] }) }
  }

  keys.apply(edit pages, tree.net_effect(edits))
}

// Judges the keys of the edits again, now that they have been made in `entries`.
pub fn recheck(edit keys: Tree, edit pages: Pages, entries: Tree, made: [Edit]) {
  var cursor = entries.cursor(pages), edits = List<Edit>()
  for each in made {
    key = index.key_in(each.key)
    var holders = 0
    cursor.seek(pages, key)
    while holders < 2 and cursor.has_entry() and index.key_in(cursor.key()) == key {
      holders += 1
      cursor.advance(pages)
    }

    edits.push(Edit { key, value: if holders == 2 { List<u8>() } else { none } })
  }

  keys.apply(edit pages, tree.net_effect(edits))
}

// Passes on each of the keys, with the ids of the records that share it.
pub fn for_each<E>(keys: Tree, pages: Pages, entries: Tree, found: fn([u8], [Id]) fails E) {
  var shared_keys = keys.cursor(pages), holders = entries.cursor(pages)
  while shared_keys.has_entry() {
    var ids = List<Id>()
    holders.seek(pages, shared_keys.key())
    while holders.has_entry() and index.key_in(holders.key()) == shared_keys.key() {
      ids.push(record.id_in(holders.key()))
      holders.advance(pages)
    }

    found(shared_keys.key(), ids)
    shared_keys.advance(pages)
  }
}
