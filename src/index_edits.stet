// The entries that a batch of updates removes from an index, and those that it adds.
import ./change { Revision }
import ./entry_specs { id_of }
import ./index { Index }
import ./record { Id }
import ./tree { Edit, is_present_after }

spec fn has_scan_yet_to_reach(index: Index, id: Id) -> Bool {
  index.status is :building(build)
    and build.stage is :scanning(scan, _)
    and id > scan.passed
    and id <= scan.last
}

// After the edits, the record is under its new keys and under no other. If the scan will meet it,
// it's left to the scan.
spec fn is_told_of(index: Index, revision: Revision, edits: [Edit]) -> Bool {
  every entry: List<u8> {
    if id_of(entry) == revision.id {
      if has_scan_yet_to_reach(index, revision.id) {
        not is_present_after(edits, entry, false)
      } else {
        had_it = index.definition.is_entry_of(revision.id, revision.before, entry)
        is_present_after(edits, entry, had_it)
          == index.definition.is_entry_of(revision.id, revision.after, entry)
      }
    }
  }
}

// The edits tell the index of each revision, and leave all other records' entries as they were.
pub spec fn is_told(index: Index, revisions: [Revision], edits: [Edit]) -> Bool {
  (every revision in revisions { is_told_of(index, revision, edits) }) and every entry: List<u8> {
    if every revision in revisions { revision.id != id_of(entry) } {
      is_present_after(edits, entry, true) and not is_present_after(edits, entry, false)
    }
  }
}

// Returns the entries that the revisions remove from the index, and those that they add.
pub fn edits_for(index: Index, revisions: [Revision]) -> List<Edit> {
  proved require revisions.all_distinct(revision => revision.id)
  claim is_told(index, revisions, result)

  var edits = List<Edit>()
  for at, revision in revisions {
    invariant is_told(index, revisions[..at], edits)

    edits += edits_for_one(index, revision)
  }

  edits
}

fn edits_for_one(index: Index, revision: Revision) -> List<Edit> {
  // What the scan will meet is left to the scan.
  claim if has_scan_yet_to_reach(index, revision.id) { result.is_empty() }

  // Any other record ends up under its new keys, and under no other.
  claim if not has_scan_yet_to_reach(index, revision.id) {
    every entry: List<u8> {
      had_it = index.definition.is_entry_of(revision.id, revision.before, entry)
      is_present_after(result, entry, had_it)
        == index.definition.is_entry_of(revision.id, revision.after, entry)
    }
  }

  claim every each in result { id_of(each.key) == revision.id }

  if not index.needs_telling(revision.id) { return [] }
  old_entries = index.definition.entries_of(revision.id, revision.before)
  new_entries = index.definition.entries_of(revision.id, revision.after)
  edits_between(old_entries, new_entries)
}

// An entry that's in both lists gets no edit, so a move adds little to the catch-up file.
fn edits_between(before: [List<u8>], after: [List<u8>]) -> List<Edit> {
  proved require before.is_sorted() and after.is_sorted()
  claim every entry: List<u8> {
    is_present_after(result, entry, before.has(entry)) == after.has(entry)
  }

  claim every each in result { before.has(each.key) != after.has(each.key) }

  var edits = List<Edit>()
  for at, key in before {
    // The edits so far only remove entries that have gone, and remove each of those.
    invariant every each in edits {
      before.has(each.key) and not after.has(each.key) and each.value is none
    }

    invariant every done in before[..at] {
      after.has(done) or any each in edits { each.key == done }
    }

    if not is_among(after, key) { edits.push(Edit { key, value: none }) }
  }

  for at, key in after {
    invariant every each in edits {
      before.has(each.key) != after.has(each.key) and (each.value is none) == before.has(each.key)
    }

    // As with the removals above, each new entry so far has its edit.
    invariant every done in after[..at] {
      before.has(done) or any each in edits { each.key == done }
    }

    if not is_among(before, key) { edits.push(Edit { key, value: [] }) }
  }

  edits
}

fn is_among(entries: [List<u8>], entry: [u8]) -> Bool {
  proved require entries.is_sorted()
  claim result == entries.has(entry)

  entries.get(entries.partition_point(each => each[..] < entry)) == entry
}
