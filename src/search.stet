// Finds the records that meet some conditions, and passes them on in the order of their ids.
import ./query { Condition, Range }
import ./record { Id }
import ./store { Catalog, Snapshot }
import ./tree { Tree }

// How to answer a search from an index.
pub data Lookup { index_name: Text, entries: Tree, range: Range }

// Chooses the ready index that the conditions narrow the most. None means a full scan.
pub fn plan(catalog: Catalog, conditions: [Condition]) -> Lookup? {
  // A search never reads an index that's still being built. The name, the tree and the range are
  // all of one index, and the range has that index's entry for every record that matches.
  claim if result is some(lookup) {
    catalog.indexes.get(lookup.index_name) is some(index)
      and index.status is :ready(entries)
      and entries == lookup.entries
      and lookup.range.misses_no_match(index.definition.fields, conditions)
  }

  // Searches do switch over: there's a full scan only if no ready index begins with one of the
  // fields.
  claim if result is none {
    every _, index in catalog.indexes {
      index.status is :building(_)
        or every each in conditions { each.field != index.definition.fields[0] }
    }
  }

  var best: Lookup? = none
  for name, index in catalog.indexes {
    :ready(entries) = index.status else continue
    range = query.range_in(index.definition.fields, conditions) else continue
    if best is some(lookup) and lookup.range.fields_used >= range.fields_used { continue }
    best = Lookup { index_name: name, entries, range }
  }

  best
}

pub fn by_index<E>(
  view: Snapshot,
  lookup: Lookup,
  conditions: [Condition],
  found: fn(Id, [u8]) fails E,
) {
  var ids = List<Id>(), entries = lookup.entries.cursor(view.pages, lookup.range.start)
  while entries.has_entry() and entries.key() < lookup.range.end[..] {
    ids.push(record.id_in(entries.key()))
    entries.advance(view.pages)
  }

  // In this order, each page of records is read at most once.
  ids.sort_by_int(id => id)
  var records = view.catalog.records.cursor(view.pages)
  for id in ids {
    row = view.indexed_row(edit records, id)
    if query.matches(conditions, row) { found(id, row) }
  }
}

pub fn full_scan<E>(view: Snapshot, conditions: [Condition], found: fn(Id, [u8]) fails E) {
  var records = view.catalog.records.cursor(view.pages)
  while records.has_entry() {
    if query.matches(conditions, records.value()) {
      found(record.id_in(records.key()), records.value())
    }

    records.advance(view.pages)
  }
}
