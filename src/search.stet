// Finds the records that meet some conditions, and passes them on in the order of their ids. If
// there's a day, each record is seen during the stay that covers it.
import ./damage { IndexDamaged, Spoiled }
import ./entry_specs { are_by_id, entry_for, id_of }
import ./pages { Pages }
import ./query { Condition, Range, meets_all }
import ./record { Field, Id, Row }
import ./stays { Day, seen_on }
import ./store { Catalog, Snapshot }
import ./tree { Contents, Cursor, Tree }

// How to answer a search from an index.
pub data Lookup { index_name: Text, entries: Tree, range: Range }

// Chooses the ready index that the conditions narrow the most. None means a full scan.
pub fn plan(catalog: Catalog, conditions: [Condition], day: Day?) -> Lookup? {
  // A search never reads an index that's still being built. The name, the tree and the range are
  // all of one index, and the range has that index's entry for every record that matches.
  claim if result is some(lookup) {
    catalog.indexes.get(lookup.index_name) is some(index)
      and index.status is :ready(entries)
      and entries == lookup.entries
      and (day is none or index.definition.covers_every_day())
      and lookup.range.misses_no_match(index.definition.fields, conditions)
  }

  // Searches do switch over: there's a full scan only if no ready index begins with one of the
  // fields.
  claim if result is none {
    every _, index in catalog.indexes {
      index.status is :building(_)
        or (day is not none and not index.definition.covers_every_day())
        or every each in conditions { each.field != index.definition.fields[0] }
    }
  }

  var best: Lookup? = none
  for name, index in catalog.indexes {
    :ready(entries) = index.status else continue
    if day is not none and not index.definition.covers_every_day() { continue }
    range = query.range_in(index.definition.fields, conditions) else continue
    if best is some(lookup) and lookup.range.fields_used >= range.fields_used { continue }
    best = Lookup { index_name: name, entries, range }
  }

  best
}

// A search by an index and a full scan make the same two claims, so they find the same records.
spec fn is_match(id: Int, row: [u8], stored: Contents, conditions: [Condition], day: Day?) -> Bool {
  meets_all(conditions, row)
    and any key, value in stored { id_of(key) == id and seen_on(value, day) == row }
}

// If the record matches, it has been passed on.
spec fn is_dealt_with(id: Int, value: [u8], conditions: [Condition], day: Day?) -> Bool {
  every seen: Row {
    if seen_on(value, day) == seen and meets_all(conditions, seen) {
      any pass_on(passed, row, _) returned _ { passed == id and row == seen }
    }
  }
}

spec fn has_passed_on_every_match(stored: Contents, conditions: [Condition], day: Day?) -> Bool {
  every key, value in stored { is_dealt_with(id_of(key), value, conditions, day) }
}

// Only lower ids have been passed on, so nobody is found twice, or at two addresses.
spec fn is_past_all_found(id: Int) -> Bool {
  every pass_on(earlier, _, _) returned _ { earlier < id }
}

// The range is one from `plan`, for an index that has the entry of each record as it was that
// day. `entry_specs.seen_row_has_an_entry` shows that it does if it has all of each record's
// entries.
spec fn is_fit_for(
  lookup: Lookup,
  entries: Contents,
  stored: Contents,
  conditions: [Condition],
  day: Day?,
) -> Bool {
  any fields: List<Field> {
    lookup.range.misses_no_match(fields, conditions) and every key, value in stored {
      1 <= id_of(key) <= Int.max_value() and every row: Row {
        seen_on(value, day) != row or entries.has(entry_for(fields, id_of(key), row))
      }
    }
  }
}

// Claims can't name the calls of `found` itself.
fn pass_on<E>(id: Id, row: [u8], found: fn(Id, [u8]) fails E) { found(id, row) }

// Passes the record on if it matches, as it's seen on the day.
fn consider<E>(
  id: Id,
  stored: [u8],
  conditions: [Condition],
  day: Day?,
  found: fn(Id, [u8]) fails E,
) {
  row = stays.row_in(stored)
  if day is some(on) and on[..] < stays.moved_in(row) {
    then = stays.past_row(stored, on) else return
    if query.matches(conditions, then) { pass_on(id, then, found) }
  } else if query.matches(conditions, row) {
    pass_on(id, row, found)
  }
}

pub fn by_index<E>(
  view: Snapshot,
  lookup: Lookup,
  conditions: [Condition],
  day: Day?,
  found: fn(Id, [u8]) fails E,
) {
  claim before pass_on(id, row, _) {
    every stored: Contents {
      if view.catalog.records.holds(stored) { is_match(id, row, stored, conditions, day) }
    }
  }

  claim every stored: Contents {
    every entries: Contents {
      if succeeds
          and view.catalog.records.holds(stored)
          and are_by_id(stored)
          and lookup.entries.holds(entries)
          and is_fit_for(lookup, entries, stored, conditions, day) {
        has_passed_on_every_match(stored, conditions, day)
      }
    }
  }

  claim before pass_on(id, _, _) { is_past_all_found(id) }

  // The index is blamed only if it can't be read, or has a record that isn't there.
  claim if fails IndexDamaged(damage) {
    damage.name == lookup.index_name
      and (ids_in_range failed Spoiled(_) or Cursor.find returned false)
  }

  in_range = ids_in_range(view.pages, lookup) catch Spoiled(spoiled) {
    fail spoiled.in_index(lookup.index_name)
  }

  // In this order, each page of records is read at most once. Several of a record's stays may be
  // in the range, and it's judged once, by the stay that covers the day.
  ids = each_once(in_range)
  var records = view.catalog.records.cursor(view.pages) catch Spoiled(spoiled) {
    fail spoiled.in_records()
  }

  for at, id in ids {
    invariant every stored: Contents {
      if view.catalog.records.holds(stored) and are_by_id(stored) {
        every key, value in stored {
          if (any done in ids[..at] { done == id_of(key) }) {
            is_dealt_with(id_of(key), value, conditions, day)
          }
        }
      }
    }

    person = view.indexed_record(edit records, id) catch Spoiled(spoiled) {
      fail spoiled.in_index(lookup.index_name)
    }

    consider(id, person, conditions, day, found)
  }
}

fn each_once(take ids: List<Id>) -> List<Id> {
  claim every id in old ids { result.has(id) }
  claim every later in 0..result.size {
    every at in 0..later { result[at] < result[later] }
  }

  ids.sort_by_int(id => id)
  ids.dedup()
  ids
}

fn ids_in_range(pages: Pages, lookup: Lookup) -> List<Id> {
  claim every stored: Contents {
    if succeeds and lookup.entries.holds(stored) {
      every entry, _ in stored {
        if lookup.range.holds(entry) { result.has(id_of(entry)) }
      }
    }
  }

  var ids = List<Id>(), entries = lookup.entries.cursor(pages, lookup.range.start)
  while entries.has_entry() and entries.key() < lookup.range.end[..] {
    invariant every stored: Contents {
      if lookup.entries.holds(stored) {
        entries.is_right(stored) and every entry, _ in stored {
          if lookup.range.holds(entry) {
            entries.goal.is_reached_by(entry) or ids.has(id_of(entry))
          }
        }
      }
    }

    ids.push(record.id_in(entries.key()))
    entries.advance(pages)
  }

  ids
}

pub fn full_scan<E>(
  view: Snapshot,
  conditions: [Condition],
  day: Day?,
  found: fn(Id, [u8]) fails E,
) {
  claim before pass_on(id, row, _) {
    every stored: Contents {
      if view.catalog.records.holds(stored) { is_match(id, row, stored, conditions, day) }
    }
  }

  claim every stored: Contents {
    if succeeds and view.catalog.records.holds(stored) {
      has_passed_on_every_match(stored, conditions, day)
    }
  }

  claim before pass_on(id, _, _) {
    every stored: Contents {
      if view.catalog.records.holds(stored) and are_by_id(stored) { is_past_all_found(id) }
    }
  }

  var records = view.catalog.records.cursor(view.pages) catch Spoiled(spoiled) {
    fail spoiled.in_records()
  }

  while records.has_entry() {
    invariant every stored: Contents {
      if view.catalog.records.holds(stored) and are_by_id(stored) {
        every key, _ in stored {
          not records.goal.is_reached_by(key) or is_past_all_found(id_of(key))
        }
      }
    }

    invariant every stored: Contents {
      if view.catalog.records.holds(stored) {
        records.is_right(stored) and every key, value in stored {
          records.goal.is_reached_by(key) or is_dealt_with(id_of(key), value, conditions, day)
        }
      }
    }

    consider(record.id_in(records.key()), records.value(), conditions, day, found)
    records.advance(view.pages) catch Spoiled(spoiled) { fail spoiled.in_records() }
  }
}
