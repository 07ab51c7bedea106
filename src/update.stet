// Saves ordinary updates, many to a commit.
import io
import ./catch_up { Backlog }
import ./change { Change, Revision, is_orderly }
import ./damage { IndexDamaged, Spoiled }
import ./index { Index }
import ./index_edits { is_told }
import ./pages { Pages }
import ./record { Id, Refused }
import ./site { Site }
import ./stays { Record, past_of, row_of }
import ./store { Catalog }
import ./tree { Contents, Cursor, Edit, Tree }
import ./unique_ready { UniqueKeys, are_for_same_indexes }
import ./unique_specs {
  Revised, add_no_duplicate, answers_truly, is_one_change, is_unique, nothing_revised, stored_row,
}

// The first `saved` changes are durable. If there's a refusal, it's of the one after them.
pub data Outcome { saved: Size, refusal: Refused? }

// The changes that have been accepted, and aren't in the trees yet.
type Batch { records: Cursor, unique_keys: List<UniqueKeys>, revisions: Revised = Map() }
  claim every id, revision in @revisions { revision.id == id }

// Makes the changes in order, up to the first that's refused. Each sees the ones before it, so the
// result doesn't depend on how a stream of changes is cut into batches.
pub fn apply(site: Site, changes: [Change]) -> Outcome {
  // Records are never committed without their indexes having been told of the same revisions.
  claim before store.Turn.commit(_) {
    any write_records(_, written) returned _ { write_indexes(revisions: written) returned _ }
  }

  // Changes that are reported as saved have been committed, unless they change nothing.
  claim if succeeds {
    any judge(_, _, _) returned (outcome, revisions) {
      result == outcome and (revisions.is_empty() or store.Turn.commit returned _)
    }
  }

  // What's written has the records' real old rows and stays, and gives no ready unique index a
  // duplicate.
  claim before write_records(turn, revisions) { are_fit_to_write(revisions, turn.catalog) }

  // No index is blamed if a record couldn't be read or written.
  claim if fails IndexDamaged(_) { Batch.load never failed _ and write_records never failed _ }

  var turn = store.begin(site)
  (outcome, revisions) = judge(turn.catalog, turn.pages, changes)
  if revisions.is_empty() { return outcome }

  write_records(edit turn, revisions) catch Spoiled(spoiled) { fail spoiled.in_records() }
  write_indexes(edit turn, revisions)
  turn.commit()
  outcome
}

spec fn begins_as_stored(revision: Revision, stored: Contents) -> Bool {
  value = stored.get(big_endian_bytes(revision.id, 8)) else return revision.before is none
  revision.before is some(was) and was.row == row_of(value) and was.past == past_of(value)
}

// This supposes that the records were read rightly. For each unique index, it also supposes that
// they had no duplicate before, and that the index named the right holder of each key.
spec fn are_fit_to_write(revisions: [Revision], catalog: Catalog) -> Bool {
  every stored: Contents {
    if catalog.records.holds(stored) {
      (every revision in revisions { begins_as_stored(revision, stored) })
        and every _, index in catalog.indexes {
          if index.definition.is_unique
              and index.status is :ready(entries)
              and is_unique(index.definition, stored, nothing_revised())
              and answers_truly(entries, index.definition.fields, stored) {
            add_no_duplicate(revisions, index.definition, stored)
          }
        }
    }
  }
}

// Returns how many of the changes are accepted, and what they do to the records.
fn judge(catalog: Catalog, pages: Pages, changes: [Change]) -> (Outcome, List<Revision>) {
  claim if succeeds {
    result.1.all_distinct(revision => revision.id) and are_fit_to_write(result.1, catalog)
  }

  var batch = Batch(catalog, pages), outcome = Outcome { saved: 0, refusal: none }
  spec fresh = batch
  prove every stored: Contents {
    every keys in batch.unique_keys {
      if is_unique(keys.definition, stored, nothing_revised()) {
        keys.is_current(stored, batch.revisions)
      }
    }
  } by {
    unique_ready.fresh_is_current(keys, stored, batch.revisions)
  }

  for change in changes {
    invariant batch.follows(fresh)

    batch.add(pages, change) catch Refused(refusal) {
      outcome.refusal = refusal
      break
    }

    outcome.saved += 1
  }

  prove batch.follows(fresh)
  revisions = batch.net_revisions()
  prove every stored: Contents {
    every keys in batch.unique_keys {
      if batch.has_rows_of(stored) and keys.is_current(stored, batch.revisions) {
        add_no_duplicate(revisions, keys.definition, stored)
      }
    }
  } by {
    unique_ready.current_adds_no_duplicate(keys, stored, batch.revisions, revisions)
  }

  (outcome, revisions)
}

spec fn Batch.has_rows_of(self, stored: Contents) -> Bool {
  every _, revision in @revisions { begins_as_stored(revision, stored) }
}

// As far as the trees have been read rightly, this batch is as true to them as the earlier one was.
spec fn Batch.follows(self, earlier: Batch) -> Bool {
  @records.tree == earlier.records.tree
    and are_for_same_indexes(@unique_keys, earlier.unique_keys)
    and every stored: Contents {
      if earlier.records.tree.holds(stored) and earlier.has_rows_of(stored) {
        @has_rows_of(stored) and every at, keys in earlier.unique_keys {
          if keys.has_answered_truly(stored) and keys.is_current(stored, earlier.revisions) {
            @unique_keys[at].is_current(stored, @revisions)
          }
        }
      }
    }
}

fn Batch.new(catalog: Catalog, pages: Pages) -> Batch {
  claim if succeeds {
    result.records.tree == catalog.records
      and result.revisions.is_empty()
      and every keys in result.unique_keys { keys.is_fresh() }
  }

  // No unique index that's ready is left out.
  claim if succeeds {
    every _, index in catalog.indexes {
      if index.definition.is_unique and index.status is :ready(entries) {
        any keys in result.unique_keys { keys.is_for(index.definition, entries) }
      }
    }
  }

  // No other index can refuse a change.
  claim if succeeds {
    every keys in result.unique_keys {
      any _, index in catalog.indexes {
        index.definition.is_unique
          and index.status is :ready(entries)
          and keys.is_for(index.definition, entries)
      }
    }
  }

  var unique_keys = List<UniqueKeys>()
  for _, index in catalog.indexes {
    if index.definition.is_unique and index.status is :ready(entries) {
      unique_keys.push(UniqueKeys(index.definition, entries, pages))
    }
  }

  records = catalog.records.cursor(pages) catch Spoiled(spoiled) { fail spoiled.in_records() }
  Batch { records, unique_keys }
}

// A change that's refused has no effect on the batch.
fn Batch.add(edit self, pages: Pages, change: Change) {
  claim if succeeds or fails Refused(_) { @follows(old self) }

  // The record's stays are changed as the change says, and no past one is lost.
  claim if succeeds {
    any Batch.load(loaded, _, id) returned _ {
      id == change.id
        and loaded.revisions.get(id) is some(was)
        and @revisions.get(id) is some(now)
        and if is_orderly(was.after) {
          change.is_made(was.after, now.after) and change.loses_no_stay(was.after, now.after)
        }
    }
  }

  @load(pages, change.id) catch Spoiled(spoiled) { fail spoiled.in_records() }
  spec was = @revisions
  edit revision = @revisions.get(change.id) else panic("it has just been loaded")
  row = change.row_after(revision.after)
  unique_ready.move_keys(edit @unique_keys, pages, change.id, revision.after?.row, row)
  revision.after = change.record_after(revision.after.take(), row)
  prove every stored: Contents {
    is_one_change(
      stored,
      was,
      @revisions,
      change.id,
      was[change.id].after?.row,
      @revisions[change.id].after?.row,
    )
  }
}

// Reads the record into the batch, if this is its first change.
fn Batch.load(edit self, pages: Pages, id: Id) {
  claim if succeeds { @follows(old self) and @revisions.has(id) }

  if @revisions.has(id) { return }
  before = if @records.find(pages, record.key_of(id)) {
    stays.decode(@records.value())
  } else {
    none
  }

  @revisions[id] = Revision { id, before, after: before }
  prove every stored: Contents {
    if @records.tree.holds(stored) { @revisions[id].after?.row == stored_row(stored, id) }
  }

  prove every stored: Contents {
    every keys in @unique_keys {
      if @records.tree.holds(stored) and keys.is_current(stored, old @revisions) {
        keys.is_current(stored, @revisions)
      }
    }
  } by {
    unique_ready.only_rows_matter(keys, stored, old @revisions, @revisions)
  }
}

// Returns the revisions that change anything, in the order of their ids.
fn Batch.net_revisions(self) -> List<Revision> {
  claim result.all_distinct(revision => revision.id)
  claim every revision in result { @revisions.get(revision.id) == revision }
  claim every _, revision in @revisions {
    revision.before == revision.after or result.has(revision)
  }

  var revisions = @revisions.values()
  revisions.retain(revision => revision.before != revision.after)
  revisions.sort_by_int(revision => revision.id)
  revisions
}

spec fn is_stored_as(person: Record?, value: List<u8>?) -> Bool {
  if person is some(known) { value == known.encoded() } else { value is none }
}

fn write_records(edit turn: store.Turn, revisions: [Revision]) {
  // The records get the very rows and stays that the indexes are told of.
  claim if succeeds {
    any Tree.apply(records, _, edits) returned _ {
      records == turn.catalog.records
        and edits.size == revisions.size
        and every at, revision in revisions {
          edits[at].key == big_endian_bytes(revision.id, 8)
            and is_stored_as(revision.after, edits[at].value)
        }
    }
  }

  edits = revisions.map(revision => Edit {
    key: record.key_of(revision.id),
    value: revision.after?.encode(),
  })

  turn.catalog.records.apply(edit turn.pages, edits)
  turn.catalog.record_count += revisions.count(revision => revision.before is none)
  turn.catalog.record_count -= revisions.count(revision => revision.after is none)
  turn.catalog.past_stay_count += revisions.sum(revision => revision.after?.past.size else 0)
  turn.catalog.past_stay_count -= revisions.sum(revision => revision.before?.past.size else 0)
}

fn write_indexes(edit turn: store.Turn, revisions: [Revision]) {
  proved require revisions.all_distinct(revision => revision.id)
  claim if succeeds {
    every _, index in turn.catalog.indexes {
      any write_index(told, _, _, given) returned _ { told == index and given == revisions }
    }
  }

  for name, edit index in turn.catalog.indexes {
    write_index(edit index, edit turn.pages, turn.folder, revisions) catch Spoiled(spoiled) {
      fail spoiled.in_index(name)
    }
  }
}

fn write_index(edit index: Index, edit pages: Pages, folder: io.Folder, revisions: [Revision]) {
  proved require revisions.all_distinct(revision => revision.id)

  // A ready index gets the right edits in its tree, and any other gets them in its catch-up file.
  claim if succeeds and (old index).status is :ready(_) {
    any Tree.apply(entries, _, edits) returned _ {
      is_told(old index, revisions, edits) and index.status is :ready(now) and now == entries
    }
  }

  claim if succeeds and (old index).status is :building(_) {
    any Backlog.append(backlog, _, edits) returned _ {
      is_told(old index, revisions, edits)
        and index.status is :building(now)
        and now.backlog == backlog
    }
  }

  // An update doesn't move a build on, or back.
  claim if (old index).status is :building(was) {
    index.status is :building(now) and now.stage == was.stage and now.duplicates == was.duplicates
  }

  edits = index_edits.edits_for(index, revisions)
  match edit index.status {
    :ready(entries) => entries.apply(edit pages, tree.net_effect(edits))
    :building(build) => build.backlog.append(folder, edits)
  }
}
