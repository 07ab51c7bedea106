// Saves ordinary updates, many to a commit.
import ./catch_up { Backlog }
import ./change { Change, Revision }
import ./index { Definition, Index }
import ./pages { Pages }
import ./record { Id, Refused, Row, refused }
import ./store
import ./tree { Cursor, Edit, Tree }

// The first `saved` changes are durable. If there's a refusal, it's of the one after them.
pub data Outcome { saved: Size, refusal: Refused? }

// The changes that have been accepted, and aren't in the trees yet.
type Batch { records: Cursor, unique_keys: List<UniqueKeys>, revisions: Map<Id, Revision> = Map() }
  claim every id, revision in @revisions { revision.id == id }

// Who has each key of a unique index that's ready. `changed` has the batch's own changes, with none
// for a key that has been given up.
type UniqueKeys { definition: Definition, entries: Cursor, changed: Map<List<u8>, Id?> = Map() }

// Makes the changes in order, up to the first that's refused. Each sees the ones before it, so the
// result doesn't depend on how a stream of changes is cut into batches.
pub fn apply(folder: Path, changes: [Change]) -> Outcome {
  // Records are never committed without their indexes having been told of the same revisions.
  claim before store.Turn.commit(_) {
    any write_records(_, written) returned _ { write_indexes(revisions: written) returned _ }
  }

  var turn = store.begin(folder)
  var batch = Batch(turn)
  var outcome = Outcome { saved: 0, refusal: none }
  for change in changes {
    batch.add(turn.pages, change) catch Refused(refusal) {
      outcome.refusal = refusal
      break
    }

    outcome.saved += 1
  }

  var revisions = batch.revisions.values()
  revisions.retain(revision => revision.before != revision.after)
  if revisions.is_empty() { return outcome }

  revisions.sort_by_int(revision => revision.id)
  write_records(edit turn, revisions)
  write_indexes(edit turn, revisions)
  turn.commit()
  outcome
}

fn Batch.new(turn: store.Turn) -> Batch {
  var unique_keys = List<UniqueKeys>()
  for _, index in turn.catalog.indexes {
    if index.definition.is_unique and index.status is :ready(entries) {
      unique_keys.push(UniqueKeys {
        definition: index.definition,
        entries: entries.cursor(turn.pages),
      })
    }
  }

  Batch { records: turn.catalog.records.cursor(turn.pages), unique_keys }
}

// A change that's refused has no effect on the batch.
fn Batch.add(edit self, pages: Pages, change: Change) {
  if not @revisions.has(change.id) {
    before = if @records.find(pages, record.key_of(change.id)) {
      copy @records.value()
    } else {
      none
    }

    @revisions[change.id] = Revision { id: change.id, before, after: before }
  }

  edit revision = @revisions.get(change.id) else panic("it has just been added")
  after = change.row_after(copy revision.after)
  if after is some(row) {
    for edit keys in @unique_keys { keys.expect_free(pages, change.id, row) }
  }

  for edit keys in @unique_keys { keys.note(change.id, revision.after, after) }
  revision.after = after
}

fn UniqueKeys.expect_free(edit self, pages: Pages, id: Id, row: [u8]) {
  key = @definition.key(row)
  if @holder(pages, key) is some(holder) and holder != id {
    values = @definition.describe_key(key)
    fail refused("record {holder} already has {values}, and index {@definition.name} is unique")
  }
}

fn UniqueKeys.holder(edit self, pages: Pages, key: [u8]) -> Id? {
  if @changed.get(key) is some(holder) { return holder }
  @entries.seek(pages, key)
  if not @entries.has_entry() or index.key_in(@entries.key()) != key { return none }
  record.id_in(@entries.key())
}

fn UniqueKeys.note(edit self, id: Id, before: Row?, after: Row?) {
  if before is some(row) { @changed[@definition.key(row)] = none }
  if after is some(row) { @changed[@definition.key(row)] = id }
}

fn write_records(edit turn: store.Turn, revisions: [Revision]) {
  edits = revisions.map(revision => Edit { key: record.key_of(revision.id), value: revision.after })
  turn.catalog.records.apply(edit turn.pages, edits)
  turn.catalog.record_count += revisions.count(revision => revision.before is none)
  turn.catalog.record_count -= revisions.count(revision => revision.after is none)
}

fn write_indexes(edit turn: store.Turn, revisions: [Revision]) {
  proved require revisions.all_distinct(revision => revision.id)
  claim if succeeds {
    every _, index in turn.catalog.indexes {
      any write_index(told, _, _, given) returned _ { told == index and given == revisions }
    }
  }

  for _, edit index in turn.catalog.indexes {
    write_index(edit index, edit turn.pages, turn.folder, revisions)
  }
}

fn write_index(edit index: Index, edit pages: Pages, folder: Path, revisions: [Revision]) {
  proved require revisions.all_distinct(revision => revision.id)

  // A ready index gets the right edits in its tree, and any other gets them in its catch-up file.
  claim if succeeds and (old index).status is :ready(_) {
    any Tree.apply(entries, _, edits) returned _ {
      (old index).is_told(revisions, edits) and index.status is :ready(now) and now == entries
    }
  }

  claim if succeeds and (old index).status is :building(_) {
    any Backlog.append(backlog, _, edits) returned _ {
      (old index).is_told(revisions, edits)
        and index.status is :building(now)
        and now.backlog == backlog
    }
  }

  edits = index.edits_for(revisions)
  match edit index.status {
    :ready(entries) => entries.apply(edit pages, tree.net_effect(edits))
    :building(build) => build.backlog.append(folder, edits)
  }
}
