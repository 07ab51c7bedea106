// Saves ordinary updates, many to a commit.
import ./change { Change, Revision }
import ./pages { Pages }
import ./record { Id, Refused }
import ./store
import ./tree { Cursor, Edit }

// The first `saved` changes are durable. If there's a refusal, it's of the one after them.
pub data Outcome { saved: Size, refusal: Refused? }

// The changes that have been accepted, and aren't in the trees yet.
type Batch { records: Cursor, revisions: Map<Id, Revision> = Map() }

// Makes the changes in order, up to the first that's refused. Each sees the ones before it, so the
// result doesn't depend on how a stream of changes is cut into batches.
pub fn apply(folder: Path, changes: [Change]) -> Outcome {
  var turn = store.begin(folder)
  var batch = Batch { records: turn.catalog.records.cursor(turn.pages) }
  var outcome = Outcome { saved: 0, refusal: none }
  for change in changes {
    batch.add(turn.pages, change) catch Refused(refusal) {
      outcome.refusal = refusal
      break
    }

    outcome.saved += 1
  }

  var revisions = batch.revisions.values()
  revisions.retain(revision => revision.before != revision.after)
  if revisions.is_empty() { return outcome }

  revisions.sort_by_int(revision => revision.id)
  write_records(edit turn, revisions)
  write_indexes(edit turn, revisions)
  turn.commit()
  outcome
}

fn Batch.add(edit self, pages: Pages, change: Change) {
  if not @revisions.has(change.id) {
    before = if @records.find(pages, record.key_of(change.id)) {
      copy @records.value()
    } else {
      none
    }

    @revisions[change.id] = Revision { id: change.id, before, after: before }
  }

  edit revision = @revisions.get(change.id) else panic("it has just been added")
  revision.after = change.row_after(copy revision.after)
}

fn write_records(edit turn: store.Turn, revisions: [Revision]) {
  edits = revisions.map(revision => Edit { key: record.key_of(revision.id), value: revision.after })
  turn.catalog.records.apply(edit turn.pages, edits)
  turn.catalog.record_count += revisions.count(revision => revision.before is none)
  turn.catalog.record_count -= revisions.count(revision => revision.after is none)
}

fn write_indexes(edit turn: store.Turn, revisions: [Revision]) {
  for _, edit index in turn.catalog.indexes {
    edits = index.edits_for(revisions)
    match edit index.status {
      :ready(entries) => entries.apply(edit turn.pages, tree.net_effect(edits))
      :building(build) => build.backlog.append(turn.folder, edits)
    }
  }
}
