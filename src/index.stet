// What an index is, how far its build has come, and where an update's entries have to go.
import system
import ./catch_up { Backlog }
import ./change { Revision }
import ./definitions { Definition }
import ./entry_specs { id_of }
import ./record { Id }
import ./sorter { Merge, Runs }
import ./tree { Edit, Tree, is_present_after }

pub data Index { definition: Definition, status: Status }

// A search can only get at an index's tree once it's ready.
pub type Status = building(Build) | ready(Tree)

// `duplicates` has the keys that several of the merged entries share, if the index is unique and
// doesn't ignore them.
pub data Build { stage: Stage, backlog: Backlog, duplicates: Tree = Tree {} }

// The scan sorts what it meets into runs, the runs are merged into one tree, and then the
// catch-up file is merged into that.
pub type Stage = scanning(Scan, Runs) | merging(Merge) | catching_up(Tree)

pub type Position = Int where it >= 0

// The scan has yet to pass the ids above `passed`, up to `last`. That was the highest id when the
// index was created, so new records above it don't make the scan any longer.
pub data Scan { passed: Position = 0, last: Position }

pub fn Scan.will_meet(self, id: Id) -> Bool { @passed < id <= @last }

// The index has exactly the entries of the records as they are now.
pub fn Build.has_caught_up(self) -> Bool { @stage is :catching_up(_) and @backlog.waiting() == 0 }

pub fn Build.is_blocked(self) -> Bool { @has_caught_up() and @duplicates.root is not none }

// Hands the index over to searches, if nothing stands in the way.
pub fn Build.switch_if_allowed(take self) -> Status {
  // The switch comes exactly when every entry has been merged and no duplicate is on record.
  claim (result is :ready(_))
    == ((old self).stage is :catching_up(_)
      and (old self).backlog.merged == (old self).backlog.added
      and (old self).duplicates.root is none)

  claim if result is :ready(entries) {
    (old self).stage is :catching_up(built) and built == entries
  }

  claim if result is :building(build) { build == old self }

  if @stage is :catching_up(entries) and @has_caught_up() and not @is_blocked() {
    :ready(entries)
  } else {
    :building(self)
  }
}

// Whether the index has to be told that this record has changed. It needn't be if the scan is
// going to meet the record anyway, since the scan reads it as it is by then.
pub fn Index.needs_telling(self, id: Id) -> Bool {
  not (@status is :building(Build { stage: :scanning(scan, _), .. }) and scan.will_meet(id))
}

spec fn Index.has_scan_yet_to_reach(self, id: Id) -> Bool {
  @status is :building(build)
    and build.stage is :scanning(scan, _)
    and id > scan.passed
    and id <= scan.last
}

// After the edits, the record is under its new keys and under no other. If the scan will meet it,
// it's left to the scan.
spec fn Index.is_told_of(self, revision: Revision, edits: [Edit]) -> Bool {
  every entry: List<u8> {
    if id_of(entry) == revision.id {
      if @has_scan_yet_to_reach(revision.id) {
        not is_present_after(edits, entry, false)
      } else {
        is_present_after(edits, entry, @definition.is_entry_of(revision.id, revision.before, entry))
          == @definition.is_entry_of(revision.id, revision.after, entry)
      }
    }
  }
}

// The edits tell the index of each revision, and leave all other records' entries as they were.
pub spec fn Index.is_told(self, revisions: [Revision], edits: [Edit]) -> Bool {
  (every revision in revisions { @is_told_of(revision, edits) }) and every entry: List<u8> {
    if every revision in revisions { revision.id != id_of(entry) } {
      is_present_after(edits, entry, true) and not is_present_after(edits, entry, false)
    }
  }
}

// Returns the entries that the revisions remove from the index, and those that they add.
pub fn Index.edits_for(self, revisions: [Revision]) -> List<Edit> {
  proved require revisions.all_distinct(revision => revision.id)
  claim @is_told(revisions, result)

  var edits = List<Edit>()
  for at, revision in revisions {
    invariant @is_told(revisions[..at], edits)

    more = @edits_for_one(revision)

    edits += more
  }

  edits
}

fn Index.edits_for_one(self, revision: Revision) -> List<Edit> {
  // What the scan will meet is left to the scan.
  claim if @has_scan_yet_to_reach(revision.id) { result.is_empty() }

  // Any other record ends up under its new keys, and under no other.
  claim if not @has_scan_yet_to_reach(revision.id) {
    every entry: List<u8> {
      is_present_after(result, entry, @definition.is_entry_of(revision.id, revision.before, entry))
        == @definition.is_entry_of(revision.id, revision.after, entry)
    }
  }

  claim every each in result { id_of(each.key) == revision.id }

  if not @needs_telling(revision.id) { return [] }
  old_entries = @definition.entries_of(revision.id, revision.before)
  new_entries = @definition.entries_of(revision.id, revision.after)
  edits_between(old_entries, new_entries)
}

// An entry that's in both lists gets no edit, so a move adds little to the catch-up file.
fn edits_between(before: [List<u8>], after: [List<u8>]) -> List<Edit> {
  proved require before.is_sorted() and after.is_sorted()
  claim every entry: List<u8> {
    is_present_after(result, entry, before.has(entry)) == after.has(entry)
  }

  claim every each in result { before.has(each.key) != after.has(each.key) }

  var edits = List<Edit>()
  for at, key in before {
    invariant every each in edits {
      before.has(each.key) and not after.has(each.key) and each.value is none
    }

    invariant every done in before[..at] {
      after.has(done) or any each in edits { each.key == done }
    }

    if not is_among(after, key) { edits.push(Edit { key, value: none }) }
  }

  for at, key in after {
    invariant every each in edits {
      before.has(each.key) != after.has(each.key) and (each.value is none) == before.has(each.key)
    }

    // As with the removals above, each new entry so far has its edit.
    invariant every done in after[..at] {
      before.has(done) or any each in edits { each.key == done }
    }

    if not is_among(before, key) { edits.push(Edit { key, value: [] }) }
  }

  edits
}

fn is_among(entries: [List<u8>], entry: [u8]) -> Bool {
  proved require entries.is_sorted()
  claim result == entries.has(entry)

  entries.get(entries.partition_point(each => each[..] < entry)) == entry
}

pub fn Index.trees(self) -> List<Tree> {
  match @status {
    :ready(entries) => [entries]
    :building(build) => [build.duplicates] + match build.stage {
      :scanning(_, runs) => runs.trees()
      :merging(merge) => merge.trees()
      :catching_up(entries) => [entries]
    }
  }
}

pub fn Index.describe(self) -> Text {
  // The name has an argument's escapes. An older program may have saved one that isn't UTF-8.
  name = system.raw_name_bytes(@definition.name).into_text() else @definition.name
  fields = @definition.fields.map(field => "{field.name}").join(", ")
  kind = if @definition.is_unique { "unique index" } else { "index" }
  skipping = if @definition.skips_empty { " (skips empty values)" } else { "" }
  progress = match @status {
    :ready(_) => "ready"
    :building(build) if build.is_blocked() => "blocked by conflicting records"
    :building(build) => "{build.stage.describe()}; {build.backlog.waiting()} to catch up"
  }

  "{kind} {name} on {fields}{skipping}: {progress}"
}

fn Stage.describe(self) -> Text {
  match self {
    :scanning(scan, runs) => {
      merging =
        runs.merging.map(((merge, _)) => ", merging its runs, {merge.written} entries written")
      "scanning, past id {scan.passed} of {scan.last}{merging else ""}"
    }
    :merging(merge) => "merging, {merge.written} entries written"
    :catching_up(_) => "merged"
  }
}
