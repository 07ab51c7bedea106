// What an index is, how far its build has come, and where an update's entries have to go.
import system
import ./catch_up { Backlog }
import ./change { Revision }
import ./entry_specs { entry_for, id_of, is_an_entry, is_ignored, key_for, key_of_entry }
import ./record { Field, Id }
import ./sorter { Merge, Runs }
import ./stays { Record, Stay, past_of, row_of }
import ./tree { Edit, Tree, is_present_after }

pub type Fields = List<Field> where it.size > 0

pub data Definition {
  name: Text,
  fields: Fields,
  is_unique: Bool = false,
  skips_empty: Bool = false,  // a record with an empty field is no duplicate of any other
}

pub data Index { definition: Definition, status: Status }

// A search can only get at an index's tree once it's ready.
pub type Status = building(Build) | ready(Tree)

// `duplicates` has the keys that several of the merged entries share, if the index is unique and
// doesn't ignore them.
pub data Build { stage: Stage, backlog: Backlog, duplicates: Tree = Tree {} }

// The scan sorts what it meets into runs, the runs are merged into one tree, and then the
// catch-up file is merged into that.
pub type Stage = scanning(Scan, Runs) | merging(Merge) | catching_up(Tree)

pub type Position = Int where it >= 0

// The scan has yet to pass the ids above `passed`, up to `last`. That was the highest id when the
// index was created, so new records above it don't make the scan any longer.
pub data Scan { passed: Position = 0, last: Position }

pub fn Scan.will_meet(self, id: Id) -> Bool { @passed < id <= @last }

// The index has exactly the entries of the records as they are now.
pub fn Build.has_caught_up(self) -> Bool { @stage is :catching_up(_) and @backlog.waiting() == 0 }

pub fn Build.is_blocked(self) -> Bool { @has_caught_up() and @duplicates.root is not none }

// Hands the index over to searches, if nothing stands in the way.
pub fn Build.switch_if_allowed(take self) -> Status {
  // The switch comes exactly when every entry has been merged and no duplicate is on record.
  claim (result is :ready(_))
    == ((old self).stage is :catching_up(_)
      and (old self).backlog.merged == (old self).backlog.added
      and (old self).duplicates.root is none)

  claim if result is :ready(entries) {
    (old self).stage is :catching_up(built) and built == entries
  }

  claim if result is :building(build) { build == old self }

  if @stage is :catching_up(entries) and @has_caught_up() and not @is_blocked() {
    :ready(entries)
  } else {
    :building(self)
  }
}

fn Definition.has_stay_field(self) -> Bool { @fields.any(field => field.is_of_stay) }

// Whether a past stay has an entry of its own. In a unique index, that would pass for a duplicate.
pub fn Definition.takes_past_stays(self) -> Bool { @has_stay_field() and not @is_unique }

// Whether the index has the entry of each record as it was on any day.
pub fn Definition.covers_every_day(self) -> Bool {
  claim result == not (@is_unique and (@fields.has(:address) or @fields.has(:moved_in)))

  @takes_past_stays() or not @has_stay_field()
}

// The record's values for the index, each followed by a zero. No value has one, so keys sort by
// their first field, then by their second, and so on.
pub fn Definition.key(self, row: [u8]) -> List<u8> {
  claim result == key_for(@fields, row)

  var key = List<u8>()
  for field in @fields {
    key.extend(field.value_in(row))
    key.push(0)
  }

  key
}

// Whether any number of records may share the key, even though the index is unique. They still have
// their entries, so that a search finds them.
pub fn Definition.ignores(self, key: [u8]) -> Bool {
  claim result == is_ignored(self, key)

  if not @skips_empty { return false }
  for at, byte in key {
    if byte == 0 and (at == 0 or key[at - 1] == 0) { return true }
  }

  false
}

// An entry is a key followed by an id, so two records never have the same one.
fn Definition.entry(self, id: Id, row: [u8]) -> List<u8> {
  claim result == entry_for(@fields, id, row) and id_of(result) == id

  var entry = @key(row)
  entry.put_be64(u64(id))
  entry
}

// Returns all of a record's entries, in order. Stays that have the same key share one.
fn Definition.entries(self, id: Id, row: [u8], past: [Stay]) -> List<List<u8>> {
  claim every entry: List<u8> { result.has(entry) == is_an_entry(self, id, row, past, entry) }
  claim every entry in result { id_of(entry) == id }
  claim result.is_sorted()

  var entries: List<List<u8>> = [@entry(id, row)]
  if past.is_empty() or not @takes_past_stays() { return entries }
  for stay in past { entries.push(@entry(id, stays.during(row, stay))) }
  entries.sort()
  entries.dedup()
  entries
}

// Adds the entries of a record as it's stored. Most have just one, which needs no list of its own.
pub fn Definition.add_entries(self, edit entries: List<List<u8>>, id: Id, stored: [u8]) {
  claim every entry: List<u8> {
    entries.has(entry)
      == ((old entries).has(entry) or is_an_entry(self, id, row_of(stored), past_of(stored), entry))
  }

  // They go on the end, and there's just one unless past stays have their own.
  claim (old entries).is_prefix_of(entries)
    and every entry in entries[(old entries).size..] { id_of(entry) == id }
  claim @takes_past_stays() or entries.size == old entries.size + 1

  row = stays.row_in(stored)
  if stays.has_past(stored) and @takes_past_stays() {
    entries += @entries(id, row, stays.past_in(stored))
  } else {
    entries.push(@entry(id, row))
  }
}

pub fn key_in(entry: [u8]) -> [u8] {
  claim result == key_of_entry(entry)

  entry[..entry.size - 8]
}

// Returns the key as the conditions that would find it.
pub fn Definition.describe_key(self, key: [u8]) -> Text {
  values = key.split(0).list()
  List.filled_by(@fields.size, at => "{@fields[at].name}={values[at].utf8_lossy()}").join(", ")
}

// Whether the index has to be told that this record has changed. It needn't be if the scan is
// going to meet the record anyway, since the scan reads it as it is by then.
pub fn Index.needs_telling(self, id: Id) -> Bool {
  not (@status is :building(Build { stage: :scanning(scan, _), .. }) and scan.will_meet(id))
}

spec fn Index.has_scan_yet_to_reach(self, id: Id) -> Bool {
  @status is :building(build)
    and build.stage is :scanning(scan, _)
    and id > scan.passed
    and id <= scan.last
}

// Whether this is an entry that the record has, if there is such a record.
spec fn Definition.is_entry_of(self, id: Id, person: Record?, entry: [u8]) -> Bool {
  person is some(known) and is_an_entry(self, id, known.row, known.past, entry)
}

// After the edits, the record is under its new keys and under no other. If the scan will meet it,
// it's left to the scan.
spec fn Index.is_told_of(self, revision: Revision, edits: [Edit]) -> Bool {
  every entry: List<u8> {
    if id_of(entry) == revision.id {
      if @has_scan_yet_to_reach(revision.id) {
        not is_present_after(edits, entry, false)
      } else {
        is_present_after(edits, entry, @definition.is_entry_of(revision.id, revision.before, entry))
          == @definition.is_entry_of(revision.id, revision.after, entry)
      }
    }
  }
}

// The edits tell the index of each revision, and leave all other records' entries as they were.
pub spec fn Index.is_told(self, revisions: [Revision], edits: [Edit]) -> Bool {
  (every revision in revisions { @is_told_of(revision, edits) }) and every entry: List<u8> {
    if every revision in revisions { revision.id != id_of(entry) } {
      is_present_after(edits, entry, true) and not is_present_after(edits, entry, false)
    }
  }
}

// Returns the entries that the revisions remove from the index, and those that they add.
pub fn Index.edits_for(self, revisions: [Revision]) -> List<Edit> {
  proved require revisions.all_distinct(revision => revision.id)
  claim @is_told(revisions, result)

  var edits = List<Edit>()
  for at, revision in revisions {
    invariant @is_told(revisions[..at], edits)

    more = @edits_for_one(revision)

    edits += more
  }

  edits
}

fn Index.edits_for_one(self, revision: Revision) -> List<Edit> {
  // What the scan will meet is left to the scan.
  claim if @has_scan_yet_to_reach(revision.id) { result.is_empty() }

  // Any other record ends up under its new keys, and under no other.
  claim if not @has_scan_yet_to_reach(revision.id) {
    every entry: List<u8> {
      is_present_after(result, entry, @definition.is_entry_of(revision.id, revision.before, entry))
        == @definition.is_entry_of(revision.id, revision.after, entry)
    }
  }

  claim every each in result { id_of(each.key) == revision.id }

  if not @needs_telling(revision.id) { return [] }
  old_entries = @definition.entries_of(revision.id, revision.before)
  new_entries = @definition.entries_of(revision.id, revision.after)
  edits_between(old_entries, new_entries)
}

fn Definition.entries_of(self, id: Id, person: Record?) -> List<List<u8>> {
  claim every entry: List<u8> { result.has(entry) == @is_entry_of(id, person, entry) }
  claim result.is_sorted() and every entry in result { id_of(entry) == id }

  if person is some(known) { @entries(id, known.row, known.past) } else { [] }
}

// An entry that's in both lists gets no edit, so a move adds little to the catch-up file.
fn edits_between(before: [List<u8>], after: [List<u8>]) -> List<Edit> {
  proved require before.is_sorted() and after.is_sorted()
  claim every entry: List<u8> {
    is_present_after(result, entry, before.has(entry)) == after.has(entry)
  }

  claim every each in result { before.has(each.key) != after.has(each.key) }

  var edits = List<Edit>()
  for at, key in before {
    invariant every each in edits {
      before.has(each.key) and not after.has(each.key) and each.value is none
    }

    invariant every done in before[..at] {
      after.has(done) or any each in edits { each.key == done }
    }

    if not is_among(after, key) { edits.push(Edit { key, value: none }) }
  }

  for at, key in after {
    invariant every each in edits {
      before.has(each.key) != after.has(each.key) and (each.value is none) == before.has(each.key)
    }

    // As with the removals above, each new entry so far has its edit.
    invariant every done in after[..at] {
      before.has(done) or any each in edits { each.key == done }
    }

    if not is_among(before, key) { edits.push(Edit { key, value: [] }) }
  }

  edits
}

fn is_among(entries: [List<u8>], entry: [u8]) -> Bool {
  proved require entries.is_sorted()
  claim result == entries.has(entry)

  entries.get(entries.partition_point(each => each[..] < entry)) == entry
}

pub fn Index.trees(self) -> List<Tree> {
  match @status {
    :ready(entries) => [entries]
    :building(build) => [build.duplicates] + match build.stage {
      :scanning(_, runs) => runs.trees()
      :merging(merge) => merge.trees()
      :catching_up(entries) => [entries]
    }
  }
}

pub fn Index.describe(self) -> Text {
  // The name has an argument's escapes. An older program may have saved one that isn't UTF-8.
  name = system.raw_name_bytes(@definition.name).into_text() else @definition.name
  fields = @definition.fields.map(field => "{field.name}").join(", ")
  kind = if @definition.is_unique { "unique index" } else { "index" }
  skipping = if @definition.skips_empty { " (skips empty values)" } else { "" }
  progress = match @status {
    :ready(_) => "ready"
    :building(build) if build.is_blocked() => "blocked by conflicting records"
    :building(build) => "{build.stage.describe()}; {build.backlog.waiting()} to catch up"
  }

  "{kind} {name} on {fields}{skipping}: {progress}"
}

fn Stage.describe(self) -> Text {
  match self {
    :scanning(scan, runs) => {
      merging =
        runs.merging.map(((merge, _)) => ", merging its runs, {merge.written} entries written")
      "scanning, past id {scan.passed} of {scan.last}{merging else ""}"
    }
    :merging(merge) => "merging, {merge.written} entries written"
    :catching_up(_) => "merged"
  }
}
