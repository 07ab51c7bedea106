// The report of the records that keep a unique index from being switched on.
import io
import ./damage { Spoiled }
import ./definitions { Definition }
import ./holders
import ./index { Index }
import ./record { Id }
import ./stays
import ./store { Snapshot }
import ./tree { Tree }

// A unique index can't be switched on, since records share this many of its keys.
pub data Blocked { conflicts: Size }

// `view` is the registry at the moment that the index was found to be blocked. So the report has
// the very records that blocked it, whatever has happened to them since.
pub type Conflicts { view: Snapshot, definition: Definition, shared_keys: Tree, entries: Tree }

// Returns none unless the index is blocked. Call it during the turn that read or saved the index.
pub fn find(folder: io.Folder, index: Index) -> Conflicts? {
  :building(build) = index.status else return none
  :catching_up(entries) = build.stage else return none
  if not build.is_blocked() { return none }
  view = store.snapshot(folder)
  Conflicts { view, definition: index.definition, shared_keys: build.duplicates, entries }
}

// Passes on each key that's shared, with the ids of the records that share it.
pub fn Conflicts.for_each<E>(self, found: fn([u8], [Id]) fails E) {
  pages = @view.pages
  {
    var keys = @shared_keys.cursor(pages), entries = @entries.cursor(pages)
    while keys.has_entry() {
      found(keys.key(), holders.list(edit entries, pages, keys.key()))
      keys.advance(pages)
    }
  } catch Spoiled(spoiled) {
    fail spoiled.in_index(@definition.name)
  }
}

// Prints the records, in a group for each key that's shared, and returns how many groups there are.
pub fn Conflicts.print(self) -> Size {
  var records = @view.catalog.records.cursor(@view.pages) catch Spoiled(spoiled) {
    fail spoiled.in_records()
  }

  var count = 0
  io.with_stdout(add => @for_each((key, ids) => {
    add("{ids.size} records have {@definition.describe_key(key)}\n")
    for id in ids {
      stored = @view.indexed_record(edit records, id) catch Spoiled(spoiled) {
        fail spoiled.in_index(@definition.name)
      }

      add(record.line(id, stays.row_in(stored)))
    }

    count += 1
  }))

  count
}
