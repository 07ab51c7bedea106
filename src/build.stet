// Builds an index, a step to a turn. Each step is one commit, so updates come in between, and
// whoever takes the next step finds all that it needs in the store.
import ./catch_up { Backlog }
import ./conflicts { Conflicts }
import ./damage { IndexDamaged, Spoiled }
import ./definitions { Definition }
import ./entry_specs { are_by_id, are_entries_of, id_of }
import ./index { Build, Index, Scan, Status }
import ./pages { Pages }
import ./record { refused }
import ./site { Site }
import ./sorter { FanIn, Merge, Runs, StepSize }
import ./step_sizer { StepSizer }
import ./store { Turn }
import ./tree { Contents, Tree, has_same_effect }
import ./unique_building

pub data Limits { step_size: StepSize, fan_in: FanIn = 256 }

// An index as a step left it, with its conflicts if it's blocked.
pub data Progress { index: Index, conflicts: Conflicts?, sizer: StepSizer }

// Declares the index. From this commit on, updates are routed for it. Declaring it again in the
// same way does nothing.
pub fn create(site: Site, definition: Definition) {
  var turn = store.begin(site)
  if turn.catalog.indexes.get(definition.name) is some(existing) {
    if existing.definition == definition { return }
    fail refused("there's a different index named {definition.name}")
  }

  last_key = turn.catalog.records.last_key(turn.pages) catch Spoiled(spoiled) {
    fail spoiled.in_records()
  }

  last = last_key.map(key => Int(record.id_in(key))) else 0
  build = Build {
    stage: :scanning(Scan { last }, Runs {}),
    backlog: Backlog.create(site.folder, turn.pages.next_generation),
  }

  turn.catalog.indexes[definition.name] = Index { definition, status: :building(build) }
  turn.commit()
}

// Removes the index, even if it can't be read. The commit then finds its pages by elimination.
pub fn drop(site: Site, name: Str) {
  // Once it has a turn, nothing that it finds in a tree keeps it from committing.
  claim after store.begin(_) returned begun {
    not begun.catalog.indexes.has(name) or Turn.commit called
  }

  claim if succeeds { Turn.commit returned _ }

  // It gives up no tree but the index's own.
  claim before Tree.retire(tree, _) {
    any store.begin(_) returned begun {
      begun.catalog.indexes.get(name) is some(index) and index.trees().has(tree)
    }
  }

  // It writes no page, and commits the records and the other indexes as they were.
  claim never uses Pages.write
  claim before Turn.commit(turn) {
    any store.begin(_) returned begun {
      turn.catalog.records == begun.catalog.records
        and turn.catalog.record_count == begun.catalog.record_count
        and turn.catalog.past_stay_count == begun.catalog.past_stay_count
        and every other: Text {
          turn.catalog.indexes.get(other)
            == if other == name { none } else { begun.catalog.indexes.get(other) }
        }
    }
  }

  var turn = store.begin(site)

  // An earlier drop may have been killed between its commit and removing the catch-up file.
  if not turn.catalog.indexes.has(name) { remove_unused_files(turn) }
  for tree in find(turn, name).trees() {
    tree.retire(edit turn.pages) catch _ { turn.pages.space.may_have_strays = true }
  }

  turn.catalog.indexes.retain((other, _) => other != name)
  turn.commit()
  remove_unused_files(turn)
}

// Takes the build's next step, if it has one. `sizer` is from the caller's last step.
pub fn step(
  site: Site,
  name: Str,
  limits: Limits,
  take sizer: StepSizer = StepSizer(),
) -> Progress {
  // A step that's reported has been committed.
  claim if succeeds {
    after advance(_, _, _, _) returned status {
      result.index.status == status
        and any Turn.commit(committed) returned _ {
          committed.catalog.indexes.get(name) == result.index
        }
    }
  }

  // The step goes by the definition that was saved with the index.
  claim before advance(turn, definition, _, _) {
    turn.catalog.indexes.get(name)?.definition == definition
  }

  // Only this index is blamed, and never for what its scan met in the records.
  claim if fails IndexDamaged(damage) { damage.name == name and scan_on never failed _ }

  var turn = store.begin(site)
  var index = find(turn, name)
  if index.status is :building(build) {
    step_size =
      sizer.next_size(build, turn.catalog.most_entries(index.definition), limits.step_size)
    sized = Limits { ..limits, step_size }
    index.status = advance(edit turn, index.definition, build, sized) catch Spoiled(spoiled) {
      fail spoiled.in_index(name)
    }

    turn.catalog.indexes[name] = index
    turn.commit()
  }

  if index.status is :ready(_) { remove_unused_files(turn) }
  Progress { index, conflicts: conflicts.find(site.folder, index), sizer }
}

fn find(turn: Turn, name: Str) -> Index {
  turn.catalog.indexes.get(name) else fail refused("there's no index named {name}")
}

// The index is ready only if the record is empty, and otherwise keeps it for the next step.
spec fn goes_by(status: Status, duplicates_on_record: Tree) -> Bool {
  match status {
    :ready(_) => duplicates_on_record.root is none
    :building(build) => build.duplicates == duplicates_on_record
  }
}

// The scan is where it was before this step, or where `scan_on` left it.
spec fn has_scanned_to(before: Build, now: Scan) -> Bool {
  before.stage is :scanning(was, _)
    and (now == was or any scan_on(moved, _, _, _) returned _ { moved == now })
}

// The tree is the output of a merge that has ended, or that with this step's catch-up edits.
spec fn has_put_all_in(before: Build, entries: Tree) -> Bool {
  match before.stage {
    :scanning(_, _) => false
    :merging(_) => any Merge.step(merge, _, _) returned _ {
      merge.inputs.is_empty() and merge.output == entries
    }
    :catching_up(_) => any Tree.apply(edited, _, _) returned _ { edited == entries }
  }
}

// With those that this step took from the catch-up file, `total` entries have been taken.
spec fn has_taken(before: Build, total: Int) -> Bool {
  before.backlog.merged == total
    or any Backlog.take_oldest(_, _, _) returned taken {
      before.backlog.merged + taken.size == total
    }
}

fn advance(edit turn: Turn, definition: Definition, take build: Build, limits: Limits) -> Status {
  // Searches get the index only with nothing left to scan, to merge or to catch up.
  claim if succeeds and result is :ready(entries) {
    has_put_all_in(old build, entries) and has_taken(old build, (old build).backlog.added)
  }

  // Otherwise no progress is recorded that wasn't made.
  claim if succeeds and result is :building(left) {
    left.backlog.added == (old build).backlog.added
      and has_taken(old build, left.backlog.merged)
      and match left.stage {
        :scanning(scan, _) => has_scanned_to(old build, scan)
        :merging(_) => (old build).stage is :merging(_) or Runs.final_merge returned _
        :catching_up(entries) => has_put_all_in(old build, entries)
      }
  }

  // What the scan takes goes into a run, and the final merge waits for the scan's end.
  claim if succeeds {
    after scan_on(_, _, _, _) returned entries { Runs.add(entries: entries) returned _ }
  }

  claim before scan_on(_, _, _, limit) { limit == limits.step_size }
  claim before Runs.final_merge(_) {
    any scan_on(scan, _, _, _) returned _ { scan.passed == scan.last }
  }

  // What's taken from the catch-up file is made in the tree, to the same effect as in order.
  claim if succeeds {
    after Backlog.take_oldest(_, _, _) returned taken {
      any Tree.apply(_, _, edits) returned _ { has_same_effect(edits, taken) }
    }
  }

  // For a unique index, whatever is merged or caught up is then looked at for duplicates, and the
  // switch goes by what that leaves on record.
  claim if succeeds and definition.is_unique and (old build).stage is :merging(merge) {
    any Merge.step(_, _, _) returned merged {
      any unique_building.note_merged(keys, _, judge, previous, given) returned _ {
        judge == definition and previous == merge.last and given == merged and goes_by(result, keys)
      }
    }
  }

  claim if succeeds and definition.is_unique and (old build).stage is :catching_up(_) {
    any Tree.apply(entries, _, edits) returned _ {
      any unique_building.recheck(keys, _, judge, judged, made) returned _ {
        judge == definition and judged == entries and made == edits and goes_by(result, keys)
      }
    }
  }

  match edit build.stage {
    :scanning(_, runs) if runs.merging is not none => {
      runs.merge_step(edit turn.pages, limits.step_size, limits.fan_in)
    }
    :scanning(scan, runs) => {
      entries = scan_on(edit scan, turn, definition, limits.step_size) catch Spoiled(spoiled) {
        fail spoiled.in_records()
      }

      runs.add(edit turn.pages, entries, limits.fan_in)
      if scan.passed == scan.last { build.stage = :merging(runs.final_merge()) }
    }
    :merging(merge) => {
      previous = copy merge.last
      merged = merge.step(edit turn.pages, limits.step_size)
      if definition.is_unique {
        unique_building.note_merged(
          edit build.duplicates,
          edit turn.pages,
          definition,
          previous,
          merged,
        )
      }

      if merge.is_done() { build.stage = :catching_up(merge.output) }
    }
    :catching_up(entries) => {
      edits = tree.net_effect(build.backlog.take_oldest(turn.folder, limits.step_size))
      entries.apply(edit turn.pages, edits)
      if definition.is_unique {
        unique_building.recheck(edit build.duplicates, edit turn.pages, definition, entries, edits)
      }
    }
  }

  // The switch is in the step's own commit, so no update can come between the two.
  build.switch_if_allowed()
}

// How many of the entries are of records that come before this one.
spec fn count_before(entries: [List<u8>], id: Int) -> Int {
  entries.count(entry => id_of(entry) < id)
}

// Returns the entries of the next records, and moves the scan past them. It takes all of a record's
// entries or none, so the last record can take it over the limit.
fn scan_on(edit scan: Scan, turn: Turn, definition: Definition, limit: StepSize) -> List<List<u8>> {
  spec start = old scan.passed
  require scan.passed <= scan.last

  // The scan moves only past records whose entries it has taken, and takes no others.
  claim every stored: Contents {
    if succeeds and turn.catalog.records.holds(stored) and are_by_id(stored) {
      are_entries_of(result, definition, stored, start, scan.passed)
    }
  }

  // It never goes back or changes its end, and it gets to the end unless the step is full.
  claim scan.last == old scan.last and start <= scan.passed
  claim if succeeds { scan.passed == scan.last or result.size >= limit }

  // It stops at the first record that brings it to its size: each was taken while there was still
  // room, and unless the scan is over, it's left at the last of them.
  claim if succeeds {
    (every entry in result { count_before(result, id_of(entry)) < limit })
      and (scan.passed == scan.last or count_before(result, scan.passed) < limit)
  }

  // So if each record has one entry, no step takes more than its size.
  claim if succeeds and not definition.takes_past_stays() { result.size <= limit }

  var entries = List<List<u8>>()
  if scan.passed == scan.last { return entries }

  var records = turn.catalog.records.cursor(turn.pages, record.key_of(scan.passed + 1))
  while records.has_entry() and scan.will_meet(record.id_in(records.key())) {
    invariant start <= scan.passed
    invariant every entry in entries { id_of(entry) <= scan.passed }
    invariant every id: Int {
      if id <= scan.passed { count_before(entries, id) < limit }
    }

    invariant definition.takes_past_stays() or entries.size <= limit
    invariant every stored: Contents {
      if turn.catalog.records.holds(stored) and are_by_id(stored) {
        records.is_right(stored)
          and (every key, _ in stored {
            records.goal.is_reached_by(key) == (id_of(key) > scan.passed)
          })
          and are_entries_of(entries, definition, stored, start, scan.passed)
      }
    }

    if entries.size >= limit { return entries }
    id = record.id_in(records.key())
    definition.add_entries(edit entries, id, records.value())
    scan.passed = id
    records.advance(turn.pages)
  }

  prove every stored: Contents {
    if turn.catalog.records.holds(stored) and are_by_id(stored) {
      are_entries_of(entries, definition, stored, start, scan.last)
    }
  } by {
    entry_specs.gap_has_no_entries(entries, definition, stored, start, scan.passed, scan.last)
  }

  scan.passed = scan.last
  entries
}

fn remove_unused_files(turn: Turn) {
  catch_up.remove_all_but(turn.folder, turn.catalog.backlogs())
}
