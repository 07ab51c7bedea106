// An index as it's saved: how far its build has come, or that it's ready.
import ./catch_up { Backlog }
import ./definitions { Definition }
import ./record { Id }
import ./sorter { Merge, Runs }
import ./tree { Tree }

pub data Index { definition: Definition, status: Status }

// A search can only get at an index's tree once it's ready.
pub type Status = building(Build) | ready(Tree)

// `duplicates` has the keys that several of the merged entries share, if the index is unique and
// doesn't ignore them.
pub data Build { stage: Stage, backlog: Backlog, duplicates: Tree = Tree {} }

// The scan sorts what it meets into runs, the runs are merged into one tree, and then the
// catch-up file is merged into that.
pub type Stage = scanning(Scan, Runs) | merging(Merge) | catching_up(Tree)

pub type Position = Int where it >= 0

// The scan has yet to pass the ids above `passed`, up to `last`. That was the highest id when the
// index was created, so new records above it don't make the scan any longer.
pub data Scan { passed: Position = 0, last: Position }

pub fn Scan.will_meet(self, id: Id) -> Bool { @passed < id <= @last }

// The index has exactly the entries of the records as they are now.
fn Build.has_caught_up(self) -> Bool { @stage is :catching_up(_) and @backlog.waiting() == 0 }

pub fn Build.is_blocked(self) -> Bool { @has_caught_up() and @duplicates.root is not none }

// Hands the index over to searches, if nothing stands in the way.
pub fn Build.switch_if_allowed(take self) -> Status {
  // The switch comes exactly when every entry has been merged and no duplicate is on record.
  claim (result is :ready(_))
    == ((old self).stage is :catching_up(_)
      and (old self).backlog.merged == (old self).backlog.added
      and (old self).duplicates.root is none)

  claim if result is :ready(entries) {
    (old self).stage is :catching_up(built) and built == entries
  }

  claim if result is :building(build) { build == old self }

  if @stage is :catching_up(entries) and @has_caught_up() and not @is_blocked() {
    :ready(entries)
  } else {
    :building(self)
  }
}

// Whether the index has to be told that this record has changed. It needn't be if the scan is
// going to meet the record anyway, since the scan reads it as it is by then.
pub fn Index.needs_telling(self, id: Id) -> Bool {
  not (@status is :building(Build { stage: :scanning(scan, _), .. }) and scan.will_meet(id))
}

pub fn Index.trees(self) -> List<Tree> {
  match @status {
    :ready(entries) => [entries]
    :building(build) => [build.duplicates] + match build.stage {
      :scanning(_, runs) => runs.trees()
      :merging(merge) => merge.trees()
      :catching_up(entries) => [entries]
    }
  }
}
