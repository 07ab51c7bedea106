// An external sort that can stop after any step. Each sorted run is a tree, and all that a later
// step needs is in these values, which are saved with the store's state.
import ./pages { Pages }
import ./tree { Cursor, Edit, Tree }

pub type StepSize = Size where it >= 1
pub type FanIn = Size where it >= 2

// A merge of runs that have no entry in common. `last` is the latest entry in `output`.
pub data Merge {
  inputs: List<Tree>,
  output: Tree = Tree {},
  last: List<u8>? = none,
  written: Size = 0,
}

pub fn Merge.is_done(self) -> Bool { @inputs.is_empty() }

// The inputs' entries from this one on aren't in the output yet.
pub fn Merge.resume_at(self) -> List<u8> {
  if @last is some(last) { concat([last, "\u{0}"]) } else { [] }
}

// Adds the next entries to the output, up to `limit` of them, and returns them.
pub fn Merge.step(edit self, edit pages: Pages, limit: StepSize) -> List<Edit> {
  resume_at = @resume_at()
  var cursors = @inputs.map(input => input.cursor(pages, resume_at))
  cursors.retain(cursor => cursor.has_entry())

  var queue = Heap.of(List.filled_by(cursors.size, at => at), (a, b) => is_ahead(cursors, a, b))
  var edits = List<Edit>()
  while edits.size < limit and queue.peek() is some(first) {
    at = copy first
    edits.push(Edit { key: cursors[at].key(), value: [] })
    cursors[at].advance(pages)
    if cursors[at].has_entry() {
      queue.replace_first(at, (a, b) => is_ahead(cursors, a, b))
    } else {
      queue.pop((a, b) => is_ahead(cursors, a, b))
    }
  }

  @output.apply(edit pages, edits)
  @written += edits.size
  if edits.last() is some(latest) { @last = latest.key }
  if queue.is_empty() {
    for input in replace(edit @inputs, []) { input.retire(edit pages) }
  }

  edits
}

fn is_ahead(cursors: [Cursor], a: Int, b: Int) -> Bool { cursors[a].key() < cursors[b].key() }

// `level` counts the merges that the run's entries have been through.
pub data Run { tree: Tree, level: Size }

// Whenever enough runs share a level, they're merged into one of the next. So however small the
// steps are, there are few runs for a step to open, and for each commit to save.
pub data Runs {
  finished: List<Run> = [],        // the highest levels first
  merging: (Merge, Size)? = none,  // with the level of its output
}

pub fn Runs.add(edit self, edit pages: Pages, take entries: List<List<u8>>, fan_in: FanIn) {
  require @merging is none

  entries.sort_by(entry => entry[..])
  var edits = List<Edit>(), tree = Tree {}
  for key in take entries { edits.push(Edit { key, value: [] }) }
  tree.apply(edit pages, edits)
  if tree.root is not none { @push(Run { tree, level: 0 }, fan_in) }
}

// Takes a step of the merge that's under way.
pub fn Runs.merge_step(edit self, edit pages: Pages, limit: StepSize, fan_in: FanIn) {
  (unfinished, level) = @merging.take() else panic("no merge is under way")
  var merge = unfinished
  _ = merge.step(edit pages, limit)
  if merge.is_done() {
    @push(Run { tree: merge.output, level }, fan_in)
  } else {
    @merging = (merge, level)
  }
}

fn Runs.push(edit self, run: Run, fan_in: FanIn) {
  @finished.push(run)
  peers = @finished.count(each => each.level == run.level)
  if peers >= fan_in {
    inputs = @finished.split_off(@finished.size - peers).map(each => each.tree)
    @merging = (Merge { inputs }, run.level + 1)
  }
}

// Returns the merge that puts every entry in one tree. It takes over one that hasn't begun.
pub fn Runs.final_merge(self) -> Merge {
  require @merging?.0.written is none | some(0)

  inputs = @finished.map(run => run.tree)
  Merge { inputs: if @merging is some((merge, _)) { inputs + copy merge.inputs } else { inputs } }
}

pub fn Merge.trees(self) -> List<Tree> { @inputs + [@output] }

pub fn Runs.trees(self) -> List<Tree> {
  trees = @finished.map(run => run.tree)
  if @merging is some((merge, _)) { trees + merge.trees() } else { trees }
}
