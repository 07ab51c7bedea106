// A registry on the test's own disk, reached through the program's modules and not its commands.
// Each call opens it afresh, as a command does.
import io
import ../build { Limits, Progress }
import ../change
import ../definitions { Definition }
import ../index { Build, Index }
import ../index_status
import ../pages { PageSize }
import ../site { Site }
import ../step_sizer { StepSizer }
import ../store { Snapshot, Turn }
import ../update { Outcome }
import ../verify

pub const folder: Path = "registry.db"

pub fn init(page_size: PageSize = 4096) { store.create(site.make(folder), page_size) }

pub fn open() -> Site { site.open(folder) }

pub fn snapshot() -> Snapshot { store.snapshot(site.open_to_read(folder)) }

pub fn check() { verify.check(site.open_to_read(folder)) }

// Makes the changes in one batch.
pub fn apply(lines: [Text]) -> Outcome {
  update.apply(open(), lines.map(line => change.parse_line(line)))
}

// Makes a change that mustn't be refused.
pub fn save(line: Str) { expect apply([copy line]).saved == 1 }

pub fn row_of(id: Int, address: Str) -> Text { "Ada\tN{id}\t2000-01-01\t{address}\t2000-01-01" }

pub fn put_line(id: Int, address: Str) -> Text { "put\t{id}\t{row_of(id, address)}" }

pub fn put(id: Int, address: Str) { save(put_line(id, address)) }

pub fn create_index(definition: Definition) { build.create(open(), definition) }

pub fn drop_index(name: Str) { build.drop(open(), name) }

// Takes a step as one `index build` does, after the step that gave `last`.
pub fn step(name: Str, limits: Limits, last: Progress? = none) -> Progress {
  build.step(open(), name, limits, last?.sizer else StepSizer())
}

pub fn finish_build(name: Str, limits: Limits = Limits { step_size: 99 }) {
  while step(name, limits).index.status is :building(_) {}
}

pub fn index_named(name: Str) -> Index {
  snapshot().catalog.indexes.get(name) else panic("the index has been created")
}

pub fn build_of(name: Str) -> Build {
  :building(unfinished) = index_named(name).status else panic("the index is being built")
  unfinished
}

// The index's line in `status`.
pub fn status_of(name: Str) -> Text { index_status.describe(index_named(name)) }

// The name of the index's catch-up file.
pub fn catch_up_name(name: Str) -> Text { build_of(name).backlog.file_name() }

// Commits a change that no command would make.
pub fn tamper<E>(alter: fn(edit Turn) fails E) {
  here = open()
  var turn = store.begin(here)
  alter(edit turn)
  turn.commit()
}

pub type Files = List<(Text, List<u8>)>

pub fn files(path: Path = folder) -> Files {
  io.list_names(path).map(name => (copy name, io.read("{path}/{name}")))
}
