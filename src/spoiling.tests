// A small registry with deep trees, and ways to damage each part of it.
import io
import ./build
import ./change
import ./index { Definition }
import ./pages { Block }
import ./site
import ./store
import ./tree { Tree }
import ./update

pub const folder: Path = "registry.db"
pub const page_size = 64

pub const home = Definition { name: "home", fields: [:address], is_unique: true }

// How far the index home has come. Each has other trees, or gives them another role.
pub table Point | steps: Int | progress: Str {
  scanning      | 1          | "scanning, past id 2 of 6;"
  merging_runs  | 3          | "merging its runs, 2 entries written"
  merging       | 7          | "merging, 4 entries written"
  catching_up   | 9          | "merged; 1 to catch up"
  blocked       | 10         | "blocked"
  ready         | 11         | "ready"
}

pub fn save(line: Str) {
  expect update.apply(site.open(folder), [change.parse_line(line)]).saved == 1
}

// An address is long enough that its entry has a leaf to itself, so even two need a branch.
fn put(id: Int, address: Str) {
  save("put\t{id}\tAda\tN{id}\t2000-01-01\t{address} Street, Upper Wensleydale\t2000-01-01")
}

pub fn finish_build(name: Str) {
  while build.step(site.open(folder), name, build.Limits { step_size: 99 }).index.status
    is :building(_) {}
}

// Has nine records, of which 1 and 2 share an address until home is ready. It also has a unique
// index, who, that's ready. Records 3 and 5 have a past stay.
pub fn make_registry(point: Point) {
  store.create(site.make(folder), page_size)
  for at, address in ["Ash", "Ash", "Elm", "Fir", "Oak", "Yew"] { put(at + 1, address) }
  build.create(site.open(folder), home)
  for id in 7..=9 { put(id, "Zed {id}") }
  build.create(site.open(folder), Definition {
    name: "who",
    fields: [:national_id],
    is_unique: true,
  })

  finish_build("who")
  for id in [3, 5] {
    save("move\t{id}\tAsh Street, Upper Wensleydale\t1990-01-01")
  }

  for step in 0..point.steps {
    if step == Point.blocked.steps { put(2, "Bay") }
    _ = build.step(site.open(folder), "home", build.Limits { step_size: 2, fan_in: 2 })
  }

  expect (store.snapshot(site.open_to_read(folder)).catalog.indexes.get("home")?.describe()
    else "").contains(point.progress)
}

pub type Owner = records | home | who

pub fn Owner.trees(self, view: store.Snapshot) -> List<Tree> {
  if self is :records { return [view.catalog.records] }
  view.catalog.indexes.get(@name).map(index => index.trees()) else []
}

// The owner's blocks, beginning with a root.
pub fn Owner.blocks(self) -> List<Block> {
  view = store.snapshot(site.open_to_read(folder))
  @trees(view).flat_map(tree => tree.blocks(view.pages))
}

// Damages the block, or undoes that.
pub fn flip(block: Block) {
  file = io.open_to_write("{folder}/pages")
  at = block.page * page_size
  bytes = file.read_exact(at, 1) else panic("the block is in the file")
  file.write_at(at, [~bytes[0]])
}

// The files of the registry that a test has made on its own disk.
pub fn registry_files() -> List<(Text, List<u8>)> {
  io.list_names(folder).map(name => (copy name, io.read("{folder}/{name}")))
}
