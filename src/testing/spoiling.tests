// A small registry with deep trees, and ways to damage each part of it.
import io
import ../build
import ../index { Definition }
import ../pages { Block }
import ../store
import ../tree { Tree }
import ./db

pub const page_size = 64

pub const home = Definition { name: "home", fields: [:address], is_unique: true }

// How far the index home has come. Each has other trees, or gives them another role.
pub table Point | steps: Int | progress: Str {
  scanning      | 1          | "scanning, past id 2 of 6;"
  merging_runs  | 3          | "merging its runs, 2 entries written"
  merging       | 7          | "merging, 4 entries written"
  catching_up   | 9          | "merged; 1 to catch up"
  blocked       | 10         | "blocked"
  ready         | 11         | "ready"
}

// An address is long enough that its entry has a leaf to itself, so even two need a branch.
fn put(id: Int, address: Str) { db.put(id, "{address} Street, Upper Wensleydale") }

// Has nine records, of which 1 and 2 share an address until home is ready. It also has a unique
// index, who, that's ready. Records 3 and 5 have a past stay.
pub fn make_registry(point: Point) {
  db.init(page_size)
  for at, address in ["Ash", "Ash", "Elm", "Fir", "Oak", "Yew"] { put(at + 1, address) }
  db.create_index(home)
  for id in 7..=9 { put(id, "Zed {id}") }
  db.create_index(Definition { name: "who", fields: [:national_id], is_unique: true })

  db.finish_build("who")
  for id in [3, 5] {
    db.save("move\t{id}\tAsh Street, Upper Wensleydale\t1990-01-01")
  }

  for step in 0..point.steps {
    if step == Point.blocked.steps { put(2, "Bay") }
    _ = db.step("home", build.Limits { step_size: 2, fan_in: 2 })
  }

  expect db.status_of("home").contains(point.progress)
}

pub type Owner = records | home | who

pub fn Owner.trees(self, view: store.Snapshot) -> List<Tree> {
  if self is :records { return [view.catalog.records] }
  view.catalog.indexes.get(@name).map(index => index.trees()) else []
}

// The owner's blocks, beginning with a root.
pub fn Owner.blocks(self) -> List<Block> {
  view = db.snapshot()
  @trees(view).flat_map(tree => tree.blocks(view.pages))
}

// Reads all that the owner has in the snapshot.
pub fn Owner.contents(self, view: store.Snapshot) -> List<(List<u8>, List<u8>)> {
  var contents = List<(List<u8>, List<u8>)>()
  for each in @trees(view) {
    var cursor = each.cursor(view.pages)
    while cursor.has_entry() {
      contents.push((copy cursor.key(), copy cursor.value()))
      cursor.advance(view.pages)
    }
  }

  contents
}

// Damages the block, or undoes that.
pub fn flip(block: Block) {
  file = io.open_to_write("{db.folder}/pages")
  at = block.page * page_size
  bytes = file.read_exact(at, 1) else panic("the block is in the file")
  file.write_at(at, [~bytes[0]])
}
