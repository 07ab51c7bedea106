// Finds the pages of the records and of each index, and damages them.
import io
import ../pages { Block }
import ../store
import ../tree { Tree }
import ./db

pub type Owner = records | home | who

pub fn Owner.trees(self, view: store.Snapshot) -> List<Tree> {
  if self is :records { return [view.catalog.records] }
  view.catalog.indexes.get(@name).map(index => index.trees()) else []
}

// The owner's blocks, beginning with a root.
pub fn Owner.blocks(self) -> List<Block> {
  view = db.snapshot()
  @trees(view).flat_map(tree => tree.blocks(view.pages))
}

// Reads all that the owner has in the snapshot.
pub fn Owner.contents(self, view: store.Snapshot) -> List<(List<u8>, List<u8>)> {
  var contents = List<(List<u8>, List<u8>)>()
  for each in @trees(view) {
    var cursor = each.cursor(view.pages)
    while cursor.has_entry() {
      contents.push((copy cursor.key(), copy cursor.value()))
      cursor.advance(view.pages)
    }
  }

  contents
}

// Damages the block, or undoes that.
pub fn flip(block: Block) {
  file = io.open_to_write("{db.folder}/pages")
  at = block.page * db.snapshot().pages.page_size
  bytes = file.read_exact(at, 1) else panic("the block is in the file")
  file.write_at(at, [~bytes[0]])
}
