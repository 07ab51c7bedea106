// The file of pages that holds every tree. A block takes one page, or several if it's large.
import crc
import io
import ./damage { Damaged, Spoiled }
import ./space { Extent, Retired, Space }

// Where a block is. The checksum is kept with the reference and not with the block, so it also
// catches a write that was lost and left an older block in its place. `born` is the generation
// that wrote it.
pub data Block { page: Size, size: Size, checksum: u32, born: Size } where size > 0

pub type PageSize = Int where 1 <= it <= 1 << 20

pub type Pages {
  pub file: io.File,
  pub page_size: PageSize,
  pub space: Space,
  pub next_generation: Size,  // the commit that the writes will belong to
}

pub fn Pages.read(self, block: Block) -> List<u8> {
  bytes = @file.read_exact(block.page * @page_size, block.size)
    else fail Damaged { what: "the file of pages ends before page {block.page}" }

  if crc.crc32c(0, bytes) != block.checksum {
    fail Spoiled { what: "page {block.page} has the wrong checksum" }
  }

  bytes
}

// The block is durable only after the file has been synced.
pub fn Pages.write(edit self, take bytes: List<u8>) -> Block {
  count = bytes.size.ceil_div(@page_size)
  block = Block {
    page: @space.allocate(count),
    size: bytes.size,
    checksum: crc.crc32c(0, bytes),
    born: @next_generation,
  }

  // The kernel would have to read a page before it could write only part of it.
  bytes.grow_to(count * @page_size, 0)
  @file.write_at(block.page * @page_size, bytes)
  block
}

pub fn Pages.extent_of(self, block: Block) -> Extent {
  Extent { start: block.page, end: block.page + block.size.ceil_div(@page_size) }
}

pub fn Pages.retire(edit self, block: Block) {
  @space.retired.push(Retired {
    extent: @extent_of(block),
    born: block.born,
    until: @next_generation,
  })
}
