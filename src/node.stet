// A node of a B+tree, as it's laid out in a block: each entry's key and value, with their lengths.
// In a branch, an entry has a child's lowest key and a link to it.
import leb128
import ./pages { Block, Pages }

pub table Kind | min_entries: Size {
  leaf         | 1
  branch       | 2  // Otherwise a tree of very long keys would never narrow to one root.
}

// The link says what kind a node is, so that a tree can be freed without reading its leaves.
pub data Link { kind: Kind, block: Block }

data Span { start: Size, end: Size }

pub type Node { bytes: List<u8>, entries: List<(Span, Span)> }

// The block has passed its checksum, so only a bug could make it malformed.
pub fn Node.read(pages: Pages, block: Block) -> Node {
  bytes = pages.read(block)
  var entries = List<(Span, Span)>(), at = 0
  while at < bytes.size {
    key = read_span(bytes, edit at)
    entries.push((key, read_span(bytes, edit at)))
  }

  Node { bytes, entries }
}

fn read_span(bytes: [u8], edit at: Int) -> Span {
  size = read_number(bytes, edit at)
  at += size
  Span { start: at - size, end: at }
}

fn read_number(bytes: [u8], edit at: Int) -> Size {
  Size(leb128.read(bytes, edit at) else panic("a node holds whole numbers"))
}

pub fn Node.count(self) -> Size { @entries.size }
pub fn Node.key(self, at: Int) -> [u8] { @slice(@entries[at].0) }
pub fn Node.value(self, at: Int) -> [u8] { @slice(@entries[at].1) }
pub fn Node.child(self, at: Int) -> Link { decode_link(@value(at)) }

// The key and the value, or none if the node has no such entry.
pub spec fn Node.entry(self, at: Int) -> ([u8], [u8])? {
  (key, value) = try @entries.get(at)
  (@part(key), @part(value))
}

spec fn Node.part(self, span: Span) -> [u8] {
  if span.start <= span.end <= @bytes.size { @bytes[span.start..span.end] } else { [] }
}

fn Node.slice(self, span: Span) -> [u8] { @bytes[span.start..span.end] }

// Returns the position of the first entry whose key is at least `key`.
pub fn Node.first_from(self, key: [u8]) -> Size {
  @entries.partition_point(entry => @slice(entry.0) < key)
}

// Returns the position of the child where `key` belongs. The first one takes all the lower keys.
pub fn Node.child_for(self, key: [u8]) -> Size {
  @entries[1..].partition_point(entry => @slice(entry.0) <= key)
}

fn encode_link(link: Link) -> List<u8> {
  var bytes: List<u8> = [u8(Int(link.kind))]
  for number in [link.block.page, link.block.size, Size(link.block.checksum), link.block.born] {
    leb128.put(edit bytes, u64(number))
  }

  bytes
}

fn decode_link(bytes: [u8]) -> Link {
  var at = 1
  page = read_number(bytes, edit at)
  size = read_number(bytes, edit at)
  checksum = u32(read_number(bytes, edit at))
  born = read_number(bytes, edit at)
  Link { kind: Kind.all[bytes[0]], block: Block { page, size, checksum, born } }
}

// Entries in the order of their keys, on their way into as many nodes as they need.
pub type Draft { bytes: List<u8> = [], starts: List<Size> = [] }

pub fn Draft.new() -> Draft { Draft {} }
pub fn Draft.count(self) -> Size { @starts.size }

pub fn Draft.add(edit self, key: [u8], value: [u8]) {
  @starts.push(@bytes.size)
  leb128.put(edit @bytes, u64(key.size))
  @bytes.extend(key)
  leb128.put(edit @bytes, u64(value.size))
  @bytes.extend(value)
}

// Returns the link in the first entry of a branch, or none if there are no entries.
pub fn Draft.first_child(self) -> Link? {
  if @count() == 0 { none } else { decode_link(@entry(0).1) }
}

// Writes the entries as nodes of about equal size, and adds an entry for each to `parent`.
pub fn Draft.write(self, edit pages: Pages, kind: Kind, edit parent: Draft) {
  if @count() == 0 { return }
  if @count() < kind.min_entries {
    // A branch's only child takes its place.
    (key, child) = @entry(0)
    return parent.add(key, child)
  }

  room = pages.page_size
  target = @bytes.size.ceil_div(@bytes.size.ceil_div(room))
  var first = 0
  while first < @count() {
    start = @starts[first]
    var end = first + kind.min_entries
    while end < @count() and @offset(end) - start < target and @offset(end + 1) - start <= room {
      end += 1
    }

    if @count() - end < kind.min_entries { end = @count() }
    block = pages.write(@bytes[start..@offset(end)])
    parent.add(@entry(first).0, encode_link(Link { kind, block }))
    first = end
  }
}

fn Draft.offset(self, at: Int) -> Size {
  if at == @count() { @bytes.size } else { @starts[at] }
}

fn Draft.entry(self, index: Int) -> ([u8], [u8]) {
  var at: Int = @starts[index]
  key = read_span(@bytes, edit at)
  value = read_span(@bytes, edit at)
  (@bytes[key.start..key.end], @bytes[value.start..value.end])
}
