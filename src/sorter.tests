import io
import system { FakeDisk }
import ./space { Space }

with Fs, Disk, FileInfo, FileControl = FakeDisk.new()

type Small = Int where 1 <= it <= 4

test "a sort in small steps gives each entry once, in order, and frees its runs" (
  numbers: Set<u16>,
  step_size: Small,
) {
  file = io.open_to_write("pages")
  var pages = Pages { file, page_size: 32, space: Space {}, next_generation: 1 }, runs = Runs {}
  entries = numbers.map(number => copy "{number}".bytes)
  for chunk in entries.chunks(step_size) {
    while runs.merging is not none { runs.merge_step(edit pages, step_size, fan_in: 2) }
    runs.add(edit pages, chunk, fan_in: 2)
    expect runs.finished.size <= u64(entries.size).bit_width()
  }

  var merge = runs.final_merge(), written = List<List<u8>>()
  while not merge.is_done() {
    edits = merge.step(edit pages, step_size)
    expect edits.size <= step_size
    written += edits.map(each => copy each.key)
  }

  expect written == entries.sorted()
  var cursor = merge.output.cursor(pages)
  for entry in entries { expect cursor.find(pages, entry) }

  merge.output.retire(edit pages)
  pages.space.reclaim([])
  expect pages.space.free.sum(extent => extent.end - extent.start) == pages.space.page_count
}
