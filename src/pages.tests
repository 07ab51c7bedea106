import io
import system { FakeDisk }

with Fs, Disk, FileInfo, FileControl = FakeDisk.new()

fn small_pages() -> Pages {
  Pages { file: io.open_to_write("pages"), page_size: 4, space: Space {}, next_generation: 1 }
}

test "blocks of any size read back" {
  var pages = small_pages()
  texts: [Str] = ["a", "four", "three pages", "b"]
  blocks = texts.map(text => pages.write(copy text.bytes))
  for at, block in blocks { expect pages.read(block) == texts[at].bytes }
  expect pages.space.page_count == 6
}

test "a block that was changed or cut off is reported" {
  var pages = small_pages()
  block = pages.write(copy "hello".bytes)
  if each(true, false) {
    pages.file.write_at(4, "O")
    expect pages.read(block) fails Spoiled { .. }
  } else {
    pages.file.resize(4)
    expect pages.read(block) fails Damaged { .. }
  }
}
