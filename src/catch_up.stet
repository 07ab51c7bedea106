// A build's catch-up file: the entries to add and remove for records that the scan won't meet.
//
// It's only ever added to. The store's state says how much of it counts, so its entries are
// committed together with the updates that they come from, and are merged exactly once.
import crc
import io
import ./damage { Damaged, Spoiled }
import ./store
import ./tree { Edit }

const prefix = "catch-up-"

// A frame has the size of its body and the body's checksum. The body is a sign and an entry.
const header_size = 12

// The entries in the bytes from `start` to `end` are waiting to be merged.
pub data Backlog {
  file_number: Size,
  start: Size = 0,
  end: Size = 0,
  added: Size = 0,
  merged: Size = 0,
}

pub fn Backlog.create(folder: io.Folder, file_number: Size) -> Backlog {
  backlog = Backlog { file_number }
  folder.save(backlog.file_name(), [])
  backlog
}

pub fn Backlog.waiting(self) -> Int { @added - @merged }

pub fn Backlog.file_name(self) -> Text { "{prefix}{@file_number}" }

pub fn Backlog.append(edit self, folder: io.Folder, edits: [Edit]) {
  claim if succeeds and edits.size > 0 { io.File.write_at returned _ }
  claim if succeeds {
    after io.File.write_at(written, _, _) returned _ {
      any io.File.sync(synced) returned _ { synced.name == written.name }
    }
  }

  claim if succeeds { @added == old @added + edits.size and @merged == old @merged }

  if edits.is_empty() { return }
  var frames = List<u8>()
  for each in edits {
    body = concat([if each.value is none { "-" } else { "+" }, each.key])
    frames.put_le64(u64(body.size))
    frames.put_le32(crc.crc32c(0, body))
    frames.extend(body)
  }

  file = store.open_committed(folder, @file_name(), @end) catch failure {
    match failure {
      Damaged(cut_short) => fail Spoiled { what: cut_short.what }
      io.Error(error) => if error.reason is :missing { fail @missing() } else { fail error }
    }
  }

  file.write_at(@end, frames)
  file.sync()
  @end += frames.size
  @added += edits.size
}

pub fn Backlog.open(self, folder: io.Folder) -> io.File {
  folder.open(@file_name()) catch io.Error { reason: :missing, .. } { fail @missing() }
}

pub fn Backlog.missing(self) -> Spoiled { Spoiled { what: "{@file_name()} is missing" } }

// Returns the oldest entries that are waiting, up to `limit` of them, and counts them as merged.
pub fn Backlog.take_oldest(edit self, folder: io.Folder, limit: Int) -> List<Edit> {
  claim if succeeds {
    @merged == old @merged + result.size and @added == old @added
  }

  var reader = @open(folder).into_reader(at: @start, max_bytes: @end - @start)
  var edits = List<Edit>()
  while edits.size < limit and @waiting() > 0 { edits.push(@take_next(edit reader)) }
  edits
}

// Passes on every entry that's waiting, and fails unless the file has exactly those.
pub fn Backlog.for_each_waiting(self, file: io.File, visit: fn(Edit)) {
  if file.size() < @end { fail Spoiled { what: "{@file_name()} is cut short" } }
  var rest = copy self, reader = file.reader(at: @start, max_bytes: @end - @start)
  while rest.waiting() > 0 { visit(rest.take_next(edit reader)) }
  if rest.start != @end {
    fail Spoiled { what: "{@file_name()} has entries that aren't counted" }
  }
}

fn Backlog.take_next(edit self, edit reader: io.Reader) -> Edit {
  body = read_frame(edit reader)
    else fail Spoiled { what: "{@file_name()} has a bad entry at byte {@start}" }

  @start += header_size + body.size
  @merged += 1
  Edit { key: body[1..], value: if body[0] == '-' { none } else { List<u8>() } }
}

fn read_frame(edit reader: io.Reader) -> List<u8>? {
  if reader.fill(header_size) < header_size { return none }
  size = try Size.of(reader.buffered().load_le64(0))
  checksum = reader.buffered().load_le32(8)
  reader.skip(header_size)
  if size == 0 or reader.fill(size) < size { return none }
  body = copy reader.buffered()[..size]
  reader.skip(size)
  if crc.crc32c(0, body) == checksum { body } else { none }
}

// Removes the files of builds that have ended, including any that a kill left behind.
pub fn remove_all_but(folder: io.Folder, kept: [Backlog]) {
  for name in folder.list_names() {
    is_ours = name.strip_prefix(prefix) is some(number) and number.parse_digits(10) is not none
    if is_ours and not kept.any(each => each.file_name() == name) { folder.remove(name) }
  }
}
