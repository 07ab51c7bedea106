import io
import system { FakeDisk }

with Fs, Disk, FileInfo, FileControl = FakeDisk.new()

fn folder() -> io.Folder { io.Folder.open_to_edit(".") }

fn added(entry: Str) -> Edit { Edit { key: entry.bytes, value: [] } }
fn removed(entry: Str) -> Edit { Edit { key: entry.bytes, value: none } }

test "entries come back once, in order, without those that were never committed" {
  var backlog = Backlog.create(folder(), 7)
  backlog.append(folder(), [added("a"), removed("a")])
  var abandoned = copy backlog
  abandoned.append(folder(), [added("lost"), added("lost too")])
  expect abandoned.waiting() == 4
  backlog.append(folder(), [added("b")])

  expect backlog.take_oldest(folder(), 2) == [added("a"), removed("a")]
  expect backlog.take_oldest(folder(), 2) == [added("b")]
  expect backlog.take_oldest(folder(), 2).is_empty() and backlog.waiting() == 0
}

test "an entry that was changed or cut off is reported" {
  var backlog = Backlog.create(folder(), 7)
  backlog.append(folder(), [added("a")])
  (file, at) = (io.open_to_write("catch-up-7"), each(0..backlog.end))
  if each(true, false) { file.write_at(at, "?") } else { file.resize(at) }
  expect backlog.take_oldest(folder(), 1) fails Spoiled { .. }
}

test "only the files of builds that have ended are removed" {
  backlogs = [1, 2].map(number => Backlog.create(folder(), number))
  io.save("catch-up-notes", "mine")
  remove_all_but(folder(), backlogs[1..])
  expect io.list_names(".") == ["catch-up-2", "catch-up-notes"]
}

test "checking the file passes on what's waiting, and finds a count that's wrong" {
  var backlog = Backlog.create(folder(), 7), seen = List<Edit>()
  backlog.append(folder(), [added("a"), removed("a"), added("b")])
  _ = backlog.take_oldest(folder(), 1)
  backlog.for_each_waiting(backlog.open(folder()), each => seen.push(each))
  expect seen == [removed("a"), added("b")]

  backlog.added += each(-1, 1)
  expect backlog.for_each_waiting(backlog.open(folder()), _ => {}) fails Spoiled { .. }
}

// The next update would add to it, and fail.
test "a file that's cut short is found even if nothing in it is waiting" {
  var backlog = Backlog.create(folder(), 7)
  backlog.append(folder(), [added("a")])
  _ = backlog.take_oldest(folder(), 1)
  io.save("catch-up-7", [])
  expect backlog.for_each_waiting(backlog.open(folder()), _ => {}) fails Spoiled { .. }
}
