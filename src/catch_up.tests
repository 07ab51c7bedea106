import io
import system { FakeDisk }

with Fs, Disk, FileInfo, FileControl = FakeDisk.new()

fn added(entry: Str) -> Edit { Edit { key: entry.bytes, value: [] } }
fn removed(entry: Str) -> Edit { Edit { key: entry.bytes, value: none } }

test "entries come back once, in order, without those that were never committed" {
  var backlog = Backlog.create(".", 7)
  backlog.append(".", [added("a"), removed("a")])
  var abandoned = copy backlog
  abandoned.append(".", [added("lost"), added("lost too")])
  expect abandoned.waiting() == 4
  backlog.append(".", [added("b")])

  expect backlog.take_oldest(".", 2) == [added("a"), removed("a")]
  expect backlog.take_oldest(".", 2) == [added("b")]
  expect backlog.take_oldest(".", 2).is_empty() and backlog.waiting() == 0
}

test "an entry that was changed or cut off is reported" {
  var backlog = Backlog.create(".", 7)
  backlog.append(".", [added("a")])
  (file, at) = (io.open_to_write("catch-up-7"), each(0..backlog.end))
  if each(true, false) { file.write_at(at, "?") } else { file.resize(at) }
  expect backlog.take_oldest(".", 1) fails Spoiled { .. }
}

test "only the files of builds that have ended are removed" {
  backlogs = [1, 2].map(number => Backlog.create(".", number))
  io.save("catch-up-notes", "mine")
  remove_all_but(".", backlogs[1..])
  expect io.list_names(".") == ["catch-up-2", "catch-up-notes"]
}

test "checking the file passes on what's waiting, and finds a count that's wrong" {
  var backlog = Backlog.create(".", 7), seen = List<Edit>()
  backlog.append(".", [added("a"), removed("a"), added("b")])
  _ = backlog.take_oldest(".", 1)
  backlog.for_each_waiting(backlog.open("."), each => seen.push(each))
  expect seen == [removed("a"), added("b")]

  backlog.added += each(-1, 1)
  expect backlog.for_each_waiting(backlog.open("."), _ => {}) fails Spoiled { .. }
}

// The next update would add to it, and fail.
test "a file that's cut short is found even if nothing in it is waiting" {
  var backlog = Backlog.create(".", 7)
  backlog.append(".", [added("a")])
  _ = backlog.take_oldest(".", 1)
  io.save("catch-up-7", [])
  expect backlog.for_each_waiting(backlog.open("."), _ => {}) fails Spoiled { .. }
}
