import io
import system { FakeDisk }
import ./change { Change }
import ./record { Refused }
import ./update

with Fs, Disk, FileInfo, FileControl = FakeDisk.new()

fn rename_everyone(name: Str) {
  row = copy "{name}\tN\t2000-01-01\tElm St\t2000-01-01".bytes
  _ = update.apply(
    site.open("db"),
    List.filled_by(10, i => Change { id: i + 1, action: :put(row) }),
  )
}

fn names_in(view: Snapshot) -> Set<List<u8>> {
  var names = Set<List<u8>>(), cursor = view.catalog.records.cursor(view.pages)
  while cursor.has_entry() {
    names.add(copy record.Field.name.value_in(cursor.value()))
    cursor.advance(view.pages)
  }

  names
}

test "a snapshot outlasts later commits, and its pages are reused once it's dropped" {
  create(site.make("db"), page_size: 100)
  rename_everyone("Ada")
  view = snapshot(site.open_to_read("db"))
  for round in 0..5 { rename_everyone("Bo{round}") }
  expect names_in(view).keys() == [copy "Ada".bytes]
  expect names_in(snapshot(site.open_to_read("db"))).keys() == [copy "Bo4".bytes]

  _ = take view
  size = io.open("db/pages").size()
  for round in 0..10 { rename_everyone("Cy{round}") }
  expect io.open("db/pages").size() == size
}

test "a slow reader holds only the pages of its own snapshot" {
  create(site.make("db"), page_size: 100)
  rename_everyone("Ada")
  size = io.open("db/pages").size()
  view = snapshot(site.open_to_read("db"))
  for round in 0..30 { rename_everyone("B{round}") }
  expect io.open("db/pages").size() <= 3 * size
  expect names_in(view).keys() == [copy "Ada".bytes]
}

test "a second init keeps the records, and a lost or damaged state isn't replaced" {
  expect site.open_to_read("db") fails Refused { .. }
  create(site.make("db"))
  rename_everyone("Ada")
  create(site.make("db"))
  expect snapshot(site.open_to_read("db")).catalog.record_count == 10

  io.open_to_write("db/state").write_at(9, "??")
  expect snapshot(site.open_to_read("db")) fails Damaged { .. }
  io.remove("db/state")
  expect create(site.make("db")) fails Damaged { .. }
}
