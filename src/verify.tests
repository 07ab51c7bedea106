import io
import system { FakeDisk }
import ./build
import ./change
import ./tree { Edit }
import ./update
import ./record

with Fs, Disk, FileInfo, FileControl = FakeDisk.new()

const row = "Ada\tN1\t2000-01-01\tElm St\t2000-01-01"

fn make_registry() {
  store.create("db")
  _ = update.apply("db", [change.parse_line("put\t1\t{row}")])
  build.create("db", Definition { name: "home", fields: [:address] })
  for _ in 0..3 { _ = build.step("db", "home", build.Limits { step_size: 9 }) }
  check("db")
}

test "an entry that's left under an old key is found" {
  make_registry()
  var turn = store.begin("db")
  moved = record.Field.address.replace_in(row, "Oak St")
  turn.catalog.records.apply(edit turn.pages, [Edit { key: record.key_of(1), value: moved }])
  turn.commit()
  expect check("db") fails Damaged { what: "index home doesn't match the records" }
}

test "a page that has leaked, or is in use and retired too, is found" {
  make_registry()
  var turn = store.begin("db")
  if each(true, false) {
    _ = turn.pages.write([1])
  } else {
    turn.catalog.records.retire(edit turn.pages)
  }

  turn.commit()
  expect check("db") fails Damaged { .. }
}

test "a changed byte is found" {
  make_registry()
  io.open_to_write("db/pages").write_at(12, "?")
  expect check("db") fails Damaged { what: "page 0 has the wrong checksum" }
}
