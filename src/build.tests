import io
import system { FakeDisk }
import ./change
import ./record { Refused }
import ./update
import ./verify

with Fs, Disk, FileInfo, FileControl = FakeDisk.new()

fn move(id: Int, address: Str) {
  line = "put\t{id}\tAda\tN{id}\t2000-01-01\t{address}\t2000-01-01"
  expect update.apply("db", [change.parse_line(line)]).saved == 1
}

// Has the records 10, 20, 30 and 40, and a scan that has passed the first two.
fn start_half_scanned() {
  store.create("db", page_size: 64)
  for id in [10, 20, 30, 40] { move(id, "Elm") }
  create("db", Definition { name: "home", fields: [:address] })
  expect step("db", "home", Limits { step_size: 2 }).index.describe()
    == "index home on address: scanning, past id 20 of 40; 0 to catch up"
}

fn waiting() -> Int {
  view = store.snapshot("db")
  some(Index { status: :building(build), .. }) = view.catalog.indexes.get("home") else {
    panic("the index isn't being built")
  }

  build.backlog.waiting()
}

// Finishes the build, and returns the index's entries.
fn finish() -> List<Text> {
  loop {
    :ready(entries) = step("db", "home", Limits { step_size: 2 }).index.status else continue
    view = store.snapshot("db")
    var cursor = entries.cursor(view.pages), listed = List<Text>()
    while cursor.has_entry() {
      listed.push("{cursor.key().cut(0).0.utf8_lossy()} {record.id_in(cursor.key())}")
      cursor.advance(view.pages)
    }

    return listed
  }
}

test "only an update that the scan won't meet goes in the catch-up file" {
  start_half_scanned()
  (id, expected) = each((5, 1), (20, 2), (21, 0), (30, 0), (40, 0), (41, 1))
  move(id, "Oak")
  expect waiting() == expected
}

test "a record that changes behind the scan isn't left under its old key" {
  start_half_scanned()
  for (id, address) in [(20, "Oak"), (10, "Ash"), (10, "Elm"), (40, "Ash"), (50, "Fir")] {
    move(id, address)
  }

  expect finish() == ["Ash 40", "Elm 10", "Elm 30", "Fir 50", "Oak 20"]
  expect io.list_names("db") == ["pages", "queue", "state"]
  move(30, "Yew")
  expect finish() == ["Ash 40", "Elm 10", "Fir 50", "Oak 20", "Yew 30"]
}

test "a build ends even if each step is followed by more updates than its size" {
  start_half_scanned()
  var index: Index? = none, rounds = 0
  while index?.status is not some(:ready(_)) {
    index = step("db", "home", Limits { step_size: 2 }, index).index
    for id in 0..3 { move(100 + 3 * rounds + id, "Oak") }
    rounds += 1
    expect rounds < 15
  }
}

test "an index can be dropped partway, and its name can't be given to another till then" {
  start_half_scanned()
  other = Definition { name: "home", fields: [:name] }
  expect create("db", other) fails Refused { .. }
  drop("db", "home")
  verify.check("db")
  expect io.list_names("db") == ["pages", "queue", "state"]
  expect drop("db", "home") fails Refused { .. }
  create("db", other)
  expect finish() == ["Ada 10", "Ada 20", "Ada 30", "Ada 40"]
}

test "the largest step size has room for new arrivals on top" {
  start_half_scanned()
  var index: Index? = none
  for id in 100..103 {
    move(id, "Oak")
    index = step("db", "home", Limits { step_size: 1 << 56 }, index).index
  }

  expect index?.status is some(:ready(_))
}
