import io
import sim
import system { FakeDisk }
import ./change
import ./pages { Block }
import ./record { Refused }
import ./spoiling { Owner, Point }
import ./update
import ./verify

with Fs, Disk, FileInfo, FileControl = FakeDisk.new()

fn put_line(id: Int, address: Str) -> Text {
  "put\t{id}\tAda\tN{id}\t2000-01-01\t{address}\t2000-01-01"
}

fn move(id: Int, address: Str, folder: Path = "db") {
  expect update.apply(site.open(folder), [change.parse_line(put_line(id, address))]).saved == 1
}

// Has the records 10, 20, 30 and 40, and a scan that has passed the first two.
fn start_half_scanned() {
  store.create(site.make("db"), page_size: 64)
  for id in [10, 20, 30, 40] { move(id, "Elm") }
  create(site.open("db"), Definition { name: "home", fields: [:address] })
  expect step(site.open("db"), "home", Limits { step_size: 2 }).index.describe()
    == "index home on address: scanning, past id 20 of 40; 0 to catch up"
}

// Takes a step as one `index build` does, after the step that gave `last`.
fn step_after(last: Progress?, limits: Limits) -> Progress {
  step(site.open("db"), "home", limits, last?.pacer else Pacer())
}

fn waiting() -> Int {
  view = store.snapshot(site.open_to_read("db"))
  some(Index { status: :building(build), .. }) = view.catalog.indexes.get("home") else {
    panic("the index isn't being built")
  }

  build.backlog.waiting()
}

// Finishes the build, and returns the index's entries.
fn finish() -> List<Text> {
  loop {
    :ready(entries) =
      step(site.open("db"), "home", Limits { step_size: 2 }).index.status else continue
    view = store.snapshot(site.open_to_read("db"))
    var cursor = entries.cursor(view.pages), listed = List<Text>()
    while cursor.has_entry() {
      listed.push("{cursor.key().cut(0).0.utf8_lossy()} {record.id_in(cursor.key())}")
      cursor.advance(view.pages)
    }

    return listed
  }
}

test "only an update that the scan won't meet goes in the catch-up file" {
  start_half_scanned()
  (id, expected) = each((5, 1), (20, 2), (21, 0), (30, 0), (40, 0), (41, 1))
  move(id, "Oak")
  expect waiting() == expected
}

test "a record that changes behind the scan isn't left under its old key" {
  start_half_scanned()
  for (id, address) in [(20, "Oak"), (10, "Ash"), (10, "Elm"), (40, "Ash"), (50, "Fir")] {
    move(id, address)
  }

  expect finish() == ["Ash 40", "Elm 10", "Elm 30", "Fir 50", "Oak 20"]
  expect io.list_names("db") == ["pages", "queue", "state"]
  move(30, "Yew")
  expect finish() == ["Ash 40", "Elm 10", "Fir 50", "Oak 20", "Yew 30"]
}

fn save(line: Str) {
  expect update.apply(site.open("db"), [change.parse_line(line)]).saved == 1
}

test "a build takes in past stays, whether they come behind the scan or ahead of it" {
  start_half_scanned()
  for id in [10, 40] {
    for stay in ["Oak\t2010-01-01", "Elm\t2020-01-01", "Ash\t1990-01-01"] {
      save("move\t{id}\t{stay}")
    }
  }

  // Two stays at Elm share an entry, which lasts until both are gone.
  expect waiting() == 2
  save("unmove\t10\t2000-01-01")
  expect finish()
    == ["Ash 10", "Ash 40", "Elm 10", "Elm 20", "Elm 30", "Elm 40", "Oak 10", "Oak 40"]
  for line in ["unmove\t10\t2020-01-01", "move\t10\tFir\t1990-01-01", "delete\t40"] { save(line) }
  expect finish() == ["Elm 20", "Elm 30", "Fir 10", "Oak 10"]
}

test "a build ends even if each step is followed by more updates than its size" {
  start_half_scanned()
  var last: Progress? = none, rounds = 0
  while last?.index.status is not some(:ready(_)) {
    last = step_after(last, Limits { step_size: 2 })
    for id in 0..3 { move(100 + 3 * rounds + id, "Oak") }
    rounds += 1
    expect rounds < 15
  }
}

// Where a steady stream of updates falls, among a few records and one with a far higher id.
type Traffic = rising | falling | above_all | behind_scan | replacing_oldest | moving
type Rate = Int where 1 <= it <= 4

const far_id = 1_000_000

// Returns the lines for the update that has this number.
fn Traffic.lines(self, number: Int) -> List<Text> {
  match self {
    :rising => [put_line(100 + number, "Oak")]
    :falling => [put_line(far_id - 1 - number, "Oak")]
    :above_all => [put_line(far_id + 1 + number, "Oak")]
    :behind_scan => [put_line(1 + number % 9, "Oak {number}")]
    :replacing_oldest => [put_line(100 + number, "Oak"), "delete\t{80 + number}"]
    :moving => {
      id = 1 + number / 2
      year = 1000 + number % 2 * 10
      [put_line(id, "Elm")]
        + List.filled_by(2, at => "move\t{id}\tOak {year + at}\t{year + at}-01-01")
    }
  }
}

test "a build ends, wherever its updates fall and however they outnumber its steps" (
  traffic: Traffic,
  updates_per_step: Rate,
  step_size: Rate,
  merges_runs_early: Bool,
) {
  set_time_limit(120s)
  store.create(site.make("db"))
  for id in [10, 20, 30, 40, far_id] { move(id, "Elm") }
  create(site.open("db"), Definition { name: "home", fields: [:address] })
  limits = Limits { step_size, fan_in: if merges_runs_early { 4 } else { 256 } }
  var last: Progress? = none, steps = 0
  while last?.index.status is not some(:ready(_)) {
    lines = List.filled_by(updates_per_step, at => traffic.lines(steps * updates_per_step + at))
    _ = update.apply(site.open("db"), lines.join([]).map(line => change.parse_line(line)))
    last = step_after(last, limits)
    steps += 1

    // A move's update brings two or three entries, where the others bring one.
    expect steps < if traffic is :moving { 1000 } else { 500 }
  }

  verify.check(site.open_to_read("db"))
}

test "the scan and the merge keep to their step size if no records are added" (step_size: Rate) {
  store.create(site.make("db"))
  for id in 1..=9 { move(id, "Elm") }
  create(site.open("db"), Definition { name: "home", fields: [:address] })
  var last: Progress? = none
  for stage in ["past id", "merging,"] {
    for done in step_size..9 + step_size by step_size {
      for id in 1..=9 { move(id, "Oak {stage} {done}") }
      last = step_after(last, Limits { step_size })
      if done < 9 {
        expect (last?.index.describe() else "").contains("{stage} {done} ")
      }
    }
  }
}

test "a step of the scan counts past stays, and doesn't grow because of them" {
  store.create(site.make("db"))
  for id in 1..=12 {
    move(id, "Elm")
    for year in 1990..1993 { save("move\t{id}\tOak {year}\t{year}-01-01") }
  }

  create(site.open("db"), Definition { name: "home", fields: [:address] })
  step_size = each(5, 8)
  var last: Progress? = none
  for done in 2..12 by 2 {
    last = step_after(last, Limits { step_size: step_size })
    expect (last?.index.describe() else "").contains("past id {done} ")
  }
}

type PastStayCount = Int where 0 <= it <= 5

test "a step of the scan stops at the first record that brings it to its size" (
  past_stays: [PastStayCount; 6],
  step_size: Rate,
) {
  store.create(site.make("db"))
  for at, count in past_stays {
    move(10 * (at + 1), "Elm")
    for year in 1990..1990 + count { save("move\t{10 * (at + 1)}\tOak {year}\t{year}-01-01") }
  }

  create(site.open("db"), Definition { name: "home", fields: [:address] })
  var taken = 0
  for at, count in past_stays[..5] {
    taken += 1 + count
    if taken < step_size { continue }
    expect step(site.open("db"), "home", Limits { step_size }).index
      .describe()
      .contains("past id {10 * (at + 1)} of 60")
    taken = 0
  }
}

type RecordCount = Int where 0 <= it <= 40

test "each step of a build changes how it's described" (records: RecordCount, step_size: Rate) {
  store.create(site.make("db"))
  for id in 1..=records { move(id, "Elm") }
  create(site.open("db"), Definition { name: "home", fields: [:address] })
  for id in 1..=5 { move(records + id, "Oak") }
  var before = ""
  loop {
    progress = step(site.open("db"), "home", Limits { step_size, fan_in: 2 })
    home = progress.index
    expect home.describe() != before
    before = home.describe()
    if home.status is :ready(_) { break }
  }
}

test "an index can be dropped partway, and its name can't be given to another till then" {
  start_half_scanned()
  other = Definition { name: "home", fields: [:name] }
  expect create(site.open("db"), other) fails Refused { .. }
  drop(site.open("db"), "home")
  verify.check(site.open_to_read("db"))
  expect io.list_names("db") == ["pages", "queue", "state"]
  expect drop(site.open("db"), "home") fails Refused { .. }
  create(site.open("db"), other)
  expect finish() == ["Ada 10", "Ada 20", "Ada 30", "Ada 40"]
}

test "the largest step size has room for new arrivals on top" {
  start_half_scanned()
  var last: Progress? = none
  for id in 100..103 {
    move(id, "Oak")
    last = step_after(last, Limits { step_size: 1 << 56 })
  }

  expect last?.index.status is some(:ready(_))
}

// Has four records, of which two share an address. Its unique index is built one entry to a step.
fn take_steps(folder: Path, count: Int) {
  store.create(site.make(folder), page_size: 64)
  for (id, address) in [(1, "Oak"), (2, "Elm"), (3, "Ash"), (4, "Elm")] {
    move(id, address, folder)
  }

  create(site.open(folder), Definition { name: "home", fields: [:address], is_unique: true })
  for _ in 0..count { take_small_step(folder) }
}

fn take_small_step(folder: Path) {
  _ = step(site.open(folder), "home", Limits { step_size: 1, fan_in: 2 })
}

fn home_in(folder: Path) -> Index? {
  store.snapshot(site.open_to_read(folder)).catalog.indexes.get("home")
}

// Takes the step after the first `count` under faults, and then cuts the power.
fn expect_step_is_whole_and_lasts(count: Int) {
  take_steps("undisturbed", count + 1)
  before = home_in("db")

  // One simulation can't try all of a step's faults, so there's one for crashes and one for the
  // rest.
  has_crashes = each(true, false)
  left_out = sim.FaultKind.all.filter(kind => (kind is :crash) != has_crashes)

  // After a crash this is run again, and mustn't take a second step.
  has_finished = simulate(except: left_out, () => sim.with_crashes(() => {
    now = home_in("db") catch io.Error(_) { return false }
    if now != before { return false }
    take_small_step("db") catch io.Error(_) { return false }
    true
  }))

  Disk.restart(0)  // All that wasn't synced is lost.
  if has_finished or home_in("db") != before { expect home_in("db") == home_in("undisturbed") }
  verify.check(site.open_to_read("db"))
}

// A command merges runs during its scan only once it has 256, so main's tests never get there.
test "whatever fails, a step that merges runs during the scan is whole, and lasts" {
  count = each(2, 3)
  take_steps("db", count)
  expect home_in("db")?.status is some(:building(Build { stage: :scanning(_, runs), .. }))
    and runs.merging is not none
  expect_step_is_whole_and_lasts(count)
}

test "whatever fails, a step that comes to a duplicate is whole, and lasts" {
  take_steps("db", 8)
  expect home_in("db")?.status is some(:building(Build { stage: :merging(merge), .. }))
    and merge.last == concat(["Elm\u{0}", record.key_of(2)])
  expect_step_is_whole_and_lasts(8)
}

// Reads all that the owner has in the snapshot.
fn contents_of(owner: Owner, view: Snapshot) -> List<(List<u8>, List<u8>)> {
  var contents = List<(List<u8>, List<u8>)>()
  for each in owner.trees(view) {
    var cursor = each.cursor(view.pages)
    while cursor.has_entry() {
      contents.push((copy cursor.key(), copy cursor.value()))
      cursor.advance(view.pages)
    }
  }

  contents
}

// Writes over each page that a later update could be given.
fn overwrite_free_pages() {
  db = site.open(spoiling.folder)
  var turn = store.begin(db)
  for extent in turn.pages.space.free {
    junk = "?".repeat((extent.end - extent.start) * spoiling.page_size)
    turn.pages.file.write_at(extent.start * spoiling.page_size, junk)
  }

  turn.commit()
}

// The next update can have each page that isn't in a tree.
fn expect_no_page_is_lost() {
  used = Owner.all
    .flat_map(owner => owner.blocks())
    .sum(block => block.size.ceil_div(spoiling.page_size))

  db = site.open(spoiling.folder)
  turn = store.begin(db)
  space = turn.pages.space
  expect used + space.free.sum(extent => extent.end - extent.start) == space.page_count
}

// Drops the indexes while the blocks are damaged. Undoing the damage afterwards shows whether a
// page was given away that something else has, or that a running search can see.
fn expect_harmless_drops(dropped: [Owner], damaged: [Block], is_searching: Bool) {
  folder = spoiling.folder
  expected = Owner.all.map(owner => contents_of(owner, store.snapshot(site.open_to_read(folder))))
  var search = if is_searching { store.snapshot(site.open_to_read(folder)) } else { none }
  for block in damaged { spoiling.flip(block) }
  for owner in dropped {
    drop(site.open(folder), owner.name)
    overwrite_free_pages()
  }

  for block in damaged { spoiling.flip(block) }
  if search.take() is some(view) {
    expect Owner.all.map(owner => contents_of(owner, view)) == expected
  }

  for at, owner in Owner.all {
    expect contents_of(owner, store.snapshot(site.open_to_read(folder)))
      == if dropped.has(owner) { [] } else { expected[at] }
  }

  verify.check(site.open_to_read(folder))
  spoiling.save("delete\t2")
  expect_no_page_is_lost()
  create(site.open(folder), spoiling.home)
  spoiling.finish_build("home")
  verify.check(site.open_to_read(folder))
}

test "an index can be dropped whichever of its pages is damaged, beside any damaged root" {
  set_time_limit(120s)
  spoiling.make_registry(each(Point.all))
  var damaged: List<Block> = [each(Owner.home.blocks())]
  if each(true, false) { damaged.push(Owner.records.blocks()[0]) }
  if each(true, false) { damaged.push(Owner.who.blocks()[0]) }
  expect_harmless_drops([:home], damaged, is_searching: each(true, false))
}

test "whatever pages are damaged, indexes can be dropped in any order, and harm nothing else" (
  point: Point,
  places: List<(Owner, u8)>,
  is_searching: Bool,
) {
  set_time_limit(120s)
  spoiling.make_registry(point)
  var damaged = List<Block>()
  for (owner, at) in places {
    blocks = owner.blocks()
    damaged.push_unique(blocks[Int(at) % blocks.size])
  }

  orders: List<List<Owner>> = [[:home], [:who], [:home, :who], [:who, :home]]
  expect_harmless_drops(each(orders), damaged, is_searching)
}

test "the last drop of a damaged index frees the pages of both" {
  spoiling.make_registry(each(Point.all))
  for owner in [Owner.home, :who] { spoiling.flip(owner.blocks()[0]) }
  for name in each(["home", "who"], ["who", "home"]) { drop(site.open(spoiling.folder), name) }
  expect_no_page_is_lost()
}

test "dropping a sound index frees its pages without reading any other tree" {
  spoiling.make_registry(each(Point.all))
  roots = [Owner.records, :who].map(owner => owner.blocks()[0])
  for root in roots { spoiling.flip(root) }
  drop(site.open(spoiling.folder), "home")
  for root in roots { spoiling.flip(root) }
  expect_no_page_is_lost()
}
