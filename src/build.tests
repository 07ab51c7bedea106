import io
import sim
import system { FakeDisk }
import ./index_status { describe }
import ./pages { Block }
import ./record { Refused }
import ./testing/db
import ./testing/half_built { Point }
import ./testing/spoiling { Owner }

with Fs, Disk, FileInfo, FileControl = FakeDisk.new()

// Has the records 10, 20, 30 and 40, and a scan that has passed the first two.
fn start_half_scanned() {
  db.init(page_size: 64)
  for id in [10, 20, 30, 40] { db.put(id, "Elm") }
  db.create_index(Definition { name: "home", fields: [:address] })
  expect describe(db.step("home", Limits { step_size: 2 }).index)
    == "index home on address: scanning, past id 20 of 40; 0 to catch up"
}

fn waiting() -> Int { db.build_of("home").backlog.waiting() }

// Finishes the build, and returns the index's entries.
fn finish() -> List<Text> {
  db.finish_build("home", Limits { step_size: 2 })
  Owner.home.contents(db.snapshot())
    .map(((entry, _)) => "{entry.cut(0).0.utf8_lossy()} {record.id_in(entry)}")
}

test "only an update that the scan won't meet goes in the catch-up file" {
  start_half_scanned()
  (id, expected) = each((5, 1), (20, 2), (21, 0), (30, 0), (40, 0), (41, 1))
  db.put(id, "Oak")
  expect waiting() == expected
}

test "a record that changes behind the scan isn't left under its old key" {
  start_half_scanned()
  for (id, address) in [(20, "Oak"), (10, "Ash"), (10, "Elm"), (40, "Ash"), (50, "Fir")] {
    db.put(id, address)
  }

  expect finish() == ["Ash 40", "Elm 10", "Elm 30", "Fir 50", "Oak 20"]
  expect io.list_names(db.folder) == ["pages", "queue", "state"]
  db.put(30, "Yew")
  expect finish() == ["Ash 40", "Elm 10", "Fir 50", "Oak 20", "Yew 30"]
}

test "a build takes in past stays, whether they come behind the scan or ahead of it" {
  start_half_scanned()
  for id in [10, 40] {
    for stay in ["Oak\t2010-01-01", "Elm\t2020-01-01", "Ash\t1990-01-01"] {
      db.save("move\t{id}\t{stay}")
    }
  }

  // Two stays at Elm share an entry, which lasts until both are gone.
  expect waiting() == 2
  db.save("unmove\t10\t2000-01-01")
  expect finish()
    == ["Ash 10", "Ash 40", "Elm 10", "Elm 20", "Elm 30", "Elm 40", "Oak 10", "Oak 40"]
  for line in ["unmove\t10\t2020-01-01", "move\t10\tFir\t1990-01-01", "delete\t40"] {
    db.save(line)
  }

  expect finish() == ["Elm 20", "Elm 30", "Fir 10", "Oak 10"]
}

test "a build ends even if each step is followed by more updates than its size" {
  start_half_scanned()
  var last: Progress? = none, rounds = 0
  while last?.index.status is not some(:ready(_)) {
    last = db.step("home", Limits { step_size: 2 }, last)
    for id in 0..3 { db.put(100 + 3 * rounds + id, "Oak") }
    rounds += 1
    expect rounds < 15
  }
}

// Where a steady stream of updates falls, among a few records and one with a far higher id.
type Traffic = rising | falling | above_all | behind_scan | replacing_oldest | moving
type Rate = Int where 1 <= it <= 4

const far_id = 1_000_000

// Returns the lines for the update that has this number.
fn Traffic.lines(self, number: Int) -> List<Text> {
  match self {
    :rising => [db.put_line(100 + number, "Oak")]
    :falling => [db.put_line(far_id - 1 - number, "Oak")]
    :above_all => [db.put_line(far_id + 1 + number, "Oak")]
    :behind_scan => [db.put_line(1 + number % 9, "Oak {number}")]
    :replacing_oldest => [db.put_line(100 + number, "Oak"), "delete\t{80 + number}"]
    :moving => {
      id = 1 + number / 2
      year = 1000 + number % 2 * 10
      [db.put_line(id, "Elm")]
        + List.filled_by(2, at => "move\t{id}\tOak {year + at}\t{year + at}-01-01")
    }
  }
}

test "a build ends, wherever its updates fall and however they outnumber its steps" (
  traffic: Traffic,
  updates_per_step: Rate,
  step_size: Rate,
  merges_runs_early: Bool,
) {
  set_time_limit(120s)
  db.init()
  for id in [10, 20, 30, 40, far_id] { db.put(id, "Elm") }
  db.create_index(Definition { name: "home", fields: [:address] })
  limits = Limits { step_size, fan_in: if merges_runs_early { 4 } else { 256 } }
  var last: Progress? = none, steps = 0
  while last?.index.status is not some(:ready(_)) {
    lines = List.filled_by(updates_per_step, at => traffic.lines(steps * updates_per_step + at))
    _ = db.apply(lines.join([]))
    last = db.step("home", limits, last)
    steps += 1

    // A move's update brings two or three entries, where the others bring one.
    expect steps < if traffic is :moving { 1000 } else { 500 }
  }

  db.check()
}

test "the scan and the merge keep to their step size if no records are added" (step_size: Rate) {
  db.init()
  for id in 1..=9 { db.put(id, "Elm") }
  db.create_index(Definition { name: "home", fields: [:address] })
  var last: Progress? = none
  for stage in ["past id", "merging,"] {
    for done in step_size..9 + step_size by step_size {
      for id in 1..=9 { db.put(id, "Oak {stage} {done}") }
      last = db.step("home", Limits { step_size }, last)
      if done < 9 { expect db.status_of("home").contains("{stage} {done} ") }
    }
  }
}

test "a step of the scan counts past stays, and doesn't grow because of them" {
  db.init()
  for id in 1..=12 {
    db.put(id, "Elm")
    for year in 1990..1993 { db.save("move\t{id}\tOak {year}\t{year}-01-01") }
  }

  db.create_index(Definition { name: "home", fields: [:address] })
  step_size = each(5, 8)
  var last: Progress? = none
  for done in 2..12 by 2 {
    last = db.step("home", Limits { step_size }, last)
    expect db.status_of("home").contains("past id {done} ")
  }
}

type PastStayCount = Int where 0 <= it <= 5

test "a step of the scan stops at the first record that brings it to its size" (
  past_stays: [PastStayCount; 6],
  step_size: Rate,
) {
  db.init()
  for at, count in past_stays {
    db.put(10 * (at + 1), "Elm")
    for year in 1990..1990 + count { db.save("move\t{10 * (at + 1)}\tOak {year}\t{year}-01-01") }
  }

  db.create_index(Definition { name: "home", fields: [:address] })
  var taken = 0
  for at, count in past_stays[..5] {
    taken += 1 + count
    if taken < step_size { continue }
    expect describe(db.step("home", Limits { step_size }).index)
      .contains("past id {10 * (at + 1)} of 60")
    taken = 0
  }
}

type RecordCount = Int where 0 <= it <= 40

test "each step of a build changes how it's described" (records: RecordCount, step_size: Rate) {
  db.init()
  for id in 1..=records { db.put(id, "Elm") }
  db.create_index(Definition { name: "home", fields: [:address] })
  for id in 1..=5 { db.put(records + id, "Oak") }
  var before = ""
  loop {
    progress = db.step("home", Limits { step_size, fan_in: 2 })
    home = progress.index
    expect describe(home) != before
    before = describe(home)
    if home.status is :ready(_) { break }
  }
}

test "an index can be dropped partway, and its name can't be given to another till then" {
  start_half_scanned()
  other = Definition { name: "home", fields: [:name] }
  expect db.create_index(other) fails Refused { .. }
  db.drop_index("home")
  db.check()
  expect io.list_names(db.folder) == ["pages", "queue", "state"]
  expect db.drop_index("home") fails Refused { .. }
  db.create_index(other)
  expect finish() == ["Ada 10", "Ada 20", "Ada 30", "Ada 40"]
}

test "the largest step size has room for new arrivals on top" {
  start_half_scanned()
  var last: Progress? = none
  for id in 100..103 {
    db.put(id, "Oak")
    last = db.step("home", Limits { step_size: 1 << 56 }, last)
  }

  expect last?.index.status is some(:ready(_))
}

// Takes the next step under faults, and then cuts the power.
fn expect_step_is_whole_and_lasts(limits: Limits) {
  files = db.files()
  undisturbed = with Fs, Disk, FileInfo, FileControl = FakeDisk.new() {
    io.make_folders(db.folder)
    for (name, contents) in files { io.save("{db.folder}/{name}", contents) }
    db.step("home", limits).index
  }

  before = db.index_named("home")

  // One simulation can't try all of a step's faults, so there's one for crashes and one for the
  // rest.
  has_crashes = each(true, false)
  left_out = sim.FaultKind.all.filter(kind => (kind is :crash) != has_crashes)

  // After a crash this is run again, and mustn't take a second step.
  has_finished = simulate(except: left_out, () => sim.with_crashes(() => {
    now = db.index_named("home") catch io.Error(_) { return false }
    if now != before { return false }
    _ = db.step("home", limits) catch io.Error(_) { return false }
    true
  }))

  Disk.restart(0)  // All that wasn't synced is lost.
  if has_finished or db.index_named("home") != before {
    expect db.index_named("home") == undisturbed
  }

  db.check()
}

// A command merges runs during its scan only once it has 256, so the scenes never get there.
test "whatever fails, a step that merges runs during the scan is whole, and lasts" {
  half_built.make(:scanning)

  // The step is the first of that merge, or its last.
  written = each(0, 2)
  half_built.step_until(
    "scanning, past id 4 of 6, merging its runs, {written} entries written; 3 to catch up"
  )

  expect_step_is_whole_and_lasts(half_built.small_steps)
}

test "whatever fails, a step that comes to a duplicate is whole, and lasts" {
  half_built.make(:merging_runs)
  half_built.step_until("merging, 0 entries written; 3 to catch up")

  // This leaves the first of the two duplicates as the last entry that was merged.
  one_entry = Limits { step_size: 1 }
  _ = db.step("home", one_entry)
  expect db.build_of("home").stage is :merging(merge)
    and merge.last == concat([half_built.address("Ash"), "\u{0}", record.key_of(1)])
  expect_step_is_whole_and_lasts(one_entry)
}

// Writes over each page that a later update could be given.
fn overwrite_free_pages() {
  db.tamper(
    (edit turn) => for extent in turn.pages.space.free {
      junk = "?".repeat((extent.end - extent.start) * half_built.page_size)
      turn.pages.file.write_at(extent.start * half_built.page_size, junk)
    }
  )
}

// The next update can have each page that isn't in a tree.
fn expect_no_page_is_lost() {
  used = Owner.all
    .flat_map(owner => owner.blocks())
    .sum(block => block.size.ceil_div(half_built.page_size))

  here = db.open()
  turn = store.begin(here)
  space = turn.pages.space
  expect used + space.free.sum(extent => extent.end - extent.start) == space.page_count
}

// Drops the indexes while the blocks are damaged. Undoing the damage afterwards shows whether a
// page was given away that something else has, or that a running search can see.
fn expect_harmless_drops(dropped: [Owner], damaged: [Block], is_searching: Bool) {
  expected = Owner.all.map(owner => owner.contents(db.snapshot()))
  var search = if is_searching { db.snapshot() } else { none }
  for block in damaged { spoiling.flip(block) }
  for owner in dropped {
    db.drop_index(owner.name)
    overwrite_free_pages()
  }

  for block in damaged { spoiling.flip(block) }
  if search.take() is some(view) {
    expect Owner.all.map(owner => owner.contents(view)) == expected
  }

  for at, owner in Owner.all {
    expect owner.contents(db.snapshot()) == if dropped.has(owner) { [] } else { expected[at] }
  }

  db.check()
  db.save("delete\t2")
  expect_no_page_is_lost()
  db.create_index(half_built.home)
  db.finish_build("home")
  db.check()
}

test "an index can be dropped whichever of its pages is damaged, beside any damaged root" {
  set_time_limit(120s)
  half_built.make(each(Point.all))
  var damaged: List<Block> = [each(Owner.home.blocks())]
  if each(true, false) { damaged.push(Owner.records.blocks()[0]) }
  if each(true, false) { damaged.push(Owner.who.blocks()[0]) }
  expect_harmless_drops([:home], damaged, is_searching: each(true, false))
}

test "whatever pages are damaged, indexes can be dropped in any order, and harm nothing else" (
  point: Point,
  places: List<(Owner, u8)>,
  is_searching: Bool,
) {
  set_time_limit(120s)
  half_built.make(point)
  var damaged = List<Block>()
  for (owner, at) in places {
    blocks = owner.blocks()
    damaged.push_unique(blocks[Int(at) % blocks.size])
  }

  orders: List<List<Owner>> = [[:home], [:who], [:home, :who], [:who, :home]]
  expect_harmless_drops(each(orders), damaged, is_searching)
}

test "the last drop of a damaged index frees the pages of both" {
  half_built.make(each(Point.all))
  for owner in [Owner.home, :who] { spoiling.flip(owner.blocks()[0]) }
  for name in each(["home", "who"], ["who", "home"]) { db.drop_index(name) }
  expect_no_page_is_lost()
}

test "dropping a sound index frees its pages without reading any other tree" {
  half_built.make(each(Point.all))
  roots = [Owner.records, :who].map(owner => owner.blocks()[0])
  for root in roots { spoiling.flip(root) }
  db.drop_index("home")
  for root in roots { spoiling.flip(root) }
  expect_no_page_is_lost()
}
