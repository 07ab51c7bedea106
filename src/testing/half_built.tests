// A small registry with deep trees, and a unique index, home, that's partway through its build.
import ../build { Limits }
import ../definitions { Definition }
import ../index_status { describe }
import ./db

pub const page_size = 64

pub const home = Definition { name: "home", fields: [:address], is_unique: true }

// With these, even so small a scan has runs to merge.
pub const small_steps = Limits { step_size: 2, fan_in: 2 }

// How far home has come. Each has other trees, or gives them another role.
pub table Point | progress: Str {
  scanning      | "scanning, past id 2 of 6; 3 to catch up"
  merging_runs  | "scanning, past id 4 of 6, merging its runs, 2 entries written; 3 to catch up"
  merging       | "merging, 4 entries written; 3 to catch up"
  catching_up   | "merged; 1 to catch up"
  blocked       | "blocked by conflicting records"
  ready         | "ready"
}

// An address is long enough that its entry has a leaf to itself, so even two need a branch.
pub fn address(street: Str) -> Text { "{street} Street, Upper Wensleydale" }

// Has nine records, of which 1 and 2 share an address until home is ready. It also has a unique
// index, who, that's ready. Records 3 and 5 have a past stay.
pub fn make(point: Point) {
  db.init(page_size)
  for at, street in ["Ash", "Ash", "Elm", "Fir", "Oak", "Yew"] { db.put(at + 1, address(street)) }
  db.create_index(home)
  for id in 7..=9 { db.put(id, address("Zed {id}")) }
  db.create_index(Definition { name: "who", fields: [:national_id], is_unique: true })
  db.finish_build("who")
  for id in [3, 5] { db.save("move\t{id}\t{address("Ash")}\t1990-01-01") }

  if point is :ready {
    step_until(Point.blocked.progress)
    db.put(2, address("Bay"))
  }

  step_until(point.progress)
}

// Takes small steps, up to the first that's reported with this progress.
pub fn step_until(progress: Str) {
  expected = "unique index home on address: {progress}"
  var steps = 0
  while describe(db.step("home", small_steps).index) != expected {
    steps += 1
    expect steps < 20
  }
}
