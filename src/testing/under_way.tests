// A small build that's under way on the simulated machine, for scenes to disturb.
import server/scenarios { main_host }
import ./db
import ./machine { output_of }

// How far start_build's index has come. Each is one step of two entries after the one before.
// `most_caught_up` is how many catch-up entries those steps have had room for.
pub table Milestone | stage: Str                   | most_caught_up: Int {
  declared          | "scanning, past id 0 of 3"   | 0
  half_scanned      | "scanning, past id 2 of 3"   | 0
  scanned           | "merging, 0 entries written" | 0
  half_merged       | "merging, 2 entries written" | 0
  merged            | "merged"                     | 0
  about_to_switch   | "merged"                     | 2
  ready             | "merged"                     | 4
}

pub fn Milestone.steps(self) -> Int { Int(self) }

pub fn Milestone.next(self) -> Milestone { Milestone.all[Int(self) + 1] }

// The milestones from `first` to `last`, with both included.
pub fn milestones(first: Milestone, last: Milestone) -> List<Milestone> {
  Milestone.all[Int(first)..Int(last) + 1]
}

// Has three records for the scan and three for the catch-up file, and a unique index, home.
pub fn start_build(milestone: Milestone) {
  records = output_of("generate 6").lines().map(line => "{line}\n")
  _ = output_of("apply", records[..3].join(""))
  _ = output_of("index create home address moved_in --unique")
  _ = output_of("apply", records[3..].join(""))
  if milestone is not :declared {
    _ = output_of("index build home --step-size 2 --steps {milestone.steps()}")
  }

  expect output_of("status") == status_at(milestone)
}

// What `status` prints there, if updates have made `extra` more catch-up entries.
pub fn status_at(milestone: Milestone, extra: Int = 0) -> Text {
  waiting = 3 + extra - milestone.most_caught_up
  progress = if waiting > 0 { "{milestone.stage}; {waiting} to catch up" } else { "ready" }
  "6 records\nunique index home on address, moved_in: {progress}\n"
}

pub fn expect_build_finishes() {
  expect output_of("index build home").ends_with(": ready\n")
  expect output_of("verify") == "ok\n"
}

pub fn catch_up_name() -> Text { main_host().run_function(() => db.catch_up_name("home")) }

// Commands to run beside others, during that build.
pub table Concurrent | arguments: Str {
  set_address        | "set 1 address=Oak moved_in=2027-01-09"
  set_same_address   | "set 2 address=Oak moved_in=2027-01-09"
  build_step         | "index build home --steps 1 --step-size 2"
  create             | "index create people name"
  drop               | "index drop home"
  search             | "search address=Oak"
}
