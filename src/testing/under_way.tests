// A small build that's under way on the simulated machine, for scenes to disturb.
import ./machine { output_of }

// Has three records for the scan and three for the catch-up file, and a unique index that has had
// this many steps of two. The sixth step switches it on.
pub fn start_build(steps: Int) {
  records = output_of("generate 6").lines().map(line => "{line}\n")
  _ = output_of("apply", records[..3].join(""))
  _ = output_of("index create home address moved_in --unique")
  _ = output_of("apply", records[3..].join(""))
  if steps > 0 {
    _ = output_of("index build home --step-size 2 --steps {steps}")
  }

  expect output_of("status") == status_after(steps)
}

// What `status` prints after this many of start_build's steps, with `extra` more catch-up entries.
pub fn status_after(steps: Int, extra: Int = 0) -> Text {
  stage = match steps {
    0 => "scanning, past id 0 of 3"
    1 => "scanning, past id 2 of 3"
    2 => "merging, 0 entries written"
    3 => "merging, 2 entries written"
    else => "merged"
  }

  waiting = 3 + extra - 2 * max(steps - 4, 0)
  progress = if waiting > 0 { "{stage}; {waiting} to catch up" } else { "ready" }
  "6 records\nunique index home on address, moved_in: {progress}\n"
}

pub fn expect_build_finishes() {
  expect output_of("index build home").ends_with(": ready\n")
  expect output_of("verify") == "ok\n"
}

pub table Concurrent | arguments: Str {
  move               | "set 1 address=Oak moved_in=2027-01-09"
  move_in_too        | "set 2 address=Oak moved_in=2027-01-09"
  build_step         | "index build home --steps 1 --step-size 2"
  create             | "index create people name"
  drop               | "index drop home"
  search             | "search address=Oak"
}

// It's named after the commit that created start_build's index.
pub const catch_up_file = "registry.db/catch-up-3"
