// Writers get their turns in the order that they asked, and don't wait long for them.
import io
import sim
import tasks
import server/scenarios { HostProcess, main_host, set_disk_fault, start_command, wait, write_file }
import ../testing/machine { output_of, with_registry }
import ../testing/under_way { Concurrent, start_build, status_at }
import ../turns

with turns

type BuildCount = Int where 1 <= it <= 3
type SyncTime = Int where 1 <= it <= 1000  // in milliseconds

// What happens to a writer while it waits. One that naps is resumed before the turn is free.
type Fate = runs | naps | suspended | killed

// Takes the writers' lock, as a long step or a backup does.
fn hold_turn() -> io.Lock { main_host().run_function(() => io.lock("registry.db/")) }

// Starts a writer that leaves its number in `turns_taken`.
fn start_numbered(number: Int) -> HostProcess { start_command("index create {number} name") }

// `status` lists indexes in the order that they were created.
fn turns_taken() -> List<Int> {
  output_of("status")
    .lines()
    .filter_map(line => (try line.strip_prefix("index ")).cut(' ').0.to_int())
}

// How far each index's scan has come.
fn scan_positions() -> List<Int> {
  output_of("status").lines().filter_map(line => {
    rest = try line.cut_text("past id ").1
    rest.cut(' ').0.to_int()
  })
}

// Returns how many file operations each writer takes, on average, to get through a queue this long.
fn work_per_writer(count: Size) -> Int {
  long_turn = hold_turn()
  writers = List.filled_by(count, number => start_command("set 1 name={number}"))
  wait(20ms)
  at_release = sim.file_operations()
  _ = take long_turn
  expect writers.all(writer => writer.wait_for_exit(1m) == 0)
  (sim.file_operations() - at_release) / count
}

test "an update waits for one step of a build, and not for its end" with scenarios {
  with_registry(() => {
    start_build(:declared)
    builder = start_command("index build home --step-size 1")
    while output_of("status") == status_at(:declared) { _ = tasks.sleep(1ms) }
    _ = output_of("set 1 address=Oak")
    expect output_of("status").contains(": scanning, ")
    expect builder.wait_for_exit(1m) == 0
    expect output_of("search address=Oak").starts_with("1\t")
  })
}

test "on a slow disk, two builds don't keep an update waiting until one of them ends"
    with scenarios {
  set_time_limit(120s)
  with_registry(() => {
    _ = output_of("apply", output_of("generate 6"))
    for field in ["name", "born"] { _ = output_of("index create {field} {field}") }
    set_disk_fault(:slow(2s))
    builders = ["name", "born"].map(name => start_command("index build {name} --step-size 1"))
    for id in 1..=4 {
      wait(6s)
      expect start_command("set {id} address=Oak").wait_for_exit(1h) == 0
      expect builders.all(builder => builder.exit_code() is none)
    }

    set_disk_fault(:ok)
    expect builders.all(builder => builder.wait_for_exit(1h) == 0)
  })
}

test "an update waits for at most one step of each build, however slow the disk is" (
  builds: BuildCount,
  sync_time: SyncTime,
  pauses: [u8; 3],
) with scenarios {
  set_time_limit(120s)
  with_registry(() => {
    _ = output_of("apply", output_of("generate 20"))
    for at in 0..builds { _ = output_of("index create i{at} name") }
    set_disk_fault(:slow(Duration.from_ms(sync_time)))
    builders = List.filled_by(builds, at => start_command("index build i{at} --step-size 1"))
    for at, pause in pauses {
      wait(Duration.from_ms(sync_time) * (32 + Int(pause)) / 32)
      before = scan_positions()
      expect start_command("set 1 address=Oak{at}").wait_for_exit(1h) == 0
      after = scan_positions()
      expect after.size == builds
      for build in 0..builds { expect after[build] <= before[build] + 1 }
    }

    for builder in builders { builder.signal(:kill) }
    set_disk_fault(:ok)
  })
}

test "running writers keep their order, whatever happens to the others in the queue" (
  fates: [Fate; 7],
  pauses: [u8; 7],
) with scenarios {
  set_time_limit(120s)
  with_registry(() => {
    long_turn = hold_turn()
    var writers = List<HostProcess>()
    for number, fate in fates {
      writers.push(start_numbered(number))
      wait(20ms)
      if fate is not :runs {
        writers[number].signal(if fate is :killed { :kill } else { :stop })
      }

      wait(Duration.from_ms(pauses[number]))
    }

    for number, fate in fates {
      if fate is :naps { writers[number].signal(:cont) }
    }

    wait(20ms)
    _ = take long_turn
    numbers = List.filled_by(fates.size, number => Int(number))
    running = numbers.filter(number => fates[number] is :runs | :naps)
    expect running.all(number => writers[number].wait_for_exit(5s) == 0)
    expect turns_taken() == running

    for number in numbers.filter(number => fates[number] is :suspended) {
      writers[number].signal(:cont)
      expect writers[number].wait_for_exit(5s) == 0 and turns_taken().last() == number
    }
  })
}

test "writers are served in order, whatever was left in the queue's file" (junk: List<u8>)
    with scenarios {
  with_registry(() => {
    never_expiring = concat([u64(0).le_bytes(), u64(Int.max_value()).le_bytes()])
    write_file("registry.db/queue", concat([never_expiring, junk]))
    long_turn = hold_turn()
    writers = List.filled_by(3, number => {
      wait(20ms)
      start_numbered(number)
    })

    _ = take long_turn
    expect writers.all(writer => writer.wait_for_exit(200ms) == 0) and turns_taken() == [0, 1, 2]
  })
}

test "in a queue that's eight times as long, each writer does at most twice the work"
    with scenarios {
  set_time_limit(120s)
  with_registry(() => expect work_per_writer(200) <= 2 * work_per_writer(25))
}

test "a writer that's kept waiting for long says so once, and still gets its turn" with scenarios {
  with_registry(() => {
    long_turn = hold_turn()
    waiter = start_command("delete 1")
    expect waiter.wait_for_exit(1m) is none
    _ = take long_turn
    expect waiter.wait_for_exit(1s) == 0
    expect waiter.stderr() == "waiting for the lock on registry.db, which another process has\n"
  })
}

test "an update that's suspended while it waits for its turn holds nobody up" with scenarios {
  with_registry(() => {
    set_disk_fault(:slow(100ms))
    first = start_command("set 1 name=Bo")
    wait(50ms)
    suspended = start_command("set 1 name=Cy")
    wait(50ms)
    suspended.signal(:stop)
    expect first.wait_for_exit(1m) == 0
    expect start_command("set 1 name=Di").wait_for_exit(5s) == 0
    suspended.signal(:cont)
    expect suspended.wait_for_exit(1m) == 0
    expect output_of("get 1").starts_with("1\tCy\t")
  })
}

test "whichever waiting writers are suspended, the others all get a turn" (are_suspended: [Bool; 3])
    with scenarios {
  set_time_limit(120s)
  with_registry(() => {
    start_build(:declared)
    set_disk_fault(:slow(100ms))
    first = start_command("set 1 name=Bo")
    waiters = [Concurrent.set_address, :build_step, :create].map(writer => {
      wait(50ms)
      start_command(writer.arguments)
    })

    wait(50ms)
    for at, waiter in waiters {
      if are_suspended[at] { waiter.signal(:stop) }
    }

    expect first.wait_for_exit(5s) == 0
    for at, waiter in waiters {
      expect waiter.wait_for_exit(5s) == if are_suspended[at] { none } else { 0 }
    }

    for at, waiter in waiters {
      if are_suspended[at] { waiter.signal(:cont) }
    }

    expect waiters.all(waiter => waiter.wait_for_exit(5s) == 0)
    expect output_of("verify") == "ok\n"
  })
}

test "an earlier update doesn't overwrite a later one while a waiting writer is suspended"
    with scenarios {
  with_registry(() => {
    set_disk_fault(:slow(Duration.from_ms(each(400, 450, 500))))
    long_turn = start_command("index create home address moved_in")
    wait(200ms)
    suspended = start_command("delete 9")
    wait(100ms)
    suspended.signal(:stop)
    writers = ["First", "Second", "Third"].map(address => {
      writer = start_command("set 1 address={address}")
      wait(200ms)
      writer
    })

    expect long_turn.wait_for_exit(1m) == 0 and writers.all(writer => writer.wait_for_exit(1m) == 0)
    expect output_of("get 1").contains("\tThird\t")
    suspended.signal(:cont)
    expect suspended.wait_for_exit(1m) == 0
  })
}

test "writers that were passed over keep their places, in whichever order they're resumed"
    with scenarios {
  with_registry(() => {
    long_turn = hold_turn()
    writers = List.filled_by(4, number => {
      writer = start_numbered(number)
      wait(20ms)
      writer
    })

    for writer in writers[..3] { writer.signal(:stop) }
    _ = take long_turn
    expect writers[3].wait_for_exit(2s) == 0
    for number in each([0, 1, 2], [2, 1, 0], [1, 2, 0]) {
      writers[number].signal(:cont)
      wait(10ms)
    }

    last = start_numbered(4)
    expect last.wait_for_exit(5s) == 0 and turns_taken() == [3, 0, 1, 2, 4]
  })
}

test "a suspended writer holds up the queue only once, and a killed one not at all" with scenarios {
  with_registry(() => {
    long_turn = hold_turn()
    waiter = start_command("delete 1")
    wait(20ms)
    is_killed = each(true, false)
    waiter.signal(if is_killed { :kill } else { :stop })
    _ = take long_turn
    expect start_numbered(0).wait_for_exit(if is_killed { 100ms } else { 1.1s }) == 0
    expect start_numbered(1).wait_for_exit(100ms) == 0
    waiter.signal(:kill)
  })
}
