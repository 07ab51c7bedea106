// A unique index reports conflicts before its switch, and refuses duplicates after it.
import server/scenarios { CommandResult, check_concurrent, run_command }
import ../testing/machine { ada, output_of, refusal, with_registry }
import ../testing/under_way { Concurrent, expect_build_finishes, start_build }
import ../turns

with turns

test "a unique index reports its conflicts, and is switched on once they're corrected"
    with scenarios {
  with_registry(() => {
    _ = output_of("apply", "put\t2\t{ada}\nput\t3\t{ada}\n")
    _ = output_of("index create who national_id born --unique")
    expect run_command("index build who --step-size {each(1, 2, 100)}") == CommandResult {
      exit_code: 3,
      stdout: "3 records have national_id=N1, born=1990-12-31\n1\t{ada}\n2\t{ada}\n3\t{ada}\n",
      stderr: "registry: the index is blocked by 1 conflict: correct the records, and build it again\n",
    }

    expect output_of("status").ends_with(": blocked by conflicting records\n")
    expect run_command("search --explain national_id=N1").stderr == "by a full scan\n"
    _ = output_of("delete 1")
    expect run_command("index build who").stdout.ends_with("31\n2\t{ada}\n3\t{ada}\n")
    _ = output_of("set 3 national_id=N3")
    expect output_of("index build who") == "unique index who on national_id, born: ready\n"
  })
}

test "a duplicate blocks only if it's still there, at whichever step it came and went"
    with scenarios {
  with_registry(() => {
    _ = output_of("apply", output_of("generate 3"))
    _ = output_of("set 1 national_id=N1")
    _ = output_of("set 3 national_id=N1")
    _ = output_of("index create who national_id --unique")
    _ = run_command("index build who --step-size 1 --steps {each(1..=7)}")
    _ = output_of("set {each(1, 3)} national_id=N2")
    if each(true, false) {
      expect output_of("index build who --step-size 1").ends_with(": ready\n")
    } else {
      _ = output_of("set 2 national_id=N2")
      expect run_command("index build who --step-size 1").stdout
        .starts_with("2 records have national_id=N2\n")
    }
  })
}

test "a conflict that's corrected while it's being reported is reported as it was, or not at all"
    with scenarios {
  with_registry(() => {
    _ = output_of("apply", "put\t2\t{ada}\n")
    _ = output_of("index create who national_id --unique")
    expect run_command("index build who").exit_code == 3
    check_concurrent("index build who", each("delete 2", "set 2 national_id=N2"), reads: ["search"])
  })
}

test "a unique index isn't switched on over a conflict, whatever fails" with scenarios {
  set_time_limit(120s)
  with_registry(() => {
    start_build(:scanned)
    _ = output_of("apply", "put\t1\t{ada}\nput\t3\t{ada}\n")
    _ = simulate(() => run_command("index build home --step-size 3"))
    expect run_command("index build home").stdout.ends_with("\n1\t{ada}\n3\t{ada}\n")
    _ = output_of("delete 3")
    expect_build_finishes()
  })
}

test "a unique index that's ready refuses a duplicate, but lets a key change hands" with scenarios {
  with_registry(() => {
    _ = output_of("index create who national_id --unique")
    _ = output_of("index build who")
    expect run_command("apply", input: "put\t2\t{ada}\n")
      == refusal("line 1: record 1 already has national_id=N1, and index who is unique")

    lines = "set\t1\tnational_id=N9\nput\t2\t{ada}\nset\t2\tname=Bo\nput\t3\t{ada}\n"
    result = run_command("apply --batch {each(1, 10)}", input: lines)
    expect result.stdout.ends_with("saved 3\n") and result.stderr.contains("line 4: record 2 ")
    expect output_of("search national_id=N1").lines().size == 1
  })
}

test "a unique index judges only present stays" with scenarios {
  with_registry(() => {
    _ = output_of("apply", "move\t1\tOak\t2024-03-01\nput\t2\t{ada}\n")
    _ = output_of("index create home address --unique")
    expect output_of("index build home").ends_with(": ready\n")
    _ = output_of("move 2 Oak 2010-01-01")
    before = output_of("history 1") + output_of("history 2")
    expect run_command("unmove 1 2024-03-01")
      == refusal("record 2 already has address=1 Elm St, and index home is unique")
    expect run_command(
      each("move 2 Oak 2025-01-01", "move 2 Oak 2020-02-29", "unmove 2 2020-02-29")
    ) == refusal("record 1 already has address=Oak, and index home is unique")

    // A line that's refused leaves no trace in a record that the batch does save.
    expect run_command("apply", input: "set\t2\tname=Bo\nmove\t2\tOak\t2025-01-01\n").stdout
      == "saved 1\n"
    expect output_of("history 1") + output_of("history 2") == before
    expect output_of("verify") == "ok\n"
  })
}

test "of two updates at once that want the same unique key, only one gets it" with scenarios {
  with_registry(() => {
    start_build(:ready)
    (first, second) = (Concurrent.set_address, Concurrent.set_same_address)
    check_concurrent(first.arguments, second.arguments, reads: ["search", "verify"])
  })
}
