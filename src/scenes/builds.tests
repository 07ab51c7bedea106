// A build goes on from where it stopped, whatever stopped it.
import server/scenarios {
  CommandResult, check_all_or_nothing, power_loss, run_command, start_command,
}
import ../testing/machine { ada, output_of, refusal, with_machine, with_registry }
import ../testing/under_way { expect_build_finishes, milestones, start_build, status_at }
import ../turns

with turns

test "a build stops after some steps, and another run continues it" with scenarios {
  with_registry(() => {
    _ = output_of("apply", output_of("generate 5"))
    _ = output_of("index create home address moved_in")
    _ = output_of("index build home --steps 2 --step-size 2")
    _ = output_of("delete 1")
    expect output_of("status")
      == "4 records\nindex home on address, moved_in: scanning, past id 4 of 5; 1 to catch up\n"
    expect output_of("index build home") == "index home on address, moved_in: ready\n"

    _ = output_of("index drop home")
    expect run_command("index build home") == refusal("there's no index named home")
    expect run_command("index create home age").exit_code == 1
    expect run_command("index create home").exit_code == 2
    expect run_command("index build home --steps 0").exit_code == 2
  })
}

test "creating an index again doesn't restart its build" with scenarios {
  with_registry(() => {
    start_build(:half_scanned)
    _ = output_of("index create home address moved_in --unique")
    expect output_of("status").contains("past id 2 of 3")
  })
}

test "a build takes in the saved changes on both sides of its scan, which correct a duplicate"
    with scenarios {
  with_machine(() => {
    ek = "3\tCy Ek\tN1\t1990-07-08\t1 Elm St\t2015-01-01\n"
    rows: List<Text> = [
      "1\tAda Berg\tN1\t1980-01-02\t1 Elm St\t2010-05-01\n",
      "2\tBo Dahl\tN2\t1975-03-04\t2 Oak St\t2012-06-01\n",
      ek,
      "4\tDi Fox\tN4\t1962-10-10\t3 Ash St\t2001-09-01\n",
    ]

    expect output_of("init") == ""
    expect output_of("apply", rows.map(row => "put\t{row}").join("")) == "saved 4\n"
    expect output_of("index create who national_id --unique") == ""
    who = "unique index who on national_id"
    expect output_of("index build who --step-size 2 --steps 1")
      == "{who}: scanning, past id 2 of 4; 0 to catch up\n"

    lines = "set\t1\tnational_id=N9\nset\t4\tnational_id=N8\ndelete\t2"
    expect run_command("apply", input: lines) == CommandResult {
      ..refusal("line 3: it has no newline, so it may have been cut off"),
      stdout: "saved 2\n",
    }

    expect output_of("status") == "4 records\n{who}: scanning, past id 2 of 4; 2 to catch up\n"
    expect output_of("index build who --step-size 1") == "{who}: ready\n"
    expect run_command("search national_id=N1 born=..1990-07-08 --explain")
      == CommandResult { stdout: ek, stderr: "by index who\n" }
  })
}

test "status shows progress while the scan merges its runs" with scenarios {
  with_registry(() => {
    _ = output_of("apply", output_of("generate 260"))
    _ = output_of("index create home address")
    expect output_of("index build home --step-size 1 --steps 259")
      == "index home on address: scanning, past id 256 of 260, merging its runs, 3 entries written; 0 to catch up\n"
  })
}

test "a build ends while new records keep arriving below the highest id" with scenarios {
  with_registry(() => {
    _ = output_of("apply", "put\t2\t{ada}\nput\t9000000000\t{ada}\n")
    _ = output_of("index create home address")
    builder = start_command("index build home --step-size 1 --pause 1m")
    var round = 0
    while builder.wait_for_exit(1m) is none {
      round += 1
      expect round < 100
      _ = output_of("apply", "put\t{2 * round + 1}\t{ada}\nput\t{2 * round + 2}\t{ada}\n")
    }

    expect builder.stdout() == "index home on address: ready\n"
    expect output_of("verify") == "ok\n"
  })
}

test "whatever fails, an update reaches both the record and the catch-up file, or neither"
    with scenarios {
  with_registry(() => {
    start_build(:half_scanned)
    check_all_or_nothing("set 1 address=Oak", reads: ["search", "status", "verify"])
  })
}

test "after any fault, a build continues and no saved update is lost" with scenarios {
  set_time_limit(120s)
  with_registry(() => {
    milestone = each(milestones(:declared, :about_to_switch))
    start_build(milestone)
    (updated, stepped) = simulate(() => {
      first = run_command("set 1 address=Oak")
      (first, run_command("index build home --step-size 2 --steps 1"))
    })

    // If the scan had passed record 1, its new address made two catch-up entries.
    is_behind_scan = milestone is not :declared
    extra = if is_behind_scan and output_of("get 1").contains("\tOak\t") { 2 } else { 0 }
    status = output_of("status")
    if stepped.exit_code == 0 or status != status_at(milestone, extra) {
      expect status == status_at(milestone.next(), extra)
    }

    // The next writer reuses pages, so it mustn't build on anything that isn't durable.
    _ = output_of("set 2 address=Ash")
    power_loss()
    expect output_of("verify") == "ok\n"
    if stepped.exit_code == 0 and milestone is :declared | :half_scanned {
      expect output_of("status").contains(milestone.next().stage)
    }

    expect_build_finishes()
    expect output_of("search address=Ash").starts_with("2\t")
    expect output_of("search address=Oak") == output_of("search address=Oak --scan")
    if updated.exit_code == 0 { expect output_of("search address=Oak").starts_with("1\t") }
  })
}

// No writer comes before the power cut here, since its syncs would cover for one that's missing.
test "whatever fails, a step of any stage is whole, and lasts if it was reported" with scenarios {
  set_time_limit(120s)
  with_registry(() => {
    milestone = each(milestones(:declared, :about_to_switch))
    start_build(milestone)
    stepped = simulate(() => run_command("index build home --step-size 2 --steps 1"))
    power_loss()
    status = output_of("status")
    if stepped.exit_code == 0 or status != status_at(milestone) {
      expect status == status_at(milestone.next())
    }

    expect output_of("verify") == "ok\n"
    expect_build_finishes()
  })
}
