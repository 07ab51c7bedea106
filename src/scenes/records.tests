// Making a registry, and saving records in it one by one or by `apply`.
import server/scenarios {
  CommandResult, becomes_true, check_all_or_nothing, read_file, run_command, start_command, wait,
  write_file,
}
import ../change
import ../testing/machine { ada, output_of, refusal, with_machine, with_registry }
import ../turns

with turns

test "a record is saved, changed and removed" with scenarios {
  with_registry(() => {
    expect output_of("get 1") == "1\t{ada}\n"
    _ = output_of("set 1 'address=2 Oak St' moved_in=2027-01-09")
    expect output_of("get 1") == "1\tAda\tN1\t1990-12-31\t2 Oak St\t2027-01-09\n"
    _ = output_of("delete 1")
    expect run_command("get 1") == refusal("there's no record 1")
    expect run_command("set 1 name=Bo") == refusal("there's no record 1")
    expect run_command("get 0").exit_code == 2
    expect run_command("--store other get 1")
      == refusal("there's no registry there: run init first")
  })
}

test "whatever fails, an update is saved whole or not at all" with scenarios {
  with_registry(() => check_all_or_nothing("set 1 name=Bo", reads: ["get 1"]))
}

test "whatever fails, init leaves a registry that can be made again" with scenarios {
  with_machine(() => check_all_or_nothing("init", reads: ["status"]))
}

test "init doesn't take someone else's file for a registry" with scenarios {
  with_machine(() => {
    write_file("registry.db/state", "Ohio\n")
    expect run_command("init").exit_code == 4
    expect read_file("registry.db/state") == "Ohio\n"
  })
}

test "generate prints lines that can be read as changes" with scenarios {
  with_machine(() => {
    records = run_command("generate 20").stdout.lines().map(line => change.parse_line(line))
    expect records.map(each => Int(each.id)) == List.filled_by(20, i => i + 1)

    changes = run_command("generate 3 --changes 30").stdout
    expect changes.lines().count(line => change.parse_line(line).id <= 3) == 30
    expect changes != run_command("generate 3 --changes 30 --seed 2").stdout
  })
}

test "apply saves the lines before one that's refused, and none after it" with scenarios {
  with_registry(() => {
    good = "put\t2\t{ada}\nset\t2\tname=Bo\r\ndelete\t1\n"
    (bad, reason) = each(
      ("set\t1\tname=Cy\ndelete\t2\n", "there's no record 1"),
      ("delete\tx\ndelete\t2\n", "\"x\" isn't an id"),
      ("delete\t2", "it has no newline, so it may have been cut off"),
    )

    expect run_command("apply --batch 2", input: good + bad)
      == CommandResult { ..refusal("line 4: {reason}"), stdout: "saved 2\nsaved 3\n" }
    expect output_of("get 2").starts_with("2\tBo\t")
  })
}

test "apply saves what has arrived, and holds nobody up while it waits for more" with scenarios {
  with_registry(() => {
    feeder = start_command("apply")
    feeder.type_text("set\t1\tname=Bo\nset\t1\tna")
    expect becomes_true(1s, () => feeder.stdout() == "saved 1\n")
    _ = output_of("set 1 national_id=N2")
    feeder.type_text("me=Cy\n")
    feeder.close_input()
    expect feeder.wait_for_exit(1s) == 0 and feeder.stdout() == "saved 1\nsaved 2\n"
    expect output_of("get 1").starts_with("1\tCy\tN2\t")
  })
}

test "apply needs no registry until it has some input" with scenarios {
  with_machine(() => {
    expect output_of("apply") == ""
    expect run_command("apply", input: "delete\t1\n")
      == refusal("there's no registry there: run init first")

    feeder = start_command("apply")
    wait(1s)
    _ = output_of("init")
    feeder.type_text("put\t1\t{ada}\n")
    feeder.close_input()
    expect feeder.wait_for_exit(1s) == 0 and output_of("get 1") == "1\t{ada}\n"
  })
}
