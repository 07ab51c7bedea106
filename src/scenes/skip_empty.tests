// A unique index that ignores the records that have an empty field.
import server/scenarios { CommandResult, check_concurrent, run_command }
import ../testing/machine { ada, output_of, refusal, with_machine, with_registry }
import ../turns

with turns

// Gives records 2 and 3 Ada's values, but no number, and declares an index that skips them.
fn start_skipping(fields: Str = "national_id") {
  unnumbered = ada.replace("N1", "")
  _ = output_of("apply", "put\t2\t{unnumbered}\nput\t3\t{unnumbered}\n")
  _ = output_of("index create who {fields} --unique --skip-empty")
}

test "a unique index skips people who have no number yet, and judges them once they do"
    with scenarios {
  with_machine(() => {
    (ann, di) = (
      "1\tAnn Lee\tA1\t1980-05-01\t1 Elm St\t2010-01-01\n",
      "4\tDi Fox\tA1\t1975-07-07\t3 Ash St\t2001-09-01\n",
    )
    bo = "2\tBo Lee\t\t2026-12-20\t1 Elm St\t2026-12-20\n"
    cy = "3\tCy Roy\t\t1991-03-04\t2 Oak St\t2027-01-02\n"
    ed = "5\tEd Kay\t \t1960-02-29\t4 Yew St\t1999-04-01\n"
    flo = "6\tFlo Orr\t \t1962-10-10\t4 Yew St\t1999-04-01\n"
    expect output_of("init") == ""
    expect output_of("apply", "put\t{ann}put\t{bo}put\t{cy}put\t{di}put\t{ed}put\t{flo}")
      == "saved 6\n"
    expect output_of("index create who national_id --unique --skip-empty") == ""
    blocked = run_command("index build who")
    expect blocked.exit_code == 3
    expect blocked.stdout
      == "2 records have national_id= \n{ed}{flo}2 records have national_id=A1\n{ann}{di}"

    expect output_of("apply", "set\t4\tnational_id=\nset\t6\tnational_id=\n") == "saved 2\n"
    expect output_of("index build who")
      == "unique index who on national_id (skips empty values): ready\n"

    lines: List<Text> = [
      "put\t7\tGil Roy\t\t2027-01-05\t2 Oak St\t2027-01-05\n",
      "set\t2\tnational_id=B2\n",
      "set\t1\tnational_id=\n",
      "set\t3\tnational_id=A1\n",
      "set\t7\tnational_id=B2\n",
      "delete\t3\n",
    ]

    expect run_command("apply", input: lines.join("")) == CommandResult {
      ..refusal("line 5: record 2 already has national_id=B2, and index who is unique"),
      stdout: "saved 4\n",
    }

    expect run_command("search national_id=A1 --explain") == CommandResult {
      stdout: "3\tCy Roy\tA1\t1991-03-04\t2 Oak St\t2027-01-02\n",
      stderr: "by index who\n",
    }

    expect output_of("search national_id=").lines().map(line => line[..1]) == ["1", "4", "6", "7"]
    expect output_of("verify") == "ok\n"
  })
}

test "--skip-empty needs --unique, and is saved with the index" with scenarios {
  with_registry(() => {
    alone = run_command("index create who national_id --skip-empty")
    expect alone.exit_code == 2 and alone.stderr.contains("--skip-empty needs --unique")
    expect output_of("status") == "1 record\n"

    (chosen, other, label) =
      each(("--skip-empty", "", " (skips empty values)"), ("", "--skip-empty", ""))
    create = "index create who national_id name --unique"
    _ = output_of("{create} {chosen}")
    progress = output_of("index build who --steps 1")
    expect progress
      == "unique index who on national_id, name{label}: merging, 0 entries written; 0 to catch up\n"
    expect output_of("{create} {chosen}") == ""
    expect run_command("{create} {other}") == refusal("there's a different index named who")
    expect output_of("status") == "1 record\n{progress}"
  })
}

test "a record is judged from when its last empty field is filled, at whichever step"
    with scenarios {
  with_registry(() => {
    start_skipping(each("national_id name", "name national_id"))
    _ = output_of("set 3 name=")
    steps = each(1..=7)
    is_ready = output_of("index build who --step-size 1 --steps {steps}").ends_with(": ready\n")
    _ = output_of("set 3 national_id=N1")
    expect run_command("set 3 name=Ada").exit_code == if is_ready { 1 } else { 0 }
    if not is_ready {
      expect run_command("index build who").stdout.ends_with("\n1\t{ada}\n3\t{ada}\n")
    }

    _ = output_of("set 1 {each("name", "national_id")}=")
    _ = output_of("set 3 name=Ada")
    expect output_of("index build who").ends_with(": ready\n") and output_of("verify") == "ok\n"
  })
}

test "a search by an index finds the records that it ignores" with scenarios {
  with_registry(() => {
    start_skipping("national_id name")
    _ = output_of("set 3 national_id=N1 name=")
    _ = output_of("index build who")
    (conditions, ids) =
      each(("national_id=N1", "13"), ("national_id=", "2"), ("national_id=N1 name=", "3"))
    found = run_command("search --explain {conditions} {each("", "--on 2021-01-01")}")
    expect found.stderr == "by index who\n"
    expect found.stdout.lines().map(line => line[..1]).join("") == ids
  })
}

test "only the present stay decides whether an address is empty" with scenarios {
  with_registry(() => {
    _ = output_of("apply", "move\t1\t\t2024-03-01\nput\t2\t{ada}\nmove\t2\t\t2010-01-01\n")
    _ = output_of("index create home address --unique --skip-empty")
    expect output_of("index build home").ends_with(": ready\n")
    expect run_command("unmove 1 2024-03-01")
      == refusal("record 2 already has address=1 Elm St, and index home is unique")
    _ = output_of("unmove 2 2020-02-29")
    expect output_of("unmove 1 2024-03-01") == "" and output_of("verify") == "ok\n"
  })
}

test "an index without --skip-empty counts empty values, even beside one with it" with scenarios {
  with_registry(() => {
    start_skipping()
    _ = output_of("index create strict national_id --unique")
    _ = output_of("index build who")
    expect run_command("index build strict").stdout.starts_with("2 records have national_id=\n2\t")
    _ = output_of("delete 3")
    _ = output_of("index build strict")
    expect run_command("set 1 national_id=")
      == refusal("record 2 already has national_id=, and index strict is unique")
  })
}

test "filling in a number beside another command acts as if one ran after the other"
    with scenarios {
  set_time_limit(120s)
  with_registry(() => {
    start_skipping()
    _ = output_of("index build who --steps {each(1, 2)}")
    other = each("set 3 national_id=N1", "set 1 national_id=", "index build who --steps 1")
    check_concurrent("set 2 national_id=N1", other, reads: ["search", "status", "verify"])
  })
}
