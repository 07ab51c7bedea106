// Past addresses: `move`, `unmove` and `history`, alone and beside a build.
import server/scenarios {
  CommandResult, check_all_or_nothing, check_concurrent, power_loss, run_command,
}
import ../testing/machine { ada, output_of, refusal, with_machine, with_registry }
import ../testing/under_way { Milestone, expect_build_finishes, milestones }
import ../turns

with turns

// Gives records 1 to 3 a past stay at Ash each, and builds an index on their six stays, three to a
// step. It has nothing to catch up, so it's ready as soon as it's merged.
fn start_build_with_moves(milestone: Milestone) {
  for id in 1..=3 {
    _ = output_of("apply", "put\t{id}\t{ada}\nmove\t{id}\tAsh\t2000-01-01\n")
  }

  _ = output_of("index create home address")
  _ = output_of("index build home --step-size 3 --steps {milestone.steps()}")
  expect output_of("status").ends_with(": ready\n") == (milestone is :merged)
}

test "a move keeps the stay before it, until the record is deleted" with scenarios {
  with_registry(() => {
    expect output_of("history 1") == "2020-02-29..\t1 Elm St\n"
    expect output_of("move 1 '2 Oak St' 2024-03-01") == ""
    expect output_of("apply", "move\t1\tÅs\t0000-01-01\nmove\t1\t\t0000-01-02\n") == "saved 2\n"
    expect output_of("history 1")
      == "0000-01-01..0000-01-01\tÅs\n0000-01-02..2020-02-28\t\n2020-02-29..2024-02-29\t1 Elm St\n2024-03-01..\t2 Oak St\n"

    present = "1\tAda\tN1\t1990-12-31\t2 Oak St\t2024-03-01\n"
    expect output_of("get 1") == present and output_of("search moved_in=..2024-03-01") == present
    expect output_of("search 'address=1 Elm St'") == "" and output_of("status") == "1 record\n"

    _ = output_of("apply --batch {each(1, 2)}", "delete\t1\nput\t1\t{ada}\n")
    expect output_of("history 1") == "2020-02-29..\t1 Elm St\n"
    expect run_command(each("history 2", "move 2 Oak 2024-03-01")) == refusal("there's no record 2")
    expect run_command("move 1 Oak 2023-02-29").exit_code == 1
    expect run_command("move 1 Oak").exit_code == 2
  })
}

test "unmove takes a stay away, but never the last" with scenarios {
  with_registry(() => {
    _ = output_of("move 1 Oak 2024-03-01")
    expect run_command("unmove 1 2024-03-02")
      == refusal("record 1 has no stay that begins on 2024-03-02")
    expect output_of("unmove 1 2024-03-01") == "" and output_of("get 1") == "1\t{ada}\n"
    expect run_command("unmove 1 2020-02-29") == refusal("record 1 has no other stay")
    expect output_of("history 1") == "2020-02-29..\t1 Elm St\n"
  })
}

test "stays are corrected in a batch, listed by history and found by an index" with scenarios {
  with_machine(() => {
    (berg, dahl, ek) =
      ("1\tAda Berg\tN1\t1980-01-02", "2\tBo Dahl\tN2\t1975-03-04", "3\tCy Ek\tN3\t1990-07-08")
    holm = berg.replace("Berg", "Holm")
    first_lines: List<Text> = [
      "put\t{berg}\t1 Elm St\t2010-05-01\n",
      "put\t{dahl}\t2 Oak St\t2012-06-01\n",
      "put\t{ek}\t1 Elm St\t2016-03-01\n",
      "move\t1\t9 Quay St\t2016-03-01\n",
      "move\t1\t1 Elm St\t2020-01-01\n",
      "move\t2\t5 Mill St\t2021-01-01\n",
      "move\t2\t1 Elm Street\t2015-01-01\n",
      "move\t2\t1 Elm St\t2015-01-01\n",
    ]

    expect output_of("init") == "" and output_of("apply", first_lines.join("")) == "saved 8\n"
    expect output_of("index create home address moved_in") == ""
    expect output_of("index build home --step-size 1") == "index home on address, moved_in: ready\n"
    expect run_command("search 'address=1 Elm St' --on 2016-02-29 --explain") == CommandResult {
      stdout: "{berg}\t1 Elm St\t2010-05-01\n{dahl}\t1 Elm St\t2015-01-01\n",
      stderr: "by index home\n",
    }

    lines = "unmove\t2\t2021-01-01\nput\t{holm}\t1 Elm St\t2020-02-01\nset\t1\tmoved_in=2016-03-01\ndelete\t3\n"
    result = run_command("apply", input: lines)
    expect (result.exit_code, result.stdout) == (1, "saved 2\n")
    expect output_of("history 1")
      == "2010-05-01..2016-02-29\t1 Elm St\n2016-03-01..2020-01-31\t9 Quay St\n2020-02-01..\t1 Elm St\n"
    expect output_of("search 'address=1 Elm St'")
      == "{holm}\t1 Elm St\t2020-02-01\n{dahl}\t1 Elm St\t2015-01-01\n{ek}\t1 Elm St\t2016-03-01\n"
  })
}

test "whatever fails, a move or an unmove is saved whole or not at all" with scenarios {
  with_registry(() => {
    _ = output_of("move 1 Ash 2010-01-01")
    command = each("move 1 Oak 2024-03-01", "unmove 1 2020-02-29")
    check_all_or_nothing(command, reads: ["history 1"])
  })
}

test "after any fault, no past stay is lost, and the index finds each on its days" with scenarios {
  set_time_limit(120s)
  with_registry(() => {
    start_build_with_moves(each(milestones(:half_scanned, :merged)))
    moves = "move\t1\tOak\t2010-01-01\nmove\t3\tOak\t2010-01-01\n"
    moved = simulate(() => {
      result = run_command("apply", input: moves)
      _ = run_command("index build home --step-size 3 --steps 1")
      result
    })

    power_loss()
    expect output_of("verify") == "ok\n"
    expect_build_finishes()
    with_oak = "2000-01-01..2009-12-31\tAsh\n2010-01-01..2020-02-28\tOak\n2020-02-29..\t1 Elm St\n"
    without = "2000-01-01..2020-02-28\tAsh\n2020-02-29..\t1 Elm St\n"
    var at_ash = ""
    for id in 1..=3 {
      history = output_of("history {id}")
      is_saved = id != 2 and (moved.exit_code == 0 or history.contains("Oak"))
      expect history == if is_saved { with_oak } else { without }
      if not is_saved { at_ash.add("{id}\tAda\tN1\t1990-12-31\tAsh\t2000-01-01\n") }
    }

    expect run_command("search address=Ash --on 2015-01-01 --explain")
      == CommandResult { stdout: at_ash, stderr: "by index home\n" }
  })
}

test "a move and another command at once act as if one ran after the other" with scenarios {
  set_time_limit(120s)
  with_registry(() => {
    start_build_with_moves(each(Milestone.half_scanned, :half_merged))
    other = each(
      "move 1 Fir 2010-01-01",
      "unmove 1 2020-02-29",
      "set 1 moved_in=2005-01-01",
      "index build home --step-size 3 --steps 1",
      "search address=Ash --on 2015-01-01",
    )

    check_concurrent("move 1 Oak 2010-01-01", other, reads: ["history 1", "status", "verify"])
  })
}
