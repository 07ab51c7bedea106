// What a search prints, and whether an index or a full scan answers it.
import server/scenarios { CommandResult, run_command }
import ../testing/machine { ada, output_of, refusal, with_registry }
import ../turns

with turns

test "a search prints the records that meet every condition, by id" with scenarios {
  with_registry(() => {
    bo = "Bo\tN2\t2001-01-01\t1 Elm St\t2024-06-01"
    _ = output_of("apply", "put\t300\t{ada}\nput\t20\t{bo}\n")
    expect output_of("search") == "1\t{ada}\n20\t{bo}\n300\t{ada}\n"
    expect output_of("search 'address=1 Elm St' moved_in=2024-01-01..") == "20\t{bo}\n"
    expect output_of("search name=Bo name=Ada") == ""
  })
}

test "a search on a day sees the stay that covers it, and today's other values" with scenarios {
  with_registry(() => {
    _ = output_of("apply", "move\t1\tOak\t9999-12-31\nmove\t1\tAsh\t2010-01-01\nset\t1\tname=Bo\n")
    (day, stay) = each(
      ("2010-01-01", "Ash\t2010-01-01"),
      ("2020-02-28", "Ash\t2010-01-01"),
      ("2020-02-29", "1 Elm St\t2020-02-29"),
      ("9999-12-30", "1 Elm St\t2020-02-29"),
      ("9999-12-31", "Oak\t9999-12-31"),
    )

    expect output_of("search --on {day}") == "1\tBo\tN1\t1990-12-31\t{stay}\n"
    expect output_of("search --on {day} name=Ada") == ""
    expect output_of("search --on {day} address=Ash").is_empty() != stay.starts_with("Ash")
    expect output_of("search --on 2009-12-31") == ""
  })
}

test "a search on a day that doesn't exist is refused" with scenarios {
  with_registry(() => {
    day = each("2021-02-29", "", "2020-01-01..", "today")
    expect run_command("search --explain --on '{day}'")
      == refusal("expected a date such as 1990-12-31, and not \"{day}\"")
  })
}

test "searches switch to an index only once it has caught up" with scenarios {
  with_registry(() => {
    search = "search --explain 'address=1 Elm St' moved_in=2020-01-01.."
    both = "1\t{ada}\n2\t{ada}\n"
    _ = output_of("index create street address")
    _ = output_of("index create home address moved_in")
    _ = output_of("apply", "put\t2\t{ada}\n")
    for _ in 0..3 {
      expect run_command(search) == CommandResult { stdout: both, stderr: "by a full scan\n" }
      _ = output_of("index build street --steps 1")
    }

    expect run_command(search) == CommandResult { stdout: both, stderr: "by index street\n" }
    _ = output_of("index build home")
    expect run_command(search) == CommandResult { stdout: both, stderr: "by index home\n" }
    expect run_command("{search} --scan").stderr == "by a full scan\n"
    expect run_command("search --explain moved_in=2020-02-29").stderr == "by a full scan\n"
  })
}

test "a search on a day passes over only a unique index on a stay's values" with scenarios {
  with_registry(() => {
    _ = output_of("move 1 Oak 2024-03-01")
    _ = output_of("index create only address moved_in --unique")
    _ = output_of("index build only")
    search = "search --explain --on 2021-01-01 'address=1 Elm St' moved_in=.. name=Ada"
    expect run_command(search) == CommandResult { stdout: "1\t{ada}\n", stderr: "by a full scan\n" }
    _ = output_of("index create other {each("address", "moved_in", "name", "name --unique")}")
    _ = output_of("index build other")
    expect run_command(search) == CommandResult { stdout: "1\t{ada}\n", stderr: "by index other\n" }
    expect run_command("{search} --scan").stderr == "by a full scan\n"
  })
}
