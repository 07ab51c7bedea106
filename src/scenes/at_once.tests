// Commands that run at the same time. The order of writers' turns is in queue.tests.
import sim
import tasks
import server/scenarios { check_concurrent, run_command }
import ../testing/machine { ada, interrupt, output_at_once, output_of, with_registry }
import ../testing/under_way { Concurrent, start_build }
import ../turns

with turns

test "two commands at once act as if one ran after the other" (
  first: Concurrent,
  second: Concurrent,
  is_about_to_switch: Bool,
) with scenarios {
  set_time_limit(120s)
  with_registry(() => {
    start_build(if is_about_to_switch { :about_to_switch } else { :declared })
    check_concurrent(first.arguments, second.arguments, reads: ["search", "status", "verify"])
  })
}

test "two builds and two writers at once leave an index that matches the records" with scenarios {
  set_time_limit(120s)
  with_registry(() => {
    start_build(:declared)
    commands: List<Text> = [
      "index build home --step-size 1",
      "set 1 address=Oak",
      "index build home --step-size 2",
      "set 3 address=Oak",
    ]

    results = simulate(only: [], () => tasks.map(commands, each => run_command(each)))
    expect results.all(result => result.exit_code == 0)
    expect output_of("verify") == "ok\n"
    found = run_command("search address=Oak --explain")
    expect found.stdout.lines().size == 2 and found.stderr == "by index home\n"
  })
}

test "a search sees one moment, however many commits come while it runs" with scenarios {
  with_registry(() => {
    _ = output_of("apply", "put\t2\t{ada}\n")
    operation = each(1..=30)
    (found, interruption) = sim.pause_at_file_operation(
      operation,
      1m,
      () => output_of("search"),
      _ => for name in ["Bo", "Cy", "Di"] {
        _ = output_of("apply", "set\t1\tname={name}\nset\t2\tname={name}\n")
      },
    )

    if operation == 30 { expect interruption is none }
    names = found.lines().map(line => "{line.split('\t').get(1) else "?"}")
    expect names == ["Ada", "Ada"] or names == ["Di", "Di"]
  })
}

test "a search waits for nobody, wherever a writer or the switch has stopped" with scenarios {
  with_registry(() => {
    start_build(:about_to_switch)
    _ = output_of("set 2 address=Oak")
    _ = output_of("index build home --step-size 2 --steps 1")
    found = output_of("search address=Oak --scan")
    expect found.starts_with("2\t")
    (result, _) = interrupt(
      each("set 1 address=Ash", "index build home"),
      () => expect output_at_once("search address=Oak") == found,
    )

    expect result.exit_code == 0
  })
}
