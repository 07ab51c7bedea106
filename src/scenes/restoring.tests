// A command stays with the registry that it began on, when a backup is moved into its place.
import file_details
import io
import server/scenarios { main_host, read_file_bytes, run_command, start_command, wait, write_file }
import ../site
import ../store
import ../testing/machine { ada, files_in, interrupt, output_of, with_machine, with_registry }
import ../testing/under_way { Milestone, catch_up_name, start_build }
import ../turns

with turns

const moved_message = "registry: the registry was moved or replaced\n"

// How the registry at registry.db gives way to the one at next. It ends up at first.
type Swap = renamed | relinked | moved_away

// Makes next, which is at another stage of the same build, and has other records.
fn Swap.prepare(self) {
  for (name, contents) in files_in("registry.db") else [] { write_file("next/{name}", contents) }
  _ = output_of("-s next apply", "set\t1\taddress=Elm\nput\t9\t{ada}\n")
  if self is :relinked {
    main_host().run_function(() => {
      io.rename("registry.db", "first")
      file_details.make_symlink("first", "registry.db")
    })
  }
}

fn Swap.make(self) {
  main_host().run_function(() => if self is :relinked {
    file_details.make_symlink("next", "link")
    io.rename("link", "registry.db")
  } else {
    io.rename("registry.db", "first")
    if self is :renamed { io.rename("next", "registry.db") }
  })
}

// Each is run at this milestone of the build, and makes this many commits.
table Writer | arguments: Str                             | start: Milestone | commits: Int {
  update     | "set 1 address=Oak"                        | :half_scanned    | 1
  batches    | "apply --batch 1"                          | :half_scanned    | 2
  create     | "index create people name"                 | :half_scanned    | 1
  scan       | "index build home --step-size 1 --steps 2" | :declared        | 2
  switch     | "index build home --step-size 2"           | :merged          | 2
  drop       | "index drop home"                          | :half_scanned    | 1
}

// How many commits a registry has had.
fn commits_in(folder: Path) -> Int {
  main_host()
    .run_function(() => store.snapshot(site.open_to_read(folder)).pages.next_generation - 1)
}

test "whenever its registry is replaced, a writer spares the newcomer, and begins nothing more"
    with scenarios {
  set_time_limit(120s)
  with_registry(() => {
    (writer, swap) = (each(Writer.all), each(Swap.all))
    start_build(writer.start)

    // What an unfinished commit left makes the writer cut these files, and open them again.
    for name in ["pages", catch_up_name()] {
      path = "registry.db/{name}"
      write_file(path, concat([read_file_bytes(path) else panic("it's there"), "left over"]))
    }

    swap.prepare()
    (newcomer, at_start) = (files_in("next"), commits_in("registry.db"))
    input = "delete\t1\ndelete\t2\n"
    (result, some(at_swap)) = interrupt(writer.arguments, input, once_begun: true, () => {
      swap.make()
      commits_in("first")
    }) else return

    expect files_in("registry.db") == if swap is :moved_away { none } else { newcomer }
    expect output_of("-s first verify") == "ok\n"
    at_end = commits_in("first")
    expect at_end <= at_swap + 1
    if result.exit_code != 0 or at_swap < at_start + writer.commits {
      expect (result.exit_code, result.stderr) == (4, moved_message)
    }

    if writer is :batches {
      expect result.stdout == ["", "saved 1\n", "saved 1\nsaved 2\n"][at_end - at_start]
    }
  })
}

test "whenever its registry is replaced, a reader sees only the one that it began on"
    with scenarios {
  set_time_limit(120s)
  with_registry(() => {
    (reader, swap) = (each("get 1", "history 1", "search", "status", "verify"), each(Swap.all))
    start_build(:half_scanned)
    swap.prepare()
    expected = run_command(reader)
    expect interrupt(reader, once_begun: true, () => swap.make()).0 == expected
  })
}

test "an apply that's waiting for input stays with the registry that it began on" with scenarios {
  with_registry(() => {
    Swap.renamed.prepare()
    (newcomer, feeder) = (files_in("next"), start_command("apply"))
    wait(1s)
    match each("folder", "removed", "files") {
      "folder" => Swap.renamed.make()
      "removed" => main_host().run_function(() => {
        io.remove_tree("registry.db")
        io.rename("next", "registry.db")
      })
      else => main_host().run_function(
        () => for name in io.list_names("next") { io.rename("next/{name}", "registry.db/{name}") }
      )
    }

    feeder.type_text(each("delete\t1\n", ""))
    feeder.close_input()
    expect feeder.wait_for_exit(1s) == 4
    expect (feeder.stdout(), feeder.stderr()) == ("", moved_message)
    expect files_in("registry.db") == newcomer
  })
}

test "whenever its new folder is replaced, init spares the newcomer" with scenarios {
  with_machine(() => {
    _ = output_of("-s next init")
    _ = output_of("-s next apply", "put\t1\t{ada}\n")
    newcomer = files_in("next")
    (result, some(true)) = interrupt("init", once_begun: true, () => {
      is_made = files_in("registry.db") is not none
      if is_made { Swap.renamed.make() }
      is_made
    }) else return

    expect files_in("registry.db") == newcomer
    if result.exit_code != 0 {
      expect (result.exit_code, result.stderr) == (4, moved_message)
    }
  })
}
